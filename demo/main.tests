import system { FakeLog, FakeStdout }

test "each scene does what its title says" {
  var stdout = FakeStdout.new()
  code = with Console = edit stdout, Log = FakeLog.new() { main() }
  expect code == 0
  expect stdout.out.utf8_lossy().trim() == """
    The lamp's button 9 is tapped
      press lamp 9
      release lamp 9
    A tap that sends three frames is over within the lamp's hold delay
      press lamp 9
      release lamp 9
    A push that sends five has two frames after the delay
      press lamp 9
      hold lamp 9
      hold lamp 9
      release lamp 9
    The fan's button 5 goes down
      press fan 5
    It stays down, and sends two repeat signals
      hold fan 5
      hold fan 5
    It's let go
      release fan 5
    A repeat signal comes too late
      nothing
    The sun flickers
      nothing
    The radio's button 12 is tapped
      press radio 12
      release radio 12
    The lamp or the heater sends code 0
      ambiguous: lamp or heater
    The door's button 38 is tapped
      press door 38
    It's tapped again at once, which flips its toggle bit
      press door 38 again
      release door 38
    A neighbour's remote sends the same key, with its own address
      rejected: door 22
    The door's button 38 arrives with its last bit wrong
      rejected: door 39
    """
}
