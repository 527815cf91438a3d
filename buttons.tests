import ./testing/samples

const up = Button { protocol: 0, code: 1 }
const down = Button { protocol: 0, code: 2 }
const other_remote = Button { protocol: 1, code: 1 }

fn with_timeouts(timeouts: [Length]) -> List<Protocol> {
  timeouts.map(timeout => Protocol { ..samples.lamp, timeout })
}

test "a press is released once, at the microsecond that its timeout passes" {
  protocols = with_timeouts([100])
  var buttons = Buttons.new(protocols), events = List<Event>()
  buttons.hear_frame(protocols, up, toggle: false, edit events)
  buttons.pass(99, edit events)
  expect events == [:press(up)] and buttons.time_left(up) == 1
  buttons.pass(1, edit events)
  expect events == [:press(up), :release(up)] and buttons.time_left(up) is none
  buttons.pass(u32.max_value(), edit events)
  expect events.size == 2 and buttons.next_release() is none
}

test "a frame holds its button in time, and presses it anew when it's late" {
  protocols = with_timeouts([100])
  var buttons = Buttons.new(protocols), events = List<Event>()
  for wait in [u32(99), 99, 100, 0] {
    buttons.hear_frame(protocols, up, toggle: false, edit events)
    buttons.pass(wait, edit events)
  }

  expect events == [:press(up), :hold(up), :hold(up), :release(up), :press(up)]
}

test "each button has its own timeout, and they're released in the order that those pass" {
  protocols = with_timeouts([100, 50])
  var buttons = Buttons.new(protocols), events = List<Event>()
  buttons.hear_frame(protocols, up, toggle: false, edit events)
  buttons.pass(10, edit events)
  buttons.hear_frame(protocols, down, toggle: false, edit events)
  buttons.hear_frame(protocols, other_remote, toggle: false, edit events)
  expect events == [:press(up), :press(down), :press(other_remote)]
  expect buttons.next_release() == 50
  buttons.pass(1000, edit events)
  expect events[3..] == [:release(other_remote), :release(up), :release(down)]
}

test "of two buttons that are due together, the one that was heard first goes first" {
  protocols = with_timeouts([50, 100])
  var buttons = Buttons.new(protocols), events = List<Event>()
  buttons.hear_frame(protocols, other_remote, toggle: false, edit events)
  buttons.pass(50, edit events)
  buttons.hear_frame(protocols, up, toggle: false, edit events)
  buttons.pass(50, edit events)
  expect events[2..] == [:release(other_remote), :release(up)]
}
