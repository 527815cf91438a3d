// Examples of protocols that wait before they report holds.
import pulses { Button, Event, Protocol, Receiver }
import ../testing/remote
import ../testing/samples { garage, stereo, tuner }
import ./helpers { burst_gap, ending_at, hear, timeline }

const longest = 4_294_967_295

const delayed_stereo = Protocol { ..stereo, hold_delay: 100_000 }
const delayed_garage = Protocol { ..garage, hold_delay: 100_000 }
const delayed_tuner = Protocol { ..tuner, hold_delay: 100_000 }

const up = Button { protocol: 0, code: 0x12 }
const down = Button { protocol: 0, code: 0x13 }
const stereo_up = remote.burst(stereo, up.code)
const garage_up = remote.burst(garage, up.code)

test "a tap of three frames is just a press and a release, unless no delay is given" {
  tap = ending_at(stereo_up, [0, 40_000, 80_000])
  expect timeline([Protocol { ..stereo, hold_delay: each(100_000, u32.max_value()) }], tap)
    == [(0, :press(up)), (230_000, :release(up))]
  expect timeline([stereo], tap)
    == [(0, :press(up)), (40_000, :hold(up)), (80_000, :hold(up)), (230_000, :release(up))]
}

test "a long push brings holds once the delay has passed, from frames or repeat signals" {
  later = [40_000, 80_000, 120_000, 160_000]
  expected: List<(Int, Event)> = [
    (0, :press(up)),
    (120_000, :hold(up)),
    (160_000, :hold(up)),
    (310_000, :release(up)),
  ]
  expect timeline([delayed_stereo], ending_at(stereo_up, [0]) + ending_at(stereo_up, later))
    == expected
  expect timeline([delayed_garage], ending_at(garage_up, [0]) + ending_at(garage.repeat, later))
    == expected
}

test "a hold exactly at the delay is reported, and one just before it never is" {
  expect timeline([delayed_stereo], ending_at(stereo_up, [0, 99_999]))
    == [(0, :press(up)), (249_999, :release(up))]
  expect timeline([delayed_stereo], ending_at(stereo_up, [0, 100_000]))
    == [(0, :press(up)), (100_000, :hold(up)), (250_000, :release(up))]
}

test "each button counts from its own press" {
  bursts = ending_at(stereo_up, [0, 100_000])
    + ending_at(remote.burst(stereo, 0x13), [40_000, 130_000, 160_000])
  expect timeline([delayed_stereo], bursts) == [
    (0, :press(up)),
    (40_000, :press(down)),
    (100_000, :hold(up)),
    (160_000, :hold(down)),
    (250_000, :release(up)),
    (310_000, :release(down)),
  ]
}

test "a press after a release starts the delay over" {
  expect timeline([delayed_stereo], ending_at(stereo_up, [0, 100_000, 300_000, 340_000, 400_000]))
    == [
      (0, :press(up)),
      (100_000, :hold(up)),
      (250_000, :release(up)),
      (300_000, :press(up)),
      (400_000, :hold(up)),
      (550_000, :release(up)),
    ]
}

test "being pressed again starts the delay over" {
  key = Button { protocol: 0, code: 0x1010 }
  bursts = ending_at(remote.burst(tuner, 0x1010), [0, 120_000])
    + ending_at(remote.burst(tuner, 0x1810), [160_000, 200_000, 260_000])
  expect timeline([delayed_tuner], bursts) == [
    (0, :press(key)),
    (120_000, :hold(key)),
    (160_000, :pressed_again(key)),
    (260_000, :hold(key)),
    (410_000, :release(key)),
  ]
}

test "being pressed again doesn't wait for the delay" {
  key = Button { protocol: 0, code: 0x1010 }
  expect timeline(
    [delayed_tuner],
    ending_at(remote.burst(tuner, 0x1010), [0])
      + ending_at(remote.burst(tuner, 0x1810), [40_000, 120_000]),
  ) == [(0, :press(key)), (40_000, :pressed_again(key)), (270_000, :release(key))]
}

test "each protocol has its own delay" {
  other = Button { protocol: 1, code: 0x12 }
  bursts = ending_at(stereo_up, [0, 120_000])
    + ending_at(garage_up, [40_000])
    + ending_at(garage.repeat, [80_000])
  expect timeline([delayed_stereo, garage], bursts) == [
    (0, :press(up)),
    (40_000, :press(other)),
    (80_000, :hold(other)),
    (120_000, :hold(up)),
    (230_000, :release(other)),
    (270_000, :release(up)),
  ]
}

test "holds that are left out keep a button held through a delay longer than its timeout" {
  ends = [100_000, 200_000, 300_000, 400_000]
  bursts =
    ending_at(garage_up, [0]) + each(ending_at(garage_up, ends), ending_at(garage.repeat, ends))
  expect timeline([Protocol { ..garage, hold_delay: 400_000 }], bursts)
    == [(0, :press(up)), (400_000, :hold(up)), (550_000, :release(up))]
}

test "a frame whose hold is left out still gets the repeat signals" {
  bursts = ending_at(garage_up, [0, 80_000])
    + ending_at(remote.burst(garage, 0x13), [40_000])
    + ending_at(garage.repeat, [150_000])
  expect timeline([delayed_garage], bursts) == [
    (0, :press(up)),
    (40_000, :press(down)),
    (150_000, :hold(up)),
    (190_000, :release(down)),
    (300_000, :release(up)),
  ]
}

test "the largest delay passes on time, and holds go on however long the push is" {
  slow = Protocol { ..stereo, timeout: u32.max_value(), hold_delay: u32.max_value() }
  expect timeline([slow], ending_at(stereo_up, [0, longest - 1]))
    == [(0, :press(up)), (2 * longest - 1, :release(up))]
  expect timeline([slow], ending_at(stereo_up, [0, 40_000, longest, longest + 40_000, 2 * longest]))
    == [
      (0, :press(up)),
      (longest, :hold(up)),
      (longest + 40_000, :hold(up)),
      (2 * longest, :hold(up)),
      (3 * longest, :release(up)),
    ]
}

test "nobody is woken for the end of a delay" {
  var receiver = Receiver.new([delayed_stereo])
  expect hear(edit receiver, stereo_up + [burst_gap]) == [:press(up)]
  expect receiver.wake_after() == stereo.timeout
}
