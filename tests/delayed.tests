// Examples of protocols that wait before they report holds.
import pulses { Button, Event, Protocol, Receiver }
import ../testing/remote

const burst_gap = 6_000
const longest = 4_294_967_295

const eager_lamp = Protocol {
  header: [2400, 600],
  coding: :pulse_width(zero: 600, one: 1200, gap: 600),
  bits: 8,
}

const lamp = Protocol { ..eager_lamp, hold_delay: 100_000 }

const fan = Protocol {
  header: [4000, 2000],
  coding: :gap_width(zero: 500, one: 1500, pulse: 500),
  bits: 8,
  repeat: [4000, 1000, 500],
  hold_delay: 100_000,
}

const tuner = Protocol {
  header: [889],
  coding: :transition(half: 889, one: :off_to_on),
  bits: 13,
  toggle: 11,
  hold_delay: 100_000,
}

const up = Button { protocol: 0, code: 0x12 }
const down = Button { protocol: 0, code: 0x13 }

data Burst { durations: List<u32>, ends_at: Int }

fn frames(protocol: Protocol, code: u64, ends: [Int]) -> List<Burst> {
  ends.map(ends_at => Burst { durations: remote.measured(remote.frame(protocol, code)), ends_at })
}

fn repeats(ends: [Int]) -> List<Burst> {
  ends.map(ends_at => Burst { durations: fan.repeat.map(micros => micros), ends_at })
}

// Plays some bursts and a long silence to a new receiver, and returns each event with its time. No
// call goes past `wake_after`, so an event's time is the end of its call.
fn play(protocols: [Protocol], bursts: [Burst]) -> List<(Int, Event)> {
  var receiver = Receiver.new(protocols), timed = List<(Int, Event)>(), now = -1_000_000
  var durations = List<Int>(), last_pulse = now
  for burst in bursts.sorted_by(each => each.ends_at) {
    durations.push(
      burst.ends_at - burst_gap - burst.durations.sum(micros => Int(micros)) - last_pulse
    )
    durations.extend(burst.durations.map(micros => Int(micros)))
    last_pulse = burst.ends_at - burst_gap
  }

  for at, duration in durations + [2 * longest] {
    expect duration > 0
    end = now + duration
    while now < end {
      micros = min(end - now, Int(receiver.wake_after() else longest))
      var events = List<Event>()
      receiver.feed(if at % 2 == 0 { :off } else { :on }, u32(micros), edit events)
      now += micros
      for event in events { timed.push((now, event)) }
    }
  }

  timed
}

test "a tap of three frames is just a press and a release, unless no delay is given" {
  tap = frames(lamp, 0x12, [0, 40_000, 80_000])
  expect play([Protocol { ..lamp, hold_delay: each(100_000, u32.max_value()) }], tap)
    == [(0, :press(up)), (230_000, :release(up))]
  expect play([eager_lamp], tap)
    == [(0, :press(up)), (40_000, :hold(up)), (80_000, :hold(up)), (230_000, :release(up))]
}

test "a long push brings holds once the delay has passed, from frames or repeat signals" {
  later = [40_000, 80_000, 120_000, 160_000]
  expected: List<(Int, Event)> = [
    (0, :press(up)),
    (120_000, :hold(up)),
    (160_000, :hold(up)),
    (310_000, :release(up)),
  ]
  expect play([lamp], frames(lamp, 0x12, [0]) + frames(lamp, 0x12, later)) == expected
  expect play([fan], frames(fan, 0x12, [0]) + repeats(later)) == expected
}

test "a hold exactly at the delay is reported, and one just before it never is" {
  expect play([lamp], frames(lamp, 0x12, [0, 99_999])) == [(0, :press(up)), (249_999, :release(up))]
  expect play([lamp], frames(lamp, 0x12, [0, 100_000]))
    == [(0, :press(up)), (100_000, :hold(up)), (250_000, :release(up))]
}

test "each button counts from its own press" {
  bursts = frames(lamp, 0x12, [0, 100_000]) + frames(lamp, 0x13, [40_000, 130_000, 160_000])
  expect play([lamp], bursts) == [
    (0, :press(up)),
    (40_000, :press(down)),
    (100_000, :hold(up)),
    (160_000, :hold(down)),
    (250_000, :release(up)),
    (310_000, :release(down)),
  ]
}

test "a press after a release starts the delay over" {
  expect play([lamp], frames(lamp, 0x12, [0, 100_000, 300_000, 340_000, 400_000])) == [
    (0, :press(up)),
    (100_000, :hold(up)),
    (250_000, :release(up)),
    (300_000, :press(up)),
    (400_000, :hold(up)),
    (550_000, :release(up)),
  ]
}

test "so does being pressed again" {
  key = Button { protocol: 0, code: 0x1010 }
  bursts = frames(tuner, 0x1010, [0, 120_000]) + frames(tuner, 0x1810, [160_000, 200_000, 260_000])
  expect play([tuner], bursts) == [
    (0, :press(key)),
    (120_000, :hold(key)),
    (160_000, :pressed_again(key)),
    (260_000, :hold(key)),
    (410_000, :release(key)),
  ]
}

test "being pressed again doesn't wait for the delay" {
  key = Button { protocol: 0, code: 0x1010 }
  expect play([tuner], frames(tuner, 0x1010, [0]) + frames(tuner, 0x1810, [40_000, 120_000]))
    == [(0, :press(key)), (40_000, :pressed_again(key)), (270_000, :release(key))]
}

test "each protocol has its own delay" {
  other = Button { protocol: 1, code: 0x12 }
  bursts = frames(lamp, 0x12, [0, 120_000]) + frames(fan, 0x12, [40_000]) + repeats([80_000])
  expect play([lamp, Protocol { ..fan, hold_delay: 0 }], bursts) == [
    (0, :press(up)),
    (40_000, :press(other)),
    (80_000, :hold(other)),
    (120_000, :hold(up)),
    (230_000, :release(other)),
    (270_000, :release(up)),
  ]
}

test "holds that are left out keep a button held through a delay longer than its timeout" {
  ends = [100_000, 200_000, 300_000, 400_000]
  bursts = frames(fan, 0x12, [0]) + each(frames(fan, 0x12, ends), repeats(ends))
  expect play([Protocol { ..fan, hold_delay: 400_000 }], bursts)
    == [(0, :press(up)), (400_000, :hold(up)), (550_000, :release(up))]
}

test "a frame whose hold is left out still gets the repeat signals" {
  bursts = frames(fan, 0x12, [0, 80_000]) + frames(fan, 0x13, [40_000]) + repeats([150_000])
  expect play([fan], bursts) == [
    (0, :press(up)),
    (40_000, :press(down)),
    (150_000, :hold(up)),
    (190_000, :release(down)),
    (300_000, :release(up)),
  ]
}

test "the largest delay passes on time, and holds go on however long the push is" {
  slow = Protocol { ..lamp, timeout: u32.max_value(), hold_delay: u32.max_value() }
  expect play([slow], frames(slow, 0x12, [0, longest - 1]))
    == [(0, :press(up)), (2 * longest - 1, :release(up))]
  expect play([slow], frames(slow, 0x12, [0, 40_000, longest, longest + 40_000, 2 * longest])) == [
    (0, :press(up)),
    (longest, :hold(up)),
    (longest + 40_000, :hold(up)),
    (2 * longest, :hold(up)),
    (3 * longest, :release(up)),
  ]
}

test "nobody is woken for the end of a delay" {
  var receiver = Receiver.new([lamp]), events = List<Event>()
  receiver.feed_all(:on, remote.measured(remote.frame(lamp, 0x12)) + [burst_gap], edit events)
  expect events == [:press(up)] and receiver.wake_after() == lamp.timeout
}
