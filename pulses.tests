import sim
import tasks
import ./testing/remote
import ./testing/samples { fan, lamp }
import ./tests/helpers { burst_gap, hear, stay, timeout }

const lamp_on = Button { protocol: 0, code: 0x5a3 }
const fan_up = Button { protocol: 1, code: 0xdead_beef }
const fan_down = Button { protocol: 1, code: 7 }
const fan_repeat: List<u32> = [8000, 2000, 500, burst_gap]
const lamp_frame = remote.burst(lamp, lamp_on.code)
const fan_frame = remote.burst(fan, fan_up.code)

// Sends a button's frame, and just enough silence to end it.
fn tap(edit receiver: Receiver, button: Button) -> List<Event> {
  hear(edit receiver, remote.burst(samples.all[button.protocol], button.code) + [burst_gap])
}

test "a press comes when its burst ends, and its release a timeout later" {
  button = Button { protocol: each(0..samples.all.size), code: 0x5a3 }
  var receiver = Receiver.new(samples.all, Options { stretch: 200 })
  expect hear(edit receiver, remote.burst(samples.all[button.protocol], button.code, 200)) == []
  expect stay(edit receiver, :off, burst_gap - 1) == [] and not receiver.is_held(button)
  expect stay(edit receiver, :off, 1) == [:press(button)] and receiver.is_held(button)
  expect stay(edit receiver, :off, timeout - 1) == [] and receiver.is_held(button)
  expect stay(edit receiver, :off, 1) == [:release(button)] and not receiver.is_held(button)
  expect stay(edit receiver, :off, u32.max_value()) == []
}

test "one long silence brings both the press and the release" {
  var receiver = Receiver.new(samples.all)
  expect hear(edit receiver, fan_frame + [burst_gap + timeout])
    == [:press(fan_up), :release(fan_up)]
}

test "a frame holds its button only if it ends before the timeout has passed" {
  var receiver = Receiver.new(samples.all)
  pause = timeout - burst_gap - u32(lamp_frame.sum())
  expect tap(edit receiver, lamp_on) == [:press(lamp_on)]
  expect stay(edit receiver, :off, pause - 1) + tap(edit receiver, lamp_on) == [:hold(lamp_on)]
  expect stay(edit receiver, :off, pause) + tap(edit receiver, lamp_on)
    == [:release(lamp_on), :press(lamp_on)]
}

test "each protocol has its own timeout" {
  var receiver = Receiver.new([lamp, Protocol { ..fan, timeout: 1_000 }])
  expect tap(edit receiver, lamp_on) + tap(edit receiver, fan_up)
    == [:press(lamp_on), :press(fan_up)]
  expect stay(edit receiver, :off, timeout) == [:release(fan_up), :release(lamp_on)]
}

test "an ambiguous burst neither presses nor holds" {
  rival = Protocol { ..lamp, coding: :pulse_width(zero: 800, one: 1400, gap: 600) }
  var receiver = Receiver.new([lamp, rival])
  clash = Event.ambiguous(Clash { first: 0, second: 1 })
  expect tap(edit receiver, lamp_on) == [clash] and receiver.wake_after() is none

  // Pulses that are a little short fit only the lamp.
  expect hear(edit receiver, remote.burst(lamp, lamp_on.code, -50) + [burst_gap])
    == [:press(lamp_on)]
  expect tap(edit receiver, lamp_on) == [clash]
  expect stay(edit receiver, :off, timeout - burst_gap - u32(lamp_frame.sum()))
    == [:release(lamp_on)]
}

test "a repeat signal counts only while its button is held" {
  var receiver = Receiver.new(samples.all)
  pause = timeout - u32(fan_repeat.sum())
  expect hear(edit receiver, fan_repeat) == []
  expect tap(edit receiver, fan_up) == [:press(fan_up)]
  for _ in 0..3 {
    expect stay(edit receiver, :off, pause - 1) + hear(edit receiver, fan_repeat) == [:hold(fan_up)]
  }

  expect stay(edit receiver, :off, pause) + hear(edit receiver, fan_repeat) == [:release(fan_up)]
  expect hear(edit receiver, fan_repeat) == []
}

test "a repeat signal is for the latest button of its own protocol" {
  var receiver =
    Receiver.new([Protocol { ..lamp, timeout: 900_000 }, Protocol { ..fan, timeout: 900_000 }])
  _ = tap(edit receiver, lamp_on)
  expect hear(edit receiver, fan_repeat) == []
  _ = tap(edit receiver, fan_up) + tap(edit receiver, fan_down) + tap(edit receiver, lamp_on)
  expect receiver.is_held(fan_up) and hear(edit receiver, fan_repeat) == [:hold(fan_down)]
}

test "a lone flash that is a burst of its own doesn't end a 32-bit protocol's hold" {
  var receiver = Receiver.new(samples.all)
  _ = tap(edit receiver, fan_up)
  expect hear(edit receiver, [40, burst_gap]) + hear(edit receiver, fan_repeat) == [:hold(fan_up)]
}

test "noise ends a hold once it has a duration for each of the protocol's bits" {
  var receiver = Receiver.new([lamp, Protocol { ..fan, bits: 33 }])
  button = Button { protocol: 1, code: 0 }
  frame = remote.burst(Protocol { ..fan, bits: 33 }, 0)
  expect hear(edit receiver, frame + [burst_gap]) == [:press(button)]
  expect hear(edit receiver, List.filled(31, u32(40)) + [burst_gap] + fan_repeat) == [:hold(button)]
  expect hear(edit receiver, List.filled(33, u32(40)) + [burst_gap] + fan_repeat) == []
}

test "the repeats of a damaged frame don't hold the button before it" {
  var receiver = Receiver.new(samples.all), damaged = remote.burst(fan, fan_down.code)
  damaged[40] += 300
  expect tap(edit receiver, fan_up) == [:press(fan_up)]
  expect hear(edit receiver, damaged + [burst_gap]) == []
  expect hear(edit receiver, fan_repeat) == [] and receiver.is_held(fan_up)

  // The next good frame gets its repeats.
  expect stay(edit receiver, :off, timeout) == [:release(fan_up)]
  expect tap(edit receiver, fan_down) + hear(edit receiver, fan_repeat)
    == [:press(fan_down), :hold(fan_down)]
}

// Mistimes any of a frame's durations, and may break a pulse in two.
fn damage(frame: [u32]) -> List<u32> {
  var burst =
    frame.map(micros => if Sim.below(8) == 0 { u32(1 + Sim.below(5_999)) } else { micros })
  if Sim.below(2) == 0 {
    at = 2 * Sim.below(burst.size / 2 + 1)
    burst = burst[..at] + [30, 30] + burst[at..]
  }

  burst
}

test "however the next frame is damaged, its repeats hold no button that it wasn't read as" (
  bits: BitCount,
  first: u64,
  second: u64,
) {
  sample = samples.all[each(0..samples.all.size)]
  protocol = Protocol { ..sample, bits, repeat: fan.repeat, timeout: 9_000_000 }
  frames = [first, second].map(code => remote.burst(protocol, code))
  var receiver = Receiver.new([protocol])
  expect hear(edit receiver, frames[0] + [burst_gap]) is [:press(_)]
  heard = hear(edit receiver, damage(frames[1]) + [burst_gap])
  expect hear(edit receiver, fan_repeat) == match heard {
    [:press(button)] | [:hold(button)] => [Event.hold(button)]
    else => []
  }
}

test "the repeats of an ambiguous frame don't hold the button before it" {
  rival = Protocol { ..fan, coding: :gap_width(zero: 500, one: 3000, pulse: 500), repeat: [] }
  var receiver = Receiver.new([rival, fan])
  expect tap(edit receiver, fan_up) == [:press(fan_up)]
  expect tap(edit receiver, Button { ..fan_up, code: 0 })
    == [:ambiguous(Clash { first: 0, second: 1 })]
  expect hear(edit receiver, fan_repeat) == [] and receiver.is_held(fan_up)
}

test "an ambiguous frame ends the hold of a protocol that its report doesn't name" {
  rival = Protocol { ..fan, coding: :gap_width(zero: 500, one: 3000, pulse: 500), repeat: [] }
  var receiver = Receiver.new([rival, rival, fan])
  button = Button { protocol: 2, code: fan_up.code }
  expect tap(edit receiver, fan_up) == [:press(button)]
  expect tap(edit receiver, Button { ..fan_up, code: 0 })
    == [:ambiguous(Clash { first: 0, second: 1 })]
  expect hear(edit receiver, fan_repeat) == [] and receiver.is_held(button)
}

test "a clash between two other remotes doesn't end a hold" {
  var receiver = Receiver.new([lamp, fan, lamp])
  expect tap(edit receiver, fan_up) == [:press(fan_up)]
  expect tap(edit receiver, lamp_on) == [:ambiguous(Clash { first: 0, second: 2 })]
  expect hear(edit receiver, fan_repeat) == [:hold(fan_up)]
}

test "one ambiguous repeat signal doesn't spoil the clear ones after it" {
  var receiver = Receiver.new([Protocol { ..fan, bits: 16, repeat: [8000, 3000, 500] }, fan])
  expect tap(edit receiver, fan_up) == [:press(fan_up)]
  expect hear(edit receiver, [8000, 2300, 500, burst_gap])
    == [:ambiguous(Clash { first: 0, second: 1 })]
  expect hear(edit receiver, fan_repeat) == [:hold(fan_up)]
}

test "a repeat signal that two protocols share is ambiguous" {
  var receiver = Receiver.new([Protocol { ..fan, bits: 16 }, fan])
  expect tap(edit receiver, fan_up) == [:press(fan_up)]
  expect hear(edit receiver, fan_repeat) == [:ambiguous(Clash { first: 0, second: 1 })]
}

test "a light that stays on doesn't put off a release, or wrap around to a good pulse" {
  var receiver = Receiver.new(samples.all)
  _ = tap(edit receiver, lamp_on)
  expect stay(edit receiver, :on, u32.max_value()) == [:release(lamp_on)]
  expect stay(edit receiver, :on, 1) + tap(edit receiver, lamp_on) == []
  expect tap(edit receiver, lamp_on) == [:press(lamp_on)]
}

test "a frame that follows noise needs a burst gap before it" {
  var receiver = Receiver.new(samples.all)
  expect hear(edit receiver, [50, burst_gap - 1]) + tap(edit receiver, fan_up) == []
  expect hear(edit receiver, [50, burst_gap]) + tap(edit receiver, fan_up) == [:press(fan_up)]
}

test "a duration may come in pieces, and one of no length changes nothing" {
  var receiver = Receiver.new(samples.all)
  pieces = fan_frame.flat_map(micros => [micros - 7, 0, 7])
  expect hear(edit receiver, pieces + [burst_gap]) == [:press(fan_up)]
}

test "a capture may start with a gap" {
  var receiver = Receiver.new(samples.all), events = List<Event>()
  burst = fan_frame
  receiver.feed_all(:on, burst[..5], edit events)
  receiver.feed_all(:off, burst[5..] + [burst_gap], edit events)
  expect events == [:press(fan_up)]
}

test "a capture may add up to more than 32 bits of microseconds" {
  huge: u32 = 3_000_000_000
  slow = Protocol { coding: :gap_width(1, huge, huge), bits: 3, timeout: u32.max_value() }
  var receiver = Receiver.new([slow], Options { burst_gap: 4_000_000_000 })
  button = Button { protocol: 0, code: 0b101 }
  burst: List<u32> = [huge, huge, huge, 1, huge, huge, huge, 4_000_000_000]
  expect hear(edit receiver, burst + burst) == [:press(button), :release(button), :press(button)]
}

test "wake_after says when to feed it next" {
  var receiver = Receiver.new(samples.all)
  expect receiver.wake_after() is none
  _ = hear(edit receiver, lamp_frame + [1_000])
  expect receiver.wake_after() == burst_gap - 1_000
  _ = stay(edit receiver, :off, burst_gap - 1_000)
  expect receiver.wake_after() == timeout
  _ = hear(edit receiver, [10, 10])
  expect receiver.wake_after() == burst_gap - 10
  _ = hear(edit receiver, [timeout - 30, 1])
  expect receiver.wake_after() == 9
  _ = stay(edit receiver, :off, burst_gap)
  expect receiver.wake_after() is none
}

// A pulse can only be measured once it's over, so the light is off by the time that it's fed.
test "a caller who feeds each pulse as it ends, and then sleeps, is woken for the press" {
  var receiver = Receiver.new(samples.all)
  expect hear(edit receiver, lamp_frame) == []
  expect receiver.wake_after() == burst_gap
  expect stay(edit receiver, :off, burst_gap) == [:press(lamp_on)]

  // Nor does a hold have to wait until the release would have been due.
  expect hear(edit receiver, lamp_frame) == []
  expect receiver.wake_after() == burst_gap
  expect stay(edit receiver, :off, burst_gap) == [:hold(lamp_on)]
}

test "a thousand protocols can run at once, each with a button held" {
  protocols = List.filled_by(1000, n => Protocol {
    ..lamp,
    header: [u32(2400 + n), 600],
    tolerance: 0,
    timeout: 60_000_000,
  })

  buttons = List.filled_by(1000, n => Button { protocol: n, code: u64(n) })
  var receiver = Receiver.new(protocols)
  for button in buttons {
    burst = remote.burst(protocols[button.protocol], button.code)
    expect hear(edit receiver, burst + [burst_gap]) == [:press(button)]
  }

  expect stay(edit receiver, :off, 60_000_000) == buttons.map(button => Event.release(button))
}

test "a receiver with no protocols reports nothing" {
  var receiver = Receiver.new([])
  expect tap(edit receiver, lamp_on) == []
}

// Feeds a capture over and over, and returns how many events that brought.
fn count_events(capture: [u32], rounds: Size, is_whole: Bool) -> Int {
  var receiver = Receiver.new(samples.all), events = List<Event>(), count = 0
  for _ in 0..rounds {
    if is_whole {
      receiver.feed_all(:on, capture, edit events)
    } else {
      for at, micros in capture {
        receiver.feed(if at % 2 == 0 { :on } else { :off }, micros, edit events)
      }
    }

    count += events.size
    events.clear()
  }

  count
}

test "a long signal takes no more memory, whether it's one endless burst or many taps" {
  set_time_limit(120s)
  is_whole = each(false, true)
  limits = tasks.Limits { memory: 256 << 10 }
  flicker = List.filled(100, u32(600))
  expect tasks.isolated(limits: limits, () => count_events(flicker, 10_000, is_whole)) == 0
  one_tap = lamp_frame + [burst_gap + timeout]
  expect tasks.isolated(limits: limits, () => count_events(one_tap, 40_000, is_whole)) == 80_000
}
