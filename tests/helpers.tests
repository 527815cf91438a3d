// Ways to drive a receiver that several files of tests share.
import pulses { BadProtocol, Event, Flaw, Level, Options, Protocol, Receiver }

// These are the package's defaults.
pub const burst_gap: u32 = 6_000
pub const timeout: u32 = 150_000

// Feeds pulses and gaps in turn, and returns the events that they bring.
pub fn hear(edit receiver: Receiver, durations: [u32]) -> List<Event> {
  var events = List<Event>()
  receiver.feed_all(:on, durations, edit events)
  events
}

// Feeds some time at one level, and returns the events that it brings.
pub fn stay(edit receiver: Receiver, level: Level, micros: u32) -> List<Event> {
  var events = List<Event>()
  receiver.feed(level, micros, edit events)
  events
}

pub data Burst { durations: List<u32>, ends_at: Int }

// Returns the same burst once for each moment at which it ends.
pub fn ending_at(durations: [u32], ends: [Int]) -> List<Burst> {
  ends.map(ends_at => Burst { durations, ends_at })
}

// Plays some bursts and a long silence to a new receiver, and returns each event with its time. No
// call goes past `wake_after`, so an event's time is the end of its call.
pub fn timeline(protocols: [Protocol], bursts: [Burst]) -> List<(Int, Event)> {
  var receiver = Receiver.new(protocols), timed = List<(Int, Event)>(), now = -1_000_000
  var durations = List<Int>(), last_pulse = now
  for burst in bursts.sorted_by(each => each.ends_at) {
    durations.push(
      burst.ends_at - burst_gap - burst.durations.sum(micros => Int(micros)) - last_pulse
    )
    durations.extend(burst.durations.map(micros => Int(micros)))
    last_pulse = burst.ends_at - burst_gap
  }

  for at, duration in durations + [2 * Int(u32.max_value())] {
    expect duration > 0
    end = now + duration
    while now < end {
      micros = min(end - now, Int(receiver.wake_after() else u32.max_value()))
      now += micros
      for event in stay(edit receiver, if at % 2 == 0 { :off } else { :on }, u32(micros)) {
        timed.push((now, event))
      }
    }
  }

  timed
}

// Its frame is one long pulse, so every test's options accept it.
const flawless = Protocol { coding: :pulse_width(zero: 100_000, one: 300_000, gap: 1), bits: 1 }

// Returns why a protocol is refused. That has to be the same when it's second in the list.
pub fn flaw_of(protocol: Protocol, options: Options = Options {}) -> Flaw? {
  _ = Receiver.new([protocol], options) catch bad {
    expect Receiver.new([flawless, protocol], options) fails BadProtocol {
      protocol: 1,
      flaw: bad.flaw,
    }

    return bad.flaw
  }

  expect Receiver.new([flawless, protocol], options) succeeds
  none
}
