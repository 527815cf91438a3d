// Ways to drive a receiver that several files of tests share.
import pulses { BadProtocol, Event, Flaw, Level, Options, Protocol, Receiver }

// These are the package's defaults.
pub const burst_gap: u32 = 6_000
pub const timeout: u32 = 150_000

// Feeds pulses and gaps in turn, and returns the events that they bring.
pub fn hear(edit receiver: Receiver, durations: [u32]) -> List<Event> {
  var events = List<Event>()
  receiver.feed_all(:on, durations, edit events)
  events
}

// Feeds some time at one level, and returns the events that it brings.
pub fn stay(edit receiver: Receiver, level: Level, micros: u32) -> List<Event> {
  var events = List<Event>()
  receiver.feed(level, micros, edit events)
  events
}

// Its frame is one long pulse, so every test's options accept it.
const flawless = Protocol { coding: :pulse_width(zero: 100_000, one: 300_000, gap: 1), bits: 1 }

// Returns why a protocol is refused. That has to be the same when it's second in the list.
pub fn flaw_of(protocol: Protocol, options: Options = Options {}) -> Flaw? {
  _ = Receiver.new([protocol], options) catch bad {
    expect Receiver.new([flawless, protocol], options) fails BadProtocol {
      protocol: 1,
      flaw: bad.flaw,
    }

    return bad.flaw
  }

  expect Receiver.new([flawless, protocol], options) succeeds
  none
}
