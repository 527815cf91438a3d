// The rules of NOTES.md that take several calls, or that are best said without the model. Each
// function makes the real calls, so that its claims are about them. Nothing runs these.
import ./pulses { Event, Level, Receiver }

pub data Listener { receiver: Receiver, events: List<Event> }

// Two receivers have reported the same events, and agree in all that the model goes by. Each law
// for rule 7 starts from such a pair and ends with one, so they can be applied one after another.
spec fn Listener.is_like(self, other: Listener) -> Bool {
  identical(@receiver.compiled(), other.receiver.compiled())
    and @receiver.signal() == other.receiver.signal()
    and @receiver.report(@events) == other.receiver.report(other.events)
    and @events == other.events
}

// Rule 7: a duration may be fed in two pieces.
pub fn cut_a_duration(
  edit whole: Listener,
  edit cut: Listener,
  level: Level,
  micros: u32,
  head: u32,
) {
  require head <= micros
  claim if (old whole).is_like(old cut) { whole.is_like(cut) }

  spec (signal, report) = (cut.receiver.signal(), cut.receiver.report(cut.events))
  whole.receiver.feed(level, micros, edit whole.events)
  cut.receiver.feed(level, head, edit cut.events)
  spec middle = cut.receiver.signal()
  cut.receiver.feed(level, micros - head, edit cut.events)
  proof {
    signal.pieces_add_up(level, head, micros - head, micros)
    report.plays_add_up(
      cut.receiver.compiled(),
      signal.ended_by(level, [head]),
      middle.now,
      middle.ended_by(level, [micros - head]),
      cut.receiver.signal().now,
    )
  }
}

// Rule 7: a call with no time in it changes nothing, at either level.
pub fn feed_no_time(edit listener: Listener, level: Level) {
  claim listener.is_like(old listener)

  listener.receiver.feed(level, 0, edit listener.events)
}

// Rule 7: a capture does just what its durations do, one call at a time.
pub fn cut_a_capture(edit whole: Listener, edit cut: Listener, first: Level, durations: [u32]) {
  claim if (old whole).is_like(old cut) { whole.is_like(cut) }

  whole.receiver.feed_all(first, durations, edit whole.events)
  for at, micros in durations {
    invariant pulses.follows_model(
      (old cut).receiver,
      cut.receiver,
      (old cut).events,
      cut.events,
      first,
      durations[..at],
    )

    spec between = cut
    cut.receiver.feed(if at % 2 == 0 { first } else { first.other() }, micros, edit cut.events)
    proof pulses.models_add_up(
      (old cut).receiver,
      between.receiver,
      cut.receiver,
      (old cut).events,
      between.events,
      cut.events,
      first,
      durations[..at],
      [micros],
    )
    prove durations[..at] + [micros] == durations[..at + 1]
  }
}

// A caller who sleeps for less than `wake_after` says, or for any time if it's none, misses
// nothing.
pub fn sleep(edit receiver: Receiver, level: Level, micros: u32) -> List<Event> {
  claim if level == (old receiver).signal().level
      and micros < ((old receiver).wake_after() else micros + 1) {
    result == []
  }

  var events = List<Event>()
  proof receiver.signal().takes_one(level, micros)
  receiver.feed(level, micros, edit events)
  events
}
