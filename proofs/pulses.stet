// Shows that a capture keeps its claims, if each call that feeds a part of it does.
part of pulses

spec fn waited(before: Buttons, after: Buttons, added: [Event]) -> Span {
  Span { before, after, bursts: [], added }
}

spec fn Snapshot.span_since(self, before: Snapshot, first: Level, durations: [u32]) -> Span {
  require before.events.size <= @events.size

  Span {
    before: before.receiver.buttons,
    after: @receiver.buttons,
    bursts: before.receiver.signal().ended_by(first, durations),
    added: @events[before.events.size..],
  }
}

// What `feed_all` claims of its events, for some of its durations.
spec fn Snapshot.has_fed(self, before: Snapshot, first: Level, durations: [u32]) -> Bool {
  @follows(before, first, durations)
    and accounts_for(before.events, @events, before.receiver.buttons, @receiver.buttons)
    and @span_since(before, first, durations).keeps_rules(before.receiver.compiled())
}

internal proof fn Snapshot.models_add_up(
  self,
  origin: Snapshot,
  between: Snapshot,
  first: Level,
  head: [u32],
  tail: [u32],
) {
  spec next = level_after(first, head.size)

  require between.follows(origin, first, head), @follows(between, next, tail)

  claim @follows(origin, first, head + tail)

  (signal, middle) = (origin.receiver.signal(), between.receiver.signal())
  (bursts, later) = (signal.ended_by(first, head), middle.ended_by(next, tail))
  now = @receiver.signal().now
  signal.captures_add_up(first, head, tail)
  origin.report().plays_add_up(@receiver.compiled(), bursts, middle.now, later, now)
}

proof fn Snapshot.calls_add_up(
  self,
  origin: Snapshot,
  between: Snapshot,
  first: Level,
  durations: [u32],
  from: Int,
  to: Int,
) {
  spec next = level_after(first, from)

  require 0 <= from <= to <= durations.size
  require between.has_fed(origin, first, durations[..from]),
    @has_fed(between, next, durations[from..to])

  claim @has_fed(origin, first, durations[..to])

  (head, tail) = (durations[..from], durations[from..to])
  (early, late) = (between.span_since(origin, first, head), @span_since(between, next, tail))
  prove head + tail == durations[..to] and early.added + late.added == @events[origin.events.size..]
  @models_add_up(origin, between, first, head, tail)
  origin.receiver.signal().captures_add_up(first, head, tail)
  early.adds_up(late, @receiver.compiled())
}
