part of pulses

spec fn waited(before: Buttons, after: Buttons, added: [Event]) -> Span {
  Span { before, after, bursts: [], added }
}

spec fn span_of(
  before: Receiver,
  after: Receiver,
  added: [Event],
  first: Level,
  durations: [u32],
) -> Span {
  Span {
    before: before.buttons,
    after: after.buttons,
    bursts: before.signal().ended_by(first, durations),
    added,
  }
}

// All that `feed_all` claims, of some of its durations.
spec fn has_fed(
  before: Receiver,
  after: Receiver,
  earlier: [Event],
  events: [Event],
  first: Level,
  durations: [u32],
) -> Bool {
  follows_model(before, after, earlier, events, first, durations)
    and accounts_for(earlier, events, before.buttons, after.buttons)
    and span_of(before, after, events[earlier.size..], first, durations)
      .keeps_rules(before.compiled())
}

internal proof fn models_add_up(
  before: Receiver,
  between: Receiver,
  after: Receiver,
  earlier: [Event],
  so_far: [Event],
  events: [Event],
  first: Level,
  head: [u32],
  tail: [u32],
) {
  spec next = level_after(first, head.size)

  require follows_model(before, between, earlier, so_far, first, head)
  require follows_model(between, after, so_far, events, next, tail)

  claim follows_model(before, after, earlier, events, first, head + tail)

  before.signal().captures_add_up(first, head, tail)
  before.buttons.report(earlier).plays_add_up(
    before.compiled(),
    before.signal().ended_by(first, head),
    between.signal().now,
    between.signal().ended_by(next, tail),
    after.signal().now,
  )
}

proof fn calls_add_up(
  before: Receiver,
  between: Receiver,
  after: Receiver,
  earlier: [Event],
  so_far: [Event],
  events: [Event],
  first: Level,
  head: [u32],
  tail: [u32],
) {
  spec next = level_after(first, head.size)

  require has_fed(before, between, earlier, so_far, first, head)
  require has_fed(between, after, so_far, events, next, tail)

  claim has_fed(before, after, earlier, events, first, head + tail)

  models_add_up(before, between, after, earlier, so_far, events, first, head, tail)
  before.signal().captures_add_up(first, head, tail)
  (added, more) = (so_far[earlier.size..], events[so_far.size..])
  prove events[earlier.size..] == added + more
  span_of(before, between, added, first, head)
    .adds_up(span_of(between, after, more, next, tail), before.compiled())
}
