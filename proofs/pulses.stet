part of pulses

// All that `feed_all` claims, of some of its durations.
spec fn has_fed(
  before: Receiver,
  after: Receiver,
  earlier: [Event],
  events: [Event],
  first: Level,
  durations: [u32],
) -> Bool {
  bursts = before.signal().ended_by(first, durations)
  follows_model(before, after, earlier, events, first, durations)
    and accounts_for(earlier, events, before.buttons, after.buttons)
    and bursts_explain(before.compiled(), bursts, events[earlier.size..])
}

proof fn calls_add_up(
  before: Receiver,
  between: Receiver,
  after: Receiver,
  earlier: [Event],
  so_far: [Event],
  events: [Event],
  first: Level,
  head: [u32],
  tail: [u32],
) {
  spec next = level_after(first, head.size)

  require has_fed(before, between, earlier, so_far, first, head)
  require has_fed(between, after, so_far, events, next, tail)

  claim has_fed(before, after, earlier, events, first, head + tail)

  before.signal().captures_add_up(first, head, tail)
  before.buttons.report(earlier).plays_add_up(
    before.compiled(),
    before.signal().ended_by(first, head),
    between.signal().now,
    between.signal().ended_by(next, tail),
    after.signal().now,
  )

  (added, more) = (so_far[earlier.size..], events[so_far.size..])
  (bursts, later) = (before.signal().ended_by(first, head), between.signal().ended_by(next, tail))
  prove events[earlier.size..] == added + more
  rules.explanations_add_up(before.compiled(), bursts, later, added, more)
}
