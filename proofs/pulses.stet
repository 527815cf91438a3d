part of pulses

proof fn calls_add_up(
  before: Receiver,
  between: Receiver,
  after: Receiver,
  earlier: [Event],
  so_far: [Event],
  events: [Event],
  first: Level,
  head: [u32],
  tail: [u32],
) {
  spec next = level_after(first, head.size)

  require follows_model(before, between, earlier, so_far, first, head)
  require follows_model(between, after, so_far, events, next, tail)

  claim follows_model(before, after, earlier, events, first, head + tail)

  before.signal().captures_add_up(first, head, tail)
  before.buttons.report(earlier).plays_add_up(
    before.compiled(),
    before.signal().ended_by(first, head),
    between.signal().now,
    between.signal().ended_by(next, tail),
    after.signal().now,
  )
}
