// Shows that the model can be fed in parts.
part of model

pub spec fn level_after(first: Level, count: Int) -> Level {
  if count % 2 == 0 { first } else { first.other() }
}

pub proof fn Signal.captures_add_up(self, first: Level, head: [u32], tail: [u32]) {
  spec middle = @after(first, head)
  spec next = level_after(first, head.size)

  decreases head.size

  claim @after(first, head + tail) == middle.after(next, tail)
  claim @ended_by(first, head + tail) == @ended_by(first, head) + middle.ended_by(next, tail)

  if head.size > 0 {
    @after_one(first, head[0]).captures_add_up(first.other(), head[1..], tail)
  }
}

pub proof fn Signal.takes_one(self, level: Level, micros: u32) {
  claim @after(level, [micros]) == @after_one(level, micros)
  claim @ended_by(level, [micros]) == @ended_by_one(level, micros)
}

// Short durations that start at the other level only add to the burst.
pub proof fn Signal.stays_inside(self, durations: [u32]) {
  spec last = durations.size - 1

  require not @is_silent(), last >= 0, every micros in durations { 0 < micros < @burst_gap }
  decreases durations.size

  claim @ended_by(@level.other(), durations) == []
  claim @after(@level.other(), durations) == Signal {
    ..self,
    now: @now + durations.sum(),
    level: level_after(@level, durations.size),
    elapsed: durations[last],
    burst: @burst + [@elapsed] + durations[..last],
  }

  if last > 0 {
    @after_one(@level.other(), durations[0]).stays_inside(durations[1..])
  }
}

proof fn Report.waits_add_up(self, sooner: Int, later: Int) {
  require sooner <= later
  decreases @down.size
  claim @until(sooner).until(later) == @until(later)
}

pub proof fn Report.plays_add_up(
  self,
  compiled: Table,
  head: [Burst],
  middle: Int,
  tail: [Burst],
  now: Int,
) {
  require middle <= now, every burst in tail { middle <= burst.ends_at }
  decreases head.size
  claim @play(compiled, head, middle).play(compiled, tail, now) == @play(compiled, head + tail, now)

  if head.first() is some(burst) {
    @until(burst.ends_at).hear(compiled, burst).plays_add_up(compiled, head[1..], middle, tail, now)
  } else {
    @waits_add_up(middle, tail.first()?.ends_at else now)
  }
}

pub proof fn Signal.pieces_add_up(self, level: Level, head: u32, tail: u32, whole: u32) {
  spec middle = @after(level, [head])

  require whole == head + tail

  claim @after(level, [whole]) == middle.after(level, [tail])
  claim @ended_by(level, [whole]) == @ended_by(level, [head]) + middle.ended_by(level, [tail])
}

// The rest of a whole burst leaves the light on, with all of its durations counted.
proof fn Signal.takes_the_rest(self, options: Options, rest: [u32]) {
  spec end = @after(@level.other(), rest)

  require options.burst_gap == @burst_gap, not @is_silent(), is_burst(options, @level.other(), rest)
  decreases rest.size

  claim @ended_by(@level.other(), rest) == []
  claim end.level is :on and end.burst + [end.elapsed] == @burst + [@elapsed] + rest

  if rest.size > 0 {
    @after_one(@level.other(), rest[0]).takes_the_rest(options, rest[1..])
  }
}

// A whole burst between two silences is heard as it is.
pub proof fn Signal.takes_a_burst(self, options: Options, burst: [u32], silence: u32) {
  spec end = @after(:on, burst)

  require options.burst_gap == @burst_gap,
    @is_silent(),
    is_burst(options, :on, burst),
    silence >= @burst_gap

  claim @ended_by(:on, burst) == []
  claim end.ended_by(:off, [silence]) == [Burst { durations: burst, ends_at: end.now + @burst_gap }]
  claim end.after(:off, [silence]).is_silent()

  @after_one(:on, burst[0]).takes_the_rest(options, burst[1..])
}
