// Proves which bursts get through the states for bits that are transitions.
part of states

// A frame's bits are transitions, and its first state after the header is `first`.
spec data Transitions { first: Int, half: Int, one: Direction }

// The state that expects this level, when `done` half bits have gone by.
spec fn Transitions.state(self, done: Int, level: Level) -> Int {
  @first + 2 * done + Int(level is :off)
}

spec fn Source.first_half(
  self,
  layout: Transitions,
  position: Int,
  level: Level,
  lead: Int,
) -> Choice {
  is_one = (level is :on) == (layout.one is :on_to_off)
  Choice {
    length: lead + layout.half,
    next: layout.state(2 * position + 1, level.other()),
    bit: if is_one { @bit_at(position) } else { 0 },
  }
}

// The state takes a duration that either ends where a bit starts, or runs on into that bit.
spec fn Source.is_before_bit(
  self,
  state: State,
  layout: Transitions,
  position: Int,
  level: Level,
  length: Int,
) -> Bool {
  alone = Choice { length, next: layout.state(2 * position, level.other()) }
  state.ending is :nothing
    and @offers(state, level, alone, @first_half(layout, position, level, length))
}

spec fn Source.is_half(self, state: State, layout: Transitions, done: Int, level: Level) -> Bool {
  opaque

  total = 2 * @protocol.bits
  ending = if level is :off { Ending.frame(@index) } else { :nothing }
  if done == total { return state == State { steps: [no_step, no_step], ending } }
  if done == total - 1 {
    last = Choice { length: layout.half, next: layout.state(total, level.other()) }
    return state.ending == ending and @offers(state, level, last, last)
  }

  if done % 2 == 1 {
    return @is_before_bit(state, layout, done / 2 + 1, level, layout.half)
  }

  choice = @first_half(layout, done / 2, level, 0)
  state.ending is :nothing and @offers(state, level, choice, choice)
}

// The first `count` of the states that follow the header.
spec fn Source.has_halves(self, states: [State], layout: Transitions, count: Int) -> Bool {
  0 <= layout.first and is_state(states, layout.first + count - 1) and every at in 0..count {
    @is_half(states[layout.first + at], layout, at / 2, level_of(at))
  }
}

spec fn Source.has_transitions(self, states: [State], layout: Transitions) -> Bool {
  @has_halves(states, layout, 4 * @protocol.bits + 2)
}

proof fn Goal.find_half(self, layout: Transitions, done: Int, level: Level) {
  require @source.has_transitions(@states, layout), 0 <= done <= 2 * @source.protocol.bits
  claim is_state(@states, layout.state(done, level))
  claim @source.is_half(@states[layout.state(done, level)], layout, done, level)
}

spec fn Goal.halves_left(
  self,
  layout: Transitions,
  code: u64,
  position: Int,
  level: Level,
  length: Int,
) -> Rest {
  sent =
    frames.halves(@source.protocol, @code, layout.half, layout.one, 2 * position, level, length)
  Rest { is_open: @starts_with(code, position), level, sent }
}

proof fn Goal.through_last_half(
  self,
  layout: Transitions,
  level: Level,
  code: u64,
  durations: [u32],
) {
  spec bits = @source.protocol.bits
  spec at = layout.state(2 * bits - 1, level)

  require @source.has_transitions(@states, layout), @source.has_read(code, bits)

  claim @expects(at, code, @halves_left(layout, code, bits, level, layout.half), durations)

  last = Choice { length: layout.half, next: layout.state(2 * bits, level.other()) }
  @all_bits_read(code)
  @find_half(layout, 2 * bits - 1, level)
  if durations.size > 0 {
    @through_end(last.next, @states[last.next].ending, code, durations[1..])
  }
}

// From the second half of the bit before `position`.
proof fn Goal.through_second_half(
  self,
  layout: Transitions,
  position: Int,
  level: Level,
  code: u64,
  durations: [u32],
) {
  spec at = layout.state(2 * position - 1, level)

  require @source.has_transitions(@states, layout)
  require 0 < position <= @source.protocol.bits, @source.has_read(code, position)
  decreases (@source.protocol.bits - position, 1)

  claim @expects(at, code, @halves_left(layout, code, position, level, layout.half), durations)

  if position == @source.protocol.bits {
    @through_last_half(layout, level, code, durations)
  } else {
    @through_bit(layout, at, position, level, layout.half, code, durations)
  }
}

proof fn Goal.through_bit(
  self,
  layout: Transitions,
  at: Int,
  position: Int,
  level: Level,
  length: Int,
  code: u64,
  durations: [u32],
) {
  require @source.has_transitions(@states, layout), is_state(@states, at)
  require @source.is_before_bit(@states[at], layout, position, level, length)
  require 0 <= position < @source.protocol.bits, @source.has_read(code, position)
  decreases (@source.protocol.bits - position, 0)
  claim @expects(at, code, @halves_left(layout, code, position, level, length), durations)

  @one_bit_read(code, position)
  other = level.other()

  // The duration runs on through the bit's first half.
  joined = @source.first_half(layout, position, level, length)
  after_joined = @halves_left(layout, code | joined.bit, position + 1, other, layout.half)
  if durations.size > 0 {
    @through_second_half(layout, position + 1, other, code | joined.bit, durations[1..])
  }

  // Or the first half is a duration of its own.
  alone = Choice { length, next: layout.state(2 * position, other) }
  own = @source.first_half(layout, position, other, 0)
  after_own = @halves_left(layout, code | own.bit, position + 1, level, layout.half)
  if durations.size > 1 {
    @through_second_half(layout, position + 1, level, code | own.bit, durations[1..][1..])
  }

  @find_half(layout, 2 * position, other)
  unfold @source.is_half(@states[alone.next], layout, 2 * position, other)
  if durations.size > 0 {
    @through_one(alone.next, own, code, after_own, durations[1..])
  }

  unfold frames.halves(
    @source.protocol,
    @code,
    layout.half,
    layout.one,
    2 * position,
    level,
    length,
  ) 2
  @through_fork(
    at,
    code,
    @halves_left(layout, code, position, level, length),
    Branch { choice: alone, rest: after_own.after(layout.half) },
    Branch { choice: joined, rest: after_joined },
    durations,
  )
}
