// Proves which bursts get through the states for bits that are widths.
part of states

// A frame's bits are in the durations at `level`, and its first state after the header is `first`.
spec data Widths { first: Int, level: Level, zero: Int, one: Int, spacer: Int }

spec fn Source.is_width(self, states: [State], layout: Widths, position: Int) -> Bool {
  at = layout.first + position
  if level_of(position) != layout.level {
    return @is_fixed(states, at, layout.level.other(), layout.spacer)
  }

  zero = Choice { length: layout.zero, next: at + 1 }
  one = Choice { length: layout.one, next: at + 1, bit: @bit_at(position / 2) }
  @is_fork(states, at, layout.level, zero, one)
}

spec fn Source.has_widths(self, states: [State], layout: Widths) -> Bool {
  count = 2 * @protocol.bits + if layout.level is :on { -1 } else { 1 }
  (every position in 0..count { @is_width(states, layout, position) })
    and is_end(states, layout.first + count, :frame(@index))
}

spec fn Goal.widths_left(self, layout: Widths, code: u64, position: Int) -> Rest {
  sent = frames.widths(@source.protocol, @code, layout.zero, layout.one, layout.spacer, position)
  Rest {
    is_open: @starts_with(code, position),
    level: layout.level,
    sent: if layout.level is :on { sent } else { sent + [layout.spacer] },
  }
}

// What is left after the duration of the bit before `position`.
spec fn Goal.spacer_left(self, layout: Widths, code: u64, position: Int) -> Rest {
  if position < @source.protocol.bits {
    return @widths_left(layout, code, position).after(layout.spacer)
  }

  end = Rest { is_open: @starts_with(code, position), level: :off, sent: [] }
  if layout.level is :on { end } else { end.after(layout.spacer) }
}

proof fn Goal.through_width(self, layout: Widths, position: Int, code: u64, durations: [u32]) {
  spec at = layout.first + 2 * position + Int(layout.level is :off)

  require @source.has_widths(@states, layout)
  require 0 <= position < @source.protocol.bits, @source.has_read(code, position)
  decreases (@source.protocol.bits - position, 0)

  claim @expects(at, code, @widths_left(layout, code, position), durations)

  bit = @source.bit_at(position)
  @one_bit_read(code, position)
  if durations.size > 0 {
    @through_spacer(layout, position + 1, code, durations[1..])
    @through_spacer(layout, position + 1, code | bit, durations[1..])
  }

  zero = Branch {
    choice: Choice { length: layout.zero, next: at + 1 },
    rest: @spacer_left(layout, code, position + 1),
  }

  one = Branch {
    choice: Choice { length: layout.one, next: at + 1, bit },
    rest: @spacer_left(layout, code | bit, position + 1),
  }

  @through_fork(at, code, @widths_left(layout, code, position), zero, one, durations)
}

proof fn Goal.through_spacer(self, layout: Widths, position: Int, code: u64, durations: [u32]) {
  spec at = layout.first + 2 * position - Int(layout.level is :on)

  require @source.has_widths(@states, layout), at >= layout.first
  require 0 <= position <= @source.protocol.bits, @source.has_read(code, position)
  decreases (@source.protocol.bits - position, 1)

  claim @expects(at, code, @spacer_left(layout, code, position), durations)

  spacer = Choice { length: layout.spacer, next: at + 1 }
  if position < @source.protocol.bits {
    if durations.size > 0 { @through_width(layout, position, code, durations[1..]) }
    @through_one(at, spacer, code, @widths_left(layout, code, position), durations)
    return
  }

  @all_bits_read(code)
  if layout.level is :on {
    @through_end(at, :frame(@source.index), code, durations)
    return
  }

  @through_one(
    at,
    spacer,
    code,
    Rest { is_open: @starts_with(code, position), level: :off, sent: [] },
    durations,
  )
}
