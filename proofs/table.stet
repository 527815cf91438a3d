// Puts the parts of a protocol together.
part of states

spec fn Source.has_header_and_widths(self, states: [State], start: Int, layout: Widths) -> Bool {
  @protocol.header.size % 2 == 0
    and @has_fixed(states, start, @protocol.header)
    and @has_widths(states, layout)
}

spec fn Source.has_header_and_transitions(
  self,
  states: [State],
  start: Int,
  layout: Transitions,
) -> Bool {
  header = @protocol.header
  last = header.size - 1
  last >= 0
    and is_state(states, start + last)
    and @has_fixed(states, start, header[..last])
    and @is_before_bit(states[start + last], layout, 0, level_of(last), header[last])
    and @has_transitions(states, layout)
}

spec fn Source.has_frame(self, states: [State], start: Int) -> Bool {
  first = start + @protocol.header.size
  match @protocol.coding {
    :pulse_width(zero, one, spacer) =>
      @has_header_and_widths(states, start, Widths { first, level: :on, zero, one, spacer })
    :gap_width(zero, one, spacer) =>
      @has_header_and_widths(states, start, Widths { first, level: :off, zero, one, spacer })
    :transition(half, one) =>
      @has_header_and_transitions(states, start, Transitions { first, half, one })
  }
}

pub proof fn Goal.through_frame(self, start: Int, burst: [u32]) {
  require @source.has_frame(@states, start)
  claim @expects(
    start,
    0,
    Rest {
      is_open: @ending == :frame(@source.index) and is_code(@source.protocol, @code),
      level: :on,
      sent: frames.frame(@source.protocol, @code),
    },
    burst,
  )

  @no_bits_read()
  header = @source.protocol.header
  first = start + header.size
  prove header[0..] == header
  if @source.protocol.coding is :pulse_width(zero, one, spacer) {
    layout = Widths { first, level: :on, zero, one, spacer }
    if burst.size >= header.size { @through_width(layout, 0, 0, burst[header.size..]) }
    @through_fixed(start, header, 0, @widths_left(layout, 0, 0), burst)
  }

  if @source.protocol.coding is :gap_width(zero, one, spacer) {
    layout = Widths { first, level: :off, zero, one, spacer }
    if burst.size >= header.size { @through_spacer(layout, 0, 0, burst[header.size..]) }
    @through_fixed(start, header, 0, @spacer_left(layout, 0, 0), burst)
  }

  if @source.protocol.coding is :transition(half, one) {
    layout = Transitions { first, half, one }
    last = header.size - 1
    if burst.size >= last {
      @through_bit(layout, first - 1, 0, level_of(last), header[last], 0, burst[last..])
    }

    @through_fixed(
      start,
      header[..last],
      0,
      @halves_left(layout, 0, 0, level_of(last), header[last]),
      burst,
    )
    prove header[..last][0..] == header[..last]
  }
}
