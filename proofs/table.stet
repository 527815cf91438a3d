// Puts the parts of a protocol together.
part of states

spec fn Source.has_header_and_widths(self, states: [State], start: Int, layout: Widths) -> Bool {
  @protocol.header.size % 2 == 0
    and @has_fixed(states, start, @protocol.header)
    and @has_widths(states, layout)
}

spec fn Source.has_header_and_transitions(
  self,
  states: [State],
  start: Int,
  layout: Transitions,
) -> Bool {
  header = @protocol.header
  last = header.size - 1
  last >= 0
    and is_state(states, start + last)
    and @has_fixed(states, start, header[..last])
    and @is_before_bit(states[start + last], layout, 0, level_of(last), header[last])
    and @has_transitions(states, layout)
}

spec fn Source.has_frame(self, states: [State], start: Int) -> Bool {
  first = start + @protocol.header.size
  match @protocol.coding {
    :pulse_width(zero, one, spacer) =>
      @has_header_and_widths(states, start, Widths { first, level: :on, zero, one, spacer })
    :gap_width(zero, one, spacer) =>
      @has_header_and_widths(states, start, Widths { first, level: :off, zero, one, spacer })
    :transition(half, one) =>
      @has_header_and_transitions(states, start, Transitions { first, half, one })
  }
}

proof fn Goal.through_frame(self, start: Int, burst: [u32]) {
  require @source.has_frame(@states, start)
  claim @expects(
    start,
    0,
    Rest {
      is_open: @ending == :frame(@source.index) and is_code(@source.protocol, @code),
      level: :on,
      sent: frames.frame(@source.protocol, @code),
    },
    burst,
  )

  @no_bits_read()
  header = @source.protocol.header
  first = start + header.size
  if @source.protocol.coding is :pulse_width(zero, one, spacer) {
    layout = Widths { first, level: :on, zero, one, spacer }
    if burst.size >= header.size { @through_width(layout, 0, 0, burst[header.size..]) }
    @through_fixed(start, header, 0, @widths_left(layout, 0, 0), burst)
  }

  if @source.protocol.coding is :gap_width(zero, one, spacer) {
    layout = Widths { first, level: :off, zero, one, spacer }
    if burst.size >= header.size { @through_spacer(layout, 0, 0, burst[header.size..]) }
    @through_fixed(start, header, 0, @spacer_left(layout, 0, 0), burst)
  }

  if @source.protocol.coding is :transition(half, one) {
    layout = Transitions { first, half, one }
    last = header.size - 1
    if burst.size >= last {
      @through_bit(layout, first - 1, 0, level_of(last), header[last], 0, burst[last..])
    }

    @through_fixed(
      start,
      header[..last],
      0,
      @halves_left(layout, 0, 0, level_of(last), header[last]),
      burst,
    )
  }
}

spec fn Source.is_repeat_distinct(self) -> Bool {
  opaque

  every burst: List<u32> {
    every code: u64 {
      not (fits_repeat(@protocol, @options, burst)
        and has_frame_timing(@protocol, @options, code, burst))
    }
  }
}

spec fn lane_count(protocol: Protocol) -> Int {
  if protocol.repeat.is_empty() { 1 } else { 2 }
}

spec fn Source.has_protocol(self, states: [State], starts: [Size]) -> Bool {
  opaque

  starts.size == lane_count(@protocol)
    and @has_frame(states, starts[0])
    and (starts.size == 1 or @has_repeat(states, starts[1]) and @is_repeat_distinct())
}

spec fn is_compiled(
  states: [State],
  starts: [Size],
  protocols: [Protocol],
  options: Options,
) -> Bool {
  opaque

  protocol = protocols.last() else return starts.is_empty()
  index = protocols.size - 1
  own = starts.size - lane_count(protocol)
  own >= 0
    and index <= 1 << 56
    and Source { protocol, index, options }.has_protocol(states, starts[own..])
    and is_compiled(states, starts[..own], protocols[..index], options)
}

proof fn Source.protocol_stays(self, states: [State], more: [State], starts: [Size]) {
  require states.is_prefix_of(more), @has_protocol(states, starts)
  claim @has_protocol(more, starts)
}

proof fn stays_compiled(
  states: [State],
  more: [State],
  starts: [Size],
  protocols: [Protocol],
  options: Options,
) {
  require states.is_prefix_of(more), is_compiled(states, starts, protocols, options)
  claim is_compiled(more, starts, protocols, options)

  protocol = protocols.last() else return
  index = protocols.size - 1
  own = starts.size - lane_count(protocol)
  Source { protocol, index, options }.protocol_stays(states, more, starts[own..])
  stays_compiled(states, more, starts[..own], protocols[..index], options)
}

// Whether each duration is one that its step takes.
spec fn all_take(steps: [Step], durations: [u32]) -> Bool {
  steps.size == durations.size and every at, step in steps { step.takes(durations[at]) }
}

spec fn can_end(states: [State], start: Size, burst: [u32]) -> Bool {
  reading_from(states, start, burst) is not none
}

// `reached` has every state that a burst which takes these steps can lead to.
spec fn has_all_reached(reached: [Size], states: [State], start: Size, signal: [Step]) -> Bool {
  every burst: List<u32> {
    if all_take(signal, burst)
        and walk(states, Lane { state: start, code: 0 }, burst) is some(end) {
      reached.has(end.state)
    }
  }
}

spec fn has_next(next: [Size], steps: [Step], wanted: Step) -> Bool {
  every step in steps {
    if overlap(step, wanted) { next.has(step.next) }
  }
}

proof fn one_more_reached(
  reached: [Size],
  next: [Size],
  states: [State],
  start: Size,
  signal: [Step],
  wanted: Step,
) {
  spec first = Lane { state: start, code: 0 }

  require has_all_reached(reached, states, start, signal)
  require every state in reached {
    state < states.size and has_next(next, states[state].steps, wanted)
  }

  claim has_all_reached(next, states, start, signal + [wanted])

  prove every burst: List<u32> {
    if all_take(signal + [wanted], burst) and walk(states, first, burst) is some(end) {
      next.has(end.state)
    }
  } by {
    (earlier, micros) = (burst[..signal.size], burst[signal.size])
    walks_add_up(states, first, earlier, [micros])
  }
}

proof fn each_is_within(
  protocol: Protocol,
  options: Options,
  from: Int,
  sent: [Int],
  durations: [u32],
) {
  require is_timed_as(protocol, options, level_of(from), sent, durations)
  decreases sent.size
  claim sent.size == durations.size
  claim every at in 0..sent.size {
    is_within(protocol, options, level_of(from + at), sent[at], durations[at])
  }

  if sent.size > 0 {
    each_is_within(protocol, options, from + 1, sent[1..], durations[1..])
  }
}

// What the lane that starts at a state makes of a burst is just what the rules do.
proof fn Source.reads_frame(self, states: [State], start: Size, burst: [u32]) {
  spec reading = reading_from(states, start, burst)

  require @has_frame(states, start)

  claim if reading is some(found) {
    found.protocol == @index and found.code is not none and is_burst(@options, :on, burst)
  }

  claim every code: u64 {
    has_frame_timing(@protocol, @options, code, burst) == (reading?.code == code)
  }

  if walk(states, Lane { state: start, code: 0 }, burst) is some(end)
      and states.get(end.state) is some(state)
      and state.ending is not :nothing {
    Goal { source: self, states, ending: state.ending, code: end.code }.through_frame(start, burst)
  }

  prove every code: u64 {
    has_frame_timing(@protocol, @options, code, burst) == (reading?.code == code)
  } by {
    Goal { source: self, states, ending: :frame(@index), code }.through_frame(start, burst)
  }
}

proof fn Source.reads_repeat(self, states: [State], start: Size, burst: [u32]) {
  spec is_repeat = fits_repeat(@protocol, @options, burst)

  require @has_repeat(states, start)

  claim reading_from(states, start, burst)
    == if is_repeat { some(Reading { protocol: @index, code: none }) } else { none }
  claim if is_repeat { is_burst(@options, :on, burst) }

  if walk(states, Lane { state: start, code: 0 }, burst) is some(end)
      and states.get(end.state) is some(state)
      and state.ending is not :nothing {
    Goal { source: self, states, ending: state.ending, code: end.code }.through_repeat(start, burst)
  }

  Goal { source: self, states, ending: :repeat(@index), code: 0 }.through_repeat(start, burst)
}

proof fn Source.repeat_is_distinct(
  self,
  states: [State],
  frame_start: Size,
  repeat_start: Size,
  signal: [Step],
) {
  require @has_frame(states, frame_start), @has_fixed(states, repeat_start, @protocol.repeat)
  require signal.size == @protocol.repeat.size
  require every at, step in signal {
    repeat_start + at < states.size and states[repeat_start + at].steps == [step, step]
  }

  require every burst: List<u32> {
    if all_take(signal, burst) { not can_end(states, frame_start, burst) }
  }

  claim @is_repeat_distinct()

  prove every burst: List<u32> {
    if fits_repeat(@protocol, @options, burst) {
      every code: u64 { not has_frame_timing(@protocol, @options, code, burst) }
    }
  } by {
    each_is_within(@protocol, @options, 0, @protocol.repeat, burst)
    prove every at in 0..signal.size { signal[at].takes(burst[at]) } by {
      prove @is_fixed(states, repeat_start + at, level_of(at), @protocol.repeat[at])
    }

    @reads_frame(states, frame_start, burst)
  }
}

proof fn Source.reads_protocol(self, states: [State], starts: [Size], burst: [u32]) {
  spec found = readings_from(states, starts, burst)

  require @has_protocol(states, starts)

  claim found.size == Int(has_timing(@protocol, @options, burst))
  claim if found.first() is some(reading) {
    reading.protocol == @index
      and is_reading(@protocol, @options, burst, reading.code)
      and is_burst(@options, :on, burst)
  }

  @reads_frame(states, starts[0], burst)
  if reading_from(states, starts[0], burst)?.code is some(code) {
    prove has_frame_timing(@protocol, @options, code, burst)
  }

  if starts.size == 2 {
    @reads_repeat(states, starts[1], burst)
    if fits_repeat(@protocol, @options, burst) {
      each_is_within(@protocol, @options, 0, @protocol.repeat, burst)
    }
  }
}

proof fn reads_all(
  states: [State],
  starts: [Size],
  protocols: [Protocol],
  options: Options,
  burst: [u32],
) {
  spec found = readings_from(states, starts, burst)

  require is_compiled(states, starts, protocols, options)

  claim are_readings(protocols, options, burst, found)
  claim found.is_empty() or is_burst(options, :on, burst)

  protocol = protocols.last() else return
  index = protocols.size - 1
  own = starts.size - lane_count(protocol)
  reads_all(states, starts[..own], protocols[..index], options, burst)
  Source { protocol, index, options }.reads_protocol(states, starts[own..], burst)
}
