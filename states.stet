// Compiles protocols into one table of states. Codings, bit order, tolerance and stretch are all
// settled here, so that decoding takes the same few instructions for every protocol.
part proofs/states, proofs/bits, proofs/widths, proofs/transitions, proofs/table

import ./codes { names_own_bits }
import ./frames {
  Reading, are_readings, fits_repeat, has_frame_timing, has_timing, is_burst, is_code,
  is_inside_burst, is_reading, is_timed_as, is_within, level_of, sends_one,
}
import ./protocol { BadProtocol, Direction, Flaw, Level, Options, Protocol }

// A measured duration from `shortest` to `longest` adds `bit` to the code, and leads to `next`.
pub data Step { shortest: u32, longest: u32, next: Size, bit: u64 }

pub spec fn Step.takes(self, micros: Int) -> Bool { @shortest <= micros <= @longest }

// What a burst was, if it ends in some state.
pub type Ending = nothing | frame(protocol: Size) | repeat(protocol: Size)

// A state offers two steps. Either they're the same, or the second takes only longer durations.
pub data State { steps: [Step; 2], ending: Ending = :nothing }

pub spec fn State.step_for(self, micros: Int) -> Step? {
  step = if micros >= @steps[1].shortest { @steps[1] } else { @steps[0] }
  if step.takes(micros) { step } else { none }
}

// All that is kept about a frame or a repeat signal that the burst may still turn out to be.
pub data Lane { state: Size, code: u64 }

// The lane after these durations, or none if it drops out.
pub spec fn walk(states: [State], lane: Lane, durations: [u32]) -> Lane? {
  micros = durations.first() else return lane
  state = try states.get(lane.state)
  step = try state.step_for(micros)
  walk(states, Lane { state: step.next, code: lane.code | step.bit }, durations[1..])
}

// Whether these durations lead a lane to a state with this ending, and leave it with this code.
pub spec fn ends_as(
  states: [State],
  lane: Lane,
  durations: [u32],
  ending: Ending,
  code: u64,
) -> Bool {
  walk(states, lane, durations) is some(end)
    and end.code == code
    and states.get(end.state)?.ending == ending
}

// What a burst was, if it has brought a lane here.
pub spec fn reading_of(states: [State], lane: Lane) -> Reading? {
  match (try states.get(lane.state)).ending {
    :nothing => none
    :frame(protocol) => Reading { protocol, code: lane.code }
    :repeat(protocol) => Reading { protocol, code: none }
  }
}

pub spec fn reading_from(states: [State], start: Size, burst: [u32]) -> Reading? {
  reading_of(states, try walk(states, Lane { state: start, code: 0 }, burst))
}

pub spec fn readings_from(states: [State], starts: [Size], burst: [u32]) -> [Reading] {
  last = starts.last() else return []
  readings_from(states, starts[..starts.size - 1], burst)
    + if reading_from(states, last, burst) is some(reading) { [reading] } else { [] }
}

// A burst is followed from each of the states in `starts`.
// Its links are checked once, as it's made, so that no signal can lead out of it.
pub type Table {
  pub readonly states: List<State>,
  pub readonly starts: List<Size>,
  // What it was compiled from. The states only know of timing, and not which codes are good.
  pub readonly protocols: List<Protocol>,
  pub readonly options: ProofOnly<Options>,
}
  where starts.all(start => start < states.size)
    and states.all(state => state.stays_within(states.size, protocols.size))
  claim is_compiled(@states, @starts, @protocols, @options)
  claim every protocol in @protocols { names_own_bits(protocol) }

// The table reads every burst just as the protocols' rules do, and what it reads is a whole burst.
pub proof fn Table.reads_by_the_rules(self, burst: [u32]) {
  spec found = readings_from(@states, @starts, burst)

  claim are_readings(@protocols, @options, burst, found)
  claim found.is_empty() or is_burst(@options, :on, burst)

  reads_all(@states, @starts, @protocols, @options, burst)
}

fn State.stays_within(self, state_count: Size, protocol_count: Size) -> Bool {
  @steps[0].next < state_count and @steps[1].next < state_count and match @ending {
    :nothing => true
    :frame(protocol) | :repeat(protocol) => protocol < protocol_count
  }
}

pub spec fn are_linked(states: [State]) -> Bool {
  every state in states {
    state.steps[0].next < states.size and state.steps[1].next < states.size
  }
}

const no_step = Step { shortest: 1, longest: 0, next: 0, bit: 0 }

pub fn compile(protocols: [Protocol], options: Options) -> Table fails BadProtocol {
  claim if succeeds { result.protocols == protocols and result.options == options }

  var states = List<State>(), starts = List<Size>()
  for index, protocol in protocols {
    // A protocol only adds states, so those before it are still read as they were.
    invariant is_compiled(states, starts, protocols[..index], options)

    spec (earlier_states, earlier_starts) = (states, starts)
    {
      add_protocol(edit states, edit starts, Source { protocol, index, options })
      codes.vet(protocol)
    } catch flaw {
      fail BadProtocol { protocol: index, flaw }
    }

    proof {
      stays_compiled(earlier_states, states, earlier_starts, protocols[..index], options)
    }
  }

  Table { states, starts, protocols, options: proof_only(options) }
}

// The protocol that is being compiled.
type Source { protocol: read Protocol, index: Size, options: Options }

// Returns the step that accepts what the sensor may measure when the remote sends this length.
fn Source.step(self, level: Level, length: Size, next: Size, bit: u64 = 0) -> Step fails Flaw {
  claim if succeeds { result.next == next and result.bit == bit }
  claim if succeeds {
    every micros: u32 {
      result.takes(micros) == is_within(@protocol, @options, level, length, micros)
        and if result.takes(micros) { is_inside_burst(@options, level, micros) }
    }
  }

  stretch = Int(@options.stretch)
  measured = if level is :on { length + stretch } else { length - stretch }
  if measured <= 0 { fail :lost_to_stretch }

  slack = length * @protocol.tolerance / 100
  longest = measured + slack
  if level is :off and longest >= @options.burst_gap { fail :gap_too_long }

  // The largest u32 stands for every duration that is too long to count, so it mustn't match.
  if longest >= u32.max_value() { fail :pulse_too_long }
  Step { shortest: u32(max(measured - slack, 1)), longest: u32(longest), next, bit }
}

// Returns the code's bit that is sent at this position.
fn Source.bit(self, position: Int) -> u64 {
  claim if 0 <= position < @protocol.bits { result == @bit_at(position) }

  match @protocol.order {
    :high_first => u64(1) << (@protocol.bits - 1 - position)
    :low_first => u64(1) << position
  }
}

fn overlap(a: Step, b: Step) -> Bool { max(a.shortest, b.shortest) <= min(a.longest, b.longest) }

fn only(step: Step) -> State { State { steps: [step, step] } }

fn either(a: Step, b: Step) -> State fails Flaw {
  if overlap(a, b) { fail :lengths_overlap }
  State { steps: if a.shortest < b.shortest { [a, b] } else { [b, a] } }
}

fn level_at(position: Int) -> Level {
  if position % 2 == 0 { :on } else { :off }
}

fn add_protocol(edit states: List<State>, edit starts: List<Size>, source: Source) fails Flaw {
  claim (old states).is_prefix_of(states) and (old starts).is_prefix_of(starts)
  claim if succeeds {
    starts.size == (old starts).size + lane_count(source.protocol)
      and source.has_protocol(states, starts[(old starts).size..])
  }

  frame_start = states.size
  starts.push(frame_start)
  add_frame(edit states, source)

  repeat = source.protocol.repeat
  if repeat.is_empty() { return }
  if repeat.size % 2 == 0 { fail :repeat_ends_in_gap }
  repeat_start = states.size
  starts.push(repeat_start)
  add_fixed(edit states, source, repeat)

  // Otherwise holding one button could press another.
  signal = states[repeat_start..].map(state => state.steps[0])
  if can_be_timed_as_frame(states, frame_start, signal) { fail :repeat_fits_frame }
  proof source.repeat_is_distinct(states, frame_start, repeat_start, signal)
  states.push(State { ..only(no_step), ending: :repeat(source.index) })
}

// Whether some burst that takes these steps also leads from `start` to an ending.
fn can_be_timed_as_frame(states: [State], start: Size, signal: [Step]) -> Bool {
  claim every burst: List<u32> {
    if all_take(signal, burst) and can_end(states, start, burst) { result }
  }

  var reached: List<Size> = [start]
  for at, wanted in signal {
    // No state that such a burst could have come to is missing.
    invariant has_all_reached(reached, states, start, signal[..at])

    var next = List<Size>()
    for state in reached {
      for step in states[state].steps {
        if overlap(step, wanted) { next.push_unique(step.next) }
      }
    }

    proof one_more_reached(reached, next, states, start, signal[..at], wanted)
    reached = next
  }

  reached.any(state => states[state].ending is not :nothing)
}

fn add_frame(edit states: List<State>, source: Source) fails Flaw {
  claim (old states).is_prefix_of(states)
  claim if succeeds { source.has_frame(states, (old states).size) }

  match source.protocol.coding {
    :pulse_width(zero, one, gap) => add_widths(edit states, source, :on, zero, one, gap)
    :gap_width(zero, one, pulse) => add_widths(edit states, source, :off, zero, one, pulse)
    :transition(half, one) => add_transitions(edit states, source, half, one)
  }
}

// Adds a state for each of some pulses and gaps, which leads to the state that is added next.
fn add_fixed(edit states: List<State>, source: Source, lengths: [u32]) fails Flaw {
  claim (old states).is_prefix_of(states)
  claim if succeeds {
    states.size == (old states).size + lengths.size
      and source.has_fixed(states, (old states).size, lengths)
  }

  claim every state in states[(old states).size..] { state.steps[0] == state.steps[1] }

  for position, length in lengths {
    // The states so far accept just the lengths so far.
    invariant source.has_fixed(states, (old states).size, lengths[..position])

    states.push(only(source.step(level_at(position), length, states.size + 1)))
  }
}

// Adds a frame whose bits are in the durations at one level, with a spacer at the other.
fn add_widths(
  edit states: List<State>,
  source: Source,
  level: Level,
  zero: u32,
  one: u32,
  spacer: u32,
) fails Flaw {
  spec start = (old states).size
  spec layout = Widths { first: start + source.protocol.header.size, level, zero, one, spacer }

  claim (old states).is_prefix_of(states)
  claim if succeeds { source.has_header_and_widths(states, start, layout) }

  if source.protocol.header.size % 2 != 0 { fail :header_ends_in_pulse }
  add_fixed(edit states, source, source.protocol.header)

  // A frame starts and ends with a pulse.
  durations = 2 * source.protocol.bits + if level is :on { -1 } else { 1 }
  spec with_header = states
  for position in 0..durations {
    invariant with_header.is_prefix_of(states) and states.size == layout.first + position
    invariant every done in 0..position { source.is_width(states, layout, done) }

    next = states.size + 1
    states.push(
      if level_at(position) == level {
        either(
          source.step(level, zero, next),
          source.step(level, one, next, source.bit(position / 2)),
        )
      } else {
        only(source.step(level.other(), spacer, next))
      }
    )
  }

  states.push(State { ..only(no_step), ending: :frame(source.index) })
}

// Adds a frame whose bits are transitions. After the header, it has two states for each number of
// half bits that may have gone by, one that expects a pulse and one that expects a gap.
fn add_transitions(edit states: List<State>, source: Source, half: u32, one: Direction) fails Flaw {
  spec start = (old states).size
  spec layout = Transitions { first: start + source.protocol.header.size, half, one }

  claim (old states).is_prefix_of(states)
  claim if succeeds { source.has_header_and_transitions(states, start, layout) }

  header = source.protocol.header
  header_end = header.last() else fail :header_missing
  add_fixed(edit states, source, header[..header.size - 1])

  halves = Halves { source, first_state: states.size + 1, half, one }
  states.push(halves.before_bit(0, level_at(header.size - 1), header_end))

  total = 2 * source.protocol.bits
  spec with_header = states
  for done in 0..total + 1 {
    invariant with_header.is_prefix_of(states) and states.size == layout.first + 2 * done
    invariant source.has_halves(states, layout, 2 * done)

    for side, level in Level.all {
      invariant with_header.is_prefix_of(states) and states.size == layout.first + 2 * done + side
      invariant source.has_halves(states, layout, 2 * done + side)

      var state = if done == total {
        only(no_step)
      } else if done % 2 == 0 {
        only(halves.first_half(done / 2, level, 0))
      } else if done == total - 1 {
        only(source.step(level, half, halves.state_after(total, level)))
      } else {
        halves.before_bit(done / 2 + 1, level, half)
      }

      // If the last half bit has the light off, it's hidden in the silence after the burst.
      if level is :off and done >= total - 1 { state.ending = :frame(source.index) }
      prove source.is_half(state, layout, done, level)
      states.push(state)
    }
  }
}

// The part of a frame that follows its header, when its bits are transitions.
type Halves { source: Source, first_state: Size, half: u32, one: Direction }

// Returns the state in which `done` half bits have gone by, the last of them at this level.
fn Halves.state_after(self, done: Int, level: Level) -> Size {
  @first_state + 2 * done + Int(level.other())
}

// Returns the step for a duration that ends with a bit's first half, and began `lead` earlier.
fn Halves.first_half(self, position: Int, level: Level, lead: u32) -> Step fails Flaw {
  is_one = (level is :on) == (@one is :on_to_off)
  bit = if is_one { @source.bit(position) } else { 0 }
  @source.step(level, Int(lead) + @half, @state_after(2 * position + 1, level), bit)
}

// Returns the state for the duration before a bit, which may run on through the bit's first half.
fn Halves.before_bit(self, position: Int, level: Level, length: u32) -> State fails Flaw {
  alone = @source.step(level, length, @state_after(2 * position, level))
  either(alone, @first_half(position, level, length))
}
