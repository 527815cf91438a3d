// Compiles protocols into one table of states. Codings, bit order, tolerance and stretch are all
// settled here, so that decoding takes the same few instructions for every protocol.
import ./protocol { BadProtocol, Flaw, Level, Options, Protocol }

// A measured duration from `shortest` to `longest` adds `bit` to the code, and leads to `next`.
pub data Step { shortest: u32, longest: u32, next: Size, bit: u64 }

// What a burst was, if it ends in some state.
pub type Ending = nothing | frame(protocol: Size)

// A state offers two steps. Either they're the same, or the second takes only longer durations.
pub data State { steps: [Step; 2], ending: Ending = :nothing }

// A burst is followed from each of the states in `starts`.
pub data Table { states: List<State>, starts: List<Size> }

const no_step = Step { shortest: 1, longest: 0, next: 0, bit: 0 }

pub fn compile(protocols: [Protocol], options: Options) -> Table fails BadProtocol {
  var states = List<State>(), starts = List<Size>()
  for index, protocol in protocols {
    starts.push(states.size)
    add_frame(edit states, Source { protocol, index, options }) catch flaw {
      fail BadProtocol { protocol: index, flaw }
    }
  }

  Table { states, starts }
}

// The protocol that is being compiled.
type Source { protocol: read Protocol, index: Size, options: Options }

// Returns the step that accepts what the sensor may measure when the remote sends this length.
fn Source.step(self, level: Level, length: Int, next: Size, bit: u64 = 0) -> Step fails Flaw {
  stretch = Int(@options.stretch)
  measured = if level is :on { length + stretch } else { length - stretch }
  if measured <= 0 { fail :lost_to_stretch }

  slack = length * @protocol.tolerance / 100
  longest = measured + slack
  if level is :off and longest >= @options.burst_gap { fail :gap_too_long }

  // The largest u32 stands for every duration that is too long to count, so it mustn't match.
  if longest >= u32.max_value() { fail :pulse_too_long }
  Step { shortest: u32(max(measured - slack, 1)), longest: u32(longest), next, bit }
}

// Returns the code's bit that is sent at this position.
fn Source.bit(self, position: Int) -> u64 {
  match @protocol.order {
    :high_first => u64(1) << (@protocol.bits - 1 - position)
    :low_first => u64(1) << position
  }
}

fn only(step: Step) -> State { State { steps: [step, step] } }

fn either(a: Step, b: Step) -> State fails Flaw {
  if a.shortest <= b.longest and b.shortest <= a.longest { fail :lengths_overlap }
  State { steps: if a.shortest < b.shortest { [a, b] } else { [b, a] } }
}

fn level_at(position: Int) -> Level {
  if position % 2 == 0 { :on } else { :off }
}

fn add_frame(edit states: List<State>, source: Source) fails Flaw {
  match source.protocol.coding {
    :pulse_width(zero, one, gap) => add_widths(edit states, source, :on, zero, one, gap)
    :gap_width(zero, one, pulse) => add_widths(edit states, source, :off, zero, one, pulse)
  }
}

// Adds a state for each of some pulses and gaps, which leads to the state that is added next.
fn add_fixed(edit states: List<State>, source: Source, lengths: [u32]) fails Flaw {
  for position, length in lengths {
    states.push(only(source.step(level_at(position), length, states.size + 1)))
  }
}

// Adds a frame whose bits are in the durations at one level, with a spacer at the other.
fn add_widths(
  edit states: List<State>,
  source: Source,
  level: Level,
  zero: u32,
  one: u32,
  spacer: u32,
) fails Flaw {
  if source.protocol.header.size % 2 != 0 { fail :header_ends_in_pulse }
  add_fixed(edit states, source, source.protocol.header)

  // A frame starts and ends with a pulse.
  durations = 2 * source.protocol.bits + if level is :on { -1 } else { 1 }
  for position in 0..durations {
    next = states.size + 1
    states.push(
      if level_at(position) == level {
        either(
          source.step(level, zero, next),
          source.step(level, one, next, source.bit(position / 2)),
        )
      } else {
        only(source.step(level.other(), spacer, next))
      }
    )
  }

  states.push(State { ..only(no_step), ending: :frame(source.index) })
}
