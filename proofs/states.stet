// Says what a state accepts, and proves which bursts get through a header or a repeat signal. Each
// `through_` lemma works back from the end of the burst, and puts a state in front of those after
// it.
part of states

// A length that a state accepts, with where it leads and what it adds to the code.
spec data Choice { length: Int, next: Int, bit: u64 = 0 }

spec fn Source.allows(self, level: Level, choice: Choice, micros: Int) -> Bool {
  is_within(@protocol, @options, level, choice.length, micros)
}

// A state takes just the durations that are within tolerance of two lengths, which may be the same.
spec fn Source.offers(self, state: State, level: Level, a: Choice, b: Choice) -> Bool {
  opaque

  every micros: u32 {
    if state.step_for(micros) is some(step) {
      is_inside_burst(@options, level, micros)
        and (@allows(level, a, micros) or @allows(level, b, micros))
        and (if @allows(level, a, micros) { step.next == a.next and step.bit == a.bit })
        and (if @allows(level, b, micros) { step.next == b.next and step.bit == b.bit })
    } else {
      not @allows(level, a, micros) and not @allows(level, b, micros)
    }
  }
}

spec fn is_state(states: [State], at: Int) -> Bool { 0 <= at < states.size and at <= 1 << 56 }

// The same, of a state in which no burst can end.
spec fn Source.is_fork(self, states: [State], at: Int, level: Level, a: Choice, b: Choice) -> Bool {
  is_state(states, at) and states[at].ending is :nothing and @offers(states[at], level, a, b)
}

// This state takes one length, and leads to the state after it.
spec fn Source.is_fixed(self, states: [State], at: Int, level: Level, length: Int) -> Bool {
  choice = Choice { length, next: at + 1 }
  @is_fork(states, at, level, choice, choice)
}

spec fn is_end(states: [State], at: Int, ending: Ending) -> Bool {
  is_state(states, at) and states[at] == State { steps: [no_step, no_step], ending }
}

spec fn Source.has_fixed(self, states: [State], start: Int, lengths: [u32]) -> Bool {
  every at in 0..lengths.size { @is_fixed(states, start + at, level_of(at), lengths[at]) }
}

spec fn Source.has_repeat(self, states: [State], start: Int) -> Bool {
  @protocol.repeat.size % 2 == 1
    and @has_fixed(states, start, @protocol.repeat)
    and is_end(states, start + @protocol.repeat.size, :repeat(@index))
}

// Asks whether a burst can end in a state with this ending, and leave this code.
spec data Goal { source: Source, states: List<State>, ending: Ending, code: u64 }
  where ending is not :nothing

// The lane is in the state `at`, and has read `code` so far.
spec fn Goal.is_reached(self, at: Int, code: u64, durations: [u32]) -> Bool {
  is_state(@states, at) and ends_as(@states, Lane { state: at, code }, durations, @ending, @code)
}

// What is left to send, which starts at `level`. If the lane already rules the goal out, it isn't
// open.
spec data Rest { is_open: Bool, level: Level, sent: List<Int> }

// The goal is reached exactly if it's open, and the durations are timed as what is left to send.
spec fn Goal.expects(self, at: Int, code: u64, rest: Rest, durations: [u32]) -> Bool {
  is_reached = @is_reached(at, code, durations)
  is_timed = is_timed_as(@source.protocol, @source.options, rest.level, rest.sent, durations)
  is_reached == (rest.is_open and is_timed)
    and if is_reached { is_burst(@source.options, rest.level, durations) }
}

proof fn Goal.through_end(self, at: Int, ending: Ending, code: u64, durations: [u32]) {
  require is_end(@states, at, ending)
  claim @expects(
    at,
    code,
    Rest { is_open: @ending == ending and @code == code, level: :off, sent: [] },
    durations,
  )
}

spec fn Rest.after(self, length: Int) -> Rest {
  Rest { is_open: @is_open, level: @level.other(), sent: [length] + @sent }
}

// One way on from a state: a length, and what is left to send after it.
spec data Branch { choice: Choice, rest: Rest }

spec fn Goal.continues(self, whole: Rest, branch: Branch, code: u64, durations: [u32]) -> Bool {
  choice = branch.choice
  branch.rest.level == whole.level.other()
    and (if branch.rest.is_open { whole.sent == [choice.length] + branch.rest.sent })
    and (durations.is_empty()
      or @expects(choice.next, code | choice.bit, branch.rest, durations[1..]))
}

proof fn Goal.through_fork(
  self,
  at: Int,
  code: u64,
  whole: Rest,
  a: Branch,
  b: Branch,
  durations: [u32],
) {
  require @source.is_fork(@states, at, whole.level, a.choice, b.choice)
  require @continues(whole, a, code, durations), @continues(whole, b, code, durations)
  require whole.is_open == (a.rest.is_open or b.rest.is_open)
  claim @expects(at, code, whole, durations)
}

// Puts one length in front of what is known of the next state.
proof fn Goal.through_one(self, at: Int, choice: Choice, code: u64, rest: Rest, durations: [u32]) {
  require @source.is_fork(@states, at, rest.level.other(), choice, choice)
  require durations.is_empty() or @expects(choice.next, code | choice.bit, rest, durations[1..])
  claim @expects(at, code, rest.after(choice.length), durations)
}

proof fn Goal.through_fixed(
  self,
  start: Int,
  lengths: [u32],
  at: Int,
  rest: Rest,
  durations: [u32],
) {
  spec left = lengths.size - at

  require @source.has_fixed(@states, start, lengths), 0 <= at <= lengths.size
  require rest.level == level_of(lengths.size)
  require durations.size < left or @expects(start + lengths.size, 0, rest, durations[left..])
  decreases left

  claim @expects(
    start + at,
    0,
    Rest { ..rest, level: level_of(at), sent: lengths[at..] + rest.sent },
    durations,
  )

  if left > 0 {
    if durations.size > 0 { @through_fixed(start, lengths, at + 1, rest, durations[1..]) }
  }
}

proof fn Goal.through_repeat(self, start: Int, burst: [u32]) {
  spec repeat = @source.protocol.repeat
  spec is_open = @ending == :repeat(@source.index) and @code == 0

  require @source.has_repeat(@states, start)

  claim @expects(start, 0, Rest { is_open, level: :on, sent: repeat }, burst)

  @through_fixed(start, repeat, 0, Rest { is_open, level: :off, sent: [] }, burst)
}

pub proof fn walks_add_up(all: [State], start: Lane, first: [u32], second: [u32]) {
  decreases first.size
  claim walk(all, start, first + second)
    == if walk(all, start, first) is some(lane) { walk(all, lane, second) } else { none }

  if first.size > 0
      and all.get(start.state) is some(state)
      and state.step_for(first[0]) is some(step) {
    walks_add_up(all, Lane { state: step.next, code: start.code | step.bit }, first[1..], second)
  }
}
