part of matcher

proof fn all_survive_nothing(all: [State], lanes: [Lane]) {
  claim survivors(all, lanes, []) == lanes
}

proof fn walks_add_up(all: [State], start: Lane, first: [u32], second: [u32]) {
  decreases first.size
  claim walk(all, start, first + second)
    == if walk(all, start, first) is some(lane) { walk(all, lane, second) } else { none }

  if first.size > 0
      and all.get(start.state) is some(state)
      and state.step_for(first[0]) is some(step) {
    prove (first + second)[1..] == first[1..] + second
    walks_add_up(all, Lane { state: step.next, code: start.code | step.bit }, first[1..], second)
  }
}

proof fn survivors_add_up(all: [State], lanes: [Lane], first: [u32], second: [u32]) {
  claim survivors(all, survivors(all, lanes, first), second)
    == survivors(all, lanes, first + second)

  if lanes.last() is some(last) {
    survivors_add_up(all, lanes[..lanes.size - 1], first, second)
    walks_add_up(all, last, first, second)
  }
}
