part of matcher

proof fn all_survive_nothing(all: [State], lanes: [Lane]) {
  claim survivors(all, lanes, []) == lanes
}

proof fn survivors_add_up(all: [State], lanes: [Lane], first: [u32], second: [u32]) {
  claim survivors(all, survivors(all, lanes, first), second)
    == survivors(all, lanes, first + second)

  if lanes.last() is some(last) {
    survivors_add_up(all, lanes[..lanes.size - 1], first, second)
    states.walks_add_up(all, last, first, second)
  }
}
