part of matcher

proof fn all_survive_nothing(all: [State], lanes: [Lane]) {
  claim survivors(all, lanes, []) == lanes
}

proof fn survivors_add_up(all: [State], lanes: [Lane], first: [u32], second: [u32]) {
  claim survivors(all, survivors(all, lanes, first), second)
    == survivors(all, lanes, first + second)

  if lanes.last() is some(last) {
    survivors_add_up(all, lanes[..lanes.size - 1], first, second)
    states.walks_add_up(all, last, first, second)
  }
}

spec fn readings_of(all: [State], lanes: [Lane]) -> [Reading] {
  last = lanes.last() else return []
  readings_of(all, lanes[..lanes.size - 1])
    + if reading_of(all, last) is some(reading) { [reading] } else { [] }
}

spec fn is_fit(protocols: [Protocol], reading: Reading) -> Bool {
  code = reading.code else return true
  protocols.get(reading.protocol) is some(sender) and is_good_code(sender, code)
}

spec fn verdict_for(protocols: [Protocol], readings: [Reading]) -> Verdict {
  fitting = readings.filter(reading => is_fit(protocols, reading))
  first = fitting.first() else {
    failed = readings.first() else return :noise
    code = failed.code else return :noise
    return :rejected(Rejection { protocol: failed.protocol, code })
  }

  if fitting.get(1) is some(second) {
    return :ambiguous(Clash { first: first.protocol, second: second.protocol })
  }

  if first.code is some(code) and protocols.get(first.protocol) is some(sender) {
    frame_verdict(sender, first.protocol, code)
  } else {
    :repeat(first.protocol)
  }
}

proof fn readings_grow(all: [State], lanes: [Lane], count: Int) {
  require 0 <= count <= lanes.size
  claim readings_of(all, lanes[..count]).is_prefix_of(readings_of(all, lanes))

  if count < lanes.size { readings_grow(all, lanes[..lanes.size - 1], count) }
}

proof fn survivors_are_read(all: [State], starts: [Size], burst: [u32]) {
  claim readings_of(all, survivors(all, first_lanes(starts), burst))
    == readings_from(all, starts, burst)

  if starts.size > 0 { survivors_are_read(all, starts[..starts.size - 1], burst) }
}

proof fn frame_lanes_are_read(all: [State], lanes: [Lane], protocol: Size) {
  claim lanes.any(lane => all.get(lane.state)?.ending == :frame(protocol))
    == readings_of(all, lanes).any(each => each.protocol == protocol and each.code is not none)

  if lanes.size > 0 { frame_lanes_are_read(all, lanes[..lanes.size - 1], protocol) }
}

// A lane is left at the end of a protocol's frame exactly if the burst has that frame's timing.
proof fn frame_lane_is_left(compiled: Table, burst: [u32], protocol: Size) {
  spec lanes = survivors(compiled.states, first_lanes(compiled.starts), burst)

  claim lanes.any(lane => compiled.states.get(lane.state)?.ending == :frame(protocol))
    == (compiled.protocols.get(protocol) is some(sender)
      and any code: u64 { has_frame_timing(sender, compiled.options, code, burst) })

  survivors_are_read(compiled.states, compiled.starts, burst)
  frame_lanes_are_read(compiled.states, lanes, protocol)
  compiled.reads_by_the_rules(burst)
}

pub proof fn repeat_hides_no_own_frame(compiled: Table, burst: [u32]) {
  claim if verdict_on(compiled, burst) is :repeat(protocol) {
    not hides_frame(compiled, burst, protocol)
  }

  verdict_is_right(compiled, burst)
}
