part of frames

// Every bit takes a duration of its own. Only a protocol that is refused has an empty frame.
pub proof fn frames_are_long(protocol: Protocol) {
  claim every code: u64 {
    frame(protocol, code).is_empty() or frame(protocol, code).size >= protocol.bits
  } by {
    frame_is_long(protocol, code)
  }
}

proof fn frame_is_long(protocol: Protocol, code: u64) {
  claim frame(protocol, code).is_empty() or frame(protocol, code).size >= protocol.bits

  match protocol.coding {
    :pulse_width(zero, one, spacer) | :gap_width(zero, one, spacer) =>
      widths_are_long(protocol, code, zero, one, spacer, 0)
    :transition(half, one) => if protocol.header.last() is some(last) {
      halves_are_long(protocol, code, half, one, 0, level_of(protocol.header.size - 1), last)
    }
  }
}

proof fn widths_are_long(
  protocol: Protocol,
  code: u64,
  zero: Int,
  one: Int,
  spacer: Int,
  position: Int,
) {
  decreases protocol.bits - position
  claim widths(protocol, code, zero, one, spacer, position).size >= protocol.bits - position

  if position + 1 < protocol.bits {
    widths_are_long(protocol, code, zero, one, spacer, position + 1)
  }
}

// A duration ends in the middle of each bit from this position on.
proof fn halves_are_long(
  protocol: Protocol,
  code: u64,
  half: Int,
  one: Direction,
  position: Int,
  level: Level,
  length: Int,
) {
  require position >= 0
  decreases protocol.bits - position
  claim halves(protocol, code, half, one, 2 * position, level, length).size
    >= protocol.bits - position

  if position < protocol.bits {
    starts_on = sends_one(protocol, code, position) == (one is :on_to_off)
    halves_are_long(
      protocol,
      code,
      half,
      one,
      position + 1,
      if starts_on { :off } else { :on },
      half,
    )
  }
}

pub proof fn timing_has_same_size(
  protocol: Protocol,
  options: Options,
  level: Level,
  sent: [Int],
  durations: [u32],
) {
  decreases sent.size
  claim if is_timed_as(protocol, options, level, sent, durations) { sent.size == durations.size }

  if sent.size > 0 and durations.size > 0 {
    timing_has_same_size(protocol, options, level.other(), sent[1..], durations[1..])
  }
}
