// Says which bursts fit a protocol, for claims to use. None of it runs, and it knows nothing of the
// table of states, which is proved to agree with it.
part proofs/frames

import ./protocol { Address, Check, Direction, Level, Options, Protocol }

// Whether a measured duration is within tolerance of a length, once the stretch is taken out.
pub spec fn is_within(
  protocol: Protocol,
  options: Options,
  level: Level,
  length: Int,
  micros: Int,
) -> Bool {
  corrected = if level is :on { micros - options.stretch } else { micros + options.stretch }
  slack = length * protocol.tolerance
  micros > 0 and -slack <= 100 * (corrected - length) <= slack
}

// Whether a duration can be counted in full, and doesn't end its burst.
pub spec fn is_inside_burst(options: Options, level: Level, micros: Int) -> Bool {
  0 < micros < u32.max_value() and (level is :on or micros < options.burst_gap)
}

// Whether these durations, which start at `level`, are all inside one burst and end with a pulse.
pub spec fn is_burst(options: Options, level: Level, durations: [u32]) -> Bool {
  micros = durations.first() else return level is :off
  is_inside_burst(options, level, micros) and is_burst(options, level.other(), durations[1..])
}

// Whether there is one duration for each length that was sent, and each is within tolerance.
pub spec fn is_timed_as(
  protocol: Protocol,
  options: Options,
  level: Level,
  sent: [Int],
  durations: [u32],
) -> Bool {
  if sent.is_empty() or durations.is_empty() { return sent.size == durations.size }
  is_within(protocol, options, level, sent[0], durations[0])
    and is_timed_as(protocol, options, level.other(), sent[1..], durations[1..])
}

// Whether the bit that is sent at this position is a 1.
pub spec fn sends_one(protocol: Protocol, code: u64, position: Int) -> Bool {
  has_bit(code, if protocol.order is :high_first { protocol.bits - 1 - position } else { position })
}

pub spec fn is_code(protocol: Protocol, code: u64) -> Bool { code < 1 << protocol.bits }

// The width of each bit from this position on, with a spacer between each two.
pub spec fn widths(
  protocol: Protocol,
  code: u64,
  zero: Int,
  one: Int,
  spacer: Int,
  position: Int,
) -> [Int] {
  decreases protocol.bits - position

  width = if sends_one(protocol, code, position) { one } else { zero }
  if position + 1 >= protocol.bits { return [width] }
  [width, spacer] + widths(protocol, code, zero, one, spacer, position + 1)
}

// The level of the duration at this position in a burst.
pub spec fn level_of(position: Int) -> Level {
  if position % 2 == 0 { :on } else { :off }
}

// The durations from the half bit `done` on, if the light has been at `level` for `length`. Halves
// at the same level run together, and a last gap is lost in the silence.
pub spec fn halves(
  protocol: Protocol,
  code: u64,
  half: Int,
  one: Direction,
  done: Int,
  level: Level,
  length: Int,
) -> [Int] {
  decreases 2 * protocol.bits - done

  if done >= 2 * protocol.bits {
    return if level is :on { [length] } else { [] }
  }

  starts_on = sends_one(protocol, code, done / 2) == (one is :on_to_off)
  is_on = starts_on == (done % 2 == 0)
  if is_on == (level is :on) {
    return halves(protocol, code, half, one, done + 1, level, length + half)
  }

  [length] + halves(protocol, code, half, one, done + 1, level.other(), half)
}

// The pulses and gaps that a remote sends for a code, from its first pulse to its last.
pub spec fn frame(protocol: Protocol, code: u64) -> [Int] {
  header = protocol.header
  match protocol.coding {
    :pulse_width(zero, one, gap) => header + widths(protocol, code, zero, one, gap, 0)
    :gap_width(zero, one, pulse) =>
      header + ([pulse] + (widths(protocol, code, zero, one, pulse, 0) + [pulse]))
    :transition(half, one) => {
      last = header.last() else return []
      at = header.size - 1
      header[..at] + halves(protocol, code, half, one, 0, level_of(at), last)
    }
  }
}

pub spec fn has_frame_timing(
  protocol: Protocol,
  options: Options,
  code: u64,
  burst: [u32],
) -> Bool {
  is_code(protocol, code) and is_timed_as(protocol, options, :on, frame(protocol, code), burst)
}

// A repeat signal has no code, so its timing is all that it needs to fit.
pub spec fn fits_repeat(protocol: Protocol, options: Options, burst: [u32]) -> Bool {
  not protocol.repeat.is_empty() and is_timed_as(protocol, options, :on, protocol.repeat, burst)
}

// Whether a burst is timed as one of the protocol's frames, good or not.
pub spec fn has_any_frame_timing(protocol: Protocol, options: Options, burst: [u32]) -> Bool {
  any code: u64 { has_frame_timing(protocol, options, code, burst) }
}

pub spec fn has_timing(protocol: Protocol, options: Options, burst: [u32]) -> Bool {
  fits_repeat(protocol, options, burst) or has_any_frame_timing(protocol, options, burst)
}

// Whether a value is exactly the bits of a code's address.
pub spec fn has_address(code: u64, address: Address, value: u64) -> Bool {
  every i in 0..64 {
    has_bit(value, i) == (i < address.bits and has_bit(code, address.at + i))
  }
}

pub spec fn passes(code: u64, check: Check) -> Bool {
  match check {
    :copied(at, from, bits) => every i in 0..bits {
      has_bit(code, at + i) == has_bit(code, from + i)
    }
    :inverted(at, from, bits) => every i in 0..bits {
      has_bit(code, at + i) != has_bit(code, from + i)
    }
    :even_ones(mask) => (code & mask).count_ones() % 2 == 0
    :odd_ones(mask) => (code & mask).count_ones() % 2 == 1
  }
}

// Whether a code's address is listed, and it passes every check.
pub spec fn is_good_code(protocol: Protocol, code: u64) -> Bool {
  (every check in protocol.checks { passes(code, check) })
    and if protocol.address is some(address) {
      any value in address.values { has_address(code, address, value) }
    }
}

// Whether a code has a toggle bit, and it's 1.
pub spec fn is_toggled(protocol: Protocol, code: u64) -> Bool {
  protocol.toggle is some(bit) and has_bit(code, bit)
}

// The code of the button that a frame is for, which has its toggle bit as 0.
pub spec fn button_code(protocol: Protocol, code: u64) -> u64 {
  if protocol.toggle is some(bit) and has_bit(code, bit) { code ^ (u64(1) << bit) } else { code }
}

// A frame only fits if its code is good, as well as its timing.
pub spec fn fits_frame(protocol: Protocol, options: Options, code: u64, burst: [u32]) -> Bool {
  has_frame_timing(protocol, options, code, burst) and is_good_code(protocol, code)
}

pub spec fn fits_protocol(protocol: Protocol, options: Options, burst: [u32]) -> Bool {
  fits_repeat(protocol, options, burst)
    or any code: u64 { fits_frame(protocol, options, code, burst) }
}

// What a burst's timing is to the protocol at some position in the list. A repeat signal has no
// code.
pub spec data Reading { protocol: Size, code: u64? }

// Whether a burst can be read in this way by its protocol, and in no other.
pub spec fn is_reading(protocol: Protocol, options: Options, burst: [u32], code: u64?) -> Bool {
  fits_repeat(protocol, options, burst) == (code is none) and every other: u64 {
    has_frame_timing(protocol, options, other, burst) == (code == other)
  }
}

// There is one reading for each protocol whose timing the burst has, in their order.
pub spec fn are_readings(
  protocols: [Protocol],
  options: Options,
  burst: [u32],
  readings: [Reading],
) -> Bool {
  (every reading in readings {
    reading.protocol < protocols.size
      and is_reading(protocols[reading.protocol], options, burst, reading.code)
  })
    and (every i in 0..readings.size {
      every j in 0..i { readings[j].protocol < readings[i].protocol }
    })
    and every at, protocol in protocols {
      has_timing(protocol, options, burst) == any reading in readings { reading.protocol == at }
    }
}
