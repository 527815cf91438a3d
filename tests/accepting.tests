// Checks which protocols are accepted, against flaws that are found by listing all their frames.
// The proofs would pass if every protocol were refused, and the scenes skip those that are.
import pulses { Check, Flaw, Options, Protocol, Receiver }
import random
import ../testing/remote
import ./against_plain { describe_code, draw_protocol }

// What the sensor may measure for one length that was sent.
data Window { shortest: Int, longest: Int }

fn window_at(at: Int, length: Int, protocol: Protocol, options: Options) -> Window {
  measured = if at % 2 == 0 { length + options.stretch } else { length - options.stretch }
  slack = length * protocol.tolerance / 100
  Window { shortest: max(measured - slack, 1), longest: measured + slack }
}

// Whether one duration could be measured for both of two signals, at this position.
fn meet_at(at: Int, a: [Int], b: [Int], protocol: Protocol, options: Options) -> Bool {
  one = window_at(at, a[at], protocol, options)
  other = window_at(at, b[at], protocol, options)
  max(one.shortest, other.shortest) <= min(one.longest, other.longest)
}

fn flaws_of(protocol: Protocol, options: Options) -> List<Flaw> {
  var flaws = List<Flaw>()
  has_halves = protocol.coding is :transition(_, _)
  if has_halves and protocol.header.is_empty() { return [:header_missing] }
  if not has_halves and protocol.header.size % 2 == 1 { return [:header_ends_in_pulse] }

  frames = List.filled_by(1 << protocol.bits, code => remote.frame(protocol, u64(code)))
  repeat = protocol.repeat.map(length => Int(length))
  if repeat.size > 0 and repeat.size % 2 == 0 { flaws.push(:repeat_ends_in_gap) }

  // A half bit is sent at both levels, even if the silence hides it.
  var signals = frames + [repeat]
  if protocol.coding is :transition(half, _) { signals.push([Int(half), Int(half)]) }
  for sent in signals {
    for at, length in sent {
      is_gap = at % 2 == 1
      if length <= (if is_gap { options.stretch } else { -options.stretch }) {
        flaws.push(:lost_to_stretch)
      }

      if is_gap and window_at(at, length, protocol, options).longest >= options.burst_gap {
        flaws.push(:gap_too_long)
      }
    }
  }

  for code, sent in frames {
    // Two frames have to be told apart by the first duration in which they differ.
    for other in frames[..code] {
      shared = List.filled_by(min(sent.size, other.size), at => at)
      fork = shared.first_where(at => sent[at] != other[at])
      if fork is none or fork is some(at) and meet_at(at, sent, other, protocol, options) {
        flaws.push(:lengths_overlap)
      }
    }

    positions = List.filled_by(sent.size, at => at)
    if sent.size == repeat.size
        and positions.all(at => meet_at(at, sent, repeat, protocol, options)) {
      flaws.push(:repeat_fits_frame)
    }
  }

  flaws
}

fn run_places(at: Int, bits: Size) -> List<Int> { List.filled_by(bits, i => at + i) }

fn places_of(check: Check) -> List<Int> {
  match check {
    :copied(at, from, bits) | :inverted(at, from, bits) =>
      run_places(at, bits) + run_places(from, bits)
    :even_ones(mask) | :odd_ones(mask) =>
      run_places(0, 64).filter(place => (mask >> place) % 2 == 1)
  }
}

fn code_flaws_of(protocol: Protocol) -> List<Flaw> {
  var flaws = List<Flaw>()
  own = run_places(0, protocol.bits)
  checked = protocol.checks.flat_map(places_of)
  if not checked.all(place => own.has(place)) { flaws.push(:check_outside_code) }
  if protocol.address is some(address) {
    places = run_places(address.at, address.bits)
    if not places.all(place => own.has(place)) { flaws.push(:address_outside_code) }
    if address.values.is_empty() { flaws.push(:address_has_no_value) }
    if address.values.any(value => value.bit_width() > address.bits) {
      flaws.push(:address_too_wide)
    }
  }

  flaws
}

// Returns the reason for a refusal, after checking that it's true and that no flaw got past.
fn try_protocol(seed: u64, is_described: Bool) -> Flaw? {
  var rng = random.new(seed)
  options = Options { stretch: i32(rng.below(11) - 5), burst_gap: u32(15 + rng.below(30)) }
  timed = draw_protocol(edit rng, 1)
  protocol = if is_described { describe_code(edit rng, timed) } else { timed }
  timing_flaws = flaws_of(protocol, options)
  flaws = if timing_flaws.is_empty() { code_flaws_of(protocol) } else { timing_flaws }
  _ = Receiver.new([protocol], options) catch bad {
    expect flaws.has(bad.flaw)
    return bad.flaw
  }

  expect flaws == []
  none
}

test "a protocol is refused exactly if it has a flaw, and for one that it has" (seed: u64) {
  _ = try_protocol(seed, each(false, true))
}

test "the protocols that are tried have each flaw that short lengths can, and many have none" {
  timed = List.filled_by(5_000, seed => try_protocol(u64(seed), false))
  described = List.filled_by(20_000, seed => try_protocol(u64(seed), true))
  expect timed.count(reason => reason is none) > 200
  expect described.count(reason => reason is none) > 200
  reasons = timed + described
  for flaw in Flaw.all { expect reasons.has(flaw) == (flaw is not :pulse_too_long) }
}
