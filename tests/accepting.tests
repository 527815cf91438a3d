// Checks which protocols are accepted, against flaws that are found by listing all their frames.
// The proofs would pass if every protocol were refused, and the scenes skip those that are.
import pulses { Address, BitCount, Check, Flaw, Options, Protocol }
import random { Rng }
import ../testing/remote
import ../testing/samples
import ./helpers { flaw_of }
import ./plain
import ./random_protocols { describe_code, draw_protocol }

// What the sensor may measure for one length that was sent.
data Window { shortest: Int, longest: Int }

fn window_at(at: Int, length: Int, protocol: Protocol, options: Options) -> Window {
  measured = if at % 2 == 0 { length + options.stretch } else { length - options.stretch }
  slack = length * protocol.tolerance / 100
  Window { shortest: max(measured - slack, 1), longest: measured + slack }
}

// Whether one duration could be measured for both of two signals, at this position.
fn meet_at(at: Int, a: [Int], b: [Int], protocol: Protocol, options: Options) -> Bool {
  one = window_at(at, a[at], protocol, options)
  other = window_at(at, b[at], protocol, options)
  max(one.shortest, other.shortest) <= min(one.longest, other.longest)
}

fn timing_flaws_of(protocol: Protocol, options: Options) -> List<Flaw> {
  var flaws = List<Flaw>()
  has_halves = protocol.coding is :transition(_, _)
  if has_halves and protocol.header.is_empty() { return [:header_missing] }
  if not has_halves and protocol.header.size % 2 == 1 { return [:header_ends_in_pulse] }

  frames = List.filled_by(1 << protocol.bits, code => remote.frame(protocol, u64(code)))
  repeat = protocol.repeat.map(length => Int(length))
  if repeat.size > 0 and repeat.size % 2 == 0 { flaws.push(:repeat_ends_in_gap) }

  // A half bit is sent at both levels, even if the silence hides it.
  var signals = frames + [repeat]
  if protocol.coding is :transition(half, _) { signals.push([Int(half), Int(half)]) }
  for sent in signals {
    for at, length in sent {
      is_gap = at % 2 == 1
      if length <= (if is_gap { options.stretch } else { -options.stretch }) {
        flaws.push(:lost_to_stretch)
      }

      if is_gap and window_at(at, length, protocol, options).longest >= options.burst_gap {
        flaws.push(:gap_too_long)
      }
    }
  }

  for code, sent in frames {
    // Two frames have to be told apart by the first duration in which they differ.
    for other in frames[..code] {
      shared = List.filled_by(min(sent.size, other.size), at => at)
      fork = shared.first_where(at => sent[at] != other[at])
      if fork is none or fork is some(at) and meet_at(at, sent, other, protocol, options) {
        flaws.push(:lengths_overlap)
      }
    }

    positions = List.filled_by(sent.size, at => at)
    if sent.size == repeat.size
        and positions.all(at => meet_at(at, sent, repeat, protocol, options)) {
      flaws.push(:repeat_fits_frame)
    }
  }

  flaws
}

fn run_places(at: Int, bits: Size) -> List<Int> { List.filled_by(bits, i => at + i) }

fn places_of(check: Check) -> List<Int> {
  match check {
    :copied(at, from, bits) | :inverted(at, from, bits) =>
      run_places(at, bits) + run_places(from, bits)
    :even_ones(mask) | :odd_ones(mask) =>
      run_places(0, 64).filter(place => (mask >> place) % 2 == 1)
  }
}

fn code_flaws_of(protocol: Protocol) -> List<Flaw> {
  var flaws = List<Flaw>()
  own = run_places(0, protocol.bits)
  checked = protocol.checks.flat_map(places_of)
  if not checked.all(place => own.has(place)) { flaws.push(:check_outside_code) }
  if protocol.toggle is some(bit) {
    if not own.has(bit) { flaws.push(:toggle_outside_code) }
    if checked.has(bit) { flaws.push(:toggle_in_check) }
  }

  if protocol.address is some(address) {
    places = run_places(address.at, address.bits)
    if protocol.toggle is some(bit) and places.has(bit) { flaws.push(:toggle_in_address) }
    if not places.all(place => own.has(place)) { flaws.push(:address_outside_code) }
    if address.values.is_empty() { flaws.push(:address_has_no_value) }
    if address.values.any(value => value.bit_width() > address.bits) {
      flaws.push(:address_too_wide)
    }
  }

  if flaws.is_empty() and not has_good_code(Protocol { ..protocol, address: none }) {
    flaws.push(:checks_contradict)
  }

  if flaws.is_empty() and protocol.address is some(address) {
    for value in address.values {
      if not has_good_code(Protocol {
        ..protocol,
        address: Address { ..address, values: [value] },
      }) {
        flaws.push(:address_fails_checks)
      }
    }
  }

  flaws
}

fn has_good_code(protocol: Protocol) -> Bool {
  List.filled_by(1 << protocol.bits, code => u64(code)).any(code => plain.is_good(protocol, code))
}

// Returns a protocol with an address and some checks, on runs of any length, that this code passes.
fn protocol_around(edit rng: Rng, code: u64, bits: BitCount, check_count: Size) -> Protocol {
  var checks = List<Check>()
  while checks.size < check_count {
    length = 1 + rng.below(bits)
    (at, from) = (rng.below(bits - length + 1), rng.below(bits - length + 1))
    mask = rng.next() >> (64 - bits)
    choices: List<Check> = [
      :copied(at, from, length),
      :inverted(at, from, length),
      :even_ones(mask),
      :odd_ones(mask),
    ]
    check = choices[rng.below(4)]
    if plain.passes(code, check) { checks.push(check) }
  }

  length = 1 + rng.below(bits)
  at = rng.below(bits - length + 1)
  value = ((code >> at) <<% (64 - length)) >> (64 - length)
  Protocol { ..samples.fan, bits, checks, address: Address { at, bits: length, values: [value] } }
}

// Returns the reason for a refusal, after checking that it's true and that no flaw got past.
fn try_protocol(seed: u64, is_described: Bool) -> Flaw? {
  var rng = random.new(seed)
  options = Options { stretch: i32(rng.below(11) - 5), burst_gap: u32(15 + rng.below(30)) }
  timed = draw_protocol(edit rng, 1)
  protocol = if is_described { describe_code(edit rng, timed) } else { timed }
  timing_flaws = timing_flaws_of(protocol, options)
  flaws = if timing_flaws.is_empty() { code_flaws_of(protocol) } else { timing_flaws }
  refusal = flaw_of(protocol, options)
  expect if refusal is some(flaw) { flaws.has(flaw) } else { flaws == [] }
  refusal
}

test "a protocol is refused exactly if it has a flaw, and for one that it has" (seed: u64) {
  _ = try_protocol(seed, each(false, true))
}

test "the protocols that are tried have each flaw that short lengths can, and many have none" {
  timed = List.filled_by(5_000, seed => try_protocol(u64(seed), false))
  described = List.filled_by(20_000, seed => try_protocol(u64(seed), true))
  expect timed.count(reason => reason is none) > 200
  expect described.count(reason => reason is none) > 200
  reasons = timed + described
  for flaw in Flaw.all { expect reasons.has(flaw) == (flaw is not :pulse_too_long) }
}

test "many checks on 8 bits are refused exactly if trying every code shows a flaw" (seed: u64) {
  var rng = random.new(seed)
  count = rng.below(10)
  var protocol = protocol_around(edit rng, rng.next() >> 56, 8, count)

  // These suit another code, so they may or may not clash with the rest.
  other = protocol_around(edit rng, rng.next() >> 56, 8, rng.below(3))
  protocol.checks += other.checks
  if rng.chance(0.5) { protocol.address = other.address }
  expect flaw_of(protocol) == code_flaws_of(protocol).first()
}

test "checks that some code passes are accepted, until one contradicts the sum of others" (
  seed: u64,
  bits: BitCount,
) {
  var rng = random.new(seed)
  code = rng.next() >> (64 - bits)
  var protocol = protocol_around(edit rng, code, bits, rng.below(100))
  expect flaw_of(protocol) is none

  var sum: u64 = 0
  for check in protocol.checks {
    if check is :even_ones(mask) | :odd_ones(mask) and rng.chance(0.5) { sum ^= mask }
  }

  protocol.checks.push(
    if plain.passes(code, :odd_ones(sum)) { :even_ones(sum) } else { :odd_ones(sum) }
  )
  expect flaw_of(protocol) == :checks_contradict
}
