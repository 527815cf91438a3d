// Draws random protocols. Lengths are only a few microseconds, so that protocols often clash, and
// durations and timeouts often fall right on a boundary.
import pulses { Address, BitCount, Check, Coding, Length, Options, Protocol, Receiver }
import random { Rng }

fn draw_length(edit rng: Rng) -> Length { u32(4 * (1 + rng.below(4))) }

pub fn draw_lengths(edit rng: Rng, count: Size) -> List<Length> {
  List.filled_by(count, _ => draw_length(edit rng))
}

fn draw_coding(edit rng: Rng) -> Coding {
  match rng.below(3) {
    0 => :pulse_width(draw_length(edit rng), draw_length(edit rng), draw_length(edit rng))
    1 => :gap_width(draw_length(edit rng), draw_length(edit rng), draw_length(edit rng))
    else =>
      :transition(draw_length(edit rng), if rng.chance(0.5) { :on_to_off } else { :off_to_on })
  }
}

// The code has `fewest_bits`, or up to three more. Longer frames get longer timeouts.
pub fn draw_protocol(edit rng: Rng, fewest_bits: BitCount) -> Protocol {
  Protocol {
    header: draw_lengths(edit rng, rng.below(4)),
    coding: draw_coding(edit rng),
    bits: min(fewest_bits + rng.below(4), 64),
    order: if rng.chance(0.5) { :high_first } else { :low_first },
    repeat: draw_lengths(edit rng, rng.below(4)),
    tolerance: rng.below(40),
    timeout: u32(1 + rng.below(450 + 50 * fewest_bits)),
  }
}

// Returns where a run starts, which is now and then just outside the code.
fn draw_place(edit rng: Rng, protocol: Protocol, bits: BitCount) -> Int {
  last = protocol.bits - bits
  if rng.chance(0.05) {
    return if rng.chance(0.5) { -1 } else { last + 1 }
  }

  rng.below(last + 1)
}

fn draw_check(edit rng: Rng, protocol: Protocol) -> Check {
  bits = 1 + rng.below(min(protocol.bits, 2))
  at = draw_place(edit rng, protocol, bits)
  from = draw_place(edit rng, protocol, bits)
  mask = rng.next() >> max(64 - protocol.bits - Int(rng.chance(0.05)), 0)
  match rng.below(4) {
    0 => :copied(at, from, bits)
    1 => :inverted(at, from, bits)
    2 => :even_ones(mask)
    else => :odd_ones(mask)
  }
}

// Adds a description of the code, which may have flaws. Its runs are short, so that a random code
// is often good.
pub fn describe_code(edit rng: Rng, protocol: Protocol) -> Protocol {
  var described = copy protocol
  if rng.chance(0.6) {
    bits = 1 + rng.below(min(protocol.bits, 2))
    at = draw_place(edit rng, protocol, bits)
    values = List.filled_by(rng.below(4), _ => u64(rng.below((1 << bits) + 1)))
    described.address = Address { at, bits, values }
  }

  while rng.chance(0.5) { described.checks.push(draw_check(edit rng, protocol)) }
  if rng.chance(0.5) { described.toggle = draw_place(edit rng, protocol, 1) }
  described
}

// Returns up to four protocols that the receiver accepts, of which some are much like the last.
pub fn draw_protocols(
  edit rng: Rng,
  options: Options,
  fewest_bits: BitCount,
  are_described: Bool,
) -> List<Protocol> {
  var protocols = List<Protocol>()
  count = 1 + rng.below(4)
  while protocols.size < count {
    var protocol = draw_protocol(edit rng, fewest_bits)
    if protocols.last() is some(last) and rng.chance(0.3) {
      protocol = Protocol { ..protocol, header: last.header, coding: last.coding, bits: last.bits }
    }

    if are_described { protocol = describe_code(edit rng, protocol) }
    _ = Receiver.new([protocol], options) catch _ { continue }
    protocols.push(protocol)
  }

  protocols
}
