// Applies what a protocol says about its code, once a frame's timing has given the bits.
import ./frames { is_good_code }
import ./protocol { BitCount, Flaw, Protocol }

// Returns a word whose lowest bits are set.
fn ones(bits: BitCount) -> u64 { u64.max_value() >> (64 - bits) }

// Returns a run of a code's bits, as a number.
fn run_of(code: u64, at: Int, bits: BitCount) -> u64 { (code >> at) & ones(bits) }

// Whether a run of bits is inside the protocol's code.
fn has_run(protocol: Protocol, at: Int, bits: BitCount) -> Bool { 0 <= at <= protocol.bits - bits }

// What the functions that read a code rely on, and `vet` makes sure of.
pub spec fn names_own_bits(protocol: Protocol) -> Bool {
  if protocol.address is some(address) { has_run(protocol, address.at, address.bits) }
}

// Fails if what a protocol says about its code has to be a mistake.
pub fn vet(protocol: Protocol) fails Flaw {
  claim if succeeds { names_own_bits(protocol) }

  if protocol.address is some(address) {
    if not has_run(protocol, address.at, address.bits) { fail :address_outside_code }
    if address.values.is_empty() { fail :address_has_no_value }
    if address.values.any(value => value > ones(address.bits)) { fail :address_too_wide }
  }
}

// Whether a code has one of the protocol's addresses.
pub fn accepts(protocol: Protocol, code: u64) -> Bool {
  proved require names_own_bits(protocol)
  claim result == is_good_code(protocol, code)

  address = protocol.address else return true
  address.values.has(run_of(code, address.at, address.bits))
}
