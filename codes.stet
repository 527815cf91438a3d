// Applies what a protocol says about its code, once a frame's timing has given the bits.
part proofs/codes

import ./equations
import ./frames { button_code, has_address, is_good_code, is_toggled }
import ./protocol { Address, BitCount, Check, Flaw, Protocol }

// Returns a word whose lowest bits are set.
fn ones(bits: BitCount) -> u64 { u64.max_value() >> (64 - bits) }

// Returns a run of a code's bits, as a number.
fn run_of(code: u64, at: Int, bits: BitCount) -> u64 { (code >> at) & ones(bits) }

fn has_odd_ones(word: u64) -> Bool { word.count_ones() % 2 == 1 }

// Whether a run of bits is inside the protocol's code.
fn has_run(protocol: Protocol, at: Int, bits: BitCount) -> Bool { 0 <= at <= protocol.bits - bits }

fn is_inside(protocol: Protocol, check: Check) -> Bool {
  match check {
    :copied(at, from, bits) | :inverted(at, from, bits) =>
      has_run(protocol, at, bits) and has_run(protocol, from, bits)
    :even_ones(mask) | :odd_ones(mask) => mask <= ones(protocol.bits)
  }
}

// What the functions that read a code rely on, and `vet` makes sure of.
pub spec fn names_own_bits(protocol: Protocol) -> Bool {
  (every check in protocol.checks { is_inside(protocol, check) })
    and (if protocol.toggle is some(bit) { has_run(protocol, bit, 1) })
    and if protocol.address is some(address) { has_run(protocol, address.at, address.bits) }
}

fn address_mask(protocol: Protocol) -> u64 {
  address = protocol.address else return 0
  ones(address.bits) << address.at
}

fn check_mask(check: Check) -> u64 {
  match check {
    :copied(at, from, bits) | :inverted(at, from, bits) => (ones(bits) << at) | (ones(bits) << from)
    :even_ones(mask) | :odd_ones(mask) => mask
  }
}

fn toggle_mask(protocol: Protocol) -> u64 {
  bit = protocol.toggle else return 0
  u64(1) << bit
}

// Fails if what a protocol says about its code has to be a mistake.
pub fn vet(protocol: Protocol) fails Flaw {
  claim if succeeds { names_own_bits(protocol) }

  if protocol.address is some(address) {
    if not has_run(protocol, address.at, address.bits) { fail :address_outside_code }
    if address.values.is_empty() { fail :address_has_no_value }
    if address.values.any(value => value > ones(address.bits)) { fail :address_too_wide }
  }

  if not protocol.checks.all(check => is_inside(protocol, check)) { fail :check_outside_code }
  if protocol.toggle is some(bit) and not has_run(protocol, bit, 1) { fail :toggle_outside_code }

  toggle = toggle_mask(protocol)
  if toggle & address_mask(protocol) != 0 { fail :toggle_in_address }
  if protocol.checks.any(check => toggle & check_mask(check) != 0) { fail :toggle_in_check }

  demands = equations.demands_on(address_mask(protocol), protocol.checks)
  if protocol.address is some(address) {
    for value in address.values {
      if not demands.all(demand => demand.holds_of(value << address.at)) {
        fail :address_fails_checks
      }
    }
  }
}

fn is_passed(check: Check, code: u64) -> Bool {
  match check {
    :copied(at, from, bits) => run_of(code, at, bits) == run_of(code, from, bits)
    :inverted(at, from, bits) => run_of(code, at, bits) == run_of(~code, from, bits)
    :even_ones(mask) => not has_odd_ones(code & mask)
    :odd_ones(mask) => has_odd_ones(code & mask)
  }
}

// Whether a code passes the protocol's checks, and has one of its addresses.
pub fn accepts(protocol: Protocol, code: u64) -> Bool {
  proved require names_own_bits(protocol)
  claim result == is_good_code(protocol, code)

  if not protocol.checks.all(check => is_passed(check, code)) { return false }
  address = protocol.address else return true
  proof has_one_address(code, address)
  address.values.has(run_of(code, address.at, address.bits))
}

// Returns a code with its toggle bit as 0, and whether that bit was 1.
pub fn split_toggle(protocol: Protocol, code: u64) -> (u64, Bool) {
  proved require names_own_bits(protocol)
  claim result == (button_code(protocol, code), is_toggled(protocol, code))
  claim every i in 0..64 {
    has_bit(result.0, i) == (has_bit(code, i) and protocol.toggle != i)
  }

  mask = toggle_mask(protocol)
  (code & ~mask, code & mask != 0)
}
