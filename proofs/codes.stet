// Shows that a shift and a mask read just the bits of an address.
part of codes

proof fn has_one_address(code: u64, address: Address) {
  spec run = run_of(code, address.at, address.bits)

  require 0 <= address.at <= 64 - address.bits

  claim every value: u64 { has_address(code, address, value) == (value == run) } by {
    same_bits_are_equal(value, run)
  }
}

proof fn same_bits_are_equal(a: u64, b: u64) {
  claim if every i in 0..64 { has_bit(a, i) == has_bit(b, i) } { a == b } by bits
}
