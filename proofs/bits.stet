// Follows a code as its bits are read, in either order.
part of states

// The lowest bits of a word.
spec fn low_bits(count: Int) -> u64 {
  if count <= 0 { 0 } else if count >= 64 { u64.max_value() } else { (u64(1) <<% count) -% 1 }
}

// The places in the code of the first few bits that are sent.
spec fn Source.first_bits(self, count: Int) -> u64 {
  opaque

  match @protocol.order {
    :high_first => low_bits(@protocol.bits) ^ low_bits(@protocol.bits - count)
    :low_first => low_bits(count)
  }
}

spec fn Source.bit_at(self, position: Int) -> u64 {
  opaque

  place = if @protocol.order is :high_first { @protocol.bits - 1 - position } else { position }
  if 0 <= place < 64 { u64(1) <<% place } else { 0 }
}

spec fn Source.has_read(self, code: u64, count: Int) -> Bool { code & @first_bits(count) == code }

// The goal is a frame whose code starts with the bits that have been read.
spec fn Goal.starts_with(self, code: u64, count: Int) -> Bool {
  @ending == :frame(@source.index)
    and is_code(@source.protocol, @code)
    and @code & @source.first_bits(count) == code
}

proof fn Goal.no_bits_read(self) {
  claim @source.has_read(0, 0)
  claim @starts_with(0, 0)
    == (@ending == :frame(@source.index) and is_code(@source.protocol, @code))
}

proof fn Goal.one_bit_read(self, code: u64, position: Int) {
  spec with_one = code | @source.bit_at(position)
  spec is_one = sends_one(@source.protocol, @code, position)

  require 0 <= position < @source.protocol.bits, @source.has_read(code, position)

  claim @source.has_read(code, position + 1) and @source.has_read(with_one, position + 1)
  claim @starts_with(code, position + 1) == (@starts_with(code, position) and not is_one)
  claim @starts_with(with_one, position + 1) == (@starts_with(code, position) and is_one)

  bit = @source.bit_at(position)
  prove @source.first_bits(position + 1) == @source.first_bits(position) | bit
  prove @code & bit == if is_one { bit } else { 0 }
  add_bit(@code, code, @source.first_bits(position), bit)
}

proof fn add_bit(whole: u64, part: u64, mask: u64, bit: u64) {
  require bit != 0, mask & bit == 0, part & mask == part
  claim part & (mask | bit) == part and (part | bit) & (mask | bit) == part | bit
  claim (whole & (mask | bit) == part) == (whole & mask == part and whole & bit == 0)
  claim (whole & (mask | bit) == part | bit) == (whole & mask == part and whole & bit == bit)
}

proof fn Goal.all_bits_read(self, code: u64) {
  require @source.has_read(code, @source.protocol.bits)
  claim @starts_with(code, @source.protocol.bits)
    == (@ending == :frame(@source.index) and @code == code)
}
