import sim
import ./protocol { BitCount, BitOrder }
import ./testing/remote
import ./testing/samples { blinds, fan, lamp, radio }

fn judge(protocols: [Protocol], burst: [u32], stretch: i32 = 0) -> Verdict {
  var matcher = Matcher.new(protocols, Options { stretch })
  matcher.start_burst()
  matcher.advance(burst)
  matcher.verdict()
}

fn frame_of(protocol: Size, code: u64) -> Verdict { :frame(Button { protocol, code }, false) }

test "bits are read from the widths of pulses, in either order" {
  burst: List<u32> = [2400, 600, 1200, 600, 1200, 600, 600]
  expect judge([Protocol { ..lamp, bits: 3 }], burst) == frame_of(0, 0b011)
  expect judge([Protocol { ..lamp, bits: 3, order: :high_first }], burst) == frame_of(0, 0b110)
}

test "bits are read from the widths of gaps, and a 1 may be the shorter" {
  burst: List<u32> = [500, 1500, 500, 500, 500, 500, 500]
  expect judge([Protocol { coding: :gap_width(500, 1500, 500), bits: 3 }], burst)
    == frame_of(0, 0b100)
  expect judge([Protocol { coding: :gap_width(1500, 500, 500), bits: 3 }], burst)
    == frame_of(0, 0b011)
}

test "transitions are read after a header that ends with a pulse" {
  protocols = [Protocol { ..radio, bits: 2 }]
  expect judge(protocols, [1800, 900, 900]) == frame_of(0, 0b00)
  expect judge(protocols, [1800, 1800, 900]) == frame_of(0, 0b01)
  expect judge(protocols, [900, 900, 1800]) == frame_of(0, 0b10)
  expect judge(protocols, [900, 900, 900, 900, 900]) == frame_of(0, 0b11)
}

test "transitions are read after a header that ends with a gap" {
  protocols = [Protocol { ..blinds, bits: 2 }]
  expect judge(protocols, [4400, 1040, 440, 440, 440]) == frame_of(0, 0b00)
  expect judge(protocols, [4400, 1040, 880]) == frame_of(0, 0b01)
  expect judge(protocols, [4400, 600, 440, 880, 440]) == frame_of(0, 0b10)
  expect judge(protocols, [4400, 600, 440, 440, 440]) == frame_of(0, 0b11)
}

test "a bit with no transition in its middle is noise" {
  protocols = [Protocol { ..radio, bits: 2 }]
  expect judge(protocols, [900, 1800, 1800]) == :noise
  expect judge(protocols, [1800, 900, 1800]) == :noise
  expect judge(protocols, [1800, 1800, 1800]) == :noise
}

test "any code is read back at the edges of its tolerance" (
  noise: u64,
  bits: BitCount,
  order: BitOrder,
  stretch: i8,
) {
  index = each(0..samples.all.size)
  protocol = Protocol { ..samples.all[index], bits, order }
  code = noise >> (64 - bits)
  sent = remote.frame(protocol, code).map(length => length + (Sim.below(3) - 1) * (length / 4))
  var protocols = copy samples.all
  protocols[index] = protocol
  expect judge(protocols, remote.measured(sent, stretch), stretch) == frame_of(index, code)
}

test "a protocol drops out if any one duration is a microsecond outside its tolerance" {
  protocol = samples.all[each(0..samples.all.size)]
  stretch = each(0, 150, -60)
  direction = each(-1, 1)
  clean = remote.frame(protocol, 0x5a3)
  for at, length in clean {
    var sent = copy clean
    sent[at] += direction * (length / 4)
    expect judge([protocol], remote.measured(sent, stretch), i32(stretch)) == frame_of(0, 0x5a3)
    sent[at] += direction
    expect judge([protocol], remote.measured(sent, stretch), i32(stretch)) == :noise
  }
}

test "a heavily stretched frame is only read if the stretch is taken out" {
  burst = remote.burst(lamp, 77, 350)
  expect judge([lamp], burst, 350) == frame_of(0, 77)
  expect judge([lamp], burst) == :noise
}

test "a frame that is cut short or goes on is noise" {
  burst = remote.burst(samples.all[each(0..samples.all.size)], 0x5a3)
  for size in 1..burst.size by 2 { expect judge(samples.all, burst[..size]) == :noise }
  expect judge(samples.all, burst + burst[burst.size - 2..]) == :noise
}

test "a frame isn't taken for a shorter one that it starts with" {
  long_lamp = Protocol { ..lamp, bits: 15 }
  expect judge([lamp, long_lamp], remote.burst(long_lamp, 9)) == frame_of(1, 9)
  expect judge([lamp, long_lamp], remote.burst(lamp, 9)) == frame_of(0, 9)
}

test "a burst is ambiguous only if it fits two protocols to its end" {
  rival = Protocol { ..lamp, coding: :pulse_width(zero: 600, one: 1800, gap: 600) }
  protocols = [lamp, fan, rival]
  expect judge(protocols, remote.burst(lamp, 0)) == :ambiguous(Clash { first: 0, second: 2 })
  expect judge(protocols, remote.burst(lamp, 0x800)) == frame_of(0, 0x800)
  expect judge(protocols, remote.burst(rival, 0x800)) == frame_of(2, 0x800)
  expect judge([fan, lamp, lamp, lamp], remote.burst(lamp, 5))
    == :ambiguous(Clash { first: 1, second: 2 })
}
