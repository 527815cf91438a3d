import ./tests/helpers { flaw_of }

const slow_blink = Protocol { header: [4000, 2000], coding: :gap_width(500, 1500, 500), bits: 8 }

test "a step allows for the stretch, and for the tolerance of the length that was sent" {
  states = compile([slow_blink], Options { stretch: 100 }).states
  expect states[0] == only(Step { shortest: 3100, longest: 5100, next: 1, bit: 0 })
  expect states[1] == only(Step { shortest: 1400, longest: 2400, next: 2, bit: 0 })
  expect states.size == 2 + 17 + 1 and states[19].ending == :frame(0)
}

test "a header can't run into the first bit" {
  expect flaw_of(Protocol { ..slow_blink, header: [4000] }) == :header_ends_in_pulse
  expect flaw_of(Protocol { ..slow_blink, header: [] }) is none
}

test "no duration may be both a 0 and a 1" {
  expect flaw_of(Protocol { ..slow_blink, tolerance: 49 }) is none
  expect flaw_of(Protocol { ..slow_blink, tolerance: 50 }) == :lengths_overlap
  expect flaw_of(Protocol { coding: :pulse_width(700, 600, 600), bits: 4 }) == :lengths_overlap
}

test "transitions need a header whose end can be told from one that runs into a bit" {
  manchester = Protocol { coding: :transition(500, :on_to_off), bits: 8 }
  expect flaw_of(manchester) == :header_missing
  expect flaw_of(Protocol { ..manchester, header: [4000, 2000] }) == :lengths_overlap
  expect flaw_of(Protocol { ..manchester, header: [4000, 2000, 500] }) is none
  expect flaw_of(Protocol { ..manchester, header: [500], tolerance: 34 }) == :lengths_overlap
}

test "a repeat signal ends with a pulse, and can't be mistaken for a frame" {
  expect flaw_of(Protocol { ..slow_blink, repeat: [4000, 2000] }) == :repeat_ends_in_gap
  expect flaw_of(Protocol { ..slow_blink, repeat: [4000, 2000, 500] }) is none

  two_bits = Protocol { coding: :pulse_width(400, 1200, 400), bits: 2 }
  expect flaw_of(Protocol { ..two_bits, repeat: [2000, 400, 400] }) == :repeat_fits_frame
  expect flaw_of(Protocol { ..two_bits, repeat: [2001, 400, 400] }) is none
  expect flaw_of(Protocol { ..two_bits, repeat: [400, 400, 400, 400, 400] }) is none
}

test "a gap inside a frame has to be shorter than the one that ends a burst" {
  expect flaw_of(slow_blink, Options { burst_gap: 2501 }) is none
  expect flaw_of(slow_blink, Options { burst_gap: 2500 }) == :gap_too_long
  expect flaw_of(slow_blink, Options { burst_gap: 2501, stretch: -1 }) == :gap_too_long
}

test "a pulse has to be short enough to measure" {
  exact = Protocol { ..slow_blink, tolerance: 0 }
  expect flaw_of(Protocol { ..exact, header: [0xffff_fffe, 2000] }) is none
  expect flaw_of(Protocol { ..exact, header: [0xffff_ffff, 2000] }) == :pulse_too_long
}

test "the stretch has to leave something of each length" {
  expect flaw_of(slow_blink, Options { stretch: each(499, -499) }) is none
  expect flaw_of(slow_blink, Options { stretch: each(500, -500) }) == :lost_to_stretch
}

test "a refusal names the protocol" {
  _ = compile([slow_blink, Protocol { ..slow_blink, header: [4000] }], Options {}) catch bad {
    expect "{bad}".starts_with("protocol 1 can't be used: its header")
    return
  }

  expect false
}

test "any description is compiled or refused" (protocols: List<Protocol>, options: Options) {
  compiled = compile(protocols, options) catch bad {
    expect bad.protocol < protocols.size
    return
  }

  expect compiled.starts.size >= protocols.size
}
