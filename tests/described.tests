// Examples of protocols that describe their codes.
import pulses { Address, Button, Check, Clash, Event, Protocol, Receiver, Rejection }
import ../testing/remote
import ../testing/samples { garage, tuner }
import ./helpers { burst_gap, flaw_of, hear, stay, timeout }

const gate = Protocol {
  ..garage,
  bits: 24,
  address: Address { at: 16, bits: 8, values: [0x04, 0x07] },
  checks: [:inverted(at: 0, from: 8, bits: 8)],
}

const heater = Protocol { ..at_addresses(gate, [0x05]), repeat: [], checks: [] }

const wide = Protocol {
  header: [2400, 600],
  coding: :pulse_width(zero: 300, one: 600, gap: 300),
  bits: 64,
  order: :low_first,
  checks: [:copied(at: 0, from: 8, bits: 8), :odd_ones(0x7fff_ffff_ffff_0000)],
  toggle: 63,
}

fn at_addresses(protocol: Protocol, values: List<u64>) -> Protocol {
  Protocol { ..protocol, address: Address { at: 16, bits: 8, values } }
}

fn gate_with(check: Check) -> Protocol { Protocol { ..gate, checks: gate.checks + [check] } }

fn button(code: u64, protocol: Size = 0) -> Button { Button { protocol, code } }

fn rejected(code: u64, protocol: Size = 0) -> Event { :rejected(Rejection { protocol, code }) }

// Sends a burst so that it ends this long from now.
fn send(edit receiver: Receiver, burst: [u32], ends_after: u32 = 70_000) -> List<Event> {
  stay(edit receiver, :off, ends_after - burst_gap - u32(burst.sum()))
    + hear(edit receiver, burst + [burst_gap])
}

// Sends some bursts and a long silence to a new receiver.
fn play(protocols: [Protocol], bursts: [List<u32>]) -> List<Event> {
  var receiver = Receiver.new(protocols), events = List<Event>()
  for burst in bursts { events += send(edit receiver, burst) }
  events + stay(edit receiver, :off, u32.max_value())
}

test "each listed address presses its own buttons, which keep it in their codes" {
  (first, second) = (button(0x0410ef), button(0x0720df))
  expect play([gate], [remote.burst(gate, 0x0410ef), gate.repeat, remote.burst(gate, 0x0720df)])
    == [:press(first), :hold(first), :press(second), :release(first), :release(second)]
}

test "a rejected frame changes no timeout, and the repeat signal after it holds nothing" {
  code = u64(each(0x0411ef, 0x0510ef))
  var receiver = Receiver.new([gate])
  expect send(edit receiver, remote.burst(gate, 0x0410ef)) == [:press(button(0x0410ef))]
  expect send(edit receiver, remote.burst(gate, code)) == [rejected(code)]
  expect send(edit receiver, gate.repeat) == []
  expect stay(edit receiver, :off, timeout - 140_001) == []
  expect stay(edit receiver, :off, 1) == [:release(button(0x0410ef))]
}

test "a rejection comes as the burst ends, and names the first protocol with its timing" {
  expect play([gate, heater], [remote.burst(gate, 0x0610ef)]) == [rejected(0x0610ef)]

  var receiver = Receiver.new([Protocol { ..heater, bits: 25 }, heater, gate])
  expect hear(edit receiver, remote.burst(gate, 0x0610ef) + [burst_gap - 1]) == []
  expect stay(edit receiver, :off, 1) == [rejected(0x0610ef, 1)]
}

test "addresses tell two protocols apart, unless both list the one that was sent" {
  expect play([gate, heater], [remote.burst(gate, 0x051234)])
    == [:press(button(0x051234, 1)), :release(button(0x051234, 1))]
  expect play([gate, at_addresses(heater, [0x04])], [remote.burst(gate, 0x0410ef)])
    == [:ambiguous(Clash { first: 0, second: 1 })]
  expect play([gate, heater, gate], [remote.burst(gate, 0x0410ef)])
    == [:ambiguous(Clash { first: 0, second: 2 })]
}

test "a check tells two protocols apart when a frame fails it" {
  expect play([gate, at_addresses(heater, [0x04])], [remote.burst(gate, 0x0411ef)])
    == [:press(button(0x0411ef, 1)), :release(button(0x0411ef, 1))]
}

test "any one flipped bit fails a check that covers it, and bit 0 is lowest in either order" {
  protocol = Protocol { ..wide, order: each(:low_first, :high_first) }
  expect play([protocol], [remote.burst(protocol, 0x12a2a)])
    == [:press(button(0x12a2a)), :release(button(0x12a2a))]
  code = u64(0x12a2a) ^ (u64(1) << each(0..63))
  expect play([protocol], [remote.burst(protocol, code)]) == [rejected(code)]
}

test "a frame with a wrong address stops its protocol's repeats, even if another reads it" {
  (first, second) = (button(0x0410ef), button(0x051234, 1))
  expect play(
    [gate, heater],
    [remote.burst(gate, 0x0410ef), remote.burst(gate, 0x051234), gate.repeat],
  ) == [:press(first), :press(second), :release(first), :release(second)]
}

test "a bad frame stops its protocol's repeats, even if it's another's repeat signal" {
  slow = Protocol { ..gate, timeout: 900_000 }
  other = Protocol {
    ..heater,
    bits: 25,
    repeat: remote.burst(gate, 0x051234).map(micros => micros),
  }

  (good, bad, key) = (remote.burst(gate, 0x0410ef), remote.burst(gate, 0x051234), button(0x0410ef))
  expect play([slow, other], [good, bad, gate.repeat, gate.repeat, good, gate.repeat])
    == [:press(key), :hold(key), :hold(key), :release(key)]
}

test "a rejected frame ends another protocol's hold, as any unknown remote does" {
  other = Protocol { ..heater, header: [2000, 2000] }
  expect play(
    [gate, other],
    [remote.burst(gate, 0x0410ef), remote.burst(other, 0x061234), gate.repeat],
  ) == [:press(button(0x0410ef)), rejected(0x061234, 1), :release(button(0x0410ef))]
}

test "an address may be all of a 64-bit code" {
  ones = u64.max_value()
  whole = Protocol {
    coding: :pulse_width(300, 600, 300),
    bits: 64,
    address: Address { at: 0, bits: 64, values: [ones] },
  }

  expect play([whole], [remote.burst(whole, ones), remote.burst(whole, ones >> 1)])
    == [:press(button(ones)), rejected(ones >> 1), :release(button(ones))]
}

test "each change of a held button's toggle bit presses it again, and starts its timeout over" {
  key = button(0x1010)
  steps: List<(u64, Event)> = [
    (0x1010, :press(key)),
    (0x1010, :hold(key)),
    (0x1810, :pressed_again(key)),
    (0x1810, :hold(key)),
    (0x1010, :pressed_again(key)),
  ]

  var receiver = Receiver.new([tuner])
  for (code, event) in steps {
    expect send(edit receiver, remote.burst(tuner, code)) == [event]
    expect receiver.is_held(key) and not receiver.is_held(button(0x1810))
  }

  expect stay(edit receiver, :off, timeout - 1) == [] and receiver.is_held(key)
  expect stay(edit receiver, :off, 1) == [:release(key)] and not receiver.is_held(key)
  expect stay(edit receiver, :off, u32.max_value()) == []
}

test "once a button is released, its next frame is a press, whatever its toggle bit" {
  key = button(0x1010)
  is_late = each(false, true)
  var receiver = Receiver.new([tuner])
  expect send(edit receiver, remote.burst(tuner, 0x1010)) == [:press(key)]
  expect send(edit receiver, remote.burst(tuner, 0x1810), if is_late { 150_000 } else { 149_999 })
    == if is_late { [:release(key), :press(key)] } else { [:pressed_again(key)] }
  expect stay(edit receiver, :off, u32.max_value()) == [:release(key)]
}

test "a toggle bit is compared with its own button's last frame, and not with another's" {
  (up, down) = (button(0x1010), button(0x1011))
  expect play(
    [tuner],
    [remote.burst(tuner, 0x1010), remote.burst(tuner, 0x1811), remote.burst(tuner, 0x1810)],
  ) == [:press(up), :press(down), :pressed_again(up), :release(down), :release(up)]
  expect play(
    [tuner],
    [remote.burst(tuner, 0x1010), remote.burst(tuner, 0x1811), remote.burst(tuner, 0x1010)],
  ) == [:press(up), :press(down), :hold(up), :release(down), :release(up)]
}

test "neither a repeat signal nor a rejected frame changes a toggle bit" {
  protocol = Protocol { ..gate, bits: 25, toggle: 24, timeout: 900_000 }
  key = button(0x0410ef)
  (set, clear) = (remote.burst(protocol, 0x10410ef), remote.burst(protocol, 0x0410ef))
  expect play(
    [protocol],
    [set, gate.repeat, set, remote.burst(protocol, 0x0411ef), set, clear, gate.repeat],
  )
    == [
      :press(key),
      :hold(key),
      :hold(key),
      rejected(0x0411ef),
      :hold(key),
      :pressed_again(key),
      :hold(key),
      :release(key),
    ]
}

test "the top bit of 64 may toggle, and a rejected code keeps it" {
  expect play([wide], [remote.burst(wide, 0x8000_0000_0001_2a2a)])
    == [:press(button(0x12a2a)), :release(button(0x12a2a))]
  code: u64 = each(0x8000_0000_0003_2a2a, 0x12a2b)
  expect play([wide], [remote.burst(wide, code)]) == [rejected(code)]
}

test "a toggle bit has to be inside the code, and outside its address and checks" {
  expect flaw_of(Protocol { ..tuner, toggle: each(-1, 13, 64) }) == :toggle_outside_code
  expect flaw_of(Protocol { ..tuner, toggle: each(0, 12) }) is none
  expect flaw_of(Protocol { ..gate, toggle: each(3, 15) }) == :toggle_in_check
  expect flaw_of(Protocol { ..gate, toggle: each(16, 23) }) == :toggle_in_address
  expect flaw_of(Protocol { ..wide, toggle: 62 }) == :toggle_in_check
}

test "an address has to be inside the code, and list values that it can have" {
  outside = Address { at: each(-1, 17, 64, Int.max_value(), Int.min_value()), bits: 8, values: [4] }
  expect flaw_of(Protocol { ..gate, address: outside }) == :address_outside_code
  expect flaw_of(at_addresses(gate, [])) == :address_has_no_value
  expect flaw_of(at_addresses(gate, [0x04, 0x104])) == :address_too_wide
  expect flaw_of(at_addresses(gate, [0, 0xff, 0xff])) is none
}

test "a check has to be inside the code" {
  at = each(-1, 17, 64, Int.max_value(), Int.min_value())
  check: Check =
    each(:copied(at, 0, 8), :inverted(0, at, 8), :even_ones(1 << 24), :odd_ones(1 << 24))
  expect flaw_of(gate_with(check)) == :check_outside_code
}

test "checks that no code could pass are refused" {
  expect flaw_of(gate_with(:copied(at: 0, from: 8, bits: 8))) == :checks_contradict
  expect flaw_of(gate_with(:odd_ones(0xffff))) == :checks_contradict
  expect flaw_of(gate_with(:even_ones(0xffff))) is none
  expect flaw_of(gate_with(each(:inverted(3, 3, 1), :odd_ones(0)))) == :checks_contradict
  expect flaw_of(gate_with(each(:copied(3, 3, 1), :even_ones(0)))) is none
}

test "checks that rule out a listed address are refused, even if another is left" {
  expect flaw_of(gate_with(:even_ones(0xff_0000))) == :address_fails_checks
  expect flaw_of(gate_with(:odd_ones(0xff_0000))) is none
  expect flaw_of(at_addresses(gate_with(:odd_ones(0xff_0000)), [0x04, 0x05]))
    == :address_fails_checks

  // The low 16 bits always have eight 1s, so this is about the address too.
  expect flaw_of(gate_with(:even_ones(0xff_ffff))) == :address_fails_checks
  expect flaw_of(gate_with(:even_ones(0xff_fffe))) is none
}

test "a repeat signal can't have a frame's timing, even that of a bad frame" {
  // This repeat signal is timed as code 0, which has an unlisted address.
  expect flaw_of(Protocol { ..gate, repeat: remote.burst(gate, 0).map(micros => micros) })
    == :repeat_fits_frame
}
