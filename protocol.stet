// How a caller describes a remote control's protocol, and the sensor that picks it up.
// A pulse is a time with the light on, and a gap is a time with it off.

// A length of time, in microseconds.
pub type Length = u32 where it > 0

pub type BitCount = Int where 1 <= it <= 64
pub type Percent = Int where 0 <= it < 100
pub type Level = on | off
pub type BitOrder = high_first | low_first
pub type Direction = on_to_off | off_to_on

pub fn Level.other(self) -> Level {
  // The code and the claims both use this, so they would share a mistake in it.
  claim result != self

  if self is :on { :off } else { :on }
}

// How a frame carries its bits.
pub type Coding =
  // Each bit is a pulse of one of two lengths, with the same gap between each two.
  | pulse_width(zero: Length, one: Length, gap: Length)
  // Each bit is a gap of one of two lengths, with the same pulse before and after each.
  | gap_width(zero: Length, one: Length, pulse: Length)
  // Each bit is two halves, and the light changes between them: one way for a 1, and the other way
  // for a 0. This is also known as Manchester coding.
  | transition(half: Length, one: Direction)

// Says which remotes to listen to. It's the run of `bits` bits whose lowest is bit `at` of the
// code. Bit 0 is the lowest of the code as a number, whichever is sent first.
pub data Address { at: Int, bits: BitCount, values: List<u64> }

// Something that is true of every code that a remote sends. Runs are given as an address's is.
pub type Check =
  // The run at `at` is the same as the run at `from`.
  | copied(at: Int, from: Int, bits: BitCount)
  // The run at `at` differs in every bit from the run at `from`.
  | inverted(at: Int, from: Int, bits: BitCount)
  // The code has an even number of 1s among the bits that are set in the mask.
  | even_ones(mask: u64)
  | odd_ones(mask: u64)

// A frame is a header and then a code's bits. Lengths are those that the remote sends.
pub data Protocol {
  // Pulses and gaps in turn, starting with a pulse. Before widths, it's empty or ends with a gap.
  // Before transitions it can't be empty, and its last duration may run into the first half bit.
  header: List<Length> = [],
  coding: Coding,
  bits: BitCount,
  order: BitOrder = :high_first,
  // The pulses and gaps that the remote sends, in place of the frame, to say that its button is
  // still down. They start and end with a pulse. Leave it empty if the remote resends the frame.
  repeat: List<Length> = [],
  // How far each duration may be from its length, once the stretch is taken out.
  tolerance: Percent = 25,
  // A button is released when this long has passed since its frame or repeat signal was last heard.
  timeout: Length = 150_000,
  // A frame only fits if its address has one of the listed values, and it passes every check.
  address: Address? = none,
  checks: List<Check> = [],
  // The bit that the remote flips each time that a button is pushed. It's 0 in a button's code.
  toggle: Int? = none,
  // A hold is only reported once this many microseconds have passed since its button was last
  // pressed, or pressed again. An earlier one still starts the timeout over.
  hold_delay: u32 = 0,
}

pub data Options {
  // The microseconds by which the sensor lengthens each pulse, and so shortens each gap.
  stretch: i32 = 0,
  // A measured gap of this length ends a burst.
  burst_gap: Length = 6_000,
}

pub table Flaw         | advice: Str {
  header_ends_in_pulse | "its header has to end with a gap, or it would run into the first bit"
  header_missing       | "it needs a header, or a first half bit with the light off couldn't be seen"
  repeat_ends_in_gap   | "its repeat signal has to end with a pulse"
  repeat_fits_frame    | "its repeat signal could be taken for one of its frames"
  lengths_overlap      | "a 0 could be taken for a 1, so lower its tolerance or spread its lengths"
  gap_too_long         | "one of its gaps could end the burst, so raise the option burst_gap"
  pulse_too_long       | "one of its pulses could be too long for 32 bits of microseconds"
  lost_to_stretch      | "the option stretch leaves nothing of one of its lengths"
  address_outside_code | "its address has a bit outside its code, so move it or shorten it"
  address_has_no_value | "its address lists no value, so list one or leave the address out"
  address_too_wide     | "a value is too wide for its address, so change it or widen the address"
  check_outside_code   | "a check names a bit outside its code, so change the check"
  checks_contradict    | "no code could pass its checks, so change or remove one"
  address_fails_checks | "its checks rule out one of its addresses, so change a check or the list"
  toggle_outside_code  | "its toggle bit is outside its code, so choose one from 0 to bits - 1"
  toggle_in_address    | "its toggle bit is in its address, so take it out of the address"
  toggle_in_check      | "its toggle bit is in a check, so take it out of the check"
}

// Says why the protocol at this position in the caller's list can't be decoded.
pub data BadProtocol { protocol: Size, flaw: Flaw }

BadProtocol is Shown {
  fn text(self) -> Text { "protocol {@protocol} can't be used: {@flaw.advice}" }
}
