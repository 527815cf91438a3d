// Invented protocols for the tests.
import ../protocol { Protocol }

pub const lamp = Protocol {
  header: [2400, 600],
  coding: :pulse_width(zero: 600, one: 1200, gap: 600),
  bits: 12,
  order: :low_first,
}

pub const fan = Protocol {
  header: [8000, 4000],
  coding: :gap_width(zero: 500, one: 1500, pulse: 500),
  bits: 32,
  repeat: [8000, 2000, 500],
}

// This header ends with a pulse, and the next one ends with a gap.
pub const radio = Protocol {
  header: [900],
  coding: :transition(half: 900, one: :off_to_on),
  bits: 13,
}

pub const blinds = Protocol {
  header: [4400, 600],
  coding: :transition(half: 440, one: :on_to_off),
  bits: 16,
}

// No burst fits two of these.
pub const all: List<Protocol> = [lamp, fan, radio, blinds]

// These have one coding each, and frames that are short enough to be sent 40 ms apart.
pub const stereo = Protocol {
  header: [2400, 600],
  coding: :pulse_width(zero: 600, one: 1200, gap: 600),
  bits: 8,
}

pub const garage = Protocol {
  header: [4000, 2000],
  coding: :gap_width(zero: 500, one: 1500, pulse: 500),
  bits: 8,
  repeat: [4000, 1000, 500],
}

pub const tuner = Protocol {
  ..radio,
  header: [889],
  coding: :transition(half: 889, one: :off_to_on),
  toggle: 11,
}
