// Plays the part of a remote control and a sensor. It shares no code with the decoder, so that
// tests can compare the two.
import ../protocol { Protocol }

// Returns the pulses and gaps that a remote sends for a code, from its first pulse to its last.
pub fn frame(protocol: Protocol, code: u64) -> List<Int> {
  var bits = List.filled_by(protocol.bits, place => (code >> place) & 1 == 1)
  if protocol.order is :high_first { bits.reverse() }

  var sent = protocol.header.map(length => Int(length))
  match protocol.coding {
    :pulse_width(zero, one, gap) => {
      for bit in bits {
        sent.extend([Int(if bit { one } else { zero }), Int(gap)])
      }

      _ = sent.pop()
    }
    :gap_width(zero, one, pulse) => {
      for bit in bits {
        sent.extend([Int(pulse), Int(if bit { one } else { zero })])
      }

      sent.push(pulse)
    }
    :transition(half, one) => {
      for bit in bits {
        starts_on = bit == (one is :on_to_off)
        for is_on in [starts_on, not starts_on] {
          was_on = sent.size % 2 == 1
          if is_on == was_on { sent[sent.size - 1] += half } else { sent.push(half) }
        }
      }

      if sent.size % 2 == 0 { _ = sent.pop() }
    }
  }

  sent
}

// Returns what a sensor measures, if it stretches each pulse into the gap that follows.
pub fn measured(sent: [Int], stretch: Int = 0) -> List<u32> {
  List.filled_by(
    sent.size,
    at => u32(if at % 2 == 0 { sent[at] + stretch } else { sent[at] - stretch }),
  )
}

// Returns what a sensor measures of a code's frame.
pub fn burst(protocol: Protocol, code: u64, stretch: Int = 0) -> List<u32> {
  measured(frame(protocol, code), stretch)
}
