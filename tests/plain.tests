// A slow decoder that is written from the rules alone. It stores the whole waveform, keeps a clock,
// and compares each burst with the frame of every code that it could be.
import pulses { Button, Check, Clash, Event, Level, Options, Protocol, Rejection }
import ../testing/remote

pub data Piece { level: Level, micros: u32 }
pub data Timed { at: Int, event: Event }

// A burst's pulses and gaps, and the moment at which the silence after it became long enough.
data Burst { durations: List<Int>, ends_at: Int }

// What a burst's timing is to one protocol. A repeat signal has no code.
data Reading { protocol: Size, code: u64? }

// `sent` is the code of the button's last frame, with its toggle bit.
data Down { button: Button, until: Int, sent: u64 }

fn bursts_in(signal: [Piece], burst_gap: Int) -> List<Burst> {
  var bursts = List<Burst>(), durations = List<Int>(), now = 0
  pieces = signal.filter(piece => piece.micros > 0)
  for run in pieces.chunks_by(piece => piece.level) {
    length = run.sum(piece => Int(piece.micros))
    if run[0].level is :on or (not durations.is_empty() and length < burst_gap) {
      durations.push(length)
    } else if not durations.is_empty() {
      bursts.push(Burst { durations: replace(edit durations, []), ends_at: now + burst_gap })
    }

    now += length
  }

  bursts
}

fn fits(measured: [Int], sent: [Int], tolerance: Int, stretch: Int) -> Bool {
  if measured.size != sent.size { return false }
  for at, length in sent {
    corrected = if at % 2 == 0 { measured[at] - stretch } else { measured[at] + stretch }
    if (corrected - length).abs() * 100 > length * tolerance { return false }
  }

  true
}

// Returns the codes that are worth trying. A short code's are all tried. A longer one is guessed a
// bit at a time, and a guess is dropped once the burst doesn't start as that shorter frame does.
fn candidates(measured: [Int], protocol: Protocol, stretch: Int) -> List<u64> {
  if protocol.bits <= 4 { return List.filled_by(1 << protocol.bits, code => u64(code)) }

  var guesses: List<u64> = [0]
  for known in 0..protocol.bits {
    guesses = guesses.flat_map(code => match protocol.order {
      :high_first => [2 * code, 2 * code + 1]
      :low_first => [code, code + (u64(1) << known)]
    })

    shorter = Protocol { ..protocol, bits: known + 1 }
    guesses.retain(code => {
      // The next bit may lengthen the last pulse, so that one isn't compared yet.
      sent = remote.frame(shorter, code)
      fits(measured.first_items(sent.size - 1), sent[..sent.size - 1], protocol.tolerance, stretch)
    })
  }

  guesses
}

fn readings_of(measured: [Int], protocols: [Protocol], stretch: Int) -> List<Reading> {
  var readings = List<Reading>()
  for index, protocol in protocols {
    for code in candidates(measured, protocol, stretch) {
      if fits(measured, remote.frame(protocol, code), protocol.tolerance, stretch) {
        readings.push(Reading { protocol: index, code })
      }
    }

    if fits(measured, protocol.repeat.map(length => Int(length)), protocol.tolerance, stretch) {
      readings.push(Reading { protocol: index, code: none })
    }
  }

  readings
}

// Returns a run of a code's bits, lowest first.
fn bits_at(code: u64, at: Int, count: Size) -> List<Bool> {
  List.filled_by(count, i => (code >> (at + i)) % 2 == 1)
}

fn ones_among(mask: u64, code: u64) -> Int {
  var count = 0
  for place in 0..64 {
    if (mask >> place) % 2 == 1 and (code >> place) % 2 == 1 { count += 1 }
  }

  count
}

pub fn passes(code: u64, check: Check) -> Bool {
  match check {
    :copied(at, from, bits) => bits_at(code, at, bits) == bits_at(code, from, bits)
    :inverted(at, from, bits) =>
      bits_at(code, at, bits) == bits_at(code, from, bits).map(bit => not bit)
    :even_ones(mask) => ones_among(mask, code) % 2 == 0
    :odd_ones(mask) => ones_among(mask, code) % 2 == 1
  }
}

pub fn is_good(protocol: Protocol, code: u64) -> Bool {
  if protocol.checks.any(check => not passes(code, check)) { return false }
  address = protocol.address else return true
  sent = bits_at(code, address.at, address.bits)
  address.values.any(value => bits_at(value, 0, address.bits) == sent)
}

fn without_toggle(protocol: Protocol, code: u64) -> u64 {
  bit = protocol.toggle else return code
  code - ((code >> bit) % 2) * (u64(1) << bit)
}

fn release_until(now: Int, edit down: List<Down>, edit events: List<Timed>) {
  for due in down.filter(each => each.until <= now).sorted_by(each => each.until) {
    events.push(Timed { at: due.until, event: :release(due.button) })
  }

  down.retain(each => each.until > now)
}

pub fn decode(protocols: [Protocol], options: Options, signal: [Piece]) -> List<Timed> {
  var events = List<Timed>(), down = List<Down>(), latest_code = Map<Size, u64>()
  var pressed_at = Map<Button, Int>()
  for burst in bursts_in(signal, options.burst_gap) {
    now = burst.ends_at
    release_until(now, edit down, edit events)
    var readings = List<Reading>(), rejections = List<Rejection>()
    for timed in readings_of(burst.durations, protocols, options.stretch) {
      if timed.code is some(code) and not is_good(protocols[timed.protocol], code) {
        rejections.push(Rejection { protocol: timed.protocol, code })
        _ = latest_code.swap_remove(timed.protocol)
      } else {
        readings.push(timed)
      }
    }

    match readings {
      [] => {
        latest_code.retain((index, _) => burst.durations.size < protocols[index].bits)
        if rejections.first() is some(first) {
          events.push(Timed { at: now, event: :rejected(first) })
        }
      }
      [first, second, ..] => {
        expect first.protocol != second.protocol
        clash = Clash { first: first.protocol, second: second.protocol }
        events.push(Timed { at: now, event: :ambiguous(clash) })
        for fit in readings {
          if fit.code is not none { _ = latest_code.swap_remove(fit.protocol) }
        }
      }
      [reading] => {
        code = reading.code else latest_code.get(reading.protocol) else continue
        latest_code[reading.protocol] = code
        button = Button {
          protocol: reading.protocol,
          code: without_toggle(protocols[reading.protocol], code),
        }

        last_sent = down.first_where(each => each.button == button)?.sent
        if reading.code is none and last_sent is none { continue }
        event: Event = if last_sent is none {
          :press(button)
        } else if reading.code is none or last_sent == code {
          :hold(button)
        } else {
          :pressed_again(button)
        }

        if event is not :hold(_) { pressed_at[button] = now }
        is_early =
          event is :hold(_) and now < pressed_at[button] + protocols[reading.protocol].hold_delay
        if not is_early { events.push(Timed { at: now, event }) }
        down.retain(each => each.button != button)
        down.push(Down { button, until: now + protocols[reading.protocol].timeout, sent: code })
      }
    }
  }

  release_until(signal.sum(piece => Int(piece.micros)), edit down, edit events)
  events
}
