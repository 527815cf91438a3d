// A slow decoder that is written from the rules alone. It stores the whole waveform, keeps a clock,
// and compares each burst with the frame of every code that it could be.
import pulses { Button, Check, Clash, Event, Level, Options, Protocol, Rejection }
import ../testing/remote

pub data Piece { level: Level, micros: u32 }
pub data Timed { at: Int, event: Event }

// A burst's pulses and gaps, and the moment at which the silence after it became long enough.
data Burst { durations: List<Int>, ends_at: Int }

// What a burst's timing is to one protocol. A repeat signal has no code.
data Reading { protocol: Size, code: u64? }

// `sent` is the code of the button's last frame, with its toggle bit.
data Down { button: Button, until: Int, sent: u64, pressed_at: Int }

fn bursts_in(signal: [Piece], burst_gap: Int) -> List<Burst> {
  var bursts = List<Burst>(), durations = List<Int>(), now = 0
  pieces = signal.filter(piece => piece.micros > 0)
  for run in pieces.chunks_by(piece => piece.level) {
    length = run.sum(piece => Int(piece.micros))
    if run[0].level is :on or (not durations.is_empty() and length < burst_gap) {
      durations.push(length)
    } else if not durations.is_empty() {
      bursts.push(Burst { durations: replace(edit durations, []), ends_at: now + burst_gap })
    }

    now += length
  }

  bursts
}

fn is_timed_as(measured: [Int], sent: [Int], tolerance: Int, stretch: Int) -> Bool {
  if measured.size != sent.size { return false }
  for at, length in sent {
    corrected = if at % 2 == 0 { measured[at] - stretch } else { measured[at] + stretch }
    if (corrected - length).abs() * 100 > length * tolerance { return false }
  }

  true
}

// Returns the codes that are worth trying. A short code's are all tried. A longer one is guessed a
// bit at a time, and a guess is dropped once the burst doesn't start as that shorter frame does.
fn candidates(measured: [Int], protocol: Protocol, stretch: Int) -> List<u64> {
  if protocol.bits <= 4 { return List.filled_by(1 << protocol.bits, code => u64(code)) }

  var guesses: List<u64> = [0]
  for known in 0..protocol.bits {
    guesses = guesses.flat_map(code => match protocol.order {
      :high_first => [2 * code, 2 * code + 1]
      :low_first => [code, code + (u64(1) << known)]
    })

    shorter = Protocol { ..protocol, bits: known + 1 }
    guesses.retain(code => {
      // The next bit may lengthen the last pulse, so that one isn't compared yet.
      sent = remote.frame(shorter, code)
      is_timed_as(
        measured.first_items(sent.size - 1),
        sent[..sent.size - 1],
        protocol.tolerance,
        stretch,
      )
    })
  }

  guesses
}

fn readings_of(measured: [Int], protocols: [Protocol], stretch: Int) -> List<Reading> {
  var readings = List<Reading>()
  for index, protocol in protocols {
    for code in candidates(measured, protocol, stretch) {
      if is_timed_as(measured, remote.frame(protocol, code), protocol.tolerance, stretch) {
        readings.push(Reading { protocol: index, code })
      }
    }

    if is_timed_as(
      measured,
      protocol.repeat.map(length => Int(length)),
      protocol.tolerance,
      stretch,
    ) {
      readings.push(Reading { protocol: index, code: none })
    }
  }

  readings
}

// Returns a run of a code's bits, lowest first.
fn bits_at(code: u64, at: Int, count: Size) -> List<Bool> {
  List.filled_by(count, i => (code >> (at + i)) % 2 == 1)
}

fn ones_among(mask: u64, code: u64) -> Int {
  var count = 0
  for place in 0..64 {
    if (mask >> place) % 2 == 1 and (code >> place) % 2 == 1 { count += 1 }
  }

  count
}

pub fn passes(code: u64, check: Check) -> Bool {
  match check {
    :copied(at, from, bits) => bits_at(code, at, bits) == bits_at(code, from, bits)
    :inverted(at, from, bits) =>
      bits_at(code, at, bits) == bits_at(code, from, bits).map(bit => not bit)
    :even_ones(mask) => ones_among(mask, code) % 2 == 0
    :odd_ones(mask) => ones_among(mask, code) % 2 == 1
  }
}

pub fn is_good(protocol: Protocol, code: u64) -> Bool {
  if protocol.checks.any(check => not passes(code, check)) { return false }
  address = protocol.address else return true
  sent = bits_at(code, address.at, address.bits)
  address.values.any(value => bits_at(value, 0, address.bits) == sent)
}

fn without_toggle(protocol: Protocol, code: u64) -> u64 {
  bit = protocol.toggle else return code
  code - ((code >> bit) % 2) * (u64(1) << bit)
}

fn is_bad_frame(protocols: [Protocol], reading: Reading) -> Bool {
  reading.code is some(code) and not is_good(protocols[reading.protocol], code)
}

// `latest` has the button that each protocol's repeat signals are for.
type Decoder {
  protocols: List<Protocol>,
  now: Int = 0,
  down: List<Down> = [],
  latest: Map<Size, Button> = Map(),
  events: List<Timed> = [],
}

fn Decoder.report(edit self, event: Event) { @events.push(Timed { at: @now, event }) }

fn Decoder.wait_until(edit self, now: Int) {
  for due in @down.filter(each => each.until <= now).sorted_by(each => each.until) {
    @events.push(Timed { at: due.until, event: :release(due.button) })
  }

  @down.retain(each => each.until > now)
  @now = now
}

// Starts a button's timeout over, and gives it its protocol's repeat signals.
fn Decoder.keep_down(edit self, button: Button, sent: u64, pressed_at: Int) {
  @down.retain(each => each.button != button)
  @down.push(Down { button, until: @now + @protocols[button.protocol].timeout, sent, pressed_at })
  @latest[button.protocol] = button
}

fn Decoder.hold(edit self, held: Down) {
  if @now >= held.pressed_at + @protocols[held.button.protocol].hold_delay {
    @report(:hold(held.button))
  }

  @keep_down(held.button, held.sent, held.pressed_at)
}

fn Decoder.hear_frame(edit self, protocol: Size, sent: u64) {
  button = Button { protocol, code: without_toggle(@protocols[protocol], sent) }
  last = @down.first_where(each => each.button == button)
  if last is some(held) and held.sent == sent {
    @hold(held)
  } else {
    @report(if last is none { :press(button) } else { :pressed_again(button) })
    @keep_down(button, sent, @now)
  }
}

fn Decoder.hear_repeat(edit self, protocol: Size) {
  button = @latest.get(protocol) else return
  if @down.first_where(each => each.button == button) is some(held) { @hold(held) }
}

// A burst that fits nothing may be a lost frame of any protocol that it has enough durations for.
fn Decoder.hear_misfit(edit self, duration_count: Size, readings: [Reading]) {
  for index, protocol in @protocols {
    if duration_count >= protocol.bits { _ = @latest.swap_remove(index) }
  }

  if readings.first() is some(first) and first.code is some(code) {
    @report(:rejected(Rejection { protocol: first.protocol, code }))
  }
}

fn Decoder.hear_burst(edit self, measured: [Int], stretch: Int) {
  readings = readings_of(measured, @protocols, stretch)

  // A frame's timing takes the repeat signals from the button before it, even if it isn't read.
  for reading in readings {
    if reading.code is not none { _ = @latest.swap_remove(reading.protocol) }
  }

  match readings.filter(reading => not is_bad_frame(@protocols, reading)) {
    [] => @hear_misfit(measured.size, readings)
    [only] if only.code is some(code) => @hear_frame(only.protocol, code)
    [only] => @hear_repeat(only.protocol)
    [first, second, ..] => {
      expect first.protocol != second.protocol
      @report(:ambiguous(Clash { first: first.protocol, second: second.protocol }))
    }
  }
}

pub fn decode(protocols: [Protocol], options: Options, signal: [Piece]) -> List<Timed> {
  var decoder = Decoder { protocols }
  for burst in bursts_in(signal, options.burst_gap) {
    decoder.wait_until(burst.ends_at)
    decoder.hear_burst(burst.durations, options.stretch)
  }

  decoder.wait_until(signal.sum(piece => Int(piece.micros)))
  decoder.events
}
