// Plays random scenes to the receiver and to the plain decoder. Lengths are only a few
// microseconds, so that protocols often clash, and durations and timeouts often fall right on a
// boundary.
import pulses {
  Address, BitCount, Button, Check, Coding, Event, Length, Level, Options, Protocol, Receiver,
}
import random { Rng }
import ../testing/remote
import ./plain { Piece }

data Scene { protocols: List<Protocol>, options: Options, signal: List<Piece> }

fn draw_length(edit rng: Rng) -> Length { u32(4 * (1 + rng.below(4))) }

fn draw_lengths(edit rng: Rng, count: Size) -> List<Length> {
  List.filled_by(count, _ => draw_length(edit rng))
}

fn draw_coding(edit rng: Rng) -> Coding {
  match rng.below(3) {
    0 => :pulse_width(draw_length(edit rng), draw_length(edit rng), draw_length(edit rng))
    1 => :gap_width(draw_length(edit rng), draw_length(edit rng), draw_length(edit rng))
    else =>
      :transition(draw_length(edit rng), if rng.chance(0.5) { :on_to_off } else { :off_to_on })
  }
}

// The code has `fewest_bits`, or up to three more. Longer frames get longer timeouts.
pub fn draw_protocol(edit rng: Rng, fewest_bits: BitCount) -> Protocol {
  Protocol {
    header: draw_lengths(edit rng, rng.below(4)),
    coding: draw_coding(edit rng),
    bits: min(fewest_bits + rng.below(4), 64),
    order: if rng.chance(0.5) { :high_first } else { :low_first },
    repeat: draw_lengths(edit rng, rng.below(4)),
    tolerance: rng.below(40),
    timeout: u32(1 + rng.below(450 + 50 * fewest_bits)),
  }
}

// Returns where a run starts, which is now and then just outside the code.
fn draw_place(edit rng: Rng, protocol: Protocol, bits: BitCount) -> Int {
  last = protocol.bits - bits
  if rng.chance(0.05) {
    return if rng.chance(0.5) { -1 } else { last + 1 }
  }

  rng.below(last + 1)
}

fn draw_check(edit rng: Rng, protocol: Protocol) -> Check {
  bits = 1 + rng.below(min(protocol.bits, 2))
  at = draw_place(edit rng, protocol, bits)
  from = draw_place(edit rng, protocol, bits)
  mask = rng.next() >> max(64 - protocol.bits - Int(rng.chance(0.05)), 0)
  match rng.below(4) {
    0 => :copied(at, from, bits)
    1 => :inverted(at, from, bits)
    2 => :even_ones(mask)
    else => :odd_ones(mask)
  }
}

// Adds a description of the code, which may have flaws. Its runs are short, so that a random code
// is often good.
pub fn describe_code(edit rng: Rng, protocol: Protocol) -> Protocol {
  var described = copy protocol
  if rng.chance(0.6) {
    bits = 1 + rng.below(min(protocol.bits, 2))
    at = draw_place(edit rng, protocol, bits)
    values = List.filled_by(rng.below(4), _ => u64(rng.below((1 << bits) + 1)))
    described.address = Address { at, bits, values }
  }

  while rng.chance(0.5) { described.checks.push(draw_check(edit rng, protocol)) }
  if rng.chance(0.5) { described.toggle = draw_place(edit rng, protocol, 1) }
  described
}

// Returns up to four protocols that the receiver accepts, of which some are much like the last.
fn draw_protocols(
  edit rng: Rng,
  options: Options,
  fewest_bits: BitCount,
  are_described: Bool,
) -> List<Protocol> {
  var protocols = List<Protocol>()
  count = 1 + rng.below(4)
  while protocols.size < count {
    var protocol = draw_protocol(edit rng, fewest_bits)
    if protocols.last() is some(last) and rng.chance(0.3) {
      protocol = Protocol { ..protocol, header: last.header, coding: last.coding, bits: last.bits }
    }

    if are_described { protocol = describe_code(edit rng, protocol) }
    _ = Receiver.new([protocol], options) catch _ { continue }
    protocols.push(protocol)
  }

  protocols
}

// Returns any code. A remote with a toggle bit often sends its last one again, flipped or not.
fn draw_code(edit rng: Rng, protocol: Protocol, edit last: u64) -> u64 {
  last = if protocol.toggle is some(bit) and rng.chance(0.6) {
    last ^ (u64(rng.below(2)) << bit)
  } else {
    rng.next()
  }

  last
}

// Returns a frame, a repeat signal or noise, which is sometimes damaged.
fn draw_burst(edit rng: Rng, protocol: Protocol, stretch: Int, edit last_code: u64) -> List<u32> {
  var sent = match rng.below(8) {
    0 => draw_lengths(edit rng, 1 + rng.below(6)).map(length => Int(length))
    1..=3 if not protocol.repeat.is_empty() => protocol.repeat.map(length => Int(length))
    else => remote.frame(protocol, draw_code(edit rng, protocol, edit last_code))
  }

  if rng.chance(0.4) { sent[rng.below(sent.size)] += rng.below(9) - 2 }
  if rng.chance(0.05) { sent.truncate(rng.below(sent.size)) }
  remote.measured(sent, stretch)
}

// Adds a duration in one or more pieces, sometimes with an empty one of the other level after each.
fn add_pieces(edit rng: Rng, edit signal: List<Piece>, level: Level, micros: u32) {
  var left = micros
  while left > 0 {
    piece = if rng.chance(0.7) { left } else { u32(rng.below(left)) }
    signal.push(Piece { level, micros: piece })
    if rng.chance(0.1) { signal.push(Piece { level: level.other(), micros: 0 }) }
    left -= piece
  }
}

fn scene_for(seed: u64, fewest_bits: BitCount = 1, are_described: Bool = false) -> Scene {
  var rng = random.new(seed), signal = List<Piece>()
  options = Options { stretch: i32(rng.below(5) - 2), burst_gap: u32(20 + rng.below(30)) }
  protocols = draw_protocols(edit rng, options, fewest_bits, are_described)
  var remote_in_use = 0, last_code: u64 = 0
  for _ in 0..40 {
    if rng.chance(0.3) { remote_in_use = rng.below(protocols.size) }
    for at, micros in draw_burst(
      edit rng,
      protocols[remote_in_use],
      options.stretch,
      edit last_code,
    ) {
      add_pieces(edit rng, edit signal, if at % 2 == 0 { :on } else { :off }, micros)
    }

    pause = if rng.chance(0.8) { rng.below(12) - 1 } else { rng.below(300) }
    add_pieces(edit rng, edit signal, :off, u32(options.burst_gap + pause))
  }

  add_pieces(edit rng, edit signal, :off, u32(950 + 50 * fewest_bits))
  Scene { protocols, options, signal }
}

// Gives most protocols a delay. Some are the very time from a press to one of its holds, or a
// microsecond more.
fn with_delays(scene: Scene, seed: u64) -> Scene {
  var rng = random.new(seed), delayed = copy scene
  for index, edit protocol in delayed.protocols {
    ages = with_ages(scene).filter_map(((event, age)) => {
      if event is :hold(button) and button.protocol == index { age } else { none }
    })

    protocol.hold_delay = match rng.below(6) {
      0 => 0
      1 => u32.max_value()
      2..=4 if rng.choice(ages) is some(age) => u32(age + rng.below(2))
      else => u32(rng.below(2 * protocol.timeout))
    }
  }

  delayed
}

// Returns the plain decoder's events, and with each hold the time since its button's last press.
fn with_ages(scene: Scene) -> List<(Event, Int)> {
  var pressed_at = Map<Button, Int>(), aged = List<(Event, Int)>()
  for each in plain.decode(scene.protocols, scene.options, scene.signal) {
    if each.event is :press(button) | :pressed_again(button) { pressed_at[button] = each.at }
    aged.push(
      (each.event, if each.event is :hold(button) { each.at - pressed_at[button] } else { 0 })
    )
  }

  aged
}

// Expects each event from the very call in which it's due, and returns them all.
fn play(scene: Scene) -> List<Event> {
  expected = plain.decode(scene.protocols, scene.options, scene.signal)
  var receiver = Receiver.new(scene.protocols, scene.options), events = List<Event>(), now = 0
  for piece in scene.signal {
    before = events.size
    receiver.feed(piece.level, piece.micros, edit events)
    due = expected.filter(each => now < each.at <= now + piece.micros)
    expect events[before..] == due.map(each => each.event)
    now += piece.micros

    // A caller who sleeps for as long as it's told to isn't late for the next event.
    for level in Level.all {
      var sleeper = copy receiver, missed = List<Event>()
      sleeper.feed(level, (receiver.wake_after() else u32.max_value()) - 1, edit missed)
      expect missed == []
    }
  }

  expect receiver.wake_after() is none
  events
}

// Does the same with captures of random sizes.
fn play_in_captures(scene: Scene, seed: u64) {
  var capture = List<u32>()
  for piece in scene.signal {
    if (piece.level is :on) != (capture.size % 2 == 0) { capture.push(0) }
    capture.push(piece.micros)
  }

  expected = plain.decode(scene.protocols, scene.options, scene.signal)
  var receiver = Receiver.new(scene.protocols, scene.options), events = List<Event>()
  var rng = random.new(seed), at = 0, now = 0
  while at < capture.size {
    end = min(at + rng.below(40), capture.size)
    receiver.feed_all(if at % 2 == 0 { :on } else { :off }, capture[at..end], edit events)
    now += capture[at..end].sum(micros => Int(micros))
    expect events == expected.filter(each => each.at <= now).map(each => each.event)
    at = end
  }
}

test "the receiver agrees with the plain decoder" (seed: u64) { _ = play(scene_for(seed)) }

test "the scenes have plenty of each kind of event, and a release for each press" {
  events = List.filled_by(200, seed => play(scene_for(u64(seed)))).flat_map(each => each)
  presses = events.count(event => event is :press(_))
  expect presses > 500 and events.count(event => event is :release(_)) == presses
  expect events.count(event => event is :hold(_)) > 200
  expect events.count(event => event is :ambiguous(_)) > 100
}

test "captures of any size give the same events as single durations" (seed: u64) {
  play_in_captures(scene_for(seed), seed)
}

test "they agree on codes of any length" (seed: u64, fewest_bits: BitCount) {
  set_time_limit(120s)
  scene = scene_for(seed, fewest_bits)
  _ = play(scene)
  play_in_captures(scene, seed)
}

test "the scenes with the longest codes have each kind of event, and use all 64 bits" {
  set_time_limit(120s)
  events = List.filled_by(20, seed => play(scene_for(u64(seed), 64))).flat_map(each => each)
  expect events.count(event => event is :press(button) and button.code >> 63 == 1) > 20
  expect events.count(event => event is :hold(_)) > 10
  expect events.count(event => event is :ambiguous(_)) > 10
}

test "they agree on protocols that describe their codes" (seed: u64, fewest_bits: BitCount) {
  set_time_limit(120s)
  scene = scene_for(seed, each(1, fewest_bits), are_described: true)
  _ = play(scene)
  play_in_captures(scene, seed)
}

test "the scenes with described codes have plenty of each kind of event" {
  set_time_limit(120s)
  events = List
    .filled_by(400, seed => play(scene_for(u64(seed), are_described: true)))
    .flat_map(each => each)
  presses = events.count(event => event is :press(_))
  expect presses > 500 and events.count(event => event is :release(_)) == presses
  expect events.count(event => event is :hold(_)) > 200
  expect events.count(event => event is :ambiguous(_)) > 100
  expect events.count(event => event is :rejected(_)) > 200
  expect events.count(event => event is :pressed_again(_)) > 100
}

test "they agree on protocols with hold delays" (seed: u64, fewest_bits: BitCount) {
  set_time_limit(120s)
  scene = with_delays(scene_for(seed, each(1, fewest_bits), are_described: seed % 2 == 0), seed)
  _ = play(scene)
  play_in_captures(scene, seed)
}

test "delays take out just the holds that a caller with a clock would, and change nothing else" {
  set_time_limit(120s)
  var margins = List<Int>()
  for seed in 0..400 {
    scene = scene_for(u64(seed), are_described: seed % 2 == 0)
    delayed = with_delays(scene, u64(seed))
    var kept = List<Event>()
    for (event, age) in with_ages(scene) {
      if event is :hold(button) {
        margin = age - delayed.protocols[button.protocol].hold_delay
        margins.push(margin)
        if margin < 0 { continue }
      }

      kept.push(event)
    }

    expect play(delayed) == kept
  }

  // Plenty of holds come on each side of the delay, and right at it.
  expect margins.count(margin => margin < -1) > 200 and margins.count(margin => margin > 0) > 200
  expect margins.count(margin => margin == -1) > 30 and margins.count(margin => margin == 0) > 30
}
