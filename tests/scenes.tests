// Draws random scenes: some protocols, and a signal from their remotes that is partly damaged.
import pulses { BitCount, Button, Event, Level, Options, Protocol }
import random { Rng }
import ../testing/remote
import ./plain { Piece }
import ./random_protocols { draw_lengths, draw_protocols }

pub data Scene { protocols: List<Protocol>, options: Options, signal: List<Piece> }

// Returns any code. A remote with a toggle bit often sends its last one again, flipped or not.
fn draw_code(edit rng: Rng, protocol: Protocol, edit last: u64) -> u64 {
  last = if protocol.toggle is some(bit) and rng.chance(0.6) {
    last ^ (u64(rng.below(2)) << bit)
  } else {
    rng.next()
  }

  last
}

// Returns a frame, a repeat signal or noise, which is sometimes damaged.
fn draw_burst(edit rng: Rng, protocol: Protocol, stretch: Int, edit last_code: u64) -> List<u32> {
  var sent = match rng.below(8) {
    0 => draw_lengths(edit rng, 1 + rng.below(6)).map(length => Int(length))
    1..=3 if not protocol.repeat.is_empty() => protocol.repeat.map(length => Int(length))
    else => remote.frame(protocol, draw_code(edit rng, protocol, edit last_code))
  }

  if rng.chance(0.4) { sent[rng.below(sent.size)] += rng.below(9) - 2 }
  if rng.chance(0.05) { sent.truncate(rng.below(sent.size)) }
  remote.measured(sent, stretch)
}

// Adds a duration in one or more pieces, sometimes with an empty one of the other level after each.
fn add_pieces(edit rng: Rng, edit signal: List<Piece>, level: Level, micros: u32) {
  var left = micros
  while left > 0 {
    piece = if rng.chance(0.7) { left } else { u32(rng.below(left)) }
    signal.push(Piece { level, micros: piece })
    if rng.chance(0.1) { signal.push(Piece { level: level.other(), micros: 0 }) }
    left -= piece
  }
}

// Returns 40 bursts, and enough silence to release every button. No protocol has a hold delay.
pub fn scene_for(seed: u64, fewest_bits: BitCount = 1, are_described: Bool = false) -> Scene {
  var rng = random.new(seed), signal = List<Piece>()
  options = Options { stretch: i32(rng.below(5) - 2), burst_gap: u32(20 + rng.below(30)) }
  protocols = draw_protocols(edit rng, options, fewest_bits, are_described)
  var remote_in_use = 0, last_code: u64 = 0
  for _ in 0..40 {
    if rng.chance(0.3) { remote_in_use = rng.below(protocols.size) }
    for at, micros in draw_burst(
      edit rng,
      protocols[remote_in_use],
      options.stretch,
      edit last_code,
    ) {
      add_pieces(edit rng, edit signal, if at % 2 == 0 { :on } else { :off }, micros)
    }

    pause = if rng.chance(0.8) { rng.below(12) - 1 } else { rng.below(300) }
    add_pieces(edit rng, edit signal, :off, u32(options.burst_gap + pause))
  }

  add_pieces(edit rng, edit signal, :off, u32(950 + 50 * fewest_bits))
  Scene { protocols, options, signal }
}

// Gives most protocols a delay. Some are the very time from a press to one of its holds, or a
// microsecond more.
pub fn with_delays(scene: Scene, seed: u64) -> Scene {
  var rng = random.new(seed), delayed = copy scene
  for index, edit protocol in delayed.protocols {
    ages = with_ages(scene).filter_map(((event, age)) => {
      if event is :hold(button) and button.protocol == index { age } else { none }
    })

    protocol.hold_delay = match rng.below(6) {
      0 => 0
      1 => u32.max_value()
      2..=4 if rng.choice(ages) is some(age) => u32(age + rng.below(2))
      else => u32(rng.below(2 * protocol.timeout))
    }
  }

  delayed
}

// Returns the plain decoder's events, and with each hold the time since its button's last press.
pub fn with_ages(scene: Scene) -> List<(Event, Int)> {
  var pressed_at = Map<Button, Int>(), aged = List<(Event, Int)>()
  for each in plain.decode(scene.protocols, scene.options, scene.signal) {
    if each.event is :press(button) | :pressed_again(button) { pressed_at[button] = each.at }
    aged.push(
      (each.event, if each.event is :hold(button) { each.at - pressed_at[button] } else { 0 })
    )
  }

  aged
}
