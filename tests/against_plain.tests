// Plays random scenes to the receiver and to the plain decoder.
import pulses { BitCount, Event, Level, Receiver }
import random
import ./plain
import ./scenes { Scene, scene_for, with_ages, with_delays }

// Expects each event from the very call in which it's due, and returns them all.
fn play(scene: Scene) -> List<Event> {
  expected = plain.decode(scene.protocols, scene.options, scene.signal)
  var receiver = Receiver.new(scene.protocols, scene.options), events = List<Event>(), now = 0
  for piece in scene.signal {
    before = events.size
    receiver.feed(piece.level, piece.micros, edit events)
    due = expected.filter(each => now < each.at <= now + piece.micros)
    expect events[before..] == due.map(each => each.event)
    now += piece.micros

    // A caller who sleeps for as long as it's told to isn't late for the next event.
    for level in Level.all {
      var sleeper = copy receiver, missed = List<Event>()
      sleeper.feed(level, (receiver.wake_after() else u32.max_value()) - 1, edit missed)
      expect missed == []
    }
  }

  expect receiver.wake_after() is none
  events
}

// Does the same with captures of random sizes.
fn play_in_captures(scene: Scene, seed: u64) {
  var capture = List<u32>()
  for piece in scene.signal {
    if (piece.level is :on) != (capture.size % 2 == 0) { capture.push(0) }
    capture.push(piece.micros)
  }

  expected = plain.decode(scene.protocols, scene.options, scene.signal)
  var receiver = Receiver.new(scene.protocols, scene.options), events = List<Event>()
  var rng = random.new(seed), at = 0, now = 0
  while at < capture.size {
    end = min(at + rng.below(40), capture.size)
    receiver.feed_all(if at % 2 == 0 { :on } else { :off }, capture[at..end], edit events)
    now += capture[at..end].sum(micros => Int(micros))
    expect events == expected.filter(each => each.at <= now).map(each => each.event)
    at = end
  }
}

// Returns the events of this many scenes, one after another.
fn play_many(count: Size, fewest_bits: BitCount, are_described: Bool) -> List<Event> {
  List
    .filled_by(count, seed => play(scene_for(u64(seed), fewest_bits, are_described)))
    .flat_map(each => each)
}

// Plays a scene with each mix of features, both a duration at a time and in captures.
fn play_each_mix(seed: u64, fewest_bits: BitCount) {
  var scene = scene_for(seed, fewest_bits, are_described: each(false, true))
  has_delays = each(false, true)
  if has_delays { scene = with_delays(scene, seed) }
  _ = play(scene)
  play_in_captures(scene, seed)
}

// Short codes clash most often, and are cheap to try, so they get a test of their own.
test "the receiver agrees with the plain decoder on short codes" (seed: u64) {
  set_time_limit(120s)
  play_each_mix(seed, 1)
}

test "the receiver agrees with the plain decoder on codes of any length" (
  seeds: [u64; 2],
  fewest_bits: BitCount,
) {
  set_time_limit(120s)
  play_each_mix(seeds[each(0..2)], fewest_bits)
}

test "the scenes have plenty of each kind of event, and a release for each press" {
  set_time_limit(120s)
  are_described = each(false, true)
  events = play_many(if are_described { 400 } else { 200 }, 1, are_described)
  presses = events.count(event => event is :press(_))
  expect presses > 500 and events.count(event => event is :release(_)) == presses
  expect events.count(event => event is :hold(_)) > 200
  expect events.count(event => event is :ambiguous(_)) > 100
  if are_described {
    expect events.count(event => event is :rejected(_)) > 200
    expect events.count(event => event is :pressed_again(_)) > 100
  }
}

test "the scenes with the longest codes have each kind of event, and use all 64 bits" {
  set_time_limit(120s)
  events = play_many(20, fewest_bits: 64, are_described: false)
  expect events.count(event => event is :press(button) and button.code >> 63 == 1) > 20
  expect events.count(event => event is :hold(_)) > 10
  expect events.count(event => event is :ambiguous(_)) > 10
}

test "delays take out just the holds that a caller with a clock would, and change nothing else" {
  set_time_limit(120s)
  var margins = List<Int>()
  for seed in 0..400 {
    scene = scene_for(u64(seed), are_described: seed % 2 == 0)
    delayed = with_delays(scene, u64(seed))
    var kept = List<Event>()
    for (event, age) in with_ages(scene) {
      if event is :hold(button) {
        margin = age - delayed.protocols[button.protocol].hold_delay
        margins.push(margin)
        if margin < 0 { continue }
      }

      kept.push(event)
    }

    expect play(delayed) == kept
  }

  // Plenty of holds come on each side of the delay, and right at it.
  expect margins.count(margin => margin < -1) > 200 and margins.count(margin => margin > 0) > 200
  expect margins.count(margin => margin == -1) > 30 and margins.count(margin => margin == 0) > 30
}
