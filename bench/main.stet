// Times the receiver on recordings of clean frames and of noise.
import pulses { Event, Level, Protocol, Receiver }
import random
import ../testing/remote
import ../testing/samples

const recording_size = 1_000_000
const rounds = 50

// Random buttons of the sample protocols, each duration with a little jitter.
fn clean_recording() -> List<u32> {
  var rng = random.new(1), durations = List<u32>()
  while durations.size < recording_size {
    sent = remote.frame(samples.all[rng.below(samples.all.size)], rng.next())
    durations.extend(remote.measured(sent.map(length => length + rng.below(101) - 50)))
    durations.push(40_000)
  }

  durations
}

fn noisy_recording() -> List<u32> {
  var rng = random.new(2)
  List.filled_by(recording_size, _ => u32(1 + rng.below(7_000)))
}

// Plays a recording over and over, and prints the time for each duration.
fn report(
  title: Str,
  protocols: [Protocol],
  recording: [u32],
  play: fn(edit Receiver, [u32], edit List<Event>),
) {
  var receiver = Receiver.new(protocols), events = List<Event>(), event_count = 0
  start = Clock.monotonic()
  for _ in 0..rounds {
    for capture in recording.chunks(256) {
      play(edit receiver, capture, edit events)
      event_count += events.size
      events.clear()
    }
  }

  nanos = (Clock.monotonic() - start).float_seconds() * 1e9 / F64(rounds * recording.size)
  Console.print(
    "{title.pad_end(36)}{nanos.to_fixed(1).pad_start(6)} ns a duration, {event_count} events"
  )
}

fn play_singly(edit receiver: Receiver, capture: [u32], edit events: List<Event>) {
  var level = Level.on
  for micros in capture {
    receiver.feed(level, micros, edit events)
    level = level.other()
  }
}

fn play_whole(edit receiver: Receiver, capture: [u32], edit events: List<Event>) {
  receiver.feed_all(:on, capture, edit events)
}

fn main() {
  clean = clean_recording()
  noisy = noisy_recording()
  others = List.filled_by(60, n => Protocol {
    ..samples.fan,
    header: [u32(12_000 + 100 * n), 4_000],
    repeat: [],
  })

  report("4 protocols, feed", samples.all, clean, play_singly)
  report("4 protocols, feed_all", samples.all, clean, play_whole)
  report("4 protocols, feed_all, noise", samples.all, noisy, play_whole)
  report("64 protocols, feed_all", samples.all + others, clean, play_whole)
  report(
    "32 of each protocol, feed_all",
    List.filled_by(128, n => samples.all[n % 4]),
    clean[..clean.size / 20 * 2],
    play_whole,
  )
}
