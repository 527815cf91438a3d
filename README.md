# pulses
A Stet package that lets one infrared receiver understand many remote controls. You describe their protocols, and feed it how long the light was on and off, in microseconds. It runs the protocols side by side, and reports presses, holds and releases from whichever one fits.

Add it with `stet add DIR remote/pulses`, where DIR is this folder.

```stet
import remote/pulses { Event, Options, Protocol, Receiver }

fn main() {
  lamp = Protocol { header: [2400, 600], coding: :pulse_width(zero: 600, one: 1200, gap: 600), bits: 4 }
  radio = Protocol { header: [900], coding: :transition(half: 900, one: :off_to_on), bits: 4 }

  // This sensor makes each pulse 200 microseconds too long.
  var receiver = Receiver.new([lamp, radio], Options { stretch: 200 }), events = List<Event>()
  receiver.feed_all(:on, [2610, 395, 1390, 410, 805, 390, 790, 405, 1420], edit events)

  // The receiver has no clock, so feed it the silence too.
  receiver.feed(:off, 200_000, edit events)

  for event in events {
    match event {
      :press(button) => Console.print("press {button.code} of protocol {button.protocol}")
      :hold(button) => Console.print("hold {button.code}")
      :release(button) => Console.print("release {button.code}")
      :ambiguous(clash) => Console.print("protocol {clash.first} or {clash.second}?")
    }
  }

  events.clear()
}
```

This prints `press 9 of protocol 0` and `release 9`. demo/main.stet has more, with holds, noise and an ambiguous burst. Build it with `stet build demo/main.stet -o tmp/demo`.

## Protocols
A *pulse* is a time with the light on, and a *gap* is a time with it off. Give lengths as the remote sends them.

| Field | Meaning | Default |
|-|-|-|
| `coding` | `:pulse_width(zero, one, gap)`, `:gap_width(zero, one, pulse)` with one more pulse after the last bit, or `:transition(half, one)`, where a 1 goes `:on_to_off` or `:off_to_on` in its middle | |
| `bits` | The bits in a code, from 1 to 64 | |
| `order` | `:high_first` or `:low_first` | `:high_first` |
| `header` | Pulses and gaps in turn, before the bits. Before widths it ends with a gap. Transitions need one, if only the pulse of a start bit | none |
| `repeat` | Pulses and gaps in turn, ending with a pulse, that mean "still down" | none |
| `tolerance` | The percent by which any duration may be off, from 0 to 99 | 25 |
| `timeout` | The time from a button's last press or hold to its release. Make it longer than the time from the end of one of the remote's bursts to the end of the next | 150,000 |

`Options` has `stretch`, which is taken off each measured pulse and added to each gap (0 by default), and `burst_gap`, the measured silence that ends a burst (6,000).

`Receiver.new` fails with a `BadProtocol` that says what to change if a protocol couldn't be read reliably: for instance, if one duration could be both a 0 and a 1, a repeat signal could be a frame, or a gap could reach `burst_gap`. If transitions follow a long last duration in the header, it may be impossible to tell whether the first half bit has joined it. Then lower the tolerance, or end the header with a short duration.

## Feeding it
| Call | What it does |
|-|-|
| `feed(level, micros, edit events)` | Takes more time at `:on` or `:off`. Calls at the same level add up, so you can poll |
| `feed_all(first, durations, edit events)` | Takes a capture whose levels alternate |
| `wake_after()` | Says how long you can sleep if the light doesn't change, or none if there's nothing to wait for |
| `is_held(button)` | Says whether a button has been pressed and not yet released |

A burst is judged once `burst_gap` of silence has followed it, and has to fit from its first pulse to its last. A frame presses its button, or holds it if it's held already. A repeat signal holds its protocol's latest button, if that's still held. A burst that fits two protocols is `:ambiguous`, and one that fits none is ignored. Each button has its own timeout, so a second one can be pressed just before the first is released. NOTES.md has the finer points.

## Memory and speed
A protocol's changing state is 16 bytes, and 16 more if it has a repeat signal. It also has a table that never changes, of about 128 bytes a bit, or 256 for transitions. Feeding only allocates to grow your list of events, or to hold more buttons at once than it has before.

On one core of a shared Xeon, `feed_all` takes about 8 ns a duration with 4 protocols and 13 ns with 64, and `feed` takes 13 to 19 ns with 4. Time grows with the number of protocols that still fit a burst, and with the number of buttons held. To measure it, build bench/main.stet.

## What's proved
For any signal, and any protocols that were accepted:
- `feed` and `feed_all` never panic, and always return. This rests on the table's links, which are checked at run time, once, in `Receiver.new`.
- In the events of either call, each button's presses and releases cancel out, apart from one press for a button that is still held, or one release for a button that was. So no release is lost or doubled.
- `feed` releases a button that isn't heard again exactly when its timeout passes. Each press or hold starts its protocol's timeout over.
- A burst that was found to fit two protocols is reported as ambiguous, and presses and holds nothing. A button is only pressed by a burst that was found to fit one frame and nothing else.
- A hold is only reported for a button that is held, so a repeat signal can't bring one back.
- Following a burst's durations doesn't allocate.

## What's only tested
- Finding which protocols a burst fits and what its code is, including tolerance, stretch and where bursts end.
- Which held button a repeat signal is for, and that it does hold it.
- The timing of releases in `feed_all`, the order of events, `wake_after`, and that cutting the signal differently changes nothing.
- Which protocols are refused.

Besides examples, the tests play random protocols and damaged signals to the receiver and to a slow decoder (tests/plain.tests) that stores the waveform and tries every code. The two have to give the same events in the same calls.
