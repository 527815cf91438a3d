# pulses
A Stet package that lets one infrared receiver understand many remote controls. You describe their protocols, and feed it how long the light was on and off, in microseconds. It runs the protocols side by side, and reports presses, holds and releases from whichever one fits.

Add it with `stet add DIR remote/pulses`, where DIR is this folder.

```stet
import remote/pulses { Event, Options, Protocol, Receiver }

fn main() {
  lamp = Protocol { header: [2400, 600], coding: :pulse_width(zero: 600, one: 1200, gap: 600), bits: 4 }
  radio = Protocol { header: [900], coding: :transition(half: 900, one: :off_to_on), bits: 4 }

  // This sensor makes each pulse 200 microseconds too long.
  var receiver = Receiver.new([lamp, radio], Options { stretch: 200 }), events = List<Event>()
  receiver.feed_all(:on, [2610, 395, 1390, 410, 805, 390, 790, 405, 1420], edit events)

  // The receiver has no clock, so feed it the silence too.
  receiver.feed(:off, 200_000, edit events)

  for event in events {
    match event {
      :press(button) => Console.print("press {button.code} of protocol {button.protocol}")
      :hold(button) => Console.print("hold {button.code}")
      :pressed_again(button) => Console.print("press {button.code} again")
      :release(button) => Console.print("release {button.code}")
      :ambiguous(clash) => Console.print("protocol {clash.first} or {clash.second}?")
      :rejected(frame) => Console.print("rejected {frame.code}")
    }
  }

  events.clear()
}
```

This prints `press 9 of protocol 0` and `release 9`. demo/main.stet has more, with holds, a hold delay, noise, an ambiguous burst, rejected frames and a toggle bit. Build it with `stet build demo/main.stet -o tmp/demo`.

## Protocols
A *pulse* is a time with the light on, and a *gap* is a time with it off. Give lengths as the remote sends them.

| Field | Meaning | Default |
|-|-|-|
| `coding` | `:pulse_width(zero, one, gap)`, `:gap_width(zero, one, pulse)` with one more pulse after the last bit, or `:transition(half, one)`, where a 1 goes `:on_to_off` or `:off_to_on` in its middle | |
| `bits` | The bits in a code, from 1 to 64 | |
| `order` | `:high_first` or `:low_first` | `:high_first` |
| `header` | Pulses and gaps in turn, before the bits. Before widths it ends with a gap. Transitions need one, if only the pulse of a start bit | none |
| `repeat` | Pulses and gaps in turn, ending with a pulse, that mean "still down" | none |
| `tolerance` | The percent by which any duration may be off, from 0 to 99 | 25 |
| `timeout` | The time from a button's last frame or repeat signal to its release. Make it longer than the time from the end of one of the remote's bursts to the end of the next | 150,000 |
| `hold_delay` | The time after a press in which a button's holds aren't reported, from 0 to 4,294,967,295. See Telling a tap from a long push | 0 |
| `address`, `checks`, `toggle` | What is in the code. See Describing the code | none |

`Options` has `stretch`, which is taken off each measured pulse and added to each gap (0 by default), and `burst_gap`, the measured silence that ends a burst (6,000).

`Receiver.new` fails with a `BadProtocol` that says what to change if a protocol couldn't be read reliably: for instance, if one duration could be both a 0 and a 1, a repeat signal could be a frame, or a gap could reach `burst_gap`.

## Telling a tap from a long push
Many remotes send three frames for even the quickest tap, which brings a press and two holds. Give the protocol a `hold_delay`, and it waits before it reports holds, as a keyboard does.

```stet
import remote/pulses { Protocol }

const volume = Protocol {
  header: [2400, 600],
  coding: :pulse_width(zero: 600, one: 1200, gap: 600),
  bits: 8,
  hold_delay: 100_000,
}
```

If this remote sends a frame every 40 ms, a tap of three frames is now a press and a release. A push of five also brings holds, 120 and 160 ms after the press.

- **Counting.** Each button counts from the end of the burst that last pressed it, or pressed it again, to the end of the burst that would bring the hold, be that a frame or a repeat signal. A hold exactly at the delay is reported.
- **An earlier hold** is left out for good, and the end of the delay brings no event by itself. The burst still starts the timeout over, so a delay may be longer than the timeout. No other event changes or moves.

## Describing the code
Any well-timed frame presses a button, even a neighbour's or one with a flipped bit, unless you say more about its code.

```stet
import remote/pulses { Address, Protocol }

const gate = Protocol {
  header: [4000, 2000],
  coding: :gap_width(zero: 500, one: 1500, pulse: 500),
  bits: 25,
  repeat: [4000, 1000, 500],
  address: Address { at: 16, bits: 8, values: [0x04, 0x07] },
  checks: [:inverted(at: 0, from: 8, bits: 8)],
  toggle: 24,
}
```

Here the frame 0x0410EF presses button 0x0410EF, and 0x10410EF soon after presses it again. 0x0510EF is rejected for its address, and 0x0411EF for its check.

Bits are numbered in the code as a number, so bit 0 is the lowest, whichever is sent first. A run is `bits` bits, from its lowest bit up.

| Write | To say that |
|-|-|
| `address: Address { at, bits, values }` | The run at `at` has one of these values |
| `:copied(at, from, bits)`, in `checks` | The run at `at` is the same as the one at `from` |
| `:inverted(at, from, bits)` | It differs from that one in every bit |
| `:even_ones(mask)` or `:odd_ones(mask)` | The count of 1s is even, or odd, among the bits that are set in the mask. For bits 8 to 15, that's `0xff00` |
| `toggle: 24` | The remote flips bit 24 at each push |

- **Fitting.** A frame only fits its protocol if its timing fits, its address is listed and every check passes. So addresses and checks can tell apart two protocols with the same timing. A button's code keeps its address and check bits.
- **`:rejected`** comes when a burst ends that fits no protocol, but has the timing of a frame. It gives the first protocol with that timing, and the code as it was sent, toggle bit included, so you can learn a new remote's address from it. It presses nothing and changes no timeout.
- **Repeats.** After a frame that fails a protocol's address or checks, its repeat signals count for nothing until its next good frame, even if another protocol read that burst.
- **`:pressed_again`** comes in place of a hold if the toggle bit differs from that of the last frame read for the same button. The timeout starts over, and there is still just one release. A button's code has its toggle bit as 0, in events and for `is_held`.
- **Refusals.** `Receiver.new` fails if a protocol names a bit outside its code, has its toggle bit in its address or a check, or lists no address or one too wide. It also fails if no code could pass the checks, or if they rule out even one of the listed addresses. The other refusals go by timing alone.

## Feeding it
| Call | What it does |
|-|-|
| `feed(level, micros, edit events)` | Takes more time at `:on` or `:off`. Calls at the same level add up, so you can poll |
| `feed_all(first, durations, edit events)` | Takes a capture whose levels alternate |
| `wake_after()` | Says how long you can sleep until the light next changes, or none if there's nothing to wait for. When you wake, feed it the time that has passed |
| `is_held(button)` | Says whether a button has been pressed and not yet released |

A burst is judged once `burst_gap` of silence has followed it, and has to fit from its first pulse to its last. A frame presses its button, or holds it if it's held already. A repeat signal holds its protocol's latest button, if that's still held. Either hold is only reported once any `hold_delay` has passed. A burst that fits two protocols is `:ambiguous`, and one that fits none is `:rejected` or brings no event. If either may have been a protocol's frame, that protocol's repeat signals are ignored until its next frame, since they may be for another button. Each button has its own timeout, so a second one can be pressed just before the first is released. NOTES.md has the finer points.

## Limits
- **Noise can end a hold early.** A repeat signal has no code, so a burst that fits nothing is taken for a lost frame once it has a duration for each of the protocol's bits. An unknown remote can do that, and so can a frame that another protocol rejects.
- **A lost frame can leave its repeats to the button before it.** If that one is still held, it then stays held for as long as you push the new one. This happens if the frame is missed altogether, if it's cut short or split by a long gap so that no piece has a duration for each bit, or if it's so badly timed that it fits another protocol.
- **A repeat signal that two protocols share is always ambiguous,** even if only one has a button held. So it holds neither, and their addresses can't help, since a repeat signal has none. Where you can, give such remotes one protocol with several addresses.
- **Two buttons can be held at once.** Pressing a second doesn't release the first before its timeout has passed.
- **The stretch isn't learned.** Take it from the sensor's data sheet, or measure it.
- **A new receiver takes the time before its first pulse to have been silent.** If it starts in the middle of a frame, it can read the tail as a whole frame of a shorter protocol with no header.
- **Transitions can't follow a header that ends with a long duration,** such as 2,400 before halves of 500, since it looks the same with the first half bit as without. Lower the tolerance, or end the header with a short duration.
- **A protocol whose frames outlast its timeout is accepted.** A held button is then pressed and released over and over, as it is under the default timeout if a 64-bit frame of 140 ms is resent after 10 ms.
- **Part of a frame can press a button of a shorter protocol at any time.** An address or a check often prevents it.
- **A neighbour's repeat signal can hold your button,** since a repeat signal has no address.
- **A flash within the burst gap spoils that burst,** and can lose the rest of a push. A timeout that outlasts one lost burst survives a spoiled repeat signal.
- **Without a toggle bit, taps within the timeout are one push,** so a hold delay can swallow the second. A longer timeout makes that likelier.
- **A toggle bit misses a new push** if it has flipped twice since that button's last frame, and the button is still held.
- **`burst_gap` can't be above the silence between a remote's frames,** or none of them is read.

## Memory and speed
A protocol's changing state is 16 bytes, and 16 more if it has a repeat signal. A held button takes 32. What never changes is a copy of the protocol, and a table of about 128 bytes a bit, or 256 for transitions. Feeding only allocates to grow your list of events, or to hold more buttons at once than it has before.

On one core of a shared Xeon, `feed_all` takes about 8 ns a duration with 4 protocols and 13 ns with 64, and `feed` takes 13 to 19 ns with 4. Time grows with the number of protocols that still fit a burst, and with the number of buttons held. That's every different code that was heard within its timeout, so a timeout of many minutes lets a stream of codes use up time and memory. To measure it, build bench/main.stet.

Addresses and checks are gone through once, as a well-timed frame ends. That takes about 0.4 ns for each address and 4 ns for each check, and they add nothing to a protocol's changing state.

## What's proved
These hold of both `feed` and `feed_all`, for any signal and any protocols that were accepted, with codes of up to 64 bits. The numbers are those of the rules in NOTES.md. Where a rule says that a burst holds a button, the `:hold` event is still left out until any hold delay has passed.
- **The right button (1).** A clean frame presses its button and no other. If the button is held already, the frame holds it or presses it again. A frame is clean if it has `burst_gap` of silence on both sides, is within tolerance once the stretch is taken out, has a listed address, passes the checks and fits no other protocol.
- **Tolerance (2).** A button is only pressed, or pressed again, by a burst that has each duration within tolerance of that button's frame, with either toggle bit, and none missing or left over.
- **Ambiguity (3).** A burst that fits two protocols is reported as ambiguous, and presses and holds nothing. The report names the first two protocols that it fits, which are different ones.
- **Repeats (4).** A repeat signal never presses a button. If it fits no other protocol, it holds the button in its protocol's latest frame, exactly if that button is still held as the signal ends and no frame has been lost since. Just two kinds of burst count as a lost frame, so a damaged frame can go unnoticed (see Limits):
  - One that has the timing of the protocol's frame, but wasn't read as that.
  - One that fits no protocol, and has at least as many durations as this one has bits.
- **Order (4, 5).** Each button's events come in turn: a press, any holds or presses again, and one release, before it can be pressed again. `is_held` agrees with them.
- **Time (5).** A release is reported by the very call in which the timeout passes. The timeout runs from the end of the burst that last pressed the button, held it or pressed it again. A burst ends `burst_gap` after its last pulse.
- **No crash (6).** Feeding never panics, and always returns. Following a burst's durations through the protocols doesn't allocate.
- **Cutting (7).** Feeding a duration in two pieces, adding a call with no time in it, or feeding a capture one duration at a time gives the same events, then and later.
- **Bad frames (8).** A frame with an unlisted address or a failed check presses and holds no button of that protocol, whatever other protocols make of it. After it, each of those buttons needs a good frame of its own before anything presses or holds it, so repeat signals don't.
- **Toggling (9).** A button is pressed again, once, exactly if its frame is read while it's still held, with a toggle bit that differs from its last frame's. A button's code is the frame's, with that bit as 0.
- **Rejections.** A burst is only reported as rejected if it fits no protocol and has a frame's timing, with the first such protocol and the code as it was sent. Such a burst, with silence before and after it, is always reported. It presses and holds nothing, and every timeout runs on.
- **Hold delay (10).** A burst that holds a button is reported as one hold, exactly if it ends at least the protocol's delay after the end of the burst that last pressed that button, or pressed it again. Nothing else brings a hold. So a signal that is shorter than the delay brings no hold of a button that was up before it. A hold that is left out still starts the timeout over. With a delay of 0, none is left out.
- **`wake_after`** is never 0, and you won't sleep past an event if you also wake when the light next changes. That holds even if it changed just as you last fed it. The answer is the time until a release, or until a burst would end if the light were off from now on. That burst may be noise, and bring no event.

### Where the proofs stop
The claims are on `feed` and `feed_all` in pulses.stet, and in proved.stet, which makes the real calls. They rest on definitions that no proof can check, so these are the files to read:

| File | What it says |
|-|-|
| frames.stet | What a remote sends for a code, when a burst is within tolerance of that, which codes are good, and which button a code is for |
| model.stet | Where bursts begin and end, and exactly which events they bring. Both calls are proved to follow it |
| rules.stet, and the spec functions in buttons.stet and matcher.stet | What events may follow from the bursts, and when. They don't use the model's account of buttons |

The files in proofs/ only hold steps. Two things are worth knowing:
- That feeding never panics rests on the table's links, which are checked at run time, once, in `Receiver.new`.
- Which button a repeat signal is for, that each of its holds starts the timeout over, whether a frame is a press, a hold or a press again, exactly which holds are left out, and what follows a bad frame, are claimed of `feed`. They carry over to `feed_all` by rule 7.

## What's only tested
- Which protocols `Receiver.new` accepts, the reason that it gives for a refusal, and that it doesn't panic. One that refused everything would pass the proofs. For codes of up to 4 bits, its answers are compared with flaws that are found by listing every frame. Whether any code passes some checks is compared with trying every code of up to 8 bits. For up to 64, checks are built around a code that passes them, and then made to contradict each other.
- The order of different buttons' events within one call. It's proved to be the model's, but only tests say that the model's is that of NOTES.md.
- That a delay changes nothing but holds, between two receivers. Random scenes with delays are compared with the same scenes without, less their early holds.
- That the rest of feeding doesn't store the waveform either (6). A test feeds a million durations under a limit of 256 KB.

Besides examples, the tests play random protocols with codes of 1 to 64 bits, with and without addresses, checks, toggle bits and hold delays, and damaged signals, to the receiver and to a slow decoder (tests/plain.tests) that stores the waveform and searches for the code. The two have to give the same events in the same calls. That decoder doesn't use the definitions above, so it checks them too.
