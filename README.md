# pulses
This Stet package lets a gadget with one infrared sensor understand many remote controls. You describe each remote's protocol, and feed a receiver how long the light was on and off. It tries all the protocols at once, without storing the signal, and tells you which buttons are pressed, held and released.

## Decode your first button
A *pulse* is a time with the light on, and a *gap* is a time with it off. A *burst* is a run of them with silence on both sides, and a *frame* is a burst that carries a button's code. All times are in microseconds.

Make a project and add the package to it. DIR is the folder that this README is in.

```sh
stet new gadget tool empty
cd gadget
stet add DIR remote/pulses
```

Put this in src/main.stet. It describes two remotes, and feeds the receiver one frame from the first.

```stet
import remote/pulses { Event, Options, Protocol, Receiver }

fn main() {
  lamp = Protocol { header: [2400, 600], coding: :pulse_width(zero: 600, one: 1200, gap: 600), bits: 4 }
  radio = Protocol { header: [900], coding: :transition(half: 900, one: :off_to_on), bits: 4 }

  // This sensor makes each pulse 200 microseconds too long.
  var receiver = Receiver.new([lamp, radio], Options { stretch: 200 }), events = List<Event>()
  receiver.feed_all(:on, [2610, 395, 1390, 410, 805, 390, 790, 405, 1420], edit events)

  // The receiver has no clock, so feed it the silence too.
  receiver.feed(:off, 200_000, edit events)

  for event in events {
    match event {
      :press(button) => Console.print("press {button.code} of protocol {button.protocol}")
      :hold(button) => Console.print("hold {button.code}")
      :pressed_again(button) => Console.print("press {button.code} again")
      :release(button) => Console.print("release {button.code}")
      :ambiguous(clash) => Console.print("protocol {clash.first} or {clash.second}?")
      :rejected(frame) => Console.print("rejected {frame.code}")
    }
  }

  // The receiver only adds to the list, so empty it before you feed it more.
  events.clear()
}
```

`stet run src/main.stet` then prints:

```text
press 9 of protocol 0
release 9
```

A button is named by its code and by the position of its protocol in your list. For a longer example, which shows every kind of event, run `stet run demo/main.stet` in this package's folder.

## Feed the receiver
| Call | What it does |
|-|-|
| `feed(level, micros, edit events)` | It takes more time at `:on` or `:off`. Calls at the same level add up, so you can poll. |
| `feed_all(first, durations, edit events)` | It takes a capture whose levels alternate, starting at `first`. |
| `wake_after()` | It says how long you can sleep if the light doesn't change, or none if there's nothing to wait for. When you wake, feed the time that has passed. |
| `is_held(button)` | It says whether a button has been pressed and not yet released. |

`Receiver.new` takes two options. `stretch` is how much your sensor lengthens each pulse, and so shortens each gap, and is 0 by default. `burst_gap` is the measured silence that ends a burst, and is 6,000 by default.

## Describe a protocol
Give lengths as the remote sends them. Only `coding` and `bits` are required.

| Field | What it says |
|-|-|
| `coding` | Bits are sent as `:pulse_width(zero, one, gap)`, as `:gap_width(zero, one, pulse)` with one more pulse after the last bit, or as `:transition(half, one)`, where a 1 goes `:on_to_off` or `:off_to_on` in its middle. |
| `bits` | A code has this many bits, from 1 to 64. |
| `order` | They are sent `:high_first`, which is the default, or `:low_first`. |
| `header` | These pulses and gaps come before the bits. Before widths, a header ends with a gap. Transitions need a header, if only the pulse of a start bit. |
| `repeat` | Some remotes send these pulses and gaps, in place of the frame, to say that a button is still down. This *repeat signal* ends with a pulse. |
| `tolerance` | Any duration may be off by this percent, from 0 to 99. The default is 25. |
| `timeout` | A button is released this long after its last frame or repeat signal. Make it longer than the time from the end of one of the remote's bursts to the end of the next. The default is 150,000. |
| `hold_delay` | Holds aren't reported for this long after a press, from 0 to 4,294,967,295. The default is 0. |
| `address`, `checks`, `toggle` | These say what is in the code, as "Check the code" explains below. |

`Receiver.new` fails with a `BadProtocol`, which says what to change, if a protocol's timing couldn't be read reliably. For instance, one duration could be both a 0 and a 1, a repeat signal could have a frame's timing, or a gap could reach `burst_gap`.

## Read the events
A burst ends, and is judged, once `burst_gap` of silence has followed its last pulse. It *fits* a protocol if all of it is within tolerance of that protocol's repeat signal or of one of its frames. A frame also has to have a listed address and pass the checks, if you gave any.

| Event | When it comes |
|-|-|
| `:press` | A frame fits just one protocol, and its button isn't held. |
| `:hold` | The button is held already, and its frame comes again, or a repeat signal for it that fits just one protocol. Any `hold_delay` has to have passed. |
| `:pressed_again` | The button is held already, and its frame comes with a toggle bit that differs from that of the last frame read for it. The timeout starts over, and there is still just one release. |
| `:release` | The button's timeout has passed. Each button has its own. |
| `:ambiguous` | A burst fits two protocols or more, so it counts for none. The event names the first two. |
| `:rejected` | A burst fits no protocol, but has the timing of a frame. The event gives the first protocol with that timing, and the code as it was sent, toggle bit included, so you can learn a new remote's address from it. |

Any other burst is noise, and brings no event.

A repeat signal has no code, so it's taken to be for the button in its protocol's latest frame, if that is still held. After a *lost frame*, which may have been another button's, the protocol's repeat signals count for nothing until its next good frame. Just two kinds of burst count as a lost frame:
- One has the timing of the protocol's frame, but isn't read as that, even if another protocol reads it.
- The other fits no protocol, and has at least as many durations as this one has bits.

NOTES.md settles ties and a few other fine points.

## Tell a tap from a long push
Many remotes send three frames for even the quickest tap, which brings a press and two holds. Give the protocol a `hold_delay`, and it waits before it reports holds, as a keyboard does.

```stet
import remote/pulses { Protocol }

const volume = Protocol {
  header: [2400, 600],
  coding: :pulse_width(zero: 600, one: 1200, gap: 600),
  bits: 8,
  hold_delay: 100_000,
}
```

If this remote sends a frame every 40 ms, a tap of three frames is now a press and a release. A push of five also brings holds, 120 and 160 ms after the press.

Each button's delay runs from the end of the burst that last pressed it, or pressed it again, to the end of the burst that would bring the hold. A hold exactly at the delay is reported. An earlier one is left out for good, and the end of the delay brings no event by itself. The early burst still starts the timeout over, so a delay may be longer than the timeout. No other event changes or moves.

## Check the code
Any well-timed frame presses a button, even a neighbour's or one with a flipped bit, unless you say more about its code.

```stet
import remote/pulses { Address, Protocol }

const gate = Protocol {
  header: [4000, 2000],
  coding: :gap_width(zero: 500, one: 1500, pulse: 500),
  bits: 25,
  repeat: [4000, 1000, 500],
  address: Address { at: 16, bits: 8, values: [0x04, 0x07] },
  checks: [:inverted(at: 0, from: 8, bits: 8)],
  toggle: 24,
}
```

Here the frame 0x0410EF presses button 0x0410EF, and 0x10410EF soon after presses it again. 0x0510EF is rejected for its address, and 0x0411EF for its check.

Bits are numbered in the code as a number, so bit 0 is the lowest, whichever is sent first. A run is `bits` bits, from its lowest bit up.

| What you write | What it says |
|-|-|
| `address: Address { at, bits, values }` | The run at `at` has one of these values. |
| `:copied(at, from, bits)`, in `checks` | The run at `at` is the same as the one at `from`. |
| `:inverted(at, from, bits)` | The run at `at` differs in every bit from the one at `from`. |
| `:even_ones(mask)` or `:odd_ones(mask)` | The count of 1s is even, or odd, among the bits that are set in the mask. For bits 8 to 15, that's `0xff00`. |
| `toggle: 24` | The remote flips bit 24 at each push. |

Addresses and checks can tell apart two protocols with the same timing. A button's code keeps its address and check bits, but has its toggle bit as 0, both in events and for `is_held`.

`Receiver.new` fails if a protocol names a bit outside its code, has its toggle bit in its address or a check, or lists no address or one too wide. It also fails if no code could pass the checks, or if they rule out even one of the listed addresses.

## Limits
### Noise and damaged frames
- **Noise can end a hold early,** since it can count as a lost frame. So can an unknown remote, or a frame that another protocol rejects.
- **A flash within the burst gap spoils that burst,** and can lose the rest of a push. A timeout that outlasts one lost burst survives a spoiled repeat signal.
- **A damaged frame can leave its repeats to the button before it.** If that one is still held, it then stays held for as long as you push the new one. This happens if the frame is missed altogether, if it's cut short or split by a long gap so that no piece has a duration for each bit, or if it's so badly timed that it fits another protocol.
- **Part of a frame can press a button of a shorter protocol at any time.** An address or a check often prevents it.
- **A new receiver takes the time before its first pulse to have been silent.** If it starts in the middle of a frame, it can read the tail as a whole frame of a shorter protocol with no header.

### Several remotes and quick pushes
- **A repeat signal that two protocols share is always ambiguous,** even if only one has a button held. So it holds neither, whatever their addresses. Where you can, give such remotes one protocol with several addresses.
- **A neighbour's repeat signal can hold your button,** since a repeat signal has no address.
- **Two buttons can be held at once.** Pressing a second doesn't release the first before its timeout has passed.
- **Without a toggle bit, taps within the timeout are one push,** so a hold delay can swallow the second. A longer timeout makes that likelier.
- **A toggle bit misses a new push** if it has flipped twice since that button's last frame, and the button is still held.

### Settings
- **The stretch isn't learned.** Take it from the sensor's data sheet, or measure it.
- **`burst_gap` can't be above the silence between a remote's frames,** or none of them is read.
- **Transitions can't follow a header that ends with a long duration,** such as 2,400 before halves of 500, since it looks the same with the first half bit as without. Lower the tolerance, or end the header with a short duration.
- **A protocol whose frames outlast its timeout is accepted.** A held button is then pressed and released over and over, as it is under the default timeout if a 64-bit frame of 140 ms is resent after 10 ms.

## Memory and speed
A protocol's changing state is 16 bytes, and 16 more if it has a repeat signal. A held button takes 32. What never changes is a copy of the protocol, and a table of about 128 bytes a bit, or 256 for transitions. Feeding only allocates to grow your list of events, or to hold more buttons at once than it has before.

On one core of a shared Xeon, `feed_all` takes about 8 ns a duration with 4 protocols and 13 ns with 64, and `feed` takes 13 to 19 ns with 4. Time grows with the number of protocols that still fit a burst, and with the number of buttons held. That's every different code that was heard within its timeout, so a timeout of many minutes lets a stream of codes use up time and memory. To measure it, build bench/main.stet.

Addresses and checks are gone through once, as a well-timed frame ends. That takes about 0.4 ns for each address and 4 ns for each check, and they add nothing to a protocol's changing state.

## What's proved
`stet prove` shows that these hold of both `feed` and `feed_all`, for any signal and any protocols that were accepted. The numbers are those of the rules in NOTES.md. Where one says that a burst holds a button, rule 10 says whether that is reported.
- **You get the right button (1).** A frame that fits just one protocol, with `burst_gap` of silence on both sides, presses its button and no other. If the button is held already, the frame holds it or presses it again.
- **A badly timed burst presses nothing (2).** A button is only pressed, or pressed again, by a burst that has each duration within tolerance of its frame, and none missing or left over.
- **A burst that fits two protocols is ambiguous (3).** It's reported as that, with the first two, and presses and holds nothing.
- **A repeat signal never presses a button, or brings one back (4).** It holds just the button that "Read the events" says. That takes in lost frames as they are defined there, and not all damaged ones.
- **Each press gets one release, on time (5).** A button's events come in turn, and `is_held` agrees with them. The release is reported by the very call in which the timeout passes.
- **Feeding never panics, and always returns (6).** Following a burst's durations through the protocols doesn't allocate.
- **How you cut the signal doesn't matter (7).** Feeding a duration in two pieces, adding a call with no time in it, or feeding a capture one duration at a time gives the same events, then and later.
- **A frame with an unlisted address or a failed check does nothing for its protocol's buttons (8).** After it, each of them needs a good frame of its own before anything presses or holds it.
- **A change of a held button's toggle bit presses it again, once (9).** Nothing else does.
- **A burst that holds a button brings one hold, exactly if the delay has passed (10).** Nothing else brings a hold. So a signal that is shorter than the delay brings no hold of a button that was up before it. A hold that is left out still starts the timeout over.
- **Just the right bursts are rejected.** A burst is only reported as rejected as the table of events says, and such a burst always is if it has silence on both sides. It presses and holds nothing, and every timeout runs on.
- **You won't sleep past an event** if you wake after `wake_after`, or when the light next changes, even if it changed just as you last fed it. The answer is never 0. It's the time until a release, or until a burst would end if the light were off from now on, although that burst may be noise.

### Where the proofs stop
The claims are on `feed` and `feed_all` in pulses.stet, and in proved.stet, whose functions are each named for what they show. The files in proofs/ only hold steps. The claims rest on definitions that no proof can check, so these are the files to read:

| File | What it says |
|-|-|
| frames.stet | It says what a remote sends for a code, when a burst is within tolerance of that, which codes are good, and which button a code is for. |
| model.stet | It says where bursts begin and end, and exactly which events they bring. Both calls are proved to follow it. |
| rules.stet, and the spec functions in buttons.stet, matcher.stet and proved.stet | They say what events may follow from the bursts, and when, without the model's account of buttons. |

That feeding never panics rests on the table's links, which are checked at run time, once, in `Receiver.new`. The rules that say exactly what one burst does to a button are claimed of `feed`, and carry over to `feed_all` by rule 7.

## What's only tested
Only the tests check these, and `stet test` runs them.
- **`Receiver.new` accepts the right protocols,** gives a true reason for a refusal, and doesn't panic. One that refused everything would pass the proofs. For codes of up to 4 bits, its answers are compared with flaws that are found by listing every frame. Whether any code passes some checks is compared with trying every code of up to 8 bits. For up to 64, checks are built around a code that passes them, and then made to contradict each other.
- **Different buttons' events come in the right order within one call.** The order is proved to be the model's, but only tests say that the model's is that of NOTES.md.
- **A delay changes nothing but holds.** Random scenes with delays are compared with the same scenes without, less their early holds.
- **The rest of feeding doesn't store the waveform either (6).** A test feeds a million durations under a limit of 256 KB.

Besides examples, the tests play random protocols with codes of 1 to 64 bits, with and without addresses, checks, toggle bits and hold delays, and damaged signals, to the receiver and to a slow decoder (tests/plain.tests) that stores the waveform and searches for the code. The two have to give the same events in the same calls. That decoder doesn't use the definitions above, so it checks them too.
