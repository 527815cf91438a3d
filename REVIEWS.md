# Reviews

## 2027-01-07, after hold delays (e21340e)
**No bug found.** Every answer followed the rules in NOTES.md. One sentence under "What's proved" in README.md promised more than those rules do: see the first point for the owner.

### What was tried
All of it went through an optimized build of a separate program that adds the package with `stet add`.
- About 3,000 random scenes of 60 bursts, against a new model in Python. They had every coding, codes of 1 to 64 bits, addresses, checks, toggle bits, stretches of both signs, durations at and just past each tolerance, and timeouts and delays up to the largest. The signal was cut at random between `feed` and `feed_all`. All 135,000 events matched, each in the right call.
- `Receiver.new` with no protocols, the same one three times, bit positions at both ends of Int, the largest lengths and stretches, 500,000 addresses with 5,000 checks, and a header of 200,000 durations. Nothing panicked, or took more than a second.
- One burst of a billion durations, which stayed under 14 MB.
- The README's three examples, the demo, and each of the README's limits.

### For the owner to decide
Codes are in hexadecimal. G is the ticket's protocol with no delay: gap widths (zero 500, one 1,500, pulse 500), header 4,000, 2,000, repeat signal 4,000, 1,000, 500, and 8 bits. S has pulse widths (zero 600, one 1,200, gap 600), header 2,400, 600, and 8 bits.

1. **A damaged frame can leave its repeat signals to the button before it.** If I let go of one button and push another within the timeout, the first is then held for as long as I push the second. That's a named limit for a frame that was barely seen, or not at all. But README.md said that it was proved not to happen for "any frame that was too badly timed to read", and it does happen in two ways. Both follow the finer rule in NOTES.md, so the README's sentence is what I corrected. Should rule 4 cover them?
   - *A long gap cuts the frame in two.* Take gap widths (zero 560, one 1,690, pulse 560), header 9,000, 4,500, repeat signal 9,000, 2,250, 560, and 32 bits, low first. Send E718FB04, and 20 ms later E51AFB04 without its 17th to 19th pulses, and then three repeat signals. The receiver sees 60 of the frame's 67 durations, in bursts of 31 and 29, and reports three holds of E718FB04. With 13 bits of transitions, one overlong gap did the same, with no pulse lost.
   - *Another protocol reads it.* Take G, and a copy with header 6,000, 2,000 and no repeat signal. Send G's 12, then G's 13 with a first pulse of 5,100, then two repeat signals, all 30 ms apart. That presses the copy's 13, and holds G's 12 twice. With G alone there's no hold.
2. **Part of a frame can press a button of a shorter protocol, at any time.** README.md names this only for a new receiver. Take S, and a copy with 12 bits. If the beam is blocked after 8 bits of the copy's 123, S's 12 is pressed. The tail after a dropout likewise pressed a button of a protocol with no header. Timing can't tell these from real frames, though an address or a check often could. Should the README warn of it?
3. **Noise ends a hold until the button is pushed again** (a named limit). After G's 12, one burst of nine durations of 100 made the next six repeat signals count for nothing. Seven durations did no harm. With 3 bits or fewer, one mistimed repeat signal is enough, and with 1 bit so is a single flash, although NOTES.md says that a flicker doesn't end a hold.
4. **Two remotes that share a repeat signal can't hold a button** (a named limit). With two copies of G that differ in their address, a long push gave a press, an ambiguous burst for each repeat signal, and a release.
5. **Frames that outlast the timeout get past the hold delay** (from a named limit). A 64-bit frame of 158 ms, sent three times under the default timeout, gave three presses, with or without a delay.
6. **A very long timeout makes many different codes slow** (a named limit). With the largest timeout, 20,000 different codes took 2 s, and 80,000 took 37 s. No real remote sends that many.

## 2027-01-07, a second look at the same code (14c08d6)
**No bug found.** There are five more points for the owner, numbered on from those above.

### What was tried
This review looked where the one above didn't, from a separate program that adds the package.
- **Refusals at real sizes.** 30,000 protocols of 1 to 64 bits, with lengths up to the largest, burst gaps at the edge, and repeat signals that only just meet or miss a frame. A search in Python agreed on all but seven. Those have one bit of transitions, and are refused for a stretch that swallows the half bit, although no frame has that half bit as a gap of its own. That does no harm.
- **A gadget that sleeps by `wake_after`.** 1,500 scenes with up to 12 protocols, and with timeouts and delays that fall on a burst's end or a microsecond from it. In each, the receiver was copied midway, the original was disturbed, and the copy went on. All 110,000 events came in order and at the right microsecond, including 1,200 ties between releases.
- **Other builds.** Both of those gave the same answers in optimized, development, JavaScript and WebAssembly builds, with codes on both sides of 2^53. `stet release` passes.
- **Known answers.** Eight protocols side by side, with timings like NEC's, Samsung's, Sony's three, RC-5's, Panasonic's and JVC's. Every code of up to 16 bits and 20,000 of each longer one, with jitter over the whole tolerance and three stretches: each of 570,000 frames pressed its own button and no other.
- **Time and memory.** From 10 to 100,000 protocols with the same timing, time grew about in proportion. Memory didn't grow from 90,000 bursts to 900,000. The benchmark is near the README's figures.
- **Other ways to call it.** Protocols read from JSON with numbers out of range, a receiver made at build time, and buttons as keys of a Map.

### For the owner to decide
G and S are as above, and T is the ticket's protocol with transitions. Times are from the end of the first burst to the end of each other one.

7. **A neighbour's remote can hold my button, although its address isn't listed.** Give G the address 1 in bits 4 to 7. The neighbour sends 22, which is rejected, and keeps pushing. I tap 12 at 40 ms. Each of the neighbour's ten repeat signals, 100 ms apart, then holds my 12, so one tap moves the volume eleven steps. Rule 8 allows it, since my good frame came between, and a repeat signal has no address to go by. Should the README's limits name it?
8. **One flash beside a burst can lose the rest of a push.** A flash within the burst gap joins the burst, which then fits nothing. Send G's 12 and six repeat signals, 100 ms apart, with a flash of 50 microseconds 3 ms after the second repeat signal. That gives a press, one hold and a release at 250 ms, and the last four count for nothing. The same flash after the frame leaves no event at all. The README says that a burst has to fit whole, but NOTES.md says that a flicker doesn't end a hold. The timeout here follows the README's advice, and with one of 250 ms, just one hold was lost. Should it advise a timeout that outlasts one lost burst?
9. **A hold delay can swallow a second tap.** Give G a delay of 300 ms, and send 12, repeat signals at 40 and 80 ms, and 12 again at 200 ms. That's one press and one release, where with no delay the second frame brings a hold. The ticket asks for this, but a remote that has a repeat signal only resends its frame for a new push. Should such a frame press its button again? Or should the README warn that taps within the timeout are one push unless there's a toggle bit? With S and a delay of 100 ms, two taps of three frames, starting 200 ms apart, moved the volume four steps.
10. **A toggle bit misses a new push if one other button came between** (follows NOTES.md). Give T a timeout of 500 ms, and tap 1010, 1811 and 1010, 200 ms apart. The bit has flipped twice, so the third tap is a hold, and with a delay of 500 ms it's nothing. Under the default timeout, nobody taps that fast.
11. **Frames that are closer than the burst gap bring no event.** S's 12, sent three times with 5,999 microseconds between, gave nothing, and with 6,000 it gave a press and two holds. `Receiver.new` can't know how soon a remote resends. The README says that `burst_gap` has to be above a protocol's gaps. Should it also say that it can't be above the silence between frames?
