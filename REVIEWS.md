# Reviews

## 2027-01-07, after hold delays (e21340e)
**No bug found.** Every answer followed the rules in NOTES.md. One sentence under "What's proved" in README.md promised more than those rules do: see the first point for the owner.

### What was tried
All of it went through an optimized build of a separate program that adds the package with `stet add`.
- About 3,000 random scenes of 60 bursts, against a new model in Python. They had every coding, codes of 1 to 64 bits, addresses, checks, toggle bits, stretches of both signs, durations at and just past each tolerance, and timeouts and delays up to the largest. The signal was cut at random between `feed` and `feed_all`. All 135,000 events matched, each in the right call.
- `Receiver.new` with no protocols, the same one three times, bit positions at both ends of Int, the largest lengths and stretches, 500,000 addresses with 5,000 checks, and a header of 200,000 durations. Nothing panicked, or took more than a second.
- One burst of a billion durations, which stayed under 14 MB.
- The README's three examples, the demo, and each of the README's limits.

### For the owner to decide
Codes are in hexadecimal. G is the ticket's protocol with no delay: gap widths (zero 500, one 1,500, pulse 500), header 4,000, 2,000, repeat signal 4,000, 1,000, 500, and 8 bits. S has pulse widths (zero 600, one 1,200, gap 600), header 2,400, 600, and 8 bits.

1. **A damaged frame can leave its repeat signals to the button before it.** If I let go of one button and push another within the timeout, the first is then held for as long as I push the second. That's a named limit for a frame that was barely seen, or not at all. But README.md said that it was proved not to happen for "any frame that was too badly timed to read", and it does happen in two ways. Both follow the finer rule in NOTES.md, so the README's sentence is what I corrected. Should rule 4 cover them?
   - *A long gap cuts the frame in two.* Take gap widths (zero 560, one 1,690, pulse 560), header 9,000, 4,500, repeat signal 9,000, 2,250, 560, and 32 bits, low first. Send E718FB04, and 20 ms later E51AFB04 without its 17th to 19th pulses, and then three repeat signals. The receiver sees 60 of the frame's 67 durations, in bursts of 31 and 29, and reports three holds of E718FB04. With 13 bits of transitions, one overlong gap did the same, with no pulse lost.
   - *Another protocol reads it.* Take G, and a copy with header 6,000, 2,000 and no repeat signal. Send G's 12, then G's 13 with a first pulse of 5,100, then two repeat signals, all 30 ms apart. That presses the copy's 13, and holds G's 12 twice. With G alone there's no hold.
2. **Part of a frame can press a button of a shorter protocol, at any time.** README.md names this only for a new receiver. Take S, and a copy with 12 bits. If the beam is blocked after 8 bits of the copy's 123, S's 12 is pressed. The tail after a dropout likewise pressed a button of a protocol with no header. Timing can't tell these from real frames, though an address or a check often could. Should the README warn of it?
3. **Noise ends a hold until the button is pushed again** (a named limit). After G's 12, one burst of nine durations of 100 made the next six repeat signals count for nothing. Seven durations did no harm. With 3 bits or fewer, one mistimed repeat signal is enough, and with 1 bit so is a single flash, although NOTES.md says that a flicker doesn't end a hold.
4. **Two remotes that share a repeat signal can't hold a button** (a named limit). With two copies of G that differ in their address, a long push gave a press, an ambiguous burst for each repeat signal, and a release.
5. **Frames that outlast the timeout get past the hold delay** (from a named limit). A 64-bit frame of 158 ms, sent three times under the default timeout, gave three presses, with or without a delay.
6. **A very long timeout makes many different codes slow** (a named limit). With the largest timeout, 20,000 different codes took 2 s, and 80,000 took 37 s. No real remote sends that many.
