# Notes

## Open questions
- **How much noise should end a hold?** A repeat signal has no code, so after a lost frame it would
  hold the button before. We take noise for a lost frame once it has a duration for each of the
  protocol's bits. So long noise, such as an unknown remote, ends a hold early. A frame of which less
  was seen, or nothing, still leaves its repeats to the old button. Any noise at all could end a hold
  instead, but then a flicker would too.
- **Two protocols share a repeat signal, and only one has a button held. Is the repeat ambiguous?**
  We say yes, since the burst fits two protocols. So neither can be held by that signal.
- **A second button is pressed before the first one's timeout has passed. Is the first released early?**
  We say no, since a release comes "once its timeout has passed". Both are held for a moment.
- **Is the receiver's stretch known, or does it have to be learned?** We take it as a fixed number
  that the caller gives, from the part's data sheet or a measurement.
- **May a new receiver take the time before its first pulse to have been silent?** We say yes, so
  that a gadget that starts on that pulse gets the press. But one that starts in the middle of a frame
  can read its tail as a whole frame of a shorter protocol with no header. It could wait for a burst
  gap instead.
- **Should transitions be accepted after a header that ends with a long pulse,** such as 2,400 before
  halves of 500? We refuse them, since that pulse looks the same with the first half bit as without.
  Only the rest of the frame could tell, and then one lost pulse would turn all 0s into all 1s.
- **Should a protocol be refused if its frames outlast its timeout?** We accept it, since a caller may
  want each frame to be a press. A held button is then pressed and released over and over, as a 64-bit
  frame of 140 ms is under the default timeout.

## Rules that must always hold
1. A clean press gives me the button that I pressed, although the sensor stretches its pulses.
2. A burst with a duration outside a protocol's tolerance never presses one of its buttons.
3. A burst that fits two protocols is reported as ambiguous, and presses nothing.
4. A repeat signal never presses a button, and never brings back one that I have let go of.
5. Every press gets exactly one release, when its timeout has passed and not before.
6. No signal, however long or noisy, crashes my gadget or makes it store the waveform.
7. How I cut the signal into calls doesn't change what is reported.

## Other rules
- A repeat signal is for the button in its protocol's latest frame. After a burst that may have been
  another of its buttons, that protocol's repeat signals count for nothing until its next frame.
- Such a burst is an ambiguous one that fits the protocol's frame, or one that fits nothing and has at
  least as many durations as the protocol has bits. So a flicker doesn't end a hold.
- A burst counts at the moment that it ends, a burst gap after its last pulse. If a timeout passes at
  that same microsecond or earlier, the release comes first: a frame is then a new press, and a repeat
  signal is ignored.
- Buttons that are due at the same microsecond are released in the order they were last heard.
- A tolerance is rounded down to whole microseconds, and both of its ends are accepted.
