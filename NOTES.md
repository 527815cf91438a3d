# Notes

## Open questions
- **Two protocols share a repeat signal, and only one has a button held. Is the repeat ambiguous?**
  We say yes, since the burst fits two protocols. So neither can be held by that signal.
- **A second button is pressed before the first one's timeout has passed. Is the first released early?**
  We say no, since a release comes "once its timeout has passed". Both are held for a moment.
- **Is the receiver's stretch known, or does it have to be learned?** We take it as a fixed number
  that the caller gives, from the part's data sheet or a measurement.

## Rules that must always hold
1. A clean press gives me the button that I pressed, although the sensor stretches its pulses.
2. A burst with a duration outside a protocol's tolerance never presses one of its buttons.
3. A burst that fits two protocols is reported as ambiguous, and presses nothing.
4. A repeat signal never presses a button, and never brings back one that I have let go of.
5. Every press gets exactly one release, when its timeout has passed and not before.
6. No signal, however long or noisy, crashes my gadget or makes it store the waveform.
7. How I cut the signal into calls doesn't change what is reported.
