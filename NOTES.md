# Notes

## Open questions
None.

## Rules that must always hold
1. A clean press gives me the button that I pressed, although the sensor stretches its pulses.
2. A burst with a duration outside a protocol's tolerance never presses one of its buttons.
3. A burst that fits two protocols is reported as ambiguous, and presses nothing. A frame fits only if
   its timing fits, its address is listed and every check passes.
4. A repeat signal never presses a button, and never brings back one that I have let go of.
5. Every press gets exactly one release, when its timeout has passed and not before.
6. No signal, however long or noisy, crashes my gadget or makes it store the waveform.
7. How I cut the signal into calls doesn't change what is reported.
8. A frame with an unlisted address or a failed check never presses or holds a button of that protocol,
   and nor does a repeat signal between it and the next good frame.
9. While a button is held, a change of its toggle bit is reported as pressed again exactly once, and
   nothing else ever is.
10. No hold is reported before its button's hold delay has passed, and none is left out after that.

## Other rules
- If a timeout passes at the very microsecond that a burst ends, the release comes first. A frame is
  then a new press, and a repeat signal is ignored.
- Buttons that are due at the same microsecond are released in the order they were last heard.
- A frame whose hold is left out for being early still gets its protocol's repeat signals.
- A tolerance is rounded down to whole microseconds, and both of its ends are accepted.
- A protocol with flaws in both its timing and the description of its code is refused for its timing.
