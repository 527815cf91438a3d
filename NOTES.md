# Notes

## Open questions
None.

## Rules that must always hold
1. A clean press gives me the button that I pressed, although the sensor stretches its pulses.
2. A burst with a duration outside a protocol's tolerance never presses one of its buttons.
3. A burst that fits two protocols is reported as ambiguous, and presses nothing. A frame fits only if
   its timing fits, its address is listed and every check passes.
4. A repeat signal never presses a button, and never brings back one that I have let go of.
5. Every press gets exactly one release, when its timeout has passed and not before.
6. No signal, however long or noisy, crashes my gadget or makes it store the waveform.
7. How I cut the signal into calls doesn't change what is reported.
8. A frame with an unlisted address or a failed check never presses or holds a button of that protocol,
   and nor does a repeat signal between it and the next good frame.
9. While a button is held, a change of its toggle bit is reported as pressed again exactly once, and
   nothing else ever is.
10. No hold is reported before its button's hold delay has passed, and none is left out after that.
11. With a hold delay of 0, no hold is left out, and every event is as it would be without the feature.

## Other rules
- A repeat signal is for the button in its protocol's latest frame. After a burst that may have been
  another of its buttons, that protocol's repeat signals count for nothing until its next good frame.
- Such a burst has the timing of the protocol's frame but isn't read as that, whoever else reads it. Or
  it fits nothing, and has at least as many durations as the protocol has bits. So a flicker doesn't
  end a hold, and nor does a frame of which less was seen.
- A rejected frame fits nothing, so it can end another protocol's hold, as noise can.
- A burst that fits no protocol, but has the timing of a frame, is reported as rejected, with the first
  such protocol and the code as it was sent. It changes no timeout.
- A button's code has its toggle bit as 0. That bit is compared with the last frame that was read for
  the same button, so a rejected or ambiguous frame, or another button's, doesn't count.
- A protocol is refused if it names a bit outside its code, has its toggle bit in its address or a
  check, lists no address or one too wide, or has checks that no code could pass, or that rule out
  even one of its listed addresses. The other refusals go by timing alone, and come first.
- A hold delay is counted for each button, from the end of the burst that last pressed it, or pressed
  it again, to the end of the burst that would bring the hold. A hold exactly at the delay is reported.
- An earlier hold is never reported, and the end of the delay brings no event. Only the event is left
  out: its burst still starts the timeout over, and a frame still gets its protocol's repeat signals.
- A repeat signal that two protocols share is ambiguous, even if only one has a button held.
- Pressing a second button doesn't release the first early.
- The stretch is a fixed number that the caller gives.
- A new receiver takes the time before its first pulse to have been silent.
- Transitions are refused after a header whose last duration looks the same with the first half bit as
  without.
- A protocol whose frames outlast its timeout is accepted, and each of its frames is then a press.
- A burst counts at the moment that it ends, a burst gap after its last pulse. If a timeout passes at
  that same microsecond or earlier, the release comes first: a frame is then a new press, and a repeat
  signal is ignored.
- Buttons that are due at the same microsecond are released in the order they were last heard.
- A tolerance is rounded down to whole microseconds, and both of its ends are accepted.
