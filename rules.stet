// What a call's events have to say about the bursts that ended in it. These rules don't use the
// model of the buttons, so a mistake that it shared with the code would still have to get past
// them.
part proofs/rules

import ./buttons { Buttons, Event, counted_down, renews }
import ./matcher { Button, Clash, Rejection, Verdict, hides_frame, verdict_on }
import ./model { Burst, timeout_of }
import ./states { Table }

spec fn verdict_count(compiled: Table, bursts: [Burst], verdict: Verdict) -> Int {
  bursts.count(burst => verdict_on(compiled, burst.durations) == verdict)
}

spec fn frame_count(compiled: Table, bursts: [Burst], button: Button) -> Int {
  bursts.count(burst => verdict_on(compiled, burst.durations).is_frame_of(button))
}

// Only a frame presses its button, or presses it again, and each frame does that or holds it. Any
// other hold needs a repeat signal of its protocol. Each ambiguous or rejected burst is reported,
// and so counts for nothing else.
pub spec fn bursts_explain(compiled: Table, bursts: [Burst], added: [Event]) -> Bool {
  (every button: Button {
    presses = added.count(event => event == :press(button))
      + added.count(event => event == :pressed_again(button))
    holds = added.count(event => event == :hold(button))
    frames = frame_count(compiled, bursts, button)
    repeats = verdict_count(compiled, bursts, :repeat(button.protocol))
    presses <= frames <= presses + holds <= frames + repeats
  })
    and (every clash: Clash {
      added.count(event => event == :ambiguous(clash))
        == verdict_count(compiled, bursts, :ambiguous(clash))
    })
    and every rejection: Rejection {
      added.count(event => event == :rejected(rejection))
        == verdict_count(compiled, bursts, :rejected(rejection))
    }
}

// A button that was pressed or held is released one timeout after the end of the burst that did so.
// Any other goes on counting down.
pub spec fn keeps_time(
  compiled: Table,
  bursts: [Burst],
  added: [Event],
  before: Buttons,
  after: Buttons,
) -> Bool {
  every button: Button {
    if renews(added, button) {
      any at in 0..bursts.size { is_timed_from(compiled, bursts, at, after, button) }
    } else {
      counted_down(before, after, button, after.now() - before.now())
    }
  }
}

// This burst is the button's last frame or a repeat signal since then, and its timeout ran from
// there.
spec fn is_timed_from(
  compiled: Table,
  bursts: [Burst],
  at: Int,
  after: Buttons,
  button: Button,
) -> Bool {
  require 0 <= at < bursts.size

  verdict = verdict_on(compiled, bursts[at].durations)
  left = bursts[at].ends_at + timeout_of(compiled, button.protocol) - after.now()
  (verdict.is_frame_of(button) or verdict == :repeat(button.protocol))
    and frame_count(compiled, bursts[at + 1..], button) == 0
    and if left > 0 {
      after.time_left(button) is some(time) and time == left
    } else {
      not after.is_held(button)
    }
}

// Repeat signals are for the button in their protocol's latest frame, and for none after a burst
// that may have been such a frame.
pub spec fn is_latest(compiled: Table, burst: [u32], button: Button, was_latest: Bool) -> Bool {
  if verdict_on(compiled, burst) is :frame(heard, _) and heard.protocol == button.protocol {
    return heard == button
  }

  was_latest and not hides_frame(compiled, burst, button.protocol)
}
