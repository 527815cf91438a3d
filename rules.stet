// What a call's events have to say about the bursts that ended in it. These rules don't use the
// model of the buttons, so a mistake that it shared with the code would still have to get past
// them.
part proofs/rules

import ./buttons { Buttons, Event, counted_down, pushes, renews }
import ./frames
import ./matcher { Button, Clash, Rejection, Verdict, hides_frame, verdict_on }
import ./model { Burst, hold_delay_of, timeout_of }
import ./states { Table }

spec fn verdict_count(compiled: Table, bursts: [Burst], verdict: Verdict) -> Int {
  bursts.count(burst => verdict_on(compiled, burst.durations) == verdict)
}

spec fn frame_count(compiled: Table, bursts: [Burst], button: Button) -> Int {
  bursts.count(burst => verdict_on(compiled, burst.durations).is_frame_of(button))
}

// Only a frame presses its button, or presses it again, and with no hold delay each frame does that
// or holds it. Any other hold needs a repeat signal of its protocol. Each ambiguous or rejected
// burst is reported, and so counts for nothing else.
pub spec fn bursts_explain(compiled: Table, bursts: [Burst], added: [Event]) -> Bool {
  (every button: Button {
    presses = added.count(event => event == :press(button))
      + added.count(event => event == :pressed_again(button))
    holds = added.count(event => event == :hold(button))
    frames = frame_count(compiled, bursts, button)
    repeats = verdict_count(compiled, bursts, :repeat(button.protocol))
    presses <= frames
      and presses + holds <= frames + repeats
      and if hold_delay_of(compiled, button.protocol) == 0 { frames <= presses + holds }
  })
    and (every clash: Clash {
      added.count(event => event == :ambiguous(clash))
        == verdict_count(compiled, bursts, :ambiguous(clash))
    })
    and every rejection: Rejection {
      added.count(event => event == :rejected(rejection))
        == verdict_count(compiled, bursts, :rejected(rejection))
    }
}

// A button that was pressed or held is released one timeout after the end of the burst that did so.
// So is one whose hold was left out for being early. Any other goes on counting down.
pub spec fn keeps_time(
  compiled: Table,
  bursts: [Burst],
  added: [Event],
  before: Buttons,
  after: Buttons,
) -> Bool {
  every button: Button { is_on_time(compiled, bursts, added, before, after, button) }
}

spec fn is_on_time(
  compiled: Table,
  bursts: [Burst],
  added: [Event],
  before: Buttons,
  after: Buttons,
  button: Button,
) -> Bool {
  if renews(added, button) or frame_count(compiled, bursts, button) > 0 {
    was_heard(compiled, bursts, after, button)
  } else {
    counted_down(before, after, button, after.now() - before.now())
      or before.is_early(button, before.now(), hold_delay_of(compiled, button.protocol))
        and was_heard(compiled, bursts, after, button)
  }
}

spec fn was_heard(compiled: Table, bursts: [Burst], after: Buttons, button: Button) -> Bool {
  any at in 0..bursts.size { is_timed_from(compiled, bursts, at, after, button) }
}

// This burst is the button's last frame or a repeat signal since then, and its timeout ran from
// there.
spec fn is_timed_from(
  compiled: Table,
  bursts: [Burst],
  at: Int,
  after: Buttons,
  button: Button,
) -> Bool {
  require 0 <= at < bursts.size

  verdict = verdict_on(compiled, bursts[at].durations)
  left = bursts[at].ends_at + timeout_of(compiled, button.protocol) - after.now()
  (verdict.is_frame_of(button) or verdict == :repeat(button.protocol))
    and frame_count(compiled, bursts[at + 1..], button) == 0
    and if left > 0 {
      after.time_left(button) is some(time) and time == left
    } else {
      not after.is_held(button)
    }
}

// A hold needs a whole delay since a press, and only a press or a press again starts that over.
pub spec fn keeps_delays(compiled: Table, added: [Event], before: Buttons, after: Buttons) -> Bool {
  every button: Button {
    earliest = before.pressed_at(button) else before.now()
    (if added.has(:hold(button)) {
      after.now() - earliest >= hold_delay_of(compiled, button.protocol)
    })
      and if after.pressed_at(button) is some(moment) {
        if pushes(added, button) {
          moment >= before.now()
        } else {
          before.pressed_at(button) == moment
        }
      }
  }
}

// The verdict is this button's frame, or a repeat signal that would be for it.
pub spec fn is_for(verdict: Verdict, before: Buttons, button: Button) -> Bool {
  verdict.is_frame_of(button)
    or verdict == :repeat(button.protocol) and before.takes_repeats(button)
}

// Repeat signals are for the button in their protocol's latest frame, and for none after a burst
// that may have been such a frame.
pub spec fn is_latest(compiled: Table, burst: [u32], button: Button, was_latest: Bool) -> Bool {
  if verdict_on(compiled, burst) is :frame(heard, _) and heard.protocol == button.protocol {
    return heard == button
  }

  was_latest and not hides_frame(compiled, burst, button.protocol)
}
