// What a call's events have to say about the bursts that ended in it. These rules don't use the
// model of the buttons, so a mistake that it shared with the code would still have to get past
// them.
part proofs/rules

import ./buttons { Buttons, Event, counted_down, pushes, renews }
import ./matcher { Button, Clash, Rejection, Verdict, hides_frame, verdict_on }
import ./model { Burst, hold_delay_of, timeout_of }
import ./states { Table }

spec fn verdict_count(compiled: Table, bursts: [Burst], verdict: Verdict) -> Int {
  bursts.count(burst => verdict_on(compiled, burst.durations) == verdict)
}

spec fn frame_count(compiled: Table, bursts: [Burst], button: Button) -> Int {
  bursts.count(burst => verdict_on(compiled, burst.durations).is_frame_of(button))
}

// Only a frame presses its button, or presses it again, and with no hold delay each frame does that
// or holds it. Any other hold needs a repeat signal of its protocol. Each ambiguous or rejected
// burst is reported, and so counts for nothing else.
pub spec fn bursts_explain(compiled: Table, bursts: [Burst], added: [Event]) -> Bool {
  (every button: Button {
    presses = added.count(event => event == :press(button))
      + added.count(event => event == :pressed_again(button))
    holds = added.count(event => event == :hold(button))
    frames = frame_count(compiled, bursts, button)
    repeats = verdict_count(compiled, bursts, :repeat(button.protocol))
    presses <= frames
      and presses + holds <= frames + repeats
      and if hold_delay_of(compiled, button.protocol) == 0 { frames <= presses + holds }
  })
    and (every clash: Clash {
      added.count(event => event == :ambiguous(clash))
        == verdict_count(compiled, bursts, :ambiguous(clash))
    })
    and every rejection: Rejection {
      added.count(event => event == :rejected(rejection))
        == verdict_count(compiled, bursts, :rejected(rejection))
    }
}

// A button that was pressed or held is released one timeout after the end of the burst that did so.
// So is one whose hold was left out for being early. Any other goes on counting down.
pub spec fn keeps_time(
  compiled: Table,
  bursts: [Burst],
  added: [Event],
  before: Buttons,
  after: Buttons,
) -> Bool {
  every button: Button { is_on_time(compiled, bursts, added, before, after, button) }
}

spec fn is_on_time(
  compiled: Table,
  bursts: [Burst],
  added: [Event],
  before: Buttons,
  after: Buttons,
  button: Button,
) -> Bool {
  if renews(added, button) or frame_count(compiled, bursts, button) > 0 {
    was_heard(compiled, bursts, after, button)
  } else {
    counted_down(before, after, button, after.now() - before.now())
      or before.is_early(button, before.now(), compiled.protocols)
        and was_heard(compiled, bursts, after, button)
  }
}

spec fn was_heard(compiled: Table, bursts: [Burst], after: Buttons, button: Button) -> Bool {
  any at in 0..bursts.size { is_timed_from(compiled, bursts, at, after, button) }
}

// This burst is the button's last frame or a repeat signal since then, and its timeout ran from
// there.
spec fn is_timed_from(
  compiled: Table,
  bursts: [Burst],
  at: Int,
  after: Buttons,
  button: Button,
) -> Bool {
  require 0 <= at < bursts.size

  verdict = verdict_on(compiled, bursts[at].durations)
  (verdict.is_frame_of(button) or verdict == :repeat(button.protocol))
    and frame_count(compiled, bursts[at + 1..], button) == 0
    and has_timeout_from(compiled, bursts[at], after, button)
}

// The button is due one timeout after this burst's end, and isn't held if that has passed.
spec fn has_timeout_from(compiled: Table, burst: Burst, after: Buttons, button: Button) -> Bool {
  left = burst.ends_at + timeout_of(compiled, button.protocol) - after.now()
  if left > 0 {
    after.time_left(button) is some(time) and time == left
  } else {
    not after.is_held(button)
  }
}

// A hold needs a whole delay since a press, and only a press or a press again starts that over.
pub spec fn keeps_delays(compiled: Table, added: [Event], before: Buttons, after: Buttons) -> Bool {
  every button: Button {
    earliest = before.pressed_at(button) else before.now()
    (if added.has(:hold(button)) {
      after.now() - earliest >= hold_delay_of(compiled, button.protocol)
    })
      and if after.pressed_at(button) is some(moment) {
        if pushes(added, button) {
          moment >= before.now()
        } else {
          before.pressed_at(button) == moment
        }
      }
  }
}

// The rest are about a time in which at most one burst ends, which is `ended`.

spec fn verdict_of(compiled: Table, ended: Burst?) -> Verdict {
  burst = ended else return :noise
  verdict_on(compiled, burst.durations)
}

// The burst is this button's frame, or a repeat signal for it that ends while it's still held.
spec fn is_heard(compiled: Table, burst: Burst, before: Buttons, button: Button) -> Bool {
  verdict = verdict_on(compiled, burst.durations)
  verdict.is_frame_of(button)
    or verdict == :repeat(button.protocol)
      and before.takes_repeats(button)
      and before.is_held_at(button, burst.ends_at)
}

// A button that is heard gets a hold if it's still held as the burst ends, and otherwise a press.
// If a frame's toggle bit has changed, its button is pressed again, once, in place of the hold.
// A hold is left out exactly if it's early.
pub spec fn reports_what_is_heard(
  compiled: Table,
  ended: Burst?,
  added: [Event],
  before: Buttons,
) -> Bool {
  verdict = verdict_of(compiled, ended)
  every button: Button {
    is_in_time = ended is some(burst) and before.is_held_at(button, burst.ends_at)
    may_hold = ended is some(burst)
      and is_heard(compiled, burst, before, button)
      and not before.is_early(button, burst.ends_at, compiled.protocols)
    has_toggled =
      verdict is :frame(heard, toggle) and heard == button and before.toggle_of(button) != toggle
    added.has(:hold(button)) == (may_hold and is_in_time and not has_toggled)
      and added.count(event => event == :pressed_again(button)) == Int(is_in_time and has_toggled)
      and added.has(:press(button)) == (verdict.is_frame_of(button) and not is_in_time)
  }
}

// Repeat signals are for the button in their protocol's latest frame, while it's held, and for none
// after a burst that may have been such a frame.
pub spec fn gives_repeats_to_latest(
  compiled: Table,
  ended: Burst?,
  before: Buttons,
  after: Buttons,
) -> Bool {
  every button: Button {
    after.takes_repeats(button)
      == (after.is_held(button)
        and is_latest(compiled, ended, button, before.takes_repeats(button)))
  }
}

spec fn is_latest(compiled: Table, ended: Burst?, button: Button, was_latest: Bool) -> Bool {
  burst = ended else return was_latest
  if verdict_on(compiled, burst.durations) is :frame(heard, _)
      and heard.protocol == button.protocol {
    return heard == button
  }

  was_latest and not hides_frame(compiled, burst.durations, button.protocol)
}

// A button's timeout starts over when it's heard, whether or not a hold is reported, and only then.
pub spec fn counts_timeout_from_burst(
  compiled: Table,
  ended: Burst?,
  before: Buttons,
  after: Buttons,
) -> Bool {
  every button: Button {
    if ended is some(burst) and is_heard(compiled, burst, before, button) {
      has_timeout_from(compiled, burst, after, button)
    } else {
      counted_down(before, after, button, after.now() - before.now())
    }
  }
}

// The toggle bit that a frame is compared with is that of the last frame read for its button.
pub spec fn keeps_last_toggle(
  compiled: Table,
  ended: Burst?,
  before: Buttons,
  after: Buttons,
) -> Bool {
  every button: Button {
    if after.is_held(button) {
      after.toggle_of(button)
        == if verdict_of(compiled, ended) is :frame(heard, toggle) and heard == button {
          toggle
        } else {
          before.toggle_of(button)
        }
    }
  }
}

// A hold delay runs from the end of the burst that last pressed the button, or pressed it again.
pub spec fn counts_delay_from_press(
  ended: Burst?,
  added: [Event],
  before: Buttons,
  after: Buttons,
) -> Bool {
  every button: Button {
    if after.pressed_at(button) is some(moment) {
      if pushes(added, button) {
        ended is some(burst) and moment == burst.ends_at
      } else {
        before.pressed_at(button) == moment
      }
    }
  }
}
