// What a call's events have to say about the bursts that ended in it. These rules don't use the
// model of the buttons, so a mistake that it shared with the code would still have to get past
// them.
import ./buttons { Event }
import ./matcher { Button, Clash, Verdict, verdict_on }
import ./model { Burst }
import ./states { Table }

spec fn verdict_count(compiled: Table, bursts: [Burst], verdict: Verdict) -> Int {
  bursts.count(burst => verdict_on(compiled, burst.durations) == verdict)
}

// Only a frame presses its button, and each frame presses or holds it. Any other hold needs a
// repeat signal of its protocol. Each ambiguous burst is reported, and so counts for nothing else.
pub spec fn bursts_explain(compiled: Table, bursts: [Burst], added: [Event]) -> Bool {
  (every button: Button {
    presses = added.count(event => event == :press(button))
    holds = added.count(event => event == :hold(button))
    frames = verdict_count(compiled, bursts, :frame(button))
    repeats = verdict_count(compiled, bursts, :repeat(button.protocol))
    presses <= frames <= presses + holds <= frames + repeats
  })
    and every clash: Clash {
      added.count(event => event == :ambiguous(clash))
        == verdict_count(compiled, bursts, :ambiguous(clash))
    }
}

pub proof fn explanations_add_up(
  compiled: Table,
  head: [Burst],
  tail: [Burst],
  first: [Event],
  second: [Event],
) {
  require bursts_explain(compiled, head, first), bursts_explain(compiled, tail, second)
  claim bursts_explain(compiled, head + tail, first + second)
}

pub proof fn releases_need_no_burst(compiled: Table, added: [Event]) {
  require every event in added { event is :release(_) }
  claim bursts_explain(compiled, [], added)
}
