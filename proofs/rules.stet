// Shows that the rules hold of a stretch of time, if they hold of its parts.
part of rules

// The bursts that ended in some time, the events that it added, and the buttons at each end of it.
pub spec data Span { before: Buttons, after: Buttons, bursts: List<Burst>, added: List<Event> }

pub spec fn Span.keeps_rules(self, compiled: Table) -> Bool {
  @before.now() <= @after.now()
    and bursts_explain(compiled, @bursts, @added)
    and keeps_time(compiled, @bursts, @added, @before, @after)
    and keeps_delays(compiled, @added, @before, @after)
}

spec fn Span.keeps_time_of(self, compiled: Table, button: Button) -> Bool {
  is_on_time(compiled, @bursts, @added, @before, @after, button)
}

pub spec fn Span.join(self, next: Span) -> Span {
  Span {
    before: @before,
    after: next.after,
    bursts: @bursts + next.bursts,
    added: @added + next.added,
  }
}

pub proof fn Span.only_waits(self, compiled: Table) {
  require @bursts == [],
    @before.now() <= @after.now(),
    every event in @added { event is :release(_) }
  require every button: Button {
    counted_down(@before, @after, button, @after.now() - @before.now())
  }

  require every button: Button {
    if @after.is_held(button) { @after.pressed_at(button) == @before.pressed_at(button) }
  }

  claim @keeps_rules(compiled)
}

// A burst starts over the timeout of just the button that it's for. That's reported unless it's
// early.
pub spec fn restarts_timeouts(
  compiled: Table,
  burst: [u32],
  added: [Event],
  before: Buttons,
  after: Buttons,
) -> Bool {
  every button: Button {
    if is_for(verdict_on(compiled, burst), before, button) {
      is_early = before.is_early(button, before.now(), hold_delay_of(compiled, button.protocol))
      after.time_left(button) is some(time)
        and time == timeout_of(compiled, button.protocol)
        and (renews(added, button) or is_early)
    } else {
      after.time_left(button) == before.time_left(button) and not renews(added, button)
    }
  }
}

pub proof fn Span.hears_one(self, compiled: Table) {
  require @bursts.size == 1, @before.now() == @after.now() == @bursts[0].ends_at
  require bursts_explain(compiled, @bursts, @added), keeps_delays(compiled, @added, @before, @after)
  require restarts_timeouts(compiled, @bursts[0].durations, @added, @before, @after)

  claim @keeps_rules(compiled)
}

pub proof fn Span.adds_up(self, next: Span, compiled: Table) {
  spec whole = @join(next)

  require @keeps_rules(compiled), next.keeps_rules(compiled), identical(@after, next.before)

  claim whole.keeps_rules(compiled)

  prove bursts_explain(compiled, whole.bursts, whole.added)
  prove keeps_delays(compiled, whole.added, whole.before, whole.after)
  prove every button: Button { whole.keeps_time_of(compiled, button) } by {
    @timings_add_up(next, compiled, button)
  }
}

proof fn Span.timings_add_up(self, next: Span, compiled: Table, button: Button) {
  spec whole = @join(next)

  require @keeps_time_of(compiled, button), next.keeps_time_of(compiled, button)
  require identical(@after, next.before), @before.now() <= @after.now() <= next.after.now()
  require keeps_delays(compiled, @added, @before, @after)

  claim whole.keeps_time_of(compiled, button)

  prove frame_count(compiled, whole.bursts, button)
    == frame_count(compiled, @bursts, button) + frame_count(compiled, next.bursts, button)
  prove renews(whole.added, button) == (renews(@added, button) or renews(next.added, button))
  if was_heard(compiled, next.bursts, next.after, button) {
    prove was_heard(compiled, whole.bursts, whole.after, button)
  } else {
    prove frame_count(compiled, next.bursts, button) == 0
    prove every at in 0..@bursts.size {
      if is_timed_from(compiled, @bursts, at, @after, button) {
        is_timed_from(compiled, whole.bursts, at, whole.after, button)
      }
    } by {
      prove whole.bursts[at + 1..] == @bursts[at + 1..] + next.bursts
    }
  }
}

pub spec fn is_caused_by(event: Event, verdict: Verdict) -> Bool {
  match event {
    :press(button) | :pressed_again(button) => verdict.is_frame_of(button)
    :hold(button) => verdict.is_frame_of(button) or verdict == :repeat(button.protocol)
    :release(_) => false
    :ambiguous(clash) => verdict == :ambiguous(clash)
    :rejected(rejection) => verdict == :rejected(rejection)
  }
}

pub proof fn each_has_a_burst(compiled: Table, bursts: [Burst], added: [Event]) {
  require bursts_explain(compiled, bursts, added)
  claim every event in added {
    event is :release(_)
      or any burst in bursts { is_caused_by(event, verdict_on(compiled, burst.durations)) }
  } by {
    has_a_burst(compiled, bursts, added, event)
  }
}

proof fn has_a_burst(compiled: Table, bursts: [Burst], added: [Event], event: Event) {
  require bursts_explain(compiled, bursts, added), added.has(event)
  claim event is :release(_)
    or any burst in bursts { is_caused_by(event, verdict_on(compiled, burst.durations)) }
}

pub proof fn only_own_frame_takes_over(compiled: Table, burst: [u32], button: Button) {
  claim if not verdict_on(compiled, burst).fits_nothing()
      and compiled.protocols.get(button.protocol) is some(sender)
      and not is_latest(compiled, burst, button, true) {
    frames.has_any_frame_timing(sender, compiled.options, burst)
  }

  matcher.verdict_is_right(compiled, burst)
}

pub proof fn releases_hide_nothing(early: [Event], heard: [Event], late: [Event], all: [Event]) {
  require all == early + heard + late
  require every event in early { event is :release(_) },
    every event in late { event is :release(_) }

  claim every button: Button {
    all.has(:press(button)) == heard.has(:press(button))
      and all.has(:hold(button)) == heard.has(:hold(button))
      and all.has(:pressed_again(button)) == heard.has(:pressed_again(button))
      and all.count(event => event == :pressed_again(button))
        == heard.count(event => event == :pressed_again(button))
  }
}
