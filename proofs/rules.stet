// Shows that the rules hold of a stretch of time, if they hold of its parts.
part of rules

// The bursts that ended in some time, the events that it added, and the buttons at each end of it.
pub spec data Span { before: Buttons, after: Buttons, bursts: List<Burst>, added: List<Event> }

pub spec fn Span.keeps_rules(self, compiled: Table) -> Bool {
  @before.now() <= @after.now()
    and bursts_explain(compiled, @bursts, @added)
    and keeps_time(compiled, @bursts, @added, @before, @after)
}

pub spec fn Span.join(self, next: Span) -> Span {
  Span {
    before: @before,
    after: next.after,
    bursts: @bursts + next.bursts,
    added: @added + next.added,
  }
}

pub proof fn Span.only_waits(self, compiled: Table) {
  require @bursts == [],
    @before.now() <= @after.now(),
    every event in @added { event is :release(_) }
  require every button: Button {
    counted_down(@before, @after, button, @after.now() - @before.now())
  }

  claim @keeps_rules(compiled)
}

pub proof fn Span.hears_one(self, compiled: Table) {
  require @bursts.size == 1, @before.now() == @after.now() == @bursts[0].ends_at
  require bursts_explain(compiled, @bursts, @added)
  require every button: Button {
    if renews(@added, button) {
      @after.time_left(button) is some(time) and time == timeout_of(compiled, button.protocol)
    } else {
      @after.time_left(button) == @before.time_left(button)
    }
  }

  claim @keeps_rules(compiled)
}

pub proof fn Span.adds_up(self, next: Span, compiled: Table) {
  spec whole = @join(next)

  require @keeps_rules(compiled), next.keeps_rules(compiled), identical(@after, next.before)

  claim whole.keeps_rules(compiled)

  prove bursts_explain(compiled, whole.bursts, whole.added)
  prove every button: Button {
    if renews(whole.added, button) {
      any at in 0..whole.bursts.size {
        is_timed_from(compiled, whole.bursts, at, whole.after, button)
      }
    }
  } by {
    @timings_add_up(next, compiled, button)
  }
}

proof fn Span.timings_add_up(self, next: Span, compiled: Table, button: Button) {
  spec whole = @join(next)

  require @keeps_rules(compiled), next.keeps_rules(compiled), identical(@after, next.before)
  require renews(whole.added, button)

  claim any at in 0..whole.bursts.size {
    is_timed_from(compiled, whole.bursts, at, whole.after, button)
  }

  if renews(next.added, button) {
    prove every at in 0..next.bursts.size {
      if is_timed_from(compiled, next.bursts, at, next.after, button) {
        is_timed_from(compiled, whole.bursts, @bursts.size + at, whole.after, button)
      }
    }
  } else {
    prove renews(@added, button) and frame_count(compiled, next.bursts, button) == 0
    prove every at in 0..@bursts.size {
      if is_timed_from(compiled, @bursts, at, @after, button) {
        is_timed_from(compiled, whole.bursts, at, whole.after, button)
      }
    } by {
      prove whole.bursts[at + 1..] == @bursts[at + 1..] + next.bursts
    }
  }
}

pub spec fn is_caused_by(event: Event, verdict: Verdict) -> Bool {
  match event {
    :press(button) | :pressed_again(button) => verdict.is_frame_of(button)
    :hold(button) => verdict.is_frame_of(button) or verdict == :repeat(button.protocol)
    :release(_) => false
    :ambiguous(clash) => verdict == :ambiguous(clash)
    :rejected(rejection) => verdict == :rejected(rejection)
  }
}

pub proof fn each_has_a_burst(compiled: Table, bursts: [Burst], added: [Event]) {
  require bursts_explain(compiled, bursts, added)
  claim every event in added {
    event is :release(_)
      or any burst in bursts { is_caused_by(event, verdict_on(compiled, burst.durations)) }
  } by {
    has_a_burst(compiled, bursts, added, event)
  }
}

proof fn has_a_burst(compiled: Table, bursts: [Burst], added: [Event], event: Event) {
  require bursts_explain(compiled, bursts, added), added.has(event)
  claim event is :release(_)
    or any burst in bursts { is_caused_by(event, verdict_on(compiled, burst.durations)) }
}
