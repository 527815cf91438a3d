// Shows that the rules hold of a stretch of time, if they hold of its parts.
part of rules

// The bursts that ended in some time, the events that it added, and the buttons at each end of it.
pub spec data Span { before: Buttons, after: Buttons, bursts: List<Burst>, added: List<Event> }

pub spec fn Span.keeps_rules(self, compiled: Table) -> Bool {
  @before.now() <= @after.now()
    and bursts_explain(compiled, @bursts, @added)
    and keeps_time(compiled, @bursts, @added, @before, @after)
    and keeps_delays(compiled, @added, @before, @after)
}

spec fn Span.keeps_time_of(self, compiled: Table, button: Button) -> Bool {
  is_on_time(compiled, @bursts, @added, @before, @after, button)
}

pub spec fn Span.join(self, next: Span) -> Span {
  Span {
    before: @before,
    after: next.after,
    bursts: @bursts + next.bursts,
    added: @added + next.added,
  }
}

// The span that follows this one, if `added` has the events of both.
pub spec fn Span.then(self, after: Buttons, bursts: [Burst], added: [Event]) -> Span {
  require @added.size <= added.size

  Span { before: @after, after, bursts, added: added[@added.size..] }
}

// The rules for a time in which at most one burst ends.
pub spec fn Span.keeps_exact_rules(self, compiled: Table) -> Bool {
  ended = @bursts.first()
  reports_what_is_heard(compiled, ended, @added, @before)
    and gives_repeats_to_latest(compiled, ended, @before, @after)
    and counts_timeout_from_burst(compiled, ended, @before, @after)
    and keeps_last_toggle(compiled, ended, @before, @after)
    and counts_delay_from_press(ended, @added, @before, @after)
}

// Time passes, and all that it does is release buttons.
pub spec fn Span.is_wait(self) -> Bool {
  @bursts == []
    and @before.now() <= @after.now()
    and (every event in @added { event is :release(_) })
    and every button: Button {
      counted_down(@before, @after, button, @after.now() - @before.now())
        and @after.takes_repeats(button)
          == (@before.takes_repeats(button) and @after.is_held(button))
        and if @after.is_held(button) {
          @after.pressed_at(button) == @before.pressed_at(button)
            and @after.toggle_of(button) == @before.toggle_of(button)
        }
    }
}

// No time passes, and the rules hold of the moment at which one burst ends.
pub spec fn Span.is_burst_end(self, compiled: Table) -> Bool {
  @bursts.size == 1
    and @before.now() == @after.now() == @bursts[0].ends_at
    and bursts_explain(compiled, @bursts, @added)
    and keeps_delays(compiled, @added, @before, @after)
    and @keeps_exact_rules(compiled)
}

pub proof fn Span.only_waits(self, compiled: Table) {
  require @is_wait()
  claim @keeps_rules(compiled) and @keeps_exact_rules(compiled)
}

proof fn Span.hears_one(self, compiled: Table) {
  require @is_burst_end(compiled)
  claim @keeps_rules(compiled)
}

// A wait and a burst's end are followed by another wait, and `added` has the events of all three.
pub proof fn burst_between_waits(
  compiled: Table,
  early: Span,
  heard: Span,
  after: Buttons,
  added: [Event],
) {
  spec so_far = early.join(heard)
  spec late = so_far.then(after, [], added)
  spec whole = Span { before: early.before, after, bursts: heard.bursts, added }

  require early.is_wait(), identical(early.after, heard.before), heard.is_burst_end(compiled)
  require so_far.added.is_prefix_of(added), late.is_wait()

  claim whole.keeps_rules(compiled) and whole.keeps_exact_rules(compiled)

  early.only_waits(compiled)
  heard.hears_one(compiled)
  late.only_waits(compiled)
  early.adds_up(heard, compiled)
  so_far.adds_up(late, compiled)
  prove added == so_far.join(late).added

  // Only releases come before and after the burst's own event. These steps keep the proof quick.
  releases_hide_nothing(early.added, heard.added, late.added, added)
  prove every button: Button {
    heard.before.is_held(button) == early.before.is_held_at(button, heard.bursts[0].ends_at)
  }
}

pub proof fn Span.adds_up(self, next: Span, compiled: Table) {
  spec whole = @join(next)

  require @keeps_rules(compiled), next.keeps_rules(compiled), identical(@after, next.before)

  claim whole.keeps_rules(compiled)

  prove bursts_explain(compiled, whole.bursts, whole.added)
  prove keeps_delays(compiled, whole.added, whole.before, whole.after)
  prove every button: Button { whole.keeps_time_of(compiled, button) } by {
    @timings_add_up(next, compiled, button)
  }
}

proof fn Span.timings_add_up(self, next: Span, compiled: Table, button: Button) {
  spec whole = @join(next)

  require @keeps_time_of(compiled, button), next.keeps_time_of(compiled, button)
  require identical(@after, next.before), @before.now() <= @after.now() <= next.after.now()
  require keeps_delays(compiled, @added, @before, @after)

  claim whole.keeps_time_of(compiled, button)

  prove frame_count(compiled, whole.bursts, button)
    == frame_count(compiled, @bursts, button) + frame_count(compiled, next.bursts, button)
  prove renews(whole.added, button) == (renews(@added, button) or renews(next.added, button))
  if was_heard(compiled, next.bursts, next.after, button) {
    prove was_heard(compiled, whole.bursts, whole.after, button)
  } else {
    prove frame_count(compiled, next.bursts, button) == 0
    prove every at in 0..@bursts.size {
      if is_timed_from(compiled, @bursts, at, @after, button) {
        is_timed_from(compiled, whole.bursts, at, whole.after, button)
      }
    } by {
      prove whole.bursts[at + 1..] == @bursts[at + 1..] + next.bursts
    }
  }
}

pub spec fn is_caused_by(event: Event, verdict: Verdict) -> Bool {
  match event {
    :press(button) | :pressed_again(button) => verdict.is_frame_of(button)
    :hold(button) => verdict.is_frame_of(button) or verdict == :repeat(button.protocol)
    :release(_) => false
    :ambiguous(clash) => verdict == :ambiguous(clash)
    :rejected(rejection) => verdict == :rejected(rejection)
  }
}

// A burst may bring one event. It has to, unless it's noise or could bring a hold that is left out.
pub proof fn one_event_is_explained(compiled: Table, burst: Burst, added: [Event]) {
  spec verdict = verdict_on(compiled, burst.durations)

  require added.size <= 1, every event in added { is_caused_by(event, verdict) }
  require added.size == 1
    or verdict is :noise | :repeat(_)
    or verdict is :frame(button, _) and hold_delay_of(compiled, button.protocol) > 0

  claim bursts_explain(compiled, [burst], added)
}

pub proof fn each_has_a_burst(compiled: Table, bursts: [Burst], added: [Event]) {
  require bursts_explain(compiled, bursts, added)
  claim every event in added {
    event is :release(_)
      or any burst in bursts { is_caused_by(event, verdict_on(compiled, burst.durations)) }
  } by {
    has_a_burst(compiled, bursts, added, event)
  }
}

proof fn has_a_burst(compiled: Table, bursts: [Burst], added: [Event], event: Event) {
  require bursts_explain(compiled, bursts, added), added.has(event)
  claim event is :release(_)
    or any burst in bursts { is_caused_by(event, verdict_on(compiled, burst.durations)) }
}

proof fn releases_hide_nothing(early: [Event], heard: [Event], late: [Event], all: [Event]) {
  require all == early + heard + late
  require every event in early { event is :release(_) },
    every event in late { event is :release(_) }

  claim every button: Button {
    all.has(:press(button)) == heard.has(:press(button))
      and all.has(:hold(button)) == heard.has(:hold(button))
      and all.has(:pressed_again(button)) == heard.has(:pressed_again(button))
      and all.count(event => event == :pressed_again(button))
        == heard.count(event => event == :pressed_again(button))
  }
}
