// Says what a receiver reports, for claims to use. None of it runs, so it can keep a clock.
// The signal is cut into bursts, and then each burst's verdict is heard at the moment that it ends.
part proofs/model

import ./buttons { Event }
import ./matcher { Button, hides_frame, verdict_on }
import ./frames { is_burst }
import ./protocol { Level, Options }
import ./states { Table }

// A burst's pulses and gaps, and the moment at which the silence after it became long enough.
pub spec data Burst { durations: List<u32>, ends_at: Int }

// The light has been at `level` for `elapsed`, after the durations in `burst`.
pub spec data Signal { burst_gap: u32, now: Int, level: Level, elapsed: u32, burst: List<u32> }

pub spec fn Signal.is_silent(self) -> Bool { @level is :off and @elapsed >= @burst_gap }

spec fn Signal.switched(self, level: Level) -> Signal {
  if level == @level { return self }
  Signal { ..self, level, elapsed: 0, burst: if @is_silent() { [] } else { @burst + [@elapsed] } }
}

pub spec fn Signal.after_one(self, level: Level, micros: u32) -> Signal {
  if micros == 0 { return self }
  signal = @switched(level)
  Signal { ..signal, now: @now + micros, elapsed: signal.elapsed.saturating_add(micros) }
}

// The burst that ends during this time at one level, if any does.
pub spec fn Signal.ended_by_one(self, level: Level, micros: u32) -> [Burst] {
  signal = @switched(level)
  wait = @burst_gap - signal.elapsed
  if level is :off and 0 < wait <= micros {
    [Burst { durations: signal.burst, ends_at: @now + wait }]
  } else {
    []
  }
}

// The signal after pulses and gaps in turn, of which the first is at the level `first`.
pub spec fn Signal.after(self, first: Level, durations: [u32]) -> Signal {
  decreases durations.size
  claim result.now == @now + durations.sum() and result.burst_gap == @burst_gap

  micros = durations.first() else return self
  @after_one(first, micros).after(first.other(), durations[1..])
}

// The bursts that end during those.
pub spec fn Signal.ended_by(self, first: Level, durations: [u32]) -> [Burst] {
  decreases durations.size
  claim every burst in result { @now < burst.ends_at <= @now + durations.sum() }

  micros = durations.first() else return []
  @ended_by_one(first, micros) + @after_one(first, micros).ended_by(first.other(), durations[1..])
}

// A button that is held, the moment at which it's due to be released, its last toggle bit, and the
// moment at which it was last pressed, or pressed again.
pub spec data Down { button: Button, due: Int, takes_repeats: Bool, toggle: Bool, pressed_at: Int }

// The buttons that are held, in the order in which they're due, and all the events so far.
pub spec data Report { down: List<Down>, events: List<Event> }

// Releases each button that is due by this moment.
pub spec fn Report.until(self, now: Int) -> Report {
  decreases @down.size

  first = @down.first() else return self
  if first.due > now { return self }
  Report { down: @down[1..], events: @events + [:release(first.button)] }.until(now)
}

// What a frame brings, given its button's last toggle bit, which is none if it isn't held.
pub spec fn event_for(button: Button, last_toggle: Bool?, toggle: Bool) -> Event {
  last = last_toggle else return :press(button)
  if last == toggle { :hold(button) } else { :pressed_again(button) }
}

// Presses or holds a button, which then gets its protocol's repeat signals. A hold that comes
// before the delay has passed isn't reported.
pub spec fn Report.hear_frame(
  self,
  button: Button,
  toggle: Bool,
  now: Int,
  timeout: Int,
  hold_delay: Int,
) -> Report {
  found = @down.find_where(each => each.button == button)
  last_toggle: Bool? = if found is some(at) { @down[at].toggle } else { none }
  others = (if found is some(at) { @down.without(at) } else { @down }).map(each => Down {
    ..each,
    takes_repeats: each.takes_repeats and each.button.protocol != button.protocol,
  })

  event = event_for(button, last_toggle, toggle)
  pressed_at = if found is some(at) and event is :hold(_) { @down[at].pressed_at } else { now }
  due = now + timeout
  place = others.find_where(each => each.due > due) else others.size
  Report {
    down: others[..place]
      + [Down { button, due, takes_repeats: true, toggle, pressed_at }]
      + others[place..],
    events: if event is :hold(_) and now < pressed_at + hold_delay {
      @events
    } else {
      @events + [event]
    },
  }
}

pub spec fn Report.hear_repeat(
  self,
  protocol: Size,
  now: Int,
  timeout: Int,
  hold_delay: Int,
) -> Report {
  at = @down.find_where(each => each.takes_repeats and each.button.protocol == protocol)
    else return self
  @hear_frame(@down[at].button, @down[at].toggle, now, timeout, hold_delay)
}

pub spec fn Report.hear_unread(self, compiled: Table, burst: [u32]) -> Report {
  down = @down.map(each => Down {
    ..each,
    takes_repeats: each.takes_repeats and not hides_frame(compiled, burst, each.button.protocol),
  })

  Report { ..self, down }
}

pub spec fn timeout_of(compiled: Table, protocol: Size) -> Int {
  compiled.protocols.get(protocol)?.timeout else 0
}

pub spec fn hold_delay_of(compiled: Table, protocol: Size) -> Int {
  compiled.protocols.get(protocol)?.hold_delay else 0
}

pub spec fn Report.hear(self, compiled: Table, burst: Burst) -> Report {
  report = @hear_unread(compiled, burst.durations)
  match verdict_on(compiled, burst.durations) {
    :noise => report
    :rejected(rejection) => Report { ..report, events: @events + [:rejected(rejection)] }
    :frame(button, toggle) => report.hear_frame(
      button,
      toggle,
      burst.ends_at,
      timeout_of(compiled, button.protocol),
      hold_delay_of(compiled, button.protocol),
    )
    :repeat(protocol) => report.hear_repeat(
      protocol,
      burst.ends_at,
      timeout_of(compiled, protocol),
      hold_delay_of(compiled, protocol),
    )
    :ambiguous(clash) => Report { ..report, events: @events + [:ambiguous(clash)] }
  }
}

// Hears some bursts, and waits until `now`. A release that is due as a burst ends comes first.
pub spec fn Report.play(self, compiled: Table, bursts: [Burst], now: Int) -> Report {
  decreases bursts.size

  burst = bursts.first() else return @until(now)
  @until(burst.ends_at).hear(compiled, burst).play(compiled, bursts[1..], now)
}
