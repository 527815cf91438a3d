// Decodes infrared remote controls from the lengths of their pulses and gaps.
//
// Describe each protocol, make a Receiver, and feed it what the sensor measures, in microseconds.
// It reports presses, holds and releases from whichever protocol a burst fits.

pub module

part proofs/pulses

import ./buttons { Buttons, accounts_for, counted_down, pushes, renews }
import ./frames { frame, has_any_frame_timing }
import ./matcher { Matcher, verdict_on }
import ./model { Burst, Report, Signal, event_for, hold_delay_of, level_after, timeout_of }
import ./protocol
import ./rules {
  Span, bursts_explain, is_for, is_latest, keeps_delays, keeps_time, restarts_timeouts,
}
import ./states { Table }

pub type Protocol = protocol.Protocol
pub type Coding = protocol.Coding
pub type Address = protocol.Address
pub type Check = protocol.Check
pub type Direction = protocol.Direction
pub type BitOrder = protocol.BitOrder
pub type BitCount = protocol.BitCount
pub type Length = protocol.Length
pub type Percent = protocol.Percent
pub type Level = protocol.Level
pub type Options = protocol.Options
pub type BadProtocol = protocol.BadProtocol
pub type Flaw = protocol.Flaw
pub type Button = matcher.Button
pub type Clash = matcher.Clash
pub type Rejection = matcher.Rejection
pub type Event = buttons.Event

pub type Receiver {
  matcher: Matcher,
  buttons: Buttons,
  burst_gap: Length,
  // The light has been at `level` for `elapsed`, which stops at the largest u32.
  level: Level = :off,
  elapsed: u32 = u32.max_value(),
}
  claim @buttons.protocols == @matcher.table.protocols
  claim @burst_gap == @matcher.table.options.burst_gap

internal spec fn Receiver.compiled(self) -> Table { @matcher.table }

internal spec fn Receiver.signal(self) -> Signal {
  Signal {
    burst_gap: @burst_gap,
    now: @buttons.now(),
    level: @level,
    elapsed: @elapsed,
    burst: @matcher.burst,
  }
}

internal spec fn Receiver.held_buttons(self) -> Buttons { @buttons }

// A receiver and the caller's list of events, at one moment.
internal spec data Snapshot { receiver: Receiver, events: List<Event> }

internal spec fn Receiver.snapshot(self, events: [Event]) -> Snapshot {
  Snapshot { receiver: self, events }
}

internal spec fn Snapshot.report(self) -> Report { @receiver.buttons.report(@events) }

// The receiver's state and its events are exactly what model.stet makes of these durations.
internal spec fn Snapshot.follows(self, before: Snapshot, first: Level, durations: [u32]) -> Bool {
  compiled = before.receiver.compiled()
  signal = before.receiver.signal()
  now = @receiver.signal().now
  identical(@receiver.compiled(), compiled)
    and @receiver.signal() == signal.after(first, durations)
    and @report() == before.report().play(compiled, signal.ended_by(first, durations), now)
}

// Returns a receiver that has heard only silence. Events name a protocol by its position here.
pub fn Receiver.new(protocols: [Protocol], options: Options = Options {}) -> Receiver
    fails BadProtocol {
  claim if succeeds {
    every button: Button { not result.is_held(button) }
  }

  claim if succeeds {
    result.compiled().protocols == protocols
      and result.compiled().options == options
      and result.signal().is_silent()
  }

  Receiver {
    matcher: Matcher.new(protocols, options),
    buttons: Buttons.new(protocols),
    burst_gap: options.burst_gap,
  }
}

// Says that the light was at this level for some more microseconds, and adds what happened in that
// time to `events`. Calls with the same level add up. This is the receiver's only clock, so feed it
// silence too, or the last burst will never end and its button will never be released.
pub fn Receiver.feed(edit self, level: Level, micros: u32, edit events: List<Event>) {
  spec bursts = (old self).signal().ended_by(level, [micros])
  spec verdict = if bursts.first() is some(burst) {
    verdict_on((old self).compiled(), burst.durations)
  } else {
    :noise
  }

  spec start = (old events).size

  claim never panics
  claim terminates
  claim @snapshot(events).follows((old self).snapshot(old events), level, [micros])

  // A burst that is ambiguous or rejected presses nothing, and nor does a repeat signal.
  claim bursts_explain(@compiled(), bursts, events[start..])

  // Only a button that is held gets a hold or a release, and only one that isn't gets a press.
  claim accounts_for(old events, events, old @buttons, @buttons)

  // A button is released when its timeout has passed since it was last heard, and not before.
  claim @signal().now == (old self).signal().now + micros
  claim keeps_time(@compiled(), bursts, events[start..], old @buttons, @buttons)
  claim keeps_delays(@compiled(), events[start..], old @buttons, @buttons)

  // Its frame or repeat signal starts that over, whether or not a hold is reported, and nothing
  // else does.
  claim every button: Button {
    if bursts.first() is some(burst)
        and is_for(verdict, old @buttons, button)
        and (verdict is :frame(_, _) or (old @buttons).is_held_at(button, burst.ends_at)) {
      left = burst.ends_at + timeout_of(@compiled(), button.protocol) - @signal().now
      if left > 0 {
        @buttons.time_left(button) is some(time) and time == left
      } else {
        not @is_held(button)
      }
    } else {
      counted_down(old @buttons, @buttons, button, micros)
    }
  }

  // A frame holds its button if that's still held as the burst ends, and otherwise presses it. A
  // repeat signal holds just its protocol's latest button, and only if that's still held then.
  // If a frame's toggle bit has changed, its button is pressed again, once, in place of the hold.
  // A hold is left out exactly if its burst ends before the button's hold delay has passed.
  claim every button: Button {
    is_in_time = bursts.first() is some(burst) and (old @buttons).is_held_at(button, burst.ends_at)
    is_early = bursts.first() is some(burst)
      and (old @buttons).is_early(
        button,
        burst.ends_at,
        hold_delay_of(@compiled(), button.protocol),
      )
    is_heard = is_for(verdict, old @buttons, button)
    has_toggled = verdict is :frame(heard, toggle)
      and heard == button
      and (old @buttons).toggle_of(button) != toggle
    events[start..].has(:hold(button))
        == (is_heard and is_in_time and not has_toggled and not is_early)
      and events[start..].count(event => event == :pressed_again(button))
        == Int(is_in_time and has_toggled)
      and events[start..].has(:press(button)) == (verdict.is_frame_of(button) and not is_in_time)
  }

  // That delay runs from the end of the burst that last pressed the button, or pressed it again.
  claim every button: Button {
    if @buttons.pressed_at(button) is some(moment) {
      if pushes(events[start..], button) {
        bursts.first() is some(burst) and moment == burst.ends_at
      } else {
        (old @buttons).pressed_at(button) == moment
      }
    }
  }

  // The toggle bit that a frame is compared with is that of the last frame read for its button.
  claim every button: Button {
    if @is_held(button) {
      @buttons.toggle_of(button)
        == if verdict is :frame(heard, toggle) and heard == button {
          toggle
        } else {
          (old @buttons).toggle_of(button)
        }
    }
  }

  claim every button: Button {
    was_latest = (old @buttons).takes_repeats(button)
    is_still_latest = if bursts.first() is some(burst) {
      is_latest(@compiled(), burst.durations, button, was_latest)
    } else {
      was_latest
    }

    @buttons.takes_repeats(button) == (@is_held(button) and is_still_latest)
  }

  // Once a frame has gone by unread, however badly it was timed, the repeat signals that follow
  // aren't for any earlier button.
  claim every button: Button {
    if verdict.fits_nothing()
        and bursts.first() is some(burst)
        and @compiled().protocols.get(button.protocol) is some(sender)
        and any code: u64 { 0 < frame(sender, code).size <= burst.durations.size } {
      not @buttons.takes_repeats(button)
    }
  } by {
    if @compiled().protocols.get(button.protocol) is some(sender) { frames.frames_are_long(sender) }
  }

  // A burst that fits any protocol only takes a held button's repeat signals away from it by being
  // timed as a frame of that button's own protocol.
  claim every button: Button {
    if not verdict.fits_nothing()
        and bursts.first() is some(burst)
        and @compiled().protocols.get(button.protocol) is some(sender)
        and (old @buttons).takes_repeats(button)
        and @is_held(button)
        and not @buttons.takes_repeats(button) {
      has_any_frame_timing(sender, @compiled().options, burst.durations)
    }
  } by {
    if bursts.first() is some(burst) {
      rules.only_own_frame_takes_over(@compiled(), burst.durations, button)
    }
  }

  proof @signal().takes_one(level, micros)
  if micros == 0 { return }
  if level != @level {
    if @is_silent() { @matcher.start_burst() } else { @matcher.advance([@elapsed]) }
    @level = level
    @elapsed = 0
  }

  if @until_burst_ends() is some(wait) and wait <= micros {
    @buttons.pass(wait, edit events)
    spec early = waited(old @buttons, @buttons, events[start..])
    @end_burst(edit events)
    spec heard = Span {
      before: early.after,
      after: @buttons,
      bursts,
      added: events[start + early.added.size..],
    }

    spec so_far = early.join(heard)
    @buttons.pass(micros - wait, edit events)
    proof {
      late = waited(heard.after, @buttons, events[start + so_far.added.size..])
      early.only_waits(@compiled())
      heard.hears_one(@compiled())
      late.only_waits(@compiled())
      early.adds_up(heard, @compiled())
      so_far.adds_up(late, @compiled())
      prove events[start..] == so_far.join(late).added

      // Only releases come before and after the burst's own event. These steps keep the proof
      // quick.
      prove bursts.size == 1 and bursts[0].ends_at == heard.before.now()
      prove verdict == @matcher.verdict()
      rules.releases_hide_nothing(early.added, heard.added, late.added, events[start..])
      prove every button: Button {
        heard.before.is_held(button) == (old @buttons).is_held_at(button, bursts[0].ends_at)
      }
    }
  } else {
    @buttons.pass(micros, edit events)
    proof waited(old @buttons, @buttons, events[start..]).only_waits(@compiled())
  }

  @elapsed = @elapsed.saturating_add(micros)
}

// Feeds pulses and gaps in turn, starting with a duration at the level `first`.
pub fn Receiver.feed_all(edit self, first: Level, durations: [u32], edit events: List<Event>) {
  spec bursts = (old self).signal().ended_by(first, durations)
  spec origin = (old self).snapshot(old events)

  claim never panics
  claim terminates
  claim @snapshot(events).follows(origin, first, durations)

  // It keeps the rules that `feed` does.
  claim bursts_explain(@compiled(), bursts, events[(old events).size..])
  claim accounts_for(old events, events, old @buttons, @buttons)
  claim @signal().now == (old self).signal().now + durations.sum()
  claim keeps_time(@compiled(), bursts, events[(old events).size..], old @buttons, @buttons)
  claim keeps_delays(@compiled(), events[(old events).size..], old @buttons, @buttons)

  var at = 0
  while at < durations.size {
    invariant @snapshot(events).has_fed(origin, first, durations[..at])

    level = if at % 2 == 0 { first } else { first.other() }
    spec before = @snapshot(events)
    @feed(level, durations[at], edit events)
    proof @snapshot(events).calls_add_up(origin, before, first, durations, at, at + 1)
    at += 1
    if @level == level and not @is_silent() {
      spec (between, from) = (@snapshot(events), at)
      at += @feed_inside_burst(durations[at..], edit events)
      proof @snapshot(events).calls_add_up(origin, between, first, durations, from, at)
    }
  }
}

// Feeds durations, starting at the other level, for as long as none could end the burst or join two
// others. Returns how many that was. No burst ends among them, so each lane can run through them
// all in one go, and their time can pass at once.
fn Receiver.feed_inside_burst(edit self, durations: [u32], edit events: List<Event>) -> Size {
  spec origin = (old self).snapshot(old events)

  proved require not @is_silent()
  claim result <= durations.size
  claim @snapshot(events).has_fed(origin, (old @level).other(), durations[..result])
  claim accounts_for(old events, events, old @buttons, @buttons)

  var count = 0, total: u32 = 0
  for at, micros in durations {
    invariant count == at and total == durations[..count].sum()

    if micros == 0 or micros >= @burst_gap { break }
    total = total.checked_add(micros) else break
    count += 1
  }

  if count == 0 { return 0 }
  proof @signal().stays_inside(durations[..count])
  @matcher.advance([@elapsed])
  @matcher.advance(durations[..count - 1])
  @buttons.pass(total, edit events)
  proof waited(old @buttons, @buttons, events[(old events).size..]).only_waits(@compiled())
  if count % 2 == 1 { @level = @level.other() }
  @elapsed = durations[count - 1]
  count
}

// Whether a button has been pressed, and not yet released.
pub fn Receiver.is_held(self, button: Button) -> Bool {
  // The claims of `feed` are about `buttons`, so this makes them about what a caller sees.
  claim result == @buttons.is_held(button)

  @buttons.is_held(button)
}

// Returns how many more microseconds at one level could bring an event, for setting a timer. That
// needn't be the level that was last fed. If it's none, there will be no event until a pulse has
// been fed.
pub fn Receiver.wake_after(self) -> u32? {
  claim result != 0

  // The caller is only woken for a release, or for the end of a burst if the light is off.
  claim if result is some(wait) {
    (any button: Button { @buttons.time_left(button) == wait })
      or @signal().ended_by_one(:off, wait) is [burst] and burst.ends_at == @signal().now + wait
  }

  // A pulse is often fed because it has just ended, so the silence may have begun already.
  burst_end = if @level is :on { @burst_gap } else { @until_burst_ends() }
  release = @buttons.next_release() else return burst_end
  min(release, burst_end else release)
}

fn Receiver.is_silent(self) -> Bool { @level is :off and @elapsed >= @burst_gap }

fn Receiver.until_burst_ends(self) -> u32? {
  if @level is :off and @elapsed < @burst_gap { @burst_gap - @elapsed } else { none }
}

fn Receiver.end_burst(edit self, edit events: List<Event>) {
  spec start = (old events).size
  spec fits = (old @matcher).fit_count()
  spec burst = Burst { durations: old @matcher.burst, ends_at: (old @buttons).now() }

  claim accounts_for(old events, events, old @buttons, @buttons)
  claim @buttons.now() == (old @buttons).now()
  claim @buttons.report(events) == (old @buttons).report(old events).hear(@compiled(), burst)
  claim bursts_explain(@compiled(), [burst], events[start..])
  claim if fits == 0 { events[start..] is [] | [:rejected(_)] }
  claim if (old @matcher).verdict() is :noise { events[start..] == [] }
  claim if fits >= 2 { events[start..] is [:ambiguous(_)] }
  claim if (old @matcher).verdict() is :frame(button, toggle) {
    event = event_for(button, (old @buttons).toggle_of(button), toggle)
    is_early =
      (old @buttons).is_early(button, burst.ends_at, hold_delay_of(@compiled(), button.protocol))
    if event is :hold(_) and is_early { events[start..] == [] } else { events[start..] == [event] }
  }

  claim keeps_delays(@compiled(), events[start..], old @buttons, @buttons)
  claim every button: Button {
    if pushes(events[start..], button) {
      @buttons.pressed_at(button) is some(moment) and moment == burst.ends_at
    } else {
      @buttons.pressed_at(button) == (old @buttons).pressed_at(button)
    }
  }

  claim every button: Button {
    @buttons.toggle_of(button)
      == if (old @matcher).verdict() is :frame(heard, toggle) and heard == button {
        toggle
      } else {
        (old @buttons).toggle_of(button)
      }
  }

  claim restarts_timeouts(@compiled(), burst.durations, events[start..], old @buttons, @buttons)

  // Only a burst that is one protocol's frame, and nothing else, can press a button.
  claim every event in events[start..] {
    if event is :press(button) | :pressed_again(button) {
      fits == 1 and (old @matcher).verdict().is_frame_of(button)
    }
  }

  claim every event in events[start..] {
    if event is :hold(button) | :pressed_again(button) { (old self).is_held(button) }
  }

  claim every button: Button {
    @buttons.takes_repeats(button)
      == is_latest(@compiled(), burst.durations, button, (old @buttons).takes_repeats(button))
  }

  claim every button: Button {
    if (old @matcher).verdict() == :repeat(button.protocol) {
      is_early =
        (old @buttons).is_early(button, burst.ends_at, hold_delay_of(@compiled(), button.protocol))
      events[start..].has(:hold(button)) == ((old @buttons).takes_repeats(button) and not is_early)
    }
  }

  protocols = @matcher.table.protocols
  verdict = @matcher.verdict()
  proof matcher.repeat_hides_no_own_frame(@compiled(), burst.durations)
  @buttons.hear_unread(@matcher, verdict)
  match verdict {
    :noise => {}
    :rejected(rejection) => events.push(:rejected(rejection))
    :frame(button, toggle) => @buttons.hear_frame(protocols, button, toggle, edit events)
    :repeat(protocol) => @buttons.hear_repeat(protocols, protocol, edit events)
    :ambiguous(clash) => events.push(:ambiguous(clash))
  }
}
