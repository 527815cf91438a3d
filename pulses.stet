// Decodes infrared remote controls from the lengths of their pulses and gaps.
//
// Describe each protocol, make a Receiver, and feed it what the sensor measures, in microseconds.
// It reports presses, holds and releases from whichever protocol a burst fits.

pub module

part proofs/pulses

import ./buttons { Buttons, accounts_for }
import ./matcher { Matcher }
import ./model { Burst, Report, Signal, level_after }
import ./protocol
import ./rules {
  Span, bursts_explain, counts_delay_from_press, counts_timeout_from_burst, gives_repeats_to_latest,
  keeps_delays, keeps_last_toggle, keeps_time, reports_what_is_heard,
}
import ./states { Table }

pub type Protocol = protocol.Protocol
pub type Coding = protocol.Coding
pub type Address = protocol.Address
pub type Check = protocol.Check
pub type Direction = protocol.Direction
pub type BitOrder = protocol.BitOrder
pub type BitCount = protocol.BitCount
pub type Length = protocol.Length
pub type Percent = protocol.Percent
pub type Level = protocol.Level
pub type Options = protocol.Options
pub type BadProtocol = protocol.BadProtocol
pub type Flaw = protocol.Flaw
pub type Button = matcher.Button
pub type Clash = matcher.Clash
pub type Rejection = matcher.Rejection
pub type Event = buttons.Event

pub type Receiver {
  matcher: Matcher,
  buttons: Buttons,
  burst_gap: Length,
  // The light has been at `level` for `elapsed`, which stops at the largest u32.
  level: Level = :off,
  elapsed: u32 = u32.max_value(),
}
  claim @buttons.protocols == @matcher.table.protocols
  claim @burst_gap == @matcher.table.options.burst_gap

internal spec fn Receiver.compiled(self) -> Table { @matcher.table }

internal spec fn Receiver.signal(self) -> Signal {
  Signal {
    burst_gap: @burst_gap,
    now: @buttons.now(),
    level: @level,
    elapsed: @elapsed,
    burst: @matcher.burst,
  }
}

internal spec fn Receiver.held_buttons(self) -> Buttons { @buttons }

// A receiver and the caller's list of events, at one moment.
internal spec data Snapshot { receiver: Receiver, events: List<Event> }

internal spec fn Receiver.snapshot(self, events: [Event]) -> Snapshot {
  Snapshot { receiver: self, events }
}

internal spec fn Snapshot.report(self) -> Report { @receiver.buttons.report(@events) }

// The receiver's state and its events are exactly what model.stet makes of these durations.
internal spec fn Snapshot.follows(self, before: Snapshot, first: Level, durations: [u32]) -> Bool {
  compiled = before.receiver.compiled()
  signal = before.receiver.signal()
  now = @receiver.signal().now
  identical(@receiver.compiled(), compiled)
    and @receiver.signal() == signal.after(first, durations)
    and @report() == before.report().play(compiled, signal.ended_by(first, durations), now)
}

// Returns a receiver that has heard only silence. Events name a protocol by its position here.
pub fn Receiver.new(protocols: [Protocol], options: Options = Options {}) -> Receiver
    fails BadProtocol {
  claim if succeeds {
    every button: Button { not result.is_held(button) }
  }

  claim if succeeds {
    result.compiled().protocols == protocols
      and result.compiled().options == options
      and result.signal().is_silent()
  }

  Receiver {
    matcher: Matcher.new(protocols, options),
    buttons: Buttons.new(protocols),
    burst_gap: options.burst_gap,
  }
}

// Says that the light was at this level for some more microseconds, and adds what happened in that
// time to `events`. Calls with the same level add up. This is the receiver's only clock, so feed it
// silence too, or the last burst will never end and its button will never be released.
pub fn Receiver.feed(edit self, level: Level, micros: u32, edit events: List<Event>) {
  spec bursts = (old self).signal().ended_by(level, [micros])
  spec ended = bursts.first()
  spec start = (old events).size

  // The numbers are those of the rules in NOTES.md. These are for 6 and 7.
  claim never panics
  claim terminates
  claim @snapshot(events).follows((old self).snapshot(old events), level, [micros])
  claim @signal().now == (old self).signal().now + micros

  // These hold of any stretch of time.
  claim bursts_explain(@compiled(), bursts, events[start..])                      // 2 to 4
  claim accounts_for(old events, events, old @buttons, @buttons)                  // 4 and 5
  claim keeps_time(@compiled(), bursts, events[start..], old @buttons, @buttons)  // 5
  claim keeps_delays(@compiled(), events[start..], old @buttons, @buttons)        // 10

  // At most one burst ends in a call, so these can say exactly what it does.
  claim reports_what_is_heard(@compiled(), ended, events[start..], old @buttons)  // 1, 4, 9 and 10
  claim gives_repeats_to_latest(@compiled(), ended, old @buttons, @buttons)       // 4 and 8
  claim counts_timeout_from_burst(@compiled(), ended, old @buttons, @buttons)     // 5
  claim keeps_last_toggle(@compiled(), ended, old @buttons, @buttons)             // 9
  claim counts_delay_from_press(ended, events[start..], old @buttons, @buttons)   // 10

  proof @signal().takes_one(level, micros)
  if micros == 0 { return }
  if level != @level {
    if @is_silent() { @matcher.start_burst() } else { @matcher.advance([@elapsed]) }
    @level = level
    @elapsed = 0
  }

  if @until_burst_ends() is some(wait) and wait <= micros {
    @buttons.pass(wait, edit events)
    spec early = waited(old @buttons, @buttons, events[start..])
    @end_burst(edit events)
    spec heard = early.then(@buttons, bursts, events[start..])
    @buttons.pass(micros - wait, edit events)
    proof rules.burst_between_waits(@compiled(), early, heard, @buttons, events[start..])
  } else {
    @buttons.pass(micros, edit events)
    proof waited(old @buttons, @buttons, events[start..]).only_waits(@compiled())
  }

  @elapsed = @elapsed.saturating_add(micros)
}

// Feeds pulses and gaps in turn, starting with a duration at the level `first`.
pub fn Receiver.feed_all(edit self, first: Level, durations: [u32], edit events: List<Event>) {
  spec bursts = (old self).signal().ended_by(first, durations)
  spec origin = (old self).snapshot(old events)

  claim never panics
  claim terminates
  claim @snapshot(events).follows(origin, first, durations)

  // These are the rules that hold of any stretch of time, as for `feed`.
  claim bursts_explain(@compiled(), bursts, events[(old events).size..])
  claim accounts_for(old events, events, old @buttons, @buttons)
  claim @signal().now == (old self).signal().now + durations.sum()
  claim keeps_time(@compiled(), bursts, events[(old events).size..], old @buttons, @buttons)
  claim keeps_delays(@compiled(), events[(old events).size..], old @buttons, @buttons)

  var at = 0
  while at < durations.size {
    invariant @snapshot(events).has_fed(origin, first, durations[..at])

    level = if at % 2 == 0 { first } else { first.other() }
    spec before = @snapshot(events)
    @feed(level, durations[at], edit events)
    proof @snapshot(events).calls_add_up(origin, before, first, durations, at, at + 1)
    at += 1
    if @level == level and not @is_silent() {
      spec (between, from) = (@snapshot(events), at)
      at += @feed_inside_burst(durations[at..], edit events)
      proof @snapshot(events).calls_add_up(origin, between, first, durations, from, at)
    }
  }
}

// Feeds durations, starting at the other level, for as long as none could end the burst or join two
// others. Returns how many that was. No burst ends among them, so each lane can run through them
// all in one go, and their time can pass at once.
fn Receiver.feed_inside_burst(edit self, durations: [u32], edit events: List<Event>) -> Size {
  spec origin = (old self).snapshot(old events)

  proved require not @is_silent()
  claim result <= durations.size
  claim @snapshot(events).has_fed(origin, (old @level).other(), durations[..result])
  claim accounts_for(old events, events, old @buttons, @buttons)

  var count = 0, total: u32 = 0
  for at, micros in durations {
    invariant count == at and total == durations[..count].sum()

    if micros == 0 or micros >= @burst_gap { break }
    total = total.checked_add(micros) else break
    count += 1
  }

  if count == 0 { return 0 }
  proof @signal().stays_inside(durations[..count])
  @matcher.advance([@elapsed])
  @matcher.advance(durations[..count - 1])
  @buttons.pass(total, edit events)
  proof waited(old @buttons, @buttons, events[(old events).size..]).only_waits(@compiled())
  if count % 2 == 1 { @level = @level.other() }
  @elapsed = durations[count - 1]
  count
}

// Whether a button has been pressed, and not yet released.
pub fn Receiver.is_held(self, button: Button) -> Bool {
  // The claims of `feed` are about `buttons`, so this makes them about what a caller sees.
  claim result == @buttons.is_held(button)

  @buttons.is_held(button)
}

// Returns how many more microseconds at one level could bring an event, for setting a timer. That
// needn't be the level that was last fed. If it's none, there will be no event until a pulse has
// been fed.
pub fn Receiver.wake_after(self) -> u32? {
  claim result != 0

  // The caller is only woken for a release, or for the end of a burst if the light is off.
  claim if result is some(wait) {
    (any button: Button { @buttons.time_left(button) == wait })
      or @signal().ended_by_one(:off, wait) is [burst] and burst.ends_at == @signal().now + wait
  }

  // A pulse is often fed because it has just ended, so the silence may have begun already.
  burst_end = if @level is :on { @burst_gap } else { @until_burst_ends() }
  release = @buttons.next_release() else return burst_end
  min(release, burst_end else release)
}

fn Receiver.is_silent(self) -> Bool { @level is :off and @elapsed >= @burst_gap }

fn Receiver.until_burst_ends(self) -> u32? {
  if @level is :off and @elapsed < @burst_gap { @burst_gap - @elapsed } else { none }
}

// Judges the burst that has just ended, and reports it. No time passes.
fn Receiver.end_burst(edit self, edit events: List<Event>) {
  spec burst = Burst { durations: old @matcher.burst, ends_at: (old @buttons).now() }
  spec start = (old events).size

  claim @buttons.now() == burst.ends_at
  claim @buttons.report(events) == (old @buttons).report(old events).hear(@compiled(), burst)

  // These are the rules of `feed`, for this one moment.
  claim bursts_explain(@compiled(), [burst], events[start..]) by {
    rules.one_event_is_explained(@compiled(), burst, events[start..])
  }

  claim accounts_for(old events, events, old @buttons, @buttons)
  claim keeps_delays(@compiled(), events[start..], old @buttons, @buttons)
  claim reports_what_is_heard(@compiled(), burst, events[start..], old @buttons)
  claim gives_repeats_to_latest(@compiled(), burst, old @buttons, @buttons)
  claim counts_timeout_from_burst(@compiled(), burst, old @buttons, @buttons)
  claim keeps_last_toggle(@compiled(), burst, old @buttons, @buttons)
  claim counts_delay_from_press(burst, events[start..], old @buttons, @buttons)

  protocols = @matcher.table.protocols
  verdict = @matcher.verdict()
  proof matcher.repeat_hides_no_own_frame(@compiled(), burst.durations)
  @buttons.hear_unread(@matcher, verdict)
  match verdict {
    :noise => {}
    :rejected(rejection) => events.push(:rejected(rejection))
    :frame(button, toggle) => @buttons.hear_frame(protocols, button, toggle, edit events)
    :repeat(protocol) => @buttons.hear_repeat(protocols, protocol, edit events)
    :ambiguous(clash) => events.push(:ambiguous(clash))
  }
}
