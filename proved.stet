// The rules of NOTES.md that take several calls, or that are best said without the model, in their
// order. Rules 5 and 6 are claimed of `feed` and `feed_all` themselves. Each function makes the
// real calls, so that its claims are about them. Nothing runs these.
//
// The words that the claims use, and the three ways to feed the receiver, are at the end.
part proofs/proved

import ./buttons { Buttons, counted_down, pushes, renews }
import ./frames {
  button_code, fits_frame, fits_protocol, fits_repeat, frame, has_any_frame_timing,
  has_frame_timing, is_burst, is_good_code, is_toggled,
}
import ./matcher { is_rejection }
import ./model { Burst, Signal }
import ./pulses { Button, Event, Level, Options, Protocol, Receiver, Rejection, Snapshot }
import ./rules
import ./states { Table }

// Rule 1: a button's frame, with silence on both sides, presses or holds it, and no other. It's a
// press unless it was held already. Here, pressing it again counts as holding it. Only its hold
// delay can keep it from being reported.
pub fn clean_frame_presses_its_button(
  edit receiver: Receiver,
  burst: [u32],
  silence: u32,
  button: Button,
) -> List<Event> {
  spec start = Start.of(old receiver)

  claim if start.sets_apart(silence) and start.is_frame_of(burst, button) {
    start.answers_frame(burst, button, result) and every event in result {
      event is :release(_)
        or event == :press(button)
        or event == :hold(button)
        or event == :pressed_again(button)
    }
  }

  proof start.knows_verdict(burst, button)
  feed_lone_burst(edit receiver, burst, silence)
}

// Rule 1: whatever came before, silence makes it ready for the next burst. So is a new receiver.
pub fn silence_makes_ready(edit receiver: Receiver, burst: [u32], silence: u32) {
  claim if silence >= Start.of(old receiver).options().burst_gap { receiver.signal().is_silent() }

  _ = feed_lone_burst(edit receiver, burst, silence)
}

// Rules 2 to 4: whatever the signal, a press needs a burst that is within tolerance of that
// button's frame. It can't also be a repeat signal, or fit another protocol.
pub fn press_needs_a_frame(edit receiver: Receiver, first: Level, durations: [u32]) -> List<Event> {
  spec start = Start.of(old receiver)

  claim every event in result {
    if event is :press(button) | :pressed_again(button) {
      any burst in start.signal.ended_by(first, durations) {
        start.is_frame_of(burst.durations, button)
          and not fits_repeat(start.sender(button), start.options(), burst.durations)
      }
    }
  }

  events = feed_capture(edit receiver, first, durations)
  proof start.traces_events(start.signal.ended_by(first, durations), events)
  events
}

// Rule 3: a burst that fits two protocols is reported, with two that it fits, and presses and holds
// nothing.
pub fn two_fits_are_ambiguous(
  edit receiver: Receiver,
  burst: [u32],
  silence: u32,
  protocol: Size,
) -> List<Event> {
  spec start = Start.of(old receiver)

  claim if start.sets_apart(silence)
      and start.fits(burst, protocol)
      and not start.fits_no_other(burst, protocol) {
    (any event in result { event is :ambiguous(_) }) and every event in result {
      event is :release(_)
        or event is :ambiguous(clash)
          and clash.first < clash.second
          and start.fits(burst, clash.first)
          and start.fits(burst, clash.second)
    }
  }

  proof matcher.verdict_is_right(start.compiled, burst)
  feed_lone_burst(edit receiver, burst, silence)
}

// Rules 3 and 8: a burst starts no timeout over, unless it fits just that button's protocol. That
// takes in the holds that are left out.
pub fn other_bursts_leave_timeouts(
  edit receiver: Receiver,
  burst: [u32],
  silence: u32,
  button: Button,
) -> List<Event> {
  spec start = Start.of(old receiver)

  claim if start.sets_apart(silence)
      and is_burst(start.options(), :on, burst)
      and not (start.fits(burst, button.protocol) and start.fits_no_other(burst, button.protocol)) {
    is_unheard(button, result, start.buttons, receiver.held_buttons())
  }

  proof start.knows_verdict(burst, button)
  feed_lone_burst(edit receiver, burst, silence)
}

// Rule 4: which bursts take a protocol's repeat signals away from a button that is still held.
pub fn only_lost_frames_stop_repeats(
  edit receiver: Receiver,
  level: Level,
  micros: u32,
  button: Button,
) {
  spec start = Start.of(old receiver)
  spec ended = start.ended_by(level, micros)

  // Once a frame has gone by unread, however badly it was timed, the repeat signals that follow
  // aren't for any earlier button.
  claim if ended is some(burst)
      and start.fits_none(burst.durations)
      and start.protocols().get(button.protocol) is some(sender)
      and any code: u64 { 0 < frame(sender, code).size <= burst.durations.size } {
    not receiver.held_buttons().takes_repeats(button)
  } by {
    frames.frames_are_long(start.sender(button))
  }

  // A burst that fits any protocol only takes them away by being timed as a frame of that button's
  // own protocol.
  claim if ended is some(burst)
      and not start.fits_none(burst.durations)
      and start.protocols().get(button.protocol) is some(sender)
      and start.buttons.takes_repeats(button)
      and receiver.is_held(button)
      and not receiver.held_buttons().takes_repeats(button) {
    has_any_frame_timing(sender, start.options(), burst.durations)
  }

  proof if ended is some(burst) { start.knows_verdict(burst.durations, button) }
  _ = feed_once(edit receiver, level, micros)
}

// Rule 7: a duration may be fed in two pieces.
pub fn cutting_a_duration_changes_nothing(
  edit whole: Listener,
  edit cut: Listener,
  level: Level,
  micros: u32,
  head: u32,
) {
  require head <= micros
  claim if (old whole).is_like(old cut) { whole.is_like(cut) }

  spec (signal, report) = (cut.receiver.signal(), cut.snapshot().report())
  whole.receiver.feed(level, micros, edit whole.events)
  cut.receiver.feed(level, head, edit cut.events)
  spec middle = cut.receiver.signal()
  cut.receiver.feed(level, micros - head, edit cut.events)
  proof {
    signal.pieces_add_up(level, head, micros - head, micros)
    report.plays_add_up(
      cut.receiver.compiled(),
      signal.ended_by(level, [head]),
      middle.now,
      middle.ended_by(level, [micros - head]),
      cut.receiver.signal().now,
    )
  }
}

// Rule 7: a call with no time in it changes nothing, at either level.
pub fn no_time_changes_nothing(edit listener: Listener, level: Level) {
  claim listener.is_like(old listener)

  listener.receiver.feed(level, 0, edit listener.events)
}

// Rule 7: a capture does just what its durations do, one call at a time.
pub fn cutting_a_capture_changes_nothing(
  edit whole: Listener,
  edit cut: Listener,
  first: Level,
  durations: [u32],
) {
  claim if (old whole).is_like(old cut) { whole.is_like(cut) }

  whole.receiver.feed_all(first, durations, edit whole.events)
  for at, micros in durations {
    invariant cut.snapshot().follows((old cut).snapshot(), first, durations[..at])

    spec between = cut.snapshot()
    cut.receiver.feed(if at % 2 == 0 { first } else { first.other() }, micros, edit cut.events)
    proof cut.snapshot()
      .models_add_up((old cut).snapshot(), between, first, durations[..at], [micros])
  }
}

// Rule 8, for any one call. Each claim hands on what the next call's needs, so they carry through a
// signal of any length. So do those for rules 9 and 10.
pub fn bad_frame_holds_nothing(
  edit receiver: Receiver,
  level: Level,
  micros: u32,
  button: Button,
) -> List<Event> {
  spec start = Start.of(old receiver)
  spec ended = start.ended_by(level, micros)

  // A frame with an unlisted address or a failed check does nothing for any of its protocol's
  // buttons, whatever other protocols make of it, and leaves none of them taking repeat signals.
  claim every code: u64 {
    if ended is some(burst)
        and start.protocols().get(button.protocol) is some(sender)
        and has_frame_timing(sender, start.options(), code, burst.durations)
        and not is_good_code(sender, code) {
      is_unheard(button, result, start.buttons, receiver.held_buttons())
        and not receiver.held_buttons().takes_repeats(button)
    }
  } by {
    if ended is some(burst) {
      bad_frame_is_unread(start.compiled, burst.durations, button.protocol, code)
    }
  }

  // That stays so, through any repeat signals, until a good frame of the button's own.
  claim if not start.buttons.takes_repeats(button)
      and not (ended is some(burst) and start.is_frame_of(burst.durations, button)) {
    is_unheard(button, result, start.buttons, receiver.held_buttons())
      and not receiver.held_buttons().takes_repeats(button)
  }

  proof if ended is some(burst) { start.knows_verdict(burst.durations, button) }
  feed_once(edit receiver, level, micros)
}

// Rule 9, for any one call.
pub fn toggling_presses_again_once(
  edit receiver: Receiver,
  level: Level,
  micros: u32,
  button: Button,
) -> List<Event> {
  spec start = Start.of(old receiver)
  spec ended = start.ended_by(level, micros)
  spec again = result.count(event => event == :pressed_again(button))

  // A button's frame presses it again, once, exactly if it's still held and the toggle bit isn't
  // the one that was kept. The new one is then kept.
  claim every code: u64 {
    if ended is some(burst)
        and start.is_frame_of(burst.durations, button)
        and has_frame_timing(start.sender(button), start.options(), code, burst.durations) {
      toggle = is_toggled(start.sender(button), code)
      is_in_time = start.buttons.is_held_at(button, burst.ends_at)
      again == Int(is_in_time and start.buttons.toggle_of(button) != toggle)
        and if receiver.is_held(button) { receiver.held_buttons().toggle_of(button) == toggle }
    }
  }

  // Nothing else presses it again, or changes the bit that is kept.
  claim if not (ended is some(burst) and start.is_frame_of(burst.durations, button)) {
    again == 0
      and if receiver.is_held(button) {
        receiver.held_buttons().toggle_of(button) == start.buttons.toggle_of(button)
      }
  }

  proof if ended is some(burst) { start.knows_verdict(burst.durations, button) }
  feed_once(edit receiver, level, micros)
}

// Rule 10, for any one call.
pub fn holds_wait_for_the_delay(
  edit receiver: Receiver,
  level: Level,
  micros: u32,
  button: Button,
) -> List<Event> {
  spec start = Start.of(old receiver)
  spec ended = start.ended_by(level, micros)
  spec would_hold = ended is some(burst) and start.would_hold(burst, button, result)

  // A burst that would hold the button brings one hold if the delay has passed since its last
  // press, and nothing else brings any.
  claim result.count(event => event == :hold(button)) == Int(
    would_hold
      and ended is some(burst)
      and start.buttons.pressed_at(button) is some(moment)
      and burst.ends_at - moment >= start.sender(button).hold_delay
  )

  // With no delay, it always does.
  claim if would_hold and start.sender(button).hold_delay == 0 { result.has(:hold(button)) }

  // The moment that is kept is the end of the last burst that pressed it, or pressed it again.
  claim if receiver.is_held(button) {
    receiver.held_buttons().pressed_at(button) is some(moment)
      and if pushes(result, button) {
        ended is some(burst) and moment == burst.ends_at
      } else {
        start.buttons.pressed_at(button) == moment
      }
  }

  // However long the delay, a button isn't let go of while its remote is still heard in time.
  claim if would_hold
      and ended is some(burst)
      and receiver.signal().now < burst.ends_at + start.sender(button).timeout {
    receiver.is_held(button) and not result.has(:release(button))
  }

  events = feed_once(edit receiver, level, micros)
  proof {
    start.counts_holds(start.signal.ended_by(level, [micros]), events, button)
    buttons.stays_down(events, button, start.buttons.is_held(button))
    if ended is some(burst) { start.knows_verdict(burst.durations, button) }
  }

  events
}

// Rule 10: a tap that is over within the delay brings no hold, however many frames it sends.
pub fn short_tap_brings_no_hold(
  edit receiver: Receiver,
  first: Level,
  durations: [u32],
  button: Button,
) -> List<Event> {
  claim if not (old receiver).is_held(button)
      and Start.of(old receiver).protocols().get(button.protocol) is some(sender)
      and durations.sum() < sender.hold_delay {
    not result.has(:hold(button))
  }

  feed_capture(edit receiver, first, durations)
}

// Rejections: a burst that fits no protocol, but is timed as a frame, is reported, and presses and
// holds nothing.
pub fn bad_frame_is_rejected(
  edit receiver: Receiver,
  burst: [u32],
  silence: u32,
  rejection: Rejection,
) -> List<Event> {
  spec start = Start.of(old receiver)

  claim if start.sets_apart(silence)
      and is_rejection(start.protocols(), start.options(), burst, rejection) {
    result.has(:rejected(rejection))
      and every event in result { event is :release(_) or event == :rejected(rejection) }
  }

  proof rejection_is_found(start.compiled, burst, rejection)
  feed_lone_burst(edit receiver, burst, silence)
}

// Rejections: whatever the signal, nothing else is reported as rejected.
pub fn rejection_needs_a_bad_frame(
  edit receiver: Receiver,
  first: Level,
  durations: [u32],
) -> List<Event> {
  spec start = Start.of(old receiver)

  claim every event in result {
    if event is :rejected(rejection) {
      any burst in start.signal.ended_by(first, durations) {
        is_rejection(start.protocols(), start.options(), burst.durations, rejection)
      }
    }
  }

  events = feed_capture(edit receiver, first, durations)
  proof start.traces_events(start.signal.ended_by(first, durations), events)
  events
}

// A caller who sleeps for less than `wake_after` says, or for any time if it's none, misses
// nothing. That's so at either level, since a duration is often fed because the light has changed.
pub fn sleeper_misses_nothing(edit receiver: Receiver, level: Level, micros: u32) -> List<Event> {
  claim if micros < ((old receiver).wake_after() else micros + 1) { result == [] }

  feed_once(edit receiver, level, micros)
}

// A receiver as it was before the calls that a claim is about.
spec data Start { compiled: Table, signal: Signal, buttons: Buttons }

spec fn Start.of(receiver: Receiver) -> Start {
  Start {
    compiled: receiver.compiled(),
    signal: receiver.signal(),
    buttons: receiver.held_buttons(),
  }
}

spec fn Start.protocols(self) -> [Protocol] { @compiled.protocols }

spec fn Start.options(self) -> Options { @compiled.options }

spec fn Start.sender(self, button: Button) -> Protocol {
  require button.protocol < @protocols().size

  @protocols()[button.protocol]
}

// The burst that ends in one call of `feed`, if any does. No more than one can.
spec fn Start.ended_by(self, level: Level, micros: u32) -> Burst? {
  @signal.ended_by(level, [micros]).first()
}

// A burst that is sent now, and followed by this silence, has enough of it on both sides.
spec fn Start.sets_apart(self, silence: u32) -> Bool {
  @signal.is_silent() and silence >= @options().burst_gap
}

// The burst fits the protocol at this position.
spec fn Start.fits(self, burst: [u32], at: Int) -> Bool {
  0 <= at < @protocols().size and fits_protocol(@protocols()[at], @options(), burst)
}

spec fn Start.fits_none(self, burst: [u32]) -> Bool {
  every protocol in @protocols() { not fits_protocol(protocol, @options(), burst) }
}

// The burst fits no protocol but the one at this position.
spec fn Start.fits_no_other(self, burst: [u32], only: Int) -> Bool {
  every at, protocol in @protocols() {
    at == only or not fits_protocol(protocol, @options(), burst)
  }
}

// The burst is within tolerance of a good frame of this button's, with either toggle bit, and fits
// no other protocol.
spec fn Start.is_frame_of(self, burst: [u32], button: Button) -> Bool {
  button.protocol < @protocols().size
    and (any code: u64 {
      fits_frame(@sender(button), @options(), code, burst)
        and button_code(@sender(button), code) == button.code
    })
    and @fits_no_other(burst, button.protocol)
}

// The burst is within tolerance of the repeat signal of this button's protocol, and fits no other.
spec fn Start.is_repeat_for(self, burst: [u32], button: Button) -> Bool {
  button.protocol < @protocols().size
    and fits_repeat(@sender(button), @options(), burst)
    and @fits_no_other(burst, button.protocol)
}

// For a frame that is sent now, the events press its button, or renew it if it was held. Or else
// it's still held as the frame ends, and a hold would be early.
spec fn Start.answers_frame(self, burst: [u32], button: Button, events: [Event]) -> Bool {
  ends_at = @buttons.now() + burst.sum() + @options().burst_gap
  events.has(:press(button))
    or @buttons.is_held(button) and renews(events, button)
    or @buttons.is_held_at(button, ends_at) and @buttons.is_early(button, ends_at, @protocols())
}

// The button is still held as this burst ends, which is its frame with the same toggle bit, or a
// repeat signal for it.
spec fn Start.would_hold(self, burst: Burst, button: Button, events: [Event]) -> Bool {
  @buttons.is_held_at(button, burst.ends_at)
    and (@is_frame_of(burst.durations, button) and not events.has(:pressed_again(button))
      or @is_repeat_for(burst.durations, button) and @buttons.takes_repeats(button))
}

// Nothing pressed or held this button, not even by a hold that was left out, so its timeout ran on.
spec fn is_unheard(button: Button, events: [Event], before: Buttons, after: Buttons) -> Bool {
  not renews(events, button) and counted_down(before, after, button, after.now() - before.now())
}

pub data Listener { receiver: Receiver, events: List<Event> }

spec fn Listener.snapshot(self) -> Snapshot { @receiver.snapshot(@events) }

// Two receivers have reported the same events, and agree in all that the model goes by. Each law
// for rule 7 starts from such a pair and ends with one, so they can be applied one after another.
spec fn Listener.is_like(self, other: Listener) -> Bool {
  identical(@receiver.compiled(), other.receiver.compiled())
    and @receiver.signal() == other.receiver.signal()
    and @snapshot().report() == other.snapshot().report()
    and @events == other.events
}

fn feed_once(edit receiver: Receiver, level: Level, micros: u32) -> List<Event> {
  var events = List<Event>()
  receiver.feed(level, micros, edit events)
  events
}

fn feed_capture(edit receiver: Receiver, first: Level, durations: [u32]) -> List<Event> {
  var events = List<Event>()
  receiver.feed_all(first, durations, edit events)
  events
}

// Feeds a burst and then some silence. Its claims go by the burst's verdict, and are only steps
// toward those above.
fn feed_lone_burst(edit receiver: Receiver, burst: [u32], silence: u32) -> List<Event> {
  spec start = Start.of(old receiver)
  spec verdict = matcher.verdict_on(start.compiled, burst)
  spec is_lone = start.sets_apart(silence) and is_burst(start.options(), :on, burst)

  claim if silence >= start.options().burst_gap { receiver.signal().is_silent() }
  claim if is_lone {
    every event in result { event is :release(_) or rules.is_caused_by(event, verdict) }
  }

  claim if is_lone and verdict is :frame(button, _) { start.answers_frame(burst, button, result) }
  claim if is_lone and verdict is :ambiguous(clash) { result.has(:ambiguous(clash)) }
  claim if is_lone and verdict is :rejected(rejection) { result.has(:rejected(rejection)) }
  claim every button: Button {
    if is_lone and not verdict.is_frame_of(button) and verdict != :repeat(button.protocol) {
      is_unheard(button, result, start.buttons, receiver.held_buttons())
    }
  }

  var events = List<Event>()
  receiver.feed_all(:on, burst, edit events)
  spec during = events
  receiver.feed(:off, silence, edit events)
  proof {
    if is_lone {
      start.signal.takes_a_burst(start.options(), burst, silence)
      heard = events[during.size..]
      bursts = start.signal.after(:on, burst).ended_by(:off, [silence])
      rules.each_has_a_burst(start.compiled, [], during)
      rules.each_has_a_burst(start.compiled, bursts, heard)
      if verdict is :frame(button, _) {
        ends_at = bursts[0].ends_at
        prove renews(heard, button)
          or start.buttons.is_held_at(button, ends_at)
            and start.buttons.is_early(button, ends_at, start.protocols())

        // If the button was up, what renewed it can only have been a press.
        buttons.stays_up(events, button)
      }

      if verdict is :ambiguous(clash) { prove heard.has(:ambiguous(clash)) }
      if verdict is :rejected(rejection) { prove heard.has(:rejected(rejection)) }
    }
  }

  events
}
