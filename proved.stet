// The rules of NOTES.md that take several calls, or that are best said without the model. Each
// function makes the real calls, so that its claims are about them. Nothing runs these.
part proofs/proved

import ./buttons { Buttons, counted_down, pushes, renews }
import ./rules
import ./frames {
  button_code, fits_frame, fits_protocol, fits_repeat, has_frame_timing, is_burst, is_good_code,
  is_toggled,
}
import ./matcher { Verdict, is_rejection }
import ./pulses { Button, Event, Level, Options, Protocol, Receiver, Rejection, Snapshot }
import ./states { Table }

spec fn fits_none(protocols: [Protocol], options: Options, burst: [u32]) -> Bool {
  every protocol in protocols { not fits_protocol(protocol, options, burst) }
}

// The burst fits no protocol but the one at this position.
spec fn fits_no_other(protocols: [Protocol], options: Options, burst: [u32], only: Int) -> Bool {
  every at, protocol in protocols { at == only or not fits_protocol(protocol, options, burst) }
}

// The burst is within tolerance of a good frame of this button's, with either toggle bit, and fits
// no other protocol.
spec fn is_frame_of(protocols: [Protocol], options: Options, burst: [u32], button: Button) -> Bool {
  button.protocol < protocols.size
    and (any code: u64 {
      fits_frame(protocols[button.protocol], options, code, burst)
        and button_code(protocols[button.protocol], code) == button.code
    })
    and fits_no_other(protocols, options, burst, button.protocol)
}

// The burst is within tolerance of the repeat signal of this button's protocol, and fits no other.
spec fn is_repeat_for(
  protocols: [Protocol],
  options: Options,
  burst: [u32],
  button: Button,
) -> Bool {
  button.protocol < protocols.size
    and fits_repeat(protocols[button.protocol], options, burst)
    and fits_no_other(protocols, options, burst, button.protocol)
}

// Nothing pressed or held this button, not even by a hold that was left out, so its timeout ran on.
spec fn is_unheard(button: Button, events: [Event], before: Buttons, after: Buttons) -> Bool {
  not renews(events, button) and counted_down(before, after, button, after.now() - before.now())
}

// Rules 1 and 3: what is reported for a burst that has silence before and after it.
pub fn send(edit receiver: Receiver, burst: [u32], silence: u32) -> List<Event> {
  spec compiled = (old receiver).compiled()
  spec protocols = compiled.protocols
  spec options = compiled.options
  spec is_apart = (old receiver).signal().is_silent() and silence >= options.burst_gap
  spec before = (old receiver).held_buttons()
  spec ends_at = before.now() + burst.sum() + options.burst_gap

  // Whatever came before, it's ready for the next burst. So is a new receiver.
  claim if silence >= options.burst_gap { receiver.signal().is_silent() }

  // A button's frame presses or holds it, and no other. It's a press unless it was held already.
  // Here, pressing it again counts as holding it. Only its hold delay can keep it from being
  // reported.
  claim every button: Button {
    if is_apart and is_frame_of(protocols, options, burst, button) {
      is_early = before.is_early(button, ends_at, protocols)
      (result.has(:press(button))
          or (old receiver).is_held(button) and renews(result, button)
          or is_early and before.is_held_at(button, ends_at))
        and every event in result {
          event is :release(_)
            or event == :press(button)
            or event == :hold(button)
            or event == :pressed_again(button)
        }
    }
  }

  // A burst that fits two protocols is reported, with two that it fits, and presses and holds
  // nothing.
  claim every second, protocol in protocols {
    if is_apart
        and fits_protocol(protocol, options, burst)
        and not fits_no_other(protocols, options, burst, second) {
      (any event in result { event is :ambiguous(_) }) and every event in result {
        event is :release(_)
          or event is :ambiguous(clash)
            and clash.first < clash.second < protocols.size
            and fits_protocol(protocols[clash.first], options, burst)
            and fits_protocol(protocols[clash.second], options, burst)
      }
    }
  }

  // A burst that fits none, but is timed as a frame, is reported, and presses and holds nothing.
  claim every rejection: Rejection {
    if is_apart and is_rejection(protocols, options, burst, rejection) {
      result.has(:rejected(rejection))
        and every event in result { event is :release(_) or event == :rejected(rejection) }
    }
  }

  // A burst starts no timeout over, unless it fits just that button's protocol. That takes in the
  // holds that are left out.
  claim every button: Button {
    if is_apart
        and is_burst(options, :on, burst)
        and not (protocols.get(button.protocol) is some(sender)
          and fits_protocol(sender, options, burst)
          and fits_no_other(protocols, options, burst, button.protocol)) {
      is_unheard(button, result, before, receiver.held_buttons())
    }
  }

  spec signal = receiver.signal()
  spec verdict = matcher.verdict_on(compiled, burst)
  var events = List<Event>()
  receiver.feed_all(:on, burst, edit events)
  spec during = events
  receiver.feed(:off, silence, edit events)
  proof {
    signal.after(:on, burst).takes_one(:off, silence)
    matcher.verdict_is_right(compiled, burst)
    prove every button: Button {
      if is_frame_of(protocols, options, burst, button) { verdict.is_frame_of(button) }
    } by {
      frame_is_found(protocols, options, burst, verdict, button)
    }

    prove every rejection: Rejection {
      if is_rejection(protocols, options, burst, rejection) { verdict == :rejected(rejection) }
    } by {
      rejection_is_found(protocols, options, burst, verdict, rejection)
    }

    if is_apart and is_burst(options, :on, burst) {
      signal.takes_a_burst(options, burst, silence)
      heard = events[during.size..]
      bursts = signal.after(:on, burst).ended_by(:off, [silence])
      prove events == during + heard and during[0..] == during
      rules.each_has_a_burst(compiled, [], during)
      rules.each_has_a_burst(compiled, bursts, heard)
      prove every event in during { event is :release(_) }
      if verdict is :frame(button, _) {
        is_early = before.is_early(button, ends_at, protocols)
        prove renews(heard, button) or is_early and before.is_held_at(button, ends_at)
        prove buttons.is_down_after(events[0..], button, (old receiver).is_held(button)) is not none
        prove events[0..] == events
        buttons.stays_up(events, button)
        prove events.has(:press(button))
          or (old receiver).is_held(button) and renews(events, button)
          or is_early and before.is_held_at(button, ends_at)
      }

      if verdict is :ambiguous(clash) { prove heard.has(:ambiguous(clash)) }
      if verdict is :rejected(rejection) { prove heard.has(:rejected(rejection)) }
    }
  }

  events
}

// Rules 2 to 4: whatever the signal, a press needs a burst that is within tolerance of that
// button's frame. It can't also be a repeat signal, or fit another protocol.
pub fn capture(edit receiver: Receiver, first: Level, durations: [u32]) -> List<Event> {
  spec compiled = (old receiver).compiled()
  spec protocols = compiled.protocols
  spec options = compiled.options
  spec bursts = (old receiver).signal().ended_by(first, durations)

  claim every event in result {
    if event is :press(button) | :pressed_again(button) {
      any burst in bursts {
        is_frame_of(protocols, options, burst.durations, button)
          and not fits_repeat(protocols[button.protocol], options, burst.durations)
      }
    }
  }

  // Rule 10: a tap that is over within the delay brings no hold, however many frames it sends.
  claim every button: Button {
    if not (old receiver).is_held(button)
        and protocols.get(button.protocol) is some(sender)
        and durations.sum() < sender.hold_delay {
      not result.has(:hold(button))
    }
  }

  // Nothing else is ever reported as rejected.
  claim every event in result {
    if event is :rejected(rejection) {
      any burst in bursts { is_rejection(protocols, options, burst.durations, rejection) }
    }
  }

  var events = List<Event>()
  receiver.feed_all(first, durations, edit events)
  proof {
    rules.each_has_a_burst(compiled, bursts, events)
    prove every burst in bursts {
      matcher.is_verdict(
        protocols,
        options,
        burst.durations,
        matcher.verdict_on(compiled, burst.durations),
      )
    } by {
      matcher.verdict_is_right(compiled, burst.durations)
    }
  }

  events
}

// Rules 8 and 9: what any one call does to a button. At most one burst ends in it. Each claim hands
// on what the next call's needs, so they carry through a signal of any length.
pub fn watch(edit receiver: Receiver, level: Level, micros: u32, button: Button) -> List<Event> {
  spec compiled = (old receiver).compiled()
  spec protocols = compiled.protocols
  spec options = compiled.options
  spec ended = (old receiver).signal().ended_by(level, [micros]).first()
  spec before = (old receiver).held_buttons()
  spec again = result.count(event => event == :pressed_again(button))

  // A frame with an unlisted address or a failed check does nothing for any of its protocol's
  // buttons, whatever other protocols make of it, and leaves none of them taking repeat signals.
  claim every code: u64 {
    if ended is some(burst)
        and protocols.get(button.protocol) is some(sender)
        and has_frame_timing(sender, options, code, burst.durations)
        and not is_good_code(sender, code) {
      is_unheard(button, result, before, receiver.held_buttons())
        and not receiver.held_buttons().takes_repeats(button)
    }
  } by {
    if ended is some(burst) {
      bad_frame_is_unread(compiled, burst.durations, button.protocol, code)
    }
  }

  // That stays so, through any repeat signals, until a good frame of the button's own.
  claim if not before.takes_repeats(button)
      and not (ended is some(burst) and is_frame_of(protocols, options, burst.durations, button)) {
    is_unheard(button, result, before, receiver.held_buttons())
      and not receiver.held_buttons().takes_repeats(button)
  }

  // A button's frame presses it again, once, exactly if it's still held and the toggle bit isn't
  // the one that was kept. The new one is then kept.
  claim every code: u64 {
    if ended is some(burst)
        and is_frame_of(protocols, options, burst.durations, button)
        and has_frame_timing(protocols[button.protocol], options, code, burst.durations) {
      toggle = is_toggled(protocols[button.protocol], code)
      is_in_time = before.time_left(button) is some(left)
        and (old receiver).signal().now + left > burst.ends_at
      again == Int(is_in_time and before.toggle_of(button) != toggle)
        and if receiver.is_held(button) { receiver.held_buttons().toggle_of(button) == toggle }
    }
  }

  // Nothing else presses it again, or changes the bit that is kept.
  claim if not (ended is some(burst) and is_frame_of(protocols, options, burst.durations, button)) {
    again == 0
      and if receiver.is_held(button) {
        receiver.held_buttons().toggle_of(button) == before.toggle_of(button)
      }
  }

  var events = List<Event>()
  receiver.feed(level, micros, edit events)
  proof {
    if ended is some(burst) {
      verdict = matcher.verdict_on(compiled, burst.durations)
      matcher.verdict_is_right(compiled, burst.durations)
      if is_frame_of(protocols, options, burst.durations, button) {
        frame_is_found(protocols, options, burst.durations, verdict, button)
      }

      prove verdict.is_frame_of(button) == is_frame_of(protocols, options, burst.durations, button)
    }
  }

  events
}

// Rule 10: when any one call reports a hold. As above, the claims carry from call to call.
pub fn push(edit receiver: Receiver, level: Level, micros: u32, button: Button) -> List<Event> {
  spec compiled = (old receiver).compiled()
  spec protocols = compiled.protocols
  spec options = compiled.options
  spec ended = (old receiver).signal().ended_by(level, [micros]).first()
  spec before = (old receiver).held_buttons()

  // The button is still held as its frame ends, with the same toggle bit, or a repeat signal for
  // it.
  spec would_hold = ended is some(burst)
    and before.is_held_at(button, burst.ends_at)
    and (is_frame_of(protocols, options, burst.durations, button)
        and not result.has(:pressed_again(button))
      or is_repeat_for(protocols, options, burst.durations, button)
        and before.takes_repeats(button))

  // That brings one hold if the delay has passed since its last press, and nothing else brings any.
  claim result.count(event => event == :hold(button)) == Int(
    would_hold
      and ended is some(burst)
      and before.pressed_at(button) is some(moment)
      and burst.ends_at - moment >= protocols[button.protocol].hold_delay
  )

  // With no delay, it always does.
  claim if would_hold and protocols[button.protocol].hold_delay == 0 { result.has(:hold(button)) }

  // The moment that is kept is the end of the last burst that pressed it, or pressed it again.
  claim if receiver.is_held(button) {
    receiver.held_buttons().pressed_at(button) is some(moment)
      and if pushes(result, button) {
        ended is some(burst) and moment == burst.ends_at
      } else {
        before.pressed_at(button) == moment
      }
  }

  // However long the delay, a button isn't let go of while its remote is still heard in time.
  claim if would_hold
      and ended is some(burst)
      and receiver.signal().now < burst.ends_at + protocols[button.protocol].timeout {
    receiver.is_held(button) and not result.has(:release(button))
  }

  var events = List<Event>()
  receiver.feed(level, micros, edit events)
  proof {
    if ended is some(burst) {
      verdict = matcher.verdict_on(compiled, burst.durations)
      matcher.verdict_is_right(compiled, burst.durations)
      if is_frame_of(protocols, options, burst.durations, button) {
        frame_is_found(protocols, options, burst.durations, verdict, button)
      }

      if is_repeat_for(protocols, options, burst.durations, button) {
        repeat_is_found(compiled, burst.durations, button)
      }

      prove verdict.is_frame_of(button) == is_frame_of(protocols, options, burst.durations, button)
      buttons.stays_down(events[0..], button, before.is_held(button))
      prove events[0..] == events
      prove if verdict.is_frame_of(button) or verdict == :repeat(button.protocol) {
        if before.is_held_at(button, burst.ends_at) { not events.has(:press(button)) }
      }

      prove (verdict == :repeat(button.protocol))
        == is_repeat_for(protocols, options, burst.durations, button)
    }

    prove events.count(event => event == :hold(button)) <= 1
  }

  events
}

// Rule 4: which bursts take a protocol's repeat signals away from a button that is still held.
pub fn only_lost_frames_stop_repeats(
  edit receiver: Receiver,
  level: Level,
  micros: u32,
  button: Button,
) {
  spec compiled = (old receiver).compiled()
  spec protocols = compiled.protocols
  spec options = compiled.options
  spec ended = (old receiver).signal().ended_by(level, [micros]).first()
  spec before = (old receiver).held_buttons()

  // Once a frame has gone by unread, however badly it was timed, the repeat signals that follow
  // aren't for any earlier button.
  claim if ended is some(burst)
      and fits_none(protocols, options, burst.durations)
      and protocols.get(button.protocol) is some(sender)
      and any code: u64 { 0 < frames.frame(sender, code).size <= burst.durations.size } {
    not receiver.held_buttons().takes_repeats(button)
  }

  // A burst that fits any protocol only takes them away by being timed as a frame of that button's
  // own protocol.
  claim if ended is some(burst)
      and not fits_none(protocols, options, burst.durations)
      and protocols.get(button.protocol) is some(sender)
      and before.takes_repeats(button)
      and receiver.is_held(button)
      and not receiver.held_buttons().takes_repeats(button) {
    frames.has_any_frame_timing(sender, options, burst.durations)
  }

  var events = List<Event>()
  receiver.feed(level, micros, edit events)
  proof {
    if protocols.get(button.protocol) is some(sender) { frames.frames_are_long(sender) }
    if ended is some(burst) { misfit_is_found(compiled, burst.durations) }
  }
}

pub data Listener { receiver: Receiver, events: List<Event> }

spec fn Listener.snapshot(self) -> Snapshot { @receiver.snapshot(@events) }

// Two receivers have reported the same events, and agree in all that the model goes by. Each law
// for rule 7 starts from such a pair and ends with one, so they can be applied one after another.
spec fn Listener.is_like(self, other: Listener) -> Bool {
  identical(@receiver.compiled(), other.receiver.compiled())
    and @receiver.signal() == other.receiver.signal()
    and @snapshot().report() == other.snapshot().report()
    and @events == other.events
}

// Rule 7: a duration may be fed in two pieces.
pub fn cut_a_duration(
  edit whole: Listener,
  edit cut: Listener,
  level: Level,
  micros: u32,
  head: u32,
) {
  require head <= micros
  claim if (old whole).is_like(old cut) { whole.is_like(cut) }

  spec (signal, report) = (cut.receiver.signal(), cut.snapshot().report())
  whole.receiver.feed(level, micros, edit whole.events)
  cut.receiver.feed(level, head, edit cut.events)
  spec middle = cut.receiver.signal()
  cut.receiver.feed(level, micros - head, edit cut.events)
  proof {
    signal.pieces_add_up(level, head, micros - head, micros)
    report.plays_add_up(
      cut.receiver.compiled(),
      signal.ended_by(level, [head]),
      middle.now,
      middle.ended_by(level, [micros - head]),
      cut.receiver.signal().now,
    )
  }
}

// Rule 7: a call with no time in it changes nothing, at either level.
pub fn feed_no_time(edit listener: Listener, level: Level) {
  claim listener.is_like(old listener)

  listener.receiver.feed(level, 0, edit listener.events)
}

// Rule 7: a capture does just what its durations do, one call at a time.
pub fn cut_a_capture(edit whole: Listener, edit cut: Listener, first: Level, durations: [u32]) {
  claim if (old whole).is_like(old cut) { whole.is_like(cut) }

  whole.receiver.feed_all(first, durations, edit whole.events)
  for at, micros in durations {
    invariant cut.snapshot().follows((old cut).snapshot(), first, durations[..at])

    spec between = cut.snapshot()
    cut.receiver.feed(if at % 2 == 0 { first } else { first.other() }, micros, edit cut.events)
    proof cut.snapshot()
      .models_add_up((old cut).snapshot(), between, first, durations[..at], [micros])
  }
}

// A caller who sleeps for less than `wake_after` says, or for any time if it's none, misses
// nothing. That's so at either level, since a duration is often fed because the light has changed.
pub fn sleep(edit receiver: Receiver, level: Level, micros: u32) -> List<Event> {
  claim if micros < ((old receiver).wake_after() else micros + 1) { result == [] }

  var events = List<Event>()
  receiver.feed(level, micros, edit events)
  events
}
