// Keeps track of which buttons are held, and turns frames and passing time into events.
part proofs/buttons

import ./matcher { Button, Clash, Matcher, Rejection, Verdict, hides_frame, verdict_on }
import ./model { Down, Report, event_for }
import ./protocol { Length, Protocol }

pub type Event =
  // A frame came for a button that wasn't held.
  | press(Button)
  // A button that is held was heard again, after its protocol's hold delay.
  | hold(Button)
  // A button that is held has a new toggle bit, so it was let go of and pushed again.
  | pressed_again(Button)
  // A button's timeout has passed since it was last heard.
  | release(Button)
  // A burst fitted two protocols, so it counts for neither.
  | ambiguous(Clash)
  // A burst had the timing of a frame, but its code was wrong, and it fitted no other protocol.
  | rejected(Rejection)

// A button that is held. Its times are counted down, so there is no clock that could overflow.
type Held {
  button: Button,
  // The time from now until its release.
  time_left: Length,
  // What was left of its hold delay when it was last heard. Only a hold needs this, so it isn't
  // counted down until then, which keeps `pass` quick.
  delay_left: u32,
  // A repeat signal has no code, so it's taken to be for the button in its protocol's latest frame.
  takes_repeats: Bool,
  // The toggle bit of its last frame.
  toggle: Bool,
  // When it was last pressed, or pressed again, by the clock in Buttons. The claims on hold delays
  // count from here, and a build doesn't keep it.
  pressed_at: ProofOnly<Elapsed>,
}

spec data Elapsed { micros: Int }

// Only proofs can see `clock`, the time that has passed since the start, and `protocols`.
pub type Buttons {
  held: List<Held>,
  clock: ProofOnly<Elapsed>,
  pub readonly protocols: ProofOnly<List<Protocol>>,
}
  // Each button is there once, in the order in which they're due to be released.
  claim every i in 0..@held.size {
    every j in 0..i {
      @held[j].time_left <= @held[i].time_left and @held[j].button != @held[i].button
    }
  }
  // At most one button of each protocol takes its repeat signals.
  claim every one in @held {
    every other in @held {
      if one.takes_repeats
          and other.takes_repeats
          and one.button.protocol == other.button.protocol {
        one.button == other.button
      }
    }
  }
  claim every held in @held { held.counts_delay(@protocols, @clock.micros) }

pub fn Buttons.new(protocols: [Protocol]) -> Buttons {
  claim every button: Button { not result.is_held(button) }

  Buttons { held: [], clock: proof_only(Elapsed { micros: 0 }), protocols: proof_only(protocols) }
}

pub fn Buttons.is_held(self, button: Button) -> Bool { @held.any(held => held.button == button) }

// Returns the microseconds until a button is released, or none if it isn't held.
pub fn Buttons.time_left(self, button: Button) -> Length? {
  @held.first_where(held => held.button == button)?.time_left
}

// Returns the microseconds until the next release, or none if no button is held.
pub fn Buttons.next_release(self) -> Length? { @held.first()?.time_left }

// Lets time go by, and releases the buttons whose timeouts pass.
pub fn Buttons.pass(edit self, micros: u32, edit events: List<Event>) {
  claim accounts_for(old events, events, old self, self)
  claim every event in events[(old events).size..] { event is :release(_) }
  claim every button: Button { counted_down(old self, self, button, micros) }
  claim every button: Button {
    @takes_repeats(button) == ((old self).takes_repeats(button) and @is_held(button))
  }

  claim every button: Button {
    if @is_held(button) { @toggle_of(button) == (old self).toggle_of(button) }
  }

  claim every button: Button {
    if @is_held(button) { @pressed_at(button) == (old self).pressed_at(button) }
  }

  claim @now() == (old self).now() + micros
  claim @report(events) == (old self).report(old events).until(@now())

  spec now = @now() + micros
  while @held.size > 0 and @held[0].time_left <= micros {
    // The model gets to the same end from here as it does from the start.
    invariant Report { down: as_down(@held, now - micros), events }.until(now)
      == (old self).report(old events).until(now)

    prove as_down(@held[1..], now - micros) == as_down(@held, now - micros)[1..]
    events.push(:release(@held.remove(0).button))
  }

  for edit held in @held { held.time_left -= micros }
  @clock = proof_only(Elapsed { micros: now })
}

// Presses a button, holds it or presses it again, and starts its timeout over.
pub fn Buttons.hear_frame(
  edit self,
  protocols: [Protocol],
  button: Button,
  toggle: Bool,
  edit events: List<Event>,
) {
  spec timeout = protocols[button.protocol].timeout
  spec hold_delay = protocols[button.protocol].hold_delay
  spec event = event_for(button, (old self).toggle_of(button), toggle)
  spec is_left_out = event is :hold(_) and (old self).is_early(button, (old self).now(), protocols)

  proved require protocols == @protocols, button.protocol < protocols.size

  claim accounts_for(old events, events, old self, self)
  claim events == if is_left_out { old events } else { old events + [event] }
  claim every other: Button {
    if other == button and event is not :hold(_) {
      @pressed_at(other) is some(moment) and moment == @now()
    } else {
      @pressed_at(other) == (old self).pressed_at(other)
    }
  }

  claim every other: Button {
    @toggle_of(other) == if other == button { toggle } else { (old self).toggle_of(other) }
  }

  claim every other: Button {
    @time_left(other) == if other == button { timeout } else { (old self).time_left(other) }
  }

  claim every other: Button {
    @takes_repeats(other)
      == if other.protocol == button.protocol {
        other == button
      } else {
        (old self).takes_repeats(other)
      }
  }

  claim @now() == (old self).now()
  claim @report(events)
    == (old self).report(old events).hear_frame(button, toggle, @now(), timeout, hold_delay)

  sender = protocols[button.protocol]
  var heard = Held.pressed(sender, button, toggle, @clock)
  match take_out(edit @held, button) {
    none => events.push(:press(button))
    some(last) if last.toggle != toggle => events.push(:pressed_again(button))
    some(last) => {
      heard.carry_on_delay(last, sender)
      if heard.delay_left == 0 { events.push(:hold(button)) }
    }
  }

  stop_repeats(edit @held, button.protocol)
  insert_in_order(edit @held, heard)
}

// Returns a button with all of its timeout and its hold delay ahead of it.
fn Held.pressed(sender: Protocol, button: Button, toggle: Bool, now: ProofOnly<Elapsed>) -> Held {
  Held {
    button,
    time_left: sender.timeout,
    delay_left: sender.hold_delay,
    takes_repeats: true,
    toggle,
    pressed_at: now,
  }
}

// A hold doesn't start the delay over. It runs on from when the button was last heard.
fn Held.carry_on_delay(edit self, last: Held, sender: Protocol) {
  since_heard = sender.timeout - last.time_left
  @delay_left = last.delay_left.saturating_sub(since_heard)
  @pressed_at = last.pressed_at
}

fn take_out(edit all: List<Held>, button: Button) -> Held? {
  all.remove(try all.find_where(held => held.button == button))
}

fn stop_repeats(edit all: List<Held>, protocol: Size) {
  for edit held in all {
    if held.button.protocol == protocol { held.takes_repeats = false }
  }
}

// Puts a button after those that are due no later.
fn insert_in_order(edit all: List<Held>, heard: Held) {
  all.insert(all.find_where(held => held.time_left > heard.time_left) else all.size, heard)
}

// Holds the button that takes this protocol's repeat signals, if there is one.
pub fn Buttons.hear_repeat(
  edit self,
  protocols: [Protocol],
  protocol: Size,
  edit events: List<Event>,
) {
  spec timeout = protocols[protocol].timeout
  spec hold_delay = protocols[protocol].hold_delay

  proved require protocols == @protocols, protocol < protocols.size

  claim accounts_for(old events, events, old self, self)
  claim every button: Button { @is_held(button) == (old self).is_held(button) }
  claim every button: Button {
    @time_left(button)
      == if button.protocol == protocol and (old self).takes_repeats(button) {
        timeout
      } else {
        (old self).time_left(button)
      }
  }

  claim every event in events[(old events).size..] {
    event is :hold(button) and button.protocol == protocol and (old self).is_held(button)
  }

  claim every button: Button {
    @takes_repeats(button) == (old self).takes_repeats(button)
      and events[(old events).size..].has(:hold(button))
        == (button.protocol == protocol
          and (old self).takes_repeats(button)
          and not (old self).is_early(button, @now(), protocols))
  }

  claim every button: Button { @toggle_of(button) == (old self).toggle_of(button) }
  claim every button: Button { @pressed_at(button) == (old self).pressed_at(button) }
  claim events.size <= (old events).size + 1
  claim @now() == (old self).now()
  claim @report(events)
    == (old self).report(old events).hear_repeat(protocol, @now(), timeout, hold_delay)

  at = @held.find_where(held => held.takes_repeats and held.button.protocol == protocol) else return
  @hear_frame(protocols, @held[at].button, @held[at].toggle, edit events)
}

// Takes the frames that a burst may have been, but wasn't read as. The repeat signals that follow
// one of those may be another button's.
pub fn Buttons.hear_unread(edit self, matcher: Matcher, verdict: Verdict) {
  proved require verdict == verdict_on(matcher.table, matcher.burst)
  claim every button: Button { @time_left(button) == (old self).time_left(button) }
  claim every button: Button { @toggle_of(button) == (old self).toggle_of(button) }
  claim every button: Button { @pressed_at(button) == (old self).pressed_at(button) }
  claim every button: Button { @is_held(button) == (old self).is_held(button) }
  claim every button: Button {
    @takes_repeats(button)
      == ((old self).takes_repeats(button)
        and not hides_frame(matcher.table, matcher.burst, button.protocol))
  }

  claim @now() == (old self).now()
  claim @report([]) == (old self).report([]).hear_unread(matcher.table, matcher.burst)

  for edit held in @held {
    if held.takes_repeats and matcher.hides_frame_of(held.button.protocol, verdict) {
      held.takes_repeats = false
    }
  }
}

// The rest of this file gives claims their words. None of it runs.

// `delay_left` is the time from when the button was last heard to the end of its hold delay.
spec fn Held.counts_delay(self, protocols: [Protocol], now: Int) -> Bool {
  sender = protocols.get(@button.protocol) else return false
  heard_at = now - (sender.timeout - @time_left)
  @pressed_at.micros <= heard_at <= now
    and @delay_left == max(@pressed_at.micros + sender.hold_delay - heard_at, 0)
}

// Whether a button is held, and its protocol's next repeat signal would be for it.
pub spec fn Buttons.takes_repeats(self, button: Button) -> Bool {
  @held.any(held => held.button == button and held.takes_repeats)
}

// The toggle bit of the last frame that was read for a button, or none if it isn't held.
pub spec fn Buttons.toggle_of(self, button: Button) -> Bool? {
  @held.first_where(held => held.button == button)?.toggle
}

// Whether a button's timeout won't yet have passed at this moment.
pub spec fn Buttons.is_held_at(self, button: Button, moment: Int) -> Bool {
  @time_left(button) is some(left) and @now() + left > moment
}

// The moment at which a button was last pressed, or pressed again, or none if it isn't held.
pub spec fn Buttons.pressed_at(self, button: Button) -> Int? {
  claim if result is some(moment) { moment <= @now() }

  held = try @held.first_where(held => held.button == button)
  held.pressed_at.micros
}

// Whether a button is held, and a hold at this moment would come before its delay has passed.
pub spec fn Buttons.is_early(self, button: Button, moment: Int, protocols: [Protocol]) -> Bool {
  @pressed_at(button) is some(pressed)
    and protocols.get(button.protocol) is some(sender)
    and moment - pressed < sender.hold_delay
}

pub spec fn Buttons.now(self) -> Int { @clock.micros }

// These buttons and events, as the model sees them.
pub spec fn Buttons.report(self, events: [Event]) -> Report {
  Report { down: as_down(@held, @now()), events }
}

spec fn as_down(all: [Held], now: Int) -> [Down] {
  all.map(held => Down {
    button: held.button,
    due: now + held.time_left,
    takes_repeats: held.takes_repeats,
    toggle: held.toggle,
    pressed_at: held.pressed_at.micros,
  })
}

// Says whether a button is down after these events. It's none if one of them comes out of turn: a
// press while the button is down, or any other of its events while it's up.
pub spec fn is_down_after(events: [Event], button: Button, was_down: Bool) -> Bool? {
  last = events.last() else return was_down
  is_down = try is_down_after(events[..events.size - 1], button, was_down)
  if last == :press(button) {
    return if is_down { none } else { true }
  }

  if last == :hold(button) or last == :pressed_again(button) {
    return if is_down { true } else { none }
  }

  if last == :release(button) {
    return if is_down { false } else { none }
  }

  is_down
}

// Events were only added, and they tell of each change in which buttons are held, in turn.
pub spec fn accounts_for(
  earlier: [Event],
  events: [Event],
  before: Buttons,
  after: Buttons,
) -> Bool {
  earlier.is_prefix_of(events) and every button: Button {
    is_down_after(events[earlier.size..], button, before.is_held(button)) == after.is_held(button)
  }
}

// Whether these events start a button's hold delay over.
pub spec fn pushes(events: [Event], button: Button) -> Bool {
  events.has(:press(button)) or events.has(:pressed_again(button))
}

// Whether these events start a button's timeout over. So does a hold that is left out of them.
pub spec fn renews(events: [Event], button: Button) -> Bool {
  events.has(:press(button)) or events.has(:hold(button)) or events.has(:pressed_again(button))
}

// A button's timeout ran for exactly this long, and it's still held only if some of that is left.
pub spec fn counted_down(before: Buttons, after: Buttons, button: Button, micros: Int) -> Bool {
  if before.time_left(button) is some(left) and left > micros {
    after.time_left(button) is some(now) and now == left - micros
  } else {
    not after.is_held(button)
  }
}
