// Shows what follows from each button's events coming in turn.
part of buttons

pub proof fn turns_add_up(first: [Event], second: [Event], button: Button, was_down: Bool) {
  claim if is_down_after(first, button, was_down) is some(is_down) {
    is_down_after(first + second, button, was_down) == is_down_after(second, button, is_down)
  }
}

// A button that is up can't be held until it has been pressed.
pub proof fn stays_up(events: [Event], button: Button) {
  claim if is_down_after(events, button, false) is some(is_down)
      and not events.has(:press(button)) {
    not is_down and not renews(events, button)
  }
}

// A button that ends up down wasn't released, unless it was pressed too.
pub proof fn stays_down(events: [Event], button: Button, was_down: Bool) {
  claim if is_down_after(events, button, was_down) == true and not events.has(:press(button)) {
    not events.has(:release(button))
  }
}

pub proof fn accounts_add_up(
  earlier: [Event],
  between: [Event],
  events: [Event],
  before: Buttons,
  middle: Buttons,
  after: Buttons,
) {
  about accounts_for(earlier, between, before, middle), accounts_for(between, events, middle, after)

  require accounts_for(earlier, between, before, middle),
    accounts_for(between, events, middle, after)

  claim accounts_for(earlier, events, before, after)

  prove every button: Button {
    is_down_after(events[earlier.size..], button, before.is_held(button)) == after.is_held(button)
  } by {
    turns_add_up(between[earlier.size..], events[between.size..], button, before.is_held(button))
  }
}
