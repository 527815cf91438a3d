// Says what a receiver reports, for claims to use. None of it runs, so it can keep a clock.
import ./buttons { Event }
import ./matcher { Button, Clash }

// A button that is held, and the moment at which it's due to be released.
pub spec data Down { button: Button, due: Int, takes_repeats: Bool }

// The buttons that are held, in the order in which they're due, and all the events so far.
pub spec data Report { down: List<Down>, events: List<Event> }

// Releases each button that is due by this moment.
pub spec fn Report.until(self, now: Int) -> Report {
  decreases @down.size

  first = @down.first() else return self
  if first.due > now { return self }
  Report { down: @down[1..], events: @events + [:release(first.button)] }.until(now)
}

// Presses or holds a button, which then gets its protocol's repeat signals.
pub spec fn Report.hear_frame(self, button: Button, due: Int) -> Report {
  found = @down.find_where(each => each.button == button)
  others = (if found is some(at) { @down.without(at) } else { @down }).map(each => Down {
    ..each,
    takes_repeats: each.takes_repeats and each.button.protocol != button.protocol,
  })

  place = others.find_where(each => each.due > due) else others.size
  Report {
    down: others[..place] + [Down { button, due, takes_repeats: true }] + others[place..],
    events: @events + [if found is none { :press(button) } else { :hold(button) }],
  }
}

pub spec fn Report.hear_repeat(self, protocol: Size, due: Int) -> Report {
  at = @down.find_where(each => each.takes_repeats and each.button.protocol == protocol)
    else return self
  @hear_frame(@down[at].button, due)
}

pub spec fn Report.hear_clash(self, clash: Clash) -> Report {
  Report {
    down: @down.map(each => Down { ..each, takes_repeats: false }),
    events: @events + [:ambiguous(clash)],
  }
}
