// Finds the verdict on a burst, from what the protocols say of it.
part of proved

proof fn Start.knows_verdict(self, burst: [u32], button: Button) {
  spec verdict = matcher.verdict_on(@compiled, burst)

  claim matcher.is_verdict(@protocols(), @options(), burst, verdict)
  claim verdict is :noise or is_burst(@options(), :on, burst)
  claim verdict.fits_nothing() == @fits_none(burst)
  claim verdict.is_frame_of(button) == @is_frame_of(burst, button)
  claim (verdict == :repeat(button.protocol)) == @is_repeat_for(burst, button)

  matcher.verdict_is_right(@compiled, burst)
  if verdict is :ambiguous(clash) {
    prove @fits(burst, clash.first) and @fits(burst, clash.second)
  }
}

// Says what the rules of one call make of a button's holds, in the protocols' words.
proof fn Start.counts_holds(self, bursts: [Burst], events: [Event], button: Button) {
  spec would_hold = bursts.first() is some(burst) and @would_hold(burst, button, events)
  spec holds = events.count(event => event == :hold(button))

  require bursts.size <= 1, rules.bursts_explain(@compiled, bursts, events)
  require rules.reports_what_is_heard(@compiled, bursts.first(), events, @buttons)

  claim holds == Int(events.has(:hold(button)))
  claim events.has(:hold(button))
    == (would_hold and not @buttons.is_early(button, bursts[0].ends_at, @protocols()))
  claim if would_hold { not events.has(:press(button)) }

  if bursts.first() is some(burst) { @knows_verdict(burst.durations, button) }
  prove holds <= 1
  prove events.has(:pressed_again(button))
    == (events.count(event => event == :pressed_again(button)) > 0)
}

// Each event but a release comes from a burst, whose verdict is the right one.
proof fn Start.traces_events(self, bursts: [Burst], events: [Event]) {
  require rules.bursts_explain(@compiled, bursts, events)
  claim every event in events {
    event is :release(_) or any burst in bursts {
      verdict = matcher.verdict_on(@compiled, burst.durations)
      rules.is_caused_by(event, verdict)
        and matcher.is_verdict(@protocols(), @options(), burst.durations, verdict)
    }
  }

  rules.each_has_a_burst(@compiled, bursts, events)
  prove every burst in bursts {
    matcher.is_verdict(
      @protocols(),
      @options(),
      burst.durations,
      matcher.verdict_on(@compiled, burst.durations),
    )
  } by {
    matcher.verdict_is_right(@compiled, burst.durations)
  }
}

proof fn rejection_is_found(compiled: Table, burst: [u32], rejection: Rejection) {
  spec protocols = compiled.protocols
  spec options = compiled.options
  spec verdict = matcher.verdict_on(compiled, burst)

  claim if is_rejection(protocols, options, burst, rejection) {
    verdict == :rejected(rejection) and is_burst(options, :on, burst)
  }

  matcher.verdict_is_right(compiled, burst)
  if verdict is :ambiguous(clash) { prove fits_protocol(protocols[clash.first], options, burst) }
}

proof fn bad_frame_is_unread(compiled: Table, burst: [u32], protocol: Size, code: u64) {
  spec verdict = matcher.verdict_on(compiled, burst)

  require protocol < compiled.protocols.size
  require has_frame_timing(compiled.protocols[protocol], compiled.options, code, burst)
  require not is_good_code(compiled.protocols[protocol], code)

  claim matcher.hides_frame(compiled, burst, protocol)
  claim verdict != :repeat(protocol)
  claim if verdict is :frame(button, _) { button.protocol != protocol }

  sender = compiled.protocols[protocol]
  matcher.verdict_is_right(compiled, burst)
  frames.frames_are_long(sender)
  frames.timing_has_same_size(sender, compiled.options, :on, frames.frame(sender, code), burst)
}
