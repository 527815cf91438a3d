// Finds the verdict on a burst, from what the protocols say of it.
part of proved

proof fn frame_is_found(
  protocols: [Protocol],
  options: Options,
  burst: [u32],
  verdict: Verdict,
  button: Button,
) {
  require matcher.is_verdict(protocols, options, burst, verdict)
  require is_frame_of(protocols, options, burst, button)
  claim verdict.is_frame_of(button)

  if verdict is :ambiguous(clash) {
    prove fits_protocol(protocols[clash.first], options, burst)
      and fits_protocol(protocols[clash.second], options, burst)
  }
}

proof fn repeat_is_found(compiled: Table, burst: [u32], button: Button) {
  spec verdict = matcher.verdict_on(compiled, burst)

  require is_repeat_for(compiled.protocols, compiled.options, burst, button)

  claim verdict == :repeat(button.protocol)

  matcher.verdict_is_right(compiled, burst)
  if verdict is :ambiguous(clash) {
    prove fits_protocol(compiled.protocols[clash.first], compiled.options, burst)
      and fits_protocol(compiled.protocols[clash.second], compiled.options, burst)
  }
}

proof fn rejection_is_found(
  protocols: [Protocol],
  options: Options,
  burst: [u32],
  verdict: Verdict,
  rejection: Rejection,
) {
  require matcher.is_verdict(protocols, options, burst, verdict)
  require is_rejection(protocols, options, burst, rejection)
  claim verdict == :rejected(rejection)

  prove has_frame_timing(protocols[rejection.protocol], options, rejection.code, burst)

  if verdict is :rejected(other) {
    prove has_frame_timing(protocols[other.protocol], options, other.code, burst)
  }

  if verdict is :ambiguous(clash) { prove fits_protocol(protocols[clash.first], options, burst) }
}

proof fn bad_frame_is_unread(compiled: Table, burst: [u32], protocol: Size, code: u64) {
  spec verdict = matcher.verdict_on(compiled, burst)

  require protocol < compiled.protocols.size
  require has_frame_timing(compiled.protocols[protocol], compiled.options, code, burst)
  require not is_good_code(compiled.protocols[protocol], code)

  claim matcher.hides_frame(compiled, burst, protocol)
  claim verdict != :repeat(protocol)
  claim if verdict is :frame(button, _) { button.protocol != protocol }

  sender = compiled.protocols[protocol]
  matcher.verdict_is_right(compiled, burst)
  frames.frames_are_long(sender)
  frames.timing_has_same_size(sender, compiled.options, :on, frames.frame(sender, code), burst)
}

proof fn misfit_is_found(compiled: Table, burst: [u32]) {
  spec verdict = matcher.verdict_on(compiled, burst)

  claim matcher.is_verdict(compiled.protocols, compiled.options, burst, verdict)
  claim verdict.fits_nothing() == fits_none(compiled.protocols, compiled.options, burst)

  matcher.verdict_is_right(compiled, burst)
  if verdict is :ambiguous(clash) {
    prove fits_protocol(compiled.protocols[clash.first], compiled.options, burst)
  }
}
