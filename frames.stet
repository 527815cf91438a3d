// Says which bursts fit a protocol, for claims to use. None of it runs, and it knows nothing of the
// table of states, which is proved to agree with it.
import ./protocol { Level, Options, Protocol }

// Whether a measured duration is within tolerance of a length, once the stretch is taken out.
pub spec fn is_within(
  protocol: Protocol,
  options: Options,
  level: Level,
  length: Int,
  micros: Int,
) -> Bool {
  corrected = if level is :on { micros - options.stretch } else { micros + options.stretch }
  slack = length * protocol.tolerance
  micros > 0 and -slack <= 100 * (corrected - length) <= slack
}

// Whether a duration can be counted in full, and doesn't end its burst.
pub spec fn is_inside_burst(options: Options, level: Level, micros: Int) -> Bool {
  0 < micros < u32.max_value() and (level is :on or micros < options.burst_gap)
}
