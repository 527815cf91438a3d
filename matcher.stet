// Follows one burst through every protocol at once, without storing its durations.
part proofs/matcher

import ./codes
import ./frames {
  Reading, button_code, fits_protocol, has_any_frame_timing, has_frame_timing, is_burst,
  is_good_code, is_reading, is_toggled,
}
import ./protocol { BadProtocol, Options, Protocol }
import ./states { Lane, State, Table, reading_of, readings_from, walk }

// A code with any toggle bit as 0, and the position of its protocol in the caller's list.
pub data Button { protocol: Size, code: u64 }

// Two protocols that a burst fits. If it fits more, these are the first two in the caller's list.
pub data Clash { first: Size, second: Size }

// The first protocol that has a frame's timing, and the frame's code just as it was sent.
pub data Rejection { protocol: Size, code: u64 }

pub type Verdict =
  | noise
  | rejected(Rejection)
  | frame(button: Button, toggle: Bool)
  | repeat(protocol: Size)
  | ambiguous(Clash)

pub spec fn Verdict.fits_nothing(self) -> Bool { self is :noise | :rejected(_) }

pub spec fn Verdict.is_frame_of(self, button: Button) -> Bool {
  self is :frame(heard, _) and heard == button
}

// The verdict on a good frame, from its code as it was sent.
pub spec fn frame_verdict(sender: Protocol, protocol: Size, code: u64) -> Verdict {
  :frame(Button { protocol, code: button_code(sender, code) }, is_toggled(sender, code))
}

// Whether this is what the protocols' rules make of a burst.
pub spec fn is_verdict(
  protocols: [Protocol],
  options: Options,
  burst: [u32],
  verdict: Verdict,
) -> Bool {
  match verdict {
    :noise => every protocol in protocols {
      not fits_protocol(protocol, options, burst)
        and not has_any_frame_timing(protocol, options, burst)
    }
    :rejected(rejection) => is_rejection(protocols, options, burst, rejection)
    :frame(button, _) => any code: u64 {
      is_only_reading(protocols, options, burst, button.protocol, code)
        and verdict == frame_verdict(protocols[button.protocol], button.protocol, code)
    }
    :repeat(protocol) => is_only_reading(protocols, options, burst, protocol, none)
    :ambiguous(clash) => clash.first < clash.second < protocols.size
      and every at in 0..=clash.second {
        fits_protocol(protocols[at], options, burst) == (at == clash.first or at == clash.second)
      }
  }
}

spec fn is_only_reading(
  protocols: [Protocol],
  options: Options,
  burst: [u32],
  only: Size,
  code: u64?,
) -> Bool {
  only < protocols.size
    and is_reading(protocols[only], options, burst, code)
    and every at, protocol in protocols { fits_protocol(protocol, options, burst) == (at == only) }
}

// The burst fits no protocol, and this is the first whose frame it's timed as.
pub spec fn is_rejection(
  protocols: [Protocol],
  options: Options,
  burst: [u32],
  rejection: Rejection,
) -> Bool {
  rejection.protocol < protocols.size
    and is_reading(protocols[rejection.protocol], options, burst, rejection.code)
    and every at, protocol in protocols {
      not fits_protocol(protocol, options, burst)
        and not (at < rejection.protocol and has_any_frame_timing(protocol, options, burst))
    }
}

// What a table makes of a burst. For what that means, see `verdict_is_right`.
pub spec fn verdict_on(compiled: Table, burst: [u32]) -> Verdict {
  opaque

  verdict_for(compiled.protocols, readings_from(compiled.states, compiled.starts, burst))
}

pub proof fn verdict_is_right(compiled: Table, burst: [u32]) {
  spec verdict = verdict_on(compiled, burst)

  claim is_verdict(compiled.protocols, compiled.options, burst, verdict)
  claim verdict is :noise or is_burst(compiled.options, :on, burst)

  compiled.reads_by_the_rules(burst)
}

// Whether a burst may have been a frame of this protocol, although it wasn't read as one. A frame
// has at least one duration for each bit, so a burst with fewer is taken for a flicker.
pub spec fn hides_frame(compiled: Table, burst: [u32], protocol: Size) -> Bool {
  sender = compiled.protocols.get(protocol) else return false
  match verdict_on(compiled, burst) {
    :noise | :rejected(_) => burst.size >= sender.bits
    :ambiguous(_) | :repeat(_) => has_any_frame_timing(sender, compiled.options, burst)
    :frame(button, _) =>
      button.protocol != protocol and has_any_frame_timing(sender, compiled.options, burst)
  }
}

const most_bits = 64

// The first `running` lanes are those that haven't dropped out, in the order of their protocols.
// Only proofs can see `burst`, the durations so far. A build doesn't keep them.
pub type Matcher {
  pub readonly table: Table,
  lanes: List<Lane>,
  running: Size,
  // The number of durations so far, which stops where any code could have been sent.
  duration_count: Size,
  pub readonly burst: ProofOnly<List<u32>>,
}
  claim @running <= @lanes.size and @lanes.size == @table.starts.size
  claim every lane in @lanes { lane.state < @table.states.size }
  claim @lanes[..@running] == survivors(@table.states, first_lanes(@table.starts), @burst)
  claim @duration_count == min(@burst.size, most_bits)

spec fn first_lanes(starts: [Size]) -> [Lane] { starts.map(state => Lane { state, code: 0 }) }

// What becomes of the lanes that don't drop out.
spec fn survivors(all: [State], lanes: [Lane], durations: [u32]) -> [Lane] {
  last = lanes.last() else return []
  survivors(all, lanes[..lanes.size - 1], durations)
    + if walk(all, last, durations) is some(lane) { [lane] } else { [] }
}

pub fn Matcher.new(protocols: [Protocol], options: Options) -> Matcher fails BadProtocol {
  claim if succeeds {
    result.table.protocols == protocols and result.table.options == options
  }

  claim if succeeds { result.burst == [] }

  compiled = states.compile(protocols, options)
  lanes = compiled.starts.map(state => Lane { state, code: 0 })
  proof all_survive_nothing(compiled.states, lanes)
  Matcher { table: compiled, running: lanes.size, lanes, duration_count: 0, burst: proof_only([]) }
}

pub fn Matcher.start_burst(edit self) {
  claim never allocates
  claim @burst == []

  for at, state in @table.starts { @lanes[at] = Lane { state, code: 0 } }
  @running = @lanes.size
  @duration_count = 0
  @burst = proof_only([])
  proof all_survive_nothing(@table.states, @lanes)
}

// Takes the burst's next pulses and gaps, as they were measured.
pub inline fn Matcher.advance(edit self, durations: [u32]) {
  claim never allocates
  claim @burst == old @burst + durations

  spec before = @lanes
  var kept = 0
  for at in 0..@running {
    invariant 0 <= kept <= at and @lanes.size == before.size
    invariant every i in at..@lanes.size { @lanes[i] == before[i] }
    invariant every lane in @lanes { lane.state < @table.states.size }
    invariant @lanes[..kept] == survivors(@table.states, before[..at], durations)

    @lanes[kept] = follow(@table.states, @lanes[at], durations) else continue
    kept += 1
  }

  proof survivors_add_up(@table.states, first_lanes(@table.starts), @burst, durations)
  @running = kept
  @duration_count = min(@duration_count + durations.size, most_bits)
  @burst = proof_only(@burst + durations)
}

// Returns the lane after these durations, or none if it drops out.
inline fn follow(all: [State], start: Lane, durations: [u32]) -> Lane? {
  claim result == walk(all, start, durations)
  claim if start.state < all.size and states.are_linked(all) and result is some(lane) {
    lane.state < all.size
  }

  var lane = start
  for at, micros in durations {
    invariant if start.state < all.size and states.are_linked(all) { lane.state < all.size }
    invariant walk(all, lane, durations[at..]) == walk(all, start, durations)

    steps = all[lane.state].steps[..]

    // Bits are as good as random, so the step is picked without a branch. The next duration has to
    // wait for the next state, which is quicker to pick by a mask than to load by an index.
    which = Int(micros >= steps[1].shortest)
    step = steps[which]
    if not (step.shortest <= micros <= step.longest) { return none }
    next = steps[0].next ^ ((steps[0].next ^ steps[1].next) & -which)
    lane = Lane { state: next, code: lane.code | step.bit }
  }

  lane
}

// Says what the burst was, if its last pulse was the last duration to be taken. No burst fits both
// a protocol's frame and its repeat signal, so two lanes that fit are of two protocols.
pub fn Matcher.verdict(self) -> Verdict {
  claim result == verdict_on(@table, @burst)

  proof survivors_are_read(@table.states, @table.starts, @burst)

  var verdict = Verdict.noise, fitted: Size? = none
  for at, lane in @lanes[..@running] {
    spec so_far = readings_of(@table.states, @lanes[..at])
    spec fitting = so_far.filter(reading => is_fit(@table.protocols, reading))

    invariant fitting.size <= 1
      and verdict == verdict_for(@table.protocols, so_far)
      and fitted == fitting.first()?.protocol

    proof readings_grow(@table.states, @lanes[..@running], at + 1)
    (protocol, fit) = match @table.states[lane.state].ending {
      :nothing => continue
      :frame(protocol) if codes.accepts(@table.protocols[protocol], lane.code) => {
        (code, toggle) = codes.split_toggle(@table.protocols[protocol], lane.code)
        (protocol, Verdict.frame(Button { protocol, code }, toggle))
      }
      :frame(protocol) => {
        if verdict is :noise { verdict = :rejected(Rejection { protocol, code: lane.code }) }
        continue
      }
      :repeat(protocol) => (protocol, Verdict.repeat(protocol))
    }

    if fitted is some(first) { return :ambiguous(Clash { first, second: protocol }) }
    (verdict, fitted) = (fit, protocol)
  }

  verdict
}

// Whether the burst may have been a frame of this protocol, although the verdict isn't that.
pub fn Matcher.hides_frame_of(self, protocol: Size, verdict: Verdict) -> Bool {
  proved require verdict == verdict_on(@table, @burst)
  claim result == hides_frame(@table, @burst, protocol)

  proof frame_lane_is_left(@table, @burst, protocol)
  match verdict {
    :noise | :rejected(_) =>
      @table.protocols.get(protocol) is some(sender) and @duration_count >= sender.bits
    :frame(button, _) if button.protocol == protocol => false
    :frame(_, _) | :repeat(_) | :ambiguous(_) =>
      @lanes[..@running].any(lane => @table.states[lane.state].ending == :frame(protocol))
  }
}
