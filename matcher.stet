// Follows one burst through every protocol at once, without storing its durations.
part proofs/matcher

import ./protocol { BadProtocol, Options, Protocol }
import ./states { Lane, State, Table, walk }

// A code, and the position of its protocol in the caller's list.
pub data Button { protocol: Size, code: u64 }

// Two protocols that a burst fits. If it fits more, these are the first two in the caller's list.
pub data Clash { first: Size, second: Size }

pub type Verdict = noise | frame(Button) | repeat(protocol: Size) | ambiguous(Clash)

// The first `running` lanes are those that haven't dropped out, in the order of their protocols.
// Only proofs can see `burst`, the durations so far. It takes no memory.
pub type Matcher {
  table: Table,
  lanes: List<Lane>,
  running: Size,
  pub readonly burst: ProofOnly<List<u32>>,
}
  claim @running <= @lanes.size and @lanes.size == @table.starts.size
  claim every lane in @lanes { lane.state < @table.states.size }
  claim @lanes[..@running] == survivors(@table.states, first_lanes(@table.starts), @burst)

spec fn first_lanes(starts: [Size]) -> [Lane] { starts.map(state => Lane { state, code: 0 }) }

// What becomes of the lanes that don't drop out.
spec fn survivors(all: [State], lanes: [Lane], durations: [u32]) -> [Lane] {
  last = lanes.last() else return []
  survivors(all, lanes[..lanes.size - 1], durations)
    + if walk(all, last, durations) is some(lane) { [lane] } else { [] }
}

pub spec fn Matcher.protocol_count(self) -> Int { @table.protocol_count }

pub fn Matcher.new(protocols: [Protocol], options: Options) -> Matcher fails BadProtocol {
  compiled = states.compile(protocols, options)
  lanes = compiled.starts.map(state => Lane { state, code: 0 })
  proof all_survive_nothing(compiled.states, lanes)
  Matcher { table: compiled, running: lanes.size, lanes, burst: proof_only([]) }
}

pub fn Matcher.start_burst(edit self) {
  claim never allocates
  claim @burst == []

  for at, state in @table.starts { @lanes[at] = Lane { state, code: 0 } }
  @running = @lanes.size
  @burst = proof_only([])
  prove @lanes == first_lanes(@table.starts)
  proof all_survive_nothing(@table.states, @lanes)
}

// Takes the burst's next pulses and gaps, as they were measured.
pub inline fn Matcher.advance(edit self, durations: [u32]) {
  claim never allocates
  claim @burst == old @burst + durations

  spec before = @lanes
  var kept = 0
  for at in 0..@running {
    invariant 0 <= kept <= at and @lanes.size == before.size
    invariant every i in at..@lanes.size { @lanes[i] == before[i] }
    invariant every lane in @lanes { lane.state < @table.states.size }
    invariant @lanes[..kept] == survivors(@table.states, before[..at], durations)

    @lanes[kept] = follow(@table.states, @lanes[at], durations) else continue
    kept += 1
  }

  proof survivors_add_up(@table.states, first_lanes(@table.starts), @burst, durations)
  @running = kept
  @burst = proof_only(@burst + durations)
}

// Returns the lane after these durations, or none if it drops out.
inline fn follow(all: [State], start: Lane, durations: [u32]) -> Lane? {
  claim result == walk(all, start, durations)
  claim if start.state < all.size and states.are_linked(all) and result is some(lane) {
    lane.state < all.size
  }

  var lane = start
  for at, micros in durations {
    invariant if start.state < all.size and states.are_linked(all) { lane.state < all.size }
    invariant walk(all, lane, durations[at..]) == walk(all, start, durations)

    steps = all[lane.state].steps[..]

    // Bits are as good as random, so the step is picked without a branch. The next duration has to
    // wait for the next state, which is quicker to pick by a mask than to load by an index.
    which = Int(micros >= steps[1].shortest)
    step = steps[which]
    if not (step.shortest <= micros <= step.longest) { return none }
    next = steps[0].next ^ ((steps[0].next ^ steps[1].next) & -which)
    lane = Lane { state: next, code: lane.code | step.bit }
  }

  lane
}

// The number of frames and repeat signals that the burst fits.
pub spec fn Matcher.fit_count(self) -> Int {
  @lanes[..@running].count(lane => @table.states[lane.state].ending is not :nothing)
}

// Says what the burst was, if its last pulse was the last duration to be taken. No burst fits both
// a protocol's frame and its repeat signal, so two lanes that fit are of two protocols.
pub fn Matcher.verdict(self) -> Verdict {
  claim (result is :noise) == (@fit_count() == 0)
  claim (result is :ambiguous(_)) == (@fit_count() >= 2)

  var verdict = Verdict.noise, fitted: Size? = none
  for lane in @lanes[..@running] {
    (protocol, fit) = match @table.states[lane.state].ending {
      :nothing => continue
      :frame(protocol) => (protocol, Verdict.frame(Button { protocol, code: lane.code }))
      :repeat(protocol) => (protocol, Verdict.repeat(protocol))
    }

    if fitted is some(first) { return :ambiguous(Clash { first, second: protocol }) }
    (verdict, fitted) = (fit, protocol)
  }

  verdict
}
