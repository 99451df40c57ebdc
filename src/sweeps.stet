import ./entries { Hop, Reply }
import ./ledger { Ledger, Probe, timeout }

// Finds where each of a target's sweeps ends.
//
// No hop comes twice in a sweep. But if one lacks its first probes, the next one's would fill it
// up, and every later sweep would hold parts of two. The prober's order or its pauses show the
// join.

// `first` is the number of the target's probes that were sent before it. `probes` are positions in
// the ledger, and `farthest` is the one that was aimed farthest.
pub data Sweep { first: Size, probes: [Size], farthest: Probe }

pub fn Sweep.of(first: Size, probes: [Size], ledger: Ledger) -> Sweep {
  position = probes.max_by(at => ledger.probes[at].hop) else panic("it has a probe")
  Sweep { first, probes, farthest: ledger.probes[position] }
}

pub fn Sweep.start(self, ledger: Ledger) -> Duration { ledger.probes[@probes[0]].sent }

pub table Order | sign: Int {
  outward       | 1
  inward        | -1
  unknown       | 0
}

// `drift` is how many more of the probes went farther than the one before, than went nearer. With
// three hops in order that's a third of them, and with shuffled hops it stays near 0.
pub fn Order.from_drift(drift: Int, probes: Size) -> Order {
  if 4 * drift.abs() <= probes { :unknown } else if drift > 0 { :outward } else { :inward }
}

// One target's probes, in the order that they were sent. They're at these `positions` in `probes`.
pub data Series { positions: [Size], probes: [Probe], order: Order }

pub fn Series.end_of_sweep(self, first: Size) -> Size {
  first + size_of_first(@positions[first..], @probes, @order)
}

// Returns where the sweep that begins at `first` ends, and its replies so far.
pub fn Series.replies_from(self, first: Size) -> (Size, Map<Hop, Reply>) {
  require first < @positions.size
  claim first < result.0 <= @positions.size
  claim every index in first..result.0 {
    if @probes.get(@positions[index]) is some(probe) and probe.outcome is :answered(reply) {
      result.1.get(probe.hop) == reply
    }
  }

  end = @end_of_sweep(first)
  var replies = Map<Hop, Reply>()
  for index in first..end {
    probe = @probes[@positions[index]]
    if probe.outcome is :answered(reply) { replies[probe.hop] = reply }
  }

  (end, replies)
}

// Takes a target's probes from the start of a sweep on, and returns how many are in that sweep.
fn size_of_first(positions: [Size], probes: [Probe], order: Order) -> Size {
  claim min(positions.size, 1) <= result <= positions.size
  claim every later in 0..result {
    every earlier in 0..later {
      probes[positions[earlier]].hop != probes[positions[later]].hop
    }
  }

  var is_probed = [false; 256]
  for size, at in positions {
    if replace(edit is_probed[probes[at].hop], true) {
      return join_in(positions[..size], probes[at], probes, order) else size
    }
  }

  positions.size
}

// Takes a run of probes to different hops, and the `next`, whose hop is one of those. Returns where
// a second sweep begins in the run, if one does.
fn join_in(positions: [Size], next: Probe, probes: [Probe], order: Order) -> Size? {
  claim if result is some(join) { 1 <= join < positions.size }

  if is_in_order(positions, probes, order) { return none }
  run = positions.map(at => probes[at])
  last_rest = rest_between(run[run.size - 1], next)
  if turn_in(run, next, order) is some(turn)
      and is_in_order(positions[..turn], probes, order)
      and is_in_order(positions[turn..], probes, order) {
    return if last_rest > 2 * rest_between(run[turn - 1], run[turn]) { none } else { turn }
  }

  // Shuffled sweeps soon fall into step by themselves, so this is only for a run that begins again.
  if next.hop != run[0].hop { return none }
  var join: Size? = none, longest = 2 * (next.sent - run[run.size - 1].sent)
  for at in 1..run.size {
    rest = rest_between(run[at - 1], run[at])
    if run[at - 1].outcome is :answered(_) and rest > longest { (join, longest) = (at, rest) }
  }

  join
}

fn is_in_order(positions: [Size], probes: [Probe], order: Order) -> Bool {
  for at in 1..positions.size {
    if (probes[positions[at]].hop - probes[positions[at - 1]].hop).sign() != order.sign {
      return false
    }
  }

  true
}

// Finds where a run goes back to the hops that come before its first, if `next` goes on from those.
fn turn_in(run: [Probe], next: Probe, order: Order) -> Size? {
  claim if result is some(turn) { 1 <= turn < run.size }

  first = order.sign * run[0].hop
  turn = try run.find_where(probe => order.sign * probe.hop < first)
  goes_on =
    run[turn..].all(probe => order.sign * probe.hop < first) and order.sign * next.hop >= first
  if goes_on { turn } else { none }
}

// The time between two probes, less any that may have been spent waiting for the first one's reply.
fn rest_between(first: Probe, second: Probe) -> Duration {
  pause = second.sent - first.sent
  if first.outcome is :answered(reply) { return max(pause - reply.round_trip, 0s) }
  if pause < timeout { pause } else { pause - timeout }
}
