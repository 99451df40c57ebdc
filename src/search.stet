// Moves through the history a period at a time, and looks for calm ones.
import ./diagnosis { Diagnosis, has_slight_trouble }
import ./history { History }
import ./judging
import ./periods { Period, latest_end }
import ./snapshots { Snapshot }

// An arrow key, or a search, moves a period by this part of its length.
const steps_per_period = 4

pub table Direction | sign: Int {
  earlier           | -1
  later             | 1
}

pub fn step(length: Duration, direction: Direction) -> Duration {
  length / steps_per_period * direction.sign
}

fn edge_of(period: Period, side: Direction) -> Duration {
  if side is :earlier { period.start() } else { period.end }
}

// The period that lies on one side of `edge`, cut short if it reaches an end of the log. Returns
// none if there's too little left to draw.
fn beside(history: History, edge: Duration, side: Direction, length: Duration) -> Period? {
  (from, to) = if side is :earlier { (edge - length, edge) } else { (edge, edge + length) }
  (start, end) = (max(from, 0s), min(to, latest_end(history)))
  if end - start < 1s { none } else { Period { end, length: end - start } }
}

// True if all of the period is in the log, and none of it is in the incident.
pub spec fn can_compare(history: History, period: Period, incident: Period) -> Bool {
  0s <= period.start() < period.end <= latest_end(history)
    and (period.end <= incident.start() or incident.end <= period.start())
}

// Finds a calm period outside the incident. One on the same paths is best, and then one without
// even slight trouble. Among equals it takes the nearest before the incident, or else the nearest
// after.
pub fn calm_period(history: History, incident: Snapshot, length: Duration) -> Diagnosis? {
  claim if result is some(calm) {
    calm.findings.is_empty()
      and calm.snapshot.lapses.is_empty()
      and calm.snapshot.outages.is_empty()
      and can_compare(history, calm.snapshot.period, incident.period)
  }

  var best: Diagnosis? = none
  for side in Direction.all {
    var edge = edge_of(incident.period, side)
    while beside(history, edge, side, length) is some(period) {
      invariant if side is :earlier {
        edge <= incident.period.start()
      } else {
        edge >= incident.period.end
      }

      edge += step(length, side)
      candidate = judging.for_scanning(history, period)
      if not candidate.is_calm() { continue }
      merits = merits_of(candidate, incident)
      if merits == (true, true) { return candidate }
      if best is some(rival) and merits <= merits_of(rival, incident) { continue }
      best = candidate
    }
  }

  best
}

fn merits_of(candidate: Diagnosis, incident: Snapshot) -> (Bool, Bool) {
  has_same_paths = incident.stops.all(stop => candidate.snapshot.position_of(stop) is not none)
  (has_same_paths, not has_slight_trouble(candidate.snapshot))
}

// Moves the period that an incident is compared with by a step, and on past the incident if they
// would overlap. Returns none if that leaves the log.
pub fn step_around(
  history: History,
  from: Period,
  incident: Period,
  length: Duration,
  direction: Direction,
) -> Period? {
  claim if result is some(period) { can_compare(history, period, incident) }

  (side, near_edge) = if from.end <= incident.start() {
    (Direction.earlier, from.end)
  } else {
    (Direction.later, from.start())
  }

  edge = near_edge + step(length, direction)
  if (edge - edge_of(incident, side)) * side.sign < 0s {
    return beside(history, edge_of(incident, direction), direction, length)
  }

  beside(history, edge, side, length)
}
