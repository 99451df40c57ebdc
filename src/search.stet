// Moves through the history a period at a time, and looks for incidents.
import ./diagnosis { Diagnosis, Finding, diagnose, has_slight_trouble }
import ./history { History }
import ./lapses { Lapse }
import ./snapshots { Period, Snapshot }

// An arrow key, or a search, moves a period by this part of its length.
const steps_per_period = 4

pub table Direction | sign: Int {
  earlier           | -1
  later             | 1
}

// A period leaves out its own end, so the latest one ends just after the log does.
pub fn latest_end(history: History) -> Duration { history.timeline.now + 1us }

// Moves a period just far enough that it doesn't hang over either end of the log. If the log is too
// short for that, they end together.
pub fn within(history: History, period: Period) -> Period {
  Period { ..period, end: min(max(period.end, period.length), latest_end(history)) }
}

pub fn look_at(history: History, period: Period) -> Diagnosis {
  diagnose(Snapshot.of(history, period))
}

pub fn step(length: Duration, direction: Direction) -> Duration {
  length / steps_per_period * direction.sign
}

// When any target left a path, in order.
fn departures_in(history: History) -> List<Duration> {
  var times = List<Duration>()
  for _, trace in history.traces { times.append(trace.departures(history.ledger)) }
  times.sorted()
}

// The period that's a step away, or none at the end of the log. It stops short at a departure,
// since trouble on a path doesn't show in any period that ends after the path was left. It does
// that even if the period then hangs over the start of the log.
fn neighbor(
  history: History,
  departures: [Duration],
  period: Period,
  direction: Direction,
) -> Diagnosis? {
  stepped = within(history, Period { ..period, end: period.end + step(period.length, direction) })
  end = try match direction {
    :earlier => {
      before = departures[..departures.partition_point(time => time < period.end)]
      (before.last_items(1) + [stepped.end]).filter(time => time < period.end).max()
    }
    :later => {
      after = departures[departures.partition_point(time => time <= period.end)..]
      (after.first_items(1) + [stepped.end]).filter(time => time > period.end).min()
    }
  }

  look_at(history, Period { ..period, end })
}

type Trouble = finding(Finding) | lapse(Lapse)

// A lapse that's over is left for the period that ends with its path, where the tree shows it.
fn troubles_in(found: Diagnosis) -> List<Trouble> {
  found.findings.map(finding => Trouble.finding(finding))
    + found.snapshot.lapses.filter(lapse => not lapse.is_over).map(lapse => Trouble.lapse(lapse))
}

// Finds the nearest trouble that isn't just more of what `from` has.
pub fn next_incident(history: History, from: Diagnosis, direction: Direction) -> Period? {
  departures = departures_in(history)
  var previous = copy from
  loop {
    current = try neighbor(history, departures, previous.snapshot.period, direction)
    for trouble in troubles_in(current) {
      if same_trouble(previous, current, trouble) is none {
        return peak(history, departures, current, trouble, direction)
      }
    }

    previous = current
  }
}

// The first period that shows an incident may hold only its edge, so this goes on while it worsens.
fn peak(
  history: History,
  departures: [Duration],
  take start: Diagnosis,
  take first: Trouble,
  direction: Direction,
) -> Period {
  var best = start, trouble = first
  while neighbor(history, departures, best.snapshot.period, direction) is some(next)
      and same_trouble(next, best, trouble) is some(again)
      and severity(next, again) > severity(best, trouble) {
    (best, trouble) = (next, again)
  }

  best.snapshot.period
}

// Looks in `other` for the same lapse, or for a finding of the same symptom that may begin at one
// of the same stops.
fn same_trouble(other: Diagnosis, own: Diagnosis, trouble: Trouble) -> Trouble? {
  troubles_in(other).first_where(candidate => match (trouble, candidate) {
    (:finding(ours), :finding(theirs)) => {
      paths = ours.suspects.map(at => own.snapshot.stops[at].path)
      theirs.symptom == ours.symptom
        and theirs.suspects.any(at => paths.has(other.snapshot.stops[at].path))
    }
    (:lapse(ours), :lapse(theirs)) => ours.is_like(theirs)
    else => false
  })
}

fn severity(found: Diagnosis, trouble: Trouble) -> F64 {
  match trouble {
    :lapse(lapse) => F64(lapse.sweeps)
    :finding(finding) => {
      total = found.snapshot.stops[finding.origin].total
      amount = match finding.symptom {
        :loss => total.loss()
        :delay => total.average_extra().map(extra => extra.float_seconds())
      }

      amount else panic("a stop is only blamed on evidence")
    }
  }
}

fn edge_of(period: Period, side: Direction) -> Duration {
  if side is :earlier { period.start() } else { period.end }
}

// The period that lies on one side of `edge`, cut short if it reaches an end of the log. Returns
// none if there's too little left to draw.
fn beside(history: History, edge: Duration, side: Direction, length: Duration) -> Period? {
  (from, to) = if side is :earlier { (edge - length, edge) } else { (edge, edge + length) }
  (start, end) = (max(from, 0s), min(to, latest_end(history)))
  if end - start < 1s { none } else { Period { end, length: end - start } }
}

// True if all of the period is in the log, and none of it is in the incident.
pub spec fn can_compare(history: History, period: Period, incident: Period) -> Bool {
  0s <= period.start() < period.end <= latest_end(history)
    and (period.end <= incident.start() or incident.end <= period.start())
}

// Finds a calm period outside the incident. One on the same paths is best, and then one without
// even slight trouble. Among equals it takes the nearest before the incident, or else the nearest
// after.
pub fn calm_period(history: History, incident: Snapshot) -> Diagnosis? {
  claim if result is some(calm) {
    calm.findings.is_empty()
      and calm.snapshot.lapses.is_empty()
      and calm.snapshot.outages.is_empty()
      and can_compare(history, calm.snapshot.period, incident.period)
  }

  var best: Diagnosis? = none
  length = incident.period.length
  for side in Direction.all {
    var edge = edge_of(incident.period, side)
    while beside(history, edge, side, length) is some(period) {
      invariant if side is :earlier {
        edge <= incident.period.start()
      } else {
        edge >= incident.period.end
      }

      edge += step(length, side)
      candidate = look_at(history, period)
      if not candidate.is_calm() { continue }
      merits = merits_of(candidate, incident)
      if merits == (true, true) { return candidate }
      if best is some(rival) and merits <= merits_of(rival, incident) { continue }
      best = candidate
    }
  }

  best
}

fn merits_of(candidate: Diagnosis, incident: Snapshot) -> (Bool, Bool) {
  has_same_paths = incident.stops.all(stop => candidate.snapshot.position_of(stop) is not none)
  (has_same_paths, not has_slight_trouble(candidate.snapshot.stops))
}

// Moves the period that an incident is compared with by a step, and on past the incident if they
// would overlap. Returns none if that leaves the log.
pub fn step_around(
  history: History,
  from: Period,
  incident: Period,
  direction: Direction,
) -> Period? {
  claim if result is some(period) { can_compare(history, period, incident) }

  (side, near_edge) = if from.end <= incident.start() {
    (Direction.earlier, from.end)
  } else {
    (Direction.later, from.start())
  }

  edge = near_edge + step(incident.length, direction)
  if (edge - edge_of(incident, side)) * side.sign < 0s {
    return beside(history, edge_of(incident, direction), direction, incident.length)
  }

  beside(history, edge, side, incident.length)
}
