// Moves through the history a period at a time, and looks for incidents.
import ./diagnosis { Diagnosis, Finding, diagnose }
import ./history { History }
import ./snapshots { Period, Snapshot }

pub table Direction | sign: Int {
  earlier           | -1
  later             | 1
}

// A period leaves out its own end, so the latest one ends just after the log does.
pub fn latest_end(history: History) -> Duration { history.timeline.now + 1us }

// Moves a period just far enough that it doesn't hang over either end of the log. If the log is too
// short for that, they end together.
pub fn within(history: History, period: Period) -> Period {
  Period { ..period, end: min(max(period.end, period.length), latest_end(history)) }
}

pub fn look_at(history: History, period: Period) -> Diagnosis {
  diagnose(Snapshot.of(history, period))
}

// Returns none at the end of the log.
fn neighbor(history: History, period: Period, direction: Direction) -> Diagnosis? {
  next = within(history, Period { ..period, end: period.end + period.length * direction.sign })
  if (next.end - period.end) * direction.sign <= 0s { return none }
  look_at(history, next)
}

// Finds the nearest trouble that isn't just more of what `from` has.
pub fn next_incident(history: History, from: Diagnosis, direction: Direction) -> Period? {
  var previous = copy from
  loop {
    current = try neighbor(history, previous.snapshot.period, direction)
    for finding in current.findings {
      if same_trouble(previous, current, finding) is none {
        return peak(history, current, finding, direction)
      }
    }

    previous = current
  }
}

// The first period that shows an incident may hold only its edge, so this goes on while it worsens.
fn peak(
  history: History,
  take start: Diagnosis,
  take first: Finding,
  direction: Direction,
) -> Period {
  var best = start, finding = first
  while neighbor(history, best.snapshot.period, direction) is some(next)
      and same_trouble(next, best, finding) is some(again)
      and severity(next, again) > severity(best, finding) {
    (best, finding) = (next, again)
  }

  best.snapshot.period
}

// Looks in `other` for a finding of the same symptom, that may begin at one of the same stops.
fn same_trouble(other: Diagnosis, own: Diagnosis, finding: Finding) -> Finding? {
  paths = finding.suspects.map(at => own.snapshot.stops[at].path)
  other.findings.first_where(candidate => {
    candidate.symptom == finding.symptom
      and candidate.suspects.any(at => paths.has(other.snapshot.stops[at].path))
  })
}

fn severity(found: Diagnosis, finding: Finding) -> F64 {
  total = found.snapshot.stops[finding.origin].total
  amount = match finding.symptom {
    :loss => total.loss()
    :delay => total.average_extra().map(extra => extra.float_seconds())
  }

  amount else panic("a stop is only blamed on evidence")
}

// The period of the same length that directly adjoins this one, if any of it is in the log.
fn adjoining(history: History, period: Period, direction: Direction) -> Period? {
  next = Period { ..period, end: period.end + period.length * direction.sign }
  if is_in_log(history, next) { next } else { none }
}

fn is_in_log(history: History, period: Period) -> Bool {
  period.end > 0s and period.start() < latest_end(history)
}

// Finds a calm period outside the incident. One on the same paths is best, and then one without
// even slight trouble. Among equals it takes the nearest before the incident, or else the nearest
// after.
pub fn calm_period(history: History, incident: Snapshot) -> Diagnosis? {
  var best: Diagnosis? = none
  for direction in Direction.all {
    var period = incident.period
    while adjoining(history, period, direction) is some(next) {
      period = next
      candidate = look_at(history, period)
      if not candidate.is_calm() { continue }
      merits = merits_of(candidate, incident)
      if merits == (true, true) { return candidate }
      if best is some(rival) and merits <= merits_of(rival, incident) { continue }
      best = candidate
    }
  }

  best
}

fn merits_of(candidate: Diagnosis, incident: Snapshot) -> (Bool, Bool) {
  has_same_paths = incident.stops.all(stop => candidate.snapshot.position_of(stop) is not none)
  (has_same_paths, candidate.verdict is not :slight)
}

// Moves a period by `distance`, and on past the incident if they would overlap. Returns none if
// that leaves the log.
pub fn step_around(
  history: History,
  from: Period,
  incident: Period,
  direction: Direction,
  distance: Duration,
) -> Period? {
  next = Period { ..from, end: from.end + distance * direction.sign }
  if next.start() < incident.end and incident.start() < next.end {
    return adjoining(history, incident, direction)
  }

  if is_in_log(history, next) { next } else { none }
}
