// What one period shows of an incident.
import ./cuts { leave_out_outages, outside_outages, was_cut }
import ./diagnosis { Diagnosis, Finding, diagnose }
import ./lapses { Lapse, LapseKind }
import ./ledger { Counts }
import ./outages { Outage }
import ./periods { Period }
import ./sites { Site }
import ./snapshots { Snapshot }
import ./tallies { Fate, Symptom, Tally, trouble_extra }
import ./trees { is_tree, zones_lead_outward }

pub type Kind = outage | loss | delay | lapse(LapseKind)

pub table kind_of_symptom(symptom: Symptom) -> Kind {
  :loss  => :loss
  :delay => :delay
}

pub data Sighting {
  period: Period,
  kind: Kind,
  site: Site,
  targets: List<Text>,
  // When the period first and last shows it.
  first: Duration,
  last: Duration,
  // This can only be compared with another of the same kind.
  severity: F64,
  // For loss, the direct probes of each stop on the way, ending with the blamed one.
  on_path: List<Tally> = [],
  // For loss, the blamed stop's probes without those that were lost in outages.
  outside_outages: Tally = Tally {},
  // True if this is the loss of those outages. If the rest is trouble too, it has its own sighting.
  is_just_outages: Bool = false,
  // The hop whose steady loss would explain it. The survey sets this, from the periods around it.
  source: Size? = none,
}

// True if the outage began amid this loss, which may have caused it by chance.
pub fn Sighting.explains(self, outage: Outage) -> Bool {
  @first <= outage.start <= @last and outage.may_be_chance(@site.path, @outside_outages)
}

// A stop's outages and its other loss may begin at different stops, so each is seen by itself.
pub fn of(found: Diagnosis) -> List<Sighting> {
  proved require is_tree(found.snapshot.stops) and zones_lead_outward(found.snapshot.stops)

  snapshot = found.snapshot
  seen = found.findings.filter_map(finding => {
    if finding.symptom is :loss and not snapshot.outages.is_empty() {
      of_outages(snapshot, finding)
    } else {
      of_finding(snapshot, finding)
    }
  })

  loss_beside_outages(found) + seen + snapshot.lapses.map(lapse => of_lapse(snapshot.period, lapse))
}

fn shows(fate: Fate, symptom: Symptom) -> Bool {
  match symptom {
    :loss => fate is :lost
    :delay => fate is :answered(_, extra) and extra >= trouble_extra
  }
}

fn of_finding(snapshot: Snapshot, finding: Finding) -> Sighting {
  stop = snapshot.stops[finding.origin]
  times = stop.readings
    .filter(reading => shows(reading.fate, finding.symptom))
    .map(reading => reading.sent)
  amount = match finding.symptom {
    :loss => stop.total.loss()
    :delay => stop.total.average_extra().map(extra => extra.float_seconds())
  }

  (some(first), some(last), some(severity)) =
    (times.min(), times.max(), amount) else panic("a stop is only blamed on evidence")
  var sighting = Sighting {
    period: snapshot.period,
    kind: kind_of_symptom(finding.symptom),
    site: finding.site(snapshot.stops),
    targets: stop.targets.map(target => snapshot.targets[target].name),
    first,
    last,
    severity,
  }

  if finding.symptom is :loss {
    sighting.on_path = snapshot.stops.filter_map(other => if stop.path.starts_with(other.path) {
      other.direct
    } else {
      none
    })

    sighting.outside_outages = outside_outages(snapshot, stop)
  }

  sighting
}

// Returns none if the blamed stop had no outage.
fn of_outages(snapshot: Snapshot, finding: Finding) -> Sighting? {
  if not was_cut(snapshot, snapshot.stops[finding.origin]) { return none }
  Sighting { ..of_finding(snapshot, finding), is_just_outages: true }
}

// The loss that a period with outages would show without them.
fn loss_beside_outages(found: Diagnosis) -> List<Sighting> {
  proved require is_tree(found.snapshot.stops) and zones_lead_outward(found.snapshot.stops)

  has_loss = found.findings.any(finding => finding.symptom is :loss)
  if not has_loss or found.snapshot.outages.is_empty() { return [] }
  var snapshot = copy found.snapshot
  leave_out_outages(edit snapshot)
  rest = diagnose(snapshot)
  rest.findings.filter_map(finding => {
    // Among the few probes beside a long outage, normal loss would often look like trouble.
    lost = rest.snapshot.stops[finding.origin].direct.counts.lost
    sent = found.snapshot.stops[finding.origin].direct.counts.settled()
    is_trouble = Tally { counts: Counts { answered: sent - lost, lost } }.is_troubled(:loss)
    if finding.symptom is :loss and is_trouble { of_finding(rest.snapshot, finding) } else { none }
  })
}

fn of_lapse(period: Period, lapse: Lapse) -> Sighting {
  Sighting {
    period,
    kind: :lapse(lapse.kind()),
    site: lapse.site(),
    targets: [lapse.target],
    first: lapse.first,
    last: lapse.last,
    severity: F64(lapse.sweeps),
  }
}
