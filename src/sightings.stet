// What one period shows of an incident.
import ./diagnosis { Diagnosis, Finding }
import ./lapses { Cause, Lapse }
import ./ledger { Counts }
import ./sites { Site }
import ./snapshots { Period, Snapshot }
import ./tallies { Fate, Symptom, Tally, trouble_extra }

pub type Kind = outage | loss | delay | unprobed | looped | dead_end

pub table kind_of_symptom(symptom: Symptom) -> Kind {
  :loss  => :loss
  :delay => :delay
}

pub table kind_of_lapse(cause: Cause) -> Kind {
  :unprobed(_) => :unprobed
  :looped(_)   => :looped
  :dead_end    => :dead_end
}

pub fn Kind.is_lapse(self) -> Bool { self is :unprobed | :looped | :dead_end }

pub data Sighting {
  period: Period,
  kind: Kind,
  site: Site,
  targets: List<Text>,
  // When the period first and last shows it.
  first: Duration,
  last: Duration,
  // This can only be compared with another of the same kind.
  severity: F64,
  // For loss, the direct probes of each stop on the way, ending with the blamed one.
  on_path: List<Tally> = [],
  // For loss, the blamed stop's probes without those that were lost in outages.
  outside_outages: Tally = Tally {},
  // True for loss that would be no trouble if those had been answered.
  is_just_outages: Bool = false,
}

pub fn of(found: Diagnosis) -> List<Sighting> {
  snapshot = found.snapshot
  found.findings.map(finding => of_finding(snapshot, finding))
    + snapshot.lapses.map(lapse => of_lapse(snapshot.period, lapse))
}

fn shows(fate: Fate, symptom: Symptom) -> Bool {
  match symptom {
    :loss => fate is :lost
    :delay => fate is :answered(_, extra) and extra >= trouble_extra
  }
}

fn of_finding(snapshot: Snapshot, finding: Finding) -> Sighting {
  stop = snapshot.stops[finding.origin]
  times = stop.readings
    .filter(reading => shows(reading.fate, finding.symptom))
    .map(reading => reading.sent)
  amount = match finding.symptom {
    :loss => stop.total.loss()
    :delay => stop.total.average_extra().map(extra => extra.float_seconds())
  }

  (some(first), some(last), some(severity)) =
    (times.min(), times.max(), amount) else panic("a stop is only blamed on evidence")
  var sighting = Sighting {
    period: snapshot.period,
    kind: kind_of_symptom(finding.symptom),
    site: finding.site(snapshot.stops),
    targets: stop.targets.map(target => snapshot.targets[target].name),
    first,
    last,
    severity,
  }

  if finding.symptom is :loss {
    sighting.on_path = snapshot.stops.filter_map(other => if stop.path.starts_with(other.path) {
      other.direct
    } else {
      none
    })

    sighting.outside_outages = snapshot.outside_outages(stop)

    // Among the few probes beside a long outage, normal loss would often look like trouble.
    lost = sighting.outside_outages.counts.lost
    counts = Counts { answered: stop.direct.counts.settled() - lost, lost }
    sighting.is_just_outages = not Tally { counts }.is_troubled(:loss)
  }

  sighting
}

fn of_lapse(period: Period, lapse: Lapse) -> Sighting {
  Sighting {
    period,
    kind: kind_of_lapse(lapse.cause),
    site: lapse.site(),
    targets: [lapse.target],
    first: lapse.first,
    last: lapse.last,
    severity: F64(lapse.sweeps),
  }
}
