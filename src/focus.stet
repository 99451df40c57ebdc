// Judges one target alone.
//
// Trouble has to show in its own probes. But one path can't show that a shared stop only ignores
// probes, or that a busy home spares other paths, so the rest of the tree stays on as a witness.
import ./blame
import ./diagnosis { Diagnosis, Finding, diagnose }
import ./snapshots { Snapshot, Stop }
import ./tallies { Symptom }

// Takes the diagnosis of every target. A listed incident keeps its row's verdict.
pub fn on(name: Str, whole: Diagnosis) -> Diagnosis {
  target = whole.snapshot.target_named(name)
  var tree = diagnose(recounted(whole.snapshot, target), whole.snapshot.stops)
  if whole.ruling is some(ruling) { tree = ruling.apply_to(tree) }

  stops = tree.snapshot.stops
  snapshot = tree.snapshot.toward(name)
  findings = tree.findings
    .filter(finding => stops[finding.origin].leads_to(target))
    .map(finding => by_hop(finding, stops))
  var verdict = if tree.ruling is none {
    diagnosis.verdict_of(snapshot, findings)
  } else {
    tree.verdict
  }

  if verdict is :calm and tree.findings.any(finding => may_reach(finding, stops, snapshot)) {
    verdict = :trouble_past_it
  }

  Diagnosis { snapshot, findings, verdict, ruling: tree.ruling }
}

// The same tree, in which the stops on the target's path count only its probes.
fn recounted(whole: Snapshot, target: Size?) -> Snapshot {
  var tree = Snapshot {
    ..whole,
    stops: whole.stops.map(stop => if stop.leads_to(target) {
      stop.counting_only(target)
    } else {
      stop
    }),
  }

  for at, stop in whole.stops {
    if not stop.leads_to(target) { continue }
    tree.stops[at].cleared_of = Symptom.all.filter(symptom => {
      blame.is_cleared(whole.stops, at, symptom) or blame.is_cleared(tree.stops, at, symptom)
    })
  }

  tree
}

// On a single path, a stop's position goes by its hop.
fn by_hop(finding: Finding, stops: [Stop]) -> Finding {
  Finding {
    ..finding,
    origin: stops[finding.origin].hop() - 1,
    suspects: finding.suspects.map(at => Size(stops[at].hop() - 1)),
    earliest: stops[finding.earliest].hop() - 1,
  }
}

// A target that's on the way to others may be known to neglect probes. Its own then can't show
// whether it shares the trouble that's found past it.
fn may_reach(finding: Finding, stops: [Stop], alone: Snapshot) -> Bool {
  end = alone.stops.last() else return false
  end.path.starts_with(stops[finding.earliest].path) and not end.total.is_normal(finding.symptom)
}
