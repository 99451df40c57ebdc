// Judges one target alone.
//
// Trouble has to show in its own probes. But one path can't show that a shared stop only ignores
// probes, or that a busy home spares other paths, so the rest of the tree stays on as a witness.
import ./diagnosis { Diagnosis, Finding, answers_normally, diagnose }
import ./narrowing { counts_only, recounted, toward }
import ./rulings { Ruling }
import ./snapshots { Snapshot }
import ./stops { Stop }
import ./trees { goes_through, is_tree, zones_lead_outward }

// Takes the diagnosis of every target.
pub fn on(name: Str, whole: Diagnosis) -> Diagnosis {
  proved require is_tree(whole.snapshot.stops) and zones_lead_outward(whole.snapshot.stops)

  // No probe that was sent toward another target is in any stop's counts.
  claim counts_only(result.snapshot, name)

  // A target that probes didn't get to, or that an outage cut off, gets no all-clear.
  claim if whole.snapshot.lapses.any(lapse => lapse.target == name) {
    not result.is_calm() and result.verdict is :trouble | :lapse
  }

  claim every outage in whole.snapshot.outages {
    if outage.parts.any(part => part.target == name) {
      not result.is_calm() and diagnosis.tells_of(result.verdict, outage)
    }
  }

  tree = judged_in_tree(whole.snapshot, name)
  (snapshot, findings) = (toward(tree.snapshot, name), findings_toward(tree, name))
  var verdict = diagnosis.verdict_of(snapshot, findings)
  if verdict is :calm
      and tree.findings.any(finding => may_reach(finding, tree.snapshot.stops, snapshot)) {
    verdict = :trouble_past_it
  }

  Diagnosis { snapshot, findings, verdict }
}

// The same for a listed incident's span, which keeps its row's verdict.
pub fn on_incident(name: Str, span: Diagnosis, ruling: Ruling) -> Diagnosis {
  proved require is_tree(span.snapshot.stops) and zones_lead_outward(span.snapshot.stops)

  claim counts_only(result.snapshot, name)
  claim if span.snapshot.lapses.any(lapse => lapse.target == name) { not result.is_calm() }
  claim every outage in span.snapshot.outages {
    if outage.parts.any(part => part.target == name) { not result.is_calm() }
  }

  claim result.verdict is :trouble | :lapse | :outage

  tree = ruling.apply_to(judged_in_tree(span.snapshot, name))
  Diagnosis {
    snapshot: toward(tree.snapshot, name),
    findings: findings_toward(tree, name),
    verdict: tree.verdict,
  }
}

// The whole tree's findings, when the stops on the target's path count only its probes.
fn judged_in_tree(whole: Snapshot, name: Str) -> Diagnosis {
  proved require is_tree(whole.stops) and zones_lead_outward(whole.stops)

  claim identical(result.snapshot, Snapshot {
    ..whole,
    stops: result.snapshot.stops,
    narrowing: result.snapshot.narrowing,
  })

  // A stop on that path isn't blamed for loss if a later one answers normally, toward any target.
  claim every finding in result.findings {
    origin = whole.stops[finding.origin]
    every later in whole.stops {
      if finding.symptom is :loss
          and origin.leads_to(whole.target_named(name))
          and goes_through(later, origin) {
        not answers_normally(later)
      }
    }
  }

  diagnose(recounted(whole, name), whole.stops)
}

fn findings_toward(tree: Diagnosis, name: Str) -> List<Finding> {
  stops = tree.snapshot.stops
  target = tree.snapshot.target_named(name)
  tree.findings
    .filter(finding => stops[finding.origin].leads_to(target))
    .map(finding => by_hop(finding, stops))
}

// On a single path, a stop's position goes by its hop.
fn by_hop(finding: Finding, stops: [Stop]) -> Finding {
  Finding {
    ..finding,
    origin: stops[finding.origin].hop() - 1,
    suspects: finding.suspects.map(at => Size(stops[at].hop() - 1)),
    earliest_stop: stops[finding.earliest_stop].hop() - 1,
  }
}

// A target that's on the way to others may be known to neglect probes. Its own then can't show
// whether it shares the trouble that's found past it.
fn may_reach(finding: Finding, stops: [Stop], alone: Snapshot) -> Bool {
  end = alone.stops.last() else return false
  end.path.starts_with(stops[finding.earliest_stop].path)
    and not end.total.is_normal(finding.symptom)
}
