// Gathers the findings that one fault would explain.
//
// A stop that ignores probes is never blamed. So if paths fork there, trouble on the way into it is
// found once on each path.
import ./blame
import ./diagnosis { Diagnosis, Finding }
import ./stops { Stop }
import ./tallies { Symptom }

// `lead` is the finding that places the fault best.
pub data Fault { lead: Finding, others: List<Finding> = [] }

// The confirmed faults come first, and then they go from the home outward.
pub fn of(found: Diagnosis) -> List<Fault> {
  // No finding is left out.
  claim result.sum(fault => 1 + fault.others.size) == found.findings.size

  stops = found.snapshot.stops
  pairs = Symptom.all.map(symptom => blame.candidates(stops, symptom).pow(2))
  surest_first = found.findings.sorted_by(finding => {
    (not finding.is_confirmed, Int(finding.zones.farthest) - Int(finding.zones.nearest))
  })

  var faults = List<Fault>()
  for finding in surest_first {
    tries = pairs[Int(finding.symptom)]
    if faults.find_where(fault => may_be_one(stops, fault.lead, finding, tries)) is some(at) {
      faults[at].others.push(finding)
    } else {
      faults.push(Fault { lead: finding })
    }
  }

  faults.sort_by(fault => (not fault.lead.is_confirmed, Int(fault.lead.zones.nearest)))
  faults
}

fn may_be_one(stops: [Stop], a: Finding, b: Finding, tries: Int) -> Bool {
  // If there's a stop where both may begin, this is one.
  start = stops[max(a.earliest_stop, b.earliest_stop)]
  a.symptom == b.symptom
    and stops[a.origin].path.starts_with(start.path)
    and stops[b.origin].path.starts_with(start.path)
    and not blame.differ_clearly(stops[a.origin], stops[b.origin], a.symptom, tries)
}
