// What's shown as a tree: an ordinary period, or a listed incident.
import ./diagnosis { Diagnosis }
import ./explain
import ./focus
import ./history { History }
import ./incidents { Incident }
import ./judging
import ./rulings { Ruling }
import ./snapshots { Snapshot }
import ./trees { is_tree, zones_lead_outward }

// A period's words come from its diagnosis. An incident's come from its row's ruling, and its
// diagnosis has the tree of its span, marked as that ruling says.
pub type Scene = period(Diagnosis) | incident(Diagnosis, Ruling)

// The ruling gives the verdict, so no outage needs weighing.
pub fn Scene.of_incident(history: History, incident: Incident) -> Scene {
  var span = incident.ruling.apply_to(judging.for_scanning(history, incident.period))
  span.snapshot.stamp = incident.span.to
  :incident(span, incident.ruling)
}

pub fn Scene.diagnosis(self) -> read Diagnosis {
  match self {
    :period(found) | :incident(found, _) => found
  }
}

pub fn Scene.snapshot(self) -> read Snapshot { @diagnosis().snapshot }

// Takes a scene of every target, and shows just this one.
pub fn Scene.toward(self, name: Str) -> Scene {
  proved require is_tree(@snapshot().stops) and zones_lead_outward(@snapshot().stops)

  match self {
    :period(found) => :period(focus.on(name, found))
    :incident(span, ruling) => :incident(focus.on_incident(name, span, ruling), ruling)
  }
}

pub fn Scene.headline(self) -> Text {
  match self {
    :period(found) => explain.headline(found)
    :incident(_, ruling) => ruling.headline
  }
}

// The reasons for the headline, most important first, with a paragraph for each.
pub fn Scene.reasons(self) -> List<Text> {
  match self {
    :period(found) => explain.reasons(found)
    :incident(span, ruling) => incident_reasons(span, ruling)
  }
}

fn incident_reasons(span: Diagnosis, ruling: Ruling) -> List<Text> {
  var paragraphs = List<Text>()

  // A row's headline stays, so this has to be said here.
  if span.snapshot.stops.is_empty() and span.snapshot.only() is some(name) {
    paragraphs.push(explain.none_toward(name))
  }

  paragraphs.extend(ruling.reasons)
  has_others = span.findings.any(finding => {
    (finding.symptom is :delay) != (ruling.kind is :delay)
      or not ruling.sites.has(finding.site(span.snapshot.stops))
  })

  if has_others {
    paragraphs.push("The tree marks all the loss and delay of that time, whatever caused it.")
  }

  paragraphs + explain.remarks(span)
}
