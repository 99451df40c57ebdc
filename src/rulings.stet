// Judges one incident, apart from whatever else went wrong at the time.
import ./blame
import ./cuts { leave_out_outages }
import ./diagnosis { Diagnosis, Finding, Verdict, diagnose }
import ./explain
import ./faults
import ./history { History }
import ./lapse_wording
import ./lapses { Lapse, LapseKind }
import ./outages { Outage }
import ./periods { Period }
import ./sightings { Kind, kind_of_symptom }
import ./sites { Site, shared_hops }
import ./snapshots { Snapshot }
import ./steady { Block, SteadyLoss }
import ./stops { Stop }
import ./tallies { Symptom }
import ./zones { ZoneRange }

// An incident's verdict. It keeps its sentences, since the snapshot that they come from can be as
// large as the log. A lapse has one site, and no zones.
pub data Ruling {
  kind: Kind,
  sites: List<Site>,
  zones: ZoneRange?,
  is_confirmed: Bool = true,
  headline: Text,
  reasons: List<Text>,
} where not sites.is_empty()

// `around` is the span with some time on each side, and `worst` is the period that showed it most.
pub data Question {
  kind: Kind,
  site: Site,
  span: Period,
  around: Period,
  worst: Period,
  worst_site: Site,
  // The hop of a stop whose steady loss would explain one of its periods.
  source: Size? = none,
  // Loss is judged without the probes that were lost in outages, unless those are part of it.
  span_has_outages: Bool = false,
  worst_has_outages: Bool = false,
}

// Its ruling depends on no probe that was sent from this time on.
pub fn Question.horizon(self) -> Duration {
  end = max(@around.end, @worst.end)
  if @kind is :loss { end + steady.reach + outages.margin } else { end }
}

pub fn of_outage(outage: Outage) -> Ruling {
  Ruling {
    kind: :outage,
    sites: outage.sites(),
    zones: outage.zones(),
    headline: explain.outage_headline([outage.zones()]).join(" "),
    reasons: [explain.describe_outage(outage)],
  }
}

pub fn decide(history: History, blocks: [Block], question: Question) -> Ruling {
  (kind, has_outages) = (question.kind, question.span_has_outages)
  var span = evidence(history, question.span, kind, has_outages)
  if is_long_and_slight(question, span) {
    steady_loss = SteadyLoss.around(blocks, question.span)
    span.count_slight_loss(path => steady_loss.is_ignoring(path))
  }

  was_busy = span.stops.any(stop => stop.busy.counts.sent() > 0)
  found = if was_busy and kind is not :lapse(_) {
    diagnose(span, evidence(history, question.around, kind, has_outages).stops)
  } else {
    diagnose(span)
  }

  if ruling_in(found, blocks, question, question.site) is some(ruling) { return ruling }
  period = evidence(history, question.worst, kind, question.worst_has_outages)
  var worst = ruling_in(diagnose(period), blocks, question, question.worst_site)
    else panic("that period showed it")
  worst.reasons.push(
    "That's judged on its worst period, since it's too short or slight as a whole."
  )
  worst
}

// Loss that lasts this long has enough probes to be placed, even if it's slight as a whole.
const long_loss = 10m

fn is_long_and_slight(question: Question, span: Snapshot) -> Bool {
  question.kind is :loss
    and question.span.length >= long_loss
    and [question.site, question.worst_site].any(site => {
      span.end_of(site.path) is some(at) and not span.stops[at].direct.is_troubled(:loss)
    })
}

fn evidence(history: History, period: Period, kind: Kind, has_outages: Bool) -> Snapshot {
  var snapshot = Snapshot.of(history, period)
  if kind is :loss and not has_outages { leave_out_outages(edit snapshot) }
  snapshot
}

fn ruling_in(take found: Diagnosis, blocks: [Block], question: Question, site: Site) -> Ruling? {
  if question.kind is :lapse(kind) {
    lapse_in(found.snapshot, kind, site)
  } else {
    trouble_in(found, blocks, question, site)
  }
}

fn lapse_in(snapshot: Snapshot, kind: LapseKind, site: Site) -> Ruling? {
  own = snapshot.lapses
    .filter(lapse => lapse.kind() == kind and lapse.site() == site)
    .map(lapse => Lapse { ..lapse, is_over: false })
  if own.is_empty() { return none }
  Ruling {
    kind: :lapse(kind),
    sites: [site],
    zones: none,
    headline: lapse_wording.headlines(own).join(" "),
    reasons: Set.of(own.map(lapse => lapse_wording.describe(lapse))).keys(),
  }
}

fn trouble_in(take found: Diagnosis, blocks: [Block], question: Question, site: Site) -> Ruling? {
  kind = question.kind
  stops = found.snapshot.stops
  alike = found.findings.filter(finding => {
    kind_of_symptom(finding.symptom) == kind and finding.site(stops).meets(site)
  })

  // Of two faults on one path, this is the one that's closer to its stop.
  depth = try alike.map(finding => shared_hops(stops[finding.origin].path, site.path)).max()
  found.findings =
    alike.filter(finding => shared_hops(stops[finding.origin].path, site.path) == depth)
  if kind is :loss {
    steady_loss = SteadyLoss.around(blocks, found.snapshot.period)
    found.findings =
      found.findings.map(finding => allowing_for(steady_loss, question.source, stops, finding))
  }

  own = faults.of(found)
  leads = own.map(fault => fault.lead)
  Ruling {
    kind,
    sites: (leads + own.flat_map(fault => fault.others)).map(finding => finding.site(stops)),
    zones: ZoneRange.around(leads.map(lead => lead.zones)),
    is_confirmed: leads[0].is_confirmed,
    headline: explain.trouble_headline(leads).join(" "),
    reasons: own.map(fault => explain.describe_fault(found.snapshot, fault)),
  }
}

// A row doesn't rule out a stop whose steady loss could have given the loss that it's judged on,
// nor the `source` of any of its periods.
fn allowing_for(
  steady_loss: SteadyLoss,
  source: Size?,
  stops: [Stop],
  finding: Finding,
) -> Finding {
  origin = stops[finding.origin]
  own = steady_loss.source_of(origin.path, origin.direct) else origin.hop()
  finding.reaching_back_to(stops, min(own, source else own))
}

table verdict_for(kind: Kind) -> Verdict {
  :outage         => :outage
  :loss or :delay => :trouble
  :lapse(_)       => :lapse
}

// Gives the incident's span this verdict, in place of whatever the span alone says of that trouble.
pub fn Ruling.apply_to(self, take span: Diagnosis) -> Diagnosis {
  stops = span.snapshot.stops
  own = @sites.filter_map(site => @finding_at(span.snapshot, site))
  others = span.findings.filter(other => not own.any(finding => {
    finding.symptom == other.symptom and finding.site(stops).meets(other.site(stops))
  }))

  Diagnosis { snapshot: take span.snapshot, findings: own + others, verdict: verdict_for(@kind) }
}

// Returns none for a lapse, or if the snapshot's paths no longer go by way of this site.
fn Ruling.finding_at(self, snapshot: Snapshot, site: Site) -> Finding? {
  range = try @zones
  origin = try snapshot.end_of(site.path)
  earliest = try snapshot.end_of(site.path[..site.earliest_hop])
  symptom: Symptom = if @kind is :delay { :delay } else { :loss }
  suspects = blame.suspects(snapshot.stops, earliest, origin, symptom)
  Finding {
    symptom,
    origin,
    suspects,
    earliest_stop: earliest,
    zones: range,
    load_link: :unknown,
    is_confirmed: @is_confirmed,
  }
}
