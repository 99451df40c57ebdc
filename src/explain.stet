// Puts a diagnosis into plain sentences.
import time
import ./cuts { outside_outages }
import ./diagnosis { Diagnosis, Finding, LoadLink }
import ./faults { Fault }
import ./lapse_wording
import ./outages { Outage }
import ./snapshots { Snapshot }
import ./stops { Stop }
import ./wording { milliseconds }
import ./zones { Zone, ZoneRange }

pub fn headline(found: Diagnosis) -> Text {
  only = found.snapshot.only()
  match found.verdict {
    :no_probes if only is some(name) => none_toward(name)
    :no_probes => "No probes were sent in this period."
    :too_few_probes => "There are too few probes in this period to judge."
    :trouble | :lapse | :outage => incident_headline(found)
    :unanswered if only is some(name) =>
      "{name} hasn't answered. The way to it is down, or its far stops ignore probes."
    :unanswered if found.is_calm() => "No trouble found, but not every target answers."
    :unanswered => "No target has answered. The line is down, or the far stops ignore probes."
    :trouble_past_it =>
      "Trouble that shows on another path may begin on the way to {only else panic("it's alone")}."
    :slight => "There's slight loss or delay, too little to call trouble."
    :partly_judged => "No trouble found, but some targets have too few probes to judge."
    :calm if only is some(name) => "No trouble found on the way to {name}."
    :calm => "No trouble found."
  }
}

fn incident_headline(found: Diagnosis) -> Text {
  untold = untold_outages(found)
  leads = faults.of(found).map(fault => fault.lead)
  sentences = trouble_headline(leads.filter(lead => not is_due_to(untold, lead, found.snapshot)))
    + lapse_wording.headlines(found.snapshot.lapses)
    + outage_headline(untold.map(outage => outage.zones()))
  sentences.join(" ")
}

// True if the finding is only the loss of outages, and each of those is told by itself.
fn is_due_to(told: [Outage], finding: Finding, snapshot: Snapshot) -> Bool {
  site = finding.site(snapshot.stops)
  count = told.count(outage => outage.meets(site))
  finding.symptom is :loss
    and count > 0
    and count == snapshot.outages.count(outage => outage.meets(site))
    and not outside_outages(snapshot, snapshot.stops[finding.origin]).is_troubled(:loss)
}

// If the prober gave up past a stop, the later ones seem normal and it's no suspect. An outage
// there then says more than the loss does.
fn places_better(outage: Outage, finding: Finding, stops: [Stop]) -> Bool {
  outage.leads.any(lead => {
    stops[finding.origin].path.starts_with(lead.site.path)
      and not finding.suspects.any(at => stops[at].path == lead.site.path)
  })
}

pub fn none_toward(target: Str) -> Text { "No probes were sent toward {target} in this period." }

// Returns one sentence, or none if there are no findings.
pub fn trouble_headline(findings: [Finding]) -> List<Text> {
  if findings.is_empty() { return [] }
  var certain = List<Text>(), possible = List<Text>()
  for finding in findings {
    edit places = if finding.is_confirmed { certain } else { possible }
    places.push_unique(wording.place_of(finding.zones))
  }

  if certain.is_empty() { return ["Trouble may begin {possible.join(", and also ")}."] }
  ["Trouble begins {certain.join(", and also ")}."]
}

// The outages that no loss already accounts for.
fn untold_outages(found: Diagnosis) -> List<Outage> {
  stops = found.snapshot.stops
  var untold = found.snapshot.outages.filter(outage => outage.standing is not :part_of_loss)
  for finding in found.findings {
    if finding.symptom is not :loss { continue }
    site = finding.site(stops)
    untold.retain(outage => not outage.meets(site) or places_better(outage, finding, stops))
  }

  untold
}

// Takes each outage's zones. Returns one sentence, or none if there are no outages.
pub fn outage_headline(ranges: [ZoneRange]) -> List<Text> {
  if ranges.is_empty() { return [] }
  places = Set.of(ranges).keys().map(range => wording.place_of(range)).join(", and also ")
  ["There {if ranges.size == 1 { "was an outage" } else { "were outages" }} {places}."]
}

pub fn describe_outage(outage: Outage) -> Text {
  stops = Set.of(outage.sites().filter_map(site => wording.end_of(site.path))).keys()
  var text = "An outage lost every probe toward {wording.listed(outage.targets())}, from"
    + " {wording.listed(stops)} on."
  sooner = outage.sites().filter(site => site.earliest_hop < site.path.size)
  if sooner.map(site => site.earliest_hop).min() is some(hop) {
    text.add(" It may begin as early as hop {hop}.")
  }

  if outage.leads.any(lead => lead.may_be_load) { text.add(load_remark(:maybe_when_busy, :home)) }
  text
}

pub const guessed_provider =
  "The log doesn't name the provider's networks, so where they end is a guess."

// The reasons for the headline, most important first, with a paragraph for each.
pub fn reasons(found: Diagnosis) -> List<Text> {
  snapshot = found.snapshot
  untold = untold_outages(found)
  faults.of(found).map(fault => describe_fault(snapshot, fault))
    + snapshot.lapses.map(lapse => lapse_wording.describe(lapse))
    + Set.of(untold.map(outage => describe_outage(outage))).keys()
    + remarks(found, untold)
}

// The paragraphs that follow those on the trouble. `outages` are any that were told apart from the
// findings.
pub fn remarks(found: Diagnosis, outages: [Outage] = []) -> List<Text> {
  snapshot = found.snapshot
  var paragraphs = List<Text>()
  is_outside = found.findings.any(finding => finding.zones.farthest is not :home)
    or outages.any(outage => outage.zones().farthest is not :home)
    or snapshot.lapses.any(
      lapse => lapse.cause is :looped(members) and members.any(member => member.zone is not :home)
    )
  if snapshot.provider_is_guessed and is_outside { paragraphs.push(guessed_provider) }

  if busy_and_idle(found) is some(comparison) { paragraphs.push(comparison) }
  for target in snapshot.targets {
    if snapshot.only() is some(name) and name != target.name { continue }
    changed = target.changed else continue
    paragraphs.push(
      "The path to {target.name} changed at {wording.clock(changed)}, and its numbers start then."
    )
  }

  paragraphs
}

pub fn describe_fault(snapshot: Snapshot, fault: Fault) -> Text {
  describe(snapshot, fault.lead) + describe_others(snapshot, fault)
}

fn describe(snapshot: Snapshot, finding: Finding) -> Text {
  origin = snapshot.stops[finding.origin]
  amount = match finding.symptom {
    :loss => "Loss of {wording.measure(origin.total, :loss)}"
    :delay =>
      "An extra {milliseconds(origin.total.average_extra() else panic("it has replies"))} of delay"
  }

  var text = "{amount} shows at {located(origin)}"
  if finding.is_confirmed {
    targets = origin.targets.map(target => snapshot.targets[target].name)
    text.add(" and continues toward {wording.listed(targets)}.")
  } else {
    text.add(". No later stop confirms it, so that stop may only be neglecting probes.")
  }

  first_hop = snapshot.stops[finding.suspects[0]].hop()
  if first_hop < origin.hop() { text.add(" It may begin as early as hop {first_hop}.") }
  if finding.earliest_stop < finding.suspects[0] {
    text.add(" The probes can't rule out that it begins sooner.")
  }

  text + load_remark(finding.load_link, finding.zones.nearest)
}

fn describe_others(snapshot: Snapshot, fault: Fault) -> Text {
  if fault.others.is_empty() { return "" }
  names = fault.others.map(other => located(snapshot.stops[other.origin]))
  text = " The same fault would explain the {fault.lead.symptom.name} at {wording.listed(names)}"
  if fault.others.any(other => Int(other.zones.farthest) > Int(fault.lead.zones.farthest)) {
    "{text}, though a second one farther on isn't ruled out."
  } else {
    "{text}."
  }
}

table load_remark(link: LoadLink, nearest: Zone) -> Str {
  :only_when_busy  | :home => " It comes when the home is busy, which points to its own traffic."
  :only_when_busy  | _     => " It came while the home was busy, but past the home's own line."
  :maybe_when_busy | :home => " The home was busy, so its own traffic may be the cause."
  :also_when_idle  | _     => " It's there even when the home is idle."
  _                | _     => ""
}

pub fn located(stop: Stop) -> Text { "{wording.address(stop)} (hop {stop.hop()})" }

// Compares delay at the nearest stop outside the home, since that's where a full line shows.
fn busy_and_idle(found: Diagnosis) -> Text? {
  for at, stop in found.snapshot.stops {
    if stop.zone is :home or found.role(at, :delay) is :harmless { continue }
    busy = stop.busy.average_round_trip() else continue
    idle = stop.idle.average_round_trip() else continue
    return "A round trip to hop {stop.hop()} takes {milliseconds(busy)} when the home is busy,"
      + " and {milliseconds(idle)} when it's idle."
  }

  none
}

// Sets the stops that are blamed beside the same stops in another period.
pub fn comparison(incident: Diagnosis, other: Diagnosis) -> List<Text> {
  var paragraphs: List<Text> = [
    if other.is_calm() {
      "Compared with the calm {period(other.snapshot)}."
    } else {
      "Compared with the {period(other.snapshot)}, which wasn't calm. {headline(other)}"
    },
  ]
  for finding in incident.findings {
    stop = incident.snapshot.stops[finding.origin]
    if other.snapshot.position_of(stop) is none {
      paragraphs.push(
        "The paths didn't reach {located(stop)} the same way then, so it can't be compared."
      )
      continue
    }

    before = wording.measure_at(other.snapshot, stop, finding.symptom)
    during = wording.measure(stop.total, finding.symptom)
    paragraphs.push(
      "At {located(stop)}, {finding.symptom.name} was {before} then, and {during} in the incident."
    )
  }

  paragraphs
}

// Says when a snapshot is from, as in "2 min up to 2027-01-07 20:04:00 UTC".
pub fn period(snapshot: Snapshot) -> Text {
  end = snapshot.stamp else return "Nothing in the log yet"
  "{wording.duration(snapshot.period.length)} up to {time.date(end)} {wording.clock(end)} UTC"
}
