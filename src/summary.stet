// The words for the list of incidents, which the screen and the saved summary share.
import time
import unicode
import ./explain
import ./history { History }
import ./incidents { Incident }
import ./lapse_wording
import ./lapses { LapseKind }
import ./reports { wrapped }
import ./sightings { Kind }
import ./spans { Span }
import ./totals { Total, Totals }
import ./wording

pub fn coverage(totals: Totals) -> Text {
  "The log covers {wording.duration(totals.log.length())}, from {dated(totals.log)} UTC."
}

fn dated(span: Span) -> Text {
  (first_day, last_day) = (time.date(span.from), time.date(span.to))
  end_day = if last_day == first_day { "" } else { "{last_day} " }
  "{first_day} {wording.clock(span.from)} to {end_day}{wording.clock(span.to)}"
}

pub fn headline(totals: Totals) -> Text {
  if totals.is_all_clear() {
    return "There are no incidents in the {wording.duration(totals.log.length())}."
  }

  if totals.all.count == 0 {
    return "No incidents were found, but not everything could be judged."
  }

  "Total time in trouble: {time_of(totals.all)}, in {count_of(totals.all)}."
}

fn count_of(total: Total) -> Text { total.count.with_noun("incident", "incidents") }

fn time_of(total: Total) -> Text { wording.duration(1s * total.seconds) }

// A line for each zone or range of zones that has incidents, and one for any lapses.
pub fn total_lines(totals: Totals) -> List<Text> {
  rows: List<List<Text>> = totals.by_zones.map(((zones, total)) => [
    capitalized(zones.map(range => wording.place_of(range)) else lapse_wording.total_label),
    count_of(total),
    time_of(total),
  ])

  table_text = unicode.format_table(rows, [])
  table_text.lines().map(line => "{line}")
}

// A line for each target that has unjudged time, or one for them all if that's over `max_lines`.
pub fn unjudged_lines(totals: Totals, max_lines: Int = Int.max_value()) -> List<Text> {
  all = totals.unjudged.filter(own => own.seconds > 0)
  if all.size <= max_lines {
    return all.map(
      own => "{own.target} couldn't be judged for {wording.duration(1s * own.seconds)}."
    )
  }

  names = wording.listed(all.map(own => own.target))
  longest = all.map(own => own.seconds).max() else panic("there are several")
  ["{names} couldn't be judged for up to {wording.duration(1s * longest)}."]
}

fn capitalized(words: Str) -> Text { words[..1].upper_ascii() + words[1..] }

// An incident's kind, and its zones or else its targets.
pub fn what(incident: Incident) -> Text {
  ruling = incident.ruling
  name = match ruling.kind {
    :outage => "outage"
    :loss => "loss"
    :delay => "delay"
    :lapse(kind) => return lapse_wording.row_title(kind, incident.targets)
  }

  doubt = if ruling.is_confirmed { "" } else { "possible " }
  range = ruling.zones else panic("only a lapse has no zones")
  capitalized("{doubt}{name} {wording.place_of(range)}")
}

// An incident's stop, and its targets unless `what` has them.
pub fn whereabouts(incident: Incident) -> Text {
  sites = incident.ruling.sites
  if incident.ruling.kind is :lapse(kind) {
    return lapse_wording.row_whereabouts(kind, sites[0].path)
  }

  stops = Set.of(sites.filter_map(site => wording.end_of(site.path))).keys()
  at = if sites.any(site => site.earliest_hop < site.path.size) { "At or before" } else { "At" }
  "{at} {wording.all_listed(stops)}, toward {wording.all_listed(incident.targets)}."
}

table meaning(kind: Kind) -> Str {
  :outage     => "In an outage, no test message got through."
  :loss       => "Loss means that some test messages didn't come back."
  :delay      => "Delay means that test messages took much longer than usual."
  :lapse(own) => lapse_wording.meaning(own)
}

// The summary that's saved, for a customer to read.
pub fn write(history: History, incidents: [Incident], totals: Totals) -> Text {
  var parts: List<Text> = ["Connection summary", wrapped(coverage(totals)), headline(totals)]
  if not incidents.is_empty() { parts.push(total_lines(totals).join("\n")) }
  unjudged = unjudged_lines(totals).map(line => wrapped(line))
  if not unjudged.is_empty() { parts.push(unjudged.join("\n")) }
  for at, incident in incidents {
    mark = if incident.may_continue(totals.log) { ", perhaps continuing" } else { "" }
    heading = "{at + 1}. {dated(incident.span)} ({wording.duration(incident.span.length())}{mark})"
    parts.push("{heading}\n{wrapped("{what(incident)}.")}\n{wrapped(whereabouts(incident))}")
  }

  parts.append(remarks(history, incidents, totals).map(remark => wrapped(remark)))
  "{parts.join("\n\n")}\n"
}

fn remarks(history: History, incidents: [Incident], totals: Totals) -> List<Text> {
  var terms =
    "This comes from test messages that were sent to each stop on the way from the home to"
      + " a destination. Hop 1 is the first stop."
  kinds: List<Kind> = [:outage, :loss, :delay]
  for kind in kinds + LapseKind.all.map(own => Kind.lapse(own)) {
    if incidents.any(incident => incident.ruling.kind == kind) { terms.add(" {meaning(kind)}") }
  }

  if incidents.any(incident => incident.ruling.zones is none) {
    terms.add(" {lapse_wording.definition}")
  }

  var found: List<Text> = [terms]
  if incidents.any(incident => not incident.ruling.is_confirmed) {
    found.push(
      "Possible trouble shows only at the last stop that answers, which may just be neglecting test messages."
    )
  }

  if incidents.sum(incident => incident.span.length().seconds()) > totals.all.seconds {
    found.push("Some incidents overlap. No total counts the same time twice.")
  }

  is_outside =
    incidents.any(incident => incident.ruling.zones?.farthest is some(:provider | :beyond))
  if is_outside and history.networks.provider.is_empty() { found.push(explain.guessed_provider) }
  if wording.log_damage(history) is some(damage) {
    found.push("Some of the log couldn't be used. {damage}")
  }

  found
}
