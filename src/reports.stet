// The explanation that's saved, as plain text that can be pasted into a ticket.
import io
import time
import unicode
import unicode/wrapping
import ./diagnosis { Diagnosis }
import ./explain
import ./ledger { Counts }
import ./scenes { Scene }
import ./snapshots { Snapshot }
import ./tallies { Symptom }
import ./tree_view
import ./wording
import ./zones { Zone }

const line_width = 78.0

table zone_name(zone: Zone) -> Str {
  :home     => "home"
  :provider => "provider"
  :beyond   => "farther"
}

// `log_damage` says what in the log couldn't be used.
pub fn write(scene: Scene, calm: Diagnosis?, log_damage: Text?) -> Text {
  incident = scene.diagnosis()
  snapshot = incident.snapshot
  toward = snapshot.only().map(name => " toward {name},") else ""
  title = "Connection report{toward} for the {explain.period(snapshot)}"
  var paragraphs: List<Text> = [scene.headline()]
  paragraphs.append(scene.reasons())
  paragraphs.append(Symptom.all.filter_map(symptom => harmless_stops(incident, symptom)))
  paragraphs.push(
    if calm is some(other) {
      explain.comparison(incident, other).join(" ")
    } else {
      "The log has no calm period to compare this with."
    }
  )
  paragraphs.push(probe_totals(snapshot))
  if log_damage is some(damage) {
    paragraphs.push("Some of the log couldn't be used. {damage}")
  }

  prose = paragraphs.map(paragraph => wrapped(paragraph))
  "{title}\n\n{prose.join("\n\n")}\n\n{stop_table(snapshot, calm)}"
}

pub fn wrapped(paragraph: Str) -> Text {
  wrapping.at_spaces(paragraph, line_width, text => F64(text.char_count())).join("\n")
}

// A reader who sees a bad number in the table needs to know why it isn't the cause.
fn harmless_stops(found: Diagnosis, symptom: Symptom) -> Text? {
  var names = List<Text>()
  for at, stop in found.snapshot.stops {
    if found.role(at, symptom) is not :harmless { continue }
    if symptom is :loss and found.snapshot.may_have_cut_off(stop) { continue }
    names.push(explain.located(stop))
  }

  if names.is_empty() { return none }
  habit = match symptom {
    :loss => "ignore test messages"
    :delay => "are slow to answer test messages"
  }

  "Some stops {habit} but pass traffic on, as later stops show. That alone isn't a fault, and it's"
    + " seen at {wording.listed(names)}."
}

fn probe_totals(snapshot: Snapshot) -> Text {
  counts = snapshot.stops.map(stop => stop.total.counts) + [snapshot.on_earlier_paths.counts]
  total = Counts {
    answered: counts.sum(each => each.answered),
    lost: counts.sum(each => each.lost),
    waiting: counts.sum(each => each.waiting),
  }

  set_aside = snapshot.on_earlier_paths.counts.sent()
  text = "Test messages in this period: {wording.counts(total)}."
  if set_aside == 0 { return text }
  "{text} The table leaves out the {set_aside.with_commas()} that went by an earlier path."
}

fn stop_table(snapshot: Snapshot, calm: Diagnosis?) -> Text {
  var rows: List<List<Text>> = [["Hop", "Stop", "Zone", "Sent", "Loss", "Delay"]]
  if calm is not none { rows[0].append(["Loss then", "Delay then"]) }
  for at, name in tree_view.labels(snapshot) {
    stop = snapshot.stops[at]
    var row: List<Text> = [
      "{stop.hop()}",
      name,
      if stop.address() is none { "?" } else { zone_name(stop.zone) },
      "{stop.total.counts.sent()}",
    ]
    row.append(Symptom.all.map(symptom => wording.measure(stop.total, symptom)))
    if calm is some(other) {
      row.append(Symptom.all.map(symptom => wording.measure_at(other.snapshot, stop, symptom)))
    }

    rows.push(row)
  }

  unicode.format_table(rows, [:right, :left, :left, :right, :right, :right, :right, :right])
}

// A file's name begins with this.
pub type Subject = incident | summary

// Saves a report under a name that's free, and returns that name. `end` is when its period ended.
pub fn save(folder: Path, subject: Subject, end: Moment, report: Str) -> Text {
  claim if succeeds { io.save_new returned _ }

  stem = "{subject.name}-{time.date(end)}-{wording.clock(end).replace(":", "")}"
  var copy_number = 1
  loop {
    name = if copy_number == 1 { "{stem}.txt" } else { "{stem}-{copy_number}.txt" }
    io.save_new("{folder}/{name}", report) catch io.Error { reason: :exists, .. } {
      copy_number += 1
      continue
    }

    return name
  }
}
