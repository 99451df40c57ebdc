// The words and numbers that the screen and a saved explanation share.
import addr { Addr }
import time
import ./history { History }
import ./ledger { Counts }
import ./snapshots { Snapshot }
import ./stops { Stop }
import ./tallies { Symptom, Tally }
import ./zones { Zone, ZoneRange }

pub fn counts(of: Counts) -> Text {
  "{of.sent().with_commas()} sent = {of.answered.with_commas()} answered"
    + " + {of.lost.with_commas()} lost + {of.waiting.with_commas()} waiting"
}

// Says what in the log couldn't be used, if anything.
pub fn log_damage(history: History) -> Text? {
  var parts = List<Text>()
  if history.stray_replies > 0 {
    parts.push("Ignored {history.stray_replies.with_noun("stray reply", "stray replies")}.")
  }

  if history.last_skipped is some(line) {
    skipped = history.skipped_lines.with_noun("line", "lines")
    parts.push("Skipped {skipped}. Line {line.number}: {line.problem.message}.")
  }

  if parts.is_empty() { none } else { parts.join(" ") }
}

pub fn milliseconds(length: Duration) -> Text {
  "{(length.float_seconds() * 1000.0).to_fixed(if length < 9950us { 1 } else { 0 })} ms"
}

// The longest period is "60 min", and only what's longer than that has hours.
pub fn duration(length: Duration) -> Text {
  hours = if length > 1h { length / 1h } else { 0 }
  amounts = [(hours, "h"), (length / 1m - 60 * hours, "min"), (length.seconds() % 60, "s")]
  parts = amounts.filter(((count, _)) => count > 0).map(((count, unit)) => "{count} {unit}")
  if parts.is_empty() { "0 s" } else { parts.join(" ") }
}

// Rounding never turns some into none or all.
pub fn percent(share: F64) -> Text {
  if 0.0 < share < 0.01 { return "<1%" }
  if 0.99 < share < 1.0 { return "99%" }
  "{(share * 100.0).to_fixed(0)}%"
}

// The loss or the average round trip, or a dash if no probe shows it.
pub fn measure(tally: Tally, symptom: Symptom) -> Text {
  shown = match symptom {
    :loss => tally.loss().map(share => percent(share))
    :delay => tally.average_round_trip().map(length => milliseconds(length))
  }

  shown else "-"
}

// The same for a stop from another snapshot, which this one's paths may not include.
pub fn measure_at(snapshot: Snapshot, stop: Stop, symptom: Symptom) -> Text {
  snapshot.position_of(stop).map(at => measure(snapshot.stops[at].total, symptom)) else "-"
}

pub fn clock(moment: Moment) -> Text {
  at = time.time_of_day(moment)
  "{at.hour.zero_pad(2)}:{at.minute.zero_pad(2)}:{at.second.zero_pad(2)}"
}

pub fn all_listed(names: [Text]) -> Text {
  if names.size < 2 { return names.join("") }
  "{names[..names.size - 1].join(", ")} and {names[names.size - 1]}"
}

// Joins up to three names, or else the first two and a count of the others.
pub fn listed(names: [Text]) -> Text {
  if names is [a, b, _, _, ..] { "{a}, {b} and {names.size - 2} more" } else { all_listed(names) }
}

pub fn address(stop: Stop) -> Text { stop.address().map(known => "{known}") else "(no reply)" }

// A stop where paths end goes by the names of their targets.
pub fn stop_name(snapshot: Snapshot, stop: Stop) -> Text {
  targets = snapshot.targets_at(stop)
  if targets.is_empty() { return address(stop) }
  "▸ {targets.map(target => target.name).join(", ")}"
}

pub table place(nearest: Zone, farthest: Zone) -> Str {
  _         | :home     => "in the home"
  :home     | :provider => "in the home or at the provider"
  :home     | :beyond   => "somewhere that these probes can't narrow down"
  _         | :provider => "at the provider"
  :provider | :beyond   => "at the provider or farther away"
  :beyond   | :beyond   => "farther away than the provider"
}

pub fn place_of(range: ZoneRange) -> Str { place(range.nearest, range.farthest) }

// Names the stop that a path leads to, unless that's silent or the path is empty.
pub fn end_of(path: [Addr?]) -> Text? { "{try (try path.last())} (hop {path.size})" }

test "numbers are rounded without hiding anything" {
  expect [0.0, 0.001, 0.256, 0.999, 1.0].map(share => percent(share))
    == ["0%", "<1%", "26%", "99%", "100%"]
  expect [1540us, 9960us, 2s].map(length => milliseconds(length)) == ["1.5 ms", "10 ms", "2000 ms"]
}

test "a long list of names is cut short" {
  names: List<Text> = ["a", "b", "c", "d"]
  expect List.filled_by(4, last => listed(names[..last + 1]))
    == ["a", "a and b", "a, b and c", "a, b and 2 more"]
}

test "a length has only the units that it needs" {
  expect [4s, 541s, 1h, 3601s, 24h].map(length => duration(length))
    == ["4 s", "9 min 1 s", "60 min", "1 h 1 s", "24 h"]
}

test place {
  :home, :home         => "in the home"
  :provider, :provider => "at the provider"
  :beyond, :beyond     => "farther away than the provider"
  :home, :provider     => "in the home or at the provider"
  :provider, :beyond   => "at the provider or farther away"
  :home, :beyond       => "somewhere that these probes can't narrow down"
}
