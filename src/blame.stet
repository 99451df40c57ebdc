// Finds the stops where trouble begins.
//
// Routers answer probes only when they have time, so a stop's own numbers prove nothing. Real
// trouble on the way to a stop also shows at every stop beyond it. Stops are compared by their
// direct probes, since each sweep has one of those for each.
import ./snapshots { Snapshot }
import ./stops { Stop }
import ./tallies { Fate, Reading, Symptom, Tally }
import ./trees { is_beyond, later_stops, previous_stop }
import ./unsent

// A prober starts on its targets one by one, so paths that began this close began together.
const same_start = 5s

// True if a later stop shows that this one passes traffic on better than it answers probes.
pub fn is_cleared(snapshot: Snapshot, at: Size, symptom: Symptom) -> Bool {
  claim every later in 0..snapshot.stops.size {
    if is_beyond(snapshot.stops, later, at) and snapshot.stops[later].total.is_normal(symptom) {
      result
    }
  }

  stops = snapshot.stops
  if snapshot.is_cleared_by_whole_tree(stops[at], symptom) { return true }

  // During an incident the later stops lose probes too, so only its past can speak for a stop.
  if stops[at].has_habit(symptom) { return true }

  // A router that a loop comes back to is silent at that hop whenever the loop pauses.
  if symptom is :loss and stops[at].is_looped_back_to { return true }
  later_stops(stops, at).any(later => {
    later.total.is_normal(symptom)
      or later.direct.is_normal(symptom)
      or stops[at].direct.is_clearly_worse(later.direct, symptom)
  })
}

// A stop that has never answered can't be seen to get worse.
fn passes_trouble_on(snapshot: Snapshot, at: Size, symptom: Symptom) -> Bool {
  stop = snapshot.stops[at]
  stop.address() is not none
    and stop.is_troubled(symptom)
    and stop.direct.is_troubled(symptom, stop.threshold)
    and not is_cleared(snapshot, at, symptom)
}

// The first stop on each path that has trouble which continues downstream, and any later one where
// it gets clearly worse.
pub fn origins(snapshot: Snapshot, symptom: Symptom) -> List<Size> {
  claim every at in result {
    at < snapshot.stops.size and snapshot.stops[at].is_troubled(symptom)
  }

  // A stop is never blamed when a later stop answers normally.
  claim every at in result {
    every later in 0..snapshot.stops.size {
      if is_beyond(snapshot.stops, later, at) { not snapshot.stops[later].total.is_normal(symptom) }
    }
  }

  claim every at in result {
    not snapshot.is_cleared_by_whole_tree(snapshot.stops[at], symptom)
  }

  // Trouble that continues is never passed over.
  claim every at in 0..snapshot.stops.size {
    if passes_trouble_on(snapshot, at, symptom) { not result.is_empty() }
  }

  stops = snapshot.stops
  tries = candidates(stops, symptom)
  var found = List<Size>()
  for at, stop in stops {
    if not passes_trouble_on(snapshot, at, symptom) { continue }
    upstream = found.last_where(origin => stop.path.starts_with(stops[origin].path))
    is_worse =
      upstream.map(origin => stop.direct.is_clearly_worse(stops[origin].direct, symptom, tries))
    if is_worse else true { found.push(at) }
  }

  found
}

// How many stops might have stood out just by being the unluckiest.
pub fn candidates(stops: [Stop], symptom: Symptom) -> Int {
  count = stops.count(stop => {
    stop.address() is not none and not stop.has_habit(symptom) and stop.is_troubled(symptom)
  })

  max(count, 1)
}

// Trouble that's first seen at `origin` may have begun sooner, behind a stop that's silent or whose
// numbers are no clear improvement. Returns the nearest stop where it may begin.
pub fn earliest_start(stops: [Stop], origin: Size, symptom: Symptom) -> Size {
  require origin < stops.size
  claim result == origin or is_beyond(stops, origin, result)

  // It's a first hop, or else the probes rule out the stop before it.
  claim if previous_stop(stops, result) is some(before) {
    stops[before].address() is not none and is_ruled_out(stops, before, stops[origin], symptom)
  }

  var at = origin
  while previous_stop(stops, at) is some(before)
      and not is_ruled_out(stops, before, stops[origin], symptom) {
    at = before
  }

  at
}

// False for a stop that drops probes while a later one answers normally.
pub spec fn may_be_named_for_loss(stops: [Stop], at: Int) -> Bool {
  every later in 0..stops.size {
    if is_beyond(stops, later, at) and stops[later].total.is_normal(:loss) {
      not stops[at].ignores_probes and not stops[at].is_troubled(:loss)
    }
  }
}

// The stops from `earliest` to `origin` that are named as where trouble may begin, nearest first.
pub fn suspects(stops: [Stop], earliest: Size, origin: Size, symptom: Symptom) -> List<Size> {
  require origin < stops.size
  claim result.last() == origin
  claim every at in result {
    at == origin or (earliest <= at and is_beyond(stops, origin, at))
  }

  claim every at in result {
    if symptom is :loss and at != origin { may_be_named_for_loss(stops, at) }
  }

  var found: List<Size> = [origin], at = origin
  while previous_stop(stops, at) is some(before) and before >= earliest {
    invariant at == origin or is_beyond(stops, origin, at)

    at = before
    if not (symptom is :loss and only_ignores_probes(stops, at)) { found.insert(0, at) }
  }

  found
}

// Such a stop isn't even named as a suspect, however little is known about the ones around it. That
// doesn't rule out its zone: the later stop may have been lucky, or be behind another silent
// router.
fn only_ignores_probes(stops: [Stop], at: Size) -> Bool {
  require at < stops.size
  claim result or may_be_named_for_loss(stops, at)

  stop = stops[at]
  drops_probes = stop.ignores_probes or stop.is_troubled(:loss)
  later_stops(stops, at).any(later => {
    later.total.is_normal(:loss)
      and (drops_probes or stop.total.is_clearly_worse(later.total, :loss))
  })
}

pub fn is_ruled_out(stops: [Stop], at: Size, origin: Stop, symptom: Symptom) -> Bool {
  if stops[at].address() is none { return false }

  // Other targets may have been probed at other times, as when one's path has just changed.
  targets = Set.of(origin.targets)
  readings = stops[at].readings.filter(reading => targets.has(reading.target))
  own = Tally.of(readings, reading => not reading.is_aimed_past)
  tries = candidates(stops, symptom)
  unsent_probes =
    unsent.count(own.counts.sent(), tally_during(origin.readings, readings).counts.sent())
  if is_spared(own, readings, origin, symptom, tries, unsent_probes) { return true }

  // A stop that ignores probes can still be ruled out by another path through it.
  is_neglectful = stops[at].has_habit(symptom)
    or (symptom is :loss and only_ignores_probes(stops, at))
    or own.is_clearly_worse(origin.direct, symptom)
  others = later_stops(stops, at)
  is_neglectful and others.any(other => {
    // A path that began during the delay has it in its best times, and only looks prompt.
    (symptom is :loss or other.newest_path <= origin.oldest_path + same_start)
      and is_witness(other, origin, symptom, tries * others.size)
  })
}

// True if another stop was spared the origin's trouble, and not just by going unprobed meanwhile.
fn is_witness(other: Stop, origin: Stop, symptom: Symptom, tries: Int) -> Bool {
  is_spared(other.direct, other.readings, origin, symptom, tries, other.unsent)
    and other.readings.chunks_by(reading => reading.target).all(own => {
      tally_beside(origin.readings, own).is_clearly_worse(other.direct, symptom)
    })
}

// Sums up the direct readings that the others can speak for. Where a target has several for just
// one of the others, that's the one that was sent with it, or else the one that fared best.
fn tally_beside(readings: [Reading], others: [Reading]) -> Tally {
  times = others.map(reading => reading.sent).sorted()
  direct = readings.filter(reading => not reading.is_aimed_past)
  var tally = Tally {}
  for run in direct.chunks_by(reading => (reading.target, next_time(times, reading.sent))) {
    next = next_time(times, run[0].sent) else continue
    together = run.filter(reading => reading.sent == next)
    for reading in together { tally.add(reading.fate) }
    if together.is_empty() { tally.add(best_fate(run)) }
  }

  tally
}

fn next_time(times: [Duration], from: Duration) -> Duration? {
  times.get(times.partition_point(time => time < from))
}

fn best_fate(readings: [Reading]) -> Fate {
  best = readings.min_by(reading => match reading.fate {
    :answered(_, extra) => (0, extra)
    :waiting => (1, 0s)
    :lost => (2, 0s)
  })

  best?.fate else panic("there's a reading")
}

// True if one of these stops is so much worse than the other that no one fault explains both.
pub fn differ_clearly(a: Stop, b: Stop, symptom: Symptom, tries: Int) -> Bool {
  is_spared(a.direct, a.readings, b, symptom, tries)
    or is_spared(b.direct, b.readings, a, symptom, tries)
}

// True if these readings, whose direct ones add up to `direct`, are clearly better than the
// origin's. That has to hold of the time when both were probed too, or they might simply have
// missed the trouble. It also has to hold if the stop's `unsent_probes` would all have been lost.
fn is_spared(
  direct: Tally,
  readings: [Reading],
  origin: Stop,
  symptom: Symptom,
  tries: Int,
  unsent_probes: Int = 0,
) -> Bool {
  if not origin.direct.is_clearly_worse(direct, symptom, tries) { return false }
  at_worst = unsent.as_lost(tally_during(readings, origin.readings), unsent_probes)
  tally_during(origin.readings, readings).is_clearly_worse(at_worst, symptom, tries)
}

fn tally_during(readings: [Reading], others: [Reading]) -> Tally {
  times = others.map(reading => reading.sent)
  (some(first), some(last)) = (times.min(), times.max()) else return Tally {}
  Tally.of(readings, reading => first <= reading.sent <= last and not reading.is_aimed_past)
}
