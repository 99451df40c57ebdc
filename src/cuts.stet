// Takes the probes that were lost in outages out of a period, so that its other loss can be judged.
import ./outages { Part }
import ./snapshots { Snapshot }
import ./stops { Stop }
import ./tallies { Reading, Tally }
import ./trees { have_same_places }

// The parts of the period's outages in which this stop was dark.
fn cuts_at(snapshot: Snapshot, stop: Stop) -> List<Part> {
  names = stop.targets.map(at => snapshot.targets[at].name)
  snapshot.outages.flat_map(outage => outage.parts.filter(part => part.cuts_off(names, stop.hop())))
}

pub fn was_cut(snapshot: Snapshot, stop: Stop) -> Bool { not cuts_at(snapshot, stop).is_empty() }

// Makes a snapshot as if the probes that were lost in its outages had never been sent.
pub fn leave_out_outages(edit snapshot: Snapshot) {
  claim have_same_places(snapshot.stops, (old snapshot).stops)

  for at in 0..snapshot.stops.size {
    if was_cut(snapshot, snapshot.stops[at]) {
      snapshot.stops[at] =
        snapshot.stops[at].with_readings(readings_outside_outages(snapshot, snapshot.stops[at]))
    }
  }

  snapshot.outages = []
}

// A stop's direct probes, without those that were lost in an outage.
pub fn outside_outages(snapshot: Snapshot, stop: Stop) -> Tally {
  if not was_cut(snapshot, stop) { return stop.direct }
  Tally.of(readings_outside_outages(snapshot, stop), reading => not reading.is_aimed_past)
}

fn readings_outside_outages(snapshot: Snapshot, stop: Stop) -> List<Reading> {
  cuts = cuts_at(snapshot, stop)
  by_target = snapshot.targets.map(target => cuts.filter(part => part.target == target.name))

  // Each target's readings are in order, so its gaps can be passed one by one.
  var pending =
    by_target.map(parts => parts.map(part => part.gap).sorted_by(gap => -gap.first.start))
  var outside = List<Reading>()
  for reading in stop.readings {
    edit gaps = pending[reading.target]
    while gaps.last() is some(gap) and gap.last.end < reading.sent { _ = gaps.pop() }
    is_cut = reading.fate is :lost and gaps.last() is some(gap) and gap.first.start <= reading.sent
    if not is_cut { outside.push(reading) }
  }

  outside
}
