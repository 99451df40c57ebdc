// Says whether a stop's delay began or ended together with the home's load. Averages can't tell a
// full line from delay that just happened to fall in a busy spell.
import ./stops { Stop }
import ./tallies { Reading, trouble_extra }

// How many sweeps from a change of load the delay may begin or end.
const max_lag = 3

// A change has to hold for most of this many replies on each side, so that jitter isn't one.
const steady_replies = 5

pub fn delay_follows_load(stop: Stop) -> Bool {
  (some(idle), some(busy)) =
    (stop.idle.average_extra(), stop.busy.average_extra()) else return false

  // A short queue drops probes before it delays them much.
  late = min(trouble_extra, (idle + busy) / 2)
  direct = stop.readings.filter(reading => not reading.is_aimed_past)
  spells = direct.chunks_by(reading => (reading.target, reading.load))
  for at in 1..spells.size {
    (before, after) = (spells[at - 1], spells[at])
    if before[0].target != after[0].target or before[0].load is none { continue }
    if changes_between(before, after, late) { return true }
  }

  false
}

// `sweep` counts from the change of load. A reply `has_changed` if it's late and the home has
// become busy, or it's prompt and the home has become idle.
data Sign { sweep: Int, has_changed: Bool }

// Takes one target's readings, a sweep apart, from the spells on each side of a change of load.
fn changes_between(before: [Reading], after: [Reading], late: Duration) -> Bool {
  var signs = List<Sign>()
  for at, reading in before + after {
    :answered(_, extra) = reading.fate else continue
    has_changed = (extra >= late) == (after[0].load == :busy)
    signs.push(Sign { sweep: at - before.size, has_changed })
  }

  for at in 1..signs.size {
    // If probes were lost, the change may have come anywhere between these two.
    (last, first) = (signs[at - 1], signs[at])
    if last.sweep + 1 < -max_lag or first.sweep > max_lag { continue }
    if not last.has_changed
        and first.has_changed
        and are_mostly(signs[..at].last_items(steady_replies), false)
        and are_mostly(signs[at..].first_items(steady_replies), true) {
      return true
    }
  }

  false
}

fn are_mostly(signs: [Sign], has_changed: Bool) -> Bool {
  2 * signs.count(sign => sign.has_changed == has_changed) > signs.size
}
