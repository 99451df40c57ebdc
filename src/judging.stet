// The two ways to judge a period of the history. They find the same trouble, lapses and outages,
// and agree on whether it's calm. They differ only in whether they weigh the outages, which is
// slow.
import ./diagnosis { Diagnosis, diagnose }
import ./grid
import ./history { History }
import ./periods { Period, latest_end }
import ./sightings { Sighting }
import ./snapshots { Snapshot }

// Use this to go through many periods. Its outages stay unweighed, so its verdict may tell of one
// that loss would explain.
pub fn for_scanning(history: History, period: Period) -> Diagnosis {
  diagnose(Snapshot.of(history, period))
}

// Use this if the user will see the period's verdict. Its average can hide a burst of loss, so its
// outages are weighed against the list's periods that they began in, and against itself only if
// it's as short.
pub fn for_showing(history: History, period: Period) -> Diagnosis {
  var snapshot = Snapshot.of(history, period)
  if snapshot.outages.is_empty() { return diagnose(snapshot) }
  var nearby = sightings_at(history, snapshot.outages.map(outage => outage.start))
  if period.length <= grid.length { nearby.append(sightings.of(diagnose(snapshot))) }
  for edit outage in snapshot.outages {
    is_explained = nearby.any(seen => seen.explains(outage))
    outage.standing = if is_explained { :part_of_loss } else { :on_its_own }
  }

  diagnose(snapshot)
}

// What's seen in the list's periods that hold any of these times, which are in order.
fn sightings_at(history: History, times: [Duration]) -> List<Sighting> {
  var found = List<Sighting>()
  for period in grid.between(grid.departures_in(history), times[0], latest_end(history)) {
    if times.any(time => period.start() <= time < period.end) {
      found.append(sightings.of(for_scanning(history, period)))
    }
  }

  found
}
