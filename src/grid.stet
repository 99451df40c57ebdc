// The periods that the list of incidents is made from.
import ./history { History }
import ./periods { Period }

pub const length = 2m
const step = 30s

// The periods that end past `after` and by the log's `end`, in order. One ends at each step, at
// each departure from a path, and with the log.
pub fn between(
  departures: Map<Text, List<Duration>>,
  after: Duration,
  end: Duration,
) -> List<Period> {
  var ends: List<Duration> = [end]
  for number in after / step + 1..=end / step { ends.push(step * number) }
  for _, times in departures { ends.append(times.filter(time => time > after)) }
  ends.sort()
  ends.dedup()
  ends.map(own => Period { end: own, length })
}

pub fn departures_in(history: History) -> Map<Text, List<Duration>> {
  var departures = Map<Text, List<Duration>>()
  for name, trace in history.traces { departures[name] = trace.departures(history.ledger) }
  departures
}
