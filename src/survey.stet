// Goes through the whole log, to list every incident.
import ./history { History }
import ./incidents { Incident }
import ./outages
import ./rulings
import ./search
import ./sightings
import ./snapshots { Period }
import ./spans { Span }
import ./totals { Totals }

const period_length = 2m
const period_step = 30s

pub type Survey {
  // These are oldest first.
  pub readonly incidents: List<Incident> = [],
  // This is none while the log is empty.
  pub readonly totals: Totals? = none,
}

pub fn Survey.new() -> Survey { Survey {} }

pub fn Survey.of(history: History) -> Survey {
  var survey = Survey.new()
  survey.catch_up(history)
  survey
}

pub fn Survey.catch_up(edit self, history: History) {
  timeline = history.timeline
  if timeline.stamp_at(0s) is none { return }
  var departures = Map<Text, List<Duration>>()
  for name, trace in history.traces { departures[name] = trace.departures(history.ledger) }
  end = search.latest_end(history)
  seen = period_ends(departures, 0s, end).flat_map(period_end => {
    sightings.of(search.look_at(history, Period { end: period_end, length: period_length }))
  })

  @incidents = incidents.gather(
    history,
    departures,
    seen,
    outages.between(history, 0s, end),
    question => { rulings.decide(history, question) },
  )

  @totals = Totals.of(@incidents, Span.of(timeline, 0s, timeline.now))
}

// Finds what has become of an incident that was listed earlier. It may have grown, or become part
// of another.
pub fn Survey.position_of(self, earlier: Incident) -> Size? {
  claim if result is some(at) { at < @incidents.size }

  at = try @incidents.find_max_by(incident => likeness(incident, earlier))
  if likeness(@incidents[at], earlier) == 0 { none } else { at }
}

fn likeness(a: Incident, b: Incident) -> Int {
  if a.span.distance(b.span) > 0s { return 0 }
  shares_stop = a.ruling.sites.any(site => b.ruling.sites.any(other => site.meets(other)))
  [shares_stop, a.ruling.kind == b.ruling.kind, a.span.first == b.span.first, a == b].count(
    holds => holds
  )
}

// The ends of the periods that are looked at, past `after` and up to the log's `end`.
fn period_ends(
  departures: Map<Text, List<Duration>>,
  after: Duration,
  end: Duration,
) -> List<Duration> {
  var ends: List<Duration> = [end]
  for number in after / period_step + 1..=end / period_step { ends.push(period_step * number) }
  for _, times in departures { ends.append(times.filter(time => time > after)) }
  ends.sort()
  ends.dedup()
  ends
}
