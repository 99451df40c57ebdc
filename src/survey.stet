// Goes through the whole log, to list every incident. As the log grows, only what may have changed
// is looked at again.
import ./bookmarks { Bookmark }
import ./diagnosis { Diagnosis, diagnose, judged_targets }
import ./history { History }
import ./incidents { Incident }
import ./outages { Part }
import ./periods { Period }
import ./rulings { Question, Ruling }
import ./search
import ./sightings { Sighting }
import ./snapshots { Snapshot }
import ./spans { Span }
import ./steady { Block, SteadyLoss }
import ./totals { Judged, Totals }

const period_length = 2m
const period_step = 30s

pub type Survey {
  // These are oldest first.
  pub readonly incidents: List<Incident> = [],
  // This is none while the log is empty.
  pub readonly totals: Totals? = none,
  bookmark: Bookmark = Bookmark.of(History.new()),
  // These are in the order of their periods.
  sightings: List<Sighting> = [],
  blocks: List<Block> = [],
  // The periods that judged each target.
  judged: Map<Text, List<Period>> = Map(),
  parts: List<Part> = [],
  rulings: Map<Question, Ruling> = Map(),
}

pub fn Survey.new() -> Survey { Survey {} }

pub fn Survey.of(history: History) -> Survey {
  var survey = Survey.new()
  survey.catch_up(history)
  survey
}

// Takes the same history as last time, with any lines that it has gained.
pub fn Survey.catch_up(edit self, history: History) {
  timeline = history.timeline
  if timeline.stamp_at(0s) is none { return }
  changed = @bookmark.first_change(history) else return

  departures = departures_in(history)
  @renew_sightings(history, departures, changed)
  @renew_parts(history, changed)

  var known = replace(edit @rulings, Map())
  known.retain((question, _) => question.horizon() <= changed)
  var asked = Map<Question, Ruling>()
  @incidents = incidents.gather(
    history,
    departures,
    @sightings,
    outages.joined(@parts),
    question => {
      asked.get_or_insert_by(
        question,
        () => known.swap_remove(question) else rulings.decide(history, @blocks, question),
      )
    },
  )

  @rulings = asked
  targets = history.traces.keys().map(target => {
    Judged { target, spans: @judged[target].map(period => Span.within(timeline, period)) }
  })

  @totals = Totals.of(@incidents, targets, Span.of(timeline, 0s, timeline.now))
  @bookmark = Bookmark.of(history)
}

fn Survey.renew_sightings(
  edit self,
  history: History,
  departures: Map<Text, List<Duration>>,
  changed: Duration,
) {
  kept_to = max(changed - outages.margin, 0s)
  @sightings.retain(seen => seen.period.end <= kept_to)
  @blocks.retain(block => block.period.end <= kept_to)
  for name, _ in history.traces {
    @judged.get_or_insert(name, []).retain(period => period.end <= kept_to)
  }

  for end in period_ends(departures, kept_to, search.latest_end(history)) {
    found = search.look_at(history, Period { end, length: period_length })
    @sightings.append(sightings.of(found))
    for target in judged_targets(found.snapshot) {
      @judged[target.name].push(found.snapshot.period)
    }

    if end.micros() % period_length.micros() == 0 { @blocks.push(Block.of(found.snapshot)) }
  }

  for edit seen in @sightings {
    if seen.kind is :loss
        and not seen.is_just_outages
        and seen.period.end + steady.reach > kept_to {
      seen.source =
        SteadyLoss.around(@blocks, seen.period).main_source_of(seen.site.path, seen.outside_outages)
    }
  }
}

fn Survey.renew_parts(edit self, history: History, changed: Duration) {
  @parts.retain(part => part.gap.last.end < changed)
  end = search.latest_end(history)
  for target, trace in history.traces {
    for gap in trace.gaps_between(changed, end, history.ledger) {
      if outages.of_gap(history, target, gap, 0s, end) is some(part) { @parts.push(part) }
    }
  }
}

// Finds what has become of an incident that was listed earlier. It may have grown, or become part
// of another.
pub fn Survey.position_of(self, earlier: Incident) -> Size? {
  claim if result is some(at) { at < @incidents.size }

  at = try @incidents.find_max_by(incident => likeness(incident, earlier))
  if likeness(@incidents[at], earlier) == 0 { none } else { at }
}

fn likeness(a: Incident, b: Incident) -> Int {
  if a.span.distance(b.span) > 0s { return 0 }
  shares_stop = a.ruling.sites.any(site => b.ruling.sites.any(other => site.meets(other)))
  [shares_stop, a.ruling.kind == b.ruling.kind, a.span.first == b.span.first, a == b].count(
    holds => holds
  )
}

// Judges a period that's to be shown. Its average can hide a burst of loss, so its outages are
// weighed against the list's periods that they began in, and against itself only if it's as short.
pub fn look_closely(history: History, period: Period) -> Diagnosis {
  var snapshot = Snapshot.of(history, period)
  if snapshot.outages.is_empty() { return diagnose(snapshot) }
  var nearby = sightings_at(history, snapshot.outages.map(outage => outage.start))
  if period.length <= period_length { nearby.append(sightings.of(diagnose(snapshot))) }
  for edit outage in snapshot.outages {
    outage.is_part_of_loss = nearby.any(seen => seen.explains(outage))
  }

  diagnose(snapshot)
}

// What's seen in the list's periods that hold any of these times, which are in order.
fn sightings_at(history: History, times: [Duration]) -> List<Sighting> {
  var found = List<Sighting>()
  for end in period_ends(departures_in(history), times[0], search.latest_end(history)) {
    period = Period { end, length: period_length }
    if times.any(time => period.start() <= time < end) {
      found.append(sightings.of(search.look_at(history, period)))
    }
  }

  found
}

fn departures_in(history: History) -> Map<Text, List<Duration>> {
  var departures = Map<Text, List<Duration>>()
  for name, trace in history.traces { departures[name] = trace.departures(history.ledger) }
  departures
}

// The ends of the periods that are looked at, past `after` and up to the log's `end`.
fn period_ends(
  departures: Map<Text, List<Duration>>,
  after: Duration,
  end: Duration,
) -> List<Duration> {
  var ends: List<Duration> = [end]
  for number in after / period_step + 1..=end / period_step { ends.push(period_step * number) }
  for _, times in departures { ends.append(times.filter(time => time > after)) }
  ends.sort()
  ends.dedup()
  ends
}
