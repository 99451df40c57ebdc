// Goes through the whole log, to list every incident. As the log grows, only what may have changed
// is looked at again.
import ./bookmarks { Bookmark }
import ./diagnosis { judged_targets }
import ./grid
import ./history { History }
import ./incidents { Incident }
import ./judging
import ./outages { Part }
import ./periods { Period, latest_end }
import ./rulings { Question, Ruling }
import ./sightings { Sighting }
import ./spans { Span }
import ./steady { Block, SteadyLoss }
import ./totals { Judged, Totals }

pub type Survey {
  // These are oldest first.
  pub readonly incidents: List<Incident> = [],
  // This is none while the log is empty.
  pub readonly totals: Totals? = none,
  bookmark: Bookmark = Bookmark.of(History.new()),
  // These are in the order of their periods.
  sightings: List<Sighting> = [],
  blocks: List<Block> = [],
  // The periods that judged each target.
  judged: Map<Text, List<Period>> = Map(),
  parts: List<Part> = [],
  rulings: Map<Question, Ruling> = Map(),
}

pub fn Survey.new() -> Survey { Survey {} }

pub fn Survey.of(history: History) -> Survey {
  var survey = Survey.new()
  survey.catch_up(history)
  survey
}

// Takes the same history as last time, with any lines that it has gained.
pub fn Survey.catch_up(edit self, history: History) {
  timeline = history.timeline
  if timeline.stamp_at(0s) is none { return }
  changed = @bookmark.first_change(history) else return

  departures = grid.departures_in(history)
  @renew_sightings(history, departures, changed)
  @renew_parts(history, changed)

  var known = replace(edit @rulings, Map())
  known.retain((question, _) => question.horizon() <= changed)
  var asked = Map<Question, Ruling>()
  @incidents = incidents.gather(
    history,
    departures,
    @sightings,
    outages.joined(@parts),
    question => {
      asked.get_or_insert_by(
        question,
        () => known.swap_remove(question) else rulings.decide(history, @blocks, question),
      )
    },
  )

  @rulings = asked
  targets = history.traces.keys().map(target => {
    Judged { target, spans: @judged[target].map(period => Span.within(timeline, period)) }
  })

  @totals = Totals.of(@incidents, targets, Span.of(timeline, 0s, timeline.now))
  @bookmark = Bookmark.of(history)
}

fn Survey.renew_sightings(
  edit self,
  history: History,
  departures: Map<Text, List<Duration>>,
  changed: Duration,
) {
  kept_to = max(changed - outages.margin, 0s)
  @sightings.retain(seen => seen.period.end <= kept_to)
  @blocks.retain(block => block.period.end <= kept_to)
  for name, _ in history.traces {
    @judged.get_or_insert(name, []).retain(period => period.end <= kept_to)
  }

  for period in grid.between(departures, kept_to, latest_end(history)) {
    found = judging.for_scanning(history, period)
    @sightings.append(sightings.of(found))
    for target in judged_targets(found.snapshot) { @judged[target.name].push(period) }

    if period.end.micros() % grid.length.micros() == 0 { @blocks.push(Block.of(found.snapshot)) }
  }

  for edit seen in @sightings {
    if seen.kind is :loss
        and not seen.is_just_outages
        and seen.period.end + steady.reach > kept_to {
      seen.source =
        SteadyLoss.around(@blocks, seen.period).main_source_of(seen.site.path, seen.outside_outages)
    }
  }
}

fn Survey.renew_parts(edit self, history: History, changed: Duration) {
  @parts.retain(part => part.gap.last.end < changed)
  end = latest_end(history)
  for target, trace in history.traces {
    for gap in trace.gaps_between(changed, end, history.ledger) {
      if outages.of_gap(history, target, gap, 0s, end) is some(part) { @parts.push(part) }
    }
  }
}

// Finds what has become of an incident that was listed earlier. It may have grown, or become part
// of another.
pub fn Survey.position_of(self, earlier: Incident) -> Size? {
  claim if result is some(at) { at < @incidents.size }

  at = try @incidents.find_max_by(incident => likeness(incident, earlier))
  if likeness(@incidents[at], earlier) == 0 { none } else { at }
}

fn likeness(a: Incident, b: Incident) -> Int {
  if a.span.distance(b.span) > 0s { return 0 }
  shares_stop = a.ruling.sites.any(site => b.ruling.sites.any(other => site.meets(other)))
  [shares_stop, a.ruling.kind == b.ruling.kind, a.span.first == b.span.first, a == b].count(
    holds => holds
  )
}
