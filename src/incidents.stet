// Gathers what many periods show into incidents.
//
// The periods at a fault's edges hold so little of it that it "may begin" almost anywhere, and
// would tie any two faults together. So sightings are first gathered by the stop that they blame,
// and each such thread is judged. Threads are then joined by where those rulings say that they may
// begin.
import ./diagnosis { Diagnosis }
import ./history { History }
import ./outages { Outage }
import ./rulings { Question, Ruling }
import ./search
import ./sightings { Kind, Sighting }
import ./sites { Site, shared_hops }
import ./snapshots { Period }
import ./spans { Span }
import ./timeline { Timeline }

// Trouble that returns within this time is the same incident.
const max_pause = 5m

// Busy is compared with idle over this much more on each side of an incident.
pub const load_margin = 1m

// `period` is the span's, unless a path was left during its last second.
pub data Incident { span: Span, period: Period, targets: List<Text>, ruling: Ruling }

// An incident that ends this near the end of the log may not be over.
const last_moments = 30s

pub fn Incident.may_continue(self, log: Span) -> Bool {
  1s * (log.last - @span.last) < last_moments
}

// The tree for just this incident, with its own verdict.
pub fn Incident.look(self, history: History) -> Diagnosis {
  var found = @ruling.apply_to(search.look_at(history, @period))
  found.snapshot.stamp = @span.to
  found
}

// Sightings of one kind, and the stops where they may all begin.
data Thread { kind: Kind, site: Site, span: Span, sightings: List<Sighting> }

fn Thread.is_near(self, kind: Kind, span: Span) -> Bool {
  @kind == kind and @span.distance(span) <= max_pause
}

fn Thread.is_just_outages(self) -> Bool { @sightings.all(seen => seen.is_just_outages) }

fn Thread.targets(self) -> List<Text> { Set.of(@sightings.flat_map(seen => seen.targets)).keys() }

// Takes the sightings in the order of their periods, and returns the incidents oldest first.
// `departures` are the history's.
pub fn gather(
  history: History,
  departures: Map<Text, List<Duration>>,
  sightings: [Sighting],
  take outages: List<Outage>,
  decide: fn(Question) -> Ruling,
) -> List<Incident> {
  timeline = history.timeline
  var threads = worth_judging(by_blamed_stop(timeline, sightings))
  for edit thread in threads {
    thread.site = decide(question_about(thread, departures)).sites[0]
  }

  var found = List<Incident>()
  for thread in joined(threads) {
    if thread.is_just_outages() { continue }
    question = question_about(thread, departures)
    ruling = decide(question)
    var targets = thread.targets()
    outages.retain(outage => {
      is_part = is_part_of(outage, thread, ruling)
      if is_part { targets.append(outage.targets()) }
      not is_part
    })

    found.push(Incident { span: thread.span, period: question.span, targets, ruling })
  }

  found.append(outages.map(outage => of_outage(timeline, outage, departures)))
  for edit incident in found {
    incident.targets = history.traces.keys().filter(name => incident.targets.has(name))
  }

  found.sorted_by(incident => (incident.span.first, incident.span.last))
}

fn by_blamed_stop(timeline: Timeline, sightings: [Sighting]) -> List<Thread> {
  var threads = List<Thread>()
  for seen in sightings {
    span = Span.of(timeline, seen.first, seen.last)
    if edit threads.last_where(thread => goes_on(thread, seen, span)) is some(thread) {
      thread.span = thread.span.joined_with(span)
      thread.sightings.push(seen)
    } else {
      threads.push(Thread { kind: seen.kind, site: seen.site, span, sightings: [seen] })
    }
  }

  // The middle one is neither from an edge, nor narrowed down by luck.
  for edit thread in threads {
    all = thread.sightings.map(seen => seen.site).sorted_by(site => -site.earliest)
    thread.site = all[(all.size - 1) / 2]
  }

  threads
}

fn goes_on(thread: Thread, seen: Sighting, span: Span) -> Bool {
  if not thread.is_near(seen.kind, span) { return false }
  if thread.site.path == seen.site.path { return true }

  // Two periods that share a lapse's sweeps may name different stops for it.
  seen.kind.is_lapse() and thread.sightings.any(other => {
    other.first <= seen.last and seen.first <= other.last and other.targets == seen.targets
  })
}

// Leaves out flukes, and loss that's just outages with no other near it that it could be part of.
fn worth_judging(threads: [Thread]) -> List<Thread> {
  real = threads.filter(thread => not thread.is_just_outages())
  threads.filter(thread => {
    real.any(other => other.is_near(thread.kind, thread.span))
      and not real.any(other => is_fluke(thread, other))
  })
}

// In hours of loss, some later stop is bound to look clearly worse in a period or two. So the fewer
// of the earlier stop's periods show that, the clearer it has to be.
fn is_fluke(thread: Thread, earlier: Thread) -> Bool {
  hop = earlier.site.path.size
  tries = earlier.sightings.size / thread.sightings.size
  thread.kind is :loss
    and earlier.kind is :loss
    and tries > 1
    and earlier.span.first <= thread.span.first
    and thread.span.last <= earlier.span.last
    and hop < thread.site.path.size
    and thread.site.path.starts_with(earlier.site.path)
    and thread.sightings.all(seen => {
      (before, own) = (seen.on_path[hop - 1], seen.on_path[seen.on_path.size - 1])
      not before.is_normal(:loss) and not own.is_clearly_worse(before, :loss, tries)
    })
}

// The best placed go first, so that a vague thread can join one of two faults but not both.
fn joined(take threads: List<Thread>) -> List<Thread> {
  threads.sort_by(thread => thread.site.path.size - thread.site.earliest)
  var groups = List<Thread>()
  for thread in take threads {
    var group = thread
    while closest(groups, group) is some(at) {
      other = groups.remove(at)
      group.site = group.site.shared_with(other.site)
      group.span = group.span.joined_with(other.span)
      group.sightings.append(other.sightings)
    }

    groups.push(group)
  }

  groups
}

// Finds the group that this thread is likeliest to be part of, if it can be part of any.
fn closest(groups: [Thread], thread: Thread) -> Int? {
  var found = List<Int>()
  for at, group in groups {
    if group.is_near(thread.kind, thread.span) and group.site.meets(thread.site) { found.push(at) }
  }

  found.min_by(at => {
    (groups[at].span.distance(thread.span), -shared_hops(groups[at].site.path, thread.site.path))
  })
}

fn question_about(thread: Thread, departures: Map<Text, List<Duration>>) -> Question {
  worst = thread.sightings.max_by(seen => seen.severity) else panic("a thread has a sighting")
  latest = thread.sightings.max_by(seen => seen.last) else panic("a thread has a sighting")
  left = next_departure(departures, thread.targets(), latest.last)
  span = thread.span.period
  around = Period { end: span.end + load_margin, length: span.length + 2 * load_margin }
  Question {
    kind: thread.kind,
    site: thread.site,
    span: cut_at(span, left),
    around: cut_at(around, left),
    worst: worst.period,
    worst_site: worst.site,
  }
}

fn next_departure(
  departures: Map<Text, List<Duration>>,
  targets: [Text],
  after: Duration,
) -> Duration? {
  targets
    .filter_map(
      target => departures[target].get(departures[target].partition_point(time => time <= after))
    )
    .min()
}

// A period shows the paths that it ends on, so it mustn't run on to the next ones. It keeps at
// least a second, which a graph needs.
fn cut_at(period: Period, departure: Duration?) -> Period {
  end = min(departure else period.end, period.end)
  Period { end, length: max(end - period.start(), 1s) }
}

fn is_part_of(outage: Outage, thread: Thread, ruling: Ruling) -> Bool {
  period = thread.span.period
  is_within = outage.parts.all(
    part => period.start() <= part.gap.first.end and part.gap.last.start < period.end
  )
  if thread.kind is not :loss or not is_within { return false }
  ruling.sites.any(site => outage.meets(Site { ..site, earliest: site.path.size }))
    or thread.sightings.any(seen => {
      seen.first <= outage.start <= seen.last
        and outage.may_be_chance(seen.site.path, seen.outside_outages)
    })
}

fn of_outage(
  timeline: Timeline,
  outage: Outage,
  departures: Map<Text, List<Duration>>,
) -> Incident {
  last = outage.parts.map(part => part.gap.last.start).max() else panic("an outage has a part")
  (span, targets) = (Span.of(timeline, outage.start, last), outage.targets())
  period = cut_at(span.period, next_departure(departures, targets, last))
  Incident { span, period, targets, ruling: rulings.of_outage(outage) }
}
