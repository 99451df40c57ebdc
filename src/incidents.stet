// Gathers what many periods show into incidents.
//
// The periods at a fault's edges hold so little of it that it "may begin" almost anywhere, and
// would tie any two faults together. So sightings are first gathered by the stop that they blame,
// and each such thread is judged. Threads are then joined by where those rulings say that they may
// begin. Outages join last, once it's known which stop each incident blames.
//
// Steady slight loss is sighted now and then at every later stop, and would stretch a real fault
// there over hours. So the sightings that it explains have threads of their own.
import ./history { History }
import ./outages { Outage }
import ./periods { Period }
import ./rulings { Question, Ruling }
import ./sightings { Kind, Sighting }
import ./sites { Site, shared_hops }
import ./spans { Span }
import ./timeline { Timeline }

// Trouble that returns within this time is the same incident.
const max_pause = 5m

// Busy is compared with idle over this much more on each side of an incident.
pub const load_margin = 1m

// `period` is the span's, unless a path was left during its last second.
pub data Incident { span: Span, period: Period, targets: List<Text>, ruling: Ruling }

// An incident that ends this near the end of the log may not be over.
const last_moments = 30s

pub fn Incident.may_continue(self, log: Span) -> Bool {
  1s * (log.last - @span.last) < last_moments
}

// Sightings of one kind, and the stops where they may all begin. `source` is the nearest of their
// sources, which its incident can't rule out. `blamed` is the hop of that incident's stop, once it
// has been judged.
data Thread {
  kind: Kind,
  site: Site,
  span: Span,
  sightings: List<Sighting>,
  source: Size?,
  blamed: Size? = none,
}

fn Thread.is_near(self, kind: Kind, span: Span) -> Bool {
  @kind == kind and @span.distance(span) <= max_pause
}

fn Thread.is_just_outages(self) -> Bool { @sightings.all(seen => seen.is_just_outages) }

fn Thread.targets(self) -> List<Text> { Set.of(@sightings.flat_map(seen => seen.targets)).keys() }

// Takes the sightings in the order of their periods, and returns the incidents oldest first.
// `departures` are the history's.
pub fn gather(
  history: History,
  departures: Map<Text, List<Duration>>,
  sightings: [Sighting],
  take outages: List<Outage>,
  decide: fn(Question) -> Ruling,
) -> List<Incident> {
  timeline = history.timeline
  var found = List<Incident>()
  groups = grouped(timeline, sightings, thread => decide(question_about(thread, departures)))
  for thread in joined(groups, by_blamed_stop(timeline, placed_outages(sightings, outages))) {
    if thread.is_just_outages() { continue }
    question = question_about(thread, departures)
    ruling = decide(question)
    var targets = thread.targets()
    outages.retain(outage => {
      is_part = is_part_of(outage, thread, ruling)
      if is_part { targets.append(outage.targets()) }
      not is_part
    })

    found.push(Incident { span: thread.span, period: question.span, targets, ruling })
  }

  found.append(outages.map(outage => of_outage(timeline, outage, departures)))
  for edit incident in found {
    incident.targets = history.traces.keys().filter(name => incident.targets.has(name))
  }

  found.sorted_by(incident => (incident.span.first, incident.span.last))
}

// Returns one thread for each incident, and leaves out the outages.
fn grouped(timeline: Timeline, sightings: [Sighting], judge: fn(Thread) -> Ruling) -> List<Thread> {
  threads = by_blamed_stop(timeline, sightings.filter(seen => not seen.is_just_outages))
  var faults = threads.filter(thread => {
    thread.source is none and not threads.any(other => is_fluke(thread, other))
  })

  for edit thread in faults { thread.site = judge(thread).sites[0] }
  var groups = joined([], faults)

  explained = sightings.filter(seen => {
    seen.source is not none and not groups.any(fault => is_fringe(seen, fault))
  })

  var background = by_blamed_stop(timeline, explained)
  for edit thread in background { thread.site = judge(thread).sites[0] }
  groups = joined(groups, background)

  for edit group in groups { group.blamed = judge(group).sites[0].path.size }
  groups
}

// A period at a fault's edge may hold so little of it that steady loss would explain it. It then
// neither lengthens that fault, nor makes a row of its own.
fn is_fringe(seen: Sighting, fault: Thread) -> Bool {
  period = fault.span.period
  fault.kind == seen.kind
    and period.start() <= seen.last
    and seen.first < period.end
    and fault.site.meets(seen.site)
    and rules_out(fault.site, seen.source)
}

// The sightings that are just outages. A short one costs too few probes to rule any stop out, so
// they're given the outages' own places. Those can change for as long as an outage lasts.
fn placed_outages(sightings: [Sighting], outages: [Outage]) -> List<Sighting> {
  var placed = sightings.filter(seen => seen.is_just_outages), over = 0
  for edit seen in placed {
    (start, end, hop) = (seen.period.start(), seen.period.end, seen.site.path.size)
    while outages.get(over) is some(outage)
        and outage.parts.all(part => part.gap.last.end < start) {
      over += 1
    }

    for outage in outages[over..outages.partition_point(outage => outage.start < end)] {
      if outage.may_be_chance(seen.site.path, seen.outside_outages) { continue }
      for part in outage.parts {
        is_in_period = start <= part.gap.last.end and part.gap.first.start < end
        if is_in_period and part.cuts_off(seen.targets, hop) {
          seen.site.earliest_hop = max(seen.site.earliest_hop, min(part.site.earliest_hop, hop))
        }
      }
    }
  }

  placed
}

fn by_blamed_stop(timeline: Timeline, sightings: [Sighting]) -> List<Thread> {
  var threads = List<Thread>()
  for seen in sightings {
    span = Span.of(timeline, seen.first, seen.last)
    if edit threads.last_where(thread => goes_on(thread, seen, span)) is some(thread) {
      thread.span = thread.span.joined_with(span)
      thread.sightings.push(seen)
    } else {
      threads.push(Thread {
        kind: seen.kind,
        site: seen.site,
        span,
        sightings: [seen],
        source: seen.source,
      })
    }
  }

  // The middle one is neither from an edge, nor narrowed down by luck.
  for edit thread in threads {
    all = thread.sightings.map(seen => seen.site).sorted_by(site => -site.earliest_hop)
    thread.site = all[(all.size - 1) / 2]
  }

  threads
}

fn goes_on(thread: Thread, seen: Sighting, span: Span) -> Bool {
  if not thread.is_near(seen.kind, span) or thread.source != seen.source { return false }
  if thread.sightings[0].is_just_outages != seen.is_just_outages { return false }
  if seen.is_just_outages { return thread.site == seen.site }
  if thread.site.path == seen.site.path { return true }

  // Two periods that share a lapse's sweeps may name different stops for it.
  seen.kind is :lapse(_) and thread.sightings.any(other => {
    other.first <= seen.last and seen.first <= other.last and other.targets == seen.targets
  })
}

// In hours of loss, some later stop is bound to look clearly worse in a period or two. So the fewer
// of the earlier stop's periods show that, the clearer it has to be.
fn is_fluke(thread: Thread, earlier: Thread) -> Bool {
  hop = earlier.site.path.size
  tries = earlier.sightings.size / thread.sightings.size
  thread.kind is :loss
    and earlier.kind is :loss
    and tries > 1
    and earlier.span.first <= thread.span.first
    and thread.span.last <= earlier.span.last
    and hop < thread.site.path.size
    and thread.site.path.starts_with(earlier.site.path)
    and thread.sightings.all(seen => {
      (before, own) = (seen.on_path[hop - 1], seen.on_path[seen.on_path.size - 1])
      not before.is_normal(:loss) and not own.is_clearly_worse(before, :loss, tries)
    })
}

// The best placed go first, so that a vague thread can join one of two faults but not both.
fn joined(take groups: List<Thread>, take threads: List<Thread>) -> List<Thread> {
  threads.sort_by(thread => thread.site.path.size - thread.site.earliest_hop)
  for thread in take threads {
    var group = thread
    while closest(groups, group) is some(at) {
      other = groups.remove(at)
      group.site = group.site.shared_with(other.site)
      group.source = nearest_hop([group.source, other.source])
      group.blamed = nearest_hop([group.blamed, other.blamed])
      group.span = group.span.joined_with(other.span)
      group.sightings.append(other.sightings)
    }

    groups.push(group)
  }

  groups
}

fn may_be_one(a: Thread, b: Thread) -> Bool {
  if not a.is_near(b.kind, b.span) or not a.site.meets(b.site) { return false }
  shared = a.site.shared_with(b.site)
  if nearest_hop([a.blamed, b.blamed]) is some(hop) and hop < shared.earliest_hop { return false }
  not rules_out(shared, nearest_hop([a.source, b.source]))
}

fn rules_out(site: Site, source: Size?) -> Bool {
  source is some(hop) and not (site.earliest_hop <= hop <= site.path.size)
}

fn nearest_hop(hops: [Size?]) -> Size? { hops.filter_map(hop => hop).min() }

// Finds the group that this thread is likeliest to be part of, if it can be part of any.
fn closest(groups: [Thread], thread: Thread) -> Int? {
  var found = List<Int>()
  for at, group in groups {
    if may_be_one(group, thread) { found.push(at) }
  }

  found.min_by(at => {
    (groups[at].span.distance(thread.span), -shared_hops(groups[at].site.path, thread.site.path))
  })
}

fn question_about(thread: Thread, departures: Map<Text, List<Duration>>) -> Question {
  worst = thread.sightings.max_by(seen => seen.severity) else panic("a thread has a sighting")
  latest = thread.sightings.max_by(seen => seen.last) else panic("a thread has a sighting")
  left = next_departure(departures, thread.targets(), latest.last)
  span = thread.span.period
  around = Period { end: span.end + load_margin, length: span.length + 2 * load_margin }
  Question {
    kind: thread.kind,
    site: thread.site,
    span: cut_at(span, left),
    around: cut_at(around, left),
    worst: worst.period,
    worst_site: worst.site,
    source: thread.source,
    span_has_outages: thread.sightings.any(seen => seen.is_just_outages),
    worst_has_outages: worst.is_just_outages,
  }
}

fn next_departure(
  departures: Map<Text, List<Duration>>,
  targets: [Text],
  after: Duration,
) -> Duration? {
  targets
    .filter_map(
      target => departures[target].get(departures[target].partition_point(time => time <= after))
    )
    .min()
}

// A period shows the paths that it ends on, so it mustn't run on to the next ones. It keeps at
// least a second, which a graph needs.
fn cut_at(period: Period, departure: Duration?) -> Period {
  end = min(departure else period.end, period.end)
  Period { end, length: max(end - period.start(), 1s) }
}

fn is_part_of(outage: Outage, thread: Thread, ruling: Ruling) -> Bool {
  period = thread.span.period
  is_within = outage.parts.all(
    part => period.start() <= part.gap.first.end and part.gap.last.start < period.end
  )
  if thread.kind is not :loss or not is_within { return false }
  is_at_its_stop = ruling.sites.any(site => outage.meets(Site.at(site.path)))
    and outage.sites().any(site => not rules_out(site, thread.source))
  is_at_its_stop or thread.sightings.any(seen => seen.explains(outage))
}

fn of_outage(
  timeline: Timeline,
  outage: Outage,
  departures: Map<Text, List<Duration>>,
) -> Incident {
  last = outage.parts.map(part => part.gap.last.start).max() else panic("an outage has a part")
  (span, targets) = (Span.of(timeline, outage.start, last), outage.targets())
  period = cut_at(span.period, next_departure(departures, targets, last))
  Incident { span, period, targets, ruling: rulings.of_outage(outage) }
}
