// One period of the history, with every target's path merged into a tree.
import addr { Addr }
import ./entries { Hop }
import ./history { History }
import ./lapses { Lapse }
import ./legs { Leg, fate_of }
import ./outages { Outage, Part }
import ./periods { Period }
import ./routes { Route }
import ./stops { Branch, Stop }
import ./tallies { Reading, Tally }
import ./zones { Zone }

// True if probes reach `later` by way of `earlier`.
pub spec fn goes_through(later: Stop, earlier: Stop) -> Bool {
  later.path.size > earlier.path.size and start_alike(later.path, earlier.path, earlier.path.size)
}

pub spec fn start_alike(a: [Addr?], b: [Addr?], hops: Int) -> Bool {
  hops <= a.size and hops <= b.size and every at in 0..hops { a[at] == b[at] }
}

// In a snapshot's order, the stops beyond one are the unbroken run of deeper stops after it.
pub spec fn is_beyond(stops: [Stop], later: Int, at: Int) -> Bool {
  0 <= at < later < stops.size
    and every between in at + 1..later + 1 { stops[between].path.size > stops[at].path.size }
}

// True if the stops beyond each one are just those whose paths go through it.
pub spec fn is_tree(stops: [Stop]) -> Bool {
  every at in 0..stops.size {
    every later in 0..stops.size {
      is_beyond(stops, later, at) == goes_through(stops[later], stops[at])
    }
  }
}

pub spec fn zones_lead_outward(stops: [Stop]) -> Bool {
  every earlier in stops {
    every later in stops {
      if goes_through(later, earlier) { Int(earlier.zone) <= Int(later.zone) }
    }
  }
}

pub spec fn have_same_places(a: [Stop], b: [Stop]) -> Bool {
  a.size == b.size
    and every at in 0..a.size { a[at].path == b[at].path and a[at].zone == b[at].zone }
}

// `hops` is the length of its path, and `changed` is when it took that path, if that was during the
// period. `on_earlier_paths` is its share of the snapshot's.
pub data Target { name: Text, hops: Size, changed: Moment?, on_earlier_paths: Tally }

pub data Snapshot {
  period: Period,
  // The period's end by the log's clock, or none if the log is empty.
  stamp: Moment?,
  targets: List<Target>,
  // Each stop is directly followed by all the stops beyond it.
  stops: List<Stop>,
  // The probes that a target was sent before its path changed. They count toward no stop.
  on_earlier_paths: Tally,
  // These cover the whole period, earlier paths too.
  lapses: List<Lapse>,
  outages: List<Outage>,
  provider_is_guessed: Bool,
  // The target that it has been narrowed to, if any. `targets` still has them all.
  only: Text? = none,
}

pub fn Snapshot.of(history: History, period: Period) -> Snapshot {
  claim is_tree(result.stops) and zones_lead_outward(result.stops) and result.period == period
  claim every stop in result.stops { stop.counts_its_readings() }
  claim every stop in result.stops { stop.threshold is :usual }

  var targets = List<Target>(), legs = List<Leg>(), on_earlier_paths = Tally {}
  var found = List<Lapse>()
  probes = history.ledger.probes
  for name, trace in history.traces {
    from = trace.probes.partition_point(at => probes[at].sent < period.start())
    to = trace.probes.partition_point(at => probes[at].sent < period.end)
    if from == to { continue }

    found.append(lapses.of(history, name, trace, from, to))
    route = trace.route_of(to - 1, history.ledger)
    route_from = max(from, route.first)
    var set_aside = Tally {}
    for at in trace.probes[from..route_from] {
      fate = fate_of(probes[at], Route { first: from })
      set_aside.add(fate)
      on_earlier_paths.add(fate)
    }

    began = probes[trace.probes[route.first]].sent
    leg = Leg.of(history, trace.probes[route_from..to], route, began, legs.size)
    changed = if route_from > from { history.timeline.stamp_at(began) } else { none }
    targets.push(Target { name, hops: leg.path.size, changed, on_earlier_paths: set_aside })
    legs.push(leg)
  }

  var stops = List<Stop>()
  add_stops(edit stops, legs, List.filled_by(legs.size, target => Size(target)), 0)
  Snapshot {
    period,
    stamp: history.timeline.stamp_at(period.end),
    targets,
    stops,
    on_earlier_paths,
    lapses: found,
    outages: outages.between(history, period.start(), period.end),
    provider_is_guessed: history.networks.provider.is_empty(),
  }
}

spec fn has_zone_from(stop: Stop, legs: [Leg], targets: [Size]) -> Bool {
  any target in targets {
    legs.get(target) is some(leg) and leg.zones.get(stop.path.size - 1) == stop.zone
  }
}

// Adds the rest of the stops for targets that share their first `depth` stops.
fn add_stops(edit stops: List<Stop>, legs: [Leg], targets: [Size], depth: Size) {
  proved require every target in targets {
    target < legs.size and start_alike(legs[target].path, legs[targets[0]].path, depth)
  }

  proved require every leg in legs { leg.has_zones_in_order() }

  claim (old stops).size <= stops.size and identical(stops[..(old stops).size], (old stops)[..])
  claim is_tree(stops[(old stops).size..]) and zones_lead_outward(stops[(old stops).size..])
  claim every stop in stops[(old stops).size..] { has_zone_from(stop, legs, targets) }
  claim every stop in stops[(old stops).size..] { stop.counts_its_readings() }
  claim every stop in stops[(old stops).size..] { stop.threshold is :usual }
  claim every stop in stops[(old stops).size..] {
    stop.path.size > depth
      and targets.size > 0
      and start_alike(stop.path, legs[targets[0]].path, depth)
  }

  spec start = stops.size
  going_on = targets.filter(target => legs[target].path.size > depth)
  groups = going_on.group_by(target => legs[target].path[depth]).values()
  prove every group in groups {
    group.size > 0 and every target in group {
      going_on.has(target) and legs[target].path[depth] == legs[group[0]].path[depth]
    }
  }

  prove every later in 0..groups.size {
    every earlier in 0..later {
      legs[groups[earlier][0]].path[depth] != legs[groups[later][0]].path[depth]
    }
  }

  for at, group in groups {
    // The branches so far make a tree, and none begins with the address of a group that's to come.
    invariant is_tree(stops[start..]) and zones_lead_outward(stops[start..])
    invariant every stop in stops[start..] { has_zone_from(stop, legs, targets) }
    invariant every stop in stops[start..] {
      stop.path.size > depth
        and targets.size > 0
        and start_alike(stop.path, legs[targets[0]].path, depth)
    }

    invariant every stop in stops[start..] {
      every next in at..groups.size { stop.path[depth] != legs[groups[next][0]].path[depth] }
    }

    spec head = stops.size
    spec before = stops[start..]
    branch: Branch = if groups.size == 1 {
      :only
    } else if at < groups.size - 1 {
      :fork
    } else {
      :last_fork
    }

    stops.push(merged_stop(legs, group, depth, branch))
    add_stops(edit stops, legs, group, depth + 1)
    proof branch_keeps_tree(before, stops[head], stops[head + 1..])
  }
}

// A tree stays one when it gets a branch whose first stop has a new address for its hop.
proof fn branch_keeps_tree(tree: [Stop], head: Stop, rest: [Stop]) {
  require is_tree(tree), is_tree(rest), head.path.size > 0
  require every stop in rest {
    goes_through(stop, head) and Int(head.zone) <= Int(stop.zone)
  }

  require zones_lead_outward(tree), zones_lead_outward(rest)
  require every stop in tree {
    stop.path.size >= head.path.size
      and stop.path[head.path.size - 1] != head.path[head.path.size - 1]
  }

  claim is_tree(tree + [head] + rest) and zones_lead_outward(tree + [head] + rest)
}

fn merged_stop(legs: [Leg], targets: [Size], depth: Size, branch: Branch) -> Stop {
  claim result.path == legs[targets[0]].path[..depth + 1]
  claim result.readings == targets.flat_map(target => legs[target].readings[depth])
  claim result.counts_its_readings() and result.threshold is :usual
  claim has_zone_from(result, legs, targets)
  claim every target in targets { Int(result.zone) <= Int(legs[target].zones[depth]) }

  var readings = List<Reading>(), zone = Zone.beyond
  for done, target in targets {
    invariant if done == 0 {
      zone is :beyond
    } else {
      any seen in 0..done { legs[targets[seen]].zones[depth] == zone }
    }

    readings.extend(legs[target].readings[depth])
    zone = zones.nearer(zone, legs[target].zones[depth])
  }

  starts = targets.map(target => legs[target].began).sorted()
  Stop {
    path: legs[targets[0]].path[..depth + 1],
    zone,
    branch,
    ignores_probes: targets.any(target => legs[target].ignoring.has(Hop(depth + 1))),
    is_lazy: targets.any(target => legs[target].lazy.has(Hop(depth + 1))),
    is_looped_back_to: legs[targets[0]].looped.has(Hop(depth + 1)),
    targets,
    oldest_path: starts[0],
    newest_path: starts[starts.size - 1],
    unsent: targets.sum(target => legs[target].unsent[depth]),
  }.with_readings(readings)
}

// The stops that probes reach by way of this one.
pub fn later_stops(stops: [Stop], at: Size) -> [Stop] {
  rest = stops[at + 1..]
  rest[..rest.find_where(stop => stop.hop() <= stops[at].hop()) else rest.size]
}

// The position of the stop just before this one, or none for a first hop.
pub fn previous_stop(stops: [Stop], at: Size) -> Size? {
  stops[..at].find_last_where(stop => stop.hop() < stops[at].hop())
}

// The targets whose paths end at this stop.
pub fn Snapshot.targets_at(self, stop: Stop) -> List<Target> {
  stop.targets.map(target => @targets[target]).filter(target => target.hops == stop.hop())
}

// Finds a stop from another snapshot in this one.
pub fn Snapshot.position_of(self, stop: Stop) -> Size? { @end_of(stop.path) }

// Finds the stop that this path leads to.
pub fn Snapshot.end_of(self, path: [Addr?]) -> Size? { @stops.find_where(own => own.path == path) }

// Later stops don't show a stop's loss to be harmless if they went unprobed at the time.
pub fn Snapshot.may_have_cut_off(self, stop: Stop) -> Bool {
  if stop.may_be_cut_off { return true }
  not stop.ignores_probes and @lapses.any(lapse => {
    lapse.cause is :unprobed(_)
      and stop.hop() > lapse.path.size
      and stop.targets.any(at => @targets[at].name == lapse.target)
  })
}

// Finds a target, unless the period has no probes toward it.
pub fn Snapshot.target_named(self, name: Str) -> Size? {
  @targets.find_where(target => target.name == name)
}

// True if every stop counts its own readings, and all of those were sent toward this target.
pub spec fn Snapshot.counts_only(self, name: Str) -> Bool {
  every stop in @stops {
    stop.counts_its_readings() and every reading in stop.readings {
      @targets.get(reading.target) is some(target) and target.name == name
    }
  }
}

// Narrows it to one target's path, probes, lapses and outages.
pub fn Snapshot.toward(self, name: Str) -> Snapshot {
  claim result.counts_only(name) and result.only == name

  // It loses none of that target's stops, probes or lapses, and no outage that cut it off.
  claim result.stops.size == @stops.count(stop => stop.leads_to(@target_named(name)))
  claim every own in result.stops {
    any stop in @stops {
      own.path == stop.path
        and own.readings == stop.readings.filter(reading => reading.target == @target_named(name))
    }
  }

  claim every lapse in @lapses {
    if lapse.target == name { not result.lapses.is_empty() }
  }

  claim every outage in @outages {
    if outage.parts.any(part => part.target == name) {
      result.outages.any(own => own.is_part_of_loss == outage.is_part_of_loss)
    }
  }

  target = @target_named(name)
  var stops = List<Stop>()
  for stop in @stops {
    if target is some(at) and stop.leads_to(at) {
      stops.push(Stop {
        ..stop.counting_only(at),
        branch: :only,
        targets: [at],
        may_be_cut_off: @may_have_cut_off(stop),
      })
    }
  }

  path = stops.last()?.path else []
  Snapshot {
    ..self,
    stops,
    on_earlier_paths: target.map(at => @targets[at].on_earlier_paths) else Tally {},
    lapses: @lapses.filter(lapse => lapse.target == name),
    outages: @outages.filter_map(outage => outage.toward(name, path)),
    only: name,
  }
}

// Makes slight loss count as trouble. A stop may then ignore enough probes to be blamed, though too
// few for that to be learned as a habit, so `ignores_probes` says which others do.
pub fn Snapshot.count_slight_loss(edit self, ignores_probes: fn([Addr?]) -> Bool) {
  claim have_same_places(@stops, old @stops)

  for edit stop in @stops {
    stop.threshold = :slight
    if ignores_probes(stop.path) { stop.ignores_probes = true }
  }
}

// The parts of the period's outages in which this stop was dark.
fn Snapshot.cuts_at(self, stop: Stop) -> List<Part> {
  names = stop.targets.map(at => @targets[at].name)
  @outages.flat_map(outage => outage.parts.filter(part => part.cuts_off(names, stop.hop())))
}

pub fn Snapshot.was_cut(self, stop: Stop) -> Bool { not @cuts_at(stop).is_empty() }

// Makes it as if the probes that were lost in its outages had never been sent.
pub fn Snapshot.leave_out_outages(edit self) {
  claim have_same_places(@stops, old @stops)

  for at in 0..@stops.size {
    if @was_cut(@stops[at]) {
      @stops[at] = @stops[at].with_readings(@readings_outside_outages(@stops[at]))
    }
  }

  @outages = []
}

// A stop's direct probes, without those that were lost in an outage.
pub fn Snapshot.outside_outages(self, stop: Stop) -> Tally {
  if not @was_cut(stop) { return stop.direct }
  Tally.of(@readings_outside_outages(stop), reading => not reading.is_aimed_past)
}

fn Snapshot.readings_outside_outages(self, stop: Stop) -> List<Reading> {
  cuts = @cuts_at(stop)
  by_target = @targets.map(target => cuts.filter(part => part.target == target.name))

  // Each target's readings are in order, so its gaps can be passed one by one.
  var pending =
    by_target.map(parts => parts.map(part => part.gap).sorted_by(gap => -gap.first.start))
  var outside = List<Reading>()
  for reading in stop.readings {
    edit gaps = pending[reading.target]
    while gaps.last() is some(gap) and gap.last.end < reading.sent { _ = gaps.pop() }
    is_cut = reading.fate is :lost and gaps.last() is some(gap) and gap.first.start <= reading.sent
    if not is_cut { outside.push(reading) }
  }

  outside
}
