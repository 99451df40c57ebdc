// One period of the history, with every target's path merged into a tree.
import addr { Addr }
import ./history { History }
import ./lapses { Lapse }
import ./legs { Leg, fate_of }
import ./outages { Outage }
import ./periods { Period }
import ./routes { Route }
import ./stops { Stop }
import ./tallies { Tally }
import ./trees { add_stops, have_same_places, is_tree, zones_lead_outward }

// `hops` is the length of its path, and `changed` is when it took that path, if that was during the
// period. `on_earlier_paths` is its share of the snapshot's.
pub data Target { name: Text, hops: Size, changed: Moment?, on_earlier_paths: Tally }

pub data Snapshot {
  period: Period,
  // The period's end by the log's clock, or none if the log is empty.
  stamp: Moment?,
  targets: List<Target>,
  // Each stop is directly followed by all the stops beyond it.
  stops: List<Stop>,
  // The probes that a target was sent before its path changed. They count toward no stop.
  on_earlier_paths: Tally,
  // These cover the whole period, earlier paths too.
  lapses: List<Lapse>,
  outages: List<Outage>,
  provider_is_guessed: Bool,
  // The target that it has been narrowed to, if any. `targets` still has them all.
  only: Text? = none,
}

pub fn Snapshot.of(history: History, period: Period) -> Snapshot {
  claim is_tree(result.stops) and zones_lead_outward(result.stops) and result.period == period
  claim every stop in result.stops { stop.counts_its_readings() }
  claim every stop in result.stops { stop.threshold is :usual }

  var targets = List<Target>(), legs = List<Leg>(), on_earlier_paths = Tally {}
  var found = List<Lapse>()
  probes = history.ledger.probes
  for name, trace in history.traces {
    from = trace.probes.partition_point(at => probes[at].sent < period.start())
    to = trace.probes.partition_point(at => probes[at].sent < period.end)
    if from == to { continue }

    found.append(lapses.of(history, name, trace, from, to))
    route = trace.route_of(to - 1, history.ledger)
    route_from = max(from, route.first)
    var set_aside = Tally {}
    for at in trace.probes[from..route_from] {
      fate = fate_of(probes[at], Route { first: from })
      set_aside.add(fate)
      on_earlier_paths.add(fate)
    }

    began = probes[trace.probes[route.first]].sent
    leg = Leg.of(history, trace.probes[route_from..to], route, began, legs.size)
    changed = if route_from > from { history.timeline.stamp_at(began) } else { none }
    targets.push(Target { name, hops: leg.path.size, changed, on_earlier_paths: set_aside })
    legs.push(leg)
  }

  var stops = List<Stop>()
  add_stops(edit stops, legs, List.filled_by(legs.size, target => Size(target)), 0)
  Snapshot {
    period,
    stamp: history.timeline.stamp_at(period.end),
    targets,
    stops,
    on_earlier_paths,
    lapses: found,
    outages: outages.between(history, period.start(), period.end),
    provider_is_guessed: history.networks.provider.is_empty(),
  }
}

// The targets whose paths end at this stop.
pub fn Snapshot.targets_at(self, stop: Stop) -> List<Target> {
  stop.targets.map(target => @targets[target]).filter(target => target.hops == stop.hop())
}

// Finds a stop from another snapshot in this one.
pub fn Snapshot.position_of(self, stop: Stop) -> Size? { @end_of(stop.path) }

// Finds the stop that this path leads to.
pub fn Snapshot.end_of(self, path: [Addr?]) -> Size? { @stops.find_where(own => own.path == path) }

// Later stops don't show a stop's loss to be harmless if they went unprobed at the time.
pub fn Snapshot.may_have_cut_off(self, stop: Stop) -> Bool {
  if stop.may_be_cut_off { return true }
  not stop.ignores_probes and @lapses.any(lapse => {
    lapse.cause is :unprobed(_)
      and stop.hop() > lapse.path.size
      and stop.targets.any(at => @targets[at].name == lapse.target)
  })
}

// Finds a target, unless the period has no probes toward it.
pub fn Snapshot.target_named(self, name: Str) -> Size? {
  @targets.find_where(target => target.name == name)
}

// True if every stop counts its own readings, and all of those were sent toward this target.
pub spec fn Snapshot.counts_only(self, name: Str) -> Bool {
  every stop in @stops {
    stop.counts_its_readings() and every reading in stop.readings {
      @targets.get(reading.target) is some(target) and target.name == name
    }
  }
}

// Narrows it to one target's path, probes, lapses and outages.
pub fn Snapshot.toward(self, name: Str) -> Snapshot {
  claim result.counts_only(name) and result.only == name

  // It loses none of that target's stops, probes or lapses, and no outage that cut it off.
  claim result.stops.size == @stops.count(stop => stop.leads_to(@target_named(name)))
  claim every own in result.stops {
    any stop in @stops {
      own.path == stop.path
        and own.readings == stop.readings.filter(reading => reading.target == @target_named(name))
    }
  }

  claim every lapse in @lapses {
    if lapse.target == name { not result.lapses.is_empty() }
  }

  claim every outage in @outages {
    if outage.parts.any(part => part.target == name) {
      result.outages.any(own => own.is_part_of_loss == outage.is_part_of_loss)
    }
  }

  target = @target_named(name)
  var stops = List<Stop>()
  for stop in @stops {
    if target is some(at) and stop.leads_to(at) {
      stops.push(Stop {
        ..stop.counting_only(at),
        branch: :only,
        targets: [at],
        may_be_cut_off: @may_have_cut_off(stop),
      })
    }
  }

  path = stops.last()?.path else []
  Snapshot {
    ..self,
    stops,
    on_earlier_paths: target.map(at => @targets[at].on_earlier_paths) else Tally {},
    lapses: @lapses.filter(lapse => lapse.target == name),
    outages: @outages.filter_map(outage => outage.toward(name, path)),
    only: name,
  }
}

// Makes slight loss count as trouble. A stop may then ignore enough probes to be blamed, though too
// few for that to be learned as a habit, so `ignores_probes` says which others do.
pub fn Snapshot.count_slight_loss(edit self, ignores_probes: fn([Addr?]) -> Bool) {
  claim have_same_places(@stops, old @stops)

  for edit stop in @stops {
    stop.threshold = :slight
    if ignores_probes(stop.path) { stop.ignores_probes = true }
  }
}
