// One period of the history, with every target's path merged into a tree.
import addr { Addr }
import ./history { History }
import ./lapses { Lapse }
import ./legs { Leg, fate_of }
import ./narrowing { Narrowing }
import ./outages { Outage }
import ./periods { Period }
import ./routes { Route }
import ./stops { Stop }
import ./tallies { Symptom, Tally }
import ./trees { add_stops, have_same_places, is_tree, zones_lead_outward }

// `hops` is the length of its path, and `changed` is when it took that path, if that was during the
// period. `on_earlier_paths` is its share of the snapshot's.
pub data Target { name: Text, hops: Size, changed: Moment?, on_earlier_paths: Tally }

pub data Snapshot {
  period: Period,
  // The period's end by the log's clock, or none if the log is empty.
  stamp: Moment?,
  targets: List<Target>,
  // Each stop is directly followed by all the stops beyond it.
  stops: List<Stop>,
  // The probes that a target was sent before its path changed. They count toward no stop.
  on_earlier_paths: Tally,
  // These cover the whole period, earlier paths too.
  lapses: List<Lapse>,
  outages: List<Outage>,
  provider_is_guessed: Bool,
  // This is none unless it has been narrowed to one target. `targets` then still has them all.
  narrowing: Narrowing? = none,
}

pub fn Snapshot.of(history: History, period: Period) -> Snapshot {
  claim is_tree(result.stops) and zones_lead_outward(result.stops) and result.period == period
  claim every stop in result.stops { stop.counts_its_readings() }
  claim every stop in result.stops { stop.threshold is :usual }

  var targets = List<Target>(), legs = List<Leg>(), on_earlier_paths = Tally {}
  var found = List<Lapse>()
  probes = history.ledger.probes
  for name, trace in history.traces {
    from = trace.probes.partition_point(at => probes[at].sent < period.start())
    to = trace.probes.partition_point(at => probes[at].sent < period.end)
    if from == to { continue }

    found.append(lapses.of(history, name, trace, from, to))
    route = trace.route_of(to - 1, history.ledger)
    route_from = max(from, route.first)
    var set_aside = Tally {}
    for at in trace.probes[from..route_from] {
      fate = fate_of(probes[at], Route { first: from })
      set_aside.add(fate)
      on_earlier_paths.add(fate)
    }

    began = probes[trace.probes[route.first]].sent
    leg = Leg.of(history, trace.probes[route_from..to], route, began, legs.size)
    changed = if route_from > from { history.timeline.stamp_at(began) } else { none }
    targets.push(Target { name, hops: leg.path.size, changed, on_earlier_paths: set_aside })
    legs.push(leg)
  }

  var stops = List<Stop>()
  add_stops(edit stops, legs, List.filled_by(legs.size, target => Size(target)), 0)
  Snapshot {
    period,
    stamp: history.timeline.stamp_at(period.end),
    targets,
    stops,
    on_earlier_paths,
    lapses: found,
    outages: outages.between(history, period.start(), period.end),
    provider_is_guessed: history.networks.provider.is_empty(),
  }
}

// The targets whose paths end at this stop.
pub fn Snapshot.targets_at(self, stop: Stop) -> List<Target> {
  stop.targets.map(target => @targets[target]).filter(target => target.hops == stop.hop())
}

// Finds a stop from another snapshot in this one.
pub fn Snapshot.position_of(self, stop: Stop) -> Size? { @end_of(stop.path) }

// Finds the stop that this path leads to.
pub fn Snapshot.end_of(self, path: [Addr?]) -> Size? { @stops.find_where(own => own.path == path) }

// The target that it has been narrowed to, if any.
pub fn Snapshot.only(self) -> Text? { @narrowing?.target }

pub fn Snapshot.is_cleared_by_whole_tree(self, stop: Stop, symptom: Symptom) -> Bool {
  @narrowing is some(known)
    and known.cleared.any(own => own.symptom == symptom and own.path == stop.path)
}

// Later stops don't show a stop's loss to be harmless if they went unprobed at the time.
pub fn Snapshot.may_have_cut_off(self, stop: Stop) -> Bool {
  if @narrowing is some(known) and known.cut_off.has(stop.path) { return true }
  not stop.ignores_probes and @lapses.any(lapse => {
    lapse.cause is :unprobed(_)
      and stop.hop() > lapse.path.size
      and stop.targets.any(at => @targets[at].name == lapse.target)
  })
}

// Finds a target, unless the period has no probes toward it.
pub fn Snapshot.target_named(self, name: Str) -> Size? {
  @targets.find_where(target => target.name == name)
}

// Makes slight loss count as trouble. A stop may then ignore enough probes to be blamed, though too
// few for that to be learned as a habit, so `ignores_probes` says which others do.
pub fn Snapshot.count_slight_loss(edit self, ignores_probes: fn([Addr?]) -> Bool) {
  claim have_same_places(@stops, old @stops)

  for edit stop in @stops {
    stop.threshold = :slight
    if ignores_probes(stop.path) { stop.ignores_probes = true }
  }
}
