// Narrows a snapshot to one target, in two steps. `recounted` gives the tree that's judged, and
// `toward` then cuts that down to the path that's shown.
import addr { Addr }
import ./blame
import ./snapshots { Snapshot }
import ./stops { Stop }
import ./tallies { Symptom, Tally }
import ./trees { have_same_places, is_beyond }

// What the other targets' probes show of this target's stops, and its own may not. A stop is named
// by its path.
pub data Narrowing {
  target: Text,
  // The symptoms that the whole tree clears each stop of.
  cleared: List<Clearance>,
  // The stops that a lapse may have cut off, once the other targets' lapses have been dropped.
  cut_off: List<List<Addr?>> = [],
}

pub data Clearance { path: List<Addr?>, symptom: Symptom }

// The same tree, in which the stops on the target's path count only its probes.
pub fn recounted(whole: Snapshot, name: Str) -> Snapshot {
  claim have_same_places(result.stops, whole.stops)
  claim identical(result, Snapshot { ..whole, stops: result.stops, narrowing: result.narrowing })
  claim every at, stop in whole.stops {
    every later in 0..whole.stops.size {
      if stop.leads_to(whole.target_named(name))
          and is_beyond(whole.stops, later, at)
          and whole.stops[later].total.is_normal(:loss) {
        result.is_cleared_by_whole_tree(stop, :loss)
      }
    }
  }

  target = whole.target_named(name)
  var tree = Snapshot {
    ..whole,
    stops: whole.stops.map(stop => if stop.leads_to(target) {
      stop.counting_only(target)
    } else {
      stop
    }),
  }

  var cleared = List<Clearance>()
  for at, stop in whole.stops {
    if not stop.leads_to(target) { continue }
    for symptom in Symptom.all {
      if blame.is_cleared(whole, at, symptom) or blame.is_cleared(tree, at, symptom) {
        cleared.push(Clearance { path: stop.path, symptom })
      }
    }
  }

  tree.narrowing = Narrowing { target: name, cleared }
  tree
}

// True if every stop counts its own readings, and all of those were sent toward this target.
pub spec fn counts_only(snapshot: Snapshot, name: Str) -> Bool {
  every stop in snapshot.stops {
    stop.counts_its_readings() and every reading in stop.readings {
      snapshot.targets.get(reading.target) is some(target) and target.name == name
    }
  }
}

// Cuts a tree down to one target's path, probes, lapses and outages.
pub fn toward(tree: Snapshot, name: Str) -> Snapshot {
  claim counts_only(result, name) and result.only() == name

  // It loses none of that target's stops, probes or lapses, and no outage that cut it off.
  claim result.stops.size == tree.stops.count(stop => stop.leads_to(tree.target_named(name)))
  claim every own in result.stops {
    any stop in tree.stops {
      own.path == stop.path
        and own.readings
          == stop.readings.filter(reading => reading.target == tree.target_named(name))
    }
  }

  claim every lapse in tree.lapses {
    if lapse.target == name { not result.lapses.is_empty() }
  }

  claim every outage in tree.outages {
    if outage.parts.any(part => part.target == name) {
      result.outages.any(own => own.standing == outage.standing)
    }
  }

  target = tree.target_named(name)
  var stops = List<Stop>(), cut_off = List<List<Addr?>>()
  for stop in tree.stops {
    if target is some(at) and stop.leads_to(at) {
      stops.push(Stop { ..stop.counting_only(at), branch: :only, targets: [at] })
      if tree.may_have_cut_off(stop) { cut_off.push(stop.path) }
    }
  }

  path = stops.last()?.path else []
  Snapshot {
    ..tree,
    stops,
    on_earlier_paths: target.map(at => tree.targets[at].on_earlier_paths) else Tally {},
    lapses: tree.lapses.filter(lapse => lapse.target == name),
    outages: tree.outages.filter_map(outage => outage.toward(name, path)),
    narrowing: Narrowing { target: name, cleared: tree.narrowing?.cleared else [], cut_off },
  }
}
