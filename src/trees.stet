// Merges the targets' paths into a tree, and finds the way through one.
//
// A tree is a list of stops, in which each is directly followed by all the stops beyond it.
import addr { Addr }
import ./entries { Hop }
import ./legs { Leg }
import ./stops { Branch, Stop }
import ./tallies { Reading }
import ./zones { Zone }

// True if probes reach `later` by way of `earlier`.
pub spec fn goes_through(later: Stop, earlier: Stop) -> Bool {
  later.path.size > earlier.path.size and start_alike(later.path, earlier.path, earlier.path.size)
}

pub spec fn start_alike(a: [Addr?], b: [Addr?], hops: Int) -> Bool {
  hops <= a.size and hops <= b.size and every at in 0..hops { a[at] == b[at] }
}

// In a snapshot's order, the stops beyond one are the unbroken run of deeper stops after it.
pub spec fn is_beyond(stops: [Stop], later: Int, at: Int) -> Bool {
  0 <= at < later < stops.size
    and every between in at + 1..later + 1 { stops[between].path.size > stops[at].path.size }
}

// True if the stops beyond each one are just those whose paths go through it.
pub spec fn is_tree(stops: [Stop]) -> Bool {
  every at in 0..stops.size {
    every later in 0..stops.size {
      is_beyond(stops, later, at) == goes_through(stops[later], stops[at])
    }
  }
}

pub spec fn zones_lead_outward(stops: [Stop]) -> Bool {
  every earlier in stops {
    every later in stops {
      if goes_through(later, earlier) { Int(earlier.zone) <= Int(later.zone) }
    }
  }
}

pub spec fn have_same_places(a: [Stop], b: [Stop]) -> Bool {
  a.size == b.size
    and every at in 0..a.size { a[at].path == b[at].path and a[at].zone == b[at].zone }
}

// The stops that probes reach by way of this one.
pub fn later_stops(stops: [Stop], at: Size) -> [Stop] {
  rest = stops[at + 1..]
  rest[..rest.find_where(stop => stop.hop() <= stops[at].hop()) else rest.size]
}

// The position of the stop just before this one, or none for a first hop.
pub fn previous_stop(stops: [Stop], at: Size) -> Size? {
  stops[..at].find_last_where(stop => stop.hop() < stops[at].hop())
}

spec fn has_zone_from(stop: Stop, legs: [Leg], targets: [Size]) -> Bool {
  any target in targets {
    legs.get(target) is some(leg) and leg.zones.get(stop.path.size - 1) == stop.zone
  }
}

// Adds the rest of the stops for targets that share their first `depth` stops.
pub fn add_stops(edit stops: List<Stop>, legs: [Leg], targets: [Size], depth: Size) {
  proved require every target in targets {
    target < legs.size and start_alike(legs[target].path, legs[targets[0]].path, depth)
  }

  proved require every leg in legs { leg.has_zones_in_order() }

  claim (old stops).size <= stops.size and identical(stops[..(old stops).size], (old stops)[..])
  claim is_tree(stops[(old stops).size..]) and zones_lead_outward(stops[(old stops).size..])
  claim every stop in stops[(old stops).size..] { has_zone_from(stop, legs, targets) }
  claim every stop in stops[(old stops).size..] { stop.counts_its_readings() }
  claim every stop in stops[(old stops).size..] { stop.threshold is :usual }
  claim every stop in stops[(old stops).size..] {
    stop.path.size > depth
      and targets.size > 0
      and start_alike(stop.path, legs[targets[0]].path, depth)
  }

  spec start = stops.size
  going_on = targets.filter(target => legs[target].path.size > depth)
  groups = going_on.group_by(target => legs[target].path[depth]).values()
  prove every group in groups {
    group.size > 0 and every target in group {
      going_on.has(target) and legs[target].path[depth] == legs[group[0]].path[depth]
    }
  }

  prove every later in 0..groups.size {
    every earlier in 0..later {
      legs[groups[earlier][0]].path[depth] != legs[groups[later][0]].path[depth]
    }
  }

  for at, group in groups {
    // The branches so far make a tree, and none begins with the address of a group that's to come.
    invariant is_tree(stops[start..]) and zones_lead_outward(stops[start..])
    invariant every stop in stops[start..] { has_zone_from(stop, legs, targets) }
    invariant every stop in stops[start..] {
      stop.path.size > depth
        and targets.size > 0
        and start_alike(stop.path, legs[targets[0]].path, depth)
    }

    invariant every stop in stops[start..] {
      every next in at..groups.size { stop.path[depth] != legs[groups[next][0]].path[depth] }
    }

    spec head = stops.size
    spec before = stops[start..]
    branch: Branch = if groups.size == 1 {
      :only
    } else if at < groups.size - 1 {
      :fork
    } else {
      :last_fork
    }

    stops.push(merged_stop(legs, group, depth, branch))
    add_stops(edit stops, legs, group, depth + 1)
    proof branch_keeps_tree(before, stops[head], stops[head + 1..])
  }
}

// A tree stays one when it gets a branch whose first stop has a new address for its hop.
proof fn branch_keeps_tree(tree: [Stop], head: Stop, rest: [Stop]) {
  require is_tree(tree), is_tree(rest), head.path.size > 0
  require every stop in rest {
    goes_through(stop, head) and Int(head.zone) <= Int(stop.zone)
  }

  require zones_lead_outward(tree), zones_lead_outward(rest)
  require every stop in tree {
    stop.path.size >= head.path.size
      and stop.path[head.path.size - 1] != head.path[head.path.size - 1]
  }

  claim is_tree(tree + [head] + rest) and zones_lead_outward(tree + [head] + rest)
}

fn merged_stop(legs: [Leg], targets: [Size], depth: Size, branch: Branch) -> Stop {
  claim result.path == legs[targets[0]].path[..depth + 1]
  claim result.readings == targets.flat_map(target => legs[target].readings[depth])
  claim result.counts_its_readings() and result.threshold is :usual
  claim has_zone_from(result, legs, targets)
  claim every target in targets { Int(result.zone) <= Int(legs[target].zones[depth]) }

  var readings = List<Reading>(), zone = Zone.beyond
  for done, target in targets {
    invariant if done == 0 {
      zone is :beyond
    } else {
      any seen in 0..done { legs[targets[seen]].zones[depth] == zone }
    }

    readings.extend(legs[target].readings[depth])
    zone = zones.nearer(zone, legs[target].zones[depth])
  }

  starts = targets.map(target => legs[target].began).sorted()
  Stop {
    path: legs[targets[0]].path[..depth + 1],
    zone,
    branch,
    ignores_probes: targets.any(target => legs[target].ignoring.has(Hop(depth + 1))),
    is_lazy: targets.any(target => legs[target].lazy.has(Hop(depth + 1))),
    is_looped_back_to: legs[targets[0]].looped.has(Hop(depth + 1)),
    targets,
    oldest_path: starts[0],
    newest_path: starts[starts.size - 1],
    unsent: targets.sum(target => legs[target].unsent[depth]),
  }.with_readings(readings)
}
