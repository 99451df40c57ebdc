// Decides when a target has taken a new path. These are all of the reasons.
//
// A sweep's addresses may not fit the route, as `fits` finds:
// - Another address answers at a hop.
// - An address has moved to a hop that was silent, or the target has come nearer.
//
// Or they may fit and still hide a change, as `look_for_hidden_change` finds:
// - A loop has begun among the silent hops.
// - The route's only sweep mixed two paths.
// - For `sweeps_to_believe` in a row, the target has been farther away or a loop has been missing.
import addr { Addr }
import ./entries { Hop, Reply }
import ./routes { Route, has_learned }
import ./sweeps { Series }
import ./tallies { min_probes }

// It takes this many sweeps in a row to believe that a target is farther away. Some probers go a
// hop farther whenever a reply is lost, which looks just the same. It takes as many to believe
// that a path has no loop, since its replies may only have been lost.
const sweeps_to_believe = 10

// True if another address answers at a hop, an address has left its hop for one that was silent, or
// the target has come nearer. It's no change if just the target answers past its own hop.
spec fn shows_change(route: Route, sweep: Map<Hop, Reply>) -> Bool {
  any hop, reply in sweep {
    is_nearer =
      route.target is some(target) and target.address == reply.address and hop < target.hop
    is_just_target = route.target is some(target)
      and hop > target.hop
      and every later, other in sweep {
        if later > target.hop { other.address == target.address }
      }

    (is_nearer and not route.responders.has(hop)) or any known_hop, known in route.responders {
      if known_hop == hop {
        known.address != reply.address
      } else {
        known.address == reply.address
          and not route.responders.has(hop)
          and sweep.get(known_hop)?.address != known.address
          and not is_just_target
      }
    }
  }
}

// Puts the sweep that begins at probe `first` on the last route, or else on a new one. With
// `has_hidden_change`, it begins one whatever its addresses are.
pub fn place_sweep(
  edit routes: List<Route>,
  first: Size,
  sweep: Map<Hop, Reply>,
  has_hidden_change: Bool = false,
) {
  // A route goes on until a sweep shows a change. The next one then inherits no best time or
  // habit, and the old ones stay as they were.
  claim routes.last() is some(now)
    and if (old routes).last() is some(was)
        and not has_hidden_change
        and not shows_change(was, sweep) {
          has_learned(was, sweep, now)
            and identical(routes[..routes.size - 1], (old routes)[..(old routes).size - 1])
        } else {
          has_learned(
            Route { first, former_target: now.former_target, former_router: now.former_router },
            sweep,
            now,
          ) and identical(routes[..routes.size - 1], (old routes)[..])
        }

  // No reply is put on a route that has another address at its hop.
  claim every hop, reply in sweep { routes[routes.size - 1].address_at(hop) == reply.address }

  if has_hidden_change or not (routes.last() is some(current) and fits(current, sweep)) {
    former_target = routes.last()?.target?.address else routes.last()?.former_target
    routes.push(Route { first, former_target, former_router: routes.last()?.last_router() })
  }

  routes[routes.size - 1].learn(sweep)
}

fn fits(route: Route, sweep: Map<Hop, Reply>) -> Bool {
  sweep.all((hop, reply) => {
    if route.address_at(hop) is some(known) {
      known == reply.address
    } else {
      is_overshoot(route, hop, sweep) or not has_moved(route, hop, reply.address, sweep)
    }
  })
}

// True if this hop is past the target, and nobody else answers there.
fn is_overshoot(route: Route, hop: Hop, sweep: Map<Hop, Reply>) -> Bool {
  target = route.target else return false
  hop > target.hop
    and sweep.all((other, reply) => other <= target.hop or reply.address == target.address)
}

// For an address that turns up at a hop that was silent. If it still answers where it used to, it
// hasn't moved, unless it's a target that has come nearer and now answers probes aimed past it.
fn has_moved(route: Route, new_hop: Hop, address: Addr, sweep: Map<Hop, Reply>) -> Bool {
  if route.target is some(target) and target.address == address and new_hop < target.hop {
    return true
  }

  route.responders.any(
    (hop, known) => known.address == address and sweep.get(hop)?.address != address
  )
}

// Says whether the sweep that ends at `end` leaves the last route, even if its addresses fit that.
// Also returns the end of the last sweep that it took to tell.
pub fn look_for_hidden_change(
  routes: [Route],
  sweep: Map<Hop, Reply>,
  end: Size,
  series: Series,
) -> (Bool, Size) {
  require end <= series.positions.size
  claim end <= result.1 <= series.positions.size

  route = routes.last() else return (false, end)
  if begins_loop(route, sweep) or follows_mixed_sweep(route, sweep, series) { return (true, end) }
  if not hints_at_change(route, sweep, 1) { return (false, end) }
  var seen = end
  for number in 2..=sweeps_to_believe {
    if seen == series.positions.size { return (false, seen) }
    (next_end, next) = series.replies_from(seen)
    seen = next_end
    if not hints_at_change(route, next, number) { return (false, seen) }
  }

  (true, seen)
}

// True if this sweep's replies from silent hops would give the route its first loop. A route that
// has only just begun may have had it all along.
fn begins_loop(route: Route, sweep: Map<Hop, Reply>) -> Bool {
  if route.sweeps < sweeps_to_believe or sweep.all((hop, _) => route.responders.has(hop)) {
    return false
  }

  var joined = Route {
    first: route.first,
    responders: route.responders,
    former_router: route.last_router(),
  }

  if has_loop(joined) { return false }
  joined.learn(sweep)
  has_loop(joined)
}

fn has_loop(route: Route) -> Bool {
  route.responders.any((hop, _) => route.loop_at(hop) is not none)
}

// If a path changes during a sweep, the stops that answered before that may be the old one's. This
// is true if the route's only sweep probed its farthest stop that answered before another that did,
// and the next sweep has no reply from there.
fn follows_mixed_sweep(route: Route, next: Map<Hop, Reply>, series: Series) -> Bool {
  if route.sweeps != 1 or route.first == 0 { return false }
  in_sending_order = series.positions[route.first..series.end_of_sweep(route.first)]
  answered = in_sending_order.filter_map(at => {
    if series.probes[at].outcome is :answered(_) { series.probes[at].hop } else { none }
  })

  answered.max() is some(farthest) and answered.last() != farthest and not next.has(farthest)
}

// True if this sweep can have this `number`, from 1, among those in a row that show a slow change.
fn hints_at_change(route: Route, sweep: Map<Hop, Reply>, number: Int) -> Bool {
  if has_target_farther(route, sweep) { return true }
  start = missing_loop(route, sweep) else return false

  // A loop that has lasted isn't ended by an outage on the way to it.
  route.sweeps < min_probes or 1 < number < sweeps_to_believe or sweep.any((hop, _) => hop >= start)
}

// True if the only news is that the target answers at a later hop while its own is silent.
fn has_target_farther(route: Route, sweep: Map<Hop, Reply>) -> Bool {
  target = route.target else return false
  not sweep.has(target.hop)
    and sweep.any((hop, _) => is_overshoot(route, hop, sweep))
    and fits(route, sweep)
}

// If the only news is that nothing comes round in the route's loop, returns that loop's first hop.
fn missing_loop(route: Route, sweep: Map<Hop, Reply>) -> Hop? {
  missing = route.responders.filter_map((hop, known) => {
    if not sweep.has(hop) and route.loop_at(hop) is not none {
      route.first_hop_of(known.address)
    } else {
      none
    }
  })

  start = try missing.min()
  if fits(route, sweep) and sweep.all((hop, _) => route.loop_at(hop) is none) {
    start
  } else {
    none
  }
}
