// Works out from the replies which path each of a target's probes took.
//
// Probes are taken a sweep at a time. A sweep is a run of a target's probes in which no hop comes
// twice, and all of it is put on one route.
import addr { Addr }
import ./entries { Hop, Reply }
import ./habits { Habits }
import ./ledger { Ledger, Probe }
import ./tallies { Fate, min_probes }

// Who answers at a hop, and the quickest that they have done so.
pub data Responder { address: Addr, best: Duration }

// One path, for as long as it stayed the same. `first` is the number of the target's probes that
// were sent before it. A hop that has never answered has no responder.
pub data Route {
  first: Size,
  responders: Map<Hop, Responder> = Map(),
  habits: Habits = Habits.new(),
}

pub fn Route.address_at(self, hop: Hop) -> Addr? { @responders.get(hop)?.address }

fn Route.fits(self, sweep: Map<Hop, Reply>) -> Bool {
  sweep.all((hop, reply) => {
    if @address_at(hop) is some(known) {
      known == reply.address
    } else {
      not @has_moved(reply.address, sweep)
    }
  })
}

// For an address that turns up at a hop that was silent. If it still answers where it used to, it's
// only a target that answers the probes aimed past it.
fn Route.has_moved(self, address: Addr, sweep: Map<Hop, Reply>) -> Bool {
  @responders.any((hop, known) => known.address == address and sweep.get(hop)?.address != address)
}

fn Route.learn(edit self, sweep: Map<Hop, Reply>) {
  claim has_learned(old self, sweep, self)

  for hop, reply in sweep {
    edit responder =
      @responders.get_or_insert(hop, Responder { address: reply.address, best: reply.round_trip })
    responder.best = min(responder.best, reply.round_trip)
  }
}

// Takes in a sweep whose probes have all expired.
fn Route.learn_habits(edit self, probes: [Probe], sweep: Map<Hop, Reply>) {
  claim @first == old @first and identical(@responders, old @responders)

  @habits.add_losses(probes)
  @habits.add_delays(Map.of_pairs(sweep.map((hop, reply) => (hop, @fate_of_reply(hop, reply)))))
}

pub fn Route.fate_of_reply(self, hop: Hop, reply: Reply) -> Fate {
  best = @responders.get(hop)?.best else reply.round_trip
  :answered(reply.round_trip, reply.round_trip - best)
}

// True if another address answers at a hop, or an address has left its hop for one that was silent.
spec fn shows_change(route: Route, sweep: Map<Hop, Reply>) -> Bool {
  any hop, reply in sweep {
    any known_hop, known in route.responders {
      if known_hop == hop {
        known.address != reply.address
      } else {
        known.address == reply.address
          and not route.responders.has(hop)
          and sweep.get(known_hop)?.address != known.address
      }
    }
  }
}

// True if `after` is `before` with this sweep's addresses and best times, and nothing else.
spec fn has_learned(before: Route, sweep: Map<Hop, Reply>, after: Route) -> Bool {
  identical(after, Route { ..before, responders: after.responders }) and every hop: Hop {
    after.responders.get(hop) == match (before.responders.get(hop), sweep.get(hop)) {
      (none, none) => none
      (some(known), none) => some(known)
      (none, some(reply)) => some(Responder { address: reply.address, best: reply.round_trip })
      (some(known), some(reply)) =>
        some(Responder { ..known, best: min(known.best, reply.round_trip) })
    }
  }
}

// Puts the sweep that begins at probe `first` on the last route, or else on a new one.
fn place_sweep(edit routes: List<Route>, first: Size, sweep: Map<Hop, Reply>) {
  // A route goes on until a sweep shows a change. The next one then inherits no best time or
  // habit, and the old ones stay as they were.
  claim routes.last() is some(now)
    and if (old routes).last() is some(was) and not shows_change(was, sweep) {
      has_learned(was, sweep, now)
        and identical(routes[..routes.size - 1], (old routes)[..(old routes).size - 1])
    } else {
      has_learned(Route { first }, sweep, now)
        and identical(routes[..routes.size - 1], (old routes)[..])
    }

  // No reply is put on a route that has another address at its hop.
  claim every hop, reply in sweep { routes[routes.size - 1].address_at(hop) == reply.address }

  if not (routes.last() is some(current) and current.fits(sweep)) { routes.push(Route { first }) }
  routes[routes.size - 1].learn(sweep)
}

// One target's probes, and the routes that they took.
pub type Trace {
  // These are positions in the ledger.
  pub readonly probes: List<Size> = [],
  // These cover only the first `placed` probes, since the others may still get replies.
  routes: List<Route> = [],
  placed: Size = 0,
}

// True unless the probe's reply came from another address than the route has, or beat its best.
pub spec fn Route.explains(self, probe: Probe) -> Bool {
  :answered(reply) = probe.outcome else return true
  @responders.get(probe.hop) is some(known)
    and known.address == reply.address
    and known.best <= reply.round_trip
}

// True if these routes are in order, and each explains its own share of the first `end` probes.
spec fn are_routes_of(routes: [Route], positions: [Size], end: Int, probes: [Probe]) -> Bool {
  end <= positions.size
    and (every at in positions { at < probes.size })
    and (every route in routes { route.first < end })
    and (every later in 0..routes.size {
      every earlier in 0..later { routes[earlier].first < routes[later].first }
    })
    and every at, route in routes {
      every index in route.first..end {
        if at == routes.size - 1 or index < routes[at + 1].first {
          route.explains(probes[positions[index]])
        }
      }
    }
}

// What History keeps true of each trace. Placed probes are closed, so no reply can upset them.
pub spec fn Trace.agrees_with(self, ledger: Ledger) -> Bool {
  are_routes_of(@routes, @probes, @placed, ledger.probes)
    and (@routes.first()?.first else @placed) == 0
    and (every index in 0..@placed { @probes[index] < ledger.closed })
    and every later in 0..@probes.size {
      every earlier in 0..later { @probes[earlier] < @probes[later] }
    }
}

pub fn Trace.new() -> Trace { Trace {} }

pub fn Trace.add(edit self, position: Size, ledger: Ledger) {
  claim @probes == old @probes + [position]
  claim if (old self).agrees_with(ledger)
      and position < ledger.probes.size
      and every at in old @probes { at < position } {
    @agrees_with(ledger)
  }

  @probes.push(position)
  while @probes[@placed] < ledger.closed {
    (end, sweep) = @sweep_from(@placed, ledger)
    if end == @probes.size or @probes[end - 1] >= ledger.closed { return }
    place_sweep(edit @routes, @placed, sweep)
    expired = @probes[@placed..end].map(at => ledger.probes[at])
    @routes[@routes.size - 1].learn_habits(expired, sweep)
    @placed = end
  }
}

// Returns where the sweep ends, and its replies so far.
fn Trace.sweep_from(self, first: Size, ledger: Ledger) -> (Size, Map<Hop, Reply>) {
  require first < @probes.size
  claim first < result.0 <= @probes.size
  claim every index in first..result.0 {
    if ledger.probes.get(@probes[index]) is some(probe) and probe.outcome is :answered(reply) {
      result.1.get(probe.hop) == reply
    }
  }

  var is_probed = [false; 256], replies = Map<Hop, Reply>()
  for index in first..@probes.size {
    probe = ledger.probes[@probes[index]]
    if replace(edit is_probed[probe.hop], true) { return (index, replies) }
    if probe.outcome is :answered(reply) { replies[probe.hop] = reply }
  }

  (@probes.size, replies)
}

// The route that one of this target's probes took, as far as the replies so far tell.
pub fn Trace.route_of(self, index: Size, ledger: Ledger) -> Route {
  require index < @probes.size
  proved require @agrees_with(ledger)

  // From the route's start up to this probe, every reply came from the route's own addresses.
  claim result.first <= index
  claim every earlier in result.first..index + 1 {
    result.explains(ledger.probes[@probes[earlier]])
  }

  latest = @latest_routes(ledger)
  if latest.last_where(route => route.first <= index) is some(found) { return found }
  @routes[@routes.partition_point(route => route.first <= index) - 1]
}

// The last route that's placed, and those after it as far as the replies so far tell.
fn Trace.latest_routes(self, ledger: Ledger) -> List<Route> {
  proved require @agrees_with(ledger)
  claim are_routes_of(result, @probes, @probes.size, ledger.probes)
  claim (result.first()?.first else @probes.size) == (@routes.last()?.first else 0)

  var latest = @routes.last_items(1).list(), next = @placed
  while next < @probes.size {
    invariant are_routes_of(latest, @probes, next, ledger.probes)
    invariant (latest.first()?.first else next) == (@routes.last()?.first else 0)

    (end, sweep) = @sweep_from(next, ledger)
    place_sweep(edit latest, next, sweep)
    next = end
  }

  latest
}

// The times when this target left a path that had lasted long enough to be judged.
pub fn Trace.departures(self, ledger: Ledger) -> List<Duration> {
  proved require @agrees_with(ledger)

  departures_from(@routes, @probes, ledger)
    + departures_from(@latest_routes(ledger), @probes, ledger)
}

fn departures_from(routes: [Route], positions: [Size], ledger: Ledger) -> List<Duration> {
  var times = List<Duration>()
  for at in 1..routes.size {
    (left, next) = (routes[at - 1], routes[at])
    if next.first - left.first >= min_probes * left.responders.size {
      times.push(ledger.probes[positions[next.first]].sent)
    }
  }

  times
}
