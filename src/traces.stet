// Follows one target's probes, and works out from the replies which route each of them took.
//
// Probes are taken a sweep at a time, and all of a sweep is put on one route.
import ./gaps { Gap, GapFinder, Outline }
import ./ledger { Ledger, Probe }
import ./path_changes { look_for_hidden_change, place_sweep }
import ./routes { Route }
import ./sweeps { Order, Series, Sweep }
import ./tallies { min_probes }

// One target's probes, and the routes that they took.
pub type Trace {
  // These are positions in the ledger.
  pub readonly probes: List<Size> = [],
  // How many more of them went farther than the one before, than went nearer.
  drift: Int = 0,
  // These cover only the first `placed` probes, since the others may still get replies.
  routes: List<Route> = [],
  placed: Size = 0,
  // Where each sweep of those probes begins.
  sweep_starts: List<Size> = [],
  // The gaps that have ended among those sweeps, in the order that they did.
  gaps: List<Gap> = [],
  gap_finder: GapFinder = GapFinder.new(),
}

// True if these routes are in order, and each explains its own share of the first `end` probes.
spec fn are_routes_of(routes: [Route], positions: [Size], end: Int, probes: [Probe]) -> Bool {
  end <= positions.size
    and (every at in positions { at < probes.size })
    and (every route in routes { route.first < end })
    and (every later in 0..routes.size {
      every earlier in 0..later { routes[earlier].first < routes[later].first }
    })
    and every at, route in routes {
      every index in route.first..end {
        if at == routes.size - 1 or index < routes[at + 1].first {
          route.explains(probes[positions[index]])
        }
      }
    }
}

// What History keeps true of each trace. Placed probes are closed, so no reply can upset them.
pub spec fn Trace.agrees_with(self, ledger: Ledger) -> Bool {
  are_routes_of(@routes, @probes, @placed, ledger.probes)
    and (@routes.first()?.first else @placed) == 0
    and (every index in 0..@placed { @probes[index] < ledger.closed })
    and every later in 0..@probes.size {
      every earlier in 0..later { @probes[earlier] < @probes[later] }
    }
}

pub fn Trace.new() -> Trace { Trace {} }

pub fn Trace.add(edit self, position: Size, ledger: Ledger) {
  claim @probes == old @probes + [position]
  claim if (old self).agrees_with(ledger)
      and position < ledger.probes.size
      and every at in old @probes { at < position } {
    @agrees_with(ledger)
  }

  @probes.push(position)
  if @probes.last_items(2) is [before, _] {
    step = ledger.probes[position].hop - ledger.probes[before].hop
    @drift += step.sign()

    // Finding a change can take ten sweeps' work, so it isn't repeated all through each new one.
    if step > 0 { return }
  }

  while @probes[@placed] < ledger.closed {
    (end, replies) = @series(ledger).replies_from(@placed)
    (has_hidden_change, seen) = look_for_hidden_change(@routes, replies, end, @series(ledger))
    if seen == @probes.size or @probes[seen - 1] >= ledger.closed { return }
    place_sweep(edit @routes, @placed, replies, has_hidden_change)
    sweep = Sweep.of(@placed, @probes[@placed..end], ledger)
    @routes[@routes.size - 1].learn_target(sweep.farthest, replies)
    @routes[@routes.size - 1].learn_habits(sweep.probes.map(at => ledger.probes[at]), replies)
    route = @routes[@routes.size - 1]
    @gaps.append(@gap_finder.add(Outline.of(route, sweep, ledger), route.first == @placed))
    @sweep_starts.push(@placed)
    @placed = end
  }
}

fn Trace.series(self, ledger: Ledger) -> Series {
  Series {
    positions: @probes,
    probes: ledger.probes,
    order: Order.from_drift(@drift, @probes.size),
  }
}

// The route that one of this target's probes took, as far as the replies so far tell.
pub fn Trace.route_of(self, index: Size, ledger: Ledger) -> Route {
  require index < @probes.size
  proved require @agrees_with(ledger)

  // From the route's start up to this probe, every reply came from the route's own addresses.
  claim result.first <= index
  claim every earlier in result.first..index + 1 {
    result.explains(ledger.probes[@probes[earlier]])
  }

  latest = @latest_routes(ledger)
  if latest.last_where(route => route.first <= index) is some(found) { return found }
  @routes[@routes.partition_point(route => route.first <= index) - 1]
}

// The last route that's placed, and those after it as far as the replies so far tell.
fn Trace.latest_routes(self, ledger: Ledger) -> List<Route> {
  proved require @agrees_with(ledger)
  claim are_routes_of(result, @probes, @probes.size, ledger.probes)
  claim (result.first()?.first else @probes.size) == (@routes.last()?.first else 0)

  var latest = @routes.last_items(1).list(), next = @placed
  while next < @probes.size {
    invariant are_routes_of(latest, @probes, next, ledger.probes)
    invariant (latest.first()?.first else next) == (@routes.last()?.first else 0)

    (end, replies) = @series(ledger).replies_from(next)
    (has_hidden_change, _) = look_for_hidden_change(latest, replies, end, @series(ledger))
    place_sweep(edit latest, next, replies, has_hidden_change)
    sweep = Sweep.of(next, @probes[next..end], ledger)
    latest[latest.size - 1].learn_target(sweep.farthest, replies)
    next = end
  }

  latest
}

// Visits, in order, each route that has sweeps which begin among this target's probes `from..to`.
pub fn Trace.for_each_route(self, from: Size, to: Size, ledger: Ledger, visit: fn(Route, [Sweep])) {
  proved require @agrees_with(ledger)

  latest = @latest_routes(ledger)
  earlier = @routes[..max(@routes.size - 1, 0)]
  for (routes, last_end) in [(earlier, latest.first()?.first else 0), (latest[..], @probes.size)] {
    for at in max(routes.partition_point(route => route.first <= from) - 1, 0)..routes.size {
      if routes[at].first >= to { break }
      end = routes.get(at + 1)?.first else last_end
      sweeps = @sweeps_in(max(routes[at].first, from), min(end, to), ledger)
      if not sweeps.is_empty() { visit(routes[at], sweeps) }
    }
  }
}

fn Trace.sweeps_in(self, from: Size, to: Size, ledger: Ledger) -> List<Sweep> {
  var sweeps = List<Sweep>(), number = @sweep_starts.partition_point(start => start < from)
  var first = @sweep_starts.get(number) else @placed
  while first < to {
    number += 1
    end = if first < @placed {
      @sweep_starts.get(number) else @placed
    } else {
      @series(ledger).end_of_sweep(first)
    }

    if first >= from { sweeps.push(Sweep.of(first, @probes[first..end], ledger)) }
    first = end
  }

  sweeps
}

// The `first` of the oldest route that later lines can still change.
pub fn Trace.open_route(self) -> Size { @routes.last()?.first else 0 }

// The first of this target's probes that later lines can answer, put on another route or in a gap.
pub fn Trace.first_unsettled(self) -> Size {
  @sweep_starts.last_items(gaps.min_sweeps).first() else 0
}

// The whole of each gap that has a probe from the time `start` up to `end`.
pub fn Trace.gaps_between(self, start: Duration, end: Duration, ledger: Ledger) -> List<Gap> {
  proved require @agrees_with(ledger)

  var finder = copy @gap_finder, latest = List<Gap>()
  @for_each_route(@placed, @probes.size, ledger, (route, sweeps) => {
    for sweep in sweeps {
      latest.append(finder.add(Outline.of(route, sweep, ledger), route.first == sweep.first))
    }
  })

  latest.append(finder.unfinished())
  @gaps[@gaps.partition_point(gap => gap.last.end < start)..].filter(gap => gap.first.start < end)
    + latest.filter(gap => start <= gap.last.end and gap.first.start < end)
}

// The times when this target left a path that had lasted long enough to be judged.
pub fn Trace.departures(self, ledger: Ledger) -> List<Duration> {
  proved require @agrees_with(ledger)

  departures_from(@routes, @probes, ledger)
    + departures_from(@latest_routes(ledger), @probes, ledger)
}

fn departures_from(routes: [Route], positions: [Size], ledger: Ledger) -> List<Duration> {
  var times = List<Duration>()
  for at in 1..routes.size {
    if routes[at - 1].sweeps >= min_probes {
      times.push(ledger.probes[positions[routes[at].first]].sent)
    }
  }

  times
}
