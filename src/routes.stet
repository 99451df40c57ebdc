// Works out from the replies which path each of a target's probes took.
//
// Probes are taken a sweep at a time, and all of a sweep is put on one route.
import addr { Addr }
import ./entries { Hop, Reply }
import ./gaps { Gap, GapFinder, Outline }
import ./habits { Habits }
import ./ledger { Ledger, Probe }
import ./sweeps { Order, size_of_first }
import ./tallies { Fate, min_probes }

// It takes this many sweeps in a row to believe that a target is farther away. Some probers go a
// hop farther whenever a reply is lost, which looks just the same. It takes as many to believe
// that a loop is over, since its replies may only have been lost.
const sweeps_to_move = 10

// Who answers at a hop, and the quickest that they have done so.
pub data Responder { address: Addr, best: Duration }

// The target's own hop, which is the first where its address answers, and its best at any hop.
pub data Destination { hop: Hop, address: Addr, best: Duration }

// The farthest address that answers. Of the sweeps in which it has, some `stopped` there, and the
// others `passed` on to hops that never answer.
pub data Tail { address: Addr? = none, stopped: Int = 0, passed: Int = 0 }

// One path, for as long as it stayed the same. `first` is the number of the target's probes that
// were sent before it. A hop that has never answered has no responder.
pub data Route {
  first: Size,
  responders: Map<Hop, Responder> = Map(),
  habits: Habits = Habits.new(),
  sweeps: Int = 0,
  // How many of those ended in a loop, or at a lost probe past every stop that answers.
  misses: Int = 0,
  tail: Tail = Tail {},
  // This is none unless the target has answered on this route.
  target: Destination? = none,
  // Its address on the latest earlier route where it did.
  former_target: Addr? = none,
  // The `last_router` of the route before.
  former_router: Addr? = none,
}

pub fn Route.address_at(self, hop: Hop) -> Addr? { @responders.get(hop)?.address }

// The address at each hop up to and including this one.
pub fn Route.path_to(self, hop: Hop?) -> List<Addr?> {
  List.filled_by(hop else 0, at => @address_at(Hop(at + 1)))
}

// The hop of the stop that a probe counts toward. One that's aimed past the target is the target's.
pub fn Route.stop_of(self, hop: Hop) -> Hop { min(hop, @target?.hop else hop) }

// True if the address at this hop also answers at an earlier one, with another address between.
pub fn Route.loops_at(self, hop: Hop) -> Bool {
  address = @address_at(hop) else return false
  first = @first_hop_of(address)
  first < hop
    and @responders.any((between, known) => first < between < hop and known.address != address)
}

// The farthest hop that answers, leaving out those where a loop has come round.
pub fn Route.last_new_hop(self) -> Hop? {
  @responders.keys().filter(hop => not @loops_at(hop)).max()
}

pub fn Route.first_hop_of(self, address: Addr) -> Hop {
  var first: Hop? = none
  for hop, known in @responders {
    if known.address == address { first = min(first else hop, hop) }
  }

  first else panic("the address is on this route")
}

// The latest address that was the farthest to answer, but was passed too often to be the target.
fn Route.last_router(self) -> Addr? {
  if @tail.passed >= min_probes { return @tail.address }
  if @target?.address == @former_router { none } else { @former_router }
}

// Like `loops_at`, but this also knows a loop in which only the former router answers.
fn Route.comes_round_at(self, hop: Hop) -> Bool {
  address = @address_at(hop) else return false
  if address == @former_router { @first_hop_of(address) < hop } else { @loops_at(hop) }
}

// True if this sweep's replies from silent hops would give the route its first loop. A route that
// has only just begun may have had it all along.
fn Route.would_loop_with(self, sweep: Map<Hop, Reply>) -> Bool {
  if @sweeps < sweeps_to_move or sweep.all((hop, _) => @responders.has(hop)) { return false }
  var joined = Route { first: @first, responders: @responders, former_router: @last_router() }
  if joined.responders.any((hop, _) => joined.comes_round_at(hop)) { return false }
  joined.learn(sweep)
  joined.responders.any((hop, _) => joined.comes_round_at(hop))
}

// If the only news is that nothing comes round in the route's loop, returns that loop's first hop.
fn Route.loop_missing_from(self, sweep: Map<Hop, Reply>) -> Hop? {
  missing = @responders.filter_map((hop, known) => {
    if not sweep.has(hop) and @comes_round_at(hop) { @first_hop_of(known.address) } else { none }
  })

  start = try missing.min()
  if @fits(sweep) and not sweep.any((hop, _) => @comes_round_at(hop)) { start } else { none }
}

// True if this sweep can have this `number`, from 1, among those in a row that show a slow change.
fn Route.hints_at_change(self, sweep: Map<Hop, Reply>, number: Int) -> Bool {
  if @has_target_farther(sweep) { return true }
  start = @loop_missing_from(sweep) else return false

  // A loop that has lasted isn't ended by an outage on the way to it.
  @sweeps < min_probes or 1 < number < sweeps_to_move or sweep.any((hop, _) => hop >= start)
}

fn Route.fits(self, sweep: Map<Hop, Reply>) -> Bool {
  sweep.all((hop, reply) => {
    if @address_at(hop) is some(known) {
      known == reply.address
    } else {
      @is_overshoot(hop, sweep) or not @has_moved(hop, reply.address, sweep)
    }
  })
}

// True if this hop is past the target, and nobody else answers there.
fn Route.is_overshoot(self, hop: Hop, sweep: Map<Hop, Reply>) -> Bool {
  target = @target else return false
  hop > target.hop
    and sweep.all((other, reply) => other <= target.hop or reply.address == target.address)
}

// True if the only news is that the target answers at a later hop while its own is silent.
fn Route.has_target_farther(self, sweep: Map<Hop, Reply>) -> Bool {
  target = @target else return false
  not sweep.has(target.hop) and sweep.any((hop, _) => @is_overshoot(hop, sweep)) and @fits(sweep)
}

// For an address that turns up at a hop that was silent. If it still answers where it used to, it
// hasn't moved, unless it's a target that has come nearer and now answers probes aimed past it.
fn Route.has_moved(self, new_hop: Hop, address: Addr, sweep: Map<Hop, Reply>) -> Bool {
  if @target is some(target) and target.address == address and new_hop < target.hop { return true }
  @responders.any((hop, known) => known.address == address and sweep.get(hop)?.address != address)
}

fn Route.learn(edit self, sweep: Map<Hop, Reply>) {
  claim has_learned(old self, sweep, self)

  for hop, reply in sweep {
    edit responder =
      @responders.get_or_insert(hop, Responder { address: reply.address, best: reply.round_trip })
    responder.best = min(responder.best, reply.round_trip)
  }
}

// A log doesn't give a target's address. It's taken to be the farthest one that answers, if the
// prober usually stops once that has, and it's no loop. `farthest` is one of the sweep's probes.
fn Route.learn_target(edit self, farthest: Probe, sweep: Map<Hop, Reply>) {
  claim @first == old @first and identical(@responders, old @responders)

  @sweeps += 1
  last_hop = @responders.keys().max() else return
  is_past = farthest.hop > last_hop
  if farthest.outcome is not :waiting and (is_past or @loops_at(farthest.hop)) { @misses += 1 }

  address = @responders[last_hop].address
  if @tail.address != address { @tail = Tail { address } }
  if sweep.any((_, reply) => reply.address == address) {
    if is_past { @tail.passed += 1 } else { @tail.stopped += 1 }
  }

  @target = none
  if @tail.passed >= min(@tail.stopped, min_probes) or @comes_round_at(last_hop) { return }
  var best = @responders[last_hop].best
  for _, known in @responders {
    if known.address == address { best = min(best, known.best) }
  }

  @target = Destination { hop: @first_hop_of(address), address, best }
}

// Takes in a sweep whose probes have all expired. Those aimed past the target are left out, or it
// would seem to ignore probes that a later stop answers.
fn Route.learn_habits(edit self, probes: [Probe], sweep: Map<Hop, Reply>) {
  claim @first == old @first and identical(@responders, old @responders)

  @habits.add_losses(probes.filter(probe => @stop_of(probe.hop) == probe.hop))
  fates = sweep.filter_map((hop, reply) => {
    if @stop_of(hop) == hop { (hop, @fate_of_reply(hop, reply)) } else { none }
  })

  @habits.add_delays(Map.of_pairs(fates))
}

pub fn Route.fate_of_reply(self, hop: Hop, reply: Reply) -> Fate {
  best = if @target is some(target) and hop >= target.hop {
    target.best
  } else {
    @responders.get(hop)?.best else reply.round_trip
  }

  :answered(reply.round_trip, reply.round_trip - best)
}

// True if another address answers at a hop, an address has left its hop for one that was silent, or
// the target has come nearer. It's no change if just the target answers past its own hop.
spec fn shows_change(route: Route, sweep: Map<Hop, Reply>) -> Bool {
  any hop, reply in sweep {
    is_nearer =
      route.target is some(target) and target.address == reply.address and hop < target.hop
    is_just_target = route.target is some(target)
      and hop > target.hop
      and every later, other in sweep {
        if later > target.hop { other.address == target.address }
      }

    (is_nearer and not route.responders.has(hop)) or any known_hop, known in route.responders {
      if known_hop == hop {
        known.address != reply.address
      } else {
        known.address == reply.address
          and not route.responders.has(hop)
          and sweep.get(known_hop)?.address != known.address
          and not is_just_target
      }
    }
  }
}

// True if `after` is `before` with this sweep's addresses and best times, and nothing else.
spec fn has_learned(before: Route, sweep: Map<Hop, Reply>, after: Route) -> Bool {
  identical(after, Route { ..before, responders: after.responders }) and every hop: Hop {
    after.responders.get(hop) == match (before.responders.get(hop), sweep.get(hop)) {
      (none, none) => none
      (some(known), none) => some(known)
      (none, some(reply)) => some(Responder { address: reply.address, best: reply.round_trip })
      (some(known), some(reply)) =>
        some(Responder { ..known, best: min(known.best, reply.round_trip) })
    }
  }
}

// Puts the sweep that begins at probe `first` on the last route, or else on a new one. With
// `is_move`, it has been found to begin one, whatever its addresses are.
fn place_sweep(
  edit routes: List<Route>,
  first: Size,
  sweep: Map<Hop, Reply>,
  is_move: Bool = false,
) {
  // A route goes on until a sweep shows a change. The next one then inherits no best time or
  // habit, and the old ones stay as they were.
  claim routes.last() is some(now)
    and if (old routes).last() is some(was) and not is_move and not shows_change(was, sweep) {
      has_learned(was, sweep, now)
        and identical(routes[..routes.size - 1], (old routes)[..(old routes).size - 1])
    } else {
      has_learned(
        Route { first, former_target: now.former_target, former_router: now.former_router },
        sweep,
        now,
      ) and identical(routes[..routes.size - 1], (old routes)[..])
    }

  // No reply is put on a route that has another address at its hop.
  claim every hop, reply in sweep { routes[routes.size - 1].address_at(hop) == reply.address }

  if is_move or not (routes.last() is some(current) and current.fits(sweep)) {
    former_target = routes.last()?.target?.address else routes.last()?.former_target
    routes.push(Route { first, former_target, former_router: routes.last()?.last_router() })
  }

  routes[routes.size - 1].learn(sweep)
}

// `first` is the number of the target's probes that were sent before it. `probes` are positions in
// the ledger, and `farthest` is the one that was aimed farthest.
pub data Sweep { first: Size, probes: [Size], farthest: Probe }

// True if the sweep ended at a lost probe short of the target. One that hasn't answered on this
// path is somewhere past the last stop that has.
pub fn Route.is_short(self, sweep: Sweep) -> Bool {
  if sweep.farthest.outcome is not :lost { return false }
  hop = sweep.farthest.hop
  if @target is some(target) { return hop < target.hop }
  @responders.any((known, _) => known >= hop) and not @loops_at(hop)
}

pub fn Route.outline(self, sweep: Sweep, ledger: Ledger) -> Outline {
  var reach: Size = 0, second_reach: Size = 0, farthest_waiting: Size = 0, is_busy = true
  var nearest = sweep.farthest.hop, head_start = 0s
  for at in sweep.probes {
    probe = ledger.probes[at]
    is_busy = is_busy and probe.load == :busy
    stop = @stop_of(probe.hop)
    nearest = min(nearest, stop)
    if probe.outcome is :waiting { farthest_waiting = max(farthest_waiting, stop) }
    if probe.outcome is :answered(_) and stop != reach {
      if stop > reach { head_start = sweep.farthest.sent - probe.sent }
      second_reach = max(second_reach, min(stop, reach))
      reach = max(reach, stop)
    }
  }

  Outline {
    index: sweep.first,
    start: sweep.start(ledger),
    end: ledger.probes[sweep.probes[sweep.probes.size - 1]].sent,
    nearest,
    reach,
    second_reach,
    head_start,
    is_dark: sweep.farthest.outcome is :lost and farthest_waiting <= reach and not @is_short(sweep),
    is_busy,
  }
}

pub fn Sweep.start(self, ledger: Ledger) -> Duration { ledger.probes[@probes[0]].sent }

// One target's probes, and the routes that they took.
pub type Trace {
  // These are positions in the ledger.
  pub readonly probes: List<Size> = [],
  // How many more of them went farther than the one before, than went nearer.
  drift: Int = 0,
  // These cover only the first `placed` probes, since the others may still get replies.
  routes: List<Route> = [],
  placed: Size = 0,
  // Where each sweep of those probes begins.
  sweep_starts: List<Size> = [],
  // The gaps that have ended among those sweeps, in the order that they did.
  gaps: List<Gap> = [],
  gap_finder: GapFinder = GapFinder.new(),
}

// True unless the probe's reply came from another address than the route has, or beat its best.
pub spec fn Route.explains(self, probe: Probe) -> Bool {
  :answered(reply) = probe.outcome else return true
  @responders.get(probe.hop) is some(known)
    and known.address == reply.address
    and known.best <= reply.round_trip
}

// True if these routes are in order, and each explains its own share of the first `end` probes.
spec fn are_routes_of(routes: [Route], positions: [Size], end: Int, probes: [Probe]) -> Bool {
  end <= positions.size
    and (every at in positions { at < probes.size })
    and (every route in routes { route.first < end })
    and (every later in 0..routes.size {
      every earlier in 0..later { routes[earlier].first < routes[later].first }
    })
    and every at, route in routes {
      every index in route.first..end {
        if at == routes.size - 1 or index < routes[at + 1].first {
          route.explains(probes[positions[index]])
        }
      }
    }
}

// What History keeps true of each trace. Placed probes are closed, so no reply can upset them.
pub spec fn Trace.agrees_with(self, ledger: Ledger) -> Bool {
  are_routes_of(@routes, @probes, @placed, ledger.probes)
    and (@routes.first()?.first else @placed) == 0
    and (every index in 0..@placed { @probes[index] < ledger.closed })
    and every later in 0..@probes.size {
      every earlier in 0..later { @probes[earlier] < @probes[later] }
    }
}

pub fn Trace.new() -> Trace { Trace {} }

pub fn Trace.add(edit self, position: Size, ledger: Ledger) {
  claim @probes == old @probes + [position]
  claim if (old self).agrees_with(ledger)
      and position < ledger.probes.size
      and every at in old @probes { at < position } {
    @agrees_with(ledger)
  }

  @probes.push(position)
  if @probes.last_items(2) is [before, _] {
    step = ledger.probes[position].hop - ledger.probes[before].hop
    @drift += step.sign()

    // Looking for a move can take ten sweeps' work, so it isn't repeated all through each new one.
    if step > 0 { return }
  }

  while @probes[@placed] < ledger.closed {
    (end, sweep) = @sweep_from(@placed, ledger)
    (is_move, seen) = @look_for_move(@routes, sweep, end, ledger)
    if seen == @probes.size or @probes[seen - 1] >= ledger.closed { return }
    place_sweep(edit @routes, @placed, sweep, is_move)
    farthest = @farthest_probe(@placed, end, ledger)
    @routes[@routes.size - 1].learn_target(farthest, sweep)
    expired = @probes[@placed..end].map(at => ledger.probes[at])
    @routes[@routes.size - 1].learn_habits(expired, sweep)
    route = @routes[@routes.size - 1]
    outline =
      route.outline(Sweep { first: @placed, probes: @probes[@placed..end], farthest }, ledger)
    @gaps.append(@gap_finder.add(outline, route.first == @placed))
    @sweep_starts.push(@placed)
    @placed = end
  }
}

// Returns where the sweep ends, and its replies so far.
fn Trace.sweep_from(self, first: Size, ledger: Ledger) -> (Size, Map<Hop, Reply>) {
  require first < @probes.size
  claim first < result.0 <= @probes.size
  claim every index in first..result.0 {
    if ledger.probes.get(@probes[index]) is some(probe) and probe.outcome is :answered(reply) {
      result.1.get(probe.hop) == reply
    }
  }

  order = Order.from_drift(@drift, @probes.size)
  end = first + size_of_first(@probes[first..], ledger.probes, order)
  var replies = Map<Hop, Reply>()
  for index in first..end {
    probe = ledger.probes[@probes[index]]
    if probe.outcome is :answered(reply) { replies[probe.hop] = reply }
  }

  (end, replies)
}

fn Trace.farthest_probe(self, first: Size, end: Size, ledger: Ledger) -> read Probe {
  position = @probes[first..end].max_by(at => ledger.probes[at].hop) else panic("it has a probe")
  ledger.probes[position]
}

// Says whether the sweep that ends at `end` leaves the last route, even if its addresses fit that.
// Also returns the end of the last sweep that it took to tell.
fn Trace.look_for_move(
  self,
  routes: [Route],
  sweep: Map<Hop, Reply>,
  end: Size,
  ledger: Ledger,
) -> (Bool, Size) {
  require end <= @probes.size
  claim end <= result.1 <= @probes.size

  route = routes.last() else return (false, end)
  if route.would_loop_with(sweep) or @shows_leftover(route, sweep, ledger) { return (true, end) }
  if not route.hints_at_change(sweep, 1) { return (false, end) }
  var seen = end
  for number in 2..=sweeps_to_move {
    if seen == @probes.size { return (false, seen) }
    (next_end, next) = @sweep_from(seen, ledger)
    seen = next_end
    if not route.hints_at_change(next, number) { return (false, seen) }
  }

  (true, seen)
}

// If a path changes during a sweep, the stops that answered before that may be the old one's. This
// is true if the route's only sweep had its farthest reply before another, and the next sweep lacks
// it.
fn Trace.shows_leftover(self, route: Route, next: Map<Hop, Reply>, ledger: Ledger) -> Bool {
  if route.sweeps != 1 or route.first == 0 { return false }
  in_order = @sweep_from(route.first, ledger).1.keys()
  in_order.max() is some(farthest) and in_order.last() != farthest and not next.has(farthest)
}

// The route that one of this target's probes took, as far as the replies so far tell.
pub fn Trace.route_of(self, index: Size, ledger: Ledger) -> Route {
  require index < @probes.size
  proved require @agrees_with(ledger)

  // From the route's start up to this probe, every reply came from the route's own addresses.
  claim result.first <= index
  claim every earlier in result.first..index + 1 {
    result.explains(ledger.probes[@probes[earlier]])
  }

  latest = @latest_routes(ledger)
  if latest.last_where(route => route.first <= index) is some(found) { return found }
  @routes[@routes.partition_point(route => route.first <= index) - 1]
}

// The last route that's placed, and those after it as far as the replies so far tell.
fn Trace.latest_routes(self, ledger: Ledger) -> List<Route> {
  proved require @agrees_with(ledger)
  claim are_routes_of(result, @probes, @probes.size, ledger.probes)
  claim (result.first()?.first else @probes.size) == (@routes.last()?.first else 0)

  var latest = @routes.last_items(1).list(), next = @placed
  while next < @probes.size {
    invariant are_routes_of(latest, @probes, next, ledger.probes)
    invariant (latest.first()?.first else next) == (@routes.last()?.first else 0)

    (end, sweep) = @sweep_from(next, ledger)
    (is_move, _) = @look_for_move(latest, sweep, end, ledger)
    place_sweep(edit latest, next, sweep, is_move)
    latest[latest.size - 1].learn_target(@farthest_probe(next, end, ledger), sweep)
    next = end
  }

  latest
}

// Visits, in order, each route that has sweeps which begin among this target's probes `from..to`.
pub fn Trace.for_each_route(self, from: Size, to: Size, ledger: Ledger, visit: fn(Route, [Sweep])) {
  proved require @agrees_with(ledger)

  latest = @latest_routes(ledger)
  earlier = @routes[..max(@routes.size - 1, 0)]
  for (routes, last_end) in [(earlier, latest.first()?.first else 0), (latest[..], @probes.size)] {
    for at in max(routes.partition_point(route => route.first <= from) - 1, 0)..routes.size {
      if routes[at].first >= to { break }
      end = routes.get(at + 1)?.first else last_end
      sweeps = @sweeps_in(max(routes[at].first, from), min(end, to), ledger)
      if not sweeps.is_empty() { visit(routes[at], sweeps) }
    }
  }
}

fn Trace.sweeps_in(self, from: Size, to: Size, ledger: Ledger) -> List<Sweep> {
  var sweeps = List<Sweep>(), number = @sweep_starts.partition_point(start => start < from)
  var first = @sweep_starts.get(number) else @placed
  while first < to {
    number += 1
    end = if first < @placed {
      @sweep_starts.get(number) else @placed
    } else {
      @sweep_from(first, ledger).0
    }

    if first >= from {
      sweeps.push(Sweep {
        first,
        probes: @probes[first..end],
        farthest: @farthest_probe(first, end, ledger),
      })
    }

    first = end
  }

  sweeps
}

// The `first` of the oldest route that later lines can still change.
pub fn Trace.open_route(self) -> Size { @routes.last()?.first else 0 }

// The first of this target's probes that later lines can answer, put on another route or in a gap.
pub fn Trace.first_unsettled(self) -> Size {
  @sweep_starts.last_items(gaps.min_sweeps).first() else 0
}

// The whole of each gap that has a probe from the time `start` up to `end`.
pub fn Trace.gaps_between(self, start: Duration, end: Duration, ledger: Ledger) -> List<Gap> {
  proved require @agrees_with(ledger)

  var finder = copy @gap_finder, latest = List<Gap>()
  @for_each_route(@placed, @probes.size, ledger, (route, sweeps) => {
    for sweep in sweeps {
      latest.append(finder.add(route.outline(sweep, ledger), route.first == sweep.first))
    }
  })

  latest.append(finder.unfinished())
  @gaps[@gaps.partition_point(gap => gap.last.end < start)..].filter(gap => gap.first.start < end)
    + latest.filter(gap => start <= gap.last.end and gap.first.start < end)
}

// The times when this target left a path that had lasted long enough to be judged.
pub fn Trace.departures(self, ledger: Ledger) -> List<Duration> {
  proved require @agrees_with(ledger)

  departures_from(@routes, @probes, ledger)
    + departures_from(@latest_routes(ledger), @probes, ledger)
}

fn departures_from(routes: [Route], positions: [Size], ledger: Ledger) -> List<Duration> {
  var times = List<Duration>()
  for at in 1..routes.size {
    if routes[at - 1].sweeps >= min_probes {
      times.push(ledger.probes[positions[routes[at].first]].sent)
    }
  }

  times
}
