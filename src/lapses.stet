// Finds the targets that probes didn't get to, which no stop's numbers show.
import addr { Addr }
import ./entries { Hop }
import ./history { History }
import ./routes { Route }
import ./sites { Site }
import ./sweeps { Sweep }
import ./tallies { min_probes }
import ./traces { Trace }
import ./zones { Zone }

// A target went unprobed if this many of its sweeps, and this share of them, ended short of it.
const min_short_sweeps = 3
const min_short_percent = 5

// One of the addresses that a loop goes round.
pub data Member { address: Addr, zone: Zone }

pub type LapseKind = unprobed | looped | dead_end

// A kind of lapse, with its details. `of` is how many sweeps the target had in the period.
pub type Cause = unprobed(of: Int) | looped(List<Member>) | dead_end

pub data Lapse {
  target: Text,
  cause: Cause,
  // How many of the period's sweeps show it, and when the first and the last of those began.
  sweeps: Int,
  first: Duration,
  last: Duration,
  // This leads to the stop that's named, and is empty if none answered.
  path: List<Addr?>,
  // True if the target left that route before the period's end.
  is_over: Bool = false,
}

pub fn Lapse.kind(self) -> LapseKind {
  match @cause {
    :unprobed(_) => :unprobed
    :looped(_) => :looped
    :dead_end => :dead_end
  }
}

pub fn Lapse.site(self) -> Site { Site.at(@path) }

// Looks at the target's sweeps that begin among its probes `from..to`, each on its own path.
pub fn of(history: History, target: Str, trace: Trace, from: Size, to: Size) -> List<Lapse> {
  proved require trace.agrees_with(history.ledger)

  var lapses = List<Lapse>(), total = 0, most_short = 0, path = List<Addr?>()
  var short_starts = List<Duration>()
  trace.for_each_route(from, to, history.ledger, (route, sweeps) => {
    if edit lapses.last() is some(earlier) { earlier.is_over = true }
    if wrong_way(history, target, route, sweeps) is some(lapse) { lapses.push(lapse) }

    short = sweeps.filter(sweep => route.is_short(sweep))
    total += sweeps.size
    for sweep in short { short_starts.push(sweep.start(history.ledger)) }
    if short.size > most_short {
      (most_short, path) = (short.size, route.path_to(last_steady_hop(history, route, short)))
    }
  })

  short_total = short_starts.size
  if short_total >= min_short_sweeps and short_total * 100 >= total * min_short_percent {
    (first, last) = (short_starts[0], short_starts[short_total - 1])
    lapses.push(Lapse { target, cause: :unprobed(total), sweeps: short_total, first, last, path })
  }

  lapses
}

// A route is judged on its whole life, so that a period with just its first or last few sweeps
// isn't taken for calm.
fn wrong_way(history: History, target: Str, route: Route, sweeps: [Sweep]) -> Lapse? {
  if route.target is not none or route.misses < min_probes { return none }
  (first, last) = (sweeps[0].start(history.ledger), sweeps[sweeps.size - 1].start(history.ledger))
  if sweeps.last_where(sweep => route.loop_at(sweep.farthest.hop) == :certain) is some(looping) {
    members = members_of(history, route, looping.farthest.hop)
    path = route.path_to(route.first_hop_of(members[0].address))
    return Lapse { target, cause: :looped(members), sweeps: sweeps.size, first, last, path }
  }

  // On a shorter path the target may answer, and leave the probes aimed past it unanswered.
  address = try route.former_target
  if route.responders.any((_, known) => known.address == address) { return none }
  path = route.path_to(answers_in(history, sweeps).keys().max())
  Lapse { target, cause: :dead_end, sweeps: sweeps.size, first, last, path }
}

// Takes a hop where the route loops, and returns the loop's addresses in the order they're reached.
fn members_of(history: History, route: Route, hop: Hop) -> List<Member> {
  path = route.path_to(hop)
  round = path[path.find(path[hop - 1]) else panic("it's the last one")..].filter_map(stop => stop)
  hops = Set.of(round.map(address => route.first_hop_of(address))).keys().sorted()

  // Zones only lead outward, so they'd be wrong for a path that had already turned back.
  way_in = zones.of_path(path[..hops[hops.size - 1]], history.networks)
  hops.map(first => Member { address: route.responders[first].address, zone: way_in[first - 1] })
}

// How many of these sweeps each hop answered in.
fn answers_in(history: History, sweeps: [Sweep]) -> Map<Hop, Int> {
  var answers = Map<Hop, Int>()
  for sweep in sweeps {
    for at in sweep.probes {
      probe = history.ledger.probes[at]
      if probe.outcome is :answered(_) { answers.increment(probe.hop) }
    }
  }

  answers
}

// The farthest hop that answered in half of these sweeps, or in any if it's known to ignore probes.
fn last_steady_hop(history: History, route: Route, sweeps: [Sweep]) -> Hop? {
  answers_in(history, sweeps)
    .filter((hop, count) => 2 * count >= sweeps.size or route.habits.ignoring.has(hop))
    .keys()
    .max()
}
