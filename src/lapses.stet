// Finds the targets that probes didn't get to, which no stop's numbers show.
import addr { Addr }
import ./entries { Hop }
import ./history { History }
import ./routes { Route, Sweep, Trace }

// A target went unprobed if this many of its sweeps, and this share of them, ended short of it.
const min_short_sweeps = 3
const min_short_percent = 5

// `of` is how many sweeps the target had in the period.
pub type Cause = unprobed(of: Int)

// `sweeps` is how many of the period's show it. `path` leads to the stop that's named, and is empty
// if none answered.
pub data Lapse { target: Text, cause: Cause, sweeps: Int, path: List<Addr?> }

// True if these may be the same lapse, seen in two periods.
pub fn Lapse.is_like(self, other: Lapse) -> Bool { @target == other.target }

// Looks at the target's sweeps that begin among its probes `from..to`, each on its own path.
pub fn of(history: History, target: Str, trace: Trace, from: Size, to: Size) -> List<Lapse> {
  var lapses = List<Lapse>(), total = 0, short_total = 0, most_short = 0, path = List<Addr?>()
  trace.for_each_route(from, to, history.ledger, (route, sweeps) => {
    short = sweeps.filter(sweep => is_short(route, sweep))
    total += sweeps.size
    short_total += short.size
    if short.size > most_short {
      (most_short, path) = (short.size, route.path_to(last_steady_hop(history, route, short)))
    }
  })

  if short_total >= min_short_sweeps and short_total * 100 >= total * min_short_percent {
    lapses.push(Lapse { target, cause: :unprobed(total), sweeps: short_total, path })
  }

  lapses
}

// A target that hasn't answered on this path is somewhere past the last stop that has.
fn is_short(route: Route, sweep: Sweep) -> Bool {
  if sweep.farthest.outcome is not :lost { return false }
  hop = sweep.farthest.hop
  if route.target is some(target) { return hop < target.hop }
  route.responders.any((known, _) => known >= hop) and not route.loops_at(hop)
}

// How many of these sweeps each hop answered in.
fn answers_in(history: History, sweeps: [Sweep]) -> Map<Hop, Int> {
  var answers = Map<Hop, Int>()
  for sweep in sweeps {
    for at in sweep.probes {
      probe = history.ledger.probes[at]
      if probe.outcome is :answered(_) { answers.increment(probe.hop) }
    }
  }

  answers
}

// The farthest hop that answered in half of these sweeps, or in any if it's known to ignore probes.
fn last_steady_hop(history: History, route: Route, sweeps: [Sweep]) -> Hop? {
  answers_in(history, sweeps)
    .filter((hop, count) => 2 * count >= sweeps.size or route.habits.ignoring.has(hop))
    .keys()
    .max()
}
