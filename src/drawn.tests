// Simulates networks of any shape, so that tests aren't tied to the sample's.
import random { Rng }
import time
import ./history { History }
import ./zones { Zone }

// `ignores` is the share of its own probes that a router doesn't answer, and `lazy_ms` is the most
// that it puts off an answer.
pub data Router { parent: Size?, zone: Zone, ignores: F64 = 0.0, lazy_ms: F64 = 0.0 }

// Trouble on the way into a router. `loss` is a share of the probes, and `ms` is the average delay.
// With `is_busy`, the home is idle until the trouble begins and busy from then on.
pub data Trouble { at: Size, loss: F64 = 0.0, ms: F64 = 0.0, is_busy: Bool = false }

// A router comes after its parent, and one that has no children is a target.
pub data Network { routers: List<Router> }

// Adds a chain of routers, and returns the last one.
pub fn Network.extend(edit self, from: Size, zones: [Zone]) -> Size {
  var parent = from
  for zone in zones {
    @routers.push(Router { parent, zone })
    parent = @routers.size - 1
  }

  parent
}

pub fn Network.new() -> Network { Network { routers: [Router { parent: none, zone: :home }] } }

// Three targets that share the home's router and two of the provider's. The first path goes on
// through the routers 3 and 4, the second through 5 and 6, and the third through 7 and 8.
pub fn Network.with_three_targets() -> Network {
  var network = Network.new()
  fork = network.extend(0, [:provider, :provider])
  for _ in 0..3 { _ = network.extend(fork, [:beyond, :beyond]) }
  network
}

// Up to five paths that fork anywhere. Targets answer every probe, since one that didn't would look
// just like loss.
pub fn Network.draw(edit rng: Rng) -> Network {
  var network = Network.new()
  var forks: List<Size> = [network.extend(0, List.filled(rng.below(2), Zone.home))]
  for _ in 0..=rng.below(5) {
    from = forks[rng.below(forks.size)]
    provider_hops = match network.routers[from].zone {
      :home => 1 + rng.below(3)
      :provider => rng.below(2)
      :beyond => 0
    }

    far_hops = if provider_hops == 0 { 1 + rng.below(3) } else { rng.below(4) }
    first = network.routers.size
    target = network.extend(
      from,
      List.filled(provider_hops, Zone.provider) + List.filled(far_hops, Zone.beyond),
    )
    for at in first..target { forks.push(at) }
  }

  for at in forks {
    network.routers[at].ignores = [0.0, 0.0, 0.0, 0.3, 0.8, 1.0][rng.below(6)]
    if rng.chance(0.2) { network.routers[at].lazy_ms = 400.0 }
  }

  network
}

// True if every target is reached by way of this router.
pub fn Network.is_on_every_path(self, at: Size) -> Bool { @paths().all(path => path.has(at)) }

pub fn Network.paths(self) -> List<List<Size>> {
  var paths = List<List<Size>>()
  for at in 0..@routers.size {
    if not @routers.any(router => router.parent == at) { paths.push(@path_to(at)) }
  }

  paths
}

pub fn Network.path_to(self, at: Size) -> List<Size> {
  if @routers[at].parent is some(parent) { @path_to(parent) + [at] } else { [at] }
}

table prefix(zone: Zone) -> Str {
  :home     => "192.168.1"
  :provider => "198.51.100"
  :beyond   => "203.0.113"
}

// When a second's probes are sent: one after another with this pause, or all through the second.
pub type Pace = apart(Duration) | spread_out

// A prober ends a sweep after `patience` lost probes in a row. With `skips_others`, it then leaves
// out the rest of that second's targets too. With `is_inward`, it goes from far to near.
pub data Prober {
  patience: Int? = none,
  skips_others: Bool = false,
  is_inward: Bool = false,
  pace: Pace = :apart(0s),
}

// `way` has the routers that a probe has to get to, and ends with the one that it's aimed at.
data Probe { sent: Duration, way: [Size], aimed_at: Router }

// Sweeps every path once a second. `round_trip_ms` returns none for a probe that's lost. With
// `busy_from`, the home is idle until that second.
fn Network.log(
  self,
  length: Duration,
  round_trip_ms: fn(Probe) -> F64?,
  prober: Prober = Prober {},
  busy_from: Int? = none,
) -> Text {
  var log = "1970-01-01T00:00:00Z network provider 198.51.100.0/24\n", id = 0
  paths = @paths()
  per_second = paths.sum(path => path.size)
  for second in 0..length.seconds() {
    if busy_from is some(start) {
      log.add("{Moment.from_seconds(second)} load {if second < start { "idle" } else { "busy" }}\n")
    }

    earlier_probes = id
    for target, path in paths {
      var misses = 0
      for number in 0..path.size {
        if misses == prober.patience { break }
        id += 1
        sent = 1s * second + match prober.pace {
          :apart(pause) => pause * (id - earlier_probes)
          :spread_out => 1s * (id - earlier_probes) / per_second
        }

        hop = if prober.is_inward { path.size - number } else { number + 1 }
        (stamp, at) = (time.format(Moment.epoch() + sent), path[hop - 1])
        log.add("{stamp} sent {id} target{target} {hop}\n")
        if round_trip_ms(Probe { sent, way: path[..hop], aimed_at: @routers[at] }) is some(ms) {
          log.add("{stamp} reply {id} {prefix(@routers[at].zone)}.{at} {ms.to_fixed(1)}\n")
          misses = 0
        } else {
          misses += 1
        }
      }

      if prober.skips_others and misses == prober.patience { break }
    }
  }

  log
}

// Three calm minutes, and then two with the trouble. It takes that long to learn the habits of a
// router that seldom answers.
pub fn Network.history(self, trouble: Trouble, edit rng: Rng) -> History {
  busy_from = if trouble.is_busy { some(180) } else { none }
  History.of(@log(5m, busy_from: busy_from, round_trip_ms: probe => {
    is_hit = probe.sent >= 3m and probe.way.has(trouble.at)
    if rng.chance(probe.aimed_at.ignores) or (is_hit and rng.chance(trouble.loss)) { return none }
    ms = 3.0 * F64(probe.way.size) + (2.0 + probe.aimed_at.lazy_ms) * rng.float()
    if is_hit { ms + trouble.ms * (0.5 + rng.float()) } else { ms }
  }))
}

// Four minutes of probes that are spread out. The way into the router `at` is down from `start` to
// `end`.
pub fn Network.history_with_break(
  self,
  at: Size,
  start: Duration,
  end: Duration,
  edit rng: Rng,
) -> History {
  History.of(@log(4m, prober: Prober { pace: :spread_out }, round_trip_ms: probe => {
    is_cut_off = start <= probe.sent < end and probe.way.has(at)
    if rng.chance(probe.aimed_at.ignores) or is_cut_off { none } else { 1.0 }
  }))
}

// In the seconds `from..to`, each probe has the chance `loss` of being lost on the way into `at`.
pub data Spell { at: Size, loss: F64, from: Int = 0, to: Int = Int.max_value() }

// A probe's luck depends only on the seed, so a log can be drawn with and without one of its
// spells.
pub fn Network.log_with_loss(self, length: Duration, spells: [Spell], seed: Int) -> Text {
  var rng = random.new(seed)
  @log(length, probe => {
    var answers = 1.0 - probe.aimed_at.ignores
    for spell in spells {
      is_hit = spell.from <= probe.sent.seconds() < spell.to and probe.way.has(spell.at)
      if is_hit { answers *= 1.0 - spell.loss }
    }

    if rng.float() >= answers { none } else { 1.0 }
  })
}

pub fn Network.history_with_loss(self, length: Duration, spells: [Spell], seed: Int) -> History {
  History.of(@log_with_loss(length, spells, seed))
}

// In the seconds for which `broken` gives a router, the way into it is down. Every other probe is
// answered.
pub fn Network.history_by(
  self,
  prober: Prober,
  length: Duration,
  broken: fn(Int) -> Size?,
) -> History {
  History.of(@log(length, prober: prober, round_trip_ms: probe => {
    if broken(probe.sent.seconds()) is some(at) and probe.way.has(at) { none } else { 1.0 }
  }))
}
