// Simulates networks of any shape, so that tests aren't tied to the sample's.
import random { Rng }
import time
import ./history { History }
import ./zones { Zone }

// `ignores` is the share of its own probes that a router doesn't answer, and `lazy_ms` is the most
// that it puts off an answer.
pub data Router { parent: Size?, zone: Zone, ignores: F64 = 0.0, lazy_ms: F64 = 0.0 }

// Trouble on the way into a router. `loss` is a share of the probes, and `ms` is the average delay.
// With `is_busy`, the home is idle until the trouble begins and busy from then on.
pub data Trouble { at: Size, loss: F64 = 0.0, ms: F64 = 0.0, is_busy: Bool = false }

// A router comes after its parent, and one that has no children is a target.
pub data Network { routers: List<Router> }

// Adds a chain of routers, and returns the last one.
pub fn Network.extend(edit self, from: Size, zones: [Zone]) -> Size {
  var parent = from
  for zone in zones {
    @routers.push(Router { parent, zone })
    parent = @routers.size - 1
  }

  parent
}

pub fn Network.new() -> Network { Network { routers: [Router { parent: none, zone: :home }] } }

// Three targets that share the home's router and two of the provider's. The first path goes on
// through the routers 3 and 4, the second through 5 and 6, and the third through 7 and 8.
pub fn Network.with_three_targets() -> Network {
  var network = Network.new()
  fork = network.extend(0, [:provider, :provider])
  for _ in 0..3 { _ = network.extend(fork, [:beyond, :beyond]) }
  network
}

// Up to five paths that fork anywhere. Targets answer every probe, since one that didn't would look
// just like loss.
pub fn Network.draw(edit rng: Rng) -> Network {
  var network = Network.new()
  var forks: List<Size> = [network.extend(0, List.filled(rng.below(2), Zone.home))]
  for _ in 0..=rng.below(5) {
    from = forks[rng.below(forks.size)]
    provider_hops = match network.routers[from].zone {
      :home => 1 + rng.below(3)
      :provider => rng.below(2)
      :beyond => 0
    }

    far_hops = if provider_hops == 0 { 1 + rng.below(3) } else { rng.below(4) }
    first = network.routers.size
    target = network.extend(
      from,
      List.filled(provider_hops, Zone.provider) + List.filled(far_hops, Zone.beyond),
    )
    for at in first..target { forks.push(at) }
  }

  for at in forks {
    network.routers[at].ignores = [0.0, 0.0, 0.0, 0.3, 0.8, 1.0][rng.below(6)]
    if rng.chance(0.2) { network.routers[at].lazy_ms = 400.0 }
  }

  network
}

// True if every target is reached by way of this router.
pub fn Network.is_on_every_path(self, at: Size) -> Bool { @paths().all(path => path.has(at)) }

pub fn Network.paths(self) -> List<List<Size>> {
  var paths = List<List<Size>>()
  for at in 0..@routers.size {
    if not @routers.any(router => router.parent == at) { paths.push(@path_to(at)) }
  }

  paths
}

pub fn Network.path_to(self, at: Size) -> List<Size> {
  if @routers[at].parent is some(parent) { @path_to(parent) + [at] } else { [at] }
}

table prefix(zone: Zone) -> Str {
  :home     => "192.168.1"
  :provider => "198.51.100"
  :beyond   => "203.0.113"
}

// Probes every hop of every path once a second, for three calm minutes and then two with the
// trouble. It takes that long to learn the habits of a router that seldom answers.
pub fn Network.history(self, trouble: Trouble, edit rng: Rng) -> History {
  var history = History.of("1970-01-01T00:00:00Z network provider 198.51.100.0/24")
  paths = @paths()
  var id = 0
  for second in 0..300 {
    stamp = time.format(Moment.from_seconds(second))
    if trouble.is_busy {
      history.add_line("{stamp} load {if second < 180 { "idle" } else { "busy" }}")
    }

    for target, path in paths {
      for hop in 1..=path.size {
        id += 1
        history.add_line("{stamp} sent {id} target{target} {hop}")
        router = @routers[path[hop - 1]]
        is_hit = second >= 180 and path[..hop].has(trouble.at)
        if rng.chance(router.ignores) or (is_hit and rng.chance(trouble.loss)) { continue }

        var ms = 3.0 * F64(hop) + (2.0 + router.lazy_ms) * rng.float()
        if is_hit { ms += trouble.ms * (0.5 + rng.float()) }
        history.add_line(
          "{stamp} reply {id} {prefix(router.zone)}.{path[hop - 1]} {ms.to_fixed(1)}"
        )
      }
    }
  }

  history
}

// Probes every hop of every path once a second for four minutes, one after another all through the
// second. The way into the router `at` is down from `start` to `end`.
pub fn Network.history_with_break(
  self,
  at: Size,
  start: Duration,
  end: Duration,
  edit rng: Rng,
) -> History {
  var history = History.of("1970-01-01T00:00:00Z network provider 198.51.100.0/24"), id = 0
  paths = @paths()
  per_second = paths.sum(path => path.size)
  for _ in 0..240 {
    for target, path in paths {
      for hop in 1..=path.size {
        id += 1
        now = 1s * id / per_second
        stamp = time.format(Moment.epoch() + now)
        history.add_line("{stamp} sent {id} target{target} {hop}")
        router = @routers[path[hop - 1]]
        if rng.chance(router.ignores) or (start <= now < end and path[..hop].has(at)) { continue }
        history.add_line("{stamp} reply {id} {prefix(router.zone)}.{path[hop - 1]} 1")
      }
    }
  }

  history
}

// In the seconds `from..to`, each probe has the chance `loss` of being lost on the way into `at`.
pub data Spell { at: Size, loss: F64, from: Int = 0, to: Int = Int.max_value() }

// Probes every hop of every path once a second. A probe's luck depends only on the seed, so a log
// can be drawn with and without one of its spells.
pub fn Network.log_with_loss(self, length: Duration, spells: [Spell], seed: Int) -> Text {
  var log = "1970-01-01T00:00:00Z network provider 198.51.100.0/24\n"
  var rng = random.new(seed), id = 0
  paths = @paths()
  for second in 0..length.seconds() {
    stamp = time.format(Moment.from_seconds(second))
    for target, path in paths {
      for hop in 1..=path.size {
        id += 1
        log.add("{stamp} sent {id} target{target} {hop}\n")
        router = @routers[path[hop - 1]]
        var answers = 1.0 - router.ignores
        for spell in spells {
          is_hit = spell.from <= second < spell.to and path[..hop].has(spell.at)
          if is_hit { answers *= 1.0 - spell.loss }
        }

        if rng.float() >= answers { continue }
        log.add("{stamp} reply {id} {prefix(router.zone)}.{path[hop - 1]} 1\n")
      }
    }
  }

  log
}

pub fn Network.history_with_loss(self, length: Duration, spells: [Spell], seed: Int) -> History {
  History.of(@log_with_loss(length, spells, seed))
}

// A prober that ends a sweep after `patience` lost probes in a row. With `skips_others`, it then
// leaves out the rest of that second's targets too. With `is_inward`, it goes from far to near.
pub data Quitter { patience: Int, skips_others: Bool, is_inward: Bool, spacing: Duration }

// Sweeps once a second. In the seconds for which `broken` gives a router, the way into it is down.
pub fn Network.history_by(
  self,
  prober: Quitter,
  length: Duration,
  broken: fn(Int) -> Size?,
) -> History {
  var history = History.of("1970-01-01T00:00:00Z network provider 198.51.100.0/24"), id = 0
  paths = @paths()
  for second in 0..length.seconds() {
    var now = Moment.from_seconds(second)
    down = broken(second)
    for target, path in paths {
      var misses = 0
      for sent in 0..path.size {
        if misses == prober.patience { break }
        hop = if prober.is_inward { path.size - sent } else { sent + 1 }
        id += 1
        now += prober.spacing
        history.add_line("{now} sent {id} target{target} {hop}")
        misses = if down is some(at) and path[..hop].has(at) { misses + 1 } else { 0 }
        if misses > 0 { continue }
        router = path[hop - 1]
        history.add_line("{now} reply {id} {prefix(@routers[router].zone)}.{router} 1")
      }

      if prober.skips_others and misses == prober.patience { break }
    }
  }

  history
}
