import random
import ./drawn { Network, Trouble }
import ./explain
import ./faults
import ./helpers { latest, scripted, simulated }
import ./sample { Conditions, Fault, Router }

// The last two minutes of these phases, which follow some calm.
fn after(phases: [(Duration, Conditions)], seed: Int = 1) -> Diagnosis {
  diagnose(latest(simulated([(20s, Conditions {})] + phases, seed)))
}

fn places(found: Diagnosis) -> List<(Symptom, Zone, Zone)> {
  found.findings.map(finding => (finding.symptom, finding.zones.nearest, finding.zones.farthest))
}

table Link | router: Router | zone: Zone {
  wifi     | :home_router   | :home
  line     | :access        | :provider
  backbone | :core          | :provider
  abroad   | :transit       | :beyond
  video    | :video_edge    | :beyond
}

test "a healthy connection is calm, although two of its routers ignore probes" {
  found = after([(2m, Conditions {})], seed: each(1..=5))
  expect found.verdict == :calm and found.is_calm()
  expect List.filled_by(found.snapshot.stops.size, at => found.role(at, :loss))
    == [:normal, :normal, :harmless, :normal, :normal, :normal, :normal, :silent, :normal, :normal]
}

test "heavy loss is placed in the zone where it's caused" {
  link = each(Link.all)
  fault = Fault { at: link.router, loss: each(0.2, 0.6, 1.0) }
  expect places(after([(2m, Conditions { faults: [fault] })])) == [(:loss, link.zone, link.zone)]
}

test "heavy delay is placed in the zone where it's caused" {
  link = each(Link.all)
  fault = Fault { at: link.router, ms: each(40.0, 400.0) }
  expect places(after([(2m, Conditions { faults: [fault] })])) == [(:delay, link.zone, link.zone)]
}

test "loss that's barely trouble may be missed or placed vaguely, but not wrongly" {
  set_time_limit(120s)
  link = each(Link.all)
  fault = Fault { at: link.router, loss: each(0.03, 0.05, 0.08) }
  for seed in 1..=10 {
    for finding in after([(2m, Conditions { faults: [fault] })], seed).findings {
      expect may_be_in(finding, link.zone)
    }
  }
}

test "two faults are both found, the nearer first" {
  faults: List<Fault> = [Fault { at: :transit, loss: 0.3 }, Fault { at: :home_router, ms: 80.0 }]
  expect places(after([(2m, Conditions { faults })]))
    == [(:delay, :home, :home), (:loss, :beyond, :beyond)]
}

fn slow_at(router: Router, is_busy: Bool) -> Conditions {
  Conditions { is_busy, faults: [Fault { at: router, ms: 150.0 }] }
}

test "delay on the line that comes and goes with the home's traffic is the home's" {
  found = after([(1m, Conditions {}), (1m, slow_at(:access, true))])
  expect places(found) == [(:delay, :home, :home)]
  expect found.findings[0].load_link == :only_when_busy
}

test "delay on the line that's there when the home is idle too is the provider's" {
  found = after([(1m, slow_at(:access, false)), (1m, slow_at(:access, true))])
  expect places(found) == [(:delay, :provider, :provider)]
  expect found.findings[0].load_link == :also_when_idle
}

test "if the home is never idle, delay on the line could be either's" {
  expect places(after([(2m, slow_at(:access, true))])) == [(:delay, :home, :provider)]
}

test "loss while the home is busy is only the home's if it comes with delay" {
  full = Conditions { is_busy: true, faults: [Fault { at: :access, loss: 0.3, ms: 150.0 }] }
  expect places(after([(1m, Conditions {}), (1m, full)]))
    == [(:loss, :home, :home), (:delay, :home, :home)]

  broken = Conditions { is_busy: true, faults: [Fault { at: :access, loss: 1.0 }] }
  expect places(after([(1m, Conditions {}), (1m, broken)])) == [(:loss, :home, :provider)]
}

test "a short queue that drops probes as soon as the home is busy is the home's" {
  short = Conditions { is_busy: true, faults: [Fault { at: :access, loss: 0.3, ms: 20.0 }] }
  expect places(after([(1m, Conditions {}), (1m, short)])) == [(:loss, :home, :home)]
}

test "a little delay that comes with the load doesn't make later trouble the home's" {
  slight = Conditions { is_busy: true, faults: [Fault { at: :access, ms: 15.0 }] }
  expect places(after([(1m, Conditions {}), (20s, slight), (40s, slow_at(:access, true))]))
    == [(:delay, :home, :provider)]
}

test "a busy home isn't blamed for delay that begins far from its line" {
  expect places(after([(1m, Conditions {}), (1m, slow_at(:transit, true))]))
    == [(:delay, :beyond, :beyond)]
}

test "the home isn't blamed alone for delay that its few idle probes have too" {
  full = Conditions { is_busy: true, faults: [Fault { at: :access, ms: 600.0 }] }
  expect places(after([(115s, full), (5s, slow_at(:access, false))]))
    == [(:delay, :home, :provider)]
}

test "a busy home isn't blamed for delay on one path while another is prompt" {
  // The provider's only router is silent, and the paths fork there.
  var network = Network.new(), rng = random.new(1)
  silent = network.extend(0, [:provider])
  network.routers[silent].ignores = 1.0
  slow = network.extend(silent, [:beyond])
  _ = network.extend(silent, [:beyond])
  history = network.history(Trouble { at: slow, ms: 100.0, is_busy: true }, edit rng)
  expect places(diagnose(latest(history, 3m))) == [(:delay, :home, :beyond)]
}

fn of_script(seconds: Int, paths: fn(Int) -> Text) -> Diagnosis {
  diagnose(latest(scripted(seconds, paths)))
}

test "a silent stop at a border leaves both zones open" {
  found = of_script(60, second => if second % 2 == 0 { "ab*xy" } else { "ab***" })
  expect places(found) == [(:loss, :provider, :beyond)]
  expect List.filled_by(5, at => found.role(at, :loss))
    == [:normal, :normal, :suspect, :origin, :downstream]
}

test "loss at the last stop that answers isn't confirmed" {
  found = of_script(60, second => if second % 2 == 0 { "abx*" } else { "ab**" })
  expect found.findings.map(finding => finding.is_confirmed) == [false]
}

test "a target that answers probes aimed past it doesn't confirm its own loss" {
  found = of_script(60, second => if second % 2 == 0 { "abxxx" } else { "ab***" })
  expect found.findings.map(finding => finding.is_confirmed) == [false]
}

test "a prober that goes far past the target in an outage doesn't put the blame there" {
  seconds = each(1, 4, 30)
  found = of_script(120, second => {
    if 60 <= second < 60 + seconds { "a" + "*".repeat(29) } else { "abxy" }
  })

  expect found.snapshot.stops.size == 4
  expect places(found)
    == if seconds < 6 { [] } else { [(Symptom.loss, Zone.provider, Zone.provider)] }
}

test "a target's replies past its hop are as late as its own" {
  found = of_script(150, second => if second < 30 { "abxy" } else { ["abXY", "abX*Y"][second % 2] })
  expect found.snapshot.stops[3].total.average_extra() == 100ms
}

test "probes aimed past a target don't make one sweep enough to judge it" {
  expect of_script(1, _ => "ab" + "x".repeat(28)).verdict == :too_few_probes
}

test "stops that have gone dark don't confirm delay before them" {
  found = of_script(150, second => if second < 30 { "abxy" } else { "aB**" })
  expect found.findings.map(finding => (finding.symptom, finding.is_confirmed))
    == [(:loss, true), (:delay, false)]
}

test "a period without evidence isn't called calm" {
  (empty, short, dead) =
    (of_script(0, _ => ""), of_script(19, _ => "abx"), of_script(60, _ => "a**"))
  expect [empty.verdict, short.verdict, dead.verdict] == [:no_probes, :too_few_probes, :unanswered]
  expect not empty.is_calm() and not short.is_calm() and not dead.is_calm()
}

test "a target that never answers doesn't keep a period from being calm" {
  found = of_script(60, _ => "abx ab*")
  expect found.verdict == :unanswered and found.is_calm()
}

test "a little loss that continues is slight" {
  expect of_script(120, second => if second % 30 == 1 { "a**" } else { "abx" }).verdict == :slight
}

test "some loss in the home doesn't hide a break farther away" {
  faults: List<Fault> = [Fault { at: :home_router, loss: 0.1 }, Fault { at: :transit, loss: 1.0 }]
  found = after([(2m, Conditions { faults })])
  expect places(found) == [(:loss, :home, :home), (:loss, :beyond, :beyond)]
  expect found.findings.all(finding => found.role(finding.origin, :loss) == :origin)
}

test "a healthy path doesn't rule out a silent stop, which may be another router on that path" {
  found = of_script(60, second => if second < 10 { "ab*xy ab*z" } else { "ab*** ab*z" })
  expect places(found) == [(:loss, :provider, :beyond)]
  expect found.role(2, :loss) == :silent
  expect explain.reasons(found)[0].ends_with("The probes can't rule out that it begins sooner.")
}

fn may_be_in(finding: Finding, zone: Zone) -> Bool {
  Int(finding.zones.nearest) <= Int(zone) <= Int(finding.zones.farthest)
}

test "a lazy stop isn't blamed for delay that begins after it, or for a break there" {
  // The provider's stop b has always put off half of its answers.
  (later, symptom) = each(("*XY", Symptom.delay), ("***", Symptom.loss))
  found = of_script(180, second => {
    "a{if second % 2 == 0 { "b" } else { "B" }}{if second < 60 { "*xy" } else { later }}"
  })

  expect places(found) == [(symptom, :provider, :beyond)]
}

test "an earlier incident doesn't keep a stop's habit from being learned" {
  // There are four calm minutes between the incidents, and b neglects probes throughout.
  (neglect, later, symptom) = each(("*", "**", Symptom.loss), ("B", "XY", Symptom.delay))
  found = of_script(480, second => {
    b = if second % 2 == 0 { "b" } else { neglect }
    "a{b}{if 5 <= second < 120 or second >= 360 { later } else { "xy" }}"
  })

  expect found.role(1, symptom) != :origin
  expect found.findings.all(finding => may_be_in(finding, :beyond))
}

test "stops that the prober gave up on don't make an outage look like a habit" {
  found = of_script(300, second => if second < 150 { "abcdxy" } else { "a***" })
  expect places(found) == [(:loss, :provider, :provider)]
}

// The seeds are fixed, since chance can mislead any test of significance once in a while.
test "in a drawn tree, heavy trouble is found and is never placed in a wrong zone" {
  set_time_limit(120s)
  symptom = each(Symptom.all)
  var rng = random.new(each(0..65))
  network = Network.draw(edit rng)
  at = rng.below(network.routers.size)
  trouble = if symptom is :loss { Trouble { at, loss: 1.0 } } else { Trouble { at, ms: 100.0 } }
  found = diagnose(latest(network.history(trouble, edit rng)))
  expect found.verdict == :trouble and faults.of(found).size == 1
  for finding in found.findings {
    expect finding.symptom == symptom and may_be_in(finding, network.routers[at].zone)
  }
}

// Delay on every path that comes with the home's traffic looks just like a full line.
test "in a drawn tree, delay that comes with the home's traffic is the home's only on every path" {
  set_time_limit(120s)
  var rng = random.new(each(0..65))
  network = Network.draw(edit rng)
  at = rng.below(network.routers.size)
  trouble = Trouble { at, ms: 150.0, is_busy: true }
  found = diagnose(latest(network.history(trouble, edit rng), 3m))
  expect found.verdict == :trouble
  for finding in found.findings {
    expect may_be_in(finding, network.routers[at].zone)
      or (network.is_on_every_path(at) and finding.zones.farthest is :home)
  }
}

// The provider's last router, and the first one after it on one of the paths.
const fork = 2
const after_fork = 3

fn forking(ways: Int, ignores: F64, trouble: Trouble, seed: Int) -> Diagnosis {
  var network = Network.new(), rng = random.new(seed)
  _ = network.extend(0, [:provider, :provider])
  network.routers[fork].ignores = ignores
  for _ in 0..ways { _ = network.extend(fork, [:beyond, :beyond]) }
  diagnose(latest(network.history(trouble, edit rng)))
}

test "loss at a fork that ignores probes isn't pinned on the unluckiest path" {
  set_time_limit(120s)
  (ways, runs) = each((2, 25), (20, 3))
  found =
    forking(ways, each(0.3, 0.8, 1.0), Trouble { at: fork, loss: each(0.1, 0.3) }, each(0..runs))
  expect found.verdict == :trouble and faults.of(found).size == 1
  expect found.findings.all(finding => may_be_in(finding, :provider))
}

test "loss after a fork that ignores probes is still placed exactly" {
  set_time_limit(120s)
  found = forking(each(2, 20), each(0.3, 0.8), Trouble { at: after_fork, loss: 0.3 }, each(0..3))
  expect places(found) == [(:loss, :beyond, :beyond)]
}

test "a path that began after the trouble was over doesn't rule out its fork" {
  // The fork b answers one probe in three. The way into it is down in the second minute.
  found = of_script(180, second => {
    b = if second % 3 == 0 { "b" } else { "*" }
    match second {
      0..=59 => "a{b}xy a{b}z"
      60..=119 => "a*** a**"
      else => "a{b}xy a{b}w"
    }
  })

  expect places(found) == [(:loss, :provider, :beyond)]
}

test "a path that began during the delay doesn't rule out its fork" {
  // The fork b is lazy. The new path's best already has the delay in it, so it looks prompt.
  found = of_script(240, second => match second {
    0..=59 => if second % 2 == 0 { "abxy abz" } else { "aBxy aBz" }
    60..=89 => "aBXY aBZ"
    else => "aBXY aBW"
  })

  expect places(found) == [(:delay, :provider, :beyond)]
}

test "a stop isn't ruled out by probes from before the later ones were probed" {
  found = of_script(120, second => if second < 80 {
    "ab"
  } else if second % 4 == 0 {
    "abxy"
  } else {
    "a***"
  })

  expect found.verdict == :trouble
  expect found.findings.all(finding => may_be_in(finding, :provider))
}

test "a prompt path that's as old as the slow one rules out a lazy fork" {
  found = of_script(240, second => {
    b = if second % 2 == 0 { "b" } else { "B" }
    if second < 60 { "a{b}xy a{b}z" } else { "a{b}XY a{b}z" }
  })

  expect places(found) == [(:delay, :beyond, :beyond)]
}
