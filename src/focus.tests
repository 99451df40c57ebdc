import random
import ./drawn { Network, Trouble }
import ./explain
import ./helpers { latest, scripted }
import ./history { History }
import ./tallies { Symptom }

// The last two minutes, toward the first path's target unless another is given.
fn alone(history: History, target: Int = 0) -> Diagnosis {
  on("target{target}", diagnose(latest(history)))
}

test "a target has just the trouble that's on the way to it" {
  history = scripted(240, second => if second < 120 { "abxy abz abw" } else { "abXY abz ab*" })
  expect [0, 1, 2, 3].map(target => explain.headline(alone(history, target))) == [
    "Trouble begins farther away than the provider.",
    "No trouble found on the way to target1.",
    "Trouble may begin farther away than the provider.",
    "No probes were sent toward target3 in this period.",
  ]
}

test "the reasons name no other target, and no other's change of path" {
  history = scripted(240, second => {
    if second < 120 { "abxw aby" } else if second < 130 { "aBXW aBY" } else { "aBXW aBz" }
  })

  reasons = explain.reasons(alone(history)).join(" ")
  expect reasons.contains("target0") and not reasons.contains("target1")
  expect explain.reasons(alone(history, 1)).join(" ").contains("The path to target1 changed")
}

test "a target that never answers doesn't speak for the others" {
  expect explain.headline(alone(scripted(60, _ => "ab* acx")))
    == "target0 hasn't answered. The way to it is down, or its far stops ignore probes."
}

test "a stop that another path clears isn't blamed, though this one never had a calm" {
  found = alone(scripted(120, second => if second % 5 == 1 { "ab*** ab*z" } else { "abcxy abcz" }))
  expect explain.headline(found) == "Trouble begins farther away than the provider."
  expect found.role(2, :loss) == :harmless and found.role(3, :loss) == :origin
}

// There are too few sweeps toward target1 for a habit, or for its stop to be clearly better.
test "a few replies on another path clear a stop, and its mark says so" {
  found = alone(scripted(120, second => {
    if second % 5 == 1 { "a***" } else if second == 60 { "abxy abz" } else { "abxy" }
  }))

  expect found.role(1, :loss) == :harmless and found.role(2, :loss) == :origin
  expect explain.headline(found) == "Trouble begins at the provider or farther away."
}

test "a stop keeps the habit that it showed on another path" {
  history = scripted(300, second => {
    if second < 180 {
      if second % 2 == 0 { "abz" } else { "a*z" }
    } else {
      if second % 2 == 0 { "abz abxy" } else { "a** a***" }
    }
  })

  found = alone(history, 1)
  expect found.role(1, :loss) == :suspect and found.role(2, :loss) == :origin
}

test "a busy home isn't blamed alone for delay that spares another path" {
  var network = Network.new(), rng = random.new(1)
  _ = network.extend(0, [:provider, :beyond])
  _ = network.extend(0, [:provider, :beyond])
  history = network.history(Trouble { at: 1, ms: 150.0, is_busy: true }, edit rng)
  found = on("target0", diagnose(latest(history, 3m)))
  expect explain.headline(found) == "Trouble begins in the home or at the provider."
}

test "loss that other targets on the same path water down is still found" {
  history =
    scripted(120, second => (if second % 10 == 1 { "a**" } else { "abx" }) + " abx".repeat(7))
  expect diagnose(latest(history)).verdict == :calm
  expect explain.headline(alone(history)) == "Trouble may begin at the provider or farther away."
}

test "a target that ignores probes gets no all-clear if trouble past it may begin on its way" {
  (broken, headline) = each(
    ("a* a***", "Trouble that shows on another path may begin on the way to target0."),
    ("a* a*x*", "No trouble found on the way to target0."),
  )
  found = alone(scripted(300, second => {
    if second % 2 == 0 { "ab abxy" } else if second < 180 { "a* a*xy" } else { broken }
  }))

  expect explain.headline(found) == headline and found.is_calm() == (found.verdict == :calm)
}

// The seeds are fixed, since chance can mislead any test of significance once in a while.
test "in a drawn tree, just the targets past a fault have trouble, and never in a wrong zone" {
  set_time_limit(120s)
  (loss, ms) = each((1.0, 0.0), (0.3, 0.0), (0.0, 100.0))
  var rng = random.new(each(0..40))
  network = Network.draw(edit rng)
  at = rng.below(network.routers.size)
  whole = diagnose(latest(network.history(Trouble { at, loss, ms }, edit rng)))
  zone = Int(network.routers[at].zone)
  for target, path in network.paths() {
    found = on("target{target}", whole)
    expect found.verdict == if path.has(at) { :trouble } else { :calm }
    for finding in found.findings {
      expect Int(finding.zones.nearest) <= zone <= Int(finding.zones.farthest)
      origin = whole.snapshot.position_of(found.snapshot.stops[finding.origin])
        else panic("it's in the tree")
      expect whole.role(origin, finding.symptom) != :harmless
    }
  }
}

test "a log's only target is judged just as the whole log is" {
  var network = Network.new(), rng = random.new(each(0..20))
  _ = network.extend(0, [:provider, :provider, :beyond, :beyond])
  network.routers[rng.below(4)].ignores = [0.0, 0.3, 1.0][rng.below(3)]
  trouble = Trouble { at: rng.below(5), loss: 0.3 * rng.float(), ms: 60.0 * rng.float() }
  whole = diagnose(latest(network.history(trouble, edit rng)))
  found = on("target0", whole)
  expect found.findings == whole.findings and found.verdict == whole.verdict
  for at in 0..5 {
    for symptom in Symptom.all { expect found.role(at, symptom) == whole.role(at, symptom) }
  }
}
