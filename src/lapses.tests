import ./diagnosis { diagnose }
import ./explain
import ./helpers { latest, scripted }

// The target y is at hop 4, by way of b or c.
table Sweep   | path: Str | is_short: Bool {
  usual       | "abxy"    | false
  rerouted    | "acxy"    | false
  lost        | "a***"    | false
  went_past   | "ab**y"   | false
  cut_off     | "ab"      | false
  gave_up     | "a*"      | true
  gave_up_far | "ab*"     | true
}

type Repeats = Int where 1 <= it <= 9
type Runs = List<(Sweep, Repeats)> where it.size <= 6
type CalmSweeps = Int where 1 <= it <= 150

test "a target went unprobed just if 3 and 5% of its sweeps ended at a lost probe short of it" (
  runs: Runs,
  calm: CalmSweeps,
) {
  var sweeps = List.filled(calm, Sweep.usual)
  for (sweep, repeats) in runs {
    // Each run ends with the target in reach on the same path, so that its place is never in doubt.
    sweeps.grow_by(repeats, sweep)
    sweeps.push(:usual)
  }

  sweeps.grow_by(25, :usual)
  found = diagnose(latest(scripted(sweeps.size, second => sweeps[second].path), 1h))
  short = sweeps.count(sweep => sweep.is_short)
  is_unprobed = short >= 3 and 20 * short >= sweeps.size
  expect explain.headline(found).contains("target0 went unprobed") == is_unprobed
  if is_unprobed { expect found.verdict != :calm and not found.is_calm() }
}
