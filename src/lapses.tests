import ./diagnosis { diagnose }
import ./explain
import ./helpers { latest, scripted }

// The target y is at hop 4, by way of b or c.
table Script  | path: Str | is_short: Bool {
  usual       | "abxy"    | false
  rerouted    | "acxy"    | false
  lost        | "a***"    | false
  went_past   | "ab**y"   | false
  cut_off     | "ab"      | false
  gave_up     | "a*"      | true
  gave_up_far | "ab*"     | true
}

type Repeats = Int where 1 <= it <= 9
type Runs = List<(Script, Repeats)> where it.size <= 6
type CalmSweeps = Int where 1 <= it <= 150

test "a target went unprobed just if 3 and 5% of its sweeps ended at a lost probe short of it" (
  runs: Runs,
  calm: CalmSweeps,
) {
  var sweeps = List.filled(calm, Script.usual)
  for (sweep, repeats) in runs {
    // Each run ends with the target in reach on the same path, so that its place is never in doubt.
    sweeps.grow_by(repeats, sweep)
    sweeps.push(:usual)
  }

  sweeps.grow_by(25, :usual)
  found = diagnose(latest(scripted(sweeps.size, second => sweeps[second].path), 1h))
  short = sweeps.count(sweep => sweep.is_short)
  is_unprobed = short >= 3 and 20 * short >= sweeps.size
  expect explain.headline(found).contains("target0 went unprobed") == is_unprobed
  if is_unprobed { expect found.verdict != :calm and not found.is_calm() }
}

// What's said after two minutes of the usual sweeps in turn, and then one minute of the others.
fn told(usual: [Str], then: [Str]) -> Text {
  found = diagnose(latest(scripted(180, second => {
    if second < 120 { usual[second % usual.size] } else { then[second % then.size] }
  })))

  "{explain.headline(found)} {explain.reasons(found).join(" ")}"
}

test "the stop that's named kept answering as well as it ever does" {
  expect told(["abcxy"], ["abc*"] + List.filled(9, "ab**")).contains("is 198.51.100.1 (hop 2).")
  expect told(["abcxy", "a*cxy", "a*cxy"], ["ab**", "a***", "a***"])
    .contains("is 198.51.100.1 (hop 2).")
  expect told(["abcxy"], ["**"]).contains("No stop kept answering.")
}

test "other trouble is still told beside a target that went unprobed" {
  text = told(["abxy abz acw"], ["ab* ab* aCW"])
  expect text.starts_with("Trouble begins at the provider. target0 went unprobed.")
}
