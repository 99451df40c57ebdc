import ./explain
import ./helpers { latest, scripted }
import ./judging
import ./narrowing { toward }
import ./periods { Period }

// The outages when these sweeps follow two minutes of the usual ones. Commas separate sweeps.
fn outages_when(usual: Str, then: Str, target: Str? = none) -> List<Text> {
  (calm, others) = (usual.split(',').list(), then.split(',').list())
  history = scripted(150, second => others.get(second - 120) else calm[second % calm.size])
  found = if target is some(name) {
    toward(latest(history, 1h), name).outages
  } else {
    between(history, 0s, 1h)
  }

  found.map(outage => {
    hops = outage.sites().map(site => "{site.earliest_hop}-{site.path.size}").join(" ")
    end = outage.parts.map(part => part.gap.last.end).max() else panic("it has a part")
    range = outage.zones()
    "{end - outage.start + 1s} for {outage.targets().size} at {hops},"
      + " {range.nearest.name} to {range.farthest.name}"
  })
}

test "an outage begins past the last stop that answered, and by the next that would have" {
  expect outages_when("abxy", "****,****,****") == ["3s for 1 at 1-1, home to home"]
  expect outages_when("ab*xy", "ab***,ab***,ab***") == ["3s for 1 at 3-4, provider to beyond"]
  expect outages_when("abx*", "a***,a***,a***") == ["3s for 1 at 2-2, provider to provider"]

  ignoring = "abcxy,ab*xy,ab*xy"
  expect outages_when(ignoring, "ab***,ab***,ab***") == ["3s for 1 at 3-4, provider to beyond"]
  expect outages_when(ignoring, each("ab***,ab***,ab***,abc**", "abc**,ab***,ab***,ab***"))
    == ["4s for 1 at 4-4, beyond to beyond"]
}

test "a break that begins or ends partway through a sweep isn't put past the provider" {
  expect outages_when("abcxy", each("abc**,a****,a****,a****", "a****,a****,a****,abc**"))
    == ["4s for 1 at 2-2, provider to provider"]
  expect outages_when("abcxy", "abc**,ab***,ab***,ab***") == ["4s for 1 at 3-4, provider to beyond"]
}

test "outages are one just if they overlap and may begin at a shared stop" {
  expect outages_when("abx aby", "a** aby,a** a**,a** a**,abx a**")
    == ["4s for 2 at 2-2, provider to provider"]
  expect outages_when("ab*xy ab*cd", "ab*** ab***,ab*** ab***,ab*** ab***")
    == ["3s for 2 at 3-4 3-4, provider to beyond"]
  expect outages_when("abxy abcd", "ab** ab**,ab** ab**,ab** ab**")
    == ["3s for 1 at 3-3, beyond to beyond", "3s for 1 at 3-3, provider to provider"]
  expect outages_when("abxy", "ab**,ab**,ab**,****,****,****,ab**")
    == ["7s for 1 at 3-3, beyond to beyond", "3s for 1 at 1-1, home to home"]
}

test "a stop isn't blamed while later ones answer on another path" {
  expect outages_when("abxy abz", "a*** a*z,a*** a*z,a*** a*z")
    == ["3s for 1 at 3-3, beyond to beyond"]
  expect outages_when("abx abxy", "a** a**y,a** a**y,a** a**y") == []

  // A silent one may be another router there, so its zone stays open.
  expect outages_when("ab*xy ab*z", "ab*** ab*z,ab*** ab*z,ab*** ab*z")
    == ["3s for 1 at 3-4, provider to beyond"]
}

test "one target has its own part of an outage, and none that's off its path" {
  expect outages_when("abx aby", "a** aby,a** a**,a** a**,abx a**", "target1")
    == ["3s for 1 at 2-2, provider to provider"]
  expect outages_when("ab*xy ab*cd", "ab*** ab***,ab*** ab***,ab*** ab***", "target1")
    == ["3s for 1 at 3-4, provider to provider"]
  expect outages_when("abxy abz", "a*** a*z,a*** a*z,a*** a*z", "target1") == []
}

test "one target's outage keeps the zone that another path gives its stop" {
  expect outages_when("abxy abxc", "ab** ab**,ab** ab**,ab** ab**", "target0")
    == ["3s for 1 at 3-3, provider to beyond"]
}

test "an outage on a target's path is told even if its own sweeps missed it" {
  expect outages_when("abx aby", "a**,a**,a**", "target1")
    == ["3s for 1 at 2-2, provider to provider"]
  expect outages_when("abx acy", "a**,a**,a**", "target1") == []
}

type Start = Int where 60 <= it <= 120
type Seconds = Int where 3 <= it <= 30
type End = Int where 60 <= it <= 220

test "a period is clear and calm just if it has none of an outage" (
  start: Start,
  seconds: Seconds,
  end: End,
) {
  history = scripted(220, second => if start <= second < start + seconds { "a**" } else { "abx" })
  found = judging.for_scanning(history, Period { end: 1s * end, length: 1m })
  is_clear = end <= start or start + seconds <= end - 60
  expect found.is_calm() == is_clear
  expect explain.headline(found).contains("No trouble") == is_clear
}

test "a period tells an outage that's too short to count as loss" {
  history = scripted(120, second => if 60 <= second < 64 { "ab***" } else { "ab*xy" })
  found = judging.for_scanning(history, Period { end: 2m, length: 2m })
  expect explain.headline(found) == "There was an outage at the provider or farther away."
  expect explain.reasons(found) == [
    "An outage lost every probe toward target0, from 203.0.113.1 (hop 4) on. It may begin as early"
      + " as hop 3.",
  ]
}

test "an outage isn't put past heavy loss that would often cause one like it by chance" {
  (seconds, told) = each((3, ""), (5, " There was an outage farther away than the provider."))
  history = scripted(120, second => {
    if 61 <= second < 61 + seconds {
      "ab**"
    } else if second % 10 is 2 | 7 | 9 {
      "a***"
    } else {
      "abxy"
    }
  })

  expect explain.headline(judging.for_showing(history, Period { end: 110s, length: 100s }))
    == "Trouble begins at the provider.{told}"
}
