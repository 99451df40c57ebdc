import ./helpers { scripted }

// The first and last second of each gap, its reach and its inner reach.
fn gaps_in(sweeps: [Str]) -> List<(Int, Int, Int, Int)> {
  history = scripted(sweeps.size, second => sweeps[second])
  history.traces["target0"].gaps_between(0s, 1h, history.ledger)
    .map(
      gap => (
        gap.first.start.seconds(),
        gap.last.start.seconds(),
        Int(gap.reach),
        Int(gap.inner_reach),
      )
    )
    .sorted()
}

// These sweeps come between a healthy one and enough more for their probes to time out.
fn gaps_among(sweeps: Str) -> List<(Int, Int, Int, Int)> {
  script = "abxy {sweeps} {"abxy ".repeat(7)}"
  gaps_in(script.words().list())
}

test gaps_among {
  "a*** a*** a***"                => [(1, 3, 1, 1)]
  "a*** a***"                     => []
  "abx* abx* abx*"                => []
  // The target is one stop, however many probes it answers.
  "abxyyy abx*** abx*** abx***"   => []
  // The prober gave up.
  "a** a** a**"                   => []
  // The sweep before was on another path.
  "ac** ac** ac**"                => []
  "a*** a*** a*** ac** ac** ac**" => [(1, 3, 1, 1)]
  // The stop b answered meanwhile, but in the second of these only as the break began.
  "a*** ab** a*** a***"           => [(1, 4, 2, 2)]
  "ab** a*** a*** a***"           => [(1, 4, 2, 1)]
}

table Script  | path: Str {
  usual       | "abcxy"
  ignored     | "ab*xy"
  only_target | "****y"
  no_target   | "abcx*"
  far         | "abc**"
  middle      | "ab***"
  near        | "a****"
  home        | "*****"
  gave_up     | "ab**"
}

type Repeats = Int where 1 <= it <= 5
type Runs = List<(Script, Repeats)> where it.size <= 20

test "the gaps are just the longest runs that the rule describes" (runs: Runs) {
  var sweeps: List<Str> = ["abcxy"]
  for (script, repeats) in runs { sweeps.grow_by(repeats, script.path) }
  reaches = sweeps.map(sweep => (sweep.bytes.find_last_where(stop => stop != '*') else -1) + 1)

  var expected = Set<(Int, Int, Int)>()
  for hop in 1..=5 {
    for first in 1..sweeps.size {
      if sweeps[first - 1].bytes[hop - 1..].count(stop => stop != '*') < 2 { continue }

      // The last six sweeps' probes are still waiting.
      var end = first
      while end < sweeps.size - 6 and sweeps[end].size == 5 and reaches[end] < hop { end += 1 }
      if end - first >= 3 {
        expected.add((first, end - 1, reaches[first..end].max() else 0))
      }
    }
  }

  expect gaps_in(sweeps).map(gap => (gap.0, gap.1, gap.2)) == expected.keys().sorted()
}
