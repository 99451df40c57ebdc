import ./helpers { scripted }
import ./survey { Survey }

fn summary_of(history: History) -> Text {
  survey = Survey.of(history)
  write(history, survey.incidents, survey.totals else panic("the log isn't empty"))
}

test "a summary gives the totals and every row, and explains its words" {
  history = scripted(600, second => match second {
    100..=199 => "ad**"
    300..=349 | 354..=399 => "ABXY"
    350..=353 => "A***"
    580..=589 => "ab**"
    else => "abxy"
  })

  expect summary_of(history) == """
    Connection summary

    The log covers 10 min, from 1970-01-01 00:00:00 to 00:09:59 UTC.

    Total time in trouble: 3 min 30 s, in 4 incidents.

    In the home                     1 incident  1 min 40 s
    At the provider                 1 incident  4 s
    Farther away than the provider  1 incident  10 s
    Lapses, which have no zone      1 incident  1 min 40 s

    1. 1970-01-01 00:01:40 to 00:03:19 (1 min 40 s)
    target0 is no longer reached.
    The last stop that answers is 198.51.100.2 (hop 2).

    2. 1970-01-01 00:05:00 to 00:06:39 (1 min 40 s)
    Delay in the home.
    At 192.168.1.1 (hop 1), toward target0.

    3. 1970-01-01 00:05:50 to 00:05:53 (4 s)
    Outage at the provider.
    At 100.64.0.1 (hop 2), toward target0.

    4. 1970-01-01 00:09:40 to 00:09:49 (10 s, perhaps continuing)
    Outage farther away than the provider.
    At 203.0.113.1 (hop 3), toward target0.

    This comes from test messages that were sent to each stop on the way from the
    home to a destination. Hop 1 is the first stop. In an outage, no test message
    got through. Delay means that test messages took much longer than usual. A
    destination is no longer reached if the way to it changed, and then led
    nowhere. That's called a lapse, and the tests can't tell whose fault it is.

    Some incidents overlap. No total counts the same time twice.

    """
}

test "a summary owns up to doubt, and to lines that it couldn't use" {
  var history = scripted(200, second => if second % 3 == 1 { "ab**" } else { "ab*x" })
  history.add_line("nonsense")
  text = summary_of(history)
  expect text.contains("Possible loss at the provider or farther away.\nAt or before 203.0.113.1")
  expect text.contains("Possible trouble shows only") and text.contains("Skipped 1 line.")
}

test "a row names every target" {
  history =
    scripted(60, second => if 9 <= second < 13 { "a** ".repeat(4) } else { "abw abx aby abz" })
  expect summary_of(history).contains("toward target0, target1, target2 and target3.")
}

// For a spell, a target is swept this many seconds apart, or not at all.
type Interval = Int where 1 <= it <= 9
type SpellSeconds = Int where 1 <= it <= 200
data Spell { interval: Interval?, seconds: SpellSeconds, is_dark: Bool }
type Spells = List<Spell> where it.size <= 4

// The sweep in each second, as `scripted` takes it.
fn sweeps_in(spells: [Spell], path: Str) -> List<Text> {
  spells.flat_map(spell => List.filled_by(spell.seconds, second => {
    is_swept = spell.interval is some(interval) and second % interval == 0
    if not is_swept { "-" } else if spell.is_dark { "a**" } else { "{path}" }
  }))
}

// A slow model, which goes by the words of the rule. The log ends in the second `last`.
fn unjudged_seconds(sweeps: [Text], rows: [Span], last: Int) -> Int {
  var is_judged =
    List.filled_by(last + 1, second => rows.any(row => row.first <= second <= row.last))
  has_answered = sweeps.any(sweep => sweep.starts_with("ab"))
  for end in 1..=last + 1 {
    if end % 30 != 0 and end <= last { continue }
    start = max(end - 120, 0)
    probes = sweeps.first_items(end)[min(start, sweeps.size)..].count(sweep => sweep != "-")
    if not has_answered or probes < 20 { continue }
    for second in start..end { is_judged[second] = true }
  }

  is_judged.count(judged => not judged)
}

test "a summary gives each target's unjudged time, and an all-clear only if there's none" (
  first: Spells,
  second: Spells,
) {
  targets = [sweeps_in(first, "abx"), sweeps_in(second, "aby")]
  seconds = max(targets[0].size, targets[1].size)
  var history =
    scripted(seconds, at => targets.map(sweeps => "{sweeps.get(at) else "-"}").join(" "))

  // This leaves no probe waiting.
  last = seconds + 5
  history.add_line("{Moment.from_seconds(last)} load idle")

  rows = Survey.of(history).incidents
  var expected = List<Text>()
  for name, _ in history.traces {
    own = rows.filter(row => row.targets.has(name)).map(row => row.span)
    unjudged = unjudged_seconds(targets[if name == "target0" { 0 } else { 1 }], own, last)
    if unjudged > 0 {
      expected.push("{name} couldn't be judged for {wording.duration(1s * unjudged)}.")
    }
  }

  text = summary_of(history)
  above_rows = text.cut_text("\n1. ").0
  expect above_rows.lines().filter(line => line.contains("couldn't")).join("\n")
    == expected.join("\n")
  is_judged = expected.is_empty() and not history.traces.is_empty()
  expect text.contains("There are no incidents") == (rows.is_empty() and is_judged)
  expect text.contains("not everything could be judged") == (rows.is_empty() and not is_judged)
}
