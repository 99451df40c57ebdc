import ./diagnosis { diagnose }
import ./helpers { latest, scripted, simulated }
import ./history { History }
import ./sample { Conditions }

fn told(history: History) -> List<Text> {
  found = diagnose(latest(history))
  [headline(found)] + reasons(found)
}

test "loss at the provider" {
  // Of each target's 15 probes with no reply, the last is still waiting.
  expect told(scripted(60, second => if second % 4 == 1 { "a** a**" } else { "abx aby" })) == [
    "Trouble begins at the provider.",
    "Loss of 24% shows at 100.64.0.1 (hop 2) and continues toward target0 and target1.",
  ]
}

test "delay that the home's own traffic causes" {
  busy = Conditions { is_busy: true, faults: [sample.Fault { at: :access, ms: 200.0 }] }
  expect told(simulated([(1m, Conditions {}), (1m, busy)])) == [
    "Trouble begins in the home.",
    "An extra 94 ms of delay shows at 100.64.0.1 (hop 2) and continues toward video.example,"
      + " game.example and dns.example. It comes when the home is busy, which points to its own"
      + " traffic.",
    "A round trip to hop 2 takes 196 ms when the home is busy, and 9.5 ms when it's idle.",
  ]
}

test "delay after a silent stop, which nothing confirms" {
  expect told(scripted(60, second => if second < 30 { "ab*x" } else { "ab*X" })) == [
    "Trouble may begin at the provider or farther away.",
    "An extra 50 ms of delay shows at 203.0.113.1 (hop 4). No later stop confirms it, so that stop"
      + " may only be neglecting probes. It may begin as early as hop 3.",
  ]
}

test "trouble in two places" {
  history = scripted(150, second => if second < 30 { "abxy" } else { "AB**" })
  expect told(history)[0] == "Trouble begins in the home, and also farther away than the provider."
}

test "a changed path" {
  expect told(scripted(90, second => if second < 61 { "abx" } else { "acx" }))
    == ["No trouble found.", "The path to target0 changed at 00:01:01, and its numbers start then."]
}

test "the headline doesn't speak for a target whose path keeps changing" {
  beside_healthy = scripted(120, second => ["abz abxy", "abz abw*"][second % 2])
  expect told(beside_healthy)[0]
    == "No trouble found, but some targets have too few probes to judge."

  beside_silent = scripted(120, second => ["ab* abxy", "ab* abwy"][second % 2])
  expect told(beside_silent)[0] == "There are too few probes in this period to judge."
}

test "a guess at the provider is owned up to" {
  var history = History.new()
  for id in 0..60 {
    history.add_line("1970-01-01T00:00:00Z sent {id} a.example 2")
    if id == 0 { history.add_line("1970-01-01T00:00:00Z reply 0 192.0.2.1 5") }
  }

  history.add_line("1970-01-01T00:00:10Z load idle")
  expect told(history).any(text => text.contains("where they end is a guess"))
}

// After some calm, the paths are `troubled` in every other second.
fn told_when(usual: Str, troubled: Str) -> List<Text> {
  told(scripted(150, second => if second >= 30 and second % 2 == 0 { troubled } else { usual }))
}

test "one fault before a silent fork is told once" {
  expect told_when("ab*xy ab*zw", "ab*** ab***") == [
    "Trouble begins at the provider or farther away.",
    "Loss of 49% shows at 203.0.113.1 (hop 4) and continues toward target0. It may begin as early"
      + " as hop 3. The same fault would explain the loss at 203.0.113.3 (hop 4).",
  ]
}

test "the path that stays with the provider places the fault, and the doubt is owned up to" {
  expect told_when("ab*xy ab*cd", "ab*** ab***") == [
    "Trouble begins at the provider.",
    "Loss of 49% shows at 198.51.100.1 (hop 4) and continues toward target1. It may begin as early"
      + " as hop 3. The same fault would explain the loss at 203.0.113.1 (hop 4), though a second"
      + " one farther on isn't ruled out.",
  ]
}

test "two faults are still told as two, if their fork is clear or one is far worse" {
  expect told_when("abxy abcd", "ab** ab**")[0]
    == "Trouble begins at the provider, and also farther away than the provider."

  unequal = scripted(150, second => {
    if second < 30 {
      "ab*xy ab*cd"
    } else if second % 4 == 0 {
      "ab*** ab***"
    } else {
      "ab*** ab*cd"
    }
  })

  expect told(unequal)[0]
    == "Trouble begins at the provider, and also at the provider or farther away."
}
