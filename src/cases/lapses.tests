// Cases in which a target goes unprobed, loops or is no longer reached.
import system { FakeDisk }
import ../app { App }
import ../screens { words_after }
import ./common { explanation, list_and_summary, watching }

with Fs, Disk, FileInfo, FileControl = FakeDisk.new()

fn with_outage(start: Int, path: Str) -> App {
  watching(10m, second => if start <= second < start + 60 { path } else { "abcxv" })
}

test "an outage in which the prober gave up on the target isn't an all-clear, and blames no stop" {
  var app = with_outage(500, "ab**")
  screen = words_after(edit app)
  expect screen.contains("UTC video went unprobed.")
  expect screen.contains("The last stop that kept answering is 100.64.0.1 (hop 2).")
  expect screen.contains("2,940 sent = 2,820 answered + 120 lost")
  expect app.shown.diagnosis().findings.is_empty()

  var probed = with_outage(500, "ab***")
  expect words_after(edit probed).contains("UTC Trouble begins at the provider. Loss of 50%")
}

test "a period in which the target went unprobed is an incident" {
  var app = with_outage(200, "ab**")
  expect words_after(edit app, each("[", "g]")).contains("went unprobed in 60 of its 60 sweeps")
  expect app.selected == 1

  report = explanation(edit app)
  expect report.contains("video went unprobed.") and report.contains("100.64.0.1 (hop 2)")
  expect report.contains("Compared with the calm") and not report.contains("isn't a fault")
}

test "a routing loop isn't an all-clear, and is never calm" {
  looping = each("abcbc", "a" + "bc".repeat(14) + "b")
  var app = watching(10m, second => if second >= 300 { looping } else { "abcxv" })
  screen = words_after(edit app)
  expect screen.contains("UTC video isn't reached, because of a loop.")
  expect screen.contains("loops between 100.64.0.1 and 198.51.100.1, at the provider.")

  expect explanation(edit app).contains("loops between 100.64.0.1 and 198.51.100.1")
  expect app.calm is some(calm) and calm.snapshot.period.end <= 300s
}

test "[ lands on a new path that leads nowhere" {
  var app = watching(10m, second => if 180 <= second < 360 { "abd**" } else { "abcxv" })
  screen = words_after(edit app, "[")
  expect screen.contains("UTC video is no longer reached.")
  expect screen.contains("The last stop that answers is 198.51.100.2 (hop 3).")
  expect app.selected == 2
  expect explanation(edit app).contains("video is no longer reached.")
}

test "a lapse counts toward the total, and toward no zone" {
  var app = watching(30m, second => if 180 <= second < 360 { "abd**" } else { "abcxv" })
  screen = words_after(edit app, "i")
  expect screen.contains("3 min, in 1 incident. Lapses, which have no zone 1 incident 3 min ─")
  expect screen.contains(
    "20:03:00 to 20:05:59 3 min video is no longer reached The last stop that answers is 198.51.100.2"
  )
}

test "two targets that come to the same dead end share a headline and a row" {
  var app = watching(10m, second => if second >= 300 { "an*** an***" } else { "abcxv abcpt" })
  expect words_after(edit app).contains("UTC video and game are no longer reached.")
  saved = list_and_summary(edit app)[1]
  expect saved.contains("in 1 incident.")
  expect saved.contains("(5 min, perhaps continuing) video and game are no longer reached.")
  expect saved.contains("The last stop that answers is 100.64.0.2 (hop 2).")
}
