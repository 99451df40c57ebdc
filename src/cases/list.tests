// Cases about the list of incidents, and the keys that show its rows.
import system { FakeDisk }
import ../app { App }
import ../helpers { Second, scripted_log }
import ../screens { down, left, right, run_together, words_after }
import ./common {
  explanation, watching, watching_seconds, with_full_line, with_returning_loss, with_short_outages,
}

with Fs, Disk, FileInfo, FileControl = FakeDisk.new()

fn with_two_faults() -> App {
  watching(30m, second => {
    path = if 780 <= second <= 1020 and second % 5 == 0 { "abc**" } else { "abcxv" }
    if 600 <= second < 900 { path.upper_ascii() } else { path }
  })
}

test "incidents that overlap count once in the total, and each s saves another summary" {
  var app = with_two_faults()
  totals = "Total time in trouble: 7 min 1 s, in 2 incidents. In the home 1 incident 5 min"
    + " Farther away than the provider 1 incident 4 min 1 s"
  expect words_after(edit app, "iss").contains(totals) and not app.is_frozen
  expect Fs.files.size == 2
  for name in ["summary-2027-01-07-202959.txt", "summary-2027-01-07-202959-2.txt"] {
    saved = run_together(Fs.files[name].utf8_lossy())
    expect saved.contains(totals)
    expect saved.contains("20:10:00 to 20:14:59 (5 min) Delay in the home.")
    expect saved.contains("20:13:00 to 20:17:00 (4 min 1 s) Loss farther away than the provider.")
  }
}

fn grow(edit app: App, from: Int, to: Int, path: Str) {
  more = scripted_log(:lifelike, from, to, _ => Second { paths: path })
  for line in more.lines() { app.history.add_line(line) }
  app.log_grew()
}

test "the list keeps up with an outage at the end of the log" {
  var app = watching(30m, second => if second >= 1770 { "ab***" } else { "abcxv" })
  expect words_after(edit app, "i")
    .contains("20:29:30 to 20:29:54 25 s Outage at the provider perhaps continuing")
  grow(edit app, 1800, 1860, "abcxv")
  screen = words_after(edit app)
  expect screen.contains("20:29:30 to 20:29:59 30 s Outage") and not screen.contains("continuing")
  expect screen.contains("30 s, in 1 incident.")
}

test "Enter shows just an outage's span, which can be compared, explained and saved" {
  var app = with_short_outages()
  screen = words_after(edit app, "i\r")
  expect screen.contains("4 s up to 2027-01-07 20:05:03 UTC There was an outage at the provider.")
  expect screen.contains("› 2 100.64.0.1") and screen.contains("◀ BEGINS 3 198.51.100.1")

  report = explanation(edit app)
  expect report.contains("There was an outage at the provider.")
  expect report.contains("20 sent = 4 answered + 16 lost")
  expect words_after(edit app, "ecs")
    .contains("Compared with the calm 2 min up to 2027-01-07 20:05:00")
  expect Fs.files.keys() == ["incident-2027-01-07-200503.txt"]
}

test "Enter is refused while a period is frozen" {
  var app = with_short_outages()
  expect words_after(edit app, "fi{down}\r").contains("This period is frozen. Press f")
  expect app.shown.diagnosis().verdict == :calm
  expect words_after(edit app, "f\r").contains("45 s up to 2027-01-07 20:06:44")
}

test "Enter on loss counts its whole span" {
  (has_outage, counts) = each((false, "479 answered + 62 lost"), (true, "476 answered + 65 lost"))
  var app = with_returning_loss(has_outage)
  expect words_after(edit app, "i\r").contains("203.0.113.1 (hop 4): 541 sent = {counts}")
}

test "Enter gives the row's verdict, which the span alone might not" {
  var full = with_full_line(false), both = with_two_faults()
  expect words_after(edit full, "i\r").contains("UTC Trouble begins in the home. An extra 100 ms")
  expect words_after(edit both, "i\r").contains("UTC Trouble begins in the home. An extra 100 ms")
  expect words_after(edit both, "i{down}\r")
    .contains("UTC Trouble begins farther away than the provider. Loss")
}

test "an incident that's shown keeps up with its row, until it's frozen" {
  var app = watching(30m, second => if second >= 1770 { "ab***" } else { "abcxv" })
  expect words_after(edit app, "[").starts_with("INCIDENT 25 s")
  grow(edit app, 1800, 1810, "ab***")
  expect words_after(edit app, "f").starts_with("FROZEN 35 s")
  grow(edit app, 1810, 1860, "abcxv")
  expect words_after(edit app).starts_with("FROZEN 35 s")
  expect words_after(edit app, "f").starts_with("INCIDENT 40 s")
}

test "[ visits each outage once" {
  var app = with_short_outages()
  for shown in [
    "45 s up to 2027-01-07 20:06:44",
    "4 s up to 2027-01-07 20:05:03",
    "no earlier incident",
  ] {
    expect words_after(edit app, "[").contains(shown)
  }
}

fn with_early_outage() -> App {
  watching_seconds(10m, second => Second {
    paths: match second {
      0..=29 => "abcxv"
      30..=89 => "ab***"
      else => "abdxv"
    },
  })
}

test "[ lands on an outage on a path that was left within the log's first period" {
  var app = with_early_outage()
  screen = words_after(edit app, "[")
  expect screen.contains("1 min up to 2027-01-07 20:01:29 UTC There was an outage at the provider.")
  expect screen.contains("toward video, from 198.51.100.1 (hop 3) on.")
}

test "other moves go from an incident back to ordinary periods" {
  (key, title) = each(
    ("{left}", "PAST 2 min up to 2027-01-07 20:02:00"),
    ("{right}{right}", "PAST 2 min up to 2027-01-07 20:02:30"),
    ("+", "PAST 5 min up to 2027-01-07 20:05:00"),
    ("-", "PAST 1 min up to 2027-01-07 20:01:30"),
    ("-[-", "PAST 1 min up to 2027-01-07 20:01:30"),
    ("g", "PAST 2 min up to 2027-01-07 20:02:00"),
    ("l", "LIVE 2 min up to 2027-01-07 20:09:59"),
    ("cf", "INCIDENT 1 min up to 2027-01-07 20:01:29"),
  )
  var app = with_early_outage()
  expect words_after(edit app, "[{key}").starts_with(title)
}
