// Cases about showing one target alone.
import system { FakeDisk }
import ../app { App }
import ../screens { words_after }
import ../tallies { Symptom }
import ./common { is_fifth, watching, with_short_outages }

with Fs, Disk, FileInfo, FileControl = FakeDisk.new()

// Game loses probes past the provider from 20:05:00, and video then takes the path `later`.
fn with_lossy_game(later: Str) -> App {
  watching(10m, second => {
    video = if second >= 300 { later } else { "abcxv" }
    if is_fifth(second) { "{video} abc**" } else { "{video} abcpt" }
  })
}

fn far_stops(app: App) -> List<Text> {
  app.shown.snapshot().stops[3..].map(stop => "{stop.address() else panic("it answers")}")
}

test "t shows each target alone, and then all of them again" {
  var app = watching(10m, _ => "abcxv abcpt")
  first = words_after(edit app)
  expect first.contains("192.168.1.1 (hop 1): 240 sent") and first.contains("Whole log: 6,000 sent")
  for (name, fourth, fifth) in [
    ("video", "203.0.113.1", "203.0.113.50"),
    ("game", "192.0.2.1", "192.0.2.99"),
  ] {
    screen = words_after(edit app, "t")
    expect screen.starts_with("LIVE {name}: 2 min up to 2027-01-07 20:09:59 UTC")
    expect far_stops(app) == [fourth, fifth] and screen.contains("4 {fourth} far")
    expect screen.contains("192.168.1.1 (hop 1): 120 sent")
    expect screen.contains("Whole log: 6,000 sent")
  }

  expect words_after(edit app, "t") == first
}

test "one target's loss isn't told of another" {
  var app = with_lossy_game("abcxv")
  expect words_after(edit app, "t").contains("UTC No trouble found on the way to video.")
  for at in 0..5 {
    expect Symptom.all.all(symptom => app.shown.diagnosis().role(at, symptom) is :normal)
  }

  expect words_after(edit app, "t")
    .contains("UTC Trouble begins farther away than the provider. Loss of 19% shows at 192.0.2.1")
}

test "each of two faults is told of just its own target" {
  var app = with_lossy_game("abcXV")
  video = words_after(edit app, "t")
  expect video.contains("An extra 100 ms of delay shows at 203.0.113.1")
  expect not video.contains("Loss of")
  game = words_after(edit app, "t")
  expect game.contains("Loss of 19% shows at 192.0.2.1") and not game.contains("of delay")
}

test "loss in the home is on the way to each target" {
  var app = watching(10m, second => if is_fifth(second) { "***** *****" } else { "abcxv abcpt" })
  screen = words_after(edit app, "tt")
  expect screen.contains("UTC Trouble begins in the home. Loss of 19% shows at 192.168.1.1")
  expect screen.contains("192.168.1.1 (hop 1): 120 sent = 96 answered + 23 lost + 1 waiting")
}

test "a target that's no longer probed can still be chosen" {
  var app = watching(10m, second => if second < 300 { "abcxv abcpt" } else { "abcxv" })
  screen = words_after(edit app, "tt")
  expect screen.starts_with("LIVE game:")
  expect screen.contains("No probes were sent toward game in this period.")
  expect words_after(edit app, "g").starts_with("PAST game:")
  expect far_stops(app) == ["192.0.2.1", "192.0.2.99"]
}

test "s saves an explanation of just the target that's shown" {
  var app = with_lossy_game("abcXV")
  expect words_after(edit app, "tts").contains("Saved incident-2027-01-07-200959.txt.")
  saved = Fs.files["incident-2027-01-07-200959.txt"].utf8_lossy()
  expect saved.lines()[0]
    == "Connection report toward game, for the 2 min up to 2027-01-07 20:09:59 UTC"
  expect saved.contains("600 sent = 552 answered + 46 lost + 2 waiting")
  expect saved.lines().last_items(6).map(line => "{line.words().first() else ""}")
    == ["Hop", "1", "2", "3", "4", "5"]
  expect not saved.contains("203.0.113.1") and not saved.contains("video")
}

test "the list covers every target, and in a row t goes through just that row's" {
  var app = with_lossy_game("abcXV"), all = with_lossy_game("abcXV")
  list = words_after(edit app, "tti")
  expect list.contains("in 2 incidents.") and list == words_after(edit all, "i")
  app.selected_row =
    app.survey.incidents.find_where(row => row.ruling.kind is :delay) else panic("it's listed")
  row = words_after(edit app, "\r")
  expect app.shown.snapshot().stops.size == 7
  :incident(_, ruling) = copy app.shown else panic("a row is shown")

  video = words_after(edit app, "t")
  expect video.starts_with("INCIDENT video:") and far_stops(app) == ["203.0.113.1", "203.0.113.50"]
  expect video.contains("UTC {ruling.headline} {ruling.reasons.join(" ")} Hop Stop")
  expect app.shown.diagnosis().role(3, :delay) == :origin
  expect words_after(edit app, "t") == row
}

test "[ returns to all targets, and a row's target stays chosen in ordinary periods" {
  var app = with_short_outages(true)
  expect words_after(edit app, "t[").starts_with("INCIDENT 45 s")
  expect words_after(edit app, "tt").starts_with("INCIDENT game: 45 s")
  expect words_after(edit app, "l").starts_with("LIVE game: 2 min")
}

test "the list's summary is the same whichever target is chosen" {
  var app = with_lossy_game("abcXV")
  _ = words_after(edit app, "isitis")
  expect Fs.files["summary-2027-01-07-200959.txt"] == Fs.files["summary-2027-01-07-200959-2.txt"]
}

test "a row says so if one of its targets has no probes in its span" {
  var app = watching(10m, second => {
    if second < 305 { "abcxv a" } else if second is 310..=399 { "ABCXV" } else { "abcxv" }
  })

  expect words_after(edit app, "[tt")
    .contains("UTC Trouble begins in the home. No probes were sent toward game in this period.")
}
