// Whole cases, from a log to the screen. Each is ten or thirty minutes, with something amiss.
import system { FakeDisk }
import ./app { App }
import ./entries { Load }
import ./helpers { Second, scripted, scripted_log }
import ./history { History }
import ./screens { down, left, right, run_together, words_after }
import ./tallies { Symptom }

with Fs, Disk, FileInfo, FileControl = FakeDisk.new()

// The program, at the live end of a lifelike log. `paths_at` gives the paths in each second.
fn watching(length: Duration, paths_at: fn(Int) -> Text) -> App {
  watching_seconds(length, second => Second { paths: paths_at(second) })
}

fn watching_seconds(length: Duration, second_at: fn(Int) -> Second) -> App {
  App.new(History.of(scripted_log(:lifelike, 0, length.seconds(), second_at)))
}

fn busy_if(is_busy: Bool) -> Load {
  if is_busy { :busy } else { :idle }
}

test "a line that's stamped ahead doesn't make a perfect connection lossy" {
  (interval, ahead) = each((10, 8s), (600, 1h))
  var app = watching_seconds(10m, second => {
    Second { paths: "abcxv", ahead: if second % interval == 5 { ahead } else { none } }
  })

  screen = words_after(edit app)
  expect screen.contains("2 min up to 2027-01-07 20:09:59 UTC No trouble found.")
  expect screen.contains("3,000 sent = 3,000 answered") and not screen.contains("stray")
  expect app.history.timeline.now.seconds() == 599
}

test "delay that begins partway through a busy spell isn't put down to the home alone" {
  (start, place) = each((560, "in the home or at the provider"), (540, "in the home"))
  var app = watching_seconds(10m, second => {
    Second { paths: if second >= start { "aBCXV" } else { "abcxv" }, load: busy_if(second >= 540) }
  })

  expect words_after(edit app).contains("UTC Trouble begins {place}.")
}

type Offset = Int where -10 <= it <= 10

// The home is busy from 20:08:30. The offsets are how many sweeps later the delay begins and ends.
test "a busy home is blamed alone just if the delay began or ended with its load" (
  start: Offset,
  end: Offset?,
  has_spike: Bool,
) {
  (load_end, delay_end) = if end is some(offset) { (570, 570 + offset) } else { (600, 600) }
  var app = watching_seconds(10m, second => {
    is_slow = 510 + start <= second < delay_end or (has_spike and start > 6 and second == 510)
    Second {
      paths: if is_slow { "aBCXV" } else { "abcxv" },
      load: busy_if(510 <= second < load_end),
    }
  })

  // If the idle probes average 30 ms late too, the home is cleared.
  idle_slow = max(-start, 0) + max(end else 0, 0)
  is_in_step = start.abs() <= 3 or (end is some(offset) and offset.abs() <= 3)
  place = if 100 * idle_slow >= 30 * (120 - (load_end - 510)) {
    "at the provider"
  } else if is_in_step {
    "in the home"
  } else {
    "in the home or at the provider"
  }

  expect words_after(edit app).contains("UTC Trouble begins {place}.")
}

fn with_early_outage() -> App {
  watching_seconds(10m, second => Second {
    paths: match second {
      0..=29 => "abcxv"
      30..=89 => "ab***"
      else => "abdxv"
    },
  })
}

test "[ lands on an outage on a path that was left within the log's first period" {
  var app = with_early_outage()
  screen = words_after(edit app, "[")
  expect screen.contains("1 min up to 2027-01-07 20:01:29 UTC There was an outage at the provider.")
  expect screen.contains("toward video, from 198.51.100.1 (hop 3) on.")
}

test "other moves go from an incident back to ordinary periods" {
  (key, title) = each(
    ("{left}", "PAST 2 min up to 2027-01-07 20:02:00"),
    ("{right}{right}", "PAST 2 min up to 2027-01-07 20:02:30"),
    ("+", "PAST 5 min up to 2027-01-07 20:05:00"),
    ("-", "PAST 1 min up to 2027-01-07 20:01:30"),
    ("-[-", "PAST 1 min up to 2027-01-07 20:01:30"),
    ("g", "PAST 2 min up to 2027-01-07 20:02:00"),
    ("l", "LIVE 2 min up to 2027-01-07 20:09:59"),
    ("cf", "INCIDENT 1 min up to 2027-01-07 20:01:29"),
  )
  var app = with_early_outage()
  expect words_after(edit app, "[{key}").starts_with(title)
}

test "a lossy target is judged, though the prober goes a hop farther after each lost reply" {
  var app = watching(10m, second => {
    if second >= 300 and second % 5 == 0 { "abc**v" } else { "abcxv" }
  })

  screen = words_after(edit app)
  expect screen.contains("UTC Trouble begins farther away than the provider.")
  expect screen.contains("shows at 203.0.113.1 (hop 4)") and not screen.contains("changed")
  expect screen.contains("3,060 sent = 2,940 answered + 118 lost + 2 waiting")
  expect app.shown.snapshot.stops.map(stop => stop.total.counts.sent()) == [120, 120, 120, 120, 144]
}

test "a target that stays a hop farther has moved, as of the first sweep that showed it" {
  var app = watching(10m, second => if second >= 300 { "abcx*v" } else { "abcxv" })
  expect words_after(edit app).contains("UTC No trouble found.")
  expect words_after(edit app, "[").contains("There's no earlier incident.")
  expect words_after(edit app, "++").contains("The path to video changed at 20:05:00")
}

fn with_outage(start: Int, path: Str) -> App {
  watching(10m, second => if start <= second < start + 60 { path } else { "abcxv" })
}

test "an outage in which the prober gave up on the target isn't an all-clear, and blames no stop" {
  var app = with_outage(500, "ab**")
  screen = words_after(edit app)
  expect screen.contains("UTC video went unprobed.")
  expect screen.contains("The last stop that kept answering is 100.64.0.1 (hop 2).")
  expect screen.contains("2,940 sent = 2,820 answered + 120 lost")
  expect app.shown.findings.is_empty()

  var probed = with_outage(500, "ab***")
  expect words_after(edit probed).contains("UTC Trouble begins at the provider. Loss of 50%")
}

// The explanation that e shows and s saves, with its lines run together.
fn explanation(edit app: App) -> Text {
  _ = words_after(edit app, "es")
  run_together(app.page else panic("the page is open"))
}

test "a period in which the target went unprobed is an incident" {
  var app = with_outage(200, "ab**")
  expect words_after(edit app, each("[", "g]")).contains("went unprobed in 60 of its 60 sweeps")
  expect app.selected == 1

  report = explanation(edit app)
  expect report.contains("video went unprobed.") and report.contains("100.64.0.1 (hop 2)")
  expect report.contains("Compared with the calm") and not report.contains("isn't a fault")
}

test "a routing loop isn't an all-clear, and is never calm" {
  looping = each("abcbc", "a" + "bc".repeat(14) + "b")
  var app = watching(10m, second => if second >= 300 { looping } else { "abcxv" })
  screen = words_after(edit app)
  expect screen.contains("UTC video isn't reached, because of a loop.")
  expect screen.contains("loops between 100.64.0.1 and 198.51.100.1, at the provider.")

  expect explanation(edit app).contains("loops between 100.64.0.1 and 198.51.100.1")
  expect app.calm is some(calm) and calm.snapshot.period.end <= 300s
}

test "a target that answers probes aimed past it is no loop" {
  var app = watching(10m, _ => "abcxvvvv")
  expect words_after(edit app).contains("UTC No trouble found.")
}

test "[ lands on a new path that leads nowhere" {
  var app = watching(10m, second => if 180 <= second < 360 { "abd**" } else { "abcxv" })
  screen = words_after(edit app, "[")
  expect screen.contains("UTC video is no longer reached.")
  expect screen.contains("The last stop that answers is 198.51.100.2 (hop 3).")
  expect app.selected == 2
  expect explanation(edit app).contains("video is no longer reached.")
}

test "a stop that ignores probes is no incident" {
  var app = watching(30m, second => if second % 3 == 0 and not (600 <= second < 630) {
    "abcxv"
  } else {
    "ab*xv"
  })

  expect words_after(edit app, "i").contains(
    "The log covers 30 min, from 2027-01-07 20:00:00 to 20:29:59 UTC. There are no incidents in the 30 min."
  )
  expect words_after(edit app, "i").contains("UTC No trouble found.")
}

fn with_short_outages(has_game: Bool = false) -> App {
  watching(30m, second => {
    is_down = second is 300..=303 | 360..=404 | 1200..=1201
    (video, game) = if is_down { ("a****", "a****") } else { ("abcxv", "abcpt") }
    if has_game { "{video} {game}" } else { video }
  })
}

test "each outage of three sweeps or more has one row, which names all its targets" {
  (has_game, targets) = each((false, "video"), (true, "video and game"))
  var app = with_short_outages(has_game)
  whose = "Outage at the provider At 100.64.0.1 (hop 2), toward {targets}."
  screen = words_after(edit app, "i")
  expect screen.contains(
    "Total time in trouble: 49 s, in 2 incidents. At the provider 2 incidents 49 s"
  )
  expect screen.contains("20:05:00 to 20:05:03 4 s {whose} 20:06:00 to 20:06:44 45 s {whose}")
}

test "an hour with a four-second outage gets no all-clear" {
  var app = watching(30m, second => if second is 300..=303 { "a****" } else { "abcxv" })
  expect words_after(edit app, "+++")
    .contains("60 min up to 2027-01-07 20:29:59 UTC There was an outage at the provider.")
}

test "an outage behind a silent stop may be in either zone" {
  var app = watching(30m, second => if second is 300..=303 { "ab***" } else { "ab*xv" })
  screen = words_after(edit app, "i")
  expect screen.contains("4 s, in 1 incident.")
  expect screen.contains("20:05:00 to 20:05:03 4 s Outage at the provider or farther away")
}

test "a busy home isn't ruled out for an outage on its own line" {
  (path, place) = each(("a****", "in the home or at the provider"), ("ab***", "at the provider"))
  var app = watching_seconds(10m, second => Second {
    paths: if second is 300..=303 { path } else { "abcxv" },
    load: :busy,
  })

  expect words_after(edit app, "i").contains("4 s Outage {place} At")
}

fn with_returning_loss(has_outage: Bool) -> App {
  watching(30m, second => {
    is_lost = second % 5 == 0 and second is 300..=480 | 720..=840 | 1200..=1320
    if is_lost or (has_outage and second is 361..=363) { "abc**" } else { "abcxv" }
  })
}

test "loss that returns within five minutes is one row, and so are the outages in it" {
  var app = with_returning_loss(each(false, true))
  whose = "Loss farther away than the provider At 203.0.113.1 (hop 4), toward video."
  screen = words_after(edit app, "i")
  expect screen.contains("11 min 2 s, in 2 incidents.")
  expect screen.contains(
    "20:05:00 to 20:14:00 9 min 1 s {whose} 20:20:00 to 20:22:00 2 min 1 s {whose}"
  )
}

fn with_full_line(is_always_busy: Bool) -> App {
  watching_seconds(30m, second => {
    is_slow = 600 <= second < 1200
    Second {
      paths: if is_slow { "aBCXV" } else { "abcxv" },
      load: busy_if(is_slow or is_always_busy),
    }
  })
}

test "delay that comes and goes with the load is the home's, however long it lasts" {
  (is_always_busy, place) = each((false, "in the home"), (true, "in the home or at the provider"))
  var app = with_full_line(is_always_busy)
  screen = words_after(edit app, "i")
  expect screen.contains("10 min, in 1 incident.")
  expect screen.contains("20:10:00 to 20:19:59 10 min Delay {place} At")
}

fn with_two_faults() -> App {
  watching(30m, second => {
    path = if 780 <= second <= 1020 and second % 5 == 0 { "abc**" } else { "abcxv" }
    if 600 <= second < 900 { path.upper_ascii() } else { path }
  })
}

test "incidents that overlap count once in the total, and each s saves another summary" {
  var app = with_two_faults()
  totals = "Total time in trouble: 7 min 1 s, in 2 incidents. In the home 1 incident 5 min"
    + " Farther away than the provider 1 incident 4 min 1 s"
  expect words_after(edit app, "iss").contains(totals) and not app.is_frozen
  expect Fs.files.size == 2
  for name in ["summary-2027-01-07-202959.txt", "summary-2027-01-07-202959-2.txt"] {
    saved = run_together(Fs.files[name].utf8_lossy())
    expect saved.contains(totals)
    expect saved.contains("20:10:00 to 20:14:59 (5 min) Delay in the home.")
    expect saved.contains("20:13:00 to 20:17:00 (4 min 1 s) Loss farther away than the provider.")
  }
}

test "a lapse counts toward the total, and toward no zone" {
  var app = watching(30m, second => if 180 <= second < 360 { "abd**" } else { "abcxv" })
  screen = words_after(edit app, "i")
  expect screen.contains("3 min, in 1 incident. Lapses, which have no zone 1 incident 3 min ─")
  expect screen.contains(
    "20:03:00 to 20:05:59 3 min video is no longer reached The last stop that answers is 198.51.100.2"
  )
}

fn grow(edit app: App, from: Int, to: Int, path: Str) {
  more = scripted_log(:lifelike, from, to, _ => Second { paths: path })
  for line in more.lines() { app.history.add_line(line) }
  app.log_grew()
}

test "the list keeps up with an outage at the end of the log" {
  var app = watching(30m, second => if second >= 1770 { "ab***" } else { "abcxv" })
  expect words_after(edit app, "i")
    .contains("20:29:30 to 20:29:54 25 s Outage at the provider perhaps continuing")
  grow(edit app, 1800, 1860, "abcxv")
  screen = words_after(edit app)
  expect screen.contains("20:29:30 to 20:29:59 30 s Outage") and not screen.contains("continuing")
  expect screen.contains("30 s, in 1 incident.")
}

test "Enter shows just an outage's span, which can be compared, explained and saved" {
  var app = with_short_outages()
  screen = words_after(edit app, "i\r")
  expect screen.contains("4 s up to 2027-01-07 20:05:03 UTC There was an outage at the provider.")
  expect screen.contains("› 2 100.64.0.1") and screen.contains("◀ BEGINS 3 198.51.100.1")

  report = explanation(edit app)
  expect report.contains("There was an outage at the provider.")
  expect report.contains("20 sent = 4 answered + 16 lost")
  expect words_after(edit app, "ecs")
    .contains("Compared with the calm 2 min up to 2027-01-07 20:05:00")
  expect Fs.files.keys() == ["incident-2027-01-07-200503.txt"]
}

test "[ visits each outage once" {
  var app = with_short_outages()
  for shown in [
    "45 s up to 2027-01-07 20:06:44",
    "4 s up to 2027-01-07 20:05:03",
    "no earlier incident",
  ] {
    expect words_after(edit app, "[").contains(shown)
  }
}

test "Enter is refused while a period is frozen" {
  var app = with_short_outages()
  expect words_after(edit app, "fi{down}\r").contains("This period is frozen. Press f")
  expect app.shown.verdict == :calm
  expect words_after(edit app, "f\r").contains("45 s up to 2027-01-07 20:06:44")
}

test "Enter on loss counts its whole span" {
  (has_outage, counts) = each((false, "479 answered + 62 lost"), (true, "476 answered + 65 lost"))
  var app = with_returning_loss(has_outage)
  expect words_after(edit app, "i\r").contains("203.0.113.1 (hop 4): 541 sent = {counts}")
}

test "Enter gives the row's verdict, which the span alone might not" {
  var full = with_full_line(false), both = with_two_faults()
  expect words_after(edit full, "i\r").contains("UTC Trouble begins in the home. An extra 100 ms")
  expect words_after(edit both, "i\r").contains("UTC Trouble begins in the home. An extra 100 ms")
  expect words_after(edit both, "i{down}\r")
    .contains("UTC Trouble begins farther away than the provider. Loss")
}

test "an incident that's shown keeps up with its row, until it's frozen" {
  var app = watching(30m, second => if second >= 1770 { "ab***" } else { "abcxv" })
  expect words_after(edit app, "[").starts_with("INCIDENT 25 s")
  grow(edit app, 1800, 1810, "ab***")
  expect words_after(edit app, "f").starts_with("FROZEN 35 s")
  grow(edit app, 1810, 1860, "abcxv")
  expect words_after(edit app).starts_with("FROZEN 35 s")
  expect words_after(edit app, "f").starts_with("INCIDENT 40 s")
}

test "an outage farther on doesn't lengthen the loss before it" {
  var app = watching(30m, second => match second {
    300..=600 if second % 5 == 0 => "*****"
    870..=877 => "abc**"
    else => "abcxv"
  })

  screen = words_after(edit app, "i")
  expect screen.contains("Total time in trouble: 5 min 9 s, in 2 incidents.")
  expect screen.contains("20:05:00 to 20:10:00 5 min 1 s Loss in the home At")
  expect screen.contains("20:14:30 to 20:14:37 8 s Outage farther away")
}

test "an outage farther on doesn't lengthen the loss after it" {
  var app = watching(30m, second => match second {
    330..=337 => "abc**"
    600..=900 if second % 5 == 0 => "a****"
    else => "abcxv"
  })

  screen = words_after(edit app, "i")
  expect screen.contains("Total time in trouble: 5 min 9 s, in 2 incidents.")
  expect screen.contains("20:05:30 to 20:05:37 8 s Outage farther away")
  expect screen.contains("20:10:00 to 20:15:00 5 min 1 s Loss at the provider At")
}

fn is_steady(second: Int) -> Bool { second % 30 == 0 }

// Hops 4 and 5 lose ten sweeps, from 20:14:00 to 20:15:48.
fn with_burst(second: Int) -> Str {
  if second is 840..=948 and second % 12 == 0 { "abc**" } else { "abcxv" }
}

test "loss that the home's steady loss could have given isn't placed farther away" {
  var app = watching(30m, second => {
    if is_steady(second) and second is not 780..=1019 { "*****" } else { with_burst(second) }
  })

  screen = words_after(edit app, "i")
  expect screen.contains("in 1 incident.")
  expect screen.contains("Loss somewhere that these probes can't narrow down")
  expect words_after(edit app, "\r").contains("Trouble begins somewhere that these probes can't")
}

const far_burst =
  "20:14:00 to 20:15:48 1 min 49 s Loss farther away than the provider At 203.0.113.1"

test "ignored probes aren't steady loss" {
  ignoring = each("", "*", "**")
  var app = watching(30m, second => {
    path = with_burst(second)
    if is_steady(second) { ignoring + path[ignoring.size..] } else { path }
  })

  screen = words_after(edit app, "i")
  expect screen.contains("in 1 incident.") and screen.contains(far_burst)
}

test "an outage nearby isn't steady loss" {
  var app = watching(30m, second => if second is 240..=419 { "a****" } else { with_burst(second) })
  screen = words_after(edit app, "i")
  expect screen.contains("in 2 incidents.") and screen.contains(far_burst)
  expect screen.contains("20:04:00 to 20:06:59 3 min Outage at the provider")
}

test "a short, heavy fault nearby isn't steady loss" {
  (path, start) = (each("*****", "a****"), each(30, 330, 510))
  var app = watching(30m, second => {
    if start <= second < 630 and second % 3 == 0 { path } else { with_burst(second) }
  })

  screen = words_after(edit app, "i")
  expect screen.contains("in 2 incidents.") and screen.contains(far_burst)
}

// The steady loss is `lost`. Hops 4 and 5 lose two more sweeps in every fourth minute.
fn with_slight_loss(second: Int, lost: Str = "*****") -> Text {
  if is_steady(second) { lost } else if second % 240 is 10 | 20 { "abc**" } else { "abcxv" }
}

test "half an hour of slight loss is placed where it begins" {
  (lost, place, stop) = each(
    ("*****", "in the home", "192.168.1.1 (hop 1)"),
    ("a****", "at the provider", "100.64.0.1 (hop 2)"),
  )
  var app = watching(30m, second => with_slight_loss(second, lost))
  list = words_after(edit app, "i")
  expect list.contains("in 1 incident.")
  expect list.contains("20:00:00 to 20:29:30 29 min 31 s Loss {place}")
    and list.contains("At {stop}")

  tree = words_after(edit app, "\r")
  expect tree.contains("UTC Trouble begins {place}.")
  expect tree.contains("{stop}: 1,771 sent = 1,711 answered + 60 lost")
  expect words_after(edit app, "l+++").contains("UTC There's slight loss or delay")
}

test "loss that's trouble in no period isn't listed, however long it lasts" {
  var app = watching(30m, second => if is_steady(second) { "*****" } else { "abcxv" })
  expect words_after(edit app, "i").contains("There are no incidents")
}

test "a router that ignores a few probes isn't blamed for slight loss past it" {
  var app = watching(30m, second => {
    path = if 600 <= second < 1320 { with_slight_loss(second, "a****") } else { "abcxv" }
    if is_steady(second) { "*" + path[1..] } else { path }
  })

  screen = words_after(edit app, "i")
  expect screen.contains("in 1 incident.")
  expect screen.contains("Loss in the home or at the provider At or before 100.64.0.1")
}

test "a busy home is ruled out for slight loss on its line only if that's there when it's idle too" {
  (busy_from, place) = each((900, "at the provider"), (0, "in the home or at the provider"))
  var app = watching_seconds(30m, second => {
    Second { paths: with_slight_loss(second, "a****"), load: busy_if(second >= busy_from) }
  })

  expect words_after(edit app, "i").contains("29 min 31 s Loss {place}")
}

test "a real fault doesn't take on the time of the slight loss around it" {
  var app = watching(30m, second => {
    is_lost = second is 840..=1080 and second % 3 == 0 and not is_steady(second)
    if is_lost { "abc**" } else { with_slight_loss(second) }
  })

  expect words_after(edit app, "i").contains("Loss farther away than the provider")
  rows = app.survey.incidents
  far = rows.filter(row => row.ruling.zones?.nearest != :home)
  expect far.size == 1 and 720 <= far[0].span.first <= 840 and 1080 <= far[0].span.last <= 1200
  expect rows.size > 1
}

test "an outage farther on keeps its own row amid slight loss, and doesn't lengthen that" {
  (start, length) = each((725, 8), (725, 60), (1780, 8))
  var app = watching(30m, second => {
    is_cut = start <= second < start + length and not is_steady(second)
    if is_cut { "abc**" } else { with_slight_loss(second) }
  })

  screen = words_after(edit app, "i")
  expect screen.contains("in 2 incidents.") and screen.contains("Outage farther away")
  expect screen.contains("20:00:00 to 20:29:30 29 min 31 s Loss in the home")
}

test "a trace of loss in the home doesn't leave the provider's slight loss unplaced" {
  var app = watching(
    30m,
    second => with_slight_loss(second, if second % 120 == 0 { "*****" } else { "a****" }),
  )
  screen = words_after(edit app, "i")
  expect screen.contains("in 1 incident.")
    and screen.contains("29 min 31 s Loss at the provider perhaps")
}

fn is_fifth(second: Int) -> Bool { second >= 300 and second % 5 == 0 }

// Game loses probes past the provider from 20:05:00, and video then takes the path `later`.
fn with_lossy_game(later: Str) -> App {
  watching(10m, second => {
    video = if second >= 300 { later } else { "abcxv" }
    if is_fifth(second) { "{video} abc**" } else { "{video} abcpt" }
  })
}

fn far_stops(app: App) -> List<Text> {
  app.shown.snapshot.stops[3..].map(stop => "{stop.address() else panic("it answers")}")
}

test "t shows each target alone, and then all of them again" {
  var app = watching(10m, _ => "abcxv abcpt")
  first = words_after(edit app)
  expect first.contains("192.168.1.1 (hop 1): 240 sent") and first.contains("Whole log: 6,000 sent")
  for (name, fourth, fifth) in [
    ("video", "203.0.113.1", "203.0.113.50"),
    ("game", "192.0.2.1", "192.0.2.99"),
  ] {
    screen = words_after(edit app, "t")
    expect screen.starts_with("LIVE {name}: 2 min up to 2027-01-07 20:09:59 UTC")
    expect far_stops(app) == [fourth, fifth] and screen.contains("4 {fourth} far")
    expect screen.contains("192.168.1.1 (hop 1): 120 sent")
    expect screen.contains("Whole log: 6,000 sent")
  }

  expect words_after(edit app, "t") == first
}

test "one target's loss isn't told of another" {
  var app = with_lossy_game("abcxv")
  expect words_after(edit app, "t").contains("UTC No trouble found on the way to video.")
  for at in 0..5 {
    expect Symptom.all.all(symptom => app.shown.role(at, symptom) is :normal)
  }

  expect words_after(edit app, "t")
    .contains("UTC Trouble begins farther away than the provider. Loss of 19% shows at 192.0.2.1")
}

test "each of two faults is told of just its own target" {
  var app = with_lossy_game("abcXV")
  video = words_after(edit app, "t")
  expect video.contains("An extra 100 ms of delay shows at 203.0.113.1")
  expect not video.contains("Loss of")
  game = words_after(edit app, "t")
  expect game.contains("Loss of 19% shows at 192.0.2.1") and not game.contains("of delay")
}

test "loss in the home is on the way to each target" {
  var app = watching(10m, second => if is_fifth(second) { "***** *****" } else { "abcxv abcpt" })
  screen = words_after(edit app, "tt")
  expect screen.contains("UTC Trouble begins in the home. Loss of 19% shows at 192.168.1.1")
  expect screen.contains("192.168.1.1 (hop 1): 120 sent = 96 answered + 23 lost + 1 waiting")
}

test "a target that's no longer probed can still be chosen" {
  var app = watching(10m, second => if second < 300 { "abcxv abcpt" } else { "abcxv" })
  screen = words_after(edit app, "tt")
  expect screen.starts_with("LIVE game:")
  expect screen.contains("No probes were sent toward game in this period.")
  expect words_after(edit app, "g").starts_with("PAST game:")
  expect far_stops(app) == ["192.0.2.1", "192.0.2.99"]
}

test "s saves an explanation of just the target that's shown" {
  var app = with_lossy_game("abcXV")
  expect words_after(edit app, "tts").contains("Saved incident-2027-01-07-200959.txt.")
  saved = Fs.files["incident-2027-01-07-200959.txt"].utf8_lossy()
  expect saved.lines()[0]
    == "Connection report toward game, for the 2 min up to 2027-01-07 20:09:59 UTC"
  expect saved.contains("600 sent = 552 answered + 46 lost + 2 waiting")
  expect saved.lines().last_items(6).map(line => "{line.words().first() else ""}")
    == ["Hop", "1", "2", "3", "4", "5"]
  expect not saved.contains("203.0.113.1") and not saved.contains("video")
}

test "the list covers every target, and in a row t goes through just that row's" {
  var app = with_lossy_game("abcXV"), all = with_lossy_game("abcXV")
  list = words_after(edit app, "tti")
  expect list.contains("in 2 incidents.") and list == words_after(edit all, "i")
  app.selected_row =
    app.survey.incidents.find_where(row => row.ruling.kind is :delay) else panic("it's listed")
  row = words_after(edit app, "\r")
  expect app.shown.snapshot.stops.size == 7
  ruling = copy app.shown.ruling else panic("a row is shown")

  video = words_after(edit app, "t")
  expect video.starts_with("INCIDENT video:") and far_stops(app) == ["203.0.113.1", "203.0.113.50"]
  expect video.contains("UTC {ruling.headline} {ruling.reasons.join(" ")} Hop Stop")
  expect app.shown.role(3, :delay) == :origin
  expect words_after(edit app, "t") == row
}

test "[ returns to all targets, and a row's target stays chosen in ordinary periods" {
  var app = with_short_outages(true)
  expect words_after(edit app, "t[").starts_with("INCIDENT 45 s")
  expect words_after(edit app, "tt").starts_with("INCIDENT game: 45 s")
  expect words_after(edit app, "l").starts_with("LIVE game: 2 min")
}

test "the list's summary is the same whichever target is chosen" {
  var app = with_lossy_game("abcXV")
  _ = words_after(edit app, "isitis")
  expect Fs.files["summary-2027-01-07-200959.txt"] == Fs.files["summary-2027-01-07-200959-2.txt"]
}

test "a row says so if one of its targets has no probes in its span" {
  var app = watching(10m, second => {
    if second < 305 { "abcxv a" } else if second is 310..=399 { "ABCXV" } else { "abcxv" }
  })

  expect words_after(edit app, "[tt")
    .contains("UTC Trouble begins in the home. No probes were sent toward game in this period.")
}

// The list's screen, and the summary that's saved from it.
fn list_and_summary(edit app: App) -> List<Text> {
  list = words_after(edit app, "is")
  [list, run_together(Fs.files.values()[0].utf8_lossy())]
}

const not_all_judged = "No incidents were found, but not everything could be judged."

test "a prober that's too slow to show heavy loss gets no all-clear" {
  var app = watching(1h, second => match second {
    _ if second % 10 != 0 => ""
    1200..=2390 => if second % 30 == 0 { "a****" } else { "aBCXV" }
    else => "abcxv"
  })

  for text in list_and_summary(edit app) {
    expect text.contains("UTC. {not_all_judged} video couldn't be judged for 59 min 51 s.")
  }
}

test "a target that never answers, or is no longer probed, couldn't be judged" {
  (video, game, told) = each(
    ("a****", "", "video couldn't be judged for 10 min."),
    ("abcxv", "abcpt", "game couldn't be judged for 7 min 30 s."),
  )
  var app = watching(10m, second => if second < 60 { "{video} {game}" } else { video })
  for text in list_and_summary(edit app) {
    expect text.contains("UTC. {not_all_judged} {told}") and text.count("couldn't") == 1
  }
}

test "a healthy log that's judged throughout has no incidents" {
  var app = watching(10m, _ => "abcxv abcpt")
  for text in list_and_summary(edit app) {
    expect text.contains("UTC. There are no incidents in the 10 min.")
    expect not text.contains("judged")
  }
}

test "the list has one line for many unjudged targets, and the summary has one for each" {
  var app =
    App.new(scripted(60, second => "{if second is 9..=12 { "a**" } else { "abx" }} a* a* a* a*"))
  [list, saved] = list_and_summary(edit app) else panic("there are two")
  expect list.contains("Total time in trouble: 4 s, in 1 incident.")
  expect list.contains("4 s target1, target2 and 2 more couldn't be judged for up to 1 min. ─")
  expect saved.count("couldn't be judged for 1 min.") == 4
}

// Game has 8 hops, and the prober gives up on it after 5 lost probes.
fn with_long_game(is_down: fn(Int) -> Bool) -> App {
  watching(10m, second => if is_down(second) { "***** *****" } else { "abcxv abcpqrst" })
}

const unplaced = "somewhere that these probes can't narrow down"

test "stops that the prober gave up on don't rule out the home for loss on a shorter path" {
  var app = with_long_game(is_fifth)
  expect words_after(edit app).contains("UTC Trouble begins {unplaced}. game went unprobed. Loss")
  expect words_after(edit app, "t").contains("UTC Trouble begins {unplaced}. Loss")
  for text in list_and_summary(edit app) {
    expect text.lower_ascii().contains("in 2 incidents. {unplaced} 1 incident 4 min 51 s lapses")
    expect text.contains("game went unprobed")
  }
}

test "an outage in which the prober gave up on a longer path is told as the home's" {
  var app = with_long_game(second => second is 520..=549)
  screen = words_after(edit app)
  expect screen.contains("UTC game went unprobed. There was an outage in the home.")
  expect not screen.contains("farther away")
  list = words_after(edit app, "i")
  expect list.contains("30 s, in 2 incidents.") and list.contains("30 s game went unprobed")
  expect list.contains("30 s Outage in the home At 192.168.1.1 (hop 1), toward video.")
}

test "stops that the prober gave up on don't hide the home's steady loss" {
  var app = watching(30m, second => {
    is_down = is_steady(second) and second is not 780..=1019
    if is_down { "***** *****" } else { "{with_burst(second)} abcpqrst" }
  })

  list = words_after(edit app, "i")
  expect list.contains("in 1 incident.") and list.contains("Loss {unplaced}")
}

test "a path that's swept more often doesn't rule out the home, if the prober gave up on it" {
  var app = watching(10m, second => {
    (video, game) = if is_fifth(second) { ("*****", "*****") } else { ("abcxv", "abcpqrst") }
    if second % 2 == 0 { "{video} {game}" } else { "- {game}" }
  })

  expect words_after(edit app).contains("UTC Trouble begins {unplaced}.")
}

test "a path that's swept less often still rules out a stop that ignores probes" {
  var app = watching(10m, second => {
    near = if second % 7 < 3 { "abc" } else { "ab*" }
    is_lost = second >= 300 and second % 3 == 0
    video = near + if is_lost { "**" } else { "xv" }
    if second % 2 == 0 { "{video} {near}pt" } else { video }
  })

  expect words_after(edit app).contains("UTC Trouble begins farther away than the provider.")
}

test "a loop of one sweep makes no loss before or after it" {
  var app = watching(10m, second => if second == 300 { "abcxv abcpcpcp" } else { "abcxv abcp****" })
  for keys in ["", "g"] {
    expect words_after(edit app, keys)
      .contains("UTC No trouble found, but not every target answers.")
  }

  expect words_after(edit app, "i").contains(not_all_judged)
}

test "a loop of one sweep doesn't hide a later outage" {
  var app = watching(10m, second => match second {
    300 => "abcxv abcp*pcp"
    540..=543 => "abcxv abc**"
    else => "abcxv abcpt"
  })

  expect words_after(edit app).contains("UTC There was an outage farther away than the provider.")
  list = words_after(edit app, "i")
  expect list.contains("4 s, in 1 incident.")
    and list.contains("At 192.0.2.1 (hop 4), toward game.")
}

test "an outage is found and placed, though an earlier sweep isn't whole" {
  (at, partial, dark, seconds, place, stop) = each(
    (0, "----v", "a****", 4, "at the provider", "100.64.0.1"),
    (0, "---xv", "*****", 3, "in the home", "192.168.1.1"),
    (10, "-bcxv", "*****", 3, "in the home", "192.168.1.1"),
  )
  var app = watching(10m, second => {
    if second == at { partial } else if 540 <= second < 540 + seconds { dark } else { "abcxv" }
  })

  expect words_after(edit app).contains("UTC There was an outage {place}.")
  list = words_after(edit app, "i")
  expect list.contains("in 1 incident.") and list.contains("{seconds} s Outage {place} At {stop}")
}

test "a dead end blames no stop of the old path, though the log begins partway through a sweep" {
  var app = watching(10m, second => match second {
    0 => "--cxv"
    1..=299 => "abcxv"
    else => "an***"
  })

  screen = words_after(edit app)
  expect screen.contains("UTC video is no longer reached.")
  expect screen.contains("The last stop that answers is 100.64.0.2 (hop 2).")
  list = words_after(edit app, "i")
  expect list.contains("in 1 incident.") and list.contains("5 min video is no longer reached")
}

// An hour with four minutes of 40% loss in the home, in which game's far stops lose 3 sweeps
// running.
fn with_home_burst(has_outage: Bool) -> App {
  watching(1h, second => match second {
    600..=839 if second % 5 is 0 | 2 => "***** *****"
    721 => "abcxv abc**"
    2400..=2403 if has_outage => "abcxv abc**"
    else => "abcxv abcpt"
  })
}

test "over an hour, an outage that a burst of loss would explain is part of that loss" {
  var app = with_home_burst(false)
  for keys in ["+++", "tt"] {
    screen = words_after(edit app, keys)
    expect screen.contains("UTC There's slight loss or delay") and not screen.contains("outage")
  }

  list = words_after(edit app, "i")
  expect list.contains("in 1 incident.") and list.contains("Loss in the home At")
}

test "an outage at another time in that hour is still told" {
  var app = with_home_burst(true)
  expect words_after(edit app, "+++")
    .contains("UTC There was an outage farther away than the provider.")
  list = words_after(edit app, "i")
  expect list.contains("in 2 incidents.") and list.contains("20:40:03 4 s Outage farther away")
}
