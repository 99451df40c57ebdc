import random
import system { FakeDisk }
import ./helpers { address_of, scripted }
import ./history { History }
import ./screens { down, left, right, screen_after }

with Fs, Disk, FileInfo, FileControl = FakeDisk.new()

// The provider's first stop ignores probes. After a minute one path breaks, and the other slows.
fn forked() -> App {
  App.new(scripted(120, second => {
    if second == 0 { "abcx ab*y" } else if second < 60 { "a*cx a**y" } else { "a*** a**Y" }
  }))
}

test "the screen says what in the log couldn't be used" {
  var app =
    App.new(History.of("2027-01-07T20:00:00Z reply 1 ::1 1\n2027-01-07T20:00:00Z sent 1 a 0"))
  expect screen_after(edit app, "")
    .contains("Ignored 1 stray reply. Skipped 1 line. Line 2: the hop isn't from 1 to 255.")
}

test "the paths are drawn as a tree, with graphs at every stop" {
  var app = forked()
  expect screen_after(edit app, down).contains("""
    Hop Stop            Zone Loss                   Delay
      1 192.168.1.1     home   0% ▁▁▁▁▁▁▁▁▁▁▁▁▁▁▁   10 ms ▁▁▁▁▁▁▁▁▁▁▁▁▁▁▁
    › 2 100.64.0.1      ISP   99% ▇██████████████   10 ms ▁               or here
      3 ├ 198.51.100.1  ISP   47% ▁▁▁▁▁▁▁▆███████   10 ms ▁▁▁▁▁▁▁▁        ◀ BEGINS
      4 │ ▸ target0     far   47% ▁▁▁▁▁▁▁▆███████   10 ms ▁▁▁▁▁▁▁▁        carries
      3 └ (no reply)    ?    100% ███████████████       -                 or here
      4   ▸ target1     far    0% ▁▁▁▁▁▁▁▁▁▁▁▁▁▁▁   60 ms ▁▁▁▁▁▁▁▃▄▄▄▄▄▄▄ ◀ BEGINS
    """)
}

test "the screen can be any size" {
  var app = forked()
  expect screen_after(
    edit app,
    each(down, "c" + left, "?", "i" + down, "[[", "[[c"),
    (each(0, 1, 20, 49, 50, 300), each(0, 1, 5, 100)),
  ) succeeds
}

test "the verdict is at the top, and the selected stop's numbers are below the tree" {
  var app = forked()
  screen = screen_after(edit app, down + down)
  expect screen.lines()[0].contains("2 min up to 1970-01-01 00:01:59 UTC")
  expect screen.lines()[1] == "Trouble begins at the provider."
  expect screen.contains("198.51.100.1 (hop 3): 120 sent = 60 answered + 54 lost + 6 waiting")
}

test "keys move through time" {
  var app = App.new(scripted(600, _ => "abx"))
  for (typed, heading) in [
    (left + left + right, " PAST  2 min up to 1970-01-01 00:09:29 UTC"),
    ("g++-", " PAST  5 min up to 1970-01-01 00:05:00 UTC"),
    ("l", " LIVE  5 min up to 1970-01-01 00:09:59 UTC"),
    ("fg", " FROZEN  5 min up to 1970-01-01 00:09:59 UTC"),
  ] {
    expect screen_after(edit app, typed).lines()[0] == heading
  }
}

test "a notice stays until the next key" {
  var app = forked()
  expect screen_after(edit app, "[[[").contains("There's no earlier incident.")
  expect not screen_after(edit app, down).contains("There's no earlier incident.")
}

test "c sets the incident beside a calm period, but not across a change of path" {
  var app = App.new(scripted(240, second => {
    if second < 120 { "abx aby" } else if second % 2 == 0 { "abx abz" } else { "a** a**" }
  }))

  screen = screen_after(edit app, "c")
  expect screen.contains("Compared with the calm 1 min 59 s up to 1970-01-01 00:01:59 UTC.")
  expect screen.contains("""
    Hop Stop            Zone Loss: calm → this  Delay: calm → this
    › 1 192.168.1.1     home         0% →   0%        10 ms → 10 ms
      2 100.64.0.1      ISP          0% →  49%        10 ms → 10 ms   worse
      3 ├ ▸ target0     far          0% →  49%        10 ms → 10 ms   worse
      3 └ ▸ target1     far           - →  49%            - → 10 ms   new path
    """)
}

test "with no calm period, c says so and lets the user pick any other" {
  var app = App.new(scripted(240, second => if second % 2 == 0 { "abx" } else { "a**" }))
  expect screen_after(edit app, "c").contains("The log has no calm period")
  expect screen_after(edit app, left).contains("which wasn't calm")
}

test "s freezes the period and saves its explanation" {
  var app = forked()
  expect screen_after(edit app, "s").contains("Saved incident-1970-01-01-000159.txt.")
  expect app.is_frozen
  expect Fs.files["incident-1970-01-01-000159.txt"].contains("Trouble begins at the provider.")
}

test "a save that fails says so, and can be tried again" {
  var app = forked()
  Fs.free_bytes = 0
  expect screen_after(edit app, "s").contains("Not saved")
  Fs.free_bytes = 1_000_000
  expect screen_after(edit app, "s").contains("Saved incident-1970-01-01-000159.txt.")
}

test "an empty log has nothing to save" {
  var app = App.new(History.new())
  expect screen_after(edit app, each("s", "is")).contains("nothing to save") and Fs.files.is_empty()
}

test "? shows the help, and e the explanation that s would save" {
  var app = forked()
  expect screen_after(edit app, "?").contains("freeze this period, or release it")
  expect screen_after(edit app, "?e").contains("Connection report for the 2 min")
  explanation = app.page else panic("the page is open")
  expect screen_after(edit app, "es").contains("Saved")
  expect Fs.files["incident-1970-01-01-000159.txt"] == explanation.bytes
}

// Five minutes and a bad line. The provider's line is down for the last two.
fn frozen_outage(is_alone: Bool = false) -> App {
  var app = App.new(scripted(300, second => if second < 180 { "abx" } else { "a**" }))
  app.history.add_line("nonsense")
  if is_alone { app.next_target() }
  app.toggle_freeze()
  app
}

fn replace_log(edit app: App, take other: History) {
  app.log_replaced(replace(edit app.history, other))
}

test "a frozen incident is explained from its own log after a rotation" {
  var app = frozen_outage()
  replace_log(edit app, History.new())
  screen = screen_after(edit app, "e")
  expect screen.contains("Compared with the calm 2 min up to 1970-01-01 00:02:59 UTC.")
  expect screen.contains("Skipped 1 line.")
}

table Move | keys: Str {
  compare  | "c"
  earlier  | "\x1b[D"
  later    | "\x1b[C"
  explain  | "ee"
  rotate   | ""
}

test "other logs never change what's said of a frozen incident" (moves: List<Move>, seconds: u8) {
  is_alone = each(false, true)
  var undisturbed = frozen_outage(is_alone), app = frozen_outage(is_alone)
  for move in moves.first_items(8) {
    if move is :rotate { replace_log(edit app, scripted(seconds, _ => "abx")) }
    _ = screen_after(edit undisturbed, move.keys)
    _ = screen_after(edit app, move.keys)
  }

  expect freeze_and_explain(edit app) == freeze_and_explain(edit undisturbed)

  // Once it's released, the next incident comes from the log that's there now.
  app.toggle_freeze()
  var fresh = App.new(app.history)
  if is_alone and not moves.first_items(8).has(:rotate) { fresh.next_target() }
  expect freeze_and_explain(edit app) == freeze_and_explain(edit fresh)
}

test "no run of keys breaks the screen, while the log grows or is replaced" (choices: List<u8>) {
  var app = forked(), session = ui.Session.new((60, 20), theme)
  for second, choice in choices.first_items(30) {
    _ = session.render((edit provider) => with ui.View = edit provider { show(edit app, ".") })
    events = session.active_events()
    session.send_event(events[choice % events.size])
    if choice == 255 {
      replace_log(edit app, History.new())
    } else {
      app.history.add_line("1970-01-01T00:{second + 10}:00Z sent {choice} target0 {choice % 7}")
      app.log_grew()
    }

    stop_count = app.shown.snapshot().stops.size
    expect app.selected < stop_count or stop_count == 0
  }
}

test "the list has its totals above its rows" {
  var app = forked()
  expect screen_after(edit app, "i" + down).contains("""
    The log covers 2 min, from 1970-01-01 00:00:00 to 00:01:59 UTC.
    Total time in trouble: 1 min, in 2 incidents.
      At the provider                  1 incident  54 s
      At the provider or farther away  1 incident  1 min
    {"─".repeat(80)}
      00:01:00 to 00:01:53  54 s   Outage at the provider
      perhaps continuing           At 198.51.100.1 (hop 3), toward target0.
    › 00:01:00 to 00:01:59  1 min  Possible delay at the provider or farther away
      perhaps continuing           At or before 203.0.113.2 (hop 4), toward
                                   target1.
    """)
}

test "every row can be shown, compared and saved, whatever the paths and the clock do" {
  set_time_limit(120s)
  var rng = random.new(each(0..150))
  var history = History.new()
  var now = Moment.from_seconds(86_000)
  var id = 0
  for _ in 0..10 {
    pair = List.filled_by(
      2,
      _ => ["abcx", "abcx", "a***", "ab**", "****", "aBCX", "adcx", "ae**", "abcb", "a*"][rng.below(
        10
      )],
    )
    pause = [0ms, 300ms, 1s, 7s][rng.below(4)]
    now += [0s, 0s, 0s, -100_400ms, 2h + 700ms][rng.below(5)]
    for _ in 0..rng.below(60) {
      now += pause
      for at, letter in pair[if rng.chance(0.2) { 1 } else { 0 }].bytes {
        id += 1
        history.add_line("{now} sent {id} target {at + 1}")
        ms = if letter is 'A'..='Z' { 110 } else { 10 }
        if letter != '*' {
          history.add_line("{now} reply {id} {address_of(letter.lower_ascii())} {ms}")
        }
      }
    }
  }

  var app = App.new(history)
  expect screen_after(edit app, "gis").contains("Saved summary")
  for row in copy app.survey.incidents {
    expect screen_after(edit app, "]").starts_with(" INCIDENT ")
      and app.shown is :incident(_, ruling)
      and ruling == row.ruling
    expect screen_after(edit app, "cs").contains("Saved incident")
    app.toggle_freeze()
  }

  expect screen_after(edit app, "]").contains("There's no later incident.")
}

test "the line of keys and the help have t, and fit on the screen" {
  var app = forked()
  keys = "{screen_after(edit app, "").lines().last() else ""}"
  expect keys.contains("t target") and keys.ends_with("q quit")
  help = screen_after(edit app, "?")
  expect help.contains("t     show the next target alone") and help.contains("above the best")
}

test "t does nothing in the list, or with no targets" {
  var app = forked(), empty = App.new(History.new())
  before = screen_after(edit app, "t")
  expect screen_after(edit app, "i") == screen_after(edit app, "t")
  expect screen_after(edit app, "i") == before
  expect screen_after(edit empty, each("", "f")) == screen_after(edit empty, "t")
}

test "the explanation's first line names the target, however long that is" {
  name = "x".repeat(100)
  var app = App.new(History.of("2027-01-07T20:00:00Z sent 1 {name} 1"))
  app.next_target()
  expect freeze_and_explain(edit app).lines()[0].contains(name)
}

test "one target's explanation doesn't call loss harmless because another went unprobed past it" {
  var app = App.new(scripted(120, second => if second < 60 { "abc abxyz" } else { "a** a***" }))
  app.next_target()
  expect app.shown.diagnosis().role(1, :loss) == :harmless
  expect not freeze_and_explain(edit app).contains("ignore test messages")
}

// Three targets, whose paths break, slow down, change, loop and go unprobed at random.
fn unruly(edit rng: random.Rng) -> History {
  choices = ["abcx", "abcx", "abcy", "ab", "a***", "ab**", "aBCX", "abcY", "adcx", "abcb", "a*"]
  var seconds = List<Text>()
  for _ in 0..8 {
    paths = List.filled_by(1 + rng.below(3), _ => "{choices[rng.below(choices.size)]}")
    seconds.grow_by(1 + rng.below(50), paths.join(" "))
  }

  scripted(seconds.size, second => seconds[second])
}

test "every target of every row can be shown, compared and explained, and leaves no trace" {
  set_time_limit(120s)
  var rng = random.new(each(0..40))
  var app = App.new(unruly(edit rng))
  _ = screen_after(edit app, "gii")
  for row in copy app.survey.incidents {
    _ = screen_after(edit app, "]")
    whole = app.shown
    for target in row.targets {
      expect screen_after(edit app, "t").starts_with(" INCIDENT  {target}: ")
      expect app.shown is :incident(_, ruling) and ruling == row.ruling
      expect screen_after(edit app, "cee").starts_with(" FROZEN  {target}: ")
      app.toggle_freeze()
    }

    _ = screen_after(edit app, "t")
    expect app.shown == whole
  }
}

test "every target of every period can be explained, and has no all-clear if it wasn't reached" {
  set_time_limit(120s)
  var rng = random.new(each(0..40))
  var app = App.new(unruly(edit rng))
  app.shorten()
  for _ in 0..12 {
    whole = app.shown
    for target in app.history.traces.keys() {
      _ = screen_after(edit app, "t")
      is_cut_off = whole.snapshot().lapses.any(lapse => lapse.target == target)
        or whole.snapshot().outages.any(outage => outage.targets().has(target))
      report = reports.write(app.shown, none, none)
      expect not (is_cut_off and report.contains("No trouble found"))
    }

    _ = screen_after(edit app, "t")
    expect app.shown == whole
    app.step(:earlier)
  }
}
