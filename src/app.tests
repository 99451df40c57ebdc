import ./helpers { scripted }
import ./sample

// Ten minutes, with loss at the provider in the fifth and sixth.
fn with_incident() -> App {
  App.new(scripted(600, second => if 240 <= second < 360 and second % 2 == 0 {
    "a**"
  } else {
    "abx"
  }))
}

fn App.hear(edit self, line: Str) {
  @history.add_line(line)
  @log_grew()
}

fn App.only(self) -> Text? { @shown.snapshot().only() }

test "a live period follows the log, and one in the past stays put" {
  var app = with_incident()
  app.hear("1970-01-01T00:10:30Z load idle")
  expect app.is_live() and app.period().end.seconds() == 630
  app.step(:earlier)
  app.hear("1970-01-01T00:11:00Z load idle")
  expect not app.is_live() and app.period().end.seconds() == 600
}

test "moving stops at the ends of the log, and the far end is live" {
  var app = with_incident()
  app.go_to_start()
  app.step(:earlier)
  expect app.period().start() == 0s
  for _ in 0..30 { app.step(:later) }
  expect app.is_live() and app.period().end.seconds() == 599
}

test "a period is from a minute to an hour long" {
  var app = with_incident()
  for _ in 0..9 { app.lengthen() }
  expect app.period().length == 1h and app.shown.snapshot().stops[0].total.counts.sent() == 600
  for _ in 0..9 { app.shorten() }
  expect app.period().length == 1m and app.shown.snapshot().stops[0].total.counts.sent() == 60
}

test "a jump lands on the whole of an incident, and selects where it begins" {
  var app = with_incident()
  app.step(:earlier)
  app.jump_to_incident(:earlier)
  expect app.period().end.seconds() == 359 and app.period().start() == 4m and app.selected == 1

  direction = each(Direction.all)
  app.jump_to_incident(direction)
  expect app.notice == "There's no {direction.name} incident." and app.period().end.seconds() == 359
}

test "a jump finds an outage that ended with a change of path" {
  var app = App.new(scripted(900, second => match second {
    0..=429 => "abx"
    430..=499 => "a**"
    else => "acx"
  }))

  app.jump_to_incident(:earlier)
  expect app.shown.headline() == "There was an outage at the provider."
  expect app.period().end == 500s
}

test "a jump finds a short outage that's a whole number of periods back" {
  var app = App.new(scripted(900, second => if 536 <= second < 544 { "a**" } else { "abx" }))
  app.jump_to_incident(:earlier)
  expect app.shown.diagnosis().verdict == :outage
}

test "jumps visit each of the sample's incidents once" {
  var app = App.new(History.of(sample.log())), headlines = List<Text>()
  app.go_to_start()
  loop {
    app.jump_to_incident(:later)
    if not app.notice.is_empty() { break }
    headlines.push(app.shown.headline())
  }

  expect headlines == [
    "Trouble begins in the home.",
    "Trouble begins farther away than the provider.",
    "Trouble begins at the provider.",
  ]
}

test "the selection stays on its stop when the tree changes" {
  var app = App.new(scripted(60, _ => "ab ax"))
  app.selected = 2
  app.hear("1970-01-01T00:00:59Z sent 9999 target0 3")
  app.hear("1970-01-01T00:00:59Z reply 9999 203.0.113.9 10")
  expect app.selected == 3
}

test "another log is shown from its end" {
  var app = with_incident()
  app.go_to_start()
  app.log_replaced(replace(edit app.history, History.new()))
  expect app.is_live() and app.shown.diagnosis().verdict == :no_probes
}

test "a frozen period stays as it was, and catches up when it's released" {
  var app = with_incident()
  app.toggle_freeze()
  frozen = app.shown
  app.hear("1970-01-01T00:10:30Z load idle")
  expect app.shown == frozen
  app.toggle_freeze()
  expect app.period().end.seconds() == 630
}

test "a frozen period can't be moved, and says so" {
  var app = with_incident()
  app.toggle_freeze()
  match each(0..5) {
    0 => app.step(:earlier)
    1 => app.jump_to_incident(:earlier)
    2 => app.show_selected_row()
    3 => app.next_target()
    else => app.lengthen()
  }

  expect app.notice.contains("Press f")
  app.toggle_freeze()
  expect app.is_live() and app.period().length == 2m and app.only() is none
}

fn App.calm_end(self) -> Int? { @calm.map(calm => calm.snapshot.period.end.seconds()) }

test "comparing freezes the incident, and finds the nearest calm before it" {
  var app = with_incident()
  app.jump_to_incident(:earlier)
  app.toggle_comparison()
  expect app.is_frozen and app.period().end.seconds() == 359 and app.calm_end() == 240
  app.toggle_freeze()
  expect not app.is_comparing and app.calm is none
}

test "a later calm on the same path is better than an earlier one on another" {
  var app = App.new(scripted(360, second => match second {
    0..=119 => "acx"
    121..=239 => "a**"
    else => "abx"
  }))

  app.go_to_start()
  app.jump_to_incident(:later)
  app.toggle_comparison()
  expect app.calm_end() == 359 and app.calm?.snapshot.period.start() == 4m
}

test "the calm period can be moved, but never into the incident or out of the log" {
  var app = with_incident(), ends = List<Int?>()
  app.jump_to_incident(:earlier)
  app.toggle_comparison()
  for direction in [Direction.earlier, :later, :later, :earlier] {
    app.step(direction)
    ends.push(app.calm_end())
  }

  expect ends == [210, 240, 479, 240]
  for _ in 0..20 { app.step(:earlier) }
  expect app.calm_end() == 30 and app.notice.contains("no earlier period")
}

test "a calm period that an end of the log has cut short grows back when it's moved away" {
  (out, back) = each((Direction.earlier, Direction.later), (Direction.later, Direction.earlier))
  var app = with_incident()
  app.jump_to_incident(:earlier)
  app.hear("1970-01-01T00:10:10Z load idle")
  app.toggle_comparison()
  for _ in 0..20 { app.step(out) }
  expect app.calm?.snapshot.period.length.seconds() == if out is :earlier { 30 } else { 11 }
  for _ in 0..4 { app.step(back) }
  expect app.calm?.snapshot.period.length == 2m
  expect app.calm_end() == if out is :earlier { 150 } else { 599 }
}

type EarlySecond = Int where 1 <= it <= 150
type OutageSeconds = Int where 30 <= it <= 150
type LengthSteps = Int where 0 <= it <= 4

test "a jump finds an outage that ended in a new path, however early and at any period's length" (
  start: EarlySecond,
  seconds: OutageSeconds,
  steps: LengthSteps,
) {
  end = start + seconds
  var app = App.new(scripted(400, second => {
    if second < start { "abx" } else if second < end { "a**" } else { "acx" }
  }))

  app.shorten()
  for _ in 0..steps { app.lengthen() }
  app.jump_to_incident(:earlier)
  app.hear("1970-01-01T00:06:40Z load idle")
  expect app.shown.headline() == "There was an outage at the provider."
  expect app.period() == Period { end: 1s * end, length: 1s * seconds }
}

type Letter = Int where 0 <= it <= 4
type Letters = List<Letter> where 1 <= it.size <= 7
type Repeats = Int where 1 <= it <= 40
type Spells = List<(Letters, Repeats)> where it.size <= 8

test "whatever the paths do, jumps visit each row once, in order, and its calm period is calm" (
  spells: Spells,
  direction: Direction,
) {
  var paths = List<Text>()
  for (letters, repeats) in spells {
    paths.grow_by(repeats, letters.map(letter => "{Char("abcx*"[letter])}").join(""))
  }

  var app = App.new(scripted(paths.size, second => paths[second]))
  app.shorten()
  rows = Survey.of(app.history).incidents
  if direction is :later { app.go_to_start() }
  for row in if direction is :later { rows } else { rows.reversed() } {
    app.jump_to_incident(direction)
    expect app.period() == row.period
      and app.shown is :incident(_, ruling)
      and ruling == row.ruling
      and app.notice.is_empty()
    expect app.shown.diagnosis().verdict is :trouble | :lapse | :outage
    expect app.selected < app.shown.snapshot().stops.size and not app.shown.reasons().is_empty()

    app.toggle_comparison()
    expect app.calm?.verdict is not some(:trouble | :lapse | :outage)
    app.toggle_freeze()
  }

  app.jump_to_incident(direction)
  expect app.notice == "There's no {direction.name} incident."
}

type OutageStart = Int where 120 <= it <= 360
type OutageSweeps = Int where 3 <= it <= 200

test "an outage is found once from either end of the log, wherever it falls and however it ends" (
  start: OutageStart,
  seconds: OutageSweeps,
  changes_path: Bool,
) {
  end = start + seconds
  history = scripted(700, second => {
    if start <= second < end {
      "a**"
    } else if second >= end and changes_path {
      "acx"
    } else {
      "abx"
    }
  })

  for direction in Direction.all {
    var app = App.new(history)
    if direction is :later { app.go_to_start() }
    app.jump_to_incident(direction)
    expect app.shown.diagnosis().verdict == :outage
    expect app.period() == Period { end: 1s * end, length: 1s * seconds }
    app.jump_to_incident(direction)
    expect app.notice == "There's no {direction.name} incident."
  }
}

test "the list starts again with another log, and waits until that has been read" {
  var app = with_incident()
  app.toggle_list()
  app.log_status = :behind(0)
  app.log_replaced(replace(edit app.history, History.new()))
  app.history = scripted(100, second => if 10 <= second < 14 { "a**" } else { "abx" })
  app.log_grew()
  expect app.survey.totals is none and app.survey.incidents.is_empty()
  app.log_status = :up_to_date
  app.log_grew()
  expect app.survey.incidents.map(incident => incident.span.length()) == [4s]
}

test "the selected row stays on its incident when an earlier one turns up" {
  var app =
    App.new(scripted(300, second => if second is 100..=103 | 200..=203 { "A**" } else { "ABX" }))
  app.toggle_list()
  app.selected_row = 1

  // These prompt replies show that the path has been slow from the start.
  for hop, letter in "abx".bytes {
    app.hear("1970-01-01T00:05:00Z sent {hop} target0 {hop + 1}")
    app.hear("1970-01-01T00:05:00Z reply {hop} {helpers.address_of(letter)} 10")
  }

  expect app.survey.incidents.size == 3 and app.selected_row == 2
}

test "targets come in the order that the log first names them, even if the period lacks them" {
  var app = App.new(History.new()), seen = List<Text?>()
  for id, name in ["m", "z", "m", "a"] { app.hear("1970-01-01T00:{id}0:00Z sent {id} {name} 1") }
  for _ in 0..5 {
    app.next_target()
    seen.push(app.only())
  }

  expect seen == ["m", "z", "a", none, "m"]
}

test "the chosen target stays as the log grows, and as the period moves or changes its length" {
  var app = App.new(scripted(600, _ => "abx aby"))
  app.next_target()
  match each(0..7) {
    0 => app.hear("1970-01-01T00:10:00Z sent 9999 another 1")
    1 => app.step(:earlier)
    2 => app.go_to_start()
    3 => app.go_live()
    4 => app.lengthen()
    5 => app.shorten()
    else => app.jump_to_incident(:earlier)
  }

  expect app.only() == "target0" and app.shown.snapshot().stops.size == 3
}

test "another log shows all its targets, once any frozen incident is released" {
  var app = App.new(scripted(60, _ => "abx aby"))
  app.next_target()
  is_frozen = each(false, true)
  if is_frozen { app.toggle_freeze() }
  app.log_replaced(replace(edit app.history, scripted(30, _ => "abx aby")))
  if is_frozen {
    expect app.only() == "target0"
    app.toggle_freeze()
  }

  expect app.only() is none and app.shown.snapshot().stops.size == 4
}

test "one target is compared with the same calm period as all, on just its own probes" {
  var app =
    App.new(scripted(600, second => if second is 300..=479 { "abx ab*" } else { "abx aby" }))
  var all = copy app
  app.next_target()
  app.toggle_comparison()
  all.toggle_comparison()
  expect app.calm_end() == 299
  for direction in [Direction.later, :earlier, :earlier] {
    expect app.calm_end() == all.calm_end() and app.calm?.verdict == :calm
    expect app.calm?.snapshot.stops.map(stop => stop.total.counts.sent()) == [120, 120, 120]
    app.step(direction)
    all.step(direction)
  }
}
