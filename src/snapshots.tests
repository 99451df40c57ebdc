import time
import ./entries { Load }
import ./helpers { address_of, latest, scripted }
import ./ledger { Counts }
import ./narrowing { toward }
import ./tallies { Fate, Symptom }
import ./trees { later_stops, previous_stop }

// Each stop as its hop and its letter.
fn outline(stops: [Stop]) -> Text {
  stops
    .map(stop => {
      address = stop.address() else return "{stop.hop()}*"
      letter = "abcdxyz".bytes.first_where(each => address_of(each) == "{address}")
        else panic("the tests use no other letters")
      "{stop.hop()}{Char(letter)}"
    })
    .join(" ")
}

test "paths are merged for as long as they're the same" {
  snapshot = latest(scripted(10, _ => "abx acx ab*y"))
  stops = snapshot.stops
  expect outline(stops) == "1a 2b 3x 3* 4y 2c 3x"
  expect stops.map(stop => stop.total.counts.sent()) == [30, 20, 10, 10, 10, 10, 10]
  expect stops.map(stop => stop.branch)
    == [:only, :fork, :fork, :last_fork, :only, :last_fork, :only]
  expect outline(later_stops(stops, 1)) == "3x 3* 4y" and later_stops(stops, 2).is_empty()
  expect previous_stop(stops, 5) == 0 and previous_stop(stops, 0) is none
}

test "a target can be on the way to another" {
  snapshot = latest(scripted(1, _ => "abx ab"))
  expect snapshot.stops.map(stop => snapshot.targets_at(stop).map(target => target.name).join(""))
    == ["", "target1", "target0"]
}

test "narrowed to one target, it's a single path on which no other target ends" {
  alone = toward(latest(scripted(10, _ => "abx ab acy")), "target0")
  expect outline(alone.stops) == "1a 2b 3x" and alone.stops.all(stop => stop.branch is :only)
  expect alone.stops.map(stop => alone.targets_at(stop).size) == [0, 0, 1]
}

test "narrowed to one target, a stop keeps the zone that another path shows it to have" {
  expect toward(latest(scripted(10, _ => "abxy abxc")), "target0").stops[2].zone == :provider
}

test "narrowed to one target, it has no other's lapses" {
  whole = latest(scripted(60, second => if second < 30 { "abx acy" } else { "abx a*" }))
  expect toward(whole, "target0").lapses.is_empty()
  expect toward(whole, "target1").lapses == whole.lapses and whole.lapses.size == 1
}

test "a changed path starts from nothing, even at the stops that it keeps" {
  history =
    scripted(60, second => if second == 0 { "abx" } else if second < 50 { "ab*" } else { "acx" })
  after = latest(history)
  expect outline(after.stops) == "1a 2c 3x" and after.targets[0].changed == Moment.from_seconds(50)
  expect after.stops.all(stop => stop.total.counts == Counts { answered: 10 })
  expect after.on_earlier_paths.counts == Counts { answered: 101, lost: 49 }

  before = Snapshot.of(history, Period { end: 50s, length: 2m })
  expect outline(before.stops) == "1a 2b 3x" and before.targets[0].changed is none
  expect before.stops[2].total.counts == Counts { answered: 1, lost: 49 }
}

test "a stop that ignored probes on one path starts afresh on the next" {
  history = scripted(120, second => match second {
    0 => "abcx"
    1..=59 => "a*cx"
    else => "abdx"
  })

  expect Snapshot.of(history, Period { end: 1m, length: 1m }).stops[1].ignores_probes
  expect not latest(history).stops[1].ignores_probes
}

test "a habit that's learned on a new path belongs to that path alone" {
  history = scripted(120, second => {
    if second < 30 { "abcx" } else { ["abdx", "aBdx", "a*dx"][second % 3] }
  })

  (before, after) = (Snapshot.of(history, Period { end: 30s, length: 30s }), latest(history))
  symptom = each(Symptom.all)
  expect after.stops[1].has_habit(symptom) and not before.stops[1].has_habit(symptom)
}

test "a stop isn't taken for lazy unless a later one is prompt" {
  history =
    scripted(120, second => if second == 0 { "abx" } else { ["aBX", "aBx", "aBx"][second % 3] })
  expect not latest(history).stops[1].is_lazy
}

table Spell    | path: Str {
  calm         | "abcx"
  broken       | "a***"
  broken_later | "ab**"
  given_up     | "a*"
  slow         | "aBCX"
  slow_later   | "abCX"
}

type SpellSeconds = Int where 1 <= it <= 300
type Past = List<(Spell, SpellSeconds)> where it.size <= 4

test "whatever a path has been through, a stop has just the habit that it shows" (
  past: Past,
  habit: Symptom?,
) {
  var paths: List<Text> = ["abcx"]
  for (spell, seconds) in past { paths.grow_by(seconds, spell.path) }
  neglected = match habit {
    none => "abcx"
    some(:loss) => "a*cx"
    some(:delay) => "aBcx"
  }

  for second in 0..120 {
    paths.push(if second % 2 == 0 { "abcx" } else { neglected })
  }

  stops = latest(scripted(paths.size, second => paths[second])).stops
  for stop in stops {
    for symptom in Symptom.all {
      expect stop.has_habit(symptom) == (stop.hop() == 2 and habit == symptom)
    }
  }
}

test "a stop knows when its oldest and newest paths began" {
  stops = latest(scripted(60, second => if second < 20 { "abx aby" } else { "abz aby" }), 10s).stops
  expect stops.map(stop => (stop.oldest_path, stop.newest_path))
    == [(0s, 20s), (0s, 20s), (20s, 20s), (0s, 0s)]
}

test "a longer path isn't extra delay, but the same path getting slower is" {
  rerouted = latest(scripted(20, second => if second < 10 { "abx" } else { "aCX" }))
  expect rerouted.stops[2].total.average_extra() == 0ms
  slowed = latest(scripted(20, second => if second < 10 { "abx" } else { "aBX" }), 10s)
  expect slowed.stops[2].total.average_extra() == 100ms
}

test "a stop that has stopped answering keeps its address" {
  snapshot = latest(scripted(200, second => if second == 0 { "abx" } else { "a**" }))
  expect outline(snapshot.stops) == "1a 2b 3x"
}

table Sweep | paths: Str {
  usual     | "abx aby"
  lossy     | "a*x *b*"
  rerouted  | "acx aby"
  shorter   | "ax"
  nothing   | ""
}

type Seconds = Int where 1 <= it <= 20

test "periods that follow one another count every probe once" (
  sweeps: List<Sweep>,
  seconds: Seconds,
) {
  history = scripted(sweeps.size, second => sweeps[second].paths)
  var seen = List<Counts>()
  for end in seconds..=sweeps.size + seconds by seconds {
    snapshot = Snapshot.of(history, Period { end: 1s * end, length: 1s * seconds })
    seen.push(snapshot.on_earlier_paths.counts)
    seen.extend(snapshot.stops.map(stop => stop.total.counts))
  }

  expect history.ledger.counts == Counts {
    answered: seen.sum(counts => counts.answered),
    lost: seen.sum(counts => counts.lost),
    waiting: seen.sum(counts => counts.waiting),
  }

  expect history.ledger.counts.sent() == sweeps.sum(sweep => sweep.paths.replace(" ", "").size)
}

// The target x is at hop 3, and the prober may go past it.
table Overshoot | path: Str | is_farther: Bool {
  usual         | "abx"     | false
  lost          | "ab***"   | false
  answered_both | "abxx"    | false
  one_farther   | "ab*x"    | true
  two_farther   | "a***x"   | true
}

type Repeats = Int where 1 <= it <= 12

test "a target keeps its path and the probes aimed past it, until ten sweeps in a row move it" (
  runs: List<(Overshoot, Repeats)>,
) {
  var sweeps: List<Overshoot> = [:usual]
  for (sweep, repeats) in runs.first_items(6) { sweeps.grow_by(repeats, sweep) }
  var move: Int? = none
  for at in reverse 0..sweeps.size - 9 {
    if sweeps[at..at + 10].all(sweep => sweep.is_farther) { move = at }
  }

  history = scripted(sweeps.size, second => sweeps[second].path)
  end = move else sweeps.size
  before = Snapshot.of(history, Period { end: 1s * end, length: 1h })
  expect outline(before.stops) == "1a 2b 3x" and before.targets[0].changed is none
  expect before.stops[2].total.counts.sent() == sweeps[..end].sum(sweep => sweep.path.size - 2)
  expect not before.stops[2].ignores_probes

  after = Snapshot.of(history, Period { end: 1s * (end + 1), length: 1h })
  expect after.targets[0].changed == move.map(second => Moment.from_seconds(second))
}

// What follows is a slow model of a period, which knows only the probes that the test has sent.
type TargetName = red | green | blue
type Router = Int where 1 <= it <= 3
type Milliseconds = Int where 1 <= it <= 9
type Pause = Int where 0 <= it <= 6
data Answer { router: Router, ms: Milliseconds }
type Answers = List<Answer?> where it.size <= 4

// `reply` is to the probe that was sent that many before the latest.
type Step = sweep(TargetName, Answers) | reply(Pause, Answer) | load(Load) | wait(Pause)

data Sent { target: TargetName, hop: Int, second: Int, load: Load?, answer: Answer? = none }
data Model { log: Text = "", sent: List<Sent> = [], now: Int = 0, load: Load? = none }

fn Model.write(edit self, event: Str) {
  @log.add("{time.format(Moment.from_seconds(@now))} {event}\n")
}

fn Model.reply(edit self, id: Int, answer: Answer) {
  @write("reply {id} 10.0.0.{answer.router} {answer.ms}")
  if @sent[id].answer is none and @now - @sent[id].second <= 5 { @sent[id].answer = answer }
}

fn Model.apply(edit self, step: Step) {
  match step {
    :sweep(target, answers) => for at, answer in answers {
      @write("sent {@sent.size} {target.name} {at + 1}")
      @sent.push(Sent { target, hop: at + 1, second: @now, load: @load })
      if answer is some(given) { @reply(@sent.size - 1, given) }
    }
    :reply(back, answer) => if back < @sent.size { @reply(@sent.size - 1 - back, answer) }
    :load(load) => {
      @load = load
      @write("load {load.name}")
    }
    :wait(seconds) => {
      @now += seconds
      @write("network home 192.168.0.0/16")  // Only a line can move the log's clock.
    }
  }
}

fn routers_at(probes: [Sent], hop: Int) -> List<Router> {
  probes.filter(probe => probe.hop == hop).filter_map(probe => probe.answer?.router)
}

fn sweeps_of(probes: [Sent]) -> List<List<Sent>> {
  var sweeps = List<List<Sent>>()
  for probe in probes {
    if probe.hop == 1 { sweeps.push([]) }
    sweeps[sweeps.size - 1].push(probe)
  }

  sweeps
}

// The hop and router of each answer, nearest first.
fn answers_in(probes: [Sent]) -> List<(Int, Router)> {
  probes.filter_map(probe => probe.answer.map(answer => (probe.hop, answer.router))).sorted()
}

// The hop and router of the target, if it has answered on this path.
fn target_in(run: [Sent]) -> (Int, Router)? {
  answers = answers_in(run)
  (_, last) = try answers.last()
  own = answers[try answers.find_where(answer => answer.1 == last)..]
  if own.any(answer => answer.1 != last) { return none }

  var seen = List<Sent>(), went_on = List<Bool>()
  for sweep in sweeps_of(run) {
    seen.extend(sweep)
    (hop, router) = answers_in(seen).last() else continue
    if router != last {
      went_on.clear()
    } else if answers_in(sweep).any(answer => answer.1 == last) {
      went_on.push(sweep.size > hop)
    }
  }

  times = went_on.count(did => did)
  if 2 * times < went_on.size and times < 20 { own[0] } else { none }
}

fn has_only_target_past_it(sweep: [Sent], earlier: [Sent]) -> Bool {
  (hop, router) = target_in(earlier) else return false
  past = answers_in(sweep).filter(answer => answer.0 > hop)
  not past.is_empty() and past.all(answer => answer.1 == router)
}

fn hints_at_move(sweep: [Sent], earlier: [Sent]) -> Bool {
  (hop, _) = target_in(earlier) else return false
  routers_at(sweep, hop).is_empty()
    and has_only_target_past_it(sweep, earlier)
    and not took_another_path(sweep, earlier)
}

fn took_another_path(sweep: [Sent], earlier: [Sent]) -> Bool {
  sweep.any(probe => {
    router = probe.answer?.router else return false
    if routers_at(earlier, probe.hop).first() is some(known) { return known != router }
    if target_in(earlier) is some((hop, target)) and router == target {
      if probe.hop < hop { return true }
      if has_only_target_past_it(sweep, earlier) { return false }
    }

    earlier.any(
      other => other.answer?.router == router and not routers_at(sweep, other.hop).has(router)
    )
  })
}

// The answers from a router that also answers at an earlier hop, with another between.
fn loops_in(probes: [Sent]) -> List<(Int, Router)> {
  answers = answers_in(probes)
  answers.filter(((hop, router)) => answers.any(earlier => {
    earlier.1 == router and answers.any(other => other.1 != router and earlier.0 < other.0 < hop)
  }))
}

fn begins_loop(sweep: [Sent], earlier: [Sent]) -> Bool {
  sweeps_of(earlier).size >= 10
    and loops_in(earlier).is_empty()
    and not loops_in(earlier + sweep).is_empty()
}

fn lacks_loop(sweep: [Sent], earlier: [Sent]) -> Bool {
  known = loops_in(earlier)
  not known.is_empty()
    and not answers_in(sweep).any(answer => known.has(answer))
    and not took_another_path(sweep, earlier)
}

// One target's probes, cut wherever its path changed.
fn Model.runs_of(self, target: TargetName) -> List<List<Sent>> {
  sweeps = sweeps_of(@sent.filter(probe => probe.target == target))
  var runs = List<List<Sent>>()
  for at, sweep in sweeps {
    is_new = runs.last().map(run => {
      took_another_path(sweep, run)
        or begins_loop(sweep, run)
        or sweeps[at..].first_items(10)
            .count(next => hints_at_move(next, run) or lacks_loop(next, run))
          == 10
    })

    if is_new else true { runs.push([]) }
    runs[runs.size - 1].extend(sweep)
  }

  runs
}

// A probe, with the path of the stop where it's counted.
data Counted { path: List<Addr?>, target: Text, sent: Duration, load: Load?, fate: Fate }

fn Model.count_on(self, run: [Sent], probe: Sent) -> Counted {
  last_hop = target_in(run)?.0 else 255
  hop = min(probe.hop, last_hop)
  path = List.filled_by(hop, at => addr.parse("10.0.0.{try routers_at(run, at + 1).first()}"))
  fate: Fate = if probe.answer is some(answer) {
    times =
      run.filter(other => min(other.hop, last_hop) == hop).filter_map(other => other.answer?.ms)
    :answered(1ms * answer.ms, 1ms * (answer.ms - times.sorted()[0]))
  } else if @now - probe.second > 5 {
    :lost
  } else {
    :waiting
  }

  Counted { path, target: probe.target.name, sent: 1s * probe.second, load: probe.load, fate }
}

fn Model.counted_between(self, start: Int, end: Int) -> List<Counted> {
  var counted = List<Counted>()
  for target in TargetName.all {
    runs = @runs_of(target)
    run = runs.last_where(run => run.any(probe => start <= probe.second < end)) else continue
    for probe in run {
      if start <= probe.second < end { counted.push(@count_on(run, probe)) }
    }
  }

  counted
}

fn counts_of(probes: [Counted]) -> Counts {
  Counts {
    answered: probes.count(probe => probe.fate is :answered(_, _)),
    lost: probes.count(probe => probe.fate is :lost),
    waiting: probes.count(probe => probe.fate is :waiting),
  }
}

fn check_stop(snapshot: Snapshot, stop: Stop, expected: [Counted]) {
  found = stop.readings.map(reading => Counted {
    path: stop.path,
    target: snapshot.targets[reading.target].name,
    sent: reading.sent,
    load: reading.load,
    fate: reading.fate,
  })

  expect found.group_by(probe => probe.target) == expected.group_by(probe => probe.target)
  expect Set.of(stop.targets.map(target => snapshot.targets[target].name))
    == Set.of(expected.map(probe => probe.target))
  expect stop.total.counts == counts_of(expected)
  expect stop.busy.counts == counts_of(expected.filter(probe => probe.load == :busy))
  expect stop.idle.counts == counts_of(expected.filter(probe => probe.load == :idle))
}

fn check_period(snapshot: Snapshot, counted: [Counted], sent: Int) {
  by_stop = counted.group_by(probe => probe.path)
  expect snapshot.stops.size == by_stop.size
  for path, expected in by_stop {
    stop = snapshot.stops.first_where(stop => stop.path == path) else panic("a stop is missing")
    check_stop(snapshot, stop, expected)
  }

  expect snapshot.on_earlier_paths.counts.sent() == sent - counted.size
}

test "each probe is counted at its own stop, on its own path and under its own load" (
  steps: List<Step>,
  seconds: Seconds,
) {
  var model = Model {}
  model.apply(:wait(0))
  for step in steps { model.apply(step) }

  history = History.of(model.log)
  for end in 1..=model.now + 1 {
    snapshot = Snapshot.of(history, Period { end: 1s * end, length: 1s * seconds })
    counted = model.counted_between(end - seconds, end)
    sent = model.sent.filter(probe => end - seconds <= probe.second < end)
    check_period(snapshot, counted, sent.size)
    for target in TargetName.all {
      own = counted.filter(probe => probe.target == target.name)
      check_period(toward(snapshot, target.name), own, sent.count(probe => probe.target == target))
    }
  }
}
