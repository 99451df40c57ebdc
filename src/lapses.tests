import random { Rng }
import time
import ./app { App }
import ./diagnosis { diagnose }
import ./explain
import ./helpers { address_of, latest, scripted }
import ./judging
import ./periods { Period }
import ./scenes { Scene }
import ./search
import ./survey { Survey }

// The target y is at hop 4, by way of b or c.
table Script  | path: Str | is_short: Bool {
  usual       | "abxy"    | false
  rerouted    | "acxy"    | false
  lost        | "a***"    | false
  went_past   | "ab**y"   | false
  cut_off     | "ab"      | false
  gave_up     | "a*"      | true
  gave_up_far | "ab*"     | true
}

type Repeats = Int where 1 <= it <= 9
type Runs = List<(Script, Repeats)> where it.size <= 6
type CalmSweeps = Int where 1 <= it <= 150

test "a target went unprobed just if 3 and 5% of its sweeps ended at a lost probe short of it" (
  runs: Runs,
  calm: CalmSweeps,
) {
  var sweeps = List.filled(calm, Script.usual)
  for (sweep, repeats) in runs {
    // Each run ends with the target in reach on the same path, so that its place is never in doubt.
    sweeps.grow_by(repeats, sweep)
    sweeps.push(:usual)
  }

  sweeps.grow_by(25, :usual)
  found = diagnose(latest(scripted(sweeps.size, second => sweeps[second].path), 1h))
  short = sweeps.count(sweep => sweep.is_short)
  is_unprobed = short >= 3 and 20 * short >= sweeps.size
  expect explain.headline(found).contains("target0 went unprobed") == is_unprobed
  if is_unprobed { expect found.verdict != :calm and not found.is_calm() }
}

// What's said after two minutes of the usual sweeps in turn, and then one minute of the others.
fn told(usual: [Str], then: [Str]) -> Text {
  found = diagnose(latest(scripted(180, second => {
    if second < 120 { usual[second % usual.size] } else { then[second % then.size] }
  })))

  "{explain.headline(found)} {explain.reasons(found).join(" ")}"
}

test "the stop that's named kept answering as well as it ever does" {
  expect told(["abcxy"], ["abc*"] + List.filled(9, "ab**")).contains("is 100.64.0.1 (hop 2).")
  expect told(["abcxy", "a*cxy", "a*cxy"], ["ab**", "a***", "a***"])
    .contains("is 100.64.0.1 (hop 2).")
  expect told(["abcxy"], ["**"]).contains("No stop kept answering.")
}

test "other trouble is still told beside a target that went unprobed" {
  text = told(["abxy abz acw"], ["ab* ab* aCW"])
  expect text.starts_with("Trouble begins at the provider. target0 went unprobed.")
}

table Router | letter: u8 {
  first      | 'b'
  second     | 'c'
  far        | 'x'
  silent     | '*'
}

type Routers = List<Router> where 1 <= it.size <= 8
type Seconds = Int where 1 <= it <= 40

test "a path loops just if its last address comes earlier too, with another between" (
  routers: Routers,
  seconds: Seconds,
) {
  letters = routers.map(router => router.letter)
  last = letters[letters.size - 1]
  since = letters[letters.find(last) else panic("it's there")..].filter(letter => letter != '*')
  is_told = last != '*' and since.any(letter => letter != last) and seconds >= 20

  found = diagnose(latest(scripted(seconds, _ => "a{letters.utf8_lossy()}")))
  expect explain.headline(found).contains("because of a loop") == is_told
  if not is_told { return }
  expect found.verdict != :calm and not found.is_calm()
  words = explain.reasons(found).join(" ").replace(",", " ").words().map(word => "{word}")
  expect words.has(address_of(last))
  expect words.any(
    word => word != address_of(last) and since.any(letter => address_of(letter) == word)
  )
}

type LapseStart = Int where 120 <= it <= 240
type LapseSeconds = Int where 26 <= it <= 200

table Mishap | path: Str | words: Str {
  giving_up  | "ab*"     | "went unprobed"
  looping    | "abcbc"   | "isn't reached, because of a loop"
  dead_end   | "abd**"   | "is no longer reached"
}

fn is_loss(scene: Scene) -> Bool { scene is :incident(_, ruling) and ruling.kind is :loss }

// The second target is healthy throughout, which mustn't hide the first one's trouble.
test "a lapse is found once from either end, and no period with much of it is clear or calm" (
  mishap: Mishap,
  start: LapseStart,
  seconds: LapseSeconds,
  other_end: u16,
) {
  end = start + seconds
  history =
    scripted(600, second => "{if start <= second < end { mishap.path } else { "abcxy" }} abz")
  for direction in search.Direction.all {
    var app = App.new(history)
    if direction is :later { app.go_to_start() }
    var visited = List<Scene>()
    loop {
      app.jump_to_incident(direction)
      if not app.notice.is_empty() { break }
      visited.push(app.shown)
    }

    // A period in which the prober never got past hop 3 also shows loss there, with its own row.
    has_loss = mishap is :giving_up and start.round_up(30) + 120 <= end
    expect visited.count(is_loss) == if has_loss { 1 } else { 0 }
    [incident] = visited.filter(scene => not is_loss(scene)) else panic("it wasn't found once")
    expect incident.headline().contains("target0 {mishap.words}")
    expect incident.snapshot().period == Period { end: 1s * end, length: 1s * seconds }

    // It takes six of a period's sweeps for a target to have gone unprobed.
    calm = search.calm_period(history, incident.snapshot(), 2m) else panic("the log has some calm")
    overlap =
      min(calm.snapshot.period.end, 1s * end) - max(calm.snapshot.period.start(), 1s * start)
    expect overlap < if mishap is :giving_up { 6s } else { 1s }
  }

  other = judging.for_scanning(history, Period {
    end: 1s * (start + 6 + other_end % (seconds + 109)),
    length: 2m,
  })

  expect not explain.headline(other).contains("No trouble found") and not other.is_calm()
}

test "each of a loop's addresses is named, with its own zone" {
  expect told(["abxy"], ["abab"])
    .contains("between 192.168.1.1, in the home, and 100.64.0.1, at the provider.")
  expect told(["abxy"], ["abcdxcdxc"]).contains(
    "between 198.51.100.1 and 198.51.100.2, at the provider, and 203.0.113.1, farther away than"
  )
}

test "targets that share a lapse share a sentence, and one that's over is told as past" {
  expect told(["abxy abxz"], ["abcb abcb"])
    .starts_with("target0 and target1 aren't reached, because of a loop. The path")
  expect told(["abcb"], ["abxy"])
    .starts_with("target0 wasn't reached for a time, because of a loop. An earlier path")
}

test "a dead end that's over is told as past, and so is its last stop" {
  expect told(["abx"] + List.filled(119, "ad*"), ["abx"]).starts_with(
    "target0 was no longer reached, until its path changed. An earlier path to target0 led nowhere."
      + " The last stop that answered was 198.51.100.2 (hop 2)."
  )
}

// No two of these are the same path.
table Way  | path: Str | is_reached: Bool | is_dead_end: Bool {
  good     | "abx"     | true             | false
  detour   | "acx"     | true             | false
  dead     | "ad*"     | false            | true
  dead_too | "ae**"    | false            | true
  circle   | "afgf"    | false            | false
}

type Ways = List<(Way, Seconds)> where 1 <= it.size <= 4

test "a target is no longer reached just if it once answered, and has lost 20 probes on this path" (
  ways: Ways,
) {
  var sweeps = List<Way>()
  for (way, seconds) in ways { sweeps.grow_by(seconds, way) }
  var history = scripted(sweeps.size, second => sweeps[second].path)
  history.add_line("{time.format(Moment.from_seconds(sweeps.size + 10))} load idle")

  last = sweeps.chunks_by(way => way).last() else panic("there's a sweep")
  is_cut_off = sweeps.any(way => way.is_reached) and last[0].is_dead_end and last.size >= 20
  found = diagnose(latest(history))
  expect explain.headline(found).contains("target0 is no longer reached") == is_cut_off
  if is_cut_off {
    expect explain.reasons(found)
      .join(" ")
      .contains("answers is {address_of(last[0].path[1])} (hop 2)")
  }
}

test "a target that still answers is reached, wherever the prober stops" {
  expect not told(["abcx"], [each("adx*", "adx", "adz")]).contains("no longer reached")
}

test "a dead end stays one if the prober stops trying to get past it" {
  history =
    scripted(600, second => if second < 10 { "abx" } else if second < 60 { "ad*" } else { "ad" })
  expect explain.headline(diagnose(latest(history))) == "target0 is no longer reached."
}

// A sweep that goes round some of this path's routers, and may lose some of its replies.
fn draw_loop(path: Str, edit rng: Rng) -> Text {
  turn = 2 + rng.below(3)
  round = path[rng.below(turn)..turn]
  loss = [0.0, 0.3][rng.below(2)]
  hops = (path[..turn] + round.repeat(8)).first_bytes(8 + rng.below(2))
  hops.bytes.map(letter => if rng.chance(loss) { u8('*') } else { letter }).utf8_lossy()
}

// The rows, and the headlines of the periods before and after the middle of ten minutes.
fn told_apart_from_middle(history: History) -> List<Text> {
  rows = Survey.of(history).incidents.map(row => {
    "{row.span.first}-{row.span.last} {row.ruling.headline} {row.targets}"
  })

  rows + [2m, 4m, 5m, 8m, 10m].map(end => {
    explain.headline(judging.for_scanning(history, Period { end, length: 2m }))
  })
}

test "a brief loop changes no row, and no verdict before or after it" {
  set_time_limit(120s)
  var rng = random.new(each(0..120))
  path = ["abcxy", "abcx****", "ab*x****", "abc*****", "abcx*y", "abcxyyyy"][rng.below(6)]
  looping = List.filled_by([1, 1, 3][rng.below(3)], _ => draw_loop(path, edit rng))

  // There's also an outage, or loss in every third sweep.
  (start, reach) = ([130, 490][rng.below(2)], rng.below(4))
  (seconds, interval) = [(0, 1), (4, 1), (60, 3)][rng.below(3)]
  broken = path[..reach] + "*".repeat(path.size - reach)
  [plain, looped] = [0, looping.size].map(length => told_apart_from_middle(scripted(600, second => {
    is_broken = start <= second < start + seconds and second % interval == 0
    if 300 <= second < 300 + length {
      "{looping[second - 300]} abz"
    } else if is_broken {
      "{broken} abz"
    } else {
      "{path} abz"
    }
  }))) else panic("there are two")

  expect looped == plain
}

test "a loop that keeps coming and going isn't taken for loss or outages" {
  text = told(["abcx****"], ["abcxcxcx"] + List.filled(4, "abcx****"))
  expect text.starts_with("target0 isn't reached, because of a loop. The path to target0 loops")
}
