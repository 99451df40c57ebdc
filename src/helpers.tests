// Makes histories and snapshots for the other tests.
import time
import ./entries { Load }
import ./history { History }
import ./periods { Period }
import ./sample { Conditions, Prober }
import ./snapshots { Snapshot }

// The last `length` of the history.
pub fn latest(history: History, length: Duration = 2m) -> Snapshot {
  Snapshot.of(history, Period { end: history.timeline.now + 1us, length })
}

// The made-up home's log, with each of these conditions for as long as it says.
pub fn simulated(phases: [(Duration, Conditions)], seed: Int = 1) -> History {
  var prober = Prober.new(seed)
  for (length, conditions) in phases { prober.run(length, conditions) }
  History.of(prober.log)
}

// What's probed in one second. `paths` has a path for each target, with spaces between. In one,
// each letter is a stop that answers, * is one that doesn't, and - is sent no probe. A capital
// answers 100 ms late. With `ahead`, a line that's stamped so far ahead comes before the replies.
pub data Second { paths: Text, load: Load? = :idle, ahead: Duration? = none }

// In a `bare` log, every stop answers in 10 ms, and a reply has the time of its probe. In a
// `lifelike` one, hop n answers in 3n ms, and a reply has the time when it came.
pub table Style | start: Str {
  bare          | "1970-01-01T00:00:00Z"
  lifelike      | "2027-01-07T20:00:00Z"
}

fn Style.target_name(self, number: Size) -> Text {
  if self is :bare { "target{number}" } else { "{["video", "game", "chat", "mail"][number]}" }
}

// Writes the seconds `from..to` of a log. A second's probes are sent together.
pub fn scripted_log(style: Style, from: Int, to: Int, second_at: fn(Int) -> Second) -> Text {
  start = time.parse(style.start) else panic("it's a valid time")
  var log = "{start + 1s * from} network provider 198.51.100.0/24\n"
  var load: Load? = none
  for number in from..to {
    (second, now) = (second_at(number), start + 1s * number)
    stamp = time.format(now)
    if second.load is some(next) and next != load { log.add("{stamp} load {next.name}\n") }
    load = second.load

    // Ids go by the second, so that a log can be written in several pieces.
    var id = 1000 * number, replies = List<(Int, Text)>()
    for target, path in second.paths.words().list() {
      name = style.target_name(target)
      for at, letter in path.bytes {
        if letter == '-' { continue }
        id += 1
        log.add("{stamp} sent {id} {name} {at + 1}\n")
        if letter == '*' { continue }
        usual_ms = if style is :bare { 10 } else { 3 * (at + 1) }
        ms = usual_ms + if letter is 'A'..='Z' { 100 } else { 0 }
        replies.push((ms, "reply {id} {address_of(letter.lower_ascii())} {ms}"))
      }
    }

    if second.ahead is some(ahead) { log.add("{now + ahead} load {(load else :idle).name}\n") }
    for (ms, reply) in replies.sorted_by(reply => reply.0) {
      log.add(if style is :bare { "{stamp} {reply}\n" } else { "{now + 1ms * ms} {reply}\n" })
    }
  }

  log
}

// A bare log with no `load` line. `paths` gives each second's, as a Second has them.
pub fn scripted(seconds: Int, paths: fn(Int) -> Text) -> History {
  History.of(scripted_log(:bare, 0, seconds, second => Second { paths: paths(second), load: none }))
}

// A letter has the same address in every test. The stop a is in the home, b to n are the
// provider's, and the rest are farther away.
pub fn address_of(letter: u8) -> Text {
  match letter {
    'a' => "192.168.1.1"
    'b' => "100.64.0.1"
    'c'..='m' => "198.51.100.{letter - 'b'}"
    'n' => "100.64.0.2"
    'p'..='s' => "192.0.2.{letter - 'o'}"
    't' => "192.0.2.99"
    'v' => "203.0.113.50"
    'w' => "203.0.113.51"
    'x'..='z' => "203.0.113.{letter - 'w'}"
    else => panic("no stop has the letter {Char(letter)}")
  }
}
