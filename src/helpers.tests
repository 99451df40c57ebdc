// Makes histories and snapshots for the other tests.
import time
import ./history { History }
import ./sample { Conditions, Prober }
import ./snapshots { Period, Snapshot }

// The last `length` of the history.
pub fn latest(history: History, length: Duration = 2m) -> Snapshot {
  Snapshot.of(history, Period { end: history.timeline.now + 1us, length })
}

// The made-up home's log, with each of these conditions for as long as it says.
pub fn simulated(phases: [(Duration, Conditions)], seed: Int = 1) -> History {
  var prober = Prober.new(seed)
  for (length, conditions) in phases { prober.run(length, conditions) }
  History.of(prober.log)
}

// Probes each path once a second. `paths` gives them for each second, with spaces between. In one,
// each letter is a stop that answers, * is one that doesn't, and - is sent no probe. A capital
// answers 100 ms late.
pub fn scripted(seconds: Int, paths: fn(Int) -> Text) -> History {
  var log = "1970-01-01T00:00:00Z network provider 198.51.100.0/24\n", id = 0
  for second in 0..seconds {
    stamp = time.format(Moment.from_seconds(second))
    now = paths(second)
    for target, path in now.words().list() {
      for at, letter in path.bytes {
        if letter == '-' { continue }
        id += 1
        log.add("{stamp} sent {id} target{target} {at + 1}\n")
        if letter == '*' { continue }
        ms = if letter is 'A'..='Z' { 110 } else { 10 }
        log.add("{stamp} reply {id} {address_of(letter.lower_ascii())} {ms}\n")
      }
    }
  }

  History.of(log)
}

// A letter has the same address in every test. The stop a is in the home, b to n are the
// provider's, and the rest are farther away.
pub fn address_of(letter: u8) -> Text {
  match letter {
    'a' => "192.168.1.1"
    'b' => "100.64.0.1"
    'c'..='m' => "198.51.100.{letter - 'b'}"
    'n' => "100.64.0.2"
    'p'..='s' => "192.0.2.{letter - 'o'}"
    't' => "192.0.2.99"
    'v' => "203.0.113.50"
    'w' => "203.0.113.51"
    'x'..='z' => "203.0.113.{letter - 'w'}"
    else => panic("no stop has the letter {Char(letter)}")
  }
}
