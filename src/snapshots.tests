import ./helpers { address_of, latest, scripted }
import ./ledger { Counts }

// Each stop as its hop and its letter.
fn outline(stops: [Stop]) -> Text {
  stops
    .map(stop => {
      address = stop.address() else return "{stop.hop()}*"
      letter = "abcdxyz".bytes.first_where(each => address_of(each) == "{address}")
        else panic("the tests use no other letters")
      "{stop.hop()}{Char(letter)}"
    })
    .join(" ")
}

test "paths are merged for as long as they're the same" {
  snapshot = latest(scripted(10, _ => "abx acx ab*y"))
  stops = snapshot.stops
  expect outline(stops) == "1a 2b 3x 3* 4y 2c 3x"
  expect stops.map(stop => stop.total.counts.sent()) == [30, 20, 10, 10, 10, 10, 10]
  expect stops.map(stop => stop.branch)
    == [:only, :fork, :fork, :last_fork, :only, :last_fork, :only]
  expect outline(later_stops(stops, 1)) == "3x 3* 4y" and later_stops(stops, 2).is_empty()
  expect previous_stop(stops, 5) == 0 and previous_stop(stops, 0) is none
}

test "a target can be on the way to another" {
  snapshot = latest(scripted(1, _ => "abx ab"))
  expect snapshot.stops.map(stop => snapshot.targets_at(stop).map(target => target.name).join(""))
    == ["", "target1", "target0"]
}

test "a changed path starts from nothing, even at the stops that it keeps" {
  history =
    scripted(60, second => if second == 0 { "abx" } else if second < 50 { "ab*" } else { "acx" })
  after = latest(history)
  expect outline(after.stops) == "1a 2c 3x" and after.targets[0].changed == Moment.from_seconds(50)
  expect after.stops.all(stop => stop.total.counts == Counts { answered: 10 })
  expect after.on_earlier_paths.counts == Counts { answered: 101, lost: 49 }

  before = Snapshot.of(history, Period { end: 50s, length: 2m })
  expect outline(before.stops) == "1a 2b 3x" and before.targets[0].changed is none
  expect before.stops[2].total.counts == Counts { answered: 1, lost: 49 }
}

test "a longer path isn't extra delay, but the same path getting slower is" {
  rerouted = latest(scripted(20, second => if second < 10 { "abx" } else { "aCX" }))
  expect rerouted.stops[2].total.average_extra() == 0ms
  slowed = latest(scripted(20, second => if second < 10 { "abx" } else { "aBX" }), 10s)
  expect slowed.stops[2].total.average_extra() == 100ms
}

test "a stop that has stopped answering keeps its address" {
  snapshot = latest(scripted(200, second => if second == 0 { "abx" } else { "a**" }))
  expect outline(snapshot.stops) == "1a 2b 3x"
}

table Sweep | paths: Str {
  usual     | "abx aby"
  lossy     | "a*x *b*"
  rerouted  | "acx aby"
  shorter   | "ax"
  nothing   | ""
}

type Seconds = Int where 1 <= it <= 20

test "periods that follow one another count every probe once" (
  sweeps: List<Sweep>,
  seconds: Seconds,
) {
  history = scripted(sweeps.size, second => sweeps[second].paths)
  var seen = List<Counts>()
  for end in seconds..=sweeps.size + seconds by seconds {
    snapshot = Snapshot.of(history, Period { end: 1s * end, length: 1s * seconds })
    seen.push(snapshot.on_earlier_paths.counts)
    seen.extend(snapshot.stops.map(stop => stop.total.counts))
  }

  expect history.ledger.counts == Counts {
    answered: seen.sum(counts => counts.answered),
    lost: seen.sum(counts => counts.lost),
    waiting: seen.sum(counts => counts.waiting),
  }

  expect history.ledger.counts.sent() == sweeps.sum(sweep => sweep.paths.replace(" ", "").size)
}
