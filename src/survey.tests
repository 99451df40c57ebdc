import random { Rng }
import time
import ./drawn { Network, Spell }
import ./helpers { address_of, scripted }

// The paths of two targets, as `scripted` takes them. A spell goes back and forth between two.
const sweeps = [
  "abcxy abcz", "abcxy abcz", "ab*xy ab*z", "a**** a***", "ab*** ab**", "abc** abcz", "a**** abcz",
  "aBCXY aBCZ", "abCxy abCz", "abdxy abcz", "abd** abcz", "abcbc abcb", "ab** ab*", "abcx*y abcz",
  "abcxy", "",
]

// Besides trouble, this has all that changes the past: new best times and habits, late replies, a
// late `network` line, and lines that are stamped ahead.
fn drawn_log(edit rng: Rng) -> List<Text> {
  var lines = List<(Int, Text)>(), second = 0, id = 0, best = 200
  for _ in 0..12 {
    pair = [sweeps[rng.below(sweeps.size)], sweeps[rng.below(sweeps.size)]]
    share = [0.0, 0.1, 0.5][rng.below(3)]
    if rng.chance(0.15) { best = best * 2 / 3 }
    if rng.chance(0.1) { lines.push((second, "network provider 100.64.0.1/32")) }
    lines.push((second, if rng.chance(0.3) { "load busy" } else { "load idle" }))
    for _ in 0..[4, 30, 120][rng.below(3)] {
      for target, path in pair[if rng.chance(share) { 1 } else { 0 }].words().list() {
        for at, letter in path.bytes {
          id += 1
          lines.push((second, "sent {id} target{target} {at + 1}"))
          if letter == '*' { continue }
          (wait, ms) = if letter is 'A'..='Z' { (rng.below(4), best + 100) } else { (0, best) }
          lines.push((second + wait, "reply {id} {address_of(letter.lower_ascii())} {ms}"))
        }
      }

      second += 1
    }
  }

  lines.sorted_by(line => line.0).map(((at, event)) => {
    lead = if rng.chance(0.002) { 200 } else { 0 }
    "{time.format(Moment.from_seconds(at + lead))} {event}"
  })
}

test "the list is the same at every point, whether the log was followed or read at once" {
  set_time_limit(120s)

  // With 222, an outage's place changes minutes after it began.
  seed = each(List.filled_by(60, at => at) + [222])
  var rng = random.new(seed), history = History.new(), followed = Survey.new()
  for line in drawn_log(edit rng) {
    before = history.timeline.now
    history.add_line(line)
    if not rng.chance(0.01) and history.timeline.now - before <= 5s { continue }
    followed.catch_up(history)
    fresh = Survey.of(history)
    expect followed.incidents == fresh.incidents and followed.totals == fresh.totals
    expect followed.sightings == fresh.sightings
  }
}

test "that holds too when steady loss comes to light long after a row has ended" {
  set_time_limit(120s)
  seed = each(0..12)
  var rng = random.new(seed), history = History.new(), followed = Survey.new()
  var spells: List<Spell> = [Spell { at: rng.below(2), loss: 0.04, from: rng.below(600) }]
  for loss in [0.12, 0.12, 0.12, 0.3, 1.0] {
    from = rng.below(900)
    spells.push(Spell { at: rng.below(9), loss, from, to: from + 60 + rng.below(120) })
  }

  log = Network.with_three_targets().log_with_loss(35m, spells, seed)
  for line in log.lines() {
    history.add_line(line)
    if not rng.chance(0.0005) { continue }
    followed.catch_up(history)
    fresh = Survey.of(history)
    expect followed.incidents == fresh.incidents and followed.rulings == fresh.rulings
    expect followed.sightings == fresh.sightings and followed.blocks == fresh.blocks
  }
}

test "a steady log is only looked at again from its last few seconds" {
  var history = scripted(600, second => if second < 10 { "abx aby" } else { "abx" })
  bookmark = Bookmark.of(history)
  expect bookmark.first_change(history) is none
  history.add_line("1970-01-01T00:10:00Z sent 0 target0 1")
  expect bookmark.first_change(history) is some(changed) and changed > 580s
  history.add_line("1970-01-01T00:10:00Z reply 0 192.168.1.1 9")
  expect bookmark.first_change(history) == 0s
}
