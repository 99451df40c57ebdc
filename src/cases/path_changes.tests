// Cases about what is a new path: a target that moves, and a brief loop.
import system { FakeDisk }
import ../screens { words_after }
import ./common { not_all_judged, watching }

with Fs, Disk, FileInfo, FileControl = FakeDisk.new()

test "a lossy target is judged, though the prober goes a hop farther after each lost reply" {
  var app = watching(10m, second => {
    if second >= 300 and second % 5 == 0 { "abc**v" } else { "abcxv" }
  })

  screen = words_after(edit app)
  expect screen.contains("UTC Trouble begins farther away than the provider.")
  expect screen.contains("shows at 203.0.113.1 (hop 4)") and not screen.contains("changed")
  expect screen.contains("3,060 sent = 2,940 answered + 118 lost + 2 waiting")
  expect app.shown.snapshot().stops.map(stop => stop.total.counts.sent())
    == [120, 120, 120, 120, 144]
}

test "a target that stays a hop farther has moved, as of the first sweep that showed it" {
  var app = watching(10m, second => if second >= 300 { "abcx*v" } else { "abcxv" })
  expect words_after(edit app).contains("UTC No trouble found.")
  expect words_after(edit app, "[").contains("There's no earlier incident.")
  expect words_after(edit app, "++").contains("The path to video changed at 20:05:00")
}

test "a target that answers probes aimed past it is no loop" {
  var app = watching(10m, _ => "abcxvvvv")
  expect words_after(edit app).contains("UTC No trouble found.")
}

test "a loop of one sweep makes no loss before or after it" {
  var app = watching(10m, second => if second == 300 { "abcxv abcpcpcp" } else { "abcxv abcp****" })
  for keys in ["", "g"] {
    expect words_after(edit app, keys)
      .contains("UTC No trouble found, but not every target answers.")
  }

  expect words_after(edit app, "i").contains(not_all_judged)
}

test "a loop of one sweep doesn't hide a later outage" {
  var app = watching(10m, second => match second {
    300 => "abcxv abcp*pcp"
    540..=543 => "abcxv abc**"
    else => "abcxv abcpt"
  })

  expect words_after(edit app).contains("UTC There was an outage farther away than the provider.")
  list = words_after(edit app, "i")
  expect list.contains("4 s, in 1 incident.")
    and list.contains("At 192.0.2.1 (hop 4), toward game.")
}
