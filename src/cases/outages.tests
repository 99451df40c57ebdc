// Cases about finding an outage, and placing it.
import system { FakeDisk }
import ../screens { words_after }
import ./common { watching, with_short_outages }

with Fs, Disk, FileInfo, FileControl = FakeDisk.new()

test "each outage of three sweeps or more has one row, which names all its targets" {
  (has_game, targets) = each((false, "video"), (true, "video and game"))
  var app = with_short_outages(has_game)
  whose = "Outage at the provider At 100.64.0.1 (hop 2), toward {targets}."
  screen = words_after(edit app, "i")
  expect screen.contains(
    "Total time in trouble: 49 s, in 2 incidents. At the provider 2 incidents 49 s"
  )
  expect screen.contains("20:05:00 to 20:05:03 4 s {whose} 20:06:00 to 20:06:44 45 s {whose}")
}

test "an hour with a four-second outage gets no all-clear" {
  var app = watching(30m, second => if second is 300..=303 { "a****" } else { "abcxv" })
  expect words_after(edit app, "+++")
    .contains("60 min up to 2027-01-07 20:29:59 UTC There was an outage at the provider.")
}

test "an outage behind a silent stop may be in either zone" {
  var app = watching(30m, second => if second is 300..=303 { "ab***" } else { "ab*xv" })
  screen = words_after(edit app, "i")
  expect screen.contains("4 s, in 1 incident.")
  expect screen.contains("20:05:00 to 20:05:03 4 s Outage at the provider or farther away")
}
