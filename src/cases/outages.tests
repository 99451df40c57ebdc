// Cases about finding an outage, and placing it.
import system { FakeDisk }
import ../app { App }
import ../helpers { Second, address_of, scripted_log }
import ../history { History }
import ../screens { words_after }
import ./common { watching, with_short_outages }

with Fs, Disk, FileInfo, FileControl = FakeDisk.new()

test "each outage of three sweeps or more has one row, which names all its targets" {
  (has_game, targets) = each((false, "video"), (true, "video and game"))
  var app = with_short_outages(has_game)
  whose = "Outage at the provider At 100.64.0.1 (hop 2), toward {targets}."
  screen = words_after(edit app, "i")
  expect screen.contains(
    "Total time in trouble: 49 s, in 2 incidents. At the provider 2 incidents 49 s"
  )
  expect screen.contains("20:05:00 to 20:05:03 4 s {whose} 20:06:00 to 20:06:44 45 s {whose}")
}

test "an hour with a four-second outage gets no all-clear" {
  var app = watching(30m, second => if second is 300..=303 { "a****" } else { "abcxv" })
  expect words_after(edit app, "+++")
    .contains("60 min up to 2027-01-07 20:29:59 UTC There was an outage at the provider.")
}

test "an outage behind a silent stop may be in either zone" {
  var app = watching(30m, second => if second is 300..=303 { "ab***" } else { "ab*xv" })
  screen = words_after(edit app, "i")
  expect screen.contains("4 s, in 1 incident.")
  expect screen.contains("20:05:00 to 20:05:03 4 s Outage at the provider or farther away")
}

test "an outage on an IPv6 path is placed by the provider's network" {
  (dark, place, stop) = each(
    ("ab***", "at the provider", "2001:db8:2::2 (hop 3)"),
    ("abc**", "farther away than the provider", "2001:db8:3::1 (hop 4)"),
  )
  var log = scripted_log(:lifelike, 0, 600, second => {
    Second { paths: if second is 540..=543 { dark } else { "abcxv" } }
  })

  log = log.replace("198.51.100.0/24", "2001:db8:2::/48")
  for at, ending in ["1::1", "2::1", "2::2", "3::1", "3::50"] {
    log = log.replace(address_of("abcxv"[at]), "2001:db8:{ending}")
  }

  var app = App.new(History.of(log))
  expect words_after(edit app).contains("UTC There was an outage {place}.")
  list = words_after(edit app, "i")
  expect list.contains("in 1 incident.") and list.contains("4 s Outage {place} At {stop}")
}
