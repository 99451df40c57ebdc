// Cases about rows of loss, and the outages in or near them.
import system { FakeDisk }
import ../app { App }
import ../screens { words_after }
import ./common { watching, with_returning_loss }

with Fs, Disk, FileInfo, FileControl = FakeDisk.new()

test "a stop that ignores probes is no incident" {
  var app = watching(30m, second => if second % 3 == 0 and not (600 <= second < 630) {
    "abcxv"
  } else {
    "ab*xv"
  })

  expect words_after(edit app, "i").contains(
    "The log covers 30 min, from 2027-01-07 20:00:00 to 20:29:59 UTC. There are no incidents in the 30 min."
  )
  expect words_after(edit app, "i").contains("UTC No trouble found.")
}

test "loss that returns within five minutes is one row, and so are the outages in it" {
  var app = with_returning_loss(each(false, true))
  whose = "Loss farther away than the provider At 203.0.113.1 (hop 4), toward video."
  screen = words_after(edit app, "i")
  expect screen.contains("11 min 2 s, in 2 incidents.")
  expect screen.contains(
    "20:05:00 to 20:14:00 9 min 1 s {whose} 20:20:00 to 20:22:00 2 min 1 s {whose}"
  )
}

test "an outage farther on doesn't lengthen the loss before it" {
  var app = watching(30m, second => match second {
    300..=600 if second % 5 == 0 => "*****"
    870..=877 => "abc**"
    else => "abcxv"
  })

  screen = words_after(edit app, "i")
  expect screen.contains("Total time in trouble: 5 min 9 s, in 2 incidents.")
  expect screen.contains("20:05:00 to 20:10:00 5 min 1 s Loss in the home At")
  expect screen.contains("20:14:30 to 20:14:37 8 s Outage farther away")
}

test "an outage farther on doesn't lengthen the loss after it" {
  var app = watching(30m, second => match second {
    330..=337 => "abc**"
    600..=900 if second % 5 == 0 => "a****"
    else => "abcxv"
  })

  screen = words_after(edit app, "i")
  expect screen.contains("Total time in trouble: 5 min 9 s, in 2 incidents.")
  expect screen.contains("20:05:30 to 20:05:37 8 s Outage farther away")
  expect screen.contains("20:10:00 to 20:15:00 5 min 1 s Loss at the provider At")
}

// An hour with four minutes of 40% loss in the home, in which game's far stops lose 3 sweeps
// running.
fn with_home_burst(has_outage: Bool) -> App {
  watching(1h, second => match second {
    600..=839 if second % 5 is 0 | 2 => "***** *****"
    721 => "abcxv abc**"
    2400..=2403 if has_outage => "abcxv abc**"
    else => "abcxv abcpt"
  })
}

test "over an hour, an outage that a burst of loss would explain is part of that loss" {
  var app = with_home_burst(false)
  for keys in ["+++", "tt"] {
    screen = words_after(edit app, keys)
    expect screen.contains("UTC There's slight loss or delay") and not screen.contains("outage")
  }

  list = words_after(edit app, "i")
  expect list.contains("in 1 incident.") and list.contains("Loss in the home At")
}

test "an outage at another time in that hour is still told" {
  var app = with_home_burst(true)
  expect words_after(edit app, "+++")
    .contains("UTC There was an outage farther away than the provider.")
  list = words_after(edit app, "i")
  expect list.contains("in 2 incidents.") and list.contains("20:40:03 4 s Outage farther away")
}
