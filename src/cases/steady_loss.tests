// Cases about slight loss that goes on all the time, and what it would explain.
import system { FakeDisk }
import ../helpers { Second }
import ../screens { down, words_after }
import ./common { busy_if, is_steady, watching, watching_seconds, with_burst }

with Fs, Disk, FileInfo, FileControl = FakeDisk.new()

test "loss that the home's steady loss could have given isn't placed farther away" {
  var app = watching(30m, second => {
    if is_steady(second) and second is not 780..=1019 { "*****" } else { with_burst(second) }
  })

  screen = words_after(edit app, "i")
  expect screen.contains("in 1 incident.")
  expect screen.contains("Loss somewhere that these probes can't narrow down")
  expect words_after(edit app, "\r").contains("Trouble begins somewhere that these probes can't")
}

const far_burst =
  "20:14:00 to 20:15:48 1 min 49 s Loss farther away than the provider At 203.0.113.1"

test "ignored probes aren't steady loss" {
  ignoring = each("", "*", "**")
  var app = watching(30m, second => {
    path = with_burst(second)
    if is_steady(second) { ignoring + path[ignoring.size..] } else { path }
  })

  screen = words_after(edit app, "i")
  expect screen.contains("in 1 incident.") and screen.contains(far_burst)
}

test "an outage nearby isn't steady loss" {
  var app = watching(30m, second => if second is 240..=419 { "a****" } else { with_burst(second) })
  screen = words_after(edit app, "i")
  expect screen.contains("in 2 incidents.") and screen.contains(far_burst)
  expect screen.contains("20:04:00 to 20:06:59 3 min Outage at the provider")
}

test "a short, heavy fault nearby isn't steady loss" {
  (path, start) = (each("*****", "a****"), each(30, 330, 510))
  var app = watching(30m, second => {
    if start <= second < 630 and second % 3 == 0 { path } else { with_burst(second) }
  })

  screen = words_after(edit app, "i")
  expect screen.contains("in 2 incidents.") and screen.contains(far_burst)
}

// The steady loss is `lost`. Hops 4 and 5 lose two more sweeps in every fourth minute.
fn with_slight_loss(second: Int, lost: Str = "*****") -> Text {
  if is_steady(second) { lost } else if second % 240 is 10 | 20 { "abc**" } else { "abcxv" }
}

test "half an hour of slight loss is placed where it begins" {
  (lost, place, stop) = each(
    ("*****", "in the home", "192.168.1.1 (hop 1)"),
    ("a****", "at the provider", "100.64.0.1 (hop 2)"),
  )
  var app = watching(30m, second => with_slight_loss(second, lost))
  list = words_after(edit app, "i")
  expect list.contains("in 1 incident.")
  expect list.contains("20:00:00 to 20:29:30 29 min 31 s Loss {place}")
    and list.contains("At {stop}")

  tree = words_after(edit app, "\r")
  expect tree.contains("UTC Trouble begins {place}.")
  expect tree.contains("{stop}: 1,771 sent = 1,711 answered + 60 lost")
  expect words_after(edit app, "l+++").contains("UTC There's slight loss or delay")
}

test "loss that's trouble in no period isn't listed, however long it lasts" {
  var app = watching(30m, second => if is_steady(second) { "*****" } else { "abcxv" })
  expect words_after(edit app, "i").contains("There are no incidents")
}

test "a router that ignores a few probes isn't blamed for slight loss past it" {
  var app = watching(30m, second => {
    path = if 600 <= second < 1320 { with_slight_loss(second, "a****") } else { "abcxv" }
    if is_steady(second) { "*" + path[1..] } else { path }
  })

  screen = words_after(edit app, "i")
  expect screen.contains("in 1 incident.")
  expect screen.contains("Loss in the home or at the provider At or before 100.64.0.1")
}

test "a busy home is ruled out for slight loss on its line only if that's there when it's idle too" {
  (busy_from, place) = each((900, "at the provider"), (0, "in the home or at the provider"))
  var app = watching_seconds(30m, second => {
    Second { paths: with_slight_loss(second, "a****"), load: busy_if(second >= busy_from) }
  })

  expect words_after(edit app, "i").contains("29 min 31 s Loss {place}")
}

test "a real fault doesn't take on the time of the slight loss around it" {
  var app = watching(30m, second => {
    is_lost = second is 840..=1080 and second % 3 == 0 and not is_steady(second)
    if is_lost { "abc**" } else { with_slight_loss(second) }
  })

  expect words_after(edit app, "i").contains("Loss farther away than the provider")
  rows = app.survey.incidents
  far = rows.filter(row => row.ruling.zones?.nearest != :home)
  expect far.size == 1 and 720 <= far[0].span.first <= 840 and 1080 <= far[0].span.last <= 1200
  expect rows.size > 1
}

test "an outage farther on keeps its own row amid slight loss, and doesn't lengthen that" {
  (start, length) = each((725, 8), (725, 60), (1780, 8))
  var app = watching(30m, second => {
    is_cut = start <= second < start + length and not is_steady(second)
    if is_cut { "abc**" } else { with_slight_loss(second) }
  })

  screen = words_after(edit app, "i")
  expect screen.contains("in 2 incidents.") and screen.contains("Outage farther away")
  expect screen.contains("20:00:00 to 20:29:30 29 min 31 s Loss in the home")
}

test "a trace of loss in the home doesn't leave the provider's slight loss unplaced" {
  var app = watching(
    30m,
    second => with_slight_loss(second, if second % 120 == 0 { "*****" } else { "a****" }),
  )
  screen = words_after(edit app, "i")
  expect screen.contains("in 1 incident.")
    and screen.contains("29 min 31 s Loss at the provider perhaps")
}
