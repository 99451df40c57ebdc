// Cases in which the log lacks part of a sweep.
import system { FakeDisk }
import ../screens { words_after }
import ./common { watching }

with Fs, Disk, FileInfo, FileControl = FakeDisk.new()

test "an outage is found and placed, though an earlier sweep isn't whole" {
  (at, partial, dark, seconds, place, stop) = each(
    (0, "----v", "a****", 4, "at the provider", "100.64.0.1"),
    (0, "---xv", "*****", 3, "in the home", "192.168.1.1"),
    (10, "-bcxv", "*****", 3, "in the home", "192.168.1.1"),
  )
  var app = watching(10m, second => {
    if second == at { partial } else if 540 <= second < 540 + seconds { dark } else { "abcxv" }
  })

  expect words_after(edit app).contains("UTC There was an outage {place}.")
  list = words_after(edit app, "i")
  expect list.contains("in 1 incident.") and list.contains("{seconds} s Outage {place} At {stop}")
}

test "a dead end blames no stop of the old path, though the log begins partway through a sweep" {
  var app = watching(10m, second => match second {
    0 => "--cxv"
    1..=299 => "abcxv"
    else => "an***"
  })

  screen = words_after(edit app)
  expect screen.contains("UTC video is no longer reached.")
  expect screen.contains("The last stop that answers is 100.64.0.2 (hop 2).")
  list = words_after(edit app, "i")
  expect list.contains("in 1 incident.") and list.contains("5 min video is no longer reached")
}
