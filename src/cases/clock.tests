// Cases about the times on the log's lines.
import system { FakeDisk }
import ../app { App }
import ../helpers { Second, scripted_log }
import ../history { History }
import ../screens { words_after }
import ./common { list_and_summary, watching_seconds }

with Fs, Disk, FileInfo, FileControl = FakeDisk.new()

test "a line that's stamped ahead doesn't make a perfect connection lossy" {
  (interval, ahead) = each((10, 8s), (600, 1h))
  var app = watching_seconds(10m, second => {
    Second { paths: "abcxv", ahead: if second % interval == 5 { ahead } else { none } }
  })

  screen = words_after(edit app)
  expect screen.contains("2 min up to 2027-01-07 20:09:59 UTC No trouble found.")
  expect screen.contains("3,000 sent = 3,000 answered") and not screen.contains("stray")
  expect app.history.timeline.now.seconds() == 599
}

test "a log that crosses midnight gives its dates" {
  from = (3h + 55m).seconds()
  var app = App.new(History.of(scripted_log(:lifelike, from, from + 600, second => {
    Second { paths: if second - from is 298..=301 { "a**** a****" } else { "abcxv abcpt" } }
  })))

  [list, saved] = list_and_summary(edit app) else panic("there are two")
  expect list.contains(
    "The log covers 10 min, from 2027-01-07 23:55:00 to 2027-01-08 00:04:59 UTC."
  )
  expect list.contains("in 1 incident.")
  expect list.contains("23:59:58 to 00:00:01 4 s Outage at the provider 2027-01-07 At")
  expect saved.contains("1. 2027-01-07 23:59:58 to 2027-01-08 00:00:01 (4 s)")
}
