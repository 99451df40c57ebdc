// Cases about the times on the log's lines.
import system { FakeDisk }
import ../helpers { Second }
import ../screens { words_after }
import ./common { watching_seconds }

with Fs, Disk, FileInfo, FileControl = FakeDisk.new()

test "a line that's stamped ahead doesn't make a perfect connection lossy" {
  (interval, ahead) = each((10, 8s), (600, 1h))
  var app = watching_seconds(10m, second => {
    Second { paths: "abcxv", ahead: if second % interval == 5 { ahead } else { none } }
  })

  screen = words_after(edit app)
  expect screen.contains("2 min up to 2027-01-07 20:09:59 UTC No trouble found.")
  expect screen.contains("3,000 sent = 3,000 answered") and not screen.contains("stray")
  expect app.history.timeline.now.seconds() == 599
}
