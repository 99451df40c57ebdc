// Cases about when trouble is put down to the home's own traffic.
import system { FakeDisk }
import ../helpers { Second }
import ../screens { words_after }
import ./common { busy_if, watching_seconds, with_full_line }

with Fs, Disk, FileInfo, FileControl = FakeDisk.new()

test "delay that begins partway through a busy spell isn't put down to the home alone" {
  (start, place) = each((560, "in the home or at the provider"), (540, "in the home"))
  var app = watching_seconds(10m, second => {
    Second { paths: if second >= start { "aBCXV" } else { "abcxv" }, load: busy_if(second >= 540) }
  })

  expect words_after(edit app).contains("UTC Trouble begins {place}.")
}

type Offset = Int where -10 <= it <= 10

// The home is busy from 20:08:30. The offsets are how many sweeps later the delay begins and ends.
test "a busy home is blamed alone just if the delay began or ended with its load" (
  start: Offset,
  end: Offset?,
  has_spike: Bool,
) {
  (load_end, delay_end) = if end is some(offset) { (570, 570 + offset) } else { (600, 600) }
  var app = watching_seconds(10m, second => {
    is_slow = 510 + start <= second < delay_end or (has_spike and start > 6 and second == 510)
    Second {
      paths: if is_slow { "aBCXV" } else { "abcxv" },
      load: busy_if(510 <= second < load_end),
    }
  })

  // If the idle probes average 30 ms late too, the home is cleared.
  idle_slow = max(-start, 0) + max(end else 0, 0)
  is_in_step = start.abs() <= 3 or (end is some(offset) and offset.abs() <= 3)
  place = if 100 * idle_slow >= 30 * (120 - (load_end - 510)) {
    "at the provider"
  } else if is_in_step {
    "in the home"
  } else {
    "in the home or at the provider"
  }

  expect words_after(edit app).contains("UTC Trouble begins {place}.")
}

test "delay that comes and goes with the load is the home's, however long it lasts" {
  (is_always_busy, place) = each((false, "in the home"), (true, "in the home or at the provider"))
  var app = with_full_line(is_always_busy)
  screen = words_after(edit app, "i")
  expect screen.contains("10 min, in 1 incident.")
  expect screen.contains("20:10:00 to 20:19:59 10 min Delay {place} At")
}

test "a busy home isn't ruled out for an outage on its own line" {
  (path, place) = each(("a****", "in the home or at the provider"), ("ab***", "at the provider"))
  var app = watching_seconds(10m, second => Second {
    paths: if second is 300..=303 { path } else { "abcxv" },
    load: :busy,
  })

  expect words_after(edit app, "i").contains("4 s Outage {place} At")
}
