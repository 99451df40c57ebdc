// Cases about the time in which a target couldn't be judged.
import system { FakeDisk }
import ../app { App }
import ../helpers { scripted }
import ../history { History }
import ../screens { screen_after, words_after }
import ./common { list_and_summary, not_all_judged, watching }

with Fs, Disk, FileInfo, FileControl = FakeDisk.new()

test "a healthy log that's judged throughout has no incidents" {
  var app = watching(10m, _ => "abcxv abcpt")
  for text in list_and_summary(edit app) {
    expect text.contains("UTC. There are no incidents in the 10 min.")
    expect not text.contains("judged")
  }
}

test "a prober that's too slow to show heavy loss gets no all-clear" {
  var app = watching(1h, second => match second {
    _ if second % 10 != 0 => ""
    1200..=2390 => if second % 30 == 0 { "a****" } else { "aBCXV" }
    else => "abcxv"
  })

  for text in list_and_summary(edit app) {
    expect text.contains("UTC. {not_all_judged} video couldn't be judged for 59 min 51 s.")
  }
}

test "a target that never answers, or is no longer probed, couldn't be judged" {
  (video, game, told) = each(
    ("a****", "", "video couldn't be judged for 10 min."),
    ("abcxv", "abcpt", "game couldn't be judged for 7 min 30 s."),
  )
  var app = watching(10m, second => if second < 60 { "{video} {game}" } else { video })
  for text in list_and_summary(edit app) {
    expect text.contains("UTC. {not_all_judged} {told}") and text.count("couldn't") == 1
  }
}

test "the list has one line for many unjudged targets, and the summary has one for each" {
  var app =
    App.new(scripted(60, second => "{if second is 9..=12 { "a**" } else { "abx" }} a* a* a* a*"))
  [list, saved] = list_and_summary(edit app) else panic("there are two")
  expect list.contains("Total time in trouble: 4 s, in 1 incident.")
  expect list.contains("4 s target1, target2 and 2 more couldn't be judged for up to 1 min. ─")
  expect saved.count("couldn't be judged for 1 min.") == 4
}

test "a target is judged if it's swept every 6 seconds, but not every 7" {
  (interval, headline, told) = each(
    (6, "No trouble found.", "There are no incidents in the 9 min 55 s."),
    (
      7,
      "There are too few probes in this period to judge.",
      "{not_all_judged} video couldn't be judged for 9 min 56 s.",
    ),
  )
  var app = watching(10m, second => if second % interval == 0 { "abcxv" } else { "" })
  expect words_after(edit app).contains("UTC {headline}")
  for text in list_and_summary(edit app) { expect text.contains("UTC. {told}") }
}

test "the list has a line for each of three unjudged targets, in the log's order" {
  var app = watching(10m, _ => "abcxv abcp* abcq* abcr*")
  lines = screen_after(edit app, "i").lines().filter_map(line => {
    if line.contains("couldn't") { "{line}" } else { none }
  })

  expect lines == ["game", "chat", "mail"].map(name => "{name} couldn't be judged for 10 min.")
}

test "a log with no probes isn't judged, and names no target" {
  var app = App.new(History.of("""
    2027-01-07T20:00:00Z network provider 198.51.100.0/24
    2027-01-07T20:00:00Z load idle
    2027-01-07T20:09:59Z load idle
    """))
  expect words_after(edit app).contains("UTC No probes were sent in this period.")
  for text in list_and_summary(edit app) {
    expect text.contains("The log covers 10 min,") and text.contains(not_all_judged)
    expect not text.contains("couldn't be judged")
  }
}
