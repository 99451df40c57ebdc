// Cases about the time in which a target couldn't be judged.
import system { FakeDisk }
import ../app { App }
import ../helpers { scripted }
import ./common { list_and_summary, not_all_judged, watching }

with Fs, Disk, FileInfo, FileControl = FakeDisk.new()

test "a healthy log that's judged throughout has no incidents" {
  var app = watching(10m, _ => "abcxv abcpt")
  for text in list_and_summary(edit app) {
    expect text.contains("UTC. There are no incidents in the 10 min.")
    expect not text.contains("judged")
  }
}

test "a prober that's too slow to show heavy loss gets no all-clear" {
  var app = watching(1h, second => match second {
    _ if second % 10 != 0 => ""
    1200..=2390 => if second % 30 == 0 { "a****" } else { "aBCXV" }
    else => "abcxv"
  })

  for text in list_and_summary(edit app) {
    expect text.contains("UTC. {not_all_judged} video couldn't be judged for 59 min 51 s.")
  }
}

test "a target that never answers, or is no longer probed, couldn't be judged" {
  (video, game, told) = each(
    ("a****", "", "video couldn't be judged for 10 min."),
    ("abcxv", "abcpt", "game couldn't be judged for 7 min 30 s."),
  )
  var app = watching(10m, second => if second < 60 { "{video} {game}" } else { video })
  for text in list_and_summary(edit app) {
    expect text.contains("UTC. {not_all_judged} {told}") and text.count("couldn't") == 1
  }
}

test "the list has one line for many unjudged targets, and the summary has one for each" {
  var app =
    App.new(scripted(60, second => "{if second is 9..=12 { "a**" } else { "abx" }} a* a* a* a*"))
  [list, saved] = list_and_summary(edit app) else panic("there are two")
  expect list.contains("Total time in trouble: 4 s, in 1 incident.")
  expect list.contains("4 s target1, target2 and 2 more couldn't be judged for up to 1 min. ─")
  expect saved.count("couldn't be judged for 1 min.") == 4
}
