// The logs and steps that the cases share. A case takes a whole log to the screen, and each other
// file in this folder has the cases of one subject.
//
// When all is well, video's path is abcxv and game's is abcpt.
import system { FakeDisk }
import ../app { App }
import ../entries { Load }
import ../helpers { Second, scripted_log }
import ../history { History }
import ../screens { run_together, words_after }

with Fs, Disk, FileInfo, FileControl = FakeDisk.new()

// The program, at the live end of a lifelike log. `paths_at` gives the paths in each second.
pub fn watching(length: Duration, paths_at: fn(Int) -> Text) -> App {
  watching_seconds(length, second => Second { paths: paths_at(second) })
}

pub fn watching_seconds(length: Duration, second_at: fn(Int) -> Second) -> App {
  App.new(History.of(scripted_log(:lifelike, 0, length.seconds(), second_at)))
}

pub fn busy_if(is_busy: Bool) -> Load {
  if is_busy { :busy } else { :idle }
}

// The explanation that e shows and s saves, with its lines run together.
pub fn explanation(edit app: App) -> Text {
  _ = words_after(edit app, "es")
  run_together(app.page else panic("the page is open"))
}

// The list's screen, and the summary that's saved from it.
pub fn list_and_summary(edit app: App) -> List<Text> {
  list = words_after(edit app, "is")
  [list, run_together(Fs.files.values()[0].utf8_lossy())]
}

pub const not_all_judged = "No incidents were found, but not everything could be judged."

// Every fifth second from 20:05:00.
pub fn is_fifth(second: Int) -> Bool { second >= 300 and second % 5 == 0 }

// Losing these seconds is more than normal, but too little to be trouble.
pub fn is_steady(second: Int) -> Bool { second % 30 == 0 }

// Hops 4 and 5 lose ten sweeps, from 20:14:00 to 20:15:48.
pub fn with_burst(second: Int) -> Str {
  if second is 840..=948 and second % 12 == 0 { "abc**" } else { "abcxv" }
}

pub fn with_short_outages(has_game: Bool = false) -> App {
  watching(30m, second => {
    is_down = second is 300..=303 | 360..=404 | 1200..=1201
    (video, game) = if is_down { ("a****", "a****") } else { ("abcxv", "abcpt") }
    if has_game { "{video} {game}" } else { video }
  })
}

pub fn with_returning_loss(has_outage: Bool) -> App {
  watching(30m, second => {
    is_lost = second % 5 == 0 and second is 300..=480 | 720..=840 | 1200..=1320
    if is_lost or (has_outage and second is 361..=363) { "abc**" } else { "abcxv" }
  })
}

pub fn with_full_line(is_always_busy: Bool) -> App {
  watching_seconds(30m, second => {
    is_slow = 600 <= second < 1200
    Second {
      paths: if is_slow { "aBCXV" } else { "abcxv" },
      load: busy_if(is_slow or is_always_busy),
    }
  })
}
