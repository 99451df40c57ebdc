// Cases in which some probes were never sent, and so rule out nothing.
import system { FakeDisk }
import ../app { App }
import ../screens { down, words_after }
import ./common { is_fifth, is_steady, list_and_summary, watching, with_burst }

with Fs, Disk, FileInfo, FileControl = FakeDisk.new()

// Game has 8 hops, and the prober gives up on it after 5 lost probes.
fn with_long_game(is_down: fn(Int) -> Bool) -> App {
  watching(10m, second => if is_down(second) { "***** *****" } else { "abcxv abcpqrst" })
}

const unplaced = "somewhere that these probes can't narrow down"

test "stops that the prober gave up on don't rule out the home for loss on a shorter path" {
  var app = with_long_game(is_fifth)
  expect words_after(edit app).contains("UTC Trouble begins {unplaced}. game went unprobed. Loss")
  expect words_after(edit app, "t").contains("UTC Trouble begins {unplaced}. Loss")
  for text in list_and_summary(edit app) {
    expect text.lower_ascii().contains("in 2 incidents. {unplaced} 1 incident 4 min 51 s lapses")
    expect text.contains("game went unprobed")
  }
}

test "an outage in which the prober gave up on a longer path is told as the home's" {
  var app = with_long_game(second => second is 520..=549)
  screen = words_after(edit app)
  expect screen.contains("UTC game went unprobed. There was an outage in the home.")
  expect not screen.contains("farther away")
  list = words_after(edit app, "i")
  expect list.contains("30 s, in 2 incidents.") and list.contains("30 s game went unprobed")
  expect list.contains("30 s Outage in the home At 192.168.1.1 (hop 1), toward video.")
}

test "stops that the prober gave up on don't hide the home's steady loss" {
  var app = watching(30m, second => {
    is_down = is_steady(second) and second is not 780..=1019
    if is_down { "***** *****" } else { "{with_burst(second)} abcpqrst" }
  })

  list = words_after(edit app, "i")
  expect list.contains("in 1 incident.") and list.contains("Loss {unplaced}")
}

test "a path that's swept more often doesn't rule out the home, if the prober gave up on it" {
  var app = watching(10m, second => {
    (video, game) = if is_fifth(second) { ("*****", "*****") } else { ("abcxv", "abcpqrst") }
    if second % 2 == 0 { "{video} {game}" } else { "- {game}" }
  })

  expect words_after(edit app).contains("UTC Trouble begins {unplaced}.")
}

test "a path that's swept less often still rules out a stop that ignores probes" {
  var app = watching(10m, second => {
    near = if second % 7 < 3 { "abc" } else { "ab*" }
    is_lost = second >= 300 and second % 3 == 0
    video = near + if is_lost { "**" } else { "xv" }
    if second % 2 == 0 { "{video} {near}pt" } else { video }
  })

  expect words_after(edit app).contains("UTC Trouble begins farther away than the provider.")
}
