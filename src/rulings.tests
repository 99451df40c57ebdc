import ./helpers { scripted, simulated }
import ./judging
import ./sample { Conditions, Fault }

// Judges the seconds `start..end`, for the last thing that the period up to `worst` shows.
fn ruling_on(history: History, start: Int, end: Int, worst: Int) -> Ruling {
  seen = sightings.of(judging.for_scanning(history, Period { end: 1s * worst, length: 2m })).last()
    else panic("the period shows something")
  span = Period { end: 1s * end, length: 1s * (end - start) }
  around = Period { end: span.end + 1m, length: span.length + 2m }
  decide(history, [], Question {
    kind: seen.kind,
    site: seen.site,
    span,
    around,
    worst: seen.period,
    worst_site: seen.site,
  })
}

test "delay that fills a busy spell is compared with the idle time around it" {
  full = Conditions { is_busy: true, faults: [Fault { at: :access, ms: 150.0 }] }
  history = simulated([(2m, Conditions {}), (3m, full), (2m, Conditions {})])
  expect ruling_on(history, 120, 300, 270).headline == "Trouble begins in the home."
}

test "a span that's too short or slight gets its worst period's verdict" {
  history =
    scripted(600, second => if 100 <= second < 116 and second % 2 == 0 { "***" } else { "abx" })
  ruling = ruling_on(history, 100, each(115, 500), 120)
  expect ruling.headline == "Trouble begins in the home."
  expect ruling.reasons[0].starts_with("Loss of 7%") and ruling.reasons[1].contains("worst period")
}

test "a ruling leaves out the span's other trouble" {
  history = scripted(200, second => {
    if second % 10 == 1 { "****" } else if second % 2 == 1 { "ab**" } else { "abxy" }
  })

  ruling = ruling_on(history, 0, 180, 120)
  expect ruling.headline == "Trouble begins farther away than the provider."
  expect ruling.sites.map(site => site.path.size) == [3]
}

test "loss over 2% counts just in a span of 10 minutes or more that's under 5% as a whole" {
  // The home loses one sweep in `near`, and the far stops another one in `far`.
  (seconds, near, far, is_placed) = each(
    (600, 30, 120, true),
    (599, 30, 120, false),
    (600, 30, 60, false),
    (600, 49, 120, true),
    (600, 50, 120, false),
  )
  history = scripted(700, second => {
    is_far = second % far == 1 or (far == 120 and second is 11 | 21)
    if second % near == 0 { "****" } else if is_far { "ab**" } else { "abxy" }
  })

  place = if is_placed { "in the home" } else { "somewhere that these probes can't narrow down" }
  expect ruling_on(history, 0, seconds, 120).headline == "Trouble begins {place}."
}
