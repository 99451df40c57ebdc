import ./explain
import ./helpers { scripted }

// Says which calm period is chosen for the two minutes up to the second `end`.
fn calm_for(history: History, end: Int) -> Text? {
  incident = Snapshot.of(history, Period { end: 1s * end, length: 2m })
  calm_period(history, incident, 2m).map(calm => explain.period(calm.snapshot))
}

// Ten minutes, with the provider's line down in the seconds that aren't clean.
fn clean_while(is_clean: fn(Int) -> Bool) -> History {
  scripted(600, second => if is_clean(second) { "abx" } else { "a**" })
}

test "the calm period is the nearest, even if it isn't a whole number of periods back" {
  expect calm_for(clean_while(second => second < 150), 311) == "2 min up to 1970-01-01 00:02:11 UTC"
}

test "a short calm between two incidents is found" {
  history = clean_while(second => 150 <= second < 300)
  expect calm_for(history, 480) == "2 min up to 1970-01-01 00:05:00 UTC"
}

test "a calm period at an end of the log says how much of it there is" {
  expect calm_for(clean_while(second => second < 90), 311)
    == "1 min 11 s up to 1970-01-01 00:01:11 UTC"
  expect calm_for(clean_while(second => second >= 550), 311) == "48 s up to 1970-01-01 00:09:59 UTC"
}

test "a clean period is better than a nearer one with slight trouble, which is better than none" {
  history = clean_while(second => second < 120 or (second < 360 and second % 30 != 1))
  expect calm_for(history, 480) == "2 min up to 1970-01-01 00:03:00 UTC"
  never_clean = clean_while(second => second < 360 and second % 30 != 1)
  expect calm_for(never_clean, 480) == "2 min up to 1970-01-01 00:06:00 UTC"
}

test "a target that never answers doesn't hide slight trouble from the search" {
  history = scripted(600, second => {
    if second < 120 or (second < 360 and second % 30 != 1) { "abx ab*" } else { "a** a**" }
  })

  expect calm_for(history, 480) == "2 min up to 1970-01-01 00:03:00 UTC"
}

type Quarters = List<Bool> where 4 <= it.size <= 24

test "the calm period is the nearest clean one before, or else after" (
  is_clean: Quarters,
  choice: u8,
) {
  // Each item is a quarter of a minute. The last line lets the last probes time out.
  var history = scripted(15 * is_clean.size, second => {
    if is_clean[second / 15] { "abx abx" } else { "a** a**" }
  })

  history.add_line("1970-01-01T00:30:00Z load idle")
  start = choice % (is_clean.size - 3)
  var starts = List<Int>()
  for other in reverse -3..start - 3 { starts.push(other) }
  for other in start + 4..is_clean.size { starts.push(other) }
  expected = starts.first_where(
    other => not is_clean[max(other, 0)..min(other + 4, is_clean.size)].has(false)
  )

  incident = Snapshot.of(history, Period { end: 15s * start + 1m, length: 1m })
  expect calm_period(history, incident, 1m)?.snapshot.period.end
    == expected.map(other => 15s * other + 1m)
}
