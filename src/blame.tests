import ./helpers { address_of, latest, scripted }

// Each origin's suspects, as the letters that `scripted` uses.
fn blamed(symptom: Symptom, seconds: Int = 120, paths: fn(Int) -> Text) -> List<Text> {
  snapshot = latest(scripted(seconds, paths), 1s * seconds)
  stops = snapshot.stops
  origins(snapshot, symptom).map(origin => {
    earliest = earliest_start(stops, origin, symptom)
    suspects(stops, earliest, origin, symptom).map(at => letter_of(stops[at])).join("")
  })
}

fn letter_of(stop: Stop) -> Text {
  address = stop.address() else return "*"
  found = "abcdxyz".bytes.first_where(letter => address_of(letter) == "{address}")
  "{Char(found else panic("the tests use no other letters"))}"
}

// The paths are `troubled` in every fifth second.
fn blamed_when(symptom: Symptom, usual: Str, troubled: Str) -> List<Text> {
  blamed(symptom, second => if second % 5 == 1 { troubled } else { usual })
}

test "loss that continues is blamed on the first stop that has it" {
  expect blamed_when(:loss, "abcx", "****") == ["a"]
  expect blamed_when(:loss, "abcx abcy", "a*** a***") == ["b"]
  expect blamed_when(:loss, "abcx abdy", "ab** ab**") == ["c", "d"]
}

test "a stop that ignores probes isn't blamed" {
  expect blamed_when(:loss, "abcx", "a**x").is_empty()
  expect blamed_when(:loss, "a*cx", "a*cx").is_empty()
}

test "one normal path through a stop is enough to clear it" {
  expect blamed_when(:loss, "abx aby", "a** a*y") == ["x"]
}

test "a stop isn't blamed while the later ones have had only a few probes" {
  expect blamed(:loss, second => if second == 0 { "abx" } else { "a*" }).is_empty()
}

test "a stop that ignores probes doesn't take the blame for less loss after it" {
  expect blamed(:loss, second => match second % 5 {
    0 => "abcx"
    1 => "a***"
    else => "a*cx"
  }) == ["bc"]
}

test "another path can rule out a stop that ignores probes" {
  expect blamed(:loss, second => match second % 5 {
    0 => "abx aby"
    1 => "a** a*y"
    else => "a*x a*y"
  }) == ["x"]
}

test "a silent stop is a suspect, but never the one that's blamed" {
  expect blamed_when(:loss, "ab*x", "ab**") == ["*x"]
  expect blamed_when(:loss, "ab**", "ab**").is_empty()
}

test "delay is treated like loss" {
  expect blamed(:delay, second => if second < 60 { "abcx" } else { "abCX" }) == ["c"]
  expect blamed(:delay, second => if second < 60 { "abcx" } else { "aBCx" }).is_empty()
}

test "a new path isn't singled out for trouble that the older ones' averages hide" {
  // The break is a third of the new path's time, but under 2% of the others'.
  found = blamed(:loss, seconds: 600, second => match second {
    0..=569 => "abx aby abd"
    580..=589 => "a** a** a**"
    else => "abz aby abd"
  })

  expect found == ["bz"]
}

test "a stop that's known to ignore probes doesn't take the blame for a break right after it" {
  found = blamed(:loss, second => {
    second_hop = if second % 2 == 0 { "b" } else { "*" }
    if second < 40 { "a{second_hop}xy" } else { "a{second_hop}**" }
  })

  expect found == ["bx"]
}

test "a stop that ignores probes isn't a suspect when another path through it is normal" {
  // 5% loss is too little to rule out the stops before it.
  found = blamed(:loss, second => {
    second_hop = if second % 3 == 0 { "b" } else { "*" }
    if second % 20 == 1 {
      "a{second_hop}** a{second_hop}z"
    } else {
      "a{second_hop}xy a{second_hop}z"
    }
  })

  expect found == ["ax"]
  expect blamed_when(:loss, "a*xy a*z", "a*** a*z") == ["x"]
}

test "a stop that ignores probes isn't a suspect when a later one has answered its only probe" {
  found = blamed(:loss, second => match second {
    119 => "abxy abz"
    else => if second % 2 == 0 { "abxy" } else { "a***" }
  })

  expect found == ["x"]
}
