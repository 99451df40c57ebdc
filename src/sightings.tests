import ./helpers { scripted }
import ./judging

// Takes two minutes in which the path is `then` in these seconds.
fn seen_when(then: Str, seconds: [Int]) -> List<(Kind, Int, Int, Bool)> {
  history = scripted(130, second => if seconds.has(second) { then } else { "abxy" })
  of(judging.for_scanning(history, Period { end: 2m, length: 2m }))
    .map(seen => (seen.kind, seen.first.seconds(), seen.last.seconds(), seen.is_just_outages))
}

test "a sighting runs from the first sweep that shows it to the last" {
  (path, kind) = each(("a***", Kind.loss), ("aBXY", Kind.delay), ("ab*", Kind.lapse(:unprobed)))
  expect seen_when(path, List.filled_by(40, at => 11 + 2 * at)) == [(kind, 11, 89, false)]
}

test "a loop or a dead end is seen for as long as its path lasted" {
  (path, kind) = each(("abcbc", Kind.lapse(:looped)), ("ad**", Kind.lapse(:dead_end)))
  expect seen_when(path, List.filled_by(40, at => 11 + at)) == [(kind, 11, 50, false)]
}

test "loss is just its outages unless the other lost probes are trouble too" {
  expect seen_when("a***", [10, 11, 12, 20, 30, 40, 50, 60]) == [(:loss, 10, 60, true)]
  expect seen_when("a***", [10, 11, 12, 20, 30, 40, 50, 60, 70])
    == [(:loss, 20, 70, false), (:loss, 10, 70, true)]
}
