import ./helpers { latest, scripted }

// Takes how many of each block's 120 probes were lost. Returns how many lost ones and blocks count.
fn kept(lost: [Size]) -> (Int, Int) {
  counts = usual_loss(lost.map(count => Counts { answered: 120 - count, lost: count })).counts
  (counts.lost, counts.settled() / 120)
}

test "steady loss has the lucky and unlucky blocks, but not the heavy ones" {
  expect kept([4, 0, 7, 3, 2, 8]) == (24, 6)
  expect kept([4, 40, 36, 30, 20, 3]) == (7, 2)
  expect kept([0, 0, 24]) == (0, 2)
}

// Every twentieth sweep is `then`. Asks about the first target's losing `lost` of 120 probes.
fn source_when(then: Str, lost: Size) -> Size? {
  snapshot =
    latest(scripted(1200, second => if second % 20 == 0 { then } else { "abcx abcy" }), 20m)
  loss = Tally { counts: Counts { answered: 120 - lost, lost } }
  SteadyLoss.around([Block.of(snapshot)], snapshot.period).source_of(snapshot.stops[3].path, loss)
}

test "loss is put down to where the steady loss begins, if that carries on" {
  (then, hop): (Str, Size?) = each(
    ("**** ****", 1),
    ("a*** a***", 2),
    ("*b** *b**", 3),
    ("***x ***y", none),
    ("**** ***y", none),
    ("abc* abc*", none),
  )
  expect source_when(then, 10) == hop
}

test "5% loss has a 1 in 100,000 chance of losing 18 of 120 probes, but not 19" {
  expect source_when("**** ****", 18) == 1 and source_when("**** ****", 19) is none
}
