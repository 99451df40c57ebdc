fn losing(lost: Int, of: Int) -> Tally { Tally { counts: Counts { answered: of - lost, lost } } }

fn slowed(extra: Duration, count: Int) -> Tally {
  var tally = Tally {}
  for _ in 0..count { tally.add(:answered(100ms + extra, extra)) }
  tally
}

test "probes that are still waiting aren't loss" {
  expect Tally { counts: Counts { answered: 3, lost: 1, waiting: 50 } }.loss() == 0.25
  expect Tally { counts: Counts { waiting: 50 } }.loss() is none
}

test "loss is normal up to 2%, and trouble from 5%" {
  expect losing(2, 100).is_normal(:loss) and not losing(21, 1000).is_normal(:loss)
  expect losing(5, 100).is_troubled(:loss) and not losing(49, 1000).is_troubled(:loss)
}

test "extra delay is normal under 15 ms, and trouble from 30 ms" {
  expect slowed(14ms, 20).is_normal(:delay) and not slowed(15ms, 20).is_normal(:delay)
  expect slowed(30ms, 20).is_troubled(:delay) and not slowed(29ms, 20).is_troubled(:delay)
}

test "a few probes can't show trouble, and none can't show anything" {
  expect not losing(19, 19).is_troubled(:loss) and not slowed(1s, 19).is_troubled(:delay)
  expect not losing(2, 20).is_troubled(:loss) and losing(3, 20).is_troubled(:loss)
  symptom = each(Symptom.all)
  expect not Tally {}.is_normal(symptom) and not losing(50, 50).is_clearly_worse(Tally {}, symptom)
}

test "a difference is clear only if it's large and isn't chance" {
  expect losing(9, 120).is_clearly_worse(losing(0, 120), :loss)
  expect not losing(8, 120).is_clearly_worse(losing(0, 120), :loss)
  expect not losing(19_000, 100_000).is_clearly_worse(losing(10_000, 100_000), :loss)
  expect slowed(40ms, 20).is_clearly_worse(slowed(19ms, 20), :delay)
  expect not slowed(0ms, 20).is_clearly_worse(slowed(0ms, 20), :delay)
}

test "one very slow reply isn't a clear difference" {
  var spiked = slowed(0ms, 119)
  spiked.add(:answered(4s, 4s))
  expect not spiked.is_clearly_worse(slowed(0ms, 120), :delay)
}

test "a difference has to be larger if it's the best of many tries" {
  expect not losing(16, 120).is_clearly_worse(losing(0, 120), :loss, tries: 100)
  expect losing(17, 120).is_clearly_worse(losing(0, 120), :loss, tries: 100)
}
