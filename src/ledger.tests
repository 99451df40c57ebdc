fn reply_after(round_trip: Duration) -> Reply { Reply { address: :v4(1), round_trip } }

fn with_one_probe() -> Ledger {
  var ledger = Ledger.new()
  expect ledger.send(7, 1, none)
  ledger
}

test "a probe waits for five seconds, and then it's lost" {
  var ledger = with_one_probe()
  ledger.advance(5s)
  expect ledger.counts == Counts { waiting: 1 }
  ledger.advance(5s + 1us)
  expect ledger.counts == Counts { lost: 1 }
}

test "a second reply isn't counted" {
  var ledger = with_one_probe()
  expect ledger.answer(7, reply_after(1ms)) and not ledger.answer(7, reply_after(2ms))
  expect ledger.counts == Counts { answered: 1 }
  expect ledger.probes[0].outcome == :answered(reply_after(1ms))
}

test "a late reply doesn't bring a lost probe back" {
  var ledger = with_one_probe()
  expect not ledger.answer(7, reply_after(6s))
  ledger.advance(6s)
  expect not ledger.answer(7, reply_after(1ms)) and ledger.counts == Counts { lost: 1 }
}

test "an id can be used again once its probe has expired" {
  var ledger = with_one_probe()
  expect not ledger.send(7, 2, none)
  ledger.advance(6s)
  expect ledger.send(7, 2, none) and ledger.answer(7, reply_after(1ms))
  expect ledger.probes.map(probe => probe.outcome) == [:lost, :answered(reply_after(1ms))]
}

type FewIds = u64 where it <= 2
type FewSeconds = Int where 0 <= it <= 6
type Step = send(FewIds) | answer(FewIds, FewSeconds) | wait(FewSeconds)
data Sent { id: u64, second: Int, is_answered: Bool = false }

test "the ledger agrees with a plain list" (steps: List<Step>) {
  var ledger = Ledger.new(), model = List<Sent>(), now = 0
  for step in steps {
    match step {
      :send(id) => {
        is_free = not model.any(sent => sent.id == id and now - sent.second <= 5)
        expect ledger.send(id, 1, none) == is_free
        if is_free { model.push(Sent { id, second: now }) }
      }
      :answer(id, seconds) => {
        found = model.find_where(sent => {
          sent.id == id and now - sent.second <= 5 and not sent.is_answered and seconds <= 5
        })

        expect ledger.answer(id, reply_after(1s * seconds)) == (found is not none)
        if found is some(at) { model[at].is_answered = true }
      }
      :wait(seconds) => {
        now += seconds
        ledger.advance(1s * now)
      }
    }

    expect ledger.counts == Counts {
      answered: model.count(sent => sent.is_answered),
      lost: model.count(sent => not sent.is_answered and now - sent.second > 5),
      waiting: model.count(sent => not sent.is_answered and now - sent.second <= 5),
    }
  }
}
