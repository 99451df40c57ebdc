import random
import ./entries { Hop, Reply }
import ./history { History }

// Sends a sweep each second. In a sweep, each letter is a hop's address, and * is no reply.
fn trace_of(sweeps: [Str]) -> (Trace, Ledger) {
  var trace = Trace.new(), ledger = Ledger.new()
  for second, sweep in sweeps {
    ledger.advance(1s * second)
    for at, letter in sweep.bytes {
      position = ledger.probes.size
      expect ledger.send(u64(position), at + 1, none)
      trace.add(position, ledger)
      if letter == '*' { continue }
      expect ledger.answer(u64(position), Reply { address: :v4(letter), round_trip: 1ms })
    }
  }

  (trace, ledger)
}

// The probes at which a route begins.
fn starts(sweeps: [Str]) -> List<Int> {
  (trace, ledger) = trace_of(sweeps)
  var found = List<Int>()
  for index in 0..trace.probes.size { found.push_unique(trace.route_of(index, ledger).first) }
  found
}

test "losing probes doesn't change the path" { expect starts(["a**", "ab*", "***", "abc"]) == [0] }

test "a new address starts a new route with its whole sweep, and so does a change back" {
  expect starts(["abc", "abc", "axc", "abc"]) == [0, 6, 9]
}

test "a path that gets shorter or longer across a silent hop has changed" {
  expect starts(["a*c", "ac"]) == [0, 3] and starts(["abc", "a*bc"]) == [0, 3]
  expect starts(["a*cc", "accc"]) == [0, 4]
}

test "a target has moved farther only after ten sweeps in a row" {
  (nine, ten): (List<Str>, List<Str>) = (List.filled(9, "a*c"), List.filled(10, "a*c"))
  expect starts(["ac"] + ten) == [0, 2]
  expect starts(["ac"] + nine + [each("ac", "a**")] + nine) == [0]
}

test "any other news is believed at once" {
  expect starts(["ac", "x*c"]) == [0, 2] and starts(["ac", "a*bc"]) == [0, 2]

  // Here c is no target, since the prober goes on past its answer.
  expect starts(["ac*", "a*c*"]) == [0, 3]
}

test "a target that answers probes aimed past it hasn't moved" {
  expect starts(["ac*", "acc", "a*c"]) == [0]
}

test "a slow reply from a new address still changes the path at its own sweep" {
  var (trace, ledger) = trace_of(["ab", "a*", "a*", "a*"])
  expect ledger.answer(3, Reply { address: :v4('x'), round_trip: 2s })
  expect trace.route_of(1, ledger).address_at(2) == :v4('b')
  expect trace.route_of(2, ledger).first == 2 and trace.route_of(7, ledger).first == 2
}

test "a new route has its own best round trip" {
  var routes = List<Route>()
  for first, (address, round_trip) in [(1, 9ms), (1, 5ms), (1, 7ms), (2, 30ms)] {
    place_sweep(edit routes, first, Map.of_pairs([
      (Hop(1), Reply { address: :v4(u32(address)), round_trip }),
    ]))
  }

  expect routes.map(route => route.responders[1].best) == [5ms, 30ms]
}

table Answer | letter: Str {
  from_a     | "a"
  from_b     | "b"
  silence    | "*"
}

test "every reply comes from the address that its route has" (sweeps: List<List<Answer>>) {
  texts = sweeps.map(sweep => sweep.first_items(4).map(answer => answer.letter).join(""))
  (trace, ledger) = trace_of(texts.map(text => text[..]))
  for index, probe in ledger.probes {
    if probe.outcome is :answered(reply) {
      expect trace.route_of(index, ledger).address_at(probe.hop) == reply.address
    }
  }
}

test "a route remembers a hop that lost probes while a later one answered" {
  sweeps: List<Str> = List.filled(30, "a*c") + List.filled(60, "***")
  (trace, ledger) = trace_of(sweeps)
  expect trace.route_of(0, ledger).habits.ignoring.keys() == [2]
}

fn times(count: Int, sweep: Str) -> List<Str> { List.filled(count, sweep) }

test "a loop among silent hops is another path, until ten sweeps in a row lack it" {
  looping = each("abcbc", "abcb*", "abc*c", "abccc")
  before = times(20, "abc**") + [looping]
  expect starts(before + times(9, "abc**") + [looping]) == [0, 100]
  expect starts(before + times(10, "abc**")) == [0, 100, 105]
}

test "a loop that has lasted goes on through an outage, but not once it's silent by itself" {
  expect starts(times(20, "abcbc") + ["abc**"] + times(15, "a****")) == [0]
  expect starts(times(20, "abcbc") + times(15, "abc**")) == [0, 100]
}

test "a new path keeps its first sweeps, if they lost its loop's replies" {
  expect starts(["abcxv", "abd**", "abd**", "abdbd"]) == [0, 5]
}

// How a prober orders each sweep's hops, and when it sends them. With `even`, nothing but the order
// shows where a sweep begins. With `waiting`, it waits for each reply, and hop 2 is silent.
type Ordering = outward | inward | fixed | shuffled
type Pace = together | spaced | even | waiting

fn is_rotated(hops: [Int]) -> Bool {
  turns = List.filled_by(hops.size - 1, at => hops[at + 1..] + hops[..at + 1])
  hops.size > 2 and turns.any(turned => turned.is_sorted() or turned.reversed().is_sorted())
}

test "later sweeps are the prober's own, wherever the log begins and whichever probe is missing" {
  (order, pace, seed) = (each(Ordering.all), each(Pace.all), each(0..25))
  is_in_order = order is :outward | :inward
  has_pauses = pace is :together | :spaced
  var rng = random.new(seed)
  var hops = List.filled_by(rng.below(6) + if has_pauses { 2 } else { 3 }, at => at + 1)
  if order is :inward { hops.reverse() }
  if order is :fixed { rng.shuffle(edit hops) }

  // This is the very log of a prober that goes in order, begun partway through a sweep.
  if order is :fixed and is_rotated(hops) and not has_pauses { return }

  // With neither order nor pauses, a join doesn't show. Nor does it in an order such as 3, 1, 2,
  // which then looks just like sweeps in order that each cross into the next second.
  can_tell = is_in_order or (has_pauses and not (order is :fixed and is_rotated(hops)))
  (skipped, missing) = if can_tell {
    (rng.below(hops.size), rng.below(20 * hops.size))
  } else {
    (0, -1)
  }

  var history = History.new(), now = Moment.epoch(), expected = List<Int>()
  for number in 0..80 {
    if order is :shuffled { rng.shuffle(edit hops) }
    if number >= if order is :shuffled { 60 } else { 21 } {
      expected.push(history.ledger.probes.size)
    }

    for at, hop in hops {
      id = number * hops.size + at
      is_lost = pace is :waiting and hop == 2
      if id >= skipped and id != missing {
        history.add_line("{now} sent {id} target {hop}")
        if not is_lost { history.add_line("{now} reply {id} 10.0.0.{hop} 10") }
      }

      now += match pace {
        :together => 0s
        :spaced => 20ms
        :even => 200ms
        :waiting => if is_lost { 5s } else { 10ms }
      }
    }

    if has_pauses { now += 1s }
  }

  var found = List<Int>()
  trace = history.traces["target"]
  trace.for_each_route(expected[0], trace.probes.size, history.ledger, (_, sweeps) => {
    for sweep in sweeps { found.push(sweep.first) }
  })

  expect found == expected
}

test "a path that changes during a sweep keeps none of the old one's far stops" {
  var rng = random.new(each(0..60)), history = History.new(), hops = [1, 2, 3, 4, 5]
  rng.shuffle(edit hops)
  change = 100 + rng.below(5)
  for id in 0..200 {
    (now, hop) = (Moment.from_seconds(id / 5), hops[id % 5])
    history.add_line("{now} sent {id} target {hop}")
    if id < change or hop == 1 { history.add_line("{now} reply {id} 10.0.0.{hop} 1") }
    if id >= change and hop == 2 { history.add_line("{now} reply {id} 10.0.1.2 1") }
  }

  expect history.traces["target"].route_of(199, history.ledger).responders.keys().sorted() == [1, 2]
}
