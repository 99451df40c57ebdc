import random
import ./app { App }
import ./diagnosis { diagnose }
import ./drawn { Network, Prober, Spell, Trouble }
import ./focus
import ./helpers { latest, scripted, simulated }
import ./sample { Conditions, Fault, Router }
import ./survey { Survey }
import ./zones { Zone, ZoneRange }
import ./wording

// Each incident's seconds, kind, hop and zones.
fn rows(history: History) -> List<Text> {
  Survey.of(history).incidents.map(incident => {
    (span, ruling) = (incident.span, incident.ruling)
    place = ruling.zones.map(range => " {wording.place_of(range)}") else ""
    kind = if ruling.kind is :lapse(own) { "{own}" } else { "{ruling.kind}" }
    "{span.first}-{span.last} {kind} {ruling.sites[0].path.size}{place}"
  })
}

fn is_lossy(second: Int, from: Int, to: Int) -> Bool {
  from <= second <= to and (second - from) % 5 == 0
}

test "trouble is one incident just if it returns within five minutes" {
  (back, expected): (Int, List<Text>) = each(
    (520, ["100-640 loss 2 at the provider"]),
    (521, ["100-220 loss 2 at the provider", "521-641 loss 2 at the provider"]),
  )
  history = scripted(800, second => {
    if is_lossy(second, 100, 220) or is_lossy(second, back, back + 120) { "a**" } else { "abx" }
  })

  expect rows(history) == expected
}

test "faults at two stops stay apart, though the periods at their edges can't place them" {
  start = each(360..390)
  history = scripted(700, second => {
    if is_lossy(second, 100, 220) {
      "****"
    } else if is_lossy(second, start, start + 120) {
      "ab**"
    } else {
      "abxy"
    }
  })

  expect rows(history)
    == ["100-220 loss 1 in the home", "{start}-{start + 120} loss 3 farther away than the provider"]
}

test "a stop that's reached by other addresses has its own incident" {
  history = scripted(500, second => {
    way = if second < 250 { "ab" } else { "ac" }
    way + if is_lossy(second, 101, 401) { "**" } else { "xy" }
  })

  expect rows(history).map(row => row.first_bytes(12)) == ["101-246 loss", "251-401 loss"]
}

test "trouble is found where a path was left, and at the log's end" {
  history = scripted(each(116, 300), second => match second {
    0..=91 => "abx"
    92..=115 => ["***", "abx"][second % 2]
    else => "acx"
  })

  expect rows(history)
    == ["92-{if history.timeline.now < 2m { 108 } else { 114 }} loss 1 in the home"]
}

test "an outage within loss is listed too, if it can't begin at the same stop" {
  history = scripted(500, second => {
    if 201 <= second <= 204 { "ab**" } else if is_lossy(second, 100, 400) { "a***" } else { "abxy" }
  })

  expect rows(history)
    == ["100-400 loss 2 at the provider", "200-205 outage 3 farther away than the provider"]
}

test "normal loss beside a long outage doesn't turn it into loss" {
  history = scripted(900, second => if 305 <= second < 600 or second % 60 is 1 | 20 {
    "a**"
  } else {
    "abx"
  })

  expect rows(history) == ["305-599 outage 2 at the provider"]
}

test "a lapse is one incident, though its periods name different stops" {
  history = scripted(500, second => match second {
    100..=209 => "abd**"
    210 => "ab***"
    else => "abcxy"
  })

  expect rows(history) == ["100-210 dead_end 3"]
}

test "targets that share a lapse share its row" {
  history = scripted(300, second => if 100 <= second < 200 { "abcb abcb" } else { "abxy abxz" })
  expect Survey.of(history).incidents.map(incident => incident.targets) == [["target0", "target1"]]
}

fn may_be_in(incident: Incident, zone: Zone) -> Bool {
  incident.ruling.zones is some(range) and Int(range.nearest) <= Int(zone) <= Int(range.farthest)
}

// The seeds are fixed, since chance can mislead any test of significance once in a while.
test "random loss is one incident, with the zone where it's caused" {
  set_time_limit(120s)
  (at, zone) = each(
    (Router.home_router, Zone.home),
    (Router.access, Zone.provider),
    (Router.transit, Zone.beyond),
  )
  lossy = Conditions { faults: [Fault { at, loss: each(0.08, 0.3, 0.6, 0.9) }] }
  history = simulated([(3m, Conditions {}), (8m, lossy), (1m, Conditions {})], seed: each(1..=3))
  expect Survey.of(history).incidents.map(incident => may_be_in(incident, zone)) == [true]
}

test "in a drawn tree, a fault is one row that has its zone and blames no stop before it" {
  set_time_limit(120s)
  (loss, ms) = each((1.0, 0.0), (0.3, 0.0), (0.0, 100.0))
  var rng = random.new(each(0..40))
  network = Network.draw(edit rng)
  at = rng.below(network.routers.size)
  found = Survey.of(network.history(Trouble { at, loss, ms }, edit rng)).incidents
  expect found.map(incident => may_be_in(incident, network.routers[at].zone)) == [true]
  expect found[0].ruling.sites.all(site => site.path.size >= network.path_to(at).size)
}

test "a later stop's one unlucky period in hours of loss is no second fault, but a run of them is" {
  (seconds, expected) = each((120, 1), (900, 2))
  history = scripted(7200, second => {
    is_unlucky = 3000 <= second < 3000 + seconds and second % 10 is 3 | 6
    if second % 10 == 1 { "a***" } else if is_unlucky { "ab**" } else { "abxy" }
  })

  expect rows(history).size == expected and rows(history)[0].ends_with("loss 2 at the provider")
}

test "in a drawn tree, every row for a break has its zone, wherever in a sweep it begins" {
  set_time_limit(120s)
  var rng = random.new(each(0..300))
  network = Network.draw(edit rng)
  (at, start) = (rng.below(network.routers.size), 3m + 1ms * rng.below(1000))
  end = start + [3s, 5s, 30s][rng.below(3)] + 1ms * rng.below(1000)
  found = Survey.of(network.history_with_break(at, start, end, edit rng)).incidents
  expect not found.is_empty() or end - start < 30s
  for incident in found {
    expect may_be_in(incident, network.routers[at].zone)
    expect incident.ruling.sites.all(site => site.path.size >= network.path_to(at).size)
  }
}

test "loss and an outage past it each keep their own zone and time, however close they are" {
  set_time_limit(120s)
  seed = each(0..150)
  var rng = random.new(seed)
  network = Network.with_three_targets()
  loss = Spell { at: rng.below(3), loss: [0.1, 0.2][rng.below(2)], from: 420, to: 720 }
  from = 60 + rng.below(960)
  to = from + [8, 30][rng.below(2)]
  outage = Spell { at: loss.at + 1 + rng.below(3 - loss.at), loss: 1.0, from, to }

  // A break is only an outage if its stops answered in the sweep before.
  spells = [
    Spell { ..loss, to: min(loss.to, from - 1) },
    Spell { ..loss, from: max(loss.from, from) },
    outage,
  ]
  found = Survey.of(network.history_with_loss(20m, spells, seed)).incidents
  [row] = found.filter(incident => incident.ruling.kind is :loss) else panic("not one row of loss")
  expect may_be_in(row, network.routers[loss.at].zone)
  expect loss.from <= row.span.first and row.span.last < loss.to and row.span.length() > 4m
  expect found.any(incident => {
    incident.ruling.kind is :outage
      and may_be_in(incident, network.routers[outage.at].zone)
      and incident.span.first <= from
      and incident.span.last >= to - 1
  })
}

test "every row of a log with steady slight loss has the zone where it's caused" {
  set_time_limit(120s)
  network = Network.with_three_targets()
  spell = Spell { at: each(0, 1), loss: each(0.02, 0.03, 0.04) }
  found = Survey.of(network.history_with_loss(2h, [spell], each(0..3))).incidents
  expect not found.is_empty()
  for incident in found { expect may_be_in(incident, network.routers[spell.at].zone) }
}

test "a long row of slight loss blames the stop where it's caused, and has only that zone" {
  set_time_limit(120s)
  network = Network.with_three_targets()
  spell = Spell { at: each(0..=3), loss: each(0.035, 0.04) }
  history = network.history_with_loss(90m, [spell], each(0..2))
  long = Survey.of(history).incidents.filter(incident => incident.span.length() >= 20m)
  expect not long.is_empty()

  // By chance it may once have seemed to ignore probes, and then the next stop is blamed.
  blamed = spell.at + if latest(history).stops[spell.at].ignores_probes { 1 } else { 0 }
  (nearest, farthest) = (network.routers[spell.at].zone, network.routers[blamed].zone)
  for incident in long {
    expect incident.ruling.zones == ZoneRange { nearest, farthest }
    expect incident.ruling.sites.all(site => site.path.size == blamed + 1)
  }
}

test "amid steady loss in another zone, a fault has one row, which keeps to its own time" {
  set_time_limit(120s)
  (steady_at, at): (Size, Size) = each((0, 1), (0, 2), (0, 3), (1, 3), (1, 0))
  seed = each(0..12)
  network = Network.with_three_targets()
  slight = Spell { at: steady_at, loss: [0.02, 0.03, 0.04][seed % 3] }
  from = 1200 + 37 * seed
  fault = Spell { at, loss: 0.3, from, to: from + [600, 240][seed % 2] }
  found = Survey.of(network.history_with_loss(1h, [slight, fault], seed)).incidents
  own = found.filter(incident => {
    incident.ruling.kind is :loss and not may_be_in(incident, network.routers[steady_at].zone)
  })

  expect own.map(incident => may_be_in(incident, network.routers[at].zone)) == [true]
  expect fault.from - 120 <= own[0].span.first <= fault.from + 30
  expect fault.to - 30 <= own[0].span.last <= fault.to + 120
}

test "in a drawn tree, no verdict or row leaves out a fault's zone, wherever the prober gives up" {
  set_time_limit(120s)

  // With 1305, the skipped targets water down the loss at a stop that they share with another.
  var rng = random.new(each(List.filled_by(300, at => at) + [1305]))
  network = Network.draw(edit rng)
  path = network.paths()[0]
  at = path[rng.below(min(path.size, 3))]
  prober = Prober {
    patience: 1 + rng.below(6),
    skips_others: rng.chance(0.25),
    is_inward: rng.chance(0.25),
    pace: :apart([0ms, 15ms][rng.below(2)]),
  }

  // The way is down for `spell` seconds out of every `cycle`.
  (spell, cycle) = [(1, 2), (1, 3), (1, 5), (1, 12), (2, 5), (4, 20), (30, 100)][rng.below(7)]
  history = network.history_by(prober, 5m, second => {
    if second >= 150 and second % cycle < spell { at } else { none }
  })

  (whole, zone) = (diagnose(latest(history)), network.routers[at].zone)
  for found in history.traces.keys().map(name => focus.on(name, whole)) + [whole] {
    for finding in found.findings {
      expect Int(finding.zones.nearest) <= Int(zone) <= Int(finding.zones.farthest)
    }
  }

  for incident in Survey.of(history).incidents {
    expect incident.ruling.kind is :lapse(_) or may_be_in(incident, zone)
  }
}

test "whatever a period's length, it tells the outages past a burst of loss as the list does" {
  set_time_limit(120s)
  seed = each(0..8)
  burst = Spell { at: 0, loss: 0.5, from: 300, to: 300 + [60, 240][seed % 2] }
  outage = Spell { at: 3, loss: 1.0, from: burst.to + 50, to: burst.to + [50, 53][seed / 2 % 2] }
  var app = App.new(Network.with_three_targets().history_with_loss(50m, [burst, outage], seed))
  rows = Survey.of(app.history).incidents.filter(row => row.ruling.kind is :outage)
  app.shorten()
  for _ in 0..5 {
    app.go_to_start()
    loop {
      period = app.shown.snapshot().period
      listed =
        rows.filter(row => period.start() < row.period.end and row.period.start() < period.end)
      headline = app.shown.headline()
      if listed.is_empty() { expect not headline.contains("outage") }
      if listed.any(row => row.span.first >= burst.to or period.length > 2m) {
        expect headline.contains("outage")
          or app.shown.diagnosis().findings.any(found => found.zones.farthest is :beyond)
      }

      if not app.shown.snapshot().outages.is_empty() {
        expect not headline.contains("No trouble") and not app.shown.diagnosis().is_calm()
      }

      if app.is_live() or period.start() > 10m { break }
      app.step(:later)
    }

    app.lengthen()
  }
}
