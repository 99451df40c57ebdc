// Gives each of one target's probes in a period to its stop.
import addr { Addr }
import ./entries { Hop }
import ./history { History }
import ./ledger { Probe }
import ./routes { Route }
import ./tallies { Fate, Reading }
import ./unsent
import ./zones { Zone }

// One target's path at the end of a period, and the readings at each of its hops.
pub data Leg {
  path: List<Addr?>,
  zones: List<Zone>,
  ignoring: Set<Hop>,
  lazy: Set<Hop>,
  looped: List<Hop>,
  began: Duration,
  unsent: List<Int>,
  readings: List<List<Reading>>,
}

pub spec fn Leg.has_zones_in_order(self) -> Bool {
  @zones.size == @path.size and zones.lead_outward(@zones)
}

spec fn readings_at(
  hop: Hop,
  positions: [Size],
  probes: [Probe],
  route: Route,
  target: Size,
) -> [Reading] {
  at = positions.last() else return []
  earlier = readings_at(hop, positions[..positions.size - 1], probes, route, target)
  if probes.get(at) is some(probe) and route.stop_of(probe.hop) == hop {
    earlier + [
      Reading {
        target,
        sent: probe.sent,
        load: probe.load,
        fate: fate_of(probe, route),
        is_aimed_past: probe.hop > hop,
      },
    ]
  } else {
    earlier
  }
}

pub fn Leg.of(
  history: History,
  positions: [Size],
  route: Route,
  began: Duration,
  target: Size,
) -> Leg {
  // A reply from another path is never counted on this one.
  proved require every at in positions {
    at < history.ledger.probes.size and route.explains(history.ledger.probes[at])
  }

  // Each probe is read once, at its own stop, and with its own time, load and outcome.
  spec probes = history.ledger.probes
  claim result.path.size == result.readings.size and result.has_zones_in_order()
  claim every at in positions { route.stop_of(probes[at].hop) <= result.readings.size }
  claim every hop: Hop {
    if hop <= result.readings.size {
      result.path[hop - 1] == route.address_at(hop)
        and result.readings[hop - 1] == readings_at(hop, positions, probes, route, target)
    }
  }

  var readings = List<List<Reading>>()
  for done, at in positions {
    invariant every hop: Hop {
      readings_at(hop, positions[..done], probes, route, target)
        == if hop <= readings.size { readings[hop - 1][..] } else { [] }
    }

    probe = history.ledger.probes[at]
    stop = route.stop_of(probe.hop)
    readings.grow_to(stop, [])
    readings[stop - 1].push(Reading {
      target,
      sent: probe.sent,
      load: probe.load,
      fate: fate_of(probe, route),
      is_aimed_past: probe.hop > stop,
    })
  }

  path = List.filled_by(readings.size, at => route.address_at(Hop(at + 1)))
  Leg {
    path,
    zones: zones.of_path(path, history.networks),
    ignoring: route.habits.ignoring,
    lazy: route.habits.lazy,
    looped: route.responders.keys().filter(hop => route.loop_at(hop) == :certain),
    began,
    unsent: unsent.count_at_each(readings),
    readings,
  }
}

pub fn fate_of(probe: Probe, route: Route) -> Fate {
  claim (result is :waiting) == (probe.outcome is :waiting)
  claim (result is :lost) == (probe.outcome is :lost)

  match probe.outcome {
    :waiting => :waiting
    :lost => :lost
    :answered(reply) => route.fate_of_reply(probe.hop, reply)
  }
}
