// Says how far back a growing log has changed.
//
// New lines don't only affect the last few seconds. A path is judged on its whole life, so a new
// best time or habit changes every period on that path, and a `network` line changes them all.
import ./entries { Hop }
import ./history { History }
import ./routes { Destination, Responder, Route }
import ./tallies { min_probes }
import ./zones { Networks }

// All that a period takes from a route, of what can change while the route goes on.
data Knowledge {
  responders: Map<Hop, Responder>,
  ignoring: Set<Hop>,
  lazy: Set<Hop>,
  target: Destination?,
  has_missed_enough: Bool,
}

fn Knowledge.of(route: Route) -> Knowledge {
  Knowledge {
    responders: route.responders,
    ignoring: route.habits.ignoring,
    lazy: route.habits.lazy,
    target: route.target,
    has_missed_enough: route.misses >= min_probes,
  }
}

// `route` is the `first` of the oldest route that could still change.
data TraceMark {
  probes: Size,
  is_closed: Bool,
  unsettled: Duration,
  route: Size,
  knowledge: Knowledge,
}

pub type Bookmark {
  line_count: Int,
  previous: Duration,
  networks: Networks,
  traces: Map<Text, TraceMark>,
}

pub fn Bookmark.of(history: History) -> Bookmark {
  ledger = history.ledger
  var traces = Map<Text, TraceMark>()
  for name, trace in history.traces {
    route = trace.route_of(trace.open_route(), ledger)
    traces[name] = TraceMark {
      probes: trace.probes.size,
      is_closed: trace.probes[trace.probes.size - 1] < ledger.closed,
      unsettled: ledger.probes[trace.probes[trace.first_unsettled()]].sent,
      route: route.first,
      knowledge: Knowledge.of(route),
    }
  }

  Bookmark {
    line_count: history.line_count,
    previous: ledger.previous,
    networks: history.networks,
    traces,
  }
}

// Takes the same history at a later time. All that's known of the probes sent before the result is
// as it was. Returns none if nothing has changed.
pub fn Bookmark.first_change(self, history: History) -> Duration? {
  if history.line_count == @line_count { return none }
  if history.networks != @networks { return 0s }

  // The last line's time may have been taken back.
  var earliest = @previous
  for name, mark in @traces {
    trace = history.traces[name]
    if mark.is_closed and trace.probes.size == mark.probes { continue }
    earliest = min(earliest, mark.unsettled)
    if Knowledge.of(trace.route_of(mark.route, history.ledger)) != mark.knowledge {
      earliest = min(earliest, history.ledger.probes[trace.probes[mark.route]].sent)
    }
  }

  earliest
}
