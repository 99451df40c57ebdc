// Adds up a log's incidents, and the time in which it couldn't have shown any.
import ./incidents { Incident }
import ./spans { Span, all_if_none_short, covers, seconds_among, seconds_covered }
import ./zones { ZoneRange }

pub data Total { count: Size, seconds: Int }

// The periods that judged one target.
pub data Judged { target: Text, spans: List<Span> }

// How much of the log is in none of those, and in none of that target's rows.
pub data Unjudged { target: Text, seconds: Int }

pub data Totals {
  // The time that the log covers.
  log: Span,
  all: Total,
  // These go from the home outward, and end with the lapses, which have no zones.
  by_zones: List<(ZoneRange?, Total)>,
  // This has every target, in the order that the log first names them.
  unjudged: List<Unjudged>,
}

pub fn Totals.is_all_clear(self) -> Bool {
  @all.count == 0 and not @unjudged.is_empty() and @unjudged.all(own => own.seconds == 0)
}

spec fn Total.is_of(self, incidents: [Incident], log: Span) -> Bool {
  @count == incidents.size
    and @seconds == seconds_among(incidents.map(incident => incident.span), log.first, log.last + 1)
}

fn Total.of(incidents: [Incident], log: Span) -> Total {
  claim result.is_of(incidents, log)

  Total {
    count: incidents.size,
    seconds: seconds_covered(incidents.map(incident => incident.span), log),
  }
}

fn Unjudged.of(judged: Judged, incidents: [Incident], log: Span) -> Unjudged {
  claim if incidents.is_empty() and result.seconds == 0 {
    covers(judged.spans, log.first, log.last + 1)
  }

  rows = incidents.filter(incident => incident.targets.has(judged.target))
  known = judged.spans + rows.map(incident => incident.span)
  proof all_if_none_short(known, log.first, log.last + 1)
  Unjudged {
    target: judged.target,
    seconds: log.last + 1 - log.first - seconds_covered(known, log),
  }
}

pub fn Totals.of(incidents: [Incident], targets: [Judged], log: Span) -> Totals {
  // Each total counts every second of its own incidents once, and no other.
  claim result.all.is_of(incidents, log)
  claim every entry in result.by_zones {
    entry.1.is_of(incidents.filter(incident => incident.ruling.zones == entry.0), log)
  }

  // The all-clear is given only if every target was judged in every second of the log.
  claim if result.is_all_clear() {
    incidents.is_empty()
      and not targets.is_empty()
      and every judged in targets { covers(judged.spans, log.first, log.last + 1) }
  }

  ranges = Set.of(incidents.map(incident => incident.ruling.zones)).keys().sorted_by(range => {
    range.map(known => (0, Int(known.nearest), Int(known.farthest))) else (1, 0, 0)
  })

  by_zones = ranges.map(range => {
    (range, Total.of(incidents.filter(incident => incident.ruling.zones == range), log))
  })

  unjudged = targets.map(judged => Unjudged.of(judged, incidents, log))
  Totals { log, all: Total.of(incidents, log), by_zones, unjudged }
}
