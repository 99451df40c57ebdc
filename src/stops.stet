// One stop in a period's tree, with its probes and their sums.
import addr { Addr }
import ./tallies { Reading, Symptom, Tally, Threshold }
import ./zones { Zone }

// Where a stop comes among those that directly follow the same stop.
pub type Branch = only | fork | last_fork

pub data Stop {
  // The address at each hop up to and including this one, or none where nobody has answered. Two
  // stops are the same only if all of these are, so a router that's reached another way is another
  // stop.
  path: List<Addr?>,
  zone: Zone,
  branch: Branch,
  // Whether it's known to ignore probes, or to answer them late, from this period or any other on
  // the same route.
  ignores_probes: Bool,
  is_lazy: Bool,
  // True if `Route.loop_at` is certain that a loop comes round here.
  is_looped_back_to: Bool,
  // The targets whose paths include this stop, as positions in the snapshot's list.
  targets: List<Size>,
  // When the first and the last of those targets took their paths, which may be before the period.
  oldest_path: Duration,
  newest_path: Duration,
  // How many probes it wasn't sent, in sweeps that did go to other stops on its paths.
  unsent: Int,
  threshold: Threshold = :usual,
  readings: List<Reading> = [],
  total: Tally = Tally {},
  // This leaves out the probes that were aimed past it, so it has one for each sweep. In an outage
  // a prober may send dozens of those, which would make a target look worse than the stops before
  // it.
  direct: Tally = Tally {},
  busy: Tally = Tally {},
  idle: Tally = Tally {},
}

pub fn Stop.with_readings(self, take readings: List<Reading>) -> Stop {
  claim result.counts_its_readings()

  Stop {
    ..self,
    total: Tally.of(readings, _ => true),
    direct: Tally.of(readings, reading => not reading.is_aimed_past),
    busy: Tally.of(readings, reading => reading.load == :busy),
    idle: Tally.of(readings, reading => reading.load == :idle),
    readings,
  }
}

pub fn Stop.hop(self) -> Size { @path.size }

pub fn Stop.address(self) -> Addr? { @path[@path.size - 1] }

pub fn Stop.is_troubled(self, symptom: Symptom) -> Bool { @total.is_troubled(symptom, @threshold) }

// True if it's known to show this symptom even when the way to it is clear.
pub fn Stop.has_habit(self, symptom: Symptom) -> Bool {
  match symptom {
    :loss => @ignores_probes
    :delay => @is_lazy
  }
}

pub spec fn Stop.counts_its_readings(self) -> Bool {
  @total.counts_just(@readings)
    and @direct.counts_just(@readings.filter(reading => not reading.is_aimed_past))
    and @busy.counts_just(@readings.filter(reading => reading.load == :busy))
    and @idle.counts_just(@readings.filter(reading => reading.load == :idle))
}

pub fn Stop.leads_to(self, target: Size?) -> Bool { target is some(at) and @targets.has(at) }

// The same stop, with just the probes that were sent toward this target.
pub fn Stop.counting_only(self, target: Size?) -> Stop {
  @with_readings(@readings.filter(reading => reading.target == target))
}
