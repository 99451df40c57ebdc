// Finds the runs of one target's sweeps that make an outage: 3 or more in a row that lose every
// probe from some hop through the target, where two of those stops answered in the sweep before.
//
// Each hop has its own runs, so a gap that begins far away can hold one that begins nearer.
import ./ledger { Ledger }
import ./routes { Route }
import ./sweeps { Sweep }

pub const min_sweeps = 3

// Up to this many sweeps at an end of a gap are too few to be a gap of their own.
const edge_sweeps = min_sweeps - 1

// What one sweep shows.
pub data Outline {
  // Its first probe's position among the target's, and when its first and last probes were sent.
  index: Size,
  start: Duration,
  end: Duration,
  // The nearest hop that it probed.
  nearest: Size,
  // The hops of the farthest two stops that answered, or 0 where there's none.
  reach: Size,
  second_reach: Size,
  // How long before the farthest probe the one that got to `reach` was sent. It may be negative.
  head_start: Duration,
  // True if it lost every probe past `reach`, and those go through the target.
  is_dark: Bool,
  is_busy: Bool,
}

pub fn Outline.of(route: Route, sweep: Sweep, ledger: Ledger) -> Outline {
  var reach: Size = 0, second_reach: Size = 0, farthest_waiting: Size = 0, is_busy = true
  var nearest = sweep.farthest.hop, head_start = 0s
  for at in sweep.probes {
    probe = ledger.probes[at]
    is_busy = is_busy and probe.load == :busy
    stop = route.stop_of(probe.hop)
    nearest = min(nearest, stop)
    if probe.outcome is :waiting { farthest_waiting = max(farthest_waiting, stop) }
    if probe.outcome is :answered(_) and stop != reach {
      if stop > reach { head_start = sweep.farthest.sent - probe.sent }
      second_reach = max(second_reach, min(stop, reach))
      reach = max(reach, stop)
    }
  }

  Outline {
    index: sweep.first,
    start: sweep.start(ledger),
    end: ledger.probes[sweep.probes[sweep.probes.size - 1]].sent,
    nearest,
    reach,
    second_reach,
    head_start,
    is_dark: sweep.farthest.outcome is :lost
      and farthest_waiting <= reach
      and not route.is_short(sweep),
    is_busy,
  }
}

pub data Gap {
  first: Outline,
  last: Outline,
  sweeps: Int,
  // The nearest hop that was probed meanwhile.
  nearest: Size,
  // The hop of the last stop that answered meanwhile.
  reach: Size,
  // The same without the probes that may have gone just before the break, or just after it.
  timely_reach: Size,
  // The same without the sweeps at its edges.
  inner_reach: Size,
  // True if the home was busy throughout.
  is_busy: Bool,
} where timely_reach <= reach and inner_reach <= reach

// Sweeps in a row that are dark past the hop `level`. `reaches` has an item for each sweep at its
// edges, and one for the farthest of those between.
data Run {
  level: Size,
  first: Outline,
  nearest: Size,
  sweeps: Int = 0,
  reaches: List<Size> = [],
  is_busy: Bool = true,
}

fn Run.add(edit self, sweep: Outline) {
  @sweeps += 1
  @nearest = min(@nearest, sweep.nearest)
  @is_busy = @is_busy and sweep.is_busy
  @reaches.push(sweep.reach)
  if @reaches.size > 2 * edge_sweeps + 1 {
    inner = @reaches.remove(edge_sweeps)
    @reaches[edge_sweeps] = max(@reaches[edge_sweeps], inner)
  }
}

// Leaves out this many sweeps at its start and its end.
fn Run.reach_without(self, head: Int, tail: Int) -> Size {
  @reaches[head..@reaches.size - tail].max() else panic("some sweeps are left")
}

// A run in which the hop `level` never answered is left to the run at a nearer level.
fn Run.gap(self, last: Outline) -> Gap? {
  if @sweeps < min_sweeps or not @reaches.has(@level) { return none }
  (is_early, is_late) = (@first.head_start > 0s, last.head_start < 0s)
  timely_reach = @reach_without(if is_early { 1 } else { 0 }, if is_late { 1 } else { 0 })
  var inner_reach = @level
  for head in 0..=edge_sweeps {
    for tail in 0..=min(edge_sweeps, @sweeps - min_sweeps - head) {
      inner_reach = min(inner_reach, @reach_without(head, tail))
    }
  }

  Gap {
    first: @first,
    last,
    sweeps: @sweeps,
    nearest: @nearest,
    reach: @level,
    timely_reach,
    inner_reach,
    is_busy: @is_busy,
  }
}

pub type GapFinder { runs: List<Run> = [], previous: Outline? = none }

pub fn GapFinder.new() -> GapFinder { GapFinder {} }

// Takes the target's next sweep, and returns the gaps that ended just before it.
pub fn GapFinder.add(edit self, sweep: Outline, is_new_path: Bool) -> List<Gap> {
  before = replace(edit @previous, sweep) else return []
  can_go_on = sweep.is_dark and not is_new_path
  ended = @runs.filter_map(run => {
    if can_go_on and sweep.reach <= run.level { none } else { run.gap(before) }
  })

  @runs.retain(run => can_go_on and sweep.reach <= run.level)
  if can_go_on {
    for level in sweep.reach..before.second_reach {
      @runs.push(Run { level, first: sweep, nearest: sweep.nearest })
    }
  }

  for edit run in @runs { run.add(sweep) }
  ended
}

// The gaps that the latest sweep is part of.
pub fn GapFinder.unfinished(self) -> List<Gap> {
  last = @previous else return []
  @runs.filter_map(run => run.gap(last))
}
