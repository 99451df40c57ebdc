// Measures the loss that goes on all the time, and says what it would explain.
//
// In hours of slight loss, a far stop is bound to have a bad minute while the stops before it have
// a good one. That minute's own probes then seem to rule them out.
import addr { Addr }
import ./ledger { Counts }
import ./snapshots { Period, Snapshot }
import ./tallies { Tally }

// Steady loss is measured over this much more on each side of a period.
pub const reach = 15m

// One period's probes outside outages, by the path to their stop. It leaves out the stops that are
// silent or known to ignore probes.
pub data Block { period: Period, counts: Map<List<Addr?>, Counts> }

pub fn Block.of(snapshot: Snapshot) -> Block {
  var block = Block { period: snapshot.period, counts: Map() }
  for stop in snapshot.stops {
    if stop.address() is none or stop.ignores_probes { continue }
    counts = snapshot.outside_outages(stop).counts
    if counts.settled() > 0 { block.counts[stop.path] = counts }
  }

  block
}

// What the stop that `path` leads to usually loses.
data Level { path: List<Addr?>, usual: Tally }

// `levels` has the nearest stops first.
pub type SteadyLoss { levels: List<Level> }

// Takes blocks that are in order and don't overlap.
pub fn SteadyLoss.around(blocks: [Block], period: Period) -> SteadyLoss {
  from = blocks.partition_point(block => block.period.end <= period.start() - reach)
  to = blocks.partition_point(block => block.period.end <= period.end + reach)
  var by_stop = Map<List<Addr?>, List<Counts>>()
  for block in blocks[from..to] {
    for path, counts in block.counts { by_stop.get_or_insert(path, []).push(counts) }
  }

  levels = by_stop.map((path, counts) => Level { path, usual: usual_loss(counts) })
  SteadyLoss { levels: levels.sorted_by(level => level.path.size) }
}

// Adds up the best third of a stop's blocks, and each next best that isn't clearly worse than those
// so far. That leaves out a heavy fault, but not the ordinary bad luck that's part of the average.
fn usual_loss(blocks: [Counts]) -> Tally {
  var usual = Tally {}
  for at, counts in blocks.sorted_by(counts => share_lost(Tally { counts })) {
    if 3 * at >= blocks.size and Tally { counts }.is_clearly_worse(usual, :loss) { continue }
    usual.counts.answered += counts.answered
    usual.counts.lost += counts.lost
  }

  usual
}

fn share_lost(tally: Tally) -> F64 { tally.loss() else panic("it has answered or lost probes") }

// The steady loss on the way to one hop of a path. It has to carry on to every later stop, so if
// that hop ignores probes, the nearest stop past it that doesn't stands in. The path's own end is
// what's in question, so neither that nor a stop past it stands in for an earlier one.
fn SteadyLoss.at(self, path: [Addr?], hop: Size) -> Tally? {
  onward = @levels.filter(level => level.path.starts_with(path[..hop]))
  onward.first_where(level => {
    (hop == path.size or not level.path.starts_with(path))
      and not onward.any(other => level.usual.is_clearly_worse(other.usual, :loss))
  })?.usual
}

// True if this stop usually loses clearly more than a later one that answers normally.
pub fn SteadyLoss.is_ignoring(self, path: [Addr?]) -> Bool {
  own = @levels.first_where(level => level.path == path) else return false
  @levels.any(later => {
    later.path.starts_with(path)
      and later.usual.is_normal(:loss)
      and own.usual.is_clearly_worse(later.usual, :loss)
  })
}

// Takes the loss at the stop that `path` leads to. If an earlier stop's steady loss could have
// given it, this returns the hop where that steady loss may begin.
pub fn SteadyLoss.source_of(self, path: [Addr?], loss: Tally) -> Size? {
  claim if result is some(hop) { 1 <= hop < path.size }

  earlier = List.filled_by(path.size - 1, at => @at(path, at + 1))
  enough = try (try earlier.first_where(level => level is some(usual) and usual.could_give(loss)))
  at = try earlier.find_where(
    level => level is some(usual) and not enough.is_clearly_worse(usual, :loss)
  )
  at + 1
}
