// Measures the loss that goes on all the time, and says what it would explain.
//
// In hours of slight loss, a far stop is bound to have a bad minute while the stops before it have
// a good one. That minute's own probes then seem to rule them out.
import addr { Addr }
import ./cuts { outside_outages }
import ./ledger { Counts }
import ./periods { Period }
import ./snapshots { Snapshot }
import ./tallies { Tally }
import ./unsent

// Steady loss is measured over this much more on each side of a period.
pub const reach = 15m

// One period's probes outside outages, by the path to their stop, unless that's silent. `ignoring`
// has the stops that are known to ignore probes.
pub data Block {
  period: Period,
  counts: Map<List<Addr?>, Counts> = Map(),
  ignoring: Set<List<Addr?>> = Set(),
}

pub fn Block.of(snapshot: Snapshot) -> Block {
  var block = Block { period: snapshot.period }
  for stop in snapshot.stops {
    if stop.address() is none { continue }
    if stop.ignores_probes { block.ignoring.add(stop.path) }
    counts = unsent.as_lost(outside_outages(snapshot, stop), stop.unsent).counts
    if counts.settled() > 0 { block.counts[stop.path] = counts }
  }

  block
}

// What the stop that `path` leads to usually loses.
data Level { path: List<Addr?>, usual: Tally }

// `levels` has the nearest stops first.
pub type SteadyLoss { levels: List<Level> }

// Takes blocks that are in order and don't overlap.
pub fn SteadyLoss.around(blocks: [Block], period: Period) -> SteadyLoss {
  from = blocks.partition_point(block => block.period.end <= period.start() - reach)
  to = blocks.partition_point(block => block.period.end <= period.end + reach)
  var by_stop = Map<List<Addr?>, List<Counts>>(), ignoring = Set<List<Addr?>>()
  for block in blocks[from..to] {
    ignoring.add_all(block.ignoring)
    for path, counts in block.counts { by_stop.get_or_insert(path, []).push(counts) }
  }

  var levels = by_stop.map((path, counts) => Level { path, usual: usual_loss(counts) })

  // Hours of slight loss can make a stop seem to have that habit, so it counts only while it shows.
  levels.retain(level => not (ignoring.has(level.path) and level.usual.is_troubled(:loss)))
  SteadyLoss { levels: levels.sorted_by(level => level.path.size) }
}

// Adds up the best third of a stop's blocks, and each next best that isn't clearly worse than those
// so far. That leaves out a heavy fault, but not the ordinary bad luck that's part of the average.
fn usual_loss(blocks: [Counts]) -> Tally {
  var usual = Tally {}
  for at, counts in blocks.sorted_by(counts => share_lost(Tally { counts })) {
    if 3 * at >= blocks.size and Tally { counts }.is_clearly_worse(usual, :loss) { continue }
    usual.counts.answered += counts.answered
    usual.counts.lost += counts.lost
  }

  usual
}

fn share_lost(tally: Tally) -> F64 { tally.loss() else panic("it has answered or lost probes") }

// Among all the pairs of stops, some are bound to differ by luck.
fn SteadyLoss.is_worse(self, a: Tally, b: Tally) -> Bool {
  a.is_clearly_worse(b, :loss, tries: @levels.size.pow(2))
}

// The steady loss on the way to one hop of a path. It has to carry on to every later stop, so if
// that hop ignores probes, the nearest stop past it that doesn't stands in. The path's own end is
// what's in question, so neither that nor a stop past it stands in for an earlier one.
fn SteadyLoss.at(self, path: [Addr?], hop: Size) -> Tally? {
  onward = @levels.filter(level => level.path.starts_with(path[..hop]))
  onward.first_where(level => {
    (hop == path.size or not level.path.starts_with(path))
      and not onward.any(other => @is_worse(level.usual, other.usual))
  })?.usual
}

// True if this stop usually loses clearly more than a later one that answers normally.
pub fn SteadyLoss.is_ignoring(self, path: [Addr?]) -> Bool {
  own = @levels.first_where(level => level.path == path) else return false
  @levels.any(later => {
    later.path.starts_with(path)
      and later.usual.is_normal(:loss)
      and own.usual.is_clearly_worse(later.usual, :loss)
  })
}

// Takes the loss at the stop that `path` leads to. If an earlier stop's steady loss could have
// given it, this returns the hop where that steady loss may begin.
pub fn SteadyLoss.source_of(self, path: [Addr?], loss: Tally) -> Size? {
  claim if result is some(hop) { 1 <= hop < path.size }

  earlier = List.filled_by(path.size - 1, at => @at(path, at + 1))
  enough = try (try earlier.first_where(level => level is some(usual) and usual.could_give(loss)))
  at = try earlier.find_where(level => level is some(usual) and not @is_worse(enough, usual))
  at + 1
}

// The hop whose steady loss one period's loss is put down to, which may be its own stop. Even a
// little steady loss could give a period's. So if it gets clearly worse farther on, and the period
// lost at least that much, this is the farther stop.
pub fn SteadyLoss.main_source_of(self, path: [Addr?], loss: Tally) -> Size? {
  var source = @source_of(path, loss) else {
    own = try @at(path, path.size)
    return if not own.is_troubled(:loss) and own.could_give(loss) { path.size } else { none }
  }

  for hop in source + 1..=path.size {
    (some(earlier), some(usual)) = (@at(path, source), @at(path, hop)) else continue
    if @is_worse(usual, earlier) and share_lost(usual) <= share_lost(loss) { source = hop }
  }

  source
}
