// Every probe that has been sent, and what became of it.
import ./entries { Hop, Load, ProbeId, Reply }

// A probe that has had no reply for longer than this is lost.
pub const timeout = 5s

pub type Outcome = waiting | answered(Reply) | lost

// `sent` is on the ledger's clock. `load` is none if the log hadn't said yet.
pub data Probe { id: ProbeId, sent: Duration, hop: Hop, load: Load?, outcome: Outcome }

pub data Counts { answered: Size = 0, lost: Size = 0, waiting: Size = 0 }

pub fn Counts.sent(self) -> Int { @answered + @lost + @waiting }

// How many probes have been either answered or lost.
pub fn Counts.settled(self) -> Int { @answered + @lost }

pub type Ledger {
  // These are in the order they were sent.
  pub readonly probes: List<Probe> = [],
  pub readonly counts: Counts = Counts {},
  pub readonly now: Duration = 0s,
  // How many probes are past their timeout. Their ids are free again.
  expired: Size = 0,
  // The position of each of the other probes.
  positions: Map<ProbeId, Size> = Map(),
  // The time before the latest advance, which is the only one that can be taken back.
  pub readonly previous: Duration = 0s,
  // How many probes had expired by then. Their outcomes are final.
  pub readonly closed: Size = 0,
}
  // Every probe is counted exactly once, under its own outcome.
  claim @counts.answered == @probes.count(probe => probe.outcome is :answered(_))
  claim @counts.lost == @probes.count(probe => probe.outcome is :lost)
  claim @counts.waiting == @probes.count(probe => probe.outcome is :waiting)
  claim @counts.answered + @counts.lost + @counts.waiting == @probes.size
  // No probe is left waiting beyond the timeout.
  claim every probe in @probes {
    if probe.outcome is :waiting { @now - probe.sent <= timeout }
  }
  // None is lost before it.
  claim every at, probe in @probes {
    if probe.outcome is :lost { at < @expired }
  }
  claim every at, probe in @probes {
    if at < @expired { probe.outcome is not :waiting }
  }
  claim @closed <= @expired <= @probes.size and @previous <= @now
  claim every probe in @probes { probe.sent <= @now }
  claim every later in 0..@probes.size {
    every earlier in 0..later { @probes[earlier].sent <= @probes[later].sent }
  }
  // `positions` has just the probes that were sent within the timeout, so a reply can find its own.
  claim every id, at in @positions { @expired <= at < @probes.size and @probes[at].id == id }
  claim every at in @expired..@probes.size { @positions.get(@probes[at].id) == at }
  claim every at, probe in @probes { (at < @expired) == (@now - probe.sent > timeout) }
  claim every probe in @probes[..@closed] { @previous - probe.sent > timeout }
  claim every later in @closed..@expired {
    every earlier in @closed..later { @probes[earlier].id != @probes[later].id }
  }

pub fn Ledger.new() -> Ledger { Ledger {} }

// Adds a probe that's sent now. Returns false if a probe that hasn't expired has its id.
pub fn Ledger.send(edit self, id: ProbeId, hop: Hop, load: Load?) -> Bool {
  claim result == every was in old @probes { was.id != id or @now - was.sent > timeout }
  claim @now == old @now
  claim if result {
    @probes == old @probes + [Probe { id, sent: @now, hop, load, outcome: :waiting }]
  } else {
    @probes == old @probes
  }

  if @positions.has(id) { return false }
  @positions[id] = @probes.size
  @probes.push(Probe { id, sent: @now, hop, load, outcome: :waiting })
  @counts.waiting += 1
  true
}

// Returns false if the reply is late, repeats an earlier one, or is to a probe that wasn't sent.
pub fn Ledger.answer(edit self, id: ProbeId, reply: Reply) -> Bool {
  // A reply answers at most one waiting probe, which has its id, and never changes one that's
  // answered or lost.
  claim @probes.size == (old @probes).size
  claim @counts.answered == old @counts.answered + if result { 1 } else { 0 }
  claim every at, was in old @probes {
    @probes[at] == was
      or (was.outcome is :waiting
        and was.id == id
        and @probes[at] == Probe { ..was, outcome: :answered(reply) })
  }

  // A reply that comes in time is never turned away.
  claim every at, was in old @probes {
    if was.id == id and was.outcome is :waiting and reply.round_trip <= timeout {
      result and @probes[at].outcome == :answered(reply)
    }
  }

  claim if not result { @probes == old @probes }
  claim if result { reply.round_trip <= timeout }

  at = @positions.get(id) else return false
  if @probes[at].outcome is not :waiting or reply.round_trip > timeout { return false }
  @probes[at].outcome = :answered(reply)
  @counts.waiting -= 1
  @counts.answered += 1
  true
}

// Moves the clock forward, and gives up on the probes that have waited too long.
pub fn Ledger.advance(edit self, time: Duration) {
  // Only a probe that has waited longer than the timeout becomes lost, and nothing else changes.
  claim @probes.size == (old @probes).size
  claim every at, was in old @probes {
    @probes[at] == was
      or (was.outcome is :waiting
        and @now - was.sent > timeout
        and @probes[at] == Probe { ..was, outcome: :lost })
  }

  claim @now == max(old @now, time) and @previous == old @now and @closed >= old @closed

  (@previous, @closed) = (@now, @expired)
  @now = max(@now, time)
  while @expired < @probes.size and @now - @probes[@expired].sent > timeout {
    if @probes[@expired].outcome is :waiting {
      @probes[@expired].outcome = :lost
      @counts.waiting -= 1
      @counts.lost += 1
    }

    _ = @positions.swap_remove(@probes[@expired].id)
    @expired += 1
  }
}

// Sets the clock back to `time`, because the latest advance went too far. A probe that has been
// sent since then counts as sent at that time. Returns false, and changes nothing, if two probes
// would then be using one id.
pub fn Ledger.rewind(edit self, time: Duration) -> Bool {
  require @previous <= time <= @now

  claim if result { @now == time } else { identical(self, old self) }
  claim @probes.size == (old @probes).size and @closed == old @closed

  // A lost probe goes back to waiting if its time isn't up after all, and no other outcome changes.
  claim every at, was in old @probes {
    sent = min(was.sent, @now)
    @probes[at] == Probe {
      ..was,
      sent,
      outcome: if was.outcome is :lost and @now - sent <= timeout { :waiting } else { was.outcome },
    }
  }

  if @probes[@closed..@expired].any(
    probe => time - probe.sent <= timeout and @positions.has(probe.id)
  ) {
    return false
  }

  @now = time
  for at in @closed..@probes.size { @probes[at].sent = min(@probes[at].sent, time) }
  while @expired > @closed and time - @probes[@expired - 1].sent <= timeout {
    @expired -= 1
    if @probes[@expired].outcome is :lost {
      @probes[@expired].outcome = :waiting
      @counts.lost -= 1
      @counts.waiting += 1
    }

    @positions[@probes[@expired].id] = @expired
  }

  true
}
