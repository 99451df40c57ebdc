// All that a log has said so far.
import ./entries { Entry, Event, Hop, Load, ProbeId, Problem }
import ./ledger { Ledger, Outcome, Probe }
import ./timeline { Timeline, max_disorder }
import ./traces { Trace }
import ./zones { Networks }

pub data SkippedLine { number: Int, problem: Problem }

// A line whose time is well ahead of the one before it. It's believed, since it may be the log's
// last, but the next line may show that it was stamped wrongly.
data Leap { entry: Entry, before: Timeline }

pub type History {
  pub readonly timeline: Timeline = Timeline.new(),
  pub readonly ledger: Ledger = Ledger.new(),
  // These are by the name of their target.
  pub readonly traces: Map<Text, Trace> = Map(),
  pub readonly networks: Networks = Networks {},
  // Replies that were late, repeated or to no known probe.
  pub readonly stray_replies: Int = 0,
  pub readonly skipped_lines: Int = 0,
  pub readonly last_skipped: SkippedLine? = none,
  pub readonly line_count: Int = 0,
  load: Load? = none,
  leap: Leap? = none,
}
  // Probes time out by the log's clock.
  claim @ledger.now == @timeline.now
  // Every probe belongs to exactly one target.
  claim every _, trace in @traces {
    every at in trace.probes { at < @ledger.probes.size }
  }
  claim every at in 0..@ledger.probes.size {
    @traces.values().sum(trace => trace.probes.count(own => own == at)) == 1
  }
  claim every _, trace in @traces { trace.agrees_with(@ledger) }
  // It stays with that target.
  claim every method {
    every name, was in old @traces {
      @traces.get(name) is some(trace) and was.probes.is_prefix_of(trace.probes)
    }
  }

pub fn History.new() -> History { History {} }

pub fn History.of(log: Str) -> History {
  var history = History.new()
  for line in log.lines() { history.add_line(line) }
  history
}

// What has become of a probe, once the log has told of `event` at the time `now`.
spec fn outcome_after(probe: Probe, event: Event, now: Duration) -> Outcome {
  if probe.outcome is not :waiting { return probe.outcome }
  if now - probe.sent > 5s { return :lost }
  if event is :reply(id, reply) and id == probe.id and reply.round_trip <= 5s {
    return :answered(reply)
  }

  :waiting
}

// True if the probes that were there before are as they were, apart from what `event` settles.
spec fn settles_probes(before: History, after: History, event: Event) -> Bool {
  before.ledger.probes.size <= after.ledger.probes.size and every at, was in before.ledger.probes {
    after.ledger.probes[at]
      == Probe { ..was, outcome: outcome_after(was, event, after.timeline.now) }
  }
}

spec fn is_free(id: ProbeId, probes: [Probe], now: Duration) -> Bool {
  every probe in probes { probe.id != id or now - probe.sent > 5s }
}

// True if a `sent` event with a free id added its probe, under its target, and nothing else did.
// The earlier probes' times are taken from `after`, since the line may have corrected one.
spec fn adds_probe(before: History, after: History, event: Event) -> Bool {
  (count, now) = (before.ledger.probes.size, after.timeline.now)
  if after.ledger.probes.size < count { return false }
  if event is :sent(id, target, hop) and is_free(id, after.ledger.probes[..count], now) {
    after.ledger.probes.size == count + 1
      and after.ledger.probes[count]
        == Probe { id, sent: now, hop, load: before.load, outcome: :waiting }
      and after.traces.get(target) is some(trace)
      and trace.probes.last() == count
  } else {
    after.ledger.probes.size == count
  }
}

// True if a line with this time shows that the last one was over 5 seconds ahead of both its
// neighbors.
spec fn History.is_corrected_by(self, stamp: Moment) -> Bool {
  @leap is some(leap) and leap.entry.stamp - stamp > 5s
}

pub fn History.add_line(edit self, line: [u8]) {
  // Each probe is filed under its own target, hop and load, and no other line adds one.
  claim if entries.parse(line) returns some(entry) { adds_probe(old self, self, entry.event) }

  // Each reply reaches the ledger, and no other line answers a probe. After a correction, that's
  // true of the corrected history, as `add_entry` claims.
  claim if entries.parse(line) returns some(entry) and not (old self).is_corrected_by(entry.stamp) {
    settles_probes(old self, self, entry.event)
  }

  claim if entries.parse(line) returns some(entry) {
    @load == if entry.event is :load(load) { some(load) } else { old @load }
  }

  claim if entries.parse(line) returns none { identical(@ledger, old @ledger) }
  claim if entries.parse(line) fails {
    identical(@ledger, old @ledger) and @skipped_lines == old @skipped_lines + 1
  }

  // A probe is never left out without a word.
  claim if entries.parse(line) returns some(entry) and entry.event is :sent(_, _, _) {
    @ledger.probes.size + @skipped_lines == (old @ledger).probes.size + old @skipped_lines + 1
  }

  {
    if entries.parse(line) is some(entry) {
      if @leap.take() is some(leap) and leap.entry.stamp - entry.stamp > max_disorder {
        @take_back(leap, entry.stamp)
      }

      @add_entry(entry)
    }
  } catch problem {
    return @skip_line(problem)
  }

  @line_count += 1
}

pub fn History.skip_line(edit self, problem: Problem) {
  @line_count += 1
  @skipped_lines += 1
  @last_skipped = SkippedLine { number: @line_count, problem }
}

// Undoes the time that a wrongly stamped line took, and keeps its event. That came somewhere
// between its neighbors, so a reply counts at the earlier one's time and a probe at the later
// one's, which is `next`. Neither can then be too late.
fn History.take_back(edit self, take leap: Leap, next: Moment) {
  // No probe comes or goes, none becomes lost, and none loses its answer.
  claim @ledger.probes.size == (old @ledger).probes.size
  claim every at, was in (old @ledger).probes {
    probe = @ledger.probes[at]
    (probe.id, probe.hop, probe.load) == (was.id, was.hop, was.load)
      and (was.outcome is :lost or probe.outcome is not :lost)
      and (was.outcome is not :answered(_) or probe.outcome == was.outcome)
  }

  var timeline = take leap.before
  if leap.entry.event is :sent(_, _, _) { timeline.advance(next) }
  if timeline.now > @ledger.now or not @ledger.rewind(timeline.now) { return }
  @timeline = timeline
  if leap.entry.event is :reply(id, reply) and @ledger.answer(id, reply) { @stray_replies -= 1 }
}

fn History.add_entry(edit self, entry: Entry) {
  claim settles_probes(old self, self, entry.event) and adds_probe(old self, self, entry.event)

  if @timeline.is_leap(entry.stamp) { @leap = Leap { entry, before: @timeline } }
  @timeline.advance(entry.stamp)
  @ledger.advance(@timeline.now)
  match entry.event {
    :sent(id, target, hop) => @add_probe(id, target, hop)
    :reply(id, reply) => if not @ledger.answer(id, reply) { @stray_replies += 1 }
    :load(load) => @load = load
    :network(:home, network) => @networks.home.push_unique(network)
    :network(:provider, network) => @networks.provider.push_unique(network)
  }
}

fn History.add_probe(edit self, id: ProbeId, target: Str, hop: Hop) {
  position = @ledger.probes.size
  if not @ledger.send(id, hop, @load) { fail Problem.id_in_use }
  spec before = @traces
  prove before.values().sum(trace => trace.probes.count(own => own == position)) == 0
  @traces.get_or_insert(target, Trace.new()).add(position, @ledger)
  prove every at in 0..position + 1 {
    @traces.values().sum(trace => trace.probes.count(own => own == at))
      == before.values().sum(trace => trace.probes.count(own => own == at))
        + if at == position { 1 } else { 0 }
  }
}
