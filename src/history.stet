// All that a log has said so far.
import ./entries { Entry, Hop, Load, ProbeId, Problem }
import ./ledger { Ledger }
import ./routes { Trace }
import ./timeline { Timeline }
import ./zones { Networks }

pub data SkippedLine { number: Int, problem: Problem }

pub type History {
  pub readonly timeline: Timeline = Timeline.new(),
  pub readonly ledger: Ledger = Ledger.new(),
  // These are by the name of their target.
  pub readonly traces: Map<Text, Trace> = Map(),
  pub readonly networks: Networks = Networks {},
  // Replies that were late, repeated or to no known probe.
  pub readonly stray_replies: Int = 0,
  pub readonly skipped_lines: Int = 0,
  pub readonly last_skipped: SkippedLine? = none,
  line_count: Int = 0,
  load: Load? = none,
}

pub fn History.new() -> History { History {} }

pub fn History.of(log: Str) -> History {
  var history = History.new()
  for line in log.lines() { history.add_line(line) }
  history
}

pub fn History.add_line(edit self, line: [u8]) {
  {
    if entries.parse(line) is some(entry) { @add_entry(entry) }
  } catch problem {
    return @skip_line(problem)
  }

  @line_count += 1
}

pub fn History.skip_line(edit self, problem: Problem) {
  @line_count += 1
  @skipped_lines += 1
  @last_skipped = SkippedLine { number: @line_count, problem }
}

fn History.add_entry(edit self, entry: Entry) {
  @timeline.advance(entry.stamp)
  @ledger.advance(@timeline.now)
  match entry.event {
    :sent(id, target, hop) => @add_probe(id, target, hop)
    :reply(id, reply) => if not @ledger.answer(id, reply) { @stray_replies += 1 }
    :load(load) => @load = load
    :network(:home, network) => @networks.home.push_unique(network)
    :network(:provider, network) => @networks.provider.push_unique(network)
  }
}

fn History.add_probe(edit self, id: ProbeId, target: Str, hop: Hop) {
  position = @ledger.probes.size
  if not @ledger.send(id, hop, @load) { fail Problem.id_in_use }
  @traces.get_or_insert(target, Trace.new()).add(position, @ledger)
}
