// Learns which hops of a route neglect probes even when the way to them is clear.
//
// Probes are weighed in trials. A trial goes on while it points to a habit, and otherwise the next
// one starts from nothing, so that neither an old incident nor a long calm can drown the evidence.
import ./entries { Hop }
import ./ledger { Counts, Probe }
import ./tallies { Fate, Symptom, Tally, min_probes }
import ./unsent

// A trial that's still undecided ends here. It's enough to show the least loss that's trouble.
const max_trial_probes = 600

// Every hop's probes. The higher a trial's `number`, the more it takes, since one may be a fluke.
data LossTrial { number: Int = 1, counts: Map<Hop, Counts> = Map() }

// One hop's replies, beside the farthest reply of the same sweeps.
data DelayTrial { number: Int = 1, own: Tally = Tally {}, farthest: Tally = Tally {} }

pub type Habits {
  // The hops that have at some time been seen to lose probes while a later one answered normally.
  pub readonly ignoring: Set<Hop> = Set(),
  // The hops that have at some time been seen to answer late while a later one was prompt.
  pub readonly lazy: Set<Hop> = Set(),
  losses: LossTrial = LossTrial {},
  delays: Map<Hop, DelayTrial> = Map(),
}

pub fn Habits.new() -> Habits { Habits {} }

type Sign = no_habit | maybe_habit | habit

fn weigh(own: Tally, later: Tally, symptom: Symptom, tries: Int) -> Sign {
  if own.is_normal(symptom) or not later.is_normal(symptom) { return :no_habit }
  is_clear = own.is_troubled(symptom) and own.is_clearly_worse(later, symptom, tries)
  if is_clear { :habit } else { :maybe_habit }
}

fn is_over(probes: Int, is_promising: Bool) -> Bool {
  probes >= if is_promising { max_trial_probes } else { min_probes }
}

// Takes a sweep's probes, none of which is still waiting.
pub fn Habits.add_losses(edit self, probes: [Probe]) {
  for probe in probes {
    edit counts = @losses.counts.get_or_insert(probe.hop, Counts {})
    if probe.outcome is :lost { counts.lost += 1 } else { counts.answered += 1 }
  }

  var is_promising = false, most_probes = 0
  for hop, own in @losses.counts {
    most_probes = max(most_probes, own.settled())
    if own.lost == 0 or @ignoring.has(hop) { continue }
    for later_hop, later in @losses.counts {
      if later_hop <= hop { continue }
      matched = unsent.without_unmatched_loss(own, later)
      match weigh(matched, Tally { counts: later }, :loss, @losses.number) {
        :no_habit => {}
        :maybe_habit => is_promising = true
        :habit => @ignoring.add(hop)
      }
    }
  }

  if is_over(most_probes, is_promising) { @losses = LossTrial { number: @losses.number + 1 } }
}

// Takes a sweep's replies. Only those from the same sweep are compared, or a later hop that had
// gone dark would make real delay look like laziness.
pub fn Habits.add_delays(edit self, replies: Map<Hop, Fate>) {
  last_hop = replies.keys().max() else return
  for hop, own in replies {
    edit trial = @delays.get_or_insert(hop, DelayTrial {})
    trial.own.add(own)
    trial.farthest.add(replies[last_hop])
    sign = weigh(trial.own, trial.farthest, :delay, trial.number)
    if sign is :habit { @lazy.add(hop) }
    if is_over(trial.own.evidence(:delay), sign is :maybe_habit) {
      trial = DelayTrial { number: trial.number + 1 }
    }
  }
}
