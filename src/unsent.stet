// The rule that a probe which was never sent rules out nothing.
//
// A prober gives up on a sweep just when probes are being lost. The stops that it then leaves out
// keep their good numbers, though those probes may all have been lost. So this module counts them,
// and keeps them from clearing a stop in each of the places where they otherwise would.
import ./gaps { Gap }
import ./ledger { Counts }
import ./tallies { Reading, Tally }

// Takes how many probes two stops of a path were sent in the same sweeps, and returns how many the
// first went without.
pub fn count(sent: Int, sent_to_other: Int) -> Int { max(sent_to_other - sent, 0) }

// Takes each hop's readings, and compares them with the most probed hop's between their first and
// their last. So a sweep that the period's edge cuts in two doesn't count.
pub fn count_at_each(readings: [List<Reading>]) -> List<Int> {
  fullest = readings.max_by(own => count_direct(own)) else return []
  readings.map(own => {
    (some(first), some(last)) = (own.first(), own.last()) else return 0
    from = fullest.partition_point(reading => reading.sent < first.sent)
    to = fullest.partition_point(reading => reading.sent <= last.sent)
    count(count_direct(own), count_direct(fullest[from..to]))
  })
}

fn count_direct(readings: [Reading]) -> Int { readings.count(reading => not reading.is_aimed_past) }

// In ruling a stop out, and in measuring steady loss, unsent probes count as lost.
pub fn as_lost(tally: Tally, unsent_probes: Int) -> Tally {
  Tally { ..tally, counts: Counts { ..tally.counts, lost: tally.counts.lost + unsent_probes } }
}

// In learning that a stop ignores probes, a later one speaks only for the sweeps that went to it.
// So for each probe that the later one went without, this leaves out a lost one of the stop's own.
pub fn without_unmatched_loss(own: Counts, later: Counts) -> Tally {
  unmatched = count(later.settled(), own.settled())
  Tally { counts: Counts { ..own, lost: max(own.lost - unmatched, 0) } }
}

// In placing an outage, the silence of a hop that the prober never came to shows nothing.
pub fn is_left_out_of(gap: Gap, hop: Int) -> Bool { hop < gap.nearest }
