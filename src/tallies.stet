// Sums up a stop's probes, and says what counts as normal, as trouble and as a real difference.
import ./entries { Load }
import ./ledger { Counts }

// `extra` is how much longer the reply took than the best on the same route. A long way to a stop
// isn't trouble, so delay is judged by that and not by the round trip.
pub type Fate = waiting | lost | answered(round_trip: Duration, extra: Duration)

// One probe, as its stop sees it. `target` is a position in its snapshot's targets. Only a stop
// that's a target has probes that were aimed past it.
pub data Reading {
  target: Size,
  sent: Duration,
  load: Load?,
  fate: Fate,
  is_aimed_past: Bool = false,
}

pub type Symptom = loss | delay

// Fewer probes than this can't show trouble.
pub const min_probes = 20

// A few lost probes can be a large share of a short period.
const min_lost = 3

pub const normal_loss_percent = 2
const trouble_loss_percent = 5
const normal_extra = 15ms
pub const trouble_extra = 30ms

// How many standard errors apart two averages have to be, for the difference not to be chance.
const min_standard_errors = 3.0

// Anything less likely isn't put down to chance. At each sweep, this comes about once a day.
pub const min_chance = 0.00001

// `round_trip` and `extra` are totals, and `extra_squares` is in square seconds.
pub data Tally {
  counts: Counts = Counts {},
  round_trip: Duration = 0s,
  extra: Duration = 0s,
  extra_squares: F64 = 0.0,
}

pub fn Tally.add(edit self, fate: Fate) {
  // A probe adds one to its own count, and nothing to the others.
  claim @counts == Counts {
    answered: old @counts.answered + if fate is :answered(_, _) { 1 } else { 0 },
    lost: old @counts.lost + if fate is :lost { 1 } else { 0 },
    waiting: old @counts.waiting + if fate is :waiting { 1 } else { 0 },
  }

  match fate {
    :waiting => @counts.waiting += 1
    :lost => @counts.lost += 1
    :answered(round_trip, extra) => {
      @counts.answered += 1
      @round_trip += round_trip
      @extra += extra
      @extra_squares += extra.float_seconds().powi(2)
    }
  }
}

// True if this counts each of these readings once, under its own fate, and nothing else.
pub spec fn Tally.counts_just(self, readings: [Reading]) -> Bool {
  @counts.answered == readings.count(reading => reading.fate is :answered(_, _))
    and @counts.lost == readings.count(reading => reading.fate is :lost)
    and @counts.waiting == readings.count(reading => reading.fate is :waiting)
}

pub fn Tally.of(readings: [Reading], includes: fn(Reading) -> Bool) -> Tally {
  claim result.counts_just(readings.filter(includes))

  var tally = Tally {}
  for reading in readings {
    if includes(reading) { tally.add(reading.fate) }
  }

  tally
}

// The share of the probes that were lost, leaving out those that are still waiting.
pub fn Tally.loss(self) -> F64? {
  if @counts.settled() == 0 { none } else { F64(@counts.lost) / F64(@counts.settled()) }
}

pub fn Tally.average_round_trip(self) -> Duration? {
  if @counts.answered == 0 { none } else { @round_trip / @counts.answered }
}

pub fn Tally.average_extra(self) -> Duration? {
  if @counts.answered == 0 { none } else { @extra / @counts.answered }
}

// How many probes say something about this symptom.
pub fn Tally.evidence(self, symptom: Symptom) -> Int {
  match symptom {
    :loss => @counts.settled()
    :delay => @counts.answered
  }
}

pub fn Tally.is_normal(self, symptom: Symptom) -> Bool {
  match symptom {
    :loss => @counts.answered > 0 and @counts.lost * 100 <= @counts.settled() * normal_loss_percent
    :delay => @average_extra() is some(extra) and extra < normal_extra
  }
}

// With `slight`, any loss that isn't normal counts as trouble.
pub type Threshold = usual | slight

pub fn Tally.is_troubled(self, symptom: Symptom, threshold: Threshold = :usual) -> Bool {
  @evidence(symptom) >= min_probes and match symptom {
    :loss if threshold is :slight => @counts.lost >= min_lost and not @is_normal(:loss)
    :loss =>
      @counts.lost >= min_lost and @counts.lost * 100 >= @counts.settled() * trouble_loss_percent
    :delay => @average_extra() is some(extra) and extra >= trouble_extra
  }
}

// A number for each probe: 1 if it was lost and 0 if not, or its extra delay.
data Sample { size: F64, sum: F64, squares: F64 }

fn Tally.sample(self, symptom: Symptom) -> Sample {
  size = F64(@evidence(symptom))
  match symptom {
    :loss => Sample { size, sum: F64(@counts.lost), squares: F64(@counts.lost) }
    :delay => Sample { size, sum: @extra.float_seconds(), squares: @extra_squares }
  }
}

// True if this is at least twice as bad as the other, and by more than chance would explain. That's
// a z-test, with the variance of the two samples taken together. If this is one of several `tries`
// at finding a difference, the bar is raised so that a fluke is no likelier in all than in one.
pub fn Tally.is_clearly_worse(self, other: Tally, symptom: Symptom, tries: Int = 1) -> Bool {
  require tries >= 1

  if @evidence(symptom) == 0 or other.evidence(symptom) == 0 { return false }
  (worse, better) = (@sample(symptom), other.sample(symptom))
  (high, low) = (worse.sum / worse.size, better.sum / better.size)
  size = worse.size + better.size
  variance = (worse.squares + better.squares) / size - ((worse.sum + better.sum) / size).powi(2)
  squared_error = variance * (1.0 / worse.size + 1.0 / better.size)
  high > low
    and high >= 2.0 * low
    and (high - low).powi(2)
      >= (min_standard_errors.powi(2) + 2.0 * F64(tries).ln()) * squared_error
}

// True if loss at this rate has at least `min_chance` of taking as many of the other's probes as
// were lost, or more.
pub fn Tally.could_give(self, other: Tally) -> Bool {
  (some(rate), some(seen)) = (@loss(), other.loss()) else return false
  if rate >= seen { return true }
  if @counts.lost == 0 { return false }

  // These are the terms of the binomial distribution, each worked out from the one before.
  (lost, answered) = (F64(other.counts.lost), F64(other.counts.answered))
  ways = (lost + answered + 1.0).ln_gamma() - (lost + 1.0).ln_gamma() - (answered + 1.0).ln_gamma()
  var term = (ways + lost * rate.ln() + answered * (1.0 - rate).ln()).exp()
  var chance = 0.0
  var more = 0.0
  while chance + term > chance {
    chance += term
    term *= (answered - more) / (lost + more + 1.0) * rate / (1.0 - rate)
    more += 1.0
  }

  chance >= min_chance
}
