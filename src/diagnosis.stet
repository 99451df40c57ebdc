// Works out what a snapshot means: whether there's trouble, and whose it is.
import ./blame
import ./outages { Outage }
import ./sites { Site }
import ./snapshots { Snapshot, Target }
import ./stops { Stop }
import ./tallies { Symptom, Threshold, min_probes }
import ./timing
import ./trees { goes_through, is_beyond, is_tree, later_stops, previous_stop, zones_lead_outward }
import ./zones { Zone, ZoneRange }

// How trouble relates to the home's own traffic. It's `maybe_when_busy` if it shows while the home
// is busy, but the probes can't settle whether that's why.
pub type LoadLink = only_when_busy | maybe_when_busy | also_when_idle | unknown

// Trouble that begins somewhere in `zones`. Its stops are positions in its snapshot's list.
pub data Finding {
  symptom: Symptom,
  // The stop that's blamed, and the stops where the trouble may begin, which end with that one.
  origin: Size,
  suspects: List<Size>,
  // The nearest stop that isn't ruled out. It's left out of the suspects if it only ignores probes.
  earliest_stop: Size,
  zones: ZoneRange,
  load_link: LoadLink,
  // If no later stop shows the symptom, the origin might just be neglecting probes.
  is_confirmed: Bool,
}

pub fn Finding.site(self, stops: [Stop]) -> Site {
  Site { path: stops[@origin].path, earliest_hop: stops[@earliest_stop].hop() }
}

// With `lapse`, no stop is blamed, but probes didn't get to some target. `outage` is for one that
// loses too few of the period's probes to be trouble.
// `unanswered` means that some target has never answered on its path, and `slight` that something
// continues downstream but is too small to call trouble. With `partly_judged`, some targets are
// fine and the others have had too few probes. `trouble_past_it` is for a target that's shown
// alone, and whose own probes can't rule out another path's trouble.
pub type Verdict =
  | no_probes
  | too_few_probes
  | trouble
  | lapse
  | outage
  | unanswered
  | trouble_past_it
  | slight
  | partly_judged
  | calm

// `findings` has the confirmed ones first, and then goes from the home outward.
pub data Diagnosis { snapshot: Snapshot, findings: List<Finding>, verdict: Verdict }

pub spec fn answers_normally(stop: Stop) -> Bool {
  stop.total.counts.answered > 0 and stop.total.counts.lost * 49 <= stop.total.counts.answered
}

spec fn drops_probes(stop: Stop) -> Bool {
  counts = stop.total.counts
  stop.ignores_probes
    or (counts.answered + counts.lost >= 20
      and counts.lost >= 3
      and counts.lost * 19 >= counts.answered)
}

// True if the finding has the zone of every stop from its earliest to its origin. The exception is
// trouble on the home's own line that comes only when the home is busy.
spec fn leaves_out_no_zone(stops: [Stop], finding: Finding) -> Bool {
  every at, stop in stops {
    if at == finding.origin
        or (finding.earliest_stop <= at and is_beyond(stops, finding.origin, at)) {
      finding.zones.has(stop.zone)
        or (finding.load_link is :only_when_busy
          and finding.zones.nearest is :home
          and finding.zones.farthest is :home)
    }
  }
}

spec fn is_prompt_when_idle(stop: Stop) -> Bool {
  stop.idle.counts.answered > 0 and stop.idle.extra / stop.idle.counts.answered < 30ms
}

// Delay that shows outside the home is put down to the home alone only if that stop has answered
// while the home was idle, and was then under 30 ms late on average.
spec fn is_fair_to_home(stops: [Stop], around: [Stop], finding: Finding) -> Bool {
  origin = stops.get(finding.origin) else return false
  if finding.symptom is :delay and finding.zones.farthest is :home and origin.zone is not :home {
    is_prompt_when_idle(around.first_where(stop => stop.path == origin.path) else origin)
  } else {
    true
  }
}

pub spec fn tells_of(verdict: Verdict, outage: Outage) -> Bool {
  verdict is :trouble | :lapse | :outage
    or (verdict is :slight and outage.standing is :part_of_loss)
}

// `around` may have the stops of a longer period, to compare busy with idle in that one instead.
pub fn diagnose(take snapshot: Snapshot, around: [Stop] = []) -> Diagnosis {
  proved require is_tree(snapshot.stops) and zones_lead_outward(snapshot.stops)
  claim identical(result.snapshot, old snapshot)

  // A stop is never blamed for loss when a stop that's reached through it has answered at least 98%
  // of its probes.
  claim every finding in result.findings {
    every later in result.snapshot.stops {
      if finding.symptom is :loss and goes_through(later, result.snapshot.stops[finding.origin]) {
        not answers_normally(later)
      }
    }
  }

  claim every finding in result.findings {
    not result.snapshot.is_cleared_by_whole_tree(
      result.snapshot.stops[finding.origin],
      finding.symptom,
    )
  }

  // Nor is a stop that ignores probes so much as a suspect then.
  claim every finding in result.findings {
    every at in finding.suspects {
      every later in result.snapshot.stops {
        if finding.symptom is :loss
            and drops_probes(result.snapshot.stops[at])
            and goes_through(later, result.snapshot.stops[at]) {
          not answers_normally(later)
        }
      }
    }
  }

  claim every finding in result.findings { leaves_out_no_zone(result.snapshot.stops, finding) }
  claim every finding in result.findings { is_fair_to_home(result.snapshot.stops, around, finding) }

  // The all-clear is given only if every path ends at a stop that has answered and can be judged.
  claim every stop in result.snapshot.stops {
    if result.verdict is :calm and not result.snapshot.targets_at(stop).is_empty() {
      stop.address() is not none and stop.direct.counts.answered + stop.direct.counts.lost >= 20
    }
  }

  // A target that probes didn't get to is an incident, whatever the stops' numbers are.
  claim if not result.snapshot.lapses.is_empty() {
    result.verdict is :trouble | :lapse and not result.is_calm()
  }

  // So is an outage, though one that's part of some loss may be told as slight loss.
  claim every outage in result.snapshot.outages {
    tells_of(result.verdict, outage) and not result.is_calm()
  }

  var findings = findings_of(snapshot, around, :loss) + findings_of(snapshot, around, :delay)
  findings.sort_by(finding => (not finding.is_confirmed, Int(finding.zones.nearest)))
  verdict = verdict_of(snapshot, findings)
  Diagnosis { snapshot, findings, verdict }
}

fn findings_of(snapshot: Snapshot, around: [Stop], symptom: Symptom) -> List<Finding> {
  blame.origins(snapshot, symptom)
    .map(origin => finding_at(snapshot.stops, around, origin, symptom))
}

fn finding_at(stops: [Stop], around: [Stop], origin: Size, symptom: Symptom) -> Finding {
  claim result.origin == origin and result.symptom == symptom
  claim every at in result.suspects {
    at < stops.size
      and (at == origin or symptom is :delay or blame.may_be_named_for_loss(stops, at))
  }

  claim if is_tree(stops) and zones_lead_outward(stops) { leaves_out_no_zone(stops, result) }
  claim is_fair_to_home(stops, around, result)

  // It takes a second machine to show that trouble continues.
  claim if result.is_confirmed {
    any at, later in stops {
      is_beyond(stops, at, origin)
        and later.address() is not none
        and later.address() != stops[origin].address()
    }
  }

  // The stops before the earliest are left out only because the probes rule out the last of them.
  claim result.earliest_stop == origin or is_beyond(stops, origin, result.earliest_stop)
  claim if previous_stop(stops, result.earliest_stop) is some(before) {
    stops[before].address() is not none
      and blame.is_ruled_out(stops, before, stops[origin], symptom)
  }

  earliest = blame.earliest_start(stops, origin, symptom)
  suspects = blame.suspects(stops, earliest, origin, symptom)
  position = around.find_where(stop => stop.path == stops[origin].path)
  wider = if position is none { stops } else { around }
  compared = wider[position else origin]
  var load_link = load_link_of(compared, symptom, stops[origin].threshold)
  var nearest = stops[earliest].zone, farthest = stops[origin].zone

  if is_on_home_line(stops, earliest) {
    if load_link is :only_when_busy
        and (spares_a_path(wider, compared, symptom) or not timing.delay_follows_load(compared)) {
      load_link = :maybe_when_busy
    }

    if load_link is :only_when_busy | :maybe_when_busy { nearest = :home }
    if load_link is :only_when_busy { farthest = :home }
  }

  // A target also answers the probes that are aimed past it.
  is_confirmed = later_stops(stops, origin).any(later => {
    later.address() is not none
      and later.address() != stops[origin].address()
      and later.total.evidence(symptom) > 0
  })

  Finding {
    symptom,
    origin,
    suspects,
    earliest_stop: earliest,
    zones: ZoneRange { nearest, farthest },
    load_link,
    is_confirmed,
  }
}

// When the home fills its own line, the queue first shows at the provider's end of it.
fn is_on_home_line(stops: [Stop], at: Size) -> Bool {
  previous_stop(stops, at).map(before => stops[before].zone) is none | some(:home)
}

// The same finding, but with no stop ruled out from this hop of its path on.
pub fn Finding.reaching_back_to(self, stops: [Stop], hop: Size) -> Finding {
  // The same stop is blamed, and no zone is lost.
  claim result.origin == @origin and result.zones.farthest == @zones.farthest
  claim Int(result.zones.nearest) <= Int(@zones.nearest)
  claim stops[result.earliest_stop].hop() <= hop
    or previous_stop(stops, result.earliest_stop) is none
  claim Int(result.zones.nearest) <= Int(stops[result.earliest_stop].zone)
  claim every at in result.suspects {
    at == @origin or @symptom is :delay or blame.may_be_named_for_loss(stops, at)
  }

  var earliest = @earliest_stop
  while stops[earliest].hop() > hop and previous_stop(stops, earliest) is some(before) {
    earliest = before
  }

  may_be_load =
    @load_link is :only_when_busy | :maybe_when_busy and is_on_home_line(stops, earliest)
  nearest: Zone = if may_be_load {
    :home
  } else {
    zones.nearer(@zones.nearest, stops[earliest].zone)
  }

  Finding {
    ..self,
    earliest_stop: earliest,
    suspects: blame.suspects(stops, earliest, @origin, @symptom),
    zones: ZoneRange { ..@zones, nearest },
  }
}

fn load_link_of(stop: Stop, symptom: Symptom, threshold: Threshold) -> LoadLink {
  if stop.idle.is_troubled(symptom, threshold) { return :also_when_idle }

  // A full queue delays probes before it drops them, so loss alone may be a coincidence.
  is_queueing = stop.busy.is_clearly_worse(stop.idle, :delay)

  // A few probes never count as trouble, however bad they are.
  is_idle_clear = stop.idle.evidence(symptom) >= min_probes or stop.idle.is_normal(symptom)
  if is_queueing and is_idle_clear and stop.busy.is_clearly_worse(stop.idle, symptom) {
    return :only_when_busy
  }

  if stop.busy.evidence(symptom) == 0 or stop.busy.is_normal(symptom) { return :unknown }
  :maybe_when_busy
}

// True if some stop outside the home stays normal while the home is busy. A full line spares none.
fn spares_a_path(stops: [Stop], origin: Stop, symptom: Symptom) -> Bool {
  stops.any(other => {
    other.zone is not :home
      and other.busy.is_normal(symptom)
      and origin.busy.is_clearly_worse(other.busy, symptom, tries: stops.size)
  })
}

pub fn verdict_of(snapshot: Snapshot, findings: [Finding]) -> Verdict {
  if not findings.is_empty() { return :trouble }
  if not snapshot.lapses.is_empty() { return :lapse }
  if snapshot.outages.any(outage => outage.standing is not :part_of_loss) { return :outage }
  if not snapshot.outages.is_empty() { return :slight }
  if snapshot.stops.is_empty() { return :no_probes }
  if has_end(snapshot, :unjudged) and not has_end(snapshot, :reached) { return :too_few_probes }
  if has_end(snapshot, :silent) { return :unanswered }
  if has_slight_trouble(snapshot) { return :slight }
  if has_end(snapshot, :unjudged) { :partly_judged } else { :calm }
}

// What the probes show of a stop where a path ends.
type End = unjudged | silent | reached

fn end_at(stop: Stop) -> End {
  if stop.direct.counts.settled() < min_probes { return :unjudged }
  if stop.address() is none { :silent } else { :reached }
}

fn has_end(snapshot: Snapshot, end: End) -> Bool {
  snapshot.stops.any(stop => end_at(stop) == end and not snapshot.targets_at(stop).is_empty())
}

// The targets that have been judged, as the all-clear requires of them all.
pub fn judged_targets(snapshot: Snapshot) -> List<Target> {
  snapshot.stops.flat_map(stop => if end_at(stop) is :reached {
    snapshot.targets_at(stop)
  } else {
    []
  })
}

pub fn has_slight_trouble(snapshot: Snapshot) -> Bool {
  for at in 0..snapshot.stops.size {
    if Symptom.all.any(symptom => own_role(snapshot, at, symptom) is :slight) { return true }
  }

  false
}

// True if probes are getting through to some target, and there's no trouble.
pub fn Diagnosis.is_calm(self) -> Bool {
  @findings.is_empty()
    and @verdict is not :trouble_past_it
    and @snapshot.lapses.is_empty()
    and @snapshot.outages.is_empty()
    and has_end(@snapshot, :reached)
}

// A stop's part in one symptom. `harmless` is a stop whose numbers are bad, but that later stops
// clear.
pub type Role = origin | suspect | downstream | silent | harmless | slight | unjudged | normal

pub fn Diagnosis.role(self, at: Size, symptom: Symptom) -> Role {
  stops = @snapshot.stops
  if @has_finding(symptom, finding => finding.origin == at) { return :origin }
  if @has_finding(symptom, finding => finding.suspects.has(at)) { return :suspect }
  if stops[at].address() is not none
      and @has_finding(symptom, finding => stops[at].path.starts_with(stops[finding.origin].path)) {
    return :downstream
  }

  own_role(@snapshot, at, symptom)
}

fn Diagnosis.has_finding(self, symptom: Symptom, matches: fn(Finding) -> Bool) -> Bool {
  @findings.any(finding => finding.symptom == symptom and matches(finding))
}

fn own_role(snapshot: Snapshot, at: Size, symptom: Symptom) -> Role {
  stop = snapshot.stops[at]
  if stop.direct.counts.settled() < min_probes { return :unjudged }
  if stop.address() is none { return :silent }
  if stop.total.is_normal(symptom) { return :normal }
  if stop.total.evidence(symptom) < min_probes { return :unjudged }
  if blame.is_cleared(snapshot, at, symptom) { :harmless } else { :slight }
}
