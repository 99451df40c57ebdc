// Says where each target's gaps begin, and joins those that are one outage.
import addr { Addr }
import ./entries { Hop }
import ./gaps { Gap, Outline }
import ./history { History }
import ./sites { Site, shared_hops }
import ./tallies { Tally, min_chance, normal_loss_percent }
import ./unsent
import ./zones { ZoneRange }

// One target's gap, and where that begins.
pub data Part {
  target: Text,
  gap: Gap,
  site: Site,
  zones: ZoneRange,
  // True if it's on the home's own line, and the home was busy throughout.
  may_be_load: Bool,
  // How many replies it cost, from the stops that would have answered.
  missed: Int,
}

// True if it left this hop dark, on the way to one of these targets.
pub fn Part.cuts_off(self, targets: [Text], hop: Size) -> Bool {
  @gap.reach < hop and targets.has(@target)
}

// Whether the loss at an outage's time would explain it. Only `judging.for_showing` asks that.
// Until then it's `unweighed`, and a verdict treats it as an outage on its own.
pub type Standing = unweighed | on_its_own | part_of_loss

// `leads` are the parts that place it, since no other part narrows them down.
pub data Outage {
  start: Duration,
  parts: List<Part>,
  leads: List<Part>,
  standing: Standing = :unweighed,
}

pub fn Outage.zones(self) -> ZoneRange { ZoneRange.around(@leads.map(lead => lead.zones)) }

pub fn Outage.sites(self) -> List<Site> { Set.of(@leads.map(lead => lead.site)).keys() }

pub fn Outage.targets(self) -> List<Text> { Set.of(@parts.map(part => part.target)).keys() }

pub fn Outage.meets(self, site: Site) -> Bool { @leads.any(lead => lead.site.meets(site)) }

// What there is of it on the way to one target, whose path this is. Others that went dark at the
// same stop or sooner help to place it. They stand in if the target's own sweeps missed it.
pub fn Outage.toward(self, target: Str, path: [Addr?]) -> Outage? {
  claim if @parts.any(part => part.target == target) { result?.standing == @standing }

  own = @parts.filter(part => part.target == target)
  on_the_way = @parts.filter(part => {
    if own.is_empty() { return path.starts_with(part.site.path) }
    own.any(other => other.site.path.starts_with(part.site.path))
  })

  if on_the_way.is_empty() { return none }
  outage = Outage { ..as_one(on_the_way), standing: @standing }
  if own.is_empty() {
    outage
  } else {
    Outage { ..outage, start: own[0].gap.first.start, parts: own }
  }
}

// Heavy loss now and then takes every probe to the farthest stops. This is true if it's that
// likely to have done so here. `loss` is at the stop that `path` leads to.
pub fn Outage.may_be_chance(self, path: [Addr?], loss: Tally) -> Bool {
  by_target = @parts.group_by(part => part.target).values()
  missed = by_target.filter_map(parts => parts.map(part => part.missed).max()).sum()
  @leads.all(lead => lead.site.path.starts_with(path))
    and loss.is_troubled(:loss)
    and loss.loss() is some(share)
    and share.pow(F64(missed)) >= min_chance
}

// Other targets' probes are read only this far outside a period, since an outage can last hours.
pub const margin = 1m

// The outages that have a probe from the time `start` up to `end`, oldest first.
pub fn between(history: History, start: Duration, end: Duration) -> List<Outage> {
  var parts = List<Part>()
  for target, trace in history.traces {
    for gap in trace.gaps_between(start, end, history.ledger) {
      if of_gap(history, target, gap, start - margin, end + margin) is some(part) {
        parts.push(part)
      }
    }
  }

  joined(parts)
}

// Places one target's gap, with the help of the others' probes from `start` to `end`. Returns none
// if they show that its stops were only ignoring it.
pub fn of_gap(history: History, target: Str, gap: Gap, start: Duration, end: Duration) -> Part? {
  route = history.traces[target].route_of(gap.first.index, history.ledger)
  path = route.path_to(route.target?.hop else route.last_new_hop())
  others = witnessed(history, target, path, max(gap.first.end, start), min(gap.last.start, end))
  ignoring = route.habits.ignoring.union(others.ignoring)
  site = try site_of(path, gap, others.passed, ignoring)
  on_path = zones.of_path(path, history.networks)
  may_be_load = gap.is_busy and on_path.get(site.earliest_hop - 2) == :home
  stops = List.filled_by(path.size, at => Hop(at + 1))
  missed =
    gap.sweeps * stops.count(hop => hop > gap.reach and is_reliable(path, hop, gap, ignoring))
  Part { target, gap, zones: zones_of(site, on_path, may_be_load), site, may_be_load, missed }
}

// True if this hop would have answered during the gap, had the way to it been clear.
fn is_reliable(path: [Addr?], hop: Hop, gap: Gap, ignoring: Set<Hop>) -> Bool {
  path[hop - 1] is not none and not unsent.is_left_out_of(gap, hop) and not ignoring.has(hop)
}

// Other targets' probes got through as far as the hop `passed`.
fn site_of(path: [Addr?], gap: Gap, passed: Size, ignoring: Set<Hop>) -> Site? {
  // The stop that's blamed isn't silent, and neither it nor a later one answered meanwhile.
  claim if result is some(site) {
    max(gap.reach, passed) < site.path.size <= path.size
      and site.path == path[..site.path.size]
      and path[site.path.size - 1] is not none
      and site.earliest_hop <= site.path.size
  }

  // Every stop that was dark before it is silent, wasn't probed or ignores probes, and none of them
  // is ruled out.
  claim if result is some(site) {
    every hop: Hop {
      if max(gap.reach, passed) < hop < site.path.size {
        site.earliest_hop <= hop
          and (path[hop - 1] is none or hop < gap.nearest or ignoring.has(hop))
      }
    }
  }

  var blamed: Int? = none
  for hop in max(gap.reach, passed) + 1..path.size + 1 {
    if path[hop - 1] is none { continue }
    blamed = hop
    if is_reliable(path, Hop(hop), gap, ignoring) { break }
  }

  last = try blamed
  var reach = gap.timely_reach
  for hop in gap.inner_reach + 1..gap.reach + 1 {
    if is_reliable(path, Hop(hop), gap, ignoring) { reach = min(reach, gap.inner_reach) }
  }

  Site { path: path[..last], earliest_hop: max(reach, passed) + 1 }
}

fn zones_of(site: Site, on_path: [zones.Zone], may_be_load: Bool) -> ZoneRange {
  proved require zones.lead_outward(on_path)

  // It has the zone of every stop where it may begin.
  claim every hop in site.earliest_hop..site.path.size + 1 { result.has(on_path[hop - 1]) }

  nearest = on_path[site.earliest_hop - 1]
  ZoneRange {
    nearest: if may_be_load { :home } else { nearest },
    farthest: on_path[site.path.size - 1],
  }
}

// What the other targets show of a path's stops. `passed` is the farthest hop that one of them got
// to normally, and `ignoring` has the hops that they know to ignore probes.
data Testimony { passed: Size = 0, ignoring: Set<Hop> = Set() }

// Goes by the sweeps that fall wholly between the two times.
fn witnessed(
  history: History,
  target: Str,
  path: [Addr?],
  after: Duration,
  before: Duration,
) -> Testimony {
  var found = Testimony {}
  ledger = history.ledger
  for name, trace in history.traces {
    if name == target { continue }
    from = trace.probes.partition_point(at => ledger.probes[at].sent <= after)
    to = trace.probes.partition_point(at => ledger.probes[at].sent < before)
    var reaches = List<Size>()
    trace.for_each_route(from, to, ledger, (route, sweeps) => {
      shared = shared_hops(path, route.path_to(Hop.of(path.size)))
      found.ignoring.add_all(route.habits.ignoring.filter(hop => hop <= shared))
      for sweep in sweeps {
        outline = Outline.of(route, sweep, ledger)
        if outline.end < before { reaches.push(min(outline.reach, shared)) }
      }
    })

    reach = reaches.sorted().get(reaches.size * normal_loss_percent / 100) else continue

    // A silent stop may be another router on the other path.
    if path[..reach].find_last_where(stop => stop is not none) is some(at) {
      found.passed = max(found.passed, at + 1)
    }
  }

  found
}

fn are_one(a: Part, b: Part) -> Bool {
  a.gap.first.start <= b.gap.last.end
    and b.gap.first.start <= a.gap.last.end
    and a.site.meets(b.site)
}

// Joins the parts that overlap and may begin at a shared stop. The oldest outage comes first.
pub fn joined(take parts: List<Part>) -> List<Outage> {
  // Ties are broken, so that it doesn't matter in which order the parts were found.
  parts.sort_by(
    part => (part.gap.first.start, part.target[..], part.gap.first.index, part.gap.reach)
  )
  var is_taken = List.filled(parts.size, false), outages = List<Outage>()
  for first in 0..parts.size {
    if is_taken[first] { continue }
    var members: List<Int> = [first], visited = 0
    while visited < members.size {
      member = parts[members[visited]]
      visited += 1
      for other in first + 1
          ..parts.partition_point(part => part.gap.first.start <= member.gap.last.end) {
        if is_taken[other] or not are_one(member, parts[other]) { continue }
        is_taken[other] = true
        members.push(other)
      }
    }

    outages.push(as_one(members.sorted().map(at => parts[at])))
  }

  outages
}

fn as_one(take parts: List<Part>) -> Outage {
  all = Set.of(parts.map(part => part.site))
  leads = parts.filter(part => not all.any(site => site.narrows(part.site)))
  Outage { start: parts[0].gap.first.start, parts, leads }
}
