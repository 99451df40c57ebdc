// What's known of one path to a target: who answers at each hop, and which of them is the target.
import addr { Addr }
import ./entries { Hop, Reply }
import ./habits { Habits }
import ./ledger { Probe }
import ./sweeps { Sweep }
import ./tallies { Fate, min_probes }

// Who answers at a hop, and the quickest that they have done so.
pub data Responder { address: Addr, best: Duration }

// The target's own hop, which is the first where its address answers, and its best at any hop.
pub data Destination { hop: Hop, address: Addr, best: Duration }

// The farthest address that answers. Of the sweeps in which it has, some `stopped` there, and the
// others `passed` on to hops that never answer.
pub data Tail { address: Addr? = none, stopped: Int = 0, passed: Int = 0 }

// One path, for as long as it stayed the same. `first` is the number of the target's probes that
// were sent before it. A hop that has never answered has no responder.
pub data Route {
  first: Size,
  responders: Map<Hop, Responder> = Map(),
  habits: Habits = Habits.new(),
  sweeps: Int = 0,
  // How many of those ended in a loop, or at a lost probe past every stop that answers.
  misses: Int = 0,
  tail: Tail = Tail {},
  // This is none unless the target has answered on this route.
  target: Destination? = none,
  // Its address on the latest earlier route where it did.
  former_target: Addr? = none,
  // The `last_router` of the route before.
  former_router: Addr? = none,
}

pub fn Route.address_at(self, hop: Hop) -> Addr? { @responders.get(hop)?.address }

// The address at each hop up to and including this one.
pub fn Route.path_to(self, hop: Hop?) -> List<Addr?> {
  List.filled_by(hop else 0, at => @address_at(Hop(at + 1)))
}

// The hop of the stop that a probe counts toward. One that's aimed past the target is the target's.
pub fn Route.stop_of(self, hop: Hop) -> Hop { min(hop, @target?.hop else hop) }

// An address that also answers at an earlier hop may just be a target that answers probes aimed
// past it. A loop is `certain` if another address answers between the two, and otherwise `likely`
// if that address is the former router. Either can change the path, but only a certain one is told.
pub type Loop = certain | likely

// Returns none unless a loop comes round at this hop.
pub fn Route.loop_at(self, hop: Hop) -> Loop? {
  address = try @address_at(hop)
  first = @first_hop_of(address)
  if first == hop { return none }
  if @responders.any((between, known) => first < between < hop and known.address != address) {
    return :certain
  }

  if address == @former_router { :likely } else { none }
}

// The farthest hop that answers, leaving out those where a loop has come round.
pub fn Route.last_new_hop(self) -> Hop? {
  @responders.keys().filter(hop => @loop_at(hop) != :certain).max()
}

pub fn Route.first_hop_of(self, address: Addr) -> Hop {
  var first: Hop? = none
  for hop, known in @responders {
    if known.address == address { first = min(first else hop, hop) }
  }

  first else panic("the address is on this route")
}

// True if the sweep ended at a lost probe short of the target. One that hasn't answered on this
// path is somewhere past the last stop that has.
pub fn Route.is_short(self, sweep: Sweep) -> Bool {
  if sweep.farthest.outcome is not :lost { return false }
  hop = sweep.farthest.hop
  if @target is some(target) { return hop < target.hop }
  @responders.any((known, _) => known >= hop) and @loop_at(hop) != :certain
}

// True unless the probe's reply came from another address than the route has, or beat its best.
pub spec fn Route.explains(self, probe: Probe) -> Bool {
  :answered(reply) = probe.outcome else return true
  @responders.get(probe.hop) is some(known)
    and known.address == reply.address
    and known.best <= reply.round_trip
}

// The latest address that was the farthest to answer, but was passed too often to be the target.
pub fn Route.last_router(self) -> Addr? {
  if @tail.passed >= min_probes { return @tail.address }
  if @target?.address == @former_router { none } else { @former_router }
}

pub fn Route.learn(edit self, sweep: Map<Hop, Reply>) {
  claim has_learned(old self, sweep, self)

  for hop, reply in sweep {
    edit responder =
      @responders.get_or_insert(hop, Responder { address: reply.address, best: reply.round_trip })
    responder.best = min(responder.best, reply.round_trip)
  }
}

// A log doesn't give a target's address. It's taken to be the farthest one that answers, if the
// prober usually stops once that has, and it's no loop. `farthest` is one of the sweep's probes.
pub fn Route.learn_target(edit self, farthest: Probe, sweep: Map<Hop, Reply>) {
  claim @first == old @first and identical(@responders, old @responders)

  @sweeps += 1
  last_hop = @responders.keys().max() else return
  is_past = farthest.hop > last_hop
  if farthest.outcome is not :waiting and (is_past or @loop_at(farthest.hop) == :certain) {
    @misses += 1
  }

  address = @responders[last_hop].address
  if @tail.address != address { @tail = Tail { address } }
  if sweep.any((_, reply) => reply.address == address) {
    if is_past { @tail.passed += 1 } else { @tail.stopped += 1 }
  }

  @target = none
  if @tail.passed >= min(@tail.stopped, min_probes) or @loop_at(last_hop) is not none { return }
  var best = @responders[last_hop].best
  for _, known in @responders {
    if known.address == address { best = min(best, known.best) }
  }

  @target = Destination { hop: @first_hop_of(address), address, best }
}

// Takes in a sweep whose probes have all expired. Those aimed past the target are left out, or it
// would seem to ignore probes that a later stop answers.
pub fn Route.learn_habits(edit self, probes: [Probe], sweep: Map<Hop, Reply>) {
  claim @first == old @first and identical(@responders, old @responders)

  @habits.add_losses(probes.filter(probe => @stop_of(probe.hop) == probe.hop))
  fates = sweep.filter_map((hop, reply) => {
    if @stop_of(hop) == hop { (hop, @fate_of_reply(hop, reply)) } else { none }
  })

  @habits.add_delays(Map.of_pairs(fates))
}

pub fn Route.fate_of_reply(self, hop: Hop, reply: Reply) -> Fate {
  best = if @target is some(target) and hop >= target.hop {
    target.best
  } else {
    @responders.get(hop)?.best else reply.round_trip
  }

  :answered(reply.round_trip, reply.round_trip - best)
}

// True if `after` is `before` with this sweep's addresses and best times, and nothing else.
pub spec fn has_learned(before: Route, sweep: Map<Hop, Reply>, after: Route) -> Bool {
  identical(after, Route { ..before, responders: after.responders }) and every hop: Hop {
    after.responders.get(hop) == match (before.responders.get(hop), sweep.get(hop)) {
      (none, none) => none
      (some(known), none) => some(known)
      (none, some(reply)) => some(Responder { address: reply.address, best: reply.round_trip })
      (some(known), some(reply)) =>
        some(Responder { ..known, best: min(known.best, reply.round_trip) })
    }
  }
}
