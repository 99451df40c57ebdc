// Where trouble may begin, by the addresses on the way, so that any two periods can be compared.
import addr { Addr }

// It shows at the stop that `path` leads to, and may begin there or as early as `earliest_hop`.
pub data Site { path: List<Addr?>, earliest_hop: Size }

// Just the stop that this path leads to.
pub fn Site.at(path: [Addr?]) -> Site { Site { path, earliest_hop: path.size } }

// Takes the path that leads to a stop.
pub spec fn Site.may_begin_at(self, stop: [Addr?]) -> Bool {
  @earliest_hop <= stop.size <= @path.size and every at in 0..stop.size { stop[at] == @path[at] }
}

// How many stops two paths have in common.
pub fn shared_hops(a: [Addr?], b: [Addr?]) -> Size {
  claim result <= min(a.size, b.size) and every at in 0..result { a[at] == b[at] }
  claim result == min(a.size, b.size) or a[result] != b[result]

  var hops: Size = 0
  while hops < a.size and hops < b.size and a[hops] == b[hops] { hops += 1 }
  hops
}

// True if there's a stop where both may begin.
pub fn Site.meets(self, other: Site) -> Bool {
  claim result == any hop in 0..@path.size + 1 {
    @may_begin_at(@path[..hop]) and other.may_begin_at(@path[..hop])
  }

  max(@earliest_hop, other.earliest_hop) <= shared_hops(@path, other.path)
}

// True if this has only some of the other's stops.
pub fn Site.narrows(self, other: Site) -> Bool {
  self != other and @earliest_hop >= other.earliest_hop and other.path.starts_with(@path)
}

// The stops where both may begin.
pub fn Site.shared_with(self, other: Site) -> Site {
  claim every hop in 0..@path.size + 1 {
    stop = @path[..hop]
    result.may_begin_at(stop) == (@may_begin_at(stop) and other.may_begin_at(stop))
  }

  Site {
    path: @path[..shared_hops(@path, other.path)],
    earliest_hop: max(@earliest_hop, other.earliest_hop),
  }
}
