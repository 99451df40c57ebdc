// Says whose each stop on a path is.
import addr { Addr, Net }

// These are in the order that a probe passes through them.
pub type Zone = home | provider | beyond

pub fn nearer(a: Zone, b: Zone) -> Zone {
  if Int(a) <= Int(b) { a } else { b }
}

pub spec fn lead_outward(zones: [Zone]) -> Bool {
  every later in 0..zones.size {
    every earlier in 0..later { Int(zones[earlier]) <= Int(zones[later]) }
  }
}

// The zones from `nearest` to `farthest`.
pub data ZoneRange { nearest: Zone, farthest: Zone }

pub spec fn ZoneRange.has(self, zone: Zone) -> Bool { Int(@nearest) <= Int(zone) <= Int(@farthest) }

pub fn ZoneRange.around(ranges: [ZoneRange]) -> ZoneRange {
  require not ranges.is_empty()
  claim every range in ranges {
    every zone: Zone {
      if range.has(zone) { result.has(zone) }
    }
  }

  var all = ranges[0]
  for range in ranges {
    all.nearest = nearer(all.nearest, range.nearest)
    if Int(range.farthest) > Int(all.farthest) { all.farthest = range.farthest }
  }

  all
}

// The networks that the log has named.
pub data Networks { home: List<Net> = [], provider: List<Net> = [] }

const usual_home = addr.parse_net("192.168.0.0/16") else panic("it's a valid network")
const carrier_nat = addr.parse_net("100.64.0.0/10") else panic("it's a valid network")

// Takes the address at each hop of a path. A stop that has never answered might be in the zone of
// the stop before it or of the one after, and is given the first.
pub fn of_path(path: [Addr?], networks: Networks) -> List<Zone> {
  claim result.size == path.size and lead_outward(result)

  // Past the first hop, no guess overrules a log that says an address is the provider's.
  claim every at in 1..path.size {
    if path[at] is some(address)
        and networks.provider.any(net => net.contains(address))
        and not networks.home.any(net => net.contains(address)) {
      result[at] is :provider
    }
  }

  home_end = end_of_home(path, networks)
  provider_end = home_end + provider_hops(path[home_end..], networks.provider)
  var zones = List<Zone>(), zone = Zone.home
  for at, address in path {
    invariant if zone is :beyond { at >= provider_end }
    invariant every done in home_end..min(at, provider_end) {
      path[done] is none or zones[done] is :provider
    }

    if address is not none and at >= home_end {
      zone = if at < provider_end { :provider } else { :beyond }
    }

    zones.push(zone)
  }

  zones
}

// The first stop is always in the home. Other networks use the same private addresses as homes do,
// so the home ends at the first address that isn't one of its own.
fn end_of_home(path: [Addr?], networks: Networks) -> Size {
  claim every at in 1..result {
    if path[at] is some(address) and is_in(networks.provider, address) {
      is_in(networks.home, address)
    }
  }

  var end = min(path.size, 1)
  for at in 1..path.size {
    address = path[at] else continue
    is_home = if networks.home.is_empty() {
      usual_home.contains(address) and not is_in(networks.provider, address)
    } else {
      is_in(networks.home, address)
    }

    if not is_home { break }
    end = at + 1
  }

  end
}

// How many of the stops after the home are the provider's. The first always is, and so is every one
// up to the last that has an address of the provider's.
fn provider_hops(path: [Addr?], named: [Net]) -> Size {
  claim every at, stop in path {
    if stop is some(address) and is_in(named, address) { at < result }
  }

  first_public = path.find_where(stop => stop is some(address) and not is_internal(address))
    else return path.size
  networks = if named.is_empty() { guessed_network(path[first_public]) } else { named.list() }
  last_own = path.find_last_where(stop => stop is some(address) and is_in(networks, address))
  last_internal = path[..first_public].find_last_where(stop => stop is not none)
  (last_own else last_internal else 0) + 1
}

// With nothing else to go on, the provider is taken to own the block around its first address.
fn guessed_network(first_public: Addr?) -> List<Net> {
  address = first_public else panic("a public stop has an address")
  [Net.new(address, if address is :v4(_) { 16 } else { 32 }) else panic("the prefix fits")]
}

fn is_internal(address: Addr) -> Bool {
  address.scope() is :private | :link_local or carrier_nat.contains(address)
}

fn is_in(networks: [Net], address: Addr) -> Bool { networks.any(net => net.contains(address)) }
