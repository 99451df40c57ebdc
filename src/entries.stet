// The lines of a probe log. README.md describes the format.
import addr { Addr, Net }
import time

// How far along a path a probe goes. It's an IP packet's time to live, which is one byte.
pub type Hop = Int where 1 <= it <= 255

pub type ProbeId = u64

// Whether the home is making heavy use of its line.
pub type Load = busy | idle

pub type Owner = home | provider

pub data Reply { address: Addr, round_trip: Duration }

pub type Event =
  | sent(id: ProbeId, target: Text, hop: Hop)
  | reply(id: ProbeId, Reply)
  | load(Load)
  | network(Owner, Net)

pub data Entry { stamp: Moment, event: Event }

// Why a line was skipped.
pub table Problem | message: Str {
  not_text        | "it isn't plain text"
  too_long        | "it's too long"
  bad_time        | "it doesn't begin with a time such as 2027-01-07T20:00:00Z"
  unknown_event   | "it isn't a whole sent, reply, load or network line"
  bad_id          | "the probe's id isn't a whole number"
  bad_hop         | "the hop isn't from 1 to 255"
  bad_address     | "the address isn't an IP address"
  bad_round_trip  | "the round trip isn't a number of milliseconds"
  bad_network     | "the network isn't like 198.51.100.0/24"
  id_in_use       | "another probe was sent with that id in the last 5 seconds"
}

// Returns none for a blank line or a comment.
pub fn parse(line: [u8]) -> Entry? {
  content = line.trim()
  if content.is_empty() or content.starts_with("#") { return none }

  text = content.utf8() else fail Problem.not_text
  words = text.words().list()
  stamp = time.parse(words[0]) else fail Problem.bad_time
  Entry { stamp, event: parse_event(words[1..]) }
}

fn parse_event(words: [Str]) -> Event {
  match words {
    ["sent", id, target, hop] => :sent(parse_id(id), parse_target(target), parse_hop(hop))
    ["reply", id, address, milliseconds] => :reply(parse_id(id), parse_reply(address, milliseconds))
    ["load", "busy"] => :load(:busy)
    ["load", "idle"] => :load(:idle)
    ["network", "home", network] => :network(:home, parse_network(network))
    ["network", "provider", network] => :network(:provider, parse_network(network))
    else => fail Problem.unknown_event
  }
}

fn parse_id(word: Str) -> ProbeId { word.to_u64() else fail Problem.bad_id }

// A target's name is shown on the screen and saved in explanations.
fn parse_target(word: Str) -> Text {
  for char in word.chars {
    if char.is_unsafe_to_print() { fail Problem.not_text }
  }

  word
}

fn parse_hop(word: Str) -> Hop {
  number = word.to_int() else fail Problem.bad_hop
  Hop.of(number) else fail Problem.bad_hop
}

fn parse_reply(address_word: Str, milliseconds_word: Str) -> Reply {
  address = addr.parse(address_word) else fail Problem.bad_address
  milliseconds = milliseconds_word.to_float() else fail Problem.bad_round_trip
  micros = (milliseconds * 1000.0).round().to_int(low: 0) else fail Problem.bad_round_trip
  round_trip = Duration.checked_from_micros(micros) else fail Problem.bad_round_trip
  Reply { address: address.unmapped(), round_trip }
}

fn parse_network(word: Str) -> Net { addr.parse_net_masked(word) else fail Problem.bad_network }
