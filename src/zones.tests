// Returns the first letter of each stop's zone. A * is a stop that has never answered.
fn letters(path: Str, home: Str = "", provider: Str = "") -> Text {
  networks = Networks { home: addr.parse_nets(home), provider: addr.parse_nets(provider) }
  zones = of_path(path.words().map(word => addr.parse(word)), networks)
  zones.map(zone => "{zone.name[..1]}").join("")
}

test "the provider is guessed from the first public address" {
  expect letters("10.0.0.1 10.9.0.1 100.64.0.1 198.51.100.1 198.51.7.1 203.0.113.1") == "hppppb"
  expect letters("2001:db8:1::1 2001:db8:2::1 2001:db8:3::1 3fff::1") == "hppb"
}

test "named networks take the place of the guess" {
  path = "10.0.0.1 10.0.1.1 100.64.0.1 198.51.100.1 192.0.2.1 203.0.113.1"
  expect letters(path, home: "10.0.0.0/23", provider: "192.0.2.0/24") == "hhpppb"
  expect letters(path, provider: "198.18.0.0/16") == "hppbbb"
}

test "a network that's named as the provider's isn't guessed to be the home's" {
  path = "192.168.1.1 192.168.0.1 192.168.100.1 192.168.100.2 203.0.113.1"
  expect letters(path, provider: "192.168.100.0/24") == "hhppb"
}

test "a second router is in the home, but the same kind of address farther on isn't" {
  expect letters("192.168.1.1 192.168.0.1 198.51.100.1 203.0.113.1 192.168.0.9") == "hhpbb"
}

test "the stop after the home is the provider's, whatever the log names" {
  expect letters("192.168.1.1 203.0.113.1 203.0.113.2", provider: "192.0.2.0/24") == "hpb"
}

test "a silent stop is given the nearest zone that it might be in" {
  expect letters("* * 198.51.100.1 * 203.0.113.1 *") == "hhppbb"
}

test "zones never lead back toward the home" (path: List<Addr?>) {
  zones = of_path(path, Networks {})
  expect zones.size == path.size and zones.is_sorted_by(zone => Int(zone))
}
