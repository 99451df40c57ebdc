fn event_of(words: Str) -> Event? { parse("2027-01-07T20:00:00Z {words}")?.event }

test "each kind of line is read" {
  expect event_of("sent 17 video.example 3") == :sent(17, "video.example", 3)
  expect event_of("reply 17 192.168.1.1 1.001")
    == :reply(17, Reply { address: :v4(0xc0a80101), round_trip: 1001us })
  expect event_of("load busy") == :load(:busy) and event_of("load\t idle ") == :load(:idle)
  expect event_of("network home 10.1.2.3/8") is some(:network(:home, home))
    and "{home}" == "10.0.0.0/8"
  expect event_of("network provider 2001:db8::/32") is some(:network(:provider, _))
}

test "a time can have a fraction and an offset" {
  expect parse("1970-01-01T01:00:01.5+01:00 load idle")?.stamp == Moment.from_ms(1500)
}

test "two spellings of an address are the same address" {
  expect event_of("reply 1 2001:DB8:0::1 2") == event_of("reply 1 2001:db8::1 2")
  expect event_of("reply 1 ::ffff:10.0.0.1 2") == event_of("reply 1 10.0.0.1 2")
}

test "blank lines and comments hold no entry" { expect parse(each("", " \t", "# note")) is none }

test "a bad line says what's wrong with it" {
  expect parse([0xff]) fails Problem.not_text
  expect event_of("sent 1 a\x1b[2J 1") fails Problem.not_text
  expect parse("20:00 load busy") fails Problem.bad_time
  expect event_of(each("", "sent 1 a", "load high", "load busy now")) fails Problem.unknown_event
  expect event_of("sent -1 a 1") fails Problem.bad_id
  expect event_of("sent 1 a {each("0", "256", "x")}") fails Problem.bad_hop
  expect event_of("reply 1 router 1") fails Problem.bad_address
  expect event_of(
    "reply 1 10.0.0.1 {each("-1", "nan", "inf", "1e30", "2ms")}"
  ) fails Problem.bad_round_trip
  expect event_of("network home 10.0.0.0/33") fails Problem.bad_network
}

test "no line makes the parser panic" (line: List<u8>, words: Text) {
  _ = parse(line) catch _ { none }
  _ = event_of(words) catch _ { none }
}
