import ./ledger { Counts }

const short_log = """
  # Three probes, of which one is answered twice.
  2027-01-07T20:00:00Z sent 1 a.example 1
  2027-01-07T20:00:00Z load busy
  2027-01-07T20:00:00Z sent 2 a.example 2
  2027-01-07T20:00:00Z reply 1 192.168.1.1 1.5
  2027-01-07T20:00:01Z reply 1 192.168.1.1 1.5
  2027-01-07T20:00:06Z sent 3 b.example 1
  2027-01-07T20:00:07Z reply 2 198.51.100.1 7000
  """

test "probes are counted by the log's clock" {
  history = History.of(short_log)
  expect history.ledger.counts == Counts { answered: 1, lost: 1, waiting: 1 }
  expect history.stray_replies == 2 and history.skipped_lines == 0
}

test "a probe remembers how busy the home was when it was sent" {
  expect History.of(short_log).ledger.probes.map(probe => probe.load) == [none, :busy, :busy]
}

test "a bad line is skipped, and the lines after it are read" {
  history = History.of("\nnonsense\n{short_log}")
  expect history.last_skipped == SkippedLine { number: 2, problem: :bad_time }
  expect history.skipped_lines == 1 and history.ledger.counts.sent() == 3
}

test "a probe that's logged twice is counted once" {
  history = History.of("{short_log}\n2027-01-07T20:00:06Z sent 3 b.example 1")
  expect history.last_skipped == SkippedLine { number: 9, problem: :id_in_use }
  expect history.ledger.counts.sent() == 3
}

test "probes still time out after the clock is set back" {
  history =
    History.of("{short_log}\n2020-01-01T00:00:00Z load idle\n2020-01-01T00:00:05Z load idle")
  expect history.ledger.counts == Counts { answered: 1, lost: 2 }
}

test "a line that's written late doesn't time out the probes that are waiting" {
  history = History.of("""
    2027-01-07T20:00:10.000Z sent 1 a.example 1
    2027-01-07T20:00:04.000Z load idle
    2027-01-07T20:00:10.020Z reply 1 192.168.1.1 20
    """)
  expect history.ledger.counts == Counts { answered: 1 } and history.stray_replies == 0
}
