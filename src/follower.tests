import system { FakeDisk }

with Fs, Disk, FileInfo, FileControl = FakeDisk.new()

fn probes(from: Int, to: Int) -> Text {
  var log = ""
  for id in from..to { log.add("2027-01-07T20:00:00Z sent {id} a.example 1\n") }
  log
}

// Puts a new file in the log's place, and polls it once.
fn deliver(log: [u8], edit follower: Follower, edit history: History) -> Change {
  io.save("probes.log", log)
  follower.poll("probes.log", edit history)
}

test "a line counts once it's whole, wherever the writer pauses" {
  log = "2027-01-07T20:00:00Z sent 1 café 12\r\n".bytes
  var follower = Follower.new(), history = History.new()
  _ = deliver(log[..each(0..log.size)], edit follower, edit history)
  expect history.ledger.probes.is_empty()
  expect deliver(log, edit follower, edit history) == :grew
  expect history.ledger.probes.map(probe => probe.hop) == [12] and history.skipped_lines == 0
}

test "a longer copy of the same log adds only its new probes" {
  var follower = Follower.new(), history = History.new()
  expect deliver(probes(0, 200), edit follower, edit history) == :grew
  expect deliver(probes(0, 200), edit follower, edit history) == :unchanged
  expect deliver(probes(0, 300), edit follower, edit history) == :grew
  expect history.ledger.counts.sent() == 300 and history.skipped_lines == 0
}

test "another log is read from the top, whether it's shorter or longer" {
  count = each(0, 5, 10, 15)
  var follower = Follower.new(), history = History.new()
  _ = deliver(probes(10, 20), edit follower, edit history)
  expect deliver(probes(50, 50 + count), edit follower, edit history) is :replaced(_)
  _ = follower.poll("probes.log", edit history)
  expect history.ledger.counts.sent() == count and not follower.is_behind()
}

test "a long log is read a piece at a time" {
  var follower = Follower.new(), history = History.new()
  _ = deliver(probes(0, 30_000), edit follower, edit history)
  expect follower.is_behind()
  _ = follower.poll("probes.log", edit history)
  expect history.ledger.counts.sent() == 30_000 and not follower.is_behind()
}

test "a line that's too long is skipped once" {
  start = "x".repeat(10_000)
  var follower = Follower.new(), history = History.new()
  _ = deliver(start, edit follower, edit history)
  _ = deliver("{start}{start}\n{probes(0, 1)}", edit follower, edit history)
  expect history.skipped_lines == 1 and history.ledger.counts.sent() == 1
}

test "a log that's missing for a while loses nothing" {
  var follower = Follower.new(), history = History.new()
  _ = deliver(probes(0, 2), edit follower, edit history)
  io.remove("probes.log")
  expect follower.poll("probes.log", edit history) fails io.Error { reason: :missing, .. }
  expect deliver(probes(0, 3), edit follower, edit history) == :grew
  expect history.ledger.counts.sent() == 3
}

test "a folder isn't a log" {
  io.make_folders("logs")
  var follower = Follower.new(), history = History.new()
  expect follower.poll("logs", edit history) fails io.Error { reason: :is_folder, .. }
}

table Line   | text: Str {
  first      | "2027-01-07T20:00:00Z sent 1 café 1\n"
  second     | "2027-01-07T20:00:03Z sent 2 café 2\r\n"
  answer     | "2027-01-07T20:00:04Z reply 2 198.51.100.1 9\n"
  much_later | "2027-01-07T20:00:30Z load busy\n"
  blank      | "\n"
  damaged    | "nonsense\n"
}

test "a log gives the same history however it's cut into pieces" (
  lines: List<Line>,
  sizes: List<u8>,
) {
  log = lines.map(line => line.text).join("")
  var follower = Follower.new(), history = History.new(), written = 0
  for size in sizes {
    written += size
    expect deliver(log.bytes.first_items(written), edit follower, edit history) is not :replaced(_)
  }

  _ = deliver(log, edit follower, edit history)
  expect history == History.of(log)
}
