// These tests run the real main on a fake terminal. Time is simulated, so waiting takes no time.
import sockets { FakeSignals }
import system { FakeDisk, FakeEnv, FakeLog, FakeStdin, FakeStdout }
import unix { FakeTerminal }

fn disk_with_log() -> FakeDisk {
  var disk = FakeDisk.new()
  disk.files["probes.log"] = copy "2027-01-07T20:00:00Z sent 1 a.example 1\n".bytes
  disk
}

with Env = FakeEnv { vars: Map(), arguments: ["probes.log"] },
  Fs, Disk, FileInfo, FileControl = disk_with_log(),
  Log = FakeLog.new(),
  Signals = FakeSignals.new(),
  Stdin = FakeStdin { input: [], stays_open: true },
  Stdout, Console = FakeStdout.new(),
  Terminal = FakeTerminal.new()

test "q quits, and the terminal is put back" {
  // If the q were lost, the program would rightly keep running.
  run_as_written()
  Stdin.after(1s, "q")
  expect main() == 0 and Terminal.mode is :normal
  expect Stdout.out.contains("1 sent = 0 answered + 0 lost + 1 waiting")
}

test "Ctrl-C isn't a success" {
  run_as_written()
  Stdin.after(1s, "\x03")
  expect main() == 130
}

test "the terminal is put back after SIGTERM" {
  run_as_written()  // If the signal were lost, the program would rightly keep running.
  Signals.after(1s, :term)
  _ = main()
  expect Terminal.mode is :normal and Signals.exit_signal == :term
}

test "it says so if there's no terminal" {
  Terminal.attached = false
  expect main() == 1 and Log.lines.any(line => line.contains("can't use the terminal"))
}

test "it says so if there's no log" {
  io.remove("probes.log")
  expect main() == 1 and Log.lines.any(line => line.contains("can't read the log"))
}

test "--sample prints a log that's read without complaint" {
  Env.arguments = ["--sample"]
  expect main() == 0
  sampled = History.of(Stdout.out.utf8_lossy())
  expect sampled.ledger.counts.sent() == 16 * 60 * 17 + 8 * 60 * 16
  expect sampled.skipped_lines == 0 and sampled.stray_replies == 0
}

test "it needs either a log or --sample" {
  Env.arguments = if each(true, false) { [] } else { ["probes.log", "--sample"] }
  expect main() == 2 and Log.lines.any(line => line.contains("give either a LOG or --sample"))
}

test "--out says where explanations are saved" {
  run_as_written()
  io.make_folders("tickets")
  Env.arguments = ["probes.log", "--out", "tickets"]
  Stdin.after(1s, "sq")
  expect main() == 0 and io.list_names("tickets") == ["incident-2027-01-07-200000.txt"]
}
