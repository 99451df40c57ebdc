import time
import ./ledger { Counts }

const short_log = """
  # Three probes, of which one is answered twice.
  2027-01-07T20:00:00Z sent 1 a.example 1
  2027-01-07T20:00:00Z load busy
  2027-01-07T20:00:00Z sent 2 a.example 2
  2027-01-07T20:00:00Z reply 1 192.168.1.1 1.5
  2027-01-07T20:00:01Z reply 1 192.168.1.1 1.5
  2027-01-07T20:00:06Z sent 3 b.example 1
  2027-01-07T20:00:07Z reply 2 198.51.100.1 7000
  """

test "probes are counted by the log's clock" {
  history = History.of(short_log)
  expect history.ledger.counts == Counts { answered: 1, lost: 1, waiting: 1 }
  expect history.stray_replies == 2 and history.skipped_lines == 0
}

test "a probe remembers how busy the home was when it was sent" {
  expect History.of(short_log).ledger.probes.map(probe => probe.load) == [none, :busy, :busy]
}

test "a bad line is skipped, and the lines after it are read" {
  history = History.of("\nnonsense\n{short_log}")
  expect history.last_skipped == SkippedLine { number: 2, problem: :bad_time }
  expect history.skipped_lines == 1 and history.ledger.counts.sent() == 3
}

test "a probe that's logged twice is counted once" {
  history = History.of("{short_log}\n2027-01-07T20:00:06Z sent 3 b.example 1")
  expect history.last_skipped == SkippedLine { number: 9, problem: :id_in_use }
  expect history.ledger.counts.sent() == 3
}

test "probes still time out after the clock is set back" {
  history =
    History.of("{short_log}\n2020-01-01T00:00:00Z load idle\n2020-01-01T00:00:05Z load idle")
  expect history.ledger.counts == Counts { answered: 1, lost: 2 }
}

test "a line that's written late doesn't time out the probes that are waiting" {
  history = History.of("""
    2027-01-07T20:00:10.000Z sent 1 a.example 1
    2027-01-07T20:00:04.000Z load idle
    2027-01-07T20:00:10.020Z reply 1 192.168.1.1 20
    """)
  expect history.ledger.counts == Counts { answered: 1 } and history.stray_replies == 0
}

type Pause = Int where 0 <= it <= 7
type Lead = Int where 6 <= it <= 10_000

// `answer` is to the probe that was sent that many before the latest.
type Happening = send | answer(Pause) | load(Load)

// With a `lead`, the line is stamped that many seconds ahead of the next one.
data Line { pause: Pause, happening: Happening, lead: Lead? }

// Every reply comes in time. Only lines that have a sound one on each side are stamped ahead.
fn log_of(lines: [Line], has_leads: Bool) -> Text {
  var rows: List<(Int, Text, Lead?)> = [(0, "load idle", none)], sent = List<Int>(), now = 0
  for line in lines {
    now += line.pause
    event = match line.happening {
      :send => {
        sent.push(now)
        "sent {sent.size} a.example 1"
      }
      :answer(back) => {
        if back >= sent.size or now - sent[sent.size - 1 - back] > 5 { continue }
        "reply {sent.size - back} 192.168.1.1 1"
      }
      :load(load) => "load {load.name}"
    }

    rows.push(
      (now, event, if has_leads and rows[rows.size - 1].2 is none { line.lead } else { none })
    )
  }

  rows.append([(now, "load idle", none), (now + 10, "load idle", none)])
  var log = ""
  for at, (second, event, lead) in rows {
    stamp = if lead is some(seconds) { rows[at + 1].0 + seconds } else { second }
    log.add("{time.format(Moment.from_seconds(stamp))} {event}\n")
  }

  log
}

test "lines that are stamped ahead, one at a time, take no time and change no probe's fate" (
  lines: List<Line>,
) {
  (sound, mixed) = (History.of(log_of(lines, false)), History.of(log_of(lines, true)))
  expect mixed.ledger.probes.map(probe => (probe.id, probe.load, probe.outcome))
    == sound.ledger.probes.map(probe => (probe.id, probe.load, probe.outcome))
  expect mixed.timeline == sound.timeline and mixed.stray_replies == sound.stray_replies
}

test "a line that's far ahead is believed until the next one says otherwise" {
  var history = History.of("""
    2027-01-07T20:00:00Z sent 1 a.example 1
    2027-01-07T21:00:00Z reply 1 192.168.1.1 20
    """)
  expect history.ledger.counts == Counts { lost: 1 } and history.stray_replies == 1
  history.add_line("2027-01-07T20:00:10Z load idle")
  expect history.ledger.counts == Counts { answered: 1 } and history.stray_replies == 0
}

test "a line between two late ones isn't taken to be ahead" {
  history = History.of("""
    2027-01-07T20:10:00Z sent 1 a.example 1
    2027-01-07T20:00:00Z load idle
    2027-01-07T20:10:01Z sent 2 a.example 2
    2027-01-07T20:05:00Z load idle
    2027-01-07T20:10:02Z reply 1 192.168.1.1 2000
    """)
  expect history.timeline.now == 2s and history.ledger.counts == Counts { answered: 1, waiting: 1 }
}

test "a probe that has been counted stays so, even if only its wrong time freed its id" {
  history = History.of("""
    2027-01-07T20:00:00Z sent 1 a.example 1
    2027-01-07T20:00:08Z sent 1 a.example 1
    2027-01-07T20:00:01Z reply 1 192.168.1.1 20
    """)
  expect history.ledger.counts == Counts { answered: 1, lost: 1 }
}

test "the probe after a line that's stamped ahead is filed under its own target, hop and load" {
  history = History.of("""
    2027-01-07T20:00:00Z sent 1 a.example 1
    2027-01-07T21:00:00Z load busy
    2027-01-07T20:00:01Z sent 2 b.example 7
    """)
  expect history.traces["b.example"].probes == [1]
  expect history.ledger.probes[1]
    == Probe { id: 2, sent: 1s, hop: 7, load: :busy, outcome: :waiting }
}
