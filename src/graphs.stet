// One-row graphs of a stop's loss and extra delay. Their scales are fixed, so that any two can be
// compared by eye.
import extra/tui { Run, Style }
import ./periods { Period }
import ./tallies { Reading, Symptom, Tally }

const bars = ["▁", "▂", "▃", "▄", "▅", "▆", "▇", "█"]

// A bar is one step taller for each of these that its value reaches.
const loss_steps = [F64.epsilon(), 0.05, 0.1, 0.2, 0.35, 0.6, 1.0]
const delay_steps = [15ms, 30ms, 60ms, 120ms, 250ms, 500ms, 1s]

// Returns `width` cells, oldest first. A cell is blank if it has nothing to show.
pub fn draw(
  readings: [Reading],
  period: Period,
  symptom: Symptom,
  width: Size,
  style: Style,
) -> List<Run> {
  // A prober seldom sends more than one probe a second, so narrower slices would leave gaps.
  slices = sliced(readings, period, min(width, period.length.seconds()))
  List.filled_by(width, cell => {
    match height(slices[cell * slices.size / width], symptom) {
      none => Run { text: " " }
      some(0) => Run { text: bars[0], style: Style { dim: true } }
      some(steps) => Run { text: bars[steps], style }
    }
  })
}

fn sliced(readings: [Reading], period: Period, count: Int) -> List<Tally> {
  if count == 0 { return [] }
  var slices = List.filled(count, Tally {})
  for reading in readings {
    slices[(reading.sent - period.start()) * count / period.length].add(reading.fate)
  }

  slices
}

fn height(slice: Tally, symptom: Symptom) -> Int? {
  match symptom {
    :loss => slice.loss().map(loss => loss_steps.count(step => loss >= step))
    :delay => slice.average_extra().map(extra => delay_steps.count(step => extra >= step))
  }
}

fn drawn(fates: [tallies.Fate], symptom: Symptom, width: Size) -> Text {
  readings = List.filled_by(fates.size, at => {
    Reading { target: 0, sent: 1s * at, load: none, fate: fates[at] }
  })

  period = Period { end: 1s * fates.size, length: 1s * fates.size }
  draw(readings, period, symptom, width, Style {}).map(run => run.text).join("")
}

test "a graph is squeezed or stretched to its width" {
  fates: List<tallies.Fate> = [:answered(9ms, 0ms), :lost, :answered(2s, 2s), :waiting]
  expect drawn(fates, :loss, 4) == "▁█▁ " and drawn(fates, :delay, 4) == "▁ █ "
  expect drawn(fates, :loss, 2) == "▆▁" and drawn(fates, :loss, 8) == "▁▁██▁▁  "
  expect drawn(fates, :loss, 0) == ""
}

test "even one lost probe shows" {
  expect drawn(List.filled(999, tallies.Fate.answered(1ms, 0ms)) + [:lost], :loss, 1) == "▂"
}
