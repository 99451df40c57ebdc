// An incident beside a calm period, stop by stop.
import extra/term_ui as ui
import extra/tui { Run, Style }
import ./diagnosis { Diagnosis }
import ./snapshots { Snapshot }
import ./stops { Stop }
import ./tallies { Symptom }
import ./tree_view { muted }
import ./wording

// The cells that everything in a row takes, apart from the stop's name.
const fixed_width = 59

// Draws a heading and a row for each of the incident's stops, and returns which one is selected.
pub fn show(incident: Diagnosis, calm: Snapshot, selected: Size, columns: Size) -> Size {
  names = tree_view.labels(incident.snapshot)
  name_width = tree_view.name_width_for(names, columns - fixed_width)
  ui.label(
    "{tree_view.name_heading(name_width)} Loss: calm → this  Delay: calm → this",
    style: Style { bold: true },
  )

  ui.list("compared stops", names.size, selected, at => {
    stop = incident.snapshot.stops[at]
    runs = tree_view.name_cells(stop, names[at], name_width, at == selected)
      + symptom_cells(incident, at, calm, :loss)
      + symptom_cells(incident, at, calm, :delay)
    ui.styled_text(runs + [note_cell(stop, calm)], wraps: false)
  })
}

fn symptom_cells(incident: Diagnosis, at: Size, calm: Snapshot, symptom: Symptom) -> List<Run> {
  stop = incident.snapshot.stops[at]
  (before, during) = (wording.measure_at(calm, stop, symptom), wording.measure(stop.total, symptom))
  (left, right) = match symptom {
    :loss => (before.pad_start(11), during.pad_start(4))
    :delay => (before.pad_start(13), during.pad_end(7))
  }

  [
    Run { text: "{left} → ", style: muted },
    Run { text: right, style: tree_view.role_style(incident.role(at, symptom)) },
  ]
}

fn note_cell(stop: Stop, calm: Snapshot) -> Run {
  at = calm.position_of(stop) else return Run { text: " new path", style: muted }
  is_worse = Symptom.all.any(symptom => {
    stop.total.is_troubled(symptom) and stop.total.is_clearly_worse(calm.stops[at].total, symptom)
  })

  Run { text: if is_worse { " worse" } else { "" }, style: Style { color: :red } }
}
