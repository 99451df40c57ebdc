// The list of incidents, under its totals.
import time
import extra/term_ui as ui
import extra/tui { Style }
import ./incidents { Incident }
import ./spans { Span }
import ./summary
import ./totals { Totals }
import ./tree_view { muted }
import ./wording

// The cells that the mark and the two times take.
const times_width = 22

// Any more would crowd out the rows.
const max_unjudged_lines = 3

// Returns which row is selected.
pub fn show(incidents: [Incident], totals: Totals, selected: Size) -> Size {
  ui.text(summary.coverage(totals))
  ui.text(summary.headline(totals), style: Style { bold: true })
  for line in summary.total_lines(totals) { ui.label("  {line}") }
  for line in summary.unjudged_lines(totals, max_unjudged_lines) {
    ui.text(line, style: Style { color: :yellow })
  }

  length_width = incidents.map(incident => length_of(incident).size).max() else {
    ui.spacer()
    return 0
  }

  ui.separator()
  ui.list("incidents", incidents.size, selected, at => {
    row(incidents[at], totals.log, length_width, at == selected)
  })
}

fn length_of(incident: Incident) -> Text { wording.duration(incident.span.length()) }

fn row(incident: Incident, log: Span, length_width: Size, is_selected: Bool) {
  span = incident.span
  ui.row(height: :fit, gap: 2, () => {
    ui.column(width: :fixed(times_width), () => {
      mark = if is_selected { "›" } else { " " }
      ui.label("{mark} {wording.clock(span.from)} to {wording.clock(span.to)}")
      if time.date(log.from) != time.date(log.to) {
        ui.label("  {time.date(span.from)}", style: muted)
      }

      if incident.may_continue(log) {
        ui.label("  perhaps continuing", style: Style { color: :yellow })
      }
    })

    ui.text(length_of(incident), width: :fixed(length_width))
    ui.column(width: :fill, () => {
      ui.text(summary.what(incident), style: Style { color: :red })
      ui.text(summary.whereabouts(incident))
    })
  })
}
