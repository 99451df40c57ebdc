// What the screen shows, and what each key does.
import extra/term_ui as ui
import extra/tui { Run, Style }
import ./app { App }
import ./diagnosis { Diagnosis, Verdict }
import ./explain
import ./graphs
import ./tallies { Symptom, Tally }
import ./tree_view { muted }
import ./wording

// The usual reversed colors would turn the selected row's graphs upside down.
pub const theme = ui.Theme { selection: Style { bold: true } }

const warning = Style { color: :yellow }

// The reasons always get this many rows, so that the tree doesn't jump as they change.
const reason_rows = 3

table verdict_style(verdict: Verdict) -> Style {
  :trouble                      => Style { color: :red, bold: true }
  :unanswered or :slight        => Style { color: :yellow, bold: true }
  :no_probes or :too_few_probes => Style { bold: true }
  :calm                         => Style { color: :green, bold: true }
}

// This runs again after every key or timer, so change the state only inside a handler, such as
// `if ui.is_pressed(…)` or `if ui.every(…)`.
pub fn show(edit app: App) {
  ui.label(explain.period(app.shown.snapshot))
  verdict(app.shown)
  ui.with_size((columns, _) => {
    app.selected = tree_view.show(app.shown, app.selected, columns)
    if app.selected < app.shown.snapshot.stops.size {
      stop_details(app.shown, app.selected, columns)
    }
  })

  log_status(app)
  if ui.is_pressed(:char('q'), help: "quit") { ui.quit() }
  ui.key_help()
}

fn verdict(found: Diagnosis) {
  ui.label(explain.headline(found), style: verdict_style(found.verdict))
  ui.column(height: :fixed(reason_rows), () => ui.text(explain.reasons(found).join(" ")))
}

fn stop_details(found: Diagnosis, at: Size, columns: Size) {
  stop = found.snapshot.stops[at]
  ui.separator()
  ui.label("{explain.located(stop)}: {wording.counts(stop.total.counts)}")
  ui.label("Home busy: {under_load(stop.busy)}   Home idle: {under_load(stop.idle)}")
  for symptom in Symptom.all {
    title = Run {
      text: if symptom is :loss { "Loss        " } else { "Extra delay " },
      style: muted,
    }

    style = tree_view.role_style(found.role(at, symptom))
    width = Size(max(columns - title.text.size, 0))
    graph = graphs.draw(stop.readings, found.snapshot.period, symptom, width, style)
    ui.styled_text([title] + graph, wraps: false)
  }
}

fn under_load(tally: Tally) -> Text {
  if tally.counts.settled() == 0 { return "no probes" }
  "delay {wording.measure(tally, :delay)}, loss {wording.measure(tally, :loss)}"
}

fn log_status(app: App) {
  match app.reading {
    :up_to_date => {}
    :behind(percent) => ui.label("Reading the log: {percent}%", style: warning)
    :failed(reason) =>
      ui.label("Can't read the log, and will keep trying: {reason}", style: warning)
  }

  if wording.log_damage(app.history) is some(damage) { ui.label(damage, style: warning) }
  ui.label("Whole log: {wording.counts(app.history.ledger.counts)}", style: muted)
}
