// What the screen shows, and what each key does.
import extra/term_ui as ui
import extra/tui { Color, Run, Style }
import ./app { App }
import ./diagnosis { Diagnosis, Verdict }
import ./explain
import ./graphs
import ./tallies { Symptom, Tally }
import ./tree_view { muted }
import ./wording

// The usual reversed colors would turn the selected row's graphs upside down.
pub const theme = ui.Theme { selection: Style { bold: true } }

const warning = Style { color: :yellow }

// The reasons always get this many rows, so that the tree doesn't jump as they change.
const reason_rows = 3

table verdict_style(verdict: Verdict) -> Style {
  :trouble                      => Style { color: :red, bold: true }
  :unanswered or :slight        => Style { color: :yellow, bold: true }
  :no_probes or :too_few_probes => Style { bold: true }
  :calm                         => Style { color: :green, bold: true }
}

// This runs again after every key or timer, so change the state only inside a handler, such as
// `if ui.is_pressed(…)` or `if ui.every(…)`.
pub fn show(edit app: App) {
  title(app)
  verdict(app.shown)
  ui.with_size((columns, _) => {
    app.selected = tree_view.show(app.shown, app.selected, columns)
    if app.selected < app.shown.snapshot.stops.size {
      stop_details(app.shown, app.selected, columns)
    }
  })

  log_status(app)
  keys(edit app)
}

fn keys(edit app: App) {
  // Returning false lets the key go on to its own handler.
  ui.intercept_keys(_ => {
    app.notice.clear()
    false
  })

  if ui.is_pressed(:left) { app.step(:earlier) }
  if ui.is_pressed(:right) { app.step(:later) }
  if ui.is_pressed(:char('[')) { app.jump_to_incident(:earlier) }
  if ui.is_pressed(:char(']')) { app.jump_to_incident(:later) }
  if ui.is_pressed(:char('+')) or ui.is_pressed(:char('=')) { app.lengthen() }
  if ui.is_pressed(:char('-')) { app.shorten() }
  if ui.is_pressed(:char('g')) { app.go_to_start() }
  if ui.is_pressed(:char('l')) { app.go_live() }
  if ui.is_pressed(:char('f')) { app.toggle_freeze() }
  if ui.is_pressed(:char('q')) { ui.quit() }

  if app.notice.is_empty() {
    ui.label("←→ time  [] incidents  +- length  l live  f freeze  q quit")
  } else {
    ui.text(app.notice, style: Style { bold: true })
  }
}

fn title(app: App) {
  (state, color) = if app.is_frozen {
    (" FROZEN ", Color.cyan)
  } else if app.is_live() {
    (" LIVE ", Color.green)
  } else {
    (" PAST ", Color.yellow)
  }

  runs: List<Run> = [
    Run { text: state, style: Style { color, reverse: true } },
    Run { text: " {explain.period(app.shown.snapshot)}" },
  ]
  ui.styled_text(runs, wraps: false)
}

fn verdict(found: Diagnosis) {
  ui.label(explain.headline(found), style: verdict_style(found.verdict))
  ui.column(height: :fixed(reason_rows), () => ui.text(explain.reasons(found).join(" ")))
}

fn stop_details(found: Diagnosis, at: Size, columns: Size) {
  stop = found.snapshot.stops[at]
  ui.separator()
  ui.label("{explain.located(stop)}: {wording.counts(stop.total.counts)}")
  ui.label("Home busy: {under_load(stop.busy)}   Home idle: {under_load(stop.idle)}")
  for symptom in Symptom.all {
    heading = Run {
      text: if symptom is :loss { "Loss        " } else { "Extra delay " },
      style: muted,
    }

    style = tree_view.role_style(found.role(at, symptom))
    width = Size(max(columns - heading.text.size, 0))
    graph = graphs.draw(stop.readings, found.snapshot.period, symptom, width, style)
    ui.styled_text([heading] + graph, wraps: false)
  }
}

fn under_load(tally: Tally) -> Text {
  if tally.counts.settled() == 0 { return "no probes" }
  "delay {wording.measure(tally, :delay)}, loss {wording.measure(tally, :loss)}"
}

fn log_status(app: App) {
  match app.reading {
    :up_to_date => {}
    :behind(percent) => ui.label("Reading the log: {percent}%", style: warning)
    :failed(reason) =>
      ui.label("Can't read the log, and will keep trying: {reason}", style: warning)
  }

  if wording.log_damage(app.history) is some(damage) { ui.label(damage, style: warning) }
  ui.label("Whole log: {wording.counts(app.history.ledger.counts)}", style: muted)
}
