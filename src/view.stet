// What the screen shows, and what each key does.
import extra/term_ui as ui
import extra/tui { Color, Run, Style }
import ./app { App }
import ./comparison_view
import ./diagnosis { Diagnosis, Verdict }
import ./explain
import ./graphs
import ./list_view
import ./pages
import ./reports { Subject }
import ./summary
import ./tallies { Symptom, Tally }
import ./tree_view { muted }
import ./wording

// The usual reversed colors would turn the selected row's graphs upside down.
pub const theme = ui.Theme { selection: Style { bold: true } }

const warning = Style { color: :yellow }

// The headline and its reasons always get this many rows, so that the tree doesn't jump.
const verdict_rows = 5

const graph_heading_width = 12

table verdict_style(verdict: Verdict) -> Style {
  :trouble or :lapse or :outage => Style { color: :red, bold: true }
  :unanswered or :trouble_past_it or :slight or :partly_judged => Style { color: :yellow, bold: true }
  :no_probes or :too_few_probes => Style { bold: true }
  :calm                         => Style { color: :green, bold: true }
}

// This runs again after every key or timer, so change the state only inside a handler, such as
// `if ui.is_pressed(…)` or `if ui.every(…)`.
pub fn show(edit app: App, report_folder: Path) {
  if app.page is some(text) {
    if pages.show(text) { app.page = none }
    return
  }

  // Returning false lets the key go on to its own handler.
  ui.intercept_keys(_ => {
    app.notice.clear()
    false
  })

  title(app)
  if app.is_listing { list(edit app, report_folder) } else { tree(edit app, report_folder) }
  log_status(app)
  shared_keys(edit app)
  if app.notice.is_empty() {
    ui.label(key_hints(app.is_listing, app.is_frozen, app.is_comparing))
  } else {
    ui.text(app.notice, style: Style { bold: true })
  }
}

fn list(edit app: App, report_folder: Path) {
  if app.survey.totals is some(totals) {
    app.selected_row = list_view.show(app.survey.incidents, totals, app.selected_row)
  } else {
    ui.text("Nothing has been read from the log, so there are no incidents yet.")
    ui.spacer()
  }

  if ui.is_pressed(:enter) { app.show_selected_row() }
  if ui.is_pressed(:char('s')) { save_summary(edit app, report_folder) }
  if ui.is_pressed(:escape) { app.toggle_list() }
}

fn tree(edit app: App, report_folder: Path) {
  ui.column(height: :fixed(verdict_rows), () => {
    ui.text(app.shown.headline(), style: verdict_style(app.shown.diagnosis().verdict))
    ui.text(reasons(app).join(" "))
  })

  ui.with_size((columns, _) => { app.selected = stops(app, columns) })

  if ui.is_pressed(:left) { app.step(:earlier) }
  if ui.is_pressed(:right) { app.step(:later) }
  if ui.is_pressed(:char('+')) or ui.is_pressed(:char('=')) { app.lengthen() }
  if ui.is_pressed(:char('-')) { app.shorten() }
  if ui.is_pressed(:char('g')) { app.go_to_start() }
  if ui.is_pressed(:char('l')) { app.go_live() }
  if ui.is_pressed(:char('t')) { app.next_target() }
  if ui.is_pressed(:char('c')) { app.toggle_comparison() }
  if ui.is_pressed(:char('e')) { app.page = freeze_and_explain(edit app) }
  if ui.is_pressed(:char('s')) { save_report(edit app, report_folder) }
}

fn shared_keys(edit app: App) {
  if ui.is_pressed(:char('[')) { app.jump_to_incident(:earlier) }
  if ui.is_pressed(:char(']')) { app.jump_to_incident(:later) }
  if ui.is_pressed(:char('i')) { app.toggle_list() }
  if ui.is_pressed(:char('f')) { app.toggle_freeze() }
  if ui.is_pressed(:char('?')) { app.page = pages.help }
  if ui.is_pressed(:char('q')) { ui.quit() }
}

fn freeze_and_explain(edit app: App) -> Text {
  app.freeze_with_calm()
  reports.write(app.shown, app.calm, wording.log_damage(app.shown_history()))
}

const nothing_to_save = "There's nothing to save yet."

fn save_report(edit app: App, folder: Path) {
  app.notice = if app.shown.snapshot().stamp is some(end) {
    save(folder, :incident, end, freeze_and_explain(edit app))
  } else {
    nothing_to_save
  }
}

fn save_summary(edit app: App, folder: Path) {
  app.notice = if app.survey.totals is some(totals) {
    save(folder, :summary, totals.log.to, summary.write(app.history, app.survey.incidents, totals))
  } else {
    nothing_to_save
  }
}

// Returns what to tell the user.
fn save(folder: Path, subject: Subject, end: Moment, text: Str) -> Text {
  name = reports.save(folder, subject, end, text) catch e { return "Not saved: {e}" }
  "Saved {name}."
}

table key_hints(is_listing: Bool, is_frozen: Bool, is_comparing: Bool) -> Str {
  true | true  | _    => "↑↓ select  f release the frozen period  s save a summary  i back  q quit"
  true | false | _    => "↑↓ select  Enter show  s save a summary  i back  ? help  q quit"
  _    | _     | true => "←→ move the calm period  c back  f release  e explain  s save  ? help  q quit"
  _    | true  | _    => "i list  f release  c compare  e explain  s save  ? help  q quit"
  _    | false | _    => "←→ time  [] i list  t target  f freeze  c compare  e why  s save  ? help  q quit"
}

fn title(app: App) {
  (state, color) = if app.is_listing {
    (" LIST ", Color.magenta)
  } else if app.is_frozen {
    (" FROZEN ", Color.cyan)
  } else if app.shown is :incident(_, _) {
    (" INCIDENT ", Color.red)
  } else if app.is_live() {
    (" LIVE ", Color.green)
  } else {
    (" PAST ", Color.yellow)
  }

  subject = if app.is_listing {
    "Incidents in the whole log"
  } else if app.shown.snapshot().only() is some(name) {
    "{name}: {explain.period(app.shown.snapshot())}"
  } else {
    explain.period(app.shown.snapshot())
  }

  runs: List<Run> = [
    Run { text: state, style: Style { color, reverse: true } },
    Run { text: " {subject}" },
  ]
  ui.styled_text(runs, wraps: false)
}

fn reasons(app: App) -> List<Text> {
  if not app.is_comparing { return app.shown.reasons() }
  if app.calm is some(calm) { return explain.comparison(app.shown.diagnosis(), calm) }
  ["The log has no calm period outside this one. Press ← or → to compare with any other."]
}

// Draws the stops and the details of one, and returns which that is.
fn stops(app: App, columns: Size) -> Size {
  if app.shown.snapshot().stops.is_empty() { return 0 }
  if app.is_comparing and app.calm is some(calm) {
    selected = comparison_view.show(app.shown.diagnosis(), calm.snapshot, app.selected, columns)
    compared_details(app.shown.diagnosis(), selected, calm, columns)
    return selected
  }

  selected = tree_view.show(app.shown.diagnosis(), app.selected, columns)
  stop_details(app.shown.diagnosis(), selected, columns)
  selected
}

fn stop_details(found: Diagnosis, at: Size, columns: Size) {
  stop = found.snapshot.stops[at]
  ui.separator()
  ui.label("{explain.located(stop)}: {wording.counts(stop.total.counts)}")
  ui.label("Home busy: {under_load(stop.busy)}   Home idle: {under_load(stop.idle)}")
  wide_graph("Loss", found, at, :loss, columns)
  wide_graph("Extra delay", found, at, :delay, columns)
}

fn compared_details(incident: Diagnosis, at: Size, calm: Diagnosis, columns: Size) {
  ui.separator()
  calm_at = calm.snapshot.position_of(incident.snapshot.stops[at])
  for (symptom, name) in [(Symptom.loss, "Loss"), (Symptom.delay, "Delay")] {
    wide_graph("{name}, calm", calm, calm_at, symptom, columns)
    wide_graph("{name}, this", incident, at, symptom, columns)
  }
}

// `position` is none for a stop that the period doesn't have.
fn wide_graph(name: Str, found: Diagnosis, position: Size?, symptom: Symptom, columns: Size) {
  heading = Run { text: name.pad_end(graph_heading_width), style: muted }
  at = position else return ui.styled_text([heading], wraps: false)
  style = tree_view.role_style(found.role(at, symptom))
  width = Size(max(columns - graph_heading_width, 0))
  graph =
    graphs.draw(found.snapshot.stops[at].readings, found.snapshot.period, symptom, width, style)
  ui.styled_text([heading] + graph, wraps: false)
}

fn under_load(tally: Tally) -> Text {
  if tally.counts.settled() == 0 { return "no probes" }
  "delay {wording.measure(tally, :delay)}, loss {wording.measure(tally, :loss)}"
}

fn log_status(app: App) {
  match app.log_status {
    :up_to_date => {}
    :behind(percent) => ui.label("Reading the log: {percent}%", style: warning)
    :failed(reason) =>
      ui.label("Can't read the log, and will keep trying: {reason}", style: warning)
  }

  if wording.log_damage(app.history) is some(damage) { ui.label(damage, style: warning) }
  ui.label("Whole log: {wording.counts(app.history.ledger.counts)}", style: muted)
}
