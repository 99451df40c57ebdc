// What the screen shows, and what each key does.
import extra/term_ui as ui
import extra/tui { Style }
import ./app { App }
import ./tree_view
import ./wording

// The usual reversed colors would turn the selected row's graphs upside down.
pub const theme = ui.Theme { selection: Style { bold: true } }

const warning = Style { color: :yellow }

// This runs again after every key or timer, so change the state only inside a handler, such as
// `if ui.is_pressed(…)` or `if ui.every(…)`.
pub fn show(edit app: App) {
  ui.with_size((columns, _) => {
    app.selected = tree_view.show(app.shown, app.selected, columns)
  })

  log_status(app)
  if ui.is_pressed(:char('q'), help: "quit") { ui.quit() }
  ui.key_help()
}

fn log_status(app: App) {
  match app.reading {
    :up_to_date => {}
    :behind(percent) => ui.label("Reading the log: {percent}%", style: warning)
    :failed(reason) =>
      ui.label("Can't read the log, and will keep trying: {reason}", style: warning)
  }

  if wording.log_damage(app.history) is some(damage) { ui.label(damage, style: warning) }
  ui.label("Whole log: {wording.counts(app.history.ledger.counts)}", style: ui.theme().muted)
}
