// Runs the view with no terminal, for the other tests.
import extra/term_ui as ui
import ./app { App }
import ./view

pub const down = "\x1b[B"
pub const left = "\x1b[D"
pub const right = "\x1b[C"

// The text on the screen after these keys are typed.
pub fn screen_after(edit app: App, keys: Str, size: (Int, Int) = (80, 24)) -> Text {
  var session = ui.Session.new(size, view.theme)
  session.send_keys(keys)
  session
    .render((edit provider) => with ui.View = edit provider { view.show(edit app, ".") })
    .text()
}

// The same, so that it doesn't matter where a line wraps.
pub fn words_after(edit app: App, keys: Str = "") -> Text {
  run_together(screen_after(edit app, keys))
}

pub fn run_together(text: Str) -> Text { text.words().list().join(" ") }
