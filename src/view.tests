// A Session runs the view with no terminal.

// Returns the text on the screen after these keys are typed.
fn screen_after(log: Str, keys: Str) -> Text {
  var app = App.new(), session = ui.Session.new((80, 24))
  app.history = History.of(log)
  session.send_keys(keys)
  frame = session.render((edit provider) => with ui.View = edit provider { show(edit app) })
  frame.text()
}

test "the screen says what in the log couldn't be used" {
  screen = screen_after("2027-01-07T20:00:00Z reply 1 ::1 1\n2027-01-07T20:00:00Z sent 1 a 0", "")
  expect screen.contains(
    "Ignored 1 stray reply. Skipped 1 line. Line 2: the hop isn't from 1 to 255."
  )
}
