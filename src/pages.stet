// The pages that cover the screen: the help, and the whole explanation.
import extra/term_ui as ui

pub const help = """
  ↑ ↓   select a stop                f   freeze this period, or release it
  ← →   move through time            c   compare it with a calm period
  [ ]   previous or next incident    e   read the whole explanation
  + -   longer or shorter period     s   save the explanation in a file
  g l   go to the start, or live     q   quit
  t     show the next target alone, or after the last one, all of them
  i     list every incident. There, Enter shows one and s saves a summary

  ◀ BEGINS  trouble first shows here, and no later stop clears it
  or here   it may begin here instead
  carries   it continues through this stop
  ignores   loses probes, but later stops show that it passes traffic on
  lazy      answers late, but later stops show that it passes traffic on
  silent    has never answered
  slight    has a little loss or delay, too little to call trouble
  too few   hasn't had enough probes to be judged
  ▸         a target, where a path ends

  Graphs     ▁     ▂     ▃     ▄     ▅      ▆      ▇      █
  Loss      none  some   5%   10%   20%    35%    60%    all
  Delay     none  15ms  30ms  60ms  120ms  250ms  500ms  1s   above the best
  """

// Returns true when the user closes the page.
pub fn show(text: Str) -> Bool {
  ui.scroll("page", () => ui.text(text))
  ui.label("↑↓ scroll  Esc back  q quit")
  if ui.is_pressed(:char('q')) { ui.quit() }
  ui.is_pressed(:escape) or ui.is_pressed(:char('?')) or ui.is_pressed(:char('e'))
}
