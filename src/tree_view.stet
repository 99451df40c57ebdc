// The tree of stops, with a row for each.
import extra/term_ui as ui
import extra/tui { Run, Style }
import ./diagnosis { Diagnosis, Role }
import ./graphs
import ./snapshots { Snapshot }
import ./stops { Stop }
import ./tallies { Symptom }
import ./wording
import ./zones { Zone }

pub const muted = Style { dim: true }

// The cells that the mark, the hop, the zone, the numbers, the note and the gaps between them take.
const fixed_width = 34
const min_graph_width = 8

table zone_cell(zone: Zone) -> Run {
  :home     => Run { text: "home", style: Style { color: :cyan } }
  :provider => Run { text: "ISP ", style: Style { color: :magenta } }
  :beyond   => Run { text: "far ", style: Style { color: :blue } }
}

pub table role_style(role: Role) -> Style {
  :origin                           => Style { color: :red, bold: true }
  :downstream                       => Style { color: :red }
  :suspect or :slight               => Style { color: :yellow }
  :silent or :harmless or :unjudged => muted
  :normal                           => Style {}
}

table note(role: Role, symptom: Symptom) -> Str {
  :origin     | _      => "◀ BEGINS"
  :suspect    | _      => "or here"
  :downstream | _      => "carries"
  :silent     | _      => "silent"
  :harmless   | :loss  => "ignores"
  :harmless   | :delay => "lazy"
  :slight     | _      => "slight"
  :unjudged   | _      => "too few"
  :normal     | _      => ""
}

// Draws a heading and the rows, and returns which one is selected.
pub fn show(found: Diagnosis, selected: Size, columns: Size) -> Size {
  names = labels(found.snapshot)
  name_width = name_width_for(names, columns - fixed_width - 2 * min_graph_width)
  graph_width = Size(max((columns - fixed_width - name_width) / 2, 0))
  ui.label("{name_heading(name_width)} Loss {" ".repeat(graph_width)}   Delay", style: Style {
    bold: true,
  })

  ui.list("stops", names.size, selected, at => {
    var runs = name_cells(found.snapshot.stops[at], names[at], name_width, at == selected)
    for symptom in Symptom.all { runs.append(symptom_cells(found, at, symptom, graph_width)) }
    ui.styled_text(runs + [note_cell(found, at)], wraps: false)
  })
}

// On a narrow screen the names give way first, but keep room for an IPv4 address.
pub fn name_width_for(names: [Text], room: Int) -> Size {
  widest = names.map(name => tui.display_width(name)).max() else 0
  Size(max(min(widest, room), "255.255.255.255".size))
}

pub fn name_heading(name_width: Size) -> Text { "Hop {"Stop".pad_end(name_width)} Zone" }

pub fn name_cells(stop: Stop, name: Str, name_width: Size, is_selected: Bool) -> List<Run> {
  shown = tui.truncate(name, name_width)
  [
    Run { text: if is_selected { "›" } else { " " } },
    Run { text: "{stop.hop()}".pad_start(2), style: muted },
    Run { text: " {shown}{" ".repeat(name_width - tui.display_width(shown))} " },
    if stop.address() is none { Run { text: "?   ", style: muted } } else { zone_cell(stop.zone) },
  ]
}

fn symptom_cells(found: Diagnosis, at: Size, symptom: Symptom, graph_width: Size) -> List<Run> {
  stop = found.snapshot.stops[at]
  style = role_style(found.role(at, symptom))
  number = wording.measure(stop.total, symptom).pad_start(if symptom is :loss { 4 } else { 7 })
  [Run { text: " {number} ", style }]
    + graphs.draw(stop.readings, found.snapshot.period, symptom, graph_width, style)
}

// Roles are declared with the most telling first.
fn note_cell(found: Diagnosis, at: Size) -> Run {
  (loss, delay) = (found.role(at, :loss), found.role(at, :delay))
  (role, symptom) = if Int(loss) <= Int(delay) {
    (loss, Symptom.loss)
  } else {
    (delay, Symptom.delay)
  }

  Run { text: " {note(role, symptom)}", style: role_style(role) }
}

// Each stop's name, after the lines that join it to the tree. Only a fork is indented, so that a
// long path stays narrow.
pub fn labels(snapshot: Snapshot) -> List<Text> {
  // What goes in front of the stops that follow the latest one at each hop.
  var indents: List<Text> = [""], lines = List<Text>()
  for stop in snapshot.stops {
    indents.truncate(stop.hop())
    indent = indents[stop.hop() - 1]
    (joint, below) = match stop.branch {
      :only => ("", "")
      :fork => ("├ ", "│ ")
      :last_fork => ("└ ", "  ")
    }

    lines.push("{indent}{joint}{wording.stop_name(snapshot, stop)}")
    indents.push("{indent}{below}")
  }

  lines
}
