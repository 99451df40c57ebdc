// locator LOG [--out FOLDER]
// locator --sample
//
// Follows a log of probes, and shows where on the way trouble begins.
import cli
import io
import screen_io { ScreenIo }
import terminal
import extra/term_ui as ui
import ./app { App }
import ./follower { Follower }
import ./history { History }
import ./sample
import ./view

// Follows a probe log, and shows whether trouble begins in the home, at the provider or farther
// away.
data Options {
  log: cli.File?,
  out: cli.File?,  // save explanations here, and not in the working folder
  sample: Bool,    // print a made-up log to try, and exit
} where sample == (log is none), "give either a LOG or --sample"

Options is cli.Cli { log as "LOG", out as "--out FOLDER" }

// No file is ever overwritten or removed, since the only call that writes one needs a free name.
claim never uses files except [files.read, io.save_new]

// How long the program has to finish after a signal such as SIGTERM.
const time_to_stop = 5s

const poll_interval = 250ms

// An incident that has gone on for hours is slow to judge again. So that keys get most of the time,
// a poll is followed by a rest that's this many times as long.
const rest_factor = 5

fn read_more(log: Path, edit follower: Follower, edit app: App) {
  change = follower.poll(log, edit app.history)
  app.log_status = if follower.is_behind() {
    :behind(follower.bytes_read * 100 / follower.file_size)
  } else {
    :up_to_date
  }

  match take change {
    :unchanged => {}
    :grew => app.log_grew()
    :replaced(former) => app.log_replaced(former)
  }
}

fn keep_reading(log: Path, edit follower: Follower, edit app: App, edit rest_until: MonotonicTime) {
  is_behind = app.log_status is :behind(_)
  if ui.every("poll", if is_behind { 1ms } else { poll_interval }) {
    start = Clock.monotonic()
    if start < rest_until and not is_behind { return }
    read_more(log, edit follower, edit app) catch e { app.log_status = :failed("{e}") }
    end = Clock.monotonic()
    rest_until = end + (end - start) * rest_factor
  }
}

// Takes over the terminal, runs the view until it ends, and then puts the terminal back.
fn run_on_screen(
  log: Path,
  report_folder: Path,
  edit follower: Follower,
  edit app: App,
) -> ui.Ending {
  var rest_until = Clock.monotonic()
  (ending, received) = terminal.full_screen(time_to_stop, screen => with ScreenIo = screen.io() {
    // `ui.run` would copy the whole history at every key. With the mouse off, text can be selected.
    ui.run_without_undo(ui.Options { theme: view.theme, uses_mouse: false }, (edit provider) => {
      with ui.View = edit provider {
        keep_reading(log, edit follower, edit app, edit rest_until)
        view.show(edit app, report_folder)
      }
    })
  })

  // If a signal stopped the program, it exits by that signal once main has returned.
  if received is some(signal) { Signals.exit_with_signal(signal) }
  ending
}

fn print_sample() -> u8 {
  io.write_stdout(sample.log()) catch e { return io.report(1, "locator: output was lost: {e}") }
  0
}

fn main() -> u8 {
  options = cli.read<Options>("locator") catch e { return cli.report(e) }
  log = options.log?.path() else return print_sample()
  report_folder: Path = if options.out is some(folder) { folder.path() } else { "." }
  var app = App.new(History.new()), follower = Follower.new()
  read_more(log, edit follower, edit app) catch e {
    return io.report(1, "locator: can't read the log: {e}")
  }

  ending = run_on_screen(log, report_folder, edit follower, edit app) catch e {
    return io.report(1, "locator: can't use the terminal: {e}")
  }

  match ending {
    :quit => 0
    :interrupted => 130  // as a shell reports Ctrl-C
  }
}
