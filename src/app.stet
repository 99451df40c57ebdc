// The state of the interface, and what the user can do to it. It uses no ports.
import ./diagnosis { Diagnosis, diagnose }
import ./history { History }
import ./snapshots { Period, Snapshot }

const usual_length = 2m

// How the last attempt to read the log went.
pub type Reading = up_to_date | behind(percent: Int) | failed(Text)

pub type App {
  // Call `log_grew` after adding to this.
  pub history: History,
  pub reading: Reading = :up_to_date,
  pub readonly shown: Diagnosis,
  // A position in the shown stops, if there are any.
  pub selected: Size = 0,
}

pub fn App.new(take history: History) -> App {
  shown = diagnose(Snapshot.of(history, latest_period(history, usual_length)))
  App { history, shown }
}

// A period leaves out its own end, so this one ends just after the log does.
fn latest_period(history: History, length: Duration) -> Period {
  Period { end: history.timeline.now + 1us, length }
}

pub fn App.log_grew(edit self) { @show(latest_period(@history, usual_length)) }

// The selection stays on the same stop, if the new tree has it.
fn App.show(edit self, period: Period) {
  next = diagnose(Snapshot.of(@history, period))
  if @shown.snapshot.stops.get(@selected) is some(stop) {
    @selected = next.snapshot.position_of(stop) else 0
  }

  @shown = next
}
