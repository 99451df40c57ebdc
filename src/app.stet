// The state of the interface, and what the user can do to it. It uses no ports.
import ./diagnosis { Diagnosis }
import ./focus
import ./history { History }
import ./incidents { Incident }
import ./judging
import ./periods { Period, latest_end }
import ./scenes { Scene }
import ./search { Direction }
import ./snapshots { Snapshot }
import ./survey { Survey }

const lengths = [1m, 2m, 5m, 15m, 1h]
const usual_length = 2m

// How the last attempt to read the log went.
pub type LogStatus = up_to_date | behind(percent: Int) | failed(Text)

// Where the period ends. `live` keeps up with the log, and `at` gives way if the period would hang
// over the log's start. `incident` is no ordinary period, but the span of a row in the list.
type Anchor = live | at(Duration) | incident(Incident)

pub type App {
  // Call `log_grew` or `log_replaced` after changing this.
  pub history: History,
  pub log_status: LogStatus = :up_to_date,
  pub readonly shown: Scene,
  // It's kept apart from `shown`, so that a long period that's pushed along by the start of the log
  // can come back.
  anchor: Anchor = :live,
  // The length of an ordinary period.
  length: Duration = usual_length,
  // The target that's chosen, or none for all. A frozen incident keeps its own.
  target: Text? = none,
  // While this is true, `shown` is the incident.
  pub readonly is_frozen: Bool = false,
  // The log that the frozen incident came from, if the file has held another since.
  former_history: History? = none,
  // The period that the frozen incident is compared with, once there is one.
  pub readonly calm: Diagnosis? = none,
  pub readonly is_comparing: Bool = false,
  // A position in the shown stops, if there are any.
  pub selected: Size = 0,
  // This only keeps up with the log while it's in use.
  pub readonly survey: Survey = Survey.new(),
  pub readonly is_listing: Bool = false,
  // A position in the survey's incidents, if there are any.
  pub selected_row: Size = 0,
  // A message that stays until the next key.
  pub notice: Text = "",
  // Text that covers the screen until it's closed.
  pub page: Text? = none,
}
  // A frozen incident doesn't change until it's released.
  claim every method {
    if old @is_frozen and @is_frozen { identical(@shown, old @shown) }
  }
  claim every method except [toggle_freeze] {
    if old @is_frozen { @is_frozen }
  }

pub fn App.new(take history: History) -> App {
  latest = judging.for_showing(history, Period { end: latest_end(history), length: usual_length })
  App { history, shown: :period(latest) }
}

fn App.period(self) -> Period { @shown.snapshot().period }

// The log that the shown period is from. A period means nothing on another log's clock.
pub fn App.shown_history(self) -> read History {
  if @former_history is some(former) { former } else { @history }
}

pub fn App.is_live(self) -> Bool { @anchor is :live }

// A period in the past is looked at again too, since some of its probes may have been waiting.
pub fn App.log_grew(edit self) {
  // Judging a long log after each piece of it could take far longer than reading it.
  if @log_status is :behind(_) { return }
  if @is_listing { @update_survey() }
  @refresh()
}

pub fn App.toggle_list(edit self) {
  @is_listing = not @is_listing
  if @is_listing { @update_survey() }
}

// The selection stays on the same incident, if that's still listed.
fn App.update_survey(edit self) {
  before = copy @survey.incidents.get(@selected_row)
  @survey.catch_up(@history)
  if before is some(incident) {
    @selected_row =
      @survey.position_of(incident) else min(@selected_row, max(@survey.incidents.size - 1, 0))
  }
}

pub fn App.toggle_freeze(edit self) {
  @is_frozen = not @is_frozen
  @is_comparing = false
  @calm = none
  @former_history = none
  @refresh()
}

// Freezes the shown period, and looks for a calm one unless it has one already.
pub fn App.freeze_with_calm(edit self) {
  @is_frozen = true
  if @calm is none { @calm = @find_calm() }
}

// It's the same period whether one target is shown or all.
fn App.find_calm(self) -> Diagnosis? {
  history = @shown_history()
  name = @shown.snapshot().only()
    else return search.calm_period(history, @shown.snapshot(), @calm_length())
  focus.on(name, try search.calm_period(history, Snapshot.of(history, @period()), @calm_length()))
}

// An incident's span may be too short to be judged calm, or too long for any calm to be found.
fn App.calm_length(self) -> Duration {
  if @shown is :period(_) { @length } else { usual_length }
}

pub fn App.toggle_comparison(edit self) {
  @is_comparing = not @is_comparing
  if @is_comparing { @freeze_with_calm() }
}

pub fn App.log_replaced(edit self, take former: History) {
  if @is_frozen and @former_history is none { @former_history = former }
  @notice = "The file holds another log now, so it's being read from the top."
  (@anchor, @target) = (:live, none)
  (@survey, @selected_row) = (Survey.new(), 0)
  @update_survey()
  @refresh()
}

pub fn App.go_live(edit self) { @move_end_to(latest_end(@history)) }

pub fn App.go_to_start(edit self) { @move_end_to(0s) }

// During a comparison this moves the calm period, and otherwise the shown one.
pub fn App.step(edit self, direction: Direction) {
  if not @is_comparing {
    return @move_end_to(@period().end + search.step(@length, direction))
  }

  from = if @calm is some(calm) { calm.snapshot.period } else { @period() }
  if search.step_around(@shown_history(), from, @period(), @calm_length(), direction)
      is some(period) {
    whole = judging.for_showing(@shown_history(), period)
    @calm = if @shown.snapshot().only() is some(name) { focus.on(name, whole) } else { whole }
  } else {
    @notice = "The log has no {direction.name} period to compare with."
  }
}

pub fn App.jump_to_incident(edit self, direction: Direction) {
  if @refuses_to_move() { return }
  @update_survey()
  @selected_row = @next_row(direction) else {
    @notice = "There's no {direction.name} incident."
    return
  }

  @show_selected_row()
}

fn App.next_row(self, direction: Direction) -> Size? {
  all = @survey.incidents
  if @anchor is :incident(current) and @survey.position_of(current) is some(at) {
    next = at + direction.sign
    return if 0 <= next < all.size { next } else { none }
  }

  (start, end) = (@period().start(), @period().end)
  match direction {
    :earlier => all.find_last_where(incident => incident.period.start() < end)
    :later if start <= 0s => if all.is_empty() { none } else { 0 }
    :later if @is_live() => none
    :later => all.find_where(incident => incident.period.start() >= start)
  }
}

pub fn App.show_selected_row(edit self) {
  if @refuses_to_move() { return }
  @anchor = :incident(@survey.incidents.get(@selected_row) else return)
  (@is_listing, @target) = (false, none)
  @refresh()
  if @shown is :incident(_, ruling) {
    @selected = @shown.snapshot().end_of(ruling.sites[0].path) else 0
  }
}

// Goes on to the next target in the log's order, or after the last one to them all. A listed
// incident has only its row's.
pub fn App.next_target(edit self) {
  names = @history.traces.keys()
  if names.is_empty() or @refuses_to_move() { return }
  passed = names.find_where(name => name == @target).map(at => at + 1) else 0
  offered = if @anchor is :incident(incident) { incident.targets } else { names }
  @target = names[passed..].first_where(name => offered.has(name))
  @refresh()
}

pub fn App.lengthen(edit self) {
  @set_length(lengths.first_where(length => length > @length) else @length)
}

pub fn App.shorten(edit self) {
  @set_length(lengths.last_where(length => length < @length) else @length)
}

fn App.refuses_to_move(edit self) -> Bool {
  if @is_frozen { @notice = "This period is frozen. Press f to release it." }
  @is_frozen
}

fn App.set_length(edit self, length: Duration) {
  if length == @length and @anchor is not :incident(_) { return }
  if @refuses_to_move() { return }
  @length = length
  if @anchor is :incident(_) { @move_end_to(@period().end) } else { @refresh() }
}

fn App.move_end_to(edit self, wanted: Duration) {
  if @refuses_to_move() { return }
  period = periods.within(@history, Period { end: wanted, length: @length })
  @anchor = if period.end == latest_end(@history) { :live } else { :at(period.end) }
  @refresh()
}

// The selection stays on the same stop, if the new tree has it.
fn App.refresh(edit self) {
  if @is_frozen { return }
  if copy @anchor is :incident(earlier) {
    @update_survey()
    @anchor = match @survey.position_of(earlier) {
      some(at) => :incident(@survey.incidents[at])
      none => :at(earlier.period.end)
    }
  }

  length = @length
  whole: Scene = match @anchor {
    :live => :period(judging.for_showing(@history, Period { end: latest_end(@history), length }))
    :at(end) =>
      :period(judging.for_showing(@history, periods.within(@history, Period { end, length })))
    :incident(incident) => Scene.of_incident(@history, incident)
  }

  next = if @target is some(name) { whole.toward(name) } else { whole }
  if @shown.snapshot().stops.get(@selected) is some(stop) {
    @selected = next.snapshot().position_of(stop) else 0
  }

  @shown = next
}
