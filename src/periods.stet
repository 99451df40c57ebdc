// Stretches of the history, by its steady clock.
import ./history { History }

// The probes that were sent in `length` before `end`.
pub data Period { end: Duration, length: Duration }

pub fn Period.start(self) -> Duration { @end - @length }

// A period leaves out its own end, so the latest one ends just after the log does.
pub fn latest_end(history: History) -> Duration { history.timeline.now + 1us }

// Moves a period just far enough that it doesn't hang over either end of the log. If the log is too
// short for that, they end together.
pub fn within(history: History, period: Period) -> Period {
  Period { ..period, end: min(max(period.end, period.length), latest_end(history)) }
}
