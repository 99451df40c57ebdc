// Stretches of the history, by its steady clock.

// The probes that were sent in `length` before `end`.
pub data Period { end: Duration, length: Duration }

pub fn Period.start(self) -> Duration { @end - @length }
