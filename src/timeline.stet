// A steady clock, made from the times on a log's lines. A router's clock can be set backward or
// forward, and neither may stop probes from timing out or put them out of order.

// A line may be written this much later than one with a newer time, and still be on the same clock.
pub const max_disorder = 5s

// A longer silence is shortened to this, so that one wild time can't use up the clock's range. It
// has to be at least the longest period that the screen shows.
pub const max_gap = 1h

// From `start` on, the steady clock runs together with a log's clock that read `stamp` then.
data Stretch { start: Duration, stamp: Moment }

fn Stretch.stamp_at(self, time: Duration) -> Moment { @stamp + (time - @start) }

pub type Timeline {
  pub readonly now: Duration = 0s,
  stretches: List<Stretch> = [],
  last_line: Moment? = none,
}

pub fn Timeline.new() -> Timeline { Timeline {} }

// Takes in the time on the log's next line.
pub fn Timeline.advance(edit self, stamp: Moment) {
  claim @now >= old @now

  @last_line = stamp
  while @undoes_jump_back(stamp) { _ = @stretches.pop() }
  if @stamp_at(@now) is some(latest) {
    step = stamp - latest
    @now += step.clamp(0s, max_gap)
    if -max_disorder <= step <= max_gap { return }
  }

  @stretches.push(Stretch { start: @now, stamp })
}

// True if this is well ahead of the last line. If that one was only written late, it's the clock
// before it that counts.
pub fn Timeline.is_leap(self, stamp: Moment) -> Bool {
  last = if @undoes_jump_back(stamp) {
    some(@stretches[@stretches.size - 2].stamp_at(@now))
  } else {
    @last_line
  }

  last is some(before) and stamp - before > max_disorder
}

// True if the log has only just jumped back, and now jumps forward to the clock that it left. That
// was a line written late, and taking it for time gone by would lose every waiting probe.
fn Timeline.undoes_jump_back(self, stamp: Moment) -> Bool {
  [before, current] = @stretches.last_items(2) else return false
  (left, latest) = (before.stamp_at(@now), current.stamp_at(@now))
  @now - current.start <= max_disorder
    and latest < left
    and stamp - latest > max_disorder
    and left - stamp <= max_disorder
}

// What the log's clock read at that time. Returns none before the log's first line.
pub fn Timeline.stamp_at(self, time: Duration) -> Moment? {
  begun = @stretches.partition_point(stretch => stretch.start <= time)
  current = try @stretches.get(begun - 1)
  current.stamp_at(time)
}

fn after_lines_at(seconds: [Int]) -> Timeline {
  var timeline = Timeline.new()
  for second in seconds { timeline.advance(Moment.from_seconds(second)) }
  timeline
}

test "the clock starts at the first line, and stands still for a line that's a little late" {
  expect after_lines_at([]).stamp_at(0s) is none
  expect after_lines_at([100, 110, 107]).now == 10s
  expect after_lines_at([100, 110, 107, 111]).now == 11s
}

test "time goes on after the log's clock is set back" {
  timeline = after_lines_at([1000, 1010, 400, 403])
  expect timeline.now == 13s
  expect timeline.stamp_at(9s) == Moment.from_seconds(1009)
  expect timeline.stamp_at(13s) == Moment.from_seconds(403)
}

test "one line from the far future doesn't stop the clock" {
  timeline = after_lines_at([1000, 9_000_000_000, 1001, 1002])
  expect timeline.now == 1h + 1s and timeline.stamp_at(timeline.now) == Moment.from_seconds(1002)
}

test "lines from the past, one at a time, leave the clock as it would have been" (
  gaps: List<(u8, u32?)>,
) {
  var steady: List<Int> = [0], mixed: List<Int> = [0], second = 0
  for (gap, lateness) in gaps {
    if lateness is some(seconds) { mixed.push(second - seconds) }
    second += gap
    steady.push(second)
    mixed.push(second)
  }

  expect after_lines_at(mixed) == after_lines_at(steady)
}
