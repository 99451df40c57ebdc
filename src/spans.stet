// Stretches of the log in whole seconds, as its own clock counts them.
import ./periods { Period }
import ./timeline { Timeline }

// It includes both of the seconds `first` and `last`, which are numbered from the log's start.
// `from` and `to` are what the log's clock read in them.
pub data Span { first: Int, last: Int, from: Moment, to: Moment, period: Period }
  where first <= last

// `start` is on the steady clock.
data Second { number: Int, start: Duration, stamp: Moment }

fn second_at(timeline: Timeline, time: Duration) -> Second {
  stamp = timeline.stamp_at(time) else panic("the time is in the log")
  into = 1us * stamp.micros().floor_mod(1s.micros())
  start = time - into
  Second { number: start.micros().ceil_div(1s.micros()), start, stamp: stamp - into }
}

// From the second that holds one time to the second that holds a later one.
pub fn Span.of(timeline: Timeline, earlier: Duration, later: Duration) -> Span {
  (first, last) = (second_at(timeline, earlier), second_at(timeline, later))

  // If the log's clock was set between them, the later second may have begun sooner.
  end = max(first.start, last.start) + 1s
  Span {
    first: first.number,
    last: max(first.number, last.number),
    from: first.stamp,
    to: last.stamp,
    period: Period { end, length: end - first.start },
  }
}

// The seconds that begin in a period. The log's first second begins with its first line.
pub fn Span.within(timeline: Timeline, period: Period) -> Span {
  earlier = if period.start() > 0s { period.start() + 1s - 1us } else { 0s }
  Span.of(timeline, earlier, period.end - 1us)
}

pub fn Span.length(self) -> Duration { 1s * (@last - @first + 1) }

// From the first second of either to the last second of either.
pub fn Span.joined_with(self, other: Span) -> Span {
  early = if @period.start() <= other.period.start() { self } else { other }
  late = if @period.end >= other.period.end { self } else { other }
  period = Period { end: late.period.end, length: late.period.end - early.period.start() }
  Span { first: early.first, last: late.last, from: early.from, to: late.to, period }
}

// How far the end of one is from the start of the other. It's 0 if they share a second.
pub fn Span.distance(self, other: Span) -> Duration {
  1s * max(max(@first, other.first) - min(@last, other.last), 0)
}

// How many of the seconds `from..to` are in any of these spans.
pub spec fn seconds_among(spans: [Span], from: Int, to: Int) -> Int {
  decreases max(to - from, 0)

  if to <= from { return 0 }
  is_covered = any span in spans { span.first <= to - 1 <= span.last }
  seconds_among(spans, from, to - 1) + if is_covered { 1 } else { 0 }
}

// How many seconds of `whole` these spans cover.
pub fn seconds_covered(spans: [Span], whole: Span) -> Int {
  // Each second counts once, however many spans it's in.
  claim result == seconds_among(spans, whole.first, whole.last + 1)

  end = whole.last + 1
  var total = 0, counted_to = whole.first
  in_order = spans.sorted_by(span => span.first)
  for at, span in in_order {
    invariant whole.first <= counted_to <= end
    invariant total == seconds_among(spans, whole.first, counted_to)
    invariant every done in in_order[..at] { done.last < counted_to or counted_to == end }

    from = span.first.clamp(counted_to, end)
    to = (span.last + 1).clamp(from, end)
    proof none_or_all(spans, whole.first, counted_to, from, false)
    proof none_or_all(spans, whole.first, from, to, true)
    total += to - from
    counted_to = to
  }

  total
}

// A run of seconds that are all covered adds its length, and one with none covered adds nothing.
proof fn none_or_all(spans: [Span], start: Int, from: Int, to: Int, is_covered: Bool) {
  require start <= from <= to
  require every second in from..to {
    is_covered == any span in spans { span.first <= second <= span.last }
  }

  claim seconds_among(spans, start, to)
    == seconds_among(spans, start, from) + if is_covered { to - from } else { 0 }

  decreases to - from

  if from < to { none_or_all(spans, start, from, to - 1, is_covered) }
}

pub spec fn covers(spans: [Span], from: Int, to: Int) -> Bool {
  every second in from..to {
    any span in spans { span.first <= second <= span.last }
  }
}

// If the count is no second short, none is left out.
pub proof fn all_if_none_short(spans: [Span], from: Int, to: Int) {
  require from <= to
  claim seconds_among(spans, from, to) <= to - from
  claim if seconds_among(spans, from, to) == to - from { covers(spans, from, to) }
  decreases to - from

  if from < to { all_if_none_short(spans, from, to - 1) }
}
