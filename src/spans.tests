// Takes the times of a log's lines, in milliseconds.
fn timeline_of(stamps: [Int]) -> Timeline {
  var timeline = Timeline.new()
  for stamp in stamps { timeline.advance(Moment.from_ms(stamp)) }
  timeline
}

test "a span has both its end seconds, by the log's clock" {
  span = Span.of(timeline_of([100_700, 200_000]), 200ms, 3300ms)
  expect (span.from, span.to) == (Moment.from_seconds(100), Moment.from_seconds(104))
  expect span.length() == 5s and span.period == Period { end: 4300ms, length: 5s }
}

test "a span takes time even if the log's clock was set back during it" {
  timeline = timeline_of([100_000, 110_100, 50_900, 60_000])
  expect Span.of(timeline, 10s, 10_150ms).length() == 1s
  expect Span.of(timeline, 0s, timeline.now).length() == 21s
}

test "a second that's in several spans counts once" (ends: List<(u8, u8)>) {
  timeline = timeline_of([0, 300_000])
  spans = ends.map(((a, b)) => Span.of(timeline, 1s * min(a, b), 1s * max(a, b)))
  var seconds = Set<Int>()
  for (a, b) in ends {
    for second in min(a, b)..=max(a, b) { seconds.add(second) }
  }

  expect seconds_covered(spans, Span.of(timeline, 0s, timeline.now)) == seconds.size
}
