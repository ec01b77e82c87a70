// A stretch of time. Two spans that only touch don't overlap.
pub data Span { start: Moment, end: Moment }

pub fn Span.length(self) -> Duration { @end - @start }

// Returns the time that is in both spans, if there is any.
pub fn Span.overlap(self, other: Span) -> Span? {
  start = max(@start, other.start)
  end = min(@end, other.end)
  if start < end { Span { start, end } } else { none }
}

// Returns the parts of `spans` that are inside this one. They must be in order, and not overlap.
pub fn Span.overlaps(self, spans: [Span]) -> List<Span> {
  from = spans.partition_point(span => span.end <= @start)
  later = spans[from..]
  later[..later.partition_point(span => span.start < @end)].filter_map(span => @overlap(span))
}
