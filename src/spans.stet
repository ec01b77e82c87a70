// A stretch of time. Two spans that only touch don't overlap.
pub data Span { start: Moment, end: Moment }

pub fn Span.length(self) -> Duration { @end - @start }

pub spec fn share_time(a: Span, b: Span) -> Bool { max(a.start, b.start) < min(a.end, b.end) }

// No span runs backward, and each is over by the time that the next one starts.
pub spec fn are_in_sequence(all: [Span]) -> Bool {
  (every span in all { span.start <= span.end }) and every later in 0..all.size {
    every earlier in 0..later { all[earlier].end <= all[later].start }
  }
}

// Returns the time that is in both spans, if there is any.
pub fn Span.overlap(self, other: Span) -> Span? {
  start = max(@start, other.start)
  end = min(@end, other.end)
  if start < end { Span { start, end } } else { none }
}

// Whether `part` is the time that one of the spans shares with `outer`.
pub spec fn is_shared_part(part: Span, outer: Span, all: [Span]) -> Bool {
  any span in all {
    share_time(outer, span)
      and part.start == max(outer.start, span.start)
      and part.end == min(outer.end, span.end)
  }
}

// Returns the parts of `spans` that are inside this one. They must be in order, and not overlap.
pub fn Span.overlaps(self, spans: [Span]) -> List<Span> {
  claim if are_in_sequence(spans) {
    are_in_sequence(result)
      and every part: Span { result.has(part) == is_shared_part(part, self, spans) }
  }

  from = spans.partition_point(span => span.end <= @start)
  later = spans[from..]
  later[..later.partition_point(span => span.start < @end)].filter_map(span => @overlap(span))
}
