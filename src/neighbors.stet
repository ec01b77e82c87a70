// Finds the actions that were going on at the same time as each other.
import ./actions { Action }
import ./spans { Span }

// Another action, by its place in the timeline, and the times when it overlapped this one.
pub data Neighbor { index: Size, overlaps: List<Span> }

// For each span, the others that may overlap it. A sweep keeps this quick on a long log.
fn candidates(all: [Span]) -> List<List<Size>> {
  var found = List<List<Size>>(), active = List<Size>()
  for index, span in all {
    active.retain(earlier => all[earlier].end > span.start)
    for earlier in active { found[earlier].push(index) }
    found.push(active)
    active.push(index)
  }

  found
}

// Only the time when the other's valve was open counts, and not the rests of a cleaning cycle.
fn neighbor(span: Span, index: Size, other: Action) -> Neighbor? {
  overlaps = other.runs.filter_map(run => span.overlap(run.opening.span))
  if overlaps.is_empty() { none } else { Neighbor { index, overlaps } }
}

// Returns the neighbors of each action. The actions must be in the order that they began.
pub fn of_each(all: [Action]) -> List<List<Neighbor>> {
  nearby = candidates(all.map(action => action.span()))
  List.filled_by(all.size, index => {
    nearby[index].filter_map(other => neighbor(all[index].span(), other, all[other]))
  })
}
