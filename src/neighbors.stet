// Finds the actions that were going on at the same time as each other.
import ./actions { Action }
import ./spans { Span, share_time }

// Another action, by its place in the timeline, and the times when it overlapped this one.
pub data Neighbor { index: Size, overlaps: List<Span> }

// Whether each of the first `count` spans lists, and is listed by, the earlier ones that it began
// in.
spec fn lists_every_pair(found: [List<Size>], all: [Span], count: Int) -> Bool {
  every later in 0..count {
    every earlier in 0..later {
      if all[later].start < all[earlier].end {
        found[later].has(earlier) and found[earlier].has(later)
      }
    }
  }
}

spec fn is_in_order(all: [Span]) -> Bool {
  every later in 0..all.size {
    every earlier in 0..later { all[earlier].start <= all[later].start }
  }
}

// For each span, the others that may overlap it. A sweep keeps this quick on a long log.
fn candidates(all: [Span]) -> List<List<Size>> {
  claim result.size == all.size
  claim if is_in_order(all) { lists_every_pair(result, all, all.size) }

  var found = List<List<Size>>(), active = List<Size>()
  for index, span in all {
    // The pairs so far are listed, and every span that may still be going on is active.
    invariant if is_in_order(all) { lists_every_pair(found, all, index) }
    invariant if is_in_order(all) {
      every earlier in 0..index {
        if all[index - 1].start < all[earlier].end { active.has(earlier) }
      }
    }

    active.retain(earlier => all[earlier].end > span.start)
    for done, earlier in active {
      invariant every told in active[..done] { found[told].has(index) }

      found[earlier].push(index)
    }

    found.push(active)
    active.push(index)
  }

  found
}

// Only the time when the other's valve was open counts, and not the rests of a cleaning cycle.
fn neighbor(span: Span, index: Size, other: Action) -> Neighbor? {
  claim if works_during(other, span) { result is some(near) and near.index == index }

  overlaps = other.runs.filter_map(run => span.overlap(run.opening.span))
  if overlaps.is_empty() { none } else { Neighbor { index, overlaps } }
}

spec fn works_during(action: Action, span: Span) -> Bool {
  share_time(action.span(), span) and action.runs.any(run => share_time(run.opening.span, span))
}

// Returns the neighbors of each action. The actions must be in the order that they began.
pub fn of_each(all: [Action]) -> List<List<Neighbor>> {
  // No overlap is missed.
  claim result.size == all.size
  claim if is_in_order(all.map(action => action.span())) {
    every own in 0..all.size {
      every other in 0..all.size {
        if own != other and works_during(all[other], all[own].span()) {
          result[own].any(near => near.index == other)
        }
      }
    }
  }

  nearby = candidates(all.map(action => action.span()))
  List.filled_by(all.size, index => {
    nearby[index].filter_map(other => neighbor(all[index].span(), other, all[other]))
  })
}
