// Finds the actions that were going on at the same time as each other.
import ./actions { Action, begin_in_order }
import ./spans { Span, share_time }

// Another action, by its place in the timeline, and the times when it overlapped this one.
pub data Neighbor { index: Size, overlaps: List<Span> }

// Whether each of the first `count` spans lists, and is listed by, the earlier ones that it began
// in.
spec fn lists_every_pair(found: [List<Size>], all: [Span], count: Int) -> Bool {
  every later in 0..count {
    every earlier in 0..later {
      if all[later].start < all[earlier].end {
        found[later].has(earlier) and found[earlier].has(later)
      }
    }
  }
}

spec fn is_in_order(all: [Span]) -> Bool {
  every later in 0..all.size {
    every earlier in 0..later { all[earlier].start <= all[later].start }
  }
}

// For each span, the others that may overlap it. A sweep keeps this quick on a long log.
fn candidates(all: [Span]) -> List<List<Size>> {
  claim result.size == all.size
  claim if is_in_order(all) { lists_every_pair(result, all, all.size) }
  claim every own, others in result { not others.has(own) }

  var found = List<List<Size>>(), active = List<Size>()
  for index, span in all {
    // The pairs so far are listed, and every span that may still be going on is active.
    invariant if is_in_order(all) { lists_every_pair(found, all, index) }
    invariant if is_in_order(all) {
      every earlier in 0..index {
        if all[index - 1].start < all[earlier].end { active.has(earlier) }
      }
    }

    invariant found.size == index and every earlier in active { earlier < index }

    active.retain(earlier => all[earlier].end > span.start)
    for done, earlier in active {
      invariant every told in active[..done] { found[told].has(index) }

      found[earlier].push(index)
    }

    found.push(active)
    active.push(index)
  }

  found
}

// Only the time when the other's valve was open counts, and not the rests of a cleaning cycle.
fn neighbor(span: Span, index: Size, other: Action) -> Neighbor? {
  claim (result is not none) == works_during(other, span)
  claim if result is some(near) { near.index == index }

  overlaps = other.openings.filter_map(opening => span.overlap(opening.logged.span))
  if overlaps.is_empty() { none } else { Neighbor { index, overlaps } }
}

// Whether the action's valve was open at some time in this span.
pub spec fn works_during(action: Action, span: Span) -> Bool {
  action.openings.any(opening => share_time(opening.logged.span, span))
}

// Whether the action at `other` overlapped the one at `own`.
pub spec fn disturbs(all: [Action], other: Int, own: Int) -> Bool {
  0 <= other < all.size
    and 0 <= own < all.size
    and other != own
    and works_during(all[other], all[own].span())
}

// Returns the neighbors of each action.
pub fn of_each(all: [Action]) -> List<List<Neighbor>> {
  proved require begin_in_order(all) and every action in all { action.is_orderly() }

  // No overlap is missed, and none is made up.
  claim result.size == all.size
  claim every own in 0..all.size {
    every other in 0..all.size {
      if disturbs(all, other, own) { result[own].any(near => near.index == other) }
    }
  }

  claim every own in 0..all.size {
    every near in result[own] { disturbs(all, near.index, own) }
  }

  nearby = candidates(all.map(action => action.span()))
  List.filled_by(all.size, index => {
    nearby[index].filter_map(other => neighbor(all[index].span(), other, all[other]))
  })
}
