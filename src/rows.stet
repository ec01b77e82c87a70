// Finds the rows of tight pushes. One push against a leaking blind basket looks like a slow shot,
// but nobody brews three so briefly and so close together.
import ./events { Outlet }
import ./history { History, Opening, are_in_time_order, follow_each_other }
import ./machine { Machine }
import ./push_rules { closing_flow }
import ./pushes { tail_of }
import ./row_rules { come_close, is_in_tight_row, is_lasting_push }
import ./spans { Span, are_in_sequence }

const shortest_tight = 5s  // A briefer push is passed over, since a neighbor may have caused it.
const longest_tight = 20s
const tight_flow = 1.0  // This is in ml/s.
const longest_rest = 15s

type Measured { span: Span, is_tight: Bool }

fn is_tight(opening: Opening, push: Span, machine: Machine) -> Bool {
  proved require are_in_time_order(opening.readings)
  claim result == (5s <= push.length() <= 20s and closing_flow(opening, push, 0, machine) <= 1.0)

  tail = tail_of(push)
  shortest_tight <= push.length() <= longest_tight
    and machine.ml_per_second(opening.pulses_in(tail), tail.length()) <= tight_flow
}

// These are just the openings' pushes of 5 s or more, in order, and each is tight just if the rule
// says so.
spec fn lists_pushes(
  pushes: [Measured],
  openings: [Opening],
  pump_runs: [Span],
  machine: Machine,
) -> Bool {
  (every span: Span {
    (any push in pushes { push.span == span }) == is_lasting_push(span, openings, pump_runs)
  })
    and (every push in pushes {
      push.span.start < push.span.end
        and push.is_tight == row_rules.is_tight(push.span, openings, pump_runs, machine)
    })
    and every later in 0..pushes.size {
      every earlier in 0..later { pushes[earlier].span.end <= pushes[later].span.start }
    }
}

fn measure(openings: [Opening], pump_runs: [Span], machine: Machine) -> List<Measured> {
  proved require follow_each_other(openings) and are_in_sequence(pump_runs)
  claim lists_pushes(result, openings, pump_runs, machine)

  var pushes = List<Measured>()
  for index, opening in openings {
    invariant lists_pushes(pushes, openings[..index], pump_runs, machine)

    pushes.append(
      opening.span.overlaps(pump_runs)
        .filter(span => span.length() >= shortest_tight)
        .map(span => Measured { span, is_tight: is_tight(opening, span, machine) })
    )
  }

  pushes
}

fn Measured.leads_to(self, next: Measured) -> Bool {
  @is_tight and next.is_tight and next.span.start - @span.end <= longest_rest
}

spec fn is_in_row_ending_at(span: Span, pushes: [Measured], last: Int) -> Bool {
  2 <= last < pushes.size
    and pushes[last - 2].leads_to(pushes[last - 1])
    and pushes[last - 1].leads_to(pushes[last])
    and (span == pushes[last - 2].span
      or span == pushes[last - 1].span
      or span == pushes[last].span)
}

// Returns each of the outlet's pushes that is in a row of three or more tight ones.
pub fn tight_rows(outlet: Outlet, history: History, machine: Machine) -> Set<Span> {
  proved require history.is_orderly()
  claim every push: Span {
    result.has(push) == is_in_tight_row(push, outlet, history, machine)
  }

  var found = Set<Span>()
  track = history.tracks.get(outlet) else return found
  pushes = measure(track.openings, history.pump_runs, machine)
  for last in 2..pushes.size {
    invariant every span: Span {
      found.has(span) == any done in 2..last { is_in_row_ending_at(span, pushes, done) }
    }

    (first, second, third) = (pushes[last - 2], pushes[last - 1], pushes[last])
    if first.leads_to(second) and second.leads_to(third) {
      found.extend([first.span, second.span, third.span])
    }
  }

  prove every span: Span {
    found.has(span) == is_in_tight_row(span, outlet, history, machine)
  } by {
    rows_are_adjacent(span, pushes, outlet, history, machine)
  }

  found
}

proof fn rows_are_adjacent(
  span: Span,
  pushes: [Measured],
  outlet: Outlet,
  history: History,
  machine: Machine,
) {
  require history.tracks.has(outlet)

  spec openings = history.tracks[outlet].openings

  require lists_pushes(pushes, openings, history.pump_runs, machine)

  claim is_in_tight_row(span, outlet, history, machine)
    == any last in 2..pushes.size { is_in_row_ending_at(span, pushes, last) }

  prove every earlier in 0..pushes.size {
    every later in 0..pushes.size {
      come_close(pushes[earlier].span, pushes[later].span, openings, history.pump_runs)
        == (later == earlier + 1 and pushes[later].span.start - pushes[earlier].span.end <= 15s)
    }
  }
}
