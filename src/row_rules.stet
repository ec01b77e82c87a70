// README.md's rule for a row of tight pushes, for the claims to use. Like those in push_rules.stet,
// it has its own numbers. The openings are all of one head's.
import ./events { Outlet }
import ./history { History, Opening }
import ./machine { Machine }
import ./push_rules { closing_flow }
import ./spans { Span, is_shared_part }

// A briefer push neither breaks a row nor is part of one.
pub spec fn is_lasting_push(push: Span, openings: [Opening], pump_runs: [Span]) -> Bool {
  push.end - push.start >= 5s
    and any opening in openings { is_shared_part(push, opening.span, pump_runs) }
}

pub spec fn is_tight(push: Span, openings: [Opening], pump_runs: [Span], machine: Machine) -> Bool {
  5s <= push.end - push.start <= 20s and any opening in openings {
    is_shared_part(push, opening.span, pump_runs) and closing_flow(opening, push, 0, machine) <= 1.0
  }
}

// The later push starts at most 15 s after the earlier one ends, and none of 5 s or more is
// between them.
pub spec fn come_close(earlier: Span, later: Span, openings: [Opening], pump_runs: [Span]) -> Bool {
  0s <= later.start - earlier.end <= 15s and not any other: Span {
    is_lasting_push(other, openings, pump_runs)
      and earlier.end <= other.start
      and other.end <= later.start
  }
}

// Each push of a longer row is also in a row of three.
pub spec fn is_in_tight_row(
  push: Span,
  outlet: Outlet,
  history: History,
  machine: Machine,
) -> Bool {
  opaque

  history.tracks.get(outlet) is some(track) and any first: Span, second: Span, third: Span {
    (push == first or push == second or push == third)
      and is_tight(first, track.openings, history.pump_runs, machine)
      and is_tight(second, track.openings, history.pump_runs, machine)
      and is_tight(third, track.openings, history.pump_runs, machine)
      and come_close(first, second, track.openings, history.pump_runs)
      and come_close(second, third, track.openings, history.pump_runs)
  }
}
