// The rules for what disturbed a shot, stated again for the proofs.
import ./actions { Action }
import ./causes { Cause }
import ./shots { Shot }

pub spec fn is_calm(shot: Shot) -> Bool {
  shot.disturbances.size == 0 and shot.stray_flows.size == 0 and shot.idle is :short
}

pub spec fn is_cause(cause: Cause, shot: Shot, all: [Action]) -> Bool {
  match cause {
    :overlap(kind) => any other in shot.disturbances { all.get(other.index)?.kind == kind }
    :unexplained => shot.stray_flows.size > 0
    :idle => shot.idle is :long(rest) and not rest.is_rinsed
    :rinsed_idle => shot.idle is :long(rest) and rest.is_rinsed
  }
}
