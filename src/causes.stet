// What may have disturbed a shot. Both reports group their shots by these, each in its own words.
import ./actions { Action, Kind }
import ./cause_rules { is_calm, is_cause }
import ./shots { Shot }

pub type Cause = overlap(Kind) | unexplained | idle | rinsed_idle

// Every cause, in the order that both reports list them.
pub const all_causes: List<Cause> =
  Kind.all.map(kind => Cause.overlap(kind)) + [:unexplained, :idle, :rinsed_idle]

pub fn Cause.rank(self) -> Int { all_causes.find(self) else panic("every cause is listed") }

pub fn Cause.disturbed(self, shot: Shot, all: [Action]) -> Bool {
  claim result == is_cause(self, shot, all)

  match self {
    :overlap(kind) => shot.disturbances.any(other => all[other.index].kind == kind)
    :unexplained => not shot.stray_flows.is_empty()
    :idle => shot.idle is :long(rest) and not rest.is_rinsed
    :rinsed_idle => shot.idle is :long(rest) and rest.is_rinsed
  }
}

// Returns the shot's causes, in order.
pub fn causes_of(shot: Shot, all: [Action]) -> List<Cause> {
  claim every cause: Cause { result.has(cause) == is_cause(cause, shot, all) }
  claim result.is_empty() == (is_calm(shot) or (shot.idle is :unknown and not shot.is_overlapped()))

  all_causes.filter(cause => cause.disturbed(shot, all))
}
