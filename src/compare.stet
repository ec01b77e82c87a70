// Sets a head's undisturbed shots beside the others. Heads differ, so they're never pooled.
import sorted
import ./actions { Action, Kind }
import ./events { Outlet }
import ./shots { Shot }

pub type Group =
  | undisturbed
  | overlapped
  | overlapped_by(Kind)
  | after_idle
  | after_idle_and_rinse
  | idle_unknown

// The medians of a group's shots. Those that have no temperature are left out of `degrees`.
pub data Summary { group: Group, count: Size, seconds: F64, ml: F64, flow: F64, degrees: F64? }

// A group with no shots has no summary, and the undisturbed group is first if it has any.
pub data Comparison { head: Outlet, summaries: List<Summary> }

fn all_groups() -> List<Group> {
  var groups: List<Group> = [:undisturbed, :overlapped]
  for kind in Kind.all { groups.push(:overlapped_by(kind)) }
  groups + [:after_idle, :after_idle_and_rinse, :idle_unknown]
}

// A disturbed shot may be in several groups.
fn Group.has(self, shot: Shot, all: [Action]) -> Bool {
  match self {
    :undisturbed => shot.is_undisturbed()
    :overlapped => not shot.disturbances.is_empty()
    :overlapped_by(kind) => shot.disturbances.any(other => all[other.index].kind == kind)
    :after_idle => shot.idle is :long(rest) and not rest.is_rinsed
    :after_idle_and_rinse => shot.idle is :long(rest) and rest.is_rinsed
    :idle_unknown => shot.idle is :unknown
  }
}

fn median(values: [F64]) -> F64? { (try sorted.quantiles(values, [0.5]))[0] }

fn summarize(group: Group, members: [Shot]) -> Summary? {
  Summary {
    group,
    count: members.size,
    seconds: try median(members.map(shot => shot.span.length().float_seconds())),
    ml: try median(members.map(shot => shot.ml)),
    flow: try median(members.map(shot => shot.extraction_flow)),
    degrees: median(members.filter_map(shot => shot.degrees)),
  }
}

// Returns a comparison for each head that made a shot, in order of their numbers.
pub fn by_head(studied: [Shot], all: [Action]) -> List<Comparison> {
  var comparisons = List<Comparison>()
  for head, own in studied.group_by(shot => shot.outlet) {
    summaries =
      all_groups().filter_map(group => summarize(group, own.filter(shot => group.has(shot, all))))
    comparisons.push(Comparison { head, summaries })
  }

  comparisons.sorted_by(comparison => (comparison.head.label().size, comparison.head.label()))
}
