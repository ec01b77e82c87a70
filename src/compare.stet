// Sets a head's undisturbed shots beside the others. Heads differ, so they're never pooled.
import ./actions { Action }
import ./cause_rules { is_calm }
import ./causes { Cause, all_causes }
import ./events { Outlet }
import ./figures { median }
import ./shots { Shot }

pub type Group = undisturbed | overlapped | disturbed_by(Cause) | idle_unknown

// The medians of a group's shots. Those that have no temperature are left out of `degrees`.
pub data Summary { group: Group, count: Size, seconds: F64, ml: F64, flow: F64, degrees: F64? }

// A group with no shots has no summary, and the undisturbed group is first if it has any.
pub data Comparison { head: Outlet, summaries: List<Summary> }

fn all_groups() -> List<Group> {
  claim result.has(:undisturbed)

  var groups: List<Group> = [:undisturbed, :overlapped]
  for cause in all_causes { groups.push(:disturbed_by(cause)) }
  groups + [:idle_unknown]
}

// A disturbed shot may be in several groups.
fn Group.has(self, shot: Shot, all: [Action]) -> Bool {
  match self {
    :undisturbed => shot.is_undisturbed()
    :overlapped => shot.is_overlapped()
    :disturbed_by(cause) => cause.disturbed(shot, all)
    :idle_unknown => shot.idle is :unknown
  }
}

fn summarize(group: Group, members: [Shot]) -> Summary? {
  claim if result is some(summary) { summary.group == group and summary.count == members.size }

  Summary {
    group,
    count: members.size,
    seconds: try median(members.map(shot => shot.span.length().float_seconds())),
    ml: try median(members.map(shot => shot.ml)),
    flow: try median(members.map(shot => shot.extraction_flow)),
    degrees: median(members.filter_map(shot => shot.degrees)),
  }
}

// The undisturbed medians are taken from this head's undisturbed shots: all of them, and no others.
spec fn Comparison.has_true_baseline(self, studied: [Shot]) -> Bool {
  baseline = summarize(:undisturbed, studied.filter(shot => shot.outlet == @head and is_calm(shot)))
  (baseline is none or @summaries.any(summary => summary.group is :undisturbed))
    and every summary in @summaries {
      if summary.group is :undisturbed { identical(some(summary), baseline) }
    }
}

// Returns a comparison for each head that made a shot, in order of their numbers.
pub fn by_head(studied: [Shot], all: [Action]) -> List<Comparison> {
  claim every comparison in result { comparison.has_true_baseline(studied) }
  claim every shot in studied { result.any(comparison => comparison.head == shot.outlet) }

  var comparisons = List<Comparison>()
  by_outlet = studied.group_by(shot => shot.outlet)
  for head, own in by_outlet {
    invariant every comparison in comparisons { comparison.has_true_baseline(studied) }
    invariant every shot in studied {
      _rest.has(shot.outlet) or comparisons.any(comparison => comparison.head == shot.outlet)
    }

    proof filters_combine(studied, head, all)
    prove identical(own, studied.filter(shot => shot.outlet == head))
    summaries =
      all_groups().filter_map(group => summarize(group, own.filter(shot => group.has(shot, all))))
    comparisons.push(Comparison { head, summaries })
  }

  comparisons.sorted_by(comparison => comparison.head.sort_key())
}

proof fn filters_combine(studied: [Shot], head: Outlet, all: [Action]) {
  claim identical(
    studied.filter(shot => shot.outlet == head).filter(shot => Group.undisturbed.has(shot, all)),
    studied.filter(shot => shot.outlet == head and is_calm(shot)),
  )

  if studied.size > 0 { filters_combine(studied[..studied.size - 1], head, all) }
}
