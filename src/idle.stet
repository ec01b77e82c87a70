// Finds the shots that followed a long idle on their own head.
import ./actions { Action }
import ./events { Outlet }
import ./history { has_dry_spell }
import ./idle_rules { all_uses, is_idle_by_rule, only_prepare, uses_by_rule }
import ./spans { Span }

// Baristas rinse just before most shots, so a rinse this recent doesn't hide the idle before it.
const preparation = 60s

// An action that goes longer than this without a pulse may have been left open, or have lost its
// closing and run into the next one. Then only its pulses show when the head was in use.
const longest_gap_in_use = 60s

// If the idle reaches back to the log's start, it may really have been longer.
pub data LongIdle { length: Duration, is_from_log_start: Bool, is_rinsed: Bool }

pub type Idle =
  | short
  | long(LongIdle)
  | unknown  // The log began too recently to tell.

// A time when the head was in use. A rinse may be only the preparation for a shot.
pub data Use { span: Span, may_be_rinse: Bool }

fn uses_in(action: Action, head: Outlet) -> List<Use> {
  claim result == uses_by_rule(action, head)

  if action.outlet != head { return [] }
  readings = action.readings()
  if readings.is_empty() { return [] }
  if has_dry_spell(action.span(), readings, longest_gap_in_use) {
    return readings.map(reading => Use {
      span: Span { start: reading.at, end: reading.at },
      may_be_rinse: true,
    })
  }

  // A splash that was too small to recognize hides an idle no more than a rinse does.
  [Use { span: action.span(), may_be_rinse: action.kind is :rinse | :unclear }]
}

fn Use.prepares(self, shot_start: Moment) -> Bool {
  @may_be_rinse and shot_start - @span.start <= preparation
}

// `earlier` has the actions that began before the shot, at any outlet and in order.
pub fn before(shot: Action, earlier: [Action], log_start: Moment, long_idle: Duration) -> Idle {
  claim is_idle_by_rule(
    result,
    all_uses(earlier, shot.outlet),
    log_start,
    shot.span().start,
    long_idle,
  )

  spec past = all_uses(earlier, shot.outlet)
  spec var from = past.size
  var until = shot.span().start, is_rinsed = false
  for index, action in reverse earlier {
    // The uses from `from` on have been passed over as the shot's preparation.
    invariant only_prepare(past, from, log_start, shot.span().start, long_idle)
    invariant past[..from] == all_uses(earlier[..index], shot.outlet)
    invariant until == (past.get(from)?.span.start else shot.span().start)
      and is_rinsed == (from < past.size)

    own = uses_in(action, shot.outlet)
    for at, use in reverse own {
      invariant past[..from] == all_uses(earlier[..index], shot.outlet) + own[..at]
      invariant until == (past.get(from)?.span.start else shot.span().start)
        and is_rinsed == (from < past.size)

      length = until - use.span.end
      if length >= long_idle {
        return :long(LongIdle { length, is_from_log_start: false, is_rinsed })
      }

      if not use.prepares(shot.span().start) { return :short }
      until = use.span.start
      is_rinsed = true
      spec from -= 1
    }
  }

  length = until - log_start
  if length < long_idle { return :unknown }
  :long(LongIdle { length, is_from_log_start: true, is_rinsed })
}
