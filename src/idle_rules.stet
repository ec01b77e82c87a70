// The rules in README.md and NOTES.md for an idle, for the claims to use. Like those in
// push_rules.stet, they have their own numbers.
import ./actions { Action }
import ./events { Outlet }
import ./history { quiet_before }
import ./idle { Idle, Use }
import ./spans { Span }

pub spec fn uses_by_rule(action: Action, head: Outlet) -> List<Use> {
  readings = action.openings.flat_map(opening => opening.logged.readings)
  if action.outlet != head or readings.size == 0 { return [] }
  if every index in 0..=readings.size { quiet_before(action.span(), readings, index) <= 60s } {
    return [Use { span: action.span(), may_be_rinse: action.kind is :rinse | :unclear }]
  }

  readings.map(reading => Use {
    span: Span { start: reading.at, end: reading.at },
    may_be_rinse: true,
  })
}

pub spec fn all_uses(all: [Action], head: Outlet) -> List<Use> {
  all.flat_map(action => uses_by_rule(action, head))
}

// How long the head rested before that use, or after the last one.
pub spec fn rest_before(
  past: [Use],
  index: Int,
  log_start: Moment,
  shot_start: Moment,
) -> Duration {
  (past.get(index)?.span.start else shot_start) - (past.get(index - 1)?.span.end else log_start)
}

// Whether the uses from this one on are all rinses in the shot's last minute, with no long rest
// after any.
pub spec fn only_prepare(
  past: [Use],
  from: Int,
  log_start: Moment,
  shot_start: Moment,
  long_idle: Duration,
) -> Bool {
  0 <= from <= past.size and every index in from..past.size {
    past[index].may_be_rinse
      and shot_start - past[index].span.start <= 60s
      and rest_before(past, index + 1, log_start, shot_start) < long_idle
  }
}

// The idle is the rest that came before the shot's preparation, and is unknown if it's a short one
// from the log's start.
pub spec fn is_idle_by_rule(
  idle: Idle,
  past: [Use],
  log_start: Moment,
  shot_start: Moment,
  long_idle: Duration,
) -> Bool {
  any from in 0..=past.size {
    length = rest_before(past, from, log_start, shot_start)
    only_prepare(past, from, log_start, shot_start, long_idle)
      and not only_prepare(past, from - 1, log_start, shot_start, long_idle)
      and match idle {
        :short => length < long_idle and from > 0
        :unknown => length < long_idle and from == 0
        :long(rest) => length >= long_idle
          and rest.length == length
          and rest.is_from_log_start == (from == 0)
          and rest.is_rinsed == (from < past.size)
      }
  }
}

// Whether this head's meter gave a pulse no more than a minute before that moment, or any later.
pub spec fn had_water_near(at: Moment, all: [Action], head: Outlet) -> Bool {
  any action in all {
    action.outlet == head
      and any reading in action.openings.flat_map(opening => opening.logged.readings) {
        at - reading.at <= 60s
      }
  }
}

// The harm that must never happen, in terms of the meter alone. Whatever the actions were called,
// an idle is short only if the head had a pulse within `long_idle` and a minute of the shot.
pub proof fn short_idle_follows_water(
  earlier: [Action],
  head: Outlet,
  log_start: Moment,
  shot_start: Moment,
  long_idle: Duration,
) {
  require is_idle_by_rule(:short, all_uses(earlier, head), log_start, shot_start, long_idle)
  claim any at: Moment {
    shot_start - at < long_idle and had_water_near(at, earlier, head)
  }

  last_use_had_water(earlier, head)
}

proof fn last_use_had_water(all: [Action], head: Outlet) {
  claim if all_uses(all, head).last() is some(use) { had_water_near(use.span.end, all, head) }

  if all.size > 0 { last_use_had_water(all[..all.size - 1], head) }
}
