// Finds the shots that followed a long idle on their own head.
import ./actions { Action }

// Baristas rinse just before most shots, so a rinse this recent doesn't hide the idle before it.
const preparation = 60s

// If the idle reaches back to the log's start, it may really have been longer.
pub data LongIdle { length: Duration, is_from_log_start: Bool, is_rinsed: Bool }

pub type Idle =
  | short
  | long(LongIdle)
  | unknown  // The log began too recently to tell.

// A splash that was too small to recognize hides an idle no more than a rinse does.
fn prepares(action: Action, shot: Action) -> Bool {
  action.kind is :rinse | :unclear and shot.span().start - action.span().start <= preparation
}

// `earlier` has the actions that began before the shot, at any outlet and in order.
pub fn before(shot: Action, earlier: [Action], log_start: Moment, long_idle: Duration) -> Idle {
  var until = shot.span().start, is_rinsed = false
  for action in reverse earlier {
    if action.outlet != shot.outlet or action.pulses() == 0 { continue }
    length = until - action.span().end
    if length >= long_idle {
      return :long(LongIdle { length, is_from_log_start: false, is_rinsed })
    }

    if not prepares(action, shot) { return :short }
    until = action.span().start
    is_rinsed = true
  }

  length = until - log_start
  if length < long_idle { return :unknown }
  :long(LongIdle { length, is_from_log_start: true, is_rinsed })
}
