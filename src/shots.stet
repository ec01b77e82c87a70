// What is known about each shot.
import ./actions { Action }
import ./events { Outlet }
import ./history { History }
import ./machine { Machine }
import ./phases { Phase }
import ./spans { Span }
import ./timeline { Timeline }

pub data Shot {
  index: Size,  // This is its place among the timeline's actions.
  outlet: Outlet,
  span: Span,
  phases: List<Phase>,
  ml: F64,
  extraction_flow: F64,  // This is in ml/s.
  degrees: F64?,
}

// The mean of the head's temperature samples in this span, if it has any.
pub fn mean_degrees(history: History, outlet: Outlet, span: Span) -> F64? {
  :head(number) = outlet else return none
  samples = try history.temperatures.get(:head(number))
  later = samples[samples.partition_point(sample => sample.at < span.start)..]
  within = later[..later.partition_point(sample => sample.at < span.end)]
  if within.is_empty() { none } else { within.sum(sample => sample.degrees) / F64(within.size) }
}

fn extraction_flow(shot_phases: [Phase], machine: Machine) -> F64 {
  extracting = shot_phases.filter(phase => phase.step is :extraction)
  seconds = extracting.sum(phase => phase.span.length().float_seconds())
  machine.ml(extracting.sum(phase => phase.pulses)) / seconds
}

fn Shot.of(index: Size, action: Action, history: History, machine: Machine) -> Shot {
  shot_phases = phases.of_shot(action, machine)
  Shot {
    index,
    outlet: action.outlet,
    span: action.span(),
    phases: shot_phases,
    ml: machine.ml(action.pulses()),
    extraction_flow: extraction_flow(shot_phases, machine),
    degrees: mean_degrees(history, action.outlet, action.span()),
  }
}

pub fn study(history: History, timeline: Timeline, machine: Machine) -> List<Shot> {
  var found = List<Shot>()
  for index, action in timeline.actions {
    if action.kind is :shot { found.push(Shot.of(index, action, history, machine)) }
  }

  found
}
