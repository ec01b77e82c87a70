// What is known about each shot.
import ./actions { Action }
import ./events { Outlet }
import ./history { History }
import ./idle { Idle }
import ./machine { Machine }
import ./neighbors { Neighbor }
import ./phases { Phase, Step }
import ./spans { Span }
import ./timeline { Timeline }

// Flow over less time than this is mostly the meter's rounding.
const shortest_flow_sample = 2s

// The extraction's flow in ml/s, while a neighbor overlapped it and for the rest of the time.
pub data FlowChange { during: F64, otherwise: F64 }

// What one neighboring action did to a shot.
pub data Disturbance { index: Size, length: Duration, steps: List<Step>, flow: FlowChange? }

pub data Shot {
  index: Size,  // This is its place among the timeline's actions.
  outlet: Outlet,
  span: Span,
  phases: List<Phase>,
  ml: F64,
  extraction_flow: F64,  // This is in ml/s.
  degrees: F64?,
  disturbances: List<Disturbance>,
  idle: Idle,
}

pub fn Shot.is_undisturbed(self) -> Bool { @disturbances.is_empty() and @idle is :short }

// The mean of the head's temperature samples in this span, if it has any.
pub fn mean_degrees(history: History, outlet: Outlet, span: Span) -> F64? {
  :head(number) = outlet else return none
  samples = try history.temperatures.get(:head(number))
  later = samples[samples.partition_point(sample => sample.at < span.start)..]
  within = later[..later.partition_point(sample => sample.at < span.end)]
  if within.is_empty() { none } else { within.sum(sample => sample.degrees) / F64(within.size) }
}

fn total_length(parts: [Span]) -> Duration { 1us * parts.sum(span => span.length().micros()) }

fn extraction_spans(shot_phases: [Phase]) -> List<Span> {
  shot_phases.filter(phase => phase.step is :extraction).map(phase => phase.span)
}

// Every extraction is in a shot's last run.
fn pulses_in(shot: Action, extracting: [Span]) -> Int {
  extracting.sum(span => shot.last_run().opening.pulses_in(span))
}

fn flow_change(
  shot: Action,
  extracting: [Span],
  neighbor: Neighbor,
  machine: Machine,
) -> FlowChange? {
  shared_spans = extracting.flat_map(span => span.overlaps(neighbor.overlaps))
  shared_time = total_length(shared_spans)
  other_time = total_length(extracting) - shared_time
  if min(shared_time, other_time) < shortest_flow_sample { return none }

  shared_pulses = pulses_in(shot, shared_spans)
  FlowChange {
    during: machine.ml_per_second(shared_pulses, shared_time),
    otherwise: machine.ml_per_second(pulses_in(shot, extracting) - shared_pulses, other_time),
  }
}

fn disturbance(
  shot: Action,
  shot_phases: [Phase],
  neighbor: Neighbor,
  machine: Machine,
) -> Disturbance {
  var steps = List<Step>()
  for phase in shot_phases {
    if not phase.span.overlaps(neighbor.overlaps).is_empty() { steps.push_unique(phase.step) }
  }

  Disturbance {
    index: neighbor.index,
    length: total_length(neighbor.overlaps),
    steps,
    flow: flow_change(shot, extraction_spans(shot_phases), neighbor, machine),
  }
}

fn Shot.of(
  index: Size,
  timeline: Timeline,
  near: [Neighbor],
  history: History,
  machine: Machine,
) -> Shot {
  proved require index < timeline.actions.size and timeline.actions[index].is_orderly()

  action = timeline.actions[index]
  shot_phases = phases.of_shot(action, machine)
  extracting = shot_phases.filter(phase => phase.step is :extraction)
  Shot {
    index,
    outlet: action.outlet,
    span: action.span(),
    phases: shot_phases,
    ml: machine.ml(action.pulses()),
    extraction_flow: machine.ml_per_second(
      extracting.sum(phase => phase.pulses),
      total_length(extraction_spans(shot_phases)),
    ),
    degrees: mean_degrees(history, action.outlet, action.span()),
    disturbances: near.map(neighbor => disturbance(action, shot_phases, neighbor, machine)),
    idle: idle.before(action, timeline.actions[..index], history.span.start, machine.long_idle),
  }
}

pub fn study(history: History, timeline: Timeline, machine: Machine) -> List<Shot> {
  proved require every action in timeline.actions { action.is_orderly() }

  near = neighbors.of_each(timeline.actions)
  var found = List<Shot>()
  for index, action in timeline.actions {
    if action.kind is :shot {
      found.push(Shot.of(index, timeline, near[index], history, machine))
    }
  }

  found
}
