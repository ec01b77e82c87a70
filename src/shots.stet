// What is known about each shot.
import ./actions { Action, begin_in_order }
import ./events { Outlet }
import ./history { History }
import ./idle { Idle }
import ./idle_rules { all_uses, is_idle_by_rule }
import ./machine { Machine }
import ./neighbors { Neighbor, disturbs }
import ./phases { Phase, Step, divide_exactly }
import ./spans { Span }
import ./strays { StrayFlow, are_flows_beside, come_in_order, flows_beside }
import ./stretches { Stretch, is_in_stretch }
import ./timeline { Timeline }

// Flow over less time than this is mostly the meter's rounding.
const shortest_flow_sample = 2s

// The extraction's flow in ml/s, while a neighbor overlapped it and for the rest of the time.
pub data FlowChange { during: F64, otherwise: F64 }

// What one neighboring action did to a shot.
pub data Disturbance { index: Size, length: Duration, steps: List<Step>, flow: FlowChange? }

pub data Shot {
  index: Size,  // This is its place among the timeline's actions.
  outlet: Outlet,
  span: Span,
  phases: List<Phase>,
  pulses: Int,
  ml: F64,
  extraction_flow: F64,  // This is in ml/s.
  degrees: F64?,
  disturbances: List<Disturbance>,
  stray_flows: List<StrayFlow>,
  idle: Idle,
}

pub fn Shot.is_overlapped(self) -> Bool {
  not (@disturbances.is_empty() and @stray_flows.is_empty())
}

pub fn Shot.is_undisturbed(self) -> Bool { not @is_overlapped() and @idle is :short }

pub fn Shot.has_pre_wet(self) -> Bool { @phases.any(phase => phase.step is :pre_wet) }

// Whether it has its own action's outlet, time, pulses, phases and idle.
spec fn Shot.describes(self, all: [Action], history: History, machine: Machine) -> Bool {
  action = all.get(@index) else return false
  @outlet == action.outlet
    and @span == action.span()
    and @pulses == action.openings.sum(opening => opening.pulses)
    and divide_exactly(@phases, @span, action.openings.flat_map(opening => opening.logged.readings))
    and is_idle_by_rule(
      @idle,
      all_uses(all[..@index], @outlet),
      history.span.start,
      @span.start,
      machine.long_idle,
    )
}

// Whether it lists every action that overlapped it, and no other.
spec fn Shot.lists_overlaps(self, all: [Action]) -> Bool {
  (every listed in @disturbances { disturbs(all, listed.index, @index) })
    and every other in 0..all.size {
      if disturbs(all, other, @index) { @disturbances.any(listed => listed.index == other) }
    }
}

spec fn Shot.lists_stray_flows(self, timeline: Timeline, machine: Machine) -> Bool {
  are_flows_beside(@stray_flows, timeline.unexplained, @outlet, @span, machine)
}

pub spec fn start_in_order(studied: [Shot]) -> Bool {
  every later in 0..studied.size {
    every earlier in 0..later { studied[earlier].span.start <= studied[later].span.start }
  }
}

spec fn is_served_in(stretch: Stretch, action: Action) -> Bool {
  action.kind is :shot and is_in_stretch(action.span().start, stretch)
}

pub spec fn start_within(stretch: Stretch, studied: [Shot]) -> Bool {
  every shot in studied { is_in_stretch(shot.span.start, stretch) }
}

// The mean of the head's temperature samples in this span, if it has any.
pub fn mean_degrees(history: History, outlet: Outlet, span: Span) -> F64? {
  :head(number) = outlet else return none
  samples = try history.temperatures.get(:head(number))
  later = samples[samples.partition_point(sample => sample.at < span.start)..]
  within = later[..later.partition_point(sample => sample.at < span.end)]
  if within.is_empty() { none } else { within.sum(sample => sample.degrees) / F64(within.size) }
}

fn total_length(parts: [Span]) -> Duration { 1us * parts.sum(span => span.length().micros()) }

fn extraction_spans(shot_phases: [Phase]) -> List<Span> {
  shot_phases.filter(phase => phase.step is :extraction).map(phase => phase.span)
}

// Every extraction is in a shot's last opening.
fn pulses_in(shot: Action, extracting: [Span]) -> Int {
  extracting.sum(span => shot.last_opening().logged.pulses_in(span))
}

fn flow_change(
  shot: Action,
  extracting: [Span],
  neighbor: Neighbor,
  machine: Machine,
) -> FlowChange? {
  shared_spans = extracting.flat_map(span => span.overlaps(neighbor.overlaps))
  shared_time = total_length(shared_spans)
  other_time = total_length(extracting) - shared_time
  if min(shared_time, other_time) < shortest_flow_sample { return none }

  shared_pulses = pulses_in(shot, shared_spans)
  FlowChange {
    during: machine.ml_per_second(shared_pulses, shared_time),
    otherwise: machine.ml_per_second(pulses_in(shot, extracting) - shared_pulses, other_time),
  }
}

fn disturbance(
  shot: Action,
  shot_phases: [Phase],
  neighbor: Neighbor,
  machine: Machine,
) -> Disturbance {
  var steps = List<Step>()
  for phase in shot_phases {
    if not phase.span.overlaps(neighbor.overlaps).is_empty() { steps.push_unique(phase.step) }
  }

  Disturbance {
    index: neighbor.index,
    length: total_length(neighbor.overlaps),
    steps,
    flow: flow_change(shot, extraction_spans(shot_phases), neighbor, machine),
  }
}

fn Shot.of(
  index: Size,
  timeline: Timeline,
  near: [Neighbor],
  history: History,
  machine: Machine,
) -> Shot {
  proved require index < timeline.actions.size and timeline.actions[index].is_orderly()
  proved require history.is_orderly() and come_in_order(timeline.unexplained)
  claim result.index == index and result.describes(timeline.actions, history, machine)
  claim result.lists_stray_flows(timeline, machine)
  claim result.disturbances.size == near.size
  claim every at, neighbor in near { result.disturbances[at].index == neighbor.index }

  action = timeline.actions[index]
  shot_phases = phases.of_shot(action, history, machine)
  extracting = shot_phases.filter(phase => phase.step is :extraction)
  Shot {
    index,
    outlet: action.outlet,
    span: action.span(),
    phases: shot_phases,
    pulses: action.pulses(),
    ml: machine.ml(action.pulses()),
    extraction_flow: machine.ml_per_second(
      extracting.sum(phase => phase.pulses),
      total_length(extraction_spans(shot_phases)),
    ),
    degrees: mean_degrees(history, action.outlet, action.span()),
    disturbances: near.map(neighbor => disturbance(action, shot_phases, neighbor, machine)),
    stray_flows: strays.beside(action.outlet, action.span(), timeline.unexplained, machine),
    idle: idle.before(action, timeline.actions[..index], history.span.start, machine.long_idle),
  }
}

// Returns the shots that start in the stretch. Each is judged against the whole timeline, since
// what disturbed it may have begun outside.
pub fn study(
  history: History,
  timeline: Timeline,
  machine: Machine,
  stretch: Stretch,
) -> List<Shot> {
  proved require history.is_orderly() and every action in timeline.actions { action.is_orderly() }
  proved require begin_in_order(timeline.actions) and come_in_order(timeline.unexplained)

  // Each shot that starts in the stretch is studied once, and nothing else is.
  claim result.map(shot => Int(shot.index)) == range_list(0, timeline.actions.size)
    .filter(index => is_served_in(stretch, timeline.actions[index]))

  claim result.size == timeline.actions.count(action => is_served_in(stretch, action))
  claim start_in_order(result) and start_within(stretch, result)
  claim every shot in result {
    shot.describes(timeline.actions, history, machine) and shot.lists_overlaps(timeline.actions)
  }

  claim every shot in result { shot.lists_stray_flows(timeline, machine) }
  claim every shot in result {
    has_action = any other in 0..timeline.actions.size {
      disturbs(timeline.actions, other, shot.index)
    }

    has_flow = any other: Outlet {
      flows_beside(timeline.unexplained, other, shot.outlet, shot.span, machine)
    }

    shot.is_undisturbed() == (shot.idle is :short and not has_action and not has_flow)
  }

  near = neighbors.of_each(timeline.actions)
  var found = List<Shot>()
  for index, action in timeline.actions {
    invariant every shot in found {
      shot.describes(timeline.actions, history, machine) and shot.lists_overlaps(timeline.actions)
    }

    if action.kind is :shot and action.starts_in(stretch) {
      found.push(Shot.of(index, timeline, near[index], history, machine))
    }
  }

  prove every shot in found {
    shot.disturbances.is_empty()
      or disturbs(timeline.actions, shot.disturbances[0].index, shot.index)
  }

  prove every shot in found {
    shot.stray_flows.is_empty()
      or flows_beside(
        timeline.unexplained,
        shot.stray_flows[0].outlet,
        shot.outlet,
        shot.span,
        machine,
      )
  }

  found
}
