// Divides a shot into its phases.
import ./actions { Action, are_orderly, come_in_turn }
import ./events { Outlet }
import ./history { History, Opening, Reading, are_in_time_order, report_period, total_pulses }
import ./machine { Machine }
import ./openings { JudgedOpening }
import ./pushes { Push }
import ./spans { Span, are_in_sequence }

// An extraction may run at this many times its push's mean flow, and still be steady.
const steady_margin = 1.25

// A smaller gain on the steady flow may be only the meter's rounding.
const least_gain_ml = 1.0
const least_gain_pulses = 2

// Two gains that are within this many ml of each other are equal, but for a float's rounding.
const float_error = 1e-9

// A briefer time between the valve and the pump, at either end of a shot, is no phase of its own.
const shortest_unpumped_end = 500ms

// A briefer wait for the meter is no soak.
const shortest_wait = 3s

pub table Step | label: Str {
  before_pump  | "before pump"
  pre_wet      | "pre-wet"
  soak         | "soak"
  fill         | "fill"
  extraction   | "extraction"
  pause        | "pause"
  after_pump   | "after pump"
}

pub data Phase { step: Step, span: Span, pulses: Int }

// Where a phase begins.
type Mark { step: Step, at: Moment }

// When the fill ends, if there is one. That's the end of the time, in this push's first half, in
// which the water gains most on a steady flow.
fn fill_end(opening: Opening, push: Span, machine: Machine) -> Moment? {
  proved require are_in_time_order(opening.readings) and push.start < push.end
  claim if result is some(filled) { push.start < filled < push.end }

  mean_flow = machine.ml_per_second(opening.pulses_in(push), push.length())
  steady_flow = max(steady_margin * mean_flow, machine.free_flow / 2.0)
  first_half = Span { start: push.start, end: push.start + push.length() / 2 }

  // `gain` is the most ml that any time up to `now` has gained.
  var now = push.start, gain = 0.0, best = 0.0, end: Moment? = none
  for reports in opening.readings_in(first_half).chunks_by(reading => reading.at) {
    steady_ml = steady_flow * (reports[0].at - now).float_seconds()
    now = reports[0].at
    gain = max(gain, 0.0) + machine.ml(total_pulses(reports)) - steady_ml
    if gain > best + float_error {
      best = gain
      end = now
    }
  }

  if best + float_error >= max(least_gain_ml, machine.ml(least_gain_pulses)) { end } else { none }
}

// Each is later than the one before, and all are from `start` and before `end`.
spec fn rise_within(marks: [Mark], start: Moment, end: Moment) -> Bool {
  (every mark in marks { start <= mark.at < end })
    and every index in 1..marks.size { marks[index - 1].at < marks[index].at }
}

// When the shot had passed more water than a dry puck takes in, if it ever did.
fn wet_through_at(shot: Action, machine: Machine) -> Moment? {
  var pulses = 0
  for reading in shot.readings() {
    pulses += reading.pulses
    if machine.ml(pulses) > machine.dry_puck_ml() { return reading.at }
  }

  none
}

// The longest extraction, leaving aside those that may only have wetted the puck for a later one.
fn main_push(shot: Action, machine: Machine) -> Push {
  extractions = shot.last_opening().pushes.filter(push => push.is_extraction())
  wet_through = wet_through_at(shot, machine)
  longest = extractions
    .filter(push => wet_through is some(at) and at <= push.span.end)
    .max_by(push => push.span.length())
  longest else extractions.last() else panic("a shot has an extraction")
}

// When the pump ran. It counts as off during a stall after the last extraction.
fn pumping(opening: JudgedOpening) -> List<Span> {
  opening.pushes.filter(push => push.pace is not :spent).map(push => push.span)
}

// Whether another head or the refill was open for some length of this time. History.shares_pump
// won't do, since it also counts an opening of no length, which can't have kept the pump running.
fn neighbor_pumps_in(span: Span, own: Outlet, history: History) -> Bool {
  proved require history.is_orderly()

  not history.pump_sharers(own, span).is_empty()
}

// The last soak within the main push. If a neighbor keeps the pump running, only the meter shows
// it, by a wait before the puck has had much water.
fn pumped_soak(shot: Action, main: Span, history: History, machine: Machine) -> Span? {
  proved require history.is_orderly()
  claim if result is some(soak) { main.start <= soak.start < soak.end < main.end }

  readings = shot.last_opening().logged.readings
  var pulses = shot.pulses() - shot.last_opening().pulses, found: Span? = none
  for index in 1..readings.size {
    wait = Span { start: readings[index - 1].at, end: readings[index].at }
    pulses += readings[index - 1].pulses
    if machine.ml(pulses) > machine.blind_ml or wait.end > main.end { break }
    if wait.length() < shortest_wait { continue }
    soak = Span { ..wait, end: wait.end - report_period }.overlap(main) else continue
    if neighbor_pumps_in(soak, shot.outlet, history) { found = soak }
  }

  found
}

// The start of the main push, up to the end of a soak that a neighbor pumped through. If the shot
// was already soaking as the push began, the two are one phase, which already has its mark.
fn soak_marks(main: Span, soak: Span, is_soaking: Bool) -> List<Mark> {
  if main.start < soak.start {
    return [Mark { step: :pre_wet, at: main.start }, Mark { step: :soak, at: soak.start }]
  }

  if is_soaking { [] } else { [Mark { step: :soak, at: soak.start }] }
}

// The main push may hold a pre-wet and a soak, and then a fill, before its extraction.
fn main_marks(
  shot: Action,
  main: Span,
  is_soaking: Bool,
  history: History,
  machine: Machine,
) -> List<Mark> {
  proved require shot.is_orderly() and history.is_orderly() and main.start < main.end
  claim not result.is_empty() and rise_within(result, main.start, main.end)

  var marks = List<Mark>(), rest = main
  if pumped_soak(shot, main, history, machine) is some(soak) {
    marks = soak_marks(main, soak, is_soaking)
    rest.start = soak.end
  }

  filled = fill_end(shot.last_opening().logged, rest, machine)
  if filled is not none { marks.push(Mark { step: :fill, at: rest.start }) }
  marks.push(Mark { step: :extraction, at: filled else rest.start })
  marks
}

// Any pushes before the main one are pre-wets.
fn marks_of(shot: Action, history: History, machine: Machine) -> List<Mark> {
  proved require shot.is_orderly() and history.is_orderly()
  claim rise_within(result, shot.span().start, shot.span().end)

  main = main_push(shot, machine)
  pushes = shot.openings.flat_map(opening => pumping(opening))
  span = shot.span()
  proof pushes_are_in_sequence(shot.openings)

  var marks = List<Mark>()
  if pushes[0].start - span.start >= shortest_unpumped_end {
    marks.push(Mark { step: :before_pump, at: span.start })
  }

  for index, push in pushes {
    invariant rise_within(
      marks,
      span.start,
      if index < pushes.size { pushes[index].start } else { span.end },
    )

    is_early = push.start < main.span.start
    if push == main.span {
      is_soaking = marks.last()?.step == :soak
      marks.append(main_marks(shot, push, is_soaking, history, machine))
    } else {
      marks.push(Mark { step: if is_early { :pre_wet } else { :extraction }, at: push.start })
    }

    if pushes.get(index + 1) is some(next) {
      step: Step = if is_early { :soak } else { :pause }
      if push.end < next.start { marks.push(Mark { step, at: push.end }) }
    } else if span.end - push.end >= shortest_unpumped_end {
      marks.push(Mark { step: :after_pump, at: push.end })
    }
  }

  marks
}

// Each phase begins where the one before it ended, and together they go from `start` to `end`.
spec fn are_joined(phases: [Phase], start: Moment, end: Moment) -> Bool {
  if phases.is_empty() { return start == end }
  phases[0].span.start == start
    and phases[phases.size - 1].span.end == end
    and every index in 1..phases.size { phases[index - 1].span.end == phases[index].span.start }
}

// The pulses that were reported after that phase's start and up to its end. The first phase also
// has any from its very start, and the last any that came late.
spec fn pulses_due(span: Span, index: Int, count: Int, readings: [Reading]) -> Int {
  readings.sum(reading => {
    is_due =
      (index == 0 or span.start < reading.at) and (index == count - 1 or reading.at <= span.end)
    if is_due { Int(reading.pulses) } else { 0 }
  })
}

// They go from the shot's start to its end, and each has some time and just the pulses of that
// time.
pub spec fn divide_exactly(phases: [Phase], span: Span, readings: [Reading]) -> Bool {
  are_joined(phases, span.start, span.end)
    and phases.sum(phase => phase.pulses) == readings.sum(reading => Int(reading.pulses))
    and every index, phase in phases {
      phase.span.start < phase.span.end
        and phase.pulses == pulses_due(phase.span, index, phases.size, readings)
    }
}

// The first phase reaches back to the span's start, and the last one takes any late readings.
fn divide(span: Span, readings: [Reading], marks: [Mark]) -> List<Phase> {
  require not marks.is_empty()
  proved require rise_within(marks, span.start, span.end) and are_in_time_order(readings)
  claim every index, phase in result {
    phase.span.start < phase.span.end
      and phase.pulses == pulses_due(phase.span, index, result.size, readings)
  }

  claim are_joined(result, span.start, span.end)
  claim result.sum(phase => phase.pulses) == readings.sum(reading => Int(reading.pulses))

  var phases = List<Phase>(), start = span.start, used: Size = 0
  for index in 1..marks.size {
    invariant used <= readings.size and are_joined(phases, span.start, start)
    invariant phases.sum(phase => phase.pulses)
      == readings[..used].sum(reading => Int(reading.pulses))

    invariant phases.size == index - 1
      and start == if index == 1 { span.start } else { marks[index - 1].at }
    invariant every at, reading in readings { (at < used) == (index > 1 and reading.at <= start) }
    invariant every at, phase in phases {
      phase.span.start < phase.span.end
        and phase.pulses == pulses_due(phase.span, at, marks.size, readings)
    }

    end = marks[index].at
    count = readings[used..].partition_point(reading => reading.at <= end)
    pulses = total_pulses(readings[used..used + count])
    phases.push(Phase { step: marks[index - 1].step, span: Span { start, end }, pulses })
    start = end
    used += count
  }

  phases.push(Phase {
    step: marks[marks.size - 1].step,
    span: Span { start, end: span.end },
    pulses: total_pulses(readings[used..]),
  })

  phases
}

pub fn of_shot(shot: Action, history: History, machine: Machine) -> List<Phase> {
  proved require shot.is_orderly() and history.is_orderly()
  claim divide_exactly(result, shot.span(), shot.readings())

  proof readings_are_in_order(shot.openings)
  divide(shot.span(), shot.readings(), marks_of(shot, history, machine))
}

proof fn pushes_are_in_sequence(group: [JudgedOpening]) {
  require are_orderly(group), come_in_turn(group)

  spec pushes = group.flat_map(opening => pumping(opening))
  claim are_in_sequence(pushes)
  claim every push in pushes {
    group.size > 0
      and group[0].logged.span.start
        <= push.start
        < push.end
        <= group[group.size - 1].logged.span.end
  }

  if group.size > 0 { pushes_are_in_sequence(group[..group.size - 1]) }
}

proof fn readings_are_in_order(group: [JudgedOpening]) {
  require are_orderly(group), come_in_turn(group)

  spec readings = group.flat_map(opening => opening.logged.readings)
  claim are_in_time_order(readings)

  if group.size > 0 { readings_are_in_order(group[..group.size - 1]) }
}
