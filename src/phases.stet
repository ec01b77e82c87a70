// Divides a shot into its phases.
import ./actions { Action }
import ./history { Opening, Reading, shortest_pause, total_pulses }
import ./machine { Machine }
import ./spans { Span }

// The fill is followed with a window of this length, which moves by this step.
const fill_window = 1s
const fill_step = 250ms

pub table Step | label: Str {
  before_pump  | "before pump"
  pre_wet      | "pre-wet"
  soak         | "soak"
  fill         | "fill"
  extraction   | "extraction"
  pause        | "pause"
  after_pump   | "after pump"
}

pub data Phase { step: Step, span: Span, pulses: Int }

// Where a phase begins.
type Mark { step: Step, at: Moment }

// When the first rush of water ends, if there is one in the first half of this push.
fn fill_end(opening: Opening, push: Span, machine: Machine) -> Moment? {
  var end: Moment? = none
  for step in 0..(push.length() / 2 - fill_window) / fill_step {
    start = push.start + fill_step * step
    window = Span { start, end: start + fill_window }
    if machine.ml_per_second(opening.pulses_in(window), fill_window) >= machine.free_flow {
      end = window.end - fill_window / 2
    } else if end is not none {
      break
    }
  }

  end
}

// The longest extraction is the main push, and any before it are pre-wets.
fn marks_of(shot: Action, machine: Machine) -> List<Mark> {
  main = shot.last_run().pushes
      .filter(push => push.is_extraction())
      .max_by(push => push.span.length())
    else panic("a shot has an extraction")
  pushes = shot.runs.flat_map(run => run.pushes.map(push => push.span))
  span = shot.span()

  var marks = List<Mark>()
  if pushes[0].start - span.start >= shortest_pause {
    marks.push(Mark { step: :before_pump, at: span.start })
  }

  for index, push in pushes {
    is_early = push.start < main.span.start
    if push == main.span and fill_end(shot.last_run().opening, push, machine) is some(filled) {
      marks.extend([Mark { step: :fill, at: push.start }, Mark { step: :extraction, at: filled }])
    } else {
      marks.push(Mark { step: if is_early { :pre_wet } else { :extraction }, at: push.start })
    }

    if pushes.get(index + 1) is some(next) {
      step: Step = if is_early { :soak } else { :pause }
      if push.end < next.start { marks.push(Mark { step, at: push.end }) }
    } else if span.end - push.end >= shortest_pause {
      marks.push(Mark { step: :after_pump, at: push.end })
    }
  }

  marks
}

// Each phase begins where the one before it ended, and together they go from `start` to `end`.
spec fn are_joined(phases: [Phase], start: Moment, end: Moment) -> Bool {
  if phases.is_empty() { return start == end }
  phases[0].span.start == start
    and phases[phases.size - 1].span.end == end
    and every index in 1..phases.size { phases[index - 1].span.end == phases[index].span.start }
}

// The first phase reaches back to the span's start, and the last one takes any late readings.
fn divide(span: Span, readings: [Reading], marks: [Mark]) -> List<Phase> {
  require not marks.is_empty()
  claim are_joined(result, span.start, span.end)
  claim result.sum(phase => phase.pulses) == readings.sum(reading => Int(reading.pulses))

  var phases = List<Phase>(), start = span.start, used: Size = 0
  for index in 1..marks.size {
    invariant used <= readings.size and are_joined(phases, span.start, start)
    invariant phases.sum(phase => phase.pulses)
      == readings[..used].sum(reading => Int(reading.pulses))

    end = marks[index].at
    count = readings[used..].partition_point(reading => reading.at <= end)
    pulses = total_pulses(readings[used..used + count])
    phases.push(Phase { step: marks[index - 1].step, span: Span { start, end }, pulses })
    start = end
    used += count
  }

  phases.push(Phase {
    step: marks[marks.size - 1].step,
    span: Span { start, end: span.end },
    pulses: total_pulses(readings[used..]),
  })

  phases
}

pub fn of_shot(shot: Action, machine: Machine) -> List<Phase> {
  claim are_joined(result, shot.span().start, shot.span().end)
  claim result.sum(phase => phase.pulses) == shot.readings().sum(reading => Int(reading.pulses))

  divide(shot.span(), shot.readings(), marks_of(shot, machine))
}
