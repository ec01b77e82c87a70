// Brief outlines of the actions that are recognized in a bench's log.
import ./bench { Bench, Round, Stage }
import ../history { History }
import ../machine { Machine }
import ../openings { JudgedOpening }
import ../phases
import ../rows
import ../timeline { Timeline }

pub fn timeline_of(bench: Bench) -> Timeline { Timeline.of(History.of(bench.events()), Machine {}) }

// Each action's outlet, kind, seconds and pulses.
pub fn outline(bench: Bench) -> List<Text> {
  timeline_of(bench).actions.map(action => {
    "{action.outlet.label()} {action.kind.name} {action.span().length()} {action.pulses()}"
  })
}

// The kinds of action that are found when these openings follow each other on one head.
pub fn kinds_with_pause(pause: F64, openings: [List<Stage>]) -> Text {
  var bench = Bench.new()
  bench.run_rounds("head1", openings.map(stages => Round { stages, rest: pause }))
  timeline_of(bench).actions.map(action => action.kind.name).join(" ")
}

// The first opening of head 1, as it's judged.
pub fn first_opening_in(history: History) -> JudgedOpening {
  tight_rows = rows.tight_rows(:head(1), history, Machine {})
  JudgedOpening.of(:head(1), history.tracks[:head(1)].openings[0], tight_rows, history, Machine {})
}

pub fn first_opening(bench: Bench) -> JudgedOpening { first_opening_in(History.of(bench.events())) }

// Each phase's name, seconds and pulses, for the first shot.
pub fn phases_in(bench: Bench) -> Text {
  history = History.of(bench.events())
  timeline = Timeline.of(history, Machine {})
  first = timeline.actions.first_where(action => action.kind is :shot) else panic("there's no shot")
  phases.of_shot(first, history, Machine {})
    .map(phase => "{phase.step.label} {phase.span.length().float_seconds()} {phase.pulses}")
    .join(", ")
}
