import ./bench { Bench, Stage, shot }
import ./history { History }
import ./timeline { Timeline }

// Each phase's name, seconds and pulses, for the first action.
fn phases_in(bench: Bench) -> Text {
  timeline = Timeline.of(History.of(bench.events()), Machine {})
  of_shot(timeline.actions[0], Machine {})
    .map(phase => "{phase.step.label} {phase.span.length().float_seconds()} {phase.pulses}")
    .join(", ")
}

fn phases_of(stages: [Stage]) -> Text {
  var bench = Bench.new()
  bench.run(0.0, "head1", stages)
  phases_in(bench)
}

test "a plain shot fills and then extracts" {
  expect phases_of(shot) == "fill 2.75 38, extraction 24.25 76"
  expect phases_of([:pumped(20.0, 2.0)]) == "extraction 20 80"
}

test "every pause is a phase" {
  expect phases_of([
    :unpumped(4.0, 1.0),
    :pumped(2.0, 5.0),
    :unpumped(6.0, 0.0),
    :pumped(20.0, 1.5),
    :unpumped(1.0, 0.0),
    :pumped(4.0, 1.5),
    :unpumped(0.5, 2.0),
  ])
    == "before pump 4 8, pre-wet 2 20, soak 6 0, extraction 20 60, pause 1 0, extraction 4 12, "
      + "after pump 0.5 2"
}

test "a soak with the valve closed is a phase, and late pulses go to the last one" {
  var bench = Bench.new()
  bench.run(0.0, "head1", [:pumped(2.0, 7.0)])
  bench.run(7.0, "head1", [:pumped(20.0, 1.5)])
  for at in [2.5, 27.5] { bench.note(at, "flow head1 1") }
  expect phases_in(bench) == "pre-wet 2 28, soak 5 1, extraction 20 61"
}

test "the moment between the valve and the pump isn't a phase" {
  expect phases_of([:unpumped(0.25, 0.0), :pumped(20.0, 2.0), :unpumped(0.25, 0.0)])
    == "extraction 20.5 80"
}

test "a valve that closes for no time at all leaves no empty phase" {
  var bench = Bench.new()
  bench.run(0.0, "head1", [:pumped(2.0, 7.0)])
  bench.run(2.0, "head1", [:pumped(20.0, 1.5)])
  expect phases_in(bench) == "pre-wet 2 28, extraction 20 60"
}
