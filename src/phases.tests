// A shot's phases, and its fill. Soaks that a neighbor pumps through are in neighbor_soaks.tests.
import server/scenarios
import ./testing/bench { Bench, Stage, opening_with, quarters, recorded, shot }
import ./testing/command { report_on, with_tool }
import ./testing/meters { rush, steady }
import ./testing/outlines { phases_in }
import ./testing/printed { section }
import ./timeline { Timeline }

fn phases_of(stages: [Stage]) -> Text {
  var bench = Bench.new()
  bench.run(0.0, "head1", stages)
  phases_in(bench)
}

test "a plain shot fills and then extracts" {
  expect phases_of(shot) == "fill 3 42, extraction 24 72"
  expect phases_of([:pumped(20.0, 2.0)]) == "extraction 20 80"
}

test "every pause is a phase" {
  expect phases_of([
    :unpumped(4.0, 1.0),
    :pumped(2.0, 5.0),
    :unpumped(6.0, 0.0),
    :pumped(20.0, 1.5),
    :unpumped(1.0, 0.0),
    :pumped(4.0, 1.5),
    :unpumped(0.5, 2.0),
  ])
    == "before pump 4 8, pre-wet 2 20, soak 6 0, extraction 20 60, pause 1 0, extraction 4 12, "
      + "after pump 0.5 2"
}

test "a soak with the valve closed is a phase, and late pulses go to the last one" {
  var bench = Bench.new()
  bench.run(0.0, "head1", [:pumped(2.0, 7.0)])
  bench.run(7.0, "head1", [:pumped(20.0, 1.5)])
  for at in [2.5, 27.5] { bench.note(at, "flow head1 1") }
  expect phases_in(bench) == "pre-wet 2 28, soak 5 1, extraction 20 61"
}

test "a pre-wet may be longer than its extraction" {
  expect phases_of([:pumped(20.0, 1.0), :unpumped(5.0, 0.0), :pumped(18.0, 2.0)])
    == "pre-wet 20 40, soak 5 0, extraction 18 72"
}

test "a push that ends with over 50 ml passed isn't the pre-wet of a shorter one" {
  expect phases_of([:pumped(25.25, 2.0), :unpumped(5.0, 0.0), :pumped(18.0, 2.0)])
    == "extraction 25.25 101, pause 5 0, extraction 18 72"
}

test "a steady extraction has no fill, whatever part of a pulse its pre-wet left over" {
  expect phases_of([:pumped(22.0, 16.0 / 22.0), :unpumped(1.0, 0.0), :pumped(10.0, 4.0)])
    == "pre-wet 22 32, soak 1 0, extraction 10 80"
}

test "the moment between the valve and the pump isn't a phase" {
  expect phases_of([:unpumped(0.25, 0.0), :pumped(20.0, 2.0), :unpumped(0.25, 0.0)])
    == "extraction 20.5 80"
}

test "a valve that closes for no time at all leaves no empty phase" {
  var bench = Bench.new()
  bench.run(0.0, "head1", [:pumped(2.0, 7.0)])
  bench.run(2.0, "head1", [:pumped(20.0, 1.5)])
  expect phases_in(bench) == "pre-wet 2 28, extraction 20 60"
}

type Quarters = Int where 2 <= it <= 16
type Bursts = List<(Quarters, Quarters)> where it.size <= 3

// A shot's stages, beside the phase that each should be listed as. Lengths are in quarters of a
// second.
type Script { stages: List<Stage> = [], expected: List<Text> = [], length: Int = 0 }

// A flow of 2 ml/s is one pulse in each quarter of a second.
fn Script.add(edit self, step: Step, length: Int, pulses_each: Int) {
  seconds = quarters(length)
  flow = 2.0 * F64(pulses_each)
  is_pumped = step is :pre_wet | :fill | :extraction
  @stages.push(if is_pumped { :pumped(seconds, flow) } else { :unpumped(seconds, flow) })
  @expected.push("{step.label} {seconds} {length * pulses_each}")
  @length += length
}

test "each stage of any shot is a phase, with its own name, time and water" (
  before_pump: Quarters?,
  pre_wets: Bursts,
  fill: Quarters?,
  more: Quarters,
  restarts: Bursts,
  after_pump: Quarters?,
) {
  var script = Script {}
  if before_pump is some(length) { script.add(:before_pump, length, 1) }
  for (wetting, soak) in pre_wets {
    script.add(:pre_wet, wetting, each(1, 4))
    script.add(:soak, soak, 0)
  }

  if fill is some(length) { script.add(:fill, length, 4) }
  script.add(:extraction, 50 + more, 1)
  for (pause, extracting) in restarts {
    script.add(:pause, pause, 0)
    script.add(:extraction, extracting, 2)
  }

  if after_pump is some(length) { script.add(:after_pump, length, 1) }
  expect phases_of(script.stages) == script.expected.join(", ")
}

type PeriodMs = Int where 200 <= it <= 500
type Rush = Int where 3 <= it <= 6
type Rushes = List<Rush> where it.size <= 8
type Reports = Int where 60 <= it <= 90

test "however a fill is slowed, and however often the meter reports, none of it is extraction" (
  period: PeriodMs,
  first: [Rush; 4],
  more: Rushes,
  extracting: Reports,
) {
  fill = first.list() + more
  seconds = [fill.size, Int(extracting)].map(reports => F64(reports * period) / 1000.0)
  digits = fill.map(pulses => "{pulses}").join("") + "1".repeat(extracting)
  var bench = Bench.new()
  bench.pump(0.0, seconds.sum(), "head1")
  bench.meter(0.0, "head1", digits, period)
  expect phases_in(bench)
    == "fill {seconds[0]} {fill.sum(pulses => Int(pulses))}, extraction {seconds[1]} {extracting}"
}

// The tenths of a second at which a fill ends, in a push from 0 with these reports.
fn fill_tenths(reports: [(Int, Int)], length: Int, machine: Machine = Machine {}) -> Int? {
  opening = opening_with(reports.map(((at, pulses)) => (100 * at, pulses)), 100 * length)
  fill_end(opening, opening.span, machine).map(end => end.ms() / 100)
}

test "a fill gains 1 ml and two pulses, and ends in the first half" {
  // The steady flow is 2.25 ml/s, or 4.5 ml in 2 s.
  expect fill_tenths([(20, 11)], 200) == 20
  expect fill_tenths([(20, 10)], 200) is none
  expect fill_tenths([(20, 22)], 200, Machine { ml_per_pulse: 0.25 }) == 20
  expect fill_tenths([(20, 21)], 200, Machine { ml_per_pulse: 0.25 }) is none
  expect fill_tenths([(20, 5)], 200, Machine { ml_per_pulse: 1.5 }) == 20
  expect fill_tenths([(20, 4)], 200, Machine { ml_per_pulse: 1.5 }) is none
  expect fill_tenths([(95, 1), (100, 9)], 200) == 100
  expect fill_tenths([(95, 1), (100, 9)], 199) is none
}

test "water at just the steady flow doesn't lengthen a fill, however its floats are rounded" {
  steady = List.filled_by(40, index => (12 + 2 * index, 1))
  expect fill_tenths([(10, each(8..40))] + steady, 400, Machine { ml_per_pulse: 0.45 }) == 10
}

type Tenths = Int where 0 <= it <= 8
type Pulses = Int where 1 <= it <= 6
type SlowEnd = Int where 1 <= it <= 200

fn pulses_between(reports: [(Int, Int)], start: Int, end: Int) -> Int {
  reports.sum(((at, pulses)) => if start < at <= end { pulses } else { 0 })
}

test "a fill ends where a plain model, which tries every time in whole numbers, says" (
  steps: List<(Tenths, Pulses)>,
  slow_end: SlowEnd,
) {
  var reports = List<(Int, Int)>()
  for (wait, pulses) in steps { reports.push(((reports.last()?.0 else 0) + wait, pulses)) }
  length = (reports.last()?.0 else 0) + slow_end
  (pulse, free_flow) = (each(25, 45, 50, 100), each(30, 45))

  // Water is in hundredths of a ml, times 4 * length, and time is in tenths of a second.
  steady = max(5 * pulse * pulses_between(reports, 0, length), 2 * free_flow * length)
  var best = 4 * length * max(100, 2 * pulse) - 1, expected: Int? = none
  for (end, _) in reports {
    for start in [0] + reports.map(report => report.0) {
      gain = 4 * length * pulse * pulses_between(reports, start, end) - steady * (end - start)
      if start < end and 2 * end <= length and gain > best {
        best = gain
        expected = end
      }
    }
  }

  machine = Machine { ml_per_pulse: F64(pulse) / 100.0, free_flow: F64(free_flow) / 10.0 }
  expect fill_tenths(reports, length, machine) == expected
}

type StallQuarters = Int where 12 <= it <= 80
type Stalls = List<(Quarters, StallQuarters)> where 1 <= it.size <= 2

test "a neighbor's pumping after a shot's own changes neither the shot nor its phases" (
  pre_wet: Quarters?,
  restart: Quarters?,
  stalls: Stalls,
  left_open: Quarters?,
) {
  var script = Script {}, bench = Bench.new()
  if pre_wet is some(length) {
    script.add(:pre_wet, length, 4)
    script.add(:soak, 20, 0)
  }

  script.add(:extraction, 100, 1)
  if restart is some(length) {
    script.add(:pause, 4, 0)
    script.add(:extraction, length, 1)
  }

  neighbor = each("refill", "head2")
  var now = script.length
  for (wait, length) in stalls {
    bench.run(quarters(now + wait), neighbor, [:pumped(quarters(length), 8.0)])
    now += wait + length
  }

  script.add(:after_pump, now - script.length + (left_open else 0), 0)
  bench.run(0.0, "head1", script.stages)
  expect Timeline.of(History.of(bench.events()), Machine {}).actions[0].kind == :shot
  expect phases_in(bench) == script.expected.join(", ")
}

type LongSeconds = Int where 10 <= it <= 30
type PreWetMl = Int where 15 <= it <= 50
type SoakSeconds = Int where 1 <= it <= 10
type BrewedMl = Int where 26 <= it <= 40

test "a long pre-wet, a soak and an extraction are just that, whether or not the valve closes" (
  wetting: LongSeconds,
  wetting_ml: PreWetMl,
  soak: SoakSeconds,
  extracting: LongSeconds,
  extracted_ml: BrewedMl,
) {
  // At most 40 ml in 10 s, so that neither is a rush.
  pre_wet = Stage.pumped(F64(wetting), min(F64(wetting_ml) / F64(wetting), 4.0))
  extraction = Stage.pumped(F64(extracting), F64(extracted_ml) / F64(extracting))
  var bench = Bench.new()
  if each(false, true) {
    bench.run(0.0, "head1", [pre_wet, :unpumped(F64(soak), 0.0), extraction])
  } else {
    bench.run(0.0, "head1", [pre_wet])
    bench.run(F64(wetting + soak), "head1", [extraction])
  }

  history = History.of(bench.events())
  found = Timeline.of(history, Machine {}).actions
  expect found.map(action => action.kind) == [:shot]
  expect of_shot(found[0], history, Machine {}).map(phase => (phase.step, phase.span.length()))
    == [(:pre_wet, 1s * wetting), (:soak, 1s * soak), (:extraction, 1s * extracting)]
}

test "a late fill and one on a meter's own clock are whole, and a fast shot has none"
    with scenarios {
  with_tool(() => {
    var bench = recorded([
      (0.0, "head1", rush),
      (100.0, "head1", steady(6.0, 1.0) + steady(2.0, 6.0) + steady(24.0, 1.5)),
      (200.0, "head1", steady(20.0, 3.0)),
    ])
    bench.meter(300.0, "head1", "4".repeat(10) + "1".repeat(60), period_ms: 400)
    bench.pump(300.0, 328.0, "head1")
    report = report_on(bench)
    expect section(report, "Shot #2 on head1 at 1970-01-01T00:01:40.000Z: 32.0 s, 54.0 ml") == """
      phase       from  seconds    ml  ml/s  °C
      fill         0.0      8.0  18.0  2.25   -
      extraction   8.0     24.0  36.0  1.50   -
      undisturbed
      """
    expect section(report, "Shot #3 on head1 at 1970-01-01T00:03:20.000Z: 20.0 s, 60.0 ml") == """
      phase       from  seconds    ml  ml/s  °C
      extraction   0.0     20.0  60.0  3.00   -
      undisturbed
      """
    expect section(report, "Shot #4 on head1 at 1970-01-01T00:05:00.000Z: 28.0 s, 50.0 ml") == """
      phase       from  seconds    ml  ml/s  °C
      fill         0.0      4.0  20.0  5.00   -
      extraction   4.0     24.0  30.0  1.25   -
      undisturbed
      """
  })
}
