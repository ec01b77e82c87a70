import random
import server/scenarios
import ./machine { Machine }
import ./report { write }
import ./testing/bench { Bench, recorded, rinse, shot }
import ./testing/command { report_on, with_tool }
import ./testing/meters { rush, usual_shot }
import ./testing/outlines { outline }

// Logs the boiler for a minute. From 20 s to 40 s it falls at this rate, and then it stays there.
fn falling_boiler(start: F64, rate: F64, samples_per_second: Int = 1) -> Bench {
  var bench = Bench.new()
  for tick in 0..=60 * samples_per_second {
    at = F64(tick) / F64(samples_per_second)
    bench.note(at, "temp boiler {(start - rate * (at.clamp(20.0, 40.0) - 20.0)).to_fixed(1)}")
  }

  bench
}

fn steamed_seconds(bench: Bench) -> List<(Int, Int)> {
  unlogged_openings(History.of(bench.events()))
    .map(opening => (opening.span.start.seconds(), opening.span.end.seconds()))
}

test "a quick fall of the boiler is steaming" {
  expect steamed_seconds(falling_boiler(124.0, 0.25)) == [(20, 40)]
  expect steamed_seconds(falling_boiler(124.0, 0.25, 10)) == [(20, 39)]
}

test "a slow fall, a cold boiler and a flickering sensor aren't steaming" {
  expect steamed_seconds(falling_boiler(124.0, 0.08)).is_empty()
  expect steamed_seconds(falling_boiler(95.0, 0.25)).is_empty()

  var bench = Bench.new()
  for second in 0..60 { bench.note(F64(second), "temp boiler {124 - second % 2}") }
  expect steamed_seconds(bench).is_empty()
}

test "a fall of just 0.1 °C/s is steaming" {
  expect steamed_seconds(falling_boiler(124.0, 0.1)) == [(20, 40)]
}

test "a flickering sensor doesn't turn slow cooling into steaming" {
  var bench = Bench.new()
  for second in 0..100 {
    degrees = 124.0 - 0.05 * F64(second) + 0.3 * F64(second % 2)
    bench.note(F64(second), "temp boiler {degrees.to_fixed(2)}")
  }

  expect steamed_seconds(bench).is_empty()
}

test "a flickering sensor doesn't split one steaming in two" {
  bench = sampled([(0.0, 124.0), (4.0, 123.0), (8.0, 122.0), (9.0, 123.0), (13.0, 121.0)])
  expect steamed_seconds(bench) == [(0, 13)]
}

test "a fall that a refill or a logged wand explains isn't counted again" {
  var bench = falling_boiler(124.0, 0.25)
  bench.run(19.0, each("refill", "wand1"), [:unpumped(17.0, 0.0)])
  expect steamed_seconds(bench).is_empty()
}

test "steaming is still seen before the refill that it sets off, and during a shot" {
  var bench = falling_boiler(124.0, 0.25)
  bench.run(15.0, "head1", [:pumped(25.0, 2.0)])
  bench.run(34.0, "refill", [:pumped(4.0, 0.0)])
  expect steamed_seconds(bench) == [(20, 34)]
}

// Each sample is a time in seconds, and the boiler's temperature.
fn sampled(samples: [(F64, F64)]) -> Bench {
  var bench = Bench.new()
  for (at, degrees) in samples { bench.note(at, "temp boiler {degrees}") }
  bench
}

test "steaming needs a fall of 1.5 °C, at 0.1 °C/s, above 100 °C" {
  expect steamed_seconds(sampled([(0.0, 124.0), (3.0, 122.5)])) == [(0, 3)]
  expect steamed_seconds(sampled([(0.0, 124.0), (3.0, 122.6)])).is_empty()
  expect steamed_seconds(sampled([(0.0, 124.0), (20.0, 122.0)])) == [(0, 20)]
  expect steamed_seconds(sampled([(0.0, 124.0), (20.25, 122.0)])).is_empty()
  expect steamed_seconds(sampled([(0.0, 103.0), (3.0, 100.1)])) == [(0, 3)]
  expect steamed_seconds(sampled([(0.0, 103.0), (3.0, 100.0)])).is_empty()
  expect steamed_seconds(sampled([(0.0, 124.0), (2.75, 120.0)])).is_empty()
}

test "a refill or a logged wand explains a fall for 5 s after it closes" {
  closed = each(5.0, 5.25)
  var bench = sampled([(10.0, 124.0), (14.0, 122.0)])
  bench.run(0.0, each("refill", "wand1"), [:unpumped(closed, 0.0)])
  expect steamed_seconds(bench) == if closed == 5.0 { [(10, 14)] } else { [] }
}

type Seconds = Int where 8 <= it <= 40

test "each of several steamings is found by itself" (steamings: List<(Seconds, Seconds)>) {
  var bench = Bench.new(), now = 0, expected = List<(Int, Int)>()
  for (rest, length) in steamings {
    for second in 0..rest { bench.note(F64(now + second), "temp boiler 124") }
    now += rest
    for second in 0..=length {
      bench.note(F64(now + second), "temp boiler {124.0 - F64(second) / 4.0}")
    }

    expected.push((now, now + length))
    now += length + 1
  }

  bench.note(F64(now), "temp boiler 124")
  expect steamed_seconds(bench) == expected
}

type Pause = Int where 1 <= it <= 30

test "a steaming soon after another isn't lost, though the boiler hasn't recovered" (
  pause: Pause,
  length: Seconds,
) {
  var bench = Bench.new()
  for second in 0..120 {
    steamed = min(second, 20) + (second - 20 - pause).clamp(0, length)
    bench.note(F64(second), "temp boiler {124.0 - F64(steamed) / 4.0}")
  }

  end = 20 + pause + length
  expect steamed_seconds(bench) == if pause < 8 { [(0, end)] } else { [(0, 20), (20 + pause, end)] }
}

// A thermometer's readings are off by up to `noise`, and then rounded to its step.
table Thermometer | step: F64 | noise: F64 {
  fine            | 0.1       | 0.0
  noisy           | 0.1       | 0.3
  halves          | 0.5       | 0.0
  whole           | 1.0       | 0.0
}

// The boiler falls at this rate from 30 s to 70 s, and is steady before and after.
fn Thermometer.watch(self, rate: F64, samples_per_second: Int, seed: u64) -> Bench {
  var bench = Bench.new(), rng = random.new(seed)
  start = 124.0 + rng.float()
  for tick in 0..=100 * samples_per_second {
    at = F64(tick) / F64(samples_per_second)
    sensed = start - rate * (at.clamp(30.0, 70.0) - 30.0) + @noise * (2.0 * rng.float() - 1.0)
    bench.note(at, "temp boiler {((sensed / @step).round() * @step).to_fixed(1)}")
  }

  bench
}

// The rates are in hundredths of a °C/s.
type QuickFall = Int where 15 <= it <= 50
type SlowFall = Int where 0 <= it <= 5
type SampleRate = Int where 1 <= it <= 5

test "on any thermometer, a quick fall is one steaming and a slow fall is none" (
  thermometer: Thermometer,
  quick: QuickFall,
  slow: SlowFall,
  samples_per_second: SampleRate,
  seed: u64,
) {
  steamed = steamed_seconds(thermometer.watch(F64(quick) / 100.0, samples_per_second, seed))
  expect steamed.size == 1

  // An error of a degree can hide this many seconds of the fall, or add 10 s of the steady time.
  hidden = Int(100).ceil_div(quick - 10)
  (start, end) = steamed[0]
  expect 20 <= start <= 30 + hidden and 70 - hidden <= end <= 80

  expect steamed_seconds(thermometer.watch(F64(slow) / 100.0, samples_per_second, seed)).is_empty()
}

test "steaming that only the boiler shows keeps a shot from being undisturbed" {
  var bench = Bench.new()
  for start in [0.0, 100.0] { bench.run(start, "head1", shot) }
  expect write(bench.events(), Machine {}).contains("undisturbed\n")

  bench.note(126.0, "temp boiler 124")
  bench.note(130.0, "temp boiler 122")
  report = write(bench.events(), Machine {})
  expect report.contains("steaming on wand? for 1.0 s") and not report.contains("undisturbed\n")
}

test "steaming is seen by a sensor that gives whole degrees" {
  var bench = Bench.new()
  for start in [0.0, 100.0] { bench.run(start, "head1", shot) }
  for second in 0..200 {
    at = F64(second)
    bench.note(at, "temp boiler {(124.0 - 0.15 * (at.clamp(95.0, 135.0) - 95.0)).round()}")
  }

  report = write(bench.events(), Machine {})
  expect report.contains("steaming on wand? for 27.0 s") and not report.contains("undisturbed\n")
}

test "steaming that only the boiler shows takes its place among the actions" {
  var bench = Bench.new()
  bench.run(0.0, "head1", shot)
  for tick in 0..5 { bench.note(F64(10 + tick * 4), "temp boiler {124 - tick}") }
  bench.run(30.0, "head2", rinse)
  expect outline(bench) == ["head1 shot 27s 114", "wand? steaming 16s 0", "head2 rinse 4s 64"]
}

test "a fall of the boiler is listed as steaming, unless a refill explains it" with scenarios {
  with_tool(() => {
    var bench = recorded([(0.0, "head1", rush)])
    for start in [100.0, 220.0] { bench.replay(start, "head1", usual_shot) }
    bench.pump(200.0, 208.0, "refill")
    steamed = [(100.0, 124.0), (105.0, 124.0), (110.0, 123.0), (115.0, 122.0), (120.0, 122.0)]
    refilled = [(190.0, 124.0), (200.0, 124.0), (205.0, 122.5), (210.0, 121.0), (215.0, 121.0)]
    for (at, degrees) in steamed.list() + refilled.list() {
      bench.note(at, "temp boiler {degrees}")
    }

    expect report_on(bench) == """
      Actions
            start                     outlet  action    seconds  pulses  line
        #1  1970-01-01T00:00:00.000Z  head1   rinse         3.0      42     2
        #2  1970-01-01T00:01:40.000Z  head1   shot         27.0     114    12
        #3  1970-01-01T00:01:45.000Z  wand?   steaming     10.0       0    25
        #4  1970-01-01T00:03:20.000Z  refill  refill        8.0       0    76
        #5  1970-01-01T00:03:40.000Z  head1   shot         27.0     114    84

      Shot #2 on head1 at 1970-01-01T00:01:40.000Z: 27.0 s, 57.0 ml
        phase       from  seconds    ml  ml/s  °C
        fill         0.0      3.0  21.0  7.00   -
        extraction   3.0     24.0  36.0  1.50   -
        overlapped #3 steaming on wand? for 10.0 s (extraction)

      Shot #5 on head1 at 1970-01-01T00:03:40.000Z: 27.0 s, 57.0 ml
        phase       from  seconds    ml  ml/s  °C
        fill         0.0      3.0  21.0  7.00   -
        extraction   3.0     24.0  36.0  1.50   -
        undisturbed

      Medians on head1 (+/- against undisturbed)
                         shots  seconds          ml        extraction ml/s         °C
        undisturbed          1     27.0        57.0                   1.50          -
        overlapped           1     27.0  +0.0  57.0  +0.0             1.50  +0.00   -
          with steaming      1     27.0  +0.0  57.0  +0.0             1.50  +0.00   -

      Unexplained pulses
        none

      Totals
                              count  pulses     ml
        shot (coffee served)      2     228  114.0
        rinse                     1      42   21.0
        cleaning                  0       0    0.0
        blocked                   0       0    0.0
        steaming                  1       0    0.0
        refill                    1       0    0.0
        unclear                   0       0    0.0
        unexplained                       0    0.0
        in the log                      270  135.0

      """
  })
}
