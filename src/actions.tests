// Which openings make one shot: pre-wets, soaks and short shots.
import server/scenarios
import ./testing/bench {
  Bench, Stage, backflush, quarters, quick_pre_wet, recorded, rinse, ristretto, shot, slow_pre_wet,
  soaked_shot,
}
import ./testing/command { report_on, with_tool }
import ./testing/meters { rush, steady }
import ./testing/outlines { kinds_with_pause, outline, timeline_of }
import ./testing/printed { section }

test "a soak with the valve open stays in its shot, even if a refill starts the pump" {
  var bench = Bench.new()
  bench.run(0.0, "head1", quick_pre_wet + [:unpumped(20.0, 0.0)] + soaked_shot)
  expect outline(bench) == ["head1 shot 46s 100"]

  bench.run(10.0, "refill", [:pumped(2.0, 0.0)])
  expect outline(bench) == ["head1 shot 46s 100", "refill refill 2s 0"]
}

test "a soak with the valve closed stays in its shot" {
  pause = each(0.5, 5.0, 10.0)
  expect kinds_with_pause(pause, [quick_pre_wet, soaked_shot]) == "shot"
  expect kinds_with_pause(pause, [slow_pre_wet, shot]) == "shot"
  expect kinds_with_pause(pause, [backflush, soaked_shot]) == "shot"
  expect kinds_with_pause(3.0, [quick_pre_wet, shot]) == "shot"
}

test "a pre-wet may take in more than a blind basket would" {
  generous: List<Stage> = [:pumped(4.0, 7.0), :pumped(3.0, 2.0)]
  expect kinds_with_pause(8.0, [generous, soaked_shot]) == "shot"
  expect kinds_with_pause(8.0, [generous, shot]) == "unclear shot"
  expect kinds_with_pause(2.0, [rinse, soaked_shot]) == "shot"
}

test "a pre-wet that is long and large enough to look like a shot isn't a second coffee" {
  gentle: List<Stage> = [:pumped(12.0, 2.5)]
  rushed: List<Stage> = [:pumped(3.0, 7.0), :pumped(8.0, 1.0)]
  expect kinds_with_pause(each(2.0, 5.0), [each(gentle, rushed), soaked_shot]) == "shot"
}

test "two shots stay two if the first is too large, or the second is late or meets a dry puck" {
  expect kinds_with_pause(10.0, [[:pumped(25.0, 2.0)], soaked_shot]) == "shot"
  expect kinds_with_pause(10.0, [[:pumped(25.25, 2.0)], soaked_shot]) == "shot shot"
  expect kinds_with_pause(10.25, [soaked_shot, soaked_shot]) == "shot shot"
  expect kinds_with_pause(each(2.0, 5.0), [soaked_shot, shot]) == "shot shot"
}

test "a rinse or a backflush before a dry puck isn't a pre-wet" {
  expect kinds_with_pause(3.25, [quick_pre_wet, shot]) == "rinse shot"
  expect kinds_with_pause(5.0, [backflush, shot]) == "blocked shot"
  expect kinds_with_pause(1.0, [rinse, shot]) == "rinse shot"
  expect kinds_with_pause(3.25, [rinse, soaked_shot]) == "rinse shot"
  expect kinds_with_pause(2.0, [rinse + rinse, soaked_shot]) == "rinse shot"
  expect kinds_with_pause(10.25, [quick_pre_wet, soaked_shot]) == "rinse shot"
  expect kinds_with_pause(5.0, [quick_pre_wet, slow_pre_wet, soaked_shot]) == "rinse shot"
}

test "a rinse isn't the pre-wet of a shot that has its own" {
  own: List<Stage> = if each(true, false) { slow_pre_wet } else { [] }
  expect kinds_with_pause(5.0, [quick_pre_wet, own + [:unpumped(4.0, 1.0)] + soaked_shot])
    == "rinse shot"
}

test "the end of repeated pumping is never a pre-wet" {
  pause = each(1.0, 8.0)
  expect kinds_with_pause(pause, [backflush, backflush, soaked_shot]) == "cleaning shot"
  expect kinds_with_pause(pause, [backflush, backflush, slow_pre_wet, shot]) == "cleaning shot"
  expect kinds_with_pause(pause, [slow_pre_wet, slow_pre_wet, shot]) == "unclear shot"
}

test "a puck is wet if the pump is at most 2 s late, and the water before it makes no rush" {
  for (delay, flow, kinds) in [
    (2.0, 0.0, "shot"),
    (2.25, 0.0, "rinse unclear"),
    (2.0, 5.0, "shot"),
    (2.0, 5.25, "rinse unclear"),
  ] {
    late: List<Stage> = [:unpumped(delay, flow), :pumped(12.0, 1.0)]
    expect kinds_with_pause(5.0, [quick_pre_wet, late]) == kinds
  }
}

test "a report at the very moment that the valve opens counts toward the rush" {
  var bench = Bench.new()
  bench.run(0.0, "head1", quick_pre_wet)
  bench.run(7.0, "head1", [:unpumped(2.0, 5.0), :pumped(12.0, 1.0)])
  bench.note(7.0, "flow head1 1")
  expect outline(bench) == ["head1 rinse 2s 28", "head1 unclear 14s 45"]
}

// Times are in quarters of a second, and flows in half ml/s.
type Recipe {
  pre_wet: PreWet,
  pre_wet_ml: PreWetMl,
  soak: Soak,
  pump_delay: PumpDelay,
  extraction: Extraction,
  flow: Slow,
}

type PreWet = Int where 1 <= it < 40
type PreWetMl = Int where 10 <= it <= 50
type Soak = Int where 0 <= it <= 40
type PumpDelay = Int where 0 <= it <= 8
type Extraction = Int where 40 <= it <= 160
type Slow = Int where 1 <= it <= 8

test "a soaked recipe of over 25 ml is one shot, whether or not its valve closes" (recipe: Recipe) {
  is_closed = each(false, true)
  wetting = quarters(recipe.pre_wet)
  pre_wet = Stage.pumped(wetting, F64(recipe.pre_wet_ml) / wetting)
  delay = Stage.unpumped(quarters(recipe.pump_delay), 0.0)
  extraction = Stage.pumped(quarters(recipe.extraction), F64(recipe.flow) / 2.0)

  // A large pre-wet looks like a rinse, unless the soak is too quick for loading a puck.
  soak = if recipe.pre_wet_ml > 25 { min(recipe.soak, 12) } else { recipe.soak }

  var bench = Bench.new()
  if is_closed {
    bench.run(0.0, "head1", [pre_wet])
    bench.run(wetting + quarters(soak), "head1", [delay, extraction])
  } else {
    bench.run(0.0, "head1", [pre_wet, :unpumped(quarters(soak), 0.0), delay, extraction])
  }

  pulses = timeline_of(bench).actions.sum(action => action.pulses())
  length = 250ms * (recipe.pre_wet + soak + recipe.pump_delay + recipe.extraction)
  if pulses > 50 {
    expect outline(bench) == ["head1 shot {length} {pulses}"]
  } else {
    expect timeline_of(bench).actions.all(action => action.kind is not :shot)
  }
}

test "a short shot is found up to the limits on its pre-wet, soak, extraction and water" {
  expect kinds_with_pause(10.0, [quick_pre_wet, ristretto]) == "shot"
  expect kinds_with_pause(10.25, [quick_pre_wet, ristretto]) == "rinse unclear"
  expect kinds_with_pause(5.0, [[:pumped(9.75, 2.0)], ristretto]) == "shot"
  expect kinds_with_pause(5.0, [[:pumped(10.0, 2.0)], ristretto]) == "unclear"
  expect kinds_with_pause(5.0, [[:pumped(2.75, 2.0)], ristretto]) == "shot"
  expect kinds_with_pause(5.0, [[:pumped(2.5, 2.0)], ristretto]) == "unclear"
  expect kinds_with_pause(5.0, [quick_pre_wet, [:pumped(10.0, 2.0)]]) == "shot"
  expect kinds_with_pause(5.0, [quick_pre_wet, [:pumped(9.75, 2.0)]]) == "rinse unclear"
}

test "a short shot needs a wet puck, one pre-wet and water that never stops" {
  dry: List<Stage> = [:pumped(2.0, 7.0), :pumped(10.0, 1.0)]
  stalling = ristretto + [:unpumped(2.0, 0.0), :pumped(4.0, 0.0)]
  expect kinds_with_pause(2.0, [quick_pre_wet, dry]) == "rinse unclear"
  expect kinds_with_pause(5.0, [rinse, ristretto]) == "rinse unclear"
  expect kinds_with_pause(5.0, [slow_pre_wet, slow_pre_wet, ristretto]) == "unclear"
  expect kinds_with_pause(5.0, [backflush, ristretto]) == "blocked"
  expect kinds_with_pause(5.0, [backflush, slow_pre_wet, ristretto]) == "blocked"
  expect kinds_with_pause(5.0, [quick_pre_wet, stalling]) == "rinse blocked"
  expect kinds_with_pause(5.0, [quick_pre_wet, ristretto + [:unpumped(61.0, 0.0)]])
    == "rinse unclear"
}

test "a short shot is over when its valve closes, and begins no series" {
  short = [quick_pre_wet, ristretto]
  longer = [quick_pre_wet, ristretto + [:pumped(0.25, 1.0)]]
  expect kinds_with_pause(5.0, short + [backflush]) == "shot blocked"
  expect kinds_with_pause(5.0, longer + [backflush, backflush]) == "shot cleaning"
  expect kinds_with_pause(5.0, short + [slow_pre_wet, ristretto]) == "shot shot"
}

test "a short shot gives way only to a full one that it would wet" {
  short = [quick_pre_wet, ristretto]
  expect kinds_with_pause(each(5.0, 10.0), short + [soaked_shot]) == "rinse shot"
  expect kinds_with_pause(5.0, [slow_pre_wet, ristretto, soaked_shot]) == "unclear shot"
  expect kinds_with_pause(each(2.0, 5.0), short + [shot]) == "shot shot"
  expect kinds_with_pause(5.0, short + [[:pumped(25.0, 1.0)]]) == "shot unclear"
  expect kinds_with_pause(5.0, short + [[:pumped(25.5, 1.0)]]) == "rinse shot"
}

test "when a short shot gives way, its first opening is listed by itself, even if it was slow" {
  soak = each(10.0, 10.25)
  var bench = Bench.new()
  bench.run(0.0, "head1", slow_pre_wet)
  bench.run(7.0, "head1", ristretto)
  bench.run(27.0 + soak, "head1", soaked_shot)
  expect outline(bench)
    == if soak <= 10.0 {
      ["head1 unclear 2s 12", "head1 shot 54s 112"]
    } else {
      ["head1 shot 27s 52", "head1 shot 24s 72"]
    }
}

test "a ristretto whose valve closes for the soak is one shot" with scenarios {
  with_tool(() => {
    bench = recorded([(0.0, "head1", rush), (8.0, "head1", steady(22.0, 1.0))])
    report = report_on(bench)
    expect section(report, "Actions") == """
          start                     outlet  action  seconds  pulses  line
      #1  1970-01-01T00:00:00.000Z  head1   shot       30.0      86     2
      """
    expect section(report, "Shot #1 on head1 at 1970-01-01T00:00:00.000Z: 30.0 s, 43.0 ml") == """
      phase       from  seconds    ml  ml/s  °C
      pre-wet      0.0      3.0  21.0  7.00   -
      soak         3.0      5.0   0.0  0.00   -
      extraction   8.0     22.0  22.0  1.00   -
      too near the log's start to tell if it followed an idle
      """
    expect section(report, "Medians on head1 (no undisturbed shot to compare with)") == """
                    shots  seconds      ml    extraction ml/s    °C
      idle unknown      1     30.0    43.0               1.00     -
      """
    expect section(report, "Totals").contains("shot (coffee served)      1      86  43.0")

    expect section(report_on(bench, "--blind-ml 43"), "Actions") == """
          start                     outlet  action   seconds  pulses  line
      #1  1970-01-01T00:00:00.000Z  head1   rinse        3.0      42     2
      #2  1970-01-01T00:00:08.000Z  head1   unclear     22.0      44    12
      """
  })
}

test "a ristretto is one shot though its pump starts 1 s after its valve" with scenarios {
  with_tool(() => {
    var bench = Bench.new()
    bench.run(5.0, "head1", [:unpumped(1.0, 0.0), :pumped(3.0, 7.0)])
    bench.run(14.0, "head1", [:unpumped(1.0, 0.0), :pumped(22.0, 1.0)])
    report = report_on(bench)
    expect section(report, "Actions") == """
          start                     outlet  action  seconds  pulses  line
      #1  1970-01-01T00:00:05.000Z  head1   shot       32.0      86     1
      """
    expect section(report, "Shot #1 on head1 at 1970-01-01T00:00:05.000Z: 32.0 s, 43.0 ml") == """
      phase        from  seconds    ml  ml/s  °C
      before pump   0.0      1.0   0.0  0.00   -
      pre-wet       1.0      3.0  21.0  7.00   -
      soak          4.0      6.0   0.0  0.00   -
      extraction   10.0     22.0  22.0  1.00   -
      too near the log's start to tell if it followed an idle
      """
  })
}

test "a small rinse, a gentle pre-wet and an extraction are a rinse and one shot" with scenarios {
  with_tool(() => {
    bench = recorded([
      (5.0, "head1", steady(2.0, 8.0)),
      (14.0, "head1", steady(11.0, 2.0)),
      (30.0, "head1", steady(24.0, 1.5)),
    ])
    report = report_on(bench)
    expect section(report, "Actions") == """
          start                     outlet  action  seconds  pulses  line
      #1  1970-01-01T00:00:05.000Z  head1   rinse       2.0      32     2
      #2  1970-01-01T00:00:14.000Z  head1   shot       40.0     116    10
      """
    expect section(report, "Shot #2 on head1 at 1970-01-01T00:00:14.000Z: 40.0 s, 58.0 ml") == """
      phase       from  seconds    ml  ml/s  °C
      pre-wet      0.0     11.0  22.0  2.00   -
      soak        11.0      5.0   0.0  0.00   -
      extraction  16.0     24.0  36.0  1.50   -
      too near the log's start to tell if it followed an idle
      """
  })
}
