import ./testing/bench {
  Bench, Stage, backflush, quick_pre_wet, rinse, ristretto, shot, slow_pre_wet, soaked_shot,
}
import ./testing/outlines { kinds_with_pause, outline, timeline_of }

test "recognizes each kind of action" {
  var bench = Bench.new()
  bench.run(0.0, "head1", rinse)
  bench.run(10.0, "head1", shot)
  bench.run(20.0, "wand1", [:unpumped(15.0, 0.0)])
  bench.run(30.0, "refill", [:pumped(5.0, 10.0)])
  bench.run(50.0, "head2", backflush)
  bench.run(100.0, "head2", [:unpumped(1.0, 0.0)])
  expect outline(bench) == [
    "head1 rinse 4s 64",
    "head1 shot 27s 114",
    "wand1 steaming 15s 0",
    "refill refill 5s 100",
    "head2 blocked 8s 28",
    "head2 unclear 1s 0",
  ]
}

test "shots that share a pump run stay separate" {
  var bench = Bench.new()
  bench.run(0.0, "head1", shot)
  bench.run(each(0.0, 0.25, 13.0, 27.0), "head2", [:pumped(3.0, 7.0), :pumped(24.0, 1.0)])
  expect History.of(bench.events()).pump_runs.size == 1
  expect outline(bench) == ["head1 shot 27s 114", "head2 shot 27s 90"]
}

test "pulses behind a closed valve are unexplained, even while the pump runs" {
  var bench = Bench.new()
  bench.run(0.0, "head1", shot)
  bench.note(5.0, "flow head2 3")
  bench.note(40.0, "flow head1 1")
  expect timeline_of(bench).unexplained.map(stray => (stray.outlet, stray.reading.pulses))
    == [(:head(2), 3), (:head(1), 1)]
  expect outline(bench) == ["head1 shot 27s 114"]
}

test "a soak with the valve open stays in its shot, even if a refill starts the pump" {
  var bench = Bench.new()
  bench.run(0.0, "head1", quick_pre_wet + [:unpumped(20.0, 0.0)] + soaked_shot)
  expect outline(bench) == ["head1 shot 46s 100"]

  bench.run(10.0, "refill", [:pumped(2.0, 0.0)])
  expect outline(bench) == ["head1 shot 46s 100", "refill refill 2s 0"]
}

test "a soak with the valve closed stays in its shot" {
  pause = each(0.5, 5.0, 10.0)
  expect kinds_with_pause(pause, [quick_pre_wet, soaked_shot]) == "shot"
  expect kinds_with_pause(pause, [slow_pre_wet, shot]) == "shot"
  expect kinds_with_pause(pause, [backflush, soaked_shot]) == "shot"
  expect kinds_with_pause(3.0, [quick_pre_wet, shot]) == "shot"
}

test "a pre-wet may take in more than a blind basket would" {
  generous: List<Stage> = [:pumped(4.0, 7.0), :pumped(3.0, 2.0)]
  expect kinds_with_pause(8.0, [generous, soaked_shot]) == "shot"
  expect kinds_with_pause(8.0, [generous, shot]) == "unclear shot"
  expect kinds_with_pause(2.0, [rinse, soaked_shot]) == "shot"
}

test "a pre-wet that is long and large enough to look like a shot isn't a second coffee" {
  gentle: List<Stage> = [:pumped(12.0, 2.5)]
  rushed: List<Stage> = [:pumped(3.0, 7.0), :pumped(8.0, 1.0)]
  expect kinds_with_pause(each(2.0, 5.0), [each(gentle, rushed), soaked_shot]) == "shot"
}

test "two shots stay two if the first is too large, or the second is late or meets a dry puck" {
  expect kinds_with_pause(10.0, [[:pumped(25.0, 2.0)], soaked_shot]) == "shot"
  expect kinds_with_pause(10.0, [[:pumped(25.25, 2.0)], soaked_shot]) == "shot shot"
  expect kinds_with_pause(10.25, [soaked_shot, soaked_shot]) == "shot shot"
  expect kinds_with_pause(each(2.0, 5.0), [soaked_shot, shot]) == "shot shot"
}

// Times are in quarters of a second, and flows in half ml/s.
type Recipe {
  pre_wet: PreWet,
  pre_wet_ml: PreWetMl,
  soak: Soak,
  pump_delay: PumpDelay,
  extraction: Extraction,
  flow: Slow,
}

type PreWet = Int where 1 <= it < 40
type PreWetMl = Int where 10 <= it <= 50
type Soak = Int where 0 <= it <= 40
type PumpDelay = Int where 0 <= it <= 8
type Extraction = Int where 40 <= it <= 160
type Slow = Int where 1 <= it <= 8

test "a soaked recipe of over 25 ml is one shot, whether or not its valve closes" (recipe: Recipe) {
  is_closed = each(false, true)
  wetting = F64(recipe.pre_wet) / 4.0
  pre_wet = Stage.pumped(wetting, F64(recipe.pre_wet_ml) / wetting)
  delay = Stage.unpumped(F64(recipe.pump_delay) / 4.0, 0.0)
  extraction = Stage.pumped(F64(recipe.extraction) / 4.0, F64(recipe.flow) / 2.0)

  // A large pre-wet looks like a rinse, unless the soak is too quick for loading a puck.
  soak = if recipe.pre_wet_ml > 25 { min(recipe.soak, 12) } else { recipe.soak }

  var bench = Bench.new()
  if is_closed {
    bench.run(0.0, "head1", [pre_wet])
    bench.run(wetting + F64(soak) / 4.0, "head1", [delay, extraction])
  } else {
    bench.run(0.0, "head1", [pre_wet, :unpumped(F64(soak) / 4.0, 0.0), delay, extraction])
  }

  pulses = timeline_of(bench).actions.sum(action => action.pulses())
  length = 250ms * (recipe.pre_wet + soak + recipe.pump_delay + recipe.extraction)
  if pulses > 50 {
    expect outline(bench) == ["head1 shot {length} {pulses}"]
  } else {
    expect timeline_of(bench).actions.all(action => action.kind is not :shot)
  }
}

test "a short shot is found up to the limits on its pre-wet, soak, extraction and water" {
  expect kinds_with_pause(10.0, [quick_pre_wet, ristretto]) == "shot"
  expect kinds_with_pause(10.25, [quick_pre_wet, ristretto]) == "rinse unclear"
  expect kinds_with_pause(5.0, [[:pumped(9.75, 2.0)], ristretto]) == "shot"
  expect kinds_with_pause(5.0, [[:pumped(10.0, 2.0)], ristretto]) == "unclear"
  expect kinds_with_pause(5.0, [[:pumped(2.75, 2.0)], ristretto]) == "shot"
  expect kinds_with_pause(5.0, [[:pumped(2.5, 2.0)], ristretto]) == "unclear"
  expect kinds_with_pause(5.0, [quick_pre_wet, [:pumped(10.0, 2.0)]]) == "shot"
  expect kinds_with_pause(5.0, [quick_pre_wet, [:pumped(9.75, 2.0)]]) == "rinse unclear"
}

test "a short shot needs a wet puck, one pre-wet and water that never stops" {
  dry: List<Stage> = [:pumped(2.0, 7.0), :pumped(10.0, 1.0)]
  stalling = ristretto + [:unpumped(2.0, 0.0), :pumped(4.0, 0.0)]
  expect kinds_with_pause(2.0, [quick_pre_wet, dry]) == "rinse unclear"
  expect kinds_with_pause(5.0, [rinse, ristretto]) == "rinse unclear"
  expect kinds_with_pause(5.0, [slow_pre_wet, slow_pre_wet, ristretto]) == "unclear"
  expect kinds_with_pause(5.0, [backflush, ristretto]) == "blocked"
  expect kinds_with_pause(5.0, [backflush, slow_pre_wet, ristretto]) == "blocked"
  expect kinds_with_pause(5.0, [quick_pre_wet, stalling]) == "rinse blocked"
  expect kinds_with_pause(5.0, [quick_pre_wet, ristretto + [:unpumped(61.0, 0.0)]])
    == "rinse unclear"
}

test "a puck is wet if the pump is at most 2 s late, and the water before it makes no rush" {
  for (delay, flow, kinds) in [
    (2.0, 0.0, "shot"),
    (2.25, 0.0, "rinse unclear"),
    (2.0, 5.0, "shot"),
    (2.0, 5.25, "rinse unclear"),
  ] {
    late: List<Stage> = [:unpumped(delay, flow), :pumped(12.0, 1.0)]
    expect kinds_with_pause(5.0, [quick_pre_wet, late]) == kinds
  }
}

test "a report at the very moment that the valve opens counts toward the rush" {
  var bench = Bench.new()
  bench.run(0.0, "head1", quick_pre_wet)
  bench.run(7.0, "head1", [:unpumped(2.0, 5.0), :pumped(12.0, 1.0)])
  bench.note(7.0, "flow head1 1")
  expect outline(bench) == ["head1 rinse 2s 28", "head1 unclear 14s 45"]
}

test "a short shot is over when its valve closes, and begins no series" {
  short = [quick_pre_wet, ristretto]
  longer = [quick_pre_wet, ristretto + [:pumped(0.25, 1.0)]]
  expect kinds_with_pause(5.0, short + [backflush]) == "shot blocked"
  expect kinds_with_pause(5.0, longer + [backflush, backflush]) == "shot cleaning"
  expect kinds_with_pause(5.0, short + [slow_pre_wet, ristretto]) == "shot shot"
}

test "a short shot gives way only to a full one that it would wet" {
  short = [quick_pre_wet, ristretto]
  expect kinds_with_pause(each(5.0, 10.0), short + [soaked_shot]) == "rinse shot"
  expect kinds_with_pause(5.0, [slow_pre_wet, ristretto, soaked_shot]) == "unclear shot"
  expect kinds_with_pause(each(2.0, 5.0), short + [shot]) == "shot shot"
  expect kinds_with_pause(5.0, short + [[:pumped(25.0, 1.0)]]) == "shot unclear"
  expect kinds_with_pause(5.0, short + [[:pumped(25.5, 1.0)]]) == "rinse shot"
}

test "when a short shot gives way, its first opening is listed by itself, even if it was slow" {
  soak = each(10.0, 10.25)
  var bench = Bench.new()
  bench.run(0.0, "head1", slow_pre_wet)
  bench.run(7.0, "head1", ristretto)
  bench.run(27.0 + soak, "head1", soaked_shot)
  expect outline(bench)
    == if soak <= 10.0 {
      ["head1 unclear 2s 12", "head1 shot 54s 112"]
    } else {
      ["head1 shot 27s 52", "head1 shot 24s 72"]
    }
}

test "a rinse or a backflush before a dry puck isn't a pre-wet" {
  expect kinds_with_pause(3.25, [quick_pre_wet, shot]) == "rinse shot"
  expect kinds_with_pause(5.0, [backflush, shot]) == "blocked shot"
  expect kinds_with_pause(1.0, [rinse, shot]) == "rinse shot"
  expect kinds_with_pause(3.25, [rinse, soaked_shot]) == "rinse shot"
  expect kinds_with_pause(2.0, [rinse + rinse, soaked_shot]) == "rinse shot"
  expect kinds_with_pause(10.25, [quick_pre_wet, soaked_shot]) == "rinse shot"
  expect kinds_with_pause(5.0, [quick_pre_wet, slow_pre_wet, soaked_shot]) == "rinse shot"
}

test "a rinse isn't the pre-wet of a shot that has its own" {
  own: List<Stage> = if each(true, false) { slow_pre_wet } else { [] }
  expect kinds_with_pause(5.0, [quick_pre_wet, own + [:unpumped(4.0, 1.0)] + soaked_shot])
    == "rinse shot"
}

test "the end of repeated pumping is never a pre-wet" {
  pause = each(1.0, 8.0)
  expect kinds_with_pause(pause, [backflush, backflush, soaked_shot]) == "cleaning shot"
  expect kinds_with_pause(pause, [backflush, backflush, slow_pre_wet, shot]) == "cleaning shot"
  expect kinds_with_pause(pause, [slow_pre_wet, slow_pre_wet, shot]) == "unclear shot"
}

test "steaming that only the boiler shows takes its place among the actions" {
  var bench = Bench.new()
  bench.run(0.0, "head1", shot)
  for tick in 0..5 { bench.note(F64(10 + tick * 4), "temp boiler {124 - tick}") }
  bench.run(30.0, "head2", rinse)
  expect outline(bench) == ["head1 shot 27s 114", "wand? steaming 16s 0", "head2 rinse 4s 64"]
}

test "a neighbor that pumps twice during a soak doesn't turn the shot into cleaning" {
  var bench = Bench.new()
  bench.run(0.0, "head1", quick_pre_wet + [:unpumped(36.0, 0.0)] + soaked_shot)
  for start in [10.0, 23.0] { bench.run(start, "head2", backflush) }
  expect outline(bench) == ["head1 shot 62s 100", "head2 cleaning 21s 56"]
}

test "a neighbor that pumps twice during a soak makes it cleaning if the pre-wet stalled too" {
  var bench = Bench.new()
  bench.run(0.0, "head1", backflush + [:unpumped(30.0, 0.0)] + soaked_shot)
  for start in [10.0, 23.0] { bench.run(start, "head2", backflush) }
  expect outline(bench) == ["head1 cleaning 62s 100", "head2 cleaning 21s 56"]
}

test "two heads that are cleaned together with their valves held open are both cleaning" {
  var bench = Bench.new()
  again: List<Stage> = [:unpumped(5.0, 0.0), :pumped(12.0, 0.0)]
  for head in ["head1", "head2"] { bench.run(0.0, head, backflush + again + again) }
  expect outline(bench) == ["head1 cleaning 42s 28", "head2 cleaning 42s 28"]
}

test "a starved shot keeps its soak, but a short one needs its own 25 ml first" {
  seconds = each(26.0, 25.0)
  var bench = Bench.new()
  bench.run(0.0, "head1", quick_pre_wet)
  bench.run(7.0, "head1", [:pumped(seconds, 1.0), :pumped(5.0, 0.0)])
  bench.run(7.0 + seconds, "refill", [:pumped(5.0, 0.0)])
  expect outline(bench)
    == if seconds > 25.0 {
      ["head1 shot 38s 80", "refill refill 5s 0"]
    } else {
      ["head1 rinse 2s 28", "head1 blocked 30s 50", "refill refill 5s 0"]
    }
}

test "an open wand doesn't excuse repeated pumping, since it doesn't use the pump" {
  var bench = Bench.new()
  rest: List<Stage> = [:unpumped(3.0, 0.0)]
  bench.run(0.0, "head1", backflush + rest + backflush + rest + shot)
  bench.run(1.0, "wand1", [:unpumped(40.0, 0.0)])
  expect outline(bench) == ["head1 cleaning 49s 170", "wand1 steaming 40s 0"]
}

// It's too short to be tight.
const stall: List<Stage> = [:unpumped(4.0, 0.0), :pumped(4.0, 0.0)]

// The kind of action that one opening is, with the refill standing open.
fn kind_beside_refill(stages: [Stage]) -> actions.Kind {
  var bench = Bench.new()
  bench.note(0.0, "valve refill open")
  bench.run(1.0, "head1", stages)
  timeline_of(bench).actions[1].kind
}

test "a neighbor excuses no stall in an opening with three, its pre-wet's included" {
  extraction: List<Stage> = [:unpumped(4.0, 0.0), :pumped(24.0, 1.5)]
  expect kind_beside_refill(quick_pre_wet + stall + stall + extraction) == :shot
  expect kind_beside_refill(quick_pre_wet + stall + stall + stall + extraction) == :cleaning
  expect kind_beside_refill(backflush + stall + extraction) == :shot
  expect kind_beside_refill(backflush + stall + stall + extraction) == :cleaning
}

test "a neighbor excuses a stall after the extraction, unless the opening has three" {
  extraction: List<Stage> = [:unpumped(4.0, 0.0), :pumped(24.0, 1.5)]
  expect kind_beside_refill(shot + stall + stall) == :shot
  expect kind_beside_refill(shot + stall + stall + stall) == :cleaning
  expect kind_beside_refill(backflush + extraction + stall) == :shot
  expect kind_beside_refill(quick_pre_wet + stall + extraction + stall) == :shot
  expect kind_beside_refill(backflush + stall + extraction + stall) == :cleaning
  expect kind_beside_refill(rinse + stall) == :blocked
}

test "a neighbor excuses a stall only if it's open in the first 0.5 s, and isn't a wand" {
  (outlet, delay) = (each("refill", "head2", "wand1"), each(0.25, 0.5))
  var bench = Bench.new()
  bench.run(0.0, "head1", shot + stall)
  bench.run(31.0 + delay, outlet, [:unpumped(5.0, 0.0)])
  expect timeline_of(bench).actions[0].kind
    == if delay < 0.5 and outlet != "wand1" { :shot } else { :blocked }
}
