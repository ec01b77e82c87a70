import ./testing/bench { Bench, Stage, backflush, quick_pre_wet, rinse, shot, soaked_shot }
import ./testing/outlines { outline, timeline_of }

test "recognizes each kind of action" {
  var bench = Bench.new()
  bench.run(0.0, "head1", rinse)
  bench.run(10.0, "head1", shot)
  bench.run(20.0, "wand1", [:unpumped(15.0, 0.0)])
  bench.run(30.0, "refill", [:pumped(5.0, 10.0)])
  bench.run(50.0, "head2", backflush)
  bench.run(100.0, "head2", [:unpumped(1.0, 0.0)])
  expect outline(bench) == [
    "head1 rinse 4s 64",
    "head1 shot 27s 114",
    "wand1 steaming 15s 0",
    "refill refill 5s 100",
    "head2 blocked 8s 28",
    "head2 unclear 1s 0",
  ]
}

test "shots that share a pump run stay separate" {
  var bench = Bench.new()
  bench.run(0.0, "head1", shot)
  bench.run(each(0.0, 0.25, 13.0, 27.0), "head2", [:pumped(3.0, 7.0), :pumped(24.0, 1.0)])
  expect History.of(bench.events()).pump_runs.size == 1
  expect outline(bench) == ["head1 shot 27s 114", "head2 shot 27s 90"]
}

test "pulses behind a closed valve are unexplained, even while the pump runs" {
  var bench = Bench.new()
  bench.run(0.0, "head1", shot)
  bench.note(5.0, "flow head2 3")
  bench.note(40.0, "flow head1 1")
  expect timeline_of(bench).unexplained.map(stray => (stray.outlet, stray.reading.pulses))
    == [(:head(2), 3), (:head(1), 1)]
  expect outline(bench) == ["head1 shot 27s 114"]
}

test "steaming that only the boiler shows takes its place among the actions" {
  var bench = Bench.new()
  bench.run(0.0, "head1", shot)
  for tick in 0..5 { bench.note(F64(10 + tick * 4), "temp boiler {124 - tick}") }
  bench.run(30.0, "head2", rinse)
  expect outline(bench) == ["head1 shot 27s 114", "wand? steaming 16s 0", "head2 rinse 4s 64"]
}

test "a neighbor that pumps twice during a soak doesn't turn the shot into cleaning" {
  var bench = Bench.new()
  bench.run(0.0, "head1", quick_pre_wet + [:unpumped(36.0, 0.0)] + soaked_shot)
  for start in [10.0, 23.0] { bench.run(start, "head2", backflush) }
  expect outline(bench) == ["head1 shot 62s 100", "head2 cleaning 21s 56"]
}

test "a neighbor that pumps twice during a soak makes it cleaning if the pre-wet stalled too" {
  var bench = Bench.new()
  bench.run(0.0, "head1", backflush + [:unpumped(30.0, 0.0)] + soaked_shot)
  for start in [10.0, 23.0] { bench.run(start, "head2", backflush) }
  expect outline(bench) == ["head1 cleaning 62s 100", "head2 cleaning 21s 56"]
}

test "two heads that are cleaned together with their valves held open are both cleaning" {
  var bench = Bench.new()
  again: List<Stage> = [:unpumped(5.0, 0.0), :pumped(12.0, 0.0)]
  for head in ["head1", "head2"] { bench.run(0.0, head, backflush + again + again) }
  expect outline(bench) == ["head1 cleaning 42s 28", "head2 cleaning 42s 28"]
}

test "a starved shot keeps its soak, but a short one needs its own 25 ml first" {
  seconds = each(26.0, 25.0)
  var bench = Bench.new()
  bench.run(0.0, "head1", quick_pre_wet)
  bench.run(7.0, "head1", [:pumped(seconds, 1.0), :pumped(5.0, 0.0)])
  bench.run(7.0 + seconds, "refill", [:pumped(5.0, 0.0)])
  expect outline(bench)
    == if seconds > 25.0 {
      ["head1 shot 38s 80", "refill refill 5s 0"]
    } else {
      ["head1 rinse 2s 28", "head1 blocked 30s 50", "refill refill 5s 0"]
    }
}

test "an open wand doesn't excuse repeated pumping, since it doesn't use the pump" {
  var bench = Bench.new()
  rest: List<Stage> = [:unpumped(3.0, 0.0)]
  bench.run(0.0, "head1", backflush + rest + backflush + rest + shot)
  bench.run(1.0, "wand1", [:unpumped(40.0, 0.0)])
  expect outline(bench) == ["head1 cleaning 49s 170", "wand1 steaming 40s 0"]
}

// It's too short to be tight.
const stall: List<Stage> = [:unpumped(4.0, 0.0), :pumped(4.0, 0.0)]

// The kind of action that one opening is, with the refill standing open.
fn kind_beside_refill(stages: [Stage]) -> actions.Kind {
  var bench = Bench.new()
  bench.note(0.0, "valve refill open")
  bench.run(1.0, "head1", stages)
  timeline_of(bench).actions[1].kind
}

test "a neighbor excuses no stall in an opening with three, its pre-wet's included" {
  extraction: List<Stage> = [:unpumped(4.0, 0.0), :pumped(24.0, 1.5)]
  expect kind_beside_refill(quick_pre_wet + stall + stall + extraction) == :shot
  expect kind_beside_refill(quick_pre_wet + stall + stall + stall + extraction) == :cleaning
  expect kind_beside_refill(backflush + stall + extraction) == :shot
  expect kind_beside_refill(backflush + stall + stall + extraction) == :cleaning
}

test "a neighbor excuses a stall after the extraction, unless the opening has three" {
  extraction: List<Stage> = [:unpumped(4.0, 0.0), :pumped(24.0, 1.5)]
  expect kind_beside_refill(shot + stall + stall) == :shot
  expect kind_beside_refill(shot + stall + stall + stall) == :cleaning
  expect kind_beside_refill(backflush + extraction + stall) == :shot
  expect kind_beside_refill(quick_pre_wet + stall + extraction + stall) == :shot
  expect kind_beside_refill(backflush + stall + extraction + stall) == :cleaning
  expect kind_beside_refill(rinse + stall) == :blocked
}

test "a neighbor excuses a stall only if it's open in the first 0.5 s, and isn't a wand" {
  (outlet, delay) = (each("refill", "head2", "wand1"), each(0.25, 0.5))
  var bench = Bench.new()
  bench.run(0.0, "head1", shot + stall)
  bench.run(31.0 + delay, outlet, [:unpumped(5.0, 0.0)])
  expect timeline_of(bench).actions[0].kind
    == if delay < 0.5 and outlet != "wand1" { :shot } else { :blocked }
}
