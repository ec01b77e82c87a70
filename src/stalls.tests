// When a neighbor that may have started the pump excuses a stall in a shot.
import server/scenarios
import ./actions { Kind }
import ./machine { Machine }
import ./report { write }
import ./testing/bench { Bench, Stage, backflush, quick_pre_wet, rinse, shot, soaked_shot }
import ./testing/command { report_on, with_tool }
import ./testing/outlines { outline, timeline_of }
import ./testing/printed { rows_of, section }
import ./testing/shifts { perform }

test "a neighbor that pumps twice during a soak doesn't turn the shot into cleaning" {
  var bench = Bench.new()
  bench.run(0.0, "head1", quick_pre_wet + [:unpumped(36.0, 0.0)] + soaked_shot)
  for start in [10.0, 23.0] { bench.run(start, "head2", backflush) }
  expect outline(bench) == ["head1 shot 62s 100", "head2 cleaning 21s 56"]
}

test "a neighbor that pumps twice during a soak makes it cleaning if the pre-wet stalled too" {
  var bench = Bench.new()
  bench.run(0.0, "head1", backflush + [:unpumped(30.0, 0.0)] + soaked_shot)
  for start in [10.0, 23.0] { bench.run(start, "head2", backflush) }
  expect outline(bench) == ["head1 cleaning 62s 100", "head2 cleaning 21s 56"]
}

test "two heads that are cleaned together with their valves held open are both cleaning" {
  var bench = Bench.new()
  again: List<Stage> = [:unpumped(5.0, 0.0), :pumped(12.0, 0.0)]
  for head in ["head1", "head2"] { bench.run(0.0, head, backflush + again + again) }
  expect outline(bench) == ["head1 cleaning 42s 28", "head2 cleaning 42s 28"]
}

test "an open wand doesn't excuse repeated pumping, since it doesn't use the pump" {
  var bench = Bench.new()
  rest: List<Stage> = [:unpumped(3.0, 0.0)]
  bench.run(0.0, "head1", backflush + rest + backflush + rest + shot)
  bench.run(1.0, "wand1", [:unpumped(40.0, 0.0)])
  expect outline(bench) == ["head1 cleaning 49s 170", "wand1 steaming 40s 0"]
}

// It's too short to be tight.
const stall: List<Stage> = [:unpumped(4.0, 0.0), :pumped(4.0, 0.0)]

// The kind of action that one opening is, with the refill standing open.
fn kind_beside_refill(stages: [Stage]) -> Kind {
  var bench = Bench.new()
  bench.note(0.0, "valve refill open")
  bench.run(1.0, "head1", stages)
  timeline_of(bench).actions[1].kind
}

test "a neighbor excuses no stall in an opening with three, its pre-wet's included" {
  extraction: List<Stage> = [:unpumped(4.0, 0.0), :pumped(24.0, 1.5)]
  expect kind_beside_refill(quick_pre_wet + stall + stall + extraction) == :shot
  expect kind_beside_refill(quick_pre_wet + stall + stall + stall + extraction) == :cleaning
  expect kind_beside_refill(backflush + stall + extraction) == :shot
  expect kind_beside_refill(backflush + stall + stall + extraction) == :cleaning
}

test "a neighbor excuses a stall after the extraction, unless the opening has three" {
  extraction: List<Stage> = [:unpumped(4.0, 0.0), :pumped(24.0, 1.5)]
  expect kind_beside_refill(shot + stall + stall) == :shot
  expect kind_beside_refill(shot + stall + stall + stall) == :cleaning
  expect kind_beside_refill(backflush + extraction + stall) == :shot
  expect kind_beside_refill(quick_pre_wet + stall + extraction + stall) == :shot
  expect kind_beside_refill(backflush + stall + extraction + stall) == :cleaning
  expect kind_beside_refill(rinse + stall) == :blocked
}

test "a neighbor excuses a stall only if it's open in the first 0.5 s, and isn't a wand" {
  (outlet, delay) = (each("refill", "head2", "wand1"), each(0.25, 0.5))
  var bench = Bench.new()
  bench.run(0.0, "head1", shot + stall)
  bench.run(31.0 + delay, outlet, [:unpumped(5.0, 0.0)])
  expect timeline_of(bench).actions[0].kind
    == if delay < 0.5 and outlet != "wand1" { :shot } else { :blocked }
}

test "a neighbor's opening of no length excuses a stall" {
  var bench = Bench.new()
  bench.run(0.0, "head1", shot + stall)
  expect timeline_of(bench).actions[0].kind == :blocked

  bench.pump(31.25, 31.25, "refill")
  expect timeline_of(bench).actions[0].kind == :shot
}

test "three rinses on another head during an open soak make it cleaning" {
  var bench = Bench.new()
  perform(edit bench, :open_soak, 0.0, "head1")
  for start in [0.0, 5.0, 10.0] { bench.run(start, "head2", rinse) }
  expect rows_of(write(bench.events(), Machine {}), "Actions")[0][2..6].join(" ")
    == "head1 cleaning (3 pushes)"
}

test "three stalls and a slow push beside an open refill are cleaning" with scenarios {
  with_tool(() => {
    again: List<Stage> = [:pumped(4.0, 0.0), :unpumped(4.0, 0.0)]
    fill: List<Stage> = [:pumped(2.0, 7.0), :pumped(2.0, 0.0), :unpumped(4.0, 0.0)]
    var bench = Bench.new()
    bench.run(4.0, "refill", [:unpumped(45.0, 0.0)])
    bench.run(5.0, "head1", fill + again + again + [:pumped(18.0, 1.5)])
    expect section(report_on(bench), "Actions") == """
          start                     outlet  action               seconds  pulses  line
      #1  1970-01-01T00:00:04.000Z  refill  refill                  45.0       0     1
      #2  1970-01-01T00:00:05.000Z  head1   cleaning (3 pushes)     42.0      82     2
      """
  })
}

test "a shot stays one if a refill pumps before its valve closes" with scenarios {
  with_tool(() => {
    var bench = Bench.new()
    bench.run(5.0, "head1", shot + [:unpumped(5.0, 0.0)])
    bench.run(33.0, "refill", [:pumped(6.0, 0.0)])
    report = report_on(bench)
    expect section(report, "Actions") == """
          start                     outlet  action  seconds  pulses  line
      #1  1970-01-01T00:00:05.000Z  head1   shot       32.0     114     1
      #2  1970-01-01T00:00:33.000Z  refill  refill      6.0       0    88
      """
    expect section(report, "Shot #1 on head1 at 1970-01-01T00:00:05.000Z: 32.0 s, 57.0 ml") == """
      phase       from  seconds    ml  ml/s  °C
      fill         0.0      3.0  21.0  7.00   -
      extraction   3.0     24.0  36.0  1.50   -
      after pump  27.0      5.0   0.0  0.00   -
      overlapped #2 refill for 4.0 s (after pump)
      too near the log's start to tell if it followed an idle
      """
  })
}
