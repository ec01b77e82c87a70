// The usual report's wording, and how its figures are printed.
import server/scenarios { run_command, write_file }
import ./testing/bench { Bench, backflush, recorded, rinse, shot }
import ./testing/command { report_on, with_tool }
import ./testing/meters { rush, silence, steady, usual_shot }
import ./testing/printed { section }

fn short_shift() -> Bench {
  var bench = Bench.new()
  bench.run(0.0, "head1", rinse)
  bench.run(10.0, "head1", shot)
  for start in [20.0, 35.0] { bench.run(start, "head2", backflush) }
  for at in [50.0, 55.0, 61.0] { bench.note(at, "flow head1 2") }
  bench.note(52.0, "flow head2 1")
  bench.note(60.0, "valve wand1 open")
  bench
}

test "lists the actions, the unexplained pulses and the totals" with scenarios {
  with_tool(() => {
    report = report_on(short_shift())
    expect section(report, "Actions") == """
          start                     outlet  action               seconds  pulses  line
      #1  1970-01-01T00:00:00.000Z  head1   rinse                    4.0      64     1
      #2  1970-01-01T00:00:10.000Z  head1   shot                    27.0     114    21
      #3  1970-01-01T00:00:20.000Z  head2   cleaning (2 pushes)     23.0      56    56
      #4  1970-01-01T00:01:00.000Z  wand1   steaming (log ends)      1.0       0   132
      """
    expect section(report, "Unexplained pulses") == """
      start                     outlet  seconds  pulses  first line  last line
      1970-01-01T00:00:50.000Z  head1       5.0       4         129        131
      1970-01-01T00:00:52.000Z  head2       0.0       1         130        130
      1970-01-01T00:01:01.000Z  head1       0.0       2         133        133
      """
    expect section(report, "Totals") == """
                            count  pulses     ml
      shot (coffee served)      1     114   57.0
      rinse                     1      64   32.0
      cleaning                  1      56   28.0
      blocked                   0       0    0.0
      steaming                  1       0    0.0
      refill                    0       0    0.0
      unclear                   0       0    0.0
      unexplained                       7    3.5
      in the log                      241  120.5
      """
  })
}

test "prints a shot's phases, with its own head's temperature" with scenarios {
  with_tool(() => {
    var bench = Bench.new()
    bench.run(0.0, "head1", [:pumped(2.0, 7.0), :unpumped(5.0, 0.0), :pumped(24.0, 1.5)])
    bench.note(1.0, "temp head1 90")
    bench.note(3.0, "temp head2 70")
    bench.note(7.0, "temp head1 92")
    bench.note(20.0, "temp head1 93")
    bench.note(40.0, "temp head1 80")
    report = report_on(bench)
    expect section(report, "Shot #1 on head1 at 1970-01-01T00:00:00.000Z: 31.0 s, 50.0 ml") == """
      phase       from  seconds    ml  ml/s    °C
      pre-wet      0.0      2.0  14.0  7.00  90.0
      soak         2.0      5.0   0.0  0.00     -
      extraction   7.0     24.0  36.0  1.50  92.5
      too near the log's start to tell if it followed an idle
      """
  })
}

test "names the actions that overlapped a shot, and what they did to its flow" with scenarios {
  with_tool(() => {
    var bench = Bench.new()
    bench.run(0.0, "head2", rinse)
    bench.run(3.0, "head1", [
      :pumped(2.0, 7.0),
      :unpumped(3.0, 0.0),
      :pumped(10.0, 2.0),
      :pumped(5.0, 1.0),
      :pumped(10.0, 2.0),
    ])
    bench.run(4.0, "wand1", [:unpumped(28.0, 0.0)])
    bench.run(18.0, "refill", [:pumped(5.0, 0.0)])
    bench.run(33.0, "head2", rinse)
    report = report_on(bench)
    expect section(report, "Shot #2 on head1 at 1970-01-01T00:00:03.000Z: 30.0 s, 59.0 ml") == """
      phase       from  seconds    ml  ml/s  °C
      pre-wet      0.0      2.0  14.0  7.00   -
      soak         2.0      3.0   0.0  0.00   -
      extraction   5.0     25.0  45.0  1.80   -
      overlapped #1 rinse on head2 for 1.0 s (pre-wet)
      overlapped #3 steaming on wand1 for 28.0 s (pre-wet, soak, extraction)
      overlapped #4 refill for 5.0 s (extraction): 1.00 ml/s during it, 2.00 otherwise
      too near the log's start to tell if it followed an idle
      """
  })
}

test "says which shots followed an idle, and which were undisturbed" with scenarios {
  with_tool(() => {
    var bench = Bench.new()
    bench.note(0.0, "pump off")
    bench.run(330.0, "head1", rinse)
    for start in [340.0, 400.0, 787.0] { bench.run(start, "head1", shot) }
    write_file("log", bench.log())
    report = run_command("log --long-idle 5m").stdout
    expect report.lines().filter(line => line.contains("idle of") or line == "  undisturbed") == [
      "  followed an idle of at least 5.5 min, then a rinse",
      "  undisturbed",
      "  followed an idle of 6.0 min",
    ]
  })
}

test "prints a pause, an overlap with cleaning, and what the log's end cuts off" with scenarios {
  with_tool(() => {
    var bench = recorded([(0.0, "head1", rush)])
    bench.meter(100.0, "head1", rush + steady(20.0, 1.5) + silence(2.0) + steady(4.0, 2.0))
    bench.run(100.0, "head1", [:pumped(23.0, 0.0), :unpumped(2.0, 0.0), :pumped(4.0, 0.0)])
    bench.replay(101.0, "head2", rush)
    for start in [200.0, 220.0] {
      bench.replay(start, "head2", steady(2.0, 7.0) + silence(6.0))
    }

    bench.replay(203.0, "head1", usual_shot)

    // The log ends at 320 s, with these two valves still open.
    for words in ["valve head1 open", "pump on"] { bench.note(300.0, words) }
    bench.meter(300.0, "head1", rush + steady(17.0, 1.5))
    bench.note(305.0, "valve wand1 open")
    expect report_on(bench) == """
      Actions
            start                     outlet  action               seconds  pulses  line
        #1  1970-01-01T00:00:00.000Z  head1   rinse                    3.0      42     2
        #2  1970-01-01T00:01:40.000Z  head1   shot                    29.0     118    12
        #3  1970-01-01T00:01:41.000Z  head2   rinse                    3.0      42    16
        #4  1970-01-01T00:03:20.000Z  head2   cleaning (2 pushes)     28.0      56    80
        #5  1970-01-01T00:03:23.000Z  head1   shot                    27.0     114    86
        #6  1970-01-01T00:05:00.000Z  head1   unclear (log ends)      20.0      93   150
        #7  1970-01-01T00:05:05.000Z  wand1   steaming (log ends)     15.0       0   162

      Shot #2 on head1 at 1970-01-01T00:01:40.000Z: 29.0 s, 59.0 ml
        phase       from  seconds    ml  ml/s  °C
        fill         0.0      3.0  21.0  7.00   -
        extraction   3.0     20.0  30.0  1.50   -
        pause       23.0      2.0   0.0  0.00   -
        extraction  25.0      4.0   8.0  2.00   -
        overlapped #3 rinse on head2 for 3.0 s (fill, extraction)

      Shot #5 on head1 at 1970-01-01T00:03:23.000Z: 27.0 s, 57.0 ml
        phase       from  seconds    ml  ml/s  °C
        fill         0.0      3.0  21.0  7.00   -
        extraction   3.0     24.0  36.0  1.50   -
        overlapped #4 cleaning on head2 for 13.0 s (fill, extraction): 1.50 ml/s during it, 1.50 otherwise

      Medians on head1 (no undisturbed shot to compare with)
                         shots  seconds      ml    extraction ml/s    °C
        overlapped           2     28.0    58.0               1.54     -
          with rinse         1     29.0    59.0               1.58     -
          with cleaning      1     27.0    57.0               1.50     -

      Unexplained pulses
        none

      Totals
                              count  pulses     ml
        shot (coffee served)      2     232  116.0
        rinse                     2      84   42.0
        cleaning                  1      56   28.0
        blocked                   0       0    0.0
        steaming                  1       0    0.0
        refill                    0       0    0.0
        unclear                   1      93   46.5
        unexplained                       0    0.0
        in the log                      465  232.5

      """
  })
}

test "a change in flow is never put down to steam" {
  var bench = Bench.new()
  bench.run(0.0, "head1", shot)
  bench.run(10.0, "wand1", [:unpumped(8.0, 0.0)])
  expect write(bench.events(), Machine {}).contains("steaming on wand1 for 8.0 s (extraction)\n")
}

test "the flow during an overlap is shown if both it and the rest of the extraction last 2 s" {
  overlap = each(1.75, 2.0, 18.0, 18.25)
  var bench = Bench.new()
  bench.run(0.0, "head1", [:pumped(20.0, 2.0)])
  bench.run(0.0, "refill", [:pumped(overlap, 0.0)])
  expect write(bench.events(), Machine {}).contains("2.00 ml/s during it")
    == (2.0 <= overlap <= 18.0)
}

test "a median is rounded as the shot's own figure is" {
  expect compared(37.15, 34.4, 1) == [seconds(37150ms), "+2.7"]
  expect compared(1.001, 1.004, 2) == ["1.00", "+0.00"]
}

test signed {
  0.0, 1    => "+0.0"
  -0.04, 1  => "+0.0"
  -0.004, 2 => "+0.00"
  -0.006, 2 => "-0.01"
  -0.25, 1  => "-0.3"
  0.25, 1   => "+0.3"
}
