// What --effects prints for some made-up cafés. effects_model.tests has generated ones.
import server/scenarios { run_command, write_file }
import ./testing/bench { Bench, halves, recorded }
import ./testing/command { report_on, with_tool }
import ./testing/meters { rush, steady }
import ./testing/printed { section }

// Each row has a shot's start, its head, the seconds and the ml of its extraction after a 3 s fill,
// and any temperature.
fn brewed(rows: [(F64, Text, F64, F64, F64?)]) -> Bench {
  var bench = recorded(rows.map(((start, head, seconds, ml, _)) => {
    (start, head, rush + steady(seconds, ml / seconds))
  }))

  for (start, head, _, _, sample) in rows {
    if sample is some(degrees) { bench.note(start + 10.0, "temp {head} {degrees}") }
  }

  bench
}

// Only the smaller, slower shots are made while milk is steamed.
fn two_recipes() -> Bench {
  var bench = brewed([
    (0.0, "head1", 25.0, 43.0, 92.0),
    (120.0, "head1", 25.0, 43.0, 92.6),
    (240.0, "head1", 19.0, 21.0, 92.4),
    (360.0, "head1", 26.0, 43.0, 92.8),
    (480.0, "head1", 20.0, 21.0, 92.6),
    (600.0, "head1", 20.0, 21.0, 91.9),
    (720.0, "head1", 24.0, 43.0, 92.4),
    (840.0, "head1", 21.0, 21.0, 92.8),
    (960.0, "head1", 30.0, 43.0, 92.4),
    (1080.0, "head1", 20.0, 21.0, none),
  ])
  for start in [605.0, 1085.0] { bench.run(start, "wand1", [:unpumped(15.0, 0.0)]) }
  bench.run(968.0, "refill", [:pumped(8.0, 0.0)])
  bench
}

// The shots' water is near the limits for peers, one has a pre-wet, and none has a temperature.
fn scattered_shots() -> Bench {
  var bench = brewed([
    (0.0, "head1", 20.0, 29.0, none),
    (60.0, "head1", 17.0, 29.0, none),
    (120.0, "head1", 20.0, 34.0, none),
    (180.0, "head1", 21.0, 29.0, none),
    (240.0, "head1", 20.0, 34.5, none),
    (360.0, "head1", 28.0, 29.0, none),
    (420.0, "head1", 20.0, 23.5, none),
    (480.0, "head1", 15.0, 24.0, none),
    (540.0, "head1", 22.0, 29.0, none),
    (660.0, "head1", 26.0, 29.0, none),
  ])
  bench.run(300.0, "head1", [:pumped(3.0, 7.0), :unpumped(4.0, 0.0), :pumped(20.0, 1.45)])
  bench.run(366.0, "refill", [:pumped(8.0, 0.0)])
  bench
}

// Each head begins with four like shots, which give the later ones their peers.
fn many_causes() -> Bench {
  var calm = List<(F64, Text, F64, F64, F64?)>()
  for round, degrees in [92.0, 92.0, 92.4, 93.0] {
    for (delay, head) in [(0.0, "head2"), (60.0, "head10")] {
      calm.push((120.0 * F64(round) + delay, head, 20.0, 29.0, degrees))
    }
  }

  var bench = brewed(
    calm + [
      (480.0, "head2", 23.0, 29.0, 92.2),
      (485.0, "head10", 23.0, 29.0, 92.4),
      (600.0, "head2", 25.0, 29.0, 91.4),
      (720.0, "head2", 21.0, 29.0, 92.4),
      (1500.0, "head2", 17.0, 29.0, 94.0),
      (1620.0, "head10", 20.0, 29.0, 92.8),
    ]
  )
  bench.run(602.0, "wand1", [:unpumped(10.0, 0.0)])
  bench.run(615.0, "refill", [:pumped(5.0, 0.0)])
  for half in 1..=6 { bench.note(725.0 + halves(half), "flow head10 7") }
  bench.note(728.0, "valve head10 closed")
  bench.replay(1600.0, "head10", rush)
  bench
}

fn effects_on(head: Str, bench: Bench, options: Str = "") -> Text {
  section(report_on(bench, "--effects {options}"), "Effects on {head} (+/- against peers)")
}

test "against its own recipe's shots, steaming costs no flow" with scenarios {
  with_tool(() => {
    expect effects_on("head1", two_recipes()) == """
                     shots  seconds  extraction ml/s    low   high    °C
      steaming           2     +0.0            +0.00  +0.00  +0.00  -0.7
      refill             1     +5.0            -0.29  -0.29  -0.29  -0.2
      too few peers      6
      idle unknown       1
      """
  })
}

test "a refill that only slows a shot's fill doesn't change its extraction" with scenarios {
  with_tool(() => {
    extraction = steady(28.0, 1.5)
    var bench = recorded([
      (0.0, "head1", rush),
      (100.0, "head1", steady(3.0, 6.0) + extraction),
      (200.0, "head1", steady(3.0, 6.0) + extraction),
      (300.0, "head1", steady(3.0, 6.0) + extraction),
      (400.0, "head1", steady(6.0, 3.0) + extraction),
    ])
    bench.pump(400.0, 406.0, "refill")
    expect effects_on("head1", bench) == """
                     shots  seconds  extraction ml/s    low   high  °C
      refill             1     +3.0            +0.00  +0.00  +0.00   -
      too few peers      3
      """
    expect section(report_on(bench, "--effects"), "Worst shots by flow") == """
          start                     outlet  causes  peers     seconds  extraction ml/s  °C
      #5  1970-01-01T00:06:40.000Z  head1   refill  #2 #3 #4     +3.0            +0.00   -
      """
  })
}

test "a narrow window leaves more shots with too few peers" with scenarios {
  with_tool(() => {
    expect effects_on("head1", two_recipes(), "--peer-window 6m") == """
                     shots  seconds  extraction ml/s    low   high    °C
      steaming           1     +0.0            +0.00  +0.00  +0.00  -0.7
      too few peers      8
      idle unknown       1
      """
    expect effects_on("head1", two_recipes(), "--peer-window 0s") == """
                     shots  seconds  extraction ml/s  low  high  °C
      too few peers      9
      idle unknown       1
      """
  })
}

test "the undisturbed row shows the ordinary scatter" with scenarios {
  with_tool(() => {
    expect effects_on("head1", scattered_shots()) == """
                     shots  seconds  extraction ml/s    low   high  °C
      undisturbed        6     +0.0            +0.05  -0.28  +0.32   -
      refill             1     +8.0            -0.56  -0.56  -0.56   -
      too few peers      3
      idle unknown       1
      """
  })
}

test "shots with just the same causes share a row" with scenarios {
  with_tool(() => {
    expect effects_on("head2", many_causes()) == """
                         shots  seconds  extraction ml/s    low   high    °C
      shot                   1     +3.0            -0.19  -0.19  -0.19  -0.2
      unexplained            1     +1.0            -0.07  -0.07  -0.07  +0.0
      idle                   1     -3.0            +0.26  +0.26  +0.26  +1.6
      steaming + refill      1     +5.0            -0.29  -0.29  -0.29  -1.0
      too few peers          3
      idle unknown           1
      """
    expect effects_on("head10", many_causes()) == """
                     shots  seconds  extraction ml/s    low   high    °C
      shot               1     +3.0            -0.19  -0.19  -0.19  +0.0
      rinsed idle        1     +0.0            +0.00  +0.00  +0.00  +0.4
      too few peers      3
      idle unknown       1
      """
  })
}

test "ranks the worst shots by flow, by degrees or by seconds" with scenarios {
  with_tool(() => {
    expect section(report_on(two_recipes(), "--effects"), "Worst shots by flow") == """
           start                     outlet  causes    peers     seconds  extraction ml/s    °C
      #10  1970-01-01T00:16:00.000Z  head1   refill    #2 #4 #8     +5.0            -0.29  -0.2
      #6   1970-01-01T00:10:00.000Z  head1   steaming  #3 #5 #9     +0.0            +0.00  -0.7
      #12  1970-01-01T00:18:00.000Z  head1   steaming  #3 #5 #9     +0.0            +0.00     -
      """
    report = report_on(two_recipes(), "--effects --worst-by degrees")
    expect section(report, "Worst shots by degrees") == """
           start                     outlet  causes    peers     seconds  extraction ml/s    °C
      #6   1970-01-01T00:10:00.000Z  head1   steaming  #3 #5 #9     +0.0            +0.00  -0.7
      #10  1970-01-01T00:16:00.000Z  head1   refill    #2 #4 #8     +5.0            -0.29  -0.2
      """
    options = "--effects --peer-window 6m --worst-by seconds"
    expect section(report_on(two_recipes(), options), "Worst shots by seconds") == """
          start                     outlet  causes    peers     seconds  extraction ml/s    °C
      #6  1970-01-01T00:10:00.000Z  head1   steaming  #3 #5 #9     +0.0            +0.00  -0.7
      """
  })
}

test "a shot with no cause is never among the worst" with scenarios {
  with_tool(() => {
    expect section(report_on(scattered_shots(), "--effects"), "Worst shots by flow") == """
          start                     outlet  causes  peers             seconds  extraction ml/s  °C
      #7  1970-01-01T00:06:00.000Z  head1   refill  #2 #3 #4 #10 #11     +8.0            -0.56   -
      """
  })
}

test "the worst shots come from all heads, with either sign, up to --worst" with scenarios {
  with_tool(() => {
    expect section(report_on(many_causes(), "--effects --worst 5"), "Worst shots by flow") == """
           start                     outlet  causes             peers     seconds  extraction ml/s    °C
      #11  1970-01-01T00:10:00.000Z  head2   steaming + refill  #3 #5 #7     +5.0            -0.29  -1.0
      #15  1970-01-01T00:25:00.000Z  head2   idle               #3 #5 #7     -3.0            +0.26  +1.6
      #9   1970-01-01T00:08:00.000Z  head2   shot               #3 #5 #7     +3.0            -0.19  -0.2
      #10  1970-01-01T00:08:05.000Z  head10  shot               #4 #6 #8     +3.0            -0.19  +0.0
      #14  1970-01-01T00:12:00.000Z  head2   unexplained        #3 #5 #7     +1.0            -0.07  +0.0
      """
    expect section(report_on(many_causes(), "--effects --worst 0"), "Worst shots by flow") == "none"
  })
}

test "shots whose figures print the same are ranked by number" with scenarios {
  with_tool(() => {
    var bench = Bench.new()
    for index, degrees in [92.0, 92.0, 92.0, 92.0, 92.96, 90.96, 93.06] {
      start = 100.0 * F64(index)
      bench.brew(start, "head1", 20.0, degrees)
      if index >= 4 { bench.run(start, "wand1", [:unpumped(5.0, 0.0)]) }
    }

    worst =
      section(report_on(bench, "--effects --worst-by degrees"), "Worst shots by degrees").lines()
    expect worst[1..].map(line => "{line.cut(' ').0} {line.last_bytes(4)}")
      == ["#9 +1.1", "#5 +1.0", "#7 -1.0"]
  })
}

test "with no shots, --effects prints no head's table" with scenarios {
  with_tool(() => {
    write_file("log", recorded([(0.0, "head1", rush)]).log())
    expect run_command("--effects log").stdout == """
      Worst shots by flow
        none

      Totals
                              count  pulses    ml
        shot (coffee served)      0       0   0.0
        rinse                     1      42  21.0
        cleaning                  0       0   0.0
        blocked                   0       0   0.0
        steaming                  0       0   0.0
        refill                    0       0   0.0
        unclear                   0       0   0.0
        unexplained                       0   0.0
        in the log                       42  21.0

      """
    expect run_command("--effects -", input: "").stdout == "The log has no events.\n"
  })
}

test "without --effects, its options change nothing" with scenarios {
  with_tool(() => {
    write_file("log", two_recipes().log())
    plain = run_command("log")
    expect plain.stdout.starts_with("Actions\n")
    for options in ["--worst 1", "--peer-window 0s --worst 0 --worst-by degrees"] {
      expect run_command("{options} log") == plain
    }
  })
}
