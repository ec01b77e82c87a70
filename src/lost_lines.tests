// Logs that have lost a valve's line, or a whole time. Those about idles are in idle.tests.
import server/scenarios
import ./machine { Machine }
import ./report { write }
import ./testing/bench { Bench, recorded, rinse, shot }
import ./testing/command { report_on, with_tool }
import ./testing/meters { rush, steady, usual_shot }
import ./testing/printed { rows_of, section }

test "two shots that a gap in the log runs together aren't one undisturbed shot" {
  var bench = Bench.new()
  for start in [0.0, 100.0, 50000.0] { bench.run(start, "head1", shot) }
  log = bench.events().filter(event => not (115 < event.at.seconds() < 50000))
  report = write(log, Machine {})
  expect rows_of(report, "Actions").map(row => row[3..5].join(" "))
    == ["shot 27.0", "unclear 49927.0"]
}

test "two shots that a lost closing joins aren't coffee, though another head keeps the pump busy" {
  var bench = Bench.new()
  for start in [0.0, 600.0] { bench.run(start, "head1", shot) }
  bench.notes.retain(note => note != (27000, "valve head1 closed"))
  for round in 1..12 { bench.run(50.0 * F64(round), "head2", rinse) }
  expect rows_of(write(bench.events(), Machine {}), "Totals")[0][3..] == ["0", "0", "0.0"]
}

test "a shot beside a head whose opening was lost is overlapped" with scenarios {
  with_tool(() => {
    var bench = recorded([
      (5.0, "head1", steady(2.0, 8.0)),
      (75.0, "head1", usual_shot),
      (135.0, "head1", rush + steady(26.0, 1.0)),
      (140.0, "head2", steady(4.0, 5.0) + steady(24.0, 1.5)),
    ])
    bench.notes.retain(note => note.1 != "valve head2 open")
    report = report_on(bench)
    expect section(report, "Shot #3 on head1 at 1970-01-01T00:02:15.000Z: 29.0 s, 47.0 ml") == """
      phase       from  seconds    ml  ml/s  °C
      fill         0.0      3.0  21.0  7.00   -
      extraction   3.0     26.0  26.0  1.00   -
      overlapped 50.0 ml of unexplained flow on head2
      """
    expect section(report, "Medians on head1 (+/- against undisturbed)") == """
                          shots  seconds          ml         extraction ml/s         °C
      undisturbed             1     27.0        57.0                    1.50          -
      overlapped              1     29.0  +2.0  47.0  -10.0             1.00  -0.50   -
        with unexplained      1     29.0  +2.0  47.0  -10.0             1.00  -0.50   -
      """
    expect section(report, "Unexplained pulses") == """
      start                     outlet  seconds  pulses  first line  last line
      1970-01-01T00:02:20.500Z  head2      27.5     112          81        184
      """
  })
}
