// The command line: its options, its exit codes and its errors.
import server/scenarios { CommandResult, run_command, write_file }
import ./testing/bench { Bench, recorded }
import ./testing/command { report_on, with_tool }
import ./testing/meters { rush, steady }
import ./testing/printed { section }

test "the options change what is recognized" with scenarios {
  with_tool(() => {
    var bench = Bench.new()
    bench.run(0.0, "head1", [:pumped(2.0, 7.0)])
    bench.run(14.0, "head1", [:pumped(24.0, 1.5)])
    expect section(report_on(bench), "Actions").count("#") == 2
    expect section(report_on(bench, "--longest-soak 12s"), "Actions").count("#") == 1
    expect section(report_on(bench, "--free-flow 1"), "Actions").count("rinse") == 2
    expect section(report_on(bench, "--ml-per-pulse 2"), "Actions").count("rinse") == 2
    expect section(report_on(bench, "--blind-ml 40"), "Actions").count("shot") == 0
  })
}

test "--long-idle and --longest-soak set how long an idle and a closed soak are" with scenarios {
  with_tool(() => {
    extraction = steady(24.0, 1.5)
    bench = recorded([
      (330.0, "head1", rush),
      (360.0, "head1", rush + extraction),
      (420.0, "head1", steady(2.0, 7.0)),
      (434.0, "head1", extraction),
      (758.0, "head1", rush + extraction),
    ])
    expect report_on(bench, "--long-idle 5m --longest-soak 12s") == """
      Actions
            start                     outlet  action  seconds  pulses  line
        #1  1970-01-01T00:05:30.000Z  head1   rinse       3.0      42     2
        #2  1970-01-01T00:06:00.000Z  head1   shot       27.0     114    12
        #3  1970-01-01T00:07:00.000Z  head1   shot       38.0     100    70
        #4  1970-01-01T00:12:38.000Z  head1   shot       27.0     114   130

      Shot #2 on head1 at 1970-01-01T00:06:00.000Z: 27.0 s, 57.0 ml
        phase       from  seconds    ml  ml/s  °C
        fill         0.0      3.0  21.0  7.00   -
        extraction   3.0     24.0  36.0  1.50   -
        followed an idle of at least 5.5 min, then a rinse

      Shot #3 on head1 at 1970-01-01T00:07:00.000Z: 38.0 s, 50.0 ml
        phase       from  seconds    ml  ml/s  °C
        pre-wet      0.0      2.0  14.0  7.00   -
        soak         2.0     12.0   0.0  0.00   -
        extraction  14.0     24.0  36.0  1.50   -
        undisturbed

      Shot #4 on head1 at 1970-01-01T00:12:38.000Z: 27.0 s, 57.0 ml
        phase       from  seconds    ml  ml/s  °C
        fill         0.0      3.0  21.0  7.00   -
        extraction   3.0     24.0  36.0  1.50   -
        followed an idle of 5.0 min

      Medians on head1 (+/- against undisturbed)
                            shots  seconds           ml        extraction ml/s         °C
        undisturbed             1     38.0         50.0                   1.50          -
        after idle              1     27.0  -11.0  57.0  +7.0             1.50  +0.00   -
        after idle, rinsed      1     27.0  -11.0  57.0  +7.0             1.50  +0.00   -

      Unexplained pulses
        none

      Totals
                              count  pulses     ml
        shot (coffee served)      3     328  164.0
        rinse                     1      42   21.0
        cleaning                  0       0    0.0
        blocked                   0       0    0.0
        steaming                  0       0    0.0
        refill                    0       0    0.0
        unclear                   0       0    0.0
        unexplained                       0    0.0
        in the log                      370  185.0

      """
  })
}

test "--free-flow sets what is a rinse, and what is fast enough for a fill" with scenarios {
  with_tool(() => {
    bench = recorded([
      (0.0, "head1", rush),
      (60.0, "head1", steady(2.0, 9.0) + steady(12.0, 5.0)),
      (120.0, "head1", steady(6.0, 3.0) + steady(24.0, 1.5)),
      (180.0, "head1", steady(12.0, 6.0)),
    ])
    expect report_on(bench, "--free-flow 6") == """
      Actions
            start                     outlet  action  seconds  pulses  line
        #1  1970-01-01T00:00:00.000Z  head1   rinse       3.0      42     2
        #2  1970-01-01T00:01:00.000Z  head1   shot       14.0     156    12
        #3  1970-01-01T00:02:00.000Z  head1   shot       30.0     108    44
        #4  1970-01-01T00:03:00.000Z  head1   rinse      12.0     144   108

      Shot #2 on head1 at 1970-01-01T00:01:00.000Z: 14.0 s, 78.0 ml
        phase       from  seconds    ml  ml/s  °C
        fill         0.0      2.0  18.0  9.00   -
        extraction   2.0     12.0  60.0  5.00   -
        too near the log's start to tell if it followed an idle

      Shot #3 on head1 at 1970-01-01T00:02:00.000Z: 30.0 s, 54.0 ml
        phase       from  seconds    ml  ml/s  °C
        extraction   0.0     30.0  54.0  1.80   -
        undisturbed

      Medians on head1 (+/- against undisturbed)
                      shots  seconds           ml         extraction ml/s         °C
        undisturbed       1     30.0         54.0                    1.80          -
        idle unknown      1     14.0  -16.0  78.0  +24.0             5.00  +3.20   -

      Unexplained pulses
        none

      Totals
                              count  pulses     ml
        shot (coffee served)      2     264  132.0
        rinse                     2     186   93.0
        cleaning                  0       0    0.0
        blocked                   0       0    0.0
        steaming                  0       0    0.0
        refill                    0       0    0.0
        unclear                   0       0    0.0
        unexplained                       0    0.0
        in the log                      450  225.0

      """
  })
}

test "a log that can't be trusted gets no report" with scenarios {
  with_tool(() => {
    start = "# Head 1\n2027-01-08T07:00:01Z pump on\n"
    expect run_command("-", input: "{start}2027-01-08T07:00:00Z pump off") == CommandResult {
      exit_code: 1,
      stderr: "shots: line 3: the time is earlier than the previous event's\n",
    }

    expect run_command("-", input: "{start}2027-01-08T07:00:01Z pump of")
      == CommandResult { exit_code: 1, stderr: "shots: line 3: expected `pump on` or `pump off`\n" }
  })
}

test "a log with bare CR line ends and a comment first is damaged, not empty" with scenarios {
  with_tool(() => {
    log = "# bar machine\n" + recorded([(5.0, "head1", steady(2.0, 8.0))]).log()
    expect run_command("-", input: log.replace("\n", "\r")) == CommandResult {
      exit_code: 1,
      stderr: "shots: line 1: a comment goes on after a CR; lines must end with LF or CR LF\n",
    }
  })
}

test "an empty log is no error, but a missing log and a wrong option exit with 2" with scenarios {
  with_tool(() => {
    expect run_command("-", input: "") == CommandResult { stdout: "The log has no events.\n" }
    write_file("cafe.log", "# Nothing was logged today.\n\n")
    expect run_command("cafe.log") == CommandResult { stdout: "The log has no events.\n" }
    expect run_command("missing.log")
      == CommandResult { exit_code: 2, stderr: "shots: \"missing.log\": no such file or folder\n" }
    for arguments in ["", "- --ml-per-pulse 0", "- --free-flow nan", "- --longest-soak=-1s"] {
      expect run_command(arguments).exit_code == 2
    }
  })
}

test "a negative window or count, or an unknown measure, is a wrong option" with scenarios {
  with_tool(() => {
    (name, value) = each(("--peer-window", "-1s"), ("--worst", "-1"), ("--worst-by", "volume"))
    ran = run_command("{each("--effects", "")} {name} {value} -")
    expect ran.exit_code == 2 and ran.stdout == "" and ran.stderr.contains(name)
  })
}

test "a time that can't be read is a wrong option" with scenarios {
  with_tool(() => {
    name = each("--from", "--until")
    for value in [
      "07:12", "2027-01-08", "2027-01-08T07:12:00", "2027-02-30T07:12:00Z", "1799392320",
    ] {
      ran = run_command("{name} {value} -")
      expect ran.exit_code == 2 and ran.stdout == "" and ran.stderr.contains(name)
    }
  })
}

test "an --until that isn't later than --from is a wrong option" with scenarios {
  with_tool(() => {
    until = each("2027-01-08T08:12:00+01:00", "2027-01-08T07:11:59.999Z")
    ran = run_command("--from 2027-01-08T07:12:00Z --until {until} -")
    expect ran.exit_code == 2 and ran.stdout == ""
    expect ran.stderr.contains("--until has to be later than --from")
  })
}
