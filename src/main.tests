// The command line: its options, its exit codes and its errors.
import server/scenarios { CommandResult, run_command }
import ./testing/bench { Bench, recorded }
import ./testing/command { report_on, with_tool }
import ./testing/printed { section }

test "the options change what is recognized" with scenarios {
  with_tool(() => {
    var bench = Bench.new()
    bench.run(0.0, "head1", [:pumped(2.0, 7.0)])
    bench.run(14.0, "head1", [:pumped(24.0, 1.5)])
    expect section(report_on(bench), "Actions").count("#") == 2
    expect section(report_on(bench, "--longest-soak 12s"), "Actions").count("#") == 1
    expect section(report_on(bench, "--free-flow 1"), "Actions").count("rinse") == 2
    expect section(report_on(bench, "--ml-per-pulse 2"), "Actions").count("rinse") == 2
    expect section(report_on(bench, "--blind-ml 40"), "Actions").count("shot") == 0
  })
}

test "a log that can't be trusted gets no report" with scenarios {
  with_tool(() => {
    start = "# Head 1\n2027-01-08T07:00:01Z pump on\n"
    expect run_command("-", input: "{start}2027-01-08T07:00:00Z pump off") == CommandResult {
      exit_code: 1,
      stderr: "shots: line 3: the time is earlier than the previous event's\n",
    }

    expect run_command("-", input: "{start}2027-01-08T07:00:01Z pump of")
      == CommandResult { exit_code: 1, stderr: "shots: line 3: expected `pump on` or `pump off`\n" }
  })
}

test "a log with bare CR line ends and a comment first is damaged, not empty" with scenarios {
  with_tool(() => {
    log = "# bar machine\n" + recorded([(5.0, "head1", "8888")]).log()
    expect run_command("-", input: log.replace("\n", "\r")) == CommandResult {
      exit_code: 1,
      stderr: "shots: line 1: a comment goes on after a CR; lines must end with LF or CR LF\n",
    }
  })
}

test "an empty log is no error, but a missing log and a wrong option exit with 2" with scenarios {
  with_tool(() => {
    expect run_command("-", input: "") == CommandResult { stdout: "The log has no events.\n" }
    expect run_command("gone")
      == CommandResult { exit_code: 2, stderr: "shots: \"gone\": no such file or folder\n" }
    for arguments in ["", "- --ml-per-pulse 0", "- --free-flow nan", "- --longest-soak=-1s"] {
      expect run_command(arguments).exit_code == 2
    }
  })
}

test "a negative window or count, or an unknown measure, is a wrong option" with scenarios {
  with_tool(() => {
    (name, value) = each(("--peer-window", "-1s"), ("--worst", "-1"), ("--worst-by", "volume"))
    ran = run_command("{each("--effects", "")} {name} {value} -")
    expect ran.exit_code == 2 and ran.stdout == "" and ran.stderr.contains(name)
  })
}

test "a time that can't be read is a wrong option" with scenarios {
  with_tool(() => {
    name = each("--from", "--until")
    for value in [
      "07:12", "2027-01-08", "2027-01-08T07:12:00", "2027-02-30T07:12:00Z", "1799392320",
    ] {
      ran = run_command("{name} {value} -")
      expect ran.exit_code == 2 and ran.stdout == "" and ran.stderr.contains(name)
    }
  })
}

test "an --until that isn't later than --from is a wrong option" with scenarios {
  with_tool(() => {
    until = each("2027-01-08T08:12:00+01:00", "2027-01-08T07:11:59.999Z")
    ran = run_command("--from 2027-01-08T07:12:00Z --until {until} -")
    expect ran.exit_code == 2 and ran.stdout == ""
    expect ran.stderr.contains("--until has to be later than --from")
  })
}
