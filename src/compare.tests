// The usual report's medians.
import server/scenarios
import ./machine { Machine }
import ./report { EffectsOptions, write }
import ./testing/bench { Bench, rinse, shot }
import ./testing/command { report_on, with_tool }
import ./testing/models { Cut, plain_median }
import ./testing/printed { rows_of, section }
import ./testing/shifts { Delay, Done, Jobs, work }

test "compares each head's shots with its own undisturbed ones" with scenarios {
  with_tool(() => {
    var bench = Bench.new()
    bench.brew(0.0, "head1", 20.0, 88.0)
    bench.brew(100.0, "head1", 20.0, 93.0)
    bench.brew(200.0, "head1", 20.0, 92.0)
    bench.brew(300.0, "head1", 40.0, 92.4)
    bench.brew(400.0, "head1", 32.0, 91.0)
    bench.run(405.0, "head2", shot)
    bench.brew(500.0, "head1", 40.0, 90.0)
    bench.run(505.0, "refill", [:pumped(5.0, 0.0)])
    bench.brew(1200.0, "head1", 16.0, 96.0)
    bench.run(2000.0, "head1", rinse)
    bench.brew(2010.0, "head1", 20.0, 93.5)
    report = report_on(bench)
    expect section(report, "Medians on head1 (+/- against undisturbed)") == """
                          shots  seconds           ml        extraction ml/s           °C
      undisturbed             3     20.0         40.0                   2.00         92.4
      overlapped              2     36.0  +16.0  40.0  +0.0             1.13  -0.87  90.5  -1.9
        with shot             1     32.0  +12.0  40.0  +0.0             1.25  -0.75  91.0  -1.4
        with refill           1     40.0  +20.0  40.0  +0.0             1.00  -1.00  90.0  -2.4
      after idle              1     16.0   -4.0  40.0  +0.0             2.50  +0.50  96.0  +3.6
      after idle, rinsed      1     20.0   +0.0  40.0  +0.0             2.00  +0.00  93.5  +1.1
      idle unknown            1     20.0   +0.0  40.0  +0.0             2.00  +0.00  88.0  -4.4
      """
    expect section(report, "Medians on head2 (no undisturbed shot to compare with)") == """
                    shots  seconds      ml    extraction ml/s    °C
      overlapped        1     27.0    57.0               1.50     -
        with shot       1     27.0    57.0               1.50     -
      idle unknown      1     27.0    57.0               1.50     -
      """
  })
}

// The rows of its head's comparison that a shot belongs in, by README.md and NOTES.md.
fn modeled_groups(own: Done, shift: [Done], long_idle: Int) -> List<Text> {
  var groups = List<Text>()
  for other in shift {
    if other != own and other.openings().any(((from, to)) => from < own.end() and own.start < to) {
      groups.extend(["overlapped", "with {other.printed_as(shift)}"])
    }
  }

  // Go back a second at a time, until the head has been seen to rest for long, or to do real work.
  var rest = 0, idle: Text = "idle unknown", is_rinsed = false
  for second in reverse 0..own.start {
    if shift.first_where(past => past.head == own.head and past.start <= second < past.end())
        is some(past) {
      rest = 0
      is_rinsed = true
      if past.job is :quick_rinse and own.start - past.start <= 60 { continue }
      return if groups.is_empty() { ["undisturbed"] } else { groups }
    }

    rest += 1
    if rest >= long_idle {
      idle = if is_rinsed { "after idle, rinsed" } else { "after idle" }
      break
    }
  }

  groups + [idle]
}

// Each shift is checked whole, and as a stretch from one job's start until another's.
test "each shot is in the medians that a plain model puts it in" (
  jobs: Jobs,
  long_idle: Delay,
  ends: (Size, Size),
) {
  var bench = Bench.new()
  bench.note(0.0, "pump off")
  shift = work(edit bench, jobs)
  idle_seconds = 1 + 2 * long_idle
  cut = each(Cut {}, Cut.among([0] + shift.map(done => 1000 * done.start), ends))
  report = write(bench.events(), Machine { long_idle: 1s * idle_seconds }, stretch: cut.stretch())
  by_head = shift
    .filter(done => done.printed_as(shift) == "shot" and cut.keeps(1000 * done.start))
    .group_by(done => done.head)
  expect report.count("Medians on") == by_head.size

  var undisturbed = 0
  for head, served in by_head {
    var members = Map<Text, List<Done>>()
    for done in served {
      for group in modeled_groups(done, shift, idle_seconds) {
        members.get_or_insert(group, []).push_unique(done)
      }
    }

    undisturbed += members.get("undisturbed")?.size else 0
    expected = members.map((group, all) => {
      length = plain_median(all.map(done => F64(done.job.seconds))) else panic("it has a shot")
      ml = plain_median(all.map(done => F64(done.job.pulses) / 2.0)) else panic("it has a shot")
      "{group} {all.size} {length.to_fixed(1)} {ml.to_fixed(1)}"
    })

    note = if members.has("undisturbed") {
      "+/- against undisturbed"
    } else {
      "no undisturbed shot to compare with"
    }

    printed = rows_of(report, "Medians on head{head} ({note})").map(row => {
      figures = row.filter(word => word[0] is not '+' | '-')
      figures[..figures.size - 1].join(" ")
    })

    expect printed.sorted() == expected.sorted()
  }

  expect report.count("\n  undisturbed\n") == undisturbed
}

test "both reports list the heads by number, whichever was used first" {
  var bench = Bench.new()
  for index, head in ["head10", "head9", "head2"] { bench.run(100.0 * F64(index), head, shot) }
  (title, options) = each(("Medians on ", none), ("Effects on ", some(EffectsOptions {})))
  report = write(bench.events(), Machine {}, options)
  expect report.lines().filter_map(line => line.strip_prefix(title)).map(rest => rest.cut(' ').0)
    == ["head2", "head9", "head10"]
}
