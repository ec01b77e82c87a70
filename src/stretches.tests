// Reports on a stretch of time, with --from and --until.
import time
import server/scenarios { CommandResult, run_command }
import ./actions { Kind }
import ./machine { Machine }
import ./report { write }
import ./testing/bench { Bench, calm_shot }
import ./testing/command { with_tool }
import ./testing/meters { rush, steady, usual_shot }
import ./testing/models { Cut, Nudge }
import ./testing/printed { number_from_end, rows_of }
import ./testing/shifts { Jobs, modeled_actions, perform, work }

// A morning from 2027-01-08T07:00:00Z, with a quicker recipe from 07:12.
fn updated_cafe() -> Text {
  var bench = Bench.new()
  before = usual_shot
  after = rush + steady(18.0, 2.0)
  bench.note(0.0, "pump off")
  for at in [716.0, 718.0, 720.0, 722.0] { bench.note(at, "flow head2 1") }
  bench.replay(20.0, "head1", steady(3.0, 8.0))
  for start in [120.0, 240.0, 360.0, 480.0] { bench.replay(start, "head1", before) }
  bench.replay(600.0, "head1", rush + steady(10.0, 1.5) + steady(6.0, 1.0) + steady(10.0, 1.5))
  bench.replay(660.0, "head2", before)
  bench.replay(840.0, "head1", rush + steady(6.0, 2.0) + steady(6.0, 1.0) + steady(9.0, 2.0))
  for start in [720.0, 960.0, 1080.0, 1200.0, 2001.0] { bench.replay(start, "head1", after) }
  for start in [613.0, 849.0] { bench.pump(start, start + 6.0, "refill") }
  bench.log().replace("1970-01-01T00", "2027-01-08T07")
}

fn cafe_report(options: Str) -> Text {
  ran = run_command("{options} -", input: updated_cafe())
  expect ran.exit_code == 0 and ran.stderr == ""
  ran.stdout
}

test "a stretch includes --from, leaves out --until, and keeps each action's number"
    with scenarios {
  with_tool(() => {
    expect cafe_report("--from 2027-01-08T07:12:00Z --until 2027-01-08T07:16:00Z") == """
      Actions
             start                     outlet  action  seconds  pulses  line
        #9   2027-01-08T07:12:00.000Z  head1   shot       21.0     114   369
        #10  2027-01-08T07:14:00.000Z  head1   shot       24.0     114   416
        #11  2027-01-08T07:14:09.000Z  refill  refill      6.0       0   436

      Shot #9 on head1 at 2027-01-08T07:12:00.000Z: 21.0 s, 57.0 ml
        phase       from  seconds    ml  ml/s  °C
        fill         0.0      3.0  21.0  7.00   -
        extraction   3.0     18.0  36.0  2.00   -
        undisturbed

      Shot #10 on head1 at 2027-01-08T07:14:00.000Z: 24.0 s, 57.0 ml
        phase       from  seconds    ml  ml/s  °C
        fill         0.0      3.0  21.0  7.00   -
        extraction   3.0     21.0  36.0  1.71   -
        overlapped #11 refill for 6.0 s (extraction): 1.00 ml/s during it, 2.00 otherwise

      Medians on head1 (+/- against undisturbed)
                       shots  seconds          ml        extraction ml/s         °C
        undisturbed        1     21.0        57.0                   2.00          -
        overlapped         1     24.0  +3.0  57.0  +0.0             1.71  -0.29   -
          with refill      1     24.0  +3.0  57.0  +0.0             1.71  -0.29   -

      Unexplained pulses
        start                     outlet  seconds  pulses  first line  last line
        2027-01-08T07:12:00.000Z  head2       2.0       2         368        374

      Totals
                              count  pulses     ml
        shot (coffee served)      2     228  114.0
        rinse                     0       0    0.0
        cleaning                  0       0    0.0
        blocked                   0       0    0.0
        steaming                  0       0    0.0
        refill                    1       0    0.0
        unclear                   0       0    0.0
        unexplained                       2    1.0
        in the stretch                  230  115.0

      """
  })
}

test "--until works alone, and with any offset" with scenarios {
  with_tool(() => {
    expect cafe_report("--until 2027-01-08T08:05:00.000+01:00") == """
      Actions
            start                     outlet  action  seconds  pulses  line
        #1  2027-01-08T07:00:20.000Z  head1   rinse       3.0      48     2
        #2  2027-01-08T07:02:00.000Z  head1   shot       27.0     114    12
        #3  2027-01-08T07:04:00.000Z  head1   shot       27.0     114    70

      Shot #2 on head1 at 2027-01-08T07:02:00.000Z: 27.0 s, 57.0 ml
        phase       from  seconds    ml  ml/s  °C
        fill         0.0      3.0  21.0  7.00   -
        extraction   3.0     24.0  36.0  1.50   -
        undisturbed

      Shot #3 on head1 at 2027-01-08T07:04:00.000Z: 27.0 s, 57.0 ml
        phase       from  seconds    ml  ml/s  °C
        fill         0.0      3.0  21.0  7.00   -
        extraction   3.0     24.0  36.0  1.50   -
        undisturbed

      Medians on head1 (+/- against undisturbed)
                     shots  seconds      ml    extraction ml/s    °C
        undisturbed      2     27.0    57.0               1.50     -

      Unexplained pulses
        none

      Totals
                              count  pulses     ml
        shot (coffee served)      2     228  114.0
        rinse                     1      48   24.0
        cleaning                  0       0    0.0
        blocked                   0       0    0.0
        steaming                  0       0    0.0
        refill                    0       0    0.0
        unclear                   0       0    0.0
        unexplained                       0    0.0
        in the stretch                  276  138.0

      """
  })
}

test "with --effects, the peers come from the stretch" with scenarios {
  with_tool(() => {
    expect cafe_report("--effects --from 2027-01-08T07:12:00Z") == """
      Effects on head1 (+/- against peers)
                     shots  seconds  extraction ml/s    low   high  °C
        undisturbed      4     +0.0            +0.00  +0.00  +0.00   -
        refill           1     +3.0            -0.29  -0.29  -0.29   -
        idle             1     +0.0            +0.00  +0.00  +0.00   -

      Worst shots by flow
             start                     outlet  causes  peers           seconds  extraction ml/s  °C
        #10  2027-01-08T07:14:00.000Z  head1   refill  #9 #12 #13 #14     +3.0            -0.29   -
        #15  2027-01-08T07:33:21.000Z  head1   idle    #9 #12 #13 #14     +0.0            +0.00   -

      Totals
                              count  pulses     ml
        shot (coffee served)      6     684  342.0
        rinse                     0       0    0.0
        cleaning                  0       0    0.0
        blocked                   0       0    0.0
        steaming                  0       0    0.0
        refill                    1       0    0.0
        unclear                   0       0    0.0
        unexplained                       2    1.0
        in the stretch                  686  343.0

      """
  })
}

test "an idle that began before the stretch is measured whole" with scenarios {
  with_tool(() => {
    expect cafe_report("--from 2027-01-08T07:30:00Z") == """
      Actions
             start                     outlet  action  seconds  pulses  line
        #15  2027-01-08T07:33:21.000Z  head1   shot       21.0     114   608

      Shot #15 on head1 at 2027-01-08T07:33:21.000Z: 21.0 s, 57.0 ml
        phase       from  seconds    ml  ml/s  °C
        fill         0.0      3.0  21.0  7.00   -
        extraction   3.0     18.0  36.0  2.00   -
        followed an idle of 13.0 min

      Medians on head1 (no undisturbed shot to compare with)
                    shots  seconds      ml    extraction ml/s    °C
        after idle      1     21.0    57.0               2.00     -

      Unexplained pulses
        none

      Totals
                              count  pulses    ml
        shot (coffee served)      1     114  57.0
        rinse                     0       0   0.0
        cleaning                  0       0   0.0
        blocked                   0       0   0.0
        steaming                  0       0   0.0
        refill                    0       0   0.0
        unclear                   0       0   0.0
        unexplained                       0   0.0
        in the stretch                  114  57.0

      """
  })
}

test "an empty stretch lists nothing, and its totals are zero" with scenarios {
  with_tool(() => {
    expect cafe_report("--from 2027-01-08T09:00:00Z") == """
      Actions
        none

      Unexplained pulses
        none

      Totals
                              count  pulses   ml
        shot (coffee served)      0       0  0.0
        rinse                     0       0  0.0
        cleaning                  0       0  0.0
        blocked                   0       0  0.0
        steaming                  0       0  0.0
        refill                    0       0  0.0
        unclear                   0       0  0.0
        unexplained                       0  0.0
        in the stretch                    0  0.0

      """
  })
}

test "a stretch doesn't hide a damaged, out-of-order or empty log" with scenarios {
  with_tool(() => {
    options = each("--until 2027-01-08T07:05:00Z -", "--effects --from 2027-01-08T08:00:00Z -")
    start = "2027-01-08T07:00:00.000Z pump off\n2027-01-08T07:10:00.000Z temp head1 92.5\n"
    expect run_command(options, input: "{start}2027-01-08T07:11:00.000Z pump maybe\n")
      == CommandResult { exit_code: 1, stderr: "shots: line 3: expected `pump on` or `pump off`\n" }
    expect run_command(options, input: "{start}2027-01-08T07:09:00.000Z pump on\n")
      == CommandResult {
        exit_code: 1,
        stderr: "shots: line 3: the time is earlier than the previous event's\n",
      }

    expect run_command(options, input: "") == CommandResult { stdout: "The log has no events.\n" }
  })
}

fn logged_ms(text: Str) -> Int { time.parse(text)?.ms() else panic("that word is a time") }

fn shot_sections(report: Str) -> List<Text> {
  report.split_text("\n\n").filter(part => part.starts_with("Shot #")).map(part => "{part}")
}

// The count and the pulses in each of the totals' rows for a kind of action.
fn kind_totals(report: Str) -> List<(Int, Int)> {
  rows = rows_of(report, "Totals")[..Kind.all.size]
  rows.map(row => (number_from_end(row, 3), number_from_end(row, 2)))
}

type DripGap = Int where 0 <= it <= 8

test "a stretch has the whole report's own actions and shots, and the pulses reported in it" (
  jobs: Jobs,
  drip_gaps: List<DripGap>,
  ends: (Size, Size),
  nudge: Nudge,
) {
  var bench = Bench.new(), drips = List<Int>()
  bench.note(0.0, "pump off")
  shift = work(edit bench, jobs)
  for gap in drip_gaps { drips.push((drips.last() else 0) + 1000 * gap) }
  for at in drips { bench.notes.push((at, "flow head4 6")) }

  // The ends fall at the start or in the middle of a job, at a drip, or 1 ms to either side.
  times = [0] + shift.flat_map(done => [1000 * done.start, 1000 * done.start + 3000]) + drips
  both = Cut.among(times.map(at => at + nudge), ends)
  cut = each(both, Cut { from: both.until }, Cut { until: both.until })
  whole = write(bench.events(), Machine {})
  part = write(bench.events(), Machine {}, stretch: cut.stretch())

  listed = rows_of(whole, "Actions").filter(row => cut.keeps(logged_ms(row[1])))
  expect rows_of(part, "Actions") == listed
  expect shot_sections(part)
    == shot_sections(whole).filter(text => listed.any(row => text.starts_with("Shot {row[0]} ")))
  expect kind_totals(part) == Kind.all.map(kind => {
    own = listed.filter(row => row[3] == kind.name)
    (own.size, own.sum(row => number_from_end(row, 2)))
  })

  kept = drips.filter(at => cut.keeps(at))
  var groups = List<(Int, Int)>()
  for index, at in kept {
    if index == 0 or at - kept[index - 1] > 5000 { groups.push((at, 0)) }
    groups[groups.size - 1].1 += 6
  }

  expect rows_of(part, "Unexplained pulses")
      .map(row => (logged_ms(row[0]), number_from_end(row, 3)))
    == groups

  var reported = 0, earlier = 0, after = 0
  all = modeled_actions(shift)
  for (at, words) in bench.notes {
    ["flow", meter, count] = words.words().list() else continue
    pulses = count.to_int() else panic("it ends with its pulses")
    if cut.keeps(at) { reported += pulses }
    owner = all.last_where(own => meter == "head{own.head}" and 1000 * own.start < at) else continue
    if cut.keeps(at) and 1000 * owner.start < (cut.from else Int.min_value()) { earlier += pulses }
    if cut.keeps(1000 * owner.start) and at >= (cut.until else Int.max_value()) { after += pulses }
  }

  var last_rows: List<Text> = ["unexplained {6 * kept.size}"]
  if earlier != 0 { last_rows.push("from earlier actions {earlier}") }
  if after != 0 { last_rows.push("after the stretch -{after}") }
  last_rows.push("in the {if cut == Cut {} { "log" } else { "stretch" }} {reported}")
  expect rows_of(part, "Totals")[Kind.all.size..].map(row => row[..row.size - 1].join(" "))
    == last_rows
}

test "wherever a soaked shot is cut, it's served once, and whole" {
  var bench = Bench.new()
  perform(edit bench, :closed_soak, 100.0, "head1")
  at = Moment.from_ms(each(99_999, 100_000, 100_001, 105_000, 108_000, 132_000, 132_001))
  served = [Stretch { until: at }, Stretch { from: at }].map(stretch => {
    kind_totals(write(bench.events(), Machine {}, stretch: stretch))[0]
  })

  expect served.list() == if at.ms() > 100_000 { [(1, 100), (0, 0)] } else { [(0, 0), (1, 100)] }
}

test "work outside the stretch still keeps a shot from being undisturbed" {
  var bench = calm_shot()
  bench.run(95.0, "wand1", [:unpumped(10.0, 0.0)])
  bench.note(115.0, "flow head2 11")
  bench.run(120.0, "refill", [:pumped(1.0, 0.0)])
  report =
    write(bench.events(), Machine {}, stretch: Cut { from: 100_000, until: 110_000 }.stretch())
  expect rows_of(report, "Actions").map(row => row[0]) == ["#3"]
  expect shot_sections(report)[0].lines().filter(line => line.starts_with("  overlapped")) == [
    "  overlapped #2 steaming on wand1 for 5.0 s (fill, extraction)",
    "  overlapped #4 refill for 1.0 s (extraction)",
    "  overlapped 5.5 ml of unexplained flow on head2",
  ]

  expect report.contains("(no undisturbed shot to compare with)")
  expect report.contains("Unexplained pulses\n  none\n")
}
