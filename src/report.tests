// Generated shifts and generated nonsense, checked against the printed report.
import ./testing/bench { Bench, Cut, Nudge, calm_shot, shot }
import ./testing/printed { number_from_end, rows_of }
import ./testing/shifts { Jobs, modeled_actions, perform, work }

test "a median is rounded as the shot's own figure is" {
  expect compared(37.15, 34.4, 1) == [seconds(37150ms), "+2.7"]
  expect compared(1.001, 1.004, 2) == ["1.00", "+0.00"]
}

test "a change in flow is never put down to steam" {
  var bench = Bench.new()
  bench.run(0.0, "head1", shot)
  bench.run(10.0, "wand1", [:unpumped(8.0, 0.0)])
  expect write(bench.events(), Machine {}).contains("steaming on wand1 for 8.0 s (extraction)\n")
}

test "the flow during an overlap is shown if both it and the rest of the extraction last 2 s" {
  overlap = each(1.75, 2.0, 18.0, 18.25)
  var bench = Bench.new()
  bench.run(0.0, "head1", [:pumped(20.0, 2.0)])
  bench.run(0.0, "refill", [:pumped(overlap, 0.0)])
  expect write(bench.events(), Machine {}).contains("2.00 ml/s during it")
    == (2.0 <= overlap <= 18.0)
}

test signed {
  0.0, 1    => "+0.0"
  -0.04, 1  => "+0.0"
  -0.004, 2 => "+0.00"
  -0.006, 2 => "-0.01"
  -0.25, 1  => "-0.3"
  0.25, 1   => "+0.3"
}

fn logged_ms(text: Str) -> Int { time.parse(text)?.ms() else panic("that word is a time") }

fn shot_sections(report: Str) -> List<Text> {
  report.split_text("\n\n").filter(part => part.starts_with("Shot #")).map(part => "{part}")
}

// The count and the pulses in each of the totals' rows for a kind of action.
fn kind_totals(report: Str) -> List<(Int, Int)> {
  rows = rows_of(report, "Totals")[..Kind.all.size]
  rows.map(row => (number_from_end(row, 3), number_from_end(row, 2)))
}

type DripGap = Int where 0 <= it <= 8

test "a stretch has the whole report's own actions and shots, and the pulses reported in it" (
  jobs: Jobs,
  drip_gaps: List<DripGap>,
  ends: (Size, Size),
  nudge: Nudge,
) {
  var bench = Bench.new(), drips = List<Int>()
  bench.note(0.0, "pump off")
  shift = work(edit bench, jobs)
  for gap in drip_gaps { drips.push((drips.last() else 0) + 1000 * gap) }
  for at in drips { bench.notes.push((at, "flow head4 6")) }

  // The ends fall at the start or in the middle of a job, at a drip, or 1 ms to either side.
  times = [0] + shift.flat_map(done => [1000 * done.start, 1000 * done.start + 3000]) + drips
  both = Cut.among(times.map(at => at + nudge), ends)
  cut = each(both, Cut { from: both.until }, Cut { until: both.until })
  whole = write(bench.events(), Machine {})
  part = write(bench.events(), Machine {}, stretch: cut.stretch())

  listed = rows_of(whole, "Actions").filter(row => cut.keeps(logged_ms(row[1])))
  expect rows_of(part, "Actions") == listed
  expect shot_sections(part)
    == shot_sections(whole).filter(text => listed.any(row => text.starts_with("Shot {row[0]} ")))
  expect kind_totals(part) == Kind.all.map(kind => {
    own = listed.filter(row => row[3] == kind.name)
    (own.size, own.sum(row => number_from_end(row, 2)))
  })

  kept = drips.filter(at => cut.keeps(at))
  var groups = List<(Int, Int)>()
  for index, at in kept {
    if index == 0 or at - kept[index - 1] > 5000 { groups.push((at, 0)) }
    groups[groups.size - 1].1 += 6
  }

  expect rows_of(part, "Unexplained pulses")
      .map(row => (logged_ms(row[0]), number_from_end(row, 3)))
    == groups

  var reported = 0, earlier = 0, after = 0
  all = modeled_actions(shift)
  for (at, words) in bench.notes {
    ["flow", meter, count] = words.words().list() else continue
    pulses = count.to_int() else panic("it ends with its pulses")
    if cut.keeps(at) { reported += pulses }
    owner = all.last_where(own => meter == "head{own.head}" and 1000 * own.start < at) else continue
    if cut.keeps(at) and 1000 * owner.start < (cut.from else Int.min_value()) { earlier += pulses }
    if cut.keeps(1000 * owner.start) and at >= (cut.until else Int.max_value()) { after += pulses }
  }

  var last_rows: List<Text> = ["unexplained {6 * kept.size}"]
  if earlier != 0 { last_rows.push("from earlier actions {earlier}") }
  if after != 0 { last_rows.push("after the stretch -{after}") }
  last_rows.push("in the {if cut == Cut {} { "log" } else { "stretch" }} {reported}")
  expect rows_of(part, "Totals")[Kind.all.size..].map(row => row[..row.size - 1].join(" "))
    == last_rows
}

test "wherever a soaked shot is cut, it's served once, and whole" {
  var bench = Bench.new()
  perform(edit bench, :closed_soak, 100.0, "head1")
  at = Moment.from_ms(each(99_999, 100_000, 100_001, 105_000, 108_000, 132_000, 132_001))
  served = [Stretch { until: at }, Stretch { from: at }].map(stretch => {
    kind_totals(write(bench.events(), Machine {}, stretch: stretch))[0]
  })

  expect served.list() == if at.ms() > 100_000 { [(1, 100), (0, 0)] } else { [(0, 0), (1, 100)] }
}

test "work outside the stretch still keeps a shot from being undisturbed" {
  var bench = calm_shot()
  bench.run(95.0, "wand1", [:unpumped(10.0, 0.0)])
  bench.note(115.0, "flow head2 11")
  bench.run(120.0, "refill", [:pumped(1.0, 0.0)])
  report =
    write(bench.events(), Machine {}, stretch: Cut { from: 100_000, until: 110_000 }.stretch())
  expect rows_of(report, "Actions").map(row => row[0]) == ["#3"]
  expect shot_sections(report)[0].lines().filter(line => line.starts_with("  overlapped")) == [
    "  overlapped #2 steaming on wand1 for 5.0 s (fill, extraction)",
    "  overlapped #4 refill for 1.0 s (extraction)",
    "  overlapped 5.5 ml of unexplained flow on head2",
  ]

  expect report.contains("(no undisturbed shot to compare with)")
  expect report.contains("Unexplained pulses\n  none\n")
}
