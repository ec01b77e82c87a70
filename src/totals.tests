// The totals add up, for the whole log and for any stretch.
import server/scenarios
import ./report { EffectsOptions, write }
import ./testing/bench { Bench, halves, recorded, shot }
import ./testing/command { report_on, with_tool }
import ./testing/meters { rush, steady }
import ./testing/models { Cut, Nudge }
import ./testing/noise { Gap, Noise }
import ./testing/printed { number_from_end, rows_of, section }
import ./testing/shifts { perform }

test "on any jumble of events, the printed pulses add up to the log's" (
  noise: List<(Gap, Noise)>,
  is_mid_shot: Bool,
) {
  var bench = Bench.new(), at = 0.0, logged = 0
  bench.note(0.0, "pump off")
  if is_mid_shot {
    bench.run(0.0, "head1", shot)
    logged += 114
  }

  for (gap, event) in noise {
    at += gap.seconds
    bench.note(at, event.words)
    if event.words.starts_with("flow") { logged += event.words.cut_last(' ').1?.to_int() else 0 }
  }

  report = write(bench.events(), Machine {})
  assigned = rows_of(report, "Actions").sum(row => number_from_end(row, 2))
  unexplained = rows_of(report, "Unexplained pulses").sum(row => number_from_end(row, 3))
  expect assigned + unexplained == logged

  totals = rows_of(report, "Totals").map(row => number_from_end(row, 2))
  expect totals[..totals.size - 2].sum() == assigned
  expect totals[totals.size - 2..] == [unexplained, logged]
  expect not report.contains("NaN") and not report.contains("inf")
}

test "in either report, on any stretch of any jumble, the totals add up to their last row" (
  noise: List<(Gap, Noise)>,
  ends: (Size, Size),
  nudge: Nudge,
) {
  var bench = Bench.new(), at = 0.0
  perform(edit bench, :closed_soak, 0.0, "head1")
  perform(edit bench, :clean, 1.0, "head3")
  for (gap, event) in noise {
    at += gap.seconds
    bench.note(at, event.words)
  }

  both = Cut.among(bench.notes.map(note => note.0 + nudge), ends)
  cut = each(both, Cut { from: both.until }, Cut { until: both.until })
  effects_options: EffectsOptions? = each(none, EffectsOptions {})
  report = write(bench.events(), Machine {}, effects_options, cut.stretch())
  totals = rows_of(report, "Totals").map(row => number_from_end(row, 2))
  expect totals[..totals.size - 1].sum() == totals[totals.size - 1]
}

test "a stretch's totals add up though a shot crosses each end" with scenarios {
  with_tool(() => {
    brewed = steady(3.0, 6.0) + steady(28.0, 1.5)
    bench = recorded([
      (0.0, "head1", rush),
      (100.0, "head1", brewed),
      (150.0, "head2", rush),
      (200.0, "head1", brewed),
    ])
    options = "{each("", "--effects")} --from 1970-01-01T00:01:50Z --until 1970-01-01T00:03:40Z"
    expect section(report_on(bench, options), "Totals") == """
                            count  pulses     ml
      shot (coffee served)      1     120   60.0
      rinse                     1      42   21.0
      cleaning                  0       0    0.0
      blocked                   0       0    0.0
      steaming                  0       0    0.0
      refill                    0       0    0.0
      unclear                   0       0    0.0
      unexplained                       0    0.0
      from earlier actions             65   32.5
      after the stretch               -35  -17.5
      in the stretch                  192   96.0
      """
  })
}

test "the rows for a stretch's ends give their ml by --ml-per-pulse" with scenarios {
  with_tool(() => {
    var bench = recorded([])
    for (start, length) in [(0.0, 3), (100.0, 27), (200.0, 27)] {
      bench.pump(start, start + F64(length), "head1")
      for half in 1..=2 * length {
        bench.note(start + halves(half), "flow head1 {if half <= 6 { 14 } else { 3 }}")
      }
    }

    options = "--ml-per-pulse 0.25 --from 1970-01-01T00:01:50Z --until 1970-01-01T00:03:40Z"
    expect report_on(bench, options) == """
      Actions
            start                     outlet  action  seconds  pulses  line
        #3  1970-01-01T00:03:20.000Z  head1   shot       27.0     228    70

      Shot #3 on head1 at 1970-01-01T00:03:20.000Z: 27.0 s, 57.0 ml
        phase       from  seconds    ml  ml/s  °C
        fill         0.0      3.0  21.0  7.00   -
        extraction   3.0     24.0  36.0  1.50   -
        undisturbed

      Medians on head1 (+/- against undisturbed)
                     shots  seconds      ml    extraction ml/s    °C
        undisturbed      1     27.0    57.0               1.50     -

      Unexplained pulses
        none

      Totals
                              count  pulses     ml
        shot (coffee served)      1     228   57.0
        rinse                     0       0    0.0
        cleaning                  0       0    0.0
        blocked                   0       0    0.0
        steaming                  0       0    0.0
        refill                    0       0    0.0
        unclear                   0       0    0.0
        unexplained                       0    0.0
        from earlier actions            105   26.3
        after the stretch               -45  -11.3
        in the stretch                  288   72.0

      """
  })
}
