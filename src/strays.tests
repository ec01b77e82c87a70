// Unexplained pulses, and the shots that they disturb.
import ./report { write }
import ./testing/bench { Bench, calm_shot, rinse, shot }
import ./testing/outlines { outline, timeline_of }
import ./testing/printed { rows_of }
import ./testing/shifts { perform }

test "pulses behind a closed valve are unexplained, even while the pump runs" {
  var bench = Bench.new()
  bench.run(0.0, "head1", shot)
  bench.note(5.0, "flow head2 3")
  bench.note(40.0, "flow head1 1")
  expect timeline_of(bench).unexplained.map(stray => (stray.outlet, stray.reading.pulses))
    == [(:head(2), 3), (:head(1), 1)]
  expect outline(bench) == ["head1 shot 27s 114"]
}

// The lines that say what overlapped a shot, or that nothing did.
fn verdicts(bench: Bench) -> List<Text> {
  report = write(bench.events(), Machine {})
  report.cut_text("Medians").0
    .lines()
    .filter(line => line.starts_with("  overlapped") or line == "  undisturbed")
    .map(line => "{line.trim()}")
}

table Meter | label: Str {
  second    | "head2"
  tenth     | "head10"
  refill    | "refill"
}

table Timing       | seconds: F64 | counts: Bool {
  early            | 99.0         | false
  at_start         | 100.0        | false
  just_after_start | 100.001      | true
  midway           | 110.0        | true
  at_end           | 127.0        | true
  late             | 127.001      | false
}

type FewPulses = Int where 0 <= it <= 12

test "a shot lists each outlet that passed over 5 ml unexplained during it" (
  reports: List<(Meter, Timing, FewPulses)>,
) {
  var bench = calm_shot(), totals = [0; 3]
  for (meter, timing, pulses) in reports {
    bench.note(timing.seconds, "flow {meter.label} {pulses}")
    if timing.counts { totals[Int(meter)] += pulses }
  }

  expected = Meter.all.filter(meter => totals[Int(meter)] > 10).map(meter => {
    ml = F64(totals[Int(meter)]) / 2.0
    "overlapped {ml.to_fixed(1)} ml of unexplained flow on {meter.label}"
  })

  expect verdicts(bench) == if expected.is_empty() { ["undisturbed"] } else { expected }
}

test "5 ml unexplained on each other outlet disturbs no shot, and nor does any on its own" {
  var bench = Bench.new()
  bench.run(0.0, "head1", rinse)
  perform(edit bench, :closed_soak, 100.0, "head1")
  for words in ["flow head1 20", "flow head2 10", "flow refill 10"] { bench.note(105.0, words) }
  expect verdicts(bench) == ["undisturbed"]
}

test "unexplained flow comes after a shot's other overlaps, and after theirs in the medians" {
  var bench = calm_shot()
  bench.note(101.0, "flow refill 11")
  bench.run(120.0, "head2", [:unpumped(1.0, 0.0)])
  expect verdicts(bench) == [
    "overlapped #3 unclear on head2 for 1.0 s (extraction)",
    "overlapped 5.5 ml of unexplained flow on refill",
  ]

  report = write(bench.events(), Machine { long_idle: 1m })
  expect report.contains("on refill\n  followed an idle")
  expect rows_of(report, "Medians on head1 (no undisturbed shot to compare with)")
      .map(row => row[..row.size - 4].join(" "))
    == ["overlapped 1", "with unclear 1", "with unexplained 1", "after idle 1"]
}
