// A soak that a neighbor pumps through is still shown as a soak.
import server/scenarios
import ./testing/bench { Bench, halves, recorded }
import ./testing/command { report_on, with_tool }
import ./testing/meters { rush, silence, steady }
import ./testing/outlines { phases_in }
import ./testing/printed { section }

// These are in half seconds, which is how often the meter reports.
type WettingHalves = Int where 1 <= it <= 10
type SoakHalves = Int where 5 <= it <= 120
type Halves = Int where 0 <= it <= 130

test "a neighbor that pumps until an open soak ends, from any time, changes no phase" (
  wetting: WettingHalves,
  soak: SoakHalves,
  lead: Halves,
  overrun: Halves,
) {
  fill = each("", steady(1.5, 5.0))
  (wetted, resumed) = (halves(wetting), halves(wetting + soak))
  var bench = Bench.new()
  bench.run(0.0, "head1", [
    :pumped(wetted, 0.0),
    :unpumped(resumed - wetted, 0.0),
    :pumped(halves(fill.size) + 26.0, 0.0),
  ])
  digits = steady(wetted, 5.0) + silence(halves(soak)) + fill + steady(26.0, 1.5)
  bench.meter(0.0, "head1", digits)
  bench.pump(resumed - halves(1 + lead), resumed + halves(overrun), each("refill", "head2"))
  expect phases_in(bench)
    == "pre-wet {wetted} {5 * wetting}, soak {resumed - wetted} 0, "
      + "{if fill == "" { "" } else { "fill 1.5 15, " }}extraction 26 78"
}

// The phases of one push with these pulses and then 20 s at 2 ml/s, while a neighbor is open.
fn phases_beside(digits: Str, from: F64, to: F64, neighbor: Str = "refill") -> Text {
  var bench = Bench.new()
  bench.replay(0.0, "head1", digits + steady(20.0, 2.0))
  bench.pump(from, to, neighbor)
  phases_in(bench)
}

test "a wait under the pump is a soak if it lasts 3 s, and begins with at most 25 ml passed" {
  just_25_ml = steady(2.5, 9.0) + steady(0.5, 5.0)
  over_25_ml = steady(2.5, 9.0) + steady(0.5, 6.0)
  expect phases_beside(just_25_ml + silence(2.5), 0.0, 30.0)
    == "pre-wet 3 50, soak 2.5 0, extraction 20 80"
  expect phases_beside(just_25_ml + silence(2.0), 0.0, 30.0) == "fill 3 50, extraction 22 80"
  expect phases_beside(over_25_ml + silence(2.5), 0.0, 30.0) == "fill 3 51, extraction 22.5 80"
}

test "a wait under the pump is a soak only if another head or the refill is open for some of it" {
  digits = rush + silence(5.0)
  for (from, to) in [(0.0, 3.001), (7.999, 12.0), (5.0, 5.001)] {
    expect phases_beside(digits, from, to) == "pre-wet 3 42, soak 5 0, extraction 20 80"
  }

  for (from, to) in [(0.0, 3.0), (8.0, 12.0), (5.0, 5.0)] {
    expect phases_beside(digits, from, to) == "fill 3 42, extraction 25 80"
  }

  expect phases_beside(digits, 0.0, 30.0, "wand1") == "fill 3 42, extraction 25 80"
}

test "of two soaks that a neighbor pumps through, only the last counts" {
  digits = steady(1.0, 7.0) + silence(5.0) + steady(1.0, 7.0) + silence(5.0)
  expect phases_beside(digits, 0.0, 30.0) == "pre-wet 7 28, soak 5 0, extraction 20 80"
  expect phases_beside(digits, 0.0, 7.0) == "pre-wet 1 14, soak 5 0, fill 1 14, extraction 25 80"
}

test "the wait for an opening's first report is no soak" {
  expect phases_beside(silence(5.0), 0.0, 30.0) == "extraction 25 80"
}

test "a wait that ends after the main push is no soak" {
  var bench = Bench.new()
  bench.run(0.0, "head1", [:pumped(12.0, 1.0), :unpumped(4.0, 0.0), :pumped(8.0, 2.0)])
  bench.pump(0.0, 13.0, "refill")
  expect phases_in(bench) == "extraction 13 24, pause 3 0, extraction 8 32"
}

test "a pre-wet whose valve closed counts toward the 25 ml that may pass before a pumped soak" {
  var bench = Bench.new()
  extra_pulse = each("", "1")
  pre_wet = steady(2.0, 9.0) + extra_pulse
  bench.replay(3.0 - halves(pre_wet.size), "head1", pre_wet)
  bench.replay(5.0, "head1", steady(1.0, 7.0) + silence(5.0) + steady(20.0, 2.0))
  bench.pump(6.0, 11.0, "refill")
  expect phases_in(bench)
    == if extra_pulse == "" {
      "pre-wet 2 36, soak 2 0, pre-wet 1 14, soak 5 0, extraction 20 80"
    } else {
      "pre-wet 2.5 37, soak 2 0, fill 1 14, extraction 25 80"
    }
}

test "a soak may follow water that came before the pump, with no pre-wet" {
  var bench = Bench.new()
  bench.run(0.0, "head1", [:unpumped(4.0, 2.0), :unpumped(6.0, 0.0), :pumped(20.0, 0.0)])
  bench.meter(10.0, "head1", steady(20.0, 2.0))
  bench.pump(6.0, 10.0, "refill")
  expect phases_in(bench) == "before pump 6 16, soak 4 0, extraction 20 80"
}

test "a soak stays a soak though a refill pumps until it ends" with scenarios {
  with_tool(() => {
    extraction = steady(28.0, 1.5)
    var bench = recorded([(0.0, "head1", rush)])
    for start in [100.0, 200.0, 300.0] {
      bench.run(start, "head1", [:pumped(3.0, 0.0), :unpumped(10.0, 0.0), :pumped(28.0, 0.0)])
      bench.meter(start, "head1", steady(3.0, 6.0) + silence(10.0) + extraction)
    }

    // This shot has passed too much water for its wait to be a soak.
    late_wait = steady(3.0, 6.0) + steady(6.0, 1.5) + silence(4.0) + steady(22.0, 1.5)
    bench.replay(400.0, "head1", late_wait)
    for (from, to) in [(205.0, 213.0), (302.0, 314.0), (409.0, 413.0)] {
      bench.pump(from, to, "refill")
    }

    soaked = """
      phase       from  seconds    ml  ml/s  °C
      pre-wet      0.0      3.0  18.0  6.00   -
      soak         3.0     10.0   0.0  0.00   -
      extraction  13.0     28.0  42.0  1.50   -
      """
    report = report_on(bench)
    expect section(report, "Shot #2 on head1 at 1970-01-01T00:01:40.000Z: 41.0 s, 60.0 ml")
      == "{soaked}\nundisturbed"
    expect section(report, "Shot #3 on head1 at 1970-01-01T00:03:20.000Z: 41.0 s, 60.0 ml")
      == "{soaked}\noverlapped #4 refill for 8.0 s (soak)"
    expect section(report, "Shot #5 on head1 at 1970-01-01T00:05:00.000Z: 41.0 s, 60.0 ml")
      == "{soaked}\noverlapped #6 refill for 12.0 s (pre-wet, soak, extraction)"
    expect section(report, "Shot #7 on head1 at 1970-01-01T00:06:40.000Z: 35.0 s, 60.0 ml") == """
      phase       from  seconds    ml  ml/s  °C
      fill         0.0      3.0  18.0  6.00   -
      extraction   3.0     32.0  42.0  1.31   -
      overlapped #8 refill for 4.0 s (extraction): 0.00 ml/s during it, 1.50 otherwise
      """
    expect section(report, "Medians on head1 (+/- against undisturbed)") == """
                     shots  seconds          ml        extraction ml/s         °C
      undisturbed        1     41.0        60.0                   1.50          -
      overlapped         3     41.0  +0.0  60.0  +0.0             1.50  +0.00   -
        with refill      3     41.0  +0.0  60.0  +0.0             1.50  +0.00   -
      """
  })
}

test "--blind-ml sets how much water may pass before a soak under the pump" with scenarios {
  with_tool(() => {
    rest = silence(6.0) + steady(24.0, 1.5)
    var bench = recorded([
      (0.0, "head1", rush),
      (100.0, "head1", steady(4.0, 7.0) + rest),
      (200.0, "head1", steady(3.0, 8.0) + steady(1.0, 5.0) + rest),
    ])
    for start in [103.0, 203.0] { bench.pump(start, start + 8.0, "refill") }
    expect report_on(bench, "--blind-ml 28") == """
      Actions
            start                     outlet  action  seconds  pulses  line
        #1  1970-01-01T00:00:00.000Z  head1   rinse       3.0      42     2
        #2  1970-01-01T00:01:40.000Z  head1   shot       34.0     128    12
        #3  1970-01-01T00:01:43.000Z  refill  refill      8.0       0    20
        #4  1970-01-01T00:03:20.000Z  head1   shot       34.0     130    74
        #5  1970-01-01T00:03:23.000Z  refill  refill      8.0       0    82

      Shot #2 on head1 at 1970-01-01T00:01:40.000Z: 34.0 s, 64.0 ml
        phase       from  seconds    ml  ml/s  °C
        pre-wet      0.0      4.0  28.0  7.00   -
        soak         4.0      6.0   0.0  0.00   -
        extraction  10.0     24.0  36.0  1.50   -
        overlapped #3 refill for 8.0 s (pre-wet, soak, extraction)

      Shot #4 on head1 at 1970-01-01T00:03:20.000Z: 34.0 s, 65.0 ml
        phase       from  seconds    ml  ml/s  °C
        fill         0.0      4.0  29.0  7.25   -
        extraction   4.0     30.0  36.0  1.20   -
        overlapped #5 refill for 8.0 s (fill, extraction): 0.21 ml/s during it, 1.50 otherwise

      Medians on head1 (no undisturbed shot to compare with)
                       shots  seconds      ml    extraction ml/s    °C
        overlapped         2     34.0    64.5               1.35     -
          with refill      2     34.0    64.5               1.35     -

      Unexplained pulses
        none

      Totals
                              count  pulses     ml
        shot (coffee served)      2     258  129.0
        rinse                     1      42   21.0
        cleaning                  0       0    0.0
        blocked                   0       0    0.0
        steaming                  0       0    0.0
        refill                    2       0    0.0
        unclear                   0       0    0.0
        unexplained                       0    0.0
        in the log                      300  150.0

      """
  })
}
