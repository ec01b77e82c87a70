// How a push's end is judged, whatever its meter's clock. See also late_neighbors.tests.
import server/scenarios
import ./testing/bench { Bench, opening_with, recorded, rinse, shot }
import ./testing/command { report_on, with_tool }
import ./testing/meters { rush, silence, steady }
import ./testing/outlines { first_opening }
import ./testing/printed { section }

test "a push is only this head's share of a pump run" {
  var bench = Bench.new()
  bench.run(0.0, "head2", shot)
  bench.run(10.0, "head1", rinse)
  span = Span { start: Moment.from_seconds(10), end: Moment.from_seconds(14) }
  expect first_opening(bench).pushes == [Push { span, pace: :free }]
}

// These times are in milliseconds.
type Period = Int where 200 <= it <= 500
type Offset = Int where 1 <= it <= 500
type RinseLength = Int where 1000 <= it <= 15000
type Surplus = Int where 0 <= it <= 300  // This is in hundredths of a ml/s.

test "a steady rinse is free whatever its meter's clock, even if a late neighbor then slows it" (
  period: Period,
  offset: Offset,
  length: RinseLength,
  surplus: Surplus,
) {
  is_slowed = each(false, true)
  steady = length + if is_slowed { 11000 } else { 0 }
  end = steady + if is_slowed { 4000 } else { 0 }

  // The reports may be short of one pulse, so the flow is above 4.5 ml/s by at least that.
  window = if steady < 3000 { Int(steady) } else { min(steady / 3, 3000) }
  flow = 450 + 50000.ceil_div(window - period) + surplus

  var bench = Bench.new(), reported = 0
  bench.pump(0.0, F64(end) / 1000.0, "head1")
  if is_slowed {
    bench.pump(F64(steady) / 1000.0, F64(end) / 1000.0, "refill")
  }

  for at in min(offset, period)..end + period by period {
    pulses = (flow * min(at, steady) + 200 * (at.clamp(steady, end) - steady)) / 50000
    bench.notes.push((at, "flow head1 {pulses - reported}"))
    reported = pulses
  }

  expect first_opening(bench).pushes.map(push => push.pace) == [:free]
}

// The pace of a push from 0 with these reports, each a time in milliseconds and its pulses.
fn pace_with(reports: [(Int, Int)], end: Int, machine: Machine = Machine {}) -> Pace {
  opening = opening_with(reports, end)
  final_pace(opening, opening.span, machine)
}

test "a push is free if a report came in its last 0.5 s, and its reports show 4.5 ml/s" {
  expect pace_with([(1000, 9), (2000, 9)], 2499) == :free
  expect pace_with([(1000, 9), (2000, 9)], 2500) == :resisted
  expect pace_with([(1000, 9), (2001, 9)], 2499) == :resisted

  // The time runs from the report before, or from the push's start if that's later.
  expect pace_with([(7112, 1), (10000, 26)], 10400) == :free
  expect pace_with([(7111, 1), (10000, 26)], 10400) == :resisted
  expect pace_with([(-400, 1), (2000, 18)], 2400) == :free
  expect pace_with([(0, 1), (2000, 17)], 2400) == :resisted
}

test "a stall is still blocked, however little --free-flow asks" {
  expect pace_with([(9000, 1), (11600, 1)], 12000, Machine { free_flow: 0.19 }) == :blocked
}

test "a rinse that ends between two reports isn't the next shot's pre-wet" with scenarios {
  with_tool(() => {
    var bench = recorded([(12.0, "head1", rush + steady(25.0, 1.5))])
    bench.pump(0.0, 4.08, "head1")

    // This is 6 ml/s throughout, on a meter whose clock is 0.1 s behind the valve's.
    bench.meter(-0.4, "head1", "166666665")
    report = report_on(bench)
    expect section(report, "Actions") == """
          start                     outlet  action  seconds  pulses  line
      #1  1970-01-01T00:00:00.000Z  head1   rinse       4.1      48     2
      #2  1970-01-01T00:00:12.000Z  head1   shot       28.0     117    15
      """
    expect section(report, "Shot #2 on head1 at 1970-01-01T00:00:12.000Z: 28.0 s, 58.5 ml") == """
      phase       from  seconds    ml  ml/s  °C
      fill         0.0      3.0  21.0  7.00   -
      extraction   3.0     25.0  37.5  1.50   -
      too near the log's start to tell if it followed an idle
      """
  })
}

test "a steady 4.75 ml/s is a rinse, but a rush that has stopped isn't" with scenarios {
  with_tool(() => {
    var bench = recorded([(60.0, "head1", rush + silence(1.0))])
    bench.pump(0.0, 12.1, "head1")

    // These are the whole pulses in each 0.45 s.
    bench.meter(0.0, "head1", "444544454454445444544544453", period_ms: 450)
    report = report_on(bench)
    expect section(report, "Actions") == """
          start                     outlet  action   seconds  pulses  line
      #1  1970-01-01T00:00:00.000Z  head1   rinse       12.1     114     2
      #2  1970-01-01T00:01:00.000Z  head1   unclear      4.0      42    33
      """
    expect section(report, "Totals").contains("shot (coffee served)      0       0   0.0")
  })
}
