// Generated shifts and generated nonsense, checked against the printed report.
import ./testing/bench { Bench, shot }

test "a median is rounded as the shot's own figure is" {
  expect compared(37.15, 34.4, 1) == [seconds(37150ms), "+2.7"]
  expect compared(1.001, 1.004, 2) == ["1.00", "+0.00"]
}

test "a change in flow is never put down to steam" {
  var bench = Bench.new()
  bench.run(0.0, "head1", shot)
  bench.run(10.0, "wand1", [:unpumped(8.0, 0.0)])
  expect write(bench.events(), Machine {}).contains("steaming on wand1 for 8.0 s (extraction)\n")
}

test "the flow during an overlap is shown if both it and the rest of the extraction last 2 s" {
  overlap = each(1.75, 2.0, 18.0, 18.25)
  var bench = Bench.new()
  bench.run(0.0, "head1", [:pumped(20.0, 2.0)])
  bench.run(0.0, "refill", [:pumped(overlap, 0.0)])
  expect write(bench.events(), Machine {}).contains("2.00 ml/s during it")
    == (2.0 <= overlap <= 18.0)
}

test signed {
  0.0, 1    => "+0.0"
  -0.04, 1  => "+0.0"
  -0.004, 2 => "+0.00"
  -0.006, 2 => "-0.01"
  -0.25, 1  => "-0.3"
  0.25, 1   => "+0.3"
}
