// Each kind of action is recognized, whatever the other outlets do.
import time
import ./report { write }
import ./testing/bench { Bench, backflush, rinse, shot }
import ./testing/outlines { outline }
import ./testing/printed { rows_of }
import ./testing/shifts { Delay, Head, Job, modeled_actions, work }

test "recognizes each kind of action" {
  var bench = Bench.new()
  bench.run(0.0, "head1", rinse)
  bench.run(10.0, "head1", shot)
  bench.run(20.0, "wand1", [:unpumped(15.0, 0.0)])
  bench.run(30.0, "refill", [:pumped(5.0, 10.0)])
  bench.run(50.0, "head2", backflush)
  bench.run(100.0, "head2", [:unpumped(1.0, 0.0)])
  expect outline(bench) == [
    "head1 rinse 4s 64",
    "head1 shot 27s 114",
    "wand1 steaming 15s 0",
    "refill refill 5s 100",
    "head2 blocked 8s 28",
    "head2 unclear 1s 0",
  ]
}

test "shots that share a pump run stay separate" {
  var bench = Bench.new()
  bench.run(0.0, "head1", shot)
  bench.run(each(0.0, 0.25, 13.0, 27.0), "head2", [:pumped(3.0, 7.0), :pumped(24.0, 1.0)])
  expect History.of(bench.events()).pump_runs.size == 1
  expect outline(bench) == ["head1 shot 27s 114", "head2 shot 27s 90"]
}

test "whatever the heads do at the same time, each job is found whole" (
  first: (Head, Delay, Job),
  more: List<(Head, Delay, Job)>,
) {
  var bench = Bench.new()
  expected = modeled_actions(work(edit bench, [first] + more)).map(listed => {
    at = time.format_ms(Moment.from_seconds(listed.start))
    "{at} head{listed.head} {listed.kind} {listed.end - listed.start}.0 {listed.pulses}"
  })

  printed = rows_of(write(bench.events(), Machine {}), "Actions")
    .map(row => "{row[1..4].join(" ")} {row[row.size - 3]} {row[row.size - 2]}")
  expect printed.sorted() == expected.sorted()
}
