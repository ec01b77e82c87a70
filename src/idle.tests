import ./testing/bench { Bench, rinse, shot }
import ./history { History }
import ./machine { Machine }
import ./timeline { Timeline }

// The idle before a shot on head 1 at this second, in a log that starts at 0.
fn idle_before(second: F64, take bench: Bench) -> Idle {
  bench.note(0.0, "pump off")
  bench.run(second, "head1", shot)
  all = Timeline.of(History.of(bench.events()), Machine {}).actions
  before(all[all.size - 1], all[..all.size - 1], Moment.epoch(), 10m)
}

// This one ends at 27 s.
fn first_shot() -> Bench {
  var bench = Bench.new()
  bench.run(0.0, "head1", shot)
  bench
}

fn long(length: Duration, is_rinsed: Bool) -> Idle {
  :long(LongIdle { length, is_from_log_start: false, is_rinsed })
}

test "an idle is long from ten minutes" {
  expect idle_before(626.75, first_shot()) == :short
  expect idle_before(627.0, first_shot()) == long(10m, false)
}

test "only water through the same head ends an idle" {
  var bench = first_shot()
  bench.run(300.0, "head2", shot)
  bench.run(400.0, "head1", [:unpumped(1.0, 0.0)])
  expect idle_before(927.0, bench) == long(15m, false)

  bench.run(500.0, "head1", rinse)
  expect idle_before(927.0, bench) == :short
}

test "rinses in the minute before a shot don't hide the idle" {
  var bench = first_shot()
  bench.run(927.0, "head1", rinse)
  bench.run(950.0, "head1", [:pumped(1.0, 2.0)])
  expect idle_before(987.0, bench) == long(15m, true)
  expect idle_before(987.25, bench) == :short
}

test "a head's first shot has an unknown idle, unless the log is old enough" {
  expect idle_before(599.0, Bench.new()) == :unknown
  expect idle_before(600.0, Bench.new())
    == :long(LongIdle { length: 10m, is_from_log_start: true, is_rinsed: false })
}

// The first shot's valve is never seen to close, so its opening runs into whatever comes next.
fn lost_closing() -> Bench {
  var bench = first_shot()
  bench.notes.retain(note => note.1 != "valve head1 closed")
  bench
}

test "a valve that is left open doesn't hide an idle" {
  var bench = lost_closing()
  bench.note(620.0, "valve head1 closed")
  expect idle_before(626.75, bench) == :short
  expect idle_before(627.0, bench) == long(10m, false)
}

test "a rinse that a lost closing joins to the action before it doesn't hide an idle" {
  var bench = lost_closing()

  // If the pump never rests for long, that opening looks like cleaning.
  if each(false, true) {
    for round in 1..18 { bench.run(50.0 * F64(round), "refill", [:pumped(5.0, 0.0)]) }
  }

  bench.run(926.75, "head1", rinse)
  expect idle_before(987.0, bench) == long(15m, true)
  expect idle_before(987.25, bench) == :short
}

test "an action counts as one use of its head unless it's dry for over a minute" {
  dry = each(60.0, 60.25)
  var bench = Bench.new()
  bench.run(0.0, "head1", [:pumped(2.0, 8.0), :pumped(dry, 0.0)])
  expect idle_before(602.0, bench) == if dry == 60.0 { :short } else { long(10m, false) }
}
