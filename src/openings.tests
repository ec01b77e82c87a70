// What a whole opening is taken for. Its stalls beside a neighbor are in stalls.tests.
import ./testing/bench { Bench, Stage, backflush, rinse, shot }
import ./testing/outlines { first_opening, first_opening_in }

fn pattern_of(stages: [Stage]) -> Pattern {
  var bench = Bench.new()
  bench.run(0.0, "head1", stages)
  first_opening(bench).pattern(Machine {})
}

test "tells coffee from free water and from a blocked outlet" {
  expect pattern_of(shot) == :brewed
  expect pattern_of(rinse) == :flushed
  expect pattern_of([:pumped(30.0, 8.0)]) == :flushed
  expect pattern_of(backflush) == :blocked
  expect pattern_of([:pumped(3.0, 2.0)]) == :wetted
  expect pattern_of([:unpumped(3.0, 0.0)]) == :unclear
}

test "slow, fast and late shots are all brewed" {
  expect pattern_of([:pumped(3.0, 7.0), :pumped(40.0, 0.5)]) == :brewed
  expect pattern_of([:pumped(3.0, 7.0), :pumped(10.0, 4.0)]) == :brewed
  expect pattern_of([:pumped(3.0, 7.0), :pumped(8.0, 0.0), :pumped(20.0, 1.5)]) == :brewed
}

test "a shot needs a push of 10 s that ends under 4.5 ml/s, and over 25 ml" {
  expect pattern_of([:pumped(10.0, 3.0)]) == :brewed
  expect pattern_of([:pumped(9.75, 3.0)]) == :wetted
  expect pattern_of([:pumped(6.0, 7.0), :pumped(3.5, 3.0)]) == :unclear
  expect pattern_of([:pumped(12.75, 2.0)]) == :brewed
  expect pattern_of([:pumped(12.5, 2.0)]) == :wetted
  expect pattern_of([:pumped(12.0, 4.5)]) == :flushed
}

test "a blind basket that weeps, or is large, is still blocked" {
  expect pattern_of([:pumped(3.0, 7.0), :pumped(60.0, 0.125)]) == :blocked
  expect pattern_of([:pumped(6.0, 7.0), :pumped(20.0, 0.0)]) == :blocked
}

test "a valve may be held open through a soak, but not for ever" {
  expect pattern_of(backflush + [:unpumped(60.0, 0.0), :pumped(20.0, 1.5)]) == :brewed
  expect pattern_of(backflush + [:unpumped(61.0, 0.0), :pumped(20.0, 1.5)]) == :unclear
  expect pattern_of(shot + [:unpumped(61.0, 0.0)]) == :unclear
}

test "a shot may go 2 minutes without water, and cleaning any time at all" {
  stall = each(60.0, 60.25)
  wetting: List<Stage> = [:pumped(2.0, 7.0), :pumped(stall, 0.0), :unpumped(59.75, 0.0)]
  expect pattern_of(wetting + [:pumped(20.0, 2.0)])
    == if stall == 60.0 { :brewed } else { :unclear }
  expect pattern_of(wetting + [:pumped(200.0, 0.0)]) == :blocked
}

test "a second blocked push rules out coffee" {
  rest: List<Stage> = [:unpumped(3.0, 0.0)]
  expect pattern_of(backflush + rest + backflush + rest + shot) == :blocked
}

test "an opening that the log cuts off is unclear" {
  var bench = Bench.new()
  bench.run(0.0, "head1", shot)
  log = bench.events()
  opening = first_opening_in(History.of(log[..log.size - 2]))
  expect opening.pattern(Machine {}) == :unclear
}
