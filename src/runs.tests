import ./testing/bench { Bench, Stage, backflush, rinse, shot }
import ./history { Reading }
import ./rows

fn first_run_in(history: History) -> Run {
  tight_rows = rows.tight_rows(:head(1), history, Machine {})
  Run.of(:head(1), history.tracks[:head(1)].openings[0], tight_rows, history, Machine {})
}

fn first_run(bench: Bench) -> Run { first_run_in(History.of(bench.events())) }

fn pattern_of(stages: [Stage]) -> Pattern {
  var bench = Bench.new()
  bench.run(0.0, "head1", stages)
  first_run(bench).pattern(Machine {})
}

test "tells coffee from free water and from a blocked outlet" {
  expect pattern_of(shot) == :brewed
  expect pattern_of(rinse) == :flushed
  expect pattern_of([:pumped(30.0, 8.0)]) == :flushed
  expect pattern_of(backflush) == :blocked
  expect pattern_of([:pumped(3.0, 2.0)]) == :wetted
  expect pattern_of([:unpumped(3.0, 0.0)]) == :unclear
}

test "slow, fast and late shots are all brewed" {
  expect pattern_of([:pumped(3.0, 7.0), :pumped(40.0, 0.5)]) == :brewed
  expect pattern_of([:pumped(3.0, 7.0), :pumped(10.0, 4.0)]) == :brewed
  expect pattern_of([:pumped(3.0, 7.0), :pumped(8.0, 0.0), :pumped(20.0, 1.5)]) == :brewed
}

test "a shot needs a push of 10 s that ends under 4.5 ml/s, and over 25 ml" {
  expect pattern_of([:pumped(10.0, 3.0)]) == :brewed
  expect pattern_of([:pumped(9.75, 3.0)]) == :wetted
  expect pattern_of([:pumped(6.0, 7.0), :pumped(3.5, 3.0)]) == :unclear
  expect pattern_of([:pumped(12.75, 2.0)]) == :brewed
  expect pattern_of([:pumped(12.5, 2.0)]) == :wetted
  expect pattern_of([:pumped(12.0, 4.5)]) == :flushed
}

test "a blind basket that weeps, or is large, is still blocked" {
  expect pattern_of([:pumped(3.0, 7.0), :pumped(60.0, 0.125)]) == :blocked
  expect pattern_of([:pumped(6.0, 7.0), :pumped(20.0, 0.0)]) == :blocked
}

test "a valve may be held open through a soak, but not for ever" {
  expect pattern_of(backflush + [:unpumped(60.0, 0.0), :pumped(20.0, 1.5)]) == :brewed
  expect pattern_of(backflush + [:unpumped(61.0, 0.0), :pumped(20.0, 1.5)]) == :unclear
  expect pattern_of(shot + [:unpumped(61.0, 0.0)]) == :unclear
}

test "a shot may go 2 minutes without water, and cleaning any time at all" {
  stall = each(60.0, 60.25)
  wetting: List<Stage> = [:pumped(2.0, 7.0), :pumped(stall, 0.0), :unpumped(59.75, 0.0)]
  expect pattern_of(wetting + [:pumped(20.0, 2.0)])
    == if stall == 60.0 { :brewed } else { :unclear }
  expect pattern_of(wetting + [:pumped(200.0, 0.0)]) == :blocked
}

test "a second blocked push rules out coffee" {
  rest: List<Stage> = [:unpumped(3.0, 0.0)]
  expect pattern_of(backflush + rest + backflush + rest + shot) == :blocked
}

test "a run that the log cuts off is unclear" {
  var bench = Bench.new()
  bench.run(0.0, "head1", shot)
  log = bench.events()
  run = first_run_in(History.of(log[..log.size - 2]))
  expect run.pattern(Machine {}) == :unclear
}

test "a push is only this head's share of a pump run" {
  var bench = Bench.new()
  bench.run(0.0, "head2", shot)
  bench.run(10.0, "head1", rinse)
  span = Span { start: Moment.from_seconds(10), end: Moment.from_seconds(14) }
  expect first_run(bench).pushes == [Push { span, pace: :free }]
}

// Times are in half seconds from here on, and a flow is the pulses in each, which is also its ml/s.
type Halves = Int where 1 <= it <= 40
type Flow = Int where 0 <= it <= 9
type Slack = Int where 0 <= it <= 12

fn digits_of(stages: [(Int, Int)]) -> Text {
  stages.map(((length, flow)) => "{flow}".repeat(length)).join("")
}

fn Bench.hold_open(edit self, start: Int, outlet: Str, length: Int) {
  @replay(F64(start) / 2.0, outlet, "0".repeat(length))
}

test "coffee stays coffee, and a rinse a rinse, however a neighbor slows the end" (
  more: Halves,
  slowed: Halves,
  flow: Flow,
  slack: Slack,
) {
  is_coffee = each(true, false)
  usual = if is_coffee { 2 } else { 7 }
  shown = digits_of([(6, 7), (13 + more, usual)])

  // The neighbor closes as much as 2.5 s before this head does, or after it.
  var bench = Bench.new()
  bench.replay(0.0, "head1", shown + digits_of([(slowed, min(flow, usual))]))
  bench.hold_open(shown.size, each("refill", "head2"), max(slowed + slack - 5, 1))
  expect first_run(bench).pattern(Machine {}) == if is_coffee { :brewed } else { :flushed }
}

table Other | label: Str | uses_pump: Bool {
  refill    | "refill"   | true
  head      | "head2"    | true
  wand      | "wand1"    | false
}

fn pace_alone(digits: Str) -> Pace {
  var bench = Bench.new()
  bench.replay(0.0, "head1", digits)
  first_run(bench).pushes[0].pace
}

// README.md's rules for late neighbors, by replaying the push without them, cut short.
fn modeled_pace(digits: Str, openings: [(Other, Int, Int)]) -> Pace {
  var pace = pace_alone(digits)
  for (other, opened, closed) in openings {
    if not other.uses_pump or opened <= 0 or opened >= digits.size { continue }
    if closed <= digits.size - 6 { continue }
    then = pace_alone(digits[..opened])
    ml = F64(digits.bytes[..opened].sum(digit => Int(digit - '0'))) / 2.0
    if then is :free and ml > 50.0 { return :free }
    if pace is :blocked and then is :resisted and opened >= 20 and ml > 25.0 { pace = :resisted }
  }

  pace
}

test "a push among any neighbors is judged as a plain model does" (
  stages: [(Halves, Flow); 3],
  others: List<(Other, Halves, Halves)>,
) {
  digits = digits_of(stages.map(((length, flow)) => (Int(length), Int(flow)))) + each("", "000000")

  // Each outlet's openings are laid out backward from just after the push's end.
  var bench = Bench.new(), before = [digits.size + 4; 3], openings = List<(Other, Int, Int)>()
  for (other, gap, length) in others {
    closed = before[Int(other)] - gap
    before[Int(other)] = closed - length
    bench.hold_open(closed - length, other.label, length)
    openings.push((other, closed - length, closed))
  }

  bench.replay(0.0, "head1", digits)
  expect first_run(bench).pushes.map(push => push.pace) == [modeled_pace(digits, openings)]
}

// The pace of a push that ends with 5 s of no flow, which a refill begins.
fn pace_when_starved(stages: [(Int, Int)], refill_length: Int = 10) -> Pace {
  shown = digits_of(stages)
  var bench = Bench.new()
  bench.replay(0.0, "head1", shown + digits_of([(10, 0)]))
  bench.hold_open(shown.size, "refill", refill_length)
  first_run(bench).pushes[0].pace
}

test "before a late neighbor, coffee has to show 10 s and over 25 ml, and a rinse over 50 ml" {
  expect pace_when_starved([(20, 3)]) == :resisted
  expect pace_when_starved([(19, 3)]) == :blocked
  expect pace_when_starved([(25, 2), (1, 1)]) == :resisted
  expect pace_when_starved([(25, 2)]) == :blocked
  expect pace_when_starved([(19, 5), (1, 6)]) == :free
  expect pace_when_starved([(20, 5)]) == :blocked
  expect pace_when_starved([(20, 3)], refill_length: 5) == :resisted
  expect pace_when_starved([(20, 3)], refill_length: 4) == :blocked
}

test "a neighbor that opens with the push, or for no time at all, isn't a late one" {
  var bench = Bench.new()
  bench.replay(0.0, "head1", digits_of([(20, 3), (4, 0), (1, 1), (1, 0)]))
  bench.hold_open(0, "head2", 30)
  bench.hold_open(21, "refill", 0)
  expect first_run(bench).pushes[0].pace == :blocked
}

test "of two late neighbors, the one that saw free flow wins" {
  (first, second) = each(("refill", "head2"), ("head2", "refill"))
  var bench = Bench.new()
  bench.replay(0.0, "head1", digits_of([(16, 7), (10, 2), (10, 0)]))
  bench.hold_open(26, second, 10)
  expect first_run(bench).pushes[0].pace == :resisted

  bench.hold_open(16, first, 20)
  expect first_run(bench).pushes[0].pace == :free
}

test "the water before a late neighbor is the whole opening's, from its first moment" {
  var bench = Bench.new()
  bench.run(0.0, "head1", [
    :pumped(2.0, 7.0),
    :unpumped(5.0, 0.0),
    :pumped(11.0, 1.0),
    :pumped(5.0, 0.0),
  ])
  bench.run(18.0, "refill", [:pumped(5.0, 0.0)])
  expect first_run(bench).pattern(Machine {}) == :blocked

  bench.note(0.0, "flow head1 1")
  expect first_run(bench).pattern(Machine {}) == :brewed
}

// These times are in milliseconds.
type Period = Int where 200 <= it <= 500
type Offset = Int where 1 <= it <= 500
type RinseLength = Int where 1000 <= it <= 15000
type Surplus = Int where 0 <= it <= 300  // This is in hundredths of a ml/s.

test "a steady rinse is free whatever its meter's clock, even if a late neighbor then slows it" (
  period: Period,
  offset: Offset,
  length: RinseLength,
  surplus: Surplus,
) {
  is_slowed = each(false, true)
  steady = length + if is_slowed { 11000 } else { 0 }
  end = steady + if is_slowed { 4000 } else { 0 }

  // The reports may be short of one pulse, so the flow is above 4.5 ml/s by at least that.
  window = if steady < 3000 { Int(steady) } else { min(steady / 3, 3000) }
  flow = 450 + 50000.ceil_div(window - period) + surplus

  var bench = Bench.new(), reported = 0
  bench.pump(0.0, F64(end) / 1000.0, "head1")
  if is_slowed {
    bench.pump(F64(steady) / 1000.0, F64(end) / 1000.0, "refill")
  }

  for at in min(offset, period)..end + period by period {
    pulses = (flow * min(at, steady) + 200 * (at.clamp(steady, end) - steady)) / 50000
    bench.notes.push((at, "flow head1 {pulses - reported}"))
    reported = pulses
  }

  expect first_run(bench).pushes.map(push => push.pace) == [:free]
}

// The pace of a push from 0 with these reports, each a time in milliseconds and its pulses.
fn pace_with(reports: [(Int, Int)], end: Int, machine: Machine = Machine {}) -> Pace {
  readings =
    reports.map(((at, pulses)) => Reading { line: 1, at: Moment.from_ms(at), pulses: u16(pulses) })
  push = Span { start: Moment.from_ms(0), end: Moment.from_ms(end) }
  final_pace(Opening { line: 1, span: push, readings }, push, machine)
}

test "a push is free if a report came in its last 0.5 s, and its reports show 4.5 ml/s" {
  expect pace_with([(1000, 9), (2000, 9)], 2499) == :free
  expect pace_with([(1000, 9), (2000, 9)], 2500) == :resisted
  expect pace_with([(1000, 9), (2001, 9)], 2499) == :resisted

  // The time runs from the report before, or from the push's start if that's later.
  expect pace_with([(7112, 1), (10000, 26)], 10400) == :free
  expect pace_with([(7111, 1), (10000, 26)], 10400) == :resisted
  expect pace_with([(-400, 1), (2000, 18)], 2400) == :free
  expect pace_with([(0, 1), (2000, 17)], 2400) == :resisted
}

test "a stall is still blocked, however little --free-flow asks" {
  expect pace_with([(9000, 1), (11600, 1)], 12000, Machine { free_flow: 0.19 }) == :blocked
}
