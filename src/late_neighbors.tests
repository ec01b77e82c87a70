// A push that had shown itself to be coffee or a rinse stays that when a neighbor slows its end.
import server/scenarios
import ./machine { Machine }
import ./pushes { Pace }
import ./testing/bench { Bench, halves, quick_pre_wet, recorded }
import ./testing/command { report_on, with_tool }
import ./testing/meters { rush, silence, steady, usual_shot }
import ./testing/outlines { first_opening, outline }
import ./testing/printed { section }

// Times are in half seconds, and a flow is the pulses in each, which is also its ml/s.
type Halves = Int where 1 <= it <= 40
type Flow = Int where 0 <= it <= 9
type Slack = Int where 0 <= it <= 12

fn digits_of(stages: [(Int, Int)]) -> Text {
  stages.map(((length, flow)) => "{flow}".repeat(length)).join("")
}

test "coffee stays coffee, and a rinse a rinse, however a neighbor slows the end" (
  more: Halves,
  slowed: Halves,
  flow: Flow,
  slack: Slack,
) {
  is_coffee = each(true, false)
  usual = if is_coffee { 2 } else { 7 }
  shown = digits_of([(6, 7), (13 + more, usual)])

  // The neighbor closes as much as 2.5 s before this head does, or after it.
  var bench = Bench.new()
  bench.replay(0.0, "head1", shown + digits_of([(slowed, min(flow, usual))]))
  closed = shown.size + max(slowed + slack - 5, 1)
  bench.pump(halves(shown.size), halves(closed), each("refill", "head2"))
  expect first_opening(bench).pattern(Machine {}) == if is_coffee { :brewed } else { :flushed }
}

table Other | label: Str | uses_pump: Bool {
  refill    | "refill"   | true
  head      | "head2"    | true
  wand      | "wand1"    | false
}

fn pace_alone(digits: Str) -> Pace {
  var bench = Bench.new()
  bench.replay(0.0, "head1", digits)
  first_opening(bench).pushes[0].pace
}

// README.md's rules for late neighbors, by replaying the push without them, cut short.
fn modeled_pace(digits: Str, openings: [(Other, Int, Int)]) -> Pace {
  var pace = pace_alone(digits)
  for (other, opened, closed) in openings {
    if not other.uses_pump or opened <= 0 or opened >= digits.size { continue }
    if closed <= digits.size - 6 { continue }
    then = pace_alone(digits[..opened])
    ml = F64(digits.bytes[..opened].sum(digit => Int(digit - '0'))) / 2.0
    if then is :free and ml > 50.0 { return :free }
    if pace is :blocked and then is :resisted and opened >= 20 and ml > 25.0 { pace = :resisted }
  }

  pace
}

test "a push among any neighbors is judged as a plain model does" (
  stages: [(Halves, Flow); 3],
  others: List<(Other, Halves, Halves)>,
) {
  digits =
    digits_of(stages.map(((length, flow)) => (Int(length), Int(flow)))) + each("", silence(3.0))

  // Each outlet's openings are laid out backward from just after the push's end.
  var bench = Bench.new(), before = [digits.size + 4; 3], openings = List<(Other, Int, Int)>()
  for (other, gap, length) in others {
    closed = before[Int(other)] - gap
    before[Int(other)] = closed - length
    bench.pump(halves(closed - length), halves(closed), other.label)
    openings.push((other, closed - length, closed))
  }

  bench.replay(0.0, "head1", digits)
  expect first_opening(bench).pushes.map(push => push.pace) == [modeled_pace(digits, openings)]
}

// The pace of a push that ends with 5 s of no flow, which a refill begins.
fn pace_when_starved(stages: [(Int, Int)], refill_length: Int = 10) -> Pace {
  shown = digits_of(stages)
  var bench = Bench.new()
  bench.replay(0.0, "head1", shown + digits_of([(10, 0)]))
  bench.pump(halves(shown.size), halves(shown.size + refill_length), "refill")
  first_opening(bench).pushes[0].pace
}

test "before a late neighbor, coffee has to show 10 s and over 25 ml, and a rinse over 50 ml" {
  expect pace_when_starved([(20, 3)]) == :resisted
  expect pace_when_starved([(19, 3)]) == :blocked
  expect pace_when_starved([(25, 2), (1, 1)]) == :resisted
  expect pace_when_starved([(25, 2)]) == :blocked
  expect pace_when_starved([(19, 5), (1, 6)]) == :free
  expect pace_when_starved([(20, 5)]) == :blocked
  expect pace_when_starved([(20, 3)], refill_length: 5) == :resisted
  expect pace_when_starved([(20, 3)], refill_length: 4) == :blocked
}

test "a neighbor that opens with the push, or for no time at all, isn't a late one" {
  var bench = Bench.new()
  bench.replay(0.0, "head1", digits_of([(20, 3), (4, 0), (1, 1), (1, 0)]))
  bench.pump(0.0, 15.0, "head2")
  bench.pump(10.5, 10.5, "refill")
  expect first_opening(bench).pushes[0].pace == :blocked
}

test "of two late neighbors, the one that saw free flow wins" {
  (first, second) = each(("refill", "head2"), ("head2", "refill"))
  var bench = Bench.new()
  bench.replay(0.0, "head1", digits_of([(16, 7), (10, 2), (10, 0)]))
  bench.pump(13.0, 18.0, second)
  expect first_opening(bench).pushes[0].pace == :resisted

  bench.pump(8.0, 18.0, first)
  expect first_opening(bench).pushes[0].pace == :free
}

test "the water before a late neighbor is the whole opening's, from its first moment" {
  var bench = Bench.new()
  bench.run(0.0, "head1", [
    :pumped(2.0, 7.0),
    :unpumped(5.0, 0.0),
    :pumped(11.0, 1.0),
    :pumped(5.0, 0.0),
  ])
  bench.run(18.0, "refill", [:pumped(5.0, 0.0)])
  expect first_opening(bench).pattern(Machine {}) == :blocked

  bench.note(0.0, "flow head1 1")
  expect first_opening(bench).pattern(Machine {}) == :brewed
}

test "a starved shot keeps its soak, but a short one needs its own 25 ml first" {
  seconds = each(26.0, 25.0)
  var bench = Bench.new()
  bench.run(0.0, "head1", quick_pre_wet)
  bench.run(7.0, "head1", [:pumped(seconds, 1.0), :pumped(5.0, 0.0)])
  bench.run(7.0 + seconds, "refill", [:pumped(5.0, 0.0)])
  expect outline(bench)
    == if seconds > 25.0 {
      ["head1 shot 38s 80", "refill refill 5s 0"]
    } else {
      ["head1 rinse 2s 28", "head1 blocked 30s 50", "refill refill 5s 0"]
    }
}

test "a shot that a refill starves at its end is a disturbed shot" with scenarios {
  with_tool(() => {
    starved = "0010000100"  // These are 5 s at 0.2 ml/s.
    var bench = recorded([(0.0, "head1", usual_shot + starved)])
    bench.pump(27.0, 34.0, "refill")
    report = report_on(bench)
    expect section(report, "Actions") == """
          start                     outlet  action  seconds  pulses  line
      #1  1970-01-01T00:00:00.000Z  head1   shot       32.0     116     2
      #2  1970-01-01T00:00:27.000Z  refill  refill      7.0       0    58
      """
    expect section(report, "Shot #1 on head1 at 1970-01-01T00:00:00.000Z: 32.0 s, 58.0 ml") == """
      phase       from  seconds    ml  ml/s  °C
      fill         0.0      3.0  21.0  7.00   -
      extraction   3.0     29.0  37.0  1.28   -
      overlapped #2 refill for 5.0 s (extraction): 0.20 ml/s during it, 1.50 otherwise
      too near the log's start to tell if it followed an idle
      """
    expect section(report, "Medians on head1 (no undisturbed shot to compare with)") == """
                     shots  seconds      ml    extraction ml/s    °C
      overlapped         1     32.0    58.0               1.28     -
        with refill      1     32.0    58.0               1.28     -
      idle unknown       1     32.0    58.0               1.28     -
      """
  })
}

test "a rinse that a refill slows at its end is still a rinse" with scenarios {
  with_tool(() => {
    var bench = recorded([(0.0, "head1", steady(8.0, 7.0) + steady(4.0, 4.0))])
    bench.pump(8.0, 14.0, "refill")
    expect section(report_on(bench), "Actions") == """
          start                     outlet  action  seconds  pulses  line
      #1  1970-01-01T00:00:00.000Z  head1   rinse      12.0     144     2
      #2  1970-01-01T00:00:08.000Z  refill  refill      6.0       0    20
      """
  })
}

test "a refill doesn't excuse a push that had shown no coffee, or had stopped" with scenarios {
  with_tool(() => {
    backflushed = rush + silence(11.0)
    var cleaning = recorded([(0.0, "head1", backflushed), (24.0, "head1", backflushed)])
    cleaning.pump(2.0, 15.0, "refill")
    cleaning.pump(34.0, 40.0, "refill")
    expect section(report_on(cleaning), "Actions") == """
          start                     outlet  action               seconds  pulses  line
      #1  1970-01-01T00:00:00.000Z  head1   cleaning (2 pushes)     38.0      84     2
      #2  1970-01-01T00:00:02.000Z  refill  refill                  13.0       0     8
      #3  1970-01-01T00:00:34.000Z  refill  refill                   6.0       0    22
      """

    var choked = recorded([(0.0, "head1", rush + steady(8.0, 1.0) + silence(10.0))])
    choked.pump(17.0, 23.0, "refill")
    expect section(report_on(choked), "Actions") == """
          start                     outlet  action   seconds  pulses  line
      #1  1970-01-01T00:00:00.000Z  head1   blocked     21.0      58     2
      #2  1970-01-01T00:00:17.000Z  refill  refill       6.0       0    26
      """
  })
}

test "a shot isn't taken for a rinse because another head starts during its fill" with scenarios {
  with_tool(() => {
    bench = recorded([(0.0, "head1", usual_shot), (2.0, "head2", usual_shot)])
    expect section(report_on(bench), "Actions") == """
          start                     outlet  action  seconds  pulses  line
      #1  1970-01-01T00:00:00.000Z  head1   shot       27.0     114     2
      #2  1970-01-01T00:00:02.000Z  head2   shot       27.0     114     8
      """
  })
}
