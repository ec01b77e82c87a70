// Tight rows: backflushes against a leaking basket, which are known by their rhythm.
import server/scenarios
import ./report { write }
import ./testing/bench {
  Bench, Round, Stage, backflush, quarters, quick_pre_wet, recorded, rinse, ristretto, soaked_shot,
}
import ./testing/command { report_on, with_tool }
import ./testing/meters { rush, steady }
import ./testing/outlines { kinds_with_pause, timeline_of }
import ./testing/printed { rows_of, section }

// A push that takes in 21 ml and then leaks.
fn leaking(seconds: F64, flow: F64 = 1.0) -> List<Stage> {
  [:pumped(3.0, 7.0), :pumped(seconds - 3.0, flow)]
}

test "a tight row takes three pushes of 5 to 20 s, at most 1 ml/s and at most 15 s apart" {
  tight = leaking(12.0)
  expect kinds_with_pause(15.0, [tight, tight]) == "shot shot"
  expect kinds_with_pause(15.0, [tight, tight, tight]) == "cleaning"
  expect kinds_with_pause(15.25, [tight, tight, tight]) == "shot shot shot"
  expect kinds_with_pause(15.0, [tight, leaking(20.0), tight]) == "cleaning"
  expect kinds_with_pause(15.0, [tight, leaking(20.25), tight]) == "shot shot shot"
  expect kinds_with_pause(15.0, [tight, leaking(5.0, 0.5), tight]) == "cleaning"
  expect kinds_with_pause(15.0, [tight, leaking(4.75, 0.5), tight]) == "shot unclear shot"
  expect kinds_with_pause(15.0, [tight, leaking(12.0, 7.0 / 6.0), tight]) == "shot shot shot"
}

test "a drip counts toward a tight push's flow" {
  dripping: List<Stage> = [:pumped(3.0, 8.0), :pumped(7.0, 0.0), :pumped(1.75, 2.0)]
  expect kinds_with_pause(15.0, [dripping, dripping, dripping]) == "shot shot shot"
}

test "a push of 5 s that isn't tight ends a tight row, but a briefer one or none doesn't" {
  tight = leaking(12.0)
  expect kinds_with_pause(4.0, [tight, tight, [:pumped(5.0, 8.0)], tight]) == "shot shot rinse shot"
  expect kinds_with_pause(4.0, [tight, tight, [:pumped(4.75, 8.0)], tight])
    == "cleaning rinse blocked"
  expect kinds_with_pause(4.0, [tight, tight, [:unpumped(1.0, 0.0)], tight])
    == "cleaning unclear blocked"
}

test "a row's 15 s are between its tight pushes, and a brief one isn't one of its three" {
  tight = leaking(12.0)
  expect kinds_with_pause(5.5, [tight, tight, rinse, tight]) == "cleaning rinse blocked"
  expect kinds_with_pause(5.75, [tight, tight, rinse, tight]) == "shot shot rinse shot"

  // With no row, the brief opening is the second shot's pre-wet.
  expect kinds_with_pause(4.0, [tight, leaking(4.75, 0.5), tight]) == "shot shot"
}

test "tight pushes on different heads make no row" {
  var bench = Bench.new()
  for round in 0..4 {
    bench.run(13.0 * F64(round), "head{1 + round % 2}", leaking(12.0))
  }

  expect timeline_of(bench).actions.map(action => action.kind) == [:shot, :shot, :shot, :shot]
}

test "a slow extraction of up to 20 s may begin a tight row" {
  expect kinds_with_pause(5.0, [quick_pre_wet, ristretto, backflush, backflush]) == "rinse cleaning"
}

test "the end of a tight row is never a pre-wet, whether or not the valve closes" {
  tight = leaking(12.0)
  expect kinds_with_pause(4.0, [tight, tight, tight, soaked_shot]) == "cleaning shot"
  expect kinds_with_pause(4.0, [tight, tight, [:unpumped(1.0, 0.0)], tight, soaked_shot])
    == "cleaning unclear blocked shot"
  expect kinds_with_pause(4.0, [tight, tight, tight + [:unpumped(4.0, 0.0)] + soaked_shot])
    == "cleaning"
}

test "no neighbor excuses a push in a tight row, whether it looked like coffee or a rinse" {
  starved: List<Stage> = [:pumped(12.0, each(3.0, 7.0)), :pumped(5.0, 0.0)]
  var bench = Bench.new()
  for start in [0.0, 30.0, 60.0] {
    bench.run(start, "head1", starved)
    bench.run(start + 12.0, "refill", [:pumped(5.0, 0.0)])
  }

  expect timeline_of(bench).actions.map(action => action.kind)
    == [:cleaning, :refill, :refill, :refill]
}

// Times are in quarters of a second.
type TightLength = Int where 20 <= it <= 80
type AnyIntake = Int where 0 <= it <= 60  // This is in ml.
type Quarters = Int where 1 <= it <= 160
type ShortRest = Int where 2 <= it <= 60

// In hundredths of a ml/s. In a short push, whole pulses can make 0.76 read as more than 1.
type SmallLeak = Int where 0 <= it <= 75

type TightPush {
  length: TightLength,
  ml: AnyIntake,
  leak: SmallLeak,
  rest: ShortRest,
  stays_open: Bool,
}

test "three or more tight pushes are one cleaning cycle, valve open or closed, beside a refill" (
  first: [TightPush; 3],
  more: List<TightPush>,
  refill_opens: Quarters?,
) {
  pushes = first.list() + more
  var bench = Bench.new()
  if refill_opens is some(at) { bench.note(quarters(at), "valve refill open") }
  bench.run_rounds("head1", pushes.map(push => Round {
    stages: [
      :pumped(3.0, F64(push.ml) / 3.0),
      :pumped(quarters(push.length) - 3.0, F64(push.leak) / 100.0),
    ],
    rest: quarters(push.rest),
    stays_open: push.stays_open,
  }))

  own = rows_of(write(bench.events(), Machine {}), "Actions").filter(row => row[2] == "head1")
  expect own.map(row => row[3..row.size - 3].join(" ")) == ["cleaning ({pushes.size} pushes)"]
}

// Times are in quarters of a second. Two brief pushes and their three rests take at most 15 s.
type BriefLength = Int where 1 <= it < 20
type Rest = Int where 2 <= it <= 7
type AnyFlow = Int where 0 <= it <= 8

type Brief { length: BriefLength, flow: AnyFlow, by_refill: Bool, rest: Rest, stays_open: Bool }
type Briefs = List<Brief> where it.size <= 2
type Backflush { length: TightLength, rest: Rest, stays_open: Bool, then: Briefs }

test "whoever pumps briefly between tight pushes, just those are a row, and none is coffee" (
  first: [Backflush; 3],
  more: List<Backflush>,
) {
  var bench = Bench.new(), now = 0.0, is_tight = List<Bool>()
  var rounds = List<Round>()
  for round in first.list() + more {
    (length, rest) = (quarters(round.length), quarters(round.rest))
    now += length + rest
    stages = leaking(length, 0.6) + [:unpumped(rest, 0.0)]
    rounds.push(Round { stages, stays_open: round.stays_open })
    is_tight.push(true)
    for brief in round.then {
      (seconds, wait, flow) = (quarters(brief.length), quarters(brief.rest), F64(brief.flow))
      if brief.by_refill { bench.run(now, "refill", [:pumped(seconds, 0.0)]) }
      own: Stage = if brief.by_refill { :unpumped(seconds, flow) } else { :pumped(seconds, flow) }
      now += seconds + wait
      rounds.push(Round { stages: [own, :unpumped(wait, 0.0)], stays_open: brief.stays_open })
      is_tight.push(false)
    }
  }

  bench.run_rounds("head1", rounds)
  own = timeline_of(bench).actions.filter(action => action.outlet == :head(1))
  pushes = own.flat_map(action => action.openings.flat_map(opening => opening.pushes))
  expect own.count(action => action.kind is :shot) == 0
  expect pushes.map(push => push.is_in_tight_row) == is_tight
}

test "five pushes against a basket that leaks 0.6 ml/s are cleaning" with scenarios {
  with_tool(() => {
    drips = "010101101011010110"  // These are 9 s at about 0.6 ml/s.
    pushed = steady(2.0, 7.0) + steady(1.0, 8.0) + drips
    bench = recorded([5.0, 27.0, 49.0, 71.0, 93.0].map(start => (start, "head1", pushed)))
    report = report_on(bench)
    expect section(report, "Actions") == """
          start                     outlet  action               seconds  pulses  line
      #1  1970-01-01T00:00:05.000Z  head1   cleaning (5 pushes)    100.0     270     2
      """
    expect section(report, "Totals").contains("shot (coffee served)      0       0    0.0")
  })
}

test "three tight pushes are cleaning, unless a rest is over 15 s" with scenarios {
  with_tool(() => {
    tight = rush + steady(17.0, 1.0)
    bench = recorded([5.0, 40.0, 75.0, 200.0, 235.0, 270.5].map(start => (start, "head1", tight)))
    expect section(report_on(bench), "Actions") == """
          start                     outlet  action               seconds  pulses  line
      #1  1970-01-01T00:00:05.000Z  head1   cleaning (3 pushes)     90.0     228     2
      #2  1970-01-01T00:03:20.000Z  head1   shot                    20.0      76   134
      #3  1970-01-01T00:03:55.000Z  head1   shot                    20.0      76   178
      #4  1970-01-01T00:04:30.500Z  head1   shot                    20.0      76   222
      """
  })
}

test "backflushes are cleaning though a refill pumps 0.25 s into one opening" with scenarios {
  with_tool(() => {
    var bench = recorded([])
    for start in [0.0, 22.0, 44.0, 66.0] {
      bench.run(start, "head1", [:unpumped(1.0, 0.0), :pumped(12.0, 0.0)])
      bench.meter(start + 1.0, "head1", rush + steady(9.0, 0.6))
    }

    bench.run(40.0, "refill", [:pumped(4.25, 0.0)])
    report = report_on(bench)
    expect section(report, "Actions") == """
          start                     outlet  action               seconds  pulses  line
      #1  1970-01-01T00:00:00.000Z  head1   cleaning (4 pushes)     79.0     208     2
      #2  1970-01-01T00:00:40.000Z  refill  refill                   4.3       0    42
      """
    expect section(report, "Totals").contains("shot (coffee served)      0       0    0.0")
  })
}

test "held-open backflushes are cleaning though a refill pumps in one rest" with scenarios {
  with_tool(() => {
    var bench = recorded([])
    round: List<Stage> = [:pumped(10.0, 0.0), :unpumped(10.0, 0.0)]
    bench.run(0.0, "head1", round + round + round + [:pumped(10.0, 0.0)])

    // Each push fills the basket for 2 s, and then it leaks for 8 s, or 16 reports.
    leak = steady(32.0, 0.6)
    for index, fill in [6.0, 2.0, 2.0, 2.0] {
      digits = steady(2.0, fill) + leak[16 * index..16 * index + 16]
      bench.meter(20.0 * F64(index), "head1", digits)
    }

    bench.run(33.0, "refill", [:pumped(2.0, 0.0)])
    report = report_on(bench)
    expect section(report, "Actions") == """
          start                     outlet  action               seconds  pulses  line
      #1  1970-01-01T00:00:00.000Z  head1   cleaning (4 pushes)     70.0      86     2
      #2  1970-01-01T00:00:33.000Z  refill  refill                   2.0       0    34
      """
    expect section(report, "Totals").contains("shot (coffee served)      0       0   0.0")
  })
}
