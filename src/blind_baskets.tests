// Pumping against a blind basket is cleaning, and never coffee. Tight rows are in rows.tests.
import time
import server/scenarios
import ./machine { Machine }
import ./report { write }
import ./testing/bench { Bench, Round, Stage, backflush, quarters, recorded, rinse, shot }
import ./testing/command { report_on, with_tool }
import ./testing/meters { steady }
import ./testing/outlines { outline }
import ./testing/printed { number_from_end, rows_of, section }

test "backflushes make one cleaning cycle, even beside a shot" {
  var bench = Bench.new()
  for round in 0..5 { bench.run(F64(round) * 18.0, "head1", backflush) }
  bench.run(5.0, "head2", shot)
  bench.run(85.0, "head1", rinse)
  expect outline(bench) == ["head1 cleaning 80s 140", "head2 shot 27s 114", "head1 rinse 4s 64"]
}

test "a long rest ends a cleaning cycle" {
  var bench = Bench.new()
  for start in [0.0, 38.0, 76.25] { bench.run(start, "head1", backflush) }
  expect outline(bench) == ["head1 cleaning 46s 56", "head1 blocked 8s 28"]
}

type Quarters = Int where 1 <= it <= 160
type Intake = Int where 0 <= it <= 24

// One push against a blind basket, which fills at any speed and may weep afterward.
type BlindPush { fill: Quarters, ml: Intake, stall: Quarters, weeps: Bool, rest: Quarters }

// Whether the meter shows just what it would for a short shot: a brief opening, a soak, and a long
// one, with over 25 ml between them and neither held for the 3 s that show a blocked outlet.
fn looks_like_short_shot(first: BlindPush, second: BlindPush) -> Bool {
  first.fill + first.stall < 40
    and first.rest <= 40
    and second.fill + second.stall >= 40
    and first.ml + second.ml > 25
    and max(first.stall, second.stall) < 12
}

test "no rhythm of pumping against a blind basket is served as coffee" (
  pushes: List<BlindPush>,
  other_head_brews: Bool,
  refills: List<Quarters>,
) {
  var bench = Bench.new(), start = 0, look_alikes = List<Text>()
  bench.note(0.0, "pump off")
  if other_head_brews { bench.run(0.0, "head2", shot) }
  for index, push in pushes {
    if pushes.get(index + 1) is some(next) and looks_like_short_shot(push, next) {
      length = 250ms * (push.fill + push.stall + push.rest + next.fill + next.stall)
      at = time.format_ms(Moment.from_ms(250 * start))
      look_alikes.push("{at} head1 shot {length.float_seconds().to_fixed(1)}")
    }

    // A refill may begin at any time in this push, and outlast it.
    if refills.get(index) is some(delay) and delay < push.fill + push.stall {
      rest = quarters(push.fill + push.stall - delay)
      bench.run(quarters(start + delay), "refill", [:pumped(rest + 0.25, 0.0)])
    }

    fill = quarters(push.fill)
    stall = quarters(push.stall)
    bench.run(quarters(start), "head1", [
      :pumped(fill, F64(push.ml) / fill),
      :pumped(stall, if push.weeps { 0.1 } else { 0.0 }),
    ])
    start += push.fill + push.stall + push.rest
  }

  report = write(bench.events(), Machine {})
  excused = rows_of(report, "Actions").filter(row => look_alikes.has(row[1..5].join(" ")))
  served = rows_of(report, "Totals")[0]
  count = number_from_end(served, 3) - excused.size
  pulses = number_from_end(served, 2) - excused.sum(row => number_from_end(row, 2))
  expect (count, pulses) == if other_head_brews { (1, 114) } else { (0, 0) }
}

type QuickFill = Int where 1 <= it <= 28
type AnyIntake = Int where 0 <= it <= 60

// In hundredths of a ml/s. The bench reports four times a second, which makes 0.29 look like 0.33.
type Weep = Int where 0 <= it <= 28

// One push against a blind basket of any size, which is full within 7 s.
type QuickPush { fill: QuickFill, ml: AnyIntake, stall: Quarters, rest: Quarters, stays_open: Bool }

test "a basket that fills within 7 s is never coffee, valve open or closed, beside anything" (
  pushes: List<QuickPush>,
  weep: Weep,
  others: List<(Bool, Quarters, Quarters)>,
) {
  var bench = Bench.new(), free_at = [0; 2], busy = List<(Int, Int)>()
  bench.note(0.0, "pump off")
  for (is_head, gap, length) in others {
    edit free = free_at[if is_head { 1 } else { 0 }]
    from = free + gap - 1
    bench.run(quarters(from), if is_head { "head2" } else { "refill" }, [
      :pumped(quarters(length), 0.0),
    ])
    free = from + length + 1
    busy.push((from, from + length))
  }

  var now = 0, rounds = List<Round>(), is_full = false
  for push in pushes {
    fill = quarters(push.fill)
    weeping = F64(weep) / 100.0
    stages: List<Stage> = [
      :pumped(fill, if is_full { weeping } else { F64(push.ml) / fill }),
      :pumped(quarters(push.stall), weeping),
    ]
    rounds.push(Round { stages, rest: quarters(push.rest), stays_open: push.stays_open })
    stopped = now + push.fill + push.stall
    now = stopped + push.rest

    // An open head takes in more water only if the pump has stopped, and let its pressure go.
    is_full =
      push.stays_open and (push.rest < 2 or busy.any(((from, to)) => from < now and stopped < to))
  }

  bench.run_rounds("head1", rounds)
  expect rows_of(write(bench.events(), Machine {}), "Totals")[0][3..] == ["0", "0", "0.0"]
}

type Leak = Int where 0 <= it <= 100  // This is in hundredths of a ml/s.
type Rounds = Int where 2 <= it <= 6

test "however a basket leaks, a cleaning program isn't coffee if --blind-ml covers an opening" (
  push: BlindPush,
  leak: Leak,
  rounds: Rounds,
) {
  fill = quarters(push.fill)
  leaking = F64(leak) / 100.0
  is_held_open = each(false, true)
  round = Round {
    stages: [:pumped(fill, F64(push.ml) / fill), :pumped(quarters(push.stall), leaking)],
    rest: quarters(push.rest),
    stays_open: is_held_open,
  }

  var bench = Bench.new()
  bench.run_rounds("head1", List.filled(rounds, round))
  intake = (F64(push.ml) + leaking * quarters(push.stall))
    * if is_held_open { F64(rounds) } else { 1.0 }
  report = write(bench.events(), Machine { blind_ml: intake + 0.01 })
  expect rows_of(report, "Totals")[0][3..] == ["0", "0", "0.0"]
}

test "a basket that weeps at 0.2 ml/s is cleaned, wherever its drips fall" {
  var bench = Bench.new()
  for round in 0..5 {
    drips = steady(15.0, 0.2)[round..round + 24]
    bench.replay(25.0 * F64(round), "head1", steady(3.0, 8.0) + drips)
  }

  report = write(bench.events(), Machine { blind_ml: each(25.0, 26.5) })
  expect rows_of(report, "Actions").map(row => row[3..6].join(" ")) == ["cleaning (5 pushes)"]
}

type Trickle = Int where 34 <= it <= 100  // This is in hundredths of a ml/s.

test "on a fine or a coarse meter, a weep is cleaning and a trickle is coffee" (
  weep: Weep,
  trickle: Trickle,
  first_length: Quarters,
) {
  ml_per_pulse = each(0.25, 0.5, 1.0)
  is_coffee = each(false, true)
  flow = F64(if is_coffee { Int(trickle) } else { Int(weep) }) / 100.0

  // The bench's pulses are 0.5 ml. Each push is a little longer, so its last pulses fall elsewhere.
  scale = 0.5 / ml_per_pulse

  // These rests are too long for a tight row, so the flow alone decides.
  rest = 15.25
  var bench = Bench.new(), start = 0.0
  for round in 0..12 {
    length = 7.0 + quarters(first_length + round)
    bench.run(start, "head1", [:pumped(4.0, 7.0 * scale), :pumped(length, flow * scale)])
    start += 4.0 + length + rest
  }

  rows = rows_of(write(bench.events(), Machine { ml_per_pulse }), "Actions")
  expect rows.map(row => row[3..row.size - 3].join(" "))
    == if is_coffee { List<Text>.filled(12, "shot") } else { ["cleaning (12 pushes)"] }
}

test "two long pushes against a leaking blind basket aren't a shot" with scenarios {
  with_tool(() => {
    leaking = steady(2.0, 6.0) + steady(10.0, 0.4)
    report = report_on(recorded([(0.0, "head1", leaking), (17.0, "head1", leaking)]))
    expect section(report, "Actions") == """
          start                     outlet  action   seconds  pulses  line
      #1  1970-01-01T00:00:00.000Z  head1   unclear     29.0      64     2
      """
  })
}
