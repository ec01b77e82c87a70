import ./events { Change }

fn span(start_ms: Int, end_ms: Int) -> Span {
  Span { start: Moment.from_ms(start_ms), end: Moment.from_ms(end_ms) }
}

fn history_of(changes: [(Int, Change)]) -> History {
  var log = List<Event>()
  for index, (ms, change) in changes {
    log.push(Event { line: index + 1, at: Moment.from_ms(ms), change })
  }

  History.of(log)
}

test "a pulse belongs to its own valve's opening, or to one that has just closed" {
  history = history_of([
    (0, :flow(:head(1), 1)),
    (1000, :valve(:head(1), true)),
    (1500, :flow(:head(1), 2)),
    (1500, :flow(:head(2), 4)),
    (2000, :valve(:head(1), false)),
    (3000, :flow(:head(1), 8)),
    (3001, :flow(:head(1), 16)),
  ])
  track = history.tracks[:head(1)]
  expect track.openings.map(opening => total_pulses(opening.readings)) == [10]
  expect total_pulses(track.strays) == 17
  expect total_pulses(history.tracks[:head(2)].strays) == 4
  expect track.openings[0].pulses_in(span(1000, 1500)) == 2
  expect track.openings[0].pulses_in(span(1500, 2000)) == 0
}

test "a repeated state changes nothing, and the log's end cuts off an open valve" {
  history = history_of([
    (0, :valve(:refill, false)),
    (1000, :valve(:refill, true)),
    (2000, :valve(:refill, true)),
    (3000, :valve(:refill, false)),
    (4000, :valve(:refill, false)),
    (5000, :valve(:refill, true)),
    (6000, :temperature(:boiler, 120.0)),
  ])
  expect history.tracks[:refill].openings == [
    Opening { line: 2, span: span(1000, 3000) },
    Opening { line: 6, span: span(5000, 6000), is_cut_off: true },
  ]
  expect history.temperatures[:boiler].map(sample => sample.line) == [7]
}

test "a pump run goes on through a restart, but not through a pause" {
  history = history_of([
    (0, :pump(false)),
    (1000, :pump(true)),
    (1500, :pump(true)),
    (2000, :pump(false)),
    (2499, :pump(true)),
    (4000, :pump(false)),
    (4200, :pump(false)),
    (4500, :pump(true)),
    (9000, :flow(:head(1), 0)),
  ])
  expect history.pump_runs == [span(1000, 4000), span(4500, 9000)]
  expect span(2000, 5000).overlaps(history.pump_runs) == [span(2000, 4000), span(4500, 5000)]
  expect span(4000, 4500).overlaps(history.pump_runs).is_empty()
}

type Tick = Int where 0 <= it <= 5  // This is in quarters of a second.
type Meter = Int where 1 <= it <= 2
type Signal = pump(Bool) | valve(Meter, Bool) | pulse(Meter)

fn log_of(signals: [(Tick, Signal)]) -> List<(Int, Change)> {
  var now = 0, log: List<(Int, Change)> = [(0, :pump(false))]
  for (ticks, signal) in signals {
    now += 250 * ticks
    log.push(
      (
        now,
        match signal {
          :pump(is_on) => :pump(is_on)
          :valve(head, is_open) => :valve(:head(head), is_open)
          :pulse(head) => :flow(:head(head), 1)
        },
      )
    )
  }

  log
}

// Each time that something was on: its first line, the line that ended it if any did, and its span.
fn times_on(log: [(Int, Change)], on: Change, off: Change) -> List<(Int, Int?, Span)> {
  var found = List<(Int, Int?, Span)>()
  for index, (ms, change) in log {
    was_on = log[..index].last_where(past => past.1 == on or past.1 == off)?.1 == on
    if change != on or was_on { continue }
    end = log[index..].find_where(next => next.1 == off).map(ahead => index + ahead)
    found.push((index + 1, end.map(at => at + 1), span(ms, log[end else log.size - 1].0)))
  }

  found
}

test "openings, and the pulses that they hold, are as a plain model says" (
  signals: List<(Tick, Signal)>,
) {
  log = log_of(signals)
  outlet = Outlet.head(each(1, 2))
  track = history_of(log).tracks.get(outlet) else Track {}
  expected = times_on(log, :valve(outlet, true), :valve(outlet, false))
  expect track.openings.map(opening => (Int(opening.line), opening.is_cut_off, opening.span))
    == expected.map(((line, end, open)) => (line, end is none, open))

  for index, (ms, change) in log {
    if change != :flow(outlet, 1) { continue }
    latest = expected.find_last_where(opening => opening.0 <= index)
    is_held = latest is some(at) and Moment.from_ms(ms - 1000) <= expected[at].2.end
    expect track.openings.find_where(held => held.readings.any(pulse => pulse.line == index + 1))
      == if is_held { latest } else { none }
  }
}

test "the pump runs while it's on, and through stops of under 0.5 s" (
  signals: List<(Tick, Signal)>,
) {
  log = log_of(signals)
  on = times_on(log, :pump(true), :pump(false)).map(time => time.2)
  starts = on.filter(own => not on.any(past => past.start < own.start < past.end + 500ms))
  ends = on.filter(own => not on.any(next => next.end > own.end > next.start - 500ms))
  found = history_of(log).pump_runs
  expect found.map(run => run.start) == Set.of(starts.map(run => run.start)).keys()
  expect found.map(run => run.end) == Set.of(ends.map(run => run.end)).keys()
}
