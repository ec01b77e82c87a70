import ./events { Change }

fn span(start_ms: Int, end_ms: Int) -> Span {
  Span { start: Moment.from_ms(start_ms), end: Moment.from_ms(end_ms) }
}

fn history_of(changes: [(Int, Change)]) -> History {
  var log = List<Event>()
  for index, (ms, change) in changes {
    log.push(Event { line: index + 1, at: Moment.from_ms(ms), change })
  }

  History.of(log)
}

test "a pulse belongs to its own valve's opening, or to one that has just closed" {
  history = history_of([
    (0, :flow(:head(1), 1)),
    (1000, :valve(:head(1), true)),
    (1500, :flow(:head(1), 2)),
    (1500, :flow(:head(2), 4)),
    (2000, :valve(:head(1), false)),
    (3000, :flow(:head(1), 8)),
    (3001, :flow(:head(1), 16)),
  ])
  track = history.tracks[:head(1)]
  expect track.openings.map(opening => total_pulses(opening.readings)) == [10]
  expect total_pulses(track.strays) == 17
  expect total_pulses(history.tracks[:head(2)].strays) == 4
  expect track.openings[0].pulses_in(span(1000, 1500)) == 2
  expect track.openings[0].pulses_in(span(1500, 2000)) == 0
}

test "a repeated state changes nothing, and the log's end cuts off an open valve" {
  history = history_of([
    (0, :valve(:refill, false)),
    (1000, :valve(:refill, true)),
    (2000, :valve(:refill, true)),
    (3000, :valve(:refill, false)),
    (4000, :valve(:refill, false)),
    (5000, :valve(:refill, true)),
    (6000, :temperature(:boiler, 120.0)),
  ])
  expect history.tracks[:refill].openings == [
    Opening { line: 2, span: span(1000, 3000) },
    Opening { line: 6, span: span(5000, 6000), is_cut_off: true },
  ]
  expect history.temperatures[:boiler].map(sample => sample.line) == [7]
}

test "a pump run goes on through a restart, but not through a pause" {
  history = history_of([
    (0, :pump(false)),
    (1000, :pump(true)),
    (1500, :pump(true)),
    (2000, :pump(false)),
    (2499, :pump(true)),
    (4000, :pump(false)),
    (4200, :pump(false)),
    (4500, :pump(true)),
    (9000, :flow(:head(1), 0)),
  ])
  expect history.pump_runs == [span(1000, 4000), span(4500, 9000)]
  expect span(2000, 5000).overlaps(history.pump_runs) == [span(2000, 4000), span(4500, 5000)]
  expect span(4000, 4500).overlaps(history.pump_runs).is_empty()
}
