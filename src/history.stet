// Sorts a log's events into what each part of the machine did, without judging why.
import ./events { Celsius, Event, Outlet, Sensor, are_chronological }
import ./spans { Span, are_in_sequence, share_time }

// A meter coasts, and its last report comes late, so pulses this soon after a valve has closed
// belong to that opening.
const run_on = 1s

// Firmware may restart the pump as it passes between heads. A gap below this isn't a pause.
const pump_restart_gap = 500ms

// While water moves, a meter reports at least this often.
pub const report_period = 500ms

// One report from a flow meter.
pub data Reading { line: Size, at: Moment, pulses: u16 }

pub data Sample { line: Size, at: Moment, degrees: Celsius }

// The time from a valve's opening to its closing. If the log ends first, it's cut off there.
pub data Opening { line: Size, span: Span, readings: List<Reading> = [], is_cut_off: Bool = false }

// What happened at one outlet. The strays are the readings that came while its valve was closed.
pub data Track { openings: List<Opening> = [], strays: List<Reading> = [] }

pub data History {
  span: Span,
  pump_runs: List<Span>,
  tracks: Map<Outlet, Track>,
  temperatures: Map<Sensor, List<Sample>>,
}

pub spec fn times_logged(events: [Event], outlet: Outlet, reading: Reading) -> Int {
  events.count(event => {
    event == Event { line: reading.line, at: reading.at, change: :flow(outlet, reading.pulses) }
  })
}

pub spec fn Opening.times_held(self, reading: Reading) -> Int {
  @readings.count(held => held == reading)
}

pub spec fn Track.times_held(self, reading: Reading) -> Int {
  @openings.sum(opening => opening.times_held(reading)) + @strays.count(held => held == reading)
}

pub spec fn times_tracked(by_outlet: Map<Outlet, Track>, outlet: Outlet, reading: Reading) -> Int {
  if by_outlet.get(outlet) is some(track) { track.times_held(reading) } else { 0 }
}

pub spec fn are_in_time_order(readings: [Reading]) -> Bool {
  every later in 0..readings.size {
    every earlier in 0..later { readings[earlier].at <= readings[later].at }
  }
}

// It doesn't run backward, and its readings are in order, from its start until 1 s after its end.
pub spec fn Opening.is_orderly(self) -> Bool {
  @span.start <= @span.end
    and are_in_time_order(@readings)
    and every reading in @readings { @span.start <= reading.at <= @span.end + 1s }
}

// It has closed, and had its last reading, by that moment.
pub spec fn Opening.is_over_by(self, at: Moment) -> Bool {
  @span.end <= at and every reading in @readings { reading.at <= at }
}

pub spec fn follow_each_other(openings: [Opening]) -> Bool {
  (every opening in openings { opening.is_orderly() }) and every later in 0..openings.size {
    every earlier in 0..later { openings[earlier].is_over_by(openings[later].span.start) }
  }
}

// What the binary searches, here and in other modules, rely on.
pub spec fn History.is_orderly(self) -> Bool {
  are_in_sequence(@pump_runs) and every _, track in @tracks { follow_each_other(track.openings) }
}

// How a track stands when the log has been read as far as `now`.
spec fn Track.is_read_until(self, now: Moment, log_end: Moment) -> Bool {
  follow_each_other(@openings) and every index, opening in @openings {
    opening.span.start <= now
      and (every reading in opening.readings { reading.at <= now })
      and if opening.is_cut_off {
        index == @openings.size - 1 and opening.span.end == log_end
      } else {
        opening.span.end <= now
      }
  }
}

// An opening counts as cut off by the log's end until its valve is seen to close.
fn Track.open(edit self, line: Size, until_log_ends: Span) {
  claim every reading: Reading { @times_held(reading) == (old self).times_held(reading) }
  claim if (old self).is_read_until(until_log_ends.start, until_log_ends.end)
      and until_log_ends.start <= until_log_ends.end {
    @is_read_until(until_log_ends.start, until_log_ends.end)
  }

  if @openings.last() is some(last) and last.is_cut_off { return }
  @openings.push(Opening { line, span: until_log_ends, is_cut_off: true })
}

fn Track.close(edit self, at: Moment) {
  claim every reading: Reading { @times_held(reading) == (old self).times_held(reading) }
  claim every log_end: Moment {
    if (old self).is_read_until(at, log_end) { @is_read_until(at, log_end) }
  }

  if edit @openings.last() is some(last) and last.is_cut_off {
    last.span.end = at
    last.is_cut_off = false
  }
}

fn Track.measure(edit self, reading: Reading) {
  claim every other: Reading {
    @times_held(other) == (old self).times_held(other) + if other == reading { 1 } else { 0 }
  }

  claim every log_end: Moment {
    if (old self).is_read_until(reading.at, log_end) { @is_read_until(reading.at, log_end) }
  }

  if edit @openings.last() is some(last) and reading.at <= last.span.end + run_on {
    last.readings.push(reading)
  } else {
    @strays.push(reading)
  }
}

fn pump_runs(events: [Event], log_end: Moment) -> List<Span> {
  proved require are_chronological(events) and every event in events { event.at <= log_end }
  claim are_in_sequence(result)

  var runs = List<Span>(), is_running = false
  for index, event in events {
    invariant if is_running { runs.size > 0 }
    invariant if runs.last() is some(last) {
      index > 0
        and last.start <= events[index - 1].at
        and (is_running or last.end <= events[index - 1].at)
    }

    :pump(is_on) = event.change else continue
    if is_on == is_running { continue }
    is_running = is_on
    if edit runs.last() is some(last) and (not is_on or event.at - last.end < pump_restart_gap) {
      last.end = if is_on { log_end } else { event.at }
    } else {
      runs.push(Span { start: event.at, end: log_end })
    }
  }

  runs
}

fn tracks(events: [Event], log_end: Moment) -> Map<Outlet, Track> {
  proved require are_chronological(events) and every event in events { event.at <= log_end }
  claim every _, track in result { follow_each_other(track.openings) }
  claim every outlet: Outlet, reading: Reading {
    if reading.pulses > 0 {
      times_tracked(result, outlet, reading) == times_logged(events, outlet, reading)
    }
  }

  var by_outlet = Map<Outlet, Track>()
  for index, Event { line, at, change } in events {
    invariant every outlet: Outlet, reading: Reading {
      if reading.pulses > 0 {
        times_tracked(by_outlet, outlet, reading) == times_logged(events[..index], outlet, reading)
      }
    }

    invariant every _, track in by_outlet {
      index > 0 and track.is_read_until(events[index - 1].at, log_end)
    }

    prove every _, track in by_outlet { track.is_read_until(at, log_end) }
    match change {
      :valve(outlet, true) => {
        by_outlet.get_or_insert(outlet, Track {}).open(line, Span { start: at, end: log_end })
      }
      :valve(outlet, false) => by_outlet.get_or_insert(outlet, Track {}).close(at)
      :flow(outlet, pulses) => if pulses > 0 {
        by_outlet.get_or_insert(outlet, Track {}).measure(Reading { line, at, pulses })
      }
      :pump(_) | :temperature(_, _) => {}
    }
  }

  by_outlet
}

fn temperatures(events: [Event]) -> Map<Sensor, List<Sample>> {
  var by_sensor = Map<Sensor, List<Sample>>()
  for Event { line, at, change } in events {
    if change is :temperature(sensor, degrees) {
      by_sensor.get_or_insert(sensor, []).push(Sample { line, at, degrees })
    }
  }

  by_sensor
}

pub fn History.of(events: [Event]) -> History {
  require not events.is_empty()
  proved require are_chronological(events)
  claim result.is_orderly()

  span = Span { start: events[0].at, end: events[events.size - 1].at }
  History {
    span,
    pump_runs: pump_runs(events, span.end),
    tracks: tracks(events, span.end),
    temperatures: temperatures(events),
  }
}

pub fn total_pulses(readings: [Reading]) -> Int { readings.sum(reading => Int(reading.pulses)) }

// A reading tells of the time before it, so one at the span's very start is left out.
pub spec fn metered(readings: [Reading], span: Span) -> Int {
  readings.sum(reading => if span.start < reading.at <= span.end { Int(reading.pulses) } else { 0 })
}

pub fn Opening.readings_in(self, span: Span) -> [Reading] {
  later = @readings[@readings.partition_point(reading => reading.at <= span.start)..]
  later[..later.partition_point(reading => reading.at <= span.end)]
}

pub fn Opening.pulses_in(self, span: Span) -> Int {
  claim if are_in_time_order(@readings) { result == metered(@readings, span) }

  total_pulses(@readings_in(span))
}

// How long the meter was quiet before that reading, or after the last one.
pub spec fn quiet_before(span: Span, readings: [Reading], index: Int) -> Duration {
  (readings.get(index)?.at else span.end) - (readings.get(index - 1)?.at else span.start)
}

pub fn has_dry_spell(span: Span, readings: [Reading], longest: Duration) -> Bool {
  claim result
    == not every index in 0..=readings.size { quiet_before(span, readings, index) <= longest }

  var since = span.start
  for reading in readings {
    if reading.at - since > longest { return true }
    since = reading.at
  }

  span.end - since > longest
}

fn draws_on_pump(outlet: Outlet) -> Bool { outlet is :head(_) | :refill }

// Whether a head or the refill, other than this outlet, had an opening of just this span.
pub spec fn History.has_sharer(self, outlet: Outlet, open: Span) -> Bool {
  any other, track in @tracks {
    other != outlet
      and other is :head(_) | :refill
      and any opening in track.openings { opening.span == open }
  }
}

pub spec fn History.has_sharer_during(self, outlet: Outlet, span: Span) -> Bool {
  any open: Span {
    @has_sharer(outlet, open) and open.start < span.end and span.start < open.end
  }
}

// Whether a head or the refill, other than this outlet, was open at some time in this span. Unlike
// pump_sharers, this counts an opening of no length inside the span, so one can excuse a stall.
pub fn History.shares_pump(self, outlet: Outlet, span: Span) -> Bool {
  proved require @is_orderly()
  claim result == @has_sharer_during(outlet, span)

  @tracks.any((other, track) => {
    next = track.openings.partition_point(opening => opening.span.end <= span.start)
    other != outlet
      and draws_on_pump(other)
      and track.openings.get(next) is some(opening)
      and opening.span.start < span.end
  })
}

// The openings of the other heads and the refill that overlap this span, whole and in no order. One
// of no length overlaps nothing, so this may be empty although shares_pump is true.
pub fn History.pump_sharers(self, outlet: Outlet, span: Span) -> List<Span> {
  proved require @is_orderly()
  claim every open: Span {
    result.has(open) == (@has_sharer(outlet, open) and share_time(open, span))
  }

  var found = List<Span>()
  for other, track in @tracks {
    invariant every open in found { @has_sharer(outlet, open) and share_time(open, span) }
    invariant every done, past in @tracks {
      if not _rest.has(done) and done != outlet and draws_on_pump(done) {
        every opening in past.openings {
          if share_time(opening.span, span) { found.has(opening.span) }
        }
      }
    }

    if other == outlet or not draws_on_pump(other) { continue }
    next = track.openings.partition_point(opening => opening.span.end <= span.start)
    spec before = found
    for index, opening in track.openings[next..] {
      invariant every open in before { found.has(open) }
      invariant every past in track.openings[..next + index] {
        if share_time(past.span, span) { found.has(past.span) }
      }

      if opening.span.start >= span.end { break }
      if opening.span.overlap(span) is not none { found.push(opening.span) }
    }
  }

  found
}
