// A make-believe machine for the tests. It's told what the barista does, and writes the log.
import time
import ../events { Event, EventLog }
import ../history { Opening, Reading }
import ../spans { Span }

// Water moves for this many seconds, at this many ml/s.
pub type Stage = pumped(F64, F64) | unpumped(F64, F64)

fn Stage.seconds(self) -> F64 {
  match self {
    :pumped(seconds, _) | :unpumped(seconds, _) => seconds
  }
}

// Some stages, and then a rest of this many seconds without the pump.
pub data Round { stages: List<Stage>, rest: F64 = 0.0, stays_open: Bool = false }

pub const shot: List<Stage> = [:pumped(3.0, 7.0), :pumped(24.0, 1.5)]
pub const rinse: List<Stage> = [:pumped(4.0, 8.0)]
pub const backflush: List<Stage> = [:pumped(2.0, 7.0), :pumped(6.0, 0.0)]
pub const quick_pre_wet: List<Stage> = [:pumped(2.0, 7.0)]
pub const slow_pre_wet: List<Stage> = [:pumped(2.0, 3.0)]
pub const soaked_shot: List<Stage> = [:pumped(24.0, 1.5)]
pub const ristretto: List<Stage> = [:pumped(20.0, 1.0)]

// Each note has a time in milliseconds. The pump runs whenever any outlet wants it.
pub type Bench { pub notes: List<(Int, Text)> = [], pump_demand: List<(Int, Int)> = [] }

pub fn Bench.new() -> Bench { Bench {} }

fn ms(seconds: F64) -> Int {
  (seconds * 1000.0).round().to_int() else panic("a test's time fits")
}

// The seconds in this many quarters, or halves, of a second.
pub fn quarters(count: Int) -> F64 { F64(count) / 4.0 }
pub fn halves(count: Int) -> F64 { F64(count) / 2.0 }

pub fn Bench.note(edit self, seconds: F64, words: Str) { @notes.push((ms(seconds), words)) }

// Opens a valve, goes through the stages and closes it. The meter gives a pulse for each 0.5 ml,
// and reports four times a second.
pub fn Bench.run(edit self, seconds: F64, outlet: Str, stages: [Stage]) {
  var now = ms(seconds), unreported_ml = 0.0
  @notes.push((now, "valve {outlet} open"))
  for stage in stages {
    (length, flow) = match stage {
      :pumped(length, flow) | :unpumped(length, flow) => (ms(length), flow)
    }

    if stage is :pumped(_, _) { @pump_demand.extend([(now, 1), (now + length, -1)]) }
    for _ in 0..length / 250 {
      now += 250
      unreported_ml += flow / 4.0
      pulses = (unreported_ml / 0.5).round_to(9).floor()
      unreported_ml -= pulses * 0.5
      if pulses > 0.0 { @notes.push((now, "flow {outlet} {pulses}")) }
    }
  }

  @notes.push((now, "valve {outlet} closed"))
}

// Goes through the rounds one after another, from 0. An opening ends with the first round that
// doesn't stay open, and that round's rest passes with the valve closed.
pub fn Bench.run_rounds(edit self, outlet: Str, rounds: [Round]) {
  var opened = 0.0, now = 0.0, stages = List<Stage>()
  for index, round in rounds {
    stages.extend(round.stages)
    now += round.stages.sum(stage => stage.seconds()) + round.rest
    if round.stays_open { stages.push(:unpumped(round.rest, 0.0)) }
    if not round.stays_open or index == rounds.size - 1 {
      @run(opened, outlet, stages)
      stages.clear()
      opened = now
    }
  }
}

// Opens a valve with the pump on, and leaves the meter's reports to the caller.
pub fn Bench.pump(edit self, from: F64, to: F64, outlet: Str) {
  @notes.extend([(ms(from), "valve {outlet} open"), (ms(to), "valve {outlet} closed")])
  @pump_demand.extend([(ms(from), 1), (ms(to), -1)])
}

// Adds only a meter's reports. Each digit is its pulses for the next period.
pub fn Bench.meter(edit self, seconds: F64, outlet: Str, digits: Str, period_ms: Int = 500) {
  for index, digit in digits.bytes {
    if digit != '0' {
      @notes.push((ms(seconds) + period_ms * (index + 1), "flow {outlet} {Char(digit)}"))
    }
  }
}

// Opens a valve with the pump on. Each digit is the meter's pulses for the next half second.
pub fn Bench.replay(edit self, seconds: F64, outlet: Str, digits: Str) {
  @meter(seconds, outlet, digits)
  @pump(seconds, seconds + halves(digits.size), outlet)
}

// A shot of 40 ml that takes this long, with one temperature sample.
pub fn Bench.brew(edit self, start: F64, head: Str, seconds: F64, degrees: F64) {
  @run(start, head, [:pumped(seconds, 40.0 / seconds)])
  @note(start + 1.0, "temp {head} {degrees}")
}

// Each row has an opening's start, its outlet and its pulses, as Bench.replay takes them.
pub fn recorded(openings: [(F64, Text, Text)]) -> Bench {
  var bench = Bench.new()
  bench.note(0.0, "pump off")
  for (start, outlet, digits) in openings { bench.replay(start, outlet, digits) }
  bench
}

// A shot on head 1 from 100 s to 127 s, after a short idle.
pub fn calm_shot() -> Bench {
  var bench = Bench.new()
  bench.run(0.0, "head1", rinse)
  bench.run(100.0, "head1", shot)
  bench
}

pub fn Bench.log(self) -> Text {
  var notes = copy @notes, demand = 0
  for (at, change) in @pump_demand.sorted_by(((at, change)) => (at, -change)) {
    if demand == 0 { notes.push((at, "pump on")) }
    demand += change
    if demand == 0 { notes.push((at, "pump off")) }
  }

  notes.sort_by(((at, _)) => at)
  notes.map(((at, words)) => "{time.format_ms(Moment.from_ms(at))} {words}\n").join("")
}

pub fn Bench.events(self) -> List<Event> {
  var parsed = EventLog.new()
  log = @log()
  for line in log.lines() { parsed.add_line(line) }
  parsed.events
}

// An opening from 0 until `end`, with no log. Each report is a time and its pulses. All times are
// in milliseconds.
pub fn opening_with(reports: [(Int, Int)], end: Int) -> Opening {
  readings =
    reports.map(((at, pulses)) => Reading { line: 1, at: Moment.from_ms(at), pulses: u16(pulses) })
  Opening { line: 1, span: Span { start: Moment.epoch(), end: Moment.from_ms(end) }, readings }
}
