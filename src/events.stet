// The log's format: one event on each line, such as `2027-01-08T07:00:00.250Z flow head1 3`.
import time

pub type Number = Int where it >= 1

// Somewhere that water or steam can go, behind a valve of its own.
pub type Outlet =
  | head(Number)
  | wand(Number)
  | refill
  | unlogged_wand  // No line can name this one. It's known only from the boiler's temperature.

pub type Sensor = head(Number) | boiler

pub type Celsius = F64 where -273.15 <= it <= 1000.0

pub type Change =
  | pump(is_on: Bool)
  | valve(Outlet, is_open: Bool)
  | flow(Outlet, pulses: u16)  // These are the pulses since the meter's last report.
  | temperature(Sensor, Celsius)

pub data Event { line: Size, at: Moment, change: Change }

pub table Problem | message: LogLine {
  not_utf8        | "the line isn't UTF-8"
  bare_cr         | "a comment goes on after a CR; lines must end with LF or CR LF"
  bad_time        | "expected a time such as 2027-01-08T07:00:00.250Z"
  unknown_event   | "expected pump, valve, flow or temp after the time"
  bad_pump        | "expected `pump on` or `pump off`"
  bad_valve       | "expected `valve`, then headN, wandN or refill, then open or closed"
  bad_flow        | "expected `flow`, then headN or refill, then 0 to 65535 pulses"
  bad_temperature | "expected `temp`, then headN or boiler, then -273.15 to 1000 degrees Celsius"
  out_of_order    | "the time is earlier than the previous event's"
}

pub fn Outlet.label(self) -> Text {
  match self {
    :head(number) => "head{number}"
    :wand(number) => "wand{number}"
    :refill => "refill"
    :unlogged_wand => "wand?"
  }
}

// Wherever outlets are listed, the heads come first, by number.
pub fn Outlet.sort_key(self) -> (Int, Int) {
  match self {
    :head(number) => (0, number)
    :refill => (1, 0)
    :wand(number) => (2, number)
    :unlogged_wand => (3, 0)
  }
}

fn number_after(prefix: Str, word: Str) -> Number? {
  digits = try word.strip_prefix(prefix)
  Number.of(try digits.parse_digits(10))
}

fn parse_outlet(word: Str) -> Outlet? {
  if word == "refill" { return :refill }
  if number_after("head", word) is some(number) { return :head(number) }
  :wand(try number_after("wand", word))
}

fn parse_sensor(word: Str) -> Sensor? {
  if word == "boiler" { return :boiler }
  :head(try number_after("head", word))
}

fn parse_valve(words: [Str]) -> Change? {
  match words {
    [outlet, "open"] => :valve(try parse_outlet(outlet), is_open: true)
    [outlet, "closed"] => :valve(try parse_outlet(outlet), is_open: false)
    else => none
  }
}

fn parse_flow(words: [Str]) -> Change? {
  [name, count] = words else return none
  outlet = try parse_outlet(name)
  if outlet is :wand(_) { return none }
  :flow(outlet, pulses: try u16.of(try count.parse_digits(10)))
}

fn parse_temperature(words: [Str]) -> Change? {
  [sensor, degrees] = words else return none
  :temperature(try parse_sensor(sensor), try Celsius.of(try degrees.to_float()))
}

fn parse_change(words: [Str]) -> Change {
  match words {
    ["pump", "on"] => :pump(is_on: true)
    ["pump", "off"] => :pump(is_on: false)
    ["pump", ..] => fail Problem.bad_pump
    ["valve", ..] => parse_valve(words[1..]) else fail Problem.bad_valve
    ["flow", ..] => parse_flow(words[1..]) else fail Problem.bad_flow
    ["temp", ..] => parse_temperature(words[1..]) else fail Problem.bad_temperature
    else => fail Problem.unknown_event
  }
}

// A bare CR doesn't end a line here, so a comment would swallow all the lines that followed one.
fn may_hide_lines(comment: [u8]) -> Bool {
  comment.cut('\r').1 is some(rest) and not rest.trim().is_empty()
}

// Returns none for a line that is blank or holds only a comment.
fn parse(bytes: [u8], line: Size) -> Event? {
  (content, comment) = bytes.cut('#')
  if comment is some(remark) and may_hide_lines(remark) { fail Problem.bare_cr }
  text = content.utf8() else fail Problem.not_utf8
  words = text.words().list()
  at = time.parse(try words.first()) else fail Problem.bad_time
  Event { line, at, change: parse_change(words[1..]) }
}

pub spec fn are_chronological(log: [Event]) -> Bool {
  every later in 0..log.size {
    every earlier in 0..later { log[earlier].at <= log[later].at }
  }
}

// The events read so far.
pub type EventLog { pub readonly events: List<Event> = [], pub readonly lines_read: Size = 0 }
  claim are_chronological(@events)

pub fn EventLog.new() -> EventLog { EventLog {} }

// A damaged line is refused and not skipped, since it may have held pulses or a valve's change.
pub fn EventLog.add_line(edit self, bytes: [u8]) {
  @lines_read += 1
  event = parse(bytes, @lines_read) else return
  if @events.last() is some(last) and event.at < last.at { fail Problem.out_of_order }
  @events.push(event)
}
