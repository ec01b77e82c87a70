fn change_in(words: Str) -> Change? { parse("2027-01-08T07:00:00Z {words}", 1)?.change }

test "reads each kind of event" {
  expect change_in("pump on") == :pump(is_on: true)
  expect change_in("pump\toff  # by the timer") == :pump(is_on: false)
  expect change_in("valve head2 open") == :valve(:head(2), is_open: true)
  expect change_in("valve wand1 closed") == :valve(:wand(1), is_open: false)
  expect change_in("flow refill 65535") == :flow(:refill, pulses: 65535)
  expect change_in("temp head1 92.5") == :temperature(:head(1), 92.5)
  expect change_in("temp boiler 124") == :temperature(:boiler, 124.0)
}

test "a time may have a fraction and an offset" {
  expect parse("1970-01-01T01:00:02.5+01:00 pump on", 7)
    == Event { line: 7, at: Moment.from_ms(2500), change: :pump(is_on: true) }
}

test "blank lines and comments hold no event" {
  expect parse(each("", " \t", "# Café Luna", "  # pump on"), 1) is none
}

test "only white space may follow a CR in a comment" {
  expect change_in("pump on #{each("\r", " timer\r \t\r")}") == :pump(is_on: true)
  expect change_in("pump on\r# timer") == :pump(is_on: true)
  expect change_in("pump on #{each("\rx", " timer\r# more", "\r \rx\r")}") fails :bare_cr
}

test "a damaged line is refused" {
  expect parse([0xff], 1) fails :not_utf8
  expect parse("07:00 pump on", 1) fails :bad_time
  expect change_in(each("", "grinder on")) fails :unknown_event
  expect change_in(each("pump", "pump on now")) fails :bad_pump
  expect change_in(each("valve head0 open", "valve head open", "valve head1 ajar")) fails :bad_valve
}

test "a number that is out of range is refused" {
  for words in ["flow head1", "flow head1 -1", "flow head1 65536", "flow wand1 1"] {
    expect change_in(words) fails :bad_flow
  }

  for words in ["temp refill 20", "temp boiler nan", "temp boiler inf", "temp head1 -300"] {
    expect change_in(words) fails :bad_temperature
  }
}

test "an outlet's label reads back" (outlet: Outlet) {
  expect parse_outlet(outlet.label()) == if outlet is :unlogged_wand { none } else { some(outlet) }
}

table Content | text: Str                           | is_event: Bool {
  blank       | " "                                 | false
  comment     | "# bar machine"                     | false
  event       | "2027-01-08T07:00:00Z flow head1 1" | true
  remarked    | "2027-01-08T07:00:00Z flow head1 1 # a drip" | true
}

table Ending | text: Str {
  lf         | "\n"
  cr_lf      | "\r\n"
  cr_cr_lf   | "\r\r\n"
  cr         | "\r"
}

test "however its lines end, a log is read whole or refused" (lines: List<(Content, Ending)>) {
  text = lines.map(((content, ending)) => "{content.text}{ending.text}").join("")
  var log = EventLog.new()
  for line in text.lines() {
    log.add_line(line) catch _ {
      expect lines.any(((_, ending)) => ending is :cr)
      return
    }
  }

  expect log.events.size == lines.count(((content, _)) => content.is_event)
}
