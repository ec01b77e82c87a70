// A meter's reports, as Bench.replay and Bench.meter take them. Each digit is the pulses in half a
// second. A pulse is 0.5 ml, so a digit is also a flow in ml/s.

// A steady flow in ml/s. The part of a pulse that one report leaves over goes into the next.
pub fn steady(seconds: F64, flow: F64) -> Text {
  require 0.0 <= flow <= 9.0

  count = (2.0 * seconds).to_int() else panic("a test's time fits")
  List.filled_by(count, done => "{pulses_by(done + 1, flow) - pulses_by(done, flow)}").join("")
}

fn pulses_by(reports: Int, flow: F64) -> F64 { (F64(reports) * flow).round_to(9).floor() }

pub fn silence(seconds: F64) -> Text { steady(seconds, 0.0) }

// Water that meets nothing, as in a shot's fill or a quick rinse.
pub const rush: Text = steady(3.0, 7.0)

// 57 ml in 27 s.
pub const usual_shot: Text = rush + steady(24.0, 1.5)

test steady {
  3.0, 7.0 => "777777"
  2.0, 1.5 => "1212"
  5.0, 0.6 => "0101101011"
  0.0, 1.0 => ""
}
