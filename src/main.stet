import cli
import io
import ./effects { Measure }
import ./events { EventLog }
import ./machine { Amount, Machine }
import ./report { Count, EffectsOptions }
import ./stretches { Stretch }

type Wait = Duration where it >= 0s, "can't be negative"

const usual = Machine {}
const usual_effects = EffectsOptions {}

// Recognizes the actions in an espresso machine's log, and finds what disturbed each shot.
data Options {
  log: cli.FileOrDash,                            // one machine's log, or - for standard input
  ml_per_pulse: Amount = usual.ml_per_pulse,      // the flow meters' calibration
  free_flow: Amount = usual.free_flow,            // the least flow of a rinse, in ml/s
  blind_ml: Amount = usual.blind_ml,              // the most water that a blocked head takes in
  longest_soak: Wait = usual.longest_soak,        // the longest soak with the valve closed
  long_idle: Wait = usual.long_idle,              // how long a head must rest to count as idle
  from: Moment?,                                  // report from this time, written as in the log
  until: Moment?,                                 // report until just before this time
  effects: Bool,                                  // compare shots with their peers instead
  peer_window: Wait = usual_effects.peer_window,  // how far off a shot's peers may start
  worst: Count = usual_effects.worst,             // how many of the worst shots to list
  worst_by: Measure = usual_effects.worst_by,     // the difference that ranks them
} where ends_are_in_order(from, until), "--until has to be later than --from"

Options is cli.Cli {
  log as "LOG",
  ml_per_pulse as "--ml-per-pulse ML",
  free_flow as "--free-flow RATE",
  blind_ml as "--blind-ml ML",
  worst_by as "--worst-by"
}

fn ends_are_in_order(from: Moment?, until: Moment?) -> Bool {
  if (from, until) is (some(start), some(end)) { start < end } else { true }
}

fn Options.machine(self) -> Machine {
  Machine {
    ml_per_pulse: @ml_per_pulse,
    free_flow: @free_flow,
    blind_ml: @blind_ml,
    longest_soak: @longest_soak,
    long_idle: @long_idle,
  }
}

fn Options.effects_options(self) -> EffectsOptions? {
  if not @effects { return none }
  EffectsOptions { peer_window: @peer_window, worst: @worst, worst_by: @worst_by }
}

pub fn main() -> u8 {
  options = cli.read<Options>("shots") catch e { return cli.report(e) }
  var log = EventLog.new()
  io.reader_or_stdin(options.log.path()).each_line(line => log.add_line(line)) catch e {
    return match e {
      events.Problem(problem) => io.report(1, "shots: line {log.lines_read}: {problem.message}")
      io.Error(cause) => io.report(2, "shots: {cause}")
    }
  }

  stretch = Stretch { from: options.from, until: options.until }
  text = report.write(log.events, options.machine(), options.effects_options(), stretch)
  io.with_stdout(add => add(text)) catch e {
    return io.report(3, "shots: the report is incomplete: {e}")
  }

  0
}
