// Groups one outlet's runs into the things that a barista, or the machine, set out to do.
import ./events { Outlet }
import ./machine { Machine }
import ./runs { Run }
import ./spans { Span }

// The longest wait between two pushes of one cleaning cycle.
const longest_cleaning_rest = 30s

pub type Kind =
  | shot
  | rinse
  | cleaning  // Repeated pumping against a blocked outlet.
  | blocked   // A single push against one, such as a choked shot.
  | steaming
  | refill
  | unclear

pub type Runs = List<Run> where it.size > 0

pub data Action { kind: Kind, outlet: Outlet, runs: Runs }

pub fn Action.last_run(self) -> read Run { @runs[@runs.size - 1] }

pub fn Action.line(self) -> Size { @runs[0].opening.line }

pub fn Action.span(self) -> Span {
  Span { start: @runs[0].opening.span.start, end: @last_run().opening.span.end }
}

pub fn Action.pulses(self) -> Int { @runs.sum(run => run.pulses()) }

pub fn Action.blocked_pushes(self) -> Int { @runs.sum(run => run.blocked_pushes()) }

// Whether `next` carries on the action that `earlier` has made so far, on the same head.
fn continues(earlier: Runs, next: Run, machine: Machine) -> Bool {
  last = earlier[earlier.size - 1]
  pause = next.opening.span.start - last.opening.span.end
  match next.pattern(machine) {
    :blocked => pause <= longest_cleaning_rest and last.pattern(machine) is :blocked | :wetted
    :brewed | :wetted | :flushed | :unclear => false
  }
}

fn head_kind(group: Runs, machine: Machine) -> Kind {
  match group[group.size - 1].pattern(machine) {
    :brewed => :shot
    :flushed => :rinse
    :unclear => :unclear
    :blocked | :wetted => match group.sum(run => run.blocked_pushes()) {
      0 => :unclear
      1 => :blocked
      else => :cleaning
    }
  }
}

fn kind_of(outlet: Outlet, group: Runs, machine: Machine) -> Kind {
  match outlet {
    :head(_) => head_kind(group, machine)
    :wand(_) => :steaming
    :refill => :refill
  }
}

fn grouped(outlet: Outlet, take all_runs: List<Run>, machine: Machine) -> List<Runs> {
  var groups = List<Runs>()
  for run in take all_runs {
    if outlet is :head(_) and edit groups.last() is some(group) and continues(group, run, machine) {
      group.push(run)
    } else {
      groups.push([run])
    }
  }

  groups
}

pub fn recognize(outlet: Outlet, take all_runs: List<Run>, machine: Machine) -> List<Action> {
  grouped(outlet, all_runs, machine)
    .map(group => Action { kind: kind_of(outlet, group, machine), outlet, runs: group })
}
