// Groups one outlet's runs into the things that a barista, or the machine, set out to do.
import ./events { Outlet }
import ./history { Reading }
import ./machine { Machine }
import ./runs { Run }
import ./spans { Span }

// The longest wait between two pushes of one cleaning cycle.
const longest_cleaning_rest = 30s

// Nobody can lock in a portafilter and start the head again within this time.
const quickest_loading = 3s

pub type Kind =
  | shot
  | rinse
  | cleaning  // Repeated pumping against a blocked outlet.
  | blocked   // A single push against one, such as a choked shot.
  | steaming
  | refill
  | unclear

pub type Runs = List<Run> where it.size > 0

pub data Action { kind: Kind, outlet: Outlet, runs: Runs }

pub fn Action.last_run(self) -> read Run { @runs[@runs.size - 1] }

pub fn Action.line(self) -> Size { @runs[0].opening.line }

pub fn Action.span(self) -> Span {
  Span { start: @runs[0].opening.span.start, end: @last_run().opening.span.end }
}

pub fn Action.readings(self) -> List<Reading> { @runs.flat_map(run => run.opening.readings) }

pub fn Action.pulses(self) -> Int { @runs.sum(run => run.pulses) }

pub fn Action.blocked_pushes(self) -> Int { @runs.sum(run => run.blocked_pushes()) }

pub spec fn times_in(group: [Run], reading: Reading) -> Int {
  group.sum(run => run.opening.times_held(reading))
}

pub spec fn times_assigned(all: [Action], outlet: Outlet, reading: Reading) -> Int {
  all.sum(action => if action.outlet == outlet { times_in(action.runs, reading) } else { 0 })
}

// What coffee takes: no repeated pumping against a blocked outlet, water that kept moving, and more
// of it in one opening than a blind basket holds.
pub spec fn could_be_coffee(group: Runs, machine: Machine) -> Bool {
  last = group[group.size - 1]
  group.sum(run => run.pushes.count(push => push.pace is :blocked)) <= 1
    and last.pushes.any(push => push.pace is :resisted and push.span.length() >= 10s)
    and not last.fits_blind_basket(machine)
}

spec fn ends_brewed(group: Runs, machine: Machine) -> Bool {
  group[group.size - 1].pattern(machine) is :brewed
}

// Whether the valve closed between these runs to let one puck soak. The other story is a short
// rinse or a backflush, and then a new puck.
fn is_soak(before: Run, pause: Duration, brew: Run, machine: Machine) -> Bool {
  if pause > machine.longest_soak or not before.could_be_pre_wet(machine) { return false }
  if brew.blocked_pushes() > 0 { return false }

  is_quick = pause <= quickest_loading
  is_small = before.fits_blind_basket(machine)
  if is_quick and is_small { return true }
  match before.pattern(machine) {
    :wetted => is_small or brew.meets_wet_puck(machine)
    :flushed => (is_quick or is_small) and brew.meets_wet_puck(machine)
    :blocked => brew.meets_wet_puck(machine)
    :brewed | :unclear => false
  }
}

// Whether `next` carries on the action that `earlier` has made so far, on the same head.
fn continues(earlier: Runs, next: Run, machine: Machine) -> Bool {
  claim if result { not ends_brewed(earlier, machine) }
  claim if result and next.pattern(machine) is :brewed {
    earlier.size == 1 and earlier[0].blocked_pushes() + next.blocked_pushes() <= 1
  }

  last = earlier[earlier.size - 1]
  pause = next.opening.span.start - last.opening.span.end
  was_held_back = last.pattern(machine) is :blocked | :wetted
  match next.pattern(machine) {
    // Repeated pumping has been grouped by now, which keeps all of it out of the shot.
    :brewed => earlier.size == 1 and is_soak(last, pause, next, machine)
    :blocked => was_held_back and pause <= longest_cleaning_rest
    :wetted => was_held_back and pause <= machine.longest_soak
    :flushed | :unclear => false
  }
}

fn head_kind(group: Runs, machine: Machine) -> Kind {
  match group[group.size - 1].pattern(machine) {
    :brewed => :shot
    :flushed => :rinse
    :unclear => :unclear
    :blocked | :wetted => match group.sum(run => run.blocked_pushes()) {
      0 => :unclear
      1 => :blocked
      else => :cleaning
    }
  }
}

fn kind_of(outlet: Outlet, group: Runs, machine: Machine) -> Kind {
  match outlet {
    :head(_) => head_kind(group, machine)
    :wand(_) | :unlogged_wand => :steaming
    :refill => :refill
  }
}

fn grouped(outlet: Outlet, take all_runs: List<Run>, machine: Machine) -> List<Runs> {
  claim every reading: Reading {
    result.sum(group => times_in(group, reading)) == times_in(old all_runs, reading)
  }

  claim every group in result {
    if ends_brewed(group, machine) { could_be_coffee(group, machine) }
  }

  claim result.count(group => ends_brewed(group, machine))
    == (old all_runs).count(run => run.pattern(machine) is :brewed)

  var groups = List<Runs>()
  for index, run in take all_runs {
    invariant every reading: Reading {
      groups.sum(group => times_in(group, reading)) == times_in((old all_runs)[..index], reading)
    }

    invariant every group in groups {
      if ends_brewed(group, machine) { could_be_coffee(group, machine) }
    }

    invariant groups.count(group => ends_brewed(group, machine))
      == (old all_runs)[..index].count(each => each.pattern(machine) is :brewed)

    if outlet is :head(_) and edit groups.last() is some(group) and continues(group, run, machine) {
      group.push(run)
    } else {
      groups.push([run])
    }
  }

  groups
}

pub fn recognize(outlet: Outlet, take all_runs: List<Run>, machine: Machine) -> List<Action> {
  claim every other: Outlet, reading: Reading {
    times_assigned(result, other, reading)
      == if other == outlet { times_in(old all_runs, reading) } else { 0 }
  }

  claim every action in result {
    if action.kind is :shot { could_be_coffee(action.runs, machine) }
  }

  // No brew goes uncounted, and no two are counted as one.
  claim if outlet is :head(_) {
    result.count(action => action.kind is :shot)
      == (old all_runs).count(run => run.pattern(machine) is :brewed)
  }

  grouped(outlet, all_runs, machine)
    .map(group => Action { kind: kind_of(outlet, group, machine), outlet, runs: group })
}
