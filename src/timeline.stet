// Everything that was recognized in one log.
import ./actions { Action, could_be_coffee, times_assigned }
import ./events { Event, Outlet, are_chronological }
import ./history { History, Opening, Reading, times_logged, times_tracked }
import ./machine { Machine }
import ./runs { Run }
import ./steam

// Pulses that came while their outlet's valve was closed.
pub data Stray { outlet: Outlet, reading: Reading }

// Both lists are in the log's order.
pub data Timeline { actions: List<Action>, unexplained: List<Stray> }

spec fn times_unexplained(strays: [Stray], outlet: Outlet, reading: Reading) -> Int {
  strays.count(stray => stray.outlet == outlet and stray.reading == reading)
}

spec fn Timeline.times_listed(self, outlet: Outlet, reading: Reading) -> Int {
  times_assigned(@actions, outlet, reading) + times_unexplained(@unexplained, outlet, reading)
}

fn actions_at(
  outlet: Outlet,
  openings: [Opening],
  history: History,
  machine: Machine,
) -> List<Action> {
  proved require history.is_orderly() and every opening in openings { opening.is_orderly() }
  claim every other: Outlet, reading: Reading {
    times_assigned(result, other, reading)
      == if other == outlet { openings.sum(opening => opening.times_held(reading)) } else { 0 }
  }

  claim every action in result {
    if action.kind is :shot { could_be_coffee(action.runs, machine) }
  }

  outlet_runs = openings.map(opening => Run.of(outlet, opening, history, machine))
  actions.recognize(outlet, outlet_runs, machine)
}

pub fn Timeline.of(history: History, machine: Machine) -> Timeline {
  proved require history.is_orderly()
  claim every outlet: Outlet, reading: Reading {
    result.times_listed(outlet, reading) == times_tracked(history.tracks, outlet, reading)
  }

  claim every action in result.actions {
    if action.kind is :shot { could_be_coffee(action.runs, machine) }
  }

  var found = List<Action>(), unexplained = List<Stray>()
  for outlet, track in history.tracks {
    invariant every other: Outlet, reading: Reading {
      times_assigned(found, other, reading) + times_unexplained(unexplained, other, reading)
        == if _rest.has(other) { 0 } else { times_tracked(history.tracks, other, reading) }
    }

    found.append(actions_at(outlet, track.openings, history, machine))
    unexplained.append(track.strays.map(reading => Stray { outlet, reading }))
  }

  found.append(actions_at(:unlogged_wand, steam.unlogged_openings(history), history, machine))
  found.sort_by(action => action.line())
  unexplained.sort_by(stray => stray.reading.line)
  Timeline { actions: found, unexplained }
}

// Each report of pulses is listed as often as it was logged, under the outlet whose meter gave it.
// So none is lost, doubled or made up, and no head's shot holds another head's water.
pub proof fn every_pulse_is_listed_once(
  log: [Event],
  machine: Machine,
  outlet: Outlet,
  reading: Reading,
) {
  require not log.is_empty(), are_chronological(log), reading.pulses > 0
  claim if History.of(log) returns history {
    if Timeline.of(history, machine) returns timeline {
      timeline.times_listed(outlet, reading) == times_logged(log, outlet, reading)
    }
  }
}
