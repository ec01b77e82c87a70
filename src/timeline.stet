// Everything that was recognized in one log.
import ./actions { Action }
import ./events { Outlet }
import ./history { History, Opening, Reading }
import ./machine { Machine }
import ./runs { Run }
import ./steam

// Pulses that came while their outlet's valve was closed.
pub data Stray { outlet: Outlet, reading: Reading }

// Both lists are in the log's order.
pub data Timeline { actions: List<Action>, unexplained: List<Stray> }

fn actions_at(
  outlet: Outlet,
  openings: [Opening],
  history: History,
  machine: Machine,
) -> List<Action> {
  outlet_runs = openings.map(opening => Run.of(opening, history.pump_runs, machine))
  actions.recognize(outlet, outlet_runs, machine)
}

pub fn Timeline.of(history: History, machine: Machine) -> Timeline {
  var found = List<Action>(), unexplained = List<Stray>()
  for outlet, track in history.tracks {
    found.append(actions_at(outlet, track.openings, history, machine))
    unexplained.append(track.strays.map(reading => Stray { outlet, reading }))
  }

  found.append(actions_at(:unlogged_wand, steam.unlogged_openings(history), history, machine))
  found.sort_by(action => action.line())
  unexplained.sort_by(stray => stray.reading.line)
  Timeline { actions: found, unexplained }
}
