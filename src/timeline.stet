// Everything that was recognized in one log.
import ./actions { Action }
import ./events { Outlet }
import ./history { History, Reading }
import ./machine { Machine }
import ./runs { Run }

// Pulses that came while their outlet's valve was closed.
pub data Stray { outlet: Outlet, reading: Reading }

// Both lists are in the log's order.
pub data Timeline { actions: List<Action>, unexplained: List<Stray> }

pub fn Timeline.of(history: History, machine: Machine) -> Timeline {
  var found = List<Action>(), unexplained = List<Stray>()
  for outlet, track in history.tracks {
    outlet_runs = track.openings.map(opening => Run.of(opening, history.pump_runs, machine))
    found.append(actions.recognize(outlet, outlet_runs, machine))
    unexplained.append(track.strays.map(reading => Stray { outlet, reading }))
  }

  found.sort_by(action => action.line())
  unexplained.sort_by(stray => stray.reading.line)
  Timeline { actions: found, unexplained }
}
