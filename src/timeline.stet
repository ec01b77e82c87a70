// Everything that was recognized in one log.
import ./actions { Action, begin_in_order, could_be_coffee, cover, times_assigned }
import ./events { Event, Outlet, are_chronological }
import ./history {
  History, Opening, Reading, follow_each_other, quiet_before, times_logged, times_tracked,
}
import ./machine { Machine }
import ./openings { JudgedOpening }
import ./push_rules { flows_after_ten_seconds, is_judged_by_rule, stall_count, stalls }
import ./row_rules { is_in_tight_row }
import ./rows
import ./shot_rules { is_one_shot }
import ./spans { Span, is_shared_part }
import ./steam
import ./strays { Stray, come_in_order, times_unexplained }

// Both lists are in the log's order.
pub data Timeline { actions: List<Action>, unexplained: List<Stray> }

pub spec fn Timeline.times_listed(self, outlet: Outlet, reading: Reading) -> Int {
  times_assigned(@actions, outlet, reading) + times_unexplained(@unexplained, outlet, reading)
}

// Its openings are its own outlet's, judged by the rules, and it's a shot just if they make one.
pub spec fn is_recognized(action: Action, history: History, machine: Machine) -> Bool {
  opaque

  action.is_orderly()
    and (action.kind is :shot)
      == (action.outlet is :head(_) and is_one_shot(action.openings, machine))
    and every opening in action.openings {
      is_judged_by_rule(opening, action.outlet, history, machine)
    }
}

spec fn is_from(action: Action, openings: [Opening]) -> Bool {
  every opening in action.openings { openings.has(opening.logged) }
}

spec fn is_from_own_track(action: Action, history: History) -> Bool {
  opaque

  action.outlet is :unlogged_wand
    or (history.tracks.get(action.outlet) is some(track) and is_from(action, track.openings))
}

// Once these openings are judged by the rules, the actions hold all of them, and each shot whole.
spec fn account_for(
  all: [Action],
  outlet: Outlet,
  openings: [Opening],
  history: History,
  machine: Machine,
) -> Bool {
  any own: List<JudgedOpening> {
    own.size == openings.size
      and (every at, opening in own {
        opening.logged == openings[at] and is_judged_by_rule(opening, outlet, history, machine)
      })
      and cover(all, outlet, own, machine)
  }
}

fn actions_at(
  outlet: Outlet,
  openings: [Opening],
  history: History,
  machine: Machine,
) -> List<Action> {
  proved require history.is_orderly() and every opening in openings { opening.is_orderly() }
  proved require if outlet is :head(_) { follow_each_other(openings) }
  claim account_for(result, outlet, openings, history, machine)
  claim every action in result {
    action.outlet == outlet
      and is_from(action, openings)
      and is_recognized(action, history, machine)
  }

  claim every other: Outlet, reading: Reading {
    times_assigned(result, other, reading)
      == if other == outlet { openings.sum(opening => opening.times_held(reading)) } else { 0 }
  }

  claim every action in result {
    if action.kind is :shot { could_be_coffee(action.openings, machine) }
  }

  tight_rows = rows.tight_rows(outlet, history, machine)
  judged = openings.map(opening => JudgedOpening.of(outlet, opening, tight_rows, history, machine))
  actions.recognize(outlet, judged, machine)
}

pub fn Timeline.of(history: History, machine: Machine) -> Timeline {
  proved require history.is_orderly()
  claim begin_in_order(result.actions)
  claim come_in_order(result.unexplained)
  claim every action in result.actions { is_recognized(action, history, machine) }

  // No shot holds another head's opening, and no opening is left out.
  claim every action in result.actions { is_from_own_track(action, history) }
  claim every outlet, track in history.tracks {
    account_for(result.actions, outlet, track.openings, history, machine)
  }

  claim every outlet: Outlet, reading: Reading {
    result.times_listed(outlet, reading) == times_tracked(history.tracks, outlet, reading)
  }

  claim every action in result.actions {
    if action.kind is :shot { could_be_coffee(action.openings, machine) }
  }

  var found = List<Action>(), unexplained = List<Stray>()
  for outlet, track in history.tracks {
    invariant every other: Outlet, reading: Reading {
      times_assigned(found, other, reading) + times_unexplained(unexplained, other, reading)
        == if _rest.has(other) { 0 } else { times_tracked(history.tracks, other, reading) }
    }

    invariant every action in found {
      is_from_own_track(action, history)
        and is_recognized(action, history, machine)
        and if action.kind is :shot { could_be_coffee(action.openings, machine) }
    }

    invariant every other, done in history.tracks {
      _rest.has(other) or account_for(found, other, done.openings, history, machine)
    }

    found.append(actions_at(outlet, track.openings, history, machine))
    unexplained.append(track.strays.map(reading => Stray { outlet, reading }))
  }

  found.append(actions_at(:unlogged_wand, steam.unlogged_openings(history), history, machine))
  found.sort_by(action => (action.span().start, action.line()))
  unexplained.sort_by(stray => (stray.reading.at, stray.reading.line))
  Timeline { actions: found, unexplained }
}

// Each report of pulses is listed as often as it was logged, under the outlet whose meter gave it.
// So none is lost, doubled or made up, and no head's shot holds another head's water.
pub proof fn every_pulse_is_listed_once(
  log: [Event],
  machine: Machine,
  outlet: Outlet,
  reading: Reading,
) {
  require not log.is_empty(), are_chronological(log), reading.pulses > 0
  claim if History.of(log) returns history {
    if Timeline.of(history, machine) returns timeline {
      timeline.times_listed(outlet, reading) == times_logged(log, outlet, reading)
    }
  }
}

// The harm that must never happen, in terms of the meter and the pump alone. If the water stopped
// under the pump in a shot, and no other head or refill was open then, that was its very first
// push.
pub proof fn only_a_pre_wet_stalls_alone(
  action: Action,
  history: History,
  machine: Machine,
  index: Size,
  push: Span,
) {
  require is_recognized(action, history, machine),
    action.kind is :shot,
    index < action.openings.size
  require is_shared_part(push, action.openings[index].logged.span, history.pump_runs)
  require stalls(action.openings[index].logged, push, machine),
    not history.has_sharer_during(action.outlet, push)
  claim index == 0 and push == action.openings[0].pushes[0].span

  // With no neighbor, nothing excuses the stall.
  prove every judged in action.openings[index].pushes {
    if judged.span == push { judged.pace is :blocked }
  }
}

// The same harm, where the basket leaks. No shot holds any push of a tight row, even as its
// pre-wet.
pub proof fn no_tight_row_is_served(action: Action, history: History, machine: Machine) {
  require is_recognized(action, history, machine), action.kind is :shot
  claim every opening in action.openings {
    every push: Span {
      if is_shared_part(push, opening.logged.span, history.pump_runs) {
        not is_in_tight_row(push, action.outlet, history, machine)
      }
    }
  }
}

// And however long a neighbor stands open, no opening of a shot was blocked three times.
pub proof fn no_shot_stalls_three_times(action: Action, history: History, machine: Machine) {
  require is_recognized(action, history, machine), action.kind is :shot
  claim every opening in action.openings {
    stall_count(opening, action.outlet, history, machine) < 3
  }
}

// However the neighbors excuse its stalls, a shot's own meter showed the water still moving after
// 10 s or more of one push.
pub proof fn every_shot_flowed(action: Action, history: History, machine: Machine) {
  require is_recognized(action, history, machine), action.kind is :shot
  claim any push in action.last_opening().pushes {
    flows_after_ten_seconds(action.last_opening().logged, push.span, machine)
  }

  brew = action.last_opening()
  prove every push in brew.pushes {
    if push_rules.is_long_and_slow(push) {
      flows_after_ten_seconds(brew.logged, push.span, machine)
    }
  } by {
    push_rules.slow_push_flowed(action.outlet, brew.logged, push.span, history, machine)
  }
}

// However many lines the log has lost, no shot spans hours of nothing. While its valve was open,
// its meter was never quiet for over 2 minutes.
pub proof fn no_shot_runs_dry(
  action: Action,
  history: History,
  machine: Machine,
  opening: Opening,
) {
  require is_recognized(action, history, machine), action.kind is :shot
  require any judged in action.openings { judged.logged == opening }
  claim every index in 0..=opening.readings.size {
    quiet_before(opening.span, opening.readings, index) <= 2m
  }
}
