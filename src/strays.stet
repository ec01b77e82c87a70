// The unexplained pulses: how they're grouped for the report, and which of them passed beside a
// shot. They show work that the log has lost.
import ./events { Outlet }
import ./history { Reading }
import ./machine { Machine }
import ./push_rules { volume }
import ./spans { Span }
import ./stretches { Stretch }

// Unexplained pulses on one meter are listed together while they come at least this often.
const longest_burst_gap = 5s

// Up to this many ml may be only drips, or a meter's noise.
const negligible_ml = 5.0

// Pulses that came while their outlet's valve was closed.
pub data Stray { outlet: Outlet, reading: Reading }

// One outlet's unexplained pulses that came close together.
pub data Burst { outlet: Outlet, first: Reading, last: Reading, pulses: Int }

// One outlet's unexplained pulses during a shot.
pub data StrayFlow { outlet: Outlet, pulses: Int }

pub spec fn times_unexplained(strays: [Stray], outlet: Outlet, reading: Reading) -> Int {
  strays.count(stray => stray.outlet == outlet and stray.reading == reading)
}

pub spec fn come_in_order(strays: [Stray]) -> Bool {
  every later in 0..strays.size {
    every earlier in 0..later { strays[earlier].reading.at <= strays[later].reading.at }
  }
}

// The outlet's unexplained pulses after the span's start, up to and including its end.
pub spec fn stray_pulses(strays: [Stray], outlet: Outlet, span: Span) -> Int {
  strays.sum(stray => {
    is_within = stray.outlet == outlet and span.start < stray.reading.at <= span.end
    if is_within { Int(stray.reading.pulses) } else { 0 }
  })
}

// Whether `other` passed enough unexplained water to disturb a shot on `own` in this span.
pub spec fn flows_beside(
  strays: [Stray],
  other: Outlet,
  own: Outlet,
  span: Span,
  machine: Machine,
) -> Bool {
  other != own and volume(stray_pulses(strays, other, span), machine) > 5.0
}

// They're just the outlets that did so, each with its own pulses.
pub spec fn are_flows_beside(
  flows: [StrayFlow],
  strays: [Stray],
  own: Outlet,
  span: Span,
  machine: Machine,
) -> Bool {
  (every flow in flows { flow.pulses == stray_pulses(strays, flow.outlet, span) })
    and every other: Outlet {
      flows.any(flow => flow.outlet == other) == flows_beside(strays, other, own, span, machine)
    }
}

// Groups the strays that were reported in the stretch, so a burst is cut at its ends.
pub fn bursts_in(stretch: Stretch, strays: [Stray]) -> List<Burst> {
  var found = List<Burst>(), latest = Map<Outlet, Size>()
  for Stray { outlet, reading } in strays {
    if not stretch.has(reading.at) { continue }
    if latest.get(outlet) is some(index)
        and reading.at - found[index].last.at <= longest_burst_gap {
      found[index].last = reading
      found[index].pulses += reading.pulses
    } else {
      latest[outlet] = found.size
      found.push(Burst { outlet, first: reading, last: reading, pulses: reading.pulses })
    }
  }

  found
}

fn pulses_by_outlet(strays: [Stray], span: Span) -> Map<Outlet, Int> {
  proved require come_in_order(strays)
  claim every outlet: Outlet {
    (result.get(outlet) else 0) == stray_pulses(strays, outlet, span)
  }

  var totals = Map<Outlet, Int>()
  for index in strays.partition_point(stray => stray.reading.at <= span.start)..strays.size {
    invariant every outlet: Outlet {
      (totals.get(outlet) else 0) == stray_pulses(strays[..index], outlet, span)
    }

    stray = strays[index]
    if stray.reading.at > span.end { break }
    totals.get_or_insert(stray.outlet, 0) += stray.reading.pulses
  }

  totals
}

// Returns the heads by number, and then the refill.
pub fn beside(own: Outlet, span: Span, strays: [Stray], machine: Machine) -> List<StrayFlow> {
  proved require come_in_order(strays)
  claim are_flows_beside(result, strays, own, span, machine)

  totals = pulses_by_outlet(strays, span)
  var flows = List<StrayFlow>()
  for outlet, pulses in totals {
    invariant every flow in flows { flow.pulses == stray_pulses(strays, flow.outlet, span) }
    invariant every other: Outlet {
      flows.any(flow => flow.outlet == other)
        == (not _rest.has(other) and flows_beside(strays, other, own, span, machine))
    }

    if outlet != own and machine.ml(pulses) > negligible_ml {
      flows.push(StrayFlow { outlet, pulses })
    }
  }

  flows.sorted_by(flow => flow.outlet.sort_key())
}
