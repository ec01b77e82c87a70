// Finds the unexplained water that passed beside a shot. It shows work that the log has lost.
import ./events { Outlet }
import ./machine { Machine }
import ./push_rules { volume }
import ./spans { Span }
import ./timeline { Stray, come_in_order, stray_pulses }

// Up to this many ml may be only drips, or a meter's noise.
const negligible_ml = 5.0

// One outlet's unexplained pulses during a shot.
pub data StrayFlow { outlet: Outlet, pulses: Int }

// Whether `other` passed enough unexplained water to disturb a shot on `own` in this span.
pub spec fn flows_beside(
  strays: [Stray],
  other: Outlet,
  own: Outlet,
  span: Span,
  machine: Machine,
) -> Bool {
  other != own and volume(stray_pulses(strays, other, span), machine) > 5.0
}

// They're just the outlets that did so, each with its own pulses.
pub spec fn are_flows_beside(
  flows: [StrayFlow],
  strays: [Stray],
  own: Outlet,
  span: Span,
  machine: Machine,
) -> Bool {
  (every flow in flows { flow.pulses == stray_pulses(strays, flow.outlet, span) })
    and every other: Outlet {
      flows.any(flow => flow.outlet == other) == flows_beside(strays, other, own, span, machine)
    }
}

fn pulses_by_outlet(strays: [Stray], span: Span) -> Map<Outlet, Int> {
  proved require come_in_order(strays)
  claim every outlet: Outlet {
    (result.get(outlet) else 0) == stray_pulses(strays, outlet, span)
  }

  var totals = Map<Outlet, Int>()
  for index in strays.partition_point(stray => stray.reading.at <= span.start)..strays.size {
    invariant every outlet: Outlet {
      (totals.get(outlet) else 0) == stray_pulses(strays[..index], outlet, span)
    }

    stray = strays[index]
    if stray.reading.at > span.end { break }
    totals.get_or_insert(stray.outlet, 0) += stray.reading.pulses
  }

  totals
}

// Returns the heads by number, and then the refill.
pub fn beside(own: Outlet, span: Span, strays: [Stray], machine: Machine) -> List<StrayFlow> {
  proved require come_in_order(strays)
  claim are_flows_beside(result, strays, own, span, machine)

  totals = pulses_by_outlet(strays, span)
  var flows = List<StrayFlow>()
  for outlet, pulses in totals {
    invariant every flow in flows { flow.pulses == stray_pulses(strays, flow.outlet, span) }
    invariant every other: Outlet {
      flows.any(flow => flow.outlet == other)
        == (not _rest.has(other) and flows_beside(strays, other, own, span, machine))
    }

    if outlet != own and machine.ml(pulses) > negligible_ml {
      flows.push(StrayFlow { outlet, pulses })
    }
  }

  flows.sorted_by(flow => if flow.outlet is :head(number) { (0, Int(number)) } else { (1, 0) })
}
