// README.md's rules for judging a push, for the claims to use. They're stated on the meter's
// readings and the valves' times, with their own numbers, so that a slip in runs.stet can't change
// them too.
import ./events { Outlet }
import ./history { History, Opening, Reading, metered }
import ./machine { Machine }
import ./runs { Pace }
import ./spans { Span, share_time }

// A claim's sums have no limit, but only an Int can become a float.
pub spec fn volume(pulses: Int, machine: Machine) -> F64 {
  F64(min(max(pulses, 0), Int.max_value())) * machine.ml_per_pulse
}

pub spec fn pulses_by(readings: [Reading], at: Moment) -> Int {
  readings.sum(reading => if reading.at <= at { Int(reading.pulses) } else { 0 })
}

// The ml that the opening had passed up to and including that moment.
pub spec fn volume_by(opening: Opening, at: Moment, machine: Machine) -> F64 {
  volume(pulses_by(opening.readings, at), machine)
}

// The ml/s in a push's last third, up to 3 s, or in all of a push that is shorter than 3 s.
pub spec fn closing_flow(opening: Opening, push: Span, machine: Machine) -> F64 {
  length = push.end - push.start
  window = if length < 3s { length } else if length < 9s { length / 3 } else { 3s }
  pulses = metered(opening.readings, Span { start: push.end - window, end: push.end })
  volume(pulses, machine) / window.float_seconds()
}

pub spec fn stalls(opening: Opening, push: Span, machine: Machine) -> Bool {
  push.end - push.start >= 3s and closing_flow(opening, push, machine) < 0.3
}

pub spec fn pace_at_end(opening: Opening, push: Span, machine: Machine) -> Pace {
  if stalls(opening, push, machine) { return :blocked }
  if closing_flow(opening, push, machine) >= machine.free_flow { :free } else { :resisted }
}

pub spec fn is_late_neighbor(other: Span, outlet: Outlet, push: Span, history: History) -> Bool {
  history.has_sharer(outlet, other)
    and other.start > push.start
    and share_time(other, Span { start: push.end - 3s, end: push.end })
}

pub spec fn shows_rinse(opening: Opening, so_far: Span, machine: Machine) -> Bool {
  pace_at_end(opening, so_far, machine) is :free
    and volume_by(opening, so_far.end, machine) > 2.0 * machine.blind_ml
}

pub spec fn shows_coffee(opening: Opening, so_far: Span, machine: Machine) -> Bool {
  pace_at_end(opening, so_far, machine) is :resisted
    and so_far.end - so_far.start >= 10s
    and volume_by(opening, so_far.end, machine) > machine.blind_ml
}

pub spec fn pace_by_rule(
  outlet: Outlet,
  opening: Opening,
  push: Span,
  history: History,
  machine: Machine,
) -> Pace {
  was_rinse = any other: Span {
    is_late_neighbor(other, outlet, push, history)
      and shows_rinse(opening, Span { start: push.start, end: other.start }, machine)
  }

  was_coffee = any other: Span {
    is_late_neighbor(other, outlet, push, history)
      and shows_coffee(opening, Span { start: push.start, end: other.start }, machine)
  }

  if was_rinse { return :free }
  if was_coffee and stalls(opening, push, machine) { return :resisted }
  pace_at_end(opening, push, machine)
}

pub proof fn volume_never_falls(fewer: Int, more: Int, machine: Machine) {
  require 0 <= fewer <= more
  claim volume(fewer, machine) <= volume(more, machine)
}
