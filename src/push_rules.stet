// README.md's rules for judging a push, for the claims to use. They're stated on the meter's
// readings and the valves' times, with their own numbers, so that a slip in pushes.stet can't
// change them too.
import ./events { Outlet }
import ./history { History, Opening, Reading, metered }
import ./machine { Machine }
import ./openings { JudgedOpening }
import ./pushes { Pace, Push }
import ./row_rules { is_in_tight_row }
import ./spans { Span, is_shared_part, share_time }

// A claim's sums have no limit, but only an Int can become a float.
pub spec fn volume(pulses: Int, machine: Machine) -> F64 {
  F64(min(max(pulses, 0), Int.max_value())) * machine.ml_per_pulse
}

pub spec fn pulses_by(readings: [Reading], at: Moment) -> Int {
  readings.sum(reading => if reading.at <= at { Int(reading.pulses) } else { 0 })
}

// The ml that the opening had passed up to and including that moment.
pub spec fn volume_by(opening: Opening, at: Moment, machine: Machine) -> F64 {
  volume(pulses_by(opening.readings, at), machine)
}

// A push's last third, up to 3 s, or all of a push that is shorter than 3 s.
spec fn closing_window(push: Span) -> Duration {
  length = push.end - push.start
  if length < 3s { length } else if length < 9s { length / 3 } else { 3s }
}

spec fn closing_part(push: Span) -> Span {
  Span { start: push.end - closing_window(push), end: push.end }
}

// The ml/s in that time, with this many of its pulses left out.
pub spec fn closing_flow(opening: Opening, push: Span, left_out: Int, machine: Machine) -> F64 {
  pulses = metered(opening.readings, closing_part(push))
  volume(pulses - left_out, machine) / closing_window(push).float_seconds()
}

// Whether a report in this part of the push brought less than 0.3 ml/s for the time that it took.
pub spec fn has_drip(readings: [Reading], push: Span, part: Span, machine: Machine) -> Bool {
  any index, reading in readings {
    wait = reading.at - max(readings.get(index - 1)?.at else push.start, push.start)
    part.start < reading.at <= part.end
      and volume(reading.pulses, machine) < 0.3 * wait.float_seconds()
  }
}

pub spec fn stalls(opening: Opening, push: Span, machine: Machine) -> Bool {
  left_out = if has_drip(opening.readings, push, closing_part(push), machine) { 1 } else { 0 }
  push.end - push.start >= 3s and closing_flow(opening, push, left_out, machine) < 0.3
}

// Whether a report came in the push's last 0.5 s, and those that give its closing flow reach free
// flow over the time that they cover.
pub spec fn reports_free_flow(opening: Opening, push: Span, machine: Machine) -> Bool {
  part = closing_part(push)
  last = opening.readings.last_where(reading => reading.at <= part.end) else return false
  before = opening.readings.last_where(reading => reading.at <= part.start)
  covered = last.at - max(before?.at else push.start, push.start)
  last.at > max(part.start, push.end - 500ms)
    and volume(metered(opening.readings, part), machine) / covered.float_seconds()
      >= machine.free_flow
}

pub spec fn pace_at_end(opening: Opening, push: Span, machine: Machine) -> Pace {
  if stalls(opening, push, machine) { return :blocked }
  is_free = closing_flow(opening, push, 0, machine) >= machine.free_flow
    or reports_free_flow(opening, push, machine)
  if is_free { :free } else { :resisted }
}

pub spec fn is_late_neighbor(other: Span, outlet: Outlet, push: Span, history: History) -> Bool {
  history.has_sharer(outlet, other)
    and other.start > push.start
    and share_time(other, Span { start: push.end - 3s, end: push.end })
}

pub spec fn shows_rinse(opening: Opening, so_far: Span, machine: Machine) -> Bool {
  pace_at_end(opening, so_far, machine) is :free
    and volume_by(opening, so_far.end, machine) > 2.0 * machine.blind_ml
}

pub spec fn shows_coffee(opening: Opening, so_far: Span, machine: Machine) -> Bool {
  pace_at_end(opening, so_far, machine) is :resisted
    and so_far.end - so_far.start >= 10s
    and volume_by(opening, so_far.end, machine) > machine.blind_ml
}

pub spec fn pace_by_rule(
  outlet: Outlet,
  opening: Opening,
  push: Span,
  history: History,
  machine: Machine,
) -> Pace {
  opaque

  claim result is not :soaking | :spent

  was_rinse = any other: Span {
    is_late_neighbor(other, outlet, push, history)
      and shows_rinse(opening, Span { start: push.start, end: other.start }, machine)
  }

  was_coffee = any other: Span {
    is_late_neighbor(other, outlet, push, history)
      and shows_coffee(opening, Span { start: push.start, end: other.start }, machine)
  }

  if was_rinse { return :free }
  if was_coffee and stalls(opening, push, machine) { return :resisted }
  pace_at_end(opening, push, machine)
}

pub spec fn is_long_and_slow(push: Push) -> Bool {
  push.pace is :resisted and push.span.end - push.span.start >= 10s
}

// Whether the push counts as blocked, before a neighbor that was open at its start excuses it.
pub spec fn is_blocked_by_rule(
  outlet: Outlet,
  opening: Opening,
  push: Span,
  history: History,
  machine: Machine,
) -> Bool {
  is_in_tight_row(push, outlet, history, machine)
    or pace_by_rule(outlet, opening, push, history, machine) is :blocked
}

pub spec fn stall_count(
  opening: JudgedOpening,
  outlet: Outlet,
  history: History,
  machine: Machine,
) -> Int {
  opening.pushes.count(
    push => is_blocked_by_rule(outlet, opening.logged, push.span, history, machine)
  )
}

// A stall after the first push is excused if another outlet was open as it began, and its opening
// has an extraction.
pub spec fn pace_of_stall(pushes: [Push], index: Int, outlet: Outlet, history: History) -> Pace {
  has_neighbor = 0 < index < pushes.size and history.has_sharer_during(outlet, Span {
    start: pushes[index].span.start,
    end: pushes[index].span.start + 500ms,
  })

  if not has_neighbor { return :blocked }
  if any later in index + 1..pushes.size { is_long_and_slow(pushes[later]) } { return :soaking }
  if any earlier in 0..index { is_long_and_slow(pushes[earlier]) } { :spent } else { :blocked }
}

// Its pushes come one after another, within the opening, and its pulses are the opening's.
pub spec fn is_orderly(opening: JudgedOpening) -> Bool {
  opening.logged.is_orderly()
    and opening.pulses == opening.logged.readings.sum(reading => Int(reading.pulses))
    and (every push in opening.pushes {
      opening.logged.span.start <= push.span.start < push.span.end <= opening.logged.span.end
    })
    and every later in 0..opening.pushes.size {
      every earlier in 0..later {
        opening.pushes[earlier].span.end <= opening.pushes[later].span.start
      }
    }
}

// It has a push for each time that the pump ran while it was open, and each has the rules' pace.
pub spec fn is_judged_by_rule(
  opening: JudgedOpening,
  outlet: Outlet,
  history: History,
  machine: Machine,
) -> Bool {
  (every part: Span {
    (any push in opening.pushes { push.span == part })
      == is_shared_part(part, opening.logged.span, history.pump_runs)
  })
    and every index, push in opening.pushes {
      pace = pace_by_rule(outlet, opening.logged, push.span, history, machine)
      is_excusable = pace is :blocked and stall_count(opening, outlet, history, machine) < 3
      outside_row = if is_excusable {
        pace_of_stall(opening.pushes, index, outlet, history)
      } else {
        pace
      }

      push.is_in_tight_row == is_in_tight_row(push.span, outlet, history, machine)
        and push.pace == if push.is_in_tight_row { :blocked } else { outside_row }
    }
}

pub proof fn volume_never_falls(fewer: Int, more: Int, machine: Machine) {
  require 0 <= fewer <= more
  claim volume(fewer, machine) <= volume(more, machine)
}

pub spec fn flows_after_ten_seconds(opening: Opening, push: Span, machine: Machine) -> Bool {
  any so_far: Span {
    so_far.start == push.start
      and so_far.end - so_far.start >= 10s
      and so_far.end <= push.end
      and not stalls(opening, so_far, machine)
  }
}

pub proof fn slow_push_flowed(
  outlet: Outlet,
  opening: Opening,
  push: Span,
  history: History,
  machine: Machine,
) {
  claim if pace_by_rule(outlet, opening, push, history, machine) is :resisted
      and push.end - push.start >= 10s {
    flows_after_ten_seconds(opening, push, machine)
  }
}
