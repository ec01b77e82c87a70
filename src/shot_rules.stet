// The rules in README.md and NOTES.md for what makes a shot, for the claims to use. Like those in
// push_rules.stet, they have their own numbers, and call none of the code that they judge.
import ./history { quiet_before }
import ./machine { Machine }
import ./openings { JudgedOpening, Pattern }
import ./push_rules { is_long_and_slow, pulses_by, volume }

// How long the valve was open without the pump before that push, or after the last one.
pub spec fn wait_before(opening: JudgedOpening, index: Int) -> Duration {
  from = if opening.pushes.get(index - 1) is some(push) {
    push.span.end
  } else {
    opening.logged.span.start
  }

  to = if opening.pushes.get(index) is some(push) {
    push.span.start
  } else {
    opening.logged.span.end
  }

  to - from
}

pub spec fn has_its_end(opening: JudgedOpening) -> Bool {
  not opening.logged.is_cut_off
    and (every index in 0..=opening.pushes.size { wait_before(opening, index) <= 60s })
    and (opening.pushes.count(push => push.pace is :blocked) > 1
      or every index in 0..=opening.logged.readings.size {
        quiet_before(opening.logged.span, opening.logged.readings, index) <= 2m
      })
}

// Whether any push from this one on was blocked.
pub spec fn is_blocked_from(opening: JudgedOpening, first: Int) -> Bool {
  any index, push in opening.pushes { index >= first and push.pace is :blocked }
}

// Only the first push may be blocked, as a pre-wet is when the puck is full, and not in a tight
// row.
pub spec fn is_blocked_beyond_pre_wet(opening: JudgedOpening) -> Bool {
  is_blocked_from(opening, 1) or any push in opening.pushes { push.is_in_tight_row }
}

pub spec fn extracts(opening: JudgedOpening) -> Bool {
  has_its_end(opening)
    and not is_blocked_beyond_pre_wet(opening)
    and any push in opening.pushes { is_long_and_slow(push) }
}

pub spec fn brews(opening: JudgedOpening, machine: Machine) -> Bool {
  extracts(opening) and volume(opening.pulses, machine) > machine.blind_ml
}

pub spec fn pattern_by_rule(opening: JudgedOpening, machine: Machine) -> Pattern {
  if not has_its_end(opening) { return :unclear }
  if brews(opening, machine) { return :brewed }
  if is_blocked_from(opening, 0) { return :blocked }
  if opening.pushes.max_by(push => push.span.length()) is some(longest) and longest.pace is :free {
    return :flushed
  }

  if opening.pulses > 0 and volume(opening.pulses, machine) <= 2.0 * machine.blind_ml {
    :wetted
  } else {
    :unclear
  }
}

// The extraction starts within 2 s, and all the water up to its third second makes no rush.
pub spec fn has_wet_puck(opening: JudgedOpening, machine: Machine) -> Bool {
  first = opening.pushes.first() else return false
  rush = pulses_by(opening.logged.readings, first.span.start + 3s)
  is_long_and_slow(first)
    and first.span.start - opening.logged.span.start <= 2s
    and volume(rush, machine) / 3s.float_seconds() < machine.free_flow
}

// Whether `before` wetted the puck that `brew` went on with, after a soak with the valve closed.
pub spec fn is_pre_wet(before: JudgedOpening, brew: JudgedOpening, machine: Machine) -> Bool {
  pause = brew.logged.span.start - before.logged.span.end
  ml = volume(before.pulses, machine)
  pattern = pattern_by_rule(before, machine)
  suits_puck = if has_wet_puck(brew, machine) {
    not (pattern is :flushed and ml > machine.blind_ml and pause > 3s)
  } else {
    ml <= machine.blind_ml and (pattern is :wetted or pause <= 3s)
  }

  pause <= machine.longest_soak
    and pattern is :flushed | :wetted | :blocked | :brewed
    and before.pulses > 0
    and ml <= 2.0 * machine.blind_ml
    and not is_blocked_beyond_pre_wet(before)
    and not is_blocked_from(brew, 0)
    and suits_puck
}

pub spec fn make_short_shot(before: JudgedOpening, brew: JudgedOpening, machine: Machine) -> Bool {
  extracts(brew)
    and not brews(brew, machine)
    and has_wet_puck(brew, machine)
    and is_pre_wet(before, brew, machine)
    and before.logged.span.end - before.logged.span.start < 10s
    and not is_blocked_from(before, 0)
    and volume(before.pulses + brew.pulses, machine) > machine.blind_ml
}

// Whether `before` is the pre-wet of a shot that meets a wet puck, and has enough water of its own.
pub spec fn wets_full_shot(before: JudgedOpening, brew: JudgedOpening, machine: Machine) -> Bool {
  brews(brew, machine) and has_wet_puck(brew, machine) and is_pre_wet(before, brew, machine)
}

pub spec fn make_soaked_shot(before: JudgedOpening, brew: JudgedOpening, machine: Machine) -> Bool {
  make_short_shot(before, brew, machine)
    or (brews(brew, machine) and is_pre_wet(before, brew, machine))
}

pub spec fn is_one_shot(group: [JudgedOpening], machine: Machine) -> Bool {
  (group.size == 1 and brews(group[0], machine))
    or (group.size == 2 and make_soaked_shot(group[0], group[1], machine))
}

// Whether these follow each other closely enough to be in a series of blocked or slow openings.
pub spec fn make_series(before: JudgedOpening, next: JudgedOpening, machine: Machine) -> Bool {
  pause = next.logged.span.start - before.logged.span.end
  pattern_by_rule(before, machine) is :blocked | :wetted and match pattern_by_rule(next, machine) {
    :blocked => pause <= 30s
    :wetted => pause <= machine.longest_soak
    :brewed | :flushed | :unclear => false
  }
}

pub spec fn wets_next(all: [JudgedOpening], index: Int, machine: Machine) -> Bool {
  0 <= index < all.size - 1 and wets_full_shot(all[index], all[index + 1], machine)
}

// Whether the opening at this index would end a short shot, but for being the pre-wet of a full
// one.
pub spec fn gives_way(all: [JudgedOpening], index: Int, machine: Machine) -> Bool {
  index >= 1
    and wets_next(all, index, machine)
    and make_short_shot(all[index - 1], all[index], machine)
}

// Whether the opening before this one may have a claim on it.
spec fn may_join(all: [JudgedOpening], index: Int, machine: Machine) -> Bool {
  1 <= index < all.size
    and (make_series(all[index - 1], all[index], machine)
      or make_soaked_shot(all[index - 1], all[index], machine))
}

// Whether the opening at this index and the one before it make a shot, and the openings on either
// side have no claim on them.
pub spec fn ends_soak(all: [JudgedOpening], index: Int, machine: Machine) -> Bool {
  1 <= index < all.size
    and make_soaked_shot(all[index - 1], all[index], machine)
    and not gives_way(all, index, machine)
    and (not may_join(all, index - 1, machine)
      or (gives_way(all, index - 1, machine) and not may_join(all, index - 2, machine)))
}
