// Groups one outlet's openings into the things that a barista, or the machine, set out to do.
import ./events { Outlet }
import ./history { Reading }
import ./machine { Machine }
import ./openings { JudgedOpening, Pattern }
import ./push_rules { is_orderly, volume }
import ./shot_rules {
  brews, ends_soak, gives_way, has_wet_puck, is_one_shot, is_pre_wet, make_series, make_short_shot,
  make_soaked_shot, wets_full_shot, wets_next,
}
import ./spans { Span }
import ./stretches { Stretch }

// The longest wait between two pushes of one cleaning cycle.
const longest_cleaning_rest = 30s

// Nobody can lock in a portafilter and start the head again within this time.
const quickest_loading = 3s

// Two openings this long may be two pushes against a leaking blind basket, so the first one's water
// doesn't count toward a shot.
const overlong_pre_wet = 10s

pub type Kind =
  | shot
  | rinse
  | cleaning  // Repeated pumping against a blocked outlet.
  | blocked   // A single push against one, such as a choked shot.
  | steaming
  | refill
  | unclear

pub type Openings = List<JudgedOpening> where it.size > 0

pub data Action { kind: Kind, outlet: Outlet, openings: Openings }

pub fn Action.last_opening(self) -> read JudgedOpening { @openings[@openings.size - 1] }

pub fn Action.line(self) -> Size { @openings[0].logged.line }

pub fn Action.span(self) -> Span {
  Span { start: @openings[0].logged.span.start, end: @last_opening().logged.span.end }
}

pub fn Action.starts_in(self, stretch: Stretch) -> Bool { stretch.has(@span().start) }

pub fn Action.readings(self) -> List<Reading> {
  @openings.flat_map(opening => opening.logged.readings)
}

pub fn Action.pulses(self) -> Int { @openings.sum(opening => opening.pulses) }

pub fn Action.blocked_pushes(self) -> Int { @openings.sum(opening => opening.blocked_pushes()) }

pub spec fn times_in(group: [JudgedOpening], reading: Reading) -> Int {
  group.sum(opening => opening.logged.times_held(reading))
}

pub spec fn times_assigned(all: [Action], outlet: Outlet, reading: Reading) -> Int {
  all.sum(action => if action.outlet == outlet { times_in(action.openings, reading) } else { 0 })
}

// What coffee takes: no repeated pumping against a blocked outlet, water that kept moving, and more
// of it than a blind basket holds. Two openings add up only if the first was a brief one, and the
// water never stopped.
pub spec fn could_be_coffee(group: Openings, machine: Machine) -> Bool {
  last = group[group.size - 1]
  blocked = group.sum(opening => opening.pushes.count(push => push.pace is :blocked))
  adds_up = group.size == 2
    and blocked == 0
    and group[0].logged.span.length() < 10s
    and volume(group[0].pulses + last.pulses, machine) > machine.blind_ml
  blocked <= 1
    and last.pushes.any(push => push.pace is :resisted and push.span.length() >= 10s)
    and (volume(last.pulses, machine) > machine.blind_ml or adds_up)
}

pub spec fn are_orderly(group: [JudgedOpening]) -> Bool {
  every opening in group { is_orderly(opening) }
}

// A group is one shot, or else a series that doesn't begin with one.
spec fn is_shot_or_series(group: Openings, machine: Machine) -> Bool {
  is_one_shot(group, machine)
    or ((group.size == 1 or not make_soaked_shot(group[0], group[1], machine))
      and every at in 1..group.size { make_series(group[at - 1], group[at], machine) })
}

spec fn is_pair(group: Openings, first: JudgedOpening, second: JudgedOpening) -> Bool {
  group.size == 2 and group[0] == first and group[1] == second
}

// Its openings are orderly, and each is over before the next begins.
pub spec fn Action.is_orderly(self) -> Bool { are_orderly(@openings) and come_in_turn(@openings) }

pub spec fn come_in_turn(group: [JudgedOpening]) -> Bool {
  every later in 0..group.size {
    every earlier in 0..later {
      group[earlier].logged.is_over_by(group[later].logged.span.start)
    }
  }
}

// Each action began no later than the ones after it.
pub spec fn begin_in_order(all: [Action]) -> Bool {
  every later in 0..all.size {
    every earlier in 0..later { all[earlier].span().start <= all[later].span().start }
  }
}

// Each of this outlet's openings is in one of its actions. On a head, each that brews is in a shot,
// and each soak is within one.
pub spec fn cover(all: [Action], outlet: Outlet, own: [JudgedOpening], machine: Machine) -> Bool {
  every at, opening in own {
    any action in all {
      action.outlet == outlet
        and action.openings.has(opening)
        and if outlet is :head(_) {
          (if brews(opening, machine) { action.kind is :shot })
            and if ends_soak(own, at, machine) {
              action.kind is :shot and is_pair(action.openings, own[at - 1], opening)
            }
        }
    }
  }
}

// A short shot is split only to give its second opening to a full one.
spec fn splits_soak(earlier: Openings, later: Openings, machine: Machine) -> Bool {
  gave_way = make_short_shot(earlier[0], later[0], machine)
    and later.size == 2
    and wets_full_shot(later[0], later[1], machine)
  earlier.size == 1 and make_soaked_shot(earlier[0], later[0], machine) and not gave_way
}

// Whether a short shot is made of the pre-wet of a full one, so that one coffee is counted twice.
spec fn takes_pre_wet(earlier: Openings, later: Openings, machine: Machine) -> Bool {
  earlier.size == 2
    and make_short_shot(earlier[0], earlier[1], machine)
    and wets_full_shot(earlier[1], later[0], machine)
}

fn pause_between(before: JudgedOpening, next: JudgedOpening) -> Duration {
  next.logged.span.start - before.logged.span.end
}

// Whether the valve closed between these openings to let one puck soak. The other story is a short
// rinse or a backflush, and then a new puck.
fn is_soak(before: JudgedOpening, brew: JudgedOpening, machine: Machine) -> Bool {
  proved require is_orderly(brew)
  claim result == is_pre_wet(before, brew, machine)

  pause = pause_between(before, brew)
  if pause > machine.longest_soak or not before.could_be_pre_wet(machine) { return false }
  if brew.blocked_pushes() > 0 { return false }

  is_quick = pause <= quickest_loading
  is_small = before.fits_blind_basket(machine)
  if is_quick and is_small { return true }
  match before.pattern(machine) {
    :wetted => is_small or brew.meets_wet_puck(machine)
    :flushed => (is_quick or is_small) and brew.meets_wet_puck(machine)
    :blocked | :brewed => brew.meets_wet_puck(machine)
    :unclear => false
  }
}

// Whether these openings are a shot that has enough water only with its pre-wet's.
fn is_short_shot(before: JudgedOpening, brew: JudgedOpening, machine: Machine) -> Bool {
  proved require is_orderly(brew)
  claim result == make_short_shot(before, brew, machine)

  brew.extracts()
    and brew.fits_blind_basket(machine)
    and brew.meets_wet_puck(machine)
    and is_soak(before, brew, machine)
    and before.logged.span.length() < overlong_pre_wet
    and before.blocked_pushes() == 0
    and machine.ml(before.pulses + brew.pulses) > machine.blind_ml
}

// For each opening, whether it would be the pre-wet of the next one, which meets a wet puck and is
// a shot by its own water.
fn full_shots_pre_wets(judged: [JudgedOpening], machine: Machine) -> List<Bool> {
  proved require are_orderly(judged)
  claim result.size == judged.size
  claim every at, is_taken in result { is_taken == wets_next(judged, at, machine) }

  List.filled_by(judged.size, index => {
    judged.get(index + 1) is some(brew)
      and is_soak(judged[index], brew, machine)
      and brew.meets_wet_puck(machine)
      and brew.pattern(machine) is :brewed
  })
}

// The pattern of a group's last opening, except that a short shot counts as brewed.
fn ending(group: Openings, machine: Machine) -> Pattern {
  proved require are_orderly(group)

  if group.size == 2 and is_short_shot(group[0], group[1], machine) { return :brewed }
  group[group.size - 1].pattern(machine)
}

// Whether `next` carries on the action that `earlier` has made so far, on the same head. It ends no
// short shot if it's the pre-wet of a full one.
fn continues(
  earlier: Openings,
  next: JudgedOpening,
  wets_following: Bool,
  machine: Machine,
) -> Bool {
  proved require are_orderly(earlier) and is_orderly(next) and is_shot_or_series(earlier, machine)
  claim result
    == if earlier.size == 1 and make_soaked_shot(earlier[0], next, machine) {
      not (wets_following and make_short_shot(earlier[0], next, machine))
    } else {
      not is_one_shot(earlier, machine) and make_series(earlier[earlier.size - 1], next, machine)
    }

  last = earlier[earlier.size - 1]
  if earlier.size == 1 and is_short_shot(last, next, machine) { return not wets_following }

  pause = pause_between(last, next)
  was_held_back = ending(earlier, machine) is :blocked | :wetted
  match next.pattern(machine) {
    // Repeated pumping has been grouped by now, which keeps all of it out of the shot.
    :brewed => earlier.size == 1 and is_soak(last, next, machine)
    :blocked => was_held_back and pause <= longest_cleaning_rest
    :wetted => was_held_back and pause <= machine.longest_soak
    :flushed | :unclear => false
  }
}

fn head_kind(group: Openings, machine: Machine) -> Kind {
  proved require are_orderly(group)

  match ending(group, machine) {
    :brewed => :shot
    :flushed => :rinse
    :unclear => :unclear
    :blocked | :wetted => match group.sum(opening => opening.blocked_pushes()) {
      0 => :unclear
      1 => :blocked
      else => :cleaning
    }
  }
}

fn kind_of(outlet: Outlet, group: Openings, machine: Machine) -> Kind {
  proved require are_orderly(group) and is_shot_or_series(group, machine)
  claim (result is :shot) == (outlet is :head(_) and is_one_shot(group, machine))
  claim if result is :shot { could_be_coffee(group, machine) }

  match outlet {
    :head(_) => head_kind(group, machine)
    :wand(_) | :unlogged_wand => :steaming
    :refill => :refill
  }
}

fn grouped(outlet: Outlet, take judged: List<JudgedOpening>, machine: Machine) -> List<Openings> {
  proved require are_orderly(judged) and if outlet is :head(_) { come_in_turn(judged) }
  claim every group in result {
    come_in_turn(group) and every opening in group { (old judged).has(opening) }
  }

  claim every opening in old judged {
    any group in result { group.has(opening) }
  }

  claim every reading: Reading {
    result.sum(group => times_in(group, reading)) == times_in(old judged, reading)
  }

  claim every group in result { are_orderly(group) and is_shot_or_series(group, machine) }

  claim if outlet is :head(_) {
    every at in 1..(old judged).size {
      if ends_soak(old judged, at, machine) {
        any group in result { is_pair(group, (old judged)[at - 1], (old judged)[at]) }
      }
    }
  }

  claim if outlet is :head(_) {
    every at in 1..result.size {
      not splits_soak(result[at - 1], result[at], machine)
        and not takes_pre_wet(result[at - 1], result[at], machine)
    }
  }

  pre_wets = full_shots_pre_wets(judged, machine)
  var groups = List<Openings>()
  for index, opening in take judged {
    invariant every reading: Reading {
      groups.sum(group => times_in(group, reading)) == times_in((old judged)[..index], reading)
    }

    // A soaked shot is never added to, and a series never turns into a shot.
    invariant every group in groups { are_orderly(group) and is_shot_or_series(group, machine) }

    invariant every each in (old judged)[..index] {
      any group in groups { group.has(each) }
    }

    invariant if groups.last() is some(group) {
      index >= group.size and group == (old judged)[index - group.size..index]
    } else {
      index == 0
    }

    invariant if outlet is :head(_) {
      every at in 1..index {
        if ends_soak(old judged, at, machine) {
          any group in groups { is_pair(group, (old judged)[at - 1], (old judged)[at]) }
        }
      }
    }

    // The last group may be a pre-wet that is still waiting for its full shot.
    invariant if outlet is :head(_) {
      every at in 1..groups.size {
        is_waiting = at == groups.size - 1
          and groups[at].size == 1
          and gives_way(old judged, index - 1, machine)
        (is_waiting or not splits_soak(groups[at - 1], groups[at], machine))
          and not takes_pre_wet(groups[at - 1], groups[at], machine)
      }
    }

    invariant if groups.last() is some(group) and group.size == 2 {
      not gives_way(old judged, index - 1, machine)
    }

    if outlet is :head(_)
        and edit groups.last() is some(group)
        and continues(group, opening, pre_wets[index], machine) {
      group.push(opening)
    } else {
      groups.push([opening])
    }
  }

  groups
}

pub fn recognize(
  outlet: Outlet,
  take judged: List<JudgedOpening>,
  machine: Machine,
) -> List<Action> {
  proved require are_orderly(judged) and if outlet is :head(_) { come_in_turn(judged) }
  claim every other: Outlet, reading: Reading {
    times_assigned(result, other, reading)
      == if other == outlet { times_in(old judged, reading) } else { 0 }
  }

  claim every action in result {
    if action.kind is :shot { could_be_coffee(action.openings, machine) }
  }

  // Two brews are counted as one only if the first could just have wetted the second one's puck.
  claim every action in result {
    if action.kind is :shot and action.openings.size > 1 {
      action.openings.size == 2
        and volume(action.openings[0].pulses, machine) <= 2.0 * machine.blind_ml
        and pause_between(action.openings[0], action.openings[1]) <= machine.longest_soak
        and if brews(action.openings[0], machine) { has_wet_puck(action.openings[1], machine) }
    }
  }

  // The shots are just those that the rules give, and none is added to or split at its soak.
  claim every action in result {
    (action.kind is :shot) == (outlet is :head(_) and is_one_shot(action.openings, machine))
      and is_shot_or_series(action.openings, machine)
  }

  claim cover(result, outlet, old judged, machine)
  claim every action in result {
    action.outlet == outlet
      and action.is_orderly()
      and every opening in action.openings { (old judged).has(opening) }
  }

  claim if outlet is :head(_) {
    every index in 1..result.size {
      not splits_soak(result[index - 1].openings, result[index].openings, machine)
        and not takes_pre_wet(result[index - 1].openings, result[index].openings, machine)
    }
  }

  grouped(outlet, judged, machine)
    .map(group => Action { kind: kind_of(outlet, group, machine), outlet, openings: group })
}
