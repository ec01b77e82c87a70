// Judges a single opening of a head's valve by how the water moved while the pump pushed it.
import ./events { Outlet }
import ./history {
  History, Opening, Reading, are_in_time_order, has_dry_spell, report_period, total_pulses,
}
import ./machine { Machine }
import ./push_rules {
  has_drip, is_blocked_by_rule, pace_at_end, pace_by_rule, pace_of_stall, pulses_by,
  reports_free_flow, shows_coffee, shows_rinse, volume_by,
}
import ./row_rules { is_in_tight_row }
import ./shot_rules { has_its_end, has_wet_puck, pattern_by_rule }
import ./spans { Span }

// In ml/s. It's above zero because a blind basket may weep.
const stalled_flow = 0.3

// How long it takes to see how the water moves. A shorter push is never called blocked.
const settling_time = 3s

const shortest_extraction = 10s

// A dry puck's rush shows within this time of the pump's start.
const rush_time = 3s

// If the pump starts later than this after its valve, the wait is taken for a pre-wet of its own.
const longest_pump_delay = 2s

// An opening with more blocked pushes than this is cleaning, whoever else was open.
const most_excusable_stalls = 2

// A neighbor that is open this early in a push may have started the pump.
const pump_start_time = 500ms

// A valve that stays open for longer than this without the pump has probably lost its closing.
const longest_hold = 60s

// So has one that passes no water for longer than a stalled pre-wet and that hold together.
const longest_dry_opening = 2m

// How the water was moving as a push ended, or just before a neighbor slowed it. Its start says
// little, since every head fills quickly.
pub type Pace =
  | free
  | resisted
  | blocked
  | soaking  // The pump ran for another outlet while this puck soaked, and the puck held.
  | spent    // It did so after the last extraction, before this valve had closed.

// A time when this valve was open and the pump was running, whoever had started the pump. One in a
// tight row is always blocked.
pub data Push { span: Span, pace: Pace, is_in_tight_row: Bool = false }

pub data Run { opening: Opening, pushes: List<Push>, pulses: Size }

pub type Pattern =
  | brewed   // Water kept moving slowly, as it does through coffee.
  | flushed  // Water ran freely.
  | blocked  // The water stopped although the pump went on.
  | wetted   // A little water went in, too briefly to tell what it met.
  | unclear

// When the time that this report tells of began: at the report before it, or else with the push.
fn report_start(readings: [Reading], index: Int, push: Span) -> Moment {
  if index > 0 { max(readings[index - 1].at, push.start) } else { push.start }
}

// Whether a report in this part of the push was so long in coming that it can only be a drip.
fn drips_in(opening: Opening, push: Span, part: Span, machine: Machine) -> Bool {
  proved require are_in_time_order(opening.readings)
  claim result == has_drip(opening.readings, push, part, machine)

  readings = opening.readings
  for index in readings.partition_point(reading => reading.at <= part.start)..readings.size {
    reading = readings[index]
    if reading.at > part.end { break }
    since = report_start(readings, index, push)
    if machine.ml(reading.pulses) < stalled_flow * (reading.at - since).float_seconds() {
      return true
    }
  }

  false
}

// The part of a push that its closing flow is measured over.
pub fn tail_of(push: Span) -> Span {
  if push.length() < settling_time { return push }
  Span { start: push.end - min(push.length() / 3, settling_time), end: push.end }
}

// A push may end between two reports, with its last water still unreported. So if the meter was
// still going, this measures its closing flow over just the time that the reports cover.
fn was_running_free(opening: Opening, push: Span, machine: Machine) -> Bool {
  proved require are_in_time_order(opening.readings)
  claim result == reports_free_flow(opening, push, machine)

  readings = opening.readings
  tail = tail_of(push)
  first = readings.partition_point(reading => reading.at <= tail.start)
  end = readings.partition_point(reading => reading.at <= tail.end)
  if end <= first or readings[end - 1].at <= push.end - report_period { return false }
  since = report_start(readings, first, push)
  machine.ml_per_second(opening.pulses_in(tail), readings[end - 1].at - since) >= machine.free_flow
}

fn final_pace(opening: Opening, push: Span, machine: Machine) -> Pace {
  proved require are_in_time_order(opening.readings)
  claim result == pace_at_end(opening, push, machine)

  is_brief = push.length() < settling_time
  tail = tail_of(push)
  window = tail.length()
  pulses = opening.pulses_in(tail)

  // A window can catch one drip more than its share, which mustn't make a weep look like flow.
  moving = if pulses > 0 and drips_in(opening, push, tail, machine) { pulses - 1 } else { pulses }
  if machine.ml_per_second(moving, window) < stalled_flow and not is_brief { return :blocked }
  if machine.ml_per_second(pulses, window) >= machine.free_flow { return :free }
  if was_running_free(opening, push, machine) { :free } else { :resisted }
}

// Whether more than `ml` had passed up to and including that moment. This stops once it knows,
// since an opening that lost its closing may hold days of readings, and is asked at each push.
fn has_passed(opening: Opening, ml: F64, at: Moment, machine: Machine) -> Bool {
  proved require are_in_time_order(opening.readings) and ml > 0.0
  claim result == (volume_by(opening, at, machine) > ml)

  var pulses = 0
  for index, reading in opening.readings {
    invariant pulses == pulses_by(opening.readings[..index], at) and machine.ml(pulses) <= ml

    if reading.at > at { break }
    pulses += reading.pulses
    proof push_rules.volume_never_falls(pulses, pulses_by(opening.readings, at), machine)
    if machine.ml(pulses) > ml { return true }
  }

  false
}

// A neighbor that opens during a push may take the pressure from its end. So if the push had shown
// itself to be a rinse or coffee by then, with more water than a mere fill, it stays that.
fn pace_of(
  outlet: Outlet,
  opening: Opening,
  push: Span,
  history: History,
  machine: Machine,
) -> Pace {
  proved require history.is_orderly() and opening.is_orderly()
  claim result == pace_by_rule(outlet, opening, push, history, machine)

  var pace = final_pace(opening, push, machine)
  last_seconds = Span { start: push.end - settling_time, end: push.end }
  sharers = history.pump_sharers(outlet, last_seconds)
  for index, neighbor in sharers {
    invariant every other in sharers[..index] {
      other.start <= push.start
        or not shows_rinse(opening, Span { start: push.start, end: other.start }, machine)
    }

    invariant pace
      == if pace_at_end(opening, push, machine) is :blocked and any other in sharers[..index] {
        other.start > push.start
          and shows_coffee(opening, Span { start: push.start, end: other.start }, machine)
      } {
        Pace.resisted
      } else {
        pace_at_end(opening, push, machine)
      }

    if neighbor.start <= push.start { continue }
    span = Span { start: push.start, end: neighbor.start }
    so_far = Push { span, pace: final_pace(opening, span, machine) }
    if so_far.pace is :free and has_passed(opening, machine.dry_puck_ml(), span.end, machine) {
      return :free
    }

    if pace is :blocked
        and so_far.is_extraction()
        and has_passed(opening, machine.blind_ml, span.end, machine) {
      pace = :resisted
    }
  }

  pace
}

spec fn after_excuses(judged: [Push], at: Int, outlet: Outlet, history: History) -> Push {
  require 0 <= at < judged.size

  push = judged[at]
  is_excusable = push.pace is :blocked
    and not push.is_in_tight_row
    and judged.count(each => each.pace is :blocked) < 3
  if is_excusable {
    Push { ..push, pace: pace_of_stall(judged, at, outlet, history) }
  } else {
    push
  }
}

// The valve stayed open between the stall and the extraction, so the basket can't have changed.
fn excuse_stalls(edit pushes: List<Push>, outlet: Outlet, history: History) {
  proved require history.is_orderly()
  claim pushes.size == (old pushes).size
  claim every at, push in pushes { push == after_excuses(old pushes, at, outlet, history) }

  if pushes.count(push => push.pace is :blocked) > most_excusable_stalls { return }
  extraction = pushes.find_last_where(push => push.is_extraction()) else return
  for index in 1..pushes.size {
    edit push = pushes[index]
    if push.pace is not :blocked or push.is_in_tight_row { continue }
    start = Span { start: push.span.start, end: push.span.start + pump_start_time }
    if history.shares_pump(outlet, start) {
      push.pace = if index < extraction { :soaking } else { :spent }
    }
  }
}

pub fn Run.of(
  outlet: Outlet,
  take opening: Opening,
  tight_rows: Set<Span>,
  history: History,
  machine: Machine,
) -> Run {
  proved require history.is_orderly() and opening.is_orderly()
  proved require every push: Span {
    tight_rows.has(push) == is_in_tight_row(push, outlet, history, machine)
  }

  claim result.opening == old opening
  claim push_rules.is_orderly(result)
  claim push_rules.is_judged_by_rule(result, outlet, history, machine)

  var pushes = opening.span.overlaps(history.pump_runs).map(span => {
    if tight_rows.has(span) { return Push { span, pace: :blocked, is_in_tight_row: true } }
    Push { span, pace: pace_of(outlet, opening, span, history, machine) }
  })

  spec judged = pushes
  excuse_stalls(edit pushes, outlet, history)
  proof stalls_are_counted(judged, pushes, outlet, opening, history, machine)
  Run { pulses: total_pulses(opening.readings), opening, pushes }
}

proof fn stalls_are_counted(
  judged: [Push],
  excused: [Push],
  outlet: Outlet,
  opening: Opening,
  history: History,
  machine: Machine,
) {
  require judged.size == excused.size
  require every at, push in judged {
    (push.pace is :blocked)
      == is_blocked_by_rule(outlet, opening, excused[at].span, history, machine)
  }

  claim judged.count(push => push.pace is :blocked)
    == excused.count(push => is_blocked_by_rule(outlet, opening, push.span, history, machine))

  if judged.size > 0 {
    stalls_are_counted(judged[1..], excused[1..], outlet, opening, history, machine)
  }
}

pub fn Push.is_extraction(self) -> Bool {
  @pace is :resisted and @span.length() >= shortest_extraction
}

pub fn Run.blocked_pushes(self) -> Int { @pushes.count(push => push.pace is :blocked) }

pub fn Run.fits_blind_basket(self, machine: Machine) -> Bool {
  machine.ml(@pulses) <= machine.blind_ml
}

fn Run.fits_dry_puck(self, machine: Machine) -> Bool {
  machine.ml(@pulses) <= machine.dry_puck_ml()
}

fn Run.longest_pause(self) -> Duration {
  claim (result <= 60s)
    == every index in 0..=@pushes.size { shot_rules.wait_before(self, index) <= 60s }

  var longest = 0s, since = @opening.span.start
  for index, push in @pushes {
    invariant since == if index == 0 { @opening.span.start } else { @pushes[index - 1].span.end }
    invariant (longest <= 60s)
      == every done in 0..index { shot_rules.wait_before(self, done) <= 60s }

    longest = max(longest, push.span.start - since)
    since = push.span.end
  }

  max(longest, @opening.span.end - since)
}

// A pre-wet may go on until the puck is full and the water stops. After that it has to keep moving.
// A push in a tight row is no pre-wet, even if it's the first of its opening.
fn Run.is_blocked_beyond_pre_wet(self) -> Bool {
  claim result == shot_rules.is_blocked_beyond_pre_wet(self)
  claim result or @blocked_pushes() <= 1

  @pushes.any(push => push.is_in_tight_row)
    or (@pushes.find_last_where(push => push.pace is :blocked) is some(index) and index > 0)
}

// The pump may run for another head as this valve opens or closes, so the longest push decides.
fn Run.is_free_flowing(self) -> Bool {
  @pushes.max_by(push => push.span.length()) is some(longest) and longest.pace is :free
}

fn Run.may_have_lost_its_end(self) -> Bool {
  claim result == not has_its_end(self)

  // Cleaning with the valve held open may pass no water at all after its first push.
  @opening.is_cut_off
    or @longest_pause() > longest_hold
    or (has_dry_spell(@opening.span, @opening.readings, longest_dry_opening)
      and @blocked_pushes() <= 1)
}

// Whether it has all that a shot needs, leaving aside how much water passed.
pub fn Run.extracts(self) -> Bool {
  claim result == shot_rules.extracts(self)

  not @may_have_lost_its_end()
    and @pushes.any(push => push.is_extraction())
    and not @is_blocked_beyond_pre_wet()
}

pub fn Run.pattern(self, machine: Machine) -> Pattern {
  claim result == pattern_by_rule(self, machine)
  claim if result is :brewed {
    @blocked_pushes() <= 1
      and @pushes.any(push => push.is_extraction())
      and not @fits_blind_basket(machine)
  }

  if @extracts() and not @fits_blind_basket(machine) { return :brewed }
  if @may_have_lost_its_end() { return :unclear }
  if @blocked_pushes() > 0 { return :blocked }
  if @is_free_flowing() { return :flushed }
  if @pulses > 0 and @fits_dry_puck(machine) { :wetted } else { :unclear }
}

pub fn Run.could_be_pre_wet(self, machine: Machine) -> Bool {
  @pattern(machine) is not :unclear
    and @fits_dry_puck(machine)
    and @pulses > 0
    and not @is_blocked_beyond_pre_wet()
}

// A dry puck takes in water quickly at first. A soaked one goes straight to a slow extraction.
pub fn Run.meets_wet_puck(self, machine: Machine) -> Bool {
  claim if @opening.is_orderly() { result == has_wet_puck(self, machine) }

  first = @pushes.first() else return false

  // Any water that came before the pump is part of the rush.
  count = @opening.readings.partition_point(reading => reading.at <= first.span.start + rush_time)
  rush = total_pulses(@opening.readings[..count])
  first.is_extraction()
    and first.span.start - @opening.span.start <= longest_pump_delay
    and machine.ml_per_second(rush, rush_time) < machine.free_flow
}
