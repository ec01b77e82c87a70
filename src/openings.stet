// Judges a whole opening of a valve by its pushes, which pushes.stet judges one at a time.
import ./events { Outlet }
import ./history { History, Opening, has_dry_spell, total_pulses }
import ./machine { Machine }
import ./push_rules { is_blocked_by_rule, pace_of_stall }
import ./pushes { Push, pace_of }
import ./row_rules { is_in_tight_row }
import ./shot_rules { has_its_end, has_wet_puck, pattern_by_rule }
import ./spans { Span }

// A dry puck's rush shows within this time of the pump's start.
const rush_time = 3s

// If the pump starts later than this after its valve, the wait is taken for a pre-wet of its own.
const longest_pump_delay = 2s

// An opening with more blocked pushes than this is cleaning, whoever else was open.
const most_excusable_stalls = 2

// A neighbor that is open this early in a push may have started the pump.
const pump_start_time = 500ms

// A valve that stays open for longer than this without the pump has probably lost its closing.
const longest_hold = 60s

// So has one that passes no water for longer than a stalled pre-wet and that hold together.
const longest_dry_opening = 2m

// An opening as the log gave it, with each of its pushes judged.
pub data JudgedOpening { logged: Opening, pushes: List<Push>, pulses: Size }

pub type Pattern =
  | brewed   // Water kept moving slowly, as it does through coffee.
  | flushed  // Water ran freely.
  | blocked  // The water stopped although the pump went on.
  | wetted   // A little water went in, too briefly to tell what it met.
  | unclear

spec fn after_excuses(judged: [Push], at: Int, outlet: Outlet, history: History) -> Push {
  require 0 <= at < judged.size

  push = judged[at]
  is_excusable = push.pace is :blocked
    and not push.is_in_tight_row
    and judged.count(each => each.pace is :blocked) < 3
  if is_excusable {
    Push { ..push, pace: pace_of_stall(judged, at, outlet, history) }
  } else {
    push
  }
}

// The valve stayed open between the stall and the extraction, so the basket can't have changed.
fn excuse_stalls(edit pushes: List<Push>, outlet: Outlet, history: History) {
  proved require history.is_orderly()
  claim pushes.size == (old pushes).size
  claim every at, push in pushes { push == after_excuses(old pushes, at, outlet, history) }

  if pushes.count(push => push.pace is :blocked) > most_excusable_stalls { return }
  extraction = pushes.find_last_where(push => push.is_extraction()) else return
  for index in 1..pushes.size {
    edit push = pushes[index]
    if push.pace is not :blocked or push.is_in_tight_row { continue }
    start = Span { start: push.span.start, end: push.span.start + pump_start_time }
    if history.shares_pump(outlet, start) {
      push.pace = if index < extraction { :soaking } else { :spent }
    }
  }
}

pub fn JudgedOpening.of(
  outlet: Outlet,
  take logged: Opening,
  tight_rows: Set<Span>,
  history: History,
  machine: Machine,
) -> JudgedOpening {
  proved require history.is_orderly() and logged.is_orderly()
  proved require every push: Span {
    tight_rows.has(push) == is_in_tight_row(push, outlet, history, machine)
  }

  claim result.logged == old logged
  claim push_rules.is_orderly(result)
  claim push_rules.is_judged_by_rule(result, outlet, history, machine)

  var pushes = logged.span.overlaps(history.pump_runs).map(span => {
    if tight_rows.has(span) { return Push { span, pace: :blocked, is_in_tight_row: true } }
    Push { span, pace: pace_of(outlet, logged, span, history, machine) }
  })

  spec judged = pushes
  excuse_stalls(edit pushes, outlet, history)
  proof stalls_are_counted(judged, pushes, outlet, logged, history, machine)
  JudgedOpening { pulses: total_pulses(logged.readings), logged, pushes }
}

proof fn stalls_are_counted(
  judged: [Push],
  excused: [Push],
  outlet: Outlet,
  opening: Opening,
  history: History,
  machine: Machine,
) {
  require judged.size == excused.size
  require every at, push in judged {
    (push.pace is :blocked)
      == is_blocked_by_rule(outlet, opening, excused[at].span, history, machine)
  }

  claim judged.count(push => push.pace is :blocked)
    == excused.count(push => is_blocked_by_rule(outlet, opening, push.span, history, machine))

  if judged.size > 0 {
    stalls_are_counted(judged[1..], excused[1..], outlet, opening, history, machine)
  }
}

pub fn JudgedOpening.blocked_pushes(self) -> Int { @pushes.count(push => push.pace is :blocked) }

pub fn JudgedOpening.fits_blind_basket(self, machine: Machine) -> Bool {
  machine.ml(@pulses) <= machine.blind_ml
}

fn JudgedOpening.fits_dry_puck(self, machine: Machine) -> Bool {
  machine.ml(@pulses) <= machine.dry_puck_ml()
}

fn JudgedOpening.longest_pause(self) -> Duration {
  claim (result <= 60s)
    == every index in 0..=@pushes.size { shot_rules.wait_before(self, index) <= 60s }

  var longest = 0s, since = @logged.span.start
  for index, push in @pushes {
    invariant since == if index == 0 { @logged.span.start } else { @pushes[index - 1].span.end }
    invariant (longest <= 60s)
      == every done in 0..index { shot_rules.wait_before(self, done) <= 60s }

    longest = max(longest, push.span.start - since)
    since = push.span.end
  }

  max(longest, @logged.span.end - since)
}

// A pre-wet may go on until the puck is full and the water stops. After that it has to keep moving.
// A push in a tight row is no pre-wet, even if it's the first of its opening.
fn JudgedOpening.is_blocked_beyond_pre_wet(self) -> Bool {
  claim result == shot_rules.is_blocked_beyond_pre_wet(self)
  claim result or @blocked_pushes() <= 1

  @pushes.any(push => push.is_in_tight_row)
    or (@pushes.find_last_where(push => push.pace is :blocked) is some(index) and index > 0)
}

// The pump may run for another head as this valve opens or closes, so the longest push decides.
fn JudgedOpening.is_free_flowing(self) -> Bool {
  @pushes.max_by(push => push.span.length()) is some(longest) and longest.pace is :free
}

fn JudgedOpening.may_have_lost_its_end(self) -> Bool {
  claim result == not has_its_end(self)

  // Cleaning with the valve held open may pass no water at all after its first push.
  @logged.is_cut_off
    or @longest_pause() > longest_hold
    or (has_dry_spell(@logged.span, @logged.readings, longest_dry_opening)
      and @blocked_pushes() <= 1)
}

// Whether it has all that a shot needs, leaving aside how much water passed.
pub fn JudgedOpening.extracts(self) -> Bool {
  claim result == shot_rules.extracts(self)

  not @may_have_lost_its_end()
    and @pushes.any(push => push.is_extraction())
    and not @is_blocked_beyond_pre_wet()
}

pub fn JudgedOpening.pattern(self, machine: Machine) -> Pattern {
  claim result == pattern_by_rule(self, machine)
  claim if result is :brewed {
    @blocked_pushes() <= 1
      and @pushes.any(push => push.is_extraction())
      and not @fits_blind_basket(machine)
  }

  if @extracts() and not @fits_blind_basket(machine) { return :brewed }
  if @may_have_lost_its_end() { return :unclear }
  if @blocked_pushes() > 0 { return :blocked }
  if @is_free_flowing() { return :flushed }
  if @pulses > 0 and @fits_dry_puck(machine) { :wetted } else { :unclear }
}

pub fn JudgedOpening.could_be_pre_wet(self, machine: Machine) -> Bool {
  @pattern(machine) is not :unclear
    and @fits_dry_puck(machine)
    and @pulses > 0
    and not @is_blocked_beyond_pre_wet()
}

// A dry puck takes in water quickly at first. A soaked one goes straight to a slow extraction.
pub fn JudgedOpening.meets_wet_puck(self, machine: Machine) -> Bool {
  claim if @logged.is_orderly() { result == has_wet_puck(self, machine) }

  first = @pushes.first() else return false

  // Any water that came before the pump is part of the rush.
  count = @logged.readings.partition_point(reading => reading.at <= first.span.start + rush_time)
  rush = total_pulses(@logged.readings[..count])
  first.is_extraction()
    and first.span.start - @logged.span.start <= longest_pump_delay
    and machine.ml_per_second(rush, rush_time) < machine.free_flow
}
