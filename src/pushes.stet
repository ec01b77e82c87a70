// Judges one push by how the water moved while the pump ran. openings.stet judges all the pushes of
// an opening together.
import ./events { Outlet }
import ./history { History, Opening, Reading, are_in_time_order, report_period }
import ./machine { Machine }
import ./push_rules {
  has_drip, pace_at_end, pace_by_rule, pulses_by, reports_free_flow, shows_coffee, shows_rinse,
  volume_by,
}
import ./spans { Span }

// In ml/s. It's above zero because a blind basket may weep.
const stalled_flow = 0.3

// How long it takes to see how the water moves. A shorter push is never called blocked.
const settling_time = 3s

const shortest_extraction = 10s

// How the water was moving as a push ended, or just before a neighbor slowed it. Its start says
// little, since every head fills quickly.
pub type Pace =
  | free
  | resisted
  | blocked
  | soaking  // The pump ran for another outlet while this puck soaked, and the puck held.
  | spent    // It did so after the last extraction, before this valve had closed.

// A time when this valve was open and the pump was running, whoever had started the pump. One in a
// tight row is always blocked.
pub data Push { span: Span, pace: Pace, is_in_tight_row: Bool = false }

pub fn Push.is_extraction(self) -> Bool {
  @pace is :resisted and @span.length() >= shortest_extraction
}

// When the time that this report tells of began: at the report before it, or else with the push.
fn report_start(readings: [Reading], index: Int, push: Span) -> Moment {
  if index > 0 { max(readings[index - 1].at, push.start) } else { push.start }
}

// Whether a report in this part of the push was so long in coming that it can only be a drip.
fn drips_in(opening: Opening, push: Span, part: Span, machine: Machine) -> Bool {
  proved require are_in_time_order(opening.readings)
  claim result == has_drip(opening.readings, push, part, machine)

  readings = opening.readings
  for index in readings.partition_point(reading => reading.at <= part.start)..readings.size {
    reading = readings[index]
    if reading.at > part.end { break }
    since = report_start(readings, index, push)
    if machine.ml(reading.pulses) < stalled_flow * (reading.at - since).float_seconds() {
      return true
    }
  }

  false
}

// The part of a push that its closing flow is measured over.
pub fn tail_of(push: Span) -> Span {
  if push.length() < settling_time { return push }
  Span { start: push.end - min(push.length() / 3, settling_time), end: push.end }
}

// A push may end between two reports, with its last water still unreported. So if the meter was
// still going, this measures its closing flow over just the time that the reports cover.
fn was_running_free(opening: Opening, push: Span, machine: Machine) -> Bool {
  proved require are_in_time_order(opening.readings)
  claim result == reports_free_flow(opening, push, machine)

  readings = opening.readings
  tail = tail_of(push)
  first = readings.partition_point(reading => reading.at <= tail.start)
  end = readings.partition_point(reading => reading.at <= tail.end)
  if end <= first or readings[end - 1].at <= push.end - report_period { return false }
  since = report_start(readings, first, push)
  machine.ml_per_second(opening.pulses_in(tail), readings[end - 1].at - since) >= machine.free_flow
}

fn final_pace(opening: Opening, push: Span, machine: Machine) -> Pace {
  proved require are_in_time_order(opening.readings)
  claim result == pace_at_end(opening, push, machine)

  is_brief = push.length() < settling_time
  tail = tail_of(push)
  window = tail.length()
  pulses = opening.pulses_in(tail)

  // A window can catch one drip more than its share, which mustn't make a weep look like flow.
  moving = if pulses > 0 and drips_in(opening, push, tail, machine) { pulses - 1 } else { pulses }
  if machine.ml_per_second(moving, window) < stalled_flow and not is_brief { return :blocked }
  if machine.ml_per_second(pulses, window) >= machine.free_flow { return :free }
  if was_running_free(opening, push, machine) { :free } else { :resisted }
}

// Whether more than `ml` had passed up to and including that moment. This stops once it knows,
// since an opening that lost its closing may hold days of readings, and is asked at each push.
fn has_passed(opening: Opening, ml: F64, at: Moment, machine: Machine) -> Bool {
  proved require are_in_time_order(opening.readings) and ml > 0.0
  claim result == (volume_by(opening, at, machine) > ml)

  var pulses = 0
  for index, reading in opening.readings {
    invariant pulses == pulses_by(opening.readings[..index], at) and machine.ml(pulses) <= ml

    if reading.at > at { break }
    pulses += reading.pulses
    proof push_rules.volume_never_falls(pulses, pulses_by(opening.readings, at), machine)
    if machine.ml(pulses) > ml { return true }
  }

  false
}

// A neighbor that opens during a push may take the pressure from its end. So if the push had shown
// itself to be a rinse or coffee by then, with more water than a mere fill, it stays that.
pub fn pace_of(
  outlet: Outlet,
  opening: Opening,
  push: Span,
  history: History,
  machine: Machine,
) -> Pace {
  proved require history.is_orderly() and opening.is_orderly()
  claim result == pace_by_rule(outlet, opening, push, history, machine)

  var pace = final_pace(opening, push, machine)
  last_seconds = Span { start: push.end - settling_time, end: push.end }
  sharers = history.pump_sharers(outlet, last_seconds)
  for index, neighbor in sharers {
    invariant every other in sharers[..index] {
      other.start <= push.start
        or not shows_rinse(opening, Span { start: push.start, end: other.start }, machine)
    }

    invariant pace
      == if pace_at_end(opening, push, machine) is :blocked and any other in sharers[..index] {
        other.start > push.start
          and shows_coffee(opening, Span { start: push.start, end: other.start }, machine)
      } {
        Pace.resisted
      } else {
        pace_at_end(opening, push, machine)
      }

    if neighbor.start <= push.start { continue }
    span = Span { start: push.start, end: neighbor.start }
    so_far = Push { span, pace: final_pace(opening, span, machine) }
    if so_far.pace is :free and has_passed(opening, machine.dry_puck_ml(), span.end, machine) {
      return :free
    }

    if pace is :blocked
        and so_far.is_extraction()
        and has_passed(opening, machine.blind_ml, span.end, machine) {
      pace = :resisted
    }
  }

  pace
}
