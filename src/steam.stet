// Many wands have a manual valve that no log sees. Their steaming still cools the boiler.
import ./history { History, Opening, Sample }
import ./spans { Span }

// A fall has to last this long, so that one low sample doesn't look like one.
const shortest_fall = 3s

// A fall that stops for less than this is one steaming, since a sensor's flicker does that.
const shortest_steaming_break = 3s

// In °C/s. A boiler that is switched off, or is heating a shot's water, cools more slowly.
const slowest_fall = 0.1

const smallest_drop = 1.5
const boiling_point = 100.0

// The sensor goes on falling for this long after a refill or a logged wand has stopped.
const sensor_lag = 5s

// A float holds tenths only nearly, so these two are rounded before they're compared with a limit.
fn drop(from: Sample, to: Sample) -> F64 { (from.degrees - to.degrees).round_to(6) }

// How many degrees more the boiler lost between these samples than the slowest fall would have.
fn lead(from: Sample, to: Sample) -> F64 {
  (drop(from, to) - slowest_fall * (to.at - from.at).float_seconds()).round_to(6)
}

fn is_falling(from: Sample, to: Sample) -> Bool {
  to.at > from.at and to.degrees > boiling_point and lead(from, to) >= 0.0
}

fn shows_steaming(from: Sample, to: Sample) -> Bool {
  is_falling(from, to) and to.at - from.at >= shortest_fall and drop(from, to) >= smallest_drop
}

// For each valve that cools the boiler, the times when it was open.
fn logged_causes(history: History) -> List<List<Span>> {
  history.tracks.filter_map((outlet, track) => match outlet {
    :wand(_) | :refill => some(track.openings.map(opening => opening.span))
    :head(_) | :unlogged_wand => none
  })
}

fn is_explained(from: Sample, to: Sample, causes: [List<Span>]) -> Bool {
  suspect = Span { start: from.at - sensor_lag, end: to.at }
  causes.any(openings => not suspect.overlaps(openings).is_empty())
}

// The openings of a wand that the boiler's temperature gives away, in order. A fall is judged from
// its top, since a few seconds of it may show nothing but the sensor's steps and noise.
pub fn unlogged_openings(history: History) -> List<Opening> {
  claim every opening in result { opening.readings.is_empty() and opening.is_orderly() }

  samples = history.temperatures.get(:boiler) else return []
  causes = logged_causes(history)
  var found = List<Opening>()

  // The last steaming has got as far as `bottom`, and a new one would be measured from `top`.
  var top = samples.first() else return []
  var bottom: Sample? = none
  for sample in samples {
    invariant if bottom is some(low) { found.last()?.span.end == low.at }

    carries_on = bottom is some(low) and is_falling(low, sample)
    has_paused = bottom is some(low) and top.at - low.at >= shortest_steaming_break
    if is_explained(top, sample, causes) {
      top = sample
      bottom = none
    } else if shows_steaming(top, sample) and (has_paused or not carries_on) {
      found.push(Opening { line: top.line, span: Span { start: top.at, end: sample.at } })
      top = sample
      bottom = sample
    } else if carries_on {
      found[found.size - 1].span.end = sample.at
      top = sample
      bottom = sample
    } else if lead(top, sample) < 0.0 {
      top = sample
    }
  }

  found
}
