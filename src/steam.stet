// Many wands have a manual valve that no log sees. Their steaming still cools the boiler.
import ./history { History, Opening, Sample }
import ./spans { Span }

// Samples are compared across at least this long, so that sensor noise doesn't look like a fall.
const window = 3s

// In °C/s. A boiler that is switched off, or is heating a shot's water, cools more slowly.
const slowest_fall = 0.1

const smallest_drop = 1.5
const boiling_point = 100.0

// The sensor goes on falling for this long after a refill or a logged wand has stopped.
const sensor_lag = 5s

fn is_falling(from: Sample, to: Sample) -> Bool {
  to.degrees > boiling_point
    and from.degrees - to.degrees >= slowest_fall * (to.at - from.at).float_seconds()
}

// For each valve that cools the boiler, the times when it was open.
fn logged_causes(history: History) -> List<List<Span>> {
  history.tracks.filter_map((outlet, track) => match outlet {
    :wand(_) | :refill => some(track.openings.map(opening => opening.span))
    :head(_) | :unlogged_wand => none
  })
}

// The first and last sample of each fall that the valves in the log don't account for.
fn falls(samples: [Sample], causes: [List<Span>]) -> List<(Size, Size)> {
  var found = List<(Size, Size)>()
  for last, to in samples {
    old_enough = samples.partition_point(sample => sample.at <= to.at - window)
    first = Size.of(old_enough - 1) else continue
    from = samples[first]
    if not is_falling(from, to) { continue }

    suspect = Span { start: from.at - sensor_lag, end: to.at }
    if causes.any(openings => not suspect.overlaps(openings).is_empty()) { continue }
    if edit found.last() is some(fall) and first <= fall.1 {
      fall.1 = last
    } else {
      found.push((first, last))
    }
  }

  found
}

// The steaming lasts from the fall's last high point to its first low point.
fn steaming_in(fall: [Sample]) -> Opening? {
  peak = try fall.max_by(sample => (sample.degrees, sample.line))
  trough = try fall.min_by(sample => (sample.degrees, sample.line))
  if peak.at >= trough.at or peak.degrees - trough.degrees < smallest_drop { return none }
  Opening { line: peak.line, span: Span { start: peak.at, end: trough.at } }
}

// The openings of a wand that the boiler's temperature gives away, in order.
pub fn unlogged_openings(history: History) -> List<Opening> {
  claim every opening in result { opening.readings.is_empty() and opening.is_orderly() }

  samples = history.temperatures.get(:boiler) else return []
  falls(samples, logged_causes(history))
    .filter_map(((first, last)) => steaming_in(samples[first..=last]))
}
