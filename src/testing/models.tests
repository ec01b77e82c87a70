// What the plain models share. None of it calls the code that they check.
import ../stretches { Stretch }

pub fn plain_median(values: [F64]) -> F64? {
  if values.is_empty() { return none }
  rising = values.sorted_by(value => value)
  (rising[(values.size - 1) / 2] + rising[values.size / 2]) / 2.0
}

// The plain models' version of a stretch, in milliseconds.
pub data Cut { from: Int? = none, until: Int? = none }

// How many milliseconds a stretch's end misses an event by.
pub type Nudge = Int where -1 <= it <= 1

// Picks two of these times. If they're the same, the later end is open.
pub fn Cut.among(times: [Int], picks: (Size, Size)) -> Cut {
  first = times[picks.0 % times.size]
  second = times[times.size - 1 - picks.1 % times.size]
  Cut { from: min(first, second), until: if first == second { none } else { max(first, second) } }
}

pub fn Cut.keeps(self, at: Int) -> Bool { (@from else at) <= at < (@until else at + 1) }

pub fn Cut.stretch(self) -> Stretch {
  Stretch { from: @from.map(at => Moment.from_ms(at)), until: @until.map(at => Moment.from_ms(at)) }
}
