// The time that a report covers. It includes `from` and leaves out `until`. A missing end is open.
pub data Stretch { from: Moment? = none, until: Moment? = none }

pub fn Stretch.has(self, at: Moment) -> Bool {
  if @from is some(from) and at < from { return false }
  if @until is some(until) { at < until } else { true }
}

pub fn Stretch.is_whole_log(self) -> Bool { @from is none and @until is none }
