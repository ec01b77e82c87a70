// The time that a report covers. It includes `from` and leaves out `until`. A missing end is open.
pub data Stretch { from: Moment? = none, until: Moment? = none }

// The rule, stated again for the proofs.
pub spec fn is_in_stretch(at: Moment, stretch: Stretch) -> Bool {
  (stretch.from is none or (stretch.from is some(from) and from <= at))
    and (stretch.until is none or (stretch.until is some(until) and at < until))
}

pub fn Stretch.has(self, at: Moment) -> Bool {
  claim result == is_in_stretch(at, self)

  if @from is some(from) and at < from { return false }
  if @until is some(until) { at < until } else { true }
}

pub fn Stretch.is_whole_log(self) -> Bool { @from is none and @until is none }
