// The figures in each row of the totals, and the proof that all of the rows add up.
import ./actions { Action, Kind, times_assigned, times_in }
import ./events { Event, Outlet, are_chronological }
import ./history { History, Reading, times_logged }
import ./machine { Machine }
import ./openings { JudgedOpening }
import ./strays { Stray, times_unexplained }
import ./stretches { Stretch, is_in_stretch }
import ./timeline { Timeline }

pub data Total { count: Size, pulses: Int }

// Adds up the actions of this kind that start in the stretch, with all of their pulses.
pub fn of_kind(all: [Action], kind: Kind, stretch: Stretch) -> Total {
  claim result.count == all.count(action => is_counted(action, kind, stretch))
  claim result.pulses == counted_pulses(all, kind, stretch)

  var total = Total { count: 0, pulses: 0 }
  for action in all {
    if action.kind == kind and action.starts_in(stretch) {
      total.count += 1
      total.pulses += action.pulses()
    }
  }

  total
}

pub fn unexplained_pulses(strays: [Stray], stretch: Stretch) -> Int {
  claim result == pulses_of_strays(stretch, strays)

  strays.sum(stray => if stretch.has(stray.reading.at) { Int(stray.reading.pulses) } else { 0 })
}

fn pulses_reported_in(stretch: Stretch, action: Action) -> Int {
  claim result == pulses_of_openings(stretch, action.openings)

  var pulses = 0
  for opening in action.openings {
    for reading in opening.logged.readings {
      if stretch.has(reading.at) { pulses += reading.pulses }
    }
  }

  pulses
}

// The pulses that were reported in the stretch for actions that started before it.
pub fn earlier_pulses(all: [Action], stretch: Stretch) -> Int {
  claim result == all.sum(action => pulses_carried_in(stretch, action))

  from = stretch.from else return 0
  all.sum(action => if action.span().start < from {
    pulses_reported_in(stretch, action)
  } else {
    0
  })
}

// The pulses that were reported from the stretch's end on, for actions that start in it.
pub fn later_pulses(all: [Action], stretch: Stretch) -> Int {
  claim result == all.sum(action => pulses_carried_out(stretch, action))

  until = stretch.until else return 0
  later = Stretch { from: until }
  all.sum(action => if action.starts_in(stretch) { pulses_reported_in(later, action) } else { 0 })
}

pub fn logged_pulses(log: [Event], stretch: Stretch) -> Int {
  claim result == pulses_of_reports(stretch, reports_of_log(log))

  log.sum(event => {
    if event.change is :flow(_, pulses) and stretch.has(event.at) { Int(pulses) } else { 0 }
  })
}

// Wherever the log is cut, no coffee is lost or served twice, and nor is any other kind of action.
pub proof fn stretches_add_up(all: [Action], kind: Kind, at: Moment) {
  claim if of_kind(all, kind, Stretch { until: at }) returns earlier {
    if of_kind(all, kind, Stretch { from: at }) returns later {
      if of_kind(all, kind, Stretch {}) returns whole {
        earlier.count + later.count == whole.count and earlier.pulses + later.pulses == whole.pulses
      }
    }
  }
}

// Wherever a stretch's ends fall, every pulse that was reported in it is accounted for.
pub proof fn rows_add_up(log: [Event], machine: Machine, stretch: Stretch) {
  require not log.is_empty(), are_chronological(log)
  claim if History.of(log) returns history {
    if Timeline.of(history, machine) returns timeline {
      Kind.all.sum(kind => counted_pulses(timeline.actions, kind, stretch))
          + unexplained_pulses(timeline.unexplained, stretch)
          + earlier_pulses(timeline.actions, stretch)
          - later_pulses(timeline.actions, stretch)
        == logged_pulses(log, stretch)
    }
  }

  if History.of(log) returns history {
    if Timeline.of(history, machine) returns timeline {
      crossings_are_made_up(timeline.actions, stretch)
      timeline_has_the_logs_pulses(timeline, log, stretch)
    }
  }
}

spec fn is_counted(action: Action, kind: Kind, stretch: Stretch) -> Bool {
  action.kind == kind and is_in_stretch(action.span().start, stretch)
}

spec fn counted_pulses(all: [Action], kind: Kind, stretch: Stretch) -> Int {
  all.sum(action => if is_counted(action, kind, stretch) {
    action.openings.sum(opening => opening.pulses)
  } else {
    0
  })
}

// Each `pulses_of` function counts just the pulses that were reported in the stretch.
spec fn pulses_of_reading(stretch: Stretch, reading: Reading) -> Int {
  if is_in_stretch(reading.at, stretch) { Int(reading.pulses) } else { 0 }
}

spec fn pulses_of_openings(stretch: Stretch, group: [JudgedOpening]) -> Int {
  group.sum(opening => opening.logged.readings.sum(reading => pulses_of_reading(stretch, reading)))
}

spec fn pulses_of_strays(stretch: Stretch, strays: [Stray]) -> Int {
  strays.sum(stray => pulses_of_reading(stretch, stray.reading))
}

// What the action adds to the row "from earlier actions".
spec fn pulses_carried_in(stretch: Stretch, action: Action) -> Int {
  if stretch.from is some(from) and action.span().start < from {
    pulses_of_openings(stretch, action.openings)
  } else {
    0
  }
}

// What the action takes away in the row "after the stretch".
spec fn pulses_carried_out(stretch: Stretch, action: Action) -> Int {
  if stretch.until is some(until) and is_in_stretch(action.span().start, stretch) {
    pulses_of_openings(Stretch { from: until }, action.openings)
  } else {
    0
  }
}

// No action has a pulse from before its start, so these are the only ways to cross an end.
proof fn crossings_are_made_up(all: [Action], stretch: Stretch) {
  require every action in all { action.is_orderly() }
  claim Kind.all.sum(kind => counted_pulses(all, kind, stretch))
      + all.sum(action => pulses_carried_in(stretch, action))
      - all.sum(action => pulses_carried_out(stretch, action))
    == all.sum(action => pulses_of_openings(stretch, action.openings))

  if all.last() is some(last) {
    crossings_are_made_up(all[..all.size - 1], stretch)
    one_crossing_is_made_up(last, stretch)
  }
}

proof fn one_crossing_is_made_up(action: Action, stretch: Stretch) {
  require action.is_orderly()
  claim pulses_of_openings(stretch, action.openings)
    == if is_in_stretch(action.span().start, stretch) {
      action.openings.sum(opening => opening.pulses) - pulses_carried_out(stretch, action)
    } else {
      pulses_carried_in(stretch, action)
    }
}

// Any outlet's report of pulses, whether an action holds it or it's unexplained. Only the claims
// use this, to set the log's reports beside the timeline's.
type MeterReport { outlet: Outlet, reading: Reading }

spec fn pulses_of_reports(stretch: Stretch, reports: [MeterReport]) -> Int {
  reports.sum(report => pulses_of_reading(stretch, report.reading))
}

spec fn reports_of_log(log: [Event]) -> [MeterReport] {
  log.filter_map(event => {
    if event.change is :flow(outlet, pulses) and pulses > 0 {
      some(MeterReport { outlet, reading: Reading { line: event.line, at: event.at, pulses } })
    } else {
      none
    }
  })
}

spec fn reports_of_openings(outlet: Outlet, group: [JudgedOpening]) -> [MeterReport] {
  claim every stretch: Stretch {
    pulses_of_reports(stretch, result) == pulses_of_openings(stretch, group)
  }

  claim every report: MeterReport {
    result.count_of(report)
      == if report.outlet == outlet { times_in(group, report.reading) } else { 0 }
  }

  last = group.last() else return []
  reports_of_openings(outlet, group[..group.size - 1])
    + last.logged.readings.map(reading => MeterReport { outlet, reading })
}

spec fn reports_of_actions(all: [Action]) -> [MeterReport] {
  claim every stretch: Stretch {
    pulses_of_reports(stretch, result)
      == all.sum(action => pulses_of_openings(stretch, action.openings))
  }

  claim every report: MeterReport {
    result.count_of(report) == times_assigned(all, report.outlet, report.reading)
  }

  last = all.last() else return []
  reports_of_actions(all[..all.size - 1]) + reports_of_openings(last.outlet, last.openings)
}

spec fn reports_of_strays(strays: [Stray]) -> [MeterReport] {
  claim every stretch: Stretch {
    pulses_of_reports(stretch, result) == pulses_of_strays(stretch, strays)
  }

  claim every report: MeterReport {
    result.count_of(report) == times_unexplained(strays, report.outlet, report.reading)
  }

  last = strays.last() else return []
  reports_of_strays(strays[..strays.size - 1])
    + [MeterReport { outlet: last.outlet, reading: last.reading }]
}

proof fn reports_are_logged(log: [Event], report: MeterReport) {
  claim reports_of_log(log).count_of(report)
    == if report.reading.pulses > 0 { times_logged(log, report.outlet, report.reading) } else { 0 }
}

// The timeline holds the log's reports in another order, which doesn't change their sum.
proof fn timeline_has_the_logs_pulses(timeline: Timeline, log: [Event], stretch: Stretch) {
  require every outlet: Outlet, reading: Reading {
    if reading.pulses > 0 {
      timeline.times_listed(outlet, reading) == times_logged(log, outlet, reading)
    }
  }

  claim timeline.actions.sum(action => pulses_of_openings(stretch, action.openings))
      + pulses_of_strays(stretch, timeline.unexplained)
    == pulses_of_reports(stretch, reports_of_log(log))

  spec listed = (
    reports_of_actions(timeline.actions) + reports_of_strays(timeline.unexplained)
  ).filter(report => report.reading.pulses > 0)
  prove every report: MeterReport {
    listed.count_of(report) == reports_of_log(log).count_of(report)
  } by {
    reports_are_logged(log, report)
  }

  permutation_sum(listed, reports_of_log(log), report => pulses_of_reading(stretch, report.reading))
}
