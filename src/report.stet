// Words the report.
import time
import unicode
import ./actions { Action, Kind }
import ./causes { Cause }
import ./compare { Comparison, Group }
import ./effects { Differences, Effect, Measure, Table }
import ./events { Event, are_chronological }
import ./figures { as_printed }
import ./history { History }
import ./idle { LongIdle }
import ./machine { Machine }
import ./shots { Disturbance, Shot, start_in_order, start_within }
import ./strays { Burst, StrayFlow }
import ./stretches { Stretch }
import ./timeline { Timeline }
import ./totals { Total, earlier_pulses, later_pulses, logged_pulses, unexplained_pulses }

pub type Count = Int where it >= 0, "can't be negative"

// What --effects may be asked for.
pub data EffectsOptions { peer_window: Duration = 2h, worst: Count = 10, worst_by: Measure = :flow }

fn seconds(length: Duration) -> Text { length.float_seconds().to_fixed(1) }

// The first row is the heading. The first `text_columns` are aligned left, and the others right.
fn columns(rows: [List<Text>], text_columns: Int) -> Text {
  alignments = List<unicode.Align>.filled_by(rows[0].size, index => {
    if index < text_columns { :left } else { :right }
  })

  unicode.format_table(rows, alignments).lines().map(line => "  {line}\n").join("")
}

fn action_name(action: Action) -> Text {
  var name = "{action.kind.name}"
  if action.kind is :cleaning { name.add(" ({action.blocked_pushes()} pushes)") }
  if action.last_opening().logged.is_cut_off { name.add(" (log ends)") }
  name
}

fn actions_section(timeline: Timeline, stretch: Stretch) -> Text {
  if not timeline.actions.any(action => action.starts_in(stretch)) { return "Actions\n  none\n" }
  var rows: List<List<Text>> = [["", "start", "outlet", "action", "seconds", "pulses", "line"]]
  for index, action in timeline.actions {
    if not action.starts_in(stretch) { continue }
    rows.push([
      "#{index + 1}",
      time.format_ms(action.span().start),
      action.outlet.label(),
      action_name(action),
      seconds(action.span().length()),
      "{action.pulses()}",
      "{action.line()}",
    ])
  }

  "Actions\n{columns(rows, 4)}"
}

fn phase_table(shot: Shot, history: History, machine: Machine) -> Text {
  var rows: List<List<Text>> = [["phase", "from", "seconds", "ml", "ml/s", "°C"]]
  for phase in shot.phases {
    degrees = shots.mean_degrees(history, shot.outlet, phase.span)
    rows.push([
      phase.step.label,
      seconds(phase.span.start - shot.span.start),
      seconds(phase.span.length()),
      machine.ml(phase.pulses).to_fixed(1),
      machine.ml_per_second(phase.pulses, phase.span.length()).to_fixed(2),
      degrees.map(value => value.to_fixed(1)) else "-",
    ])
  }

  columns(rows, 1)
}

fn disturbance_line(disturbance: Disturbance, timeline: Timeline) -> Text {
  other = timeline.actions[disturbance.index]
  steps = disturbance.steps.map(step => step.label).join(", ")
  var line = "  overlapped #{disturbance.index + 1} {other.kind.name}"
  if other.kind is not :refill { line.add(" on {other.outlet.label()}") }
  line.add(" for {seconds(disturbance.length)} s ({steps})")

  // Steam doesn't use the pump, so any change in flow would only be the puck's own.
  if disturbance.flow is some(flow) and other.kind is not :steaming {
    line.add(": {flow.during.to_fixed(2)} ml/s during it, {flow.otherwise.to_fixed(2)} otherwise")
  }

  "{line}\n"
}

fn stray_flow_line(flow: StrayFlow, machine: Machine) -> Text {
  ml = machine.ml(flow.pulses).to_fixed(1)
  "  overlapped {ml} ml of unexplained flow on {flow.outlet.label()}\n"
}

fn idle_line(rest: LongIdle) -> Text {
  bound = if rest.is_from_log_start { "at least " } else { "" }
  rinse = if rest.is_rinsed { ", then a rinse" } else { "" }
  "  followed an idle of {bound}{(rest.length.float_seconds() / 60.0).to_fixed(1)} min{rinse}\n"
}

fn shot_section(shot: Shot, history: History, timeline: Timeline, machine: Machine) -> Text {
  var text = "Shot #{shot.index + 1} on {shot.outlet.label()} at {time.format_ms(shot.span.start)}"
  text.add(": {seconds(shot.span.length())} s, {shot.ml.to_fixed(1)} ml\n")
  text.add(phase_table(shot, history, machine))
  for disturbance in shot.disturbances { text.add(disturbance_line(disturbance, timeline)) }
  for flow in shot.stray_flows { text.add(stray_flow_line(flow, machine)) }
  match shot.idle {
    :long(rest) => text.add(idle_line(rest))
    :unknown => text.add("  too near the log's start to tell if it followed an idle\n")
    :short => {}
  }

  if shot.is_undisturbed() { text.add("  undisturbed\n") }
  text
}

fn group_name(group: Group) -> Text {
  match group {
    :undisturbed => "undisturbed"
    :overlapped => "overlapped"
    :disturbed_by(:overlap(kind)) => "  with {kind.name}"
    :disturbed_by(:unexplained) => "  with unexplained"
    :disturbed_by(:idle) => "after idle"
    :disturbed_by(:rinsed_idle) => "after idle, rinsed"
    :idle_unknown => "idle unknown"
  }
}

// A figure that rounds to zero has a plus.
fn signed(change: F64, places: Int) -> Text {
  sign = if as_printed(change, places) < 0.0 { "-" } else { "+" }
  "{sign}{change.abs().to_fixed(places)}"
}

// Two cells: a value, and how far it is from the baseline. Both are rounded first, so they add up.
fn compared(value: F64?, baseline: F64?, places: Int) -> List<Text> {
  exact = value else return ["-", ""]
  shown = exact.to_fixed(places)
  base = baseline else return [shown, ""]
  [shown, signed(as_printed(exact, places) - as_printed(base, places), places)]
}

fn comparison_section(comparison: Comparison) -> Text {
  undisturbed = comparison.summaries.first_where(summary => summary.group is :undisturbed)
  var rows: List<List<Text>> = [["", "shots", "seconds", "", "ml", "", "extraction ml/s", "", "°C"]]
  for summary in comparison.summaries {
    baseline = if summary.group is :undisturbed { none } else { undisturbed }
    var row: List<Text> = [group_name(summary.group), "{summary.count}"]
    row.append(compared(summary.seconds, baseline?.seconds, 1))
    row.append(compared(summary.ml, baseline?.ml, 1))
    row.append(compared(summary.flow, baseline?.flow, 2))
    row.append(compared(summary.degrees, baseline?.degrees, 1))
    rows.push(row)
  }

  note = if undisturbed is none {
    "no undisturbed shot to compare with"
  } else {
    "+/- against undisturbed"
  }

  "Medians on {comparison.head.label()} ({note})\n{columns(rows, 1)}"
}

fn cause_name(cause: Cause) -> Text {
  match cause {
    :overlap(kind) => "{kind.name}"
    :unexplained => "unexplained"
    :idle => "idle"
    :rinsed_idle => "rinsed idle"
  }
}

fn causes_name(causes: [Cause]) -> Text {
  if causes.is_empty() { "undisturbed" } else { causes.map(cause_name).join(" + ") }
}

fn difference_cell(differences: Differences, measure: Measure) -> Text {
  differences.get(measure).map(change => signed(change, measure.places)) else "-"
}

fn effects_section(counted: Table) -> Text {
  var rows: List<List<Text>> = [["", "shots", "seconds", "extraction ml/s", "low", "high", "°C"]]
  for row in counted.rows {
    rows.push([
      causes_name(row.causes),
      "{row.count}",
      difference_cell(row.medians, :seconds),
      difference_cell(row.medians, :flow),
      signed(row.low, Measure.flow.places),
      signed(row.high, Measure.flow.places),
      difference_cell(row.medians, :degrees),
    ])
  }

  if counted.too_few_peers > 0 { rows.push(["too few peers", "{counted.too_few_peers}"]) }
  if counted.idle_unknown > 0 { rows.push(["idle unknown", "{counted.idle_unknown}"]) }
  "Effects on {counted.head.label()} (+/- against peers)\n{columns(rows, 1)}"
}

fn worst_section(worst: [Effect], measure: Measure, studied: [Shot]) -> Text {
  title = "Worst shots by {measure.name}"
  if worst.is_empty() { return "{title}\n  none\n" }
  var rows: List<List<Text>> = [
    ["", "start", "outlet", "causes", "peers", "seconds", "extraction ml/s", "°C"],
  ]
  for effect in worst {
    shot = studied[effect.place]
    rows.push([
      "#{shot.index + 1}",
      time.format_ms(shot.span.start),
      shot.outlet.label(),
      causes_name(effect.causes),
      effect.peers.map(peer => "#{studied[peer].index + 1}").join(" "),
      difference_cell(effect.differences, :seconds),
      difference_cell(effect.differences, :flow),
      difference_cell(effect.differences, :degrees),
    ])
  }

  "{title}\n{columns(rows, 5)}"
}

fn unexplained_section(bursts: [Burst]) -> Text {
  if bursts.is_empty() { return "Unexplained pulses\n  none\n" }
  var rows: List<List<Text>> = [["start", "outlet", "seconds", "pulses", "first line", "last line"]]
  for burst in bursts {
    rows.push([
      time.format_ms(burst.first.at),
      burst.outlet.label(),
      seconds(burst.last.at - burst.first.at),
      "{burst.pulses}",
      "{burst.first.line}",
      "{burst.last.line}",
    ])
  }

  "Unexplained pulses\n{columns(rows, 2)}"
}

fn totals_row(name: Str, count: Str, pulses: Int, machine: Machine) -> List<Text> {
  [name, count, "{pulses}", machine.ml(pulses).to_fixed(1)]
}

// The last row is counted straight from the log, so that a reader can check the others against it.
fn totals_section(log: [Event], timeline: Timeline, machine: Machine, stretch: Stretch) -> Text {
  var rows: List<List<Text>> = [["", "count", "pulses", "ml"]]
  for kind in Kind.all {
    name = if kind is :shot { "shot (coffee served)" } else { kind.name }
    Total { count, pulses } = totals.of_kind(timeline.actions, kind, stretch)
    rows.push(totals_row(name, "{count}", pulses, machine))
  }

  unexplained = unexplained_pulses(timeline.unexplained, stretch)
  rows.push(totals_row("unexplained", "", unexplained, machine))

  // An action is counted whole, where it starts. These make up for those that cross the ends.
  earlier = earlier_pulses(timeline.actions, stretch)
  if earlier > 0 {
    rows.push(totals_row("from earlier actions", "", earlier, machine))
  }

  after = later_pulses(timeline.actions, stretch)
  if after > 0 {
    rows.push(totals_row("after the stretch", "", -after, machine))
  }

  covered = if stretch.is_whole_log() { "in the log" } else { "in the stretch" }
  rows.push(totals_row(covered, "", logged_pulses(log, stretch), machine))
  "Totals\n{columns(rows, 1)}"
}

fn usual_sections(
  studied: [Shot],
  history: History,
  timeline: Timeline,
  machine: Machine,
  stretch: Stretch,
) -> List<Text> {
  var sections: List<Text> = [actions_section(timeline, stretch)]
  for shot in studied {
    sections.push(shot_section(shot, history, timeline, machine))
  }

  for head in compare.by_head(studied, timeline.actions) { sections.push(comparison_section(head)) }
  sections.push(unexplained_section(strays.bursts_in(stretch, timeline.unexplained)))
  sections
}

fn effects_sections(studied: [Shot], timeline: Timeline, options: EffectsOptions) -> List<Text> {
  proved require start_in_order(studied)

  findings = effects.find(studied, timeline.actions, options.peer_window)
  worst = effects.worst(findings, options.worst_by, options.worst)
  effects.by_head(findings).map(effects_section) + [worst_section(worst, options.worst_by, studied)]
}

pub fn write(
  log: [Event],
  machine: Machine,
  effects_options: EffectsOptions? = none,
  stretch: Stretch = Stretch {},
) -> Text {
  proved require are_chronological(log)

  // The harm that must never happen: a shot from outside the stretch is in a median, or is a peer.
  claim before compare.by_head(pooled, _) { start_within(stretch, pooled) }
  claim before effects.find(pooled, _, _) { start_within(stretch, pooled) }

  if log.is_empty() { return "The log has no events.\n" }
  history = History.of(log)
  timeline = Timeline.of(history, machine)
  studied = shots.study(history, timeline, machine, stretch)

  var sections = if effects_options is some(options) {
    effects_sections(studied, timeline, options)
  } else {
    usual_sections(studied, history, timeline, machine, stretch)
  }

  sections.push(totals_section(log, timeline, machine, stretch))
  sections.join("\n")
}
