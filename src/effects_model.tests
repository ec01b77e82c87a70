// Generated shifts, whose printed effects are checked against a plain model.
import time
import ./testing/bench { Bench, Stage, rinse }
import ./testing/models { Cut, plain_median }
import ./machine { Machine }
import ./report { EffectsOptions }
import ./effects

type Head = Int where 1 <= it <= 2
type Variation = Int where 0 <= it <= 3
type Few = Int where 0 <= it <= 6
type Minutes = Int where 0 <= it <= 90

// Something that happens during a shot or before it, or that sets it apart.
type Twist = steaming | refill | other_rinse | lost_opening | rest | own_rinse | pre_wet | no_sample
type Twists = List<Twist> where it.size <= 3

// The figures are binary fractions, so that the model's arithmetic is exact.
type Recipe { is_long: Bool, pace: Variation, warmth: Variation }

// Several plain shots, so that there are peers, and then one with some twists.
type Round { head: Head, plain: Recipes, last: Recipe, twists: Twists }
type Recipes = List<Recipe> where it.size <= 3
type Rounds = List<Round> where it.size <= 8

// A shot as the barista made it. Its figures are its flow, its seconds and its temperature.
type Made {
  number: Int,
  head: Head,
  start: Int,
  ml: F64,
  has_pre_wet: Bool,
  is_idle_known: Bool,
  causes: List<Text>,
  figures: List<F64?>,
}

const cause_order: List<Text> = [
  "rinse", "steaming", "refill", "unexplained", "idle", "rinsed idle",
]

// `last_used` says when each head's last shot ended.
type Shift {
  bench: Bench,
  now: Int = 0,
  actions: Int = 0,
  last_used: Map<Int, Int>,
  made: List<Made>,
}

fn Shift.act(edit self, at: Int, outlet: Str, stages: [Stage]) {
  @bench.run(F64(at), outlet, stages)
  @actions += 1
}

fn Shift.brew(edit self, head: Head, recipe: Recipe, twists: [Twist]) {
  @now += if twists.has(:rest) { 900 } else { 120 }
  start = @now
  is_rinsed = twists.has(:own_rinse)
  if is_rinsed { @act(start - 20, "head{head}", rinse) }
  rested = start - (if is_rinsed { 20 } else { 0 }) - (@last_used.get(head) else 0)

  flow = 1.5 + F64(recipe.pace) / 8.0
  extraction = if recipe.is_long { 32 } else { 28 }
  has_pre_wet = twists.has(:pre_wet)
  soak: List<Stage> = if has_pre_wet { [:pumped(1.0, 3.0), :unpumped(4.0, 0.0)] } else { [] }
  @act(start, "head{head}", soak + [:pumped(F64(extraction), flow)])
  number = @actions
  seconds = extraction + if has_pre_wet { 5 } else { 0 }
  @last_used[head] = start + seconds

  degrees: F64? = if twists.has(:no_sample) { none } else { 92.0 + F64(recipe.warmth) / 4.0 }
  if degrees is some(sample) { @bench.note(F64(start + 1), "temp head{head} {sample}") }

  // These come in another order than the causes', and steaming comes twice.
  var causes = List<Text>()
  if twists.has(:refill) {
    @act(start + 6, "refill", [:pumped(2.0, 0.0)])
    causes.push("refill")
  }

  if twists.has(:steaming) {
    for wand in 1..=2 { @act(start + 8 + wand, "wand{wand}", [:unpumped(5.0, 0.0)]) }
    causes.push("steaming")
  }

  if twists.has(:other_rinse) {
    @act(start + 12, "head3", rinse)
    causes.push("rinse")
  }

  if twists.has(:lost_opening) {
    @bench.note(F64(start + 20), "flow head4 11")
    causes.push("unexplained")
  }

  if rested >= 600 {
    causes.push(if is_rinsed { "rinsed idle" } else { "idle" })
  }

  @made.push(Made {
    number,
    head,
    start,
    ml: flow * F64(extraction) + if has_pre_wet { 3.0 } else { 0.0 },
    has_pre_wet,
    is_idle_known: rested >= 600 or @made.any(earlier => earlier.head == head),
    causes: cause_order.filter(cause => causes.has(cause)),
    figures: [flow, F64(seconds), degrees],
  })
}

fn modeled_peers(shot: Made, made: [Made], window: Minutes) -> List<Made> {
  fitting = made.filter(other => {
    other.number != shot.number
      and other.head == shot.head
      and other.is_idle_known
      and other.causes.is_empty()
      and (other.start - shot.start).abs() <= 60 * window
      and other.has_pre_wet == shot.has_pre_wet
      and 10.0 * (other.ml - shot.ml).abs() <= shot.ml
  })

  ranked = fitting.sorted_by(other => ((other.start - shot.start).abs(), other.start))
  ranked.first_items(5).sorted_by(other => other.number)
}

type Modeled { shot: Made, peers: List<Made> }

fn Modeled.is_compared(self) -> Bool { @shot.is_idle_known and @peers.size >= 3 }

fn Modeled.change(self, figure: Int) -> F64? {
  (try @shot.figures[figure]) - (try plain_median(@peers.filter_map(peer => peer.figures[figure])))
}

fn shown(change: F64?, figure: Int) -> Text {
  exact = change else return "-"
  digits = exact.abs().to_fixed(if figure == 0 { 2 } else { 1 })
  if exact < 0.0 and digits != "0.0" and digits != "0.00" { "-{digits}" } else { "+{digits}" }
}

fn modeled_table(head: Head, own: [Modeled]) -> List<Text> {
  var lines: List<Text> = [
    "Effects on head{head} (+/- against peers)",
    "shots seconds extraction ml/s low high °C",
  ]

  compared = own.filter(one => one.is_compared())
  var labels = List<List<Text>>()
  for one in compared { labels.push_unique(one.shot.causes) }
  labels.sort_by(causes => (causes.size, causes.filter_map(cause => cause_order.find(cause))))
  for causes in labels {
    members = compared.filter(one => one.shot.causes == causes)
    medians =
      [0, 1, 2].map(at => shown(plain_median(members.filter_map(one => one.change(at))), at))
    flows = members.filter_map(one => one.change(0)).sorted_by(flow => flow)
    middle = flows[flows.size / 4..flows.size - flows.size / 4]
    ends = "{shown(middle.first(), 0)} {shown(middle.last(), 0)}"
    name = if causes.is_empty() { "undisturbed" } else { causes.join(" + ") }
    lines.push("{name} {members.size} {medians[1]} {medians[0]} {ends} {medians[2]}")
  }

  unknown = own.count(one => not one.shot.is_idle_known)
  too_few = own.size - compared.size - unknown
  if too_few > 0 { lines.push("too few peers {too_few}") }
  if unknown > 0 { lines.push("idle unknown {unknown}") }
  lines + [""]
}

fn modeled_worst(all: [Modeled], figure: Int, count: Few) -> List<Text> {
  title = "Worst shots by {["flow", "seconds", "degrees"][figure]}"
  ranked = all
    .filter(
      one => one.is_compared() and one.shot.causes.size > 0 and one.change(figure) is not none
    )
    .sorted_by(one => {
      printed = shown(one.change(figure), figure)[1..].to_float() else panic("it's a number")
      (-printed, one.shot.number)
    })

  lines = ranked.first_items(count).map(one => {
    start = time.format_ms(Moment.from_seconds(one.shot.start))
    numbers = one.peers.map(peer => "#{peer.number}").join(" ")
    changes = [1, 0, 2].map(at => shown(one.change(at), at)).join(" ")
    "#{one.shot.number} {start} head{one.shot.head} {one.shot.causes.join(" + ")} {numbers} {changes}"
  })

  if lines.is_empty() { return [title, "none"] }
  [title, "start outlet causes peers seconds extraction ml/s °C"] + lines
}

// Each shift is checked whole, and as a stretch from one shot's start until another's.
test "the tables and the worst shots are those of a plain model" (
  rounds: Rounds,
  narrowing: Minutes,
  worst_by: effects.Measure,
  omitted: Few,
  ends: (Size, Size),
) {
  var shift = Shift { bench: Bench.new(), last_used: Map(), made: [] }
  shift.bench.note(0.0, "pump off")
  for round in rounds + rounds.reversed() {
    for recipe in round.plain { shift.brew(round.head, recipe, []) }
    shift.brew(round.head, round.last, round.twists)
  }

  // Small numbers are drawn most often, and a wide window and a long list test more.
  window = 90 - narrowing
  worst = 6 - omitted
  cut = each(Cut {}, Cut.among([0] + shift.made.map(shot => 1000 * shot.start), ends))
  made = shift.made.filter(shot => cut.keeps(1000 * shot.start))
  all = made.map(shot => Modeled { shot, peers: modeled_peers(shot, made, window) })
  var expected = List<Text>()
  for head in 1..=2 {
    own = all.filter(one => one.shot.head == head)
    if not own.is_empty() { expected.append(modeled_table(head, own)) }
  }

  expected.append(modeled_worst(all, Int(worst_by), worst))

  options = EffectsOptions { peer_window: 1m * window, worst, worst_by }
  printed = report.write(shift.bench.events(), Machine {}, options, cut.stretch())
  lines = printed.cut_text("\nTotals\n").0.lines()
  expect lines.map(line => line.words().map(word => "{word}").join(" ")) == expected
}
