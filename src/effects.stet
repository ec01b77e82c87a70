// Measures each shot against its peers, and groups the differences by what may have caused them.
import ./actions { Action, Kind }
import ./compare { as_printed, head_order, median }
import ./events { Outlet }
import ./peers
import ./shots { Shot, start_in_order }

const fewest_peers = 3

pub type Cause = overlap(Kind) | unexplained | idle | rinsed_idle

// Each figure is a shot's own, minus its peers' median. The flow is the extraction's, in ml/s.
pub data Differences { seconds: F64, flow: F64, degrees: F64? }

// Each difference is printed to this many decimal places.
pub table Measure | places: Int {
  flow            | 2
  seconds         | 1
  degrees         | 1
}

pub fn Differences.get(self, measure: Measure) -> F64? {
  match measure {
    :flow => @flow
    :seconds => @seconds
    :degrees => @degrees
  }
}

// The shot and its peers are named by their places among the studied shots.
pub data Effect { place: Size, causes: List<Cause>, peers: List<Size>, differences: Differences }

pub type Outcome = compared(Effect) | too_few_peers | idle_unknown

// What became of one shot.
pub data Finding { head: Outlet, outcome: Outcome }

// The compared shots that have just these causes. The middle half of their flows' differences is
// from `low` to `high`.
pub data Row { causes: List<Cause>, count: Size, medians: Differences, low: F64, high: F64 }

pub data Table { head: Outlet, rows: List<Row>, too_few_peers: Size, idle_unknown: Size }

// Causes are listed in this order.
fn Cause.rank(self) -> Int {
  match self {
    :overlap(kind) => Int(kind)
    :unexplained => Kind.all.size
    :idle => Kind.all.size + 1
    :rinsed_idle => Kind.all.size + 2
  }
}

fn causes_of(shot: Shot, all: [Action]) -> List<Cause> {
  var causes = List<Cause>()
  for other in shot.disturbances { causes.push_unique(:overlap(all[other.index].kind)) }
  if not shot.stray_flows.is_empty() { causes.push(:unexplained) }
  if shot.idle is :long(rest) {
    causes.push(if rest.is_rinsed { :rinsed_idle } else { :idle })
  }

  causes.sorted_by(cause => cause.rank())
}

fn median_of_some(values: [F64]) -> F64 { median(values) else panic("there is a value") }

fn differences_from(shot: Shot, peer_places: [Size], studied: [Shot]) -> Differences {
  seconds = median_of_some(peer_places.map(peer => studied[peer].span.length().float_seconds()))
  flow = median_of_some(peer_places.map(peer => studied[peer].extraction_flow))
  degrees = median(peer_places.filter_map(peer => studied[peer].degrees))
  Differences {
    seconds: shot.span.length().float_seconds() - seconds,
    flow: shot.extraction_flow - flow,
    degrees: if (shot.degrees, degrees) is (some(own), some(usual)) { own - usual } else { none },
  }
}

fn outcome_of(place: Size, peer_places: [Size], studied: [Shot], all: [Action]) -> Outcome {
  shot = studied[place]
  if shot.idle is :unknown { return :idle_unknown }
  if peer_places.size < fewest_peers { return :too_few_peers }
  :compared(Effect {
    place,
    causes: causes_of(shot, all),
    peers: peer_places,
    differences: differences_from(shot, peer_places, studied),
  })
}

// Returns a finding for each shot, in the same order.
pub fn find(studied: [Shot], all: [Action], window: Duration) -> List<Finding> {
  proved require start_in_order(studied)

  peers_of = peers.of_each(studied, window)
  List.filled_by(studied.size, place => Finding {
    head: studied[place].outlet,
    outcome: outcome_of(place, peers_of[place], studied, all),
  })
}

fn Finding.effect(self) -> Effect? {
  if @outcome is :compared(effect) { effect } else { none }
}

fn Row.of(causes: [Cause], members: [Effect]) -> Row {
  flows = members.map(effect => effect.differences.flow).sorted_by(flow => flow)
  dropped = flows.size / 4
  Row {
    causes,
    count: members.size,
    medians: Differences {
      seconds: median_of_some(members.map(effect => effect.differences.seconds)),
      flow: median_of_some(flows),
      degrees: median(members.filter_map(effect => effect.differences.degrees)),
    },
    low: flows[dropped],
    high: flows[flows.size - 1 - dropped],
  }
}

fn Table.of(head: Outlet, own: [Finding]) -> Table {
  by_causes = own.filter_map(finding => finding.effect()).group_by(effect => effect.causes)
  rows = by_causes.map((causes, members) => Row.of(causes, members))
  Table {
    head,
    rows: rows.sorted_by(row => (row.causes.size, row.causes.map(cause => cause.rank()))),
    too_few_peers: own.count(finding => finding.outcome is :too_few_peers),
    idle_unknown: own.count(finding => finding.outcome is :idle_unknown),
  }
}

// Returns a table for each head that made a shot, in order of their numbers.
pub fn by_head(findings: [Finding]) -> List<Table> {
  tables = findings.group_by(finding => finding.head).map((head, own) => Table.of(head, own))
  tables.sorted_by(counted => head_order(counted.head))
}

// Returns the compared shots that have a cause and the largest differences, of either sign.
pub fn worst(findings: [Finding], measure: Measure, count: Int) -> List<Effect> {
  var ranked = List<(F64, Effect)>()
  for finding in findings {
    if finding.outcome is :compared(effect)
        and not effect.causes.is_empty()
        and effect.differences.get(measure) is some(change) {
      ranked.push((as_printed(change.abs(), measure.places), effect))
    }
  }

  ranked.sort_by(((figure, effect)) => (-figure, effect.place))
  ranked.first_items(count).map(((_, effect)) => effect)
}
