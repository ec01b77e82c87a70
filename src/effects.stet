// Measures each shot against its peers, and groups the differences by what may have caused them.
import ./actions { Action }
import ./cause_rules { is_cause }
import ./causes { Cause, causes_of }
import ./events { Outlet }
import ./figures { as_printed, median }
import ./peer_rules { are_peers }
import ./peers
import ./shots { Shot, start_in_order }

const fewest_peers = 3

// Each figure is a shot's own, minus its peers' median. The flow is the extraction's, in ml/s.
pub data Differences { seconds: F64, flow: F64, degrees: F64? }

// Each difference is printed to this many decimal places.
pub table Measure | places: Int {
  flow            | 2
  seconds         | 1
  degrees         | 1
}

pub fn Differences.get(self, measure: Measure) -> F64? {
  match measure {
    :flow => @flow
    :seconds => @seconds
    :degrees => @degrees
  }
}

// The shot and its peers are named by their places among the studied shots.
pub data Effect { place: Size, causes: List<Cause>, peers: List<Size>, differences: Differences }

pub type Outcome = compared(Effect) | too_few_peers | idle_unknown

// What became of one shot.
pub data Finding { head: Outlet, outcome: Outcome }

// The compared shots that have just these causes. The middle half of their flows' differences is
// from `low` to `high`.
pub data Row { causes: List<Cause>, count: Size, medians: Differences, low: F64, high: F64 }

pub data Table { head: Outlet, rows: List<Row>, too_few_peers: Size, idle_unknown: Size }

fn median_of_some(values: [F64]) -> F64 { median(values) else panic("there is a value") }

fn differences_from(shot: Shot, peer_places: [Size], studied: [Shot]) -> Differences {
  seconds = median_of_some(peer_places.map(peer => studied[peer].span.length().float_seconds()))
  flow = median_of_some(peer_places.map(peer => studied[peer].extraction_flow))
  degrees = median(peer_places.filter_map(peer => studied[peer].degrees))
  Differences {
    seconds: shot.span.length().float_seconds() - seconds,
    flow: shot.extraction_flow - flow,
    degrees: if (shot.degrees, degrees) is (some(own), some(usual)) { own - usual } else { none },
  }
}

spec fn Outcome.is_by_rule(
  self,
  place: Int,
  studied: [Shot],
  all: [Action],
  window: Duration,
) -> Bool {
  shot = studied.get(place) else return false
  match self {
    :idle_unknown => shot.idle is :unknown
    :too_few_peers => shot.idle is not :unknown
      and any few: List<Size> { are_peers(few, place, studied, window) and few.size < 3 }
    :compared(effect) => shot.idle is not :unknown
      and effect.place == place
      and are_peers(effect.peers, place, studied, window)
      and effect.peers.size >= 3
      and every cause: Cause { effect.causes.has(cause) == is_cause(cause, shot, all) }
  }
}

fn outcome_of(place: Size, peer_places: [Size], studied: [Shot], all: [Action]) -> Outcome {
  shot = studied[place]
  if shot.idle is :unknown { return :idle_unknown }
  if peer_places.size < fewest_peers { return :too_few_peers }
  :compared(Effect {
    place,
    causes: causes_of(shot, all),
    peers: peer_places,
    differences: differences_from(shot, peer_places, studied),
  })
}

// Returns a finding for each shot, in the same order.
pub fn find(studied: [Shot], all: [Action], window: Duration) -> List<Finding> {
  proved require start_in_order(studied)
  claim result.size == studied.size
  claim every place, finding in result {
    finding.head == studied[place].outlet
      and finding.outcome.is_by_rule(place, studied, all, window)
  }

  // The differences come from the listed peers, and from no other shots.
  claim every place, finding in result {
    if finding.outcome is :compared(effect) {
      identical(effect.differences, differences_from(studied[place], effect.peers, studied))
    }
  }

  // The harm that must never happen: a disturbed shot passes for an ordinary one, or a shot is
  // measured against itself, another head's or a disturbed one.
  claim every place, finding in result {
    if finding.outcome is :compared(effect) {
      effect.causes.is_empty() == studied[place].is_undisturbed() and every peer in effect.peers {
        peer != place and studied[peer].outlet == finding.head and studied[peer].is_undisturbed()
      }
    }
  }

  peers_of = peers.of_each(studied, window)
  List.filled_by(studied.size, place => Finding {
    head: studied[place].outlet,
    outcome: outcome_of(place, peers_of[place], studied, all),
  })
}

fn Finding.effect(self) -> Effect? {
  if @outcome is :compared(effect) { effect } else { none }
}

fn Row.of(causes: [Cause], members: [Effect]) -> Row {
  claim result.causes == causes and result.count == members.size

  flows = members.map(effect => effect.differences.flow).sorted_by(flow => flow)
  dropped = flows.size / 4
  Row {
    causes,
    count: members.size,
    medians: Differences {
      seconds: median_of_some(members.map(effect => effect.differences.seconds)),
      flow: median_of_some(flows),
      degrees: median(members.filter_map(effect => effect.differences.degrees)),
    },
    low: flows[dropped],
    high: flows[flows.size - 1 - dropped],
  }
}

fn rows_of(compared: [Effect]) -> List<Row> {
  claim result.sum(row => row.count) == compared.size
  claim every row in result {
    row.count == compared.count(effect => effect.causes == row.causes)
  }

  claim every effect in compared { result.count(row => row.causes == effect.causes) == 1 }

  by_causes = compared.group_by(effect => effect.causes)
  proof sum_by_groups(compared, effect => effect.causes, by_causes, _ => 1)
  var rows = List<Row>()
  for causes, members in by_causes {
    invariant rows.sum(row => row.count) + _rest.entry_list().sum(entry => entry.value.sum(_ => 1))
      == compared.size
    invariant every row in rows {
      row.count == compared.count(effect => effect.causes == row.causes)
    }

    invariant every other: List<Cause> {
      rows.count(row => row.causes == other)
        == if by_causes.has(other) and not _rest.has(other) { 1 } else { 0 }
    }

    rows.push(Row.of(causes, members))
  }

  rows.sorted_by(row => (row.causes.size, row.causes.map(cause => cause.rank())))
}

pub spec fn Table.total(self) -> Int {
  @rows.sum(row => row.count) + @too_few_peers + @idle_unknown
}

spec fn Finding.has_causes(self, causes: [Cause]) -> Bool {
  @outcome is :compared(effect) and effect.causes == causes
}

// Each of these shots has just one row, and each row counts just its own shots.
spec fn Table.counts(self, own: [Finding]) -> Bool {
  @total() == own.size
    and @too_few_peers == own.count(finding => finding.outcome is :too_few_peers)
    and @idle_unknown == own.count(finding => finding.outcome is :idle_unknown)
    and (every row in @rows {
      row.count == own.count(finding => finding.has_causes(row.causes))
    })
    and every finding in own {
      if finding.outcome is :compared(effect) {
        @rows.count(row => row.causes == effect.causes) == 1
      }
    }
}

fn Table.of(head: Outlet, own: [Finding]) -> Table {
  claim result.head == head and result.counts(own)

  rows = rows_of(own.filter_map(finding => finding.effect()))
  proof outcomes_add_up(own)
  Table {
    head,
    rows,
    too_few_peers: own.count(finding => finding.outcome is :too_few_peers),
    idle_unknown: own.count(finding => finding.outcome is :idle_unknown),
  }
}

// Returns a table for each head that made a shot, in order of their numbers.
pub fn by_head(findings: [Finding]) -> List<Table> {
  claim result.sum(counted => counted.total()) == findings.size
  claim every finding in findings { result.count(counted => counted.head == finding.head) == 1 }
  claim every counted in result {
    counted.counts(findings.filter(finding => finding.head == counted.head))
  }

  by_outlet = findings.group_by(finding => finding.head)
  proof sum_by_groups(findings, finding => finding.head, by_outlet, _ => 1)
  var tables = List<Table>()
  for head, own in by_outlet {
    invariant tables.sum(counted => counted.total())
        + _rest.entry_list().sum(entry => entry.value.sum(_ => 1))
      == findings.size
    invariant every counted in tables {
      counted.counts(findings.filter(finding => finding.head == counted.head))
    }

    invariant every other: Outlet {
      tables.count(counted => counted.head == other)
        == if by_outlet.has(other) and not _rest.has(other) { 1 } else { 0 }
    }

    prove identical(own, findings.filter(finding => finding.head == head))
    tables.push(Table.of(head, own))
  }

  tables.sorted_by(counted => counted.head.sort_key())
}

// Returns the compared shots that have a cause and the largest differences, of either sign.
pub fn worst(findings: [Finding], measure: Measure, count: Int) -> List<Effect> {
  var ranked = List<(F64, Effect)>()
  for finding in findings {
    if finding.outcome is :compared(effect)
        and not effect.causes.is_empty()
        and effect.differences.get(measure) is some(change) {
      ranked.push((as_printed(change.abs(), measure.places), effect))
    }
  }

  ranked.sort_by(((figure, effect)) => (-figure, effect.place))
  ranked.first_items(count).map(((_, effect)) => effect)
}

proof fn outcomes_add_up(own: [Finding]) {
  spec compared = own.filter_map(finding => finding.effect())
  claim compared.size
      + own.count(finding => finding.outcome is :too_few_peers)
      + own.count(finding => finding.outcome is :idle_unknown)
    == own.size
  claim every causes: List<Cause> {
    compared.count(effect => effect.causes == causes)
      == own.count(finding => finding.has_causes(causes))
  }

  if own.size > 0 { outcomes_add_up(own[..own.size - 1]) }
}
