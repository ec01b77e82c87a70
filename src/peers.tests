import ./phases { Phase }
import ./spans { Span }

type Head = Int where 1 <= it <= 2

// All that the choice of peers may depend on.
type Sketch {
  minute: Int,
  pulses: Int = 100,
  head: Head = 1,
  has_pre_wet: Bool = false,
  is_calm: Bool = true,
}

fn Sketch.shot(self, index: Size) -> Shot {
  start = Moment.epoch() + 1m * @minute
  span = Span { start, end: start + 30s }
  Shot {
    index,
    outlet: :head(@head),
    span,
    phases: [Phase { step: if @has_pre_wet { :pre_wet } else { :fill }, span, pulses: @pulses }],
    pulses: @pulses,
    ml: F64(@pulses) / 2.0,
    extraction_flow: 1.5,
    degrees: none,
    disturbances: [],
    stray_flows: [],
    idle: if @is_calm { :short } else { :unknown },
  }
}

fn peers_among(sketches: [Sketch], window: Duration = 2h) -> List<List<Size>> {
  of_each(List.filled_by(sketches.size, index => sketches[index].shot(index)), window)
}

fn at_minutes(minutes: [Int]) -> List<Sketch> { minutes.map(minute => Sketch { minute }) }

test "a peer is another undisturbed shot on the same head, with a pre-wet if the shot has one" {
  expect peers_among([]) == []
  expect peers_among([
    Sketch { minute: 0 },
    Sketch { minute: 1, is_calm: false },
    Sketch { minute: 2, head: 2 },
    Sketch { minute: 3, has_pre_wet: true },
    Sketch { minute: 4, has_pre_wet: true },
    Sketch { minute: 5 },
  ]) == [[5], [0, 5], [], [4], [3], [0]]
}

test "a peer's pulses are within a tenth of the shot's, and not of its own" {
  found = peers_among([
    Sketch { minute: 0, pulses: 100 },
    Sketch { minute: 1, pulses: 89 },
    Sketch { minute: 2, pulses: 90 },
    Sketch { minute: 3, pulses: 110 },
    Sketch { minute: 4, pulses: 111 },
  ])
  expect found == [[2, 3], [2], [1], [0, 4], [0, 3]]
}

test "the peer window includes both of its ends" {
  expect peers_among(at_minutes([0, 1, 121, 241, 242]))[2] == [1, 3]
  expect peers_among(at_minutes([0, 1]), 0s) == [[], []]
}

test "the five nearest peers are taken, and the earlier wins a tie" {
  found = peers_among(at_minutes([0, 1, 2, 3, 4, 5, 6]))
  expect found[0] == [1, 2, 3, 4, 5]
  expect found[3] == [0, 1, 2, 4, 5]
  expect found[6] == [1, 2, 3, 4, 5]
}

// Most shots are alike, so that many have more than five to choose from.
type Quirk = plain | plain_too | more_water(Extra) | other_head | pre_wetted | disturbed
type Extra = Int where -12 <= it <= 12
type Gap = Int where 1 <= it <= 3
type Minutes = Int where 0 <= it <= 30

test "the peers are those that a sort of all the shots gives" (
  drawn: List<(Gap, Quirk)>,
  window: Minutes,
) {
  var sketches = List<Sketch>(), minute = 0
  for (gap, quirk) in drawn + drawn.reversed() {
    minute += gap
    sketches.push(Sketch {
      minute,
      pulses: if quirk is :more_water(extra) { 100 + extra } else { 100 },
      head: if quirk is :other_head { 2 } else { 1 },
      has_pre_wet: quirk is :pre_wetted,
      is_calm: quirk is not :disturbed,
    })
  }

  found = peers_among(sketches, 1m * window)
  for own, shot in sketches {
    var ranked = List<(Int, Size)>()
    for place, other in sketches {
      distance = (other.minute - shot.minute).abs()
      if place != own
          and other.is_calm
          and other.head == shot.head
          and distance <= window
          and other.has_pre_wet == shot.has_pre_wet
          and 9 * shot.pulses <= 10 * other.pulses <= 11 * shot.pulses {
        ranked.push((distance, place))
      }
    }

    expect found[own] == ranked.sorted().first_items(5).map(((_, place)) => place).sorted()
  }
}
