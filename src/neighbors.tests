import ./history { Opening }
import ./openings { JudgedOpening }

type Seconds = Int where 0 <= it <= 12

// An action whose valve opens twice, with a rest between.
type Plan { start: Seconds, first: Seconds, rest: Seconds, second: Seconds }

fn opening_between(start: Int, end: Int) -> JudgedOpening {
  span = Span { start: Moment.from_seconds(start), end: Moment.from_seconds(end) }
  JudgedOpening { logged: Opening { line: 1, span }, pushes: [], pulses: 0 }
}

fn Plan.end(self) -> Int { @start + @first + @rest + @second }

fn Plan.action(self) -> Action {
  both = [opening_between(@start, @start + @first), opening_between(@end() - @second, @end())]
  Action { kind: :cleaning, outlet: :head(1), openings: both }
}

fn Plan.is_open(self, second: Int) -> Bool {
  @start <= second < @start + @first or @end() - @second <= second < @end()
}

test "each action's neighbors are those found by looking at every pair in every second" (
  unsorted: List<Plan>,
) {
  plans = unsorted.sorted_by(plan => plan.start)
  found = of_each(plans.map(plan => plan.action()))
  for index, plan in plans {
    var expected = List<(Int, Int)>()
    for other_index, other in plans {
      var shared_seconds = 0
      for second in plan.start..plan.end() {
        if other.is_open(second) { shared_seconds += 1 }
      }

      if other_index != index and shared_seconds > 0 {
        expected.push((other_index, shared_seconds))
      }
    }

    expect expected == found[index].map(near => {
      (Int(near.index), near.overlaps.sum(span => span.length().seconds()))
    })
  }
}
