// Finds the undisturbed shots that each shot can fairly be compared with. A shot is named here by
// its place in the list of all shots, which is in order of their starts.
import ./shots { Shot }

const most_peers = 5

// The log doesn't name a recipe, so it's told by the water and the pre-wet.
fn has_recipe_of(other: Shot, shot: Shot) -> Bool {
  10 * (other.pulses - shot.pulses).abs() <= shot.pulses
    and other.has_pre_wet() == shot.has_pre_wet()
}

// `calm` has the places of the undisturbed shots on this one's head. The search works outward from
// the shot, so that it can stop at the last peer however wide the window is.
fn nearest(own: Size, calm: [Size], studied: [Shot], window: Duration) -> List<Size> {
  shot = studied[own]
  start = shot.span.start
  var low = calm.partition_point(other => studied[other].span.start < start)
  var high = low, found = List<Size>()
  while found.size < most_peers and (low > 0 or high < calm.size) {
    is_earlier_next = high == calm.size
      or (low > 0
        and start - studied[calm[low - 1]].span.start <= studied[calm[high]].span.start - start)
    other = calm[if is_earlier_next { low - 1 } else { high }]
    if (studied[other].span.start - start).abs() > window { break }
    if other != own and has_recipe_of(studied[other], shot) { found.push(other) }
    if is_earlier_next { low -= 1 } else { high += 1 }
  }

  found.sorted()
}

// Returns the peers of each shot, in order.
pub fn of_each(studied: [Shot], window: Duration) -> List<List<Size>> {
  calm_by_head = List<Size>
    .filled_by(studied.size, place => place)
    .filter(place => studied[place].is_undisturbed())
    .group_by(place => studied[place].outlet)
  List.filled_by(studied.size, own => {
    calm = calm_by_head.get(studied[own].outlet) else return []
    nearest(own, calm, studied, window)
  })
}
