// Finds the undisturbed shots that each shot can fairly be compared with. A shot is named here by
// its place in the list of all shots, which is in order of their starts.
import ./events { Outlet }
import ./shots { Shot }

const most_peers = 5

// Only shots of one family can be peers.
type Family { head: Outlet, has_pre_wet: Bool }

fn family_of(shot: Shot) -> Family {
  Family { head: shot.outlet, has_pre_wet: shot.has_pre_wet() }
}

// The little that the search needs. It may pass over months of another recipe's shots.
type Profile { place: Size, start: Moment, pulses: Int }

fn profile_at(place: Size, studied: [Shot]) -> Profile {
  Profile { place, start: studied[place].span.start, pulses: studied[place].pulses }
}

fn Profile.suits(self, shot: Profile) -> Bool {
  10 * (@pulses - shot.pulses).abs() <= shot.pulses and @place != shot.place
}

// Works outward from the shot, so that it can stop at the last peer however wide the window is.
fn nearest(shot: Profile, near: [Profile]) -> List<Size> {
  var low = near.partition_point(other => other.start < shot.start)
  var high = low, found = List<Size>()
  while found.size < most_peers {
    while low > 0 and not near[low - 1].suits(shot) { low -= 1 }
    while high < near.size and not near[high].suits(shot) { high += 1 }
    if low > 0
        and (high == near.size
          or shot.start - near[low - 1].start <= near[high].start - shot.start) {
      low -= 1
      found.insert(0, near[low].place)
    } else if high < near.size {
      found.push(near[high].place)
      high += 1
    } else {
      break
    }
  }

  found
}

fn within(window: Duration, start: Moment, calm: [Profile]) -> [Profile] {
  recent = calm[calm.partition_point(other => start - other.start > window)..]
  recent[..recent.partition_point(other => other.start - start <= window)]
}

fn undisturbed_by_family(studied: [Shot]) -> Map<Family, List<Profile>> {
  List<Profile>
    .filled_by(studied.size, place => profile_at(place, studied))
    .filter(profile => studied[profile.place].is_undisturbed())
    .group_by(profile => family_of(studied[profile.place]))
}

// Returns the peers of each shot, in order.
pub fn of_each(studied: [Shot], window: Duration) -> List<List<Size>> {
  families = undisturbed_by_family(studied)
  List.filled_by(studied.size, place => {
    calm = families.get(family_of(studied[place])) else return []
    shot = profile_at(place, studied)
    nearest(shot, within(window, shot.start, calm))
  })
}
