// Finds the undisturbed shots that each shot can fairly be compared with. A shot is named here by
// its place in the list of all shots, which is in order of their starts.
import ./cause_rules { is_calm }
import ./events { Outlet }
import ./peer_rules { are_peers, is_as_near }
import ./shots { Shot, start_in_order }

const most_peers = 5

// Only shots of one family can be peers.
type Family { head: Outlet, has_pre_wet: Bool }

fn family_of(shot: Shot) -> Family {
  Family { head: shot.outlet, has_pre_wet: shot.has_pre_wet() }
}

// The little that the search needs. It may pass over months of another recipe's shots.
type Profile { place: Size, start: Moment, pulses: Int }

fn profile_at(place: Size, studied: [Shot]) -> Profile {
  Profile { place, start: studied[place].span.start, pulses: studied[place].pulses }
}

fn Profile.suits(self, shot: Profile) -> Bool {
  10 * (@pulses - shot.pulses).abs() <= shot.pulses and @place != shot.place
}

spec fn are_in_order(profiles: [Profile]) -> Bool {
  every later in 0..profiles.size {
    every earlier in 0..later {
      profiles[earlier].place < profiles[later].place
        and profiles[earlier].start <= profiles[later].start
    }
  }
}

spec fn is_suitable(other: Profile, shot: Profile) -> Bool {
  other.place != shot.place and 9 * shot.pulses <= 10 * other.pulses <= 11 * shot.pulses
}

// Works outward from the shot, so that it can stop at the last peer however wide the window is.
fn nearest(shot: Profile, near: [Profile]) -> List<Profile> {
  proved require are_in_order(near)
  claim result.size <= 5 and are_in_order(result)
  claim every peer in result { near.has(peer) and is_suitable(peer, shot) }
  claim every other in near {
    if is_suitable(other, shot) and not result.has(other) {
      result.size == 5 and every peer in result { is_as_near(peer.start, other.start, shot.start) }
    }
  }

  var low = near.partition_point(other => other.start < shot.start)
  var high = low, found = List<Profile>()
  while found.size < most_peers {
    // All that suit from `low` to `high` are found, and none beyond is nearer than any of them.
    invariant 0 <= low <= high <= near.size and found.size <= 5 and are_in_order(found)
    invariant every at, other in near {
      (if at < low { other.start < shot.start }) and (if at >= high { other.start >= shot.start })
    }

    invariant every peer in found {
      is_suitable(peer, shot) and any at in low..high { near[at] == peer }
    }

    invariant every at, other in near {
      if is_suitable(other, shot) {
        if low <= at < high {
          found.has(other)
        } else {
          every peer in found { is_as_near(peer.start, other.start, shot.start) }
        }
      }
    }

    spec last_low = low
    spec last_high = high
    while low > 0 and not near[low - 1].suits(shot) {
      invariant 0 <= low <= last_low
        and every at in low..last_low { not is_suitable(near[at], shot) }

      low -= 1
    }

    while high < near.size and not near[high].suits(shot) {
      invariant last_high <= high <= near.size
        and every at in last_high..high { not is_suitable(near[at], shot) }

      high += 1
    }

    if low > 0
        and (high == near.size
          or shot.start - near[low - 1].start <= near[high].start - shot.start) {
      low -= 1
      found.insert(0, near[low])
    } else if high < near.size {
      found.push(near[high])
      high += 1
    } else {
      break
    }
  }

  found
}

fn within(window: Duration, start: Moment, calm: [Profile]) -> [Profile] {
  proved require are_in_order(calm)
  claim are_in_order(result)
  claim every other: Profile {
    result.has(other)
      == (calm.has(other) and start - other.start <= window and other.start - start <= window)
  }

  recent = calm[calm.partition_point(other => start - other.start > window)..]
  recent[..recent.partition_point(other => other.start - start <= window)]
}

spec fn is_calm_in(family: Family, shot: Shot) -> Bool {
  is_calm(shot) and shot.outlet == family.head and shot.has_pre_wet() == family.has_pre_wet
}

spec fn describes(profile: Profile, studied: [Shot]) -> Bool {
  studied.get(profile.place) is some(shot)
    and profile.start == shot.span.start
    and profile.pulses == shot.pulses
}

// They're the family's undisturbed shots, all of them and in order.
spec fn are_calm_of(family: Family, calm: [Profile], studied: [Shot]) -> Bool {
  are_in_order(calm)
    and (every other in calm {
      describes(other, studied) and is_calm_in(family, studied[other.place])
    })
    and every place, shot in studied {
      if is_calm_in(family, shot) {
        any other in calm { other.place == place }
      }
    }
}

fn undisturbed_by_family(studied: [Shot]) -> Map<Family, List<Profile>> {
  proved require start_in_order(studied)
  claim every family, calm in result { are_calm_of(family, calm, studied) }
  claim every shot in studied {
    if is_calm(shot) { result.has(family_of(shot)) }
  }

  List<Profile>
    .filled_by(studied.size, place => profile_at(place, studied))
    .filter(profile => studied[profile.place].is_undisturbed())
    .group_by(profile => family_of(studied[profile.place]))
}

fn of_shot(own: Size, calm: [Profile], studied: [Shot], window: Duration) -> List<Size> {
  proved require own < studied.size and are_calm_of(family_of(studied[own]), calm, studied)
  claim are_peers(result, own, studied, window)

  shot = profile_at(own, studied)
  nearest(shot, within(window, shot.start, calm)).map(peer => peer.place)
}

// Returns the peers of each shot, in order.
pub fn of_each(studied: [Shot], window: Duration) -> List<List<Size>> {
  proved require start_in_order(studied)
  claim result.size == studied.size
  claim every own, peers in result { are_peers(peers, own, studied, window) }

  families = undisturbed_by_family(studied)
  List.filled_by(studied.size, own => {
    calm = families.get(family_of(studied[own])) else return []
    of_shot(own, calm, studied, window)
  })
}
