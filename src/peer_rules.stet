// The rules for peers, stated again for the proofs. A shot is named by its place in `studied`.
import ./cause_rules { is_calm }
import ./shots { Shot }

spec fn is_pre_wetted(shot: Shot) -> Bool {
  any phase in shot.phases { phase.step is :pre_wet }
}

pub spec fn may_be_peer(other: Int, own: Int, studied: [Shot], window: Duration) -> Bool {
  peer = studied.get(other) else return false
  shot = studied.get(own) else return false
  other != own
    and is_calm(peer)
    and peer.outlet == shot.outlet
    and peer.span.start - shot.span.start <= window
    and shot.span.start - peer.span.start <= window
    and is_pre_wetted(peer) == is_pre_wetted(shot)
    and 9 * shot.pulses <= 10 * peer.pulses <= 11 * shot.pulses
}

// Whether `a` is at least as good a start for a peer as `b`. The earlier wins a tie.
pub spec fn is_as_near(a: Moment, b: Moment, start: Moment) -> Bool {
  (a - start).abs() < (b - start).abs() or ((a - start).abs() == (b - start).abs() and a <= b)
}

pub spec fn are_rising(places: [Size]) -> Bool {
  every later in 0..places.size {
    every earlier in 0..later { places[earlier] < places[later] }
  }
}

// They're the five nearest that may be peers, or all if there are fewer, each once and in order.
pub spec fn are_peers(peers: [Size], own: Int, studied: [Shot], window: Duration) -> Bool {
  peers.size <= 5
    and are_rising(peers)
    and (every peer in peers { may_be_peer(peer, own, studied, window) })
    and every other in 0..studied.size {
      if may_be_peer(other, own, studied, window) and not peers.has(other) {
        peers.size == 5 and every peer in peers {
          is_as_near(studied[peer].span.start, studied[other].span.start, studied[own].span.start)
        }
      }
    }
}
