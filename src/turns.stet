// Decides whose request comes next within a round.
import ./rotation { Wait }
import ./team { MemberId, Request }

// Returns the position in `open` of the next request to decide, or none if the round is over.
// `open` is in order of rank, and `served` says who has been granted something in this round.
pub fn next(open: [Request], served: [Bool], waits: [Wait]) -> Size? {
  claim if result is some(at) { is_ready(open, served, at) }
  claim if result is none {
    every at in 0..open.size { not is_ready(open, served, at) }
  }

  // It never passes over a ready request whose people have all waited longer than one of its own.
  claim if result is some(chosen) {
    every at in 0..open.size {
      not (is_ready(open, served, at) and jumps_ahead(open[chosen].party, open[at].party, waits))
    }
  }

  ready_requests(open, served).min_by(at => turn_of(open[at].party, waits))
}

// A request is ready once it's the best one left for all of its people, unless one of them has
// already had their grant for this round.
pub spec fn is_ready(open: [Request], served: [Bool], at: Int) -> Bool {
  0 <= at < open.size and every member in open[at].party { is_free(open, served, at, member) }
}

spec fn is_free(open: [Request], served: [Bool], at: Int, member: MemberId) -> Bool {
  served.get(member) == false and every earlier in open[..at] { not earlier.party.has(member) }
}

pub spec fn jumps_ahead(party: [MemberId], others: [MemberId], waits: [Wait]) -> Bool {
  any member in party {
    every other in others { has_waited_longer(waits, other, member) }
  }
}

spec fn has_waited_longer(waits: [Wait], a: MemberId, b: MemberId) -> Bool {
  a < waits.size and b < waits.size and waits[a].since < waits[b].since
}

fn ready_requests(open: [Request], served: [Bool]) -> List<Size> {
  claim every at in result { is_ready(open, served, at) }
  claim every at in 0..open.size {
    if is_ready(open, served, at) { result.has(at) }
  }

  var ready = List<Size>(), is_busy = copy served
  for at, request in open {
    invariant every member in 0..served.size {
      is_busy[member] != is_free(open, served, at, member)
    }

    if request.party.all(member => not is_busy[member]) { ready.push(at) }
    for member in request.party { is_busy[member] = true }
  }

  ready
}

// Linked people go at the turn of the last of them, so that a link is no way to jump the queue.
fn turn_of(party: [MemberId], waits: [Wait]) -> read Wait {
  waits[party.max_by(member => waits[member]) else panic("a request names someone")]
}
