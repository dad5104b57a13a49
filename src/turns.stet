// Decides whose request comes next within a round.
import ./team { MemberId, Request }

// Returns the position in `open` of the next request to decide, or none if the round is over.
// `open` is in order of rank, and `served` says who has been granted something in this round.
pub fn next(open: [Request], served: [Bool]) -> Size? {
  claim if result is some(at) { is_ready(open, served, at) }
  claim if result is none {
    every at in 0..open.size { not is_ready(open, served, at) }
  }

  ready_requests(open, served).min_by(at => turn_of(open[at].party))
}

// A request is ready once it's the best one left for all of its people, unless one of them has
// already had their grant for this round.
pub spec fn is_ready(open: [Request], served: [Bool], at: Int) -> Bool {
  0 <= at < open.size and every member in open[at].party { is_free(open, served, at, member) }
}

spec fn is_free(open: [Request], served: [Bool], at: Int, member: MemberId) -> Bool {
  served.get(member) == false and every earlier in open[..at] { not earlier.party.has(member) }
}

fn ready_requests(open: [Request], served: [Bool]) -> List<Size> {
  claim every at in result { is_ready(open, served, at) }
  claim every at in 0..open.size {
    if is_ready(open, served, at) { result.has(at) }
  }

  var ready = List<Size>(), is_busy = copy served
  for at, request in open {
    invariant is_busy.size == served.size
    invariant every member in 0..served.size {
      is_busy[member] != is_free(open, served, at, member)
    }

    if request.party.all(member => not is_busy[member]) { ready.push(at) }
    for member in request.party { is_busy[member] = true }
  }

  ready
}

// Linked people go at the turn of the last of them.
fn turn_of(party: [MemberId]) -> MemberId { party.max() else panic("a request names someone") }
