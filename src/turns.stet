// Decides whose request comes next within a round.
import ./fairness { Standing }
import ./roster { Roster }
import ./rotation { Wait }
import ./team { MemberId, Span, TeamRequest }

// Returns the position in `open` of the next request to decide, or none if the round is over.
// `open` is in order of rank, and `served` says who has been granted something in this round.
pub fn next(open: [TeamRequest], served: [Bool], roster: Roster, waits: [Wait]) -> Size? {
  spec now = standing_of(open, served, roster)

  proved require every request in open { request.names_only(served.size) }
  claim if result is some(at) { now.is_ready(at) } else { now.is_over() }

  // It never passes over a ready request whose people have all waited longer than one of its own.
  claim if result is some(chosen) {
    every at in 0..open.size {
      not (now.is_ready(at) and jumps_ahead(open[chosen].party, open[at].party, waits))
    }
  }

  ready_requests(open, served, roster).min_by(at => turn_of(open[at].party, waits))
}

pub spec fn standing_of(open: [TeamRequest], served: [Bool], roster: Roster) -> Standing {
  days_left = range_list(0, roster.leave.size)
    .map(member => roster.team.members[member].balance - roster.paid[member])
  Standing { needed: roster.needed, open, served, days_left }
}

pub spec fn jumps_ahead(party: [MemberId], others: [MemberId], waits: [Wait]) -> Bool {
  any member in party {
    every other in others { has_waited_longer(waits, other, member) }
  }
}

spec fn has_waited_longer(waits: [Wait], a: MemberId, b: MemberId) -> Bool {
  a < waits.size and b < waits.size and waits[a].since < waits[b].since
}

// Finds each request that's due, and each that someone goes on to while their linked ones aren't.
fn ready_requests(open: [TeamRequest], served: [Bool], roster: Roster) -> List<Size> {
  spec now = standing_of(open, served, roster)

  proved require every request in open { request.names_only(served.size) }
  claim every at in result { now.is_ready(at) }
  claim every at in 0..open.size {
    if now.is_ready(at) { result.has(at) }
  }

  // Each person goes down their requests, and stops at one that's due or unlinked. Until then,
  // `passed` collects the linked ones that they've gone past.
  var ready = List<Size>(), has_stopped = copy served
  var passed = List.filled(served.size, List<read TeamRequest>())
  for at, request in open {
    invariant every member in 0..served.size { has_stopped[member] != now.can_pass(member, at) }

    invariant every member in 0..served.size {
      has_stopped[member] or passed[member] == now.better_than(at, member)
    }

    is_due = request.party.all(member => not has_stopped[member] and passed[member].is_empty())
    prove is_due == now.is_due(at)
    goes_on = not is_due
      and request.party is [member]
      and not has_stopped[member]
      and spares(roster, member, request, passed[member], roster.days_left(member))
    prove if not is_due and request.party is [member] and not has_stopped[member] {
      now.days_left.get(member) == roster.days_left(member)
        and now.can_pass(member, at)
        and passed[member] == now.better_than(at, member)
    }

    if is_due or goes_on { ready.push(at) }

    if is_due or request.party.size == 1 {
      for member in request.party { has_stopped[member] = true }
    } else {
      note_passed(edit passed, request)
    }
  }

  ready
}

fn note_passed(edit passed: [List<read TeamRequest>], request: TeamRequest) {
  from request

  proved require request.names_only(passed.size)
  claim every member, before in old passed {
    passed[member] == if request.party.has(member) { before + [request] } else { before }
  }

  for member in request.party { passed[member].push(request) }
}

// Says whether, whatever `request` is granted, the `better` ones keep all the days and the balance
// of this member's that they could need.
fn spares(
  roster: Roster,
  member: MemberId,
  request: TeamRequest,
  better: [read TeamRequest],
  days_left: Int,
) -> Bool {
  claim result == not fairness.could_spoil(roster.needed, member, request, better, days_left)

  highest_cost(roster, member, request) + better.sum(other => highest_cost(roster, member, other))
      <= days_left
    and not better.any(other => overlap(roster, member, request, other))
}

fn highest_cost(roster: Roster, member: MemberId, request: TeamRequest) -> Int {
  claim result == fairness.most_days(roster.needed, member, request)

  var highest = 0
  for choice in request.choices {
    highest = max(highest, roster.cost_after_promises(member, choice))
  }

  highest
}

fn overlap(roster: Roster, member: MemberId, a: TeamRequest, b: TeamRequest) -> Bool {
  claim result == fairness.share_a_day(roster.needed, member, a, b)

  a.choices.any(
    mine => b.choices.any(theirs => is_due_in_both_after_promises(roster, member, mine, theirs))
  )
}

fn is_due_in_both_after_promises(roster: Roster, member: MemberId, a: Span, b: Span) -> Bool {
  claim result == fairness.compete(roster.needed, member, a, b)

  any day in max(a.start, b.start)..min(a.end, b.end) {
    roster.is_due_in_after_promises(member, day)
  }
}

// Linked people go at the turn of the last of them, so that a link is no way to jump the queue.
fn turn_of(party: [MemberId], waits: [Wait]) -> read Wait {
  waits[party.max_by(member => waits[member]) else panic("a request names someone")]
}
