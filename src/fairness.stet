// Says what a fair order of decisions is. It has no code, and speaks only of a team's history and
// of the decisions, so it doesn't depend on how the rounds work out whose turn it is. What
// such an order guarantees is proved in proofs/fair_order.stet.
part proofs/fair_order

import ./roster { days_needed, days_off, is_needed }
import ./rounds { Decision, Settlement, still_needs, was_served }
import ./team { MemberId, Span, Team, TeamRequest, are_apart }

// Says that deciding `request` in `round`, after the `earlier` decisions, wrongs nobody. It's
// ready, it doesn't jump the queue, and no round has ended while someone could still choose.
pub spec fn comes_in_turn(
  request: TeamRequest,
  round: Int,
  earlier: [Decision],
  team: Team,
) -> Bool {
  opaque
  now = standing(team, earlier, round)
  (now.open.find(request) is some(chosen) and now.is_ready(chosen))
    and (every at, other in now.open {
      not (now.is_ready(at)
        and jumps_ahead(request.party, other.party, histories(team, earlier, round)))
    })
    and if earlier.last() is some(last) and not last.request.promised and last.round < round {
      standing(team, earlier, last.round).is_over()
    }
}

// How things stand partway through a round.
pub spec data Standing {
  // for each member and day, whether they're due in and weren't promised it
  needed: List<List<Bool>>,
  open: List<TeamRequest>,  // the undecided requests, best first
  served: List<Bool>,       // who has had a grant in this round
  days_left: List<Int>,     // each member's remaining balance
}

pub spec fn standing(team: Team, decisions: [Decision], round: Int) -> Standing {
  members = range_list(0, team.members.size)
  Standing {
    needed: needed_after(team, decisions),
    open: undecided(team.requests, decisions),
    served: members.map(member => was_served(decisions, round, member)),
    days_left: members.map(
      member => team.members[member].balance - days_granted(team, member, decisions)
    ),
  }
}

pub spec fn needed_after(team: Team, decisions: [Decision]) -> [[Bool]] {
  opaque
  range_list(0, team.members.size).map(member => {
    range_list(0, team.members[member].due_in.size)
      .map(day => still_needs(team, decisions, member, day))
  })
}

pub spec fn undecided(requests: [TeamRequest], decisions: [Decision]) -> [TeamRequest] {
  claim every request in result { requests.has(request) }

  last = decisions.last() else return requests
  open = undecided(requests, decisions[..decisions.size - 1])
  if open.find(last.request) is some(at) { open.without(at) } else { open }
}

pub spec fn days_granted(team: Team, member: Int, decisions: [Decision]) -> Int {
  days_off(team.members, member, decisions.flat_map(decision => decision.leave_for(member)))
}

pub spec fn Standing.is_over(self) -> Bool {
  every at in 0..@open.size { not @is_ready(at) }
}

pub spec fn Standing.is_ready(self, at: Int) -> Bool { @is_due(at) or @may_go_on(at) }

// It's the best request left for all of its people, and none of them has had a grant in the round.
pub spec fn Standing.is_due(self, at: Int) -> Bool {
  0 <= at < @open.size and every member in @open[at].party {
    @served.get(member) == false and every better in @open[..at] { not better.party.has(member) }
  }
}

// It's an unlinked request, whose person can go past their better ones without spoiling any.
pub spec fn Standing.may_go_on(self, at: Int) -> Bool {
  0 <= at < @open.size
    and @open[at].party is [member]
    and @can_pass(member, at)
    and @days_left.get(member) is some(days_left)
    and not could_spoil(@needed, member, @open[at], @better_than(at, member), days_left)
}

// They've had no grant in the round, and their requests before `end` are all linked and not due.
pub spec fn Standing.can_pass(self, member: MemberId, end: Int) -> Bool {
  0 <= end <= @open.size and @served.get(member) == false and every at in 0..end {
    if @open[at].party.has(member) { @open[at].party.size > 1 and not @is_due(at) }
  }
}

pub spec fn Standing.better_than(self, at: Int, member: MemberId) -> [TeamRequest] {
  if 0 <= at <= @open.size { @open[..at].filter(request => request.party.has(member)) } else { [] }
}

// Only the days that this member needs count, both as shared and as paid for.
pub spec fn could_spoil(
  needed: [[Bool]],
  member: Int,
  request: TeamRequest,
  better: [TeamRequest],
  days_left: Int,
) -> Bool {
  (any other in better { share_a_day(needed, member, request, other) })
    or most_days(needed, member, request) + better.sum(other => most_days(needed, member, other))
      > days_left
}

pub spec fn share_a_day(needed: [[Bool]], member: Int, a: TeamRequest, b: TeamRequest) -> Bool {
  any mine in a.choices {
    any theirs in b.choices { compete(needed, member, mine, theirs) }
  }
}

pub spec fn compete(needed: [[Bool]], member: Int, a: Span, b: Span) -> Bool {
  any day in a.start..a.end { b.start <= day < b.end and is_needed(needed, member, day) }
}

pub spec fn most_days(needed: [[Bool]], member: Int, request: TeamRequest) -> Int {
  request.choices.map(choice => days_needed(needed, member, choice.start, choice.end)).max() else 0
}

// Someone in `party` has waited less than all of `others`.
spec fn jumps_ahead(party: [MemberId], others: [MemberId], histories: [[Int]]) -> Bool {
  any member in party {
    every other in others { has_waited_longer(histories, other, member) }
  }
}

// `b` has had a peak week, or has joined, more recently than `a` has done either.
pub spec fn has_waited_longer(histories: [[Int]], a: Int, b: Int) -> Bool {
  0 <= a < histories.size and 0 <= b < histories.size and any year in histories[b] {
    every other in histories[a] { other < year }
  }
}

// The years after which each member began to wait. A peak week counts if it was promised, or is
// from an earlier round.
pub spec fn histories(team: Team, decisions: [Decision], round: Int) -> [[Int]] {
  opaque
  range_list(0, team.members.size).map(member => {
    starts = team.members[member].wait_starts
    if won_peak_before(round, member, decisions, team) { [team.year] + starts } else { starts }
  })
}

pub spec fn won_peak_before(round: Int, member: Int, decisions: [Decision], team: Team) -> Bool {
  any decision in decisions {
    decision.round < round
      and decision.serves(member)
      and decision.answer.leave is some(span)
      and has_peak_day(member, span, team)
  }
}

pub spec fn has_peak_day(member: Int, span: Span, team: Team) -> Bool {
  any week in team.peak_weeks { not are_apart(team.members, member, span, week) }
}
