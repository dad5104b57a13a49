// Says what a fair order of decisions is. It has no code, and speaks only of a team's history and
// of the decisions, so it doesn't depend on how the rounds work out whose turn it is.
import ./rounds { Decision, Settlement, was_served }
import ./team { MemberId, Request, Span, Team }

// Says that deciding `request` in `round`, after the `earlier` decisions, wrongs none of its
// people. Wherever it could have gone instead, that was in the same round, and nobody jumped the
// queue.
pub spec fn comes_in_turn(request: Request, round: Int, earlier: [Decision], team: Team) -> Bool {
  opaque
  every at, other in earlier {
    if could_have_gone_at(at, request, earlier) {
      other.round == round
        and not jumps_ahead(other.request.party, request.party, histories(team, earlier, round))
    }
  }
}

// From `at` on, none of its people had another request to decide first, or a grant in that round.
spec fn could_have_gone_at(at: Int, request: Request, earlier: [Decision]) -> Bool {
  0 <= at < earlier.size and every member in request.party {
    not was_served(earlier, earlier[at].round, member)
      and every later in at..earlier.size { not earlier[later].request.party.has(member) }
  }
}

// Someone in `party` has waited less than all of `others`.
spec fn jumps_ahead(party: [MemberId], others: [MemberId], histories: [[Int]]) -> Bool {
  any member in party {
    every other in others { has_waited_longer(histories, other, member) }
  }
}

// `b` has had a peak week, or has joined, more recently than `a` has done either.
pub spec fn has_waited_longer(histories: [[Int]], a: Int, b: Int) -> Bool {
  0 <= a < histories.size and 0 <= b < histories.size and any year in histories[b] {
    every other in histories[a] { other < year }
  }
}

// The years after which each member began to wait. A peak week from an earlier round counts.
pub spec fn histories(team: Team, decisions: [Decision], round: Int) -> [[Int]] {
  opaque
  range_list(0, team.members.size).map(member => {
    starts = team.members[member].wait_starts
    if won_peak_before(round, member, decisions, team) { [team.year] + starts } else { starts }
  })
}

pub spec fn won_peak_before(round: Int, member: Int, decisions: [Decision], team: Team) -> Bool {
  any decision in decisions {
    decision.round < round
      and decision.serves(member)
      and decision.answer.leave is some(span)
      and has_peak_day(span, team)
  }
}

pub spec fn has_peak_day(span: Span, team: Team) -> Bool {
  any week in team.peak_weeks { max(span.start, week.start) < min(span.end, week.end) }
}

// The harm that the order is there to prevent. Someone who has no linked request never has to
// choose after a colleague who has waited less, whoever that colleague is linked to.
pub proof fn nobody_loses_their_place(
  settlement: Settlement,
  member: MemberId,
  first: Size,
  second: Size,
) {
  spec decisions = settlement.decisions

  require first < second < decisions.size, decisions[first].round == decisions[second].round
  require decisions[second].request.party.has(member)
  require every decision in decisions {
    if decision.request.party.has(member) { decision.request.party == [member] }
  }

  claim every colleague in decisions[first].request.party {
    not has_waited_longer(
      histories(settlement.roster.team, decisions, decisions[first].round),
      member,
      colleague,
    )
  }

  decreases second

  // If they had a decision in between, the same holds for that one.
  team = settlement.roster.team
  round = decisions[first].round
  earlier = decisions[..second]
  if earlier.find_last_where(decision => decision.request.party.has(member)) is some(at)
      and at >= first {
    if at > first { nobody_loses_their_place(settlement, member, first, at) }
  } else {
    // They could have gone at `first`, so the settlement's claim about turns applies there.
    prove could_have_gone_at(first, decisions[second].request, earlier)
    prove histories(team, decisions, round) == histories(team, earlier, round)
  }
}
