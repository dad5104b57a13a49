// The theorems that a fair order costs nobody their place, or what a better request needs.
part of fairness

// The harm that the order is there to prevent. Someone who has no linked request never has to
// choose after a colleague who has waited less, whoever that colleague is linked to.
//
// `only_a_link_costs_a_place` covers more people, but it takes a Standing's word for who can still
// choose. This speaks only of the finished decisions, so it also catches a Standing that loses
// someone's request, or counts them as served too soon.
pub proof fn nobody_loses_their_place(
  settlement: Settlement,
  member: MemberId,
  first: Size,
  second: Size,
) {
  spec decisions = settlement.decisions

  require first < second < decisions.size, decisions[first].round == decisions[second].round
  require not decisions[first].request.promised, decisions[second].request.party.has(member)
  require every request in settlement.roster.team.requests {
    if request.party.has(member) { request.party == [member] }
  }

  claim every colleague in decisions[first].request.party {
    not has_waited_longer(
      histories(settlement.roster.team, decisions, decisions[first].round),
      member,
      colleague,
    )
  }

  team = settlement.roster.team
  round = decisions[first].round
  now = standing(team, decisions[..first], round)
  prove undecided(team.requests, decisions[..second]).has(decisions[second].request)
  was_undecided(team.requests, decisions, first, second)
  prove histories(team, decisions, round) == histories(team, decisions[..first], round)
  if now.open.find_where(request => request.party.has(member)) is some(own) {
    prove now.open[own].party == [member]
    prove now.is_due(own)
  }
}

proof fn was_undecided(requests: [TeamRequest], decisions: [Decision], first: Int, second: Int) {
  require 0 <= first <= second <= decisions.size
  claim every request in undecided(requests, decisions[..second]) {
    undecided(requests, decisions[..first]).has(request)
  }

  decreases second

  if first < second { was_undecided(requests, decisions, first, second - 1) }
}

// Someone whose best unlinked request is at `own`, and who has had no grant in the round, only lets
// a shorter wait go first for a better linked request that's due, or that going on could spoil.
pub proof fn only_a_link_costs_a_place(
  settlement: Settlement,
  at: Int,
  member: MemberId,
  own: Int,
) {
  require 0 <= at < settlement.decisions.size, not settlement.decisions[at].request.promised

  spec team = settlement.roster.team
  spec decision = settlement.decisions[at]
  spec earlier = settlement.decisions[..at]
  spec now = standing(team, earlier, decision.round)

  require now.open.find_where(request => request.party == [member]) == own
  require member < team.members.size and not was_served(earlier, decision.round, member)
  require any colleague in decision.request.party {
    has_waited_longer(histories(team, earlier, decision.round), member, colleague)
  }

  claim any better in 0..own {
    now.open[better].party.has(member)
      and (now.is_due(better)
        or could_spoil(
          now.needed,
          member,
          now.open[own],
          now.better_than(own, member),
          now.days_left[member],
        ))
  }

  prove jumps_ahead(
    decision.request.party,
    now.open[own].party,
    histories(team, earlier, decision.round),
  )
  prove not now.is_ready(own)
}

// The harm that going on mustn't do. Leave that's granted ahead of someone's better requests has no
// day that they need, and leaves the balance to pay for all of them, whichever dates each is to
// `get`.
pub proof fn going_on_takes_nothing(
  settlement: Settlement,
  at: Int,
  member: MemberId,
  leave: Span,
  own: Int,
  get: [Span],
) {
  require 0 <= at < settlement.decisions.size, not settlement.decisions[at].request.promised

  spec team = settlement.roster.team
  spec decision = settlement.decisions[at]
  spec now = standing(team, settlement.decisions[..at], decision.round)
  spec better = now.better_than(own, member)

  require decision.answer.leave == leave, decision.request.party.has(member)
  require now.open.find(decision.request) == own, not better.is_empty()
  require get.size == better.size and every i, span in get { better[i].choices.has(span) }

  claim every span in get { not compete(now.needed, member, leave, span) }
  claim days_needed(now.needed, member, leave.start, leave.end)
      + get.sum(span => days_needed(now.needed, member, span.start, span.end))
    <= now.days_left[member]

  prove now.may_go_on(own) and decision.request.party == [member]
  prove any choice in decision.request.choices {
    choice.start <= leave.start and leave.end <= choice.end
  }

  spec needed = now.needed
  prove days_needed(needed, member, leave.start, leave.end)
    <= most_days(needed, member, decision.request)
  prove every i, span in get {
    days_needed(needed, member, span.start, span.end) <= most_days(needed, member, better[i])
  }

  prove get.sum(span => days_needed(needed, member, span.start, span.end))
    <= better.sum(other => most_days(needed, member, other))
}
