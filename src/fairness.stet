// Says what a fair order of decisions is. It has no code, and speaks only of a team's history and
// of the decisions, so it doesn't depend on how the rounds work out whose turn it is.
import ./roster { days_needed, days_off, is_needed }
import ./rounds { Decision, Settlement, still_needs, was_served }
import ./team { MemberId, TeamRequest, Span, Team, are_apart }

// Says that deciding `request` in `round`, after the `earlier` decisions, wrongs nobody. It's
// ready, it doesn't jump the queue, and no round has ended while someone could still choose.
pub spec fn comes_in_turn(
  request: TeamRequest,
  round: Int,
  earlier: [Decision],
  team: Team,
) -> Bool {
  opaque
  now = standing(team, earlier, round)
  (now.open.find(request) is some(chosen) and now.is_ready(chosen))
    and (every at, other in now.open {
      not (now.is_ready(at)
        and jumps_ahead(request.party, other.party, histories(team, earlier, round)))
    })
    and if earlier.last() is some(last) and 1 <= last.round < round {
      standing(team, earlier, last.round).is_over()
    }
}

// How things stand partway through a round.
pub spec data Standing {
  // for each member and day, whether they're due in and weren't promised it
  needed: List<List<Bool>>,
  open: List<TeamRequest>,  // the undecided requests, best first
  served: List<Bool>,       // who has had a grant in this round
  days_left: List<Int>,     // each member's remaining balance
}

pub spec fn standing(team: Team, decisions: [Decision], round: Int) -> Standing {
  members = range_list(0, team.members.size)
  Standing {
    needed: needed_after(team, decisions),
    open: undecided(team.requests, decisions),
    served: members.map(member => was_served(decisions, round, member)),
    days_left: members.map(
      member => team.members[member].balance - days_granted(team, member, decisions)
    ),
  }
}

pub spec fn needed_after(team: Team, decisions: [Decision]) -> [[Bool]] {
  opaque
  range_list(0, team.members.size).map(member => {
    range_list(0, team.members[member].due_in.size)
      .map(day => still_needs(team, decisions, member, day))
  })
}

pub spec fn undecided(requests: [TeamRequest], decisions: [Decision]) -> [TeamRequest] {
  claim every request in result { requests.has(request) }

  last = decisions.last() else return requests
  open = undecided(requests, decisions[..decisions.size - 1])
  if open.find(last.request) is some(at) { open.without(at) } else { open }
}

pub spec fn days_granted(team: Team, member: Int, decisions: [Decision]) -> Int {
  days_off(team.members, member, decisions.flat_map(decision => decision.leave_for(member)))
}

pub spec fn Standing.is_over(self) -> Bool {
  every at in 0..@open.size { not @is_ready(at) }
}

pub spec fn Standing.is_ready(self, at: Int) -> Bool { @is_due(at) or @may_go_on(at) }

// It's the best request left for all of its people, and none of them has had a grant in the round.
pub spec fn Standing.is_due(self, at: Int) -> Bool {
  0 <= at < @open.size and every member in @open[at].party {
    @served.get(member) == false and every better in @open[..at] { not better.party.has(member) }
  }
}

// It's an unlinked request, whose person can go past their better ones without spoiling any.
pub spec fn Standing.may_go_on(self, at: Int) -> Bool {
  0 <= at < @open.size
    and @open[at].party is [member]
    and @can_pass(member, at)
    and @days_left.get(member) is some(days_left)
    and not could_spoil(@needed, member, @open[at], @better_than(at, member), days_left)
}

// They've had no grant in the round, and their requests before `end` are all linked and not due.
pub spec fn Standing.can_pass(self, member: MemberId, end: Int) -> Bool {
  0 <= end <= @open.size and @served.get(member) == false and every at in 0..end {
    if @open[at].party.has(member) { @open[at].party.size > 1 and not @is_due(at) }
  }
}

pub spec fn Standing.better_than(self, at: Int, member: MemberId) -> [TeamRequest] {
  if 0 <= at <= @open.size { @open[..at].filter(request => request.party.has(member)) } else { [] }
}

// Only the days that this member needs count, both as shared and as paid for.
pub spec fn could_spoil(
  needed: [[Bool]],
  member: Int,
  request: TeamRequest,
  better: [TeamRequest],
  days_left: Int,
) -> Bool {
  (any other in better { share_a_day(needed, member, request, other) })
    or most_days(needed, member, request) + better.sum(other => most_days(needed, member, other))
      > days_left
}

pub spec fn share_a_day(needed: [[Bool]], member: Int, a: TeamRequest, b: TeamRequest) -> Bool {
  any mine in a.choices {
    any theirs in b.choices { compete(needed, member, mine, theirs) }
  }
}

pub spec fn compete(needed: [[Bool]], member: Int, a: Span, b: Span) -> Bool {
  any day in a.start..a.end { b.start <= day < b.end and is_needed(needed, member, day) }
}

pub spec fn most_days(needed: [[Bool]], member: Int, request: TeamRequest) -> Int {
  request.choices.map(choice => days_needed(needed, member, choice.start, choice.end)).max() else 0
}

// Someone in `party` has waited less than all of `others`.
spec fn jumps_ahead(party: [MemberId], others: [MemberId], histories: [[Int]]) -> Bool {
  any member in party {
    every other in others { has_waited_longer(histories, other, member) }
  }
}

// `b` has had a peak week, or has joined, more recently than `a` has done either.
pub spec fn has_waited_longer(histories: [[Int]], a: Int, b: Int) -> Bool {
  0 <= a < histories.size and 0 <= b < histories.size and any year in histories[b] {
    every other in histories[a] { other < year }
  }
}

// The years after which each member began to wait. A peak week counts if it was promised, or is
// from an earlier round.
pub spec fn histories(team: Team, decisions: [Decision], round: Int) -> [[Int]] {
  opaque
  range_list(0, team.members.size).map(member => {
    starts = team.members[member].wait_starts
    if won_peak_before(round, member, decisions, team) { [team.year] + starts } else { starts }
  })
}

pub spec fn won_peak_before(round: Int, member: Int, decisions: [Decision], team: Team) -> Bool {
  any decision in decisions {
    decision.round < round
      and decision.serves(member)
      and decision.answer.leave is some(span)
      and has_peak_day(member, span, team)
  }
}

pub spec fn has_peak_day(member: Int, span: Span, team: Team) -> Bool {
  any week in team.peak_weeks { not are_apart(team.members, member, span, week) }
}

// The harm that the order is there to prevent. Someone who has no linked request never has to
// choose after a colleague who has waited less, whoever that colleague is linked to.
pub proof fn nobody_loses_their_place(
  settlement: Settlement,
  member: MemberId,
  first: Size,
  second: Size,
) {
  spec decisions = settlement.decisions

  require first < second < decisions.size, decisions[first].round == decisions[second].round
  require decisions[first].round >= 1, decisions[second].request.party.has(member)
  require every request in settlement.roster.team.requests {
    if request.party.has(member) { request.party == [member] }
  }

  claim every colleague in decisions[first].request.party {
    not has_waited_longer(
      histories(settlement.roster.team, decisions, decisions[first].round),
      member,
      colleague,
    )
  }

  team = settlement.roster.team
  round = decisions[first].round
  now = standing(team, decisions[..first], round)
  prove undecided(team.requests, decisions[..second]).has(decisions[second].request)
  was_undecided(team.requests, decisions, first, second)
  prove histories(team, decisions, round) == histories(team, decisions[..first], round)
  if now.open.find_where(request => request.party.has(member)) is some(own) {
    prove now.open[own].party == [member]
    prove now.is_due(own)
  }
}

proof fn was_undecided(requests: [TeamRequest], decisions: [Decision], first: Int, second: Int) {
  require 0 <= first <= second <= decisions.size
  claim every request in undecided(requests, decisions[..second]) {
    undecided(requests, decisions[..first]).has(request)
  }

  decreases second

  if first < second { was_undecided(requests, decisions, first, second - 1) }
}

// Someone whose best unlinked request is at `own`, and who has had no grant in the round, only lets
// a shorter wait go first for a better linked request that's due, or that going on could spoil.
pub proof fn only_a_link_costs_a_place(
  settlement: Settlement,
  at: Int,
  member: MemberId,
  own: Int,
) {
  require 0 <= at < settlement.decisions.size, settlement.decisions[at].round >= 1

  spec team = settlement.roster.team
  spec decision = settlement.decisions[at]
  spec earlier = settlement.decisions[..at]
  spec now = standing(team, earlier, decision.round)

  require now.open.find_where(request => request.party == [member]) == own
  require member < team.members.size and not was_served(earlier, decision.round, member)
  require any colleague in decision.request.party {
    has_waited_longer(histories(team, earlier, decision.round), member, colleague)
  }

  claim any better in 0..own {
    now.open[better].party.has(member)
      and (now.is_due(better)
        or could_spoil(
          now.needed,
          member,
          now.open[own],
          now.better_than(own, member),
          now.days_left[member],
        ))
  }

  prove jumps_ahead(
    decision.request.party,
    now.open[own].party,
    histories(team, earlier, decision.round),
  )
  prove not now.is_ready(own)
}

// The harm that going on mustn't do. Leave that's granted ahead of someone's better requests has no
// day that they need, and leaves the balance to pay for all of them, whichever dates each is to
// `get`.
pub proof fn going_on_takes_nothing(
  settlement: Settlement,
  at: Int,
  member: MemberId,
  leave: Span,
  own: Int,
  get: [Span],
) {
  require 0 <= at < settlement.decisions.size, settlement.decisions[at].round >= 1

  spec team = settlement.roster.team
  spec decision = settlement.decisions[at]
  spec now = standing(team, settlement.decisions[..at], decision.round)
  spec better = now.better_than(own, member)

  require decision.answer.leave == leave, decision.request.party.has(member)
  require now.open.find(decision.request) == own, not better.is_empty()
  require get.size == better.size and every i, span in get { better[i].choices.has(span) }

  claim every span in get { not compete(now.needed, member, leave, span) }
  claim days_needed(now.needed, member, leave.start, leave.end)
      + get.sum(span => days_needed(now.needed, member, span.start, span.end))
    <= now.days_left[member]

  prove now.may_go_on(own) and decision.request.party == [member]
  prove any choice in decision.request.choices {
    choice.start <= leave.start and leave.end <= choice.end
  }

  spec needed = now.needed
  prove days_needed(needed, member, leave.start, leave.end)
    <= most_days(needed, member, decision.request)
  prove every i, span in get {
    days_needed(needed, member, span.start, span.end) <= most_days(needed, member, better[i])
  }

  prove get.sum(span => days_needed(needed, member, span.start, span.end))
    <= better.sum(other => most_days(needed, member, other))
}
