// The lemmas which show that the rounds keep the order that the fairness module describes.
part of rounds

// Any open request that's next for all of its people could be decided now, and would be in turn.
spec fn none_was_passed_over(
  open: [Request],
  round: Int,
  decisions: [Decision],
  team: Team,
) -> Bool {
  opaque
  every at, request in open {
    if is_next(open, at) { comes_in_turn(request, round, decisions, team) }
  }
}

spec fn is_next(open: [Request], at: Int) -> Bool {
  0 <= at < open.size and every member in open[at].party {
    every earlier in 0..at { not open[earlier].party.has(member) }
  }
}

spec fn follow(waits: [rotation.Wait], years: [[Int]]) -> Bool {
  opaque
  waits.size == years.size and every a in 0..years.size {
    every b in 0..years.size {
      if fairness.has_waited_longer(years, a, b) { waits[a].since < waits[b].since }
    }
  }
}

proof fn waits_follow_histories(
  waits: [rotation.Wait],
  roster: Roster,
  decisions: [Decision],
  round: Int,
) {
  require rotation.are_waits_in(waits, roster), has_just(roster, decisions)
  require every decision in decisions { decision.round < round }
  claim follow(waits, histories(roster.team, decisions, round))

  prove every member in 0..waits.size {
    rotation.is_peak_winner(roster, member)
      == fairness.won_peak_before(round, member, decisions, roster.team)
  }
}

proof fn turn_passes_none_over(
  open: [Request],
  at: Int,
  waits: [rotation.Wait],
  decisions: [Decision],
  made: Decision,
  team: Team,
) {
  require 0 <= at < open.size, made.request == open[at]
  require none_was_passed_over(open, made.round, decisions, team)
  require follow(waits, histories(team, decisions, made.round))
  require every other, request in open {
    if is_next(open, other)
        and every member in request.party { not was_served(decisions, made.round, member) } {
      not turns.jumps_ahead(made.request.party, request.party, waits)
    }
  }

  claim histories(team, decisions + [made], made.round) == histories(team, decisions, made.round)
  claim none_was_passed_over(open.without(at), made.round, decisions + [made], team)
}

proof fn turn_keeps_order(
  open: [Request],
  at: Int,
  decisions: [Decision],
  made: Decision,
  all: [Request],
) {
  require is_next(open, at), made.request == open[at], keeps_order(decisions, open, all)
  claim keeps_order(decisions + [made], open.without(at), all)

  prove every member: MemberId {
    requests_by(member, open)
      == requests_by(member, [made.request]) + requests_by(member, open.without(at))
  } by {
    prove if made.request.party.has(member) { requests_by(member, open[..at]).is_empty() }
  }
}
