// The lemmas which show that the rounds keep the order that the fairness module describes.
part of rounds

spec fn has_ended(decisions: [Decision], round: Int, team: Team) -> Bool {
  decisions.last() is some(last)
    and last.round == round
    and standing(team, decisions, round).is_over()
}

spec fn follow(waits: [rotation.Wait], years: [[Int]]) -> Bool {
  opaque
  waits.size == years.size and every a in 0..years.size {
    every b in 0..years.size {
      if fairness.has_waited_longer(years, a, b) { waits[a].since < waits[b].since }
    }
  }
}

proof fn waits_follow_histories(
  waits: [rotation.Wait],
  roster: Roster,
  decisions: [Decision],
  round: Int,
) {
  require rotation.are_waits_in(waits, roster), has_just(roster, decisions)
  require every decision in decisions { decision.round < round }
  claim follow(waits, histories(roster.team, decisions, round))

  prove every member in 0..waits.size {
    rotation.is_peak_winner(roster, member)
      == fairness.won_peak_before(round, member, decisions, roster.team)
  }
}

// What the rounds keep track of is just what follows from the decisions.
proof fn standings_agree(
  open: [TeamRequest],
  served: [Bool],
  roster: Roster,
  decisions: [Decision],
  round: Int,
) {
  require open == undecided(roster.team.requests, decisions), has_just(roster, decisions)
  require served.size == roster.team.members.size
  require every member, is_served in served { is_served == was_served(decisions, round, member) }
  claim turns.standing_of(open, served, roster) == standing(roster.team, decisions, round)
}

// Of two requests that are just alike, only the first can be ready.
proof fn ready_comes_first(now: fairness.Standing, at: Int) {
  require now.is_ready(at), not now.open[at].party.is_empty()
  claim now.open.find(now.open[at]) == at
}
