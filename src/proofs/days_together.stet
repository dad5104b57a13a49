// The theorem that linked people spend a shorter break together.
part of rounds

// The harm that a shorter break mustn't do, which is to have people pay for too few days together.
pub proof fn a_shorter_break_is_spent_together(settlement: Settlement, at: Size) {
  require at < settlement.decisions.size

  spec team = settlement.roster.team
  spec request = settlement.decisions[at].request
  spec answer = settlement.decisions[at].answer

  require answer.leave is some(span) and not request.choices.has(span)

  claim request.shortest is some(shortest)
    and answer.days.count(day => every member in request.party {
      not is_absent(team.members, member, day)
    }) >= shortest

  prove settlement.decisions[at].follows_from(settlement.decisions[..at], team)
}
