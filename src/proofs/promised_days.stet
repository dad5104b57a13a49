// The lemmas which show that a promise blocks none of the days around it.
part of rounds

proof fn needs_agree(roster: Roster, decisions: [Decision], member: Int, day: Int) {
  require has_just(roster, decisions)
  claim is_needed(roster.needed, member, day) == still_needs(roster.team, decisions, member, day)
}

proof fn exact_blockers_are_needed(
  choice: BlockedChoice,
  party: [MemberId],
  roster: Roster,
  earlier: [Decision],
) {
  require has_just(roster, earlier), blockers.are_exact(choice.blockers, roster, party, choice.span)
  require any day in choice.span.start..choice.span.end {
    any member in party { still_needs(roster.team, earlier, member, day) }
  }

  claim names_only_needed_days(choice, party, roster.team, earlier)

  prove roster.has_days_left(party, choice.span)
  prove every skill in roster.team.skills {
    every day in choice.span.start..choice.span.end {
      if not roster.is_day_after_promises(party, day) { roster.keeps_cover(skill, party, day) }
    }
  } by {
    a_day_nobody_needs_keeps_cover(roster, skill, party, day)
  }
}
