// The theorems that a promise is kept, blocks none of the days around it, and isn't paid for twice.
// Their lemmas follow them.
part of rounds

// The harm that the rounds mustn't do. If a promise fits the roster that has just the promises
// `before` it, then its people have all of its days off in the end, whatever else was asked for.
pub proof fn a_promise_is_kept(settlement: Settlement, at: Size, before: Roster, dates: Span) {
  require at < settlement.decisions.size

  spec promise = settlement.decisions[at].request
  spec earlier = settlement.decisions[..at]

  require promise.promised, promise.choices.has(dates)
  require before.team == settlement.roster.team, has_just(before, earlier)

  claim every decision in earlier { decision.request.promised }
  claim if before.allows(promise.party, dates.start, dates.end) {
    every member in promise.party {
      every day in dates.start..dates.end {
        if is_due_in(before.team.members, member, day) {
          settlement.roster.is_on_leave(member, day)
        }
      }
    }
  }

  answer = settlement.decisions[at].answer
  prove settlement.decisions[at].follows_from(earlier, before.team)
  prove every other: Roster {
    if other.team == before.team and has_just(other, earlier) { other == before }
  }

  prove answer.is_right(before, promise)
  prove promise.choices == [dates]
  if before.can_grant(promise.party, dates) {
    prove answer.leave == dates
    prove every member in promise.party { settlement.roster.leave[member].has(dates) }
  } else if before.allows(promise.party, dates.start, dates.end) {
    // Earlier promises have given them all of its days.
    prove every member in promise.party {
      every day in dates.start..dates.end { not is_needed(settlement.roster.needed, member, day) }
    } by {
      needs_agree(before, earlier, member, day)
      needs_agree(settlement.roster, settlement.decisions, member, day)
    }
  }
}

// The harm that a promise mustn't do to its own people. If dates are passed over that have any day
// beyond their promises, then all that blocked them is such days.
pub proof fn a_promise_blocks_nothing_around_it(
  settlement: Settlement,
  at: Size,
  choice: BlockedChoice,
) {
  require at < settlement.decisions.size, settlement.decisions[at].answer.blocked.has(choice)

  spec team = settlement.roster.team
  spec party = settlement.decisions[at].request.party
  spec earlier = settlement.decisions[..at]

  require any day in choice.span.start..choice.span.end {
    any member in party { still_needs(team, earlier, member, day) }
  }

  claim names_only_needed_days(choice, party, team, earlier)

  spec decision = settlement.decisions[at]
  prove every before: Roster {
    if before.team == team
        and has_just(before, earlier)
        and decision.answer.is_right(before, decision.request) {
      names_only_needed_days(choice, party, team, earlier)
    }
  } by {
    exact_blockers_are_needed(choice, party, before, earlier)
  }
}

spec fn names_only_needed_days(
  choice: BlockedChoice,
  party: [MemberId],
  team: Team,
  earlier: [Decision],
) -> Bool {
  opaque
  every blocker in choice.blockers {
    every day in blocker.days {
      match blocker.cause {
        :short_of(_) => any member in party { still_needs(team, earlier, member, day) }
        :already_away(member) | :over_balance(member) => still_needs(team, earlier, member, day)
      }
    }
  }
}

// The harm that grants which overlap mustn't do. If two have a day on which someone is due in, then
// it was promised before the second, which therefore doesn't charge them for it.
pub proof fn no_day_is_charged_twice(
  settlement: Settlement,
  first: Size,
  second: Size,
  member: MemberId,
  day: Int,
) {
  spec team = settlement.roster.team
  spec decisions = settlement.decisions

  require first < second < decisions.size
  require decisions[first].grants(member, day), decisions[second].grants(member, day)

  claim not still_needs(team, decisions[..second], member, day)

  spec decision = decisions[second]
  prove decision.follows_from(decisions[..second], team)
  prove every before: Roster {
    if before.team == team
        and has_just(before, decisions[..second])
        and decision.answer.is_right(before, decision.request) {
      not still_needs(team, decisions[..second], member, day)
    }
  } by {
    prove before.can_spare(decision.request.party, day)
    if is_due_in(team.members, member, day) and decisions[first].answer.leave is some(span) {
      prove decisions[..second][first].leave_for(member) == [span]
      prove before.leave[member].has(span)
    }
  }
}

proof fn needs_agree(roster: Roster, decisions: [Decision], member: Int, day: Int) {
  require has_just(roster, decisions)
  claim is_needed(roster.needed, member, day) == still_needs(roster.team, decisions, member, day)
}

proof fn exact_blockers_are_needed(
  choice: BlockedChoice,
  party: [MemberId],
  roster: Roster,
  earlier: [Decision],
) {
  require has_just(roster, earlier), blockers.are_exact(choice.blockers, roster, party, choice.span)
  require any day in choice.span.start..choice.span.end {
    any member in party { still_needs(roster.team, earlier, member, day) }
  }

  claim names_only_needed_days(choice, party, roster.team, earlier)

  prove roster.has_days_left(party, choice.span)
  prove every skill in roster.team.skills {
    every day in choice.span.start..choice.span.end {
      if not roster.is_day_after_promises(party, day) { roster.keeps_cover(skill, party, day) }
    }
  } by {
    a_day_nobody_needs_keeps_cover(roster, skill, party, day)
  }
}

// Says that taking people off on a day that they already have off can't break the cover.
proof fn a_day_nobody_needs_keeps_cover(roster: Roster, skill: Skill, party: [MemberId], day: Day) {
  require roster.team.skills.has(skill), not roster.is_day_after_promises(party, day)
  claim roster.keeps_cover(skill, party, day)

  spec members = roster.team.members
  prove skill.holders.count(
    holder => is_at_work(members, roster.leave, holder, day) and not party.has(holder)
  ) == skill.holders.count(holder => is_at_work(members, roster.leave, holder, day))
}
