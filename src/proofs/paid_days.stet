// The lemmas which show that adding up what each grant costs counts each day of leave once.
part of roster

proof fn each_day_is_paid_once(roster: Roster, party: [MemberId], span: Span, member: MemberId) {
  require roster.allows(party, span.start, span.end), member < roster.leave.size

  spec members = roster.team.members
  spec spans = roster.leave[member]

  claim if party.has(member) {
    days_off(members, member, spans + [span])
      == days_off(members, member, spans) + days_needed(roster.needed, member, span.start, span.end)
  }

  if party.has(member) {
    adds_its_needed_days(roster, member, span, members[member].due_in.size)
    prove days_needed(roster.needed, member, span.start, span.end)
      == days_needed(roster.needed, member, span.start, min(span.end, members[member].due_in.size))
  }
}

proof fn adds_its_needed_days(roster: Roster, member: MemberId, span: Span, end: Int) {
  require member < roster.leave.size, end >= 0
  require every day in span.start..span.end { not roster.has_from_a_round(member, day) }

  spec members = roster.team.members
  spec spans = roster.leave[member]

  claim range_list(0, end).count(day => is_day_off(members, member, spans + [span], day))
    == range_list(0, end).count(day => is_day_off(members, member, spans, day))
      + days_needed(roster.needed, member, span.start, min(span.end, end))

  decreases end

  if end > 0 {
    adds_its_needed_days(roster, member, span, end - 1)
    is_new = is_needed(roster.needed, member, end - 1) and span.start < end <= span.end
    prove not (is_new and is_day_off(members, member, spans, end - 1))
    prove is_day_off(members, member, spans + [span], end - 1)
      == (is_day_off(members, member, spans, end - 1) or is_new)
  }
}
