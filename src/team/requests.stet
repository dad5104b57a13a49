// Checks each of the plan's requests, and makes a TeamRequest of it.
part of team

fn ranked_requests(plan: Plan, ids: Map<Text, MemberId>, days: [Date]) -> List<TeamRequest> {
  proved require are_in_order(days)
  claim if succeeds and are_ids_of(ids, plan) {
    are_requests_of(result, plan, days) and are_ranked(result)
  }

  claim if succeeds and are_ids_of(ids, plan) {
    every request in result {
      request.names_only(plan.people.size) and request.is_fixed_if_promised()
    }
  }

  in_rank_order(plan.requests.map(asked => request_of(asked, plan, ids, days)))
}

fn in_rank_order(listed: [TeamRequest]) -> List<TeamRequest> {
  claim are_ranked(result) and is_permutation(result, listed)
  claim result.filter(request => request.promised) == listed.filter(request => request.promised)

  var ordinary = listed.filter(request => not request.promised)
  ordinary.sort_by(request => request.rank)
  listed.filter(request => request.promised) + ordinary
}

fn request_of(asked: Request, plan: Plan, ids: Map<Text, MemberId>, days: [Date]) -> TeamRequest {
  proved require are_in_order(days)
  claim if succeeds and are_ids_of(ids, plan) {
    result.stands_for(asked, plan, days)
      and result.names_only(plan.people.size)
      and result.is_fixed_if_promised()
  }

  party = party_of(asked.who, ids)
  if asked.promised and (not asked.fallbacks.is_empty() or asked.shortest is not none) {
    fail PlanError.flexible_promise(party.map(member => plan.people[member].name))
  }

  // `no_working_day` suits a peak week, and names nobody. To a request, such dates are just some on
  // which nobody is due in, so they get the same message as in `check_choices`, with the names.
  choices = spans_of(
    [asked.dates] + asked.fallbacks,
    plan.period,
    days,
  ) catch :no_working_day(dates) {
    fail PlanError.nobody_due_in(party.map(member => plan.people[member].name), dates)
  }

  TeamRequest {
    party,
    rank: asked.rank,
    choices,
    shortest: asked.shortest,
    promised: asked.promised,
  }
}

fn check_choices(request: TeamRequest, members: [Member], days: [Date]) {
  claim succeeds == request.is_for_days_at_work(members)

  for at, member in request.party {
    invariant every earlier in request.party[..at] {
      every choice in request.choices { is_on_team(members, earlier, choice) }
    }

    for choice in request.choices { check_is_on_team(members[member], choice, days) }
  }

  for choice in request.choices {
    if not any day in choice.start..choice.end {
      has_day_before_promises(members, request.party, day)
    } {
      fail PlanError.nobody_due_in(request.names(members), choice.dates(days))
    }
  }
}

fn TeamRequest.names(self, members: [Member]) -> List<Text> {
  @party.map(member => members[member].name)
}

fn check_is_on_team(member: Member, span: Span, days: [Date]) {
  claim succeeds == (member.first_day <= span.start and span.end <= member.end_day)

  if span.start < member.first_day {
    fail PlanError.leave_before_joining(member.name, days[span.start])
  }

  if span.end > member.end_day {
    fail PlanError.leave_after_last_day(member.name, days[max(span.start, member.end_day)])
  }
}

fn party_of(names: [Text], ids: Map<Text, MemberId>) -> List<MemberId> {
  claim if succeeds {
    result.size == names.size
      and every at, name in names { ids.get(unicode.name_key(name)) == result[at] }
  }

  claim if succeeds { are_distinct(result) }

  var party = List<MemberId>()
  for name in names {
    id = ids.get(unicode.name_key(name)) else fail PlanError.unknown_person(name)
    if party.has(id) { fail PlanError.linked_to_self(name) }
    party.push(id)
  }

  party
}
