// Checks a plan, and makes a Team of it. Only the first mistake is reported, so the order of these
// steps decides which message a manager sees.
part of team

pub fn Team.new(plan: Plan) -> Team fails PlanError {
  claim if succeeds { result.year == plan.period.from.year }
  claim if succeeds { result.has_people_of(plan) }
  claim if succeeds {
    every person in plan.people { has_sound_terms(person, plan.workdays) }
  }

  claim if succeeds {
    every person in plan.people { has_four_digit_years(person) }
  }

  claim if succeeds { are_working_days(result.days, plan) }
  claim if succeeds {
    are_spans_of(result.peak_weeks, plan.peak_weeks, result.days)
  }

  claim if succeeds { are_cover_of(result.skills, plan, result.days) }
  claim if succeeds { have_every_named_day(result.days, plan) }
  claim if succeeds { are_requests_of(result.requests, plan, result.days) }

  check_cover_is_on_workdays(plan)
  ids = member_ids(plan)
  days = working_days(plan)
  peak_weeks = spans_of(plan.peak_weeks, plan.period, days)
  check_people(plan)
  members = plan.people.map(person => member_of(person, plan.period, days))
  skills = covered_skills(plan, days)
  requests = ranked_requests(plan, ids, days)
  for request in requests { check_choices(request, members, days) }
  check_none_is_doubled(requests, members, days)
  check_none_is_promised_in_full(requests, members, days)
  Team { year: plan.period.from.year, days, peak_weeks, members, skills, requests }
}
