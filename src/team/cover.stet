// Checks the plan's minimums, and gathers them into a Skill for each name.
part of team

// Only working days are guarded, so a minimum for any other day would be dropped.
fn check_cover_is_on_workdays(plan: Plan) {
  claim succeeds == every rule in plan.cover {
    if rule.weekdays is some(weekdays) {
      every weekday in weekdays { plan.workdays.has(weekday) }
    }
  }

  for rule in plan.cover {
    weekdays = rule.weekdays else continue
    for weekday in weekdays {
      if not plan.workdays.has(weekday) { fail PlanError.cover_on_day_off(rule.skill, weekday) }
    }
  }
}

fn covered_skills(plan: Plan, days: [Date]) -> List<Skill> {
  claim if succeeds {
    every skill in result {
      skill.minimums.size == days.size
        and every minimum in skill.minimums { minimum <= skill.holders.size }
    }
  }

  claim if succeeds { are_cover_of(result, plan, days) }

  var skills = List<Skill>()
  for _, rules in plan.cover.group_by(rule => unicode.name_key(rule.skill)) {
    name = rules[0].skill
    holders = holders_of(plan, name)
    skills.push(Skill { name, holders, minimums: minimums_of(name, rules, holders.size, days) })
  }

  skills
}

// Returns the highest of one skill's minimums, for each day.
fn minimums_of(name: Str, rules: [Cover], holder_count: Size, days: [Date]) -> List<Count> {
  claim if succeeds {
    result.size == days.size and every minimum in result { minimum <= holder_count }
  }

  claim if succeeds {
    every rule in rules { reach(result, rule, days) }
  }

  claim if succeeds {
    every day, minimum in result {
      minimum == 0 or any rule in rules { applies(rule, days[day]) and rule.minimum == minimum }
    }
  }

  var minimums = List<Count>.filled(days.size, 0)
  for rule in rules {
    // Each of these is probably a typing mistake, which would leave a skill unguarded.
    if rule.minimum > holder_count {
      fail PlanError.too_few_holders(name, rule.minimum, holder_count)
    }

    if not days.any(date => rule.applies_on(date)) { fail PlanError.cover_never_applies(name) }

    for day, date in days {
      if rule.applies_on(date) { minimums[day] = max(minimums[day], rule.minimum) }
    }
  }

  minimums
}

fn holders_of(plan: Plan, skill: Str) -> List<MemberId> {
  claim are_holders(result, skill, plan)

  key = unicode.name_key(skill)
  var holders = List<MemberId>()
  for id, person in plan.people {
    if person.skills.any(name => unicode.name_key(name) == key) { holders.push(id) }
  }

  holders
}
