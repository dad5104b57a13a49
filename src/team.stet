// A plan that has been checked, with its names and dates turned into positions in lists. Only
// working days are numbered, so the rules never have to think about weekends or holidays.
import time { Date }
import unicode
import ./plan { Count, Plan, Weekday }

pub type Day = Size       // a position in Team.days
pub type MemberId = Size  // a position in Team.members

// The working days from `start` up to `end`, which isn't included.
pub data Span { start: Day, end: Day } where start < end

pub fn Span.length(self) -> Int { @end - @start }
pub fn Span.has(self, day: Int) -> Bool { @start <= day < @end }

pub data Member { name: Text, balance: Count }

// `minimums` says how many of the holders have to be at work, for each Day.
pub data Skill { name: Text, holders: List<MemberId>, minimums: List<Count> }

pub type Team {
  pub readonly days: List<Date>,
  pub readonly members: List<Member>,
  pub readonly skills: List<Skill>,  // only those that have a minimum
}
  claim every skill in @skills { skill.can_be_covered(@days.size) }

// Says that with nobody away, the skill has its cover on every day.
spec fn Skill.can_be_covered(self, day_count: Int) -> Bool {
  @minimums.size == day_count and every minimum in @minimums { minimum <= @holders.size }
}

pub type PlanError =
  | repeated_name(name: Text)
  | too_few_holders(skill: Text, minimum: Int, holders: Int)
  | cover_never_applies(skill: Text)

pub fn PlanError.message(self) -> Text {
  match self {
    :repeated_name(name) => "two people are named {name}"
    :too_few_holders(skill, minimum, holders) =>
      "{skill} has a minimum of {minimum}, but the team has {holders} with that skill"
    :cover_never_applies(skill) => "a minimum for {skill} applies to no working day of the period"
  }
}

pub fn Team.new(plan: Plan) -> Team {
  _ = member_ids(plan)
  days = working_days(plan)
  members = plan.people.map(person => Member { name: person.name, balance: person.balance })
  Team { days, members, skills: covered_skills(plan, days) }
}

fn working_days(plan: Plan) -> List<Date> {
  holidays = Set.of(plan.holidays)
  plan.period.from.through(plan.period.to)
    .filter(date => plan.workdays.has(Weekday.of(date)) and not holidays.has(date))
}

// Returns each member's id, by the `name_key` of their name.
fn member_ids(plan: Plan) -> Map<Text, MemberId> {
  var ids = Map<Text, MemberId>()
  for id, person in plan.people {
    key = unicode.name_key(person.name)
    if ids.has(key) { fail PlanError.repeated_name(person.name) }
    ids[key] = id
  }

  ids
}

fn covered_skills(plan: Plan, days: [Date]) -> List<Skill> {
  claim if succeeds {
    every skill in result { skill.can_be_covered(days.size) }
  }

  var skills = List<Skill>()
  for _, rules in plan.cover.group_by(rule => unicode.name_key(rule.skill)) {
    name = rules[0].skill
    holders = holders_of(plan, name)
    var minimums = List<Count>.filled(days.size, 0)
    for rule in rules {
      invariant every minimum in minimums { minimum <= holders.size }

      // Each of these is probably a typing mistake, which would leave a skill unguarded.
      if rule.minimum > holders.size {
        fail PlanError.too_few_holders(name, rule.minimum, holders.size)
      }

      if not days.any(date => rule.applies_on(date)) { fail PlanError.cover_never_applies(name) }

      for day, date in days {
        if rule.applies_on(date) { minimums[day] = max(minimums[day], rule.minimum) }
      }
    }

    skills.push(Skill { name, holders, minimums })
  }

  skills
}

fn holders_of(plan: Plan, skill: Str) -> List<MemberId> {
  key = unicode.name_key(skill)
  var holders = List<MemberId>()
  for id, person in plan.people {
    if person.skills.any(name => unicode.name_key(name) == key) { holders.push(id) }
  }

  holders
}
