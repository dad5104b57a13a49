import ./random_plans { patchy_plan, random_plan }
import ./rounds
import ./samples { nurse, part_timer, ward }
import ./team { Team }

const ann = 0
const bo = 1

test "each cause is listed with just the days that it blocks" {
  var roster = Roster(Team(ward([nurse("Ann", balance: 5), nurse("Bo")], 1)))
  roster.book([ann], Span { start: 0, end: 1 })
  roster.book([bo], Span { start: 2, end: 4 })

  expect find(roster, [ann], Span { start: 0, end: 6 }) == [
    Blocker { cause: :short_of(0), days: [2, 3] },
    Blocker { cause: :already_away(ann), days: [0] },
    Blocker { cause: :over_balance(ann), days: [5] },
  ]
  expect find(roster, [ann], Span { start: 4, end: 8 }).is_empty()
}

test "a couple is blocked by either partner's balance" {
  roster = Roster(Team(ward([nurse("Ann"), nurse("Bo", balance: 0)], 0)))
  expect find(roster, [ann, bo], Span { start: 3, end: 5 })
    == [Blocker { cause: :over_balance(bo), days: [3, 4] }]
}

test "nobody is blocked on a day when they aren't due in" {
  var roster = Roster(Team(ward([part_timer("Ann", balance: 3), nurse("Bo")], 1)))
  roster.book([ann], Span { start: 2, end: 5 })
  expect find(roster, [ann], Span { start: 1, end: 10 }) == [
    Blocker { cause: :already_away(ann), days: [2] },
    Blocker { cause: :over_balance(ann), days: [6, 7] },
  ]
}

test "a balance is blamed for just as many days as it would be overdrawn by" (seed: u64) {
  team = Team(each(random_plan(seed), patchy_plan(seed)))
  roster = rounds.settle(team).roster
  all_days = List<Day>.filled_by(team.days.size, day => day)
  for id, member in team.members {
    for span in team.requests.flat_map(request => request.choices) {
      days_off =
        all_days.count(day => (span.has(day) and member.due_in[day]) or roster.is_away(id, day))
      blamed = find(roster, [id], span).filter(blocker => blocker.cause is :over_balance(_))
      expect blamed.sum(blocker => blocker.days.size) == max(days_off - member.balance, 0)
    }
  }
}
