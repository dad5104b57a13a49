import ./plan { Dates, Plan, Request }
import ./rounds
import ./samples { ask, august, date, dates, nurse, ward }

fn calendar_of(plan: Plan) -> Text { calendar(rounds.settle(Team(plan)).roster) }

test "the calendar shows who is away, and the cover that's left" {
  people = [nurse("Ann"), nurse("Bo"), nurse("陽子")]
  plan = Plan {
    ..ward(people, 1, [ask(["Ann"], 5, 10), ask(["陽子"], 10, 11)]),
    period: dates(4, 12),
    holidays: [august(9)],
    peak_weeks: [dates(9, 11)],
  }

  expect calendar_of(plan) == """
    August 2027
                 we th fr  tu we th
                  4  5  6  10 11 12
                            *  *
    Ann           .  #  #   #  .  .
    陽子          .  .  .   #  #  .
    spare nurse   2  1  1   0  1  2

    {legend}
    """
}

test "only months with leave are drawn" {
  day = date(2028, 8, 1)
  requests = [ask(["Ann"], 2, 2), Request { who: ["Ann"], dates: Dates { from: day, to: day } }]
  plan = Plan { ..ward([nurse("Ann")], 0, requests), period: Dates { from: august(1), to: day } }
  titles = calendar_of(plan).lines().filter(line => line.contains(" 202"))
  expect titles == ["August 2027", "August 2028"]
  expect calendar_of(Plan { ..plan, requests: [] }) == "No leave was granted.\n"
}
