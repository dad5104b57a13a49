import ./plan { Person, Plan }
import ./samples { august, cover, dates, nurse, part_timer, ward }

const ann = 0
const bo = 1
const cy = 2

fn days(start: Day, end: Day) -> Span { Span { start, end } }

fn three_nurses(minimum: Size) -> Roster {
  Roster(Team(ward([nurse("Ann", balance: 5), nurse("Bo"), nurse("Cy")], minimum)))
}

test "leave may bring a day down to its minimum, but not below" {
  var roster = three_nurses(2)
  expect roster.fits([ann], days(0, 5))
  roster.book([ann], days(0, 5))
  expect not roster.fits([bo], days(4, 9))
  expect roster.fits([bo], days(5, 9))
}

test "a day may spare either of two people, but not both" {
  expect not three_nurses(2).fits([ann, bo], days(0, 1))
  expect three_nurses(1).fits([ann, bo], days(0, 1))
}

test "a balance can be spent to the last day, and no further" {
  var roster = three_nurses(0)
  roster.book([ann, cy], days(0, 3))
  expect roster.days_left(ann) == 2 and roster.days_left(bo) == 20 and roster.days_left(cy) == 17
  expect roster.fits([ann], days(5, 7))
  expect not roster.fits([ann], days(5, 8))
  expect not roster.fits([bo, ann], days(5, 8))
}

test "nobody can book a day that they already have off" {
  var roster = three_nurses(0)
  roster.book([bo], days(2, 4))
  expect not roster.fits([bo], days(0, 3))
  expect roster.fits([bo], days(0, 2))
}

test "someone with two skills needs cover for both" {
  people: List<Person> = [Person { ..nurse("Ann"), skills: ["nurse", "driver"] }, nurse("Bo")]
  roster = Roster(Team(Plan { ..ward(people, 1), cover: [cover("nurse", 1), cover("driver", 1)] }))
  expect not roster.fits([ann], days(0, 1))
  expect roster.fits([bo], days(0, 1))
}

test "only those who are due in count as cover" {
  colleague = each(
    part_timer("Bo"),
    Person { ..nurse("Bo"), last_day: august(4) },
    Person { ..nurse("Bo"), away: [dates(5, 6)] },
  )
  roster = Roster(Team(ward([nurse("Ann"), colleague], 1)))
  expect roster.fits([ann], days(0, 3))
  expect not roster.fits([ann], days(0, 4))
}

test "a short day only blocks those who have the skill and are due in" {
  people: List<Person> = [part_timer("Ann"), nurse("Bo"), Person { name: "Cy", balance: 5 }]
  roster = Roster(Team(ward(people, 2)))
  thursday = days(3, 4)
  expect not roster.fits([bo], thursday) and not roster.fits([cy, bo], thursday)
  expect roster.fits([cy], thursday) and roster.fits([ann, cy], thursday)
}

test "only a day on which someone is due in costs them balance, or is already leave" {
  var roster = Roster(Team(ward([part_timer("Ann", balance: 4), nurse("Bo")], 0)))
  roster.book([ann], days(0, 5))
  expect roster.days_left(ann) == 1
  expect roster.is_away(ann, 2) and not roster.is_away(ann, 3)
  expect roster.fits([ann, bo], days(3, 6))
  expect not roster.fits([ann, bo], days(3, 7)) and not roster.fits([ann, bo], days(2, 5))

  roster.book([ann, bo], days(3, 6))
  expect roster.days_left(ann) == 0 and roster.days_left(bo) == 17
}
