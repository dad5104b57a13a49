import ./plan { Person, Plan }
import ./samples { cover, nurse, ward }

const ann = 0
const bo = 1
const cy = 2

fn days(start: Day, end: Day) -> Span { Span { start, end } }

fn three_nurses(minimum: Size) -> Roster {
  Roster(Team(ward([nurse("Ann", balance: 5), nurse("Bo"), nurse("Cy")], minimum)))
}

test "leave may bring a day down to its minimum, but not below" {
  var roster = three_nurses(2)
  expect roster.fits([ann], days(0, 5))
  roster.book([ann], days(0, 5))
  expect not roster.fits([bo], days(4, 9))
  expect roster.fits([bo], days(5, 9))
}

test "a day may spare either of two people, but not both" {
  expect not three_nurses(2).fits([ann, bo], days(0, 1))
  expect three_nurses(1).fits([ann, bo], days(0, 1))
}

test "a balance can be spent to the last day, and no further" {
  var roster = three_nurses(0)
  roster.book([ann, cy], days(0, 3))
  expect roster.days_left(ann) == 2 and roster.days_left(bo) == 20 and roster.days_left(cy) == 17
  expect roster.fits([ann], days(5, 7))
  expect not roster.fits([ann], days(5, 8))
  expect not roster.fits([bo, ann], days(5, 8))
}

test "nobody can book a day that they already have off" {
  var roster = three_nurses(0)
  roster.book([bo], days(2, 4))
  expect not roster.fits([bo], days(0, 3))
  expect roster.fits([bo], days(0, 2))
}

test "someone with two skills needs cover for both" {
  people: List<Person> = [Person { ..nurse("Ann"), skills: ["nurse", "driver"] }, nurse("Bo")]
  roster = Roster(Team(Plan { ..ward(people, 1), cover: [cover("nurse", 1), cover("driver", 1)] }))
  expect not roster.fits([ann], days(0, 1))
  expect roster.fits([bo], days(0, 1))
}
