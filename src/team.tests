import ./plan { Cover, Person }
import ./samples { august, cover, dates, nurse, ward }

test "weekends and holidays aren't working days" {
  plan = Plan { ..ward([nurse("Ann")], 0), period: dates(5, 10), holidays: [august(9)] }
  expect Team(plan).days == [august(5), august(6), august(10)]
  expect Team(Plan { ..plan, workdays: [:sat, :sun, :mon] }).days == [august(7), august(8)]
}

test "where minimums overlap, the highest applies" {
  rules: List<Cover> = [
    Cover { ..cover("nurse", 3), dates: dates(3, 4) },
    cover("nurse", 1),
    Cover { ..cover("Nurse", 2), weekdays: [:wed, :fri] },
  ]
  people: List<Person> = [nurse("Ann"), nurse("Bo"), nurse("Cy")]
  expect Team(Plan { period: dates(2, 6), cover: rules, people }).skills
    == [Skill { name: "nurse", holders: [0, 1, 2], minimums: [1, 3, 3, 1, 2] }]
}

test "someone who lists a skill twice counts once" {
  ann = Person { ..nurse("Ann"), skills: ["Nurse", "nurse "] }
  expect Team(ward([Person { name: "Bo", balance: 0 }, ann], 1)).skills[0].holders == [1]
}

test "two people can't share a name" {
  expect Team(ward([nurse("Zoë"), nurse("ZOË")], 1)) fails :repeated_name("ZOË")
}

test "a minimum that can't be met, or that guards nothing, is rejected" {
  plan = ward([nurse("Ann")], 1)
  expect Team(ward([nurse("Ann")], 2)) fails :too_few_holders("nurse", 2, 1)
  expect Team(Plan { ..plan, cover: [cover("nruse", 1)] }) fails :too_few_holders("nruse", 1, 0)
  expect Team(Plan {
    ..plan,
    cover: [Cover { ..cover("nurse", 1), dates: dates(7, 8) }],
  }) fails :cover_never_applies("nurse")
}
