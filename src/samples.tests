// Short ways to write plans in tests. They're set in August 2027, whose Mondays are the 2nd, 9th,
// 16th, 23rd and 30th.
import time { Date }
import ./plan { Count, Cover, Dates, Name, Names, Person, Plan, Positive, Request }

pub fn august(day: Int) -> Date { Date.of(2027, 8, day) else panic("August has 31 days") }

pub fn dates(from: Int, to: Int) -> Dates { Dates { from: august(from), to: august(to) } }

pub fn nurse(name: Name, balance: Count = 20) -> Person {
  Person { name, skills: ["nurse"], balance }
}

pub fn cover(skill: Name, minimum: Count) -> Cover {
  Cover { skill, minimum, dates: none, weekdays: none }
}

pub fn ask(who: Names, from: Int, to: Int, rank: Positive = 1) -> Request {
  Request { who, rank, dates: dates(from, to) }
}

// A plan for the whole month, which needs `minimum` nurses at work each day.
pub fn ward(people: List<Person>, minimum: Count, requests: List<Request> = []) -> Plan {
  Plan { period: dates(1, 31), cover: [cover("nurse", minimum)], people, requests }
}
