// Makes small, valid plans in which requests often compete.
import random { Rng }
import time { Year }
import ./plan { Cover, Dates, Name, Person, Plan, Request, Weekday }
import ./samples { august, cover, dates }

const skills: List<Name> = ["nurse", "driver"]

pub fn random_plan(seed: u64) -> Plan {
  var rng = random.new(seed)
  people = List.filled_by(1 + rng.below(6), at => random_person(edit rng, "P{at}"))
  Plan {
    period: dates(1, 31),
    workdays: if rng.below(4) == 0 { copy Weekday.all } else { [:mon, :tue, :wed, :thu, :fri] },
    holidays: [august(1 + rng.below(15))],
    peak_weeks: List.filled_by(rng.below(3), _ => random_dates(edit rng)),
    cover: List.filled_by(rng.below(5), _ => random_cover(edit rng, people)),
    requests: List.filled_by(rng.below(14), _ => random_request(edit rng, people)),
    people,
  }
}

fn random_person(edit rng: Rng, name: Name) -> Person {
  Person {
    name,
    skills: skills.filter(_ => rng.below(3) > 0),
    balance: rng.below(18),
    peak_years: List<Year>.filled_by(rng.below(3), _ => 2024 + rng.below(3)),
    joined: if rng.below(4) == 0 { 2024 + rng.below(4) } else { none },
  }
}

// Any four dates in a row have a working day, even with a weekend and the holiday among them.
fn random_dates(edit rng: Rng) -> Dates {
  from = 1 + rng.below(20)
  dates(from, from + 3 + rng.below(8))
}

fn random_cover(edit rng: Rng, people: [Person]) -> Cover {
  skill = skills[rng.below(2)]
  holders = people.count(person => person.skills.has(skill))
  rule = cover(skill, rng.below(holders + 1))
  match rng.below(3) {
    0 => Cover { ..rule, dates: random_dates(edit rng) }
    1 => Cover { ..rule, weekdays: [Weekday.all[rng.below(5)], :sun] }
    else => rule
  }
}

fn random_request(edit rng: Rng, people: [Person]) -> Request {
  var names = people.map(person => person.name)
  rng.shuffle(edit names)
  names.truncate([1, 1, 1, 2, 2, 3][rng.below(6)])
  Request {
    who: names,
    rank: 1 + rng.below(3),
    dates: random_dates(edit rng),
    fallbacks: List.filled_by(rng.below(3), _ => random_dates(edit rng)),
    shortest: if rng.below(2) == 0 { 1 + rng.below(4) } else { none },
  }
}
