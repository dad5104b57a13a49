import time { Date, Year }
import ./model { Outcome, Verdict }
import ./plan { Count, Name, Person, Plan, Request }
import ./random_plans { each_kind_of_plan, promised_plan }
import ./samples { ask, cover, dates, nurse, part_timer, promise, report_on, ward }

// Describes each decision by its round, its people, and its first and last days in August.
fn outline(plan: Plan) -> List<Text> {
  team = Team(plan)
  settle(team).decisions.map(decision => {
    who = decision.request.party.map(member => team.members[member].name).join("+")
    span = decision.answer.leave else return "{decision.round} {who} refused"
    "{decision.round} {who} {team.days[span.start].day}-{team.days[span.end - 1].day}"
  })
}

fn three_nurses() -> List<Person> { [nurse("Ann"), nurse("Bo"), nurse("Cy")] }

test "with no people or no requests, nothing is decided" {
  expect outline(ward([], 0)).is_empty()
  expect outline(ward(three_nurses(), 3)).is_empty()
}

test "everyone has a first grant before anyone has a second" {
  requests = [ask(["Ann"], 9, 13, rank: 2), ask(["Ann"], 2, 6), ask(["Cy"], 9, 13)]
  expect outline(ward(three_nurses(), 2, requests)) == ["1 Ann 2-6", "1 Cy 9-13", "2 Ann refused"]
}

test "a refusal doesn't use up a turn" {
  requests = [
    ask(["Ann"], 2, 6),
    ask(["Bo"], 2, 6),
    ask(["Bo"], 9, 13, rank: 2),
    ask(["Cy"], 9, 13),
  ]
  expect outline(ward(three_nurses(), 2, requests))
    == ["1 Ann 2-6", "1 Bo refused", "1 Bo 9-13", "1 Cy refused"]
}

test "a couple succeeds or fails together, at the later partner's turn" {
  requests = [ask(["Ann", "Cy"], 2, 6), ask(["Bo"], 2, 6)]
  expect outline(ward(three_nurses(), 0, requests)) == ["1 Bo 2-6", "1 Ann+Cy 2-6"]
  expect outline(ward(three_nurses(), 1, requests)) == ["1 Bo 2-6", "1 Ann+Cy refused"]
}

test "a linked request waits for each partner's better ones, and is a grant for both" {
  requests = [
    ask(["Bo"], 2, 6),
    ask(["Ann", "Bo"], 9, 13, rank: 2),
    ask(["Ann"], 16, 20, rank: 3),
    ask(["Ann"], 23, 27, rank: 4),
  ]
  expect outline(ward(three_nurses(), 1, requests))
    == ["1 Ann 16-20", "1 Bo 2-6", "2 Ann+Bo 9-13", "3 Ann 23-27"]
}

test "when a couple is refused, the partner who waited goes next" {
  requests = [ask(["Ann", "Bo"], 2, 6), ask(["Ann"], 2, 6, rank: 2), ask(["Cy"], 2, 6)]
  expect outline(ward(three_nurses(), 2, requests))
    == ["1 Ann+Bo refused", "1 Ann 2-6", "1 Cy refused"]
}

test "links that form a ring are all decided" {
  requests = [ask(["Ann", "Bo"], 2, 2), ask(["Bo", "Cy"], 3, 3), ask(["Cy", "Ann"], 4, 4)]
  expect outline(ward(three_nurses(), 1, requests))
    == ["1 Ann+Bo 2-2", "2 Bo+Cy 3-3", "3 Cy+Ann 4-4"]
}

fn had_peak(name: Name, peak_years: List<Year>) -> Person { Person { ..nurse(name), peak_years } }

fn all_ask_for_one_week(people: List<Person>, minimum: Size) -> Plan {
  requests = people.map(person => ask([person.name], 2, 6))
  Plan { ..ward(people, minimum, requests), peak_weeks: [dates(2, 6)] }
}

test "whoever has waited longest chooses first" {
  people: List<Person> = [
    had_peak("Ann", [2026]),
    Person { ..nurse("Bo"), joined: 2026 },
    had_peak("Cy", [2024, 2023]),
    nurse("Di"),
  ]
  expect outline(all_ask_for_one_week(people, 2))
    == ["1 Di 2-6", "1 Cy 2-6", "1 Bo refused", "1 Ann refused"]
}

test "a link to someone who has waited longer is no way to jump the queue" {
  people: List<Person> = [nurse("Ann"), had_peak("Bo", [2026]), had_peak("Cy", [2025])]
  expect outline(ward(people, 1, [ask(["Ann", "Bo"], 2, 6), ask(["Cy"], 2, 6)]))
    == ["1 Cy 2-6", "1 Ann+Bo refused"]
}

test "one day of a peak week sends someone to the back of the next round" {
  people: List<Person> = [nurse("Ann"), had_peak("Bo", [2026])]
  requests = [
    ask(["Ann"], 2, 6),
    ask(["Bo"], 23, 27),
    ask(["Ann"], 9, 13, rank: 2),
    ask(["Bo"], 9, 13, rank: 2),
  ]
  plan = ward(people, 1, requests)
  expect outline(Plan { ..plan, peak_weeks: [dates(6, 13)] })
    == ["1 Ann 2-6", "1 Bo 23-27", "2 Bo 9-13", "2 Ann refused"]
  expect outline(Plan { ..plan, peak_weeks: [dates(7, 13)] })
    == ["1 Ann 2-6", "1 Bo 23-27", "2 Ann 9-13", "2 Bo refused"]
}

// The order is Ann, Cy, Bo. Ann or Cy has to be at work, and Cy asks for the peak week.
fn rivals(anns_balance: Count, requests: List<Request>) -> Plan {
  people: List<Person> = [
    Person { ..nurse("Ann", anns_balance), peak_years: [2021] },
    Person { name: "Bo", balance: 10, peak_years: [2026, 2025] },
    Person { ..nurse("Cy", balance: 10), peak_years: [2026] },
  ]
  Plan { ..ward(people, 1, requests + [ask(["Cy"], 2, 6)]), peak_weeks: [dates(2, 6)] }
}

// Ann's week with Bo comes after his own request, and before her request for the peak week.
fn busy_partner() -> List<Request> {
  [ask(["Bo"], 16, 17), ask(["Ann", "Bo"], 23, 27, rank: 2), ask(["Ann"], 2, 6, rank: 3)]
}

test "someone whose partner is busy keeps their turn, and goes on to a request of their own" {
  expect outline(rivals(10, busy_partner()))
    == ["1 Ann 2-6", "1 Cy refused", "1 Bo 16-17", "2 Ann+Bo 23-27"]
}

test "they wait if their balance can't pay for both, and don't skip to a cheaper request" {
  expect outline(rivals(9, busy_partner() + [ask(["Ann"], 12, 12, rank: 4)]))
    == ["1 Cy 2-6", "1 Bo 16-17", "2 Ann+Bo 23-27", "3 Ann refused", "3 Ann 12-12"]
}

test "they wait if even the fallbacks share a working day" {
  var requests = busy_partner()
  requests[1].fallbacks = [dates(9, 13)]
  requests[2].fallbacks = [dates(13, 16)]
  expect outline(rivals(20, requests))
    == ["1 Cy 2-6", "1 Bo 16-17", "2 Ann+Bo 23-27", "3 Ann 13-16"]

  // These only share a weekend.
  requests[1].fallbacks = [dates(9, 15)]
  requests[2].fallbacks = [dates(14, 16)]
  expect outline(rivals(20, requests))[0] == "1 Ann 2-6"
}

test "going on has to leave the days and the longest choice of each better linked request" {
  var requests = busy_partner()
  requests.insert(2, Request { ..ask(["Ann", "Cy"], 9, 9, rank: 3), fallbacks: [dates(9, 11)] })

  expect outline(rivals(13, requests))[0] == "1 Ann 2-6"
  expect outline(rivals(12, requests))[0] == "1 Cy 2-6"

  requests[2].dates = dates(6, 6)
  expect outline(rivals(20, requests))[0] == "1 Cy 2-6"

  // Of two equal ranks, the one that's listed later isn't better.
  requests.swap(2, 3)
  expect outline(rivals(10, requests))[0] == "1 Ann 2-6"
}

test "once someone has gone on and been granted, their partner goes on too" {
  var requests = busy_partner() + [ask(["Bo"], 9, 10, rank: 3)]
  requests[0].dates = dates(2, 20)
  expect outline(rivals(10, requests))
    == ["1 Ann 2-6", "1 Cy refused", "1 Bo refused", "1 Bo 9-10", "2 Ann+Bo 23-27"]
}

test "people wait for a linked request that's due, and go on next if their place has passed" {
  requests = [
    ask(["Ann", "Bo"], 2, 6),
    ask(["Bo"], 16, 17, rank: 2),
    ask(["Ann", "Bo"], 23, 27, rank: 3),
    ask(["Ann"], 5, 6, rank: 4),
    ask(["Ann"], 9, 10, rank: 5),
  ]
  expect outline(rivals(10, requests)) == [
    "1 Cy 2-6",
    "1 Ann+Bo refused",
    "1 Ann refused",
    "1 Ann 9-10",
    "1 Bo 16-17",
    "2 Ann+Bo 23-27",
  ]
}

test "going on counts only the days on which that person is due in" {
  var plan = rivals(6, [
    ask(["Bo"], 16, 17),
    ask(["Ann", "Bo"], 5, 11, rank: 2),
    ask(["Ann"], 2, 6, rank: 3),
  ])
  plan.cover.clear()
  plan.people[0].works = [:mon, :tue, :wed]
  expect outline(plan)[0] == "1 Ann 2-6"

  plan.people[0].balance = 5
  expect outline(plan)[0] == "1 Cy 2-6"

  plan.people[0].balance = 20
  plan.requests[1].dates = dates(4, 11)
  expect outline(plan)[0] == "1 Cy 2-6"
}

test "going on, and a peak week, count only the days on which someone is due in" {
  plan = Plan {
    period: dates(2, 20),
    peak_weeks: [dates(5, 6)],
    people: [
      Person { ..part_timer("Ann", balance: 6), peak_years: [2021] },
      Person { ..nurse("Bo", balance: 10), peak_years: [2026] },
    ],
    requests: [
      ask(["Bo"], 19, 20),
      ask(["Ann", "Bo"], 5, 11, rank: 2),
      ask(["Ann"], 2, 6, rank: 3),
    ],
  }

  expect report_on(plan) == """
    August 2027
         mo tu we th fr  mo tu we th fr  mo tu we th fr
          2  3  4  5  6   9 10 11 12 13  16 17 18 19 20
                   *  *
    Ann   #  #  #  -  -   #  #  #  -  -   .  .  .  -  -
    Bo    .  .  .  #  #   #  #  #  .  .   .  .  .  #  #

    # on leave   . at work   - not due in   * peak week   spare: how many more could be away

    Round 1
      Ann, rank 3: granted 2 Aug to 4 Aug (3 days)
      Bo, rank 1: granted 19 Aug to 20 Aug (2 days)

    Round 2
      Ann and Bo, rank 2: granted 5 Aug to 11 Aug (5 days: Ann 3, Bo 5)

    Name  Waiting since  Days granted  Days left  Peak week in 2027
    Ann   2021                      6          0  no
    Bo    2026                      7          3  yes

    """
}

test "a peak week only counts for someone who's due in on a day of it that they're granted" {
  plan = ward([part_timer("Ann"), nurse("Bo")], 0, [ask(["Ann", "Bo"], 2, 6)])
  for (first, winners) in [(4, 2), (5, 1)] {
    roster = settle(Team(Plan { ..plan, peak_weeks: [dates(first, 13)] })).roster
    expect rotation.peak_winners(roster).size == winners and rotation.peak_winners(roster).has(1)
  }
}

test "over the years, nobody gets the peak week twice more than a colleague" {
  size = each(2..=7)
  room = each(1..size)
  var people = List.filled_by(size, at => nurse("Nurse {at}"))

  // Each pass stands for a year, and its winners go into the history of the next.
  for year in 2010..2027 {
    settlement = settle(Team(all_ask_for_one_week(people, size - room)))
    winners = rotation.peak_winners(settlement.roster)
    expect winners.size == room
    for member in winners { people[member].peak_years.push(year) }

    wins = people.map(person => person.peak_years.size)
    expect wins.all(a => wins.all(b => a - b <= 1))
  }
}

test "promises come first, as they're listed, whatever their ranks and their people's waits" {
  people: List<Person> = [nurse("Ann"), had_peak("Bo", [2026])]
  requests = [ask(["Ann"], 2, 6), promise(["Bo"], 2, 6, rank: 9), promise(["Ann"], 9, 13)]
  expect outline(ward(people, 1, requests)) == ["0 Bo 2-6", "0 Ann 9-13", "1 Ann refused"]
}

test "someone may have several promises, linked or not, and still has a turn in round 1" {
  requests = [
    ask(["Bo"], 23, 27),
    promise(["Ann", "Bo"], 2, 6),
    ask(["Ann"], 16, 20),
    promise(["Ann"], 9, 13),
  ]
  expect outline(ward(three_nurses(), 1, requests))
    == ["0 Ann+Bo 2-6", "0 Ann 9-13", "1 Ann 16-20", "1 Bo 23-27"]
}

test "a promise is kept ahead of a colleague who has waited longer" {
  plan = Plan {
    period: dates(2, 13),
    peak_weeks: [dates(2, 6)],
    cover: [cover("nurse", 1)],
    people: [
      Person { ..nurse("Ann", balance: 10), peak_years: [2022] },
      Person { ..nurse("Bo", balance: 10), peak_years: [2026] },
    ],
    requests: [Request { ..ask(["Ann"], 2, 6), fallbacks: [dates(9, 13)] }, promise(["Bo"], 2, 6)],
  }

  expect report_on(plan) == """
    August 2027
                 mo tu we th fr  mo tu we th fr
                  2  3  4  5  6   9 10 11 12 13
                  *  *  *  *  *
    Ann           .  .  .  .  .   #  #  #  #  #
    Bo            #  #  #  #  #   .  .  .  .  .
    spare nurse   0  0  0  0  0   0  0  0  0  0

    # on leave   . at work   * peak week   spare: how many more could be away

    Promised
      Bo: granted 2 Aug to 6 Aug (5 days)

    Round 1
      Ann, rank 1: granted a fallback, 9 Aug to 13 Aug (5 days)
        2 Aug to 6 Aug was blocked:
          too little nurse cover on 2 Aug to 6 Aug

    Name  Waiting since  Days granted  Days left  Peak week in 2027
    Ann   2022                      5          5  no
    Bo    2026                      5          5  yes

    """
}

test "promises go as they're listed, and spend balance but no turn" {
  plan = Plan {
    period: dates(2, 13),
    peak_weeks: [dates(9, 13)],
    cover: [cover("nurse", 1)],
    people: [
      Person { ..nurse("Ann", balance: 7), peak_years: [2022] },
      Person { ..nurse("Bo", balance: 10), peak_years: [2026] },
    ],
    requests: [
      Request { ..ask(["Ann"], 9, 13), shortest: 2 },
      promise(["Ann"], 5, 6, rank: 3),
      promise(["Ann"], 2, 3, rank: 2),
      Request { ..ask(["Bo"], 9, 13), shortest: 2 },
    ],
  }

  expect report_on(plan) == """
    August 2027
                 mo tu we th fr  mo tu we th fr
                  2  3  4  5  6   9 10 11 12 13
                                  *  *  *  *  *
    Ann           #  #  .  #  #   #  #  #  .  .
    Bo            .  .  .  .  .   .  .  .  #  #
    spare nurse   0  0  1  0  0   0  0  0  0  0

    # on leave   . at work   * peak week   spare: how many more could be away

    Promised
      Ann: granted 5 Aug to 6 Aug (2 days)
      Ann: granted 2 Aug to 3 Aug (2 days)

    Round 1
      Ann, rank 1: granted a shorter break, 9 Aug to 11 Aug (3 days)
        9 Aug to 13 Aug was blocked:
          Ann has too little balance for 12 Aug to 13 Aug
      Bo, rank 1: granted a shorter break, 12 Aug to 13 Aug (2 days)
        9 Aug to 13 Aug was blocked:
          too little nurse cover on 9 Aug to 11 Aug

    Name  Waiting since  Days granted  Days left  Peak week in 2027
    Ann   2022                      7          0  yes
    Bo    2026                      2          8  yes

    """
}

test "a promise may be linked, and a plan may have nothing else" {
  plan = Plan {
    period: dates(2, 13),
    cover: [cover("nurse", 1)],
    people: [
      part_timer("Ann", balance: 10),
      nurse("Bo", balance: 10),
      Person { ..nurse("Cy", balance: 10), peak_years: [2026] },
    ],
    requests: [promise(["Cy"], 2, 6), promise(["Ann", "Bo"], 9, 13)],
  }

  expect report_on(plan) == """
    August 2027
                 mo tu we th fr  mo tu we th fr
                  2  3  4  5  6   9 10 11 12 13
    Ann           .  .  .  -  -   #  #  #  -  -
    Bo            .  .  .  .  .   #  #  #  #  #
    Cy            #  #  #  #  #   .  .  .  .  .
    spare nurse   1  1  1  0  0   0  0  0  0  0

    # on leave   . at work   - not due in   * peak week   spare: how many more could be away

    Promised
      Cy: granted 2 Aug to 6 Aug (5 days)
      Ann and Bo: granted 9 Aug to 13 Aug (5 days: Ann 3, Bo 5)

    Name  Waiting since  Days granted  Days left  Peak week in 2027
    Ann   the start                 3          7  no
    Bo    the start                 5          5  no
    Cy    2026                      5          5  no

    """
}

test "a request with promised false is an ordinary one" {
  plan = Plan {
    period: dates(2, 13),
    peak_weeks: [dates(2, 6)],
    cover: [cover("nurse", 1)],
    people: [
      Person { ..nurse("Ann", balance: 10), peak_years: [2022] },
      Person { ..nurse("Bo", balance: 10), peak_years: [2026] },
    ],
    requests: [
      Request { ..ask(["Bo"], 2, 6), fallbacks: [dates(9, 13)], promised: false },
      ask(["Ann"], 2, 6),
    ],
  }

  expect report_on(plan) == """
    August 2027
                 mo tu we th fr  mo tu we th fr
                  2  3  4  5  6   9 10 11 12 13
                  *  *  *  *  *
    Ann           #  #  #  #  #   .  .  .  .  .
    Bo            .  .  .  .  .   #  #  #  #  #
    spare nurse   0  0  0  0  0   0  0  0  0  0

    # on leave   . at work   * peak week   spare: how many more could be away

    Round 1
      Ann, rank 1: granted 2 Aug to 6 Aug (5 days)
      Bo, rank 1: granted a fallback, 9 Aug to 13 Aug (5 days)
        2 Aug to 6 Aug was blocked:
          too little nurse cover on 2 Aug to 6 Aug

    Name  Waiting since  Days granted  Days left  Peak week in 2027
    Ann   2022                      5          5  yes
    Bo    2026                      5          5  no

    """
}

test "a promised peak week counts from round 1, for those who are due in on a day of it" {
  people: List<Person> = [nurse("Ann"), part_timer("Bo"), had_peak("Cy", [2026])]
  requests = [promise(["Ann", "Bo"], 5, 6)] + people.map(person => ask([person.name], 9, 9))
  expect outline(Plan { ..ward(people, 0, requests), peak_weeks: [dates(2, 6)] })
    == ["0 Ann+Bo 5-6", "1 Bo 9-9", "1 Cy 9-9", "1 Ann 9-9"]
}

test "going on counts the balance that a promise has spent" {
  requests = busy_partner() + [promise(["Ann"], 31, 31, rank: 9)]
  expect outline(rivals(11, requests))[1] == "1 Ann 2-6"
  expect outline(rivals(10, requests))[1] == "1 Cy 2-6"
}

test "going on doesn't count a promised day, as shared or as paid for" {
  requests = [
    promise(["Ann"], 9, 9),
    ask(["Bo"], 16, 17),
    ask(["Ann", "Bo"], 9, 13, rank: 2),
    ask(["Ann"], 2, 9, rank: 3),
  ]
  expect outline(rivals(10, requests))
    == ["0 Ann 9-9", "1 Ann 2-9", "1 Cy refused", "1 Bo 16-17", "2 Ann+Bo 9-13"]
  expect outline(rivals(9, requests))[1] == "1 Cy 2-6"
}

test "a promise is refused if it would break the cover or overspend, or has no day left" {
  people: List<Person> = [nurse("Ann", balance: 6), nurse("Bo"), nurse("Cy")]
  for (second, refusal) in [
    (promise(["Bo", "Cy"], 6, 9), "0 Bo+Cy refused"),
    (promise(["Bo", "Ann"], 9, 10), "0 Bo+Ann refused"),
    (promise(["Ann"], 6, 6), "0 Ann refused"),
    (promise(["Ann"], 2, 5), "0 Ann refused"),
  ] {
    requests = [promise(["Ann"], 2, 6), second, promise(["Ann"], 9, 9)]
    expect outline(ward(people, 1, requests)) == ["0 Ann 2-6", refusal, "0 Ann 9-9"]
  }
}

test "a promise doesn't make a short day shorter" {
  people: List<Person> = [nurse("Ann"), part_timer("Bo"), Person { name: "Cy", balance: 1 }]
  expect outline(ward(people, 2, [promise(["Ann"], 5, 5), promise(["Cy"], 5, 5)]))
    == ["0 Ann refused", "0 Cy 5-5"]
}

fn verdict_of(decision: Decision) -> Verdict {
  if decision.answer.leave is none { return :refused(decision.request.shortest) }
  passed_over = decision.answer.blocked.size
  if passed_over == decision.request.choices.size { return :shorter_break }
  if passed_over == 0 { :first_choice } else { :fallback }
}

fn outcome_of(team: Team, decision: Decision) -> Outcome {
  var blocked = List<Text>()
  for at, choice in decision.answer.blocked {
    for blocker in choice.blockers {
      cause = match blocker.cause {
        :short_of(skill) => "cover {team.skills[skill].name}"
        :already_away(member) => "leave {team.members[member].name}"
        :over_balance(member) => "balance {team.members[member].name}"
      }

      for day in blocker.days { blocked.push("{at} {team.days[day]} {cause}") }
    }
  }

  party = decision.request.party
  Outcome {
    round: decision.round,
    who: party.map(member => team.members[member].name),
    rank: if decision.request.promised { none } else { decision.request.rank },
    verdict: verdict_of(decision),
    leave: decision.answer.days.map(day => team.days[day]),
    paid: decision.answer.costs.map(cost => Int(cost)),
    passed_over: decision.answer.blocked.map(choice => choice.days.map(day => team.days[day])),
    blocked: blocked.sorted(),
  }
}

test "every answer, and every blocked day, matches the model's" (seed: u64) {
  plan = each_kind_of_plan(seed)
  team = Team(plan)
  expect settle(team).decisions.map(decision => outcome_of(team, decision))
    == model.settle(plan).outcomes
}

test "whatever else is asked for, everyone has the leave that the promises alone give" (seed: u64) {
  plan = promised_plan(seed)  // No other kind of plan has promises.
  promises = plan.requests.filter(request => request.promised)
  alone = settle(Team(Plan { ..plan, requests: promises })).roster
  finished = settle(Team(plan)).roster
  for member in 0..plan.people.size {
    for day in 0..alone.team.days.size {
      if alone.has_leave(member, day) { expect finished.has_leave(member, day) }
    }
  }
}

test "in the first round, only a link of their own puts someone behind a shorter wait" (seed: u64) {
  plan = each_kind_of_plan(seed)
  team = Team(plan)

  // A promised peak week already counts in the first round.
  promises = plan.requests.filter(request => request.promised)
  promised = model.settle(Plan { ..plan, requests: promises })
  since = plan.people.map(person => promised.history(person).first() else 0)
  first_round = settle(team).decisions.filter(decision => decision.round == 1)
  for at, later in first_round {
    member = later.request.party[0]
    if team.requests.any(request => request.party.has(member) and request.party.size > 1) {
      continue
    }

    for earlier in first_round[..at] {
      expect earlier.request.party.all(other => since[other] <= since[member])
    }
  }
}

test "a request that goes ahead of a better one leaves it its days and its balance" (seed: u64) {
  team = Team(each_kind_of_plan(seed))
  settlement = settle(team)

  // Promises go ahead whatever their ranks, and a better request doesn't need their days.
  decisions = settlement.decisions.filter(decision => not decision.request.promised)
  for at, ahead in decisions {
    for later in decisions[at + 1..] {
      member =
        ahead.request.party.first_where(member => later.request.party.has(member)) else continue
      if later.request.rank >= ahead.request.rank { continue }

      expect ahead.request.party.size == 1 and later.request.party.size > 1
      if ahead.answer.leave is some(leave) {
        for day in leave.start..leave.end {
          is_wanted = later.request.choices.any(choice => choice.has(day))
          expect not (is_wanted and settlement.roster.is_due_in_after_promises(member, day))
        }
      }

      blockers = later.answer.blocked.flat_map(choice => choice.blockers)
      expect not blockers.any(blocker => blocker.cause == :over_balance(member))
    }
  }
}
