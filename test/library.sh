#!/bin/sh
# Adds the library to a new project in the current folder, and uses it there as README.md says.
set -eu
project=$(cd "$(dirname "$0")/.." && pwd)

stet new user tool empty
cd user
stet add "$project" team/vacation_rounds
cp "$project/examples/clinic.json" src/

cat > src/main.stet <<'END'
import team/vacation_rounds { Person, Plan, PlanError, Request, Team }

const clinic: Str = embed "clinic.json"

fn main() {
  plan = Plan.parse(clinic)
  settlement = vacation_rounds.settle(Team(plan))
  Console.print(vacation_rounds.report(settlement).trim_end())

  team = settlement.roster.team
  winners = vacation_rounds.peak_winners(settlement).map(member => team.members[member].name)
  Console.print(winners.join(" "))

  refusals = settlement.decisions.filter(decision => decision.answer.leave is none)
  blocker = refusals[0].answer.blocked[0].blockers[0]
  if blocker.cause is :short_of(skill) {
    Console.print("{team.skills[skill].name} {team.days[blocker.days[0]]}")
  }

  Console.print("{team.peak_weeks[0].overlaps(refusals[0].request.choices[0])}")

  one_day = vacation_rounds.Dates { from: team.days[0], to: team.days[0] }
  wish = Request { who: ["Ann"], dates: vacation_rounds.Dates { ..one_day, to: team.days[2] } }
  booked = vacation_rounds.settle(Team(Plan {
    period: plan.period,
    people: [Person { name: "Ann", balance: 5 }],
    requests: [wish, Request { ..wish, dates: one_day, promised: true }],
  }))

  for decision in booked.decisions {
    is_granted = decision.answer.leave is not none
    Console.print("round {decision.round}: promised {decision.request.promised}, granted {is_granted}")
    Console.print("days {decision.answer.days}, costs {decision.answer.costs}")
  }

  print_queries(booked)

  _ = Team(Plan {
    period: plan.period,
    people: [Person { name: "Ann", balance: 5 }],
    requests: [Request { who: ["Bo"], dates: plan.period }],
  }) catch PlanError(e) { Console.print(e.message()) }
}

// Other projects rely on these names, whatever the library calls such things inside.
fn print_queries(booked: vacation_rounds.Settlement) {
  roster = booked.roster
  team = roster.team
  wish: vacation_rounds.TeamRequest = booked.decisions[1].request
  span = wish.choices[0]
  promised = booked.decisions[0].request.choices[0]

  Console.print("before promises: days {team.days_of(wish.party, span)}, cost {team.cost(0, span)}")
  Console.print("due in on the promised day {team.is_due_in_both(0, span, promised)}")
  Console.print("needed {roster.needed[0][0]} {roster.needed[0][1]}")
  Console.print("on leave {roster.is_away(0, 0)} {roster.is_away(0, 3)}")
  Console.print("absent {team.members[0].absent[0]}")
  Console.print("{vacation_rounds.Cause.already_away(0) is :already_away(_)}")
}
END

stet run src/main.stet > out
cat "$project/examples/clinic.txt" - <<'END' | diff - out
Bo Cy Di Flo
reception 2027-08-09
true
round 0: promised true, granted true
days [0], costs [1]
round 1: promised false, granted true
days [1, 2], costs [2]
before promises: days [0, 1, 2], cost 3
due in on the promised day true
needed false true
on leave true false
absent false
true
a request names Bo, who isn't on the team
END
