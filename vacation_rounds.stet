// Settles a team's competing vacation requests in rounds. This is all that other projects can use.
//
//     team = Team(Plan.parse(text))
//     Console.print(vacation_rounds.report(vacation_rounds.settle(team)))
pub module

import ./src/answers
import ./src/blockers
import ./src/plan
import ./src/plan_error
import ./src/report as reports
import ./src/roster
import ./src/rotation
import ./src/rounds
import ./src/team as teams

// What a manager supplies.
pub type Plan = plan.Plan
pub type Count = plan.Count
pub type Cover = plan.Cover
pub type Dates = plan.Dates
pub type Name = plan.Name
pub type Names = plan.Names
pub type Person = plan.Person
pub type Positive = plan.Positive
pub type Request = plan.Request
pub type Weekday = plan.Weekday

// A plan that has been checked. It refers to people, skills and days by their positions in it.
pub type Team = teams.Team
pub type Member = teams.Member
pub type PlanError = plan_error.PlanError
pub type Skill = teams.Skill
pub type Span = teams.Span
pub type TeamRequest = teams.TeamRequest

// How it was settled.
pub type Settlement = rounds.Settlement
pub type Answer = answers.Answer
pub type BlockedChoice = answers.BlockedChoice
pub type Blocker = blockers.Blocker
pub type Cause = blockers.Cause
pub type Decision = rounds.Decision
pub type Roster = roster.Roster

// Decides every request. Promises come first, and their decisions have `request.promised` and a
// `round` of 0. One that doesn't fit is refused, like any other request.
pub fn settle(team: Team) -> Settlement { rounds.settle(team) }

// Returns the calendar, the promises, each round's answers, and a summary.
pub fn report(settlement: Settlement) -> Text { reports.report(settlement) }

// Lists who got a peak week, by their positions in the plan's `people`.
pub fn peak_winners(settlement: Settlement) -> List<Size> {
  rotation.peak_winners(settlement.roster)
}
