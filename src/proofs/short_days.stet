// The theorem that leave never makes a short day shorter.
part of roster

// The harm on a day that has nobody to spare, or is already short: everyone with the skill who's
// due in is still at work.
pub proof fn a_short_day_gets_no_shorter(roster: Roster, skill: Skill, day: Day) {
  spec members = roster.team.members

  require roster.team.skills.has(skill), day < skill.minimums.size
  require skill.holders.count(holder => is_due_in(members, holder, day)) <= skill.minimums[day]

  claim every holder in skill.holders { not roster.is_on_leave(holder, day) }
}
