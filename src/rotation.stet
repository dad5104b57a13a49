// Works out how long each person has waited for a peak week.
import ./fairness
import ./roster { Roster }
import ./team { MemberId }

// The lesser of two Waits chooses first. Without `earlier`, whoever is listed first would win every
// tie, and could have the peak weeks year after year.
pub data Wait {
  since: Int,          // the year of their last peak week
  earlier: List<Int>,  // the years of those before it, latest first
  member: MemberId,
}

pub Wait is Ordered

const before_any_year = Int.min_value()

// Returns a Wait for each MemberId. A peak week that's in the roster counts as this year's.
pub fn waits(roster: Roster) -> List<Wait> {
  claim are_waits_in(result, roster)

  List.filled_by(roster.team.members.size, member => {
    var earlier = copy roster.team.members[member].wait_starts
    if has_peak_leave(roster, member) { earlier.insert(0, roster.team.year) }
    since = if earlier.is_empty() { before_any_year } else { earlier.remove(0) }
    Wait { since, earlier, member }
  })
}

pub spec fn are_waits_in(waits: [Wait], roster: Roster) -> Bool {
  waits.size == roster.team.members.size and every id, member in roster.team.members {
    waits[id].since
      == if is_peak_winner(roster, id) {
        roster.team.year
      } else {
        member.wait_starts.first() else before_any_year
      }
  }
}

pub spec fn is_peak_winner(roster: Roster, member: Int) -> Bool {
  0 <= member < roster.leave.size
    and any span in roster.leave[member] { fairness.has_peak_day(member, span, roster.team) }
}

// Lists the people whose `peak_years` should have this year in next year's plan.
pub fn peak_winners(roster: Roster) -> List<MemberId> {
  claim every member: MemberId { result.has(member) == is_peak_winner(roster, member) }

  List<MemberId>
    .filled_by(roster.team.members.size, member => member)
    .filter(member => has_peak_leave(roster, member))
}

fn has_peak_leave(roster: Roster, member: MemberId) -> Bool {
  claim result == is_peak_winner(roster, member)

  team = roster.team
  roster.leave[member].any(
    span => team.peak_weeks.any(week => team.is_due_in_both(member, span, week))
  )
}
