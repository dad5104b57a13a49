// Explains why some dates can't be granted.
import ./roster { Roster, is_on_leave }
import ./team { Day, MemberId, Span }

pub type Cause =
  | short_of(skill: Size)  // a position in Team.skills
  | already_away(MemberId)
  | over_balance(MemberId)

pub data Blocker { cause: Cause, days: List<Day> }

// Lists all that stops `party` from taking the whole of `span`.
pub fn find(roster: Roster, party: [MemberId], span: Span) -> List<Blocker> {
  claim result.is_empty() == roster.allows(party, span.start, span.end)
  claim every blocker in result { not blocker.days.is_empty() }

  var found = List<Blocker>()
  for at, skill in roster.team.skills {
    invariant found.is_empty() == every earlier in roster.team.skills[..at] {
      every day in span.start..span.end { roster.keeps_cover(earlier, party, day) }
    }

    days = days_where(span, day => roster.would_be_short(skill, day, party))
    if not days.is_empty() { found.push(Blocker { cause: :short_of(at), days }) }
  }

  spec has_cover = found.is_empty()
  for at, member in party {
    invariant found.is_empty()
      == (has_cover and every earlier in party[..at] {
        roster.can_pay(earlier, span.length())
          and every day in span.start..span.end { not is_on_leave(roster.leave, earlier, day) }
      })

    away = days_where(span, day => roster.is_away(member, day))
    if not away.is_empty() {
      found.push(Blocker { cause: :already_away(member), days: away })
    }

    // The balance pays for the first days, so it's the last ones that are named.
    days_left = roster.days_left(member)
    unpaid = days_where(span, day => day - span.start >= days_left)
    if not unpaid.is_empty() {
      found.push(Blocker { cause: :over_balance(member), days: unpaid })
    }
  }

  found
}

fn days_where(span: Span, is_blocked: pure fn(Day) -> Bool) -> List<Day> {
  claim every day in result { span.start <= day < span.end and is_blocked(day) }
  claim every day in span.start..span.end {
    if is_blocked(day) { result.has(day) }
  }

  var days = List<Day>()
  for day in span.start..span.end {
    if is_blocked(day) { days.push(day) }
  }

  days
}
