// Explains why some dates can't be granted.
import ./roster { Roster, days_needed, is_needed }
import ./team { Day, MemberId, Span }

pub type Cause =
  | short_of(skill: Size)   // a position in Team.skills
  | already_away(MemberId)  // already on leave. An absence, the plan's `away`, is never this cause
  | over_balance(MemberId)

pub data Blocker { cause: Cause, days: List<Day> }

// Each day that's named is blocked for the cause that's given, and no cause or day is left out.
pub spec fn are_exact(found: [Blocker], roster: Roster, party: [MemberId], span: Span) -> Bool {
  all_are_true(found, roster, party, span) and every cause: Cause {
    every day in span.start..span.end {
      if blocks(cause, roster, party, span, day) { names(found, cause, day) }
    }
  }
}

spec fn all_are_true(found: [Blocker], roster: Roster, party: [MemberId], span: Span) -> Bool {
  every blocker in found {
    every day in blocker.days {
      span.start <= day < span.end and blocks(blocker.cause, roster, party, span, day)
    }
  }
}

spec fn blocks(cause: Cause, roster: Roster, party: [MemberId], span: Span, day: Int) -> Bool {
  match cause {
    :short_of(at) =>
      at < roster.team.skills.size and not roster.keeps_cover(roster.team.skills[at], party, day)
    :already_away(member) => party.has(member) and overlaps(roster, party, span, member, day)
    :over_balance(member) => party.has(member) and is_unpaid(roster, member, span, day)
  }
}

// A promised day only blocks dates that have no other days left.
spec fn overlaps(roster: Roster, party: [MemberId], span: Span, member: Int, day: Int) -> Bool {
  roster.has_from_a_round(member, day)
    or (roster.is_on_leave(member, day) and not roster.has_days_left(party, span))
}

spec fn is_unpaid(roster: Roster, member: Int, span: Span, day: Int) -> Bool {
  is_charged(roster, member, day)
    and not roster.can_pay(member, cost_of(roster, member, span.start, day + 1))
}

// A day that someone already has off has been paid for, and one when they aren't due in is free.
spec fn is_charged(roster: Roster, member: Int, day: Int) -> Bool {
  is_needed(roster.needed, member, day) and not roster.is_on_leave(member, day)
}

spec fn cost_of(roster: Roster, member: Int, start: Int, end: Int) -> Int {
  range_list(start, end).count(day => is_charged(roster, member, day))
}

spec fn names(found: [Blocker], cause: Cause, day: Int) -> Bool {
  any blocker in found {
    blocker.cause == cause and any named in blocker.days { named == day }
  }
}

// Lists all that stops `party` from taking the whole of `span`.
pub fn find(roster: Roster, party: [MemberId], span: Span) -> List<Blocker> {
  claim result.is_empty() == roster.can_grant(party, span)
  claim every blocker in result { not blocker.days.is_empty() }
  claim are_exact(result, roster, party, span)

  var found = List<Blocker>()
  for at, skill in roster.team.skills {
    invariant found.is_empty() == every earlier in roster.team.skills[..at] {
      every day in span.start..span.end { roster.keeps_cover(earlier, party, day) }
    }

    invariant all_are_true(found, roster, party, span)
    invariant every cause: Cause {
      every day in span.start..span.end {
        if cause is :short_of(earlier)
            and earlier < at
            and blocks(cause, roster, party, span, day) {
          names(found, cause, day)
        }
      }
    }

    days = days_where(span, day => roster.would_be_short(skill, day, party))
    if not days.is_empty() { found.push(Blocker { cause: :short_of(at), days }) }
  }

  spec has_cover = found.is_empty()
  has_no_day_left = roster.has_no_day_left(party, span)
  for at, member in party {
    invariant found.is_empty()
      == (has_cover and every earlier in party[..at] {
        roster.can_pay(earlier, days_needed(roster.needed, earlier, span.start, span.end))
          and every day in span.start..span.end { not overlaps(roster, party, span, earlier, day) }
      })

    invariant every cause: Cause {
      every day in span.start..span.end {
        if is_checked(cause, party[..at]) and blocks(cause, roster, party, span, day) {
          names(found, cause, day)
        }
      }
    }

    on_leave = days_where(span, day => {
      if has_no_day_left {
        roster.has_leave(member, day)
      } else {
        roster.has_leave_from_a_round(member, day)
      }
    })

    if not on_leave.is_empty() {
      found.push(Blocker { cause: :already_away(member), days: on_leave })
    }

    unpaid = unpaid_days(roster, member, span)
    if not unpaid.is_empty() {
      found.push(Blocker { cause: :over_balance(member), days: unpaid })
    }
  }

  found
}

spec fn is_checked(cause: Cause, members: [MemberId]) -> Bool {
  match cause {
    :short_of(_) => true
    :already_away(member) | :over_balance(member) => members.has(member)
  }
}

// The balance pays for the first of the days that they'd newly have off, so it's the last ones that
// are named.
fn unpaid_days(roster: Roster, member: MemberId, span: Span) -> List<Day> {
  claim every day in result {
    span.start <= day < span.end and is_unpaid(roster, member, span, day)
  }

  claim every day in span.start..span.end {
    if is_unpaid(roster, member, span, day) { result.has(day) }
  }

  claim if every day in span.start..span.end { not roster.has_from_a_round(member, day) } {
    result.is_empty()
      == roster.can_pay(member, days_needed(roster.needed, member, span.start, span.end))
  }

  days_left = roster.days_left(member)
  var unpaid = List<Day>(), cost = 0
  for day in span.start..span.end {
    invariant cost == cost_of(roster, member, span.start, day)

    if not roster.is_due_in_after_promises(member, day) or roster.has_leave(member, day) {
      continue
    }

    cost += 1
    if cost > days_left { unpaid.push(day) }
  }

  unpaid
}

fn days_where(span: Span, is_blocked: pure fn(Day) -> Bool) -> List<Day> {
  claim every day in result { span.start <= day < span.end and is_blocked(day) }
  claim every day in span.start..span.end {
    if is_blocked(day) { result.has(day) }
  }

  var days = List<Day>()
  for day in span.start..span.end {
    if is_blocked(day) { days.push(day) }
  }

  days
}
