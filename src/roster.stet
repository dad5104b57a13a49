// Who is on leave when. Leave can only be added through `book`, so the rules about cover and
// balances hold whatever order the requests are taken in.
part proofs/less_room, proofs/paid_days, proofs/short_days

import ./team { Day, Member, MemberId, Skill, Span, Team, TeamRequest, is_due_in }

pub type Roster {
  pub readonly team: Team,

  // The dates that each MemberId was granted. Only the days on which they're due in are leave.
  pub readonly leave: List<List<Span>>,

  // For each MemberId and Day, whether they're still due in after the promises that were granted,
  // so that a request would need that day for them. Leave from the rounds doesn't change it.
  pub readonly needed: List<List<Bool>>,
  pub readonly paid: List<Int>,  // how much of their balance each MemberId has spent
}
  claim @leave.size == @team.members.size and @paid.size == @team.members.size
  claim lacks_only_leave(@needed, @team.members, @leave)

  // Every working day has its cover for every skill, or else all of its holders who are due in.
  claim every skill in @team.skills { is_covered(skill, @team.members, @leave) }

  // Nobody pays more than their balance.
  claim every member, days in @paid { days <= @team.members[member].balance }

  // Each person has paid once for each day of their leave, even one that's in two of their grants,
  // and for no other day.
  claim every member, spans in @leave { @paid[member] == days_off(@team.members, member, spans) }

// Counts the days on which someone is due in, and which are in any of the spans.
pub spec fn days_off(members: [Member], member: Int, spans: [Span]) -> Int {
  opaque
  if not 0 <= member < members.size { return 0 }
  range_list(0, members[member].due_in.size).count(day => is_day_off(members, member, spans, day))
}

spec fn is_day_off(members: [Member], member: Int, spans: [Span], day: Int) -> Bool {
  is_due_in(members, member, day) and any span in spans { span.start <= day < span.end }
}

// Says that `needed` has the days on which people are due in, apart from some that they've been
// granted.
spec fn lacks_only_leave(needed: [[Bool]], members: [Member], leave: [List<Span>]) -> Bool {
  needed.size == members.size and every member, days in needed {
    days.size == members[member].due_in.size and every day, needs_it in days {
      if needs_it {
        is_due_in(members, member, day)
      } else {
        not is_at_work(members, leave, member, day)
      }
    }
  }
}

pub spec fn is_needed(needed: [[Bool]], member: Int, day: Int) -> Bool {
  0 <= member < needed.size and 0 <= day < needed[member].size and needed[member][day]
}

// Counts the days from `start` up to `end` that someone needs, which is what they'd pay.
pub spec fn days_needed(needed: [[Bool]], member: Int, start: Int, end: Int) -> Int {
  range_list(start, end).count(day => is_needed(needed, member, day))
}

// After the promises so far, a request's days are those that at least one of its people needs.
internal spec fn Roster.is_day_after_promises(self, party: [MemberId], day: Int) -> Bool {
  any member in party { is_needed(@needed, member, day) }
}

// This is the name by which other projects' claims know `is_day_after_promises`.
pub spec fn Roster.is_day_of(self, party: [MemberId], day: Int) -> Bool {
  @is_day_after_promises(party, day)
}

// Counts a request's days from `start` up to `end`.
pub spec fn Roster.days_for(self, party: [MemberId], start: Int, end: Int) -> Int {
  range_list(start, end).count(day => @is_day_after_promises(party, day))
}

pub spec fn Roster.is_on_leave(self, member: Int, day: Int) -> Bool {
  is_due_in(@team.members, member, day) and is_granted(@leave, member, day)
}

spec fn is_granted(leave: [List<Span>], member: Int, day: Int) -> Bool {
  0 <= member < leave.size and any span in leave[member] { span.start <= day < span.end }
}

internal spec fn is_at_work(members: [Member], leave: [List<Span>], member: Int, day: Int) -> Bool {
  is_due_in(members, member, day) and not is_granted(leave, member, day)
}

spec fn is_covered(skill: Skill, members: [Member], leave: [List<Span>]) -> Bool {
  every day, minimum in skill.minimums {
    skill.holders.count(holder => is_at_work(members, leave, holder, day))
      >= min(minimum, skill.holders.count(holder => is_due_in(members, holder, day)))
  }
}

// These say when leave has to be allowed. The code's own tests are proved to agree with them.
pub spec fn Roster.can_grant(self, party: [MemberId], span: Span) -> Bool {
  opaque
  @allows(party, span.start, span.end) and not @is_all_promised(party, span)
}

// Says that promises have left these dates with no days.
pub spec fn Roster.is_all_promised(self, party: [MemberId], span: Span) -> Bool {
  not @has_days_left(party, span) and any member in party {
    any day in span.start..span.end { @is_on_leave(member, day) }
  }
}

pub spec fn Roster.has_days_left(self, party: [MemberId], span: Span) -> Bool {
  any day in span.start..span.end { @is_day_after_promises(party, day) }
}

pub spec fn Roster.allows(self, party: [MemberId], start: Int, end: Int) -> Bool {
  every member in party { @can_pay(member, days_needed(@needed, member, start, end)) }
    and every day in start..end { @can_spare(party, day) }
}

pub spec fn Roster.can_pay(self, member: Int, length: Int) -> Bool {
  0 <= member < @leave.size and @paid[member] + length <= @team.members[member].balance
}

pub spec fn Roster.can_spare(self, party: [MemberId], day: Int) -> Bool {
  every member in party { not @has_from_a_round(member, day) }
    and every skill in @team.skills { @keeps_cover(skill, party, day) }
}

pub spec fn Roster.has_from_a_round(self, member: Int, day: Int) -> Bool {
  @is_on_leave(member, day) and is_needed(@needed, member, day)
}

// A day that's already short only blocks those who have the skill and are due in.
pub spec fn Roster.keeps_cover(self, skill: Skill, party: [MemberId], day: Int) -> Bool {
  if any member in party {
    skill.holders.has(member) and is_due_in(@team.members, member, day)
  } {
    0 <= day < skill.minimums.size
      and skill.holders.count(
        holder => is_at_work(@team.members, @leave, holder, day) and not party.has(holder)
      ) >= skill.minimums[day]
  }
}

pub spec fn Roster.is_no_roomier_than(self, other: Roster) -> Bool {
  every request: TeamRequest, span: Span {
    if @can_grant(request.party, span) { other.can_grant(request.party, span) }
  }
}

internal fn Roster.new(take team: Team) -> Roster {
  claim result.team == old team
  claim every spans in result.leave { spans.is_empty() }
  claim result.needed == result.team.members.map(member => member.due_in)

  leave = List.filled(team.members.size, List<Span>())
  needed = team.members.map(member => member.due_in)
  paid = List.filled(team.members.size, 0)
  Roster { team, leave, needed, paid }
}

internal fn Roster.has_leave(self, member: MemberId, day: Day) -> Bool {
  claim result == @is_on_leave(member, day)

  @team.members[member].due_in[day] and @leave[member].any(span => span.has(day))
}

// Says whether someone is on leave, as other projects ask it. It has nothing to do with the plan's
// `away`, which is an absence, and is in `Member.absent`.
pub fn Roster.is_away(self, member: MemberId, day: Day) -> Bool {
  claim result == @is_on_leave(member, day)

  @has_leave(member, day)
}

internal fn Roster.is_due_in_after_promises(self, member: MemberId, day: Day) -> Bool {
  claim result == is_needed(@needed, member, day)

  @needed[member][day]
}

// A later request skips the leave that was promised, but it can't overlap this.
internal fn Roster.has_leave_from_a_round(self, member: MemberId, day: Day) -> Bool {
  claim result == @has_from_a_round(member, day)

  @is_due_in_after_promises(member, day) and @has_leave(member, day)
}

pub fn Roster.days_left(self, member: MemberId) -> Int {
  claim every length: Int { @can_pay(member, length) == (length <= result) }

  @team.members[member].balance - @paid[member]
}

// Returns how much of their balance someone would pay for `span`.
internal fn Roster.cost_after_promises(self, member: MemberId, span: Span) -> Size {
  claim result == days_needed(@needed, member, span.start, span.end)

  @needed[member][span.start..span.end].count(needs_it => needs_it)
}

internal fn Roster.has_day_after_promises(self, party: [MemberId], day: Day) -> Bool {
  claim result == @is_day_after_promises(party, day)

  party.any(member => @is_due_in_after_promises(member, day))
}

internal fn Roster.days_after_promises(self, party: [MemberId], span: Span) -> List<Day> {
  claim result == range_list(span.start, span.end).filter(day => @is_day_after_promises(party, day))

  span.days().filter(day => @has_day_after_promises(party, day))
}

// Says whether each of the party's days in `span` has already been granted as a promise. Such dates
// are blocked by their promised days, and are shown by them.
internal fn Roster.has_no_day_left(self, party: [MemberId], span: Span) -> Bool {
  claim result == not @has_days_left(party, span)

  not any day in span.start..span.end { @has_day_after_promises(party, day) }
}

// Counts the people with this skill who'd be at work on `day`, if `party` were on leave too.
internal fn Roster.at_work(self, skill: Skill, day: Day, party: [MemberId] = []) -> Size {
  skill.holders.count(holder => {
    @team.members[holder].due_in[day] and not @has_leave(holder, day) and not party.has(holder)
  })
}

// The party is counted as a whole, since a day may be able to spare either of them but not both.
internal fn Roster.would_be_short(self, skill: Skill, day: Day, party: [MemberId]) -> Bool {
  claim result == not @keeps_cover(skill, party, day)

  party.any(member => @team.members[member].due_in[day] and skill.holders.has(member))
    and @at_work(skill, day, party) < skill.minimums[day]
}

// Says whether all of `party` could have this day off, if their balances allowed it.
internal fn Roster.is_open(self, party: [MemberId], day: Day) -> Bool {
  claim result == @can_spare(party, day)

  party.all(member => not @has_leave_from_a_round(member, day))
    and @team.skills.all(skill => not @would_be_short(skill, day, party))
}

// Gives `party` these dates, and charges each for the days that they needed. A promise also takes
// its days out of `needed`, so later requests skip them, and aren't blocked by them.
internal fn Roster.book(edit self, party: [MemberId], span: Span, is_promise: Bool) {
  proved require @allows(party, span.start, span.end)
  claim @is_after_booking(old self, party, span, is_promise)

  // It never makes room for anything that didn't fit before.
  claim @is_no_roomier_than(old self)

  spec before = self
  @paid = List.filled_by(@paid.size, member => {
    @paid[member] + if party.has(member) { @cost_after_promises(member, span) } else { 0 }
  })

  add_leave(edit @leave, party, span)
  if is_promise { mark_promised(edit @needed, party, span) }

  prove every member, spans in @leave {
    @paid[member] == days_off(@team.members, member, spans)
  } by {
    each_day_is_paid_once(before, party, span, member)
  }

  prove @is_after_booking(before, party, span, is_promise)
  proof booking_makes_no_room(before, self, party, span, is_promise)
}

// All of the party get these dates and pay for the days that they needed, and nothing else changes.
pub spec fn Roster.is_after_booking(
  self,
  before: Roster,
  party: [MemberId],
  span: Span,
  is_promise: Bool,
) -> Bool {
  @team == before.team
    and (every member, spans in before.leave {
      @leave[member] == if party.has(member) { spans + [span] } else { spans }
    })
    and (every member, days in before.paid {
      @paid[member]
        == days
          + if party.has(member) {
            days_needed(before.needed, member, span.start, span.end)
          } else {
            0
          }
    })
    and every member, days in before.needed {
      every day, needed_it in days {
        @needed[member][day]
          == (needed_it and not (is_promise and party.has(member) and span.start <= day < span.end))
      }
    }
}

fn add_leave(edit leave: [List<Span>], party: [MemberId], span: Span) {
  claim every member, spans in old leave {
    leave[member] == if party.has(member) { spans + [span] } else { spans }
  }

  for member, edit spans in leave {
    if party.has(member) { spans.push(span) }
  }
}

fn mark_promised(edit needed: [List<Bool>], party: [MemberId], span: Span) {
  claim every member, days in old needed {
    needed[member].size == days.size and every day, needed_it in days {
      needed[member][day]
        == (needed_it and not (party.has(member) and span.start <= day < span.end))
    }
  }

  for member, edit days in needed {
    if party.has(member) { days[span.start..span.end].fill(false) }
  }
}
