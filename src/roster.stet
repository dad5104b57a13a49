// Who is away when. Leave can only be added through `book`, so the rules about cover and balances
// hold whatever order the requests are taken in.
part proofs/paid_days

import ./team { Day, Member, MemberId, Request, Skill, Span, Team, are_apart, days_due, is_due_in }

pub type Roster {
  pub readonly team: Team,

  // The dates that each MemberId was granted. Only the days on which they're due in are leave.
  pub readonly leave: List<List<Span>>,
}
  claim @leave.size == @team.members.size

  // Every working day has its cover for every skill, or else all of its holders who are due in.
  claim every skill in @team.skills { is_covered(skill, @team.members, @leave) }

  // Nobody has more days of leave than their balance.
  claim every member, spans in @leave {
    days_paid(@team.members, member, spans) <= @team.members[member].balance
  }

  // Nobody is charged for a day twice.
  claim every member, spans in @leave { never_overlap(@team.members, member, spans) }

pub spec fn days_paid(members: [Member], member: Int, spans: [Span]) -> Int {
  spans.sum(span => days_due(members, member, span.start, span.end))
}

pub spec fn Roster.is_on_leave(self, member: Int, day: Int) -> Bool {
  is_due_in(@team.members, member, day) and is_granted(@leave, member, day)
}

spec fn is_granted(leave: [List<Span>], member: Int, day: Int) -> Bool {
  0 <= member < leave.size and any span in leave[member] { span.start <= day < span.end }
}

spec fn is_at_work(members: [Member], leave: [List<Span>], member: Int, day: Int) -> Bool {
  is_due_in(members, member, day) and not is_granted(leave, member, day)
}

spec fn is_covered(skill: Skill, members: [Member], leave: [List<Span>]) -> Bool {
  every day, minimum in skill.minimums {
    skill.holders.count(holder => is_at_work(members, leave, holder, day))
      >= min(minimum, skill.holders.count(holder => is_due_in(members, holder, day)))
  }
}

spec fn never_overlap(members: [Member], member: Int, spans: [Span]) -> Bool {
  every i in 0..spans.size {
    every j in 0..i { are_apart(members, member, spans[i], spans[j]) }
  }
}

// These say when leave has to be allowed. The code's own tests are proved to agree with them.
pub spec fn Roster.allows(self, party: [MemberId], start: Int, end: Int) -> Bool {
  every member in party {
    @can_pay(member, days_due(@team.members, member, start, end))
  } and every day in start..end { @can_spare(party, day) }
}

pub spec fn Roster.can_pay(self, member: Int, length: Int) -> Bool {
  0 <= member < @leave.size
    and days_paid(@team.members, member, @leave[member]) + length <= @team.members[member].balance
}

pub spec fn Roster.can_spare(self, party: [MemberId], day: Int) -> Bool {
  every member in party { not @is_on_leave(member, day) }
    and every skill in @team.skills { @keeps_cover(skill, party, day) }
}

// A day that's already short only blocks those who have the skill and are due in.
pub spec fn Roster.keeps_cover(self, skill: Skill, party: [MemberId], day: Int) -> Bool {
  if any member in party {
    skill.holders.has(member) and is_due_in(@team.members, member, day)
  } {
    0 <= day < skill.minimums.size
      and skill.holders.count(
        holder => is_at_work(@team.members, @leave, holder, day) and not party.has(holder)
      ) >= skill.minimums[day]
  }
}

pub spec fn Roster.is_no_roomier_than(self, other: Roster) -> Bool {
  every request: Request, span: Span {
    if @allows(request.party, span.start, span.end) {
      other.allows(request.party, span.start, span.end)
    }
  }
}

internal fn Roster.new(take team: Team) -> Roster {
  claim result.team == old team
  claim every spans in result.leave { spans.is_empty() }

  leave = List.filled(team.members.size, List<Span>())
  Roster { team, leave }
}

pub fn Roster.is_away(self, member: MemberId, day: Day) -> Bool {
  claim result == @is_on_leave(member, day)

  @team.members[member].due_in[day] and @leave[member].any(span => span.has(day))
}

pub fn Roster.days_left(self, member: MemberId) -> Int {
  claim every length: Int { @can_pay(member, length) == (length <= result) }

  @team.members[member].balance - @leave[member].sum(span => @team.cost(member, span))
}

// Counts the people with this skill who'd be at work on `day`, if `party` were away too.
internal fn Roster.at_work(self, skill: Skill, day: Day, party: [MemberId] = []) -> Size {
  skill.holders.count(holder => {
    @team.members[holder].due_in[day] and not @is_away(holder, day) and not party.has(holder)
  })
}

// The party is counted as a whole, since a day may be able to spare either of them but not both.
internal fn Roster.would_be_short(self, skill: Skill, day: Day, party: [MemberId]) -> Bool {
  claim result == not @keeps_cover(skill, party, day)

  party.any(member => @team.members[member].due_in[day] and skill.holders.has(member))
    and @at_work(skill, day, party) < skill.minimums[day]
}

// Says whether all of `party` could have this day off, if their balances allowed it.
internal fn Roster.is_open(self, party: [MemberId], day: Day) -> Bool {
  claim result == @can_spare(party, day)

  party.all(member => not @is_away(member, day))
    and @team.skills.all(skill => not @would_be_short(skill, day, party))
}

internal fn Roster.fits(self, party: [MemberId], span: Span) -> Bool {
  claim result == @allows(party, span.start, span.end)

  party.all(member => @team.cost(member, span) <= @days_left(member))
    and every day in span.start..span.end { @is_open(party, day) }
}

internal fn Roster.book(edit self, party: [MemberId], span: Span) {
  proved require @allows(party, span.start, span.end)
  claim @team == old @team

  // All of the party get these dates, and nobody else's leave changes.
  claim every member, before in old @leave {
    @leave[member] == if party.has(member) { before + [span] } else { before }
  }

  // It never makes room for anything that didn't fit before.
  claim @is_no_roomier_than(old self)

  spec before = self
  for member, edit spans in @leave {
    if party.has(member) { spans.push(span) }
  }

  prove every member, spans in @leave { never_overlap(@team.members, member, spans) } by {
    if party.has(member) { stays_apart(before, party, span, member) }
  }

  prove every request: Request, wanted: Span {
    if @allows(request.party, wanted.start, wanted.end) {
      before.allows(request.party, wanted.start, wanted.end)
    }
  } by {
    fitted_before(before, self, party, span, request.party, wanted)
  }
}

// The harm on a day that has nobody to spare, or is already short: everyone with the skill who's
// due in is still at work.
pub proof fn a_short_day_gets_no_shorter(roster: Roster, skill: Skill, day: Day) {
  spec members = roster.team.members

  require roster.team.skills.has(skill), day < skill.minimums.size
  require skill.holders.count(holder => is_due_in(members, holder, day)) <= skill.minimums[day]

  claim every holder in skill.holders { not roster.is_on_leave(holder, day) }
}

// The harm to a balance. What someone has paid is just the number of days on which they're due in
// and have been let off, so no other day is charged, and none is charged twice.
pub proof fn only_leave_is_paid_for(roster: Roster, member: MemberId) {
  spec members = roster.team.members

  require member < members.size

  claim days_paid(members, member, roster.leave[member])
    == range_list(0, members[member].due_in.size).count(day => roster.is_on_leave(member, day))

  each_day_is_paid_once(members, member, roster.leave[member])
}

proof fn fitted_before(
  before: Roster,
  after: Roster,
  booked: [MemberId],
  span: Span,
  party: [MemberId],
  wanted: Span,
) {
  require after.team == before.team
  require every member, spans in before.leave {
    after.leave[member] == if booked.has(member) { spans + [span] } else { spans }
  }

  require after.allows(party, wanted.start, wanted.end)
  claim before.allows(party, wanted.start, wanted.end)

  prove every day in wanted.start..wanted.end { before.can_spare(party, day) } by {
    prove every member: MemberId {
      if is_granted(before.leave, member, day) { is_granted(after.leave, member, day) }
    }
  }
}

proof fn stays_apart(roster: Roster, party: [MemberId], span: Span, member: MemberId) {
  require roster.allows(party, span.start, span.end), party.has(member), member < roster.leave.size
  claim never_overlap(roster.team.members, member, roster.leave[member] + [span])
}
