// The lemmas which show that booking leave never makes room for anything that didn't fit before.
part of roster

proof fn booking_makes_no_room(
  before: Roster,
  after: Roster,
  booked: [MemberId],
  span: Span,
  is_promise: Bool,
) {
  require before.allows(booked, span.start, span.end)
  require after.is_after_booking(before, booked, span, is_promise)
  claim after.is_no_roomier_than(before)

  prove every request: TeamRequest, wanted: Span {
    if after.can_grant(request.party, wanted) { before.can_grant(request.party, wanted) }
  } by {
    fitted_before(before, after, booked, span, is_promise, request.party, wanted)
  }
}

proof fn fitted_before(
  before: Roster,
  after: Roster,
  booked: [MemberId],
  span: Span,
  is_promise: Bool,
  party: [MemberId],
  wanted: Span,
) {
  require before.allows(booked, span.start, span.end)
  require after.is_after_booking(before, booked, span, is_promise)
  require after.can_grant(party, wanted)
  claim before.can_grant(party, wanted)

  prove every member: MemberId, day: Day {
    if is_granted(before.leave, member, day) { is_granted(after.leave, member, day) }
  }

  prove every member: MemberId, day: Day {
    is_needed(after.needed, member, day)
      == (is_needed(before.needed, member, day)
        and not (is_promise and booked.has(member) and span.start <= day < span.end))
  }

  prove every member in party {
    before.can_pay(member, days_needed(before.needed, member, wanted.start, wanted.end))
  } by {
    prove after.can_pay(member, days_needed(after.needed, member, wanted.start, wanted.end))
    if booked.has(member) {
      saves_at_most_its_cost(before.needed, after.needed, member, span, wanted.start, wanted.end)
      spec cost = days_needed(before.needed, member, span.start, span.end)
      prove days_needed(before.needed, member, span.start, min(span.end, wanted.end)) <= cost
      prove after.paid[member] == before.paid[member] + cost
    } else {
      prove days_needed(before.needed, member, wanted.start, wanted.end)
        == days_needed(after.needed, member, wanted.start, wanted.end)
    }
  }

  prove every day in wanted.start..wanted.end { before.can_spare(party, day) }
  prove not before.is_all_promised(party, wanted)
}

// A promise makes other dates cheaper by no more than was paid for it.
proof fn saves_at_most_its_cost(
  before: [[Bool]],
  after: [[Bool]],
  member: Int,
  promise: Span,
  start: Day,
  end: Day,
) {
  require every day in start..end {
    if is_needed(before, member, day) {
      is_needed(after, member, day) or promise.start <= day < promise.end
    }
  }

  claim days_needed(before, member, start, end)
    <= days_needed(after, member, start, end)
      + days_needed(before, member, promise.start, min(promise.end, end))
  decreases end

  if start < end {
    saves_at_most_its_cost(before, after, member, promise, start, end - 1)
  }
}
