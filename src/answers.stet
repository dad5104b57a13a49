// Answers one request, given the leave that has been granted so far.
import ./blockers { Blocker }
import ./plan { Positive }
import ./roster { Roster, days_needed, is_needed }
import ./team { Day, MemberId, Span, TeamRequest, days_before_promises, is_absent }

// A span may begin or end with days that its request skips, since none of its people needs them.
// Which those are depends on the promises before it, so an Answer lists the days that it has.
pub data Answer {
  leave: Span?,                  // none if the request is refused
  days: List<Day> = [],          // the request's days in `leave`
  costs: List<Size> = [],        // how many of them each of its party pays for
  blocked: List<BlockedChoice>,  // the choices that were tried and didn't fit, best first
}

pub data BlockedChoice {
  span: Span,
  days: List<Day>,  // the request's days in it, or the promised ones if it has none left
  blockers: List<Blocker>,
}

// Picks the first of the request's choices that fits in full, or failing that, a shorter break.
pub fn answer(roster: Roster, request: TeamRequest) -> Answer {
  claim result.is_right(roster, request)

  var blocked = List<BlockedChoice>()
  for tried, span in request.choices {
    invariant blocked.size == tried and every at, choice in blocked {
      choice.span == request.choices[at] and choice.is_justified(roster, request)
    }

    found = blockers.find(roster, request.party, span)
    if found.is_empty() { return grant(roster, request.party, span, blocked) }
    days = days_to_show(roster, request.party, span)
    blocked.push(BlockedChoice { span, days, blockers: found })
  }

  span = shorter_break(roster, request) else return Answer { leave: none, blocked }
  grant(roster, request.party, span, blocked)
}

fn grant(
  roster: Roster,
  party: [MemberId],
  span: Span,
  take blocked: List<BlockedChoice>,
) -> Answer {
  claim result.leave == span and result.blocked == old blocked
  claim result.counts_what_is_needed(roster, party)

  costs = party.map(member => roster.cost_after_promises(member, span))
  Answer { leave: span, days: roster.days_after_promises(party, span), costs, blocked }
}

fn days_to_show(roster: Roster, party: [MemberId], span: Span) -> List<Day> {
  if roster.has_no_day_left(party, span) {
    days_before_promises(roster.team.members, party, span)
  } else {
    roster.days_after_promises(party, span)
  }
}

pub spec fn Answer.is_right(self, roster: Roster, request: TeamRequest) -> Bool {
  opaque
  @grants_what_fits(roster, request)
    and @is_longest_break(roster, request)
    and @explains_each_choice(roster, request)
    and @counts_what_is_needed(roster, request.party)
}

spec fn Answer.counts_what_is_needed(self, roster: Roster, party: [MemberId]) -> Bool {
  opaque
  if @leave is some(span) {
    @days
        == range_list(span.start, span.end).filter(day => roster.is_day_after_promises(party, day))
      and @costs.size == party.size
      and every at, member in party {
        @costs[at] == days_needed(roster.needed, member, span.start, span.end)
      }
  }
}

// A grant is the first choice that wasn't passed over, or a shorter break if all of them were.
spec fn Answer.grants_what_fits(self, roster: Roster, request: TeamRequest) -> Bool {
  if @leave is some(span) {
    roster.allows(request.party, span.start, span.end)
      and if @blocked.size < request.choices.size {
        span == request.choices[@blocked.size] and not roster.is_all_promised(request.party, span)
      } else {
        accepts_shorter(roster, request, span.start, span.end)
      }
  } else {
    @blocked.size == request.choices.size
  }
}

// If no choice fits in full, the answer is the longest acceptable break that does fit.
spec fn Answer.is_longest_break(self, roster: Roster, request: TeamRequest) -> Bool {
  if @blocked.size == request.choices.size {
    every start: Int, end: Int {
      if accepts_shorter(roster, request, start, end) and roster.allows(request.party, start, end) {
        days_in(roster, request.party, @leave) >= roster.days_for(request.party, start, end)
      }
    }
  }
}

// A choice is passed over only if it doesn't fit, and then just the blocked days are named.
spec fn Answer.explains_each_choice(self, roster: Roster, request: TeamRequest) -> Bool {
  @blocked.size <= request.choices.size and every at, blocked in @blocked {
    blocked.span == request.choices[at] and blocked.is_justified(roster, request)
  }
}

spec fn BlockedChoice.is_justified(self, roster: Roster, request: TeamRequest) -> Bool {
  opaque
  not roster.can_grant(request.party, @span)
    and any blocker in @blockers { not blocker.days.is_empty() }
    and blockers.are_exact(@blockers, roster, request.party, @span)
}

spec fn accepts_shorter(roster: Roster, request: TeamRequest, start: Int, end: Int) -> Bool {
  request.shortest is some(shortest)
    and days_together(roster, request.party, start, end) >= shortest
    and any choice in request.choices { choice.start <= start and end <= choice.end }
}

// Counts a request's days from `start` up to `end` on which none of its people is absent.
spec fn days_together(roster: Roster, party: [MemberId], start: Int, end: Int) -> Int {
  range_list(start, end).count(day => is_day_together(roster, party, day))
}

spec fn is_day_together(roster: Roster, party: [MemberId], day: Int) -> Bool {
  roster.is_day_after_promises(party, day)
    and every member in party { not is_absent(roster.team.members, member, day) }
}

spec fn days_in(roster: Roster, party: [MemberId], leave: Span?) -> Int {
  if leave is some(span) { roster.days_for(party, span.start, span.end) } else { 0 }
}

// `length` counts just the request's days.
data Stretch { span: Span, length: Int }

// Of two breaks that are equally long, this takes the one from the better choice.
fn shorter_break(roster: Roster, request: TeamRequest) -> Span? {
  shortest = try request.shortest
  stretches =
    request.choices.filter_map(choice => longest_stretch(roster, request.party, choice, shortest))
  stretches.min_by(stretch => -stretch.length)?.span
}

// Returns the longest unbroken part of `choice` that fits and has at least `shortest` days
// together, and the earliest if there are several.
fn longest_stretch(
  roster: Roster,
  party: [MemberId],
  choice: Span,
  shortest: Positive,
) -> Stretch? {
  claim if result is some(found) { found.fits_in(choice, roster, party, shortest) }
  claim none_is_longer(roster, party, shortest, choice.start, choice.end, length_of(result))

  // `start` begins the longest run that fits and that ends at the day in hand. People pay for
  // different days, so the longest part needn't start where the open days do.
  var best: Stretch? = none, start = choice.start
  var tally = Tally {
    length: 0,
    together: 0,
    days_left: party.map(member => roster.days_left(member)),
  }

  for day in choice.start..choice.end {
    invariant choice.start <= start <= day
    invariant tally.is_of(roster, party, start, day)
    invariant every open in start..day { roster.can_spare(party, open) }
    invariant every earlier in choice.start..start { not roster.allows(party, earlier, day) }
    invariant if best is some(found) { found.fits_in(choice, roster, party, shortest) }

    // No break in the days so far is longer than `best`.
    invariant none_is_longer(roster, party, shortest, choice.start, day, length_of(best))

    tally.count(roster, party, day, 1)
    is_open = roster.is_open(party, day)
    while start <= day and not (is_open and tally.days_left.all(days => days >= 0)) {
      decreases day + 1 - start
      invariant choice.start <= start <= day + 1
      invariant tally.is_of(roster, party, start, day + 1)
      invariant every open in start..day { roster.can_spare(party, open) }
      invariant every earlier in choice.start..start { not roster.allows(party, earlier, day + 1) }

      tally.count(roster, party, start, -1)
      start += 1
    }

    // No run that starts later and ends here is longer than this one, or has more days together.
    prove every later in start..day + 1 {
      roster.days_for(party, later, day + 1) <= tally.length
        and days_together(roster, party, later, day + 1) <= tally.together
    }

    if tally.together >= shortest and tally.length > (best?.length else 0) {
      best = Stretch { span: Span { start, end: day + 1 }, length: tally.length }
    }
  }

  best
}

// How many of a request's days are in a run, on how many of those none of its people is absent, and
// what the run would leave of each of their balances.
data Tally { length: Int, together: Int, days_left: List<Int> }

// Adds a day to the run if `times` is 1, and takes it out again if it's -1.
fn Tally.count(edit self, roster: Roster, party: [MemberId], day: Day, times: Int) {
  claim @length == old @length + if roster.is_day_after_promises(party, day) { times } else { 0 }
  claim @together == old @together + if is_day_together(roster, party, day) { times } else { 0 }
  claim @days_left.size == (old @days_left).size
  claim every at, member in party {
    if at < @days_left.size {
      @days_left[at]
        == (old @days_left)[at] - if is_needed(roster.needed, member, day) { times } else { 0 }
    }
  }

  if roster.has_day_after_promises(party, day) {
    @length += times
    if not party.any(member => roster.team.members[member].absent[day]) { @together += times }
  }

  for at, member in party {
    if roster.is_due_in_after_promises(member, day) { @days_left[at] -= times }
  }
}

spec fn Tally.is_of(self, roster: Roster, party: [MemberId], start: Int, end: Int) -> Bool {
  @length == roster.days_for(party, start, end)
    and @together == days_together(roster, party, start, end)
    and @days_left.size == party.size
    and every at, member in party {
      member < roster.leave.size
        and @days_left[at]
          == roster.team.members[member].balance
            - roster.paid[member]
            - days_needed(roster.needed, member, start, end)
    }
}

spec fn Stretch.fits_in(
  self,
  choice: Span,
  roster: Roster,
  party: [MemberId],
  shortest: Int,
) -> Bool {
  choice.start <= @span.start
    and @span.end <= choice.end
    and roster.allows(party, @span.start, @span.end)
    and @length == roster.days_for(party, @span.start, @span.end)
    and days_together(roster, party, @span.start, @span.end) >= shortest
}

spec fn length_of(stretch: Stretch?) -> Int { stretch?.length else 0 }

spec fn none_is_longer(
  roster: Roster,
  party: [MemberId],
  shortest: Int,
  from: Int,
  to: Int,
  length: Int,
) -> Bool {
  every start: Int, end: Int {
    if from <= start < end <= to
        and roster.allows(party, start, end)
        and days_together(roster, party, start, end) >= shortest {
      roster.days_for(party, start, end) <= length
    }
  }
}
