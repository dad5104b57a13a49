// Answers one request, given the leave that has been granted so far.
import ./blockers { Blocker }
import ./roster { Roster }
import ./team { MemberId, Request, Span }

pub data Answer {
  leave: Span?,                  // none if the request is refused
  blocked: List<BlockedChoice>,  // the choices that were tried and didn't fit, best first
}

pub data BlockedChoice { span: Span, blockers: List<Blocker> }

// Picks the first of the request's choices that fits in full, or failing that, a shorter break.
pub fn answer(roster: Roster, request: Request) -> Answer {
  claim result.is_right(roster, request)

  var blocked = List<BlockedChoice>()
  for span in request.choices {
    found = blockers.find(roster, request.party, span)
    if found.is_empty() { return Answer { leave: span, blocked } }
    blocked.push(BlockedChoice { span, blockers: found })
  }

  Answer { leave: shorter_break(roster, request), blocked }
}

pub spec fn Answer.is_right(self, roster: Roster, request: Request) -> Bool {
  opaque
  @grants_what_fits(roster, request)
    and @is_longest_break(roster, request)
    and @explains_each_choice(roster, request)
}

// A grant is the first choice that wasn't passed over, or a shorter break if all of them were.
spec fn Answer.grants_what_fits(self, roster: Roster, request: Request) -> Bool {
  if @leave is some(span) {
    roster.allows(request.party, span.start, span.end)
      and if @blocked.size < request.choices.size {
        span == request.choices[@blocked.size]
      } else {
        accepts_shorter(request, span.start, span.end)
      }
  } else {
    @blocked.size == request.choices.size
  }
}

// If no choice fits in full, the answer is the longest acceptable break that does fit.
spec fn Answer.is_longest_break(self, roster: Roster, request: Request) -> Bool {
  if @blocked.size == request.choices.size {
    every start: Int, end: Int {
      if accepts_shorter(request, start, end) and roster.allows(request.party, start, end) {
        days_in(@leave) >= end - start
      }
    }
  }
}

// A choice is passed over only if it doesn't fit, and then just the blocked days are named.
spec fn Answer.explains_each_choice(self, roster: Roster, request: Request) -> Bool {
  @blocked.size <= request.choices.size and every at, blocked in @blocked {
    blocked.span == request.choices[at] and blocked.is_justified(roster, request)
  }
}

spec fn BlockedChoice.is_justified(self, roster: Roster, request: Request) -> Bool {
  not roster.allows(request.party, @span.start, @span.end)
    and any blocker in @blockers { not blocker.days.is_empty() }
    and blockers.are_exact(@blockers, roster, request.party, @span)
}

spec fn accepts_shorter(request: Request, start: Int, end: Int) -> Bool {
  request.shortest is some(shortest)
    and end - start >= shortest
    and any choice in request.choices { choice.start <= start and end <= choice.end }
}

spec fn days_in(leave: Span?) -> Int {
  if leave is some(span) { span.end - span.start } else { 0 }
}

// Of two breaks that are equally long, this takes the one from the better choice.
fn shorter_break(roster: Roster, request: Request) -> Span? {
  shortest = try request.shortest
  stretches = request.choices.filter_map(choice => longest_stretch(roster, request.party, choice))
  longest = try stretches.min_by(span => -span.length())
  if longest.length() >= shortest { longest } else { none }
}

// Returns the longest unbroken part of `choice` that fits, and the earliest if there are several.
fn longest_stretch(roster: Roster, party: [MemberId], choice: Span) -> Span? {
  claim if result is some(span) {
    choice.start <= span.start
      and span.end <= choice.end
      and roster.allows(party, span.start, span.end)
  }

  claim none_is_longer(roster, party, choice.start, choice.end, days_in(result))

  affordable = affordable_days(roster, party, choice.length())

  // `start` is where the current run of open days began.
  var best: Span? = none, start = choice.start
  for day in choice.start..choice.end {
    invariant choice.start <= start <= day
    invariant every open in start..day { roster.can_spare(party, open) }
    invariant start == choice.start or not roster.can_spare(party, start - 1)

    // Nothing that fits in the days so far is longer than `best`.
    invariant none_is_longer(roster, party, choice.start, day, days_in(best))

    if not roster.is_open(party, day) {
      start = day + 1
      continue
    }

    length = min(day + 1 - start, affordable)
    if length > (best?.length() else 0) { best = Span { start, end: start + length } }
  }

  best
}

// Returns how many of the `wanted` days all of the party can pay for.
fn affordable_days(roster: Roster, party: [MemberId], wanted: Int) -> Int {
  claim every member in party { roster.can_pay(member, result) }
  claim result == wanted or any member in party { not roster.can_pay(member, result + 1) }

  var days = wanted
  for member in party { days = min(days, roster.days_left(member)) }
  days
}

spec fn none_is_longer(roster: Roster, party: [MemberId], from: Int, to: Int, length: Int) -> Bool {
  every start: Int, end: Int {
    if from <= start < end <= to and roster.allows(party, start, end) { end - start <= length }
  }
}
