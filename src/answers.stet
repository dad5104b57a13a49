// Answers one request, given the leave that has been granted so far.
import ./blockers { Blocker }
import ./roster { Roster }
import ./team { Request, Span }

pub data Answer {
  leave: Span?,                  // none if the request is refused
  blocked: List<BlockedChoice>,  // the choices that were tried and didn't fit, best first
}

pub data BlockedChoice { span: Span, blockers: List<Blocker> }

// Picks the first of the request's choices that fits.
pub fn answer(roster: Roster, request: Request) -> Answer {
  claim if result.leave is some(span) {
    roster.allows(request.party, span.start, span.end)
      and request.choices.get(result.blocked.size) == span
  } else {
    result.blocked.size == request.choices.size
  }

  // A choice is passed over only if it doesn't fit, and then a day is named.
  claim result.blocked.size <= request.choices.size
  claim every at, blocked in result.blocked {
    blocked.span == request.choices[at] and blocked.is_justified(roster, request)
  }

  var blocked = List<BlockedChoice>()
  for span in request.choices {
    found = blockers.find(roster, request.party, span)
    if found.is_empty() { return Answer { leave: span, blocked } }
    blocked.push(BlockedChoice { span, blockers: found })
  }

  Answer { leave: none, blocked }
}

spec fn BlockedChoice.is_justified(self, roster: Roster, request: Request) -> Bool {
  not roster.allows(request.party, @span.start, @span.end)
    and any blocker in @blockers { not blocker.days.is_empty() }
}
