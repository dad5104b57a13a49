// Rejects leave that's entered twice. The second entry would find its dates taken by the first, and
// be granted its fallback as well.
part of team

data RequestKey { party: List<MemberId>, days: List<Day> }

fn check_none_is_doubled(requests: [TeamRequest], members: [Member], days: [Date]) {
  claim succeeds == has_no_doubles(requests, members)

  var seen = Set<RequestKey>()
  for at, request in requests {
    // There's no double so far, and `seen` has just the keys of those requests.
    invariant has_no_doubles(requests[..at], members)
    invariant every earlier in requests[..at] {
      any key in seen { earlier.has_key(key, members) }
    }

    invariant every key in seen {
      any earlier in requests[..at] { earlier.has_key(key, members) }
    }

    span = request.choices[0]
    key = RequestKey {
      party: request.party.sorted(),
      days: days_before_promises(members, request.party, span),
    }

    prove every other in seen {
      every earlier in requests[..at] {
        if earlier.has_key(other, members) {
          request.is_double_of(earlier, members) == (key == other)
        }
      }
    } by {
      keys_tell_doubles(request, key, earlier, other, members)
    }

    if seen.has(key) {
      fail PlanError.entered_twice(request.names(members), span.dates(days))
    }

    seen.add(key)
  }
}

fn check_none_is_promised_in_full(requests: [TeamRequest], members: [Member], days: [Date]) {
  claim succeeds == every request in requests { not request.is_met_by_promises(requests, members) }

  // Nothing has been decided yet, so these include the promises that will be refused.
  promised = List.filled_by(members.size, member => dates_promised_to(member, requests))
  for request in requests {
    if is_promised_in_full(request, promised, members) {
      fail PlanError.already_promised(request.names(members), request.choices[0].dates(days))
    }
  }
}

fn dates_promised_to(member: MemberId, requests: [TeamRequest]) -> List<Span> {
  claim are_promised_to(member, result, requests)

  requests.filter_map(request => if request.promised and request.party.has(member) {
    request.choices.first()
  } else {
    none
  })
}

fn is_promised_in_full(request: TeamRequest, promised: [List<Span>], members: [Member]) -> Bool {
  claim every requests: List<TeamRequest> {
    if every member, spans in promised { are_promised_to(member, spans, requests) } {
      result == request.is_met_by_promises(requests, members)
    }
  }

  dates = request.choices[0]
  not request.promised and request.party.all(member => {
    every day in dates.start..dates.end {
      not members[member].due_in[day] or promised[member].any(span => span.has(day))
    }
  })
}

spec fn has_no_doubles(requests: [TeamRequest], members: [Member]) -> Bool {
  opaque
  every i in 0..requests.size {
    every j in 0..i { not requests[i].is_double_of(requests[j], members) }
  }
}

spec fn TeamRequest.is_double_of(self, other: TeamRequest, members: [Member]) -> Bool {
  is_permutation(@party, other.party) and @days_asked(members) == other.days_asked(members)
}

// Says that it's an ordinary request, and that each of its people has been promised all of its days
// on which they're due in.
spec fn TeamRequest.is_met_by_promises(self, requests: [TeamRequest], members: [Member]) -> Bool {
  opaque
  not @promised and @choices.first() is some(dates) and every member in @party {
    every day in dates.start..dates.end {
      if is_due_in(members, member, day) {
        any other in requests { other.promises(member, day) }
      }
    }
  }
}

spec fn are_promised_to(member: MemberId, spans: [Span], requests: [TeamRequest]) -> Bool {
  opaque
  every day: Int {
    (any span in spans { span.start <= day < span.end })
      == any request in requests { request.promises(member, day) }
  }
}

spec fn TeamRequest.promises(self, member: MemberId, day: Int) -> Bool {
  @promised
    and @party.has(member)
    and @choices.first() is some(dates)
    and dates.start <= day < dates.end
}

spec fn TeamRequest.days_asked(self, members: [Member]) -> [Int] {
  dates = @choices.first() else return []
  range_list(dates.start, dates.end).filter(day => is_day_before_promises(members, @party, day))
}

spec fn TeamRequest.has_key(self, key: RequestKey, members: [Member]) -> Bool {
  opaque
  is_permutation(key.party, @party)
    and (every i in 1..key.party.size { key.party[i - 1] <= key.party[i] })
    and key.days == @days_asked(members)
}

proof fn keys_tell_doubles(
  a: TeamRequest,
  a_key: RequestKey,
  b: TeamRequest,
  b_key: RequestKey,
  members: [Member],
) {
  require a.has_key(a_key, members), b.has_key(b_key, members)
  claim a.is_double_of(b, members) == (a_key == b_key)

  if a.is_double_of(b, members) {
    permutation_sorted(a_key.party, b_key.party, (x, y) => x < y)
  }
}
