// The library's entry point, which settles all of a team's requests.
part proofs/promised_days, proofs/turn_order

import ./answers { Answer, BlockedChoice }
import ./blockers
import ./fairness { comes_in_turn, histories, standing, undecided }
import ./roster { Roster, a_day_nobody_needs_keeps_cover, is_needed }
import ./rotation
import ./team { MemberId, TeamRequest, Span, Team, is_absent, is_due_in }
import ./turns

// Promises are decided before round 1, and their Decisions have this as their `round`.
const before_rounds = 0

pub data Decision { round: Int, request: TeamRequest, answer: Answer }

pub type Settlement {
  pub readonly roster: Roster,
  pub readonly decisions: List<Decision>,  // in the order that they were made
}
  // Each person's leave is just what their requests were granted, so linked people have the same
  // days, and a refusal gives nothing to any of them.
  claim has_just(@roster, @decisions)

  // Every promise is decided before round 1, and nothing else is. They go in the team's order.
  claim every at, decision in @decisions {
    if decision.request.promised {
      decision.round == before_rounds and @roster.team.requests.get(at) == decision.request
    } else {
      decision.round >= 1
    }
  }

  // Nobody is granted two requests in one round.
  claim every i in 0..@decisions.size {
    every j in 0..i { not serve_someone_twice(@decisions[i], @decisions[j]) }
  }

  // The rounds are in order, and a grant ends the round for its people.
  claim every i, decision in @decisions {
    (every j in 0..i { @decisions[j].round <= decision.round })
      and every member in decision.request.party {
        decision.request.promised or not was_served(@decisions[..i], decision.round, member)
      }
  }

  // Each answer is the right one, given just the leave that was granted before it.
  claim every at, decision in @decisions { decision.follows_from(@decisions[..at], @roster.team) }

  // Nobody who was refused can point at the finished calendar, and show that their dates would fit.
  claim every decision in @decisions {
    if decision.answer.leave is none { has_no_room_for(@roster, decision.request) }
  }

  // Within a round, whoever has waited longest for a peak week chooses first. Each person's
  // requests go in order, except that they go on past linked ones that aren't due, if that can't
  // spoil them.
  claim every at, decision in @decisions {
    decision.request.promised
      or comes_in_turn(decision.request, decision.round, @decisions[..at], @roster.team)
  }

spec fn has_no_room_for(roster: Roster, request: TeamRequest) -> Bool {
  every choice in request.choices { not roster.can_grant(request.party, choice) }
}

spec fn Decision.follows_from(self, earlier: [Decision], team: Team) -> Bool {
  opaque
  any before: Roster {
    before.team == team and has_just(before, earlier) and @answer.is_right(before, @request)
  }
}

spec fn has_just(roster: Roster, decisions: [Decision]) -> Bool {
  has_promises_of(roster, decisions) and every member, spans in roster.leave {
    spans == decisions.flat_map(decision => decision.leave_for(member))
  }
}

spec fn has_promises_of(roster: Roster, decisions: [Decision]) -> Bool {
  opaque
  every member, days in roster.needed {
    every day, needs_it in days { needs_it == still_needs(roster.team, decisions, member, day) }
  }
}

pub spec fn Decision.leave_for(self, member: Int) -> [Span] {
  if @answer.leave is some(span) and @serves(member) { [span] } else { [] }
}

// Says that after these decisions, someone is due in on a day and hasn't been granted it as a
// promise.
pub spec fn still_needs(team: Team, decisions: [Decision], member: Int, day: Int) -> Bool {
  is_due_in(team.members, member, day)
    and not any decision in decisions { decision.request.promised and decision.grants(member, day) }
}

spec fn Decision.grants(self, member: Int, day: Int) -> Bool {
  @serves(member) and @answer.leave is some(span) and span.start <= day < span.end
}

pub spec fn Decision.serves(self, member: Int) -> Bool {
  @answer.leave is not none and any named in @request.party { named == member }
}

spec fn serve_someone_twice(a: Decision, b: Decision) -> Bool {
  a.round >= 1
    and a.round == b.round
    and any member in a.request.party { a.serves(member) and b.serves(member) }
}

spec fn times_decided(decisions: [Decision], request: TeamRequest) -> Int {
  decisions.count(decision => decision.request == request)
}

pub fn settle(team: Team) -> Settlement {
  claim terminates
  claim result.roster.team == team

  // Every request is decided, just once.
  claim every request: TeamRequest {
    times_decided(result.decisions, request) == team.requests.count_of(request)
  }

  var settlement = Settlement { roster: Roster(team), decisions: [] }
  var open = copy team.requests, round = before_rounds

  // A promise is answered like any request, since it mustn't break the cover or a balance either.
  while not open.is_empty() and open[0].promised {
    decreases open.size

    _ = settlement.decide(before_rounds, open.remove(0))
  }

  while not open.is_empty() {
    decreases open.size

    round += 1
    settlement.play_round(round, edit open)
  }

  settlement
}

// A refusal doesn't use up a turn, so its people go on to their next requests in the same round.
fn Settlement.play_round(edit self, round: Int, edit open: List<TeamRequest>) {
  proved require every decision in @decisions { decision.round < round }
  proved require every request in open { request.names_only(@roster.team.members.size) }
  proved require not open.is_empty() and open == undecided(@roster.team.requests, @decisions)
  proved require round >= 1 and every request in open { not request.promised }
  proved require round == 1 or has_ended(@decisions, round - 1, @roster.team)
  claim open == undecided(@roster.team.requests, @decisions)
  claim every request in open { request.names_only(@roster.team.members.size) }
  claim every request in open { not request.promised }
  claim has_ended(@decisions, round, @roster.team)

  // Each round decides something, because the first open request is ready when it begins.
  claim open.size < (old open).size
  claim every decision in @decisions { decision.round <= round }
  claim @roster.team == old @roster.team
  claim every request: TeamRequest {
    times_decided(@decisions, request) + open.count_of(request)
      == times_decided(old @decisions, request) + (old open).count_of(request)
  }

  waits = rotation.waits(@roster)
  proof waits_follow_histories(waits, @roster, @decisions, round)
  var served = List.filled(@roster.team.members.size, false)
  while turns.next(open, served, @roster, waits) is some(at) {
    decreases open.size

    // `open` is always what the decisions so far have left.
    invariant open == undecided(@roster.team.requests, @decisions)
    invariant if open.size < (old open).size {
      @decisions.last() is some(last) and last.round == round
    } else {
      open == old open and @decisions == old @decisions and not served.has(true)
    }

    // `served` can be worked out from the decisions, and the order doesn't change within a round.
    invariant every member, is_served in served {
      is_served == was_served(@decisions, round, member)
    }

    invariant histories(@roster.team, @decisions, round)
      == histories(@roster.team, old @decisions, round)

    proof standings_agree(open, served, @roster, @decisions, round)
    proof ready_comes_first(turns.standing_of(open, served, @roster), at)
    prove comes_in_turn(open[at], round, @decisions, @roster.team)
    request = open.remove(at)
    if @decide(round, request) { mark_served(edit served, request.party) }
  }

  proof standings_agree(open, served, @roster, @decisions, round)
  prove open.size < (old open).size or turns.standing_of(open, served, @roster).is_due(0)
}

fn mark_served(edit served: [Bool], party: [MemberId]) {
  claim every member, was in old served { served[member] == (was or party.has(member)) }

  for member in party { served[member] = true }
}

pub spec fn was_served(decisions: [Decision], round: Int, member: Int) -> Bool {
  any decision in decisions { decision.round == round and decision.serves(member) }
}

// Returns true if the request was granted.
fn Settlement.decide(edit self, round: Int, request: TeamRequest) -> Bool {
  proved require every decision in @decisions { decision.round <= round }
  proved require if request.promised {
    round == before_rounds and @roster.team.requests.get(@decisions.size) == request
  } else {
    round >= 1
      and comes_in_turn(request, round, @decisions, @roster.team)
      and every member in request.party { not was_served(@decisions, round, member) }
  }

  claim @roster.team == old @roster.team
  claim @decisions.last() is some(last)
    and @decisions == old @decisions + [last]
    and last.round == round
    and last.request == request
    and result == (last.answer.leave is not none)

  answer = answers.answer(@roster, request)
  if answer.leave is some(span) { @roster.book(request.party, span, request.promised) }
  @decisions.push(Decision { round, request, answer })
  answer.leave is not none
}

// The harm that the rounds mustn't do. If a promise fits the roster that has just the promises
// `before` it, then its people have all of its days off in the end, whatever else was asked for.
pub proof fn a_promise_is_kept(settlement: Settlement, at: Size, before: Roster, dates: Span) {
  require at < settlement.decisions.size

  spec promise = settlement.decisions[at].request
  spec earlier = settlement.decisions[..at]

  require promise.promised, promise.choices.has(dates)
  require before.team == settlement.roster.team, has_just(before, earlier)

  claim every decision in earlier { decision.request.promised }
  claim if before.allows(promise.party, dates.start, dates.end) {
    every member in promise.party {
      every day in dates.start..dates.end {
        if is_due_in(before.team.members, member, day) {
          settlement.roster.is_on_leave(member, day)
        }
      }
    }
  }

  answer = settlement.decisions[at].answer
  prove settlement.decisions[at].follows_from(earlier, before.team)
  prove every other: Roster {
    if other.team == before.team and has_just(other, earlier) { other == before }
  }

  prove answer.is_right(before, promise)
  prove promise.choices == [dates]
  if before.can_grant(promise.party, dates) {
    prove answer.leave == dates
    prove every member in promise.party { settlement.roster.leave[member].has(dates) }
  } else if before.allows(promise.party, dates.start, dates.end) {
    // Earlier promises have given them all of its days.
    prove every member in promise.party {
      every day in dates.start..dates.end { not is_needed(settlement.roster.needed, member, day) }
    } by {
      needs_agree(before, earlier, member, day)
      needs_agree(settlement.roster, settlement.decisions, member, day)
    }
  }
}

// The harm that a promise mustn't do to its own people. If dates are passed over that have any day
// beyond their promises, then all that blocked them is such days.
pub proof fn a_promise_blocks_nothing_around_it(
  settlement: Settlement,
  at: Size,
  choice: BlockedChoice,
) {
  require at < settlement.decisions.size, settlement.decisions[at].answer.blocked.has(choice)

  spec team = settlement.roster.team
  spec party = settlement.decisions[at].request.party
  spec earlier = settlement.decisions[..at]

  require any day in choice.span.start..choice.span.end {
    any member in party { still_needs(team, earlier, member, day) }
  }

  claim names_only_needed_days(choice, party, team, earlier)

  spec decision = settlement.decisions[at]
  prove every before: Roster {
    if before.team == team
        and has_just(before, earlier)
        and decision.answer.is_right(before, decision.request) {
      names_only_needed_days(choice, party, team, earlier)
    }
  } by {
    exact_blockers_are_needed(choice, party, before, earlier)
  }
}

spec fn names_only_needed_days(
  choice: BlockedChoice,
  party: [MemberId],
  team: Team,
  earlier: [Decision],
) -> Bool {
  opaque
  every blocker in choice.blockers {
    every day in blocker.days {
      match blocker.cause {
        :short_of(_) => any member in party { still_needs(team, earlier, member, day) }
        :already_away(member) | :over_balance(member) => still_needs(team, earlier, member, day)
      }
    }
  }
}

// The harm that grants which overlap mustn't do. If two have a day on which someone is due in, then
// it was promised before the second, which therefore doesn't charge them for it.
pub proof fn no_day_is_charged_twice(
  settlement: Settlement,
  first: Size,
  second: Size,
  member: MemberId,
  day: Int,
) {
  spec team = settlement.roster.team
  spec decisions = settlement.decisions

  require first < second < decisions.size
  require decisions[first].grants(member, day), decisions[second].grants(member, day)

  claim not still_needs(team, decisions[..second], member, day)

  spec decision = decisions[second]
  prove decision.follows_from(decisions[..second], team)
  prove every before: Roster {
    if before.team == team
        and has_just(before, decisions[..second])
        and decision.answer.is_right(before, decision.request) {
      not still_needs(team, decisions[..second], member, day)
    }
  } by {
    prove before.can_spare(decision.request.party, day)
    if is_due_in(team.members, member, day) and decisions[first].answer.leave is some(span) {
      prove decisions[..second][first].leave_for(member) == [span]
      prove before.leave[member].has(span)
    }
  }
}

// The harm that a shorter break mustn't do, which is to have people pay for too few days together.
pub proof fn a_shorter_break_is_spent_together(settlement: Settlement, at: Size) {
  require at < settlement.decisions.size

  spec team = settlement.roster.team
  spec request = settlement.decisions[at].request
  spec answer = settlement.decisions[at].answer

  require answer.leave is some(span) and not request.choices.has(span)

  claim request.shortest is some(shortest)
    and answer.days.count(day => every member in request.party {
      not is_absent(team.members, member, day)
    }) >= shortest

  prove settlement.decisions[at].follows_from(settlement.decisions[..at], team)
}
