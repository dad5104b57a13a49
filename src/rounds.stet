// Settles all of a team's requests: first the promises, and then the rest in rounds. The rules are
// the claims on Settlement, and the theorems that follow from them are in proofs/.
part proofs/days_together, proofs/promised_days, proofs/turn_order

import ./answers { Answer, BlockedChoice }
import ./blockers
import ./fairness { comes_in_turn, histories, standing, undecided }
import ./roster { Roster, is_at_work, is_needed }
import ./rotation
import ./team { Day, MemberId, Skill, Span, Team, TeamRequest, is_absent, is_due_in }
import ./turns

// Promises are decided before round 1, and their Decisions have this as their `round`.
const before_rounds = 0

pub data Decision { round: Int, request: TeamRequest, answer: Answer }

pub type Settlement {
  pub readonly roster: Roster,
  pub readonly decisions: List<Decision>,  // in the order that they were made
}
  // Each person's leave is just what their requests were granted, so linked people have the same
  // days, and a refusal gives nothing to any of them.
  claim has_just(@roster, @decisions)

  // Every promise is decided before round 1, and nothing else is. They go in the team's order. So
  // the other claims can tell a promise by `request.promised`.
  claim every at, decision in @decisions {
    if decision.request.promised {
      decision.round == before_rounds and @roster.team.requests.get(at) == decision.request
    } else {
      decision.round > before_rounds
    }
  }

  // Nobody is granted two requests in one round.
  claim every i in 0..@decisions.size {
    every j in 0..i { not serve_someone_twice(@decisions[i], @decisions[j]) }
  }

  // The rounds are in order, and a grant ends the round for its people.
  claim every i, decision in @decisions {
    (every j in 0..i { @decisions[j].round <= decision.round })
      and every member in decision.request.party {
        decision.request.promised or not was_served(@decisions[..i], decision.round, member)
      }
  }

  // Each answer is the right one, given just the leave that was granted before it.
  claim every at, decision in @decisions { decision.follows_from(@decisions[..at], @roster.team) }

  // Nobody who was refused can point at the finished calendar, and show that their dates would fit.
  claim every decision in @decisions {
    if decision.answer.leave is none { has_no_room_for(@roster, decision.request) }
  }

  // Within a round, whoever has waited longest for a peak week chooses first. Each person's
  // requests go in order, except that they go on past linked ones that aren't due, if that can't
  // spoil them.
  claim every at, decision in @decisions {
    decision.request.promised
      or comes_in_turn(decision.request, decision.round, @decisions[..at], @roster.team)
  }

spec fn has_no_room_for(roster: Roster, request: TeamRequest) -> Bool {
  every choice in request.choices { not roster.can_grant(request.party, choice) }
}

spec fn Decision.follows_from(self, earlier: [Decision], team: Team) -> Bool {
  opaque
  any before: Roster {
    before.team == team and has_just(before, earlier) and @answer.is_right(before, @request)
  }
}

spec fn has_just(roster: Roster, decisions: [Decision]) -> Bool {
  has_promises_of(roster, decisions) and every member, spans in roster.leave {
    spans == decisions.flat_map(decision => decision.leave_for(member))
  }
}

spec fn has_promises_of(roster: Roster, decisions: [Decision]) -> Bool {
  opaque
  every member, days in roster.needed {
    every day, needs_it in days { needs_it == still_needs(roster.team, decisions, member, day) }
  }
}

pub spec fn Decision.leave_for(self, member: Int) -> [Span] {
  if @answer.leave is some(span) and @serves(member) { [span] } else { [] }
}

// Says that after these decisions, someone is due in on a day and hasn't been granted it as a
// promise.
pub spec fn still_needs(team: Team, decisions: [Decision], member: Int, day: Int) -> Bool {
  is_due_in(team.members, member, day)
    and not any decision in decisions { decision.request.promised and decision.grants(member, day) }
}

spec fn Decision.grants(self, member: Int, day: Int) -> Bool {
  @serves(member) and @answer.leave is some(span) and span.start <= day < span.end
}

pub spec fn Decision.serves(self, member: Int) -> Bool {
  @answer.leave is not none and any named in @request.party { named == member }
}

spec fn serve_someone_twice(a: Decision, b: Decision) -> Bool {
  not a.request.promised
    and a.round == b.round
    and any member in a.request.party { a.serves(member) and b.serves(member) }
}

spec fn times_decided(decisions: [Decision], request: TeamRequest) -> Int {
  decisions.count(decision => decision.request == request)
}

pub fn settle(team: Team) -> Settlement {
  claim terminates
  claim result.roster.team == team

  // Every request is decided, just once.
  claim every request: TeamRequest {
    times_decided(result.decisions, request) == team.requests.count_of(request)
  }

  var settlement = Settlement { roster: Roster(team), decisions: [] }
  var open = copy team.requests, round = before_rounds

  // A promise is answered like any request, since it mustn't break the cover or a balance either.
  while not open.is_empty() and open[0].promised {
    decreases open.size

    _ = settlement.decide(before_rounds, open.remove(0))
  }

  while not open.is_empty() {
    decreases open.size

    round += 1
    settlement.play_round(round, edit open)
  }

  settlement
}

// A refusal doesn't use up a turn, so its people go on to their next requests in the same round.
fn Settlement.play_round(edit self, round: Int, edit open: List<TeamRequest>) {
  proved require every decision in @decisions { decision.round < round }
  proved require every request in open { request.names_only(@roster.team.members.size) }
  proved require not open.is_empty() and open == undecided(@roster.team.requests, @decisions)
  proved require round > before_rounds and every request in open { not request.promised }
  proved require round == 1 or has_ended(@decisions, round - 1, @roster.team)
  claim open == undecided(@roster.team.requests, @decisions)
  claim every request in open { request.names_only(@roster.team.members.size) }
  claim every request in open { not request.promised }
  claim has_ended(@decisions, round, @roster.team)

  // Each round decides something, because the first open request is ready when it begins.
  claim open.size < (old open).size
  claim every decision in @decisions { decision.round <= round }
  claim @roster.team == old @roster.team
  claim every request: TeamRequest {
    times_decided(@decisions, request) + open.count_of(request)
      == times_decided(old @decisions, request) + (old open).count_of(request)
  }

  waits = rotation.waits(@roster)
  proof waits_follow_histories(waits, @roster, @decisions, round)
  var served = List.filled(@roster.team.members.size, false)
  while turns.next(open, served, @roster, waits) is some(at) {
    decreases open.size

    // `open` is always what the decisions so far have left.
    invariant open == undecided(@roster.team.requests, @decisions)
    invariant if open.size < (old open).size {
      @decisions.last() is some(last) and last.round == round
    } else {
      open == old open and @decisions == old @decisions and not served.has(true)
    }

    // `served` can be worked out from the decisions, and the order doesn't change within a round.
    invariant every member, is_served in served {
      is_served == was_served(@decisions, round, member)
    }

    invariant histories(@roster.team, @decisions, round)
      == histories(@roster.team, old @decisions, round)

    proof standings_agree(open, served, @roster, @decisions, round)
    proof ready_comes_first(turns.standing_of(open, served, @roster), at)
    prove comes_in_turn(open[at], round, @decisions, @roster.team)
    request = open.remove(at)
    if @decide(round, request) { mark_served(edit served, request.party) }
  }

  proof standings_agree(open, served, @roster, @decisions, round)
  prove open.size < (old open).size or turns.standing_of(open, served, @roster).is_due(0)
}

fn mark_served(edit served: [Bool], party: [MemberId]) {
  claim every member, was in old served { served[member] == (was or party.has(member)) }

  for member in party { served[member] = true }
}

pub spec fn was_served(decisions: [Decision], round: Int, member: Int) -> Bool {
  any decision in decisions { decision.round == round and decision.serves(member) }
}

// Returns true if the request was granted.
fn Settlement.decide(edit self, round: Int, request: TeamRequest) -> Bool {
  proved require every decision in @decisions { decision.round <= round }
  proved require if request.promised {
    round == before_rounds and @roster.team.requests.get(@decisions.size) == request
  } else {
    round > before_rounds
      and comes_in_turn(request, round, @decisions, @roster.team)
      and every member in request.party { not was_served(@decisions, round, member) }
  }

  claim @roster.team == old @roster.team
  claim @decisions.last() is some(last)
    and @decisions == old @decisions + [last]
    and last.round == round
    and last.request == request
    and result == (last.answer.leave is not none)

  answer = answers.answer(@roster, request)
  if answer.leave is some(span) { @roster.book(request.party, span, request.promised) }
  @decisions.push(Decision { round, request, answer })
  answer.leave is not none
}
