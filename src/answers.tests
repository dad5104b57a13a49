import ./samples { nurse, ward }
import ./team { Day, Team }

const ann = 0
const bo = 1

fn days(start: Day, end: Day) -> Span { Span { start, end } }

// Ann and Bo can't both be away, and Bo already has these days.
fn with_bo_away(spans: List<Span>) -> Roster {
  var roster = Roster(Team(ward([nurse("Ann", balance: 8), nurse("Bo")], 1)))
  for span in spans { roster.book([bo], span) }
  roster
}

fn ann_asks(choices: List<Span>) -> Request { Request { party: [ann], rank: 1, choices } }

test "the first choice that fits is granted" {
  request = ann_asks([days(0, 5), days(5, 10), days(10, 15)])
  expect answer(with_bo_away([]), request) == Answer { leave: days(0, 5), blocked: [] }

  second = answer(with_bo_away([days(4, 5)]), request)
  expect second.leave == days(5, 10)
  expect second.blocked.map(blocked => blocked.span) == [days(0, 5)]
}

test "a refusal says what blocked each choice" {
  refusal = answer(with_bo_away([days(3, 5)]), ann_asks([days(0, 5), days(5, 15)]))
  expect refusal.leave is none
  expect refusal.blocked == [
    BlockedChoice { span: days(0, 5), blockers: [Blocker { cause: :short_of(0), days: [3, 4] }] },
    BlockedChoice {
      span: days(5, 15),
      blockers: [Blocker { cause: :over_balance(ann), days: [13, 14] }],
    },
  ]
}
