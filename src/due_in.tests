// Whole plans with part-timers, starters, leavers and absences, from their JSON to their report.
import ../vacation_rounds { Plan, Team, report, settle }

pub fn report_on(lines: List<Str>) -> Text {
  plan = Plan.parse(lines.join("\n"))
  team = Team(plan) catch e { return "rejected: {e.message()}" }
  report(settle(team))
}

test "a part-timer is no cover on their days off, and doesn't pay for them" {
  text = report_on([
    `{"period": {"from": "2027-08-02", "to": "2027-08-13"},`,
    ` "cover": [{"skill": "nurse", "minimum": 1}],`,
    ` "people": [`,
    `  {"name": "Ann", "skills": ["nurse"], "balance": 3, "works": ["mon", "tue", "wed"]},`,
    `  {"name": "Bo", "skills": ["nurse"], "balance": 10}],`,
    ` "requests": [`,
    `  {"who": ["Ann"], "dates": {"from": "2027-08-09", "to": "2027-08-13"}},`,
    `  {"who": ["Bo"], "dates": {"from": "2027-08-02", "to": "2027-08-06"}, "shortest": 3}]}`,
  ])

  expect text == """
    August 2027
                 mo tu we th fr  mo tu we th fr
                  2  3  4  5  6   9 10 11 12 13
    Ann           .  .  .  -  -   #  #  #  -  -
    Bo            #  #  #  .  .   .  .  .  .  .
    spare nurse   0  0  0  0  0   0  0  0  0  0

    # on leave   . at work   - not due in   * peak week   spare: how many more could be away

    Round 1
      Ann, rank 1: granted 9 Aug to 11 Aug (3 days)
      Bo, rank 1: granted a shorter break, 2 Aug to 4 Aug (3 days)
        2 Aug to 6 Aug was blocked:
          too little nurse cover on 5 Aug to 6 Aug

    Name  Waiting since  Days granted  Days left  Peak week in 2027
    Ann   the start                 3          0  no
    Bo    the start                 3          7  no

    """
}

test "linked people get the same dates, and each pays for their own days" {
  text = report_on([
    `{"period": {"from": "2027-08-02", "to": "2027-08-20"},`,
    ` "people": [`,
    `  {"name": "Ann", "skills": ["nurse"], "balance": 4, "works": ["mon", "tue", "wed"]},`,
    `  {"name": "Bo", "skills": ["nurse"], "balance": 15}],`,
    ` "requests": [`,
    `  {"who": ["Ann", "Bo"], "dates": {"from": "2027-08-02", "to": "2027-08-13"},`,
    `   "shortest": 5},`,
    `  {"who": ["Ann", "Bo"], "dates": {"from": "2027-08-19", "to": "2027-08-20"}, "rank": 2}]}`,
  ])

  expect text == """
    August 2027
         mo tu we th fr  mo tu we th fr  mo tu we th fr
          2  3  4  5  6   9 10 11 12 13  16 17 18 19 20
    Ann   .  .  #  -  -   #  #  #  -  -   .  .  .  -  -
    Bo    .  .  #  #  #   #  #  #  #  #   .  .  .  #  #

    # on leave   . at work   - not due in   * peak week   spare: how many more could be away

    Round 1
      Ann and Bo, rank 1: granted a shorter break, 4 Aug to 13 Aug (8 days: Ann 4, Bo 8)
        2 Aug to 13 Aug was blocked:
          Ann has too little balance for 10 Aug to 11 Aug

    Round 2
      Ann and Bo, rank 2: granted 19 Aug to 20 Aug (2 days: Ann 0, Bo 2)

    Name  Waiting since  Days granted  Days left  Peak week in 2027
    Ann   the start                 4          0  no
    Bo    the start                10          5  no

    """
}

test "a plan with short days is settled, and they block only those who'd make them shorter" {
  text = report_on([
    `{"period": {"from": "2027-08-02", "to": "2027-08-13"},`,
    ` "cover": [{"skill": "nurse", "minimum": 2}, {"skill": "desk", "minimum": 1}],`,
    ` "people": [`,
    `  {"name": "Ann", "skills": ["nurse"], "balance": 10, "works": ["mon", "tue", "thu",`,
    `   "fri"]},`,
    `  {"name": "Bo", "skills": ["nurse"], "balance": 10},`,
    `  {"name": "Cy", "skills": ["nurse"], "balance": 10, "away": [{"from": "2027-07-19",`,
    `   "to": "2027-07-23"}, {"from": "2027-08-04", "to": "2027-08-04"}, {"from": "2027-08-11",`,
    `   "to": "2027-08-11"}]},`,
    `  {"name": "Di", "skills": ["desk"], "balance": 10},`,
    `  {"name": "Ed", "skills": ["desk"], "balance": 10}],`,
    ` "requests": [`,
    `  {"who": ["Ann"], "dates": {"from": "2027-08-02", "to": "2027-08-06"}},`,
    `  {"who": ["Bo"], "dates": {"from": "2027-08-09", "to": "2027-08-13"}},`,
    `  {"who": ["Di"], "dates": {"from": "2027-08-02", "to": "2027-08-06"}}]}`,
  ])

  expect text == """
    Short before any leave
      too little nurse cover on 4 Aug, 11 Aug

    August 2027
                 mo tu we th fr  mo tu we th fr
                  2  3  4  5  6   9 10 11 12 13
    Ann           #  #  -  #  #   .  .  -  .  .
    Cy            .  .  -  .  .   .  .  -  .  .
    Di            #  #  #  #  #   .  .  .  .  .
    spare nurse   0  0 -1  0  0   1  1 -1  1  1
    spare desk    0  0  0  0  0   1  1  1  1  1

    # on leave   . at work   - not due in   * peak week   spare: how many more could be away

    Round 1
      Ann, rank 1: granted 2 Aug to 6 Aug (4 days)
      Bo, rank 1: refused
        9 Aug to 13 Aug was blocked:
          too little nurse cover on 11 Aug
      Di, rank 1: granted 2 Aug to 6 Aug (5 days)

    Name  Waiting since  Days granted  Days left  Peak week in 2027
    Ann   the start                 4          6  no
    Bo    the start                 0         10  no
    Cy    the start                 0         10  no
    Di    the start                 5          5  no
    Ed    the start                 0         10  no

    """
}

test "starters and leavers are cover only while they're on the team" {
  text = report_on([
    `{"period": {"from": "2027-08-02", "to": "2027-08-13"},`,
    ` "peak_weeks": [{"from": "2027-08-02", "to": "2027-08-13"}],`,
    ` "cover": [{"skill": "nurse", "minimum": 1}],`,
    ` "people": [`,
    `  {"name": "Di", "skills": ["nurse"], "balance": 10, "first_day": "2027-08-11"},`,
    `  {"name": "Ann", "skills": ["nurse"], "balance": 10, "peak_years": [2025],`,
    `   "last_day": "2027-08-06"},`,
    `  {"name": "Bo", "skills": ["nurse"], "balance": 10, "peak_years": [2024]},`,
    `  {"name": "Cy", "skills": ["nurse"], "balance": 10, "last_day": "2027-07-30"}],`,
    ` "requests": [`,
    `  {"who": ["Di"], "dates": {"from": "2027-08-12", "to": "2027-08-13"}},`,
    `  {"who": ["Ann"], "dates": {"from": "2027-08-05", "to": "2027-08-06"}},`,
    `  {"who": ["Bo"], "dates": {"from": "2027-08-09", "to": "2027-08-13"}, "shortest": 2}]}`,
  ])

  expect text == """
    August 2027
                 mo tu we th fr  mo tu we th fr
                  2  3  4  5  6   9 10 11 12 13
                  *  *  *  *  *   *  *  *  *  *
    Di            -  -  -  -  -   -  -  .  .  .
    Ann           .  .  .  #  #   -  -  -  -  -
    Bo            .  .  .  .  .   .  .  #  #  #
    spare nurse   1  1  1  0  0   0  0  0  0  0

    # on leave   . at work   - not due in   * peak week   spare: how many more could be away

    Round 1
      Bo, rank 1: granted a shorter break, 11 Aug to 13 Aug (3 days)
        9 Aug to 13 Aug was blocked:
          too little nurse cover on 9 Aug to 10 Aug
      Ann, rank 1: granted 5 Aug to 6 Aug (2 days)
      Di, rank 1: refused
        12 Aug to 13 Aug was blocked:
          too little nurse cover on 12 Aug to 13 Aug

    Name  Waiting since  Days granted  Days left  Peak week in 2027
    Di    2026                      0         10  no
    Ann   2025                      2          8  yes
    Bo    2024                      3          7  yes
    Cy    the start                 0         10  no

    """
}

test "going on, and a peak week, count only the days on which someone is due in" {
  text = report_on([
    `{"period": {"from": "2027-08-02", "to": "2027-08-20"},`,
    ` "peak_weeks": [{"from": "2027-08-05", "to": "2027-08-06"}],`,
    ` "people": [`,
    `  {"name": "Ann", "skills": ["nurse"], "balance": 6, "works": ["mon", "tue", "wed"],`,
    `   "peak_years": [2021]},`,
    `  {"name": "Bo", "skills": ["nurse"], "balance": 10, "peak_years": [2026]}],`,
    ` "requests": [`,
    `  {"who": ["Bo"], "dates": {"from": "2027-08-19", "to": "2027-08-20"}},`,
    `  {"who": ["Ann", "Bo"], "dates": {"from": "2027-08-05", "to": "2027-08-11"}, "rank": 2},`,
    `  {"who": ["Ann"], "dates": {"from": "2027-08-02", "to": "2027-08-06"}, "rank": 3}]}`,
  ])

  expect text == """
    August 2027
         mo tu we th fr  mo tu we th fr  mo tu we th fr
          2  3  4  5  6   9 10 11 12 13  16 17 18 19 20
                   *  *
    Ann   #  #  #  -  -   #  #  #  -  -   .  .  .  -  -
    Bo    .  .  .  #  #   #  #  #  .  .   .  .  .  #  #

    # on leave   . at work   - not due in   * peak week   spare: how many more could be away

    Round 1
      Ann, rank 3: granted 2 Aug to 4 Aug (3 days)
      Bo, rank 1: granted 19 Aug to 20 Aug (2 days)

    Round 2
      Ann and Bo, rank 2: granted 5 Aug to 11 Aug (5 days: Ann 3, Bo 5)

    Name  Waiting since  Days granted  Days left  Peak week in 2027
    Ann   2021                      6          0  no
    Bo    2026                      7          3  yes

    """
}

test "a shorter break skips the days on which its person isn't due in" {
  text = report_on([
    `{"period": {"from": "2027-08-02", "to": "2027-08-20"},`,
    ` "cover": [{"skill": "nurse", "minimum": 1}],`,
    ` "people": [`,
    `  {"name": "Bo", "skills": ["nurse"], "balance": 10, "peak_years": [2020]},`,
    `  {"name": "Ann", "skills": ["nurse"], "balance": 10, "works": ["mon", "tue", "wed"],`,
    `   "peak_years": [2025]}],`,
    ` "requests": [`,
    `  {"who": ["Bo"], "dates": {"from": "2027-08-09", "to": "2027-08-10"}},`,
    `  {"who": ["Ann"], "dates": {"from": "2027-08-05", "to": "2027-08-13"}, "shortest": 2},`,
    `  {"who": ["Ann"], "dates": {"from": "2027-08-05", "to": "2027-08-20"}, "rank": 2,`,
    `   "shortest": 4}]}`,
  ])

  expect text == """
    August 2027
                 mo tu we th fr  mo tu we th fr  mo tu we th fr
                  2  3  4  5  6   9 10 11 12 13  16 17 18 19 20
    Bo            .  .  .  .  .   #  #  .  .  .   .  .  .  .  .
    Ann           .  .  .  -  -   .  .  #  -  -   #  #  #  -  -
    spare nurse   1  1  1  0  0   0  0  0  0  0   0  0  0  0  0

    # on leave   . at work   - not due in   * peak week   spare: how many more could be away

    Round 1
      Bo, rank 1: granted 9 Aug to 10 Aug (2 days)
      Ann, rank 1: refused, and no break of 2 days fits either
        9 Aug to 11 Aug was blocked:
          too little nurse cover on 9 Aug to 10 Aug
      Ann, rank 2: granted a shorter break, 11 Aug to 18 Aug (4 days)
        9 Aug to 18 Aug was blocked:
          too little nurse cover on 9 Aug to 10 Aug

    Name  Waiting since  Days granted  Days left  Peak week in 2027
    Bo    2020                      2          8  no
    Ann   2025                      4          6  no

    """
}

test "a fallback with no day due in is rejected" {
  text = report_on([
    `{"period": {"from": "2027-08-02", "to": "2027-08-13"},`,
    ` "people": [`,
    `  {"name": "Bo", "skills": ["nurse"], "balance": 10},`,
    `  {"name": "Ann", "skills": ["nurse"], "balance": 10, "works": ["mon", "tue", "wed"]}],`,
    ` "requests": [`,
    `  {"who": ["Ann"], "dates": {"from": "2027-08-02", "to": "2027-08-04"},`,
    `   "fallbacks": [{"from": "2027-08-05", "to": "2027-08-06"}]}]}`,
  ])

  expect text == "rejected: 2027-08-05 to 2027-08-06 has no working day on which Ann is due in"
}

test "a request that runs past someone's last day is rejected" {
  text = report_on([
    `{"period": {"from": "2027-08-02", "to": "2027-08-13"},`,
    ` "people": [`,
    `  {"name": "Ann", "skills": ["nurse"], "balance": 10},`,
    `  {"name": "Bo", "skills": ["nurse"], "balance": 10, "last_day": "2027-08-11"}],`,
    ` "requests": [`,
    `  {"who": ["Ann", "Bo"], "dates": {"from": "2027-08-09", "to": "2027-08-13"}}]}`,
  ])

  expect text == "rejected: Bo asks for leave on 2027-08-12, after their last day"
}

test "a couple is refused a shorter break that falls in one partner's absence" {
  text = report_on([
    `{"period": {"from": "2027-08-02", "to": "2027-08-13"},`,
    ` "peak_weeks": [{"from": "2027-08-02", "to": "2027-08-06"}],`,
    ` "cover": [{"skill": "nurse", "minimum": 1}],`,
    ` "people": [`,
    `  {"name": "Ann", "skills": ["nurse"], "balance": 20, "peak_years": [2020],`,
    `   "away": [{"from": "2027-08-02", "to": "2027-08-06"}]},`,
    `  {"name": "Bo", "skills": [], "balance": 20, "peak_years": [2021]},`,
    `  {"name": "Cy", "skills": ["nurse"], "balance": 20, "peak_years": [2026]}],`,
    ` "requests": [`,
    `  {"who": ["Cy"], "dates": {"from": "2027-08-09", "to": "2027-08-13"}, "promised": true},`,
    `  {"who": ["Ann", "Bo"], "dates": {"from": "2027-08-02", "to": "2027-08-13"},`,
    `   "shortest": 5}]}`,
  ])

  expect text == """
    August 2027
                 mo tu we th fr  mo tu we th fr
                  2  3  4  5  6   9 10 11 12 13
                  *  *  *  *  *
    Ann           -  -  -  -  -   .  .  .  .  .
    Cy            .  .  .  .  .   #  #  #  #  #
    spare nurse   0  0  0  0  0   0  0  0  0  0

    # on leave   . at work   - not due in   * peak week   spare: how many more could be away

    Promised
      Cy: granted 9 Aug to 13 Aug (5 days)

    Round 1
      Ann and Bo, rank 1: refused, and no break of 5 days fits either
        2 Aug to 13 Aug was blocked:
          too little nurse cover on 9 Aug to 13 Aug

    Name  Waiting since  Days granted  Days left  Peak week in 2027
    Ann   2020                      0         20  no
    Bo    2021                      0         20  no
    Cy    2026                      5         15  no

    """
}

test "a couple's shorter break is the longest with enough days on which neither is away" {
  text = report_on([
    `{"period": {"from": "2027-08-02", "to": "2027-08-20"},`,
    ` "peak_weeks": [{"from": "2027-08-02", "to": "2027-08-06"}],`,
    ` "cover": [{"skill": "nurse", "minimum": 1}],`,
    ` "people": [`,
    `  {"name": "Ann", "skills": ["nurse"], "balance": 20, "peak_years": [2020],`,
    `   "away": [{"from": "2027-08-02", "to": "2027-08-06"}, {"from": "2027-08-18", "to": "2027-08-18"}]},`,
    `  {"name": "Bo", "skills": [], "balance": 20, "peak_years": [2021]},`,
    `  {"name": "Cy", "skills": ["nurse"], "balance": 20, "peak_years": [2026]}],`,
    ` "requests": [`,
    `  {"who": ["Cy"], "dates": {"from": "2027-08-11", "to": "2027-08-13"}, "promised": true},`,
    `  {"who": ["Ann", "Bo"], "dates": {"from": "2027-08-02", "to": "2027-08-20"},`,
    `   "shortest": 4}]}`,
  ])

  expect text == """
    August 2027
                 mo tu we th fr  mo tu we th fr  mo tu we th fr
                  2  3  4  5  6   9 10 11 12 13  16 17 18 19 20
                  *  *  *  *  *
    Ann           -  -  -  -  -   .  .  .  .  .   #  #  -  #  #
    Bo            .  .  .  .  .   .  .  .  .  .   #  #  #  #  #
    Cy            .  .  .  .  .   .  .  #  #  #   .  .  .  .  .
    spare nurse   0  0  0  0  0   1  1  0  0  0   0  0  0  0  0

    # on leave   . at work   - not due in   * peak week   spare: how many more could be away

    Promised
      Cy: granted 11 Aug to 13 Aug (3 days)

    Round 1
      Ann and Bo, rank 1: granted a shorter break, 16 Aug to 20 Aug (5 days: Ann 4, Bo 5)
        2 Aug to 20 Aug was blocked:
          too little nurse cover on 11 Aug to 13 Aug

    Name  Waiting since  Days granted  Days left  Peak week in 2027
    Ann   2020                      4         16  no
    Bo    2021                      5         15  no
    Cy    2026                      3         17  no

    """
}
