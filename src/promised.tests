// Whole plans with promised leave, from their JSON to their report.
import ./due_in { report_on }

test "a promise is kept ahead of a colleague who has waited longer" {
  text = report_on([
    `{"period": {"from": "2027-08-02", "to": "2027-08-13"},`,
    ` "peak_weeks": [{"from": "2027-08-02", "to": "2027-08-06"}],`,
    ` "cover": [{"skill": "nurse", "minimum": 1}],`,
    ` "people": [`,
    `  {"name": "Ann", "skills": ["nurse"], "balance": 10, "peak_years": [2022]},`,
    `  {"name": "Bo", "skills": ["nurse"], "balance": 10, "peak_years": [2026]}],`,
    ` "requests": [`,
    `  {"who": ["Ann"], "dates": {"from": "2027-08-02", "to": "2027-08-06"},`,
    `   "fallbacks": [{"from": "2027-08-09", "to": "2027-08-13"}]},`,
    `  {"who": ["Bo"], "dates": {"from": "2027-08-02", "to": "2027-08-06"}, "promised": true}]}`,
  ])

  expect text == """
    August 2027
                 mo tu we th fr  mo tu we th fr
                  2  3  4  5  6   9 10 11 12 13
                  *  *  *  *  *
    Ann           .  .  .  .  .   #  #  #  #  #
    Bo            #  #  #  #  #   .  .  .  .  .
    spare nurse   0  0  0  0  0   0  0  0  0  0

    # on leave   . at work   * peak week   spare: how many more could be away

    Promised
      Bo: granted 2 Aug to 6 Aug (5 days)

    Round 1
      Ann, rank 1: granted a fallback, 9 Aug to 13 Aug (5 days)
        2 Aug to 6 Aug was blocked:
          too little nurse cover on 2 Aug to 6 Aug

    Name  Waiting since  Days granted  Days left  Peak week in 2027
    Ann   2022                      5          5  no
    Bo    2026                      5          5  yes

    """
}

test "a promised day of a peak week sends someone to the back of round 1" {
  text = report_on([
    `{"period": {"from": "2027-08-02", "to": "2027-08-13"},`,
    ` "peak_weeks": [{"from": "2027-08-02", "to": "2027-08-13"}],`,
    ` "cover": [{"skill": "nurse", "minimum": 1}],`,
    ` "people": [`,
    `  {"name": "Ann", "skills": ["nurse"], "balance": 10, "peak_years": [2022]},`,
    `  {"name": "Bo", "skills": ["nurse"], "balance": 10, "peak_years": [2026]}],`,
    ` "requests": [`,
    `  {"who": ["Ann"], "dates": {"from": "2027-08-02", "to": "2027-08-02"}, "promised": true},`,
    `  {"who": ["Ann"], "dates": {"from": "2027-08-09", "to": "2027-08-13"}},`,
    `  {"who": ["Bo"], "dates": {"from": "2027-08-09", "to": "2027-08-13"}}]}`,
  ])

  expect text == """
    August 2027
                 mo tu we th fr  mo tu we th fr
                  2  3  4  5  6   9 10 11 12 13
                  *  *  *  *  *   *  *  *  *  *
    Ann           #  .  .  .  .   .  .  .  .  .
    Bo            .  .  .  .  .   #  #  #  #  #
    spare nurse   0  1  1  1  1   0  0  0  0  0

    # on leave   . at work   * peak week   spare: how many more could be away

    Promised
      Ann: granted 2 Aug (1 day)

    Round 1
      Bo, rank 1: granted 9 Aug to 13 Aug (5 days)
      Ann, rank 1: refused
        9 Aug to 13 Aug was blocked:
          too little nurse cover on 9 Aug to 13 Aug

    Name  Waiting since  Days granted  Days left  Peak week in 2027
    Ann   2022                      1          9  yes
    Bo    2026                      5          5  yes

    """
}

test "promises go as they're listed, and spend balance but no turn" {
  text = report_on([
    `{"period": {"from": "2027-08-02", "to": "2027-08-13"},`,
    ` "peak_weeks": [{"from": "2027-08-09", "to": "2027-08-13"}],`,
    ` "cover": [{"skill": "nurse", "minimum": 1}],`,
    ` "people": [`,
    `  {"name": "Ann", "skills": ["nurse"], "balance": 7, "peak_years": [2022]},`,
    `  {"name": "Bo", "skills": ["nurse"], "balance": 10, "peak_years": [2026]}],`,
    ` "requests": [`,
    `  {"who": ["Ann"], "dates": {"from": "2027-08-09", "to": "2027-08-13"}, "shortest": 2},`,
    `  {"who": ["Ann"], "dates": {"from": "2027-08-05", "to": "2027-08-06"}, "rank": 3,`,
    `   "promised": true},`,
    `  {"who": ["Ann"], "dates": {"from": "2027-08-02", "to": "2027-08-03"}, "rank": 2,`,
    `   "promised": true},`,
    `  {"who": ["Bo"], "dates": {"from": "2027-08-09", "to": "2027-08-13"}, "shortest": 2}]}`,
  ])

  expect text == """
    August 2027
                 mo tu we th fr  mo tu we th fr
                  2  3  4  5  6   9 10 11 12 13
                                  *  *  *  *  *
    Ann           #  #  .  #  #   #  #  #  .  .
    Bo            .  .  .  .  .   .  .  .  #  #
    spare nurse   0  0  1  0  0   0  0  0  0  0

    # on leave   . at work   * peak week   spare: how many more could be away

    Promised
      Ann: granted 5 Aug to 6 Aug (2 days)
      Ann: granted 2 Aug to 3 Aug (2 days)

    Round 1
      Ann, rank 1: granted a shorter break, 9 Aug to 11 Aug (3 days)
        9 Aug to 13 Aug was blocked:
          Ann has too little balance for 12 Aug to 13 Aug
      Bo, rank 1: granted a shorter break, 12 Aug to 13 Aug (2 days)
        9 Aug to 13 Aug was blocked:
          too little nurse cover on 9 Aug to 11 Aug

    Name  Waiting since  Days granted  Days left  Peak week in 2027
    Ann   2022                      7          0  yes
    Bo    2026                      2          8  yes

    """
}

test "a promise may be linked, and a plan may have nothing else" {
  text = report_on([
    `{"period": {"from": "2027-08-02", "to": "2027-08-13"},`,
    ` "cover": [{"skill": "nurse", "minimum": 1}],`,
    ` "people": [`,
    `  {"name": "Ann", "skills": ["nurse"], "balance": 10, "works": ["mon", "tue", "wed"]},`,
    `  {"name": "Bo", "skills": ["nurse"], "balance": 10},`,
    `  {"name": "Cy", "skills": ["nurse"], "balance": 10, "peak_years": [2026]}],`,
    ` "requests": [`,
    `  {"who": ["Cy"], "dates": {"from": "2027-08-02", "to": "2027-08-06"}, "promised": true},`,
    `  {"who": ["Ann", "Bo"], "dates": {"from": "2027-08-09", "to": "2027-08-13"},`,
    `   "promised": true}]}`,
  ])

  expect text == """
    August 2027
                 mo tu we th fr  mo tu we th fr
                  2  3  4  5  6   9 10 11 12 13
    Ann           .  .  .  -  -   #  #  #  -  -
    Bo            .  .  .  .  .   #  #  #  #  #
    Cy            #  #  #  #  #   .  .  .  .  .
    spare nurse   1  1  1  0  0   0  0  0  0  0

    # on leave   . at work   - not due in   * peak week   spare: how many more could be away

    Promised
      Cy: granted 2 Aug to 6 Aug (5 days)
      Ann and Bo: granted 9 Aug to 13 Aug (5 days: Ann 3, Bo 5)

    Name  Waiting since  Days granted  Days left  Peak week in 2027
    Ann   the start                 3          7  no
    Bo    the start                 5          5  no
    Cy    2026                      5          5  no

    """
}

test "a request with promised false is an ordinary one" {
  text = report_on([
    `{"period": {"from": "2027-08-02", "to": "2027-08-13"},`,
    ` "peak_weeks": [{"from": "2027-08-02", "to": "2027-08-06"}],`,
    ` "cover": [{"skill": "nurse", "minimum": 1}],`,
    ` "people": [`,
    `  {"name": "Ann", "skills": ["nurse"], "balance": 10, "peak_years": [2022]},`,
    `  {"name": "Bo", "skills": ["nurse"], "balance": 10, "peak_years": [2026]}],`,
    ` "requests": [`,
    `  {"who": ["Bo"], "dates": {"from": "2027-08-02", "to": "2027-08-06"},`,
    `   "fallbacks": [{"from": "2027-08-09", "to": "2027-08-13"}], "promised": false},`,
    `  {"who": ["Ann"], "dates": {"from": "2027-08-02", "to": "2027-08-06"}}]}`,
  ])

  expect text == """
    August 2027
                 mo tu we th fr  mo tu we th fr
                  2  3  4  5  6   9 10 11 12 13
                  *  *  *  *  *
    Ann           #  #  #  #  #   .  .  .  .  .
    Bo            .  .  .  .  .   #  #  #  #  #
    spare nurse   0  0  0  0  0   0  0  0  0  0

    # on leave   . at work   * peak week   spare: how many more could be away

    Round 1
      Ann, rank 1: granted 2 Aug to 6 Aug (5 days)
      Bo, rank 1: granted a fallback, 9 Aug to 13 Aug (5 days)
        2 Aug to 6 Aug was blocked:
          too little nurse cover on 2 Aug to 6 Aug

    Name  Waiting since  Days granted  Days left  Peak week in 2027
    Ann   2022                      5          5  yes
    Bo    2026                      5          5  no

    """
}

test "a promise with a fallback is rejected" {
  text = report_on([
    `{"period": {"from": "2027-08-02", "to": "2027-08-13"},`,
    ` "cover": [{"skill": "nurse", "minimum": 1}],`,
    ` "people": [`,
    `  {"name": "Ann", "skills": ["nurse"], "balance": 10},`,
    `  {"name": "Bo", "skills": ["nurse"], "balance": 10}],`,
    ` "requests": [`,
    `  {"who": ["Bo"], "dates": {"from": "2027-08-02", "to": "2027-08-06"},`,
    `   "fallbacks": [{"from": "2027-08-09", "to": "2027-08-13"}], "promised": true}]}`,
  ])

  expect text == "rejected: a promise to Bo can't have a fallback or a shortest"
}

test "a promise with a shortest is rejected" {
  text = report_on([
    `{"period": {"from": "2027-08-02", "to": "2027-08-13"},`,
    ` "cover": [{"skill": "nurse", "minimum": 1}],`,
    ` "people": [`,
    `  {"name": "Ann", "skills": ["nurse"], "balance": 10},`,
    `  {"name": "Bo", "skills": ["nurse"], "balance": 10}],`,
    ` "requests": [`,
    `  {"who": ["Ann"], "dates": {"from": "2027-08-02", "to": "2027-08-06"}, "shortest": 3,`,
    `   "promised": true}]}`,
  ])

  expect text == "rejected: a promise to Ann can't have a fallback or a shortest"
}

test "a promise skips the days of earlier ones, and is blocked if none is left" {
  text = report_on([
    `{"period": {"from": "2027-08-02", "to": "2027-08-13"},`,
    ` "peak_weeks": [{"from": "2027-08-02", "to": "2027-08-06"}],`,
    ` "cover": [{"skill": "nurse", "minimum": 1}],`,
    ` "people": [`,
    `  {"name": "Ann", "skills": ["nurse"], "balance": 10, "peak_years": [2020]},`,
    `  {"name": "Bo", "skills": ["nurse"], "balance": 20, "peak_years": [2026]}],`,
    ` "requests": [`,
    `  {"who": ["Ann"], "dates": {"from": "2027-08-02", "to": "2027-08-09"}, "promised": true},`,
    `  {"who": ["Ann"], "dates": {"from": "2027-08-09", "to": "2027-08-13"}, "promised": true},`,
    `  {"who": ["Ann"], "dates": {"from": "2027-08-03", "to": "2027-08-04"}, "promised": true},`,
    `  {"who": ["Bo"], "dates": {"from": "2027-08-10", "to": "2027-08-13"}}]}`,
  ])

  expect text == """
    August 2027
                 mo tu we th fr  mo tu we th fr
                  2  3  4  5  6   9 10 11 12 13
                  *  *  *  *  *
    Ann           #  #  #  #  #   #  #  #  #  #
    spare nurse   0  0  0  0  0   0  0  0  0  0

    # on leave   . at work   * peak week   spare: how many more could be away

    Promised
      Ann: granted 2 Aug to 9 Aug (6 days)
      Ann: granted 10 Aug to 13 Aug (4 days)
      Ann: refused
        3 Aug to 4 Aug was blocked:
          Ann is already on leave on 3 Aug to 4 Aug

    Round 1
      Bo, rank 1: refused
        10 Aug to 13 Aug was blocked:
          too little nurse cover on 10 Aug to 13 Aug

    Name  Waiting since  Days granted  Days left  Peak week in 2027
    Ann   2020                     10          0  yes
    Bo    2026                      0         20  no

    """
}

test "a request skips a promised day, but leave from the rounds still blocks it" {
  text = report_on([
    `{"period": {"from": "2027-08-02", "to": "2027-08-13"},`,
    ` "peak_weeks": [{"from": "2027-08-02", "to": "2027-08-06"}],`,
    ` "cover": [{"skill": "nurse", "minimum": 1}],`,
    ` "people": [`,
    `  {"name": "Ann", "skills": ["nurse"], "balance": 10, "peak_years": [2020]},`,
    `  {"name": "Bo", "skills": ["nurse"], "balance": 20, "peak_years": [2026]}],`,
    ` "requests": [`,
    `  {"who": ["Ann"], "dates": {"from": "2027-08-04", "to": "2027-08-04"}, "promised": true},`,
    `  {"who": ["Ann"], "dates": {"from": "2027-08-02", "to": "2027-08-06"}, "shortest": 3},`,
    `  {"who": ["Ann"], "dates": {"from": "2027-08-04", "to": "2027-08-10"}, "rank": 2}]}`,
  ])

  expect text == """
    August 2027
                 mo tu we th fr  mo tu we th fr
                  2  3  4  5  6   9 10 11 12 13
                  *  *  *  *  *
    Ann           #  #  #  #  #   .  .  .  .  .
    spare nurse   0  0  0  0  0   1  1  1  1  1

    # on leave   . at work   * peak week   spare: how many more could be away

    Promised
      Ann: granted 4 Aug (1 day)

    Round 1
      Ann, rank 1: granted 2 Aug to 6 Aug (4 days)

    Round 2
      Ann, rank 2: refused
        5 Aug to 10 Aug was blocked:
          Ann is already on leave on 5 Aug to 6 Aug

    Name  Waiting since  Days granted  Days left  Peak week in 2027
    Ann   2020                      5          5  yes
    Bo    2026                      0         20  no

    """
}

test "a promised day is one of a request's days if a partner needs it" {
  text = report_on([
    `{"period": {"from": "2027-08-02", "to": "2027-08-13"},`,
    ` "peak_weeks": [{"from": "2027-08-02", "to": "2027-08-06"}],`,
    ` "cover": [{"skill": "nurse", "minimum": 1}],`,
    ` "people": [`,
    `  {"name": "Ann", "skills": ["nurse"], "balance": 5, "peak_years": [2020]},`,
    `  {"name": "Bo", "skills": [], "balance": 10, "peak_years": [2021]},`,
    `  {"name": "Cy", "skills": ["nurse"], "balance": 20, "peak_years": [2026]}],`,
    ` "requests": [`,
    `  {"who": ["Ann"], "dates": {"from": "2027-08-03", "to": "2027-08-04"}, "promised": true},`,
    `  {"who": ["Cy"], "dates": {"from": "2027-08-09", "to": "2027-08-13"}, "promised": true},`,
    `  {"who": ["Ann", "Bo"], "dates": {"from": "2027-08-02", "to": "2027-08-13"},`,
    `   "shortest": 5}]}`,
  ])

  expect text == """
    August 2027
                 mo tu we th fr  mo tu we th fr
                  2  3  4  5  6   9 10 11 12 13
                  *  *  *  *  *
    Ann           #  #  #  #  #   .  .  .  .  .
    Bo            #  #  #  #  #   .  .  .  .  .
    Cy            .  .  .  .  .   #  #  #  #  #
    spare nurse   0  0  0  0  0   0  0  0  0  0

    # on leave   . at work   * peak week   spare: how many more could be away

    Promised
      Ann: granted 3 Aug to 4 Aug (2 days)
      Cy: granted 9 Aug to 13 Aug (5 days)

    Round 1
      Ann and Bo, rank 1: granted a shorter break, 2 Aug to 6 Aug (5 days: Ann 3, Bo 5)
        2 Aug to 13 Aug was blocked:
          too little nurse cover on 9 Aug to 13 Aug
          Ann has too little balance for 9 Aug to 13 Aug

    Name  Waiting since  Days granted  Days left  Peak week in 2027
    Ann   2020                      5          0  yes
    Bo    2021                      5          5  yes
    Cy    2026                      5         15  no

    """
}
