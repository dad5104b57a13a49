import ./plan { Person, Plan }
import ./samples { ask, cover, date, dates, nurse, promise, report_on }

test "equal waits go by the peak week before, and then by the order of the people" {
  plan = Plan {
    period: dates(2, 13),
    peak_weeks: [dates(2, 6)],
    cover: [cover("nurse", 2)],
    people: [
      Person { ..nurse("Ann"), peak_years: [2025, 2023] },
      Person { name: "Bo", skills: ["Nurse "], balance: 20, peak_years: [2022, 2025] },
      Person { ..nurse("Cy"), joined: 2026 },
      Person { ..nurse("Di"), peak_years: [2025, 2022] },
    ],
    requests: [ask(["ANN"], 2, 6), ask(["di"], 2, 6), ask(["bo"], 2, 6), ask(["Cy"], 2, 6)],
  }

  expect report_on(plan) == """
    August 2027
                 mo tu we th fr  mo tu we th fr
                  2  3  4  5  6   9 10 11 12 13
                  *  *  *  *  *
    Bo            #  #  #  #  #   .  .  .  .  .
    Cy            #  #  #  #  #   .  .  .  .  .
    spare nurse   0  0  0  0  0   2  2  2  2  2

    # on leave   . at work   * peak week   spare: how many more could be away

    Round 1
      Cy, rank 1: granted 2 Aug to 6 Aug (5 days)
      Bo, rank 1: granted 2 Aug to 6 Aug (5 days)
      Di, rank 1: refused
        2 Aug to 6 Aug was blocked:
          too little nurse cover on 2 Aug to 6 Aug
      Ann, rank 1: refused
        2 Aug to 6 Aug was blocked:
          too little nurse cover on 2 Aug to 6 Aug

    Name  Waiting since  Days granted  Days left  Peak week in 2027
    Ann   2025                      0         20  no
    Bo    2025                      5         15  yes
    Cy    2025                      5         15  yes
    Di    2025                      0         20  no

    """
}

test "a first day is taken as written, even before the year 1000" {
  plan = Plan {
    period: dates(2, 6),
    peak_weeks: [dates(2, 6)],
    cover: [cover("nurse", 1)],
    people: [
      Person { ..nurse("Ann"), peak_years: [2015] },
      Person { ..nurse("Bo"), first_day: date(26, 3, 1) },
    ],
    requests: [ask(["Ann"], 2, 6), ask(["Bo"], 2, 6)],
  }

  expect report_on(plan) == """
    August 2027
                 mo tu we th fr
                  2  3  4  5  6
                  *  *  *  *  *
    Bo            #  #  #  #  #
    spare nurse   0  0  0  0  0

    # on leave   . at work   * peak week   spare: how many more could be away

    Round 1
      Bo, rank 1: granted 2 Aug to 6 Aug (5 days)
      Ann, rank 1: refused
        2 Aug to 6 Aug was blocked:
          too little nurse cover on 2 Aug to 6 Aug

    Name  Waiting since  Days granted  Days left  Peak week in 2027
    Ann   2015                      0         20  no
    Bo    25                        5         15  yes

    """
}

test "a promised day of a peak week sends someone to the back of round 1" {
  plan = Plan {
    period: dates(2, 13),
    peak_weeks: [dates(2, 13)],
    cover: [cover("nurse", 1)],
    people: [
      Person { ..nurse("Ann", balance: 10), peak_years: [2022] },
      Person { ..nurse("Bo", balance: 10), peak_years: [2026] },
    ],
    requests: [promise(["Ann"], 2, 2), ask(["Ann"], 9, 13), ask(["Bo"], 9, 13)],
  }

  expect report_on(plan) == """
    August 2027
                 mo tu we th fr  mo tu we th fr
                  2  3  4  5  6   9 10 11 12 13
                  *  *  *  *  *   *  *  *  *  *
    Ann           #  .  .  .  .   .  .  .  .  .
    Bo            .  .  .  .  .   #  #  #  #  #
    spare nurse   0  1  1  1  1   0  0  0  0  0

    # on leave   . at work   * peak week   spare: how many more could be away

    Promised
      Ann: granted 2 Aug (1 day)

    Round 1
      Bo, rank 1: granted 9 Aug to 13 Aug (5 days)
      Ann, rank 1: refused
        9 Aug to 13 Aug was blocked:
          too little nurse cover on 9 Aug to 13 Aug

    Name  Waiting since  Days granted  Days left  Peak week in 2027
    Ann   2022                      1          9  yes
    Bo    2026                      5          5  yes

    """
}
