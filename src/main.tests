// These tests run the real main on a simulated machine.
import json
import system { FakeEnv, FakeLog, FakeStdin, FakeStdout }
import tasks
import server/scenarios { CommandResult, run_command, start_command }
import ./plan { Person }
import ./samples { ask, cover, dates, nurse, promise }

const clinic: Str = embed "../examples/clinic.json"
const clinic_report: Str = embed "../examples/clinic.txt"

fn with_tool(scene: fn()) {
  scenarios.run(main, autostart: false, files: [("clinic.json", clinic)], scene)
}

fn rejected(message: Str) -> CommandResult {
  CommandResult { exit_code: 1, stderr: "vacation-rounds: {message}\n" }
}

test "the example is settled, from a file or from standard input" with scenarios {
  with_tool(() => {
    expect run_command("clinic.json") == CommandResult { stdout: clinic_report }
    expect run_command("", input: clinic) == CommandResult { stdout: clinic_report }
  })
}

test "a mistake in a plan is named, and nothing is settled" with scenarios {
  with_tool(() => {
    expect run_command("", input: clinic.replace(`["Bo", "Flo"]`, `["Bo", "Flow"]`))
      == rejected("a request names Flow, who isn't on the team")
    expect run_command("", input: clinic.replace(`["Bo", "Flo"]`, "[]"))
      == rejected(`"requests[1].who": needs at least one name`)
    expect run_command("", input: clinic.replace("2027-08-09", "2027-08-19"))
      == rejected(`"requests[3].dates": ends before it starts`)
    expect run_command("", input: clinic.replace("2027-08-09", "2026-08-09"))
      == rejected("2026-08-09 to 2027-08-13 isn't within the period")
  })
}

test "each way for a plan to disagree with itself has its own message" with scenarios {
  with_tool(() => {
    for (right, wrong, message) in [
      (`"name": "Cy"`, `"name": " ann"`, "two people are named  ann"),
      ("[2025]", "[2027]", "Cy's peak_years has 2027, which isn't an earlier year"),
      ("[2025]", "[25]", "Cy's peak_years has 25, which isn't a four-digit year"),
      (`"joined": 2025`, `"joined": -2`, "Di's joined has -2, which isn't a four-digit year"),
      (`"joined": 2025`, `"joined": 20250`, "Di joins after the period has ended"),
      (`"joined": 2025`, `"joined": 2028`, "Di joins after the period has ended"),
      (`"joined"`, `"first_day": "2025-03-01", "joined"`, "Di has both joined and first_day"),
      (`"joined"`, `"last_day": "2024-12-31", "joined"`, "Di's last_day is before joining"),
      (`"joined"`, `"works": [], "joined"`, "Di's works has no days"),
      (
        `"joined"`,
        `"works": ["sat"], "joined"`,
        "Di's works has sat, which isn't one of the workdays",
      ),
      (
        `"minimum": 2`,
        `"minimum": 5`,
        "nurse has a minimum of 5, but the team has 4 with that skill",
      ),
      (`["mon"]`, `["sun"]`, "a minimum for nurse names sun, which isn't one of the workdays"),
      (`["mon"]`, "[]", "a minimum for nurse applies to no working day of the period"),
      (`["Bo", "Flo"]`, `["Bo", "BO"]`, "a request names BO twice"),
      (
        `23", "to": "2027-08-31`,
        `28", "to": "2027-08-30`,
        "2027-08-28 to 2027-08-30 has no working day on which Di is due in",
      ),
    ] {
      expect run_command("", input: clinic.replace(right, wrong)) == rejected(message)
    }
  })
}

// Needs a nurse on Wednesday and Saturday, and its one nurse asks for Thursday to Saturday.
fn saturday_plan(more_fields: Str) -> Text {
  `{"period": {"from": "2027-08-02", "to": "2027-08-08"},`
    + more_fields
    + `"cover": [{"skill": "nurse", "minimum": 1, "weekdays": ["wed", "sat"]}],`
    + `"people": [{"name": "Ann", "skills": ["nurse"], "balance": 5}],`
    + `"requests": [{"who": ["Ann"], "dates": {"from": "2027-08-05", "to": "2027-08-07"}}]}`
}

test "a minimum for a day that isn't a workday is rejected" with scenarios {
  with_tool(() => {
    expect run_command("", input: saturday_plan(""))
      == rejected("a minimum for nurse names sat, which isn't one of the workdays")
  })
}

test "a minimum for a workday is kept, even if a holiday takes its other day" with scenarios {
  plan = saturday_plan(
    `"workdays": ["mon", "tue", "wed", "thu", "fri", "sat"], "holidays": ["2027-08-04"],`
  )

  expected = """
    No leave was granted.

    Round 1
      Ann, rank 1: refused
        5 Aug to 7 Aug was blocked:
          too little nurse cover on 7 Aug

    Name  Waiting since  Days granted  Days left  Peak week in 2027
    Ann   the start                 0          5  no

    """
  with_tool(() => {
    expect run_command("", input: plan) == CommandResult { stdout: expected }
  })
}

test "a plan that needs someone before they join says when" with scenarios {
  with_tool(() => {
    winter = clinic
      .replace("2027-07-01", "2026-12-31")
      .replace("2026, 2024", "2024")
      .replace("[2026]", "[2025]")
      .replace(`"joined": 2025`, `"joined": 2027`)
    expect run_command("", input: winter.replace("2027-08-09", "2026-12-31"))
      == rejected("Di asks for leave on 2026-12-31, before joining")

    short = run_command("", input: winter.replace(`"minimum": 1`, `"minimum": 3`))
    expect short.exit_code == 0
    expect short.stdout.starts_with(
      "Short before any leave\n  too little reception cover on 31 Dec\n\n"
    )
  })
}

test "refused promises are reported, and still exit with 0" with scenarios {
  plan = Plan {
    period: dates(2, 13),
    peak_weeks: [dates(2, 6)],
    cover: [cover("nurse", 1)],
    people: [
      Person { ..nurse("Ann"), peak_years: [2020] },
      Person { ..nurse("Bo"), peak_years: [2026], away: [dates(4, 4)] },
      Person { name: "Cy", balance: 4, peak_years: [2025] },
    ],
    requests: [promise(["Ann"], 2, 6), promise(["Cy"], 9, 13), ask(["Bo"], 2, 6)],
  }

  expected = """
    August 2027
                 mo tu we th fr  mo tu we th fr
                  2  3  4  5  6   9 10 11 12 13
                  *  *  *  *  *
    Bo            #  #  -  #  #   .  .  .  .  .
    spare nurse   0  0  0  0  0   1  1  1  1  1

    # on leave   . at work   - not due in   * peak week   spare: how many more could be away

    Promised
      Ann: refused
        2 Aug to 6 Aug was blocked:
          too little nurse cover on 4 Aug
      Cy: refused
        9 Aug to 13 Aug was blocked:
          Cy has too little balance for 13 Aug

    Round 1
      Bo, rank 1: granted 2 Aug to 6 Aug (4 days)

    Name  Waiting since  Days granted  Days left  Peak week in 2027
    Ann   2020                      0         20  no
    Bo    2026                      4         16  yes
    Cy    2025                      0          4  no

    """
  with_tool(() => {
    expect run_command("", input: json.encode(plan)) == CommandResult { stdout: expected }
  })
}

test "of several mistakes, only one is reported" with scenarios {
  plan = Plan {
    period: dates(2, 13),
    peak_weeks: [dates(2, 6)],
    cover: [cover("nurse", 1)],
    people: [
      Person { ..nurse("Ann"), peak_years: [2027] },
      Person { ..nurse("Bo"), peak_years: [26] },
      Person { ..nurse("Cy"), peak_years: [2020], works: [] },
    ],
    requests: [ask(["Ed"], 2, 6)],
  }

  with_tool(() => {
    expect run_command("", input: json.encode(plan)) == rejected("Cy's works has no days")
  })
}

test "a missing file, and help" with scenarios {
  with_tool(() => {
    expect run_command("missing.json") == CommandResult {
      exit_code: 2,
      stderr: "vacation-rounds: \"missing.json\": no such file or folder\n",
    }

    help = run_command("--help")
    expect help.exit_code == 0 and help.stdout.starts_with("usage: vacation-rounds [PLAN]\n")
  })
}

test "an unknown option exits with 2" with scenarios {
  with_tool(() => {
    result = run_command("clinic.json --fast")
    expect result.exit_code == 2 and result.stdout == ""
    expect result.stderr.contains("unknown option")
  })
}

test "a lost report, or lost help, exits with 3"
    with Env = FakeEnv.new(),
      Log = FakeLog.new(),
      Stdin = FakeStdin.new(clinic),
      Stdout, Console = FakeStdout { lost: true } {
  if each(false, true) { Env.arguments.push("--help") }
  expect main() == 3
  expect Log.lines.size == 1 and Log.lines[0].contains("the output is incomplete")
}

test "a reader that goes away ends the tool with 141" with scenarios {
  with_tool(() => {
    process = start_command("clinic.json")
    process.close_output()
    expect process.wait_for_exit(1m) == 141
  })
}

// Changes one byte of the example, or truncates it there.
test "a damaged plan is settled or rejected, and never hangs or panics" (
  position: u16,
  new_byte: u8?,
) {
  var input = copy clinic.bytes
  index = Int(position) % input.size
  if new_byte is some(byte) { input[index] = byte } else { input.truncate(index) }
  _ = tasks.isolated(limits: tasks.Limits { cpu: :total(10s), memory: 1 << 29 }, () => {
    team = Team(Plan.parse(input)) catch _ { return 0 }
    report(settle(team)).size
  })
}
