// The command, which reads a plan and prints how its requests were settled.
import cli
import io
import system
import ../vacation_rounds { Plan, Team, report, settle }

// Settles a team's vacation requests in rounds, and prints the outcome.
data Options {
  plan: cli.File?,  // the plan, in JSON. Without it, standard input is read
}

Options is cli.Cli { plan as "PLAN" }

const bad_plan = 1
const unreadable = 2
const output_lost = 3

fn stop(exit_code: u8, message: Str) -> u8 {
  io.report(exit_code, "vacation-rounds: {system.unquoted_line(message)}")
}

// All output goes through this, even the help, so that losing it always has the same exit code.
fn print(text: Str) -> u8 {
  io.with_stdout(add => add(text)) catch e {
    return stop(output_lost, "the output is incomplete: {e}")
  }

  0
}

fn main() -> u8 {
  options = cli.read<Options>("vacation-rounds", prints_help: false) catch e {
    if e.reason is not :help { return cli.report(e) }
    return print(e.help.map(line => "{line}\n").join(""))
  }

  input = io.reader_or_stdin(options.plan?.path()).read_all() catch e {
    return stop(unreadable, "{e}")
  }

  plan = Plan.parse(input) catch e { return stop(bad_plan, "{e}") }
  team = Team(plan) catch e { return stop(bad_plan, e.message()) }

  print(report(settle(team)))
}
