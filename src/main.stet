import cli
import io
import system
import ./diary
import ./hall
import ./plan { Plan, Positive }
import ./report
import ./summary
import ./visitors

// Rehearses a vaccination day, and compares rules for preparing vials.
data Options {
  plan: cli.File,
  days: Positive = 200,  // play this many days under each rule
  seed: Int = 1,         // the same seed invents the same visitors
  diary: Text?,          // tell one day under this rule, in place of the comparison
  day: Positive?,        // the day that --diary tells, or else the first
} where day is none or diary is not none, "--day needs --diary"

Options is cli.Cli { plan as "PLAN", diary as "--diary RULE" }

// Why the command can't do what was asked.
data Refused { message: Text }

fn read_plan(file: cli.File) -> Plan {
  source = io.read(file.path()) catch e { fail Refused { message: "{e}" } }
  plan.parse(source) catch e { fail Refused { message: "{e.place}: {e.reason}" } }
}

fn tell_day(hall_plan: Plan, rule_name: Str, seed: Int, day: Positive) -> Text {
  rule = hall_plan.rules.first_where(rule => rule.name == rule_name) else {
    names = hall_plan.rules.map(rule => rule.name).join("; ")
    fail Refused { message: "no rule is named \"{rule_name}\". The plan has: {names}" }
  }

  diary.render(hall_plan, hall.play(hall_plan, rule, visitors.invent(hall_plan, seed, day)))
}

fn run(options: Options) -> Text {
  hall_plan = read_plan(options.plan)
  if options.diary is some(rule_name) {
    return tell_day(hall_plan, rule_name, options.seed, options.day else 1)
  }

  summaries = summary.rehearse(hall_plan, options.seed, options.days)
  report.render(hall_plan, summaries, options.seed, options.days)
}

fn report_error(exit_code: u8, message: Str) -> u8 {
  io.report(exit_code, "rehearse: {system.unquoted_line(message)}")
}

fn main() -> u8 {
  options = cli.read<Options>("rehearse") catch e { return cli.report(e) }
  output = run(options) catch e { return report_error(2, e.message) }
  io.write_stdout(output) catch e { return report_error(3, "the output is incomplete: {e}") }

  0
}
