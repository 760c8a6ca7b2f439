import cli
import io
import system
import ./plan { Positive }
import ./report
import ./summary

// Rehearses a vaccination day, and compares rules for preparing vials.
data Options {
  plan: cli.File,
  days: Positive = 200,  // play this many days under each rule
  seed: Int = 1,         // the same seed invents the same visitors
}

Options is cli.Cli { plan as "PLAN" }

fn report_error(exit_code: u8, message: Str) -> u8 {
  io.report(exit_code, "rehearse: {system.unquoted_line(message)}")
}

fn main() -> u8 {
  options = cli.read<Options>("rehearse") catch e { return cli.report(e) }
  source = io.read(options.plan.path()) catch e { return report_error(2, "{e}") }
  hall_plan = plan.parse(source) catch e { return report_error(2, "{e.place}: {e.reason}") }

  summaries = summary.rehearse(hall_plan, options.seed, options.days)
  output = report.render(hall_plan, summaries, options.seed, options.days)
  io.write_stdout(output) catch e { return report_error(3, "the output is incomplete: {e}") }

  0
}
