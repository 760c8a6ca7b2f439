import cli
import io
import system
import ./plan

// Rehearses a vaccination day, and compares rules for preparing vials.
data Options { plan: cli.File }

Options is cli.Cli { plan as "PLAN" }

fn report_error(exit_code: u8, message: Str) -> u8 {
  io.report(exit_code, "rehearse: {system.unquoted_line(message)}")
}

fn main() -> u8 {
  options = cli.read<Options>("rehearse") catch e { return cli.report(e) }
  source = io.read(options.plan.path()) catch e { return report_error(2, "{e}") }
  hall_plan = plan.parse(source) catch e { return report_error(2, "{e.place}: {e.reason}") }

  Console.print("The plan has {hall_plan.rules.size} rules to compare.")
  0
}
