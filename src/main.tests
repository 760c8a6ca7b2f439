// These tests run the real main on a simulated machine.
import server/scenarios { CommandResult, run_command, write_file }
import ./fixtures { small_json }

fn with_tool(scene: fn()) {
  scenarios.run(main, autostart: false, files: [("plan.json", small_json)], scene)
}

fn refusal(message: Str) -> CommandResult {
  CommandResult { exit_code: 2, stderr: "rehearse: {message}\n" }
}

test "a plan is accepted" with scenarios {
  with_tool(() => {
    expect run_command("plan.json")
      == CommandResult { stdout: "The plan has 2 rules to compare.\n" }
  })
}

test "a plan that can't be used is refused" with scenarios {
  with_tool(() => {
    expect run_command("x") == refusal(`"x": no such file or folder`)

    write_file("no-chairs.json", small_json.replace(`"chairs": 4,`, ""))
    expect run_command("no-chairs.json") == refusal("chairs: is needed")

    write_file("broken.json", small_json.replace(`"chairs": 4,`, `"chairs": 4`))
    expect run_command("broken.json")
      == refusal("the plan: must be JSON, but has a syntax error at line 5, column 3")
  })
}
