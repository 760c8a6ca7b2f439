// These tests run the real main on a simulated machine. They cover the options, the layout of the
// output and refusals. The tests in hall/ use the `pub` helpers here to read whole diaries.
import json
import server/scenarios { CommandResult, run_command, write_file }
import ./fixtures { booked_at, small_json, small_plan, thirty_days, wave, with_list }
import ./plan { Count, Durations, Product, Rule, VialType }

fn with_tool(scene: fn()) {
  scenarios.run(main, autostart: false, files: [("plan.json", small_json)], scene)
}

// The same, with this plan in plan.json.
pub fn with_plan(hall_plan: Plan, scene: fn()) {
  with_tool(() => {
    write_file("plan.json", json.encode(hall_plan))
    scene()
  })
}

// These are the whole diary of the first day, under the rule that's named "early".
pub fn expect_diary(hall_plan: Plan, lines: Str) { expect_seeded_diary(hall_plan, 1, lines) }

pub fn expect_seeded_diary(hall_plan: Plan, seed: Int, lines: Str) {
  with_plan(hall_plan, () => {
    expect run_command("plan.json --diary early --seed {seed}")
      == CommandResult { stdout: "{lines}\n" }
  })
}

fn refusal(message: Str) -> CommandResult {
  CommandResult { exit_code: 2, stderr: "rehearse: {message}\n" }
}

// Walk-ins, no-shows and times that vary, so that the output depends on the seed and the day.
fn varied_plan(bookings: Count, walk_ins: Count) -> Plan {
  var hall_plan = Plan { ..booked_at([]), no_show_percent: 20 }
  hall_plan.staff.vaccinators = 2
  hall_plan.minutes = Durations {
    check_in: 2,
    vaccination: 4,
    observation: 15,
    patience: 20,
    early_or_late: 10,
  }

  edit flu = hall_plan.products[0]
  flu.vials = 6
  flu.vial.keeps_thawed_minutes = 120
  flu.bookings = [wave("09:00", "10:20", bookings)]
  flu.walk_ins = [wave("09:30", "10:30", walk_ins)]
  hall_plan
}

// The early rule has a vial ready. Under the late one, the three wait 34, 24 and 15 minutes.
const small_report = """
  3 days from seed 5. Counts are for an average day.

  Rule   Vaccinated  Mean wait  Discarded  Waste  Turned away
  early         3.0    1.0 min        2.0  40.0%          0.0
  late          3.0   24.3 min        2.0  40.0%          0.0

  Shortest wait:       early
  Fewest discarded:    all the same
  Fewest turned away:  all the same

  Extremes  90% within  Longest wait  Most discarded  Most turned away
  early          1 min         1 min               2                 0
  late          34 min        34 min               2                 0

  Turned away  Gave up  No dose  At closing  Of whom booked
  early            0.0      0.0         0.0             0.0
  late             0.0      0.0         0.0             0.0

  Doses of Flu  Given  Expired  Left open  Unopened  In stock
  early           3.0      0.0        2.0       0.0      15.0
  late            3.0      0.0        2.0       0.0      15.0

  """

test "the rules are compared" with scenarios {
  with_tool(() => {
    expect run_command("plan.json --days 3 --seed 5") == CommandResult { stdout: small_report }
  })
}

const varied_report = """
  20 days from seed 7. Counts are for an average day.

  Rule             Vaccinated  Mean wait  Discarded  Waste  Turned away
  ahead                  16.4    5.9 min        7.5  31.5%          3.0
  on arrival             10.4   11.6 min        4.5  30.3%          9.1
  own, with calls        18.6    6.0 min        8.3  30.9%          3.5

  Shortest wait:       ahead
  Fewest discarded:    on arrival
  Fewest turned away:  ahead

  Extremes         90% within  Longest wait  Most discarded  Most turned away
  ahead                14 min        23 min              11                 6
  on arrival           21 min        29 min               9                13
  own, with calls      13 min        24 min              14                 7

  Turned away      Gave up  No dose  At closing  Of whom booked
  ahead                1.2      1.9         0.0             0.4
  on arrival           9.0      0.1         0.0             5.3
  own, with calls      1.4      2.0         0.0             0.4

  Standby list     Called  Vaccinated  Turned away
  own, with calls     4.2         2.3          0.3

  Doses of Flu     Given  Expired  Left open  Unopened  In stock
  ahead             15.4      2.5        1.1       2.0       9.0
  on arrival         9.2      0.1        1.8       1.8      17.3
  own, with calls   17.6      3.1        1.1       2.3       6.0

  Doses of Child   Given  Expired  Left open  Unopened  In stock
  ahead              1.1      1.9        0.0       0.0       0.0
  on arrival         1.3      0.2        0.8       0.0       0.8
  own, with calls    1.1      1.9        0.0       0.0       0.0

  """

test "a report averages twenty days, and has a table for the rule that called a list"
    with scenarios {
  var hall_plan = with_list(
    varied_plan(bookings: 14, walk_ins: 5),
    5,
    from: "10:15",
    accept_percent: 60,
    travel_minutes: 10,
  )

  vial = VialType { ..hall_plan.products[0].vial, doses: 3, keeps_thawed_minutes: thirty_days }
  walk_ins = [wave("09:00", "10:30", 3)]
  hall_plan.products.push(Product { name: "Child", vials: 1, vial, walk_ins })
  hall_plan.rules = [
    Rule { name: "ahead", thaw_ahead_minutes: 60, open_ahead_minutes: 10 },
    Rule { name: "on arrival", thaw_ahead_minutes: 0, open_ahead_minutes: 0 },
    Rule { ..hall_plan.rules[0], name: "own, with calls", share_vials: :never },
  ]

  with_plan(hall_plan, () => {
    expect run_command("plan.json --seed 7 --days 20") == CommandResult { stdout: varied_report }
  })
}

test "a hall that vaccinates nobody has no waits to report" with scenarios {
  with_tool(() => {
    write_file("empty.json", small_json.replace(`"vials": 4`, `"vials": 0`))
    output = run_command("empty.json --days 1").stdout
    expect output.contains("early         0.0          -        0.0      -          3.0\n")
    expect output.contains("Shortest wait:       -\n")
    expect output.contains("early            0.0      3.0         0.0             3.0\n")
  })
}

const small_diary = """
  08:00  Flu vial 1 is taken out to thaw
  08:50  Flu vial 1 is opened for all tables
  09:00  booked #1 arrives for Flu
  09:01  booked #1 is vaccinated from Flu vial 1 after 1 min: table 1, chair 1
  09:10  booked #2 arrives for Flu
  09:11  booked #2 is vaccinated from Flu vial 1 after 1 min: table 1, chair 2
  09:20  booked #3 arrives for Flu
  09:21  booked #3 is vaccinated from Flu vial 1 after 1 min: table 1, chair 1
  11:00  Flu vial 1 is discarded with 2 doses: left open at closing
  Flu: 3 given, 2 discarded, 15 in stock

  """

test "a diary tells one day" with scenarios {
  with_tool(() => {
    expect run_command("plan.json --diary early --day 7") == CommandResult { stdout: small_diary }
    expect run_command("plan.json --diary soon")
      == refusal(`no rule is named "soon". The plan has: early; late`)
  })
}

const varied_diary = """
  08:00  Flu vial 1 is taken out to thaw
  08:50  Flu vial 1 is opened for all tables
  09:08  booked #1 arrives for Flu
  09:11  booked #1 is vaccinated from Flu vial 1 after 3 min: table 1, chair 1
  09:11  Flu vial 2 is taken out to thaw
  09:20  booked #2 arrives for Flu
  09:22  booked #2 is vaccinated from Flu vial 1 after 2 min: table 1, chair 2
  09:37  walk-in #3 arrives for Flu
  09:38  walk-in #3 is vaccinated from Flu vial 1 after 1 min: table 1, chair 1
  09:41  Flu vial 2 is opened for all tables
  09:45  Flu vial 1 is discarded with 2 doses: expired
  09:50  booked #4 arrives for Flu
  09:53  booked #4 is vaccinated from Flu vial 2 after 3 min: table 1, chair 2
  10:04  booked #5 arrives for Flu
  10:05  booked #5 is vaccinated from Flu vial 2 after 1 min: table 1, chair 1
  10:13  walk-in #6 arrives for Flu
  10:15  walk-in #6 is vaccinated from Flu vial 2 after 2 min: table 1, chair 2
  10:36  Flu vial 2 is discarded with 2 doses: expired
  Flu: 6 given, 4 discarded, 20 in stock

  """

test "a diary tells a later day, with its own visitors and times" with scenarios {
  with_plan(varied_plan(bookings: 4, walk_ins: 2), () => {
    expect run_command("plan.json --seed 7 --diary early --day 3")
      == CommandResult { stdout: varied_diary }
  })
}

test "a diary tells of tables' own vials, calls and refusals" with scenarios {
  var hall_plan = with_list(small_plan(), 1, from: "10:30")
  hall_plan.rules[0].share_vials = :never
  with_plan(hall_plan, () => {
    diary = run_command("plan.json --diary early").stdout
    expect diary.contains("08:50  Flu vial 1 is opened for table 1\n")
    expect diary.contains("10:30  standby #4 is called for Flu, and accepts\n")

    write_file("empty.json", small_json.replace(`"vials": 4`, `"vials": 0`))
    expect run_command("empty.json --diary early").stdout
      .contains("09:00  booked #1 is turned away: no dose is left\n")
  })
}

test "a wrong number of helpers is refused" with scenarios {
  with_tool(() => {
    write_file("plan.json", small_json.replace(`"Flu"`, `"Flu", "helpers": -1`))
    expect run_command("plan.json") == refusal("products[0].helpers: must be 0 to 1000000")
  })
}

test "a wrong option is refused" with scenarios {
  with_tool(() => {
    expect run_command(
      each("", "plan.json --days 0", "plan.json --seed x", "plan.json --day 2")
    ).exit_code == 2

    expect run_command("plan.json --day 2") == refusal("--day needs --diary (see --help)")
  })
}

test "a plan that can't be used is refused" with scenarios {
  with_tool(() => {
    expect run_command("x") == refusal(`"x": no such file or folder`)

    write_file("no-chairs.json", small_json.replace(`"chairs": 4,`, ""))
    expect run_command("no-chairs.json") == refusal("chairs: is needed")

    write_file("broken.json", small_json.replace(`"chairs": 4,`, `"chairs": 4`))
    expect run_command("broken.json")
      == refusal("the plan: must be JSON, but has a syntax error at line 5, column 3")
  })
}

test "a vial that keeps too briefly to be used is refused" with scenarios {
  var hall_plan = small_plan()
  hall_plan.products[0].vial.keeps_open_minutes = 4
  with_plan(hall_plan, () => {
    reason = "must keep for at least 5 minutes, thawed and open, to be prepared and given"
    expect run_command("plan.json") == refusal("products[0].vial: {reason}")
  })
}

test "a rule's time outside the day is refused, with no report" with scenarios {
  (setting, value) = each(("call_standby_from", `"4:20"`), ("share_vials", `{"from": "11:01"}`))
  with_tool(() => {
    write_file("stray.json", small_json.replace(`"early"`, "\"early\", \"{setting}\": {value}"))
    expect run_command(each("stray.json", "stray.json --diary late"))
      == refusal("rules[0].{setting}: must be between setup at 08:00 and closing at 11:00")
  })
}

test "a time for the last vials that's before setup is refused" with scenarios {
  rule = `"early", "last_vials": {"from": "3:00", "min_people": 3}`
  with_tool(() => {
    write_file("stray.json", small_json.replace(`"early"`, rule))
    expect run_command("stray.json")
      == refusal("rules[0].last_vials.from: must be between setup at 08:00 and closing at 11:00")
  })
}
