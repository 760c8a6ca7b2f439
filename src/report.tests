import ./fixtures { small_plan }
import ./plan { LastVials }
import ./stock { Waste }
import ./summary { TurnedAway, Waits }

test "each figure is in its own column" {
  var waits = Waits {}
  waits.people[3] = 90
  waits.people[13] = 10
  waste = Waste { expired: 4, left_open: 6, unopened: 15 }
  totals = Summary {
    rule: "r",
    doses: [Doses { given: 100, waste, in_stock: 75 }],
    waits,
    turned_away: TurnedAway { gave_up: 1, no_dose: 2, closed: 8, booked: 7 },
    standby: Standby { called: 12, vaccinated: 5, turned_away: 3 },
    most_turned_away: 9,
    most_discarded: 14,
  }

  lines = render(small_plan(), [totals], 1, 10).lines().filter(line => line.starts_with("r "))
  expect lines.map(line => line.words().list().join(" ")) == [
    "r 10.0 4.0 min 2.5 20.0% 1.1",
    "r 3 min 13 min 14 9",
    "r 0.1 0.2 0.8 0.7",
    "r 1.2 0.5 0.3",
    "r 10.0 0.4 0.6 1.5 7.5",
  ]
}

test "too few has a column if any rule has the setting, and counts in the total" {
  var plan = small_plan()
  plan.rules[each(0, 1)].last_vials = LastVials { from: plan.hours.closes, min_people: 1 }
  turned_away = TurnedAway { gave_up: 1, no_dose: 2, too_few: 4, closed: 8, booked: 7 }
  report = render(plan, [Summary { rule: "r", doses: [Doses {}], turned_away }], 1, 10)
  lines = report.lines().map(line => line.words().list().join(" "))
  expect lines.has("Turned away Gave up No dose Too few At closing Of whom booked")
  expect lines.has("r 0.1 0.2 0.4 0.8 0.7") and lines.has("r 0.0 - 0.0 - 1.5")
}

// The rules that are named for discarding the fewest, given what each of them discarded.
fn fewest_discarded(discards: [Int]) -> Text {
  summaries = List.filled_by(discards.size, index => {
    Summary { rule: "r{index}", doses: [Doses { waste: Waste { expired: discards[index] } }] }
  })

  lines = render(small_plan(), summaries, 1, 100).lines()
  named = lines.filter_map(line => line.strip_prefix("Fewest discarded:"))
  named[0].trim()
}

test "every rule with the lowest exact total is named" {
  expect fewest_discarded([7]) == "r0"
  expect fewest_discarded([1001, 1000]) == "r1"
  expect fewest_discarded([3, 4, 3]) == "r0; r2"
  expect fewest_discarded([3, 3, 3]) == "all the same"
}
