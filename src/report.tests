import ./fixtures { small_plan }
import ./stock { Waste }
import ./summary { TurnedAway, Waits }

test "each figure is in its own column" {
  var waits = Waits {}
  waits.people[3] = 90
  waits.people[13] = 10
  waste = Waste { expired: 4, left_open: 6, unopened: 15 }
  totals = Summary {
    rule: "r",
    doses: [Doses { given: 100, waste, in_stock: 75 }],
    waits,
    turned_away: TurnedAway { gave_up: 1, no_dose: 2, closed: 8, booked: 7 },
    standby: Standby { called: 12, vaccinated: 5, turned_away: 3 },
    most_turned_away: 9,
    most_discarded: 14,
  }

  lines = render(small_plan(), [totals], 1, 10).lines().filter(line => line.starts_with("r "))
  expect lines.map(line => line.words().list().join(" ")) == [
    "r 10.0 4.0 min 2.5 20.0% 1.1",
    "r 3 min 13 min 14 9",
    "r 0.1 0.2 0.8 0.7",
    "r 1.2 0.5 0.3",
    "r 10.0 0.4 0.6 1.5 7.5",
  ]
}
