import ./fixtures { small_plan, wave }

test "the mean and the percentiles of waits" {
  var waits = Waits {}
  expect waits.mean() is none and waits.percentile(90) is none
  waits.people[2] = 9
  waits.people[32] = 1
  expect waits.mean() == 5.0
  expect waits.percentile(90) == 2 and waits.percentile(91) == 32 and waits.percentile(100) == 32
}

test "days add up, and the worst is kept" {
  var plan = small_plan()
  plan.minutes.patience = 6  // At most 9, so the last has left before the vial thaws at 09:30.
  late = rehearse(plan, 1, 10)[1]
  expect late.turned_away == TurnedAway { gave_up: 30, booked: 30 }
  expect late.doses == [Doses { waste: Waste { unopened: 50 }, in_stock: 150 }]
  expect late.most_turned_away == 3 and late.most_discarded == 5
}

test "every rule accounts for the same people and the same doses" (seed: Int) {
  var plan = small_plan()
  plan.minutes.patience = 50
  plan.products[0].walk_ins = [wave("09:00", "10:00", 20)]
  came = [1, 2, 3].sum(day => visitors.invent(plan, seed, day).visitors.size)
  for summary in rehearse(plan, seed, 3) {
    doses = summary.doses[0]
    expect summary.waits.count() + summary.turned_away.total() == came
    expect doses.given == summary.waits.count()
    expect doses.given + doses.waste.total() + doses.in_stock == 3 * 20
  }
}
