import ../fixtures { clock_time, minute_of, small_plan }

test "vials are thawed for the line, as far as the freezer allows" {
  plan = small_plan()
  (in_line, vials) = each((0, 0), (1, 1), (5, 1), (6, 2))
  expect outlook_at(plan, "09:00", in_line).vials_to_thaw(plan.rules[1], full_stock(plan)) == vials
  expect outlook_at(plan, "09:00", 6).vials_to_thaw(plan.rules[1], Stock(plan.products[0].vial, 1))
    == 1
}

test "a vial that is thawing counts as cover" {
  plan = small_plan()
  var stock = full_stock(plan)
  expect outlook_at(plan, "08:00").vials_to_thaw(plan.rules[0], stock) == 1
  _ = stock.thaw(minute_of("08:00"))
  expect outlook_at(plan, "08:01").vials_to_thaw(plan.rules[0], stock) == 0
}

test "vials aren't opened for the back of a long line" {
  plan = small_plan()

  // Four chairs count as eight people by the time that a vial is ready, since turns round up.
  expect outlook_at(plan, "09:00", 500).vials_to_open(plan.rules[1], full_stock(plan)) == 2
}

test "the tables or the chairs limit what is prepared, whichever take fewer people" {
  // A vial is ready in 4 minutes, or in 34 from the freezer. A table takes 5 or 35 people in that
  // time, and a chair takes 2 or 4.
  (tables, chairs, to_open, to_thaw) = each(
    (3, 0, 0, 0),
    (3, 1, 2, 4),
    (3, 7, 14, 28),
    (3, 8, 15, 32),
    (3, 100, 15, 105),
    (1, 100, 5, 35),
  )

  var plan = Plan { ..small_plan(), chairs }
  plan.staff.vaccinators = tables
  plan.products[0].vials = 500
  plan.products[0].vial.doses = 1
  outlook = outlook_at(plan, "09:00", 500)
  expect outlook.vials_to_open(plan.rules[1], full_stock(plan)) == to_open
  expect outlook.vials_to_thaw(plan.rules[1], full_stock(plan)) == to_thaw
}

test "the estimate of room counts only the time until closing" {
  var plan = small_plan()
  plan.rules[0].open_ahead_minutes = 60
  plan.products[0].vial.doses = 1
  expect outlook_at(plan, "10:44", 500).vials_to_open(plan.rules[0], full_stock(plan)) == 8
}

test "nothing is begun that would be ready only at closing" {
  plan = small_plan()
  stock = full_stock(plan)
  expect outlook_at(plan, "10:25", 1).vials_to_thaw(plan.rules[1], stock) == 1
  expect outlook_at(plan, "10:26", 1).vials_to_thaw(plan.rules[1], stock) == 0
  expect outlook_at(plan, "10:55", 1).vials_to_open(plan.rules[1], stock) == 1
  expect outlook_at(plan, "10:56", 1).vials_to_open(plan.rules[1], stock) == 0
}

test "what ending vials and the line call for isn't added together" {
  plan = rush_plan(6)
  stock = vials_opened_at(plan, ["08:50", "08:55"])

  // Each vial calls for two. With 10 in line, the usual reckoning does too, and with 15, for three.
  (in_line, vials) = each((0, 2), (10, 2), (15, 3))
  expect outlook_at(plan, "09:40", in_line).vials_to_thaw(plan.rules[0], stock) == vials
}

test "a vial that lasts longer is cover for an ending one, until it's ending too" {
  plan = rush_plan(5)
  stock = vials_opened_at(plan, ["08:50", "09:00"])
  expect outlook_at(plan, "09:25").vials_to_thaw(plan.rules[0], stock) == 0
  expect outlook_at(plan, "09:26").vials_to_thaw(plan.rules[0], stock) == 1
}

test "replacements keep to the estimate of room, in which ending vials don't count" {
  plan = rush_plan(100)

  // Four chairs count as eight people, and the ending vials hold ten doses.
  stock = vials_opened_at(plan, ["08:58", "08:58"])
  expect outlook_at(plan, "09:53").vials_to_open(plan.rules[0], stock) == 0
  expect outlook_at(plan, "09:54").vials_to_open(plan.rules[0], stock) == 2
}

test "no replacement is begun that would be ready only at closing" {
  var plan = rush_plan(1)
  stock = vials_opened_at(plan, ["08:50"])
  (closes, vials) = each(("10:15", 1), ("10:14", 0))
  plan.hours.closes = clock_time(closes)
  expect outlook_at(plan, "09:40").vials_to_thaw(plan.rules[0], stock) == vials
}
