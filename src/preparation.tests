import ./fixtures { clock_time, small_plan, wave }
import ./plan { Count, LastVials, StandbyList }

fn outlook_at(plan: Plan, time: Str, in_line: Int = 0) -> Outlook {
  Outlook { plan, product: plan.products[0], now: clock_time(time).minute, in_line }
}

fn full_stock(plan: Plan) -> Stock { Stock(plan.products[0].vial, plan.products[0].vials) }

test "appointments are expected at their times" {
  plan = small_plan()
  expect outlook_at(plan, "08:00").expected_within(59) == 0
  expect outlook_at(plan, "08:00").expected_within(60) == 1
  expect outlook_at(plan, "09:00").expected_within(20) == 2
  expect outlook_at(plan, "09:20").expected_within(600) == 0
}

test "no-shows and walk-ins are expected in proportion" {
  var plan = small_plan()
  plan.no_show_percent = 10
  plan.products[0].bookings = [wave("09:00", "10:00", 100)]
  plan.products[0].walk_ins = [wave("09:00", "10:00", 15)]
  expect outlook_at(plan, "08:00").expected_within(600) == 105
  expect outlook_at(plan, "09:29").expected_within(600) == 53
}

test "vials are thawed for the line, as far as the freezer allows" {
  plan = small_plan()
  (in_line, vials) = each((0, 0), (1, 1), (5, 1), (6, 2))
  expect outlook_at(plan, "09:00", in_line).vials_to_thaw(plan.rules[1], full_stock(plan)) == vials
  expect outlook_at(plan, "09:00", 6).vials_to_thaw(plan.rules[1], Stock(plan.products[0].vial, 1))
    == 1
}

test "a vial that is thawing counts as cover" {
  plan = small_plan()
  var stock = full_stock(plan)
  expect outlook_at(plan, "08:00").vials_to_thaw(plan.rules[0], stock) == 1
  _ = stock.thaw(480)
  expect outlook_at(plan, "08:01").vials_to_thaw(plan.rules[0], stock) == 0
}

test "vials aren't opened for the back of a long line" {
  plan = small_plan()

  // Four chairs count as eight people by the time that a vial is ready, since turns round up.
  expect outlook_at(plan, "09:00", 500).vials_to_open(plan.rules[1], full_stock(plan)) == 2
}

test "the tables or the chairs limit what is prepared, whichever take fewer people" {
  // A vial is ready in 4 minutes, or in 34 from the freezer. A table takes 5 or 35 people in that
  // time, and a chair takes 2 or 4.
  (tables, chairs, to_open, to_thaw) = each(
    (3, 0, 0, 0),
    (3, 1, 2, 4),
    (3, 7, 14, 28),
    (3, 8, 15, 32),
    (3, 100, 15, 105),
    (1, 100, 5, 35),
  )

  var plan = Plan { ..small_plan(), chairs }
  plan.staff.vaccinators = tables
  plan.products[0].vials = 500
  plan.products[0].vial.doses = 1
  outlook = outlook_at(plan, "09:00", 500)
  expect outlook.vials_to_open(plan.rules[1], full_stock(plan)) == to_open
  expect outlook.vials_to_thaw(plan.rules[1], full_stock(plan)) == to_thaw
}

test "the estimate of room counts only the time until closing" {
  var plan = small_plan()
  plan.rules[0].open_ahead_minutes = 60
  plan.products[0].vial.doses = 1
  expect outlook_at(plan, "10:44", 500).vials_to_open(plan.rules[0], full_stock(plan)) == 8
}

test "nothing is begun that would be ready only at closing" {
  plan = small_plan()
  stock = full_stock(plan)
  expect outlook_at(plan, "10:25", 1).vials_to_thaw(plan.rules[1], stock) == 1
  expect outlook_at(plan, "10:26", 1).vials_to_thaw(plan.rules[1], stock) == 0
  expect outlook_at(plan, "10:55", 1).vials_to_open(plan.rules[1], stock) == 1
  expect outlook_at(plan, "10:56", 1).vials_to_open(plan.rules[1], stock) == 0
}

// The small plan, with so many people booked at 10:00, and vials that keep an hour once open.
fn rush_plan(people: Count) -> Plan {
  var plan = small_plan()
  plan.hours.last_entry = clock_time("10:01")
  plan.products[0].vials = 20
  plan.products[0].vial.keeps_open_minutes = 60
  plan.products[0].bookings = [wave("10:00", "10:01", people)]
  plan
}

fn opened_at(plan: Plan, times: [Str]) -> Stock {
  var stock = full_stock(plan)
  for time in times {
    _ = stock.thaw(480)
    _ = stock.open(clock_time(time).minute)
  }

  stock
}

test "what ending vials and the line call for isn't added together" {
  plan = rush_plan(6)
  stock = opened_at(plan, ["08:50", "08:55"])

  // Each vial calls for two. With 10 in line, the usual reckoning does too, and with 15, for three.
  (in_line, vials) = each((0, 2), (10, 2), (15, 3))
  expect outlook_at(plan, "09:40", in_line).vials_to_thaw(plan.rules[0], stock) == vials
}

test "a vial that lasts longer is cover for an ending one, until it's ending too" {
  plan = rush_plan(5)
  stock = opened_at(plan, ["08:50", "09:00"])
  expect outlook_at(plan, "09:25").vials_to_thaw(plan.rules[0], stock) == 0
  expect outlook_at(plan, "09:26").vials_to_thaw(plan.rules[0], stock) == 1
}

test "replacements keep to the estimate of room, in which ending vials don't count" {
  plan = rush_plan(100)

  // Four chairs count as eight people, and the ending vials hold ten doses.
  stock = opened_at(plan, ["08:58", "08:58"])
  expect outlook_at(plan, "09:53").vials_to_open(plan.rules[0], stock) == 0
  expect outlook_at(plan, "09:54").vials_to_open(plan.rules[0], stock) == 2
}

test "no replacement is begun that would be ready only at closing" {
  var plan = rush_plan(1)
  stock = opened_at(plan, ["08:50"])
  (closes, vials) = each(("10:15", 1), ("10:14", 0))
  plan.hours.closes = clock_time(closes)
  expect outlook_at(plan, "09:40").vials_to_thaw(plan.rules[0], stock) == vials
}

// It's 10:00. Five doses are open, vials thawed at 08:30, 08:31 and 08:32, and one is still
// thawing.
fn last_vials_due(
  in_line: Int,
  demand: Demand,
  keeps: Positive = 43_200,
  chairs: Count = 50,
) -> Int {
  var plan = Plan { ..rush_plan(100), chairs }
  plan.products[0].vial.keeps_thawed_minutes = keeps
  var stock = opened_at(plan, ["09:30"])
  for taken_out in [480, 481, 482, 590] { _ = stock.thaw(taken_out) }
  outlook_at(plan, "10:00", in_line).last_vials_to_open(plan.rules[0], stock, demand)
}

const three_walk_ins = Demand { min_people: 3, promised: 0, to_last_booking: 0 }

test "each of the last vials needs its own takers, and has to have thawed" {
  (in_line, vials) = each((0, 0), (7, 0), (8, 1), (12, 1), (13, 2), (18, 3), (500, 3))
  expect last_vials_due(in_line, three_walk_ins) == vials
}

test "a full vial's takers are always enough" {
  (in_line, vials) = each((9, 0), (10, 1))
  expect last_vials_due(in_line, Demand { ..three_walk_ins, min_people: 8 }) == vials
}

test "the standby list makes up the number, but only if someone else is uncovered" {
  (in_line, promised, vials) = each((6, 1, 0), (6, 2, 1), (6, 20, 1), (5, 20, 0))
  expect last_vials_due(in_line, Demand { ..three_walk_ins, promised }) == vials
}

test "a booking is a reason only while it's uncovered" {
  (in_line, to_last_booking, vials) = each((6, 5, 0), (6, 6, 1), (11, 10, 1), (11, 11, 2))
  expect last_vials_due(in_line, Demand { ..three_walk_ins, to_last_booking }) == vials
}

test "a vial that won't keep until reopening is opened for one person, and not for none" {
  (in_line, keeps, vials) =
    each((5, 1469, 0), (6, 1469, 1), (6, 1470, 0), (11, 1469, 1), (11, 1468, 2))
  expect last_vials_due(in_line, three_walk_ins, keeps) == vials
}

test "the last vials keep to the estimate of room" {
  (chairs, vials) = each((0, 0), (2, 0), (3, 1), (5, 1), (6, 2))
  expect last_vials_due(500, three_walk_ins, chairs: chairs) == vials
}

// The two tables don't share, and the list lives a minute away.
fn own_vial_plan(bookings: List<Wave>, vials: Count) -> Plan {
  var plan = rush_plan(0)
  plan.products[0].vials = vials
  plan.products[0].bookings = bookings
  plan.products[0].standby = StandbyList { people: 9, accept_percent: 100, travel_minutes: 1 }
  plan.rules[0].share_vials = :never
  plan
}

// One vial is open, whose last minute is 09:49, and one more is thawing.
fn spare_at_nine(plan: Plan) -> Int {
  var stock = opened_at(plan, ["08:50"])
  _ = stock.thaw(540)
  outlook_at(plan, "09:00").spare_doses(plan.rules[0], stock, promised: 0)
}

test "a table's leftovers are kept only if people are expected by its last minute and after it" {
  (by_then, afterward, spare) = each((1, 1, 0), (1, 0, 4), (0, 1, 5))
  bookings = [wave("09:49", "09:50", by_then), wave("09:50", "09:51", afterward)]
  expect spare_at_nine(own_vial_plan(bookings, vials: 2)) == spare
}

test "they're spare if the unopened vials, less one for each table, are enough for later" {
  (vials, afterward, spare) = each((3, 1, 0), (4, 5, 4), (4, 6, 0), (5, 6, 4))
  bookings = [wave("09:49", "09:50", 1), wave("09:50", "09:51", afterward)]
  expect spare_at_nine(own_vial_plan(bookings, vials)) == spare
}

test "they're spare once tables share, or from the time for the last vials" {
  var plan = own_vial_plan([wave("09:49", "09:51", 2)], vials: 2)
  (time, spare) = each(("09:00", 4), ("09:01", 0))
  if each(true, false) {
    plan.rules[0].share_vials = :from(clock_time(time))
  } else {
    plan.rules[0].last_vials = LastVials { from: clock_time(time), min_people: 1 }
  }

  expect spare_at_nine(plan) == spare
}

test "a vial that's kept covers its own people, and those who were called come off the rest" {
  plan = own_vial_plan([wave("09:49", "09:50", 2), wave("09:55", "09:56", 1)], vials: 2)

  // The second vial lasts until 09:59, so it has the last booking, and four doses over.
  stock = opened_at(plan, ["08:50", "09:00"])
  (promised, spare) = each((0, 4), (1, 3), (5, 0))
  expect outlook_at(plan, "09:00").spare_doses(plan.rules[0], stock, promised) == spare
}

// It's 09:30. Two vials' last minutes are 09:44 and 09:49, which are too soon for the list, and a
// third's is 10:19.
fn spare_past_two_vials(bookings: List<Wave>, in_line: Int = 0, promised: Int = 0) -> Int {
  var plan = rush_plan(0)
  plan.products[0].bookings = bookings
  plan.products[0].standby = StandbyList { people: 9, accept_percent: 100, travel_minutes: 20 }
  stock = opened_at(plan, ["08:45", "08:50", "09:20"])
  outlook_at(plan, "09:30", in_line).spare_doses(plan.rules[0], stock, promised)
}

test "each vial out of reach covers those who'd check in by its last minute, while it has doses" {
  expect spare_past_two_vials([wave("09:43", "09:44", 12)]) == 3
  expect spare_past_two_vials([wave("09:44", "09:45", 7)]) == 3
  expect spare_past_two_vials([wave("09:48", "09:49", 2)]) == 5
  expect spare_past_two_vials([wave("09:49", "09:50", 2)]) == 3
}

test "a vial out of reach covers nobody who is in line, or was called from the list" {
  expect spare_past_two_vials([], in_line: 2) == 3
  expect spare_past_two_vials([], promised: 2) == 3
}
