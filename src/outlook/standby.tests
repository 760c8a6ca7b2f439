import ../fixtures { clock_time, minute_of, wave, with_list }
import ../plan { Count, LastVials }

// The two tables don't share, and the list lives a minute away.
fn own_vial_plan(bookings: List<Wave>, vials: Count) -> Plan {
  var plan = with_list(rush_plan(0), 9, from: "09:00")
  plan.products[0].vials = vials
  plan.products[0].bookings = bookings
  plan.rules[0].share_vials = :never
  plan
}

// One vial is open, whose last minute is 09:49, and one more is thawing.
fn spare_at_nine(plan: Plan) -> Int {
  var stock = vials_opened_at(plan, ["08:50"])
  _ = stock.thaw(minute_of("09:00"))
  outlook_at(plan, "09:00").spare_doses(plan.rules[0], stock, promised: 0)
}

test "a table's leftovers are kept only if people are expected by its last minute and after it" {
  (by_then, afterward, spare) = each((1, 1, 0), (1, 0, 4), (0, 1, 5))
  bookings = [wave("09:49", "09:50", by_then), wave("09:50", "09:51", afterward)]
  expect spare_at_nine(own_vial_plan(bookings, vials: 2)) == spare
}

test "they're spare if the unopened vials, less one for each table, are enough for later" {
  (vials, afterward, spare) = each((3, 1, 0), (4, 5, 4), (4, 6, 0), (5, 6, 4))
  bookings = [wave("09:49", "09:50", 1), wave("09:50", "09:51", afterward)]
  expect spare_at_nine(own_vial_plan(bookings, vials)) == spare
}

test "they're spare once tables share, or from the time for the last vials" {
  var plan = own_vial_plan([wave("09:49", "09:51", 2)], vials: 2)
  (time, spare) = each(("09:00", 4), ("09:01", 0))
  if each(true, false) {
    plan.rules[0].share_vials = :from(clock_time(time))
  } else {
    plan.rules[0].last_vials = LastVials { from: clock_time(time), min_people: 1 }
  }

  expect spare_at_nine(plan) == spare
}

test "a vial that's kept covers its own people, and those who were called come off the rest" {
  plan = own_vial_plan([wave("09:49", "09:50", 2), wave("09:55", "09:56", 1)], vials: 2)

  // The second vial lasts until 09:59, so it has the last booking, and four doses over.
  stock = vials_opened_at(plan, ["08:50", "09:00"])
  (promised, spare) = each((0, 4), (1, 3), (5, 0))
  expect outlook_at(plan, "09:00").spare_doses(plan.rules[0], stock, promised) == spare
}

// It's 09:30. Two vials' last minutes are 09:44 and 09:49, which are too soon for the list, and a
// third's is 10:19.
fn spare_past_two_vials(bookings: List<Wave>, in_line: Int = 0, promised: Int = 0) -> Int {
  var plan = with_list(rush_plan(0), 9, from: "09:00", travel_minutes: 20)
  plan.products[0].bookings = bookings
  stock = vials_opened_at(plan, ["08:45", "08:50", "09:20"])
  outlook_at(plan, "09:30", in_line).spare_doses(plan.rules[0], stock, promised)
}

test "each vial out of reach covers those who'd check in by its last minute, while it has doses" {
  expect spare_past_two_vials([wave("09:43", "09:44", 12)]) == 3
  expect spare_past_two_vials([wave("09:44", "09:45", 7)]) == 3
  expect spare_past_two_vials([wave("09:48", "09:49", 2)]) == 5
  expect spare_past_two_vials([wave("09:49", "09:50", 2)]) == 3
}

test "a vial out of reach covers nobody who is in line, or was called from the list" {
  expect spare_past_two_vials([], in_line: 2) == 3
  expect spare_past_two_vials([], promised: 2) == 3
}
