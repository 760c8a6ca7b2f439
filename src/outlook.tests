// The forecast's tests, and the helpers that the tests in outlook/ share.
import ./fixtures { clock_time, minute_of, small_plan, wave }
import ./plan { Count }

fn outlook_at(plan: Plan, time: Str, in_line: Int = 0) -> Outlook {
  Outlook { plan, product: plan.products[0], now: minute_of(time), in_line }
}

fn full_stock(plan: Plan) -> Stock { Stock(plan.products[0].vial, plan.products[0].vials) }

// The small plan, with so many people booked at 10:00, and vials that keep an hour once open.
fn rush_plan(people: Count) -> Plan {
  var plan = small_plan()
  plan.hours.last_entry = clock_time("10:01")
  plan.products[0].vials = 20
  plan.products[0].vial.keeps_open_minutes = 60
  plan.products[0].bookings = [wave("10:00", "10:01", people)]
  plan
}

// Each of these vials was taken out to thaw at 08:00.
fn vials_opened_at(plan: Plan, times: [Str]) -> Stock {
  var stock = full_stock(plan)
  for time in times {
    _ = stock.thaw(minute_of("08:00"))
    _ = stock.open(minute_of(time))
  }

  stock
}

test "appointments are expected at their times" {
  plan = small_plan()
  expect outlook_at(plan, "08:00").expected_within(59) == 0
  expect outlook_at(plan, "08:00").expected_within(60) == 1
  expect outlook_at(plan, "09:00").expected_within(20) == 2
  expect outlook_at(plan, "09:20").expected_within(600) == 0
}

test "no-shows and walk-ins are expected in proportion" {
  var plan = small_plan()
  plan.no_show_percent = 10
  plan.products[0].bookings = [wave("09:00", "10:00", 100)]
  plan.products[0].walk_ins = [wave("09:00", "10:00", 15)]
  expect outlook_at(plan, "08:00").expected_within(600) == 105
  expect outlook_at(plan, "09:29").expected_within(600) == 53
}
