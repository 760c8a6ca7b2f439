// Days in which vials are thawed, opened, shared and replaced, worked out by hand.
import server/scenarios
import ../fixtures { booked_at, clock_time, from_fridge, one_at_each, small_plan, wave }
import ../main { expect_diary }
import ../plan { Product, Staff }
import ../stock { Waste }

fn Day.products_opened(self) -> List<Size> {
  @events.filter_map(event => {
    if event.action is :opened(product, _) { some(product) } else { none }
  })
}

test "thawing on demand holds the line until the first vial is ready" {
  expect play_rule(small_plan(), late).shot_times() == ["09:34", "09:34", "09:35"]
}

test "a thawed vial that keeps overnight stays in stock" {
  var plan = small_plan()
  plan.minutes.patience = 8
  plan.products[0].vial.keeps_thawed_minutes = 24 * 60
  expect play_rule(plan, late).stocks[0].doses_left() == 20
}

test "a vial that expires is replaced" {
  var plan = small_plan()
  plan.products[0].vial.keeps_open_minutes = 22  // It's opened at 08:50.
  day = play_rule(plan, early)

  // The next is taken out at 08:51, as soon as staff see that the last booking will need it.
  expect day.shot_times() == ["09:01", "09:11", "09:25"]
  expect day.stocks[0].waste == Waste { expired: 7 }
}

test "a punctual booking doesn't wait for a thaw when the open vial expires" with scenarios {
  var plan = booked_at(["09:00", "10:00"])
  plan.minutes.patience = 10
  expect_diary(plan, """
    08:00  Flu vial 1 is taken out to thaw
    08:50  Flu vial 1 is opened for all tables
    09:00  booked #1 arrives for Flu
    09:01  booked #1 is vaccinated from Flu vial 1 after 1 min: table 1, chair 1
    09:16  Flu vial 2 is taken out to thaw
    09:50  Flu vial 1 is discarded with 4 doses: expired
    09:50  Flu vial 2 is opened for all tables
    10:00  booked #2 arrives for Flu
    10:01  booked #2 is vaccinated from Flu vial 2 after 1 min: table 1, chair 1
    10:50  Flu vial 2 is discarded with 4 doses: expired
    Flu: 2 given, 8 discarded, 10 in stock
    """)
}

test "a vial stays in use to its last minute, beside its replacement" with scenarios {
  plan = booked_at(["09:00", "09:48", "09:49"])
  expect_diary(plan, """
    08:00  Flu vial 1 is taken out to thaw
    08:50  Flu vial 1 is opened for all tables
    09:00  booked #1 arrives for Flu
    09:01  booked #1 is vaccinated from Flu vial 1 after 1 min: table 1, chair 1
    09:16  Flu vial 2 is taken out to thaw
    09:46  Flu vial 2 is opened for all tables
    09:48  booked #2 arrives for Flu
    09:49  booked #3 arrives for Flu
    09:49  booked #2 is vaccinated from Flu vial 1 after 1 min: table 1, chair 1
    09:50  Flu vial 1 is discarded with 3 doses: expired
    09:50  booked #3 is vaccinated from Flu vial 2 after 1 min: table 1, chair 2
    10:46  Flu vial 2 is discarded with 4 doses: expired
    Flu: 3 given, 7 discarded, 10 in stock
    """)
}

test "a vial isn't replaced for someone who will be just in time for it" with scenarios {
  var plan = booked_at(["09:00", "09:48"])
  plan.rules[0].share_vials = :from(plan.hours.setup)
  plan.rules[0].call_standby_from = plan.hours.closes
  expect_diary(plan, """
    08:00  Flu vial 1 is taken out to thaw
    08:50  Flu vial 1 is opened for all tables
    09:00  booked #1 arrives for Flu
    09:01  booked #1 is vaccinated from Flu vial 1 after 1 min: table 1, chair 1
    09:48  booked #2 arrives for Flu
    09:49  booked #2 is vaccinated from Flu vial 1 after 1 min: table 1, chair 1
    09:50  Flu vial 1 is discarded with 3 doses: expired
    Flu: 2 given, 3 discarded, 15 in stock
    """)
}

test "a sealed vial is replaced too" with scenarios {
  var plan = booked_at(["09:45"])
  plan.products[0].vial.keeps_thawed_minutes = 60
  plan.rules[0].thaw_ahead_minutes = 120
  expect_diary(plan, """
    08:00  Flu vial 1 is taken out to thaw
    08:56  Flu vial 2 is taken out to thaw
    09:26  Flu vial 1 is discarded with 5 doses: thawed but unopened
    09:35  Flu vial 2 is opened for all tables
    09:45  booked #1 arrives for Flu
    09:46  booked #1 is vaccinated from Flu vial 2 after 1 min: table 1, chair 1
    10:26  Flu vial 2 is discarded with 4 doses: expired
    Flu: 1 given, 9 discarded, 10 in stock
    """)
}

test "a free preparer takes the product that is the most vials short" {
  var plan = small_plan()
  plan.chairs = 20
  plan.products[0].vial.doses = 1
  plan.products.push(plan.products[0])
  plan.products[0].bookings = [wave("09:00", "09:01", 1)]
  plan.products[1].bookings = [wave("09:00", "09:01", 3)]

  // Once both are one vial short, the first in the plan goes first.
  expect play_rule(plan, late).products_opened() == [1, 1, 0, 1]
}

test "a product goes first only until its line is covered, even by a vial that was just opened" {
  var plan = Plan { ..small_plan(), chairs: 20 }
  plan.hours.setup = plan.hours.opens
  plan.staff.preparers = each(1, 3)
  plan.products[0].vial.doses = 1
  plan.products[0].vial.thaw_minutes = 0
  plan.products.push(plan.products[0])
  plan.products[0].bookings = [wave("09:10", "09:11", 3)]
  plan.products[1].bookings = [wave("09:00", "09:01", 1), wave("09:10", "09:11", 1)]
  expect play_rule(plan, early).products_opened()[..3] == [1, 0, 0]
}

test "a vial is opened for someone in line before more are for the forecast" with scenarios {
  var plan = from_fridge(["09:30", "09:30", "09:30", "09:30"], ahead: 30)
  plan.staff = Staff { check_in: 4, preparers: 1, vaccinators: 4 }
  bookings = one_at_each(["09:02"])
  plan.products.push(Product { ..plan.products[0], name: "Child", bookings })
  plan.products[0].vial.doses = 1
  expect_diary(plan, """
    09:00  Flu vial 1 is taken out to thaw
    09:00  Flu vial 2 is taken out to thaw
    09:00  Flu vial 3 is taken out to thaw
    09:00  Flu vial 4 is taken out to thaw
    09:00  Child vial 1 is taken out to thaw
    09:00  Flu vial 1 is opened for all tables
    09:02  booked #1 arrives for Child
    09:05  Child vial 1 is opened for all tables
    09:10  booked #1 is vaccinated from Child vial 1 after 8 min: table 1, chair 1
    09:10  Flu vial 2 is opened for all tables
    09:15  Flu vial 3 is opened for all tables
    09:20  Flu vial 4 is opened for all tables
    09:30  booked #2 arrives for Flu
    09:30  booked #3 arrives for Flu
    09:30  booked #4 arrives for Flu
    09:30  booked #5 arrives for Flu
    09:31  booked #2 is vaccinated from Flu vial 1 after 1 min: table 1, chair 1
    09:31  booked #3 is vaccinated from Flu vial 2 after 1 min: table 2, chair 2
    09:31  booked #4 is vaccinated from Flu vial 3 after 1 min: table 3, chair 3
    09:31  booked #5 is vaccinated from Flu vial 4 after 1 min: table 4, chair 4
    10:05  Child vial 1 is discarded with 1 dose: expired
    Flu: 4 given, 0 discarded, 0 in stock
    Child: 1 given, 1 discarded, 6 in stock
    """)
}

test "tables that don't share open a vial each, and waste more" {
  var plan = small_plan()
  plan.products[0].bookings = [wave("09:00", "09:01", 2)]
  expect play_rule(plan, early).stocks[0].waste == Waste { left_open: 3 }
  plan.rules[early].share_vials = :never
  expect play_rule(plan, early).stocks[0].waste == Waste { left_open: 8 }
}

test "a table with no vial stands idle until sharing begins" {
  var plan = small_plan()
  plan.products[0].vials = 1
  plan.rules[late].share_vials = :never
  expect play_rule(plan, late).shot_times() == ["09:34", "09:35", "09:36"]
  plan.rules[late].share_vials = :from(clock_time("09:35"))
  expect play_rule(plan, late).shot_times() == ["09:34", "09:35", "09:35"]
}

test "a table's own vial serves every table once sharing begins" with scenarios {
  var plan = booked_at(["09:00", "09:00", "09:00", "09:00"])
  plan.staff = Staff { check_in: 4, preparers: 1, vaccinators: 3 }
  plan.products[0].vials = 1
  plan.rules[early].share_vials = :from(clock_time("09:02"))
  expect_diary(plan, """
    08:00  Flu vial 1 is taken out to thaw
    08:50  Flu vial 1 is opened for table 1
    09:00  booked #1 arrives for Flu
    09:00  booked #2 arrives for Flu
    09:00  booked #3 arrives for Flu
    09:00  booked #4 arrives for Flu
    09:01  booked #1 is vaccinated from Flu vial 1 after 1 min: table 1, chair 1
    09:02  booked #2 is vaccinated from Flu vial 1 after 2 min: table 1, chair 2
    09:02  booked #3 is vaccinated from Flu vial 1 after 2 min: table 2, chair 3
    09:02  booked #4 is vaccinated from Flu vial 1 after 2 min: table 3, chair 4
    09:50  Flu vial 1 is discarded with 1 dose: expired
    Flu: 4 given, 1 discarded, 0 in stock
    """)
}
