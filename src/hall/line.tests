// Days in which people check in, wait for a table and leave, worked out by hand.
import server/scenarios
import ../fixtures { booked_at, clock_time, minute_of, small_plan, thirty_days, wave }
import ../main { expect_diary }
import ../plan { Product }
import ../stock { Waste }

test "with a vial ready, people wait only for check-in" {
  day = play_rule(small_plan(), early)
  expect day.shot_times() == ["09:01", "09:11", "09:21"]
  expect day.stocks[0].waste == Waste { left_open: 2 }
  expect day.stocks[0].doses_left() == 15
}

test "one chair takes one person at a time" {
  day = play_rule(Plan { ..small_plan(), chairs: 1 }, early)
  expect day.shot_times() == ["09:01", "09:17", "09:33"]
}

test "with no chairs, nobody is vaccinated" {
  day = play_rule(Plan { ..small_plan(), chairs: 0 }, early)
  expect day.refusals() == [:closed, :closed, :closed]
  expect day.stocks[0].doses_left() == 20
}

test "one desk checks in one person at a time" {
  var plan = small_plan()
  plan.products[0].bookings = [wave("09:00", "09:01", 3)]
  expect play_rule(plan, early).shot_times() == ["09:01", "09:02", "09:03"]
}

test "someone who leaves because their product has run out doesn't keep a desk" {
  var plan = small_plan()
  plan.products.push(Product { ..plan.products[0], vials: 0, bookings: [] })
  var crowd = visitors.invent(plan, 1, 1)

  // They come just ahead of the booking at 09:10, and their check-in would take five minutes.
  arrives_at = minute_of(each("09:09", "09:10"))
  var unlucky = Visitor { ..crowd.visitors[0], number: 4, product: 1, arrives_at }
  unlucky.pace.check_in = 5
  crowd.visitors.insert(1, unlucky)
  day = play(plan, plan.rules[early], crowd)
  expect day.refusals() == [:no_dose]
  expect day.shot_times() == ["09:01", "09:11", "09:21"]
}

test "people give up when their patience ends" {
  var plan = small_plan()
  plan.minutes.patience = 8
  day = play_rule(plan, late)
  expect day.refusals() == [:gave_up, :gave_up, :gave_up]
  expect day.stocks[0].waste == Waste { unopened: 5 }
}

test "nobody gives up in the middle of check-in" {
  var plan = small_plan()
  plan.minutes.patience = 1
  plan.products[0].bookings = [wave("09:00", "09:01", 3)]
  day = play_rule(plan, early)
  expect day.shot_times() == ["09:01", "09:02"] and day.refusals() == [:gave_up]
}

test "people are turned away when the stock runs out" {
  var plan = small_plan()
  plan.products[0].vials = 1
  plan.products[0].vial.doses = 2
  expect play_rule(plan, early).refusals() == [:no_dose]
}

test "nobody is called to a table at closing" {
  var plan = small_plan()
  plan.hours.last_entry = clock_time("09:30")
  plan.hours.closes = clock_time("09:35")
  day = play_rule(plan, late)
  expect day.shot_times() == ["09:34", "09:34"] and day.refusals() == [:closed]
}

test "someone gives up waiting for a chair, and someone is still in line at closing"
    with scenarios {
  var plan = Plan { ..booked_at(["09:00", "09:01", "10:25", "10:29"]), chairs: 1 }
  plan.hours.closes = clock_time("10:40")
  plan.minutes.observation = 60
  plan.minutes.patience = 30
  plan.products[0].vial.keeps_thawed_minutes = thirty_days
  expect_diary(plan, """
    08:00  Flu vial 1 is taken out to thaw
    08:50  Flu vial 1 is opened for all tables
    09:00  booked #1 arrives for Flu
    09:01  booked #2 arrives for Flu
    09:01  booked #1 is vaccinated from Flu vial 1 after 1 min: table 1, chair 1
    09:17  booked #2 is turned away: gave up waiting
    09:25  Flu vial 2 is taken out to thaw
    09:50  Flu vial 1 is discarded with 4 doses: expired
    10:15  Flu vial 2 is opened for all tables
    10:25  booked #3 arrives for Flu
    10:26  booked #3 is vaccinated from Flu vial 2 after 1 min: table 1, chair 1
    10:29  booked #4 arrives for Flu
    10:40  booked #4 is turned away: the hall has closed
    10:40  Flu vial 2 is discarded with 4 doses: left open at closing
    Flu: 2 given, 8 discarded, 10 in stock
    """)
}

test "a product that is still thawing doesn't hold up another" {
  var plan = small_plan()
  var chilled = copy plan.products[0]
  chilled.vial.thaw_minutes = 0
  chilled.bookings = [wave("09:05", "09:06", 1)]
  plan.products.push(chilled)
  expect play_rule(plan, late).shot_times() == ["09:09", "09:34", "09:34", "09:35"]
}
