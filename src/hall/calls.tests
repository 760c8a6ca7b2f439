// Days in which a standby list is called for spare doses, worked out by hand. The calls that make
// up the number for a vial are with the other tests of the last vials, in holding_back.tests.
import server/scenarios { run_command }
import ../fixtures {
  booked_at, clock_time, from_fridge, one_at_each, small_plan, thirty_days, wave, with_list,
}
import ../main { expect_diary, expect_seeded_diary, with_plan }
import ../plan { Count, Product, Staff }
import ../stock { Waste }

// One booking at 09:00 leaves four doses over, which keep until closing.
fn one_early_booking(chairs: Count) -> Plan {
  var plan = Plan { ..booked_at(["09:00"]), chairs }
  plan.products[0].vial.keeps_open_minutes = 180
  plan
}

// Tables don't share, and two people are booked for after the first vials have expired.
fn two_sessions(vials: Count) -> Plan {
  times = ["09:15", "09:20", "09:30", "09:32", "10:20", "10:25"]
  var plan = with_list(from_fridge(times, ahead: 20), 8, from: "09:06")
  plan.products[0].vials = vials
  plan.products[0].vial.doses = 3
  plan.products[0].vial.keeps_open_minutes = 45
  plan.rules[0].share_vials = :never
  plan
}

// Two people from the list are checked in just as two who are booked arrive.
fn list_just_ahead(ahead: Count) -> Plan {
  var plan = with_list(from_fridge(["10:00", "10:00"], ahead), 2, from: "09:58")
  plan.products[0].vial.keeps_open_minutes = 30
  plan
}

// Five people are booked at one time. When calls begin, the first vial has four doses left, and its
// last minute is 10:59, which is too soon for the list.
fn late_rush_at(time: Str) -> Plan {
  times = ["09:05", time, time, time, time, time]
  var plan = with_list(from_fridge(times, ahead: 20), 6, from: "10:40", travel_minutes: 20)
  plan.hours.last_entry = clock_time("11:00")
  plan.hours.closes = clock_time("11:10")
  plan.staff = Staff { check_in: 5, preparers: 1, vaccinators: 5 }
  plan.products[0].vials = 2
  plan.products[0].vial.doses = 5
  plan.products[0].vial.keeps_open_minutes = 120
  plan
}

// Which doses are offered.

test "one person is called in for each leftover dose" {
  day = play_rule(with_list(small_plan(), 4, from: "10:30"), early)
  expect day.shot_times() == ["09:01", "09:11", "09:21", "10:32", "10:33"]
  expect day.calls() == 2 and day.stocks[0].waste.total() == 0
}

test "doses for people who are still expected aren't offered" {
  day = play_rule(with_list(small_plan(), 4, from: "08:00"), early)
  expect day.shot_times() == ["09:01", "09:02", "09:03", "09:11", "09:21"]
  expect day.calls() == 2 and day.stocks[0].doses_left() == 15
}

test "everyone on the list is called once, if they all decline" {
  day = play_rule(with_list(small_plan(), 4, from: "10:30", accept_percent: 0), early)
  expect day.calls() == 4 and day.stocks[0].waste == Waste { left_open: 2 }
}

test "nobody is called who couldn't be at a table before closing" {
  expect play_rule(with_list(small_plan(), 4, from: "10:57"), early).calls() == 2
  expect play_rule(with_list(small_plan(), 4, from: "10:58"), early).calls() == 0
}

test "calls go on past those who decline, and someone who accepts can be too late" with scenarios {
  var plan =
    with_list(booked_at(["10:20"]), 5, from: "10:38", accept_percent: 50, travel_minutes: 20)
  plan.products[0].vial.doses = 3
  plan.products[0].vial.keeps_thawed_minutes = thirty_days
  expect_seeded_diary(plan, 6, """
    09:20  Flu vial 1 is taken out to thaw
    10:10  Flu vial 1 is opened for all tables
    10:20  booked #1 arrives for Flu
    10:21  booked #1 is vaccinated from Flu vial 1 after 1 min: table 1, chair 1
    10:38  standby #2 is called for Flu, and declines
    10:38  standby #3 is called for Flu, and accepts
    10:38  standby #4 is called for Flu, and declines
    10:38  standby #5 is called for Flu, and accepts
    10:54  standby #3 arrives for Flu
    10:55  standby #3 is vaccinated from Flu vial 1 after 1 min: table 1, chair 1
    11:00  standby #5 is turned away: the hall has closed
    11:00  Flu vial 1 is discarded with 1 dose: left open at closing
    Flu: 2 given, 1 discarded, 9 in stock
    """)
}

test "nobody is called for a dose that would expire first" {
  var plan = with_list(small_plan(), 4, from: "10:30")
  plan.products[0].vial.keeps_open_minutes = 103  // It's opened at 08:50.
  expect play_rule(plan, early).calls() == 2
  plan.products[0].vial.keeps_open_minutes = 102
  expect play_rule(plan, early).calls() == 0
}

test "doses that will expire before the next bookings are offered, though a later vial is open" {
  var plan = with_list(small_plan(), 4, from: "10:00")
  plan.hours.last_entry = clock_time("10:45")
  plan.rules[early].open_ahead_minutes = 60
  plan.products[0].vial.thaw_minutes = 0
  plan.products[0].vial.keeps_open_minutes = 150
  plan.products[0].bookings.push(wave("10:30", "10:44", 7))

  // The first vial is opened at 08:00, and has two doses left. The second is opened at 09:34.
  // The seven bookings need a third, at 10:02, whose spare doses go to the rest of the list.
  day = play_rule(plan, early)
  expect day.shot_times()[3..8] == ["10:02", "10:03", "10:04", "10:05", "10:31"]
  expect day.stocks[0].waste == Waste { left_open: 1 } and day.refusals() == []
}

test "no later dose is held for people whom a vial out of reach will serve" with scenarios {
  expect_diary(late_rush_at("10:50"), """
    09:00  Flu vial 1 is taken out to thaw
    09:00  Flu vial 1 is opened for all tables
    09:05  booked #1 arrives for Flu
    09:06  booked #1 is vaccinated from Flu vial 1 after 1 min: table 1, chair 1
    10:30  Flu vial 2 is taken out to thaw
    10:30  Flu vial 2 is opened for all tables
    10:40  standby #7 is called for Flu, and accepts
    10:40  standby #8 is called for Flu, and accepts
    10:40  standby #9 is called for Flu, and accepts
    10:40  standby #10 is called for Flu, and accepts
    10:50  booked #2 arrives for Flu
    10:50  booked #3 arrives for Flu
    10:50  booked #4 arrives for Flu
    10:50  booked #5 arrives for Flu
    10:50  booked #6 arrives for Flu
    10:51  booked #2 is vaccinated from Flu vial 1 after 1 min: table 1, chair 1
    10:51  booked #3 is vaccinated from Flu vial 1 after 1 min: table 2, chair 2
    10:51  booked #4 is vaccinated from Flu vial 1 after 1 min: table 3, chair 3
    10:51  booked #5 is vaccinated from Flu vial 1 after 1 min: table 4, chair 4
    10:51  booked #6 is vaccinated from Flu vial 2 after 1 min: table 5, chair 5
    10:57  standby #7 arrives for Flu
    10:57  standby #9 arrives for Flu
    10:58  standby #7 is vaccinated from Flu vial 2 after 1 min: table 1, chair 6
    10:58  standby #9 is vaccinated from Flu vial 2 after 1 min: table 2, chair 7
    11:02  standby #10 arrives for Flu
    11:03  standby #10 is vaccinated from Flu vial 2 after 1 min: table 1, chair 8
    11:05  standby #8 arrives for Flu
    11:06  standby #8 is vaccinated from Flu vial 2 after 1 min: table 1, chair 9
    Flu: 10 given, 0 discarded, 0 in stock
    """)
}

test "a vial out of reach covers nobody who would check in too late for it" with scenarios {
  expect_diary(late_rush_at("10:59"), """
    09:00  Flu vial 1 is taken out to thaw
    09:00  Flu vial 1 is opened for all tables
    09:05  booked #1 arrives for Flu
    09:06  booked #1 is vaccinated from Flu vial 1 after 1 min: table 1, chair 1
    10:39  Flu vial 2 is taken out to thaw
    10:39  Flu vial 2 is opened for all tables
    10:59  booked #2 arrives for Flu
    10:59  booked #3 arrives for Flu
    10:59  booked #4 arrives for Flu
    10:59  booked #5 arrives for Flu
    10:59  booked #6 arrives for Flu
    11:00  Flu vial 1 is discarded with 4 doses: expired
    11:00  booked #2 is vaccinated from Flu vial 2 after 1 min: table 1, chair 1
    11:00  booked #3 is vaccinated from Flu vial 2 after 1 min: table 2, chair 2
    11:00  booked #4 is vaccinated from Flu vial 2 after 1 min: table 3, chair 3
    11:00  booked #5 is vaccinated from Flu vial 2 after 1 min: table 4, chair 4
    11:00  booked #6 is vaccinated from Flu vial 2 after 1 min: table 5, chair 5
    Flu: 6 given, 4 discarded, 0 in stock
    """)
}

test "the list doesn't use up the stock that later bookings need" with scenarios {
  expect_diary(two_sessions(vials: 4), """
    09:00  Flu vial 1 is taken out to thaw
    09:00  Flu vial 2 is taken out to thaw
    09:00  Flu vial 1 is opened for table 1
    09:05  Flu vial 2 is opened for table 2
    09:15  booked #1 arrives for Flu
    09:16  booked #1 is vaccinated from Flu vial 1 after 1 min: table 1, chair 1
    09:20  booked #2 arrives for Flu
    09:21  booked #2 is vaccinated from Flu vial 1 after 1 min: table 1, chair 2
    09:30  booked #3 arrives for Flu
    09:31  booked #3 is vaccinated from Flu vial 1 after 1 min: table 1, chair 3
    09:32  booked #4 arrives for Flu
    09:32  standby #7 is called for Flu, and accepts
    09:32  standby #8 is called for Flu, and accepts
    09:33  standby #7 arrives for Flu
    09:33  standby #8 arrives for Flu
    09:33  booked #4 is vaccinated from Flu vial 2 after 1 min: table 2, chair 1
    09:34  standby #7 is vaccinated from Flu vial 2 after 1 min: table 2, chair 4
    09:35  standby #8 is vaccinated from Flu vial 2 after 2 min: table 2, chair 5
    10:00  Flu vial 3 is taken out to thaw
    10:00  Flu vial 3 is opened for table 1
    10:00  standby #9 is called for Flu, and accepts
    10:01  standby #9 arrives for Flu
    10:05  standby #9 is vaccinated from Flu vial 3 after 4 min: table 1, chair 1
    10:05  Flu vial 4 is taken out to thaw
    10:05  Flu vial 4 is opened for table 2
    10:05  standby #10 is called for Flu, and accepts
    10:05  standby #11 is called for Flu, and accepts
    10:05  standby #12 is called for Flu, and accepts
    10:06  standby #10 arrives for Flu
    10:06  standby #11 arrives for Flu
    10:06  standby #12 arrives for Flu
    10:07  standby #10 is vaccinated from Flu vial 3 after 1 min: table 1, chair 2
    10:08  standby #11 is vaccinated from Flu vial 3 after 2 min: table 1, chair 3
    10:10  standby #12 is vaccinated from Flu vial 4 after 4 min: table 2, chair 4
    10:20  booked #5 arrives for Flu
    10:21  booked #5 is vaccinated from Flu vial 4 after 1 min: table 2, chair 1
    10:25  booked #6 arrives for Flu
    10:26  booked #6 is vaccinated from Flu vial 4 after 1 min: table 2, chair 2
    Flu: 12 given, 0 discarded, 0 in stock
    """)
}

test "a table's leftovers are offered while the stock can replace its vial" with scenarios {
  expect_diary(two_sessions(vials: 5), """
    09:00  Flu vial 1 is taken out to thaw
    09:00  Flu vial 2 is taken out to thaw
    09:00  Flu vial 1 is opened for table 1
    09:05  Flu vial 2 is opened for table 2
    09:06  standby #7 is called for Flu, and accepts
    09:06  standby #8 is called for Flu, and accepts
    09:07  standby #7 arrives for Flu
    09:07  standby #8 arrives for Flu
    09:08  standby #7 is vaccinated from Flu vial 1 after 1 min: table 1, chair 1
    09:09  standby #8 is vaccinated from Flu vial 1 after 2 min: table 1, chair 2
    09:15  booked #1 arrives for Flu
    09:16  booked #1 is vaccinated from Flu vial 1 after 1 min: table 1, chair 3
    09:16  Flu vial 3 is taken out to thaw
    09:16  Flu vial 3 is opened for table 1
    09:20  booked #2 arrives for Flu
    09:21  booked #2 is vaccinated from Flu vial 2 after 1 min: table 2, chair 4
    09:30  booked #3 arrives for Flu
    09:31  booked #3 is vaccinated from Flu vial 2 after 1 min: table 2, chair 1
    09:32  booked #4 arrives for Flu
    09:32  standby #9 is called for Flu, and accepts
    09:32  standby #10 is called for Flu, and accepts
    09:32  standby #11 is called for Flu, and accepts
    09:33  standby #9 arrives for Flu
    09:33  standby #10 arrives for Flu
    09:33  standby #11 arrives for Flu
    09:33  booked #4 is vaccinated from Flu vial 2 after 1 min: table 2, chair 2
    09:34  standby #9 is vaccinated from Flu vial 3 after 1 min: table 1, chair 3
    09:35  standby #10 is vaccinated from Flu vial 3 after 2 min: table 1, chair 5
    09:36  standby #11 is vaccinated from Flu vial 3 after 3 min: table 1, chair 6
    10:00  Flu vial 4 is taken out to thaw
    10:00  Flu vial 4 is opened for table 1
    10:00  standby #12 is called for Flu, and accepts
    10:01  standby #12 arrives for Flu
    10:05  standby #12 is vaccinated from Flu vial 4 after 4 min: table 1, chair 1
    10:05  Flu vial 5 is taken out to thaw
    10:05  Flu vial 5 is opened for table 2
    10:05  standby #13 is called for Flu, and accepts
    10:05  standby #14 is called for Flu, and accepts
    10:06  standby #13 arrives for Flu
    10:06  standby #14 arrives for Flu
    10:07  standby #13 is vaccinated from Flu vial 4 after 1 min: table 1, chair 2
    10:08  standby #14 is vaccinated from Flu vial 4 after 2 min: table 1, chair 3
    10:20  booked #5 arrives for Flu
    10:21  booked #5 is vaccinated from Flu vial 5 after 1 min: table 2, chair 1
    10:25  booked #6 arrives for Flu
    10:26  booked #6 is vaccinated from Flu vial 5 after 1 min: table 2, chair 2
    10:50  Flu vial 5 is discarded with 1 dose: expired
    Flu: 14 given, 1 discarded, 0 in stock
    """)
}

// Room for the people who are called.

test "someone who declines takes no room" {
  plan = Plan { ..with_list(small_plan(), 4, from: "10:30"), chairs: 1 }
  var crowd = visitors.invent(plan, 1, 1)
  crowd.standby[0][0].accepts = false
  calls =
    play(plan, plan.rules[early], crowd).events.filter(event => event.action is :called(_, _, _))

  // The third is called as the second reaches a table.
  expect calls.map(event => event.time()) == ["10:30", "10:30", "10:32"]
}

test "calls stop when the chairs would be full, and resume as soon as there's room" with scenarios {
  plan = with_list(one_early_booking(chairs: 2), 4, from: "09:10")
  expect_diary(plan, """
    08:00  Flu vial 1 is taken out to thaw
    08:50  Flu vial 1 is opened for all tables
    09:00  booked #1 arrives for Flu
    09:01  booked #1 is vaccinated from Flu vial 1 after 1 min: table 1, chair 1
    09:10  standby #2 is called for Flu, and accepts
    09:10  standby #3 is called for Flu, and accepts
    09:11  standby #2 arrives for Flu
    09:11  standby #3 arrives for Flu
    09:12  standby #2 is vaccinated from Flu vial 1 after 1 min: table 1, chair 2
    09:12  standby #4 is called for Flu, and accepts
    09:13  standby #4 arrives for Flu
    09:17  standby #3 is vaccinated from Flu vial 1 after 6 min: table 1, chair 1
    09:17  standby #5 is called for Flu, and accepts
    09:18  standby #5 arrives for Flu
    09:28  standby #4 is vaccinated from Flu vial 1 after 15 min: table 1, chair 2
    09:33  standby #5 is vaccinated from Flu vial 1 after 15 min: table 1, chair 1
    Flu: 5 given, 0 discarded, 15 in stock
    """)
}

test "every product's people take room, and the first product's list is called first"
    with scenarios {
  var plan = with_list(one_early_booking(chairs: 1), 1, from: "09:10")
  bookings = [wave("09:05", "09:06", 1), wave("09:06", "09:07", 1)]
  plan.products.push(Product { ..plan.products[0], name: "Child", bookings })
  expect_diary(plan, """
    08:00  Flu vial 1 is taken out to thaw
    08:05  Child vial 1 is taken out to thaw
    08:50  Flu vial 1 is opened for all tables
    08:55  Child vial 1 is opened for all tables
    09:00  booked #1 arrives for Flu
    09:01  booked #1 is vaccinated from Flu vial 1 after 1 min: table 1, chair 1
    09:05  booked #2 arrives for Child
    09:06  booked #3 arrives for Child
    09:17  booked #2 is vaccinated from Child vial 1 after 12 min: table 1, chair 1
    09:33  booked #3 is vaccinated from Child vial 1 after 27 min: table 1, chair 1
    09:33  standby #4 is called for Flu, and accepts
    09:34  standby #4 arrives for Flu
    09:49  standby #4 is vaccinated from Flu vial 1 after 15 min: table 1, chair 1
    09:49  standby #5 is called for Child, and accepts
    09:50  standby #5 arrives for Child
    10:05  standby #5 is vaccinated from Child vial 1 after 15 min: table 1, chair 1
    11:00  Flu vial 1 is discarded with 3 doses: left open at closing
    11:00  Child vial 1 is discarded with 2 doses: left open at closing
    Flu: 2 given, 3 discarded, 15 in stock
    Child: 3 given, 2 discarded, 15 in stock
    """)
}

// The list goes last.

test "walk-ins come before the standby list, for whom no vial is opened" {
  plan = with_list(small_plan(), 4, from: "09:40")
  var crowd = visitors.invent(plan, 1, 1)
  crowd.visitors += [walk_in(crowd, 8, "09:41"), walk_in(crowd, 9, "09:41")]
  day = play(plan, plan.rules[early], crowd)
  expect day.refusals() == [:no_dose, :no_dose] and day.stocks[0].doses_left() == 15
}

test "the standby list waits for someone who is still to be checked in" {
  var plan = with_list(small_plan(), 4, from: "09:40")
  plan.staff.check_in = each(1, 2)
  var crowd = visitors.invent(plan, 1, 1)
  crowd.visitors.push(walk_in(crowd, 8, "09:42"))
  day = play(plan, plan.rules[early], crowd)
  served = day.events.filter_map(event => {
    if event.action is :vaccinated(visitor, _) { some(visitor.number) } else { none }
  })

  // Numbers 4 and 5 were called in for the last two doses.
  expect served == [1, 2, 3, 8, 4]
  expect day.refusals() == [:no_dose] and day.stocks[0].doses_left() == 15
}

test "the standby list isn't sent home just as a vial is opened for someone else" {
  var plan = with_list(small_plan(), 4, from: "09:40")
  plan.products[0].vial.thaw_minutes = 0
  var crowd = visitors.invent(plan, 1, 1)

  // Two walk-ins take the doses that were offered. A third comes as the last of those is given.
  for (number, time) in [(8, "09:41"), (9, "09:41"), (10, "09:43")] {
    crowd.visitors.push(walk_in(crowd, number, time))
  }

  day = play(plan, plan.rules[early], crowd)
  expect day.refusals() == []
  expect day.stocks[0].given == 10 and day.stocks[0].waste.total() == 0
}

test "the list takes no dose while someone who is booked is in line" with scenarios {
  var plan = list_just_ahead(29)
  plan.products[0].vials = 2
  plan.rules[0].share_vials = :never
  expect_diary(plan, """
    09:31  Flu vial 1 is taken out to thaw
    09:31  Flu vial 2 is taken out to thaw
    09:31  Flu vial 1 is opened for table 1
    09:36  Flu vial 2 is opened for table 2
    09:58  standby #3 is called for Flu, and accepts
    09:58  standby #4 is called for Flu, and accepts
    09:59  standby #3 arrives for Flu
    09:59  standby #4 arrives for Flu
    10:00  booked #1 arrives for Flu
    10:00  booked #2 arrives for Flu
    10:01  Flu vial 1 is discarded with 2 doses: expired
    10:01  booked #1 is vaccinated from Flu vial 2 after 1 min: table 2, chair 1
    10:02  booked #2 is vaccinated from Flu vial 2 after 2 min: table 2, chair 2
    10:02  standby #3 is turned away: no dose is left
    10:02  standby #4 is turned away: no dose is left
    Flu: 2 given, 2 discarded, 0 in stock
    """)
}

test "the list takes no chair from people who are checking in" with scenarios {
  var plan = Plan { ..list_just_ahead(25), chairs: 2 }
  plan.products[0].vials = 1
  plan.products[0].vial.doses = 4
  expect_diary(plan, """
    09:35  Flu vial 1 is taken out to thaw
    09:35  Flu vial 1 is opened for all tables
    09:58  standby #3 is called for Flu, and accepts
    09:58  standby #4 is called for Flu, and accepts
    09:59  standby #3 arrives for Flu
    09:59  standby #4 arrives for Flu
    10:00  booked #1 arrives for Flu
    10:00  booked #2 arrives for Flu
    10:01  booked #1 is vaccinated from Flu vial 1 after 1 min: table 1, chair 1
    10:01  booked #2 is vaccinated from Flu vial 1 after 1 min: table 2, chair 2
    10:05  Flu vial 1 is discarded with 2 doses: expired
    10:05  standby #3 is turned away: no dose is left
    10:05  standby #4 is turned away: no dose is left
    Flu: 2 given, 2 discarded, 0 in stock
    """)
}

test "a list waits for its own product's line, and follows it in the same minute" with scenarios {
  var plan = with_list(from_fridge(["10:00"], ahead: 20), 1, from: "09:58")
  plan.staff.check_in = 3
  bookings = one_at_each(["09:50"])
  plan.products.push(Product { ..plan.products[0], name: "Child", bookings })
  expect_diary(plan, """
    09:30  Child vial 1 is taken out to thaw
    09:30  Child vial 1 is opened for all tables
    09:40  Flu vial 1 is taken out to thaw
    09:40  Flu vial 1 is opened for all tables
    09:50  booked #1 arrives for Child
    09:51  booked #1 is vaccinated from Child vial 1 after 1 min: table 1, chair 1
    09:58  standby #3 is called for Flu, and accepts
    09:58  standby #4 is called for Child, and accepts
    09:59  standby #3 arrives for Flu
    09:59  standby #4 arrives for Child
    10:00  booked #2 arrives for Flu
    10:00  standby #4 is vaccinated from Child vial 1 after 1 min: table 1, chair 2
    10:01  booked #2 is vaccinated from Flu vial 1 after 1 min: table 1, chair 3
    10:01  standby #3 is vaccinated from Flu vial 1 after 2 min: table 2, chair 4
    Flu: 2 given, 0 discarded, 6 in stock
    Child: 2 given, 0 discarded, 6 in stock
    """)
}

test "someone is called though the line won't empty, and gives up behind it" with scenarios {
  times = ["09:00", "09:01", "09:02", "09:03", "09:04", "09:05", "09:06", "09:07"]
  var plan = Plan { ..with_list(booked_at(times), 1, from: "09:00"), chairs: 12 }
  plan.staff.check_in = 2
  plan.minutes.patience = 3
  plan.products[0].vials = 1
  plan.products[0].vial.doses = 9
  expect_diary(plan, """
    08:00  Flu vial 1 is taken out to thaw
    08:50  Flu vial 1 is opened for all tables
    09:00  booked #1 arrives for Flu
    09:00  standby #9 is called for Flu, and accepts
    09:01  booked #2 arrives for Flu
    09:01  standby #9 arrives for Flu
    09:01  booked #1 is vaccinated from Flu vial 1 after 1 min: table 1, chair 1
    09:02  booked #3 arrives for Flu
    09:02  booked #2 is vaccinated from Flu vial 1 after 1 min: table 1, chair 2
    09:03  booked #4 arrives for Flu
    09:03  booked #3 is vaccinated from Flu vial 1 after 1 min: table 1, chair 3
    09:04  booked #5 arrives for Flu
    09:04  booked #4 is vaccinated from Flu vial 1 after 1 min: table 1, chair 4
    09:04  standby #9 is turned away: gave up waiting
    09:05  booked #6 arrives for Flu
    09:05  booked #5 is vaccinated from Flu vial 1 after 1 min: table 1, chair 5
    09:06  booked #7 arrives for Flu
    09:06  booked #6 is vaccinated from Flu vial 1 after 1 min: table 1, chair 6
    09:07  booked #8 arrives for Flu
    09:07  booked #7 is vaccinated from Flu vial 1 after 1 min: table 1, chair 7
    09:08  booked #8 is vaccinated from Flu vial 1 after 1 min: table 1, chair 8
    09:50  Flu vial 1 is discarded with 1 dose: expired
    Flu: 8 given, 1 discarded, 0 in stock
    """)
}

// The report.

test "calls to a standby list are reported" with scenarios {
  with_plan(with_list(small_plan(), 4, from: "10:30"), () => {
    output = run_command("plan.json").stdout
    expect output.contains("Fewest discarded:    early\n")
    expect output.contains(
      "Vaccinated  Turned away\nearly            2.0         2.0          0.0\n\n"
    )
  })
}
