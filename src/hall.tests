// Days that were worked out by hand.
import ./clock { ClockTime }
import ./fixtures { clock_time, minute_of, small_plan, thirty_days, wave, with_list }
import ./plan { LastVials, Product }
import ./stock { Waste }

const early = 0
const late = 1

fn play_rule(plan: Plan, rule: Int) -> Day {
  play(plan, plan.rules[rule], visitors.invent(plan, 1, 1))
}

fn Event.time(self) -> Text { "{ClockTime { minute: @at }}" }

fn Day.shot_times(self) -> List<Text> {
  @events.filter(event => event.action is :vaccinated(_, _)).map(event => event.time())
}

fn Day.refusals(self) -> List<Refusal> {
  @events.filter_map(event => if event.action is :turned_away(_, why) { some(why) } else { none })
}

fn Day.calls(self) -> Int { @events.count(event => event.action is :called(_, _, _)) }

fn Day.openings(self) -> List<Text> {
  @events.filter(event => event.action is :opened(_, _)).map(event => event.time())
}

// A walk-in whom the plan doesn't expect, and who is otherwise like the crowd's first visitor.
fn walk_in(crowd: Crowd, number: Int, time: Str) -> Visitor {
  Visitor { ..crowd.visitors[0], number, origin: :walk_in, arrives_at: minute_of(time) }
}

test "with a vial ready, people wait only for check-in" {
  day = play_rule(small_plan(), early)
  expect day.shot_times() == ["09:01", "09:11", "09:21"]
  expect day.stocks[0].waste == Waste { left_open: 2 }
  expect day.stocks[0].doses_left() == 15
}

test "one chair takes one person at a time" {
  day = play_rule(Plan { ..small_plan(), chairs: 1 }, early)
  expect day.shot_times() == ["09:01", "09:17", "09:33"]
}

test "with no chairs, nobody is vaccinated" {
  day = play_rule(Plan { ..small_plan(), chairs: 0 }, early)
  expect day.refusals() == [:closed, :closed, :closed]
  expect day.stocks[0].doses_left() == 20
}

test "one desk checks in one person at a time" {
  var plan = small_plan()
  plan.products[0].bookings = [wave("09:00", "09:01", 3)]
  expect play_rule(plan, early).shot_times() == ["09:01", "09:02", "09:03"]
}

test "someone who leaves because their product has run out doesn't keep a desk" {
  var plan = small_plan()
  plan.products.push(Product { ..plan.products[0], vials: 0, bookings: [] })
  var crowd = visitors.invent(plan, 1, 1)

  // They come just ahead of the booking at 09:10, and their check-in would take five minutes.
  arrives_at = minute_of(each("09:09", "09:10"))
  var unlucky = Visitor { ..crowd.visitors[0], number: 4, product: 1, arrives_at }
  unlucky.pace.check_in = 5
  crowd.visitors.insert(1, unlucky)
  day = play(plan, plan.rules[early], crowd)
  expect day.refusals() == [:no_dose]
  expect day.shot_times() == ["09:01", "09:11", "09:21"]
}

test "people give up when their patience ends" {
  var plan = small_plan()
  plan.minutes.patience = 8
  day = play_rule(plan, late)
  expect day.refusals() == [:gave_up, :gave_up, :gave_up]
  expect day.stocks[0].waste == Waste { unopened: 5 }
}

test "nobody gives up in the middle of check-in" {
  var plan = small_plan()
  plan.minutes.patience = 1
  plan.products[0].bookings = [wave("09:00", "09:01", 3)]
  day = play_rule(plan, early)
  expect day.shot_times() == ["09:01", "09:02"] and day.refusals() == [:gave_up]
}

test "people are turned away when the stock runs out" {
  var plan = small_plan()
  plan.products[0].vials = 1
  plan.products[0].vial.doses = 2
  expect play_rule(plan, early).refusals() == [:no_dose]
}

test "nobody is called to a table at closing" {
  var plan = small_plan()
  plan.hours.last_entry = clock_time("09:30")
  plan.hours.closes = clock_time("09:35")
  day = play_rule(plan, late)
  expect day.shot_times() == ["09:34", "09:34"] and day.refusals() == [:closed]
}

test "a product that is still thawing doesn't hold up another" {
  var plan = small_plan()
  var chilled = copy plan.products[0]
  chilled.vial.thaw_minutes = 0
  chilled.bookings = [wave("09:05", "09:06", 1)]
  plan.products.push(chilled)
  expect play_rule(plan, late).shot_times() == ["09:09", "09:34", "09:34", "09:35"]
}

// The early rule, with vials that keep overnight and are held for three people.
fn held_back_from(from: Str) -> Plan {
  var plan = small_plan()
  plan.products[0].vial.keeps_thawed_minutes = thirty_days
  plan.rules[early].last_vials = LastVials { from: clock_time(from), min_people: 3 }
  plan
}

test "from the time for the last vials, none is opened for the forecast" {
  expect play_rule(held_back_from("08:51"), early).openings() == ["08:50"]
  expect play_rule(held_back_from("08:50"), early).openings() == ["09:00"]
}

test "from the time for the last vials, none is opened as a replacement" {
  var plan = held_back_from("08:51")
  plan.products[0].vial.keeps_open_minutes = 30
  plan.products[0].vial.thaw_minutes = 0
  expect play_rule(plan, early).openings() == ["08:50", "09:20"]
}

test "from the time for the last vials, none is opened to give a table its own" {
  var plan = held_back_from("08:00")
  plan.products[0].bookings = [wave("09:00", "09:01", 2)]
  plan.rules[early].share_vials = :never
  day = play_rule(plan, early)
  expect day.openings() == ["09:00"] and day.shot_times() == ["09:04", "09:05"]
}

// Only walk-ins come, each at a time and for a product.
fn only_walk_ins(plan: Plan, arrivals: [(Str, Size)]) -> Crowd {
  crowd = visitors.invent(plan, 1, 1)
  visitors = List.filled_by(arrivals.size, index => {
    (time, product) = arrivals[index]
    Visitor { ..walk_in(crowd, 101 + index, time), product }
  })

  Crowd { ..crowd, visitors }
}

fn Day.requests(self) -> List<Text> {
  @events.filter_map(event => {
    :asked_to_wait(visitor) = event.action else return none
    some("{event.time()} #{visitor.number}")
  })
}

test "people are asked to wait once a vial has thawed, in order of arrival across products" {
  var plan = held_back_from("08:00")
  plan.products.push(plan.products[0])
  plan.rules[early] = Rule { ..plan.rules[early], thaw_ahead_minutes: 0, open_ahead_minutes: 0 }
  crowd = only_walk_ins(plan, [("09:00", 1), ("09:00", 0), ("09:10", 1), ("09:40", 0)])
  expect play(plan, plan.rules[early], crowd).requests()
    == ["09:30 #101", "09:30 #102", "09:30 #103", "09:40 #104"]
}

test "nobody is asked to wait for a vial that only lacks a preparer" {
  var plan = held_back_from("08:00")
  plan.products += [plan.products[0], plan.products[0]]
  plan.rules[early].last_vials = LastVials { from: plan.hours.setup, min_people: 2 }
  crowd =
    only_walk_ins(plan, [("09:00", 0), ("09:00", 0), ("09:00", 1), ("09:00", 1), ("09:01", 2)])
  day = play(plan, plan.rules[early], crowd)

  // The third product's vial is held back, though the preparer is busy then.
  expect day.openings() == ["09:00", "09:04"] and day.requests() == ["09:01 #105"]
}

test "nobody is asked to wait for a vial that couldn't be ready before closing" {
  plan = held_back_from("08:00")
  crowd = only_walk_ins(plan, [("10:55", 0), ("10:56", 0)])
  expect play(plan, plan.rules[early], crowd).requests() == ["10:55 #101"]
}

test "someone who was asked to wait is among the too few, even if a vial has been opened since" {
  plan = held_back_from("08:00")
  var crowd = only_walk_ins(plan, [("09:00", 0), ("09:05", 0), ("09:10", 0)])
  crowd.visitors[0].pace.patience = 12
  crowd.visitors[2].pace.patience = 2
  day = play(plan, plan.rules[early], crowd)
  expect day.openings() == ["09:10"] and day.refusals() == [:too_few, :gave_up]
}

test "someone who was asked to wait hears that no dose is left, if the stock runs out" {
  var plan = held_back_from("08:00")
  plan.products[0].vials = 1
  plan.products[0].vial.keeps_open_minutes = 5
  plan.staff.vaccinators = 1
  day = play(plan, plan.rules[early], only_walk_ins(plan, [
    ("09:00", 0),
    ("09:05", 0),
    ("09:10", 0),
  ]))
  expect day.requests() == ["09:00 #101", "09:05 #102"]
  expect day.shot_times() == ["09:14"] and day.refusals() == [:no_dose, :no_dose]
}

fn one_walk_in(plan: Plan, time: Str) -> Day {
  play(plan, plan.rules[early], only_walk_ins(plan, [(time, 0)]))
}

test "calls for a vial stop once the rest of the list would be too few" {
  plan = with_list(held_back_from("08:00"), 4, from: "09:00")
  var crowd = only_walk_ins(plan, [("10:00", 0)])
  for index in 0..3 { crowd.standby[0][index].accepts = false }
  day = play(plan, plan.rules[early], crowd)
  expect day.calls() == 3 and day.refusals() == [:too_few]
}

test "calls for a vial keep to the room, and those who came wait while it's held back" {
  plan = Plan { ..with_list(held_back_from("08:00"), 4, from: "09:00"), chairs: 2 }
  day = one_walk_in(plan, "10:00")
  expect day.calls() == 1 and day.refusals() == [:no_dose, :too_few]

  // From then on, the vial also lacks the time to be prepared.
  expect day.events.first_where(event => event.action is :turned_away(_, _))?.time() == "10:56"
}

test "someone from the list leaves once nobody else waits for the vial" {
  plan = Plan { ..with_list(held_back_from("08:00"), 4, from: "09:00"), chairs: 2 }
  var crowd = only_walk_ins(plan, [("10:00", 0)])
  crowd.visitors[0].pace.patience = 10
  day = play(plan, plan.rules[early], crowd)
  expect day.refusals() == [:too_few, :no_dose] and day.events.last()?.time() == "10:10"
}

test "nobody is called for a vial that, opened next minute, would be ready only at closing" {
  plan = with_list(held_back_from("08:00"), 4, from: "09:00")
  expect one_walk_in(plan, "10:54").openings() == ["10:55"]
  expect one_walk_in(plan, "10:55").calls() == 0
}

test "nobody is called for a vial that, opened next minute, would expire before they came" {
  var plan = with_list(held_back_from("08:00"), 4, from: "09:00", travel_minutes: 20)
  (keeps_open_minutes, calls) = each((21, 2), (20, 0))
  plan.products[0].vial.keeps_open_minutes = keeps_open_minutes
  expect one_walk_in(plan, "10:00").calls() == calls
}

// The early rule, whose vial is opened at 08:50, with more helpers than its two leftover doses.
fn ten_helpers() -> Plan {
  var plan = small_plan()
  plan.products[0].helpers = 10
  plan.rules[early].leftovers_to_helpers = true
  plan
}

// The product and the vial of each helper's dose.
fn Day.helpers(self) -> List<(Int, Int)> {
  @events.filter_map(event => {
    :helper_vaccinated(product, shot) = event.action else return none
    some((Int(product), shot.vial.number))
  })
}

test "only a rule with the setting offers helpers anything" {
  expect play_rule(ten_helpers(), early).helpers() == [(0, 1), (0, 1)]
  expect play_rule(ten_helpers(), late).events == play_rule(small_plan(), late).events
}

test "a helper needs a chair that's free at closing" {
  var plan = Plan { ..ten_helpers(), chairs: 3 }

  // The visitors leave their tables at 09:02, 09:12 and 09:22.
  (observation, helped) = each((119, 0), (118, 1), (109, 1), (108, 2))
  plan.minutes.observation = observation
  day = play_rule(plan, early)
  expect day.helpers().size == helped and day.refusals() == []
  expect day.stocks[0].waste == Waste { left_open: 2 - helped }
}

test "if chairs are short, the first product's helpers have them" {
  var plan = Plan { ..ten_helpers(), chairs: 3 }
  plan.products.push(plan.products[0])
  expect play_rule(plan, early).helpers() == [(0, 1), (0, 1), (1, 1)]
}

test "a vial whose time runs out at closing gives no helper a dose" {
  var plan = ten_helpers()
  (keeps_open_minutes, helped) = each((130, 0), (131, 2))
  plan.products[0].vial.keeps_open_minutes = keeps_open_minutes
  day = play_rule(plan, early)
  expect day.helpers().size == helped and day.stocks[0].waste == Waste { left_open: 2 - helped }
}

test "a helper's dose needn't outlast a visit to a table" {
  var plan = ten_helpers()
  plan.minutes.vaccination = 4  // The longest visit that began at closing would end at 11:06.
  plan.products[0].vial.keeps_open_minutes = 135
  expect play_rule(plan, early).helpers().size == 2
}

test "helpers have the tables' own vials, and first the one that expires soonest" {
  var plan = Plan { ..ten_helpers(), chairs: 6 }
  plan.products[0].bookings = [wave("09:00", "09:01", 2)]
  plan.rules[early].share_vials = :never

  // Check-in spaces the two visitors out, so both have their dose from the first vial.
  expect play_rule(plan, early).helpers().map(((_, vial)) => vial) == [1, 1, 1, 2, 2, 2]
}
