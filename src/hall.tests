// Days that were worked out by hand.
import ./clock { ClockTime }
import ./fixtures { clock_time, minute_of, small_plan, wave }
import ./plan { Product }
import ./stock { Waste }

const early = 0
const late = 1

fn play_rule(plan: Plan, rule: Int) -> Day {
  play(plan, plan.rules[rule], visitors.invent(plan, 1, 1))
}

fn Event.time(self) -> Text { "{ClockTime { minute: @at }}" }

fn Day.shot_times(self) -> List<Text> {
  @events.filter(event => event.action is :vaccinated(_, _)).map(event => event.time())
}

fn Day.refusals(self) -> List<Refusal> {
  @events.filter_map(event => if event.action is :turned_away(_, why) { some(why) } else { none })
}

fn Day.calls(self) -> Int { @events.count(event => event.action is :called(_, _, _)) }

fn Day.openings(self) -> List<Text> {
  @events.filter(event => event.action is :opened(_, _)).map(event => event.time())
}

// A walk-in whom the plan doesn't expect, and who is otherwise like the crowd's first visitor.
fn walk_in(crowd: Crowd, number: Int, time: Str) -> Visitor {
  Visitor { ..crowd.visitors[0], number, origin: :walk_in, arrives_at: minute_of(time) }
}

test "with a vial ready, people wait only for check-in" {
  day = play_rule(small_plan(), early)
  expect day.shot_times() == ["09:01", "09:11", "09:21"]
  expect day.stocks[0].waste == Waste { left_open: 2 }
  expect day.stocks[0].doses_left() == 15
}

test "one chair takes one person at a time" {
  day = play_rule(Plan { ..small_plan(), chairs: 1 }, early)
  expect day.shot_times() == ["09:01", "09:17", "09:33"]
}

test "with no chairs, nobody is vaccinated" {
  day = play_rule(Plan { ..small_plan(), chairs: 0 }, early)
  expect day.refusals() == [:closed, :closed, :closed]
  expect day.stocks[0].doses_left() == 20
}

test "one desk checks in one person at a time" {
  var plan = small_plan()
  plan.products[0].bookings = [wave("09:00", "09:01", 3)]
  expect play_rule(plan, early).shot_times() == ["09:01", "09:02", "09:03"]
}

test "someone who leaves because their product has run out doesn't keep a desk" {
  var plan = small_plan()
  plan.products.push(Product { ..plan.products[0], vials: 0, bookings: [] })
  var crowd = visitors.invent(plan, 1, 1)

  // They come just ahead of the booking at 09:10, and their check-in would take five minutes.
  arrives_at = minute_of(each("09:09", "09:10"))
  var unlucky = Visitor { ..crowd.visitors[0], number: 4, product: 1, arrives_at }
  unlucky.pace.check_in = 5
  crowd.visitors.insert(1, unlucky)
  day = play(plan, plan.rules[early], crowd)
  expect day.refusals() == [:no_dose]
  expect day.shot_times() == ["09:01", "09:11", "09:21"]
}

test "people give up when their patience ends" {
  var plan = small_plan()
  plan.minutes.patience = 8
  day = play_rule(plan, late)
  expect day.refusals() == [:gave_up, :gave_up, :gave_up]
  expect day.stocks[0].waste == Waste { unopened: 5 }
}

test "nobody gives up in the middle of check-in" {
  var plan = small_plan()
  plan.minutes.patience = 1
  plan.products[0].bookings = [wave("09:00", "09:01", 3)]
  day = play_rule(plan, early)
  expect day.shot_times() == ["09:01", "09:02"] and day.refusals() == [:gave_up]
}

test "people are turned away when the stock runs out" {
  var plan = small_plan()
  plan.products[0].vials = 1
  plan.products[0].vial.doses = 2
  expect play_rule(plan, early).refusals() == [:no_dose]
}

test "nobody is called to a table at closing" {
  var plan = small_plan()
  plan.hours.last_entry = clock_time("09:30")
  plan.hours.closes = clock_time("09:35")
  day = play_rule(plan, late)
  expect day.shot_times() == ["09:34", "09:34"] and day.refusals() == [:closed]
}

test "a product that is still thawing doesn't hold up another" {
  var plan = small_plan()
  var chilled = copy plan.products[0]
  chilled.vial.thaw_minutes = 0
  chilled.bookings = [wave("09:05", "09:06", 1)]
  plan.products.push(chilled)
  expect play_rule(plan, late).shot_times() == ["09:09", "09:34", "09:34", "09:35"]
}

// The early rule, whose vial is opened at 08:50, with more helpers than its two leftover doses.
fn ten_helpers() -> Plan {
  var plan = small_plan()
  plan.products[0].helpers = 10
  plan.rules[early].leftovers_to_helpers = true
  plan
}

// The product and the vial of each helper's dose.
fn Day.helpers(self) -> List<(Int, Int)> {
  @events.filter_map(event => {
    :helper_vaccinated(product, shot) = event.action else return none
    some((Int(product), shot.vial.number))
  })
}

test "only a rule with the setting offers helpers anything" {
  expect play_rule(ten_helpers(), early).helpers() == [(0, 1), (0, 1)]
  expect play_rule(ten_helpers(), late).events == play_rule(small_plan(), late).events
}

test "a helper needs a chair that's free at closing" {
  var plan = Plan { ..ten_helpers(), chairs: 3 }

  // The visitors leave their tables at 09:02, 09:12 and 09:22.
  (observation, helped) = each((119, 0), (118, 1), (109, 1), (108, 2))
  plan.minutes.observation = observation
  day = play_rule(plan, early)
  expect day.helpers().size == helped and day.refusals() == []
  expect day.stocks[0].waste == Waste { left_open: 2 - helped }
}

test "if chairs are short, the first product's helpers have them" {
  var plan = Plan { ..ten_helpers(), chairs: 3 }
  plan.products.push(plan.products[0])
  expect play_rule(plan, early).helpers() == [(0, 1), (0, 1), (1, 1)]
}

test "a vial whose time runs out at closing gives no helper a dose" {
  var plan = ten_helpers()
  (keeps_open_minutes, helped) = each((130, 0), (131, 2))
  plan.products[0].vial.keeps_open_minutes = keeps_open_minutes
  day = play_rule(plan, early)
  expect day.helpers().size == helped and day.stocks[0].waste == Waste { left_open: 2 - helped }
}

test "a helper's dose needn't outlast a visit to a table" {
  var plan = ten_helpers()
  plan.minutes.vaccination = 4  // The longest visit that began at closing would end at 11:06.
  plan.products[0].vial.keeps_open_minutes = 135
  expect play_rule(plan, early).helpers().size == 2
}

test "helpers have the tables' own vials, and first the one that expires soonest" {
  var plan = Plan { ..ten_helpers(), chairs: 6 }
  plan.products[0].bookings = [wave("09:00", "09:01", 2)]
  plan.rules[early].share_vials = :never

  // Check-in spaces the two visitors out, so both have their dose from the first vial.
  expect play_rule(plan, early).helpers().map(((_, vial)) => vial) == [1, 1, 1, 2, 2, 2]
}
