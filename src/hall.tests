// Days that were worked out by hand.
import ./clock { ClockTime }
import ./fixtures { clock_time, small_plan, wave }
import ./stock { Waste }

const early = 0
const late = 1

fn play_rule(plan: Plan, rule: Int) -> Day {
  play(plan, plan.rules[rule], visitors.invent(plan, 1, 1))
}

fn Event.time(self) -> Text { "{ClockTime { minute: @at }}" }

fn Day.shot_times(self) -> List<Text> {
  @events.filter(event => event.action is :vaccinated(_, _)).map(event => event.time())
}

fn Day.refusals(self) -> List<Refusal> {
  @events.filter_map(event => if event.action is :turned_away(_, why) { some(why) } else { none })
}

test "with a vial ready, people wait only for check-in" {
  day = play_rule(small_plan(), early)
  expect day.shot_times() == ["09:01", "09:11", "09:21"]
  expect day.stocks[0].waste == Waste { left_open: 2 }
  expect day.stocks[0].doses_left() == 15
}

test "thawing on demand holds the line until the first vial is ready" {
  expect play_rule(small_plan(), late).shot_times() == ["09:34", "09:34", "09:35"]
}

test "one chair takes one person at a time" {
  day = play_rule(Plan { ..small_plan(), chairs: 1 }, early)
  expect day.shot_times() == ["09:01", "09:17", "09:33"]
}

test "with no chairs, nobody is vaccinated" {
  day = play_rule(Plan { ..small_plan(), chairs: 0 }, early)
  expect day.refusals() == [:closed, :closed, :closed]
  expect day.stocks[0].doses_left() == 20
}

test "one desk checks in one person at a time" {
  var plan = small_plan()
  plan.products[0].bookings = [wave("09:00", "09:01", 3)]
  expect play_rule(plan, early).shot_times() == ["09:01", "09:02", "09:03"]
}

test "a vial that expires is replaced" {
  var plan = small_plan()
  plan.products[0].vial.keeps_open_minutes = 22  // It's opened at 08:50.
  day = play_rule(plan, early)
  expect day.shot_times() == ["09:01", "09:11", "09:46"]
  expect day.stocks[0].waste == Waste { expired: 7 }
}

test "people give up when their patience ends" {
  var plan = small_plan()
  plan.minutes.patience = 8
  day = play_rule(plan, late)
  expect day.refusals() == [:gave_up, :gave_up, :gave_up]
  expect day.stocks[0].waste == Waste { unopened: 5 }
}

test "a thawed vial that keeps overnight stays in stock" {
  var plan = small_plan()
  plan.minutes.patience = 8
  plan.products[0].vial.keeps_thawed_minutes = 24 * 60
  expect play_rule(plan, late).stocks[0].doses_left() == 20
}

test "people are turned away when the stock runs out" {
  var plan = small_plan()
  plan.products[0].vials = 1
  plan.products[0].vial.doses = 2
  expect play_rule(plan, early).refusals() == [:no_dose]
}

test "nobody is called to a table at closing" {
  var plan = small_plan()
  plan.hours.last_entry = clock_time("09:30")
  plan.hours.closes = clock_time("09:35")
  day = play_rule(plan, late)
  expect day.shot_times() == ["09:34", "09:34"] and day.refusals() == [:closed]
}

test "a product that is still thawing doesn't hold up another" {
  var plan = small_plan()
  var chilled = copy plan.products[0]
  chilled.vial.thaw_minutes = 0
  chilled.bookings = [wave("09:05", "09:06", 1)]
  plan.products.push(chilled)
  expect play_rule(plan, late).shot_times() == ["09:09", "09:34", "09:34", "09:35"]
}

test "tables that don't share open a vial each, and waste more" {
  var plan = small_plan()
  plan.products[0].bookings = [wave("09:00", "09:01", 2)]
  expect play_rule(plan, early).stocks[0].waste == Waste { left_open: 3 }
  plan.rules[early].share_vials = :never
  expect play_rule(plan, early).stocks[0].waste == Waste { left_open: 8 }
}

test "a table with no vial stands idle until sharing begins" {
  var plan = small_plan()
  plan.products[0].vials = 1
  plan.rules[late].share_vials = :never
  expect play_rule(plan, late).shot_times() == ["09:34", "09:35", "09:36"]
  plan.rules[late].share_vials = :from(clock_time("09:35"))
  expect play_rule(plan, late).shot_times() == ["09:34", "09:35", "09:35"]
}
