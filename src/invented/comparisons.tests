// Checks days in invented halls without the auditor. Most of these tests play the same day with and
// without something, and compare the two. The others look for harm that must never happen.
import random
import ../clock { ClockTime }
import ../events { Day, Event }
import ../hall
import ../plan { Plan, Product, Rule }
import ../stock { Discard, Waste }
import ../visitors { Crowd }
import ./halls {
  competing_days, eager_crowd, helping_plan, invent_days, long_list_plan, missing_product_plan,
  two_session_plan, unhurried_plan,
}

fn Day.without_leftovers(self) -> List<Event> {
  @events.filter(event => {
    event.action is not :helper_vaccinated(_, _) | :discarded(_, Discard { reason: :left_open, .. })
  })
}

test "helpers change nothing but the doses that are left open" (seed: Int) {
  for day in invent_days(seed, 5, helping_plan) {
    plan = day.plan
    rule = Rule { ..plan.rules[0], leftovers_to_helpers: false }
    alone = Plan { ..plan, products: plan.products.map(each => Product { ..each, helpers: 0 }) }
    plain = hall.play(alone, rule, visitors.invent(alone, seed, day.number))
    expect hall.play(plan, rule, day.crowd).events == plain.events

    helping = day.play()
    expect helping.without_leftovers() == plain.without_leftovers()
    for product, stock in helping.stocks {
      before = plain.stocks[product]
      helped = stock.given - before.given
      expect 0 <= helped <= plan.products[product].helpers
      expect stock.waste == Waste { ..before.waste, left_open: before.waste.left_open - helped }
    }
  }
}

test "in an unhurried hall, a punctual booking waits only for check-in" (seed: Int) {
  for day in invent_days(seed, 5, unhurried_plan) {
    for event in day.play().events {
      expect event.action is not :turned_away(_, _)
      if event.action is :vaccinated(visitor, _) { expect event.at == visitor.arrives_at + 1 }
    }
  }
}

fn Day.bookings_served(self) -> Int {
  @events.count(event => event.action is :vaccinated(visitor, _) and visitor.origin is :booked)
}

test "calls cost no punctual booking its dose, in a day of two short sessions" (seed: Int) {
  for day in invent_days(seed, 5, two_session_plan) {
    plan = day.plan
    crowd = eager_crowd(plan, seed, day.number)
    without_calls = hall.play(plan, Rule { ..plan.rules[0], call_standby_from: none }, crowd)
    expect hall.play(plan, plan.rules[0], crowd).bookings_served()
      >= without_calls.bookings_served()
  }
}

// The number and the last minute of each vial that was opened by this time.
fn Day.last_minutes(self, plan: Plan, time: Int) -> Map<Int, Int> {
  kind = plan.products[0].vial
  Map.of_pairs(@events.filter_map(event => {
    :opened(_, vial) = event.action else return none
    if event.at > time { return none }
    expiry = min(vial.thawed_at + kind.keeps_thawed_minutes, event.at + kind.keeps_open_minutes)
    some((vial.number, expiry - plan.minutes.vaccination * 3 / 2))
  }))
}

// Staff can foresee an unhurried day, so the same day without calls shows which doses are spare.
fn expect_calls_for_waste(plan: Plan, crowd: Crowd, without_calls: Day, time: Int) {
  list = plan.products[0].standby else panic("the product has a list")
  at_table = time + list.travel_minutes + plan.minutes.check_in
  if time < plan.hours.opens.minute or at_table >= plan.hours.closes.minute { return }

  var in_reach = without_calls.last_minutes(plan, time)
  in_reach.retain((_, last_minute) => at_table <= last_minute)
  wasted = without_calls.events.sum(event => {
    :discarded(_, discard) = event.action else return 0
    if in_reach.has(discard.vial) { discard.doses } else { 0 }
  })

  // Staff may hold a dose in vain for someone in line, or who comes in its vial's last minute.
  doubtful = crowd.visitors.count(visitor => {
    visitor.arrives_at == time or in_reach.values().has(visitor.arrives_at)
  })

  rule = Rule { ..plan.rules[0], call_standby_from: ClockTime { minute: time } }
  events = hall.play(plan, rule, crowd).events
  calls = events.count(event => event.at == time and event.action is :called(_, _, _))
  expect wasted - doubtful <= calls <= wasted
}

test "the first calls are for just the doses in reach that would be thrown away" (seed: Int) {
  for day in 1..=3 {
    var rng = random.stream(seed, -day)
    plan = long_list_plan(edit rng)
    crowd = eager_crowd(plan, seed, day)
    without_calls = hall.play(plan, plan.rules[0], crowd)

    // Calls begin a little before a vial's end, when it may be in reach or out of it.
    for _, last_minute in without_calls.last_minutes(plan, plan.hours.closes.minute) {
      expect_calls_for_waste(plan, crowd, without_calls, last_minute - rng.below(30))
    }
  }
}

test "nobody hears that no dose is left in a minute when one is opened or offered" (seed: Int) {
  for day in competing_days(seed, 5) {
    events = day.play().events
    for refusal in events {
      :turned_away(visitor, :no_dose) = refusal.action else continue
      for event in events.filter(event => event.at == refusal.at) {
        if event.action is :opened(product, _) | :called(product, _, _) {
          expect product != visitor.product
        }
      }
    }
  }
}

test "people who come for a product with no stock make no difference to anyone else" (seed: Int) {
  var rng = random.stream(seed, 0)
  plan = missing_product_plan(edit rng)
  missing = plan.products.size - 1
  crowd = visitors.invent(plan, seed, 1)
  others = Crowd { ..crowd, visitors: crowd.visitors.filter(visitor => visitor.product != missing) }

  events = hall.play(plan, plan.rules[0], crowd).events.filter(event => {
    not (event.action is :arrived(visitor) | :turned_away(visitor, _)
      and visitor.product == missing)
  })

  expect events == hall.play(plan, plan.rules[0], others).events
}
