// Has the auditor check days in each kind of invented hall, and the totals that are made from them.
import random
import ../hall
import ../plan { Plan, Rule, StandbyList }
import ../summary
import ../visitors
import ./auditor { audit, expected_summary }
import ./halls {
  any_plan, any_product, any_rule, calling_plan, competing_day, helping_plan, sparing_plan,
}

test "any day in any hall keeps the rules" (seed: Int) {
  for day in 1..=5 {
    var rng = random.stream(seed, -day)
    plan = any_plan(edit rng)
    crowd = visitors.invent(plan, seed, day)
    audit(plan, crowd, hall.play(plan, plan.rules[0], crowd))
  }
}

test "a day keeps the rules when the standby list competes with the line" (seed: Int) {
  for day in 1..=3 {
    (plan, crowd) = competing_day(seed, day)
    audit(plan, crowd, hall.play(plan, plan.rules[0], crowd))
  }
}

// Vials are opened so far ahead that some expire before the people they were opened for arrive.
test "a day keeps the rules when calls are made for vials of different ages" (seed: Int) {
  for day in 1..=3 {
    var rng = random.stream(seed, -day), plan = any_plan(edit rng)
    ahead = rng.between(20, 90)
    plan.rules[0] = Rule { ..plan.rules[0], thaw_ahead_minutes: ahead, open_ahead_minutes: ahead }
    plan.rules[0].call_standby_from = plan.hours.opens
    for edit product in plan.products {
      product.standby = StandbyList { people: 60, accept_percent: 70, travel_minutes: 3 }
    }

    crowd = visitors.invent(plan, seed, day)
    audit(plan, crowd, hall.play(plan, plan.rules[0], crowd))
  }
}

// Several products want vials far ahead, and there's one preparer for them all.
test "a day keeps the rules when the forecast competes with the line" (seed: Int) {
  for day in 1..=3 {
    var rng = random.stream(seed, -day), plan = any_plan(edit rng)
    plan.staff.preparers = 1
    plan.products.push(any_product(edit rng, plan.hours))
    ahead = rng.between(20, 90)
    plan.rules[0] = Rule { ..plan.rules[0], thaw_ahead_minutes: ahead, open_ahead_minutes: ahead }
    crowd = visitors.invent(plan, seed, day)
    audit(plan, crowd, hall.play(plan, plan.rules[0], crowd))
  }
}

test "a day keeps the rules when the last vials are kept sealed" (seed: Int) {
  for day in 1..=5 {
    var rng = random.stream(seed, -day)
    plan = sparing_plan(edit rng)
    crowd = visitors.invent(plan, seed, day)
    audit(plan, crowd, hall.play(plan, plan.rules[0], crowd))
  }
}

test "a day keeps the rules when the list is called for the last vials" (seed: Int) {
  for day in 1..=5 {
    var rng = random.stream(seed, -day)
    plan = calling_plan(edit rng)
    crowd = visitors.invent(plan, seed, day)
    audit(plan, crowd, hall.play(plan, plan.rules[0], crowd))
  }
}

test "a day keeps the rules when helpers are offered the leftovers" (seed: Int) {
  for day in 1..=5 {
    var rng = random.stream(seed, -day)
    plan = helping_plan(edit rng)
    crowd = visitors.invent(plan, seed, day)
    audit(plan, crowd, hall.play(plan, plan.rules[0], crowd))
  }
}

test "each rule's totals are those of the same audited days" (seed: Int) {
  var rng = random.stream(seed, 0)
  for hall_plan in [any_plan(edit rng), sparing_plan(edit rng), helping_plan(edit rng)] {
    var plan = copy hall_plan
    plan.rules.push(Rule { ..any_rule(edit rng, plan.hours), name: "other" })
    crowds = [1, 2].map(day => visitors.invent(plan, seed, day))
    expect summary.rehearse(plan, seed, 2) == plan.rules.map(rule => {
      days = crowds.map(crowd => hall.play(plan, rule, crowd))
      expected_summary(Plan { ..plan, rules: [rule] }, crowds, days)
    })
  }
}
