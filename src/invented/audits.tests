// Has the auditor check days in each kind of invented hall, and the totals that are made from them.
import random
import ../hall
import ../plan { Plan, Rule }
import ../summary
import ../visitors
import ./auditor { audit, expected_summary }
import ./halls {
  InventedDay, aging_vials_plan, any_plan, any_rule, calling_plan, competing_days, helping_plan,
  invent_days, one_preparer_plan, sparing_plan,
}

fn audit_days(days: [InventedDay]) {
  for day in days { audit(day.plan, day.crowd, day.play()) }
}

test "any day in any hall keeps the rules" (seed: Int) {
  audit_days(invent_days(seed, 5, any_plan))
}

test "a day keeps the rules when the standby list competes with the line" (seed: Int) {
  audit_days(competing_days(seed, 3))
}

test "a day keeps the rules when calls are made for vials of different ages" (seed: Int) {
  audit_days(invent_days(seed, 3, aging_vials_plan))
}

test "a day keeps the rules when the forecast competes with the line" (seed: Int) {
  audit_days(invent_days(seed, 3, one_preparer_plan))
}

test "a day keeps the rules when the last vials are kept sealed" (seed: Int) {
  audit_days(invent_days(seed, 5, sparing_plan))
}

test "a day keeps the rules when the list is called for the last vials" (seed: Int) {
  audit_days(invent_days(seed, 5, calling_plan))
}

test "a day keeps the rules when helpers are offered the leftovers" (seed: Int) {
  audit_days(invent_days(seed, 5, helping_plan))
}

test "each rule's totals are those of the same audited days" (seed: Int) {
  var rng = random.stream(seed, 0)
  for hall_plan in [any_plan(edit rng), sparing_plan(edit rng), helping_plan(edit rng)] {
    var plan = copy hall_plan
    plan.rules.push(Rule { ..any_rule(edit rng, plan.hours), name: "other" })
    crowds = [1, 2].map(day => visitors.invent(plan, seed, day))
    expect summary.rehearse(plan, seed, 2) == plan.rules.map(rule => {
      days = crowds.map(crowd => hall.play(plan, rule, crowd))
      expected_summary(Plan { ..plan, rules: [rule] }, crowds, days)
    })
  }
}
