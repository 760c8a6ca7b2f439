import ../fixtures { minute_of, thirty_days }
import ../plan { Count }

// It's 10:00. Five doses are open, vials thawed at 08:30, 08:31 and 08:32, and one is still
// thawing.
fn last_vials_due(
  in_line: Int,
  demand: LastVialDemand,
  keeps: Positive = thirty_days,
  chairs: Count = 50,
) -> Int {
  var plan = Plan { ..rush_plan(100), chairs }
  plan.products[0].vial.keeps_thawed_minutes = keeps
  var stock = vials_opened_at(plan, ["09:30"])
  for taken_out in ["08:00", "08:01", "08:02", "09:50"] { _ = stock.thaw(minute_of(taken_out)) }
  outlook_at(plan, "10:00", in_line).last_vials_to_open(plan.rules[0], stock, demand)
}

const three_walk_ins = LastVialDemand { min_people: 3, promised: 0, to_last_booking: 0 }

test "each of the last vials needs its own takers, and has to have thawed" {
  (in_line, vials) = each((0, 0), (7, 0), (8, 1), (12, 1), (13, 2), (18, 3), (500, 3))
  expect last_vials_due(in_line, three_walk_ins) == vials
}

test "a full vial's takers are always enough" {
  (in_line, vials) = each((9, 0), (10, 1))
  expect last_vials_due(in_line, LastVialDemand { ..three_walk_ins, min_people: 8 }) == vials
}

test "the standby list makes up the number, but only if someone else is uncovered" {
  (in_line, promised, vials) = each((6, 1, 0), (6, 2, 1), (6, 20, 1), (5, 20, 0))
  expect last_vials_due(in_line, LastVialDemand { ..three_walk_ins, promised }) == vials
}

test "a booking is a reason only while it's uncovered" {
  (in_line, to_last_booking, vials) = each((6, 5, 0), (6, 6, 1), (11, 10, 1), (11, 11, 2))
  expect last_vials_due(in_line, LastVialDemand { ..three_walk_ins, to_last_booking }) == vials
}

test "a vial that won't keep until reopening is opened for one person, and not for none" {
  (in_line, keeps, vials) =
    each((5, 1469, 0), (6, 1469, 1), (6, 1470, 0), (11, 1469, 1), (11, 1468, 2))
  expect last_vials_due(in_line, three_walk_ins, keeps) == vials
}

test "the last vials keep to the estimate of room" {
  (chairs, vials) = each((0, 0), (2, 0), (3, 1), (5, 1), (6, 2))
  expect last_vials_due(500, three_walk_ins, chairs: chairs) == vials
}
