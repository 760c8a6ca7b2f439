import ./fixtures { minute_of, small_plan, wave }
import ./plan { StandbyList }

fn busy_plan() -> Plan {
  var plan = small_plan()
  plan.no_show_percent = 20
  plan.minutes.early_or_late = 45
  plan.minutes.vaccination = 5
  plan.products[0].bookings = [wave("09:00", "10:00", 50)]
  plan.products[0].walk_ins = [wave("09:15", "09:45", 30)]
  plan
}

fn ends(values: [Int]) -> (Int, Int) {
  sorted = values.sorted()
  (sorted[0], sorted[sorted.size - 1])
}

test "punctual bookings are evenly spaced" {
  expect invent(small_plan(), 1, 1).visitors.map(visitor => visitor.arrives_at)
    == ["09:00", "09:10", "09:20"].map(time => minute_of(time))
}

test "a seed and a day always give the same crowd, and no other's" {
  crowd = invent(busy_plan(), 7, 1)
  expect crowd == invent(busy_plan(), 7, 1)
  expect crowd != invent(busy_plan(), 7, 2) and crowd != invent(busy_plan(), 8, 1)
}

test "visitors come in order, while the doors are open" (seed: Int) {
  visitors = invent(busy_plan(), seed, 1).visitors
  expect visitors.map(visitor => visitor.arrives_at).is_sorted()
  for index, visitor in visitors {
    expect visitor.number == index + 1
    expect minute_of("09:00") <= visitor.arrives_at < minute_of("10:00")
    expect visitor.origin == :booked
      or minute_of("09:15") <= visitor.arrives_at < minute_of("09:45")
    expect 3 <= visitor.pace.vaccination <= 7
  }
}

test "each of a visitor's times varies from half its average to one and a half times it" {
  var plan = busy_plan()
  plan.minutes.check_in = 2
  plan.minutes.patience = 20
  plan.products[0].bookings = [wave("09:30", "09:31", 2000)]
  plan.products[0].walk_ins = []
  plan.minutes.early_or_late = 10
  visitors = invent(plan, 1, 1).visitors
  expect ends(visitors.map(visitor => visitor.pace.check_in)) == (1, 3)
  expect ends(visitors.map(visitor => visitor.pace.vaccination)) == (3, 7)
  expect ends(visitors.map(visitor => visitor.pace.patience)) == (10, 30)
  expect ends(visitors.map(visitor => visitor.arrives_at))
    == (minute_of("09:20"), minute_of("09:40"))
}

test "a share of 0 or 100 percent means nobody or everybody" {
  var plan = small_plan()
  percent = each(0, 100)
  plan.no_show_percent = percent
  plan.products[0].bookings = [wave("09:00", "10:00", 1000)]
  plan.products[0].standby = StandbyList {
    people: 1000,
    accept_percent: percent,
    travel_minutes: 1,
  }

  crowd = invent(plan, 1, 1)
  expect crowd.visitors.size == 1000 - 10 * percent
  expect crowd.standby[0].count(person => person.accepts) == 10 * percent
}

test "people on standby lists have their own numbers, and the plan's averages" {
  var plan = busy_plan()
  plan.products[0].standby = StandbyList { people: 5000, accept_percent: 30, travel_minutes: 10 }
  plan.products.push(plan.products[0])
  crowd = invent(plan, 1, 1)
  expect crowd.standby.map(list => list.size) == [5000, 5000]

  listed = crowd.standby.join([])
  for index, person in listed { expect person.number == crowd.visitors.size + index + 1 }
  expect 2900 <= listed.count(person => person.accepts) <= 3100

  journeys = listed.map(person => person.travel)
  expect ends(journeys) == (5, 15)
  expect 99_000 <= journeys.sum() <= 101_000
}

test "over many days, the averages are the plan's" {
  plan = busy_plan()
  visitors = List.filled_by(400, day => invent(plan, 1, day + 1).visitors).join([])
  expect 395 <= visitors.count(visitor => visitor.origin == :booked) / 40 <= 405
  expect 292 <= visitors.count(visitor => visitor.origin == :walk_in) / 40 <= 308
  expect 495 <= visitors.sum(visitor => visitor.pace.vaccination) * 100 / visitors.size <= 505
}
