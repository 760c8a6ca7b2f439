// Plays one day under one rule, a minute at a time. This file has the day's loop and what's proved
// of it, and the parts have its steps.
part hall/line, hall/vials, hall/holding_back, hall/calls, hall/closing

import ./clinic { Clinic }
import ./events {
  Action, Day, Event, Refusal, calls_accepted, calls_only_into_room, doses_discarded, doses_given,
  doses_to_helpers, helper_keeps_to_plan, holds_only_walk_ins, is_one_at_a_time, outcomes,
  people_in_line, people_waiting, serves_list_last, shots_in, shows_thawing, shows_times,
  shows_times_of_shots, visitor_keeps_to_plan,
}
import ./outlook {
  LastVialDemand, Outlook, Shortage, neediest_product, neediest_table, room_within,
  vials_lost_overnight,
}
import ./places { Places }
import ./plan { Plan, Positive, Rule }
import ./stock { Discard, Stock }
import ./visitors { Crowd, StandbyPerson, Visitor }

type Hall {
  plan: read Plan,
  rule: read Rule,
  now: Int,
  to_come: Deque<Visitor>,
  to_call: List<Deque<StandbyPerson>>,
  on_the_way: List<Visitor> = [],  // from the standby lists
  line: List<Guest> = [],          // in order of arrival
  preparers: Places,
  clinic: Clinic,
  stocks: List<Stock>,
  events: List<Event> = [],
}
  claim is_delivery(@stocks, @plan)
  claim @clinic.chairs.free_at.size == @plan.chairs
  claim @clinic.tables.free_at.size == @plan.staff.vaccinators
  claim @clinic.longest_visit == @plan.minutes.vaccination * 3 / 2
  claim @clinic.observation == @plan.minutes.observation
  claim every event in @events { visitor_keeps_to_plan(event, @plan) }
  claim every event in @events { helper_keeps_to_plan(event, @plan) }
  claim if @now < @plan.hours.closes.minute { has_no_helpers(@events) }
  claim calls_only_into_room(@events, @plan.chairs)
  claim serves_list_last(@events)
  claim every product: Int {
    people_in_line(@events, product) == people_needing(@line, product)
  }
  claim every visitor in @on_the_way { visitor.origin is :standby }
  claim every guest in @line {
    if guest.was_asked_to_wait { guest.visitor.origin is :walk_in }
  }
  claim every event in @events { holds_only_walk_ins(event) }

  // The record agrees with the clinic and the stock, and bears out the times of every vial.
  claim shots_in(@events) == @clinic.shots
  claim shows_times_of_shots(@events)
  claim every product, stock in @stocks { stock.given == doses_given(@events, product) }
  claim every product, stock in @stocks { stock.waste.total() == doses_discarded(@events, product) }
  claim every product, stock in @stocks {
    every vial in stock.sealed { shows_thawing(@events, product, stock.kind, vial) }
  }
  claim every product, stock in @stocks {
    every vial in stock.opened { shows_times(@events, product, stock.kind, vial) }
  }

  // Nobody is lost or counted twice on the way through the hall.
  claim every method except [join_line] { @keeps_track(old self) }
  claim every method { @now == old @now }
  claim every method except [admit] { @to_come == old @to_come }

// How many times the person with this number is still to come, on their way, in line, vaccinated or
// turned away. Someone from a list is new to the hall, so the call that they accepted is taken off.
spec fn Hall.times_accounted_for(self, number: Int) -> Int {
  @to_come.items().count(visitor => visitor.number == number)
    + @on_the_way.count(visitor => visitor.number == number)
    + @line.count(guest => guest.visitor.number == number)
    + outcomes(@events, number)
    - calls_accepted(@events, number)
}

// How many more people the record shows to be waiting than are in line or on their way.
spec fn Hall.waiting_only_on_record(self) -> Int {
  people_waiting(@events) - @line.size - @on_the_way.size
}

// Whether nobody has been lost or counted twice since `before`.
spec fn Hall.keeps_track(self, before: Hall) -> Bool { @keeps_track_with(before, [], []) }

// The same, for a loop that has taken people out of a list, and is still to deal with these.
spec fn Hall.keeps_track_with(self, before: Hall, visitors: [Visitor], guests: [Guest]) -> Bool {
  @waiting_only_on_record() - visitors.size - guests.size <= before.waiting_only_on_record()
    and every product: Int {
      people_in_line(@events, product)
        == people_needing(@line, product) + people_needing(guests, product)
    }
    and every number: Int {
      @times_accounted_for(number)
          + visitors.count(visitor => visitor.number == number)
          + guests.count(guest => guest.visitor.number == number)
        == before.times_accounted_for(number)
    }
}

// Whether these are the stocks that the plan delivers.
spec fn is_delivery(stocks: [Stock], plan: Plan) -> Bool {
  stocks.size == plan.products.size and every index, stock in stocks {
    stock.kind == plan.products[index].vial and stock.received == plan.products[index].vials
  }
}

pub fn play(plan: Plan, rule: Rule, crowd: Crowd) -> Day {
  // The stock's books are of the plan's delivery, and of what the record shows.
  claim is_delivery(result.stocks, plan)
  claim every product, stock in result.stocks { stock.given == doses_given(result.events, product) }
  claim every product, stock in result.stocks {
    stock.waste.total() == doses_discarded(result.events, product)
  }

  // No open vial is counted as stock after closing.
  claim every stock in result.stocks { stock.opened.is_empty() }

  // No dose is given after its time runs out, or without a chair that's the visitor's alone.
  claim every event in result.events { visitor_keeps_to_plan(event, plan) }
  claim every event in result.events { helper_keeps_to_plan(event, plan) }
  claim shows_times_of_shots(result.events)
  claim is_one_at_a_time(shots_in(result.events))

  // A helper gets one dose at most, and only under a rule with the setting.
  claim is_one_per_helper(result.events, plan, rule)

  // Nobody is called while those in line and on their way would fill the chairs.
  claim calls_only_into_room(result.events, plan.chairs)

  // Nobody from a list is vaccinated while a booked person or walk-in is in line for that product.
  claim serves_list_last(result.events)

  // A booked person is never asked to wait, or turned away as too few for a vial.
  claim every event in result.events { holds_only_walk_ins(event) }

  // Everyone who comes is vaccinated once or turned away once, and nobody else is.
  claim if crowd.visitors.all(visitor => visitor.arrives_at < plan.hours.closes.minute) {
    every number: Int {
      outcomes(result.events, number)
        == crowd.visitors.count(visitor => visitor.number == number)
          + calls_accepted(result.events, number)
    }
  }

  var hall = Hall {
    plan,
    rule,
    now: plan.hours.setup.minute,
    to_come: Deque.of(crowd.visitors),
    to_call: crowd.standby.map(list => Deque.of(list)),
    preparers: Places(plan.staff.preparers),
    clinic: Clinic(
      plan.staff.vaccinators,
      plan.chairs,
      plan.longest_visit(),
      plan.minutes.observation,
    ),
    stocks: plan.products.map(product => Stock(product.vial, product.vials)),
  }

  while hall.now < plan.hours.closes.minute {
    invariant every number: Int {
      hall.times_accounted_for(number) == crowd.visitors.count(visitor => visitor.number == number)
    }

    invariant every visitor in hall.to_come { crowd.visitors.has(visitor) }
    invariant if hall.now == plan.hours.closes.minute
        and crowd.visitors.all(visitor => visitor.arrives_at < hall.now) {
      hall.to_come.is_empty()
    }

    hall.discard_expired()
    hall.share_vials()
    hall.admit()
    hall.check_in()
    hall.vaccinate_visitors()
    hall.send_home()
    hall.thaw()

    min_people = rule.min_people_at(hall.now)  // This is none until the time for the last vials.
    hall.open_vials(min_people)
    held_back = if min_people is some(people) { hall.held_back(people) } else { [] }
    hall.ask_to_wait(held_back)
    hall.send_standby_home(min_people, held_back)
    hall.call_standby(held_back)
    hall.check_in()  // Someone who was sent home may have left a desk.
    hall.now += 1
  }

  hall.close()
  Day { events: take hall.events, stocks: take hall.stocks }
}

// This isn't a method, since a Hall's claims don't hold between a change and its entry here.
fn record(edit events: List<Event>, at: Int, action: Action) {
  claim events == old events + [Event { at, action }]

  events.push(Event { at, action })
}

fn record_discards(edit events: List<Event>, at: Int, product: Size, discards: [Discard]) {
  claim events
    == old events + discards.map(discard => Event { at, action: :discarded(product, discard) })
  claim every which: Int {
    doses_discarded(events, which) - doses_discarded(old events, which)
      == if which == product { discards.sum(discard => discard.doses) } else { 0 }
  }

  // The other counts are as they were.
  claim shots_in(events) == shots_in(old events)
  claim people_waiting(events) == people_waiting(old events)
  claim every which: Int {
    doses_given(events, which) == doses_given(old events, which)
      and doses_to_helpers(events, which) == doses_to_helpers(old events, which)
      and people_in_line(events, which) == people_in_line(old events, which)
  }

  claim every number: Int {
    outcomes(events, number) == outcomes(old events, number)
      and calls_accepted(events, number) == calls_accepted(old events, number)
  }

  for discard in discards { record(edit events, at, :discarded(product, discard)) }
}
