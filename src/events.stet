// The record of a rehearsed day.
import ./clinic { Shot }
import ./plan { Plan, VialType }
import ./stock { Discard, OpenVial, SealedVial, Stock }
import ./visitors { Visitor }

// Why someone left without a dose. The report's columns are in this order.
pub table Refusal | label: Str {
  gave_up         | "gave up waiting"
  no_dose         | "no dose is left"
  too_few         | "too few for a vial"
  closed          | "the hall has closed"
}

// `product` is a position in the plan's list.
pub type Action =
  | thawed(product: Size, vial: SealedVial)
  | opened(product: Size, vial: OpenVial)
  | discarded(product: Size, discard: Discard)
  | called(product: Size, number: Int, accepts: Bool)
  | arrived(visitor: Visitor)
  | asked_to_wait(visitor: Visitor)
  | vaccinated(visitor: Visitor, shot: Shot)
  | turned_away(visitor: Visitor, refusal: Refusal)
  | helper_vaccinated(product: Size, shot: Shot)

pub data Event { at: Int, action: Action }

// The events are in order, and `stocks` has each product's stock after closing.
pub data Day { events: List<Event>, stocks: List<Stock> }

// Whether a visitor's vaccination is of their own product, begins before closing, and is in date
// and has a chair and a table by the plan's own numbers.
pub spec fn visitor_keeps_to_plan(event: Event, plan: Plan) -> Bool {
  :vaccinated(visitor, shot) = event.action else return true
  product = plan.products.get(visitor.product) else return false
  done_at = event.at + visitor.pace.vaccination
  latest = event.at + plan.minutes.vaccination * 3 / 2  // when the longest visit would end
  shot.at == event.at
    and event.at < plan.hours.closes.minute
    and shot.kind == product.vial
    and shot.done_at == done_at
    and shot.vial.thawed_at <= shot.vial.opened_at
    and shot.vial.opened_at + product.vial.prepare_minutes <= event.at
    and event.at < done_at <= latest
    and latest <= shot.vial.thawed_at + product.vial.keeps_thawed_minutes
    and latest <= shot.vial.opened_at + product.vial.keeps_open_minutes
    and shot.table is some(table)
    and table < plan.staff.vaccinators
    and shot.chair < plan.chairs
    and shot.chair_free_at == done_at + plan.minutes.observation
}

// Whether a helper's vaccination is in the minute of closing, and is in date and has a chair by the
// plan's own numbers.
pub spec fn helper_keeps_to_plan(event: Event, plan: Plan) -> Bool {
  :helper_vaccinated(which, shot) = event.action else return true
  product = plan.products.get(which) else return false
  shot.at == event.at
    and event.at == plan.hours.closes.minute
    and shot.kind == product.vial
    and shot.done_at == event.at + 1
    and shot.vial.thawed_at <= shot.vial.opened_at
    and shot.vial.opened_at + product.vial.prepare_minutes <= event.at
    and shot.done_at <= shot.vial.thawed_at + product.vial.keeps_thawed_minutes
    and shot.done_at <= shot.vial.opened_at + product.vial.keeps_open_minutes
    and shot.table is none
    and shot.chair < plan.chairs
    and shot.chair_free_at == shot.done_at + plan.minutes.observation
}

// Whether the record shows this vial leaving the freezer so as to have thawed at `thawed_at`.
pub spec fn shows_thawing(events: [Event], product: Int, kind: VialType, vial: SealedVial) -> Bool {
  any event in events {
    event.action is :thawed(which, thawed)
      and which == product
      and thawed.number == vial.number
      and event.at + kind.thaw_minutes == vial.thawed_at
  }
}

// Whether the record shows this vial being thawed and opened at the times that are written on it.
pub spec fn shows_times(events: [Event], product: Int, kind: VialType, vial: OpenVial) -> Bool {
  shows_thawing(events, product, kind, SealedVial {
    number: vial.number,
    thawed_at: vial.thawed_at,
  })
    and any event in events {
      event.action is :opened(which, opened)
        and which == product
        and opened.number == vial.number
        and event.at == vial.opened_at
    }
}

// Whether every dose came from a vial whose times the record bears out.
pub spec fn shows_times_of_shots(events: [Event]) -> Bool {
  every event in events {
    if event.action is :vaccinated(visitor, shot) {
      shows_times(events, visitor.product, shot.kind, shot.vial)
    } else if event.action is :helper_vaccinated(product, shot) {
      shows_times(events, product, shot.kind, shot.vial)
    } else {
      true
    }
  }
}

pub spec fn shots_in(events: [Event]) -> [Shot] {
  events.filter_map(event => {
    if event.action is :vaccinated(_, shot) | :helper_vaccinated(_, shot) {
      some(shot)
    } else {
      none
    }
  })
}

// Whether no chair or table is given to someone before the last person has left it.
pub spec fn is_one_at_a_time(shots: [Shot]) -> Bool {
  every later in 0..shots.size {
    every earlier in 0..later {
      (shots[earlier].chair != shots[later].chair
          or shots[earlier].chair_free_at <= shots[later].at)
        and (shots[later].table is none
          or shots[earlier].table != shots[later].table
          or shots[earlier].done_at <= shots[later].at)
    }
  }
}

// The doses of a product that the record shows being given.
pub spec fn doses_given(events: [Event], product: Int) -> Int {
  events.count(event => match event.action {
    :vaccinated(visitor, _) => visitor.product == product
    :helper_vaccinated(which, _) => which == product
    else => false
  })
}

// Those among them that went to helpers.
pub spec fn doses_to_helpers(events: [Event], product: Int) -> Int {
  events.count(event => event.action is :helper_vaccinated(which, _) and which == product)
}

// The doses of a product that the record shows being thrown away.
pub spec fn doses_discarded(events: [Event], product: Int) -> Int {
  events.sum(event => {
    if event.action is :discarded(which, discard) and which == product { discard.doses } else { 0 }
  })
}

// How many times the record shows this person being vaccinated or turned away.
pub spec fn outcomes(events: [Event], number: Int) -> Int {
  events.count(event => {
    event.action is :vaccinated(visitor, _) | :turned_away(visitor, _) and visitor.number == number
  })
}

// How many times the record shows this person accepting a standby call.
pub spec fn calls_accepted(events: [Event], number: Int) -> Int {
  events.count(
    event => event.action is :called(_, called, accepts) and accepts and called == number
  )
}

// The people whom the record shows to be in line, or on their way from a standby list.
pub spec fn people_waiting(events: [Event]) -> Int {
  events.sum(event => match event.action {
    :arrived(visitor) => if visitor.origin is :standby { 0 } else { 1 }
    :called(_, _, accepts) => if accepts { 1 } else { 0 }
    :vaccinated(_, _) | :turned_away(_, _) => -1
    else => 0
  })
}

// Whether each call was made while those people were fewer than the chairs.
pub spec fn calls_only_into_room(events: [Event], chairs: Int) -> Bool {
  every index, event in events {
    if event.action is :called(_, _, _) { people_waiting(events[..index]) < chairs }
  }
}

// The booked people and walk-ins whom the record shows to be in line for a product.
pub spec fn people_in_line(events: [Event], product: Int) -> Int {
  events.sum(event => match event.action {
    :arrived(visitor) => if is_visitor_for(visitor, product) { 1 } else { 0 }
    :vaccinated(visitor, _) | :turned_away(visitor, _) => {
      if is_visitor_for(visitor, product) { -1 } else { 0 }
    }
    else => 0
  })
}

spec fn is_visitor_for(visitor: Visitor, product: Int) -> Bool {
  visitor.product == product and visitor.origin is not :standby
}

// Whether each dose for someone from a standby list was given with none of those in line for it.
pub spec fn serves_list_last(events: [Event]) -> Bool {
  every index, event in events {
    if event.action is :vaccinated(visitor, _) and visitor.origin is :standby {
      people_in_line(events[..index], visitor.product) == 0
    }
  }
}

// Whether it's a walk-in, if this event asks someone to wait or turns them away as too few.
pub spec fn holds_only_walk_ins(event: Event) -> Bool {
  if event.action is :asked_to_wait(visitor) | :turned_away(visitor, :too_few) {
    visitor.origin is :walk_in
  } else {
    true
  }
}
