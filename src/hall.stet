// Plays one day under one rule, a minute at a time.
import ./clinic { Clinic }
import ./events {
  Action, Day, Event, Refusal, calls_accepted, calls_only_into_room, doses_discarded, doses_given,
  doses_to_helpers, helper_keeps_to_plan, holds_only_walk_ins, is_one_at_a_time, keeps_to_plan,
  outcomes, people_in_line, people_waiting, serves_list_last, shots_in, shows_thawing, shows_times,
  shows_times_of_shots,
}
import ./places { Places }
import ./plan { Plan, Rule }
import ./preparation {
  Demand, Outlook, Shortage, neediest_product, neediest_table, room_within, vials_lost_overnight,
}
import ./stock { Discard, Stock }
import ./visitors { Crowd, Visitor, Volunteer }

// Someone who is in the hall, and hasn't reached a table. `checked_in_at` is set when they reach a
// desk, to the minute when they'll be done there.
data Guest { visitor: Visitor, checked_in_at: Int? = none, was_asked_to_wait: Bool = false }

type Hall {
  plan: read Plan,
  rule: read Rule,
  now: Int,
  to_come: Deque<Visitor>,
  to_call: List<Deque<Volunteer>>,
  on_the_way: List<Visitor> = [],  // from the standby lists
  line: List<Guest> = [],          // in order of arrival
  preparers: Places,
  clinic: Clinic,
  stocks: List<Stock>,
  events: List<Event> = [],
}
  claim is_delivery(@stocks, @plan)
  claim @clinic.chairs.free_at.size == @plan.chairs
  claim @clinic.tables.free_at.size == @plan.staff.vaccinators
  claim @clinic.longest_visit == @plan.minutes.vaccination * 3 / 2
  claim @clinic.observation == @plan.minutes.observation
  claim every event in @events { keeps_to_plan(event, @plan) }
  claim every event in @events { helper_keeps_to_plan(event, @plan) }
  claim if @now < @plan.hours.closes.minute { has_no_helpers(@events) }
  claim calls_only_into_room(@events, @plan.chairs)
  claim serves_list_last(@events)
  claim every product: Int {
    people_in_line(@events, product) == people_needing(@line, product)
  }
  claim every visitor in @on_the_way { visitor.origin is :standby }
  claim every guest in @line {
    if guest.was_asked_to_wait { guest.visitor.origin is :walk_in }
  }
  claim every event in @events { holds_only_walk_ins(event) }

  // The record agrees with the clinic and the stock, and bears out the times of every vial.
  claim shots_in(@events) == @clinic.shots
  claim shows_times_of_shots(@events)
  claim every product, stock in @stocks { stock.given == doses_given(@events, product) }
  claim every product, stock in @stocks { stock.waste.total() == doses_discarded(@events, product) }
  claim every product, stock in @stocks {
    every vial in stock.sealed { shows_thawing(@events, product, stock.kind, vial) }
  }
  claim every product, stock in @stocks {
    every vial in stock.opened { shows_times(@events, product, stock.kind, vial) }
  }

  // Nobody is lost or counted twice on the way through the hall.
  claim every method except [join_line] {
    every number: Int { @heads(number) == old @heads(number) }
  }
  claim every method except [join_line] { @overlooked() <= old @overlooked() }
  claim every method { @now == old @now }
  claim every method except [admit] { @to_come == old @to_come }

// How many people with this number are still to be dealt with or have been, less those called in.
spec fn Hall.heads(self, number: Int) -> Int {
  @to_come.items().count(visitor => visitor.number == number)
    + @on_the_way.count(visitor => visitor.number == number)
    + @line.count(guest => guest.visitor.number == number)
    + outcomes(@events, number)
    - calls_accepted(@events, number)
}

// How many more people the record shows to be waiting than are in line or on their way.
spec fn Hall.overlooked(self) -> Int { people_waiting(@events) - @line.size - @on_the_way.size }

// The booked people and walk-ins who are in this line for a product.
spec fn people_needing(line: [Guest], product: Int) -> Int {
  line.count(guest => guest.visitor.product == product and guest.visitor.origin is not :standby)
}

// Whether someone who is booked is left over when so many doses are counted off along the line.
spec fn has_uncovered_booking(line: [Guest], product: Int, doses: Int) -> Bool {
  any place, guest in line {
    guest.visitor.product == product
      and guest.visitor.origin is :booked
      and people_needing(line[..place], product) >= doses
  }
}

// Whether the rule lets this many more vials of a product be opened. From its time for the last
// vials, the last of them has to be needed by someone in line, and to have one of the three
// reasons.
spec fn Hall.may_open(self, product: Int, vials: Int) -> Bool {
  setting = @rule.last_vials else return true
  stock = @stocks.get(product) else return false
  doses = stock.opened.sum(vial => vial.doses) + (vials - 1) * stock.kind.doses
  takers = @line.count(guest => guest.visitor.product == product)
    + @on_the_way.count(visitor => visitor.product == product)
    - doses

  @now < setting.from.minute
    or (people_needing(@line, product) > doses
      and (takers >= min(setting.min_people, stock.kind.doses)
        or has_uncovered_booking(@line, product, doses)
        or vials <= vials_lost_overnight(@plan, stock)))
}

// The booked people and walk-ins in line for a product, less its open doses.
spec fn Hall.uncovered(self, product: Int) -> Int {
  stock = @stocks.get(product) else return 0
  people_needing(@line, product) - stock.opened.sum(vial => vial.doses)
}

// Whether a product has a thawed vial, and its line would still lack doses with so many more open.
// People for whom there's no time or no room don't count.
spec fn Hall.line_lacks(self, product: Int, vials: Int) -> Bool {
  stock = @stocks.get(product) else return false
  room = room_within(@plan, @now, stock.kind.prepare_minutes + @rule.open_ahead_minutes)
  stock.sealed.any(vial => vial.thawed_at <= @now)
    and @now + stock.kind.prepare_minutes < @plan.hours.closes.minute
    and stock.opened.sum(vial => vial.doses) + vials * stock.kind.doses
      < min(people_needing(@line, product), room)
}

// Whether the open doses cover everyone who is booked for a product that's held back.
spec fn covers_bookings(line: [Guest], stocks: [Stock], held_back: [Size]) -> Bool {
  every product in held_back {
    product < stocks.size
      and not has_uncovered_booking(line, product, stocks[product].opened.sum(vial => vial.doses))
  }
}

spec fn has_no_helpers(events: [Event]) -> Bool {
  every event in events { event.action is not :helper_vaccinated(_, _) }
}

// Whether the doses that went to helpers are at most one each, and none unless the rule says so.
spec fn is_one_per_helper(events: [Event], plan: Plan, rule: Rule) -> Bool {
  every index, product in plan.products {
    doses_to_helpers(events, index) <= if rule.leftovers_to_helpers { product.helpers } else { 0 }
  }
}

// Whether these are the stocks that the plan delivers.
spec fn is_delivery(stocks: [Stock], plan: Plan) -> Bool {
  stocks.size == plan.products.size and every index, stock in stocks {
    stock.kind == plan.products[index].vial and stock.received == plan.products[index].vials
  }
}

pub fn play(plan: Plan, rule: Rule, crowd: Crowd) -> Day {
  // The stock's books are of the plan's delivery, and of what the record shows.
  claim is_delivery(result.stocks, plan)
  claim every product, stock in result.stocks { stock.given == doses_given(result.events, product) }
  claim every product, stock in result.stocks {
    stock.waste.total() == doses_discarded(result.events, product)
  }

  // No open vial is counted as stock after closing.
  claim every stock in result.stocks { stock.opened.is_empty() }

  // No dose is given after its time runs out, or without a chair that's the visitor's alone.
  claim every event in result.events { keeps_to_plan(event, plan) }
  claim every event in result.events { helper_keeps_to_plan(event, plan) }
  claim shows_times_of_shots(result.events)
  claim is_one_at_a_time(shots_in(result.events))

  // A helper gets one dose at most, and only under a rule with the setting.
  claim is_one_per_helper(result.events, plan, rule)

  // Nobody is called while those in line and on their way would fill the chairs.
  claim calls_only_into_room(result.events, plan.chairs)

  // Nobody from a list is vaccinated while a booked person or walk-in is in line for that product.
  claim serves_list_last(result.events)

  // A booked person is never asked to wait, or turned away as too few for a vial.
  claim every event in result.events { holds_only_walk_ins(event) }

  // Everyone who comes is vaccinated once or turned away once, and nobody else is.
  claim if crowd.visitors.all(visitor => visitor.arrives_at < plan.hours.closes.minute) {
    every number: Int {
      outcomes(result.events, number)
        == crowd.visitors.count(visitor => visitor.number == number)
          + calls_accepted(result.events, number)
    }
  }

  var hall = Hall {
    plan,
    rule,
    now: plan.hours.setup.minute,
    to_come: Deque.of(crowd.visitors),
    to_call: crowd.standby.map(list => Deque.of(list)),
    preparers: Places(plan.staff.preparers),
    clinic: Clinic(
      plan.staff.vaccinators,
      plan.chairs,
      plan.longest_visit(),
      plan.minutes.observation,
    ),
    stocks: plan.products.map(product => Stock(product.vial, product.vials)),
  }

  while hall.now < plan.hours.closes.minute {
    invariant every number: Int {
      hall.heads(number) == crowd.visitors.count(visitor => visitor.number == number)
    }

    invariant every visitor in hall.to_come { crowd.visitors.has(visitor) }
    invariant if hall.now == plan.hours.closes.minute
        and crowd.visitors.all(visitor => visitor.arrives_at < hall.now) {
      hall.to_come.is_empty()
    }

    hall.discard_expired()
    hall.share_vials()
    hall.admit()
    hall.check_in()
    hall.vaccinate()
    hall.send_home()
    hall.thaw()
    hall.open_vials()
    held_back = hall.held_back()
    hall.ask_to_wait(held_back)
    hall.send_standby_home(held_back)
    hall.call_standby(held_back)
    hall.check_in()  // Someone who was sent home may have left a desk.
    hall.now += 1
  }

  hall.close()
  Day { events: take hall.events, stocks: take hall.stocks }
}

// This isn't a method, since a Hall's claims don't hold between a change and its entry here.
fn record(edit events: List<Event>, at: Int, action: Action) {
  claim events == old events + [Event { at, action }]

  events.push(Event { at, action })
}

fn record_discards(edit events: List<Event>, at: Int, product: Size, discards: [Discard]) {
  claim events
    == old events + discards.map(discard => Event { at, action: :discarded(product, discard) })
  claim every which: Int {
    doses_discarded(events, which) - doses_discarded(old events, which)
      == if which == product { discards.sum(discard => discard.doses) } else { 0 }
  }

  // The other counts are as they were.
  claim shots_in(events) == shots_in(old events)
  claim people_waiting(events) == people_waiting(old events)
  claim every which: Int {
    doses_given(events, which) == doses_given(old events, which)
      and doses_to_helpers(events, which) == doses_to_helpers(old events, which)
      and people_in_line(events, which) == people_in_line(old events, which)
  }

  claim every number: Int {
    outcomes(events, number) == outcomes(old events, number)
      and calls_accepted(events, number) == calls_accepted(old events, number)
  }

  for discard in discards { record(edit events, at, :discarded(product, discard)) }
}

fn Hall.discard_expired(edit self) {
  for product in 0..@stocks.size {
    discards = @stocks[product].discard_expired(@clinic.needed_until(@now))
    record_discards(edit @events, @now, product, discards)
  }
}

fn Hall.share_vials(edit self) {
  if @rule.shares_at(@now) {
    for edit stock in @stocks { stock.share() }
  }
}

fn Hall.admit(edit self) {
  claim if every visitor in old @to_come { visitor.arrives_at <= @now } { @to_come.is_empty() }
  claim every visitor in @to_come { (old @to_come).items().has(visitor) }

  while @to_come.first() is some(next) and next.arrives_at <= @now {
    invariant every number: Int { @heads(number) == old @heads(number) }

    invariant @overlooked() <= old @overlooked()
    invariant @now == old @now and @on_the_way == old @on_the_way
    invariant every visitor in @to_come { (old @to_come).items().has(visitor) }

    @join_line(@to_come.remove(0))
  }

  for done, visitor in replace(edit @on_the_way, []) {
    invariant every number: Int {
      @heads(number) + (old @on_the_way)[done..].count(each => each.number == number)
        == old @heads(number)
    }

    invariant @overlooked() <= old @overlooked() + (old @on_the_way).size - done

    // This keeps the proof quick.
    prove every number: Int {
      (old @on_the_way)[done..].count(each => each.number == number)
        == (old @on_the_way)[done + 1..].count(each => each.number == number)
          + if visitor.number == number { 1 } else { 0 }
    }

    if visitor.arrives_at <= @now { @join_line(visitor) } else { @on_the_way.push(visitor) }
  }
}

fn Hall.join_line(edit self, visitor: Visitor) {
  @line.push(Guest { visitor })
  record(edit @events, @now, :arrived(visitor))
}

// A desk is in use only while someone in the line is at it.
fn Hall.check_in(edit self) {
  var free_desks = @plan.staff.check_in - @line.count(guest => guest.is_at_desk(@now))
  for edit guest in @line {
    if free_desks == 0 { return }
    if guest.checked_in_at is none {
      guest.checked_in_at = @now + guest.visitor.pace.check_in
      free_desks -= 1
    }
  }
}

fn Guest.is_at_desk(self, now: Int) -> Bool { @checked_in_at is some(minute) and now < minute }
fn Guest.is_checked_in(self, now: Int) -> Bool { @checked_in_at is some(minute) and minute <= now }

// People from a standby list go last, once nobody else is in line for their product.
fn Hall.vaccinate(edit self) {
  proved require @now < @plan.hours.closes.minute

  @serve(from_standby: false, may_serve: @stocks.map(stock => not stock.opened.is_empty()))
  @serve(
    from_standby: true,
    may_serve: outlooks(@plan, @line, @now).map(outlook => outlook.in_line == 0),
  )
}

// Serves people in order of arrival, if they came for a product that may be served. Someone whose
// product isn't ready doesn't hold up those who came for another.
fn Hall.serve(edit self, from_standby: Bool, take may_serve: List<Bool>) {
  proved require @now < @plan.hours.closes.minute
  proved require if from_standby {
    every product, is_allowed in may_serve {
      if is_allowed { people_needing(@line, product) == 0 }
    }
  }

  for done, guest in replace(edit @line, []) {
    invariant every number: Int {
      @heads(number) + (old @line)[done..].count(each => each.visitor.number == number)
        == old @heads(number)
    }

    invariant @overlooked() <= old @overlooked() + (old @line).size - done

    invariant every which: Int {
      people_in_line(@events, which)
        == people_needing(@line, which) + people_needing((old @line)[done..], which)
    }

    invariant every product, stock in @stocks {
      every vial in stock.opened { shows_times(@events, product, stock.kind, vial) }
    }

    invariant if from_standby {
      every which, is_allowed in may_serve {
        if is_allowed { people_in_line(@events, which) == 0 }
      }
    }

    visitor = guest.visitor
    is_next = visitor.is_standby() == from_standby and guest.is_checked_in(@now)
    if is_next and may_serve[visitor.product] {
      shot = @clinic.vaccinate(edit @stocks[visitor.product], @now, visitor.pace.vaccination)
      if shot is some(given) {
        prove shows_times(@events, visitor.product, given.kind, given.vial)
        record(edit @events, @now, :vaccinated(visitor, given))
        continue
      }

      may_serve[visitor.product] = false
    }

    @line.push(guest)
  }
}

fn Hall.send_home(edit self) {
  @turn_away(from_standby: false, has_run_out: @stocks.map(stock => stock.is_empty()))
}

// No vial is opened for the standby list alone, but they wait for one that's due to be opened for
// others, or is held back.
fn Hall.send_standby_home(edit self, held_back: [Size]) {
  if not @line.any(guest => guest.visitor.is_standby()) { return }

  var has_run_out = List<Bool>()
  for product, shortage in @shortages() {
    has_run_out.push(
      @stocks[product].opened.is_empty() and shortage.vials == 0 and not held_back.has(product)
    )
  }

  @turn_away(from_standby: true, has_run_out)
}

// Turns away the people whose product has run out, or whose patience has.
fn Hall.turn_away(edit self, from_standby: Bool, has_run_out: [Bool]) {
  for done, guest in replace(edit @line, []) {
    invariant every number: Int {
      @heads(number) + (old @line)[done..].count(each => each.visitor.number == number)
        == old @heads(number)
    }

    invariant every which: Int {
      people_in_line(@events, which)
        == people_needing(@line, which) + people_needing((old @line)[done..], which)
    }

    visitor = guest.visitor
    if visitor.is_standby() == from_standby
        and reason_to_leave(guest, has_run_out[visitor.product], @now) is some(refusal) {
      record(edit @events, @now, :turned_away(visitor, refusal))
    } else {
      @line.push(guest)
    }
  }
}

fn reason_to_leave(guest: Guest, has_run_out: Bool, now: Int) -> Refusal? {
  visitor = guest.visitor
  if has_run_out { return :no_dose }
  if now - visitor.arrives_at >= visitor.pace.patience and not guest.is_at_desk(now) {
    return guest.too_few_or(:gave_up)
  }

  none
}

// Once someone has been asked to wait, that's why they go without if their time runs out.
fn Guest.too_few_or(self, otherwise: Refusal) -> Refusal {
  if @was_asked_to_wait { :too_few } else { otherwise }
}

// One for each product.
fn outlooks(plan: Plan, line: [Guest], now: Int) -> List<Outlook> {
  claim result.size == plan.products.size
  claim every product, outlook in result {
    outlook.plan == plan and outlook.now == now and outlook.in_line == people_needing(line, product)
  }

  var outlooks = List<Outlook>()
  for index, product in plan.products {
    in_line = line.count(guest => guest.needs(index))
    outlooks.push(Outlook { plan, product, now, in_line })
  }

  outlooks
}

// Whether they're booked for this product, or have walked in for it.
fn Guest.needs(self, product: Int) -> Bool {
  @visitor.product == product and not @visitor.is_standby()
}

// The people from a product's standby list who are in line or on their way.
fn Hall.promised(self, product: Int) -> Int {
  claim result + people_needing(@line, product)
    == @line.count(guest => guest.visitor.product == product)
      + @on_the_way.count(visitor => visitor.product == product)

  @on_the_way.count(visitor => visitor.product == product)
    + @line.count(guest => guest.visitor.product == product and guest.visitor.is_standby())
}

// The people who need a product, as far back in the line as the last who is booked for it.
fn to_last_booking(line: [Guest], product: Int) -> Int {
  claim every doses: Int {
    if doses >= 0 {
      (doses < result) == has_uncovered_booking(line, product, doses)
    }
  }

  last = line.find_last_where(guest => guest.needs(product) and guest.visitor.origin is :booked)
    else return 0
  line[..last].count(guest => guest.needs(product)) + 1
}

// This is none before the rule's time for the last vials.
fn Hall.demand(self, product: Int) -> Demand? {
  Demand {
    min_people: try @rule.min_people_at(@now),
    promised: @promised(product),
    to_last_booking: to_last_booking(@line, product),
  }
}

fn Hall.thaw(edit self) {
  for product, outlook in outlooks(@plan, @line, @now) {
    invariant every number: Int { @heads(number) == old @heads(number) }

    for _ in 0..outlook.vials_to_thaw(@rule, @stocks[product]) {
      invariant every number: Int { @heads(number) == old @heads(number) }

      vial = @stocks[product].thaw(@now)
      record(edit @events, @now, :thawed(product, vial))
    }
  }
}

// Whether a product's shortage allows no vial that the rule doesn't, and leaves out none that its
// line lacks before the time for the last vials.
spec fn Hall.is_short_by(self, product: Int, shortage: Shortage) -> Bool {
  shortage.uncovered == @uncovered(product)
    and (if shortage.vials > 0 { @may_open(product, shortage.vials) })
    and (if @rule.min_people_at(@now) is none { not @line_lacks(product, max(shortage.vials, 0)) })
}

// One for each product.
fn Hall.shortages(self) -> List<Shortage> {
  claim result.size == @stocks.size
  claim every product, shortage in result { @is_short_by(product, shortage) }

  var shortages = List<Shortage>()
  for product, outlook in outlooks(@plan, @line, @now) {
    invariant shortages.size == product
    invariant every which, shortage in shortages { @is_short_by(which, shortage) }

    stock = @stocks[product]
    vials = if not stock.can_open(@now) {
      0
    } else if @demand(product) is some(demand) {
      outlook.last_vials_to_open(@rule, stock, demand)
    } else {
      outlook.vials_to_open(@rule, stock)
    }

    prove if vials > 0 { @may_open(product, vials) }
    shortages.push(Shortage { vials, uncovered: outlook.in_line - stock.open_doses() })
  }

  shortages
}

// Each free preparer takes the neediest product, counting the vials that were just opened.
fn Hall.open_vials(edit self) {
  var shortages = @shortages()
  while @preparers.first_free(@now) is some(preparer) {
    invariant every which, shortage in shortages { @is_short_by(which, shortage) }

    product = neediest_product(shortages) else return
    @open_vial(product, preparer)
    edit shortage = shortages[product]
    shortage.vials = if @stocks[product].can_open(@now) { shortage.vials - 1 } else { 0 }
    shortage.uncovered -= @stocks[product].kind.doses
  }
}

// Every vial is opened here.
fn Hall.open_vial(edit self, product: Size, preparer: Size) {
  proved require @may_open(product, 1)

  // No vial is opened for a line that's covered, while another line lacks one that has thawed.
  proved require @uncovered(product) > 0
    or every other in 0..@stocks.size { not @line_lacks(other, 0) }

  // It uses up one of this product's vials that may be opened, and none of another's.
  claim every which: Int {
    if which != product {
      every vials: Int { @may_open(which, vials) == old @may_open(which, vials) }
    }
  }

  claim every vials: Int {
    if old @may_open(product, vials + 1) { @may_open(product, vials) }
  }

  // Its doses go to this product's line, and no other's.
  claim every which: Int {
    opened = if which == product { 1 } else { 0 }
    @uncovered(which) == old @uncovered(which) - opened * @stocks[product].kind.doses
      and every vials: Int {
        if @line_lacks(which, vials) { old @line_lacks(which, vials + opened) }
      }
  }

  edit stock = @stocks[product]
  table: Size? = if @rule.shares_at(@now) {
    none
  } else {
    neediest_table(stock, @plan.staff.vaccinators)
  }

  // allow(slow-guard): the check stops at the first thawed vial, which is at the list's front.
  vial = stock.open(@now, table)
  @preparers.occupy(preparer, @now, vial.ready_at(stock.kind))
  record(edit @events, @now, :opened(product, vial))
  prove shows_times(@events, product, @stocks[product].kind, vial)
}

// The products whose next thawed vial is kept sealed because too few people want it.
fn Hall.held_back(self) -> List<Size> {
  claim covers_bookings(@line, @stocks, result)

  if @rule.min_people_at(@now) is none { return [] }

  var held_back = List<Size>()
  for product, outlook in outlooks(@plan, @line, @now) {
    if @demand(product) is some(demand) and outlook.holds_back(@rule, @stocks[product], demand) {
      held_back.push(product)
    }
  }

  held_back
}

// Counts off the open doses of each product that's held back, and asks those who are left over.
fn Hall.ask_to_wait(edit self, held_back: [Size]) {
  proved require covers_bookings(@line, @stocks, held_back)

  if held_back.is_empty() { return }

  var doses = @stocks.map(stock => stock.open_doses())
  for done, edit guest in @line {
    invariant doses.size == @stocks.size and every which, stock in @stocks {
      if held_back.has(which) {
        doses[which] + people_needing((old @line)[..done], which)
          == stock.opened.sum(vial => vial.doses)
      }
    }

    product = guest.visitor.product
    if guest.visitor.is_standby() or not held_back.has(product) { continue }
    doses[product] -= 1
    if doses[product] < 0 and not guest.was_asked_to_wait {
      guest.was_asked_to_wait = true
      record(edit @events, @now, :asked_to_wait(guest.visitor))
    }
  }
}

// Whether the people in line and on their way, for any product, would leave a chair over.
fn Hall.has_room(self) -> Bool { @line.size + @on_the_way.size < @plan.chairs }

// Calls down each list until someone is coming for every spare dose, or enough are for a vial
// that's held back, or there's no more room. A product that's held back has no spare dose.
fn Hall.call_standby(edit self, held_back: [Size]) {
  proved require @overlooked() <= 0

  if not @rule.calls_at(@now) or @now < @plan.hours.opens.minute { return }

  for product, outlook in outlooks(@plan, @line, @now) {
    invariant every number: Int { @heads(number) == old @heads(number) }
    invariant @overlooked() <= old @overlooked()

    var wanted = if held_back.has(product) and @demand(product) is some(demand) {
      outlook.takers_to_call(@stocks[product], demand)
    } else {
      outlook.spare_doses(@rule, @stocks[product], @promised(product))
    }

    while wanted > 0 and @has_room() {
      invariant every each: Int { @heads(each) == old @heads(each) }
      invariant @overlooked() <= old @overlooked()

      if held_back.has(product) and @to_call[product].size < wanted { break }
      Volunteer { number, accepts, travel, pace } = @to_call[product].pop_front() else break
      record(edit @events, @now, :called(product, number, accepts))
      if accepts {
        @on_the_way.push(Visitor {
          number,
          product,
          origin: :standby,
          arrives_at: @now + travel,
          pace,
        })

        wanted -= 1
      }
    }
  }
}

fn Hall.close(edit self) {
  proved require @now == @plan.hours.closes.minute and has_no_helpers(@events)

  claim is_one_per_helper(@events, @plan, @rule)
  claim @line.is_empty() and @on_the_way.is_empty()
  claim every stock in @stocks { stock.opened.is_empty() }

  for done, visitor in replace(edit @on_the_way, []) {
    // This and the next invariant keep the proof quick.
    invariant every number: Int {
      @heads(number) + (old @on_the_way)[done..].count(each => each.number == number)
        == old @heads(number)
    }

    invariant @overlooked() <= old @overlooked() + (old @on_the_way).size - done

    record(edit @events, @now, :turned_away(visitor, :closed))
  }

  for done, guest in replace(edit @line, []) {
    invariant every number: Int {
      @heads(number) + (old @line)[done..].count(each => each.visitor.number == number)
        == old @heads(number)
    }

    record(edit @events, @now, :turned_away(guest.visitor, guest.too_few_or(:closed)))
  }

  @vaccinate_helpers()
  for product in 0..@stocks.size {
    discards = @stocks[product].close(reopening: @plan.hours.reopening())
    record_discards(edit @events, @now, product, discards)
  }
}

// Gives each helper a leftover dose, while there are doses in date and chairs free.
fn Hall.vaccinate_helpers(edit self) {
  // No visitor can lose a dose to a helper, since the hall has closed and they've all left.
  proved require @now == @plan.hours.closes.minute and @line.is_empty() and @on_the_way.is_empty()
  proved require has_no_helpers(@events)

  claim is_one_per_helper(@events, @plan, @rule)
  claim if not @rule.leftovers_to_helpers { identical(self, old self) }

  // Only doses that were open are given.
  claim every product, stock in @stocks {
    before = (old @stocks)[product]
    stock.sealed == before.sealed and stock.frozen == before.frozen and stock.waste == before.waste
  }

  if not @rule.leftovers_to_helpers { return }

  for product in 0..@stocks.size {
    invariant every number: Int { @heads(number) == old @heads(number) }
    invariant @overlooked() <= old @overlooked()
    invariant is_one_per_helper(@events, @plan, @rule)
    invariant every later in product..@stocks.size { doses_to_helpers(@events, later) == 0 }

    for helped in 0..@plan.products[product].helpers {
      invariant every number: Int { @heads(number) == old @heads(number) }
      invariant @overlooked() <= old @overlooked()
      invariant is_one_per_helper(@events, @plan, @rule)
      invariant every later in product + 1..@stocks.size { doses_to_helpers(@events, later) == 0 }
      invariant doses_to_helpers(@events, product) == helped

      shot = @clinic.vaccinate_helper(edit @stocks[product], @now) else break
      prove shows_times(@events, product, shot.kind, shot.vial)
      record(edit @events, @now, :helper_vaccinated(product, shot))
    }
  }
}
