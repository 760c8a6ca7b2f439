// The line: people arrive, check in, and either reach a table or leave.
part of hall

// Someone who is in the hall, and hasn't reached a table. `checked_in_at` is set when they reach a
// desk, to the minute when they'll be done there.
data Guest { visitor: Visitor, checked_in_at: Int? = none, was_asked_to_wait: Bool = false }

fn Guest.is_at_desk(self, now: Int) -> Bool { @checked_in_at is some(minute) and now < minute }
fn Guest.is_checked_in(self, now: Int) -> Bool { @checked_in_at is some(minute) and minute <= now }

// Whether they're booked for this product, or have walked in for it.
fn Guest.needs(self, product: Int) -> Bool {
  @visitor.product == product and not @visitor.is_standby()
}

// The booked people and walk-ins who are in this line for a product.
spec fn people_needing(line: [Guest], product: Int) -> Int {
  line.count(guest => guest.visitor.product == product and guest.visitor.origin is not :standby)
}

// One for each product.
fn outlooks(plan: Plan, line: [Guest], now: Int) -> List<Outlook> {
  claim result.size == plan.products.size
  claim every product, outlook in result {
    outlook.plan == plan and outlook.now == now and outlook.in_line == people_needing(line, product)
  }

  var outlooks = List<Outlook>()
  for index, product in plan.products {
    in_line = line.count(guest => guest.needs(index))
    outlooks.push(Outlook { plan, product, now, in_line })
  }

  outlooks
}

fn Hall.admit(edit self) {
  claim if every visitor in old @to_come { visitor.arrives_at <= @now } { @to_come.is_empty() }
  claim every visitor in @to_come { (old @to_come).items().has(visitor) }

  while @to_come.first() is some(next) and next.arrives_at <= @now {
    invariant @keeps_track(old self)
    invariant @now == old @now and @on_the_way == old @on_the_way
    invariant every visitor in @to_come { (old @to_come).items().has(visitor) }

    @join_line(@to_come.remove(0))
  }

  for done, visitor in replace(edit @on_the_way, []) {
    invariant @keeps_track_with(old self, (old @on_the_way)[done..], [])

    // This keeps the proof quick.
    prove every number: Int {
      (old @on_the_way)[done..].count(each => each.number == number)
        == (old @on_the_way)[done + 1..].count(each => each.number == number)
          + if visitor.number == number { 1 } else { 0 }
    }

    if visitor.arrives_at <= @now { @join_line(visitor) } else { @on_the_way.push(visitor) }
  }
}

fn Hall.join_line(edit self, visitor: Visitor) {
  @line.push(Guest { visitor })
  record(edit @events, @now, :arrived(visitor))
}

// A desk is in use only while someone in the line is at it.
fn Hall.check_in(edit self) {
  var free_desks = @plan.staff.check_in - @line.count(guest => guest.is_at_desk(@now))
  for edit guest in @line {
    if free_desks == 0 { return }
    if guest.checked_in_at is none {
      guest.checked_in_at = @now + guest.visitor.pace.check_in
      free_desks -= 1
    }
  }
}

// People from a standby list go last, once nobody else is in line for their product.
fn Hall.vaccinate_visitors(edit self) {
  proved require @now < @plan.hours.closes.minute

  @serve(from_standby: false, passed_over: [])
  @serve(from_standby: true, passed_over: @products_with_a_line())
}

// The products for which a booked person or a walk-in is in line.
fn Hall.products_with_a_line(self) -> List<Size> {
  claim every product in 0..@stocks.size {
    result.has(product) or people_needing(@line, product) == 0
  }

  var products = List<Size>()
  for product in 0..@stocks.size {
    if @line.any(guest => guest.needs(product)) { products.push(product) }
  }

  products
}

// Serves people in order of arrival, unless their product is passed over. Someone whose product
// isn't ready doesn't hold up those who came for another.
fn Hall.serve(edit self, from_standby: Bool, passed_over: [Size]) {
  proved require @now < @plan.hours.closes.minute
  proved require if from_standby {
    every product in 0..@stocks.size {
      passed_over.has(product) or people_needing(@line, product) == 0
    }
  }

  // This is only for speed. The clinic searches its chairs and tables each time that it's asked, so
  // it isn't asked for a product that has no open vial, or that it has just refused.
  var is_worth_asking = @stocks.map(stock => not stock.opened.is_empty())
  for done, guest in replace(edit @line, []) {
    invariant @keeps_track_with(old self, [], (old @line)[done..])

    invariant every product, stock in @stocks {
      every vial in stock.opened { shows_times(@events, product, stock.kind, vial) }
    }

    invariant if from_standby {
      every product in 0..@stocks.size {
        passed_over.has(product) or people_in_line(@events, product) == 0
      }
    }

    visitor = guest.visitor
    is_next = visitor.is_standby() == from_standby and guest.is_checked_in(@now)
    if is_next and is_worth_asking[visitor.product] and not passed_over.has(visitor.product) {
      shot =
        @clinic.vaccinate_visitor(edit @stocks[visitor.product], @now, visitor.pace.vaccination)
      if shot is some(given) {
        prove shows_times(@events, visitor.product, given.kind, given.vial)
        record(edit @events, @now, :vaccinated(visitor, given))
        continue
      }

      is_worth_asking[visitor.product] = false
    }

    @line.push(guest)
  }
}

fn Hall.send_home(edit self) {
  @turn_away(from_standby: false, has_run_out: @stocks.map(stock => stock.is_empty()))
}

// Turns away the people whose product has run out, or whose patience has.
fn Hall.turn_away(edit self, from_standby: Bool, has_run_out: [Bool]) {
  for done, guest in replace(edit @line, []) {
    invariant @keeps_track_with(old self, [], (old @line)[done..])

    visitor = guest.visitor
    if visitor.is_standby() == from_standby
        and reason_to_leave(guest, has_run_out[visitor.product], @now) is some(refusal) {
      record(edit @events, @now, :turned_away(visitor, refusal))
    } else {
      @line.push(guest)
    }
  }
}

fn reason_to_leave(guest: Guest, has_run_out: Bool, now: Int) -> Refusal? {
  visitor = guest.visitor
  if has_run_out { return :no_dose }
  if now - visitor.arrives_at >= visitor.pace.patience and not guest.is_at_desk(now) {
    return guest.too_few_or(:gave_up)
  }

  none
}

// Once someone has been asked to wait, that's why they go without if their time runs out.
fn Guest.too_few_or(self, otherwise: Refusal) -> Refusal {
  if @was_asked_to_wait { :too_few } else { otherwise }
}
