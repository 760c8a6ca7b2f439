// Keeping the last vials sealed, and asking the walk-ins who need them to wait.
part of hall

// Whether someone who is booked is left over when so many doses are counted off along the line.
spec fn has_uncovered_booking(line: [Guest], product: Int, doses: Int) -> Bool {
  any place, guest in line {
    guest.visitor.product == product
      and guest.visitor.origin is :booked
      and people_needing(line[..place], product) >= doses
  }
}

// Whether the open doses cover everyone who is booked for a product that's held back.
spec fn covers_bookings(line: [Guest], stocks: [Stock], held_back: [Size]) -> Bool {
  every product in held_back {
    product < stocks.size
      and not has_uncovered_booking(line, product, stocks[product].opened.sum(vial => vial.doses))
  }
}

// The people who need a product, as far back in the line as the last who is booked for it.
fn to_last_booking(line: [Guest], product: Int) -> Int {
  claim every doses: Int {
    if doses >= 0 {
      (doses < result) == has_uncovered_booking(line, product, doses)
    }
  }

  last = line.find_last_where(guest => guest.needs(product) and guest.visitor.origin is :booked)
    else return 0
  line[..last].count(guest => guest.needs(product)) + 1
}

// This is none before the rule's time for the last vials.
fn Hall.demand(self, product: Int) -> Demand? {
  Demand {
    min_people: try @rule.min_people_at(@now),
    promised: @promised(product),
    to_last_booking: to_last_booking(@line, product),
  }
}

// The products whose next thawed vial is kept sealed because too few people want it.
fn Hall.held_back(self) -> List<Size> {
  claim covers_bookings(@line, @stocks, result)

  if @rule.min_people_at(@now) is none { return [] }

  var held_back = List<Size>()
  for product, outlook in outlooks(@plan, @line, @now) {
    if @demand(product) is some(demand) and outlook.holds_back(@rule, @stocks[product], demand) {
      held_back.push(product)
    }
  }

  held_back
}

// Counts off the open doses of each product that's held back, and asks those who are left over.
fn Hall.ask_to_wait(edit self, held_back: [Size]) {
  proved require covers_bookings(@line, @stocks, held_back)

  if held_back.is_empty() { return }

  var doses = @stocks.map(stock => stock.open_doses())
  for done, edit guest in @line {
    invariant doses.size == @stocks.size and every which, stock in @stocks {
      if held_back.has(which) {
        doses[which] + people_needing((old @line)[..done], which)
          == stock.opened.sum(vial => vial.doses)
      }
    }

    product = guest.visitor.product
    if guest.visitor.is_standby() or not held_back.has(product) { continue }
    doses[product] -= 1
    if doses[product] < 0 and not guest.was_asked_to_wait {
      guest.was_asked_to_wait = true
      record(edit @events, @now, :asked_to_wait(guest.visitor))
    }
  }
}
