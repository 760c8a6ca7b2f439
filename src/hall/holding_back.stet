// Keeping the last vials sealed, and asking the walk-ins who need them to wait.
part of hall

// A product whose next thawed vial is kept sealed, because fewer than `min_people` want it.
data HeldBack { product: Size, min_people: Positive }

fn is_held_back(held_back: [HeldBack], product: Int) -> Bool {
  held_back.any(held => held.product == product)
}

// Whether someone who is booked is left over when so many doses are counted off along the line.
spec fn has_uncovered_booking(line: [Guest], product: Int, doses: Int) -> Bool {
  any place, guest in line {
    guest.visitor.product == product
      and guest.visitor.origin is :booked
      and people_needing(line[..place], product) >= doses
  }
}

// Whether the open doses cover everyone who is booked for a product that's held back.
spec fn covers_bookings(line: [Guest], stocks: [Stock], held_back: [HeldBack]) -> Bool {
  every held in held_back {
    product = held.product
    product < stocks.size
      and not has_uncovered_booking(line, product, stocks[product].opened.sum(vial => vial.doses))
  }
}

// The people who need a product, as far back in the line as the last who is booked for it.
fn to_last_booking(line: [Guest], product: Int) -> Int {
  claim every doses: Int {
    if doses >= 0 {
      (doses < result) == has_uncovered_booking(line, product, doses)
    }
  }

  last = line.find_last_where(guest => guest.needs(product) and guest.visitor.origin is :booked)
    else return 0
  line[..last].count(guest => guest.needs(product)) + 1
}

fn Hall.last_vial_demand(self, product: Int, min_people: Positive) -> LastVialDemand {
  LastVialDemand {
    min_people,
    promised: @promised(product),
    to_last_booking: to_last_booking(@line, product),
  }
}

fn Hall.held_back(self, min_people: Positive) -> List<HeldBack> {
  claim covers_bookings(@line, @stocks, result)

  var held_back = List<HeldBack>()
  for product, outlook in outlooks(@plan, @line, @now) {
    if outlook.holds_back(@rule, @stocks[product], @last_vial_demand(product, min_people)) {
      held_back.push(HeldBack { product, min_people })
    }
  }

  held_back
}

// Counts off the open doses of each product that's held back, and asks those who are left over.
fn Hall.ask_to_wait(edit self, held_back: [HeldBack]) {
  proved require covers_bookings(@line, @stocks, held_back)

  if held_back.is_empty() { return }

  var doses = @stocks.map(stock => stock.open_doses())
  for done, edit guest in @line {
    invariant doses.size == @stocks.size and every which, stock in @stocks {
      if is_held_back(held_back, which) {
        doses[which] + people_needing((old @line)[..done], which)
          == stock.opened.sum(vial => vial.doses)
      }
    }

    product = guest.visitor.product
    if guest.visitor.is_standby() or not is_held_back(held_back, product) { continue }
    doses[product] -= 1
    if doses[product] < 0 and not guest.was_asked_to_wait {
      guest.was_asked_to_wait = true
      record(edit @events, @now, :asked_to_wait(guest.visitor))
    }
  }
}
