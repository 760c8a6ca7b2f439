// The day's work on vials: discarding, sharing, thawing and opening them.
part of hall

fn Hall.discard_expired(edit self) {
  for product in 0..@stocks.size {
    discards = @stocks[product].discard_expired(@clinic.needed_until(@now))
    record_discards(edit @events, @now, product, discards)
  }
}

fn Hall.share_vials(edit self) {
  if @rule.shares_at(@now) {
    for edit stock in @stocks { stock.share() }
  }
}

fn Hall.thaw(edit self) {
  for product, outlook in outlooks(@plan, @line, @now) {
    invariant @keeps_track(old self)

    for _ in 0..outlook.vials_to_thaw(@rule, @stocks[product]) {
      invariant @keeps_track(old self)

      vial = @stocks[product].thaw(@now)
      record(edit @events, @now, :thawed(product, vial))
    }
  }
}

// Whether the rule lets this many more vials of a product be opened. From its time for the last
// vials, the last of them has to be needed by someone in line, and to have one of the three
// reasons.
spec fn Hall.may_open(self, product: Int, vials: Int) -> Bool {
  setting = @rule.last_vials else return true
  stock = @stocks.get(product) else return false
  doses = stock.opened.sum(vial => vial.doses) + (vials - 1) * stock.kind.doses
  takers = @line.count(guest => guest.visitor.product == product)
    + @on_the_way.count(visitor => visitor.product == product)
    - doses

  @now < setting.from.minute
    or (people_needing(@line, product) > doses
      and (takers >= min(setting.min_people, stock.kind.doses)
        or has_uncovered_booking(@line, product, doses)
        or vials <= vials_lost_overnight(@plan, stock)))
}

// The booked people and walk-ins in line for a product, less its open doses.
spec fn Hall.uncovered(self, product: Int) -> Int {
  stock = @stocks.get(product) else return 0
  people_needing(@line, product) - stock.opened.sum(vial => vial.doses)
}

// Whether a product has a thawed vial, and its line would still lack doses with so many more open.
// People for whom there's no time or no room don't count.
spec fn Hall.line_lacks(self, product: Int, vials: Int) -> Bool {
  stock = @stocks.get(product) else return false
  room = room_within(@plan, @now, stock.kind.prepare_minutes + @rule.open_ahead_minutes)
  stock.sealed.any(vial => vial.thawed_at <= @now)
    and @now + stock.kind.prepare_minutes < @plan.hours.closes.minute
    and stock.opened.sum(vial => vial.doses) + vials * stock.kind.doses
      < min(people_needing(@line, product), room)
}

// Whether a product's shortage allows no vial that the rule doesn't, and leaves out none that its
// line lacks before the time for the last vials.
spec fn Hall.is_short_by(self, product: Int, shortage: Shortage) -> Bool {
  shortage.uncovered == @uncovered(product)
    and (if shortage.vials > 0 { @may_open(product, shortage.vials) })
    and (if @rule.min_people_at(@now) is none { not @line_lacks(product, max(shortage.vials, 0)) })
}

// One for each product.
fn Hall.shortages(self, min_people: Positive?) -> List<Shortage> {
  proved require min_people == @rule.min_people_at(@now)

  claim result.size == @stocks.size
  claim every product, shortage in result { @is_short_by(product, shortage) }

  var shortages = List<Shortage>()
  for product, outlook in outlooks(@plan, @line, @now) {
    invariant shortages.size == product
    invariant every which, shortage in shortages { @is_short_by(which, shortage) }

    stock = @stocks[product]
    vials = if not stock.can_open(@now) {
      0
    } else if min_people is some(people) {
      outlook.last_vials_to_open(@rule, stock, @last_vial_demand(product, people))
    } else {
      outlook.vials_to_open(@rule, stock)
    }

    prove if vials > 0 { @may_open(product, vials) }
    shortages.push(Shortage { vials, uncovered: outlook.in_line - stock.open_doses() })
  }

  shortages
}

// Each free preparer takes the neediest product, counting the vials that were just opened.
fn Hall.open_vials(edit self, min_people: Positive?) {
  proved require min_people == @rule.min_people_at(@now)

  var shortages = @shortages(min_people)
  while @preparers.first_free(@now) is some(preparer) {
    invariant every which, shortage in shortages { @is_short_by(which, shortage) }

    product = neediest_product(shortages) else return
    @open_vial(product, preparer)
    edit shortage = shortages[product]
    shortage.vials = if @stocks[product].can_open(@now) { shortage.vials - 1 } else { 0 }
    shortage.uncovered -= @stocks[product].kind.doses
  }
}

// Every vial is opened here.
fn Hall.open_vial(edit self, product: Size, preparer: Size) {
  proved require @may_open(product, 1)

  // No vial is opened for a line that's covered, while another line lacks one that has thawed.
  proved require @uncovered(product) > 0
    or every other in 0..@stocks.size { not @line_lacks(other, 0) }

  // It uses up one of this product's vials that may be opened, and none of another's.
  claim every which: Int {
    if which != product {
      every vials: Int { @may_open(which, vials) == old @may_open(which, vials) }
    }
  }

  claim every vials: Int {
    if old @may_open(product, vials + 1) { @may_open(product, vials) }
  }

  // Its doses go to this product's line, and no other's.
  claim every which: Int {
    opened = if which == product { 1 } else { 0 }
    @uncovered(which) == old @uncovered(which) - opened * @stocks[product].kind.doses
      and every vials: Int {
        if @line_lacks(which, vials) { old @line_lacks(which, vials + opened) }
      }
  }

  edit stock = @stocks[product]
  table: Size? = if @rule.shares_at(@now) {
    none
  } else {
    neediest_table(stock, @plan.staff.vaccinators)
  }

  // allow(slow-guard): the check stops at the first thawed vial, which is at the list's front.
  vial = stock.open(@now, table)
  @preparers.occupy(preparer, @now, vial.ready_at(stock.kind))
  record(edit @events, @now, :opened(product, vial))
  prove shows_times(@events, product, @stocks[product].kind, vial)
}
