// How many vials a rule wants thawed and opened, and which product and table come first.
part of outlook

// The people to provide for, by a step whose doses will be ready in `delay` minutes. The back of a
// long line is left out, since its doses would only age.
fn Outlook.people_to_cover(self, ahead: Int, delay: Int) -> Int {
  if @now + delay >= @plan.hours.closes.minute { return 0 }
  min(@in_line + @expected_within(ahead), @capacity_within(delay + ahead))
}

// How many more vials would have to be open to serve these people.
fn Outlook.vials_short(self, rule: Rule, stock: Stock, people: Int) -> Int {
  for_doses = max(people - stock.open_doses(), 0).ceil_div(stock.kind.doses)
  if rule.shares_at(@now) { return for_doses }

  // A table can't work without a vial of its own, so each one that there's a visitor for needs one.
  supplied = Set.of(stock.opened.filter_map(vial => vial.table)).size
  max(for_doses, min(people, @plan.staff.vaccinators) - supplied)
}

// The doses in these vials that could still begin at this minute.
spec fn doses_lasting(
  plan: Plan,
  kind: VialType,
  opened: [OpenVial],
  sealed: [SealedVial],
  minute: Int,
) -> Int {
  until = minute + plan.minutes.vaccination * 3 / 2
  opened.sum(vial => if until <= expiry(vial, kind) { vial.doses } else { 0 })
    + sealed.count(vial => until <= vial.thawed_at + kind.keeps_thawed_minutes) * kind.doses
}

// What's in a vial, and the last minute at which one of its doses could begin.
data Supply { doses: Int, last_minute: Int }

// A product's vials, as seen by a replacement that would be ready at `ready_at`. A vial is ending
// if that's after its last minute.
data Supplies { ready_at: Int, ending: List<Supply> = [], lasting_doses: Int = 0 }

fn Supplies.add(edit self, doses: Int, last_minute: Int) {
  if last_minute < @ready_at {
    @ending.push(Supply { doses, last_minute })
  } else {
    @lasting_doses += doses
  }
}

// Sorts the open vials, and those in `sealed`, into the ending and the lasting.
fn Outlook.supplies(self, stock: Stock, sealed: [SealedVial], ready_at: Int) -> Supplies {
  claim result.lasting_doses == doses_lasting(@plan, stock.kind, stock.opened, sealed, ready_at)
  claim every vial in result.ending { vial.doses >= 0 }

  kind = stock.kind
  var supplies = Supplies { ready_at }
  for vial in stock.opened { supplies.add(vial.doses, @last_minute(vial.use_by(kind))) }
  for vial in sealed { supplies.add(kind.doses, @last_minute(vial.use_by(kind))) }
  supplies
}

// The most new vials that any one ending vial calls for, of the open vials and those in `sealed`.
// The people who are expected too late for it need doses in vials that last longer.
fn Outlook.replacements(self, stock: Stock, sealed: [SealedVial], ahead: Int, delay: Int) -> Int {
  spec lasting = doses_lasting(@plan, stock.kind, stock.opened, sealed, @now + delay)
  spec room = room_within(@plan, @now, delay + ahead)

  claim result >= 0
  claim if result > 0 {
    @now + delay < @plan.hours.closes.minute and lasting + (result - 1) * stock.kind.doses < room
  }

  ready_at = @now + delay
  if ready_at >= @plan.hours.closes.minute { return 0 }

  var supplies = @supplies(stock, sealed, ready_at)
  if supplies.ending.is_empty() { return 0 }

  // The vial that ends last goes first, so `later_doses` grows by each one that's passed.
  var short = 0, later_doses = supplies.lasting_doses
  supplies.ending.sort_by_int(vial => -vial.last_minute)
  for vial in supplies.ending {
    invariant later_doses >= lasting
    invariant short == 0 or 0 < short <= room - lasting

    too_late_from = max(vial.last_minute - @plan.minutes.check_in, @now) + 1
    people =
      min(@expected_between(too_late_from, @now + ahead + 1), @capacity_within(delay + ahead))
    short = max(short, people - later_doses)
    later_doses += vial.doses
  }

  short.ceil_div(stock.kind.doses)
}

pub fn Outlook.vials_to_thaw(self, rule: Rule, stock: Stock) -> Int {
  spec ready_in = stock.kind.thaw_minutes + stock.kind.prepare_minutes
  spec room = room_within(@plan, @now, ready_in + rule.thaw_ahead_minutes)
  spec covered = stock.open_doses() + (stock.sealed.size + result) * stock.kind.doses
  spec lasting = doses_lasting(@plan, stock.kind, stock.opened, stock.sealed, @now + ready_in)
  spec is_in_time = @now + ready_in < @plan.hours.closes.minute

  claim 0 <= result <= stock.frozen

  // No vial is begun too late, or beyond the estimate of room. Ending vials don't count against it.
  claim if not is_in_time or @plan.chairs == 0 { result == 0 }
  claim if rule.shares_at(@now) and result > 0 { lasting + (result - 1) * stock.kind.doses < room }

  // Nobody in line goes without while there's time, room and a vial in the freezer.
  claim if is_in_time and result < stock.frozen { covered >= min(@in_line, room) }

  delay = stock.kind.thaw_minutes + stock.kind.prepare_minutes
  short = @vials_short(rule, stock, @people_to_cover(rule.thaw_ahead_minutes, delay))
  replacements = @replacements(stock, stock.sealed, rule.thaw_ahead_minutes, delay)
  min(max(short - stock.sealed.size, replacements), stock.frozen)
}

// This may be more than have thawed.
pub fn Outlook.vials_to_open(self, rule: Rule, stock: Stock) -> Int {
  spec room = room_within(@plan, @now, stock.kind.prepare_minutes + rule.open_ahead_minutes)
  spec covered = stock.open_doses() + result * stock.kind.doses
  spec lasting =
    doses_lasting(@plan, stock.kind, stock.opened, [], @now + stock.kind.prepare_minutes)
  spec is_in_time = @now + stock.kind.prepare_minutes < @plan.hours.closes.minute

  claim result >= 0

  // No vial is begun too late, or beyond the estimate of room. Ending vials don't count against it.
  claim if not is_in_time or @plan.chairs == 0 { result == 0 }
  claim if rule.shares_at(@now) and result > 0 { lasting + (result - 1) * stock.kind.doses < room }

  // Nobody in line goes without while there's time and room.
  claim if is_in_time { covered >= min(@in_line, room) }

  delay = stock.kind.prepare_minutes
  short = @vials_short(rule, stock, @people_to_cover(rule.open_ahead_minutes, delay))
  max(short, @replacements(stock, [], rule.open_ahead_minutes, delay))
}

// What one product lacks.
pub data Shortage {
  vials: Int,      // that the rule wants opened, or 0 if none has thawed
  uncovered: Int,  // the booked people and walk-ins in line, less the open doses
}

// The product that a free preparer takes. Those that people are waiting for come first, and then
// the one that is the most vials short.
pub fn neediest_product(shortages: [Shortage]) -> Size? {
  claim (result is none) == every each in shortages { each.vials <= 0 }
  claim if result is some(product) {
    product < shortages.size and shortages[product].vials > 0 and every other in shortages {
      chosen = shortages[product]
      if (other.uncovered > 0) == (chosen.uncovered > 0) {
        other.vials <= chosen.vials
      } else {
        other.vials <= 0 or chosen.uncovered > 0
      }
    }
  }

  product = try shortages.find_max_by(each => (each.vials > 0 and each.uncovered > 0, each.vials))
  if shortages[product].vials > 0 { product } else { none }
}

// Where a vial goes when tables don't share: to the one with the fewest doses of this product.
pub fn neediest_table(stock: Stock, tables: Positive) -> Size {
  var doses = List.filled(tables, 0)
  for vial in stock.opened {
    if vial.table is some(table) { doses[table] += vial.doses }
  }

  doses.find_min_by(count => count) else panic("there is a table")
}
