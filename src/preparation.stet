// How many vials a rule calls for. Staff see the line and the plan, but not who will really come.
import ./plan { Plan, Positive, Product, Rule, VialType, Wave }
import ./stock { OpenVial, SealedVial, Stock, expiry }

// What staff know about one product at one minute. `in_line` leaves out people from the standby
// list, since no vial is thawed or opened for them.
pub data Outlook { plan: read Plan, product: read Product, now: Int, in_line: Int }

// The people who are expected after this minute, and within so many more, rounded up.
pub fn Outlook.expected_within(self, minutes: Int) -> Int {
  claim if minutes >= 0 { result >= 0 }

  @expected_between(@now + 1, @now + 1 + minutes)
}

// The people who are expected at `from` or later, and before `until`, rounded up.
fn Outlook.expected_between(self, from: Int, until: Int) -> Int {
  if until <= from { return 0 }
  slots = @product.bookings.sum(wave => slots_before(wave, until) - slots_before(wave, from))
  booked = slots * (100 - @plan.no_show_percent) * 10
  walking = @product.walk_ins.sum(wave => thousandths_between(wave, from, until))
  (booked + walking).ceil_div(1000)
}

fn minutes_before(wave: Wave, minute: Int) -> Int {
  minute.clamp(wave.from.minute, wave.until.minute) - wave.from.minute
}

fn slots_before(wave: Wave, minute: Int) -> Int {
  (minutes_before(wave, minute) * wave.people).ceil_div(wave.minutes())
}

// The walk-ins who are expected between two minutes, in thousandths of a person.
fn thousandths_between(wave: Wave, from: Int, until: Int) -> Int {
  (minutes_before(wave, until) - minutes_before(wave, from)) * wave.people * 1000 / wave.minutes()
}

// The people that some places take, if each takes one now and one for each turn that fits in
// `span`, rounding up.
spec fn people_taken(places: Int, turn: Int, span: Int) -> Int {
  places * (1 + span.ceil_div(max(turn, 1)))
}

// A generous estimate of the people that both the tables and the chairs could take within so many
// minutes, if they were all free and kept for one product.
pub spec fn room_within(plan: Plan, now: Int, minutes: Int) -> Int {
  span = min(minutes, plan.hours.closes.minute - now)
  min(
    people_taken(plan.staff.vaccinators, plan.minutes.vaccination, span),
    people_taken(plan.chairs, plan.minutes.vaccination + plan.minutes.observation, span),
  )
}

// About the most vaccinations that could begin within so many minutes, and before closing.
fn Outlook.capacity_within(self, minutes: Int) -> Int {
  claim result == room_within(@plan, @now, minutes)

  span = min(minutes, @plan.hours.closes.minute - @now)
  visit = @plan.minutes.vaccination
  by_tables = @plan.staff.vaccinators * (1 + span.ceil_div(visit))
  by_chairs = @plan.chairs * (1 + span.ceil_div(visit + @plan.minutes.observation))
  min(by_tables, by_chairs)
}

// The people to provide for, by a step whose doses will be ready in `delay` minutes. The back of a
// long line is left out, since its doses would only age.
fn Outlook.people_to_cover(self, ahead: Int, delay: Int) -> Int {
  if @now + delay >= @plan.hours.closes.minute { return 0 }
  min(@in_line + @expected_within(ahead), @capacity_within(delay + ahead))
}

// How many more vials would have to be open to serve these people.
fn Outlook.vials_short(self, rule: Rule, stock: Stock, people: Int) -> Int {
  for_doses = max(people - stock.open_doses(), 0).ceil_div(stock.kind.doses)
  if rule.shares_at(@now) { return for_doses }

  // A table can't work without a vial of its own, so each one that there's a visitor for needs one.
  supplied = Set.of(stock.opened.filter_map(vial => vial.table)).size
  max(for_doses, min(people, @plan.staff.vaccinators) - supplied)
}

// The doses in these vials that could still begin at this minute.
spec fn doses_lasting(
  plan: Plan,
  kind: VialType,
  opened: [OpenVial],
  sealed: [SealedVial],
  minute: Int,
) -> Int {
  until = minute + plan.minutes.vaccination * 3 / 2
  opened.sum(vial => if until <= expiry(vial, kind) { vial.doses } else { 0 })
    + sealed.count(vial => until <= vial.thawed_at + kind.keeps_thawed_minutes) * kind.doses
}

// What's in a vial, and the last minute at which one of its doses could begin.
data Supply { doses: Int, last_minute: Int }

// The most new vials that any one ending vial calls for, of the open vials and those in `sealed`. A
// vial is ending if a replacement that's begun now would be ready only after its last minute. The
// people who are expected too late for it need doses in vials that last longer.
fn Outlook.replacements(self, stock: Stock, sealed: [SealedVial], ahead: Int, delay: Int) -> Int {
  spec lasting = doses_lasting(@plan, stock.kind, stock.opened, sealed, @now + delay)
  spec room = room_within(@plan, @now, delay + ahead)

  claim result >= 0
  claim if result > 0 {
    @now + delay < @plan.hours.closes.minute and lasting + (result - 1) * stock.kind.doses < room
  }

  ready_at = @now + delay
  if ready_at >= @plan.hours.closes.minute { return 0 }

  var ending = List<Supply>(), later_doses = 0
  for at, vial in stock.opened {
    invariant later_doses == doses_lasting(@plan, stock.kind, stock.opened[..at], [], ready_at)
    invariant every each in ending { each.doses >= 0 }

    last_minute = vial.use_by(stock.kind) - @plan.longest_visit()
    if last_minute < ready_at {
      ending.push(Supply { doses: vial.doses, last_minute })
    } else {
      later_doses += vial.doses
    }
  }

  for at, vial in sealed {
    invariant later_doses == doses_lasting(@plan, stock.kind, stock.opened, sealed[..at], ready_at)
    invariant every each in ending { each.doses >= 0 }

    last_minute = vial.use_by(stock.kind) - @plan.longest_visit()
    if last_minute < ready_at {
      ending.push(Supply { doses: stock.kind.doses, last_minute })
    } else {
      later_doses += stock.kind.doses
    }
  }

  if ending.is_empty() { return 0 }

  // The vial that ends last goes first, so `later_doses` grows by each one that's passed.
  var short = 0
  ending.sort_by_int(vial => -vial.last_minute)
  for vial in ending {
    invariant later_doses >= lasting
    invariant short == 0 or 0 < short <= room - lasting

    too_late_from = max(vial.last_minute - @plan.minutes.check_in, @now) + 1
    people =
      min(@expected_between(too_late_from, @now + ahead + 1), @capacity_within(delay + ahead))
    short = max(short, people - later_doses)
    later_doses += vial.doses
  }

  short.ceil_div(stock.kind.doses)
}

pub fn Outlook.vials_to_thaw(self, rule: Rule, stock: Stock) -> Int {
  spec ready_in = stock.kind.thaw_minutes + stock.kind.prepare_minutes
  spec room = room_within(@plan, @now, ready_in + rule.thaw_ahead_minutes)
  spec covered = stock.open_doses() + (stock.sealed.size + result) * stock.kind.doses
  spec lasting = doses_lasting(@plan, stock.kind, stock.opened, stock.sealed, @now + ready_in)
  spec is_in_time = @now + ready_in < @plan.hours.closes.minute

  claim 0 <= result <= stock.frozen

  // No vial is begun too late, or beyond the estimate of room. Ending vials don't count against it.
  claim if not is_in_time or @plan.chairs == 0 { result == 0 }
  claim if rule.shares_at(@now) and result > 0 { lasting + (result - 1) * stock.kind.doses < room }

  // Nobody in line goes without while there's time, room and a vial in the freezer.
  claim if is_in_time and result < stock.frozen { covered >= min(@in_line, room) }

  delay = stock.kind.thaw_minutes + stock.kind.prepare_minutes
  short = @vials_short(rule, stock, @people_to_cover(rule.thaw_ahead_minutes, delay))
  replacements = @replacements(stock, stock.sealed, rule.thaw_ahead_minutes, delay)
  min(max(short - stock.sealed.size, replacements), stock.frozen)
}

// This may be more than have thawed.
pub fn Outlook.vials_to_open(self, rule: Rule, stock: Stock) -> Int {
  spec room = room_within(@plan, @now, stock.kind.prepare_minutes + rule.open_ahead_minutes)
  spec covered = stock.open_doses() + result * stock.kind.doses
  spec lasting =
    doses_lasting(@plan, stock.kind, stock.opened, [], @now + stock.kind.prepare_minutes)
  spec is_in_time = @now + stock.kind.prepare_minutes < @plan.hours.closes.minute

  claim result >= 0

  // No vial is begun too late, or beyond the estimate of room. Ending vials don't count against it.
  claim if not is_in_time or @plan.chairs == 0 { result == 0 }
  claim if rule.shares_at(@now) and result > 0 { lasting + (result - 1) * stock.kind.doses < room }

  // Nobody in line goes without while there's time and room.
  claim if is_in_time { covered >= min(@in_line, room) }

  delay = stock.kind.prepare_minutes
  short = @vials_short(rule, stock, @people_to_cover(rule.open_ahead_minutes, delay))
  max(short, @replacements(stock, [], rule.open_ahead_minutes, delay))
}

// What else staff go by, once a rule keeps a product's last vials sealed.
pub data Demand {
  min_people: Positive,
  promised: Int,         // people from the standby list, in line or on their way
  to_last_booking: Int,  // the others in line, as far back as the last who is booked
}

// How many more takers would reach the minimum. It's 0 or less once they do.
fn Outlook.takers_short(self, stock: Stock, demand: Demand) -> Int {
  min(demand.min_people, stock.kind.doses) - (@in_line + demand.promised - stock.open_doses())
}

// How many thawed vials would be due in turn, if none needed a reason.
fn Outlook.vials_for_line(self, rule: Rule, stock: Stock) -> Int {
  delay = stock.kind.prepare_minutes
  if @now + delay >= @plan.hours.closes.minute { return 0 }

  people = min(@in_line, @capacity_within(delay + rule.open_ahead_minutes))
  thawed = stock.sealed.count(vial => vial.thawed_at <= @now)
  min(max(people - stock.open_doses(), 0).ceil_div(stock.kind.doses), thawed)
}

// The sealed vials that wouldn't keep until the next day's opening.
pub spec fn vials_lost_overnight(plan: Plan, stock: Stock) -> Int {
  stock.sealed.count(vial => {
    vial.thawed_at + stock.kind.keeps_thawed_minutes < plan.hours.opens.minute + 24 * 60
  })
}

// Whether a thawed vial would be due, once so many older ones were open.
spec fn Outlook.is_due_after(self, older: Int, rule: Rule, stock: Stock, demand: Demand) -> Bool {
  doses = stock.opened.sum(vial => vial.doses) + older * stock.kind.doses
  older < stock.sealed.count(vial => vial.thawed_at <= @now)
    and doses < @in_line
    and @now + stock.kind.prepare_minutes < @plan.hours.closes.minute
    and doses < room_within(@plan, @now, stock.kind.prepare_minutes + rule.open_ahead_minutes)
    and (@in_line + demand.promised - doses >= min(demand.min_people, stock.kind.doses)
      or doses < demand.to_last_booking
      or older < vials_lost_overnight(@plan, stock))
}

// This takes the place of `vials_to_open`, from the rule's time for the last vials.
pub fn Outlook.last_vials_to_open(self, rule: Rule, stock: Stock, demand: Demand) -> Int {
  // It's exactly as many as would be due in turn.
  claim result >= 0 and not @is_due_after(result, rule, stock, demand)
  claim if result > 0 { @is_due_after(result - 1, rule, stock, demand) }
  claim every older in 0..result { @is_due_after(older, rule, stock, demand) } by {
    prove older * stock.kind.doses <= (result - 1) * stock.kind.doses
  }

  // Each reason holds for so many vials and then no more, since the oldest are opened first.
  for_takers = max(1 - @takers_short(stock, demand), 0).ceil_div(stock.kind.doses)
  for_bookings = max(demand.to_last_booking - stock.open_doses(), 0).ceil_div(stock.kind.doses)
  lost_anyway = stock.sealed.count(vial => vial.use_by(stock.kind) < @plan.hours.reopening())
  min(@vials_for_line(rule, stock), max(max(for_takers, for_bookings), lost_anyway))
}

// Whether all that the next thawed vial lacks is a reason to open it.
pub fn Outlook.holds_back(self, rule: Rule, stock: Stock, demand: Demand) -> Bool {
  claim if result { demand.to_last_booking <= stock.open_doses() }

  @vials_for_line(rule, stock) > 0 and @last_vials_to_open(rule, stock, demand) == 0
}

// What one product lacks.
pub data Shortage {
  vials: Int,      // that the rule wants opened, or 0 if none has thawed
  uncovered: Int,  // the booked people and walk-ins in line, less the open doses
}

// The product that a free preparer takes. Those that people are waiting for come first, and then
// the one that is the most vials short.
pub fn neediest_product(shortages: [Shortage]) -> Size? {
  claim (result is none) == every each in shortages { each.vials <= 0 }
  claim if result is some(product) {
    product < shortages.size and shortages[product].vials > 0 and every other in shortages {
      chosen = shortages[product]
      if (other.uncovered > 0) == (chosen.uncovered > 0) {
        other.vials <= chosen.vials
      } else {
        other.vials <= 0 or chosen.uncovered > 0
      }
    }
  }

  product = try shortages.find_max_by(each => (each.vials > 0 and each.uncovered > 0, each.vials))
  if shortages[product].vials > 0 { product } else { none }
}

// Where a vial goes when tables don't share: to the one with the fewest doses of this product.
pub fn neediest_table(stock: Stock, tables: Positive) -> Size {
  var doses = List.filled(tables, 0)
  for vial in stock.opened {
    if vial.table is some(table) { doses[table] += vial.doses }
  }

  doses.find_min_by(count => count) else panic("there is a table")
}

// When someone who is called now would have checked in, on average. It's none if that's too late.
fn Outlook.standby_at_table(self) -> Int? {
  list = try @product.standby
  at_table = @now + list.travel_minutes + @plan.minutes.check_in
  if at_table < @plan.hours.closes.minute { at_table } else { none }
}

// How many people have to accept a call for a vial that's held back, or 0 if they'd be too late
// for it. The soonest that it could be opened is next minute.
pub fn Outlook.takers_to_call(self, stock: Stock, demand: Demand) -> Int {
  at_table = @standby_at_table() else return 0
  next = stock.sealed.min_by(vial => vial.thawed_at) else panic("a vial is held back")
  ready_at = @now + 1 + stock.kind.prepare_minutes
  use_by = min(next.use_by(stock.kind), @now + 1 + stock.kind.keeps_open_minutes)
  if ready_at >= @plan.hours.closes.minute or use_by - @plan.longest_visit() < at_table { return 0 }
  @takers_short(stock, demand)
}

// Whether the leftovers of a vial with this last minute are kept from the list. If the list emptied
// it, its table would open another for the people who come by then, out of the stock that those who
// come later need.
fn Outlook.keeps_leftovers(self, rule: Rule, stock: Stock, last_minute: Int) -> Bool {
  if rule.shares_at(@now) or rule.min_people_at(@now) is not none { return false }

  vials_over = max(stock.frozen + stock.sealed.size - @plan.staff.vaccinators, 0)
  @expected_between(last_minute + 1, @plan.hours.closes.minute) > vials_over * stock.kind.doses
    and @expected_within(last_minute - @now) > 0
}

// The open doses that someone who is called now could reach in time, and that nobody else is
// expected to need. `promised` counts those who have accepted a call and are still to be served.
pub fn Outlook.spare_doses(self, rule: Rule, stock: Stock, promised: Int) -> Int {
  at_table = @standby_at_table() else return 0

  // People are counted off against the vials, and each covers only those who come in time for it.
  var covered = 0, spare = 0
  for vial in stock.opened.sorted_by(vial => vial.use_by(stock.kind)) {
    last_minute = vial.use_by(stock.kind) - @plan.longest_visit()
    if last_minute < at_table {
      // The list couldn't reach this one, but no later dose is held for those whom it will serve.
      in_time = @expected_within(last_minute - @plan.minutes.check_in - @now)
      covered = min(in_time, covered + vial.doses)
      continue
    }

    needed = min(@in_line + @expected_within(last_minute - @now) - covered, vial.doses)
    covered += needed
    if needed < vial.doses and not @keeps_leftovers(rule, stock, last_minute) {
      spare += vial.doses - needed
    }
  }

  max(spare - promised, 0)
}
