// Plays invented halls, and checks each day's record against the rules in NOTES.md. The auditor
// keeps its own books, and calls none of the code that it judges.
import random { Rng }
import ./clinic { Shot }
import ./clock { ClockTime }
import ./events { Action, Day, Event, Refusal }
import ./fixtures { clock_time }
import ./hall
import ./plan {
  Durations, Hours, LastVials, Plan, Product, Rule, Sharing, Staff, StandbyList, VialType, Wave,
}
import ./stock { Discard, OpenVial, Reason, Waste }
import ./summary { Doses, Standby, Summary, TurnedAway, Waits }
import ./visitors { Crowd, Visitor, Volunteer }

data Vial {
  product: Int,
  number: Int,
  thawed_at: Int,
  opened_at: Int? = none,
  table: Int? = none,
  doses: Int,
}

// `checked_in_at` is none until they reach a desk.
data Waiting { visitor: Visitor, checked_in_at: Int? = none }

// The parts of a minute, in order.
type Stage =
  | discards
  | arrivals
  | shots
  | refusals
  | thawing
  | opening
  | asking
  | standby_refusals
  | calls

fn stage_of(action: Action) -> Stage {
  match action {
    :discarded(_, _) => :discards
    :arrived(_) => :arrivals
    :vaccinated(_, _) | :helper_vaccinated(_, _) => :shots
    :turned_away(visitor, _) => if visitor.origin is :standby {
      :standby_refusals
    } else {
      :refusals
    }
    :thawed(_, _) => :thawing
    :opened(_, _) => :opening
    :asked_to_wait(_) => :asking
    :called(_, _, _) => :calls
  }
}

type Auditor {
  plan: read Plan,
  crowd: read Crowd,
  vials: List<Vial> = [],
  present: List<Waiting> = [],
  arrivals: List<Visitor> = [],
  called: Set<Int> = Set(),
  asked: Set<Int> = Set(),
  on_the_way: List<Visitor> = [],
  treated: List<(Visitor, Int, Int)> = [],  // with the minute and the table
  helped: List<Int> = [],                   // each helper's product
  discarded: List<(Int, Discard)> = [],     // with the product
  due: List<Int> = [],                      // vials of each product, just after the last openings
  held_back: List<Bool> = [],               // at that time too
}

fn Auditor.vial(self, product: Int, number: Int) -> edit Vial {
  @vials.first_where(vial => vial.product == product and vial.number == number)
    else panic("that vial never left the freezer")
}

fn Auditor.expiry(self, vial: Vial) -> Int {
  kind = @plan.products[vial.product].vial
  sealed = vial.thawed_at + kind.keeps_thawed_minutes
  if vial.opened_at is some(minute) {
    min(sealed, minute + kind.keeps_open_minutes)
  } else {
    sealed
  }
}

fn Auditor.is_table_free(self, table: Int, now: Int) -> Bool {
  @treated.all(((visitor, at, used)) => used != table or at + visitor.pace.vaccination <= now)
}

// The only table that may use this vial, if it isn't shared by now.
fn Auditor.owner(self, vial: Vial, now: Int) -> Int? {
  if @plan.rules[0].share_vials is :from(time) and time.minute <= now { none } else { vial.table }
}

fn Auditor.is_usable(self, vial: Vial, now: Int) -> Bool {
  opened_at = vial.opened_at else return false
  if @owner(vial, now) is some(table) and not @is_table_free(table, now) { return false }
  vial.doses > 0
    and opened_at + @plan.products[vial.product].vial.prepare_minutes <= now
    and now + @plan.minutes.vaccination * 3 / 2 <= @expiry(vial)
}

fn Auditor.open_vials(self, product: Int) -> List<Vial> {
  @vials.filter(vial => vial.product == product and vial.opened_at is not none and vial.doses > 0)
}

fn Auditor.open_doses(self, product: Int) -> Int { @open_vials(product).sum(vial => vial.doses) }

// The people who are waiting for a product, apart from those from the standby list.
fn Auditor.in_line(self, product: Int) -> Int {
  @present.count(each => each.visitor.product == product and each.visitor.origin != :standby)
}

fn Auditor.is_covered(self, product: Int) -> Bool { @in_line(product) <= @open_doses(product) }

fn Auditor.has_free_chair(self, now: Int) -> Bool {
  seated = @treated.count(((visitor, at, _)) => {
    now < at + visitor.pace.vaccination + @plan.minutes.observation
  })

  seated + @helped.size < @plan.chairs
}

// The diary doesn't tell of check-in, so the auditor works the desks itself. Nobody waits for a
// desk unless there's someone at every one.
fn Auditor.check_in(edit self, now: Int) {
  while @present.find_where(each => each.checked_in_at is none) is some(next) {
    at_desks = @present.count(each => each.checked_in_at is some(minute) and now < minute)
    if at_desks == @plan.staff.check_in { return }
    @present[next].checked_in_at = now + @present[next].visitor.pace.check_in
  }
}

// Whose turn it is, or none if nobody could be vaccinated now.
fn Auditor.next_to_serve(self, now: Int) -> Visitor? {
  checked_in = @present.filter(each => each.checked_in_at is some(minute) and minute <= now)
  if checked_in.is_empty() or not @has_free_chair(now) { return none }
  if not any table in 0..@plan.staff.vaccinators { @is_table_free(table, now) } { return none }

  in_stock = Set.of(@vials.filter(vial => @is_usable(vial, now)).map(vial => vial.product))
  ready = checked_in.map(each => each.visitor).filter(visitor => in_stock.has(visitor.product))
  ready.first_where(visitor => visitor.origin != :standby)
    else ready.first_where(visitor => @in_line(visitor.product) == 0)
}

fn Auditor.has_run_out(self, product: Int) -> Bool {
  vials = @vials.filter(vial => vial.product == product)
  vials.size == @plan.products[product].vials and vials.all(vial => vial.doses == 0)
}

// Why this person has to leave now, or none if they stay.
fn Auditor.due_refusal(self, waiting: Waiting, now: Int) -> Refusal? {
  visitor = waiting.visitor
  was_asked = @asked.has(visitor.number)
  if now == @plan.hours.closes.minute {
    return if was_asked { :too_few } else { :closed }
  }

  if @has_run_out(visitor.product) { return :no_dose }
  if visitor.origin is :standby and @open_doses(visitor.product) == 0 {
    if @due[visitor.product] == 0 and not @held_back[visitor.product] { return :no_dose }
  }

  if waiting.checked_in_at is some(minute) and minute > now { return none }
  if now < visitor.arrives_at + visitor.pace.patience { return none }
  if was_asked { :too_few } else { :gave_up }
}

// Why this vial has to be thrown away now, or none if it's kept.
fn Auditor.due_discard(self, vial: Vial, now: Int) -> Reason? {
  if vial.doses == 0 { return none }
  is_open = vial.opened_at is not none
  if now == @plan.hours.closes.minute {
    if is_open { return :left_open }
    return if @expiry(vial) < @plan.hours.opens.minute + 24 * 60 { :unopened } else { none }
  }

  minutes_left = @expiry(vial) - now - @plan.minutes.vaccination * 3 / 2
  if is_open {
    return if minutes_left < 0 { :expired } else { none }
  }

  if minutes_left < @plan.products[vial.product].vial.prepare_minutes { :unopened } else { none }
}

fn Waste.book(edit self, discard: Discard) {
  match discard.reason {
    :expired => @expired += discard.doses
    :left_open => @left_open += discard.doses
    :unopened => @unopened += discard.doses
  }
}

fn Auditor.waste(self, product: Int) -> Waste {
  var waste = Waste {}
  for (from, discard) in @discarded {
    if from == product { waste.book(discard) }
  }

  waste
}

fn Auditor.leave(edit self, visitor: Visitor) -> ignorable Waiting {
  place = @present.find_where(each => each.visitor == visitor)
  @present.remove(place else panic("that visitor isn't in the hall"))
}

fn Auditor.end_journey(edit self, visitor: Visitor) {
  _ = @on_the_way.remove(@on_the_way.find(visitor) else panic("that visitor isn't on the way"))
}

fn Auditor.check_shot(edit self, now: Int, visitor: Visitor, shot: Shot) {
  expect visitor.arrives_at + visitor.pace.check_in <= now < @plan.hours.closes.minute
  expect now <= visitor.arrives_at + visitor.pace.patience + visitor.pace.check_in
  table = shot.table else panic("a visitor needs a table")
  expect table < @plan.staff.vaccinators and @is_table_free(table, now)
  expect @has_free_chair(now)
  expect @next_to_serve(now) == visitor

  used = @vial(visitor.product, shot.vial.number)
  expect @is_usable(used, now) and now + visitor.pace.vaccination <= @expiry(used)
  if @owner(used, now) is some(owner) { expect table == owner }
  for other in @vials {
    if other.product == used.product and @is_usable(other, now) {
      expect @expiry(used) <= @expiry(other)
    }
  }

  @vial(visitor.product, shot.vial.number).doses -= 1
  @treated.push((visitor, now, table))
  @leave(visitor)

  // Someone from the standby list goes ahead of nobody else who is in line for their product.
  if visitor.origin is :standby { expect @in_line(visitor.product) == 0 }
}

// The open vials that are drawn up, and in date for the whole minute of closing.
fn Auditor.leftovers(self, product: Int) -> List<Vial> {
  closes = @plan.hours.closes.minute
  delay = @plan.products[product].vial.prepare_minutes
  @open_vials(product).filter(vial => {
    vial.opened_at is some(at) and at + delay <= closes and closes < @expiry(vial)
  })
}

fn Auditor.helpers_given(self, product: Int) -> Int { @helped.count(each => each == product) }

// The product of the helper whose turn it is at closing, or none if no more can have a dose.
fn Auditor.next_to_help(self) -> Int? {
  if not @plan.rules[0].leftovers_to_helpers { return none }
  if not @has_free_chair(@plan.hours.closes.minute) { return none }
  for index, product in @plan.products {
    if @helpers_given(index) < product.helpers and not @leftovers(index).is_empty() { return index }
  }

  none
}

fn Auditor.check_helper(edit self, now: Int, product: Int, shot: Shot) {
  expect now == @plan.hours.closes.minute and @next_to_help() == product and shot.table is none
  expect @leftovers(product).min_by(vial => @expiry(vial))?.number == shot.vial.number
  @vial(product, shot.vial.number).doses -= 1
  @helped.push(product)
}

// The people who are expected after `now` and by `last`, counted one appointment at a time.
fn Auditor.forecast(self, product: Int, now: Int, last: Int) -> Int {
  var thousandths = 0
  for Wave { from, until, people } in @plan.products[product].bookings {
    for slot in 0..people {
      appointment = from.minute + slot * (until.minute - from.minute) / people
      if now < appointment <= last { thousandths += 1000 - 10 * @plan.no_show_percent }
    }
  }

  for Wave { from, until, people } in @plan.products[product].walk_ins {
    overlap = min(last + 1, until.minute) - max(now + 1, from.minute)
    if overlap > 0 {
      thousandths += 1000 * people * overlap / (until.minute - from.minute)
    }
  }

  thousandths.ceil_div(1000)
}

fn Auditor.is_shared(self, now: Int) -> Bool {
  match @plan.rules[0].share_vials {
    :always => true
    :never => false
    :from(time) => time.minute <= now
  }
}

fn Auditor.doses_by_table(self, product: Int) -> List<Int> {
  vials = @open_vials(product)
  List.filled_by(@plan.staff.vaccinators, table => {
    vials.sum(vial => if vial.table == table { vial.doses } else { 0 })
  })
}

// The staff's estimate of how many people the hall could take within so many minutes.
fn Auditor.room(self, now: Int, minutes: Int) -> Int {
  span = min(minutes, @plan.hours.closes.minute - now)
  visit = @plan.minutes.vaccination
  by_tables = @plan.staff.vaccinators * (span.ceil_div(visit) + 1)
  by_chairs = @plan.chairs * (span.ceil_div(visit + @plan.minutes.observation) + 1)
  min(by_tables, by_chairs)
}

// How many more vials the rule wants open, for a step that takes `delay` and looks so far `ahead`.
fn Auditor.shortage(self, product: Int, now: Int, delay: Int, ahead: Int) -> Int {
  if now + delay >= @plan.hours.closes.minute { return 0 }
  people = min(@in_line(product) + @forecast(product, now, now + ahead), @room(now, delay + ahead))

  var vials = 0
  while @open_doses(product) + vials * @plan.products[product].vial.doses < people { vials += 1 }
  if @is_shared(now) { return vials }

  supplied = @doses_by_table(product).count(doses => doses > 0)
  max(vials, min(people, @plan.staff.vaccinators) - supplied)
}

fn Auditor.sealed_vials(self, product: Int) -> List<Vial> {
  @vials.filter(vial => vial.product == product and vial.opened_at is none and vial.doses > 0)
}

fn Auditor.last_minute(self, vial: Vial) -> Int {
  @expiry(vial) - @plan.minutes.vaccination * 3 / 2
}

// The most new vials that any one of these calls for, because it's ending.
fn Auditor.replacements(self, vials: [Vial], now: Int, delay: Int, ahead: Int) -> Int {
  if now + delay >= @plan.hours.closes.minute { return 0 }

  var wanted = 0
  for vial in vials {
    last = @last_minute(vial)
    if now + delay <= last { continue }
    too_late = @forecast(vial.product, max(now, last - @plan.minutes.check_in), now + ahead)
    people = min(too_late, @room(now, delay + ahead))
    doses = vials.filter(other => @last_minute(other) > last).sum(other => other.doses)
    while doses + wanted * @plan.products[vial.product].vial.doses < people { wanted += 1 }
  }

  wanted
}

fn Auditor.is_thaw_due(self, product: Int, now: Int) -> Bool {
  Product { vials, vial, .. } = @plan.products[product]
  delay = vial.thaw_minutes + vial.prepare_minutes
  ahead = @plan.rules[0].thaw_ahead_minutes
  sealed = @sealed_vials(product)
  @vials.count(each => each.product == product) < vials
    and (sealed.size < @shortage(product, now, delay, ahead)
      or @replacements(@open_vials(product) + sealed, now, delay, ahead) > 0)
}

fn Auditor.keeps_last_vials(self, now: Int) -> Bool {
  @plan.rules[0].last_vials is some(setting) and setting.from.minute <= now
}

fn Auditor.thawed_vials(self, product: Int, now: Int) -> List<Vial> {
  @sealed_vials(product).filter(vial => vial.thawed_at <= now)
}

// The booked people and walk-ins who are left over when so many doses are counted off.
fn Auditor.uncovered(self, product: Int, doses: Int) -> List<Visitor> {
  var left_over = List<Visitor>(), to_count = doses
  for Waiting { visitor, .. } in @present {
    if visitor.product != product or visitor.origin is :standby { continue }
    if to_count > 0 { to_count -= 1 } else { left_over.push(visitor) }
  }

  left_over
}

fn Auditor.takers(self, product: Int, doses: Int) -> Int {
  @present.count(each => each.visitor.product == product)
    + @on_the_way.count(visitor => visitor.product == product)
    - doses
}

fn Auditor.minimum(self, product: Int) -> Int {
  setting = @plan.rules[0].last_vials else panic("the rule has no minimum")
  min(setting.min_people, @plan.products[product].vial.doses)
}

// Whether a thawed vial lacks nothing but perhaps a reason, with so many doses open.
fn Auditor.is_wanted(self, product: Int, now: Int, doses: Int) -> Bool {
  delay = @plan.products[product].vial.prepare_minutes
  not @uncovered(product, doses).is_empty()
    and now + delay < @plan.hours.closes.minute
    and doses < @room(now, delay + @plan.rules[0].open_ahead_minutes)
}

fn Auditor.has_reason(self, vial: Vial, doses: Int) -> Bool {
  @takers(vial.product, doses) >= @minimum(vial.product)
    or @uncovered(vial.product, doses).any(visitor => visitor.origin is :booked)
    or @expiry(vial) < @plan.hours.opens.minute + 24 * 60
}

// Tries each thawed vial in turn, as if those before it were open.
fn Auditor.last_vials_due(self, product: Int, now: Int) -> Int {
  var due = 0, doses = @open_doses(product)
  for vial in @thawed_vials(product, now) {
    if not @is_wanted(product, now, doses) or not @has_reason(vial, doses) { break }
    due += 1
    doses += vial.doses
  }

  due
}

fn Auditor.is_held_back(self, product: Int, now: Int) -> Bool {
  if not @keeps_last_vials(now) { return false }
  vial = @thawed_vials(product, now).first() else return false
  @is_wanted(product, now, @open_doses(product)) and not @has_reason(vial, @open_doses(product))
}

fn Auditor.next_to_ask(self) -> Visitor? {
  @present.map(each => each.visitor).first_where(visitor => {
    @held_back[visitor.product]
      and not @asked.has(visitor.number)
      and @uncovered(visitor.product, @open_doses(visitor.product)).has(visitor)
  })
}

// How many more vials the rule wants open, or 0 if none has thawed.
fn Auditor.due_to_open(self, product: Int, now: Int) -> Int {
  if @sealed_vials(product).all(vial => now < vial.thawed_at) { return 0 }
  if @keeps_last_vials(now) { return @last_vials_due(product, now) }
  delay = @plan.products[product].vial.prepare_minutes
  ahead = @plan.rules[0].open_ahead_minutes
  max(@shortage(product, now, delay, ahead), @replacements(@open_vials(product), now, delay, ahead))
}

// The product that a preparer has to take now, or none if they're all busy or have nothing to do.
fn Auditor.next_to_open(self, now: Int) -> Int? {
  being_prepared = @vials.count(vial => {
    vial.opened_at is some(at) and now < at + @plan.products[vial.product].vial.prepare_minutes
  })

  if being_prepared >= @plan.staff.preparers { return none }

  for is_covered in [false, true] {
    var neediest: Int? = none, most = 0
    for product in 0..@plan.products.size {
      if @is_covered(product) != is_covered { continue }
      short = @due_to_open(product, now)
      if short > most {
        neediest = product
        most = short
      }
    }

    if neediest is not none { return neediest }
  }

  none
}

fn Auditor.check_opening(edit self, now: Int, product: Int, opened: OpenVial) {
  expect @next_to_open(now) == product

  // The forecast comes after everyone who is waiting for a vial.
  if @is_covered(product) {
    expect every other in 0..@plan.products.size {
      @is_covered(other) or @due_to_open(other, now) == 0
    }
  }

  expect @sealed_vials(product).first()?.number == opened.number
  expect (opened.table is none) == @is_shared(now)
  if opened.table is some(table) {
    expect @doses_by_table(product).find_min_by(doses => doses) == table
  }

  edit vial = @vial(product, opened.number)
  expect vial.opened_at is none and vial.doses > 0 and vial.thawed_at <= now
  vial.opened_at = now
  vial.table = opened.table
}

// Whether a vial is held back for more takers, whom the list could still bring in time.
fn Auditor.can_make_up_number(self, product: Int, now: Int, at_table: Int) -> Bool {
  if not @held_back[product] { return false }
  takers = @takers(product, @open_doses(product))
  uncalled = @crowd.standby[product].count(volunteer => not @called.has(volunteer.number))
  vial = Vial { ..@thawed_vials(product, now)[0], opened_at: now + 1 }
  takers < @minimum(product) <= takers + uncalled
    and now + 1 + @plan.products[product].vial.prepare_minutes < @plan.hours.closes.minute
    and at_table <= @last_minute(vial)
}

// Whether a table's vial is kept for its own people, since the stock couldn't stand another
// opening.
fn Auditor.is_kept_from_list(self, vial: Vial, now: Int) -> Bool {
  if @is_shared(now) or @keeps_last_vials(now) { return false }
  by_then = @forecast(vial.product, now, @last_minute(vial))
  afterward = @forecast(vial.product, @last_minute(vial), 24 * 60)
  if by_then == 0 or afterward == 0 { return false }

  product = @plan.products[vial.product]
  frozen = product.vials - @vials.count(each => each.product == vial.product)
  unopened = frozen + @sealed_vials(vial.product).size
  (unopened - @plan.staff.vaccinators) * product.vial.doses < afterward
}

// Hands out the open doses one by one, each to someone who would come in time for it, and counts
// those that are left for a list whose people would be ready at `at_table`.
fn Auditor.spare_doses(self, product: Int, now: Int, at_table: Int) -> Int {
  var taken = 0, spare = 0
  for vial in @open_vials(product).sorted_by(vial => @expiry(vial)) {
    is_in_reach = at_table <= @last_minute(vial)
    takers = if is_in_reach {
      @in_line(product) + @forecast(product, now, @last_minute(vial))
    } else {
      @forecast(product, now, @last_minute(vial) - @plan.minutes.check_in)
    }

    is_offered = is_in_reach and not @is_kept_from_list(vial, now)
    for _ in 0..vial.doses {
      if taken < takers { taken += 1 } else if is_offered { spare += 1 }
    }
  }

  spare
}

// Who has to be called now for this product, or none if there's no room or no dose for them.
fn Auditor.next_to_call(self, product: Int, now: Int) -> Volunteer? {
  from = try @plan.rules[0].call_standby_from
  list = try @plan.products[product].standby
  at_table = now + list.travel_minutes + @plan.minutes.check_in
  if now < max(from.minute, @plan.hours.opens.minute) { return none }
  if at_table >= @plan.hours.closes.minute { return none }
  if @present.size + @on_the_way.size >= @plan.chairs { return none }

  promised = @takers(product, 0) - @in_line(product)
  has_spare = @spare_doses(product, now, at_table) > promised
  if not has_spare and not @can_make_up_number(product, now, at_table) { return none }
  @crowd.standby[product].first_where(volunteer => not @called.has(volunteer.number))
}

fn Auditor.check_call(edit self, now: Int, product: Size, number: Int, accepts: Bool) {
  expect @plan.rules[0].call_standby_from is some(time) and time.minute <= now
  expect not @called.has(number)
  expect every earlier in 0..product { @next_to_call(earlier, now) is none }

  volunteer = @next_to_call(product, now) else panic("no call is due")
  expect volunteer.number == number and volunteer.accepts == accepts
  @called.add(number)
  if accepts {
    arrives_at = now + volunteer.travel
    @on_the_way.push(Visitor {
      number,
      product,
      origin: :standby,
      arrives_at,
      pace: volunteer.pace,
    })
  }
}

fn Auditor.check(edit self, event: Event) {
  match event.action {
    :thawed(product, vial) => {
      expect @is_thaw_due(product, event.at)
      kind = @plan.products[product].vial
      thawed_at = event.at + kind.thaw_minutes
      @vials.push(Vial { product, number: vial.number, thawed_at, doses: kind.doses })
      expect @vials.count(each => each.product == product) <= @plan.products[product].vials
    }
    :opened(product, vial) => @check_opening(event.at, product, vial)
    :discarded(product, discard) => {
      expect @due_discard(@vial(product, discard.vial), event.at) == discard.reason
      expect replace(edit @vial(product, discard.vial).doses, 0) == discard.doses
      @discarded.push((product, discard))
    }
    :called(product, number, accepts) => @check_call(event.at, product, number, accepts)
    :arrived(visitor) => {
      expect event.at == visitor.arrives_at and event.at >= @plan.hours.opens.minute
      if visitor.origin is :standby { @end_journey(visitor) } else { @arrivals.push(visitor) }
      @present.push(Waiting { visitor })
    }
    :asked_to_wait(visitor) => {
      expect @next_to_ask() == visitor and visitor.origin is :walk_in
      @asked.add(visitor.number)
    }
    :vaccinated(visitor, shot) => @check_shot(event.at, visitor, shot)
    :helper_vaccinated(product, shot) => @check_helper(event.at, product, shot)
    :turned_away(visitor, refusal) => {
      if visitor.arrives_at >= @plan.hours.closes.minute {
        expect event.at == @plan.hours.closes.minute and refusal == :closed
        @end_journey(visitor)
      } else {
        waiting = @leave(visitor)
        expect @due_refusal(waiting, event.at) == refusal
      }
    }
  }
}

// Checks that a stage has left nothing undone.
fn Auditor.finish(edit self, stage: Stage, now: Int) {
  match stage {
    :discards => expect @vials.all(vial => @due_discard(vial, now) is none)
    :arrivals => @check_in(now)
    :shots => expect @next_to_serve(now) is none
    :refusals => expect @present.all(waiting => {
      waiting.visitor.origin is :standby or @due_refusal(waiting, now) is none
    })
    :thawing => for product in 0..@plan.products.size { expect not @is_thaw_due(product, now) }
    :opening => {
      expect @next_to_open(now) is none
      @due = List.filled_by(@plan.products.size, product => @due_to_open(product, now))
      @held_back = List.filled_by(@plan.products.size, product => @is_held_back(product, now))
    }
    :asking => expect @next_to_ask() is none
    :standby_refusals => expect @present.all(waiting => @due_refusal(waiting, now) is none)
    :calls => for product in 0..@plan.products.size { expect @next_to_call(product, now) is none }
  }
}

// Goes through every minute, since something may be due in one when nothing was recorded.
fn Auditor.replay(edit self, day: Day) {
  var events = Deque.of(day.events)
  for now in @plan.hours.setup.minute..@plan.hours.closes.minute {
    for stage in Stage.all {
      while events.first() is some(next) and next.at == now and stage_of(next.action) == stage {
        @check(events.remove(0))
      }

      @finish(stage, now)
    }

    @check_in(now)
  }

  for event in events {
    expect event.at == @plan.hours.closes.minute
    match stage_of(event.action) {
      :refusals | :standby_refusals => {}
      :shots => expect @present.is_empty() and @on_the_way.is_empty()
      :discards => expect @next_to_help() is none
      else => panic("that doesn't happen at closing")
    }

    @check(event)
  }
}

fn audit(plan: Plan, crowd: Crowd, day: Day) {
  var auditor = Auditor { plan, crowd }
  expect day.events.map(event => event.at).is_sorted()
  auditor.replay(day)
  expect auditor.arrivals == crowd.visitors and auditor.present.is_empty()
  expect auditor.on_the_way.is_empty()

  for index, product in plan.products {
    vials = auditor.vials.filter(vial => vial.product == index)
    kept = vials.filter(vial => vial.doses > 0)
    expect kept.all(vial => vial.opened_at is none)
    expect kept.all(vial => auditor.expiry(vial) >= plan.hours.opens.minute + 24 * 60)

    stock = day.stocks[index]
    treated = auditor.treated.count(((visitor, _, _)) => visitor.product == index)
    expect stock.given == treated + auditor.helpers_given(index)
    expect stock.waste == auditor.waste(index)
    expect stock.doses_left() == (product.vials - vials.size + kept.size) * product.vial.doses
    expect stock.given + stock.waste.total() + stock.doses_left()
      == product.vials * product.vial.doses
  }
}

fn any_time(edit rng: Rng, low: Int, high: Int) -> ClockTime {
  ClockTime { minute: rng.between(low, high) }
}

fn any_waves(edit rng: Rng, hours: Hours) -> List<Wave> {
  List.filled_by(rng.below(3), _ => {
    from = any_time(edit rng, hours.opens.minute, hours.last_entry.minute - 1)
    until = any_time(edit rng, from.minute + 1, hours.last_entry.minute)
    Wave { from, until, people: rng.below(20) }
  })
}

// The times are short and the stock is small, so that most days have expiries and shortages.
fn any_product(edit rng: Rng, hours: Hours) -> Product {
  vial = VialType {
    doses: rng.between(1, 10),
    thaw_minutes: rng.below(20),
    keeps_thawed_minutes: if rng.below(4) == 0 {
      rng.between(1300, 1500)
    } else {
      rng.between(15, 90)
    },
    prepare_minutes: rng.between(1, 6),
    keeps_open_minutes: rng.between(15, 90),
  }

  bookings = any_waves(edit rng, hours)
  walk_ins = any_waves(edit rng, hours)
  standby = StandbyList {
    people: rng.below(15),
    accept_percent: rng.between(0, 100),
    travel_minutes: rng.between(1, 25),
  }

  product = Product { name: "p", vials: rng.below(20), vial, bookings, walk_ins }
  if rng.below(8) == 0 { product } else { Product { ..product, standby } }
}

fn any_rule(edit rng: Rng, hours: Hours) -> Rule {
  open_ahead_minutes = rng.below(30)
  thaw_ahead_minutes = open_ahead_minutes + rng.below(90)
  share_vials: Sharing = match rng.below(3) {
    0 => :always
    1 => :never
    else => :from(any_time(edit rng, hours.setup.minute, hours.closes.minute))
  }

  call_standby_from = any_time(edit rng, hours.setup.minute, hours.closes.minute)
  rule = Rule { name: "r", thaw_ahead_minutes, open_ahead_minutes, share_vials }
  if rng.below(8) == 0 { rule } else { Rule { ..rule, call_standby_from } }
}

fn any_plan(edit rng: Rng) -> Plan {
  setup = any_time(edit rng, 0, 1200)
  opens = any_time(edit rng, setup.minute, setup.minute + 40)
  last_entry = any_time(edit rng, opens.minute + 1, opens.minute + 150)
  closes = any_time(edit rng, last_entry.minute, last_entry.minute + 50)
  hours = Hours { setup, opens, last_entry, closes }

  Plan {
    hours,
    staff: Staff {
      check_in: rng.between(1, 3),
      preparers: rng.between(1, 3),
      vaccinators: rng.between(1, 5),
    },
    chairs: rng.below(15),
    minutes: Durations {
      check_in: rng.between(1, 3),
      vaccination: rng.between(1, 6),
      observation: rng.between(1, 20),
      patience: rng.between(1, 90),
      early_or_late: rng.below(20),
    },
    no_show_percent: rng.below(30),
    products: List.filled_by(rng.between(1, 3), _ => any_product(edit rng, hours)),
    rules: [any_rule(edit rng, hours)],
  }
}

test "any day in any hall keeps the rules" (seed: Int) {
  for day in 1..=5 {
    var rng = random.stream(seed, -day)
    plan = any_plan(edit rng)
    crowd = visitors.invent(plan, seed, day)
    audit(plan, crowd, hall.play(plan, plan.rules[0], crowd))
  }
}

// Staff expect none of the bookings to be kept, and so call people in for doses that are needed.
fn competing_day(seed: Int, day: Int) -> (Plan, Crowd) {
  var rng = random.stream(seed, -day), plan = any_plan(edit rng)
  plan.rules[0].call_standby_from = plan.hours.opens
  for edit product in plan.products {
    product.standby = StandbyList { people: 30, accept_percent: 90, travel_minutes: 4 }
  }

  crowd = visitors.invent(plan, seed, day)
  plan.no_show_percent = 100
  (plan, crowd)
}

test "a day keeps the rules when the standby list competes with the line" (seed: Int) {
  for day in 1..=3 {
    (plan, crowd) = competing_day(seed, day)
    audit(plan, crowd, hall.play(plan, plan.rules[0], crowd))
  }
}

// Vials are opened so far ahead that some expire before the people they were opened for arrive.
test "a day keeps the rules when calls are made for vials of different ages" (seed: Int) {
  for day in 1..=3 {
    var rng = random.stream(seed, -day), plan = any_plan(edit rng)
    ahead = rng.between(20, 90)
    plan.rules[0] = Rule { ..plan.rules[0], thaw_ahead_minutes: ahead, open_ahead_minutes: ahead }
    plan.rules[0].call_standby_from = plan.hours.opens
    for edit product in plan.products {
      product.standby = StandbyList { people: 60, accept_percent: 70, travel_minutes: 3 }
    }

    crowd = visitors.invent(plan, seed, day)
    audit(plan, crowd, hall.play(plan, plan.rules[0], crowd))
  }
}

// Several products want vials far ahead, and there's one preparer for them all.
test "a day keeps the rules when the forecast competes with the line" (seed: Int) {
  for day in 1..=3 {
    var rng = random.stream(seed, -day), plan = any_plan(edit rng)
    plan.staff.preparers = 1
    plan.products.push(any_product(edit rng, plan.hours))
    ahead = rng.between(20, 90)
    plan.rules[0] = Rule { ..plan.rules[0], thaw_ahead_minutes: ahead, open_ahead_minutes: ahead }
    crowd = visitors.invent(plan, seed, day)
    audit(plan, crowd, hall.play(plan, plan.rules[0], crowd))
  }
}

// People are often too few for a vial. Most vials keep overnight, and some only if they thaw late.
fn sparing_plan(edit rng: Rng) -> Plan {
  var plan = any_plan(edit rng)
  from = any_time(edit rng, plan.hours.setup.minute, plan.hours.last_entry.minute)
  plan.rules[0].last_vials = LastVials { from, min_people: rng.between(1, 8) }
  for edit product in plan.products {
    if rng.below(2) == 0 { product.vial.doses += 4 }
    if rng.below(2) == 0 { product.bookings.clear() }
    if rng.below(8) > 0 { product.vial.keeps_thawed_minutes = rng.between(1350, 1550) }
  }

  plan
}

test "a day keeps the rules when the last vials are kept sealed" (seed: Int) {
  for day in 1..=5 {
    var rng = random.stream(seed, -day)
    plan = sparing_plan(edit rng)
    crowd = visitors.invent(plan, seed, day)
    audit(plan, crowd, hall.play(plan, plan.rules[0], crowd))
  }
}

// The list is called from the start, and there are chairs enough for it to make up the number.
fn calling_plan(edit rng: Rng) -> Plan {
  var plan = sparing_plan(edit rng)
  plan.chairs += 4
  plan.rules[0].call_standby_from = plan.hours.opens
  plan
}

test "a day keeps the rules when the list is called for the last vials" (seed: Int) {
  for day in 1..=5 {
    var rng = random.stream(seed, -day)
    plan = calling_plan(edit rng)
    crowd = visitors.invent(plan, seed, day)
    audit(plan, crowd, hall.play(plan, plan.rules[0], crowd))
  }
}

// Helpers are offered the leftovers. The hall closes early, while vials are open and chairs busy.
fn helping_plan(edit rng: Rng) -> Plan {
  var plan = if rng.below(4) == 0 { sparing_plan(edit rng) } else { any_plan(edit rng) }
  plan.rules[0].leftovers_to_helpers = true
  if rng.below(2) == 0 { plan.hours.closes = plan.hours.last_entry }
  if rng.below(2) == 0 { plan.minutes.vaccination = 1 }
  for edit product in plan.products { product.helpers = rng.below(12) }
  plan
}

test "a day keeps the rules when helpers are offered the leftovers" (seed: Int) {
  for day in 1..=5 {
    var rng = random.stream(seed, -day)
    plan = helping_plan(edit rng)
    crowd = visitors.invent(plan, seed, day)
    audit(plan, crowd, hall.play(plan, plan.rules[0], crowd))
  }
}

fn Day.without_leftovers(self) -> List<Event> {
  @events.filter(event => {
    event.action is not :helper_vaccinated(_, _) | :discarded(_, Discard { reason: :left_open, .. })
  })
}

test "helpers change nothing but the doses that are left open" (seed: Int) {
  for day in 1..=5 {
    var rng = random.stream(seed, -day)
    plan = helping_plan(edit rng)
    rule = Rule { ..plan.rules[0], leftovers_to_helpers: false }
    alone = Plan { ..plan, products: plan.products.map(each => Product { ..each, helpers: 0 }) }
    plain = hall.play(alone, rule, visitors.invent(alone, seed, day))

    crowd = visitors.invent(plan, seed, day)
    expect hall.play(plan, rule, crowd).events == plain.events

    helping = hall.play(plan, plan.rules[0], crowd)
    expect helping.without_leftovers() == plain.without_leftovers()
    for product, stock in helping.stocks {
      before = plain.stocks[product]
      helped = stock.given - before.given
      expect 0 <= helped <= plan.products[product].helpers
      expect stock.waste == Waste { ..before.waste, left_open: before.waste.left_open - helped }
    }
  }
}

// Everyone keeps their booking to the minute, nothing is scarce, and the rule looks far enough
// ahead. Staff can see each expiry coming, since an open vial outlasts the making of another, and
// preparing takes longer than check-in.
fn unhurried_plan(edit rng: Rng) -> Plan {
  var plan = any_plan(edit rng)
  plan.hours = Hours {
    setup: clock_time("08:30"),
    opens: clock_time("09:00"),
    last_entry: clock_time("12:20"),
    closes: clock_time("12:30"),
  }

  plan.staff = Staff { check_in: 40, preparers: 40, vaccinators: 40 }
  plan.chairs = 40
  plan.minutes = Durations { ..plan.minutes, check_in: 1, early_or_late: 0 }
  plan.no_show_percent = 0

  var vial = plan.products[0].vial
  vial.prepare_minutes = rng.between(2, 6)
  delay = vial.thaw_minutes + vial.prepare_minutes
  vial.keeps_open_minutes = delay + plan.minutes.vaccination * 3 / 2 + rng.between(1, 60)
  plan.products = [
    Product { name: "p", vials: 10_000, vial, bookings: any_waves(edit rng, plan.hours) },
  ]

  open_ahead_minutes = vial.prepare_minutes + rng.below(30)
  thaw_ahead_minutes = max(delay, open_ahead_minutes) + rng.below(60)
  plan.rules = [Rule { name: "r", thaw_ahead_minutes, open_ahead_minutes }]
  plan
}

test "in an unhurried hall, a punctual booking waits only for check-in" (seed: Int) {
  for day in 1..=5 {
    var rng = random.stream(seed, -day)
    plan = unhurried_plan(edit rng)
    for event in hall.play(plan, plan.rules[0], visitors.invent(plan, seed, day)).events {
      expect event.action is not :turned_away(_, _)
      if event.action is :vaccinated(visitor, _) { expect event.at == visitor.arrives_at + 1 }
    }
  }
}

// A long list of people who all accept, and who all take the average time to come.
fn eager_crowd(plan: Plan, seed: Int, day: Int) -> Crowd {
  list = plan.products[0].standby else panic("the product has a list")
  var crowd = visitors.invent(plan, seed, day)
  for edit volunteer in crowd.standby[0] {
    volunteer.accepts = true
    volunteer.travel = list.travel_minutes
  }

  crowd
}

// Only the stock is scarce. Punctual bookings come in two sessions, each shorter than a vial keeps,
// and the first one's vials have expired by the second.
fn two_session_plan(edit rng: Rng) -> Plan {
  var plan = unhurried_plan(edit rng)
  plan.staff.vaccinators = rng.between(1, 4)
  plan.minutes = Durations { ..plan.minutes, vaccination: 1, observation: 1, patience: 600 }

  edit product = plan.products[0]
  product.vials = rng.between(1, 12)
  product.vial.thaw_minutes = 0
  product.vial.keeps_thawed_minutes = 43_200
  product.vial.keeps_open_minutes = rng.between(60, 90)
  product.standby = StandbyList { people: 120, accept_percent: 100, travel_minutes: 2 }
  product.bookings = ["09:20", "12:00"].map(time => {
    from = clock_time(time)
    until = any_time(edit rng, from.minute + 1, from.minute + 20)
    Wave { from, until, people: rng.between(1, 12) }
  })

  ahead = rng.between(6, 20)
  plan.rules[0] = Rule {
    ..any_rule(edit rng, plan.hours),
    thaw_ahead_minutes: ahead,
    open_ahead_minutes: ahead,
    call_standby_from: any_time(edit rng, plan.hours.opens.minute, plan.hours.opens.minute + 30),
  }

  plan
}

fn Day.bookings_served(self) -> Int {
  @events.count(event => event.action is :vaccinated(visitor, _) and visitor.origin is :booked)
}

test "calls cost no punctual booking its dose, in a day of two short sessions" (seed: Int) {
  for day in 1..=5 {
    var rng = random.stream(seed, -day)
    plan = two_session_plan(edit rng)
    crowd = eager_crowd(plan, seed, day)
    without_calls = hall.play(plan, Rule { ..plan.rules[0], call_standby_from: none }, crowd)
    expect hall.play(plan, plan.rules[0], crowd).bookings_served()
      >= without_calls.bookings_served()
  }
}

// The number and the last minute of each vial that was opened by this time.
fn Day.last_minutes(self, plan: Plan, time: Int) -> Map<Int, Int> {
  kind = plan.products[0].vial
  Map.of_pairs(@events.filter_map(event => {
    :opened(_, vial) = event.action else return none
    if event.at > time { return none }
    expiry = min(vial.thawed_at + kind.keeps_thawed_minutes, event.at + kind.keeps_open_minutes)
    some((vial.number, expiry - plan.minutes.vaccination * 3 / 2))
  }))
}

// Staff can foresee an unhurried day, so the same day without calls shows which doses are spare.
fn expect_calls_for_waste(plan: Plan, crowd: Crowd, without_calls: Day, time: Int) {
  list = plan.products[0].standby else panic("the product has a list")
  at_table = time + list.travel_minutes + plan.minutes.check_in
  if time < plan.hours.opens.minute or at_table >= plan.hours.closes.minute { return }

  var in_reach = without_calls.last_minutes(plan, time)
  in_reach.retain((_, last_minute) => at_table <= last_minute)
  wasted = without_calls.events.sum(event => {
    :discarded(_, discard) = event.action else return 0
    if in_reach.has(discard.vial) { discard.doses } else { 0 }
  })

  // Staff may hold a dose in vain for someone in line, or who comes in its vial's last minute.
  doubtful = crowd.visitors.count(visitor => {
    visitor.arrives_at == time or in_reach.values().has(visitor.arrives_at)
  })

  rule = Rule { ..plan.rules[0], call_standby_from: ClockTime { minute: time } }
  events = hall.play(plan, rule, crowd).events
  calls = events.count(event => event.at == time and event.action is :called(_, _, _))
  expect wasted - doubtful <= calls <= wasted
}

test "the first calls are for just the doses in reach that would be thrown away" (seed: Int) {
  for day in 1..=3 {
    var rng = random.stream(seed, -day), plan = unhurried_plan(edit rng)
    travel_minutes = rng.between(1, 25)
    plan.chairs = 100
    plan.products[0].standby = StandbyList { people: 100, accept_percent: 100, travel_minutes }
    crowd = eager_crowd(plan, seed, day)
    without_calls = hall.play(plan, plan.rules[0], crowd)

    // Calls begin a little before a vial's end, when it may be in reach or out of it.
    for _, last_minute in without_calls.last_minutes(plan, plan.hours.closes.minute) {
      expect_calls_for_waste(plan, crowd, without_calls, last_minute - rng.below(30))
    }
  }
}

test "nobody hears that no dose is left in a minute when one is opened or offered" (seed: Int) {
  for day in 1..=5 {
    (plan, crowd) = competing_day(seed, day)
    events = hall.play(plan, plan.rules[0], crowd).events
    for refusal in events {
      :turned_away(visitor, :no_dose) = refusal.action else continue
      for event in events.filter(event => event.at == refusal.at) {
        if event.action is :opened(product, _) | :called(product, _, _) {
          expect product != visitor.product
        }
      }
    }
  }
}

test "people who come for a product with no stock make no difference to anyone else" (seed: Int) {
  var rng = random.stream(seed, 0), plan = any_plan(edit rng)
  missing = plan.products.size
  plan.products.push(Product { ..any_product(edit rng, plan.hours), vials: 0 })
  crowd = visitors.invent(plan, seed, 1)
  others = Crowd { ..crowd, visitors: crowd.visitors.filter(visitor => visitor.product != missing) }

  events = hall.play(plan, plan.rules[0], crowd).events.filter(event => {
    not (event.action is :arrived(visitor) | :turned_away(visitor, _)
      and visitor.product == missing)
  })

  expect events == hall.play(plan, plan.rules[0], others).events
}

// The auditor can only judge what happens, so the invented halls mustn't become too easy.
test "the invented halls meet every kind of trouble" {
  var seen = Set<Text>()
  for day in 1..=100 {
    var rng = random.stream(1, -day)
    plan = any_plan(edit rng)
    for event in hall.play(plan, plan.rules[0], visitors.invent(plan, 1, day)).events {
      when = if event.at == plan.hours.closes.minute { "at closing" } else { "in the day" }
      match event.action {
        :discarded(_, discard) => seen.add("{discard.reason.name} {when}")
        :turned_away(visitor, refusal) => seen.add("{visitor.origin.name} {refusal.name}")
        :vaccinated(visitor, _) => seen.add("{visitor.origin.name} vaccinated")
        else => {}
      }
    }
  }

  expect seen.has("expired in the day") and seen.has("unopened in the day")
  expect seen.has("left_open at closing") and seen.has("unopened at closing")
  for origin in ["booked", "walk_in", "standby"] {
    for end in ["vaccinated", "gave_up", "no_dose", "closed"] { expect seen.has("{origin} {end}") }
  }
}

test "the invented halls meet every end to a wait for the last vials" {
  var seen = Set<Text>()
  for day in 1..=100 {
    var rng = random.stream(1, -day), asked_at = Map<Int, Int>()
    plan = calling_plan(edit rng)
    for event in hall.play(plan, plan.rules[0], visitors.invent(plan, 1, day)).events {
      when = if event.at == plan.hours.closes.minute { "at closing" } else { "in the day" }
      match event.action {
        :asked_to_wait(visitor) => asked_at[visitor.number] = event.at
        :called(_, _, accepts) if asked_at.values().has(event.at) => seen.add("accepts: {accepts}")
        :vaccinated(visitor, _) if asked_at.has(visitor.number) => seen.add("vaccinated")
        :turned_away(_, :too_few) => seen.add("too few {when}")
        else => {}
      }
    }
  }

  expect seen.has("vaccinated") and seen.has("accepts: true") and seen.has("accepts: false")
  expect seen.has("too few in the day") and seen.has("too few at closing")
}

test "the invented halls meet every reason for helpers' doses to stop" {
  var seen = Set<Text>()
  for day in 1..=300 {
    var rng = random.stream(1, -day)
    plan = helping_plan(edit rng)
    crowd = visitors.invent(plan, 1, day)
    played = hall.play(plan, plan.rules[0], crowd)
    var auditor = Auditor { plan, crowd }
    auditor.replay(played)
    for index, product in plan.products {
      helped = auditor.helpers_given(index)
      is_dose_left = played.stocks[index].waste.left_open > 0
      if helped == product.helpers {
        if helped > 0 and is_dose_left { seen.add("all helped") }
      } else if not is_dose_left {
        if helped > 0 { seen.add("no dose") }
      } else {
        seen.add(
          if auditor.has_free_chair(plan.hours.closes.minute) { "too old" } else { "no chair" }
        )
      }
    }
  }

  expect seen == Set.of(["all helped", "no dose", "too old", "no chair"])
}

fn Day.refusals(self) -> List<(Visitor, Refusal)> {
  @events.filter_map(event => {
    if event.action is :turned_away(visitor, why) { some((visitor, why)) } else { none }
  })
}

fn Day.doses_discarded(self) -> Int {
  @events.sum(event => if event.action is :discarded(_, discard) { discard.doses } else { 0 })
}

// What the report has to say of these days, from the auditor's books and the events that it passed.
fn expected_summary(plan: Plan, crowds: [Crowd]) -> Summary {
  var days = List<Day>(), waits = Waits {}, standby = Standby {}
  var doses = plan.products.map(product => {
    Doses { in_stock: crowds.size * product.vials * product.vial.doses }
  })

  for crowd in crowds {
    day = hall.play(plan, plan.rules[0], crowd)
    var auditor = Auditor { plan, crowd }
    auditor.replay(day)
    standby.called += auditor.called.size
    for (visitor, at, _) in auditor.treated {
      waits.people[at - visitor.arrives_at] += 1
      doses[visitor.product].given += 1
      doses[visitor.product].in_stock -= 1
      if visitor.origin is :standby { standby.vaccinated += 1 }
    }

    for product in auditor.helped {
      doses[product].given += 1
      doses[product].in_stock -= 1
    }

    for (product, discard) in auditor.discarded {
      doses[product].waste.book(discard)
      doses[product].in_stock -= discard.doses
    }

    days.push(day)
  }

  refusals = days.flat_map(day => day.refusals())
  standby.turned_away = refusals.count(((visitor, _)) => visitor.origin is :standby)
  Summary {
    rule: plan.rules[0].name,
    doses,
    waits,
    turned_away: TurnedAway {
      gave_up: refusals.count(((_, why)) => why is :gave_up),
      no_dose: refusals.count(((_, why)) => why is :no_dose),
      too_few: refusals.count(((_, why)) => why is :too_few),
      closed: refusals.count(((_, why)) => why is :closed),
      booked: refusals.count(((visitor, _)) => visitor.origin is :booked),
    },
    standby,
    most_turned_away: days.map(day => day.refusals().size).max() else 0,
    most_discarded: days.map(day => day.doses_discarded()).max() else 0,
  }
}

test "each rule's totals are those of the same audited days" (seed: Int) {
  var rng = random.stream(seed, 0)
  for hall_plan in [any_plan(edit rng), sparing_plan(edit rng), helping_plan(edit rng)] {
    var plan = copy hall_plan
    plan.rules.push(Rule { ..any_rule(edit rng, plan.hours), name: "other" })
    crowds = [1, 2].map(day => visitors.invent(plan, seed, day))
    expect summary.rehearse(plan, seed, 2)
      == plan.rules.map(rule => expected_summary(Plan { ..plan, rules: [rule] }, crowds))
  }
}
