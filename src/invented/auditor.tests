// Checks the record of a day under a plan's first rule against the rules in NOTES.md and README.md.
// The auditor keeps its own books, and calls none of the code that it judges.
import ../clinic { Shot }
import ../events { Action, Day, Event, Refusal }
import ../plan { Plan, Product, Wave }
import ../stock { Discard, OpenVial, Reason, Waste }
import ../summary { Doses, Standby, Summary, TurnedAway, Waits }
import ../visitors { Crowd, StandbyPerson, Visitor }

data Vial {
  product: Int,
  number: Int,
  thawed_at: Int,
  opened_at: Int? = none,
  table: Int? = none,
  doses: Int,
}

// `checked_in_at` is none until they reach a desk.
data Waiting { visitor: Visitor, checked_in_at: Int? = none }

// The parts of a minute, in order.
type Stage =
  | discards
  | arrivals
  | shots
  | refusals
  | thawing
  | opening
  | asking
  | standby_refusals
  | calls

fn stage_of(action: Action) -> Stage {
  match action {
    :discarded(_, _) => :discards
    :arrived(_) => :arrivals
    :vaccinated(_, _) | :helper_vaccinated(_, _) => :shots
    :turned_away(visitor, _) => if visitor.origin is :standby {
      :standby_refusals
    } else {
      :refusals
    }
    :thawed(_, _) => :thawing
    :opened(_, _) => :opening
    :asked_to_wait(_) => :asking
    :called(_, _, _) => :calls
  }
}

pub type Auditor {
  plan: read Plan,
  crowd: read Crowd,
  vials: List<Vial> = [],
  present: List<Waiting> = [],
  arrivals: List<Visitor> = [],
  called: Set<Int> = Set(),
  asked: Set<Int> = Set(),
  on_the_way: List<Visitor> = [],
  treated: List<(Visitor, Int, Int)> = [],  // with the minute and the table
  helped: List<Int> = [],                   // each helper's product
  discarded: List<(Int, Discard)> = [],     // with the product
  due: List<Int> = [],                      // vials of each product, just after the last openings
  held_back: List<Bool> = [],               // at that time too
}

fn Auditor.vial(self, product: Int, number: Int) -> edit Vial {
  @vials.first_where(vial => vial.product == product and vial.number == number)
    else panic("that vial never left the freezer")
}

fn Auditor.expiry(self, vial: Vial) -> Int {
  kind = @plan.products[vial.product].vial
  sealed = vial.thawed_at + kind.keeps_thawed_minutes
  if vial.opened_at is some(minute) {
    min(sealed, minute + kind.keeps_open_minutes)
  } else {
    sealed
  }
}

fn Auditor.is_table_free(self, table: Int, now: Int) -> Bool {
  @treated.all(((visitor, at, used)) => used != table or at + visitor.pace.vaccination <= now)
}

// The only table that may use this vial, if it isn't shared by now.
fn Auditor.owner(self, vial: Vial, now: Int) -> Int? {
  if @plan.rules[0].share_vials is :from(time) and time.minute <= now { none } else { vial.table }
}

fn Auditor.is_usable(self, vial: Vial, now: Int) -> Bool {
  opened_at = vial.opened_at else return false
  if @owner(vial, now) is some(table) and not @is_table_free(table, now) { return false }
  vial.doses > 0
    and opened_at + @plan.products[vial.product].vial.prepare_minutes <= now
    and now + @plan.minutes.vaccination * 3 / 2 <= @expiry(vial)
}

fn Auditor.open_vials(self, product: Int) -> List<Vial> {
  @vials.filter(vial => vial.product == product and vial.opened_at is not none and vial.doses > 0)
}

fn Auditor.open_doses(self, product: Int) -> Int { @open_vials(product).sum(vial => vial.doses) }

// The people who are waiting for a product, apart from those from the standby list.
fn Auditor.in_line(self, product: Int) -> Int {
  @present.count(each => each.visitor.product == product and each.visitor.origin != :standby)
}

fn Auditor.is_covered(self, product: Int) -> Bool { @in_line(product) <= @open_doses(product) }

pub fn Auditor.has_free_chair(self, now: Int) -> Bool {
  seated = @treated.count(((visitor, at, _)) => {
    now < at + visitor.pace.vaccination + @plan.minutes.observation
  })

  seated + @helped.size < @plan.chairs
}

// The diary doesn't tell of check-in, so the auditor works the desks itself. Nobody waits for a
// desk unless there's someone at every one.
fn Auditor.check_in(edit self, now: Int) {
  while @present.find_where(each => each.checked_in_at is none) is some(next) {
    at_desks = @present.count(each => each.checked_in_at is some(minute) and now < minute)
    if at_desks == @plan.staff.check_in { return }
    @present[next].checked_in_at = now + @present[next].visitor.pace.check_in
  }
}

// Whose turn it is, or none if nobody could be vaccinated now.
fn Auditor.next_to_serve(self, now: Int) -> Visitor? {
  checked_in = @present.filter(each => each.checked_in_at is some(minute) and minute <= now)
  if checked_in.is_empty() or not @has_free_chair(now) { return none }
  if not any table in 0..@plan.staff.vaccinators { @is_table_free(table, now) } { return none }

  in_stock = Set.of(@vials.filter(vial => @is_usable(vial, now)).map(vial => vial.product))
  ready = checked_in.map(each => each.visitor).filter(visitor => in_stock.has(visitor.product))
  ready.first_where(visitor => visitor.origin != :standby)
    else ready.first_where(visitor => @in_line(visitor.product) == 0)
}

fn Auditor.has_run_out(self, product: Int) -> Bool {
  vials = @vials.filter(vial => vial.product == product)
  vials.size == @plan.products[product].vials and vials.all(vial => vial.doses == 0)
}

// Why this person has to leave now, or none if they stay.
fn Auditor.due_refusal(self, waiting: Waiting, now: Int) -> Refusal? {
  visitor = waiting.visitor
  was_asked = @asked.has(visitor.number)
  if now == @plan.hours.closes.minute {
    return if was_asked { :too_few } else { :closed }
  }

  if @has_run_out(visitor.product) { return :no_dose }
  if visitor.origin is :standby and @open_doses(visitor.product) == 0 {
    if @due[visitor.product] == 0 and not @held_back[visitor.product] { return :no_dose }
  }

  if waiting.checked_in_at is some(minute) and minute > now { return none }
  if now < visitor.arrives_at + visitor.pace.patience { return none }
  if was_asked { :too_few } else { :gave_up }
}

// Why this vial has to be thrown away now, or none if it's kept.
fn Auditor.due_discard(self, vial: Vial, now: Int) -> Reason? {
  if vial.doses == 0 { return none }
  is_open = vial.opened_at is not none
  if now == @plan.hours.closes.minute {
    if is_open { return :left_open }
    return if @expiry(vial) < @plan.hours.opens.minute + 24 * 60 { :unopened } else { none }
  }

  minutes_left = @expiry(vial) - now - @plan.minutes.vaccination * 3 / 2
  if is_open {
    return if minutes_left < 0 { :expired } else { none }
  }

  if minutes_left < @plan.products[vial.product].vial.prepare_minutes { :unopened } else { none }
}

fn Waste.book(edit self, discard: Discard) {
  match discard.reason {
    :expired => @expired += discard.doses
    :left_open => @left_open += discard.doses
    :unopened => @unopened += discard.doses
  }
}

fn Auditor.waste(self, product: Int) -> Waste {
  var waste = Waste {}
  for (from, discard) in @discarded {
    if from == product { waste.book(discard) }
  }

  waste
}

fn Auditor.leave(edit self, visitor: Visitor) -> ignorable Waiting {
  place = @present.find_where(each => each.visitor == visitor)
  @present.remove(place else panic("that visitor isn't in the hall"))
}

fn Auditor.end_journey(edit self, visitor: Visitor) {
  _ = @on_the_way.remove(@on_the_way.find(visitor) else panic("that visitor isn't on the way"))
}

fn Auditor.check_shot(edit self, now: Int, visitor: Visitor, shot: Shot) {
  expect visitor.arrives_at + visitor.pace.check_in <= now < @plan.hours.closes.minute
  expect now <= visitor.arrives_at + visitor.pace.patience + visitor.pace.check_in
  table = shot.table else panic("a visitor needs a table")
  expect table < @plan.staff.vaccinators and @is_table_free(table, now)
  expect @has_free_chair(now)
  expect @next_to_serve(now) == visitor

  used = @vial(visitor.product, shot.vial.number)
  expect @is_usable(used, now) and now + visitor.pace.vaccination <= @expiry(used)
  if @owner(used, now) is some(owner) { expect table == owner }
  for other in @vials {
    if other.product == used.product and @is_usable(other, now) {
      expect @expiry(used) <= @expiry(other)
    }
  }

  @vial(visitor.product, shot.vial.number).doses -= 1
  @treated.push((visitor, now, table))
  @leave(visitor)

  // Someone from the standby list goes ahead of nobody else who is in line for their product.
  if visitor.origin is :standby { expect @in_line(visitor.product) == 0 }
}

// The open vials that are drawn up, and in date for the whole minute of closing.
fn Auditor.leftovers(self, product: Int) -> List<Vial> {
  closes = @plan.hours.closes.minute
  delay = @plan.products[product].vial.prepare_minutes
  @open_vials(product).filter(vial => {
    vial.opened_at is some(at) and at + delay <= closes and closes < @expiry(vial)
  })
}

pub fn Auditor.helpers_given(self, product: Int) -> Int { @helped.count(each => each == product) }

// The product of the helper whose turn it is at closing, or none if no more can have a dose.
fn Auditor.next_to_help(self) -> Int? {
  if not @plan.rules[0].leftovers_to_helpers { return none }
  if not @has_free_chair(@plan.hours.closes.minute) { return none }
  for index, product in @plan.products {
    if @helpers_given(index) < product.helpers and not @leftovers(index).is_empty() { return index }
  }

  none
}

fn Auditor.check_helper(edit self, now: Int, product: Int, shot: Shot) {
  expect now == @plan.hours.closes.minute and @next_to_help() == product and shot.table is none
  expect @leftovers(product).min_by(vial => @expiry(vial))?.number == shot.vial.number
  @vial(product, shot.vial.number).doses -= 1
  @helped.push(product)
}

// The people who are expected after `now` and by `last`, counted one appointment at a time.
fn Auditor.forecast(self, product: Int, now: Int, last: Int) -> Int {
  var thousandths = 0
  for Wave { from, until, people } in @plan.products[product].bookings {
    for slot in 0..people {
      appointment = from.minute + slot * (until.minute - from.minute) / people
      if now < appointment <= last { thousandths += 1000 - 10 * @plan.no_show_percent }
    }
  }

  for Wave { from, until, people } in @plan.products[product].walk_ins {
    overlap = min(last + 1, until.minute) - max(now + 1, from.minute)
    if overlap > 0 {
      thousandths += 1000 * people * overlap / (until.minute - from.minute)
    }
  }

  thousandths.ceil_div(1000)
}

fn Auditor.is_shared(self, now: Int) -> Bool {
  match @plan.rules[0].share_vials {
    :always => true
    :never => false
    :from(time) => time.minute <= now
  }
}

fn Auditor.doses_by_table(self, product: Int) -> List<Int> {
  vials = @open_vials(product)
  List.filled_by(@plan.staff.vaccinators, table => {
    vials.sum(vial => if vial.table == table { vial.doses } else { 0 })
  })
}

// The staff's estimate of how many people the hall could take within so many minutes.
fn Auditor.room(self, now: Int, minutes: Int) -> Int {
  span = min(minutes, @plan.hours.closes.minute - now)
  visit = @plan.minutes.vaccination
  by_tables = @plan.staff.vaccinators * (span.ceil_div(visit) + 1)
  by_chairs = @plan.chairs * (span.ceil_div(visit + @plan.minutes.observation) + 1)
  min(by_tables, by_chairs)
}

// How many more vials the rule wants open, for a step that takes `delay` and looks so far `ahead`.
fn Auditor.shortage(self, product: Int, now: Int, delay: Int, ahead: Int) -> Int {
  if now + delay >= @plan.hours.closes.minute { return 0 }
  people = min(@in_line(product) + @forecast(product, now, now + ahead), @room(now, delay + ahead))

  var vials = 0
  while @open_doses(product) + vials * @plan.products[product].vial.doses < people { vials += 1 }
  if @is_shared(now) { return vials }

  supplied = @doses_by_table(product).count(doses => doses > 0)
  max(vials, min(people, @plan.staff.vaccinators) - supplied)
}

fn Auditor.sealed_vials(self, product: Int) -> List<Vial> {
  @vials.filter(vial => vial.product == product and vial.opened_at is none and vial.doses > 0)
}

fn Auditor.last_minute(self, vial: Vial) -> Int {
  @expiry(vial) - @plan.minutes.vaccination * 3 / 2
}

// The most new vials that any one of these calls for, because it's ending.
fn Auditor.replacements(self, vials: [Vial], now: Int, delay: Int, ahead: Int) -> Int {
  if now + delay >= @plan.hours.closes.minute { return 0 }

  var wanted = 0
  for vial in vials {
    last = @last_minute(vial)
    if now + delay <= last { continue }
    too_late = @forecast(vial.product, max(now, last - @plan.minutes.check_in), now + ahead)
    people = min(too_late, @room(now, delay + ahead))
    doses = vials.filter(other => @last_minute(other) > last).sum(other => other.doses)
    while doses + wanted * @plan.products[vial.product].vial.doses < people { wanted += 1 }
  }

  wanted
}

fn Auditor.is_thaw_due(self, product: Int, now: Int) -> Bool {
  Product { vials, vial, .. } = @plan.products[product]
  delay = vial.thaw_minutes + vial.prepare_minutes
  ahead = @plan.rules[0].thaw_ahead_minutes
  sealed = @sealed_vials(product)
  @vials.count(each => each.product == product) < vials
    and (sealed.size < @shortage(product, now, delay, ahead)
      or @replacements(@open_vials(product) + sealed, now, delay, ahead) > 0)
}

fn Auditor.keeps_last_vials(self, now: Int) -> Bool {
  @plan.rules[0].last_vials is some(setting) and setting.from.minute <= now
}

fn Auditor.thawed_vials(self, product: Int, now: Int) -> List<Vial> {
  @sealed_vials(product).filter(vial => vial.thawed_at <= now)
}

// The booked people and walk-ins who are left over when so many doses are counted off.
fn Auditor.uncovered(self, product: Int, doses: Int) -> List<Visitor> {
  var left_over = List<Visitor>(), to_count = doses
  for Waiting { visitor, .. } in @present {
    if visitor.product != product or visitor.origin is :standby { continue }
    if to_count > 0 { to_count -= 1 } else { left_over.push(visitor) }
  }

  left_over
}

fn Auditor.takers(self, product: Int, doses: Int) -> Int {
  @present.count(each => each.visitor.product == product)
    + @on_the_way.count(visitor => visitor.product == product)
    - doses
}

fn Auditor.minimum(self, product: Int) -> Int {
  setting = @plan.rules[0].last_vials else panic("the rule has no minimum")
  min(setting.min_people, @plan.products[product].vial.doses)
}

// Whether a thawed vial lacks nothing but perhaps a reason, with so many doses open.
fn Auditor.is_wanted(self, product: Int, now: Int, doses: Int) -> Bool {
  delay = @plan.products[product].vial.prepare_minutes
  not @uncovered(product, doses).is_empty()
    and now + delay < @plan.hours.closes.minute
    and doses < @room(now, delay + @plan.rules[0].open_ahead_minutes)
}

fn Auditor.has_reason(self, vial: Vial, doses: Int) -> Bool {
  @takers(vial.product, doses) >= @minimum(vial.product)
    or @uncovered(vial.product, doses).any(visitor => visitor.origin is :booked)
    or @expiry(vial) < @plan.hours.opens.minute + 24 * 60
}

// Tries each thawed vial in turn, as if those before it were open.
fn Auditor.last_vials_due(self, product: Int, now: Int) -> Int {
  var due = 0, doses = @open_doses(product)
  for vial in @thawed_vials(product, now) {
    if not @is_wanted(product, now, doses) or not @has_reason(vial, doses) { break }
    due += 1
    doses += vial.doses
  }

  due
}

fn Auditor.is_held_back(self, product: Int, now: Int) -> Bool {
  if not @keeps_last_vials(now) { return false }
  vial = @thawed_vials(product, now).first() else return false
  @is_wanted(product, now, @open_doses(product)) and not @has_reason(vial, @open_doses(product))
}

fn Auditor.next_to_ask(self) -> Visitor? {
  @present.map(each => each.visitor).first_where(visitor => {
    @held_back[visitor.product]
      and not @asked.has(visitor.number)
      and @uncovered(visitor.product, @open_doses(visitor.product)).has(visitor)
  })
}

// How many more vials the rule wants open, or 0 if none has thawed.
fn Auditor.due_to_open(self, product: Int, now: Int) -> Int {
  if @sealed_vials(product).all(vial => now < vial.thawed_at) { return 0 }
  if @keeps_last_vials(now) { return @last_vials_due(product, now) }
  delay = @plan.products[product].vial.prepare_minutes
  ahead = @plan.rules[0].open_ahead_minutes
  max(@shortage(product, now, delay, ahead), @replacements(@open_vials(product), now, delay, ahead))
}

// The product that a preparer has to take now, or none if they're all busy or have nothing to do.
fn Auditor.next_to_open(self, now: Int) -> Int? {
  being_prepared = @vials.count(vial => {
    vial.opened_at is some(at) and now < at + @plan.products[vial.product].vial.prepare_minutes
  })

  if being_prepared >= @plan.staff.preparers { return none }

  for is_covered in [false, true] {
    var neediest: Int? = none, most = 0
    for product in 0..@plan.products.size {
      if @is_covered(product) != is_covered { continue }
      short = @due_to_open(product, now)
      if short > most {
        neediest = product
        most = short
      }
    }

    if neediest is not none { return neediest }
  }

  none
}

fn Auditor.check_opening(edit self, now: Int, product: Int, opened: OpenVial) {
  expect @next_to_open(now) == product

  // The forecast comes after everyone who is waiting for a vial.
  if @is_covered(product) {
    expect every other in 0..@plan.products.size {
      @is_covered(other) or @due_to_open(other, now) == 0
    }
  }

  expect @sealed_vials(product).first()?.number == opened.number
  expect (opened.table is none) == @is_shared(now)
  if opened.table is some(table) {
    expect @doses_by_table(product).find_min_by(doses => doses) == table
  }

  edit vial = @vial(product, opened.number)
  expect vial.opened_at is none and vial.doses > 0 and vial.thawed_at <= now
  vial.opened_at = now
  vial.table = opened.table
}

// Whether a vial is held back for more takers, whom the list could still bring in time.
fn Auditor.can_make_up_number(self, product: Int, now: Int, at_table: Int) -> Bool {
  if not @held_back[product] { return false }
  takers = @takers(product, @open_doses(product))
  uncalled = @crowd.standby[product].count(person => not @called.has(person.number))
  vial = Vial { ..@thawed_vials(product, now)[0], opened_at: now + 1 }
  takers < @minimum(product) <= takers + uncalled
    and now + 1 + @plan.products[product].vial.prepare_minutes < @plan.hours.closes.minute
    and at_table <= @last_minute(vial)
}

// Whether a table's vial is kept for its own people, since the stock couldn't stand another
// opening.
fn Auditor.is_kept_from_list(self, vial: Vial, now: Int) -> Bool {
  if @is_shared(now) or @keeps_last_vials(now) { return false }
  by_then = @forecast(vial.product, now, @last_minute(vial))
  afterward = @forecast(vial.product, @last_minute(vial), 24 * 60)
  if by_then == 0 or afterward == 0 { return false }

  product = @plan.products[vial.product]
  frozen = product.vials - @vials.count(each => each.product == vial.product)
  unopened = frozen + @sealed_vials(vial.product).size
  (unopened - @plan.staff.vaccinators) * product.vial.doses < afterward
}

// Hands out the open doses one by one, each to someone who would come in time for it, and counts
// those that are left for a list whose people would be ready at `at_table`.
fn Auditor.spare_doses(self, product: Int, now: Int, at_table: Int) -> Int {
  var taken = 0, spare = 0
  for vial in @open_vials(product).sorted_by(vial => @expiry(vial)) {
    is_in_reach = at_table <= @last_minute(vial)
    takers = if is_in_reach {
      @in_line(product) + @forecast(product, now, @last_minute(vial))
    } else {
      @forecast(product, now, @last_minute(vial) - @plan.minutes.check_in)
    }

    is_offered = is_in_reach and not @is_kept_from_list(vial, now)
    for _ in 0..vial.doses {
      if taken < takers { taken += 1 } else if is_offered { spare += 1 }
    }
  }

  spare
}

// Who has to be called now for this product, or none if there's no room or no dose for them.
fn Auditor.next_to_call(self, product: Int, now: Int) -> StandbyPerson? {
  from = try @plan.rules[0].call_standby_from
  list = try @plan.products[product].standby
  at_table = now + list.travel_minutes + @plan.minutes.check_in
  if now < max(from.minute, @plan.hours.opens.minute) { return none }
  if at_table >= @plan.hours.closes.minute { return none }
  if @present.size + @on_the_way.size >= @plan.chairs { return none }

  promised = @takers(product, 0) - @in_line(product)
  has_spare = @spare_doses(product, now, at_table) > promised
  if not has_spare and not @can_make_up_number(product, now, at_table) { return none }
  @crowd.standby[product].first_where(person => not @called.has(person.number))
}

fn Auditor.check_call(edit self, now: Int, product: Size, number: Int, accepts: Bool) {
  expect @plan.rules[0].call_standby_from is some(time) and time.minute <= now
  expect not @called.has(number)
  expect every earlier in 0..product { @next_to_call(earlier, now) is none }

  person = @next_to_call(product, now) else panic("no call is due")
  expect person.number == number and person.accepts == accepts
  @called.add(number)
  if accepts {
    arrives_at = now + person.travel
    @on_the_way.push(Visitor { number, product, origin: :standby, arrives_at, pace: person.pace })
  }
}

fn Auditor.check(edit self, event: Event) {
  match event.action {
    :thawed(product, vial) => {
      expect @is_thaw_due(product, event.at)
      kind = @plan.products[product].vial
      thawed_at = event.at + kind.thaw_minutes
      @vials.push(Vial { product, number: vial.number, thawed_at, doses: kind.doses })
      expect @vials.count(each => each.product == product) <= @plan.products[product].vials
    }
    :opened(product, vial) => @check_opening(event.at, product, vial)
    :discarded(product, discard) => {
      expect @due_discard(@vial(product, discard.vial), event.at) == discard.reason
      expect replace(edit @vial(product, discard.vial).doses, 0) == discard.doses
      @discarded.push((product, discard))
    }
    :called(product, number, accepts) => @check_call(event.at, product, number, accepts)
    :arrived(visitor) => {
      expect event.at == visitor.arrives_at and event.at >= @plan.hours.opens.minute
      if visitor.origin is :standby { @end_journey(visitor) } else { @arrivals.push(visitor) }
      @present.push(Waiting { visitor })
    }
    :asked_to_wait(visitor) => {
      expect @next_to_ask() == visitor and visitor.origin is :walk_in
      @asked.add(visitor.number)
    }
    :vaccinated(visitor, shot) => @check_shot(event.at, visitor, shot)
    :helper_vaccinated(product, shot) => @check_helper(event.at, product, shot)
    :turned_away(visitor, refusal) => {
      if visitor.arrives_at >= @plan.hours.closes.minute {
        expect event.at == @plan.hours.closes.minute and refusal == :closed
        @end_journey(visitor)
      } else {
        waiting = @leave(visitor)
        expect @due_refusal(waiting, event.at) == refusal
      }
    }
  }
}

// Checks that a stage has left nothing undone.
fn Auditor.finish(edit self, stage: Stage, now: Int) {
  match stage {
    :discards => expect @vials.all(vial => @due_discard(vial, now) is none)
    :arrivals => @check_in(now)
    :shots => expect @next_to_serve(now) is none
    :refusals => expect @present.all(waiting => {
      waiting.visitor.origin is :standby or @due_refusal(waiting, now) is none
    })
    :thawing => for product in 0..@plan.products.size { expect not @is_thaw_due(product, now) }
    :opening => {
      expect @next_to_open(now) is none
      @due = List.filled_by(@plan.products.size, product => @due_to_open(product, now))
      @held_back = List.filled_by(@plan.products.size, product => @is_held_back(product, now))
    }
    :asking => expect @next_to_ask() is none
    :standby_refusals => expect @present.all(waiting => @due_refusal(waiting, now) is none)
    :calls => for product in 0..@plan.products.size { expect @next_to_call(product, now) is none }
  }
}

// Goes through every minute, since something may be due in one when nothing was recorded.
fn Auditor.replay(edit self, day: Day) {
  var events = Deque.of(day.events)
  for now in @plan.hours.setup.minute..@plan.hours.closes.minute {
    for stage in Stage.all {
      while events.first() is some(next) and next.at == now and stage_of(next.action) == stage {
        @check(events.remove(0))
      }

      @finish(stage, now)
    }

    @check_in(now)
  }

  for event in events {
    expect event.at == @plan.hours.closes.minute
    match stage_of(event.action) {
      :refusals | :standby_refusals => {}
      :shots => expect @present.is_empty() and @on_the_way.is_empty()
      :discards => expect @next_to_help() is none
      else => panic("that doesn't happen at closing")
    }

    @check(event)
  }
}

// Fails the test if the day breaks a rule, and otherwise returns the books.
pub fn audit(plan: Plan, crowd: Crowd, day: Day) -> ignorable Auditor {
  var auditor = Auditor { plan, crowd }
  expect day.events.map(event => event.at).is_sorted()
  auditor.replay(day)
  expect auditor.arrivals == crowd.visitors and auditor.present.is_empty()
  expect auditor.on_the_way.is_empty()

  for index, product in plan.products {
    vials = auditor.vials.filter(vial => vial.product == index)
    kept = vials.filter(vial => vial.doses > 0)
    expect kept.all(vial => vial.opened_at is none)
    expect kept.all(vial => auditor.expiry(vial) >= plan.hours.opens.minute + 24 * 60)

    stock = day.stocks[index]
    treated = auditor.treated.count(((visitor, _, _)) => visitor.product == index)
    expect stock.given == treated + auditor.helpers_given(index)
    expect stock.waste == auditor.waste(index)
    expect stock.doses_left() == (product.vials - vials.size + kept.size) * product.vial.doses
    expect stock.given + stock.waste.total() + stock.doses_left()
      == product.vials * product.vial.doses
  }

  auditor
}

fn Day.turned_away(self) -> List<(Visitor, Refusal)> {
  @events.filter_map(event => {
    if event.action is :turned_away(visitor, why) { some((visitor, why)) } else { none }
  })
}

fn Day.doses_discarded(self) -> Int {
  @events.sum(event => if event.action is :discarded(_, discard) { discard.doses } else { 0 })
}

// What the report has to say of these days, from the auditor's books and the events that it passed.
pub fn expected_summary(plan: Plan, crowds: [Crowd], days: [Day]) -> Summary {
  var waits = Waits {}, standby = Standby {}
  var doses = plan.products.map(product => {
    Doses { in_stock: crowds.size * product.vials * product.vial.doses }
  })

  for index, crowd in crowds {
    auditor = audit(plan, crowd, days[index])
    standby.called += auditor.called.size
    for (visitor, at, _) in auditor.treated {
      waits.people[at - visitor.arrives_at] += 1
      doses[visitor.product].given += 1
      doses[visitor.product].in_stock -= 1
      if visitor.origin is :standby { standby.vaccinated += 1 }
    }

    for product in auditor.helped {
      doses[product].given += 1
      doses[product].in_stock -= 1
    }

    for (product, discard) in auditor.discarded {
      doses[product].waste.book(discard)
      doses[product].in_stock -= discard.doses
    }
  }

  refusals = days.flat_map(day => day.turned_away())
  standby.turned_away = refusals.count(((visitor, _)) => visitor.origin is :standby)
  Summary {
    rule: plan.rules[0].name,
    doses,
    waits,
    turned_away: TurnedAway {
      gave_up: refusals.count(((_, why)) => why is :gave_up),
      no_dose: refusals.count(((_, why)) => why is :no_dose),
      too_few: refusals.count(((_, why)) => why is :too_few),
      closed: refusals.count(((_, why)) => why is :closed),
      booked: refusals.count(((visitor, _)) => visitor.origin is :booked),
    },
    standby,
    most_turned_away: days.map(day => day.turned_away().size).max() else 0,
    most_discarded: days.map(day => day.doses_discarded()).max() else 0,
  }
}
