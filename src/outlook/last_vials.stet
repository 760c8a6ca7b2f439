// Which vials are opened or held back, from a rule's time for the last vials.
part of outlook

// What else staff go by, once a rule keeps a product's last vials sealed.
pub data LastVialDemand {
  min_people: Positive,
  promised: Int,         // people from the standby list, in line or on their way
  to_last_booking: Int,  // the others in line, as far back as the last who is booked
}

// How many more takers would reach the minimum. It's 0 or less once they do.
fn Outlook.takers_short(self, stock: Stock, demand: LastVialDemand) -> Int {
  min(demand.min_people, stock.kind.doses) - (@in_line + demand.promised - stock.open_doses())
}

// How many thawed vials would be due in turn, if none needed a reason.
fn Outlook.vials_for_line(self, rule: Rule, stock: Stock) -> Int {
  delay = stock.kind.prepare_minutes
  if @now + delay >= @plan.hours.closes.minute { return 0 }

  people = min(@in_line, @capacity_within(delay + rule.open_ahead_minutes))
  thawed = stock.sealed.count(vial => vial.thawed_at <= @now)
  min(max(people - stock.open_doses(), 0).ceil_div(stock.kind.doses), thawed)
}

// The sealed vials that wouldn't keep until the next day's opening.
pub spec fn vials_lost_overnight(plan: Plan, stock: Stock) -> Int {
  stock.sealed.count(vial => {
    vial.thawed_at + stock.kind.keeps_thawed_minutes < plan.hours.opens.minute + 24 * 60
  })
}

// Whether a thawed vial would be due, once so many older ones were open.
spec fn Outlook.is_due_after(
  self,
  older: Int,
  rule: Rule,
  stock: Stock,
  demand: LastVialDemand,
) -> Bool {
  doses = stock.opened.sum(vial => vial.doses) + older * stock.kind.doses
  older < stock.sealed.count(vial => vial.thawed_at <= @now)
    and doses < @in_line
    and @now + stock.kind.prepare_minutes < @plan.hours.closes.minute
    and doses < room_within(@plan, @now, stock.kind.prepare_minutes + rule.open_ahead_minutes)
    and (@in_line + demand.promised - doses >= min(demand.min_people, stock.kind.doses)
      or doses < demand.to_last_booking
      or older < vials_lost_overnight(@plan, stock))
}

// This takes the place of `vials_to_open`, from the rule's time for the last vials.
pub fn Outlook.last_vials_to_open(self, rule: Rule, stock: Stock, demand: LastVialDemand) -> Int {
  // It's exactly as many as would be due in turn.
  claim result >= 0 and not @is_due_after(result, rule, stock, demand)
  claim if result > 0 { @is_due_after(result - 1, rule, stock, demand) }
  claim every older in 0..result { @is_due_after(older, rule, stock, demand) } by {
    prove older * stock.kind.doses <= (result - 1) * stock.kind.doses
  }

  // Each reason holds for so many vials and then no more, since the oldest are opened first.
  for_takers = max(1 - @takers_short(stock, demand), 0).ceil_div(stock.kind.doses)
  for_bookings = max(demand.to_last_booking - stock.open_doses(), 0).ceil_div(stock.kind.doses)
  lost_anyway = stock.sealed.count(vial => vial.use_by(stock.kind) < @plan.hours.reopening())
  min(@vials_for_line(rule, stock), max(max(for_takers, for_bookings), lost_anyway))
}

// Whether all that the next thawed vial lacks is a reason to open it.
pub fn Outlook.holds_back(self, rule: Rule, stock: Stock, demand: LastVialDemand) -> Bool {
  claim if result { demand.to_last_booking <= stock.open_doses() }

  @vials_for_line(rule, stock) > 0 and @last_vials_to_open(rule, stock, demand) == 0
}
