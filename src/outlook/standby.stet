// How many people staff want from a standby list, for a vial that's held back or for spare doses.
part of outlook

// When someone who is called now would have checked in, on average. It's none if that's too late.
fn Outlook.standby_at_table(self) -> Int? {
  list = try @product.standby
  at_table = @now + list.travel_minutes + @plan.minutes.check_in
  if at_table < @plan.hours.closes.minute { at_table } else { none }
}

// How many people have to accept a call for a vial that's held back, or 0 if they'd be too late
// for it. The soonest that it could be opened is next minute.
pub fn Outlook.takers_to_call(self, stock: Stock, demand: LastVialDemand) -> Int {
  at_table = @standby_at_table() else return 0
  next = stock.sealed.min_by(vial => vial.thawed_at) else panic("a vial is held back")
  vial = next.opened(stock.kind, @now + 1)
  if vial.ready_at(stock.kind) >= @plan.hours.closes.minute { return 0 }
  if @last_minute(vial.use_by(stock.kind)) < at_table { return 0 }
  @takers_short(stock, demand)
}

// Whether the leftovers of a vial with this last minute are kept from the list. If the list emptied
// it, its table would open another for the people who come by then, out of the stock that those who
// come later need.
fn Outlook.keeps_leftovers(self, rule: Rule, stock: Stock, last_minute: Int) -> Bool {
  if rule.shares_at(@now) or rule.min_people_at(@now) is not none { return false }

  vials_over = max(stock.frozen + stock.sealed.size - @plan.staff.vaccinators, 0)
  @expected_between(last_minute + 1, @plan.hours.closes.minute) > vials_over * stock.kind.doses
    and @expected_within(last_minute - @now) > 0
}

// The open doses that someone who is called now could reach in time, and that nobody else is
// expected to need. `promised` counts those who have accepted a call and are still to be served.
pub fn Outlook.spare_doses(self, rule: Rule, stock: Stock, promised: Int) -> Int {
  at_table = @standby_at_table() else return 0

  // People are counted off against the vials, and each covers only those who come in time for it.
  var covered = 0, spare = 0
  for vial in stock.opened.sorted_by(vial => vial.use_by(stock.kind)) {
    last_minute = @last_minute(vial.use_by(stock.kind))
    if last_minute < at_table {
      // The list couldn't reach this one, but no later dose is held for those whom it will serve.
      in_time = @expected_within(last_minute - @plan.minutes.check_in - @now)
      covered = min(in_time, covered + vial.doses)
      continue
    }

    needed = min(@in_line + @expected_within(last_minute - @now) - covered, vial.doses)
    covered += needed
    if needed < vial.doses and not @keeps_leftovers(rule, stock, last_minute) {
      spare += vial.doses - needed
    }
  }

  max(spare - promised, 0)
}
