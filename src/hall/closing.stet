// Closing: the last visitors are turned away, helpers have their turn, and leftovers are discarded.
part of hall

fn Hall.close(edit self) {
  proved require @now == @plan.hours.closes.minute and has_no_helpers(@events)

  claim is_one_per_helper(@events, @plan, @rule)
  claim @line.is_empty() and @on_the_way.is_empty()
  claim every stock in @stocks { stock.opened.is_empty() }

  for done, visitor in replace(edit @on_the_way, []) {
    // This keeps the proof quick.
    invariant @keeps_track_with(old self, (old @on_the_way)[done..], [])

    record(edit @events, @now, :turned_away(visitor, :closed))
  }

  for done, guest in replace(edit @line, []) {
    invariant @keeps_track_with(old self, [], (old @line)[done..])

    record(edit @events, @now, :turned_away(guest.visitor, guest.too_few_or(:closed)))
  }

  @vaccinate_helpers()
  for product in 0..@stocks.size {
    discards = @stocks[product].close(reopening: @plan.hours.reopening())
    record_discards(edit @events, @now, product, discards)
  }
}

spec fn has_no_helpers(events: [Event]) -> Bool {
  every event in events { event.action is not :helper_vaccinated(_, _) }
}

// Whether the doses that went to helpers are at most one each, and none unless the rule says so.
spec fn is_one_per_helper(events: [Event], plan: Plan, rule: Rule) -> Bool {
  every index, product in plan.products {
    doses_to_helpers(events, index) <= if rule.leftovers_to_helpers { product.helpers } else { 0 }
  }
}

// Gives each helper a leftover dose, while there are doses in date and chairs free.
fn Hall.vaccinate_helpers(edit self) {
  // No visitor can lose a dose to a helper, since the hall has closed and they've all left.
  proved require @now == @plan.hours.closes.minute and @line.is_empty() and @on_the_way.is_empty()
  proved require has_no_helpers(@events)

  claim is_one_per_helper(@events, @plan, @rule)
  claim if not @rule.leftovers_to_helpers { identical(self, old self) }

  // Only doses that were open are given.
  claim every product, stock in @stocks {
    before = (old @stocks)[product]
    stock.sealed == before.sealed and stock.frozen == before.frozen and stock.waste == before.waste
  }

  if not @rule.leftovers_to_helpers { return }

  for product in 0..@stocks.size {
    invariant @keeps_track(old self)
    invariant is_one_per_helper(@events, @plan, @rule)
    invariant every later in product..@stocks.size { doses_to_helpers(@events, later) == 0 }

    for helped in 0..@plan.products[product].helpers {
      invariant @keeps_track(old self)
      invariant is_one_per_helper(@events, @plan, @rule)
      invariant every later in product + 1..@stocks.size { doses_to_helpers(@events, later) == 0 }
      invariant doses_to_helpers(@events, product) == helped

      shot = @clinic.vaccinate_helper(edit @stocks[product], @now) else break
      prove shows_times(@events, product, shot.kind, shot.vial)
      record(edit @events, @now, :helper_vaccinated(product, shot))
    }
  }
}
