// Calling the standby lists, and sending their people home.
part of hall

// The people from a product's standby list who are in line or on their way.
fn Hall.promised(self, product: Int) -> Int {
  claim result + people_needing(@line, product)
    == @line.count(guest => guest.visitor.product == product)
      + @on_the_way.count(visitor => visitor.product == product)

  @on_the_way.count(visitor => visitor.product == product)
    + @line.count(guest => guest.visitor.product == product and guest.visitor.is_standby())
}

// No vial is opened for the standby list alone, but they wait for one that's due to be opened for
// others, or is held back.
fn Hall.send_standby_home(edit self, held_back: [Size]) {
  if not @line.any(guest => guest.visitor.is_standby()) { return }

  var has_run_out = List<Bool>()
  for product, shortage in @shortages() {
    has_run_out.push(
      @stocks[product].opened.is_empty() and shortage.vials == 0 and not held_back.has(product)
    )
  }

  @turn_away(from_standby: true, has_run_out)
}

// Whether the people in line and on their way, for any product, would leave a chair over.
fn Hall.has_room(self) -> Bool { @line.size + @on_the_way.size < @plan.chairs }

// Calls down each list until someone is coming for every spare dose, or enough are for a vial
// that's held back, or there's no more room. A product that's held back has no spare dose.
fn Hall.call_standby(edit self, held_back: [Size]) {
  proved require @waiting_only_on_record() <= 0

  if not @rule.calls_at(@now) or @now < @plan.hours.opens.minute { return }

  for product, outlook in outlooks(@plan, @line, @now) {
    invariant @keeps_track(old self)

    var wanted = if held_back.has(product) and @demand(product) is some(demand) {
      outlook.takers_to_call(@stocks[product], demand)
    } else {
      outlook.spare_doses(@rule, @stocks[product], @promised(product))
    }

    while wanted > 0 and @has_room() {
      invariant @keeps_track(old self)

      if held_back.has(product) and @to_call[product].size < wanted { break }
      Volunteer { number, accepts, travel, pace } = @to_call[product].pop_front() else break
      record(edit @events, @now, :called(product, number, accepts))
      if accepts {
        @on_the_way.push(Visitor {
          number,
          product,
          origin: :standby,
          arrives_at: @now + travel,
          pace,
        })

        wanted -= 1
      }
    }
  }
}
