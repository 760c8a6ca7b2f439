// Calling the standby lists, and sending their people home.
part of hall

// The people from a product's standby list who are in line or on their way.
fn Hall.promised(self, product: Int) -> Int {
  claim result + people_needing(@line, product)
    == @line.count(guest => guest.visitor.product == product)
      + @on_the_way.count(visitor => visitor.product == product)

  @on_the_way.count(visitor => visitor.product == product)
    + @line.count(guest => guest.visitor.product == product and guest.visitor.is_standby())
}

// No vial is opened for the standby list alone, but they wait for one that's due to be opened for
// others, or is held back.
fn Hall.send_standby_home(edit self, min_people: Positive?, held_back: [HeldBack]) {
  proved require min_people == @rule.min_people_at(@now)

  if not @line.any(guest => guest.visitor.is_standby()) { return }

  var has_run_out = List<Bool>()
  for product, shortage in @shortages(min_people) {
    is_awaited = shortage.vials > 0 or is_held_back(held_back, product)
    has_run_out.push(@stocks[product].opened.is_empty() and not is_awaited)
  }

  @turn_away(from_standby: true, has_run_out)
}

// Whether the people in line and on their way, for any product, would leave a chair over.
fn Hall.has_room(self) -> Bool { @line.size + @on_the_way.size < @plan.chairs }

// A list is called for a vial that's held back, or else for spare doses. A product that's held back
// has no spare dose.
fn Hall.call_standby(edit self, held_back: [HeldBack]) {
  proved require @waiting_only_on_record() <= 0

  if not @rule.calls_at(@now) or @now < @plan.hours.opens.minute { return }

  for product, outlook in outlooks(@plan, @line, @now) {
    if held_back.first_where(held => held.product == product) is some(held) {
      demand = @last_vial_demand(product, held.min_people)
      @make_up_number(product, outlook.takers_to_call(@stocks[product], demand))
    } else {
      @offer_spare_doses(product, outlook.spare_doses(@rule, @stocks[product], @promised(product)))
    }
  }
}

// Calls until so many people have accepted, unless the rest of the list would be too few.
fn Hall.make_up_number(edit self, product: Size, takers: Int) {
  proved require @waiting_only_on_record() <= 0

  var wanted = takers
  while 0 < wanted <= @to_call[product].size and @has_room() {
    if @call_next(product) { wanted -= 1 }
  }
}

// Calls until someone is coming for each dose, or the list ends.
fn Hall.offer_spare_doses(edit self, product: Size, doses: Int) {
  proved require @waiting_only_on_record() <= 0

  var wanted = doses
  while wanted > 0 and not @to_call[product].is_empty() and @has_room() {
    if @call_next(product) { wanted -= 1 }
  }
}

// Calls the next person on a product's list, and returns whether they accept.
fn Hall.call_next(edit self, product: Size) -> Bool {
  proved require people_waiting(@events) < @plan.chairs

  StandbyPerson { number, accepts, travel, pace } = @to_call[product].remove(0)
  record(edit @events, @now, :called(product, number, accepts))
  if accepts {
    @on_the_way.push(Visitor { number, product, origin: :standby, arrives_at: @now + travel, pace })
  }

  accepts
}
