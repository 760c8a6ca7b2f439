// Adds up the days that each rule has played.
import ./clock { minutes_per_day }
import ./events { Day, Event, Refusal }
import ./hall
import ./plan { Plan, Positive }
import ./stock { Stock, Waste }
import ./visitors { Visitor }

// How many vaccinated visitors waited each number of minutes, from the door to a table.
pub data Waits { people: List<Int> = List.filled(minutes_per_day, 0) }

pub fn Waits.count(self) -> Int { @people.sum() }

pub fn Waits.mean(self) -> F64? {
  if @count() == 0 { return none }
  var total = 0
  for minutes, people in @people { total += minutes * people }
  F64(total) / F64(@count())
}

// The least time that this share of the people waited no longer than.
pub fn Waits.percentile(self, percent: Int) -> Int? {
  needed = (@count() * percent).ceil_div(100)
  var seen = 0
  for minutes, people in @people {
    seen += people
    if people > 0 and seen >= needed { return minutes }
  }

  none
}

// `booked` counts those among the others who had an appointment.
pub data TurnedAway {
  gave_up: Int = 0,
  no_dose: Int = 0,
  too_few: Int = 0,
  closed: Int = 0,
  booked: Int = 0,
}

pub fn TurnedAway.total(self) -> Int { @gave_up + @no_dose + @too_few + @closed }

pub fn TurnedAway.count(self, refusal: Refusal) -> Int {
  match refusal {
    :gave_up => @gave_up
    :no_dose => @no_dose
    :too_few => @too_few
    :closed => @closed
  }
}

fn TurnedAway.add(edit self, visitor: Visitor, refusal: Refusal) {
  if visitor.origin is :booked { @booked += 1 }
  match refusal {
    :gave_up => @gave_up += 1
    :no_dose => @no_dose += 1
    :too_few => @too_few += 1
    :closed => @closed += 1
  }
}

// Those who accept a call are counted in the other totals too.
pub data Standby { called: Int = 0, vaccinated: Int = 0, turned_away: Int = 0 }

pub data Doses { given: Int = 0, waste: Waste = Waste {}, in_stock: Int = 0 }

fn Doses.add(edit self, stock: Stock) {
  @given += stock.given
  @waste.expired += stock.waste.expired
  @waste.left_open += stock.waste.left_open
  @waste.unopened += stock.waste.unopened
  @in_stock += stock.doses_left()
}

// One rule's totals. `doses` has an entry for each product.
pub data Summary {
  rule: Text,
  doses: List<Doses>,
  waits: Waits = Waits {},
  turned_away: TurnedAway = TurnedAway {},
  standby: Standby = Standby {},
  most_turned_away: Int = 0,  // on one day
  most_discarded: Int = 0,    // on one day
}

// To visitors and helpers alike.
pub fn Summary.given(self) -> Int { @doses.sum(doses => doses.given) }

pub fn Summary.discarded(self) -> Int { @doses.sum(doses => doses.waste.total()) }

fn Summary.count(edit self, event: Event) {
  match event.action {
    :called(_, _, _) => @standby.called += 1
    :vaccinated(visitor, _) => {
      @waits.people[event.at - visitor.arrives_at] += 1
      if visitor.is_standby() { @standby.vaccinated += 1 }
    }
    :turned_away(visitor, refusal) => {
      @turned_away.add(visitor, refusal)
      if visitor.is_standby() { @standby.turned_away += 1 }
    }
    :helper_vaccinated(_, _) => {}  // They have no wait, and the stock counts their doses.
    :thawed(_, _) | :opened(_, _) | :discarded(_, _) | :arrived(_) | :asked_to_wait(_) => {}
  }
}

fn Summary.add(edit self, day: Day) {
  earlier = @turned_away.total()
  for event in day.events { @count(event) }
  for product, stock in day.stocks { @doses[product].add(stock) }
  @most_turned_away = max(@most_turned_away, @turned_away.total() - earlier)
  @most_discarded = max(@most_discarded, day.stocks.sum(stock => stock.waste.total()))
}

// Plays every rule against the same days, each of which starts with the plan's whole stock.
pub fn rehearse(plan: Plan, seed: Int, days: Positive) -> List<Summary> {
  no_doses = List.filled(plan.products.size, Doses {})
  var summaries = plan.rules.map(rule => Summary { rule: rule.name, doses: no_doses })
  for day in 1..=days {
    crowd = visitors.invent(plan, seed, day)
    for index, rule in plan.rules { summaries[index].add(hall.play(plan, rule, crowd)) }
  }

  summaries
}
