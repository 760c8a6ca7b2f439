// Adds up the days that each rule has played.
import ./clock { minutes_per_day }
import ./events { Day }
import ./hall
import ./plan { Plan, Positive }
import ./stock { Stock, Waste }
import ./visitors

// How many vaccinated people waited each number of minutes, from the door to a table.
pub type Waits { people: List<Int> = List.filled(minutes_per_day, 0) }

pub fn Waits.count(self) -> Int { @people.sum() }

pub fn Waits.mean(self) -> F64? {
  if @count() == 0 { return none }
  var total = 0
  for minutes, people in @people { total += minutes * people }
  F64(total) / F64(@count())
}

// The least time that this share of the people waited no longer than.
pub fn Waits.percentile(self, percent: Int) -> Int? {
  needed = (@count() * percent).ceil_div(100)
  var seen = 0
  for minutes, people in @people {
    seen += people
    if people > 0 and seen >= needed { return minutes }
  }

  none
}

// `booked` counts those among the others who had an appointment.
pub data TurnedAway { gave_up: Int = 0, no_dose: Int = 0, closed: Int = 0, booked: Int = 0 }

pub fn TurnedAway.total(self) -> Int { @gave_up + @no_dose + @closed }

pub data Doses { given: Int = 0, waste: Waste = Waste {}, in_stock: Int = 0 }

fn Doses.add(edit self, stock: Stock) {
  @given += stock.given
  @waste.expired += stock.waste.expired
  @waste.left_open += stock.waste.left_open
  @waste.unopened += stock.waste.unopened
  @in_stock += stock.doses_left()
}

// One rule's totals. `doses` has an entry for each product.
pub data Summary {
  rule: Text,
  doses: List<Doses>,
  waits: Waits = Waits {},
  turned_away: TurnedAway = TurnedAway {},
  most_turned_away: Int = 0,  // on one day
  most_discarded: Int = 0,    // on one day
}

pub fn Summary.discarded(self) -> Int { @doses.sum(doses => doses.waste.total()) }

fn Summary.add(edit self, day: Day) {
  earlier = @turned_away.total()
  for event in day.events {
    if event.action is :vaccinated(visitor, _) { @waits.people[event.at - visitor.arrives_at] += 1 }
    if event.action is :turned_away(visitor, refusal) {
      if visitor.origin is :booked { @turned_away.booked += 1 }
      match refusal {
        :gave_up => @turned_away.gave_up += 1
        :no_dose => @turned_away.no_dose += 1
        :closed => @turned_away.closed += 1
      }
    }
  }

  for product, stock in day.stocks { @doses[product].add(stock) }
  @most_turned_away = max(@most_turned_away, @turned_away.total() - earlier)
  @most_discarded = max(@most_discarded, day.stocks.sum(stock => stock.waste.total()))
}

// Plays every rule against the same days, each of which starts with the plan's whole stock.
pub fn rehearse(plan: Plan, seed: Int, days: Positive) -> List<Summary> {
  no_doses = List.filled(plan.products.size, Doses {})
  var summaries = plan.rules.map(rule => Summary { rule: rule.name, doses: no_doses })
  for day in 1..=days {
    crowd = visitors.invent(plan, seed, day)
    for index, rule in plan.rules { summaries[index].add(hall.play(plan, rule, crowd)) }
  }

  summaries
}
