// Tells one day, event by event, so that a figure in the report can be traced to its cause.
import ./clock { ClockTime }
import ./events { Day, Event }
import ./plan { Plan }
import ./visitors { Visitor }

pub fn render(plan: Plan, day: Day) -> Text {
  var diary = ""
  for event in day.events {
    diary.add("{ClockTime { minute: event.at }}  {describe(plan, event)}\n")
  }

  for index, stock in day.stocks {
    diary.add("{plan.products[index].name}: {stock.given} given, {stock.waste.total()} discarded, ")
    diary.add("{stock.doses_left()} in stock\n")
  }

  diary
}

// Tables and chairs are numbered from 1 here.
fn describe(plan: Plan, event: Event) -> Text {
  match event.action {
    :thawed(product, vial) => "{vial_name(plan, product, vial.number)} is taken out to thaw"
    :opened(product, vial) => {
      owner = vial.table.map(table => "table {table + 1}") else "all tables"
      "{vial_name(plan, product, vial.number)} is opened for {owner}"
    }
    :discarded(product, discard) => {
      doses = discard.doses.with_noun("dose", "doses")
      "{vial_name(plan, product, discard.vial)} is discarded with {doses}: {discard.reason.label}"
    }
    :called(product, number, accepts) => {
      answer = if accepts { "accepts" } else { "declines" }
      "standby #{number} is called for {plan.products[product].name}, and {answer}"
    }
    :arrived(visitor) => "{visitor_name(visitor)} arrives for {plan.products[visitor.product].name}"
    :asked_to_wait(visitor) => "{visitor_name(visitor)} is asked to wait"
    :vaccinated(visitor, shot) => {
      vial = vial_name(plan, visitor.product, shot.vial.number)
      table = shot.table else panic("a visitor is vaccinated at a table")
      places = "table {table + 1}, chair {shot.chair + 1}"
      wait = event.at - visitor.arrives_at
      "{visitor_name(visitor)} is vaccinated from {vial} after {wait} min: {places}"
    }
    :turned_away(visitor, refusal) => "{visitor_name(visitor)} is turned away: {refusal.label}"
    :helper_vaccinated(product, shot) => {
      "a helper is vaccinated from {vial_name(plan, product, shot.vial.number)}"
    }
  }
}

fn vial_name(plan: Plan, product: Size, number: Int) -> Text {
  "{plan.products[product].name} vial {number}"
}

fn visitor_name(visitor: Visitor) -> Text { "{visitor.origin.label} #{visitor.number}" }
