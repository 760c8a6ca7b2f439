// The record of a rehearsed day.
import ./clinic { Shot }
import ./stock { Discard, OpenVial, SealedVial, Stock }
import ./visitors { Visitor }

// Why someone left without a dose.
pub table Refusal | label: Str {
  gave_up         | "gave up waiting"
  no_dose         | "no dose is left"
  closed          | "the hall has closed"
}

// `product` is a position in the plan's list.
pub type Action =
  | thawed(product: Size, vial: SealedVial)
  | opened(product: Size, vial: OpenVial)
  | discarded(product: Size, discard: Discard)
  | called(product: Size, number: Int, accepts: Bool)
  | arrived(visitor: Visitor)
  | vaccinated(visitor: Visitor, shot: Shot)
  | turned_away(visitor: Visitor, refusal: Refusal)

pub data Event { at: Int, action: Action }

// The events are in order, and `stocks` has each product's stock after closing.
pub data Day { events: List<Event>, stocks: List<Stock> }
