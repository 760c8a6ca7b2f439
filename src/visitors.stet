// Invents a day's visitors. All chance is drawn here, before a rule is chosen, so that every rule
// meets the same people.
import random { Rng }
import ./plan { Plan, Positive, Wave, spread }

pub table Origin | label: Str {
  booked         | "booked"
  walk_in        | "walk-in"
  standby        | "standby"
}

// How long this person takes at each step, and how long they'll wait for a table before leaving.
pub data Pace { check_in: Int, vaccination: Int, patience: Int }

// `product` is a position in the plan's list.
pub data Visitor { number: Int, product: Size, origin: Origin, arrives_at: Int, pace: Pace }

pub fn Visitor.is_standby(self) -> Bool { @origin is :standby }

// Someone on a standby list, and what they'll do if they're called.
pub data StandbyPerson { number: Int, accepts: Bool, travel: Int, pace: Pace }

// `visitors` is in order of arrival. `standby` has each product's list, in the order of calling.
pub data Crowd { visitors: List<Visitor>, standby: List<List<StandbyPerson>> }

// Days are numbered from 1. A day depends on its seed and number, and not on the days before it.
pub fn invent(plan: Plan, seed: Int, day: Int) -> Crowd {
  var rng = random.stream(seed, day), visitors = List<Visitor>()
  for index, product in plan.products {
    booked = product.bookings.flat_map(wave => booked_arrivals(edit rng, plan, wave))
    walking = product.walk_ins.flat_map(wave => walk_in_arrivals(edit rng, wave))
    for (origin, arrivals) in [(Origin.booked, booked), (Origin.walk_in, walking)] {
      for arrives_at in arrivals {
        pace = draw_pace(edit rng, plan)
        visitors.push(Visitor { number: 0, product: index, origin, arrives_at, pace })
      }
    }
  }

  // Without the shuffle, the first product's bookings would win every tie for a place in line.
  rng.shuffle(edit visitors)
  visitors.sort_by_int(visitor => visitor.arrives_at)
  for index in 0..visitors.size { visitors[index].number = index + 1 }
  Crowd { visitors, standby: standby_lists(edit rng, plan, visitors.size) }
}

// The people on the lists are numbered after the other visitors.
fn standby_lists(edit rng: Rng, plan: Plan, visitor_count: Int) -> List<List<StandbyPerson>> {
  var number = visitor_count
  plan.products.map(product => {
    list = product.standby else return List<StandbyPerson>()
    List.filled_by(list.people, _ => {
      number += 1
      accepts = rng.below(100) < list.accept_percent
      travel = vary(edit rng, list.travel_minutes)
      StandbyPerson { number, accepts, travel, pace: draw_pace(edit rng, plan) }
    })
  })
}

// Appointments are evenly spaced. Someone who'd be too early comes at opening, and someone who'd
// be too late hurries in just before last entry.
fn booked_arrivals(edit rng: Rng, plan: Plan, wave: Wave) -> List<Int> {
  var arrivals = List<Int>()
  for slot in 0..wave.people {
    appointment = wave.from.minute + slot * wave.minutes() / wave.people
    arrival = appointment + rng.between(-plan.minutes.early_or_late, plan.minutes.early_or_late)
    if rng.below(100) >= plan.no_show_percent {
      arrivals.push(arrival.clamp(plan.hours.opens.minute, plan.hours.last_entry.minute - 1))
    }
  }

  arrivals
}

// Walk-ins come independently of each other, so their number varies around the expected one.
fn walk_in_arrivals(edit rng: Rng, wave: Wave) -> List<Int> {
  var arrivals = List<Int>(), share_of_wave = 0.0
  while wave.people > 0 {
    share_of_wave -= (1.0 - rng.float()).ln() / F64(wave.people)
    offset = (share_of_wave * F64(wave.minutes())).floor().to_int() else panic("a gap is finite")
    if offset >= wave.minutes() { break }
    arrivals.push(wave.from.minute + offset)
  }

  arrivals
}

fn draw_pace(edit rng: Rng, plan: Plan) -> Pace {
  Pace {
    check_in: vary(edit rng, plan.minutes.check_in),
    vaccination: vary(edit rng, plan.minutes.vaccination),
    patience: vary(edit rng, plan.minutes.patience),
  }
}

fn vary(edit rng: Rng, average: Positive) -> Int {
  rng.between(average - spread(average), average + spread(average))
}
