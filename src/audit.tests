// Plays invented halls, and checks each day's record against the rules in NOTES.md. The auditor
// keeps its own books, and calls none of the code that it judges.
import random { Rng }
import ./clinic { Shot }
import ./clock { ClockTime }
import ./events { Day, Event }
import ./hall
import ./plan { Durations, Hours, Plan, Product, Rule, Sharing, Staff, StandbyList, VialType, Wave }
import ./stock { OpenVial }
import ./visitors { Crowd, Visitor }

data Vial {
  product: Int,
  number: Int,
  thawed_at: Int,
  opened_at: Int? = none,
  table: Int? = none,
  doses: Int,
}

type Auditor {
  plan: read Plan,
  vials: List<Vial> = [],
  present: List<Visitor> = [],
  arrivals: List<Visitor> = [],
  called: Set<Int> = Set(),
  on_the_way: Set<Int> = Set(),
  treated: List<(Visitor, Int, Int)> = [],  // with the minute and the table
  discarded: Map<Int, Int> = Map(),
}

fn Auditor.vial(self, product: Int, number: Int) -> edit Vial {
  @vials.first_where(vial => vial.product == product and vial.number == number)
    else panic("that vial never left the freezer")
}

fn Auditor.expiry(self, vial: Vial) -> Int {
  kind = @plan.products[vial.product].vial
  sealed = vial.thawed_at + kind.keeps_thawed_minutes
  if vial.opened_at is some(minute) {
    min(sealed, minute + kind.keeps_open_minutes)
  } else {
    sealed
  }
}

fn Auditor.is_table_free(self, table: Int, now: Int) -> Bool {
  @treated.all(((visitor, at, used)) => used != table or at + visitor.pace.vaccination <= now)
}

// The only table that may use this vial, if it isn't shared by now.
fn Auditor.owner(self, vial: Vial, now: Int) -> Int? {
  if @plan.rules[0].share_vials is :from(time) and time.minute <= now { none } else { vial.table }
}

fn Auditor.is_usable(self, vial: Vial, now: Int) -> Bool {
  opened_at = vial.opened_at else return false
  if @owner(vial, now) is some(table) and not @is_table_free(table, now) { return false }
  vial.doses > 0
    and opened_at + @plan.products[vial.product].vial.prepare_minutes <= now
    and now + @plan.minutes.vaccination * 3 / 2 <= @expiry(vial)
}

fn Auditor.leave(edit self, visitor: Visitor) {
  _ = @present.remove(@present.find(visitor) else panic("that visitor isn't in the hall"))
}

fn Auditor.end_journey(edit self, visitor: Visitor) {
  expect @on_the_way.has(visitor.number)
  _ = @on_the_way.swap_remove(visitor.number)
}

fn Auditor.check_shot(edit self, now: Int, visitor: Visitor, shot: Shot) {
  expect visitor.arrives_at + visitor.pace.check_in <= now < @plan.hours.closes.minute
  expect now <= visitor.arrives_at + visitor.pace.patience + visitor.pace.check_in
  expect shot.table < @plan.staff.vaccinators and @is_table_free(shot.table, now)

  seated = @treated.count(((other, at, _)) => {
    now < at + other.pace.vaccination + @plan.minutes.observation
  })

  expect seated < @plan.chairs

  used = @vial(visitor.product, shot.vial.number)
  expect @is_usable(used, now) and now + visitor.pace.vaccination <= @expiry(used)
  if @owner(used, now) is some(table) { expect shot.table == table }
  for other in @vials {
    if other.product == used.product and @is_usable(other, now) {
      expect @expiry(used) <= @expiry(other)
    }
  }

  @vial(visitor.product, shot.vial.number).doses -= 1
  @treated.push((visitor, now, shot.table))
  @leave(visitor)

  // Someone from the standby list leaves an open dose for everyone else who is in line.
  if visitor.origin is :standby {
    open = @vials.filter(vial => vial.product == visitor.product and vial.opened_at is not none)
    expect open.sum(vial => vial.doses)
      >= @present.count(other => other.product == visitor.product and other.origin != :standby)
  }
}

fn Auditor.check_opening(edit self, now: Int, product: Int, opened: OpenVial) {
  being_prepared = @vials.count(vial => {
    vial.opened_at is some(at) and now < at + @plan.products[vial.product].vial.prepare_minutes
  })

  expect being_prepared < @plan.staff.preparers

  is_shared = match @plan.rules[0].share_vials {
    :always => true
    :never => false
    :from(time) => time.minute <= now
  }

  expect (opened.table is none) == is_shared

  edit vial = @vial(product, opened.number)
  expect vial.opened_at is none and vial.doses > 0 and vial.thawed_at <= now
  vial.opened_at = now
  vial.table = opened.table
}

fn Auditor.check(edit self, event: Event) {
  match event.action {
    :thawed(product, vial) => {
      kind = @plan.products[product].vial
      thawed_at = event.at + kind.thaw_minutes
      @vials.push(Vial { product, number: vial.number, thawed_at, doses: kind.doses })
      expect @vials.count(each => each.product == product) <= @plan.products[product].vials
    }
    :opened(product, vial) => @check_opening(event.at, product, vial)
    :discarded(product, discard) => {
      expect replace(edit @vial(product, discard.vial).doses, 0) == discard.doses
      @discarded.get_or_insert(product, 0) += discard.doses
    }
    :called(_, number, accepts) => {
      expect @plan.rules[0].call_standby_from is some(time) and time.minute <= event.at
      expect not @called.has(number)
      @called.add(number)
      if accepts { @on_the_way.add(number) }
    }
    :arrived(visitor) => {
      expect event.at == visitor.arrives_at and event.at >= @plan.hours.opens.minute
      if visitor.origin is :standby { @end_journey(visitor) } else { @arrivals.push(visitor) }
      @present.push(visitor)
    }
    :vaccinated(visitor, shot) => @check_shot(event.at, visitor, shot)
    :turned_away(visitor, _) => {
      if visitor.arrives_at >= @plan.hours.closes.minute {
        @end_journey(visitor)
      } else {
        @leave(visitor)
      }
    }
  }
}

fn audit(plan: Plan, crowd: Crowd, day: Day) {
  var auditor = Auditor { plan }
  expect day.events.map(event => event.at).is_sorted()
  for event in day.events { auditor.check(event) }
  expect auditor.arrivals == crowd.visitors and auditor.present.is_empty()
  expect auditor.on_the_way.is_empty()

  for index, product in plan.products {
    vials = auditor.vials.filter(vial => vial.product == index)
    kept = vials.filter(vial => vial.doses > 0)
    expect kept.all(vial => vial.opened_at is none)
    expect kept.all(vial => auditor.expiry(vial) >= plan.hours.opens.minute + 24 * 60)

    stock = day.stocks[index]
    expect stock.given == auditor.treated.count(((visitor, _, _)) => visitor.product == index)
    expect stock.waste.total() == (auditor.discarded.get(index) else 0)
    expect stock.doses_left() == (product.vials - vials.size + kept.size) * product.vial.doses
    expect stock.given + stock.waste.total() + stock.doses_left()
      == product.vials * product.vial.doses
  }
}

fn any_time(edit rng: Rng, low: Int, high: Int) -> ClockTime {
  ClockTime { minute: rng.between(low, high) }
}

fn any_waves(edit rng: Rng, hours: Hours) -> List<Wave> {
  List.filled_by(rng.below(3), _ => {
    from = any_time(edit rng, hours.opens.minute, hours.last_entry.minute - 1)
    until = any_time(edit rng, from.minute + 1, hours.last_entry.minute)
    Wave { from, until, people: rng.below(20) }
  })
}

// The times are short and the stock is small, so that most days have expiries and shortages.
fn any_product(edit rng: Rng, hours: Hours) -> Product {
  vial = VialType {
    doses: rng.between(1, 10),
    thaw_minutes: rng.below(20),
    keeps_thawed_minutes: if rng.below(4) == 0 {
      rng.between(1300, 1500)
    } else {
      rng.between(15, 90)
    },
    prepare_minutes: rng.between(1, 6),
    keeps_open_minutes: rng.between(15, 90),
  }

  bookings = any_waves(edit rng, hours)
  walk_ins = any_waves(edit rng, hours)
  standby = StandbyList {
    people: rng.below(15),
    accept_percent: rng.between(0, 100),
    travel_minutes: rng.between(1, 25),
  }

  Product { name: "p", vials: rng.below(20), vial, bookings, walk_ins, standby }
}

fn any_plan(edit rng: Rng) -> Plan {
  setup = any_time(edit rng, 0, 1200)
  opens = any_time(edit rng, setup.minute, setup.minute + 40)
  last_entry = any_time(edit rng, opens.minute + 1, opens.minute + 150)
  closes = any_time(edit rng, last_entry.minute, last_entry.minute + 50)
  hours = Hours { setup, opens, last_entry, closes }
  open_ahead_minutes = rng.below(30)
  thaw_ahead_minutes = open_ahead_minutes + rng.below(90)
  share_vials: Sharing = match rng.below(3) {
    0 => :always
    1 => :never
    else => :from(any_time(edit rng, setup.minute, closes.minute))
  }

  call_standby_from = any_time(edit rng, setup.minute, closes.minute)

  Plan {
    hours,
    staff: Staff {
      check_in: rng.between(1, 3),
      preparers: rng.between(1, 3),
      vaccinators: rng.between(1, 5),
    },
    chairs: rng.below(15),
    minutes: Durations {
      check_in: rng.between(1, 3),
      vaccination: rng.between(1, 6),
      observation: rng.between(1, 20),
      patience: rng.between(1, 90),
      early_or_late: rng.below(20),
    },
    no_show_percent: rng.below(30),
    products: List.filled_by(rng.between(1, 3), _ => any_product(edit rng, hours)),
    rules: [
      Rule { name: "r", thaw_ahead_minutes, open_ahead_minutes, share_vials, call_standby_from },
    ],
  }
}

test "any day in any hall keeps the rules" (seed: Int) {
  for day in 1..=5 {
    var rng = random.stream(seed, -day)
    plan = any_plan(edit rng)
    crowd = visitors.invent(plan, seed, day)
    audit(plan, crowd, hall.play(plan, plan.rules[0], crowd))
  }
}
