// The staff's reckonings. They see the line and the plan, but not who will really come. This file
// has their forecast and their estimate of room, and the parts have what they decide from those.
part outlook/preparation, outlook/last_vials, outlook/standby

import ./plan { Plan, Positive, Product, Rule, VialType, Wave }
import ./stock { OpenVial, SealedVial, Stock, expiry }

// What staff know about one product at one minute. `in_line` leaves out people from the standby
// list, since no vial is thawed or opened for them.
pub data Outlook { plan: read Plan, product: read Product, now: Int, in_line: Int }

// The people who are expected after this minute, and within so many more, rounded up.
pub fn Outlook.expected_within(self, minutes: Int) -> Int {
  claim if minutes >= 0 { result >= 0 }

  @expected_between(@now + 1, @now + 1 + minutes)
}

// The people who are expected at `from` or later, and before `until`, rounded up.
fn Outlook.expected_between(self, from: Int, until: Int) -> Int {
  if until <= from { return 0 }
  slots = @product.bookings.sum(wave => slots_before(wave, until) - slots_before(wave, from))
  booked = slots * (100 - @plan.no_show_percent) * 10
  walking = @product.walk_ins.sum(wave => thousandths_between(wave, from, until))
  (booked + walking).ceil_div(1000)
}

fn minutes_before(wave: Wave, minute: Int) -> Int {
  minute.clamp(wave.from.minute, wave.until.minute) - wave.from.minute
}

fn slots_before(wave: Wave, minute: Int) -> Int {
  (minutes_before(wave, minute) * wave.people).ceil_div(wave.minutes())
}

// The walk-ins who are expected between two minutes, in thousandths of a person.
fn thousandths_between(wave: Wave, from: Int, until: Int) -> Int {
  (minutes_before(wave, until) - minutes_before(wave, from)) * wave.people * 1000 / wave.minutes()
}

// The people that some places take, if each takes one now and one for each turn that fits in
// `span`, rounding up.
spec fn people_taken(places: Int, turn: Int, span: Int) -> Int {
  places * (1 + span.ceil_div(max(turn, 1)))
}

// A generous estimate of the people that both the tables and the chairs could take within so many
// minutes, if they were all free and kept for one product.
pub spec fn room_within(plan: Plan, now: Int, minutes: Int) -> Int {
  span = min(minutes, plan.hours.closes.minute - now)
  min(
    people_taken(plan.staff.vaccinators, plan.minutes.vaccination, span),
    people_taken(plan.chairs, plan.minutes.vaccination + plan.minutes.observation, span),
  )
}

// About the most vaccinations that could begin within so many minutes, and before closing.
fn Outlook.capacity_within(self, minutes: Int) -> Int {
  claim result == room_within(@plan, @now, minutes)

  span = min(minutes, @plan.hours.closes.minute - @now)
  visit = @plan.minutes.vaccination
  by_tables = @plan.staff.vaccinators * (1 + span.ceil_div(visit))
  by_chairs = @plan.chairs * (1 + span.ceil_div(visit + @plan.minutes.observation))
  min(by_tables, by_chairs)
}

// A vial's last minute, which is the last at which a dose with this use-by time could begin.
fn Outlook.last_minute(self, use_by: Int) -> Int { use_by - @plan.longest_visit() }
