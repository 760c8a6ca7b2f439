// The vaccinators' tables and the observation chairs. Every dose is given here.
import ./places { Places }
import ./plan { Count, Positive, VialType }
import ./stock { OpenVial, Stock, expiry, has_same_times, is_usable }

// One vaccination. The visitor is at the table from `at` until `done_at`. Their chair is held for
// them from `at` too, so that nobody else can take it meanwhile. A helper has a chair but no table.
pub data Shot {
  at: Int,
  done_at: Int,
  table: Size?,
  chair: Size,
  chair_free_at: Int,
  vial: OpenVial,
  kind: VialType,
}

pub type Clinic {
  pub readonly longest_visit: Int,
  pub readonly observation: Positive,
  pub readonly tables: Places,
  pub readonly chairs: Places,
  pub readonly shots: List<Shot> = [],
}
  // No dose is given before it has thawed, or after its time runs out.
  claim every shot in @shots {
    shot.vial.thawed_at <= shot.at
      and shot.done_at <= shot.vial.thawed_at + shot.kind.keeps_thawed_minutes
      and shot.done_at <= shot.vial.opened_at + shot.kind.keeps_open_minutes
  }

  // Everyone who is vaccinated has one of the hall's chairs for the whole of their observation.
  claim every shot in @shots {
    shot.chair < @chairs.free_at.size
      and shot.at < shot.done_at
      and shot.done_at + @observation == shot.chair_free_at
      and shot.chair_free_at <= @chairs.free_at[shot.chair]
  }

  // No chair holds two people.
  claim every later in 0..@shots.size {
    every earlier in 0..later {
      if @shots[earlier].chair == @shots[later].chair {
        @shots[earlier].chair_free_at <= @shots[later].at
      }
    }
  }

  // Nor does any table.
  claim every shot in @shots {
    if shot.table is some(table) {
      table < @tables.free_at.size and shot.done_at <= @tables.free_at[table]
    }
  }
  claim every later in 0..@shots.size {
    every earlier in 0..later {
      if @shots[later].table is not none and @shots[earlier].table == @shots[later].table {
        @shots[earlier].done_at <= @shots[later].at
      }
    }
  }

  // A chair or a table is only ever taken for as long as a vaccination needs it.
  claim every chair, minute in @chairs.free_at {
    minute == 0 or any shot in @shots { shot.chair == chair and shot.chair_free_at == minute }
  }
  claim every table, minute in @tables.free_at {
    minute == 0 or any shot in @shots { shot.table == table and shot.done_at == minute }
  }

  // Room isn't made by adding a chair or a table, by cutting a time short or by forgetting a shot.
  claim every method {
    @chairs.free_at.size == old @chairs.free_at.size
      and @tables.free_at.size == old @tables.free_at.size
      and @observation == old @observation
      and @longest_visit == old @longest_visit
      and (old @shots).is_prefix_of(@shots)
  }

pub fn Clinic.new(
  tables: Count,
  chairs: Count,
  longest_visit: Int,
  observation: Positive,
) -> Clinic {
  claim result.tables.free_at.size == tables and result.chairs.free_at.size == chairs
  claim result.longest_visit == longest_visit and result.observation == observation

  Clinic { longest_visit, observation, tables: Places(tables), chairs: Places(chairs) }
}

// Staff don't know how long a visit will take, so a dose has to be in date for the longest.
pub fn Clinic.needed_until(self, now: Int) -> Int { now + @longest_visit }

// Vaccinates a visitor whose visit takes `minutes`, if there's a chair, a table and a dose for
// them.
pub fn Clinic.vaccinate_visitor(edit self, edit stock: Stock, now: Int, minutes: Int) -> Shot? {
  require 1 <= minutes <= @longest_visit

  // Nobody is refused while there's a free chair, a free table and a usable dose.
  claim (result is not none)
    == old (@chairs.free_at.any(minute => minute <= now)
      and @tables.free_at.any(minute => minute <= now)
      and any vial in stock.opened {
        is_usable(vial, stock.kind, now, now + @longest_visit, @tables)
      })

  // A dose leaves the stock exactly when a shot is recorded.
  claim if result is some(shot) {
    @shots == old @shots + [shot] and stock.given == old stock.given + 1
  } else {
    identical(self, old self) and identical(stock, old stock)
  }

  claim if result is some(shot) {
    shot.at == now
      and shot.done_at == now + minutes
      and shot.kind == old stock.kind
      and (old stock.opened).has(shot.vial)
      and shot.table is not none
      and (shot.vial.table is none or shot.vial.table == shot.table)
  }

  claim stock.sealed == old stock.sealed
  claim every vial in stock.opened {
    any earlier in old stock.opened { has_same_times(vial, earlier) }
  }

  // The usable dose that expires soonest goes first.
  claim if result is some(shot) {
    is_usable(shot.vial, stock.kind, now, now + @longest_visit, old @tables)
      and every vial in old stock.opened {
        if is_usable(vial, stock.kind, now, now + @longest_visit, old @tables) {
          expiry(shot.vial, stock.kind) <= expiry(vial, stock.kind)
        }
      }
  }

  chair = try @chairs.first_free(now)
  first_table = try @tables.first_free(now)
  vial = try stock.give(now, @needed_until(now), @tables)
  @seat(now, now + minutes, vial.table else first_table, chair, vial, stock.kind)
}

// Whether a dose from this vial is drawn up now, and in date until the minute ends.
spec fn suits_helper(vial: OpenVial, kind: VialType, now: Int) -> Bool {
  vial.opened_at + kind.prepare_minutes <= now < expiry(vial, kind)
}

// Vaccinates a helper within this minute, if there's a chair and a dose for them.
pub fn Clinic.vaccinate_helper(edit self, edit stock: Stock, now: Int) -> Shot? {
  // No helper is refused while there's a free chair and a dose in date, whatever its table.
  claim (result is not none)
    == old (@chairs.free_at.any(minute => minute <= now)
      and any vial in stock.opened { suits_helper(vial, stock.kind, now) })

  // A dose leaves an open vial exactly when a shot is recorded, and no other vial is touched.
  claim @shots == if result is some(shot) { old @shots + [shot] } else { old @shots }
  claim stock.given == old stock.given + if result is none { 0 } else { 1 }
  claim stock.sealed == old stock.sealed and stock.frozen == old stock.frozen
  claim stock.waste == old stock.waste
  claim every vial in stock.opened {
    any earlier in old stock.opened { has_same_times(vial, earlier) }
  }

  claim if result is some(shot) {
    shot.at == now
      and shot.done_at == now + 1
      and shot.table is none
      and shot.kind == old stock.kind
      and any earlier in old stock.opened { has_same_times(shot.vial, earlier) }
  }

  // The usable dose that expires soonest goes first.
  claim if result is some(shot) {
    suits_helper(shot.vial, stock.kind, now) and every vial in old stock.opened {
      if suits_helper(vial, stock.kind, now) {
        expiry(shot.vial, stock.kind) <= expiry(vial, stock.kind)
      }
    }
  }

  chair = try @chairs.first_free(now)
  done_at = now + 1
  stock.share()  // A helper goes to no table, so it doesn't matter whose vial it is.
  vial = try stock.give(now, done_at, @tables)
  @seat(now, done_at, none, chair, vial, stock.kind)
}

// Gives someone a free chair, and any table, and records their shot from this vial.
fn Clinic.seat(
  edit self,
  now: Int,
  done_at: Int,
  table: Size?,
  chair: Size,
  vial: OpenVial,
  kind: VialType,
) -> Shot {
  proved require vial.thawed_at <= now < done_at <= expiry(vial, kind)

  chair_free_at = done_at + @observation
  shot = Shot { at: now, done_at, table, chair, chair_free_at, vial, kind }
  if table is some(place) { @tables.occupy(place, now, done_at) }
  @chairs.occupy(chair, now, chair_free_at)
  @shots.push(shot)
  shot
}
