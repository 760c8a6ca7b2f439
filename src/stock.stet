// One product's vials, from the freezer to an arm or the bin.
//
// Several methods take `until`, the minute by which a dose that's handed out now would have been
// given. A dose has to be in date until then.
import ./places { Places }
import ./plan { Count, VialType }

// A vial that has left the freezer. Vials are numbered from 1, in the order that they leave it.
pub data SealedVial { number: Int, thawed_at: Int }

// `table` is the only table that may use the vial, or none if it's shared.
pub data OpenVial { number: Int, thawed_at: Int, opened_at: Int, doses: Int, table: Size? }

// Doses that were discarded.
pub data Waste {
  expired: Int = 0,    // in an open vial whose time ran out
  left_open: Int = 0,  // in an open vial at closing
  unopened: Int = 0,   // in a thawed vial that couldn't be kept
}

pub fn Waste.total(self) -> Int { @expired + @left_open + @unopened }

pub type Stock {
  pub readonly kind: VialType,
  pub readonly received: Count,  // vials
  pub readonly frozen: Count,    // vials
  pub readonly sealed: List<SealedVial> = [],
  pub readonly opened: List<OpenVial> = [],
  pub readonly given: Int = 0,
  pub readonly waste: Waste = Waste {},
}
  // Every dose is exactly one of given, discarded or still in stock.
  claim @given
      + @waste.expired
      + @waste.left_open
      + @waste.unopened
      + (@frozen + @sealed.size) * @kind.doses
      + @opened.sum(vial => vial.doses)
    == @received * @kind.doses
  claim @given >= 0, @waste.expired >= 0, @waste.left_open >= 0, @waste.unopened >= 0
  claim every vial in @opened { vial.doses >= 1 }
  // No vial is opened while it's still frozen.
  claim every vial in @opened { vial.thawed_at <= vial.opened_at }
  // A number names one vial, which is either sealed or open.
  claim @frozen <= @received
  claim every later in 0..@sealed.size {
    every earlier in 0..later { @sealed[earlier].number != @sealed[later].number }
  }
  claim every later in 0..@opened.size {
    every earlier in 0..later { @opened[earlier].number != @opened[later].number }
  }
  claim every vial in @sealed { 1 <= vial.number <= @received - @frozen }
  claim every vial in @opened {
    1 <= vial.number <= @received - @frozen
      and every other in @sealed { other.number != vial.number }
  }
  // The books can't be balanced by rewriting the delivery, or by taking a dose back.
  claim every method {
    @received == old @received and @kind == old @kind and @given >= old @given
  }
  // A vial's times are written once, as it's thawed and as it's opened, and never change.
  claim every method except [thaw] {
    @frozen == old @frozen and every vial in @sealed { (old @sealed).has(vial) }
  }
  claim every method except [open] {
    every vial in @opened {
      any earlier in old @opened { has_same_times(vial, earlier) }
    }
  }
  // A dose counts as given only if it came through `give`, and so through the clinic.
  claim every method except [give] { @given == old @given }
  // Nothing is thrown away except by the methods that say what may be.
  claim every method except [discard_expired, close, discard_sealed] { @waste == old @waste }

pub spec fn has_same_times(vial: OpenVial, other: OpenVial) -> Bool {
  vial.number == other.number
    and vial.thawed_at == other.thawed_at
    and vial.opened_at == other.opened_at
}

pub fn Stock.new(kind: VialType, vials: Count) -> Stock {
  claim result.kind == kind and result.received == vials and result.frozen == vials

  Stock { kind, received: vials, frozen: vials }
}

pub fn Stock.is_empty(self) -> Bool { @frozen == 0 and @sealed.is_empty() and @opened.is_empty() }
pub fn Stock.open_doses(self) -> Int { @opened.sum(vial => vial.doses) }

pub fn Stock.doses_left(self) -> Int {
  claim result >= 0
  claim @given + @waste.total() + result == @received * @kind.doses

  (@frozen + @sealed.size) * @kind.doses + @open_doses()
}

pub fn SealedVial.use_by(self, kind: VialType) -> Int { @thawed_at + kind.keeps_thawed_minutes }

// This vial as it would be if it were opened at this minute.
pub fn SealedVial.opened(self, kind: VialType, minute: Int, table: Size? = none) -> OpenVial {
  OpenVial { number: @number, thawed_at: @thawed_at, opened_at: minute, doses: kind.doses, table }
}

// Opening a vial never gives it longer than it had sealed.
pub fn OpenVial.use_by(self, kind: VialType) -> Int {
  min(@thawed_at + kind.keeps_thawed_minutes, @opened_at + kind.keeps_open_minutes)
}

pub fn OpenVial.ready_at(self, kind: VialType) -> Int { @opened_at + kind.prepare_minutes }

pub fn Stock.thaw(edit self, now: Int) -> SealedVial {
  require @frozen > 0

  // The vial's time counts from the end of thawing, and no other vial is touched.
  claim result.thawed_at == now + @kind.thaw_minutes
  claim result.number == @received - @frozen and @frozen == old @frozen - 1
  claim @sealed == old @sealed + [result] and @opened == old @opened

  @frozen -= 1
  vial = SealedVial { number: @received - @frozen, thawed_at: now + @kind.thaw_minutes }
  @sealed.push(vial)
  vial
}

pub fn Stock.can_open(self, now: Int) -> Bool { @sealed.any(vial => vial.thawed_at <= now) }

pub fn Stock.open(edit self, now: Int, table: Size? = none) -> OpenVial {
  require @can_open(now)

  // Of the sealed vials, the one that expires soonest is opened first.
  claim every vial in old @sealed { result.thawed_at <= vial.thawed_at }
  claim (old @sealed).has(SealedVial { number: result.number, thawed_at: result.thawed_at })
  claim result.opened_at == now and @opened == old @opened + [result]
  claim @sealed == (old @sealed).filter(vial => vial.number != result.number)
  claim result.doses == @kind.doses and result.table == table

  index = @sealed.find_min_by(vial => vial.thawed_at) else panic("a vial has thawed")
  vial = @sealed.remove(index).opened(@kind, now, table)
  @opened.push(vial)
  vial
}

// Lets every table use the vials that are open.
pub fn Stock.share(edit self) {
  claim @opened == (old @opened).map(vial => OpenVial { ..vial, table: none })
  claim @sealed == old @sealed

  for edit vial in @opened { vial.table = none }
}

pub spec fn expiry(vial: OpenVial, kind: VialType) -> Int {
  min(vial.thawed_at + kind.keeps_thawed_minutes, vial.opened_at + kind.keeps_open_minutes)
}

// Whether a dose from this vial is drawn up now, in date until `until`, and not at a busy table.
pub spec fn is_usable(
  vial: OpenVial,
  kind: VialType,
  now: Int,
  until: Int,
  tables: Places,
) -> Bool {
  vial.opened_at + kind.prepare_minutes <= now
    and until <= expiry(vial, kind)
    and (if vial.table is some(table) {
      table < tables.free_at.size and tables.free_at[table] <= now
    } else {
      true
    })
}

// Gives one dose, and returns its vial as it was before.
pub fn Stock.give(edit self, now: Int, until: Int, tables: Places) -> OpenVial? {
  // A dose is refused only if none is usable.
  claim (result is none)
    == every vial in old @opened { not is_usable(vial, @kind, now, until, tables) }
  claim if result is none { identical(self, old self) }

  // The dose comes out of the vial that's named, and no other.
  claim if result is some(used) {
    @opened.filter(vial => vial.number != used.number)
        == (old @opened).filter(vial => vial.number != used.number)
      and @open_doses() == old @open_doses() - 1
  }

  claim if result is some(used) {
    used.doses == 1 or @opened.has(OpenVial { ..used, doses: used.doses - 1 })
  }

  claim @sealed == old @sealed

  // No dose is given after its time runs out.
  claim if result is some(used) {
    (old @opened).has(used) and is_usable(used, @kind, now, until, tables)
  }

  // The usable dose that expires soonest goes first.
  claim if result is some(used) {
    every vial in old @opened {
      if is_usable(vial, @kind, now, until, tables) { expiry(used, @kind) <= expiry(vial, @kind) }
    }
  }

  index = try @find_soonest(now, until, tables)
  vial = @opened[index]
  if vial.doses == 1 { _ = @opened.remove(index) } else { @opened[index].doses -= 1 }
  @given += 1
  vial
}

// Whether `choice` is the position of the usable vial that expires soonest, or none if there's
// none.
spec fn is_soonest(
  choice: Size?,
  vials: [OpenVial],
  kind: VialType,
  now: Int,
  until: Int,
  tables: Places,
) -> Bool {
  if choice is some(index) {
    index < vials.size
      and is_usable(vials[index], kind, now, until, tables)
      and every vial in vials {
        if is_usable(vial, kind, now, until, tables) {
          expiry(vials[index], kind) <= expiry(vial, kind)
        }
      }
  } else {
    every vial in vials { not is_usable(vial, kind, now, until, tables) }
  }
}

fn Stock.find_soonest(self, now: Int, until: Int, tables: Places) -> Size? {
  claim is_soonest(result, @opened, @kind, now, until, tables)

  var soonest: Size? = none
  for index, vial in @opened {
    use_by = vial.use_by(@kind)
    if now < vial.ready_at(@kind) or use_by < until { continue }
    if vial.table is some(table) and not tables.is_free(table, now) { continue }
    if soonest is some(best) and @opened[best].use_by(@kind) <= use_by { continue }
    soonest = index
  }

  soonest
}

pub table Reason | label: Str {
  expired        | "expired"
  left_open      | "left open at closing"
  unopened       | "thawed but unopened"
}

pub data Discard { vial: Int, doses: Int, reason: Reason }

spec fn keeps_until(vial: SealedVial, kind: VialType, minute: Int) -> Bool {
  minute <= vial.thawed_at + kind.keeps_thawed_minutes
}

// Discards the vials that are too near their use-by time for a dose to be given from them.
pub fn Stock.discard_expired(edit self, until: Int) -> List<Discard> {
  // An open vial is thrown away only if its time has run out.
  claim @opened == (old @opened).filter(vial => until <= expiry(vial, @kind))

  // A sealed one goes only if it couldn't be prepared in time.
  claim @sealed
    == (old @sealed).filter(vial => keeps_until(vial, @kind, until + @kind.prepare_minutes))

  // The doses are booked under the right reason.
  claim @waste.expired - old @waste.expired == old @open_doses() - @open_doses()
  claim @waste.unopened - old @waste.unopened == (old @sealed.size - @sealed.size) * @kind.doses
  claim @waste.left_open == old @waste.left_open

  // The list accounts for every dose that was thrown away.
  claim result.sum(discard => discard.doses) == @waste.total() - old @waste.total()

  kind = @kind
  expired = @opened.filter(vial => vial.use_by(kind) < until)
  @opened.retain(vial => vial.use_by(kind) >= until)
  @waste.expired += expired.sum(vial => vial.doses)

  expired.map(vial => Discard { vial: vial.number, doses: vial.doses, reason: :expired })
    + @discard_sealed(until + kind.prepare_minutes)
}

// Discards the open vials, and the thawed ones that won't keep until `reopening`.
pub fn Stock.close(edit self, reopening: Int) -> List<Discard> {
  claim @opened.is_empty()
  claim @sealed == (old @sealed).filter(vial => keeps_until(vial, @kind, reopening))

  // The doses are booked under the right reason.
  claim @waste.left_open - old @waste.left_open == old @open_doses()
  claim @waste.unopened - old @waste.unopened == (old @sealed.size - @sealed.size) * @kind.doses
  claim @waste.expired == old @waste.expired

  // The list accounts for every dose that was thrown away.
  claim result.sum(discard => discard.doses) == @waste.total() - old @waste.total()

  left = @opened.map(vial => Discard { vial: vial.number, doses: vial.doses, reason: :left_open })
  @waste.left_open += @open_doses()
  @opened.clear()

  left + @discard_sealed(reopening)
}

fn Stock.discard_sealed(edit self, needed_until: Int) -> List<Discard> {
  claim @sealed == (old @sealed).filter(vial => keeps_until(vial, @kind, needed_until))
  claim @opened == old @opened

  kind = @kind
  spoiled = @sealed.filter(vial => vial.use_by(kind) < needed_until)
  @sealed.retain(vial => vial.use_by(kind) >= needed_until)
  @waste.unopened += spoiled.size * kind.doses

  spoiled.map(vial => Discard { vial: vial.number, doses: kind.doses, reason: :unopened })
}
