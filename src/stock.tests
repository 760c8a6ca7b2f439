const pair = VialType {
  doses: 2,
  thaw_minutes: 10,
  keeps_thawed_minutes: 100,
  prepare_minutes: 5,
  keeps_open_minutes: 60,
}

// A stock of three vials, of which one began to thaw at minute 0 and was opened at this minute.
fn one_vial_open_from(minute: Int) -> Stock {
  var stock = Stock(pair, 3)
  _ = stock.thaw(0)
  _ = stock.open(minute)
  stock
}

test "a vial has to thaw and be prepared before it's used" {
  var stock = Stock(pair, 3)
  expect stock.thaw(0) == SealedVial { number: 1, thawed_at: 10 }
  expect not stock.can_open(9) and stock.can_open(10)
  _ = stock.open(10)
  expect stock.give(14, 15, Places(1)) is none
  expect stock.give(15, 16, Places(1))?.doses == 2
  expect stock.give(15, 16, Places(1))?.doses == 1
  expect stock.give(15, 16, Places(1)) is none
  expect stock.given == 2 and stock.doses_left() == 4
}

test "the earlier of the two use-by times counts" {
  (minute, use_by) = each((10, 70), (90, 110))
  var stock = one_vial_open_from(minute)
  expect stock.give(use_by - 1, use_by + 1, Places(1)) is none
  expect stock.give(use_by - 1, use_by, Places(1)) is not none
  expect stock.discard_expired(use_by).is_empty()
  expect stock.discard_expired(use_by + 1) == [Discard { vial: 1, doses: 1, reason: :expired }]
}

test "the vial that expires soonest is emptied first" {
  var stock = one_vial_open_from(10)
  _ = stock.thaw(10)
  _ = stock.open(20)
  expect List.filled_by(3, _ => stock.give(30, 31, Places(1))?.number else 0) == [1, 1, 2]
}

test "a sealed vial goes once it couldn't be prepared in time" {
  var stock = Stock(pair, 3)
  _ = stock.thaw(0)
  expect stock.discard_expired(105).is_empty()
  expect stock.discard_expired(106) == [Discard { vial: 1, doses: 2, reason: :unopened }]
}

test "closing discards open vials, and thawed ones that won't keep" {
  var stock = one_vial_open_from(10)
  _ = stock.thaw(0)
  _ = stock.thaw(1)
  expect stock.close(111).map(discard => discard.vial) == [1, 2]
  expect stock.waste == Waste { left_open: 2, unopened: 2 }
  expect stock.doses_left() == 2
}

test "a vial at a busy table is out of reach until it's shared" {
  var stock = Stock(pair, 3), tables = Places(2)
  for table in 0..2 {
    _ = stock.thaw(0)
    _ = stock.open(10 + table, table)
  }

  expect stock.give(20, 21, tables)?.number == 1
  tables.occupy(0, 20, 25)
  expect stock.give(20, 21, tables)?.number == 2
  tables.occupy(1, 20, 25)
  expect stock.give(20, 21, tables) is none
  stock.share()
  expect stock.give(20, 21, tables)?.number == 1
}
