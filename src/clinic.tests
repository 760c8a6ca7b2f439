// Vials of five doses, which were opened at minute 0, are ready at 1 and run out at 60.
fn ready_stock(vials: Count, table: Size? = none) -> Stock {
  kind = VialType {
    doses: 5,
    thaw_minutes: 0,
    keeps_thawed_minutes: 100,
    prepare_minutes: 1,
    keeps_open_minutes: 60,
  }

  var stock = Stock(kind, vials)
  for _ in 0..vials {
    _ = stock.thaw(0)
    _ = stock.open(0, table)
  }

  stock
}

fn clinic_with(tables: Count, chairs: Count) -> Clinic {
  Clinic(tables, chairs, longest_visit: 6, observation: 15)
}

test "nobody is vaccinated until a chair is free" {
  var clinic = clinic_with(tables: 2, chairs: 1), stock = ready_stock(1)
  expect clinic.vaccinate_visitor(edit stock, 10, 4)?.chair_free_at == 29
  expect clinic.vaccinate_visitor(edit stock, each(10, 28), 4) is none
  expect stock.given == 1
  expect clinic.vaccinate_visitor(edit stock, 29, 4) is not none
}

test "nobody is vaccinated until a table is free" {
  var clinic = clinic_with(tables: 1, chairs: 2), stock = ready_stock(1)
  expect clinic.vaccinate_visitor(edit stock, 10, 4) is not none
  expect clinic.vaccinate_visitor(edit stock, 13, 4) is none
  expect clinic.vaccinate_visitor(edit stock, 14, 4)?.chair == 1
}

test "a dose has to outlast the longest visit" {
  var clinic = clinic_with(tables: 2, chairs: 2), stock = ready_stock(1)
  expect clinic.vaccinate_visitor(edit stock, 54, 2) is not none
  expect clinic.vaccinate_visitor(edit stock, 55, 2) is none
}

test "a helper needs a chair, and holds it for their observation" {
  var clinic = clinic_with(tables: 2, chairs: 1), stock = ready_stock(1)
  expect clinic.vaccinate_visitor(edit stock, 10, 4)?.chair_free_at == 29
  expect clinic.vaccinate_helper(edit stock, 28) is none
  expect clinic.vaccinate_helper(edit stock, 29)?.chair_free_at == 45
  expect clinic.vaccinate_helper(edit stock, 29) is none
  expect stock.given == 2
}

test "a helper needs no table, and may have a dose from a busy one's vial" {
  var clinic = clinic_with(tables: 1, chairs: 3), stock = ready_stock(1, table: 0)
  expect clinic.vaccinate_visitor(edit stock, 10, 4) is not none
  for _ in 0..2 {
    expect clinic.vaccinate_helper(edit stock, 11) is some(Shot { table: none, .. })
  }

  expect clinic.tables.free_at == [14]
}

test "a helper's dose has to be drawn up, and to outlast its minute" {
  var clinic = clinic_with(tables: 1, chairs: 2), stock = ready_stock(1)
  expect clinic.vaccinate_helper(edit stock, each(0, 60)) is none
  expect clinic.vaccinate_helper(edit stock, each(1, 59)) is not none
}
