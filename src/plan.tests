import ./fixtures { clock_time, small_json, small_plan }

// What's wrong with the small plan once a piece of it is replaced.
fn complaint(piece: Str, replacement: Str) -> Text {
  _ = parse(small_json.replace(piece, replacement)) catch e { return "{e.place}: {e.reason}" }
  "accepted"
}

test "a plan is read" {
  plan = small_plan()
  expect plan.hours.opens.minute == 9 * 60
  expect plan.products[0].bookings[0].people == 3
  expect plan.rules.map(rule => rule.name) == ["early", "late"]
}

test "a mistake is reported with its place" {
  expect complaint(`"chairs": 4`, `"chairs": -1`) == "chairs: must be 0 to 1000000"
  expect complaint(`"bookings"`, `"boookings"`).starts_with("products[0].boookings: ")
  expect complaint("11:00", "11am")
    == "hours.closes: must be a time from 00:00 to 24:00, such as 09:30"
  expect complaint("11:00", "09:59")
    == "hours: must be in the order setup, opens, last_entry, closes, with some time to enter"
  expect complaint("09:30", "09:00") == "products[0].bookings[0]: must end after it begins"
  expect complaint("09:30", "10:01")
    == "products[0].bookings[0]: must be between opening at 09:00 and last entry at 10:00"
  expect complaint(`"late"`, `"early"`) == "rules[1].name: is used twice"
  expect complaint("Flu", each(" ", `a\nb`))
    == "products[0].name: must be one line of text that isn't blank"
  expect complaint(`"open_ahead_minutes": 10`, `"open_ahead_minutes": 61`)
    == "rules[0]: can't open further ahead than it thaws"
}

test "a plan may reach each limit, and not pass it" {
  expect complaint(`"patience": 600`, `"patience": 1000000`) == "accepted"
  expect complaint(`"patience": 600`, `"patience": 1000001`)
    == "minutes.patience: must be 1 to 1000000"
  expect complaint("08:00", each("00:00", "09:00")) == "accepted"
  expect complaint("11:00", each("10:00", "24:00")) == "accepted"
  expect complaint("09:30", "10:00") == "accepted"
  expect complaint("10:00", "09:00").starts_with("hours: must be in the order")
  expect complaint(`"from": "09:00"`, `"from": "08:59"`).starts_with("products[0].bookings[0]: ")
  expect complaint(`"bookings": [{"from": "09:00"`, `"walk_ins": [{"from": "08:59"`)
    .starts_with("products[0].walk_ins[0]: ")
}

test "a vial has to keep for long enough to be used" {
  expect complaint(each("180", "240"), "5") == "accepted"
  expect complaint(each("180", "240"), "4")
    == "products[0].vial: must keep for at least 5 minutes, thawed and open, to be prepared and given"
}

test "a plan needs a rule" {
  expect parse(json.encode(Plan { ..small_plan(), rules: [] })) fails InvalidPlan {
    place: "rules",
    reason: "needs at least one entry",
  }
}

test "a damaged plan is read or refused, without a panic" (position: u16, new_byte: u8?) {
  var source = copy small_json.bytes
  index = Int(position) % source.size
  if new_byte is some(byte) { source[index] = byte } else { source.truncate(index) }
  _ = parse(source) catch InvalidPlan(_) { return }
}

test "sharing is written as a word, or as the time when it begins" {
  (text, sharing) = each(
    (`"always"`, Sharing.always),
    (`"never"`, Sharing.never),
    (`{"from": "10:00"}`, Sharing.from(clock_time("10:00"))),
  )

  source = small_json.replace(`"name": "early"`, `"name": "early", "share_vials": ` + text)
  expect parse(source).rules[0].share_vials == sharing
}

test "a standby list is read, with the time when a rule calls it" {
  list = `"standby": {"people": 4, "accept_percent": 60, "travel_minutes": 9}`
  plan = parse(
    small_json
      .replace(`"Flu"`, `"Flu", ` + list)
      .replace(`"early"`, `"early", "call_standby_from": "10:30"`)
  )

  expect plan.products[0].standby
    == StandbyList { people: 4, accept_percent: 60, travel_minutes: 9 }
  expect plan.rules[0].call_standby_from == clock_time("10:30")
}

test "a rule's times may be at setup or closing, and not beyond them" {
  (setting, value, place) = each(
    ("call_standby_from", `"TIME"`, "call_standby_from"),
    ("share_vials", `{"from": "TIME"}`, "share_vials"),
    ("last_vials", `{"from": "TIME", "min_people": 3}`, "last_vials.from"),
  )

  (index, name) = each((0, `"early"`), (1, `"late"`))
  rule = "{name}, \"{setting}\": {value}"
  expect complaint(name, rule.replace("TIME", each("08:00", "8:30", "10:30", "11:00")))
    == "accepted"
  expect complaint(name, rule.replace("TIME", each("00:00", "07:59", "11:01", "24:00")))
    == "rules[{index}].{place}: must be between setup at 08:00 and closing at 11:00"
}

test "the setting for the last vials needs a time, and a minimum of at least one" {
  (setting, verdict) = each(
    (`{"from": "10:00", "min_people": 1}`, "accepted"),
    (`{"from": "10:00", "min_people": 0}`, "rules[0].last_vials.min_people: must be 1 to 1000000"),
    (`{"from": "10:00"}`, "rules[0].last_vials.min_people: is needed"),
    (`{"min_people": 3}`, "rules[0].last_vials.from: is needed"),
  )

  expect complaint(`"early"`, `"early", "last_vials": ` + setting) == verdict
}

test "a product has no helpers, and a rule offers them nothing, unless the plan says so" {
  expect small_plan().products[0].helpers == 0 and not small_plan().rules[0].leftovers_to_helpers

  plan = parse(
    small_json
      .replace(`"Flu"`, `"Flu", "helpers": 3`)
      .replace(`"early"`, `"early", "leftovers_to_helpers": true`)
      .replace(`"late"`, `"late", "leftovers_to_helpers": false`)
  )

  expect plan.products[0].helpers == 3
  expect plan.rules.map(rule => rule.leftovers_to_helpers) == [true, false]
}

test "a wrong number of helpers is refused as other counts are" {
  expect complaint(`"Flu"`, `"Flu", "helpers": ` + each("0", "1000000")) == "accepted"

  wrong = each("-1", "1000001", "1.5", `"3"`, "true", "null")
  verdict = complaint(`"Flu"`, `"Flu", "helpers": ` + wrong)
  expect verdict.starts_with("products[0].helpers: ")
  expect verdict == complaint(`"vials": 4`, `"vials": ` + wrong).replace("vials", "helpers")
}

test "the setting for helpers is only true or false" {
  (value, reason) =
    each(("1", "must be true or false"), (`"true"`, "must be true or false"), ("null", "is null"))

  expect complaint(`"early"`, `"early", "leftovers_to_helpers": ` + value)
    == "rules[0].leftovers_to_helpers: {reason}"
}
