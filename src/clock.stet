// Times of day. The whole program counts in minutes since midnight.

pub const minutes_per_day = 24 * 60

pub type Minute = Int where 0 <= it <= minutes_per_day

// A time as a plan or a report writes it, such as 09:30.
pub data ClockTime { minute: Minute }

pub ClockTime is Shown {
  fn text(self) -> Text { "{(@minute / 60).zero_pad(2)}:{(@minute % 60).zero_pad(2)}" }
}

pub ClockTime is FromText {
  misfit = "must be a time from 00:00 to 24:00, such as 09:30"

  fn read(text: Str) -> ClockTime? {
    (hour_digits, some(minute_digits)) = text.cut(':') else return none
    if hour_digits.size > 2 or minute_digits.size != 2 { return none }
    hour = try hour_digits.parse_digits(10)
    minute = try minute_digits.parse_digits(10)
    if hour > 24 or minute > 59 { return none }
    ClockTime { minute: try Minute.of(hour * 60 + minute) }
  }
}

expect ClockTime.read("9:05") == ClockTime { minute: 545 }
expect ClockTime.read("24:00") == ClockTime { minute: 1440 }
expect ClockTime.read(each("", "9", ":30", "9:5", "09:60", "24:01", "-1:00", "09:30:00")) is none

test "a time reads back as it's printed" (time: ClockTime) {
  expect ClockTime.read("{time}") == time
}
