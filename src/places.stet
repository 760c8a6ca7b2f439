// A row of things that each serve one person or vial at a time: preparers, tables or chairs.
import ./plan { Count }

// Places are numbered from 0.
pub type Places { pub readonly free_at: List<Int> }

// They're all free from the start of the day.
pub fn Places.new(count: Count) -> Places { Places { free_at: List.filled(count, 0) } }

pub fn Places.is_free(self, place: Int, now: Int) -> Bool {
  @free_at.get(place) is some(minute) and minute <= now
}

pub fn Places.first_free(self, now: Int) -> Size? { @free_at.find_where(minute => minute <= now) }

pub fn Places.occupy(edit self, place: Int, now: Int, until: Int) {
  require @is_free(place, now)

  @free_at[place] = until
}

test "a place is free again at the minute when its use ends" {
  var places = Places(2)
  places.occupy(0, 10, 20)
  expect places.first_free(10) == 1
  places.occupy(1, 10, 15)
  expect places.first_free(14) is none
  expect places.first_free(15) == 1
  expect places.first_free(20) == 0
}
