// How long to wait before each reminder. Gaps are counted in calendar days.
import json { Json }

// Up to ten years, which keeps every due date on the calendar.
pub type Days = Int where 1 <= it <= 3650

pub data Cadence is Json {
  first_gap_days: Days = 7,
  shorten_by_days: Days = 2,
  floor_days: Days = 2,
} where floor_days <= first_gap_days, "floor_days is above first_gap_days"

// Returns the gap before the next reminder, when `reminders` have been sent. `previous` is the gap
// that really came before the last of them. It only matters after a nudge, or if the cadence has
// been edited since.
pub fn Cadence.next_gap(self, reminders: Size, previous: Int?) -> Days {
  claim result >= @floor_days
  claim if reminders == 0 and previous is none { result == @first_gap_days }

  // Reminders come closer together each time, until they reach the floor.
  claim if previous is some(gap) { result < gap or result == @floor_days }

  planned = @first_gap_days - reminders * @shorten_by_days
  shortened = if previous is some(gap) { min(planned, gap - @shorten_by_days) } else { planned }
  max(shortened, @floor_days)
}

test "the usual gaps are 7, 5, 3 and then 2 days" {
  usual = Cadence {}
  expect usual.next_gap(0, none) == 7
  expect usual.next_gap(1, 7) == 5
  expect usual.next_gap(2, 5) == 3
  expect usual.next_gap(3, 3) == 2
  expect usual.next_gap(400, 2) == 2
}

test "a late reminder doesn't lengthen the next gap" { expect Cadence {}.next_gap(1, 30) == 5 }

test "a slower cadence doesn't lengthen the gaps, unless its floor does" {
  expect Cadence { first_gap_days: 30 }.next_gap(1, 7) == 5
  expect Cadence { first_gap_days: 30, floor_days: 10 }.next_gap(1, 7) == 10
}
