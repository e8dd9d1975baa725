// Working days, which skip weekends and the listed holidays.
import time { Date, DayNumber }

const first_day = -719_528  // This is 1 January of the year 0.
const last_day = 2_932_896  // This is 31 December 9999.

pub type Direction = after | before

// Each holiday's name, by its date.
pub type Holidays = Map<Date, Text>

pub fn is_weekend(day: Date) -> Bool { day.weekday() >= 6 }

pub fn is_working_day(day: Date, holidays: Holidays) -> Bool {
  claim result == (day.weekday() is 1..=5 and not holidays.has(day))

  not is_weekend(day) and not holidays.has(day)
}

// How many working days there are from `first` to `last`, with both included.
pub spec fn working_days_in(first: Int, last: Int, holidays: Holidays) -> Int {
  range_list(first, last + 1).count(day => is_worked(day, holidays))
}

pub spec fn is_worked(day: Int, holidays: Holidays) -> Bool {
  first_day <= day <= last_day and is_working_day(Date.from_day_number(day), holidays)
}

// A run of days that has just one working day has no second.
pub proof fn only_one_is_worked(first: Int, last: Int, one: Int, other: Int, holidays: Holidays) {
  claim if first <= one < other <= last
      and is_worked(one, holidays)
      and is_worked(other, holidays) {
    working_days_in(first, last, holidays) >= 2
  }

  decreases last - first

  if first <= one < other <= last {
    if other < last {
      only_one_is_worked(first, last - 1, one, other, holidays)
    } else {
      prove range_list(first, last)[one - first] == one
    }
  }
}

// How many working days a count from `start` has passed when it gets to `end`. The day that it
// starts from is never one of them.
pub spec fn counted(start: Int, end: Int, direction: Direction, holidays: Holidays) -> Int {
  match direction {
    :after => working_days_in(start + 1, end, holidays)
    :before => working_days_in(end, start - 1, holidays)
  }
}

pub fn edge_of_calendar(direction: Direction) -> DayNumber {
  // A count may give up here, so an edge that moved in would excuse a missing date.
  claim Date.from_day_number(result) is Date { year, month, day }
    and (year, month, day) == if direction == :after { (9999, 12, 31) } else { (0, 1, 1) }

  if direction == :after { last_day } else { first_day }
}

// Finds the day that's `count` working days after or before `start`.
pub fn count_working_days(
  start: DayNumber,
  count: Size,
  direction: Direction,
  holidays: Holidays,
) -> DayNumber? {
  claim terminates
  claim if result is some(end) {
    counted(start, end, direction, holidays) == count
      and (if count == 0 { end == start } else { is_worked(end, holidays) })
  }

  // Nobody gets less time, or less notice, than the same number of plain days would give.
  claim if result is some(end) {
    if direction == :after { end >= start + count } else { end <= start - count }
  }

  // It only gives up if the calendar runs out.
  claim if result is none {
    counted(start, edge_of_calendar(direction), direction, holidays) < count
  }

  var day = start, left = count
  while left > 0 {
    invariant left <= count and counted(start, day, direction, holidays) == count - left
    invariant if direction == :after {
      day >= start + count - left
    } else {
      day <= start - count + left
    }

    // The count can only run out on a working day.
    invariant if left == 0 {
      if count == 0 { day == start } else { is_worked(day, holidays) }
    }

    decreases (edge_of_calendar(direction) - day).abs()

    if day == edge_of_calendar(direction) { return none }
    day += if direction == :after { 1 } else { -1 }
    if is_working_day(Date.from_day_number(day), holidays) { left -= 1 }
  }

  day
}
