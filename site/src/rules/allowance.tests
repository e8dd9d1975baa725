import json
import ./helpers { day }

fn deadline(
  count: Count,
  unit: Unit,
  direction: Direction,
  start: Str,
  closed: [Str] = [],
) -> Text {
  holidays: Holidays = Map.of(closed, text => (day(text), "Closed"))
  end = Allowance { count, unit, direction }.deadline(day(start), holidays) else return "none"
  "{end}"
}

// 8 January 2027 is a Friday.
test "working days skip weekends in both directions" {
  expect deadline(1, :working_days, :after, "2027-01-08") == "2027-01-11"
  expect deadline(10, :working_days, :after, "2027-01-08") == "2027-01-22"
  expect deadline(1, :working_days, :before, "2027-01-11") == "2027-01-08"
  expect deadline(6, :working_days, :before, "2027-01-18") == "2027-01-08"
}

test "working days skip Easter in both directions" {
  easter = ["2027-03-29", "2027-03-26"]
  expect deadline(1, :working_days, :after, "2027-03-25", closed: easter) == "2027-03-30"
  expect deadline(2, :working_days, :before, "2027-03-30", closed: easter) == "2027-03-24"
}

test "a holiday on a weekend is skipped only once" {
  expect deadline(1, :working_days, :after, "2027-01-08", closed: ["2027-01-09"]) == "2027-01-11"
}

test "the trigger's own day isn't counted, even if nobody works on it" {
  expect deadline(1, :working_days, :after, "2027-01-09") == "2027-01-11"
  expect deadline(1, :working_days, :before, "2027-01-10") == "2027-01-08"
  expect deadline(0, :working_days, :after, "2027-01-09") == "2027-01-09"
}

test "calendar days and weeks skip nothing" {
  expect deadline(30, :days, :after, "2027-01-08", closed: ["2027-02-07"]) == "2027-02-07"
  expect deadline(60, :days, :before, "2028-03-31") == "2028-01-31"
  expect deadline(2, :weeks, :before, "2027-01-08") == "2026-12-25"
}

test "months and years stop at the end of a short month" {
  expect deadline(1, :months, :after, "2027-01-31") == "2027-02-28"
  expect deadline(3, :months, :before, "2028-05-31") == "2028-02-29"
  expect deadline(1, :years, :after, "2028-02-29") == "2029-02-28"
}

test "a count that runs off the calendar has no date" {
  unit = each(Unit.working_days, Unit.days, Unit.weeks, Unit.months, Unit.years)
  expect deadline(5, unit, :after, "9999-12-30") == "none"
  expect deadline(5, unit, :before, "0000-01-02") == "none"
}

type Offset = Int where -40 <= it <= 40
type Few = Int where 1 <= it <= 30

test "a count agrees with a list of every working day" (
  start: Offset,
  count: Few,
  direction: Direction,
  closed: List<Offset>,
) {
  // The model counts from a Monday, and so doesn't need to ask what weekday a date is.
  monday = day("2027-01-04").day_number()
  var open = List<Int>()
  for offset in -200..=200 {
    if offset.floor_mod(7) < 5 and not closed.any(it => it == offset) { open.push(offset) }
  }

  expected = match direction {
    :after => open.filter(it => it > start)[count - 1]
    :before => open.filter(it => it < start).reversed()[count - 1]
  }

  holidays: Holidays = Map.of(closed, it => (Date.from_day_number(monday + it), "Closed"))
  allowance = Allowance { count, unit: :working_days, direction }
  end = allowance.deadline(Date.from_day_number(monday + start), holidays)
  expect end == Date.from_day_number(monday + expected)
}

expect Allowance { count: 1, unit: :days, direction: :before }.phrase() == "1 calendar day before"
expect Allowance { count: 0, unit: :weeks, direction: :after }.phrase() == "On the same day as"

test "the message for a count that's too large gives the real limit" {
  message = ("{json.decode<Count>("{max_count + 1}")}") catch refusal { "{refusal}" }
  expect message.contains("Enter a whole number from 0 to {max_count}.")
}
