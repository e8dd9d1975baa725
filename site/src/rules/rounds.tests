import ./helpers { day }

fn dates(first: Str, schedule: Schedule) -> List<Text> {
  List.filled_by(schedule.rounds, at => match schedule.date_in(at + 1, day(first)) {
    some(date) => "{date}"
    none => "none"
  })
}

test "a short month doesn't shift the rounds after it" {
  expect dates("2027-01-31", Schedule { interval: 1, period: :months, rounds: 3 })
    == ["2027-01-31", "2027-02-28", "2027-03-31"]
  expect dates("2028-02-29", Schedule { interval: 1, period: :years, rounds: 5 })
    == ["2028-02-29", "2029-02-28", "2030-02-28", "2031-02-28", "2032-02-29"]
}

test "rounds keep to the first date's day, unless month ends are chosen" {
  quarterly = Schedule { interval: 3, period: :months, rounds: 3 }
  expect dates("2027-06-30", quarterly) == ["2027-06-30", "2027-09-30", "2027-12-30"]
  expect dates("2027-06-30", Schedule { ..quarterly, at_month_ends: true })
    == ["2027-06-30", "2027-09-30", "2027-12-31"]
}

expect dates("2027-03-01", Schedule { interval: 2, period: :weeks, rounds: 3 })
  == ["2027-03-01", "2027-03-15", "2027-03-29"]

test "month ends need months, and a first date that ends its month" {
  ends = Schedule { interval: 1, period: :months, rounds: 2, at_month_ends: true }
  expect ends.suits(day("2027-02-28"))
  expect not ends.suits(day("2028-02-28")) and not ends.suits(none)
  expect not Schedule { ..ends, period: :years }.suits(day("2027-02-28"))
}

test "a schedule may reach the last day of 9999, and not pass it" {
  weekly = Schedule { interval: 1, period: :weeks, rounds: 2 }
  expect weekly.suits(day("9999-12-24")) and not weekly.suits(day("9999-12-25"))
  expect weekly.suits(none)
  expect not Schedule { interval: 99, period: :years, rounds: 120 }.suits(none)
}
