// The time that a clause allows, such as ten working days after something.
import time { Date }
import ./calendar { Direction, Holidays }

pub const max_count = 999

// A type's message can't name a constant, so a test keeps this one in step with `max_count`.
pub type Count = Int where 0 <= it <= max_count, "Enter a whole number from 0 to 999."

pub table Unit | singular: Str  | plural: Str {
  working_days | "working day"  | "working days"
  days         | "calendar day" | "calendar days"
  weeks        | "week"         | "weeks"
  months       | "month"        | "months"
  years        | "year"         | "years"
}

pub data Allowance { count: Count, unit: Unit, direction: Direction }

// The day on which the time runs out. It's none if that's outside the years 0 to 9999.
pub fn Allowance.deadline(self, start: Date, holidays: Holidays) -> Date? {
  // A notice that's due before something is never dated after it, and nor is the reverse.
  claim if result is some(end) {
    if @direction == :after { end >= start } else { end <= start }
  }

  claim if @unit == :working_days and result is some(end) {
    calendar.counted(start.day_number(), end.day_number(), @direction, holidays) == @count
      and (if @count == 0 { end == start } else { calendar.is_working_day(end, holidays) })
  }

  claim if result is some(end) {
    days_apart = time.days_between(start, end).abs()
    months_apart = (end.year * 12 + end.month - start.year * 12 - start.month).abs()
    keeps_its_day = end.day == min(start.day, time.days_in_month(end.year, end.month))
    match @unit {
      :working_days => days_apart >= @count
      :days => days_apart == @count
      :weeks => days_apart == @count * 7
      :months => months_apart == @count and keeps_its_day
      :years => months_apart == @count * 12 and keeps_its_day
    }
  }

  // No ordinary date is left without a deadline.
  claim if result is none {
    edge = calendar.edge_of_calendar(@direction)
    if @unit == :working_days {
      calendar.counted(start.day_number(), edge, @direction, holidays) < @count
    } else {
      start.year is not 1000..=9000
    }
  }

  steps = if @direction == :after { @count } else { -@count }
  match @unit {
    :working_days => {
      end = try calendar.count_working_days(start.day_number(), @count, @direction, holidays)
      Date.from_day_number(end)
    }
    :days => start.plus_days(steps)
    :weeks => start.plus_days(steps * 7)
    :months => start.plus_months(steps)
    :years => start.plus_months(steps * 12)
  }
}

// The words that go before a trigger's name, such as "10 working days after".
pub fn Allowance.phrase(self) -> Text {
  if @count == 0 { return "On the same day as" }
  "{@count} {if @count == 1 { @unit.singular } else { @unit.plural }} {@direction.name}"
}
