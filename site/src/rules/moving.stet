// Moves a deadline off a weekend or a holiday, if the reader has chosen that for its duty.
import time { Date }
import ./allowance { Allowance }
import ./calendar { Direction, Holidays }

// What to do with a deadline that lands on a day off.
pub table OnDayOff | label: Str                          | direction: Direction? {
  leave            | "Leave it there"                    | none
  next             | "Move it to the next working day"   | :after
  previous         | "Move it to the working day before" | :before
}

pub type Move =
  | unmoved
  | moved_from(Date)
  // A move was chosen, but would have taken the deadline past its own trigger.
  | held

// The day on which the allowance ran out, for a deadline that's due on this one.
pub fn Move.landed(self, due: Date) -> Date {
  if self is :moved_from(landed) { landed } else { due }
}

pub data Deadline { due: Date, move: Move }

// Counts the allowance, and then moves the result. It's none if either leaves the years 0 to 9999.
pub fn deadline(
  allowance: Allowance,
  choice: OnDayOff,
  start: Date,
  holidays: Holidays,
) -> Deadline? {
  // Nothing is moved unless that was chosen, and a working day stays.
  claim match allowance.deadline(start, holidays) {
    none => result is none
    some(landed) => (result == Deadline { due: landed, move: :unmoved })
      == (choice == :leave or calendar.is_working_day(landed, holidays))
  }

  // A deadline is either where the count landed, or says that it was moved from there.
  claim if result is some(found) {
    allowance.deadline(start, holidays)
      == if found.move is :moved_from(landed) { landed } else { found.due }
  }

  // A move ends on the first working day that it comes to, in the chosen direction.
  claim if result is some(found) and found.move is :moved_from(landed) {
    (from, to) = (landed.day_number(), found.due.day_number())
    calendar.is_working_day(found.due, holidays) and match choice {
      :leave => false
      :next => to > from and calendar.working_days_in(from + 1, to, holidays) == 1
      :previous => to < from and calendar.working_days_in(to, from - 1, holidays) == 1
    }
  }

  // Moved or not, a notice that's due some time before something is never dated after it, and nor
  // is the reverse.
  claim if result is some(found) and allowance.count > 0 {
    if allowance.direction == :after { found.due >= start } else { found.due <= start }
  }

  // Only that stops a chosen move, when it's toward the trigger and there's no working day left.
  claim if allowance.deadline(start, holidays) is some(landed) and result is some(found) {
    (from, trigger) = (landed.day_number(), start.day_number())
    if found.move == :unmoved {
      found.due == landed
    } else if found.move == :held {
      allowance.count > 0 and match (allowance.direction, choice) {
        (:before, :next) => every day in from..=trigger { not calendar.is_worked(day, holidays) }
        (:after, :previous) => every day in trigger..=from { not calendar.is_worked(day, holidays) }
        else => false
      }
    }
  }

  // A move loses the date only if the calendar has no working day left in that direction.
  claim if allowance.deadline(start, holidays) is some(landed) and result is none {
    choice.direction is some(way)
      and calendar.counted(landed.day_number(), calendar.edge_of_calendar(way), way, holidays) == 0
  }

  landed = try allowance.deadline(start, holidays)
  if choice.direction is some(direction) and not calendar.is_working_day(landed, holidays) {
    due = try Allowance { count: 1, unit: :working_days, direction }.deadline(landed, holidays)
    spec (from, to) = (landed.day_number(), due.day_number())
    prove every day: Int {
      if from < day < to or to < day < from { not calendar.is_worked(day, holidays) }
    } by {
      calendar.only_one_is_worked(from + 1, to, day, to, holidays)
      calendar.only_one_is_worked(to, from - 1, to, day, holidays)
    }

    if passes_trigger(allowance, start, due) { return Deadline { due: landed, move: :held } }
    return Deadline { due, move: :moved_from(landed) }
  }

  Deadline { due: landed, move: :unmoved }
}

// An allowance of 0 is the trigger's own day, and so has no side of it to keep to.
fn passes_trigger(allowance: Allowance, start: Date, due: Date) -> Bool {
  allowance.count > 0 and if allowance.direction == :after { due < start } else { due > start }
}
