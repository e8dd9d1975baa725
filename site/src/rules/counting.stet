// Lays a count out day by day, so that the reader can check it.
import time { Date }
import ./allowance { Unit }
import ./calendar { Holidays }

const longest_shown = 190

pub type Role = outside | start | counted(Int) | weekend | holiday(Text)

pub data Square { day: Date, role: Role }

pub fn can_show(start: Date, landed: Date, unit: Unit) -> Bool {
  unit is not :months | :years and 1 <= time.days_between(start, landed).abs() <= longest_shown
}

// The whole weeks, from Monday to Sunday, that the count passes through. It's numbered as far as
// `landed`, where the allowance ran out, and `due` is another day if the deadline was moved.
pub fn squares(
  start: Date,
  landed: Date,
  due: Date,
  unit: Unit,
  holidays: Holidays,
) -> List<Square> {
  path = if start <= landed { start.through(landed) } else { landed.through(start).reversed() }
  var roles = Map<Date, Role>(), count = 0
  for day in path {
    if day == start {
      roles[day] = :start
    } else if unit != :working_days or calendar.is_working_day(day, holidays) {
      count += 1
      roles[day] = :counted(count)
    } else {
      roles[day] = day_off(day, holidays)
    }
  }

  for day in min(landed, due).through(max(landed, due)) {
    if day != due and not roles.has(day) { roles[day] = day_off(day, holidays) }
  }

  (first, last) = (min(start, min(landed, due)), max(start, max(landed, due)))
  sunday = last.monday().plus_days(6) else last
  first.monday().through(sunday).map(day => Square { day, role: roles.get(day) else :outside })
}

fn day_off(day: Date, holidays: Holidays) -> Role {
  if holidays.get(day) is some(name) { :holiday(name) } else { :weekend }
}
