// The ways in which an event repeats. Each time that it happens is a round.
import time { Date }

pub const max_rounds = 120
pub const max_interval = 99

pub type Round = Int where 1 <= it <= max_rounds
pub type Interval = Int where 1 <= it <= max_interval

pub table Period | singular: Str {
  weeks          | "week"
  months         | "month"
  years          | "year"
}

pub data Schedule { interval: Interval, period: Period, rounds: Round, at_month_ends: Bool = false }

// The dates of round 2 and those after it.
pub type LaterDates = List<Date?> where it.size < max_rounds

// Either way, round 1 has the event's own date.
pub type Repeat = scheduled(Schedule) | as_it_happens(LaterDates)

// What can be done to one round of an event that repeats as it happens.
pub type RoundChange = add(Date?) | redate(Round, Date?) | remove(Round)

pub fn Repeat.rounds(self) -> Round {
  match self {
    :scheduled(schedule) => schedule.rounds
    :as_it_happens(later) => later.size + 1
  }
}

// It's none if that's past the year 9999.
pub fn Schedule.date_in(self, round: Round, first: Date) -> Date? {
  // Each round counts from the first date, so a short month doesn't shift later ones.
  spec periods = (round - 1) * @interval
  spec months = if @period == :years { periods * 12 } else { periods }
  claim if result is some(day) {
    last_day = time.days_in_month(day.year, day.month)
    if @period == :weeks {
      time.days_between(first, day) == periods * 7
    } else {
      day.year * 12 + day.month == first.year * 12 + first.month + months
        and day.day == if @at_month_ends { last_day } else { min(first.day, last_day) }
    }
  }

  claim (result is none)
    == if @period == :weeks {
      periods * 7 > time.days_between(first, Date { year: 9999, month: 12, day: 31 })
    } else {
      first.year * 12 + first.month + months > 9999 * 12 + 12
    }

  steps = (round - 1) * @interval
  if @period == :weeks { return first.plus_days(steps * 7) }
  day = try first.plus_months(if @period == :years { steps * 12 } else { steps })
  if @at_month_ends { day.with_day(31) } else { day }
}

// With no first date, this asks whether any first date would do.
pub fn Schedule.ends_by_9999(self, first: Date?) -> Bool {
  @date_in(@rounds, first else Date { year: 0, month: 1, day: 1 }) is not none
}

pub fn can_keep_to_month_ends(period: Period, first: Date?) -> Bool {
  period == :months and first is some(day) and day.day == time.days_in_month(day.year, day.month)
}

pub fn Schedule.suits(self, first: Date?) -> Bool {
  @ends_by_9999(first) and (not @at_month_ends or can_keep_to_month_ends(@period, first))
}
