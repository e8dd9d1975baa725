// An event as it stands in its form, where a schedule may be only half filled in.
import time { Date }
import unicode
import ./contract { Event }
import ./rounds {
  Interval, Period, Repeat, Round, Schedule, can_keep_to_month_ends, max_interval, max_rounds,
}

pub table Recurrence | label: Str {
  once               | "No"
  scheduled          | "On a schedule"
  as_it_happens      | "As it happens"
}

pub data EventDraft {
  name: Text = "",
  date: Date? = none,
  recurrence: Recurrence = :once,
  interval: Int? = 1,
  period: Period = :months,
  rounds: Int? = none,
  at_month_ends: Bool = false,
}

pub fn EventDraft.of(event: Event) -> EventDraft {
  plain = EventDraft { name: event.name, date: event.date, rounds: event.repeat?.rounds() }
  match event.repeat {
    none => plain
    some(:as_it_happens(_)) => EventDraft { ..plain, recurrence: :as_it_happens }
    some(:scheduled(Schedule { interval, period, at_month_ends, .. })) => EventDraft {
      ..plain,
      recurrence: :scheduled,
      interval,
      period,
      at_month_ends,
    }
  }
}

pub table Fault | message: Str {
  interval      | "The interval must be a whole number from 1 to {max_interval}."
  rounds        | "The number of rounds must be a whole number from 1 to {max_rounds}."
  too_late      | "This schedule would pass the year 9999."
}

fn EventDraft.schedule(self) -> Schedule {
  schedule = Schedule {
    interval: Interval.of(@interval else 0) else fail Fault.interval,
    period: @period,
    rounds: Round.of(@rounds else 0) else fail Fault.rounds,
    // The form hides this choice while it doesn't apply.
    at_month_ends: @at_month_ends and can_keep_to_month_ends(@period, @date),
  }

  if not schedule.ends_by_9999(@date) { fail Fault.too_late }
  schedule
}

// Says why it can't be saved, or none if it can.
pub fn EventDraft.fault(self) -> Fault? {
  if @recurrence == :scheduled {
    _ = @schedule() catch fault { return fault }
  }

  none
}

// The form doesn't have the later rounds of an event that repeats as it happens. They're taken from
// the event that's `saved`, with the dates that they have there.
pub fn EventDraft.event(self, saved: Event? = none) -> Event {
  // Nothing repeats unless the reader says so, and round 1 has the date that was entered.
  claim result.date == @date and (result.repeat is none) == (@recurrence == :once)
  claim if @recurrence == :scheduled {
    result.repeat is some(:scheduled(made))
      and (@interval, @period, @rounds) == (some(made.interval), made.period, some(made.rounds))
      and made.at_month_ends == (@at_month_ends and can_keep_to_month_ends(@period, @date))
  }

  claim if @recurrence == :as_it_happens {
    result.repeats_as_it_happens()
      and result.rounds() == (saved?.rounds() else 1)
      and every round: Round { round == 1 or result.date_in(round) == saved?.date_in(round) }
  }

  repeat: Repeat? = match @recurrence {
    :once => none
    :scheduled => :scheduled(@schedule() catch _ { panic("a draft is saved only without a fault") })
    :as_it_happens =>
      :as_it_happens(List.filled_by((saved?.rounds() else 1) - 1, at => saved?.date_in(at + 2)))
  }

  Event { name: unicode.trim(@name), date: @date, repeat }
}
