// An event, and the date of each of its rounds.
part of contract

// Something that happens in the world, such as a delivery. It has no date until one is entered.
// If it repeats, `date` is round 1's. If not, it has just that one round.
pub data Event { name: Text, date: Date? = none, repeat: Repeat? = none }
  where if repeat is some(:scheduled(schedule)) { schedule.suits(date) } else { true }

pub fn Event.rounds(self) -> Round { @repeat?.rounds() else 1 }

pub fn Event.repeats_as_it_happens(self) -> Bool { @repeat is some(:as_it_happens(_)) }

pub fn Event.date_in(self, round: Round) -> Date? {
  // A round's date is the one that was entered for it, or else the one that its schedule gives.
  claim if round == 1 { result == @date }
  claim if round > @rounds() { result is none }
  claim if @repeat is some(:as_it_happens(later)) {
    every at, day in later { round != at + 2 or result == day }
  }

  claim if @repeat is some(:scheduled(schedule)) and round <= schedule.rounds {
    (result is none) == (@date is none)
      and (if @date is some(first) { result == schedule.date_in(round, first) })
  }

  if round == 1 { return @date }
  if round > @rounds() { return none }
  match try @repeat {
    :scheduled(schedule) => schedule.date_in(round, try @date)
    :as_it_happens(later) => later[round - 2]
  }
}

spec fn only_date_differs(earlier: Event, later: Event, round: Round, day: Date?) -> Bool {
  later.date_in(round) == day and every other: Round {
    other == round or later.date_in(other) == earlier.date_in(other)
  }
}

// It's none if the change can't be made.
fn Event.after(self, change: RoundChange) -> Event? {
  claim (result is not none)
    == (@repeats_as_it_happens() and match change {
      :add(_) => @rounds() < max_rounds
      :redate(round, _) => round <= @rounds()
      :remove(round) => round == @rounds() and round > 1
    })

  // It changes the one round, and every other keeps its number and its date.
  claim if result is some(changed) {
    changed.name == @name and changed.repeats_as_it_happens() and match change {
      :add(day) => changed.rounds() == @rounds() + 1
        and only_date_differs(self, changed, changed.rounds(), day)
      :redate(round, day) =>
        changed.rounds() == @rounds() and only_date_differs(self, changed, round, day)
      :remove(round) =>
        changed.rounds() == @rounds() - 1 and only_date_differs(self, changed, round, none)
    }
  }

  some(:as_it_happens(later)) = @repeat else return none
  var dates: List<Date?> = [@date] + later
  match change {
    :add(day) if dates.size < max_rounds => dates.push(day)
    :redate(round, day) if round <= dates.size => dates[round - 1] = day
    :remove(round) if round == dates.size and round > 1 => dates.truncate(round - 1)
    else => return none
  }

  Event { ..self, date: dates[0], repeat: :as_it_happens(dates[1..]) }
}
