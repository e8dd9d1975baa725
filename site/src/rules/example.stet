// A contract to try the page on. It's dated from today, so that it's always under way, and two of
// its time limits are left for the visitor to mark.
import time { Date }
import ./contract { Contract, Event }
import ./draft { Draft }
import ./duties { DutyId, Trigger }
import ./rounds { Repeat, Schedule }
import ./spotting

const text: Str = embed "example.txt"

pub fn under_way(today: Date) -> Contract {
  build(today.monday()) catch _ { panic("the example breaks a rule") }
}

fn build(monday: Date) -> Contract {
  var contract = Contract("Example: the bakery’s online shop", text)
  start = contract.add_event(Event { name: "Start Date", date: monday.plus_days(-32) })
  yearly = Repeat.scheduled(Schedule { interval: 1, period: :years, rounds: 5 })
  renewal =
    contract.add_event(Event { name: "Renewal Date", date: monday.plus_days(107), repeat: yearly })
  if monday.plus_days(7) is some(day) { contract.holidays[day] = "Town festival" }

  materials = mark(edit contract, "1.1", trigger: :event(start))
  delivery = mark(edit contract, "1.2", trigger: :done(materials))
  report = mark(edit contract, "2.1", trigger: :done(delivery))
  _ = mark(edit contract, "2.2", trigger: :due(report))
  _ = mark(edit contract, "2.3", trigger: :done(report))
  _ = mark(edit contract, "3.1")
  _ = mark(edit contract, "4.1", trigger: :event(renewal))

  contract.set_done(materials, 1, monday.plus_days(-27))
  contract.set_done(delivery, 1, monday.plus_days(-4))
  contract
}

fn mark(edit contract: Contract, label: Str, trigger: Trigger? = none) -> DutyId {
  clause = contract.clauses.find_where(it => it.label == label)
    else panic("the example has no such clause")
  draft = spotting.suggest(contract, clause, spotting.unmarked(contract, clause)[0])
  Draft { ..draft, trigger }.save(edit contract)
}
