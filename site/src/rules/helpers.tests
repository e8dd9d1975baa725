import time { Date }
import ./allowance { Allowance, Count, Unit }
import ./calendar { Direction }
import ./contract { Contract, Event }
import ./duties { Duty, DutyId, EventId, Trigger }
import ./rounds { Round, Schedule }

pub fn day(text: Str) -> Date { Date.parse(text) else panic("a test has a mistyped date") }

// A duty of Ann's in the first clause, which allows some working days.
pub fn duty(trigger: Trigger, count: Count = 1, direction: Direction = :after) -> Duty {
  allowance = Allowance { count, unit: :working_days, direction }
  Duty { party: "Ann", action: "Pay", trigger, allowance, clause: 0 }
}

pub fn term(party: Str, action: Str, count: Count, unit: Unit, trigger: Trigger) -> Duty {
  Duty {
    party,
    action,
    trigger,
    allowance: Allowance { count, unit, direction: :after },
    clause: 0,
  }
}

pub const month_end = EventId(1)
pub const invoicing = DutyId(2)
pub const paying = DutyId(3)

pub fn monthly(rounds: Round, first: Str = "2027-01-31") -> Event {
  schedule = Schedule { interval: 1, period: :months, rounds }
  Event { name: "Month end", date: day(first), repeat: :scheduled(schedule) }
}

// The Supplier invoices after each of 12 month ends, and the Customer pays after each invoice.
pub fn billing() -> Contract {
  var contract = Contract("Sale", "1. The Supplier invoices.\n2. The Customer pays.")
  _ = contract.add_event(monthly(12))
  _ = contract.add_duty(term("Supplier", "Invoice", 5, :working_days, :event(month_end)))
  _ = contract.add_duty(Duty { ..term("Customer", "Pay", 30, :days, :done(invoicing)), clause: 1 })
  contract
}

// Round 1 of the invoice was done on 3 February, and round 2 on 1 March.
pub fn invoiced() -> Contract {
  var contract = billing()
  contract.set_done(invoicing, 2, day("2027-03-01"))
  contract.set_done(invoicing, 1, day("2027-02-03"))
  contract
}
