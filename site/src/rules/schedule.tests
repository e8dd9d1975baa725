import ./contract { Event }
import ./duties { EventId }
import ./helpers { billing, day, duty, invoicing, month_end, paying, term }
import ./rounds { Repeat }

const delivery = EventId(1)
const inspect = DutyId(2)
const invoice = DutyId(3)
const remind = DutyId(4)

// Ann inspects within 10 days of delivery, and invoices 5 days after she has. Bo reminds her 2 days
// before the inspection is due.
fn sale(delivered: Date?) -> Contract {
  var contract = Contract("Sale", "1. Ann inspects.\n2. Ann invoices.\n3. Bo reminds.")
  _ = contract.add_event(Event { name: "Delivery", date: delivered })
  _ = contract.add_duty(duty(:event(delivery), count: 10))
  _ = contract.add_duty(Duty { ..duty(:done(inspect), count: 5), clause: 1 })
  _ = contract.add_duty(Duty {
    ..duty(:due(inspect), count: 2, direction: :before),
    party: "Bo",
    clause: 2,
  })

  contract
}

test "with no dates, each duty names the date that it needs" {
  contract = sale(none)
  expect entry_for(contract, inspect, 1).timing == :waiting(:event(delivery))
  expect entry_for(contract, invoice, 1).timing == :waiting(:done(inspect))
  expect entry_for(contract, remind, 1).timing == :waiting(:event(delivery))
}

test "a deadline is never taken for the day that a duty was done" {
  var contract = sale(day("2027-01-04"))
  expect entry_for(contract, inspect, 1).timing.due() == day("2027-01-18")
  expect entry_for(contract, invoice, 1).timing == :waiting(:done(inspect))
  contract.set_done(inspect, 1, day("2027-01-06"))
  expect entry_for(contract, invoice, 1).timing.due() == day("2027-01-13")
  expect entry_for(contract, remind, 1).timing.due() == day("2027-01-14")
}

test "a holiday moves every deadline down the chain" {
  var contract = sale(day("2027-01-04"))
  contract.holidays[day("2027-01-06")] = "Epiphany"
  expect entry_for(contract, remind, 1).timing
    == :dated(day("2027-01-19"), day("2027-01-15"), :unmoved)
}

expect entry_for(sale(day("9999-12-30")), remind, 1).timing == :off_calendar

test "a party's list has its own duties, with those that are done last" {
  var contract = sale(day("2027-01-04"))
  contract.set_done(inspect, 1, day("2027-01-06"))
  expect entries_for(contract, "Ann").map(it => it.clause.text)
    == ["Ann invoices.", "Ann inspects."]
  expect entries_for(contract, "Cy").is_empty()
}

test "a duty isn't overdue until the day after it's due" {
  entry = entry_for(sale(day("2027-01-04")), inspect, 1)
  expect entry.standing(day("2027-01-10")) == :later
  expect entry.standing(day("2027-01-11")) == :soon
  expect entry.standing(day("2027-01-18")) == :soon
  expect entry.standing(day("2027-01-19")) == :overdue
}

fn deadlines_of(contract: Contract, id: DutyId) -> List<Date?> {
  all_entries(contract).filter(entry => entry.id == id).map(entry => entry.timing.due())
}

test "each round of a duty counts from that round's date, with the holidays" {
  var contract = billing()
  due = deadlines_of(contract, invoicing)
  expect due.size == 12 and due[11] == day("2028-01-07")
  expect due[0] == day("2027-02-05") and due[1] == day("2027-03-05") and due[2] == day("2027-04-07")
  contract.holidays[day("2027-04-02")] = "Fair"
  var moved = copy due
  moved[2] = day("2027-04-08")
  expect deadlines_of(contract, invoicing) == moved
}

test "a duty that's done starts the next one's clock in that round alone" {
  var contract = billing()
  contract.set_done(invoicing, 1, day("2027-02-03"))
  expect entry_for(contract, paying, 1).timing.due() == day("2027-03-05")
  expect all_entries(contract).count(entry => entry.timing == :waiting(:done(invoicing))) == 11
  expect all_entries(contract).count(entry => entry.is_open()) == 23
  expect contract.set_done(invoicing, 13, day("2027-02-03")) fails :missing
}

test "a round with no date waits, and rounds are listed by deadline whatever their numbers" {
  var contract = billing()
  repeat = Repeat.as_it_happens([none, day("2027-01-04")])
  contract.change_event(month_end, Event { name: "Order", date: day("2027-02-01"), repeat })
  expect entries_for(contract, "Supplier").map(entry => entry.round) == [3, 1, 2]
  expect entry_for(contract, invoicing, 2).timing == :waiting(:event(month_end))
}

test "a duty counts from the day that its trigger was moved to, and moves only by its own choice" {
  var contract = Contract("Sale", "1. Ann pays, and Bo sends a receipt.")
  billed = contract.add_event(Event { name: "Invoice", date: day("2027-02-05") })
  pay = contract.add_duty(Duty {
    ..term("Ann", "Pay", 30, :days, :event(billed)),
    on_day_off: :next,
  })

  receipt = term("Bo", "Send a receipt", 5, :days, :due(pay))
  left = contract.add_duty(receipt)
  moved = contract.add_duty(Duty { ..receipt, on_day_off: :next })
  (monday, saturday) = (day("2027-03-08"), day("2027-03-13"))
  expect entry_for(contract, pay, 1).timing
    == :dated(day("2027-02-05"), monday, :moved_from(day("2027-03-07")))
  expect entry_for(contract, left, 1).timing == :dated(monday, saturday, :unmoved)
  expect entry_for(contract, moved, 1).timing
    == :dated(monday, day("2027-03-15"), :moved_from(saturday))
}

test "a done date on a day off stays, and is counted from" {
  var contract = Contract("Sale", "1. Ann pays, and Bo sends a receipt.")
  billed = contract.add_event(Event { name: "Invoice" })
  pay = contract.add_duty(Duty {
    ..term("Ann", "Pay", 30, :days, :event(billed)),
    on_day_off: :next,
  })

  receipt = contract.add_duty(term("Bo", "Send a receipt", 5, :days, :done(pay)))
  contract.set_done(pay, 1, day("2027-02-27"))
  expect entry_for(contract, receipt, 1).timing
    == :dated(day("2027-02-27"), day("2027-03-04"), :unmoved)
}
