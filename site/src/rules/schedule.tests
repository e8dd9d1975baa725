import ./contract { Event }
import ./duties { EventId }
import ./helpers { day, duty }

const delivery = EventId(1)
const inspect = DutyId(2)
const invoice = DutyId(3)
const remind = DutyId(4)

// Ann inspects within 10 days of delivery, and invoices 5 days after she has. Bo reminds her 2 days
// before the inspection is due.
fn sale(delivered: Date?) -> Contract {
  var contract = Contract("Sale", "1. Ann inspects.\n2. Ann invoices.\n3. Bo reminds.")
  _ = contract.add_event(Event { name: "Delivery", date: delivered })
  _ = contract.add_duty(duty(:event(delivery), count: 10))
  _ = contract.add_duty(Duty { ..duty(:done(inspect), count: 5), clause: 1 })
  _ = contract.add_duty(Duty {
    ..duty(:due(inspect), count: 2, direction: :before),
    party: "Bo",
    clause: 2,
  })

  contract
}

test "with no dates, each duty names the date that it needs" {
  contract = sale(none)
  expect entry_for(contract, inspect).timing == :waiting(:event(delivery))
  expect entry_for(contract, invoice).timing == :waiting(:done(inspect))
  expect entry_for(contract, remind).timing == :waiting(:event(delivery))
}

test "a deadline is never taken for the day that a duty was done" {
  var contract = sale(day("2027-01-04"))
  expect entry_for(contract, inspect).timing.due() == day("2027-01-18")
  expect entry_for(contract, invoice).timing == :waiting(:done(inspect))
  contract.set_done(inspect, day("2027-01-06"))
  expect entry_for(contract, invoice).timing.due() == day("2027-01-13")
  expect entry_for(contract, remind).timing.due() == day("2027-01-14")
}

test "a holiday moves every deadline down the chain" {
  var contract = sale(day("2027-01-04"))
  contract.holidays[day("2027-01-06")] = "Epiphany"
  expect entry_for(contract, remind).timing == :dated(day("2027-01-19"), day("2027-01-15"))
}

expect entry_for(sale(day("9999-12-30")), remind).timing == :off_calendar

test "a party's list has its own duties, with those that are done last" {
  var contract = sale(day("2027-01-04"))
  contract.set_done(inspect, day("2027-01-06"))
  expect entries_for(contract, "Ann").map(it => it.clause.text)
    == ["Ann invoices.", "Ann inspects."]
  expect entries_for(contract, "Cy").is_empty()
}

test "a duty isn't overdue until the day after it's due" {
  entry = entry_for(sale(day("2027-01-04")), inspect)
  expect entry.standing(day("2027-01-10")) == :later
  expect entry.standing(day("2027-01-11")) == :soon
  expect entry.standing(day("2027-01-18")) == :soon
  expect entry.standing(day("2027-01-19")) == :overdue
}
