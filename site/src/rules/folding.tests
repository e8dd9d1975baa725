import ./contract { Contract, Event }
import ./helpers { billing, day, invoicing, month_end }
import ./rounds { Repeat }

fn rounds_on(today: Str, contract: Contract) -> List<Int> {
  shown(schedule.entries_for(contract, "Supplier"), Set(), day(today))
    .map(entry => Int(entry.round))
}

// The invoice's first rounds are due on 5 February, 5 March, 7 April and 7 May.
test "a duty shows what's overdue or due within seven days, and one round more" {
  expect rounds_on("2027-01-01", billing()) == [1]
  expect rounds_on("2027-02-25", billing()) == [1, 2]
  expect rounds_on("2027-02-26", billing()) == [1, 2, 3]
  expect rounds_on("2030-01-01", billing()).size == 12
}

test "the next round is the soonest that's open, and one that waits only if none is dated" {
  var contract = billing()
  repeat = Repeat.as_it_happens([day("2027-09-01"), day("2027-06-01"), none])
  contract.change_event(month_end, Event { name: "Order", repeat })
  for next in [3, 2, 1, 4] {
    expect rounds_on("2027-03-01", contract) == [next]
    contract.set_needed(invoicing, next, false)
  }
}

test "with none open, a duty shows its last round, wherever that's listed" {
  var contract = billing()
  for round in 1..=11 { contract.set_done(invoicing, round, day("2027-03-01")) }
  contract.set_done(invoicing, 12, day("2027-02-01"))
  expect rounds_on("2027-03-01", contract) == [12]
  list = schedule.entries_for(contract, "Supplier")
  expect folds(list, day("2027-03-01")).get(invoicing) == Fold { under: 12, hidden: 11 }
}
