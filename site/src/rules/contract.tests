import ./draft { Draft }
import ./helpers { billing, day, duty, invoiced, invoicing, month_end, monthly, paying }
import ./wording

test "an event can't be removed while a duty counts from it" {
  var contract = Contract("Lease", "1. Ann pays.")
  signing = contract.add_event(Event { name: "Signing" })
  pay = contract.add_duty(duty(:event(signing)))
  expect contract.remove_event(signing) fails :needed_by([_])
  contract.remove_duty(pay)
  contract.remove_event(signing)
  expect contract.add_duty(duty(:event(signing))) fails :missing
}

test "a duty needs a clause to quote" {
  var contract = Contract("Lease", "1. Ann pays.")
  signing = contract.add_event(Event { name: "Signing" })
  second = Duty { ..duty(:event(signing)), clause: 1 }
  expect contract.add_duty(second) fails :missing
  contract.append_text("2. Ann pays again.")
  _ = contract.add_duty(second)
}

test "a name is recognized however it's typed" {
  var contract = Contract("Lease", "1. Ann pays.")
  signing = contract.add_event(Event { name: "The Start Date" })
  only = contract.add_duty(Duty { ..duty(:event(signing)), party: "Société" })
  expect contract.party_named("SOCIÉTÉ", editing: only) == "SOCIÉTÉ"
  expect contract.event_named(" start  date") == signing
  expect contract.party_named("the SOCIÉTÉ ") == "Société"
  expect contract.party_named(" Bo ") == "Bo"
}

test "a round that has a record anywhere down its chain can't be dropped" {
  var contract = invoiced()
  contract.set_done(paying, 5, day("2027-03-01"))
  before = copy contract
  expect contract.change_event(month_end, monthly(4)) fails Refusal.drops_records([(paying, 5)])
  expect contract.change_event(month_end, Event { name: "Once" }) fails Refusal.drops_records([
    (invoicing, 2),
    (paying, 5),
  ])
  expect contract == before
  contract.change_event(month_end, monthly(5, first: "2027-01-15"))
  expect contract.duties == before.duties
}

fn moved(contract: Contract, id: DutyId, trigger: Trigger?) -> Draft {
  saved = contract.duty(id) else panic("a test has no such duty")
  Draft { ..Draft.of(id, saved, []), trigger, event_name: "Audit" }
}

test "a record under a duty keeps it in its chain, and no new event is left behind" {
  var contract = billing()
  contract.set_done(paying, 3, day("2027-03-01"))
  other = contract.add_event(Event { name: "Tea" })
  before = copy contract
  draft = moved(contract, invoicing, each(none, some(Trigger.event(other))))
  expect draft.preview(contract) fails Refusal.moves_records([(paying, 3)])
  expect draft.save(edit contract) fails Refusal.moves_records([(paying, 3)])
  expect contract == before
}

test "a duty with no record moves to any chain, and one with a record within its own" {
  var contract = invoiced()
  other = contract.add_event(Event { name: "Tea" })
  _ = moved(contract, paying, :event(other)).save(edit contract)
  expect contract.has_entry(paying, 1) and not contract.has_entry(paying, 2)
  _ = moved(contract, paying, :event(month_end)).save(edit contract)
  _ = moved(contract, invoicing, :due(paying)).save(edit contract)
  expect contract.record(invoicing, 2) == Record.done(day("2027-03-01"))
}

test "a refusal names each duty once, with its rounds" {
  keys: List<(DutyId, Round)> = [(invoicing, 1), (invoicing, 2), (invoicing, 7), (paying, 12)]
  expect wording.refusal(billing(), :drops_records(keys))
    .contains(": “Invoice” (clause 1) in rounds 1, 2 and 7, and “Pay” (clause 2) in round 12. ")
}

// A tab may not have heard yet of what another has recorded.
test "a done date and “not needed” can't take each other back" {
  var contract = invoiced()
  contract.set_needed(invoicing, 3, false)
  before = copy contract
  contract.set_needed(invoicing, 1, each(true, false))
  contract.set_done(invoicing, 3, none)
  expect contract == before
}
