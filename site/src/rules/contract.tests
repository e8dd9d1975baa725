import ./helpers { duty }

test "an event can't be removed while a duty counts from it" {
  var contract = Contract("Lease", "1. Ann pays.")
  signing = contract.add_event(Event { name: "Signing" })
  pay = contract.add_duty(duty(:event(signing)))
  expect contract.remove_event(signing) fails :needed_by([_])
  contract.remove_duty(pay)
  contract.remove_event(signing)
  expect contract.add_duty(duty(:event(signing))) fails :missing
}

test "a duty needs a clause to quote" {
  var contract = Contract("Lease", "1. Ann pays.")
  signing = contract.add_event(Event { name: "Signing" })
  second = Duty { ..duty(:event(signing)), clause: 1 }
  expect contract.add_duty(second) fails :missing
  contract.append_text("2. Ann pays again.")
  _ = contract.add_duty(second)
}

test "a name is recognized however it's typed" {
  var contract = Contract("Lease", "1. Ann pays.")
  signing = contract.add_event(Event { name: "The Start Date" })
  only = contract.add_duty(Duty { ..duty(:event(signing)), party: "Société" })
  expect contract.party_named("SOCIÉTÉ", editing: only) == "SOCIÉTÉ"
  expect contract.event_named(" start  date") == signing
  expect contract.party_named("the SOCIÉTÉ ") == "Société"
  expect contract.party_named(" Bo ") == "Bo"
}
