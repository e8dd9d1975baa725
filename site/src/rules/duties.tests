import ./helpers { day, duty }

const signing = Trigger.event(EventId(0))

fn ids(numbers: [Int]) -> List<DutyId> { numbers.map(number => DutyId(number)) }

// Duty 1 triggers duty 2, which triggers 3, which triggers 4.
fn chain_of_four() -> Duties {
  var duties = Duties()
  duties.put(DutyId(1), duty(signing))
  duties.put(DutyId(2), duty(:done(DutyId(1))))
  duties.put(DutyId(3), duty(:due(DutyId(2))))
  duties.put(DutyId(4), duty(:done(DutyId(3))))
  duties
}

test "a circle is refused, and only the duties on it are named" {
  var duties = chain_of_four()
  expect duties.objection(DutyId(2), :done(DutyId(4))) == Refusal.circular(ids([4, 3, 2]))
  expect duties.objection(DutyId(3), :due(DutyId(3))) == Refusal.circular(ids([3]))
  expect duties.put(DutyId(2), duty(:done(DutyId(4)))) fails :circular(_)
  expect duties == chain_of_four()
}

test "a duty can be triggered by a newer one, and takes its chain along" {
  var duties = chain_of_four()
  duties.put(DutyId(5), duty(signing))
  duties.put(DutyId(3), duty(:done(DutyId(5))))
  expect duties.chain(DutyId(4)) == ids([4, 3, 5])
  expect duties.depth(DutyId(4)) == 2
}

test "a duty can be removed only once nothing depends on it" {
  var duties = chain_of_four()
  expect duties.remove(DutyId(3)) fails :needed_by([_])
  duties.remove(DutyId(4))
  duties.remove(DutyId(3))
  expect duties.put(DutyId(5), duty(:done(DutyId(3)))) fails :missing
}

test "a done date that an earlier version saved is round 1's, and is saved as it was" {
  saved = `{"party":"Ann","action":"Pay","trigger":{"event":0},`
    + `"allowance":{"count":1,"unit":"working_days","direction":"after"},`
    + `"clause":0,"marks":[],"done_on":"2027-02-03"}`
  found = json.decode<Duty>(saved)
  expect found.records.size == 1 and found.done_on(1) == day("2027-02-03")
  expect found.on_day_off == :leave
  expect json.encode(found) == saved
}

test "a duty's records read back in their own rounds" (records: Map<Round, Record>) {
  written = Duty { ..duty(signing), records }
  expect json.decode<Duty>(json.encode(written)) == written
}

test "a duty's choice for a day off reads back" (on_day_off: OnDayOff) {
  written = Duty { ..duty(signing), on_day_off }
  expect json.decode<Duty>(json.encode(written)) == written
}
