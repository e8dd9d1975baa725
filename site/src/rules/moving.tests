import ./allowance { Count, Unit }
import ./helpers { day }

fn after(count: Count, unit: Unit = :days) -> Allowance {
  Allowance { count, unit, direction: :after }
}

fn before(count: Count) -> Allowance { Allowance { count, unit: :days, direction: :before } }

fn outcome(allowance: Allowance, start: Str, choice: OnDayOff, closed: [Str] = []) -> Text {
  holidays: Holidays = Map.of(closed, text => (day(text), "Closed"))
  found = deadline(allowance, choice, day(start), holidays) else return "none"
  match found.move {
    :unmoved => "{found.due}"
    :moved_from(landed) => "{found.due} from {landed}"
    :held => "{found.due} held"
  }
}

// 7 March 2027 is a Sunday.
test "a deadline on a day off goes where it was told to, over any holidays" {
  expect outcome(after(30), "2027-02-05", :leave) == "2027-03-07"
  expect outcome(after(30), "2027-02-05", :next) == "2027-03-08 from 2027-03-07"
  expect outcome(after(30), "2027-02-05", :previous) == "2027-03-05 from 2027-03-07"
  closed = ["2027-03-08", "2027-03-05"]
  expect outcome(after(30), "2027-02-05", :next, closed: closed) == "2027-03-09 from 2027-03-07"
  expect outcome(after(30), "2027-02-05", :previous, closed: closed) == "2027-03-04 from 2027-03-07"
}

test "a deadline on a working day stays" {
  choice = OnDayOff.all[each(0..3)]
  expect outcome(after(30), "2027-02-03", choice) == "2027-03-05"
  expect outcome(after(1, unit: :working_days), "2027-03-05", choice) == "2027-03-08"
}

test "the choice, and not the allowance, says which way a deadline moves" {
  expect outcome(before(60), "2027-06-16", :next) == "2027-04-19 from 2027-04-17"
  expect outcome(before(60), "2027-06-16", :previous) == "2027-04-16 from 2027-04-17"
}

test "every unit is counted first and then moved" {
  (allowance, start) = each(
    (after(0, unit: :working_days), "2027-03-07"),
    (after(2, unit: :weeks), "2027-02-21"),
    (after(1, unit: :months), "2027-02-07"),
    (after(1, unit: :years), "2026-03-07"),
  )
  expect outcome(allowance, start, :next) == "2027-03-08 from 2027-03-07"
}

test "a move may reach its trigger's day, but never passes it" {
  expect outcome(before(1), "2027-03-08", :next) == "2027-03-08 from 2027-03-07"
  expect outcome(after(1), "2027-03-05", :previous) == "2027-03-05 from 2027-03-06"
  expect outcome(before(1), "2027-03-07", :next) == "2027-03-06 held"
  expect outcome(after(1), "2027-03-06", :previous) == "2027-03-07 held"
  expect outcome(before(2), "2027-03-08", :next, closed: ["2027-03-08"]) == "2027-03-06 held"
}

test "an allowance of 0 moves either way" {
  allowance = each(after(0), before(0))
  expect outcome(allowance, "2027-03-06", :next) == "2027-03-08 from 2027-03-06"
  expect outcome(allowance, "2027-03-06", :previous) == "2027-03-05 from 2027-03-06"
}

test "a move that runs off the calendar has no date" {
  expect outcome(after(1), "9999-12-30", :next, closed: ["9999-12-31"]) == "none"
  expect outcome(before(1), "0000-01-03", :previous) == "none"
}
