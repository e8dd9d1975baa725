// Events that repeat, from the form to the exports.
import json
import test_tabs { BrowserTab, css, wait }
import ./rules/contract { Contract, Event }
import ./rules/duties { Duty }
import ./rules/helpers { billing, day, duty, invoiced, month_end, monthly }
import ./rules/rounds { Schedule }
import ./steps {
  add_holiday, backup_from, calendar_file, change_duty, copied_lists, entry_ids, ids_in, in_round,
  listed, mark_round_done, open_drafted_payment, open_elsewhere, open_saved,
}

with test_tabs

fn open_billing() -> BrowserTab { open_saved(json.encode(billing())) }

fn open_invoiced() -> BrowserTab { open_saved(json.encode(invoiced())) }

test "each round is marked done by itself, and dates only that round of the next duty" {
  tab = open_billing()
  expect tab.texts(css(".summary .which")) == ["Round 1 of 12"]
  tab.click(in_round("Supplier", 1, "Mark done"))
  expect tab.is_visible("“Invoice” (clause 1), round 1 of 12")
  tab.type("Done on", "2027-02-03")
  tab.click("Save")
  expect tab.is_visible("“Pay” (round 1 of 12) is now due Fri 5 Mar 2027.")
  expect listed(tab, "Customer", "round")[..2] == ["Round 1 of 12", "Round 2 of 12"]
  expect listed(tab, "Customer", "tile")[..2] == ["Fri 5 Mar 2027", "Waiting"]
  expect tab.texts(css(".tally")) == ["11 to come · 1 done", "1 to come · 11 waiting"]
  add_holiday(tab, "2027-04-02")
  expect tab.is_visible("“Invoice” (round 3 of 12) is now due Thu 8 Apr 2027.")
  tab.click("All contracts")
  expect tab.texts(css("li small")) == ["2 duties, next due Fri 5 Mar 2027"]
}

test "the exports cover every round, and name it" {
  tab = open_billing()
  mark_round_done(tab, "Supplier", 1, "2027-02-03")
  copied = copied_lists(tab)
  names = (List.filled_by(11, at => at + 2) + [1]).map(round => "Invoice, round {round} of 12")
    + List.filled_by(12, at => "Pay, round {at + 1} of 12")
  expect copied.lines().filter_map(line => Text(try line.strip_prefix("- "))) == names
  for quote in ["“The Supplier invoices.” (clause 1)", "“The Customer pays.” (clause 2)"] {
    expect copied.lines().count(line => line.trim() == quote) == 12
  }

  calendar = calendar_file(tab)
  ids = ids_in(calendar)
  expect ids.size == 12 and Set.of(ids).size == 12
  expect tab.is_visible("The file has 12 deadlines, and leaves out 11 with no date yet.")
  expect calendar.contains(
    "DTSTART;VALUE=DATE:20280107\r\nSUMMARY:Supplier: Invoice\\, round 12 of 12 (Sale)"
  )

  tab.set_printing(true)
  expect tab.texts(css(".printed b")) == names
}

test "a backup's done date that hasn't come reopens just that round, which is named" {
  tab = open_elsewhere(backup_from(open_invoiced()).replace("2027-03-01", "2027-06-01"))
  expect tab.is_visible(
    "This backup has done dates that haven't come yet. They're left out for “Invoice” (clause 1) in round 2."
  )
  expect tab.texts(css(".tally")) == ["11 to come · 1 done", "1 to come · 11 waiting"]
  expect listed(tab, "Supplier", "round")[0] == "Round 2 of 12"
}

test "a backup with a record in a round that isn't there, or a schedule that can't be, is damaged" {
  set_time_limit(120s)
  (sound, damaged) = each(
    (`[2,{"done"`, `[13,{"done"`),
    (`[2,{"done"`, `[0,{"done"`),
    (`[2,{"done"`, `[1,{"done"`),
    (`"rounds":12`, `"rounds":1`),
    (`"rounds":12`, `"rounds":121`),
    (`"2027-01-31"`, `"9999-02-28"`),
  )
  tab = open_elsewhere(backup_from(open_invoiced()).replace(sound, damaged))
  expect tab.is_visible("That file isn't a backup from this page, or it's damaged.")
}

test "a duty with records can't leave a repeating chain, or join one" {
  var contract = invoiced()
  sweep = contract.add_duty(duty(:event(contract.add_event(Event { name: "Audit" }))))
  contract.set_done(sweep, 1, day("2027-02-01"))
  _ = contract.add_event(Event { name: "Tea" })
  tab = open_saved(json.encode(contract))
  saved = tab.stored(:unsent, "contracts")
  for (note, trigger, why) in [
    ("Supplier: Invoice", "Audit", "rounds: “Invoice” (clause 1) in rounds 1 and 2. "),
    ("Supplier: Invoice", "“Pay” (clause 2) is done", "Circular triggers are refused"),
    ("Ann: Pay", "Month end", "rounds: “Pay” (clause 1). "),
  ] {
    change_duty(tab, note, "Trigger", trigger)
    expect tab.has_text(css("dialog .alert"), why) and tab.stored(:unsent, "contracts") == saved
    tab.click("Cancel")
  }

  change_duty(tab, "Ann: Pay", "Trigger", "Tea")
  expect listed(tab, "Ann", "rule") == ["1 working day after Tea"]
  expect listed(tab, "Ann", "standing") == ["Done Mon 1 Feb 2027"]
  change_duty(tab, "Customer: Pay", "Trigger", "“Invoice” (clause 1) is due")
  tab.click(in_round("Customer", 2, "Show 10 more rounds"))
  expect listed(tab, "Customer", "tile")[..3]
    == ["Sun 7 Mar 2027", "Sun 4 Apr 2027", "Fri 7 May 2027"]
}

test "a backup has the same rounds, records and calendar ids in another browser" {
  tab = open_invoiced()
  tab.click(in_round("Supplier", 3, "Not needed"))
  other = open_elsewhere(backup_from(tab))
  expect other.texts(css(".tally"))
    == ["9 to come · 2 done · 1 not needed", "2 to come · 10 waiting"]
  expect entry_ids(other) == entry_ids(tab) and backup_from(other) == backup_from(tab)
}

test "a list shows the rounds that matter now, and one press shows the rest" {
  tab = open_billing()
  expect listed(tab, "Supplier", "round") == ["Round 1 of 12", "Round 2 of 12", "Round 3 of 12"]
  expect listed(tab, "Supplier", "tile") == ["Fri 5 Feb 2027", "Fri 5 Mar 2027", "Wed 7 Apr 2027"]
  expect listed(tab, "Supplier", "standing")[0] == "24 days overdue"
  expect tab.texts(css(".fold")) == ["Show 9 more rounds", "Show 11 more rounds"]
  expect tab.texts(css(".tally")) == ["1 overdue · 11 to come", "12 waiting"]
  tab.click("Show 9 more rounds")
  expect listed(tab, "Supplier", "tile")[11..] == ["Fri 7 Jan 2028"]
  expect listed(tab, "Customer", "round") == ["Round 1 of 12"]
  expect tab.is_focused("Show fewer rounds")
  tab.click("Show fewer rounds")
  expect tab.count(css(".entry")) == 4
}

test "a page that's left open unfolds a round as its time comes" {
  var contract = billing()
  contract.change_event(month_end, monthly(12, first: "2027-03-02"))
  tab = open_saved(json.encode(contract))
  expect listed(tab, "Supplier", "tile") == ["Tue 9 Mar 2027"]
  wait(16h)
  expect listed(tab, "Supplier", "tile") == ["Tue 9 Mar 2027", "Fri 9 Apr 2027"]
}

test "a duty's form previews its next open round, and names it" {
  tab = open_invoiced()
  tab.click("Supplier: Invoice")
  expect tab.texts(css(".outcome")) == ["Round 3 of 12: Due Wed 7 Apr 2027"]
  tab.click("Cancel")
  mark_round_done(tab, "Customer", 1, "2027-03-01")
  tab.click("Customer: Pay")
  expect tab.texts(css(".outcome")) == ["Round 2 of 12: Due Wed 31 Mar 2027"]
  tab.click("Cancel")
  tab.click(in_round("Customer", 2, "Not needed"))
  tab.click("Customer: Pay")
  expect tab.texts(css(".outcome")) == ["Round 3 of 12: Waiting until “Invoice” (clause 1) is done"]
}

test "20 duties in 120 rounds are 20 entries on the screen, and 2,400 in the calendar file" {
  set_time_limit(180s)
  var contract = Contract("Sale", "1. Ann reports.")
  weekly = Schedule { interval: 1, period: :weeks, rounds: 120 }
  week =
    contract.add_event(Event { name: "Week", date: day("2027-03-01"), repeat: :scheduled(weekly) })
  for number in 1..=20 {
    _ = contract.add_duty(Duty { ..duty(:event(week), count: 10), action: "Report {number}" })
  }

  tab = open_saved(json.encode(contract))

  // Asking about layout moves this test to Chromium. The simulated browser takes minutes over it.
  expect not tab.overflows_horizontally(css("html"))
  expect tab.texts(css(".tile")) == List.filled(20, Text("Mon 15 Mar 2027"))
  ids = entry_ids(tab)
  expect ids.size == 2400 and Set.of(ids).size == 2400
  tab.click(css(".entry:first-child button", text: "Mark done"))
  tab.click("Save")
  expect tab.texts(css(".tally")) == ["2399 to come · 1 done"]
  expect tab.texts(css(".tile"))[19..] == ["Mon 22 Mar 2027"]
}

test "an event with just one round still repeats, and that round is named everywhere" {
  tab = open_drafted_payment("2027-03-01")
  tab.click("Events")
  tab.click("Mon 1 Mar 2027")
  tab.type("Repeats", "On a schedule")
  tab.type("First date", "2027-03-02")
  tab.type("Rounds", "1")
  tab.click("Save")
  expect tab.is_visible("“Pay” (round 1 of 1) is now due Thu 1 Apr 2027.")
  expect tab.is_visible("Every month, 1 round")
  tab.click("Duties")
  expect listed(tab, "Customer", "round") == ["Round 1 of 1"] and tab.count(css(".fold")) == 0
  expect tab.texts(css(".summary .which")) == ["Round 1 of 1"]
  tab.click("Timeline")
  expect tab.count(css(".chain option")) == 1 and tab.has_text(css(".chain select"), "Round 1 of 1")
  tab.click("Customer: Pay")
  expect tab.texts(css(".outcome")) == ["Round 1 of 1: Due Thu 1 Apr 2027"]
  tab.click("Cancel")
  expect copied_lists(tab).contains("- Pay, round 1 of 1\n")
}
