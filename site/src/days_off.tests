// Deadlines that move off a day off, from the form to the exports.
import json
import test_tabs { BrowserTab, css, role }
import ./rules/contract { Contract, Event }
import ./rules/duties { Duty, DutyId, EventId }
import ./rules/helpers { day, monthly, term }
import ./steps {
  add_holiday, backup_from, calendar_file, change_duty, copied_lists, entry_ids,
  expect_no_calendar_file, fill_duty, listed, mark_done, open_elsewhere, open_saved, redate_event,
}

with test_tabs

const on_day_off = "If it lands on a day off"
const leave = "Leave it there"
const next = "Move it to the next working day"
const previous = "Move it to the working day before"

fn sale(event: Event, duty: Duty) -> Contract {
  var contract = Contract("Sale", "1. The Customer acts.\n2. The Supplier answers.")
  _ = contract.add_event(event)
  _ = contract.add_duty(duty)
  contract
}

// The Customer must pay 30 calendar days after the invoice.
fn invoiced_on(date: Str) -> Contract {
  pay = term("Customer", "Pay", 30, :days, :event(EventId(1)))
  sale(Event { name: "Invoice", date: day(date) }, pay)
}

fn open_invoice(date: Str = "2027-02-05") -> BrowserTab {
  open_saved(json.encode(invoiced_on(date)))
}

// The Customer must give notice some calendar days before the Renewal Date.
fn open_notice(count: Int, renewal: Str) -> BrowserTab {
  var notice = term("Customer", "Give notice", count, :days, :event(EventId(1)))
  notice.allowance.direction = :before
  open_saved(json.encode(sale(Event { name: "Renewal Date", date: day(renewal) }, notice)))
}

fn tiles(tab: BrowserTab) -> List<Text> { tab.texts(css(".tile")) }
fn notes(tab: BrowserTab) -> List<Text> { tab.texts(css(".entry .move")) }
fn warnings(tab: BrowserTab) -> Int { tab.count(css(".caution")) }

test "a payment that lands on a Sunday stays there, until a move is chosen" {
  tab = open_invoice()
  ids = entry_ids(tab)
  expect tiles(tab) == ["Sun 7 Mar 2027"] and warnings(tab) == 1
  expect not tab.is_visible("list the holidays")
  change_duty(tab, "Customer: Pay", on_day_off, next)
  expect tiles(tab) == ["Mon 8 Mar 2027"] and warnings(tab) == 0
  expect tab.is_visible("list the holidays") and entry_ids(tab) == ids
  change_duty(tab, "Customer: Pay", on_day_off, previous)
  expect tiles(tab) == ["Fri 5 Mar 2027"] and warnings(tab) == 0
  change_duty(tab, "Customer: Pay", on_day_off, leave)
  expect tiles(tab) == ["Sun 7 Mar 2027"] and warnings(tab) == 1
}

test "the preview, the screen and every export give the moved day, and the day it was moved from" {
  (choice, due, compact) =
    each((next, "Mon 8 Mar 2027", "20270308"), (previous, "Fri 5 Mar 2027", "20270305"))
  note = "moved from Sun 7 Mar 2027"
  tab = open_invoice()
  tab.click("Customer: Pay")
  expect tab.texts(css(".outcome")) == ["Due Sun 7 Mar 2027"]
  tab.type(on_day_off, choice)
  expect tab.texts(css(".outcome")) == ["Due {due}, {note}"]
  tab.click("Save duty")
  expect tab.is_visible("“Pay” is now due {due}, {note}.")
  expect tab.texts(css(".summary :is(.next, .move)")) == [due, note]
  expect tiles(tab) == [due] and notes(tab) == ["Deadline {note}"]
  tab.click("Timeline")
  expect tab.texts(css(".chain :is(.when, .move)")) == ["Fri 5 Feb 2027", due, note]
  expect copied_lists(tab).contains("- Pay\n  Due {due}, {note}\n")
  file = calendar_file(tab)
  expect file.contains("DTSTART;VALUE=DATE:{compact}\r\n")
  expect file.contains("DESCRIPTION:Due {due}\\, {note}\\n30 calendar days after Invoice\\n")
  tab.set_printing(true)
  expect tab.texts(css(".printed strong")) == ["Due {due}, {note}"]
}

// What the count's squares say, without their dates.
fn counted(tab: BrowserTab) -> List<Text> { tab.texts(css(".square :is(small, strong)")) }

test "the count numbers only the allowance's days, and marks the moved day as the deadline" {
  numbered: List<Text> = ["Trigger"] + List.filled_by(30, at => "{at + 1}")
  tab = open_invoice()
  change_duty(tab, "Customer: Pay", on_day_off, next)
  tab.click("Show the count")
  expect counted(tab) == numbered + ["Due"]
  expect tab.texts(css(`.square:has([datetime="2027-03-07"]) strong`)) == ["30"]
  expect tab.texts(css(".square.due > *")) == ["8", "Due"]
  add_holiday(tab, "2027-03-08")
  tab.click("Show the count")
  expect counted(tab) == numbered + ["Holiday", "Due"]
  expect tab.texts(css(".square.due > *")) == ["9", "Due"]
  change_duty(tab, "Customer: Pay", on_day_off, previous)
  expect counted(tab) == numbered[..29] + ["Due", "29", "30"]
  expect tab.texts(css(".square.due > *")) == ["5", "28", "Due"]
}

test "a backward count is shown, even if its deadline moves onto the trigger's day" {
  tab = open_notice(1, "2027-03-08")
  change_duty(tab, "Customer: Give notice", on_day_off, previous)
  tab.click("Show the count")
  expect counted(tab) == ["Due", "Weekend", "1", "Trigger"]
  change_duty(tab, "Customer: Give notice", on_day_off, next)
  expect counted(tab) == ["1", "Trigger", "Due"]
}

test "the allowance alone decides whether there's a count to show" {
  (count, renewal, is_offered) = each((190, "2027-09-13", true), (0, "2027-03-07", false))
  tab = open_notice(count, renewal)
  change_duty(tab, "Customer: Give notice", on_day_off, previous)
  expect notes(tab) == ["Deadline moved from Sun 7 Mar 2027"]
  expect tab.is_visible("Show the count") == is_offered
}

test "a notice isn't moved to after its renewal, and says why" {
  note = "not moved, as that would take it past its trigger"
  tab = open_notice(1, "2027-03-07")
  tab.click("Customer: Give notice")
  tab.type(on_day_off, next)
  expect tab.texts(css(".outcome")) == ["Due Sat 6 Mar 2027, {note}"]
  tab.click("Save duty")
  expect tiles(tab) == ["Sat 6 Mar 2027"]
    and notes(tab) == ["Deadline {note}"]
    and warnings(tab) == 1
}

test "a new duty starts with no move, whatever was chosen for the last one" {
  tab = open_invoice()
  change_duty(tab, "Customer: Pay", on_day_off, next)
  fill_duty(tab, "2", "Supplier", "Answer", "0")
  expect tab.value(on_day_off) == "leave"
}

test "changing the holidays works a move out again, and a working day stays" {
  (choice, due) = each((next, "Tue 9 Mar 2027"), (previous, "Thu 4 Mar 2027"))
  tab = open_invoice()
  change_duty(tab, "Customer: Pay", on_day_off, choice)
  add_holiday(tab, "2027-03-05")
  add_holiday(tab, "2027-03-08")
  expect tiles(tab) == [due] and notes(tab) == ["Deadline moved from Sun 7 Mar 2027"]
  tab.click(role(:tab, "Holidays"))
  tab.click("Remove Mon 8 Mar 2027")
  tab.click("Remove Fri 5 Mar 2027")
  redate_event(tab, "Fri 5 Feb 2027", "2027-02-03")
  expect tiles(tab) == ["Fri 5 Mar 2027"] and notes(tab).is_empty()
}

test "a receipt counts from the moved payment, moves by its own choice, and Undo takes both back" {
  var contract = invoiced_on("2027-02-05")
  receipt = term("Supplier", "Send a receipt", 5, :days, :due(DutyId(2)))
  _ = contract.add_duty(Duty { ..receipt, clause: 1 })
  tab = open_saved(json.encode(contract))
  saved = backup_from(tab)
  expect tiles(tab) == ["Sun 7 Mar 2027", "Fri 12 Mar 2027"]
  change_duty(tab, "Customer: Pay", on_day_off, next)
  expect tiles(tab) == ["Mon 8 Mar 2027", "Sat 13 Mar 2027"]
  expect listed(tab, "Supplier", "caution").size == 1
  change_duty(tab, "Supplier: Send a receipt", on_day_off, next)
  expect tiles(tab) == ["Mon 8 Mar 2027", "Mon 15 Mar 2027"] and warnings(tab) == 0
  expect notes(tab) == ["Deadline moved from Sun 7 Mar 2027", "Deadline moved from Sat 13 Mar 2027"]
  tab.click("Undo")
  tab.click("Undo")
  expect tiles(tab) == ["Sun 7 Mar 2027", "Fri 12 Mar 2027"] and backup_from(tab) == saved
}

test "overdue and late go by the moved day, and a done date stays" {
  tab = open_invoice(date: "2027-01-28")
  expect tab.texts(css(".tile, .standing")) == ["Sat 27 Feb 2027", "2 days overdue"]
  change_duty(tab, "Customer: Pay", on_day_off, next)
  expect tab.texts(css(".tally, .standing")) == ["1 to come", "Due today"]
  mark_done(tab, "Pay", "2027-03-01")
  expect tab.texts(css(".standing")) == ["Done Mon 1 Mar 2027"]
  change_duty(tab, "Customer: Pay", on_day_off, previous)
  expect tab.texts(css(".tile, .standing"))
    == ["Fri 26 Feb 2027", "Done Mon 1 Mar 2027, 3 days late"]
  expect notes(tab) == ["Deadline moved from Sat 27 Feb 2027"]
  expect copied_lists(tab)
    .contains("Done Mon 1 Mar 2027, was due Fri 26 Feb 2027, moved from Sat 27 Feb 2027\n")
}

test "a list is in the order of the moved days" {
  var contract = invoiced_on("2027-02-05")
  _ = contract.add_duty(term("Customer", "Query", 29, :days, :event(EventId(1))))
  tab = open_saved(json.encode(contract))
  expect tab.texts(css(".entry h3")) == ["Query", "Pay"]
  change_duty(tab, "Customer: Query", on_day_off, next)
  expect tab.texts(css(".entry h3")) == ["Pay", "Query"]
}

test "a notice moves either way, and waits while its event has no date" {
  (choice, due) =
    each((leave, "Sat 17 Apr 2027"), (previous, "Fri 16 Apr 2027"), (next, "Mon 19 Apr 2027"))
  tab = open_notice(60, "2027-06-16")
  change_duty(tab, "Customer: Give notice", on_day_off, choice)
  expect tiles(tab) == [due]
  redate_event(tab, "Wed 16 Jun 2027", "")
  expect tiles(tab) == ["Waiting"]
  expect_no_calendar_file(tab)
}

test "the choice covers every round, and the event's own dates stay" {
  rent_day = Event { ..monthly(6, first: "2027-03-01"), name: "Rent day" }
  rent = term("Customer", "Pay rent", 0, :days, :event(EventId(1)))
  tab = open_saved(json.encode(sale(rent_day, rent)))
  add_holiday(tab, "2027-05-03")
  change_duty(tab, "Customer: Pay rent", on_day_off, next)
  tab.click("Show 4 more rounds")
  expect tiles(tab) == [
    "Mon 1 Mar 2027", "Thu 1 Apr 2027", "Tue 4 May 2027",
    "Tue 1 Jun 2027", "Thu 1 Jul 2027", "Mon 2 Aug 2027",
  ]
  expect notes(tab) == ["Deadline moved from Sat 1 May 2027", "Deadline moved from Sun 1 Aug 2027"]
  expect tab.count(css(`:is([data-round="3"], [data-round="6"]) .move`)) == 2
  tab.click("Events")
  rounds = tab.texts(css(".rounds .day"))
  expect rounds[2] == "3 Sat 1 May 2027" and rounds[5] == "6 Sun 1 Aug 2027"
}

// The last version that couldn't move a deadline wrote this.
const before_days_off: Str = embed "old_backups/before_days_off.json"

test "an older contract opens unmoved, and keeps a choice through an edit, a reload and a backup" {
  set_time_limit(120s)
  tab = if each(true, false) {
    open_saved(before_days_off)
  } else {
    open_elsewhere(before_days_off)
  }

  expect tiles(tab) == ["Sat 25 Dec 2027"] and warnings(tab) == 1
  expect backup_from(tab) == before_days_off.trim()
  change_duty(tab, "Supplier: Report", on_day_off, next)
  expect tiles(tab) == ["Wed 29 Dec 2027"]
  tab.click("Edit")
  tab.type("Action", "Send the report")
  tab.click("Save duty")
  expect tab.texts(css(".tile, .entry h3")) == ["Wed 29 Dec 2027", "Send the report"]
  tab.reload()
  expect tiles(tab) == ["Wed 29 Dec 2027"]
  expect tiles(open_elsewhere(backup_from(tab), browser: "phone")) == ["Wed 29 Dec 2027"]
}

test "highlighting another limit keeps the choice" {
  tab = open_saved(before_days_off)
  change_duty(tab, "Supplier: Report", on_day_off, previous)
  tab.click("Edit")
  tab.click("How long")
  tab.click(css(".words span", text: "5"))
  tab.click(css(".words span", text: "weeks"))
  tab.click("Save duty")
  expect tab.texts(css(".rule")) == ["5 weeks after Completion on Thu 25 Nov 2027"]
  add_holiday(tab, "2027-12-30")
  expect tiles(tab) == ["Wed 29 Dec 2027"]
}
