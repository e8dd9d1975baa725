import json
import test_tabs { BrowserTab, css, open_tab }
import ../rules/contract { Contract, Event }
import ../rules/helpers { billing, day, invoiced, month_end, monthly, term }
import ../steps { entry_ids, expect_no_calendar_file, in_round, listed, open_saved }

with test_tabs

// Opens the form of the contract's only event.
fn open_event(tab: BrowserTab) {
  tab.click("Events")
  tab.click(css(".events > li > button"))
}

fn fill_schedule(tab: BrowserTab, first: Str, interval: Str, period: Str, rounds: Str) {
  open_event(tab)
  tab.type("Repeats", "On a schedule")
  tab.type("First date", first)
  tab.type("Every", interval)
  tab.type("Period", period)
  tab.type("Rounds", rounds)
}

fn saved_dates(tab: BrowserTab) -> List<Text> {
  tab.click("Save")
  tab.texts(css(".rounds .day"))
}

test "the Events tab gives the date of every round of a schedule" {
  tab = open_saved(json.encode(billing()))
  fill_schedule(tab, "2027-06-30", "3", "months", "3")
  expect tab.is_visible("The last round is on Thu 30 Dec 2027.")
  expect saved_dates(tab) == ["1 Wed 30 Jun 2027", "2 Thu 30 Sep 2027", "3 Thu 30 Dec 2027"]
  tab.click("Every 3 months, 3 rounds")
  tab.click("Keep to month ends")
  expect saved_dates(tab)[1..] == ["2 Thu 30 Sep 2027", "3 Fri 31 Dec 2027"]

  // Month ends go when the first date no longer ends its month.
  tab.click("Every 3 months, at month end, 3 rounds")
  expect tab.is_checked("Keep to month ends")
  tab.type("First date", "2027-06-15")
  expect not tab.is_visible("Keep to month ends") and saved_dates(tab)[2] == "3 Wed 15 Dec 2027"

  fill_schedule(tab, "2028-02-29", "1", "years", "5")
  expect not tab.is_visible("Keep to month ends")
  leap = saved_dates(tab)
  expect leap[1] == "2 Wed 28 Feb 2029" and leap[4] == "5 Sun 29 Feb 2032"
  fill_schedule(tab, "2027-03-01", "2", "weeks", "120")
  fortnights = saved_dates(tab)
  expect fortnights.size == 120 and fortnights[2] == "3 Mon 29 Mar 2027"
}

test "with no first date, every round waits, and the calendar has none" {
  tab = open_saved(json.encode(billing()))
  fill_schedule(tab, "", "1", "months", "2")
  expect saved_dates(tab) == ["1 No date yet", "2 No date yet"]
  tab.click("Duties")
  expect listed(tab, "Supplier", "standing")[0] == "Waiting for the date of Month end"
  expect tab.texts(css(".tally")) == ["2 waiting", "2 waiting"]
  expect_no_calendar_file(tab)
}

test "a schedule that's out of range can't be saved, dated or not, and the form says why" {
  set_time_limit(120s)
  tab = open_saved(json.encode(billing()))
  first = each("2027-03-01", "")
  for (interval, period, rounds, why) in [
    ("0", "months", "12", "from 1 to 99"),
    ("100", "weeks", "12", "from 1 to 99"),
    ("1.5", "weeks", "12", "from 1 to 99"),
    ("1", "months", "121", "from 1 to 120"),
    ("1", "months", "0", "from 1 to 120"),
    ("1", "months", "", "from 1 to 120"),
    ("99", "years", "120", "pass the year 9999"),
  ] {
    fill_schedule(tab, first, interval, period, rounds)
    expect tab.has_text(css("dialog [role=alert]"), why) and tab.is_disabled("Save")
    tab.click("Cancel")
  }
}

test "fewer rounds or another first date keep the records and calendar ids, or are refused" {
  tab = open_saved(json.encode(invoiced()))
  (ids, saved) = (entry_ids(tab), tab.stored(:unsent, "contracts"))
  open_event(tab)
  for (field, text) in [("Rounds", "1"), ("Repeats", "No")] {
    tab.type(field, text)
    tab.click("Save")
    expect tab.has_text(css("dialog .alert"), "has a record: “Invoice” (clause 1) in round 2. ")
    expect tab.stored(:unsent, "contracts") == saved
  }

  tab.type("Repeats", "On a schedule")
  tab.type("Rounds", "2")
  expect saved_dates(tab).size == 2
  tab.click("Undo")
  expect tab.count(css(".rounds .day")) == 12

  open_event(tab)
  tab.type("First date", "2027-01-15")
  tab.click("Save")
  tab.click("Duties")
  expect tab.texts(css(".tally")) == ["10 to come · 2 done", "2 to come · 10 waiting"]
  expect listed(tab, "Customer", "tile")[..2] == ["Fri 5 Mar 2027", "Wed 31 Mar 2027"]
  expect listed(tab, "Supplier", "round")[0] == "Round 3 of 12"
  expect listed(tab, "Supplier", "tile")[0] == "Mon 22 Mar 2027"
  expect entry_ids(tab) == ids
}

// The version before rounds wrote this, and gave its notice the calendar id below.
const before_rounds: Str = embed "../old_backups/before_rounds.json"
const notice_id = "duty-38edf66e-58d2-4f69-841d-a1adf82c6c35-2-948461731"

test "an older contract's renewal is made yearly, and this year's notice isn't needed" {
  tab = open_saved(before_rounds)
  expect tab.texts(css(".entry[data-standing=overdue] .tile")) == ["Sun 31 Jan 2027"]
  expect entry_ids(tab)[0] == notice_id and tab.count(css(".round")) == 0
  open_event(tab)
  tab.type("Repeats", "On a schedule")
  tab.type("Period", "years")
  tab.type("Rounds", "3")
  tab.click("Save")
  tab.click("Duties")
  tab.click("Show 1 more round")
  expect listed(tab, "Customer", "tile") == ["Sun 31 Jan 2027", "Tue 1 Feb 2028", "Wed 31 Jan 2029"]
  expect entry_ids(tab)[0] == notice_id

  tab.click(in_round("Customer", 1, "Not needed"))
  expect tab.texts(css(".tally")) == ["2 to come · 1 not needed", "3 to come · 3 waiting"]
  expect tab.texts(css(".next")) == ["Tue 1 Feb 2028", "Thu 1 Apr 2027"]
  expect not entry_ids(tab).has(notice_id)
  expect tab.texts(css(`[aria-label="Duties of Supplier"] [data-round="1"] :is(.tile, h3)`))
    == ["Thu 1 Apr 2027", "Send terms", "Waiting", "Confirm"]
  tab.click("All contracts")
  expect tab.texts(css("li small")) == ["3 duties, next due Thu 1 Apr 2027"]
  tab.click("Sale")
  tab.click(in_round("Customer", 2, "Show 2 more rounds"))
  tab.click("It's needed")
  expect tab.texts(css(".entry[data-standing=overdue] .tile")) == ["Sun 31 Jan 2027"]
}

// The invoice of 5 January was paid on 1 February. It has just been made to repeat as it happens.
fn open_paid() -> BrowserTab {
  var contract = Contract("Sale", "1. The Customer pays.")
  invoice = contract.add_event(Event { name: "Invoice", date: day("2027-01-05") })
  pay = contract.add_duty(term("Customer", "Pay", 30, :days, :event(invoice)))
  contract.set_done(pay, 1, day("2027-02-01"))
  tab = open_saved(json.encode(contract))
  open_event(tab)
  tab.type("Repeats", "As it happens")
  tab.click("Save")
  tab
}

fn add_round(tab: BrowserTab, date: Str) {
  tab.click("Events")
  tab.click("Add a round")
  tab.type("Date", date)
  tab.click("Save")
}

test "rounds that are added as they happen keep their numbers, and each starts open" {
  tab = open_paid()
  for date in ["2027-02-05", "2027-01-20", ""] { add_round(tab, date) }
  tab.click("Duties")
  tab.click("Show 1 more round")
  expect tab.texts(css(".round"))
    == ["Round 3 of 4", "Round 2 of 4", "Round 4 of 4", "Round 1 of 4"]
  expect tab.texts(css(".tile"))
    == ["Fri 19 Feb 2027", "Sun 7 Mar 2027", "Waiting", "Thu 4 Feb 2027"]
  expect tab.texts(css(".standing"))
    == ["10 days overdue", "In 6 days", "Waiting for the date of Invoice", "Done Mon 1 Feb 2027"]
  expect tab.texts(css(`[data-round="2"] .caution`))
    == ["Not a working day. The last one before it is Fri 5 Mar 2027."]

  tab.click("Enter the date")
  expect tab.is_visible("Invoice, round 4 of 4")
  tab.type("Date", "2027-03-01")
  tab.click("Save")
  tab.click("Events")
  expect tab.texts(css(".rounds .day"))
    == ["1 Tue 5 Jan 2027", "2 Fri 5 Feb 2027", "3 Wed 20 Jan 2027", "4 Mon 1 Mar 2027"]
}

test "only the last round can be removed, and not while it has a record" {
  tab = open_paid()
  tab.click("1 Tue 5 Jan 2027")
  expect not tab.is_visible("Remove round")
  tab.click("Cancel")
  for date in ["2027-02-05", "2027-01-20", ""] { add_round(tab, date) }
  tab.click("3 Wed 20 Jan 2027")
  expect not tab.is_visible("Remove round")
  tab.click("Cancel")

  tab.click("Duties")
  tab.click(in_round("Customer", 4, "Not needed"))
  tab.click("Events")
  tab.click("4 No date yet")
  tab.click("Remove round")
  expect tab.has_text(css("dialog .alert"), "has a record: “Pay” (clause 1) in round 4. ")
  for button in ["Cancel", "Undo", "4 No date yet", "Remove round"] { tab.click(button) }
  expect tab.is_visible("As it happens, 3 rounds")
}

test "a schedule's rounds keep their dates if it goes on as it happens, up to 120" {
  var contract = invoiced()
  contract.change_event(month_end, monthly(119))
  tab = open_saved(json.encode(contract))
  open_event(tab)
  dates = tab.texts(css(".rounds .day"))
  tab.type("Repeats", "As it happens")
  expect saved_dates(tab) == dates
  add_round(tab, "")
  expect tab.count(css(".rounds .day")) == 120 and not tab.is_visible("Add a round")
}

test "two tabs can add, date and rename an event's rounds at the same time" {
  tab = open_paid()
  other = open_tab("/")
  tab.click("Add a round")
  tab.type("Date", "2027-03-05")
  add_round(other, "2027-02-05")
  open_event(other)
  other.type("Event", "Bill")
  tab.click("Save")
  tab.click("1 Tue 5 Jan 2027")
  tab.type("Date", "2027-01-06")
  tab.click("Save")
  other.click("Save")
  expect tab.texts(css(".events strong, .rounds .day"))
    == ["Bill", "1 Wed 6 Jan 2027", "2 Fri 5 Feb 2027", "3 Fri 5 Mar 2027"]
}

test "removing a round takes no other that this tab hadn't heard of" {
  tab = open_paid()
  add_round(tab, "2027-02-05")
  tab.click("2 Fri 5 Feb 2027")
  changed = (tab.stored(:unsent, "contracts") else "").replace(`"2027-02-05"`, `"2027-02-05",null`)
  tab.store(:unsent, "contracts", changed, is_heard: false)
  tab.click("Remove round")
  expect tab.is_visible("This event's rounds have changed, perhaps in another tab.")
  expect tab.stored(:unsent, "contracts") == changed
}

test "a schedule's form follows what another tab saves, in the fields that weren't changed" {
  tab = open_saved(json.encode(billing()))
  open_event(tab)
  tab.type("Rounds", "6")
  other = open_tab("/")
  fill_schedule(other, "2027-01-31", "2", "weeks", "12")
  other.click("Save")
  tab.click("Save")
  expect other.is_visible("Every 2 weeks, 6 rounds")
}
