// Events that repeat, from the form to the exports.
import json
import test_tabs { BrowserTab, css }
import ./rules/helpers { billing, day, invoicing }
import ./steps {
  add_holiday, backup_from, entry_ids, in_round, listed, mark_round_done, open_elsewhere,
  open_saved,
}

with test_tabs

fn open_billing() -> BrowserTab { open_saved(json.encode(billing())) }

// Round 1 of the invoice was done on 3 February, and round 2 today.
fn open_invoiced() -> BrowserTab {
  var contract = billing()
  contract.set_done(invoicing, 1, day("2027-02-03"))
  contract.set_done(invoicing, 2, day("2027-03-01"))
  open_saved(json.encode(contract))
}

test "each round is marked done by itself, and dates only that round of the next duty" {
  tab = open_billing()
  expect tab.texts(css(".summary .which")) == ["Round 1 of 12"]
  tab.click(in_round("Supplier", 1, "Mark done"))
  expect tab.is_visible("“Invoice” (clause 1), round 1 of 12")
  tab.type("Done on", "2027-02-03")
  tab.click("Save")
  expect tab.is_visible("“Pay” (round 1 of 12) is now due Fri 5 Mar 2027.")
  expect listed(tab, "Customer", "round")[..2] == ["Round 1 of 12", "Round 2 of 12"]
  expect listed(tab, "Customer", "tile")[..2] == ["Fri 5 Mar 2027", "Waiting"]
  expect tab.texts(css(".tally")) == ["11 to come · 1 done", "1 to come · 11 waiting"]
  add_holiday(tab, "2027-04-02")
  expect tab.is_visible("“Invoice” (round 3 of 12) is now due Thu 8 Apr 2027.")
  tab.click("All contracts")
  expect tab.texts(css("li small")) == ["2 duties, next due Fri 5 Mar 2027"]
}

test "the exports cover every round, and name it" {
  tab = open_billing()
  mark_round_done(tab, "Supplier", 1, "2027-02-03")
  tab.click("Export")
  tab.click("Copy the lists")
  copied = tab.copied() else ""
  names = (List.filled_by(11, at => at + 2) + [1]).map(round => "Invoice, round {round} of 12")
    + List.filled_by(12, at => "Pay, round {at + 1} of 12")
  expect copied.lines().filter_map(line => Text(try line.strip_prefix("- "))) == names
  for quote in ["“The Supplier invoices.” (clause 1)", "“The Customer pays.” (clause 2)"] {
    expect copied.lines().count(line => line.trim() == quote) == 12
  }

  ids = entry_ids(tab)
  expect ids.size == 12 and Set.of(ids).size == 12
  expect tab.is_visible("The file has 12 deadlines, and leaves out 11 with no date yet.")
  expect tab.downloads()[0]
    .text()
    .contains("DTSTART;VALUE=DATE:20280107\r\nSUMMARY:Supplier: Invoice\\, round 12 of 12 (Sale)")

  tab.set_printing(true)
  expect tab.texts(css(".printed b")) == names
}

test "a backup's done date that hasn't come reopens just that round, which is named" {
  tab = open_elsewhere(backup_from(open_invoiced()).replace("2027-03-01", "2027-06-01"))
  expect tab.is_visible(
    "This backup has done dates that haven't come yet. They're left out for “Invoice” (clause 1), round 2 of 12."
  )
  expect tab.texts(css(".tally")) == ["11 to come · 1 done", "1 to come · 11 waiting"]
  expect listed(tab, "Supplier", "round")[0] == "Round 2 of 12"
}
