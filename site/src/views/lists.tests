import test_tabs { css, in_row, wait }
import ../steps {
  add_holiday, copied_lists, enter_date, expect_no_calendar_file, mark_done, open_drafted_payment,
  open_marked_sale, open_sale, open_with_duties, redate_event,
}

with test_tabs

test "with no duties, the list says how to begin" { expect open_sale().is_visible("No duties yet") }

test "until a date is entered, every duty waits and quotes its clause" {
  tab = open_marked_sale()
  expect tab.texts(css(".party h2, .party h3"))
    == ["Buyer must", "Inspect", "Give notice", "Seller must", "Invoice"]
  expect tab.texts(css(".tile")) == ["Waiting", "Waiting", "Waiting"]
  expect tab.texts(css(".next")) == ["Nothing dated", "Nothing dated"]
  expect tab.texts(css(".standing")) == [
    "Waiting for the date of Delivery",
    "Waiting for the date of Renewal",
    "Waiting until “Inspect” (clause 1.1) is done",
  ]
  expect tab.texts(css(".cite")) == ["clause 1.1", "clause 2.1", "clause 1.2"]
  expect tab.texts(css(".quote")) == [
    "The Buyer shall inspect the goods within ten working days after delivery.",
    "The Buyer shall give notice at least 3 working days before renewal.",
    "The Seller shall send an invoice within 5 working days of the inspection.",
  ]
  tab.click("clause 1.2")
  expect tab.is_focused(css("#clause-2"))
}

test "a clause is quoted with its items, and an item with its clause's opening words" {
  text = """
    3.2 Within ten (10) Business Days after installation, the Customer shall:
    (a) carry out the Acceptance Tests; and
    (b) notify the Supplier in writing of any defect.
    3.3 The Supplier shall remedy the defect.
    """
  tab = open_with_duties(text, [0, 2, 3])
  opening = "Within ten (10) Business Days after installation, the Customer shall:"
  expect tab.texts(css(".cite")) == ["clause 3.2", "clause 3.2(b)", "clause 3.3"]
  expect tab.texts(css(".quote")) == [
    "{opening} (a) carry out the Acceptance Tests; and (b) notify the Supplier in writing of any defect.",
    "{opening} … (b) notify the Supplier in writing of any defect.",
    "The Supplier shall remedy the defect.",
  ]
}

test "dates are counted forward and backward, and listed soonest first" {
  tab = open_marked_sale()
  enter_date(tab, "Inspect", "2027-02-22")
  enter_date(tab, "Give notice", "2027-03-02")
  expect tab.texts(css(".party h3")) == ["Give notice", "Inspect", "Invoice"]
  expect tab.texts(css(".tile")) == ["Thu 25 Feb 2027", "Mon 8 Mar 2027", "Waiting"]
  expect tab.texts(css(".standing"))[..2] == ["4 days overdue", "In 7 days"]
  expect tab.texts(css(".entry[data-standing=overdue] h3")) == ["Give notice"]
  expect tab.texts(css(".entry[data-standing=soon] h3")) == ["Inspect"]
  expect tab.texts(css(".rule"))[0] == "3 working days before Renewal on Tue 2 Mar 2027"
  expect tab.texts(css(".next")) == ["Thu 25 Feb 2027", "Nothing dated"]
  expect tab.texts(css(".tally")) == ["1 overdue · 1 to come", "1 waiting"]
}

test "doing a duty starts the next one's clock, and taking that back stops it" {
  tab = open_marked_sale()
  enter_date(tab, "Inspect", "2027-02-08")
  mark_done(tab, "Inspect", "2027-02-24")
  expect tab.texts(css(".next")) == ["Nothing dated", "Wed 3 Mar 2027"]
  expect tab.texts(css(".tally")) == ["1 waiting · 1 done", "1 to come"]

  // Editing a duty doesn't forget that it was done.
  tab.click(in_row("Inspect", "Edit"))
  tab.click("Save duty")
  expect tab.texts(css(".standing"))[1..] == ["Done Wed 24 Feb 2027, 2 days late", "In 2 days"]
  tab.click("Change done date")
  tab.click("It isn't done")
  expect tab.texts(css(".tile")) == ["Mon 22 Feb 2027", "Waiting", "Waiting"]
}

test "a duty can't have been done tomorrow" {
  tab = open_marked_sale()
  tab.click(in_row("Inspect", "Mark done"))
  expect tab.value("Done on") == "2027-03-01" and not tab.is_disabled("Save")
  tab.type("Done on", "2027-03-02")
  expect tab.is_visible("That day hasn't come yet.") and tab.is_disabled("Save")
}

test "a year of two digits isn't saved" {
  tab = open_marked_sale()
  enter_date(tab, "Inspect", "0027-02-22")
  tab.click("Cancel")
  expect tab.texts(css(".tile"))[0] == "Waiting"
}

test "a deadline on a weekend or a holiday stays there, with a warning" {
  tab = open_marked_sale()
  enter_date(tab, "Inspect", "2027-02-25")
  expect tab.count(css(".caution")) == 0
  tab.click(in_row("Inspect", "Edit"))
  tab.type("Unit", "calendar days")
  expect tab.texts(css(".outcome")) == ["Due Sun 7 Mar 2027"]
  tab.click("Save duty")
  expect tab.texts(css(".caution"))
    == ["Not a working day. The last one before it is Fri 5 Mar 2027."]
  add_holiday(tab, "2027-03-05")
  tab.click(in_row("Inspect", "Edit"))
  tab.type("Time allowed", "8")
  tab.click("Save duty")
  expect tab.texts(css(".caution"))
    == ["Not a working day. The last one before it is Thu 4 Mar 2027."]
}

test "a page that's left open notices midnight" {
  tab = open_marked_sale()
  enter_date(tab, "Inspect", "2027-02-15")
  expect tab.texts(css(".standing"))[0] == "Due today"
  wait(16h)
  expect tab.texts(css(".standing"))[0] == "1 day overdue"
}

test "one party's list can be shown alone, for as long as it has duties" {
  tab = open_marked_sale()
  tab.click(css(".summary:last-child"))
  expect tab.texts(css(".party h2")) == ["Seller must"]
  tab.click("Edit")
  tab.click("Remove duty")
  expect tab.texts(css(".party h2")) == ["Buyer must"]
}

test "a duty that's done on its last day isn't late" {
  tab = open_marked_sale()
  enter_date(tab, "Inspect", "2027-02-08")
  mark_done(tab, "Inspect", "2027-02-22")
  expect tab.texts(css(".standing"))[1] == "Done Mon 22 Feb 2027"
}

test "an entry that isn't needed is listed last and isn't overdue, but isn't done either" {
  tab = open_marked_sale()
  enter_date(tab, "Inspect", "2027-02-08")
  mark_done(tab, "Give notice", "2027-02-24")
  tab.click(in_row("Inspect", "Not needed"))
  expect tab.texts(css(".standing"))
    == ["Done Wed 24 Feb 2027", "Not needed", "Waiting until “Inspect” (clause 1.1) is done"]
  expect tab.texts(css(".next")) == ["Nothing dated", "Nothing dated"]
  expect tab.texts(css(".tally")) == ["1 done · 1 not needed", "1 waiting"]
  expect_no_calendar_file(tab)
  expect copied_lists(tab).contains("- Inspect\n  Not needed, was due Mon 22 Feb 2027\n")
  tab.click("Timeline")
  expect tab.texts(css(".when"))[1] == "Not needed"
  tab.click("Duties")
  tab.click("It's needed")
  expect tab.texts(css(".standing"))[0] == "7 days overdue"
}

test "a count that runs past the year 9999 has no date, and says why" {
  tab = open_drafted_payment("9999-12-01")
  expect tab.texts(css(".tile")) == ["Fri 31 Dec 9999"]
  redate_event(tab, "Wed 1 Dec 9999", "9999-12-02")
  expect tab.texts(css(".tile")) == ["No date"] and tab.texts(css(".tally")) == ["1 waiting"]
  expect tab.texts(css(".standing")) == ["No date, because the count runs off the calendar"]
  expect_no_calendar_file(tab)
}
