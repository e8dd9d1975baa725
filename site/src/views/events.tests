import test_tabs { css, in_row }
import ../steps { enter_date, open_marked_sale }

with test_tabs

test "clearing an event's date sends its duties back to waiting" {
  tab = open_marked_sale()
  enter_date(tab, "Inspect", "2027-02-22")
  tab.click("Events")
  expect tab.texts(css(".events button")) == ["Mon 22 Feb 2027", "Enter the date"]
  expect tab.texts(css(".events small"))
    == ["Triggers “Inspect” (clause 1.1)", "Triggers “Give notice” (clause 2.1)"]
  tab.click("Mon 22 Feb 2027")
  tab.type("Date", "")
  tab.type("Event", "Arrival")
  tab.click("Save")
  tab.click("Duties")
  expect tab.texts(css(".standing"))[0] == "Waiting for the date of Arrival"
}

test "an event needs a name of its own, and can be removed only while it's unused" {
  tab = open_marked_sale()
  tab.click("Events")
  tab.click("Add an event")
  expect tab.is_disabled("Save")
  tab.type("Event", "delivery")
  expect tab.is_visible("Another event has that name.") and tab.is_disabled("Save")
  tab.type("Event", "Audit")
  tab.click("Save")
  tab.click(in_row("Audit", "Enter the date"))
  tab.click("Remove event")
  tab.click(in_row("Delivery", "Enter the date"))
  tab.click("Remove event")
  expect tab.has_text(css("dialog .alert"), "the trigger of “Inspect” (clause 1.1)")
  tab.click("Cancel")
  expect tab.texts(css(".events strong")) == ["Delivery", "Renewal"]
}
