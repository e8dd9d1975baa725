import test_tabs { css }
import ../steps { add_holiday, enter_date, open_marked_sale, open_sale }

with test_tabs

test "holidays push a deadline later and a notice date earlier" {
  tab = open_marked_sale()
  enter_date(tab, "Inspect", "2027-03-22")
  enter_date(tab, "Give notice", "2027-03-31")
  expect tab.texts(css("time.tile")) == ["Fri 26 Mar 2027", "Mon 5 Apr 2027"]
  expect tab.is_visible("list the holidays")
  add_holiday(tab, "2027-03-28", last: "2027-03-29")
  add_holiday(tab, "2027-03-26")
  add_holiday(tab, "2027-03-26")
  expect tab.texts(css("time.tile")) == ["Wed 24 Mar 2027", "Wed 7 Apr 2027"]
  expect not tab.is_visible("list the holidays")
  tab.click("Holidays")
  expect tab.texts(css(".holidays strong"))
    == ["Fri 26 Mar 2027", "Sun 28 Mar 2027", "Mon 29 Mar 2027"]
  tab.click("Remove Mon 29 Mar 2027")
  tab.click("Duties")
  expect tab.texts(css("time.tile")) == ["Thu 25 Mar 2027", "Tue 6 Apr 2027"]
}

test "a break that runs backward or for a year is refused" {
  tab = open_sale()
  tab.click("Holidays")
  tab.type("First day", "2027-03-26")
  tab.type("Last day, if longer", "2027-03-25")
  expect tab.is_visible("The last day comes before the first.") and tab.is_disabled("Add holiday")
  tab.type("Last day, if longer", "2028-03-29")
  expect tab.is_visible("Add at most 62 days at a time.") and tab.is_disabled("Add holiday")
}

test "a double click removes only one holiday" {
  tab = open_sale()
  add_holiday(tab, "2027-03-02", last: "2027-03-03")
  tab.click("Holidays")

  // Measuring moves the test to Chromium, where the second click lands on whatever is there by
  // then.
  _ = tab.bounding_box(css(".holidays"))
  tab.double_click("Remove Tue 2 Mar 2027")
  expect tab.texts(css(".holidays strong")) == ["Wed 3 Mar 2027"]
}

test "a break with no name keeps the names of the holidays in it" {
  tab = open_sale()
  tab.click("Holidays")
  tab.type("First day", "2027-03-26")
  tab.type("Occasion", "Good Friday")
  tab.click("Add holiday")
  add_holiday(tab, "2027-03-25", last: "2027-03-26")
  tab.click("Holidays")
  expect tab.texts(css(".holidays small")) == ["Holiday", "Good Friday"]
}

test "a break of 62 days is added as one change, and one of 63 is refused" {
  tab = open_sale()
  tab.click("Holidays")
  tab.type("First day", "2027-03-01")
  tab.type("Last day, if longer", "2027-05-02")
  expect tab.is_visible("Add at most 62 days at a time.") and tab.is_disabled("Add holiday")
  tab.type("Last day, if longer", "2027-05-01")
  tab.click("Add holiday")
  expect tab.count(css(".holidays li")) == 62
  expect tab.texts(css(".holidays .badge")) == List.filled(17, Text("Already a weekend"))
  tab.click("Undo")
  expect tab.count(css(".holidays li")) == 0 and tab.is_disabled("Undo")
}
