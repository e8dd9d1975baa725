import json
import test_tabs { BrowserTab, css }
import ../rules/contract { Event }
import ../rules/helpers { billing, invoiced, month_end, paying }
import ../steps { change_duty, enter_date, mark_done, open_marked_sale, open_sale, open_saved }

with test_tabs

// Where a shape is drawn, in one row of one chain.
fn place(tab: BrowserTab, chain: Int, row: Int, shape: Str) -> Text {
  target = css(".chain:nth-of-type({chain}) li:nth-child({row}) .{shape}")
  (tab.attribute(target, "style") else "").replace(" ", "").replace(";", " ").trim()
}

test "bars run between the right dates, on an axis of twenty days" {
  tab = open_marked_sale()
  enter_date(tab, "Inspect", "2027-02-23")
  enter_date(tab, "Give notice", "2027-03-15")
  mark_done(tab, "Inspect", "2027-02-25")
  tab.click("Timeline")
  expect tab.texts(css(".title"))
    == ["Delivery", "Buyer: Inspect", "Seller: Invoice", "Renewal", "Buyer: Give notice"]
  expect tab.texts(css(".when"))
    == ["Tue 23 Feb 2027", "Tue 9 Mar 2027", "Thu 4 Mar 2027", "Mon 15 Mar 2027", "Wed 10 Mar 2027"]
  expect place(tab, 1, 1, "today") == "left:30%"
  expect place(tab, 1, 2, "bar") == "left:0% width:70%"
  expect place(tab, 1, 2, "tick") == "left:10%"
  expect place(tab, 1, 3, "bar") == "left:10% width:35%"
  expect place(tab, 2, 1, "diamond") == "left:100%"
  expect place(tab, 2, 2, "bar") == "left:75% width:25%"
  expect place(tab, 2, 2, "dot") == "left:75%"
}

test "a waiting duty has no bar" {
  tab = open_marked_sale()
  tab.click("Timeline")
  expect tab.texts(css(".when")) == ["No date yet", "Waiting", "Waiting", "No date yet", "Waiting"]
  expect tab.count(css(".bar")) == 0
}

test "an empty timeline says what will fill it" {
  tab = open_sale()
  tab.click("Timeline")
  expect tab.is_visible("Mark a duty, and its chain is drawn here.")
}

test "a duty that counts from a deadline is drawn from there, in the same chain" {
  tab = open_marked_sale()
  enter_date(tab, "Inspect", "2027-02-23")
  enter_date(tab, "Give notice", "2027-03-15")
  change_duty(tab, "Buyer: Give notice", "Trigger", "“Inspect” (clause 1.1) is due")
  tab.click("Timeline")
  expect tab.texts(css(".title"))
    == ["Delivery", "Buyer: Inspect", "Buyer: Give notice", "Seller: Invoice", "Renewal"]
  expect place(tab, 1, 3, "bar") == "left:45% width:25%"
}

test "a chain starts at the round with the earliest open deadline, and another can be chosen" {
  var contract = invoiced()
  contract.set_needed(paying, 1, false)
  tab = open_saved(json.encode(contract))
  tab.click("Timeline")
  expect tab.value("Round of Month end") == "2"
  expect tab.texts(css(".when")) == ["Sun 28 Feb 2027", "Fri 5 Mar 2027", "Wed 31 Mar 2027"]
  expect place(tab, 1, 1, "diamond") == "left:0%" and place(tab, 1, 3, "dot") == "left:100%"
  tab.type("Round of Month end", "Round 12 of 12")
  expect tab.texts(css(".when")) == ["Fri 31 Dec 2027", "Fri 7 Jan 2028", "Waiting"]
  expect tab.count(css(".tick")) == 0

  // The round that was chosen may be dropped.
  tab.click(css(".chain li:first-child .caption"))
  tab.type("Rounds", "3")
  tab.click("Save")
  expect tab.value("Round of Month end") == "2"
}

test "with no open deadline, a chain starts at round 1, and its date is the chosen round's" {
  var contract = billing()
  contract.change_event(month_end, Event { name: "Order", repeat: :as_it_happens([none]) })
  tab = open_saved(json.encode(contract))
  tab.click("Timeline")
  expect tab.value("Round of Order") == "1"
  tab.type("Round of Order", "Round 2 of 2")
  tab.click(css(".chain li:first-child .caption"))
  tab.type("Date", "2027-03-01")
  tab.click("Save")
  expect tab.texts(css(".when")) == ["Mon 1 Mar 2027", "Mon 8 Mar 2027", "Waiting"]
  tab.type("Round of Order", "Round 1 of 2")
  expect tab.texts(css(".when")) == ["No date yet", "Waiting", "Waiting"]
}
