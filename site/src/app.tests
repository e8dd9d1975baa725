import test_tabs { css, open_blank_tab, open_tab }
import ./steps { add_holiday, open_marked_sale, open_pasted, open_sale, paste, save_details }

with test_tabs

test "a pasted contract is shown by clause, and is still there after a reload" {
  tab = open_sale()
  tab.reload()
  expect tab.texts(css("h1")) == ["Sale"]
  expect tab.texts(css(".marker")) == ["1.", "1.1", "1.2", "2.1"]
  expect tab.texts(css(".heading .wording")) == ["Delivery"]
}

test "the example in README.md runs as it's shown" {
  set_time_limit(120s)
  tab = open_tab("/")
  tab.type(
    "Contract text",
    """
      1. The Supplier shall send a report within ten working days after delivery.
      2. The Customer shall pay within 30 days after the report is due.
      """,
  )
  tab.click("Start marking")
  tab.click("Mark “ten working days after”")
  expect tab.value("Name of the new event") == "Delivery"
  tab.click("Save duty")
  tab.click("Mark “30 days after”")
  tab.type("Trigger", "“Send a report” (clause 1) is due")
  tab.click("Save duty")
  expect tab.texts(css(".tile")) == ["Waiting", "Waiting"]
  tab.click(css(`[aria-label="Duties of Supplier"] button`, text: "Enter the date"))
  tab.type("Date", "2027-03-22")
  tab.click("Save")
  expect tab.texts(css(".tile")) == ["Mon 5 Apr 2027", "Wed 5 May 2027"]
  add_holiday(tab, "2027-03-26", last: "2027-03-29")
  expect tab.texts(css(".tile")) == ["Wed 7 Apr 2027", "Fri 7 May 2027"]
}

test "there's nothing to mark in a blank contract" {
  tab = open_tab("/")
  tab.type("Contract text", " \n\u{a0}")
  expect tab.is_disabled("Start marking")
}

const nothing_to_mark = "That text has only page numbers, so there's nothing to mark."

test "a page number alone makes no contract, and the form says why" {
  tab = open_pasted("Page 2")
  expect tab.is_visible(nothing_to_mark) and tab.count(css(".paper, li")) == 0
  tab.type("Contract text", "Page 2\nAnn shall pay.")
  expect not tab.is_visible(nothing_to_mark)
  tab.click("Start marking")
  expect tab.texts(css(".wording")) == ["Ann shall pay."]
}

test "a paste makes a contract just if some wording is left of it" {
  set_time_limit(120s)
  above = each("Page 2", " PAGE 1 OF 3\n\u{a0}", "Page 1\n\n\u{c}page 2\r")
  (below, contracts) = each(("", 0), ("Page 3", 0), ("Page three", 1))
  tab = open_pasted("{above}\n{below}")
  tab.reload()
  expect tab.count(css(".paper")) == contracts and tab.count(css(".wording")) == contracts
}

test "several contracts are kept, and one is deleted only after asking" {
  tab = open_sale()
  tab.click("All contracts")
  paste(tab, "", "Ann shall pay.")
  tab.click("All contracts")
  tab.click("Delete Sale")
  tab.click("Cancel")
  expect tab.texts(css("li .link")) == ["Sale", "Untitled contract"]
  tab.click("Delete Sale")
  tab.click("Delete")
  expect tab.texts(css("li .link")) == ["Untitled contract"]
  tab.click("Untitled contract")
  expect tab.texts(css(".wording")) == ["Ann shall pay."]
}

test "on a phone the contract has a tab, which a quote's clause leads to" {
  tab = open_marked_sale()
  tab.resize(390, 800)
  tab.click("Duties")
  expect tab.count(css(".paper")) == 0
  tab.click("clause 2.1")
  expect tab.is_focused(css("#clause-3"))
  tab.resize(1200, 800)
  expect tab.count(css(".paper")) == 1 and tab.count(css(".entry")) == 3
}

test "the example is under way, and is only added once" {
  tab = open_tab("/")
  tab.click("Try an example")
  expect tab.texts(css(".tile")) == [
    "Fri 12 Mar 2027", "Sat 17 Apr 2027", "Waiting", "Thu 4 Feb 2027",
    "Tue 9 Mar 2027", "Waiting", "Tue 2 Mar 2027",
  ]
  expect tab.texts(css(".review")) == ["2 time limits to review"]
  expect tab.texts(css(".round, .fold")) == ["Round 1 of 5", "Show 4 more rounds"]
  tab.click("Events")
  expect tab.is_visible("Every year, 5 rounds")
  tab.click("All contracts")
  tab.click("Try an example")
  tab.click("All contracts")
  expect tab.texts(css("li small")) == ["7 duties, next due Tue 9 Mar 2027"]
}

test "a contract can be renamed and amended, and keeps its duties" {
  tab = open_marked_sale()
  save_details(
    tab,
    name: "Amended sale",
    more_text: "3.1 The Seller shall refund within 9 days of notice.",
  )
  expect tab.texts(css("h1")) == ["Amended sale"] and tab.count(css(".entry")) == 3
  expect tab.texts(css("#clause-4 .offer")) == ["Mark “9 days of”"]
}

test "a page number doesn't cut a clause in two, whether it's pasted or added" {
  gap = each("\n\n", "\n")
  start = "The Customer shall return the Equipment to the Supplier's"
  end = "premises within 10 Business Days after termination."
  address = "The address is on page 2 of the Order."
  tab = open_pasted("5.7 {start}{gap}Page 2 of 3{gap}{end}\n5.8 {address}")
  expect tab.texts(css(".wording")) == ["{start} {end}", address]
  tab.click("1 time limit to review")
  tab.click("Save duty")
  expect tab.texts(css(".cite, .quote")) == ["clause 5.7", "{start} {end}"]
  expect tab.texts(css(".note")) == ["Customer: Return the Equipment to the Supplier's premises"]

  save_details(tab, more_text: "5.9 The Customer shall pay the{gap}PAGE 3{gap}Fees.")
  expect tab.texts(css(".wording"))[2..] == ["The Customer shall pay the Fees."]
}

test "every section fits a small phone" {
  tab = open_tab("/")
  tab.resize(360, 740)
  expect not tab.overflows_horizontally(css("html"))
  tab.click("Try an example")
  for section in ["Contract", "Duties", "Timeline", "Events", "Holidays"] {
    tab.click(section)
    expect not tab.overflows_horizontally(css("html"))
    expect not tab.overflows_horizontally(css(".scroller"))
  }
}

test "today is the reader's own day, and not UTC's" {
  tab = open_blank_tab()
  tab.set_time_zone("Pacific/Honolulu")
  tab.visit("/")
  paste(tab, "Lease", "Ann shall pay within 5 days of signing.")
  tab.click("1 time limit to review")
  tab.click("Save duty")
  tab.click("Mark done")
  expect tab.value("Done on") == "2027-02-28"
}

test "nothing that's pressed or typed at random breaks the page" {
  set_time_limit(180s)
  tab = open_tab("/")
  tab.click("Try an example")
  tab.run_random_steps(120)
}
