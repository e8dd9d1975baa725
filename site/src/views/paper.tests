import test_tabs { css }
import ../steps { add_holiday, enter_date, open_pasted, open_sale, open_with_duties }

with test_tabs

test "each time limit is pointed out until it's marked or dismissed" {
  tab = open_sale()
  expect tab.texts(css(".paper u"))
    == ["ten working days after", "5 working days of", "3 working days before"]
  tab.click("3 time limits to review")
  tab.click("Cancel")
  expect tab.count(css(".entry")) == 0
  tab.click("3 time limits to review")
  tab.click("Save duty")
  tab.click("Dismiss “5 working days of”")
  tab.reload()
  expect tab.texts(css(".review")) == ["1 time limit to review"]
  tab.click("Mark “3 working days before”")
  tab.click("Save duty")
  expect tab.count(css(".review, .paper u")) == 0
  expect tab.texts(css(".note")) == ["Buyer: Inspect the goods", "Buyer: Give notice"]
  expect tab.texts(css(".rule"))
    == ["10 working days after Delivery", "3 working days before Renewal"]
}

test "prior notice is due before the renewal" {
  (text, action, count, due) = each(
    (
      "4.1 To prevent renewal, the Customer must give at least 60 days' prior written notice.",
      "Give prior written notice",
      60,
      "Sat 1 May 2027",
    ),
    (
      "4.2 Before the Renewal Date, the Customer must give 30 days' written notice.",
      "Give written notice",
      30,
      "Mon 31 May 2027",
    ),
  )

  tab = open_pasted(text)
  tab.click("1 time limit to review")
  tab.type("Name of the new event", "Renewal Date")
  tab.click("Save duty")
  tab.click("Enter the date")
  tab.type("Date", "2027-06-30")
  tab.click("Save")
  expect tab.texts(css(".tile")) == [due]
  expect tab.texts(css(".rule")) == ["{count} calendar days before Renewal Date on Wed 30 Jun 2027"]
  expect tab.texts(css(".note")) == ["Customer: {action}"]
}

test "a booking in advance is due before the visit" {
  tab = open_pasted(
    "1.2 The Customer shall book each site visit at least 5 working days in advance."
  )
  tab.click("1 time limit to review")
  tab.type("Name of the new event", "Visit")
  tab.click("Save duty")
  enter_date(tab, "Book each site visit", "2027-04-02")
  add_holiday(tab, "2027-03-26")
  add_holiday(tab, "2027-03-29")
  expect tab.texts(css(".tile")) == ["Wed 24 Mar 2027"]
  expect tab.texts(css(".rule")) == ["5 working days before Visit on Fri 2 Apr 2027"]
}

test "a draft whose words give no direction has no date until one is chosen" {
  tab = open_pasted("1.3 On delivery, the Customer shall inspect the goods within 5 working days.")
  tab.click("Events")
  tab.click("Add an event")
  tab.type("Event", "Delivery")
  tab.type("Date", "2027-03-05")
  tab.click("Save")
  tab.click("Duties")
  tab.click("1 time limit to review")
  tab.type("Trigger", "Delivery")
  expect tab.texts(css(".outcome")) == ["Still to fill in: before or after"]
  expect tab.is_disabled("Save duty")
  tab.press_in("Action", "enter")
  expect tab.count(css(".entry")) == 0
  tab.type("Direction", "after")
  expect tab.texts(css(".outcome")) == ["Due Fri 12 Mar 2027"]
  tab.click("Save duty")
  expect tab.texts(css(".tile")) == ["Fri 12 Mar 2027"]
}

const caution =
  "These words may give the first day allowed, not the last. This page lists only deadlines."

test "the day that a notice period opens isn't drafted as a deadline" {
  tab = open_pasted(
    "The Customer shall give notice no earlier than 120 days before the Renewal Date and no later than 90 days before the Renewal Date."
  )
  tab.click("Mark “120 days before”")
  expect tab.value("Time allowed") == "" and tab.is_disabled("Save duty")
  expect tab.is_visible(caution)
  tab.click("Cancel")
  tab.click("Mark “90 days before”")
  expect not tab.is_visible(caution)
  tab.click("Save duty")
  tab.click("Enter the date")
  tab.type("Date", "2027-09-01")
  tab.click("Save")
  expect tab.texts(css(".tile")) == ["Thu 3 Jun 2027"]
  expect tab.texts(css(".rule")) == ["90 calendar days before Renewal Date on Wed 1 Sep 2027"]
}

test "the pen warns of an earliest day too, and a number can still be typed and saved" {
  (limit, count) = each(
    ("Not more than 180 days before expiry", ""),
    ("not sooner than 14 days after a reminder", ""),
    ("Not more than 30 days after delivery", "30"),
  )
  tab = open_pasted("1.1 {limit}, Ann shall pay.")
  tab.click("1 time limit to review")
  expect tab.value("Time allowed") == count and tab.is_visible(caution) == (count == "")
  tab.click("How long")
  tab.click("Erase this pen's highlight")
  expect not tab.is_visible(caution)
  for number in [4, 5] { tab.click(css(".words span:nth-child({number})")) }
  expect tab.value("Time allowed") == count and tab.is_visible(caution) == (count == "")
  tab.type("Time allowed", "7")
  tab.click("Save duty")
  tab.click("Edit")
  expect tab.value("Time allowed") == "7" and tab.is_visible(caution) == (count == "")
}

test "an address or a fee doesn't begin a clause, and an extract keeps its numbers" {
  notice = """
    The Customer must send any notice to:
    Northgate Systems Ltd
    12 High Street
    Leeds LS1 4AB
    at least 30 days before the Renewal Date.
    """
  fee = "The Customer shall pay this fee: 25.00 GBP for each user, within 10 days of the invoice."
  reply = "The Supplier shall reply within 5 days of the notice."
  tab = open_with_duties("8.1 {notice}\n8.2 {fee}\n12.1 {reply}", [0, 1])
  expect tab.texts(css(".marker")) == ["8.1", "8.2", "12.1"]
  expect tab.texts(css(".cite, .quote"))
    == ["clause 8.1", notice.replace("\n", " "), "clause 8.2", fee]
}

test "a tenth item is cited and quoted as itself" {
  items = List.filled_by(9, at => "({at + 1}) wash cup {at + 1};").join("\n")
  last = "(10) return the keys within 5 days after termination."
  tab = open_with_duties("9.2 The Supplier shall:\n{items}\n{last}", [10])
  expect tab.texts(css(".cite, .quote")) == ["clause 9.2(10)", "The Supplier shall: … {last}"]
}

test "a number with joined letters is read whole, and is quoted as it was pasted" {
  wording = "The Customer shall give notice at least \u{fb01}fty-six days before the Renewal Date."
  tab = open_pasted("1. {wording}")
  tab.click("1 time limit to review")
  tab.click("Save duty")
  enter_date(tab, "Give notice", "2027-06-16")
  expect tab.texts(css(".tile")) == ["Wed 21 Apr 2027"]
  expect tab.texts(css(".rule")) == ["56 calendar days before Renewal Date on Wed 16 Jun 2027"]
  expect tab.texts(css(".quote")) == [wording]
}

test "a double click dismisses only the limit that it's aimed at" {
  set_time_limit(120s)
  tab = open_pasted(
    "7.1 The Agreement runs for 12 months from the Start Date, and the Customer must give notice at least 60 days before it ends."
  )
  tab.resize(1400, 800)

  // Measuring moves the test to Chromium, where the second click lands on whatever is there by
  // then.
  _ = tab.bounding_box(css(".paper"))
  tab.double_click("Dismiss “12 months from”")
  expect tab.texts(css(".offer")) == ["Mark “60 days before”"] and tab.count(css("dialog")) == 0
  expect tab.texts(css(".review")) == ["1 time limit to review"]
  tab.click("Undo")
  expect tab.count(css(".offer")) == 2 and tab.is_disabled("Undo")
  tab.click("Dismiss “12 months from”")
  tab.click("Dismiss “60 days before”")
  expect tab.count(css(".offer, .review")) == 0
}

test "whichever control takes a limit's place, a double click does just what one click would" {
  set_time_limit(180s)
  tab = open_pasted("""
    1. Pay in 11 days, 22 days, 33 days or one hundred and twenty days from tea, in an eight-hour day.
    2. Sing in 44 days.
    3. Hum in 55 days.
    """)
  tab.resize(each(1400, 390), 800)
  _ = tab.bounding_box(css(".paper"))
  for label in [
    "11 days,",
    "22 days,",
    "33 days",
    "one hundred and twenty days from",
    "eight-hour day.",
    "44 days.",
  ] {
    tab.click("Dismiss “{label}”")
    expected = tab.texts(css(".offer"))
    tab.click("Undo")
    tab.double_click("Dismiss “{label}”")
    expect (label, tab.texts(css(".offer")), tab.count(css("dialog"))) == (label, expected, 0)
    tab.click("Undo")
    expect tab.is_disabled("Undo")
  }
}
