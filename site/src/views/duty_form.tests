import test_tabs { BrowserTab, css, open_tab }
import ../steps {
  change_duty, enter_date, fill_duty, mark_done, open_marked_sale, open_pasted, open_sale,
}

with test_tabs

test "each marked duty is noted under its clause" {
  set_time_limit(120s)
  tab = open_sale()
  fill_duty(tab, "1.1", "Buyer", "Inspect", "10")
  tab.type("Name of the new event", "Delivery")
  tab.click("Save duty")
  fill_duty(tab, "1.2", "Seller", "Invoice", "5")
  tab.type("Trigger", "“Inspect” (clause 1.1) is done")
  tab.click("Save duty")
  fill_duty(tab, "2.1", "the buyer", "Give notice", "3")
  tab.type("Direction", "before")
  tab.type("Name of the new event", "Renewal")
  tab.click("Save duty")
  tab.reload()
  expect tab.texts(css(".rule")) == [
    "10 working days after Delivery",
    "3 working days before Renewal",
    "5 working days after “Inspect” (clause 1.1) is done",
  ]
  expect tab.texts(css(".note")) == ["Buyer: Inspect", "Seller: Invoice", "Buyer: Give notice"]
  expect tab.texts(css("#clause-2 .note")) == ["Seller: Invoice"]
}

test "a half-filled duty says what it lacks, and leaves nothing behind" {
  set_time_limit(120s)
  tab = open_sale()
  fill_duty(tab, "1.1", "Buyer", " ", "5")
  tab.type("Name of the new event", "Delivery")
  for count in ["", "-1", "1000", "ten"] {
    tab.type("Time allowed", count)
    expect tab.texts(css(".outcome")) == ["Still to fill in: what, how long"]
    expect tab.is_disabled("Save duty")
  }

  tab.click("Cancel")
  tab.click("Mark a duty in clause 1.2")
  expect tab.value("Party") == "" and tab.count(css("optgroup")) == 0
}

test "a duty that's typed in waits for its direction to be chosen" {
  set_time_limit(120s)
  tab = open_sale()
  tab.click("Mark a duty in clause 1.1")
  tab.type("Party", "Buyer")
  tab.type("Action", "Inspect")
  tab.type("Time allowed", "10")
  tab.type("Name of the new event", "Delivery")
  expect tab.value("Direction") == "" and tab.is_disabled("Save duty")
  expect tab.texts(css(".outcome")) == ["Still to fill in: before or after"]
  tab.type("Direction", "before")
  tab.click("Save duty")
  tab.click("Edit")
  expect tab.value("Direction") == "before"
}

test "a circle is refused with its clauses named, and nothing is saved" {
  tab = open_marked_sale()
  change_duty(tab, "Buyer: Give notice", "Trigger", "“Invoice” (clause 1.2) is due")
  change_duty(tab, "Buyer: Inspect", "Trigger", "“Give notice” (clause 2.1) is done")
  expect tab.texts(css("dialog .alert")) == [
    "Circular triggers are refused: “Inspect” (clause 1.1) would wait for “Give notice” (clause 2.1), "
      + "which waits for “Invoice” (clause 1.2), which waits for “Inspect” (clause 1.1).",
  ]

  tab.type("Trigger", "“Inspect” (clause 1.1) is due")
  expect tab.texts(css("dialog .alert"))
    == ["Circular triggers are refused: “Inspect” (clause 1.1) would wait for itself."]
  tab.reload()
  tab.click("Buyer: Inspect")
  expect tab.texts(css(".outcome")) == ["Waiting for the date of Delivery"]
}

test "a duty that triggers another can't be removed until that one is" {
  tab = open_marked_sale()
  tab.click("Buyer: Inspect")
  tab.click("Remove duty")
  expect tab.texts(css("dialog .alert"))
    == ["This can't be removed, because it's the trigger of “Invoice” (clause 1.2)."]
  tab.click("Cancel")
  for note in ["Seller: Invoice", "Buyer: Inspect"] {
    tab.click(note)
    tab.click("Remove duty")
  }

  expect tab.texts(css(".note")) == ["Buyer: Give notice"]
}

test "two tabs can each be marking a duty at the same time" {
  set_time_limit(120s)
  tab = open_sale()
  other = open_tab("/")
  fill_duty(tab, "1.1", "Buyer", "Inspect", "10")
  fill_duty(other, "1.2", "Seller", "Invoice", "5")
  tab.type("Name of the new event", "Delivery")
  other.type("Name of the new event", "Delivery")
  tab.click("Save duty")
  other.click("Yes, that event")
  other.click("Save duty")
  expect tab.texts(css(".note")) == ["Buyer: Inspect", "Seller: Invoice"]
}

test "a trigger that another tab has removed is refused" {
  tab = open_marked_sale()
  other = open_tab("/")
  fill_duty(tab, "1.1", "Buyer", "Pay", "1")
  tab.type("Trigger", "“Invoice” (clause 1.2) is due")
  other.click("Seller: Invoice")
  other.click("Remove duty")
  tab.click("Save duty")
  expect tab.has_text(css("dialog .alert"), "has been removed")
  expect other.count(css(".note")) == 2
}

test "an edit keeps the day that another tab has just marked the duty done" {
  tab = open_marked_sale()
  enter_date(tab, "Inspect", "2027-02-23")
  tab.click("Buyer: Inspect")
  tab.type("Time allowed", "2")
  tab.type("Unit", "weeks")
  mark_done(open_tab("/"), "Inspect", "2027-02-25")
  tab.click("Save duty")
  expect tab.texts(css(".tile")) == ["Waiting", "Tue 9 Mar 2027", "Thu 4 Mar 2027"]
  expect tab.is_visible("Done Thu 25 Feb 2027")
}

test "the form asks, if an edit gives a new event the name of an old one" {
  tab = open_marked_sale()
  enter_date(tab, "Inspect", "2027-03-01")
  tab.click("Buyer: Give notice")
  tab.type("Trigger", "A new event")
  tab.type("Name of the new event", "the delivery")
  expect tab.texts(css("dialog .taken p")) == [
    "“Delivery” is already an event. Do you mean that one? If not, give this one a name of its own.",
  ]
  tab.type("Name of the new event", "Second delivery")
  expect tab.count(css("dialog .taken")) == 0
}

const receipts = """
  1.1 The Customer shall pay each invoice within 30 days of receipt.
  1.2 The Customer shall inspect the goods within 5 working days of receipt.
  """

const question =
  "“Receipt” is already an event. Do you mean that one? If not, give this one a name of its own."

// The invoice's duty is saved, and the inspection's isn't.
fn open_receipts(is_dated: Bool = true) -> BrowserTab {
  tab = open_pasted(receipts)
  tab.click("Mark “30 days of”")
  tab.click("Save duty")
  if is_dated { enter_date(tab, "Pay each invoice", "2027-03-01") }
  tab
}

fn expect_question(tab: BrowserTab) {
  expect tab.texts(css(".outcome")) == ["Still to fill in: which event"]
  expect tab.texts(css(".taken p")) == [question] and tab.is_disabled("Save duty")
}

test "the inspection doesn't borrow the date on which the invoice was received" {
  tab = open_receipts()
  tab.click("Mark “5 working days of”")
  expect_question(tab)
  tab.type("Name of the new event", "Receipt of the goods")
  tab.click("Save duty")
  expect tab.texts(css(".tile")) == ["Wed 31 Mar 2027", "Waiting"]
  expect tab.is_visible("Waiting for the date of Receipt of the goods")
}

test "one press chooses the event that was asked about, and an edit doesn't ask again" {
  tab = open_receipts()
  tab.click("Mark “5 working days of”")
  tab.click("Yes, that event")
  expect tab.is_focused("Trigger")
  tab.click("Save duty")
  tab.click("Customer: Inspect the goods")
  tab.type("Action", "Check the goods")
  expect tab.count(css(".taken")) == 0
  tab.click("Save duty")
  expect tab.texts(css(".tile")) == ["Mon 8 Mar 2027", "Wed 31 Mar 2027"]
}

type Route = drafted | highlighted | typed | made_in_another_tab

test "however a duty comes by an event's name, dated or not, it waits to be told which it means" {
  set_time_limit(180s)
  route = Route.all[each(0..Route.all.size)]
  tab = if route == :made_in_another_tab {
    open_pasted(receipts)
  } else {
    open_receipts(is_dated: each(true, false))
  }

  if route is :drafted | :made_in_another_tab {
    tab.click("Mark “5 working days of”")
  } else {
    fill_duty(tab, "1.2", "Customer", "Inspect", "5")
  }

  match route {
    :drafted => {}
    :highlighted => {
      tab.click("From when")
      tab.click(css(".words span:last-child"))
    }
    :typed => tab.type("Name of the new event", each("receipt", " The RECEIPT"))
    :made_in_another_tab => {
      other = open_tab("/")
      other.click("Mark “30 days of”")
      other.click("Save duty")
    }
  }

  tab.press_in("Action", "enter")
  expect tab.count(css(".entry")) == 1
  expect_question(tab)
}

test "a save stops to ask about an event that this tab hadn't heard of" {
  tab = open_pasted(receipts)
  tab.click("Mark “5 working days of”")
  event = `"events":[[0,{"name":"Receipt","date":"2027-03-01"}]]`
  changed = (tab.stored(:unsent, "contracts") else "").replace(`"events":[]`, event)
  tab.store(:unsent, "contracts", changed, is_heard: false)
  tab.click("Save duty")
  expect tab.count(css(".entry")) == 0
  expect tab.is_visible("Say whether you mean the event “Receipt”.")
  tab.click("Yes, that event")
  expect tab.texts(css(".outcome")) == ["Due Mon 8 Mar 2027"]
}
