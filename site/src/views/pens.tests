import test_tabs { BrowserTab, css, open_blank_tab }
import ../steps { open_marked_sale, open_sale, paste }

with test_tabs

// The words of clause 1.1 are "The Buyer shall inspect the goods within ten working days after
// delivery", and these count them from 1.
fn word(number: Int) -> Text { css(".words span:nth-child({number})") }

fn inked(tab: BrowserTab, pen: Str) -> Text { tab.texts(css(".words [data-pen={pen}]")).join(" ") }

fn open_clause() -> BrowserTab {
  tab = open_sale()
  tab.click("Mark a duty in clause 1.1")
  tab
}

test "the four pens fill in a whole duty, and their marks show in the contract and the quote" {
  set_time_limit(120s)
  tab = open_clause()
  tab.drag(word(1), word(2))
  tab.click("Must do what")
  tab.drag(word(6), word(4))
  tab.click("How long")
  tab.click(word(8))
  tab.click(word(11))
  tab.click("From when")
  tab.click(word(12))
  tab.click("Save duty")

  // Opening the duty again and saving it changes nothing.
  tab.click("Edit")
  tab.click("Save duty")
  expect tab.texts(css(".note")) == ["Buyer: Inspect the goods"]
  expect tab.texts(css(".rule")) == ["10 working days after Delivery"]
  marked: List<Text> = ["The Buyer", "inspect the goods", "ten working days after", "delivery."]
  expect tab.texts(css(".paper mark")) == marked and tab.texts(css(".quote mark")) == marked
}

test "changing pens ends a stroke that has had only its first press" {
  tab = open_clause()
  tab.click(word(2))
  tab.click("Must do what")
  tab.click(word(4))
  expect inked(tab, "party") == "Buyer" and inked(tab, "action") == "inspect"
  tab.click("Erase this pen's highlight")
  expect inked(tab, "party") == "Buyer" and inked(tab, "action") == ""
}

test "a drag after a stray press starts afresh" {
  set_time_limit(120s)
  tab = open_clause()
  tab.click(word(9))
  tab.drag(word(1), word(2))
  expect inked(tab, "party") == "The Buyer"
}

test "a drag that ends outside the clause doesn't go on marking" {
  tab = open_clause()
  tab.drag(word(2), css(".outcome"))
  tab.hover(word(6))
  expect inked(tab, "party") == "Buyer"
}

test "words that aren't a time limit leave the time blank" {
  tab = open_clause()
  tab.click("How long")
  tab.drag(word(8), word(10))
  expect tab.value("Time allowed") == "10"
  tab.drag(word(4), word(6))
  expect tab.value("Time allowed") == ""
}

test "highlighting a trigger doesn't unhook a duty from its chain" {
  tab = open_marked_sale()
  tab.click("Seller: Invoice")
  tab.click("From when")
  tab.click(word(13))
  expect tab.texts(css(".outcome")) == ["Waiting until “Inspect” (clause 1.1) is done"]
}

test "a finger highlights with two taps" {
  tab = open_blank_tab()
  tab.add_touch_screen()
  tab.visit("/")
  paste(tab, "Sale", "1. Ann shall wash the cups.")
  tab.tap("Mark a duty in clause 1")
  tab.tap("Must do what")
  tab.tap(word(3))
  tab.tap(word(5))
  expect tab.value("Action") == "Wash the cups"
}

test "the keyboard highlights with two presses" {
  set_time_limit(120s)
  tab = open_clause()
  tab.press_in("From when", "enter")
  for key in ["tab", "right", "space", "right", "right", "enter"] { tab.press(key) }
  expect inked(tab, "trigger") == "Buyer shall inspect"
}

test "with each pen, the keyboard makes the same stroke as the mouse" {
  set_time_limit(180s)
  tab = open_sale()
  for (pen, first, last) in [
    (Pen.party, 1, 2),
    (Pen.action, 6, 4),
    (Pen.allowance, 8, 11),
    (Pen.trigger, 12, 12),
  ] {
    tab.click("Mark a duty in clause 1.1")
    tab.click(pen.label)
    for number in [first, last] { tab.click(word(number)) }
    expected = (inked(tab, pen.name), tab.texts(css(".outcome")))
    tab.click("Cancel")

    tab.click("Mark a duty in clause 1.1")
    tab.press_in(pen.label, "enter")
    tab.press_in("From when", "tab")
    tab.press("left")
    for _ in 1..first { tab.press("right") }
    for key in ["space", "end", "right"] { tab.press(key) }
    for _ in last..12 { tab.press("left") }
    tab.press("space")
    expect (inked(tab, pen.name), tab.texts(css(".outcome"))) == expected
    tab.click("Cancel")
  }
}
