import test_tabs { css }
import ../steps { open_sale }

with test_tabs

test "each time limit is pointed out until it's marked or dismissed" {
  tab = open_sale()
  expect tab.texts(css(".paper u"))
    == ["ten working days after", "5 working days of", "3 working days before"]
  tab.click("3 time limits to review")
  tab.click("Cancel")
  expect tab.count(css(".entry")) == 0
  tab.click("3 time limits to review")
  tab.click("Save duty")
  tab.click("Dismiss “5 working days of”")
  tab.reload()
  expect tab.texts(css(".review")) == ["1 time limit to review"]
  tab.click("Mark “3 working days before”")
  tab.click("Save duty")
  expect tab.count(css(".review, .paper u")) == 0
  expect tab.texts(css(".note")) == ["Buyer: Inspect the goods", "Buyer: Give notice"]
  expect tab.texts(css(".rule"))
    == ["10 working days after Delivery", "3 working days before Renewal"]
}
