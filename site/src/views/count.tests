import test_tabs { css, in_row }
import ../steps { add_holiday, change_duty, enter_date, open_drafted_payment, open_marked_sale }

with test_tabs

test "a backward count is shown stepping over a holiday and a weekend" {
  tab = open_marked_sale()
  enter_date(tab, "Give notice", "2027-03-31")
  add_holiday(tab, "2027-03-29")
  tab.click("Show the count")
  expect tab.texts(css(".square :is(small, strong)"))
    == ["3", "2", "Weekend", "Weekend", "Holiday", "1", "Trigger"]
  expect tab.texts(css(".square time")).join(",") == "22 Mar,23,24,25,26,27,28,29,30,31,1 Apr,2,3,4"
  expect tab.texts(css(".square.due time")) == ["25"]
  tab.click("Hide the count")
  expect tab.count(css(".square")) == 0
}

test "a count of calendar days skips nothing" {
  tab = open_marked_sale()
  enter_date(tab, "Inspect", "2027-03-04")
  tab.click("Show the count")
  expect tab.texts(css(".counted time")).join(",") == "5,8,9,10,11,12,15,16,17,18"
  tab.click(in_row("Inspect", "Edit"))
  tab.type("Unit", "calendar days")
  tab.click("Save duty")
  expect tab.texts(css(".counted time")).join(",") == "5,6,7,8,9,10,11,12,13,14"
  expect tab.texts(css(".square.due strong")) == ["10"]
}

test "a count is offered for up to 190 days" {
  (count, due, is_offered) = each(("190", "Tue 7 Sep 2027", true), ("191", "Wed 8 Sep 2027", false))
  tab = open_drafted_payment("2027-03-01")
  change_duty(tab, "Customer: Pay", "Time allowed", count)
  expect tab.texts(css(".tile")) == [due] and tab.is_visible("Show the count") == is_offered
}
