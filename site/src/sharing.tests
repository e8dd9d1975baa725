import json
import test_tabs { BrowserTab, css, open_tab }
import ./rules/contract { Event }
import ./rules/helpers { day, duty }
import ./steps {
  backup_from, calendar_file, copied_lists, enter_date, entry_ids, expect_no_calendar_file,
  mark_done, open_elsewhere, open_marked_sale, open_saved, open_with_duties, paste, save_details,
  store_and_open, upload_backup,
}

with test_tabs

test "the calendar file has the open deadlines, and nothing that's waiting or done" {
  tab = open_marked_sale()
  expect_no_calendar_file(tab)
  enter_date(tab, "Inspect", "2027-02-23")
  mark_done(tab, "Inspect", "2027-02-25")
  text = calendar_file(tab)
  expect tab.is_visible("The file has 1 deadline, and leaves out 1 with no date yet.")
  expect text.lines().filter(line => line.starts_with("DTSTART") or line.starts_with("SUMMARY"))
    == ["DTSTART;VALUE=DATE:20270304", "SUMMARY:Seller: Invoice (Sale)"]
  expect text.contains("within 5 working days of the inspection.” (clause 1.2)\r\n")
  expect text.contains("DTSTAMP:20270301T09")
}

test "the lists are copied with their dates and quotes" {
  tab = open_marked_sale()
  enter_date(tab, "Inspect", "2027-02-23")
  mark_done(tab, "Inspect", "2027-02-25")
  expect copied_lists(tab) == """
    Sale

    Buyer must:

    - Give notice
      Waiting for the date of Renewal
      3 working days before Renewal
      “The Buyer shall give notice at least 3 working days before renewal.” (clause 2.1)

    - Inspect
      Done Thu 25 Feb 2027, was due Tue 9 Mar 2027
      10 working days after Delivery
      “The Buyer shall inspect the goods within ten working days after delivery.” (clause 1.1)

    Seller must:

    - Invoice
      Due Thu 4 Mar 2027
      5 working days after “Inspect” (clause 1.1) is done
      “The Seller shall send an invoice within 5 working days of the inspection.” (clause 1.2)

    """
}

test "a printout has every list, whichever tab is open" {
  tab = open_marked_sale()
  enter_date(tab, "Inspect", "2027-02-23")
  tab.click("Holidays")
  tab.set_printing(true)
  expect tab.is_visible(css(".printout")) and not tab.is_visible(css(".workspace"))
  expect tab.texts(css(".printed strong")) == [
    "Due Tue 9 Mar 2027",
    "Waiting for the date of Renewal",
    "Waiting until “Inspect” (clause 1.1) is done",
  ]
}

// Expects these quotes and citations on the screen, and in each export.
fn expect_quotes(tab: BrowserTab, expected: [(Text, Text)]) {
  expect tab.texts(css(".quote")) == expected.map(it => it.0)
  expect tab.texts(css(".cite")).map(it => it.lower_ascii()) == expected.map(it => it.1)

  cited = expected.map(((quote, name)) => "“{quote}” ({name})")
  copied = copied_lists(tab)
  calendar = calendar_file(tab).replace(`\;`, ";").replace(`\,`, ",")
  expect cited.all(quote => copied.contains(quote) and calendar.contains(quote))
  tab.set_printing(true)
  expect tab.texts(css(".excerpt")) == cited
}

test "the screen, the copied lists, the calendar file and the printout give the same quotes" {
  text = """
    6.2 The Supplier shall:
    (a) within 5 days after delivery:
    (i) install the Equipment; and
    (ii) test it; and
    (b) train the staff.
    """
  tab = open_with_duties(text, [1, 3])
  outer = "The Supplier shall: (a) within 5 days after delivery: (i) install the Equipment; and (ii) test it; and"
  inner = "The Supplier shall: (a) within 5 days after delivery: … (ii) test it; and"
  expect_quotes(tab, [(outer, "clause 6.2(a)"), (inner, "clause 6.2(a)(ii)")])
}

test "the screen and every export quote the words that give an item to the other party" {
  text = """
    4.1 On termination the Supplier shall:
    (a) return the keys; and
    (b) delete the data,
    and the Customer shall:
    (c) pay all fees within 30 days after termination; and
    (d) return the equipment.
    """
  opening = "On termination the Supplier shall: … (b) delete the data, and the Customer shall:"
  expect_quotes(open_with_duties(text, [3, 4]), [
    ("{opening} (c) pay all fees within 30 days after termination; and", "clause 4.1(c)"),
    ("{opening} … (d) return the equipment.", "clause 4.1(d)"),
  ])
}

test "an item that's written like 2) is cited with both brackets, and shown as it's printed" {
  set_time_limit(120s)
  deposit = "1) pay the deposit within 5 days after signing;"
  notice = "2) give notice at least 60 days before the Renewal Date."
  tab = open_with_duties("4.1 The Customer shall:\n{deposit}\n{notice}", [1, 2])
  expect tab.texts(css(".marker")) == ["4.1", "1)", "2)"]
  expect_quotes(tab, [
    ("The Customer shall: {deposit}", "clause 4.1(1)"),
    ("The Customer shall: … {notice}", "clause 4.1(2)"),
  ])
}

test "an item that was saved with its number run into its clause's is cited apart from it" {
  set_time_limit(120s)
  var contract = Contract("Sale", "4.1 Ann shall:\n2) pay.")
  _ = contract.add_duty(duty(:event(contract.add_event(Event {
    name: "Tea",
    date: day("2027-03-05"),
  }))))

  saved = json.encode(contract).replace("4.1(2)", "4.12)").replace(`"clause":0`, `"clause":1`)
  tab = open_saved(saved)
  expect tab.is_visible("Mark a duty in clause 4.1(2)")
  expect_quotes(tab, [("Ann shall: 2) pay.", "clause 4.1(2)")])
}

fn backup_of_sale() -> Text {
  tab = open_marked_sale()
  enter_date(tab, "Inspect", "2027-02-23")
  backup_from(tab)
}

test "a backup opens in another browser" {
  tab = open_elsewhere(backup_of_sale())
  expect tab.texts(css(".tile")) == ["Tue 9 Mar 2027", "Waiting", "Waiting"]
}

test "a backup with a circle, or a duty that has no clause or trigger, is turned away" {
  (sound, damaged) = each(
    (`{"event":1}`, `{"due":3}`),
    (`"clause":3`, `"clause":4`),
    (`{"event":1}`, `{"event":9}`),
    (`{"done":2}`, `{"done":9}`),
  )
  tab = open_elsewhere(backup_of_sale().replace(sound, damaged))
  expect tab.is_visible(turned_away)
}

// The page's first version wrote this. It has page numbers as paragraphs, and counts a notice
// forward.
const first_version: Str = embed "old_backups/first_version.json"

test "what the first version saved has the same duties, highlights and dates, and whole quotes" {
  is_saved = each(true, false)
  tab = if is_saved { open_saved(first_version) } else { open_elsewhere(first_version) }
  expect tab.count(css(".wording")) == 8
  expect tab.texts(css(".cite")) == ["paragraph 4(b)", "clause 3.2", "paragraph 8", "clause 4.1"]
  expect tab.texts(css(".tile"))
    == ["Sun 7 Mar 2027", "Fri 19 Mar 2027", "Fri 19 Mar 2027", "Tue 4 May 2027"]
  expect tab.texts(css(".quote [data-pen=allowance]"))
    == ["2 days of", "ten (10) Business Days after", "10 Business Days after", "60 days'"]
  opening = "Within ten (10) Business Days after installation, the Customer shall:"
  expect tab.texts(css(".quote")) == [
    "{opening} … (b) report within 2 days of installation.",
    "{opening} (a) test it; and … (b) report within 2 days of installation.",
    "premises within 10 Business Days after installation.",
    "The Customer must give 60 days' notice.",
  ]

  // A calendar that has the first version's file still knows this entry. A backup never had its
  // contract's number, and taking 1 could replace another contract's entries.
  expect entry_ids(tab).has("duty-1-2-3229239729") == is_saved
}

test "a backup can't say that a duty was done on a day that hasn't come" {
  tab = open_elsewhere(backup_done_on("2028-02-25"))
  expect tab.texts(css(".tile")) == ["Tue 9 Mar 2027", "Waiting", "Waiting"]
  expect tab.is_visible(
    "This backup has done dates that haven't come yet. They're left out for “Inspect” (clause 1.1)."
  )
}

fn backup_done_on(date: Str) -> Text {
  var contract = json.decode<Contract>(backup_of_sale())
  contract.set_done(contract.duties.all.keys()[0], 1, day(date))
  json.encode(contract)
}

test "wherever it's opened, a backup keeps just the done dates that have come somewhere" {
  set_time_limit(120s)
  zone = each("Pacific/Honolulu", "Pacific/Auckland")
  (date, kept) = each(("2027-02-28", 1), ("2027-03-01", 1), ("2027-03-02", 0), ("9999-12-31", 0))
  tab = open_elsewhere(backup_done_on(date), zone: zone)
  expect tab.count(css(".entry")) == 3 and tab.count(css(".entry[data-standing=done]")) == kept
}

// Opens a backup, from the screen of another contract.
fn restore(tab: BrowserTab, backup: Str) {
  tab.click("All contracts")
  upload_backup(tab, backup)
}

fn paste_standard_terms(browser: Str) -> BrowserTab {
  tab = open_tab("/", browser: browser)
  paste(tab, "Sale", "1. Ann shall pay within 5 days of delivery.")
  tab.click("1 time limit to review")
  tab.click("Save duty")
  enter_date(tab, "Pay", "2027-03-05")
  tab
}

test "the same terms in two browsers share no entry id, and a backup keeps its own unless it's a copy" {
  (first, second) = (paste_standard_terms("desk"), paste_standard_terms("laptop"))
  (ours, theirs) = (entry_ids(first), entry_ids(second))
  expect Set.of(ours + theirs).size == 2
  backup = backup_from(first)
  restore(second, backup)
  expect entry_ids(second) == ours
  restore(second, backup)
  expect Set.of(ours + theirs + entry_ids(second)).size == 3
}

// Contract 1 in this browser, as a version that gave contracts no id of their own saved it.
fn open_older(browser: Str, title: Str) -> BrowserTab {
  tab = open_tab("/", browser: browser)
  store_and_open(tab, first_version.replace(`"Sale"`, json.quote(title)), title: title)
  tab
}

test "new or old, a contract keeps its entry ids wherever it goes, and only a copy gets others" {
  set_time_limit(180s)
  home = if each(true, false) { open_older("desk", "Sale") } else { paste_standard_terms("desk") }
  away = if each(true, false) {
    open_older("laptop", "Lease")
  } else {
    paste_standard_terms("laptop")
  }

  (ids, backup) = (entry_ids(home), backup_from(home))
  var taken = Set.of(ids + entry_ids(away))
  restore(away, backup)
  expect entry_ids(away) == ids

  // It's still the same contract after it has been changed.
  for tab in [home, away] {
    save_details(tab, name: "Amended", more_text: "9. Bo sings.")
    tab.reload()
    expect entry_ids(tab) == ids
    for _ in 0..2 {
      restore(tab, backup)
      copied = entry_ids(tab)
      expect copied.size == ids.size and not copied.any(id => taken.has(id))
      for id in copied { taken.add(id) }
    }
  }
}

const turned_away = "That file isn't a backup from this page, or it's damaged."

fn with_counter(counter: Int) -> Text {
  first_version.replace(`"next_id":6`, "\"next_id\":{counter}")
}

test "a backup whose id counter is at the maximum is turned away" {
  tab = open_elsewhere(with_counter(9223372036854775807))
  expect tab.is_visible(turned_away) and tab.count(css(".paper, li")) == 0
}

fn add_duty_and_event(tab: BrowserTab) {
  save_details(tab, more_text: "9. Bo shall sing within 5 days of tea.")
  tab.click("Mark “5 days of”")
  tab.click("Save duty")
  tab.reload()
  expect tab.is_visible("Bo: Sing") and tab.count(css(".entry")) == 5
}

test "whatever its counter, a backup is turned away or else takes more duties" {
  set_time_limit(120s)
  top = Int.max_value()
  (counter, opens) = each((top - 1, false), (top - 1000, false), (1_000_000_000_000, true))
  tab = open_elsewhere(with_counter(counter))
  expect tab.is_visible(turned_away) == not opens
  if opens { add_duty_and_event(tab) }
}

test "spent counters that are already saved don't stop a new duty or contract" {
  set_time_limit(120s)
  counter = Int.max_value() - each(0, 1)
  tab = open_tab("/")
  store_and_open(tab, with_counter(counter), next_id: counter)
  add_duty_and_event(tab)
  for name in ["New", "Newer"] {
    tab.click("All contracts")
    paste(tab, name, "Cy shall hum.")
    expect tab.texts(css("h1")) == [name]
  }
}
