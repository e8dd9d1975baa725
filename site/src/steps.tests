// Steps that the page tests share. In those tests, today is Monday 1 March 2027.
import json
import test_tabs { BrowserTab, css, in_row, open_blank_tab, open_tab, role }
import ./rules/contract { Contract, Event }
import ./rules/draft { Draft }
import ./rules/duties { Duty, DutyId, Trigger }
import ./rules/helpers { day, duty }

pub const sale = """
  1. Delivery
  1.1 The Buyer shall inspect the goods within ten working days after delivery.
  1.2 The Seller shall send an invoice within 5 working days of the inspection.
  2.1 The Buyer shall give notice at least 3 working days before renewal.
  """

pub fn paste(tab: BrowserTab, name: Str, text: Str) {
  tab.type("Name", name)
  tab.type("Contract text", text)
  tab.click("Start marking")
}

pub fn open_pasted(text: Str) -> BrowserTab {
  tab = open_tab("/")
  paste(tab, "Sale", text)
  tab
}

pub fn open_sale() -> BrowserTab { open_pasted(sale) }

pub fn fill_duty(tab: BrowserTab, clause: Str, party: Str, action: Str, count: Str) {
  tab.click("Mark a duty in clause {clause}")
  tab.type("Party", party)
  tab.type("Action", action)
  tab.type("Time allowed", count)
  tab.type("Direction", "after")
}

// The sale with its three duties marked, and no dates entered.
pub fn open_marked_sale() -> BrowserTab {
  var contract = Contract("Sale", sale)
  inspection = Trigger.done(DutyId(2))
  for draft in [
    Draft {
      clause: 1,
      party: "Buyer",
      action: "Inspect",
      count: 10,
      direction: :after,
      event_name: "Delivery",
    },
    Draft {
      clause: 2,
      party: "Seller",
      action: "Invoice",
      count: 5,
      direction: :after,
      trigger: inspection,
    },
    Draft {
      clause: 3,
      party: "Buyer",
      action: "Give notice",
      count: 3,
      direction: :before,
      event_name: "Renewal",
    },
  ] {
    _ = draft.save(edit contract)
  }

  open_saved(json.encode(contract))
}

// The Customer must pay 30 calendar days after an invoice of this date, as the page drafts it.
pub fn open_drafted_payment(invoiced: Str) -> BrowserTab {
  tab = open_pasted("1. The Customer shall pay within 30 days after the invoice.")
  tab.click("1 time limit to review")
  tab.click("Save duty")
  enter_date(tab, "Pay", invoiced)
  tab
}

// A contract with a duty in each of these clauses. They're all due on the same day.
pub fn open_with_duties(text: Str, clauses: [Size]) -> BrowserTab {
  var contract = Contract("Sale", text)
  delivery = contract.add_event(Event { name: "Delivery", date: day("2027-03-05") })
  for clause in clauses {
    _ = contract.add_duty(Duty { ..duty(:event(delivery)), clause })
  }

  open_saved(json.encode(contract))
}

// An encoded contract with its number, as it's stored on the shelf.
pub fn shelf_entry(number: Int, encoded: Str) -> Text { "[{number},{encoded}]" }

// All that's stored in a browser. It's written by hand so that a test can damage any part of it.
pub fn shelf_of(entries: [Text], next_id: Int) -> Text {
  `{"contracts":[` + entries.join(",") + `],"next_id":` + "{next_id}\}"
}

// Stores an encoded contract as the browser's only one, and opens it.
pub fn store_and_open(tab: BrowserTab, encoded: Str, title: Str = "Sale", next_id: Int = 2) {
  tab.store(:unsent, "contracts", shelf_of([shelf_entry(1, encoded)], next_id))
  tab.click(title)
}

pub fn open_saved(encoded: Str) -> BrowserTab {
  tab = open_tab("/")
  store_and_open(tab, encoded)
  tab
}

// Dates the event that the duty with this action is waiting for.
pub fn enter_date(tab: BrowserTab, action: Str, date: Str) {
  tab.click(in_row(action, "Enter the date"))
  tab.type("Date", date)
  tab.click("Save")
}

// Changes the date of the event whose button shows this.
pub fn redate_event(tab: BrowserTab, shown: Str, date: Str) {
  tab.click("Events")
  tab.click(shown)
  tab.type("Date", date)
  tab.click("Save")
  tab.click("Duties")
}

pub fn mark_done(tab: BrowserTab, action: Str, date: Str) {
  tab.click(in_row(action, "Mark done"))
  tab.type("Done on", date)
  tab.click("Save")
}

pub fn add_holiday(tab: BrowserTab, first: Str, last: Str = "") {
  tab.click(role(:tab, "Holidays"))
  tab.type("First day", first)
  tab.type("Last day, if longer", last)
  tab.click("Add holiday")
  tab.click("Duties")
}

pub const details_button = "Rename or add text"

// Saves the contract's details, with any new name and any text that's added at its end.
pub fn save_details(tab: BrowserTab, name: Str? = none, more_text: Str? = none) {
  tab.click(details_button)
  if name is some(typed) { tab.type("Name", typed) }
  if more_text is some(typed) { tab.type("Text to add at the end", typed) }
  tab.click("Save")
}

// Changes one field of the duty that has this note under its clause.
pub fn change_duty(tab: BrowserTab, note: Str, field: Str, value: Str) {
  tab.click(note)
  tab.type(field, value)
  tab.click("Save duty")
}

// Opens a backup from the first screen.
pub fn upload_backup(tab: BrowserTab, backup: Str) {
  tab.add_file("backup.json", "application/json", backup.bytes)
  tab.type(css("input[type=file]"), "backup.json")
}

pub fn open_elsewhere(backup: Str, zone: Str = "UTC", browser: Str = "laptop") -> BrowserTab {
  tab = open_blank_tab(browser: browser)
  tab.set_time_zone(zone)
  tab.visit("/")
  upload_backup(tab, backup)
  tab
}

fn choose_export(tab: BrowserTab, choice: Str) {
  tab.click("Export")
  tab.click(choice)
}

// The text of the file that a step downloads.
pub fn downloaded_by(tab: BrowserTab, step: fn()) -> Text {
  earlier = tab.downloads().size
  step()
  (tab.downloads().get(earlier) else panic("nothing was downloaded")).text()
}

pub fn copied_lists(tab: BrowserTab) -> Text {
  choose_export(tab, "Copy the lists")
  tab.copied() else panic("nothing was copied")
}

// The calendar file, with its long lines unfolded.
pub fn calendar_file(tab: BrowserTab) -> Text {
  downloaded_by(tab, () => choose_export(tab, "Add to a calendar")).replace("\r\n ", "")
}

pub fn expect_no_calendar_file(tab: BrowserTab) {
  choose_export(tab, "Add to a calendar")
  expect tab.downloads().is_empty()
}

pub fn entry_ids(tab: BrowserTab) -> List<Text> { ids_in(calendar_file(tab)) }

pub fn ids_in(calendar: Str) -> List<Text> {
  calendar.lines().filter_map(line => Text(try line.strip_prefix("UID:")))
}

pub fn backup_from(tab: BrowserTab) -> Text {
  downloaded_by(tab, () => choose_export(tab, "Save a backup"))
}

// Matches a control in one round's entry, in the list of a party that has one duty.
pub fn in_round(party: Str, round: Int, label: Str) -> Text {
  css(`[aria-label="Duties of ` + "{party}\"] [data-round=\"{round}\"] button", text: label)
}

pub fn mark_round_done(tab: BrowserTab, party: Str, round: Int, date: Str) {
  tab.click(in_round(party, round, "Mark done"))
  tab.type("Done on", date)
  tab.click("Save")
}

// One part of each entry in a party's list, such as its "tile" or its "round".
pub fn listed(tab: BrowserTab, party: Str, part: Str) -> List<Text> {
  tab.texts(css(`[aria-label="Duties of ` + "{party}\"] .{part}"))
}
