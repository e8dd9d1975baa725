import json
import test_tabs { BrowserTab, css, open_tab }
import ../rules/contract { Contract, Event }
import ../rules/helpers { day, duty }
import ../steps { calendar_file, downloaded_by, paste, shelf_entry, shelf_of }

with test_tabs

const message = "Something saved in this browser couldn't be read."

// The counter of every shelf here, which is past the numbers of its sound contracts.
const next_id = 4

// A contract as it's saved under this number. Its one duty is due on Monday 8 March.
fn entry(number: Int, title: Str) -> Text {
  var contract =
    Contract(title, "1. Ann shall pay {title}.\n2. Bo shall sing within 5 days of tea.")
  delivery = contract.add_event(Event { name: "Delivery", date: day("2027-03-05") })
  _ = contract.add_duty(duty(:event(delivery)))
  shelf_entry(number, json.encode(contract))
}

fn printers() -> Text { entry(2, "Printers").replace(`"clause":0`, `"clause":9`) }

fn open_with(saved: Str) -> BrowserTab {
  tab = open_tab("/")
  tab.store(:unsent, "contracts", saved)
  tab.reload()
  tab
}

fn titles(tab: BrowserTab) -> List<Text> { tab.texts(css("li .link")) }

fn download(tab: BrowserTab) -> Text { downloaded_by(tab, () => tab.click("Download it")) }

test "a damaged contract doesn't hide a sound one, and outlasts later saves" {
  tab = open_with(shelf_of([entry(1, "Cleaning"), printers()], next_id))
  expect titles(tab) == ["Cleaning"] and tab.is_visible(message)
  paste(tab, "New", "Cy shall hum.")
  tab.click("All contracts")
  tab.click("Cleaning")
  expect tab.texts(css(".tile")) == ["Mon 8 Mar 2027"]
  tab.click("1 time limit to review")
  tab.click("Save duty")
  tab.reload()
  expect tab.count(css(".entry")) == 2 and tab.is_visible(message)
  tab.click("All contracts")
  expect tab.is_visible(message) and download(tab) == printers()
  tab.click("New")
  expect tab.texts(css(".wording")) == ["Cy shall hum."]
}

test "if nothing can be read, all of it is kept" {
  saved = `{"contracts":[[1,{"tit`
  tab = open_with(saved)
  expect download(tab) == saved
  paste(tab, "New", "Cy shall hum.")
  tab.click("All contracts")
  tab.reload()
  expect titles(tab) == ["New"] and download(tab) == saved
}

// Ways to spoil a contract's rules, its shape, its number and the JSON around it.
const damage: List<(Text, Text)> = [
  (`"clause":0`, `"clause":9`),
  (`{"event":1}`, `{"due":2}`),
  (`"count":1`, `"count":"one"`),
  (`"title":`, `"title":"Twice","title":`),
  (`[7,`, `["seven",`),
  (`"holidays":{}`, `"holidays":{`),
  (`"Ann"`, `"Ann`),
  (`"next_id":3}]`, ""),
]

test "whatever the damage and wherever it is, the sound contracts open and the rest is kept" {
  set_time_limit(180s)
  (sound, spoiled) = damage[each(0..damage.size)]
  damaged = entry(7, "Printers").replace(sound, spoiled)
  var entries: List<Text> = [entry(1, "Cleaning"), entry(3, "Lease")]
  entries.insert(each(0..3), damaged)
  tab = open_with(shelf_of(entries, next_id))
  paste(tab, "New", "Cy shall hum.")
  tab.click("All contracts")
  tab.reload()
  expect titles(tab) == ["Cleaning", "Lease", "New"] and download(tab).contains(damaged)
}

test "a new contract replaces no other, whatever has become of the counter that numbers them" {
  counter = each("1", "0", `"x"`, "null")
  saved = shelf_of([entry(1, "Cleaning")], next_id)
    .replace("\"next_id\":{next_id}", `"next_id":` + counter)
  tab = open_with(saved)
  for name in ["New", "Newer"] {
    paste(tab, name, "Cy shall hum.")
    tab.click("All contracts")
  }

  expect titles(tab) == ["Cleaning", "New", "Newer"]
}

test "what can't be read is deleted only after a yes, and takes no contract with it" {
  tab = open_with(shelf_of([entry(1, "Cleaning"), printers()], next_id))
  tab.click("Delete it")
  tab.click("Cancel")
  expect tab.is_visible(message)
  tab.click("Delete it")
  tab.click("Delete")
  tab.reload()
  expect titles(tab) == ["Cleaning"] and not tab.is_visible(message)
  for key in tab.stored_keys(:unsent) {
    expect not (tab.stored(:unsent, key) else "").contains("Printers")
  }
}

test "later damage is kept beside the earlier, and a yes deletes only what it was asked about" {
  tab = open_with(shelf_of([entry(1, "Cleaning"), printers()], next_id))
  other = open_tab("/")
  paste(other, "New", "Cy shall hum.")
  tab.click("Delete it")
  spoiled = (other.stored(:unsent, "contracts") else "").replace(`"clause":0`, `"clause":9`)
  other.store(:unsent, "contracts", spoiled)
  cleaning = json.parse(spoiled).at("contracts").item(0).json()
  expect download(other) == "{printers()}\n{cleaning}"
  tab.click("Delete")
  expect titles(tab) == ["New"] and download(tab) == cleaning
}

// The earlier version's slot moved what it couldn't read to this key, at the next save.
fn open_with_set_aside() -> BrowserTab {
  tab = open_with(shelf_of([entry(1, "New")], next_id))
  tab.store(:unsent, "contracts.unread", shelf_of([entry(1, "Cleaning"), printers()], next_id))
  tab
}

test "contracts that the earlier version lost sight of come back" {
  tab = open_with_set_aside()
  tab.reload()
  expect titles(tab) == ["New", "Cleaning"] and download(tab) == printers()
  tab.click("Cleaning")
  expect calendar_file(tab).contains("UID:duty-1-2-")
}

test "they come back just once, whatever interrupts that, and stay deleted" {
  set_time_limit(120s)
  tab = open_with_set_aside()
  set_aside = tab.stored(:unsent, "contracts.unread")
  tab.set_storage_full(each(true, false))
  tab.reload()
  tab.set_storage_full(false)

  // Another tab may have read the key before this one removed it.
  if each(true, false) { tab.store(:unsent, "contracts.unread", set_aside) }
  other = open_tab("/")
  expect titles(other) == ["New", "Cleaning"] and download(other) == printers()
  for button in ["Delete Cleaning", "Delete", "Delete it", "Delete"] { other.click(button) }
  tab.reload()
  expect titles(tab) == ["New"] and not tab.is_visible(message)
}
