import json
import random
import test_tabs { BrowserTab, css, in_row, open_blank_tab, open_tab, wait }
import ./steps {
  add_holiday, backup_from, details_button, enter_date, mark_done, open_elsewhere, open_marked_sale,
  open_pasted, open_sale, paste, save_details,
}

with test_tabs

test "a change says which deadlines it moved, and can be undone and redone" {
  tab = open_marked_sale()
  expect tab.is_disabled("Undo")
  enter_date(tab, "Inspect", "2027-03-01")
  add_holiday(tab, "2027-03-03")
  expect tab.is_visible("“Inspect” is now due Tue 16 Mar 2027.")
  tab.click("Undo")
  tab.click("Undo")
  expect tab.is_visible("“Inspect” no longer has a date.") and tab.count(css("time.tile")) == 0
  tab.click("Redo")
  tab.reload()
  expect tab.texts(css("time.tile")) == ["Mon 15 Mar 2027"]
}

test "Undo never reaches into another contract" {
  tab = open_marked_sale()
  enter_date(tab, "Inspect", "2027-03-01")
  tab.click("All contracts")
  paste(tab, "Lease", "Ann shall pay.")
  expect tab.is_disabled("Undo")
}

test "Undo never wipes out another tab's work" {
  tab = open_marked_sale()
  enter_date(tab, "Inspect", "2027-03-01")
  enter_date(open_tab("/"), "Give notice", "2027-03-31")
  expect tab.count(css("time.tile")) == 2 and tab.is_disabled("Undo")
}

test "a form goes with its contract, if another tab deletes that" {
  tab = open_marked_sale()
  tab.click("Buyer: Give notice")
  other = open_tab("/")
  other.click("All contracts")
  other.click("Delete Sale")
  other.click("Delete")
  paste(tab, "Lease", "Ann shall pay.")
  expect tab.texts(css("h1")) == ["Lease"] and tab.count(css("dialog")) == 0
}

test "saved contracts that can't be read are reported" {
  tab = open_tab("/")
  tab.store(:unsent, "contracts", "nonsense")
  expect tab.is_visible("Something saved in this browser couldn't be read.")
}

test "when many deadlines move, they're counted" {
  tab = open_tab("/")
  tab.click("Try an example")
  add_holiday(tab, "2027-03-01")
  expect tab.is_visible("3 deadlines have changed.")
}

test "a duty's form goes with its clause, if another tab undoes adding that" {
  tab = open_marked_sale()
  save_details(tab, more_text: "3.1 The Seller shall sing.")
  other = open_tab("/")
  other.click("Mark a duty in clause 3.1")
  tab.click("Undo")
  expect other.count(css("dialog")) == 0
  tab.click("Redo")
  expect other.count(css("dialog")) == 0
}

test "an edit of a duty that another tab has undone isn't saved over a newer duty" {
  tab = open_sale()
  tab.click("Mark “ten working days after”")
  tab.click("Save duty")
  other = open_tab("/")
  other.click("Edit")
  tab.click("Undo")
  tab.click("Mark “3 working days before”")
  tab.click("Save duty")
  other.click("Save duty")
  expect tab.texts(css(".note, .rule")) == ["Buyer: Give notice", "3 working days before Renewal"]
  expect other.has_text(css("dialog .alert"), "has been removed")
}

type Step = add_duty | add_event | undo | redo

fn take_step(tab: BrowserTab, step: Step, name: Str) {
  match step {
    :add_duty => if tab.count(css(".review")) > 0 {
      tab.click(css(".review"))
      tab.type("Action", name)
      tab.click("Save duty")
    }
    :add_event => {
      tab.click("Add an event")
      tab.type("Event", name)
      tab.click("Save")
    }
    :undo => if tab.is_enabled("Undo") { tab.click("Undo") }
    :redo => if tab.is_enabled("Redo") { tab.click("Redo") }
  }
}

// Open forms and exported calendars hold on to ids.
test "an id always means the same duty or event, whatever is undone" {
  set_time_limit(180s)
  var dice = random.new(each(1, 2, 3))
  tab = open_sale()
  tab.click("Events")
  var meanings = Map<Int, Text>()
  for at in 0..20 {
    take_step(tab, Step.all[dice.below(Step.all.size)], "Step {at}")
    saved = json.decode<Shelf>(tab.stored(:unsent, "contracts") else "").contracts.values()[0]
    named = saved.events.map((id, event) => (Int(id), event.name))
      + saved.duties.all.map((id, duty) => (Int(id), duty.action))
    for (id, name) in named { expect meanings.get_or_insert(id, name) == name }
  }
}

test "renaming an event keeps the date that another tab has just given it" {
  tab = open_marked_sale()
  tab.click(in_row("Inspect", "Enter the date"))
  enter_date(open_tab("/"), "Inspect", "2027-03-01")
  tab.type("Event", "Arrival")
  tab.click("Save")
  expect tab.texts(css(".rule"))[0] == "10 working days after Arrival on Mon 1 Mar 2027"
}

test "Undo and Redo keep a change that this tab hasn't heard of yet" {
  button = each("Undo", "Redo")
  tab = open_marked_sale()
  enter_date(tab, "Inspect", "2027-03-01")
  if button == "Redo" { tab.click("Undo") }
  changed = (tab.stored(:unsent, "contracts") else "").replace(`"Invoice"`, `"Bill"`)
  tab.store(:unsent, "contracts", changed, is_heard: false)
  tab.click(button)
  expect tab.is_visible("Seller: Bill") and tab.is_disabled(button)
}

data Form { section: Text = "Duties", opener: Text, entries: List<(Text, Text)> }

// What's typed into the fields of each form that edits something.
const forms: List<Form> = [
  Form { opener: details_button, entries: [("Name", "Lease")] },
  Form {
    section: "Events",
    opener: "Mon 1 Feb 2027",
    entries: [("Event", "Arrival"), ("Date", "2027-02-02")],
  },
  Form { opener: "Change done date", entries: [("Done on", "2027-02-09")] },
  Form {
    opener: "Seller: Invoice",
    entries: [
      ("Action", "Bill"),
      ("Time allowed", "7"),
      ("Unit", "weeks"),
      ("Direction", "before"),
      ("Trigger", "Renewal"),
      ("If it lands on a day off", "Move it to the next working day"),
    ],
  },
]

fn fill(tab: BrowserTab, form: Form, entry: (Text, Text)?) {
  tab.click(form.section)
  tab.click(form.opener)
  if entry is some((field, text)) { tab.type(field, text) }
}

test "of two tabs with the same form open, each saves only what was changed in it" {
  set_time_limit(180s)
  form = forms[each(0..forms.size)]
  theirs = form.entries[each(0..form.entries.size)]
  mine = each(none, form.entries.first())
  tab = open_marked_sale()
  enter_date(tab, "Inspect", "2027-02-01")
  mark_done(tab, "Inspect", "2027-02-08")
  other = open_tab("/")

  // The outcome should be as if one tab had made both changes.
  fill(tab, form, mine)
  tab.type(theirs.0, theirs.1)
  tab.click(css("dialog .primary"))
  expected = tab.stored(:unsent, "contracts")
  tab.click("Undo")

  fill(tab, form, mine)
  fill(other, form, theirs)
  other.click(css("dialog .primary"))
  tab.click(css("dialog .primary"))
  expect tab.stored(:unsent, "contracts") == expected
}

test "if the storage is full, the page says so, and Undo still takes back just one change" {
  tab = open_marked_sale()
  tab.set_storage_full(true)
  enter_date(tab, "Inspect", "2027-03-01")
  enter_date(tab, "Give notice", "2027-03-31")
  tab.click("Undo")
  expect tab.texts(css("time.tile")) == ["Mon 15 Mar 2027"]
  expect tab.has_text(css("body"), "Your changes couldn't be saved on this device.")
}

const warning = "Your changes couldn't be saved on this device."

fn is_warned(tab: BrowserTab) -> Bool { tab.has_text(css("body"), warning) }

test "unsaved work has a warning on both screens, which stays until all of it is saved" {
  tab = open_marked_sale()
  tab.set_storage_full(true)
  enter_date(tab, "Inspect", "2027-03-01")
  expect is_warned(tab) and tab.count(css("button", text: "Dismiss")) == 0
  expect tab.has_text(css(".unsaved"), "Save a backup") and tab.count(css(".unsaved button")) == 0
  enter_date(tab, "Give notice", "2027-03-31")
  wait(1m)
  expect is_warned(tab)
  tab.click("All contracts")
  expect is_warned(tab)
  tab.click("Sale")
  dates: List<Text> = ["Mon 15 Mar 2027", "Fri 26 Mar 2027"]
  expect open_elsewhere(backup_from(tab)).texts(css("time.tile")) == dates

  tab.set_storage_full(false)
  save_details(tab, name: "Lease")
  expect not is_warned(tab)
  tab.reload()
  expect tab.texts(css("h1")) == ["Lease"] and tab.texts(css("time.tile")) == dates
}

// A browser that blocks site data is like one whose storage is empty and full at once.
test "if nothing can be stored, the warning shows from the first paste" {
  tab = open_blank_tab()
  tab.set_storage_full(true)
  tab.visit("/")
  expect not is_warned(tab)
  paste(tab, "Lease", "Ann shall pay within 5 days of signing.")
  expect is_warned(tab) and tab.count(css("button", text: "Dismiss")) == 0
  tab.click("1 time limit to review")
  tab.click("Save duty")
  expect is_warned(tab)
  for button in ["All contracts", "Delete Lease", "Delete"] { tab.click(button) }
  expect not is_warned(tab)
}

type Move = rename | undo | change_screen | delete_or_paste | fill_or_free | save_elsewhere

fn stored_titles(tab: BrowserTab) -> List<Text> {
  saved = json.decode<Shelf>(tab.stored(:unsent, "contracts") else "")
  saved.contracts.values().map(contract => contract.title)
}

fn make_move(tab: BrowserTab, move: Move, name: Str, edit is_full: Bool) {
  is_open = tab.count(css(".workspace")) > 0
  is_listed = tab.count(css("li .link")) > 0 and not is_open
  match move {
    :rename if is_open => save_details(tab, name: name)
    :undo if is_open => if tab.is_enabled("Undo") { tab.click("Undo") }
    :delete_or_paste if is_listed => {
      tab.click(css("li .icon"))
      tab.click("Delete")
    }
    :fill_or_free => {
      is_full = not is_full
      tab.set_storage_full(is_full)
    }
    :save_elsewhere => if stored_titles(tab).first() is some(title) {
      tab.store(
        :unsent,
        "contracts",
        (tab.stored(:unsent, "contracts") else "").replace(title, name),
      )
    }
    _ if is_open => tab.click("All contracts")
    _ if is_listed => tab.click(css("li .link"))
    else => paste(tab, name, "Ann shall pay.")
  }
}

// There's one contract at most, and each change gives it a name that it has never had.
test "whatever is done or dismissed, the warning shows just while the page differs from storage" (
  moves: [Move; 12],
) {
  set_time_limit(180s)
  tab = open_pasted("Ann shall pay.")
  var is_full = false
  for at, move in moves {
    make_move(tab, move, "Name {at}.", edit is_full)
    wait(1s)
    if tab.count(css("button", text: "Dismiss")) > 0 { tab.click("Dismiss") }
    shown = tab.texts(css(".workspace h1, .start li .link"))
    expect is_warned(tab) == (shown != stored_titles(tab))
  }
}

test "the warning is in the window and covers no control, on either screen" {
  set_time_limit(120s)
  (width, height) = each((1400, 800), (360, 740))
  tab = open_marked_sale()
  tab.set_storage_full(true)
  enter_date(tab, "Inspect", "2027-03-01")
  tab.resize(width, height)
  for button in ["All contracts", "Sale"] {
    tab.click(button)
    box = tab.bounding_box(css(".unsaved"))
    expect box.y >= 0.0 and box.y + box.height <= F64(height) and box.width <= F64(width)
    expect not tab.bounding_boxes(css("button, input, textarea")).any(it => it.overlaps(box))
  }
}

test "a change that's refused, or changes nothing, doesn't end the warning" {
  tab = open_marked_sale()
  tab.set_storage_full(true)
  enter_date(tab, "Inspect", "2027-03-01")
  for button in ["Buyer: Inspect", "Remove duty"] { tab.click(button) }
  expect tab.has_text(css("dialog .alert"), "can't be removed") and is_warned(tab)
  tab.click("Cancel")
  save_details(tab)
  expect is_warned(tab)
}
