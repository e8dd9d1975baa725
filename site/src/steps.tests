// Steps that the page tests share.
import test_tabs { BrowserTab, open_tab }

pub const sale = """
  1. Delivery
  1.1 The Buyer shall inspect the goods within ten working days after delivery.
  1.2 The Seller shall send an invoice within 5 working days of the inspection.
  2.1 The Buyer shall give notice at least 3 working days before renewal.
  """

pub fn paste(tab: BrowserTab, name: Str, text: Str) {
  tab.type("Name", name)
  tab.type("Contract text", text)
  tab.click("Start marking")
}

pub fn open_sale() -> BrowserTab {
  tab = open_tab("/")
  paste(tab, "Sale", sale)
  tab
}

pub fn fill_duty(tab: BrowserTab, clause: Str, party: Str, action: Str, count: Str) {
  tab.click("Mark a duty in clause {clause}")
  tab.type("Party", party)
  tab.type("Action", action)
  tab.type("Time allowed", count)
}

// The sale with its three duties marked, and no dates entered.
pub fn open_marked_sale() -> BrowserTab {
  tab = open_sale()
  fill_duty(tab, "1.1", "Buyer", "Inspect", "10")
  tab.type("Name of the new event", "Delivery")
  tab.click("Save duty")
  fill_duty(tab, "1.2", "Seller", "Invoice", "5")
  tab.type("Trigger", "“Inspect” (clause 1.1) is done")
  tab.click("Save duty")
  fill_duty(tab, "2.1", "the buyer", "Give notice", "3")
  tab.type("Direction", "before")
  tab.type("Name of the new event", "Renewal")
  tab.click("Save duty")
  tab
}
