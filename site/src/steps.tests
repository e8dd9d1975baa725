// Steps that the page tests share.
import test_tabs { BrowserTab, open_tab }

pub const sale = """
  1. Delivery
  1.1 The Buyer shall inspect the goods within ten working days after delivery.
  1.2 The Seller shall send an invoice within 5 working days of the inspection.
  2.1 The Buyer shall give notice at least 3 working days before renewal.
  """

pub fn paste(tab: BrowserTab, name: Str, text: Str) {
  tab.type("Name", name)
  tab.type("Contract text", text)
  tab.click("Start marking")
}

pub fn open_sale() -> BrowserTab {
  tab = open_tab("/")
  paste(tab, "Sale", sale)
  tab
}
