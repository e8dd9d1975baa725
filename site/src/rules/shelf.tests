import ./contract { Event }
import ./helpers { duty }

// The titles look like the JSON around them.
fn sound_contracts() -> List<Contract> {
  [`Cleaning [2,{"title":`, `Printers "next_id":1}]`, "Café"].map(title => {
    var contract = Contract(title, "1. Ann pays.")
    contract.identify(:random(Uuid { high: 0, low: u64(title.size) }))
    _ = contract.add_duty(duty(:event(contract.add_event(Event { name: "Tea" }))))
    contract
  })
}

fn saved_text() -> Text {
  var shelf = Shelf()
  for contract in sound_contracts() { _ = shelf.add(contract, uuid.nil) }
  json.encode(shelf)
}

test "wherever the saved text is cut off, it's kept, and the contracts before the cut open" {
  whole = saved_text()
  entries = read(whole).contracts.map((id, contract) => (id, json.encode(contract)))
  expect entries.size == 3 and read(whole).unreadable.is_empty()
  for size in 0..whole.size {
    text = whole.first_bytes(size)
    shelf = read(text)
    expect shelf.unreadable == [text]
    expect shelf.contracts.map((id, contract) => (id, json.encode(contract)))
      == entries.filter(entry => text.contains(entry.1))
  }
}

test "one wrong character costs one contract at most, whose text is kept" (place: u16, pick: u8) {
  whole = saved_text()
  before = whole.first_bytes(place % whole.size)
  after = whole[whole.first_bytes(before.size + 1).size..]
  wrong = ["", "\"", "9", "x", "[", "]", "\{", "}", ",", "\\"][pick % 10]
  shelf = read("{before}{wrong}{after}")
  expect sound_contracts().count(it => shelf.contracts.values().has(it)) >= 2
  expect shelf.contracts.size == 3 or shelf.unreadable.size == 1
  expect read(json.encode(shelf)) == shelf
}

test "two contracts with the same number both open" {
  expect read(saved_text().replace(`[2,{"title"`, `[1,{"title"`)).contracts.size == 3
}
