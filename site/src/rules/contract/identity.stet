// The id of a contract, and the counter that gives ids to its duties and events.
part of contract

// Tells a contract from every other, in any browser.
pub type Identity =
  | random(Uuid)
  // One that an earlier version saved is known to calendars by its number in that browser. Another
  // browser has the same numbers, so the checksum is of the contract as it was first found.
  | numbered(number: Int, checksum: u32)

pub fn Contract.identify(edit self, identity: Identity) {
  claim identical(self, Contract { ..old self, identity })

  @identity = identity
}

// Ids are given out one at a time from 1, so only damage can put a counter past half of its range.
pub fn is_spent(counter: Int) -> Bool { counter > Int.max_value() / 2 }

pub fn Contract.has_spent_counter(self) -> Bool { is_spent(@next_id) }

// An earlier version let in backups with a spent counter, and those contracts still have to open.
pub fn Contract.mend_counter(edit self) {
  claim identical(self, Contract { ..old self, next_id: @next_id })

  if not @has_spent_counter() { return }
  var next_id = 1
  for id, _ in @events { next_id = max(next_id, Int(id) + 1) }
  for id, _ in @duties.all { next_id = max(next_id, Int(id) + 1) }
  @next_id = next_id
}
