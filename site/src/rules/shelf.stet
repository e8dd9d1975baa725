// All that's saved in one browser: its contracts, and the text of whatever couldn't be read.
import crc
import json { Json, RawJson }
import uuid { Uuid }
import ./contract { Contract, Identity, is_spent }

pub type Shelf {
  pub readonly contracts: Map<Int, Contract> = Map(),
  pub last_opened: Int? = none,
  next_id: Int = 1,
  pub readonly unreadable: List<Text> = [],
}
  // Only deleting loses anything, readable or not.
  claim every method except [remove, discard] {
    @unreadable.starts_with(old @unreadable)
      and every id, _ in old @contracts { @contracts.has(id) }
  }

pub Shelf is Json { is_saved = true }

pub fn Shelf.new() -> Shelf { Shelf {} }

spec fn only_contract_differs(earlier: Shelf, later: Shelf, id: Int) -> Bool {
  later.unreadable == earlier.unreadable and every other: Int {
    other == id or identical(later.contracts.get(other), earlier.contracts.get(other))
  }
}

fn Shelf.has(self, identity: Identity?) -> Bool {
  @contracts.any((_, it) => it.identity == identity)
}

// A backup keeps its identity, unless it's a copy of a contract that's here. Any other gets
// `fresh`.
pub fn Shelf.add(edit self, take contract: Contract, fresh: Uuid) -> Int {
  claim not (old @contracts).has(result) and only_contract_differs(old self, self, result)
  spec is_copy = any _, it in old @contracts { it.identity == (old contract).identity }
  claim if is_copy or (old contract).identity is none {
    @contracts.get(result)?.identity == Identity.random(fresh)
  } else {
    @contracts.get(result) == old contract
  }

  // So long as `fresh` is new, it shares its identity with no other.
  claim if every _, it in old @contracts { it.identity != Identity.random(fresh) } {
    every id, it in @contracts {
      id == result or it.identity != @contracts.get(result)?.identity
    }
  }

  if contract.identity is none or @has(contract.identity) { contract.identify(:random(fresh)) }
  @insert(contract)
}

fn Shelf.insert(edit self, contract: Contract) -> Int {
  claim not (old @contracts).has(result) and @contracts.get(result) == contract
  claim only_contract_differs(old self, self, result)

  // The counter may have been damaged too.
  var id = if is_spent(@next_id) { 1 } else { @next_id }
  while @contracts.has(id) { id += 1 }
  @contracts[id] = contract
  @next_id = id + 1
  id
}

// Adds whatever another shelf has that this one lacks.
pub fn Shelf.take_in(edit self, other: Shelf) {
  claim every id, contract in old @contracts { @contracts.get(id) == contract }

  for _, contract in other.contracts {
    if not @has(contract.identity) { _ = @insert(contract) }
  }

  for text in other.unreadable {
    if not @unreadable.has(text) { @unreadable.push(text) }
  }
}

pub fn Shelf.put(edit self, id: Int, contract: Contract) {
  claim @contracts.get(id) == contract and only_contract_differs(old self, self, id)

  @contracts[id] = contract
}

pub fn Shelf.remove(edit self, id: Int) {
  claim not @contracts.has(id) and only_contract_differs(old self, self, id)

  @contracts.retain((other, _) => other != id)
}

pub fn Shelf.discard(edit self, texts: [Text]) {
  claim identical(@contracts, old @contracts)
  claim every text: Text {
    @unreadable.has(text) == ((old @unreadable).has(text) and not texts.has(text))
  }

  @unreadable.retain(text => not texts.has(text))
}

// A shelf as it's saved, with its contracts still to be read.
data Stored {
  contracts: List<RawJson>,
  last_opened: Int? = none,
  next_id: Int = 1,
  unreadable: List<Text> = [],
}

Stored is Json

pub fn read(text: Str) -> Shelf {
  // This is strict, so that contracts under a damaged name aren't skipped and then saved over.
  var shelf = json.decode_strict<Shelf>(text) catch _ { read_each(text) }
  for id, edit contract in shelf.contracts {
    contract.mend_counter()
    if contract.identity is none {
      contract.identify(:numbered(id, crc.crc32(0, json.encode(contract))))
    }
  }

  shelf
}

// Reads each contract by itself, so that damage to one doesn't hide the others.
fn read_each(text: Str) -> Shelf {
  stored = json.decode_strict<Stored>(text) catch _ { return salvage(text) }
  Stored { contracts, last_opened, next_id, unreadable } = stored
  var shelf = Shelf { last_opened, next_id, unreadable }
  for entry in contracts {
    if not shelf.read_entry(entry.text()) { shelf.unreadable.push(entry.text()) }
  }

  shelf
}

// Takes in a contract with its number, or returns false if it's damaged.
fn Shelf.read_entry(edit self, text: Str) -> Bool {
  (id, contract) = json.try_decode<(Int, Contract)>(text) else return false
  if @contracts.has(id) { _ = @insert(contract) } else { @put(id, contract) }
  true
}

// Keeps all of a text that isn't a shelf, and opens the whole contracts that are in it. Those are
// written as `[1,{"title":…"next_id":5}]`, and neither end of that can occur inside a string.
fn salvage(text: Str) -> Shelf {
  opening = `,{"title":`
  last_field = `"next_id":`
  var shelf = Shelf { unreadable: [text] }
  pieces = text.split_text(opening).list()
  for at in 1..pieces.size {
    (_, some(number)) = pieces[at - 1].cut_last('[') else continue
    (fields, some(rest)) = pieces[at].cut_text(last_field) else continue
    (counter, some(_)) = rest.cut('}') else continue
    _ = shelf.read_entry("[{number}{opening}{fields}{last_field}{counter}\}]")
  }

  shelf
}
