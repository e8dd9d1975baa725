// The contracts, which are saved in the browser, and which of them this tab has open.
import json { Json }
import storage
import ./rules/contract { Contract }
import ./rules/duties { Refusal }
import ./screen

data Shelf { contracts: Map<Int, Contract> = Map(), last_opened: Int? = none, next_id: Int = 1 }
Shelf is Json

live shelf = storage.slot("contracts", Shelf {}, area: :unsent)

pub var open_id: Int? = @shelf.value.last_opened

pub live contracts = @shelf.value.contracts
pub live is_unreadable = @shelf.is_unreadable

// With none, this goes back to the first screen.
pub fn open(id: Int?) {
  @open_id = id
  screen.reset()
  @shelf.change(it => it.last_opened = id)
}

pub fn add(contract: Contract) {
  id = @shelf.change(it => {
    it.contracts[it.next_id] = contract
    it.next_id += 1
    it.next_id - 1
  })

  open(id)
}

pub fn remove(id: Int) {
  @shelf.change(it => it.contracts.retain((other, _) => other != id))
}

// Changes the open contract and closes the form. If it's refused, nothing is saved, and the form
// stays open to say why.
pub fn submit(change: pure fn(edit Contract) fails Refusal) {
  id = copy (@open_id else return)
  @shelf.change(it => {
    edit contract = it.contracts.get(id) else fail Refusal.missing
    change(edit contract)
  }) catch reason {
    return screen.show_refusal(reason)
  }

  screen.close_form()
}
