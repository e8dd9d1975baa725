// The contracts, which are saved in the browser, and which of them this tab has open.
import json { Json }
import storage
import extra/undo
import widgets/toasts
import ./rules/contract { Contract }
import ./rules/duties { Refusal }
import ./rules/news
import ./screen

data Shelf { contracts: Map<Int, Contract> = Map(), last_opened: Int? = none, next_id: Int = 1 }
Shelf is Json

var history = undo.History<Contract>.new(max_steps: 100)

// Undo would wipe out what another tab has done since, so a change there ends the history.
live shelf = storage.slot("contracts", Shelf {}, area: :unsent, on.outside_change: @history.clear())

pub var open_id: Int? = @shelf.value.last_opened

pub live contracts = @shelf.value.contracts
pub live current: Contract? = if @open_id is some(id) { @contracts.get(id) } else { none }
pub live can_undo = @history.can_undo()
pub live can_redo = @history.can_redo()
pub live is_unreadable = @shelf.is_unreadable

// With none, this goes back to the first screen.
pub fn open(id: Int?) {
  @open_id = id
  @history.clear()
  screen.reset()
  @shelf.change(it => it.last_opened = id)
}

pub fn add(contract: Contract) {
  id = @shelf.change(it => {
    it.contracts[it.next_id] = contract
    it.next_id += 1
    it.next_id - 1
  })

  open(id)
}

pub fn remove(id: Int) {
  @shelf.change(it => it.contracts.retain((other, _) => other != id))
}

// Changes the open contract and closes the form. If it's refused, nothing is saved, and the form
// stays open to say why.
pub fn submit(change: pure fn(edit Contract) fails Refusal) {
  (before, after) = save(change) catch reason { return screen.show_refusal(reason) }
  if before != after { @history.record(before) }
  screen.close_form()
}

pub fn undo_change() {
  var contract = latest() else return
  if @history.undo(edit contract) { restore(contract) }
}

pub fn redo_change() {
  var contract = latest() else return
  if @history.redo(edit contract) { restore(contract) }
}

// A tab may not have heard of another's change yet. Reading it ends the history in time.
fn latest() -> Contract? {
  @shelf.read_again()
  @current
}

// This fails only if another tab has just deleted the contract.
fn restore(contract: Contract) {
  _ = save(it => it.revert_to(contract)) catch _ { return open(none) }
}

// Returns the open contract as it was and as it is now.
fn save(change: pure fn(edit Contract) fails Refusal) -> (Contract, Contract) {
  id = copy (@open_id else fail Refusal.missing)
  (before, after) = @shelf.change(it => {
    edit contract = it.contracts.get(id) else fail Refusal.missing
    unchanged = copy contract
    change(edit contract)
    (unchanged, copy contract)
  })

  if news.between(before, after) is some(message) { toasts.show(message) }
  (before, after)
}
