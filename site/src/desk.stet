// The contracts, which are saved in the browser, and which of them this tab has open.
import storage
import uuid
import extra/undo
import widgets/toasts
import ./rules/contract { Contract }
import ./rules/duties { Refusal }
import ./rules/news
import ./rules/shelf { Shelf }
import ./screen

var history = undo.History<Contract>.new(max_steps: 100)

// Undo would wipe out what another tab has done since, so a change there ends the history.
live slot = storage.slot(
  "contracts",
  Shelf(),
  from_text: read_shelf,
  area: :unsent,
  shows_notice: false,
  on.outside_change: @history.clear(),
)

// This is never none, since the slot would then start afresh.
fn read_shelf(text: Str) -> Shelf? { shelf.read(text) }

// This slot is never written to, so it has what's really stored even after a save has failed.
live stored = storage.slot("contracts", "", from_text: as_stored, area: :unsent)
live stored_shelf = @stored.found.map(text => shelf.read(text)) else Shelf()

fn as_stored(text: Str) -> Text? { text }

// Saving which contract is open can fail too, but that loses no work.
pub live has_unsaved_work = @slot.has_failed
  and (@contracts != @stored_shelf.contracts or @unreadable != @stored_shelf.unreadable)

pub var open_id: Int? = @slot.value.last_opened

pub live contracts = @slot.value.contracts
pub live current: Contract? = if @open_id is some(id) { @contracts.get(id) } else { none }
pub live can_undo = @history.can_undo()
pub live can_redo = @history.can_redo()
pub live unreadable = @slot.value.unreadable

// An earlier version moved all that was saved to this key, if any of it couldn't be read.
const set_aside_key = "contracts.unread"

task bring_back_set_aside {
  set_aside = shelf.read(Storage.get(:unsent, set_aside_key) else return)
  @slot.change(it => it.take_in(set_aside))
  if not @slot.has_failed { _ = Storage.set(:unsent, set_aside_key, none) }
}

// With none, this goes back to the first screen.
pub fn open(id: Int?) {
  @open_id = id
  @history.clear()
  screen.reset()
  @slot.change(it => it.last_opened = id)
}

pub fn add(contract: Contract) {
  fresh = uuid.v4(Random.bytes(16))
  open(@slot.change(it => it.add(contract, fresh)))
}

pub fn remove(id: Int) { @slot.change(it => it.remove(id)) }

pub fn discard(texts: [Text]) {
  @slot.change(it => it.discard(texts))

  // The slot keeps its own copy of a damaged text that it has saved over.
  _ = Storage.set(:unsent, "contracts.replaced", none)
}

// Changes the open contract and closes the form. If it's refused, nothing is saved, and the form
// stays open to say why.
pub fn submit(change: pure fn(edit Contract) fails Refusal) {
  (before, after) = save(change) catch reason { return screen.show_refusal(reason) }
  if before != after { @history.record(before) }
  screen.close_form()
}

pub fn undo_change() {
  var contract = latest() else return
  if @history.undo(edit contract) { restore(contract) }
}

pub fn redo_change() {
  var contract = latest() else return
  if @history.redo(edit contract) { restore(contract) }
}

// A tab may not have heard of another's change yet. Reading it ends the history in time.
fn latest() -> Contract? {
  @slot.read_again()
  @current
}

// This fails only if another tab has just deleted the contract.
fn restore(contract: Contract) {
  _ = save(it => it.revert_to(contract)) catch _ { return open(none) }
}

// Returns the open contract as it was and as it is now.
fn save(change: pure fn(edit Contract) fails Refusal) -> (Contract, Contract) {
  id = copy (@open_id else fail Refusal.missing)
  (before, after) = @slot.change(it => {
    unchanged = copy (it.contracts.get(id) else fail Refusal.missing)
    var contract = copy unchanged
    change(edit contract)
    it.put(id, contract)
    (unchanged, contract)
  })

  if news.between(before, after) is some(message) { toasts.show(message) }
  (before, after)
}
