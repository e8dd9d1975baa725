// Which of a party's entries the screen shows, so that a repeating duty doesn't fill it.
import time { Date }
import ./duties { DutyId }
import ./rounds { Round }
import ./schedule { Entry }

fn is_pressing(entry: Entry, today: Date) -> Bool {
  claim result
    == (entry.is_open() and entry.timing.due() is some(due) and time.days_between(today, due) <= 7)

  entry.standing(today) is :overdue | :soon
}

// The round that a duty shows besides those that are pressing. That's its next open one, in the
// order of its list, or its last if none is open.
fn further_round(list: [Entry], id: DutyId, today: Date) -> Round? {
  if list.any(entry => entry.id == id and entry.is_open()) {
    list.first_where(
      entry => entry.id == id and entry.is_open() and not is_pressing(entry, today)
    )?.round
  } else {
    (try list.first_where(entry => entry.id == id)).rounds else 1
  }
}

// What's shown of a party's list, with every round of the duties that are `unfolded`.
pub fn shown(list: [Entry], unfolded: Set<DutyId>, today: Date) -> List<Entry> {
  // An overdue entry is never folded away, and nor is one that's due within seven days.
  claim every entry in list {
    if entry.is_open() and entry.timing.due() is some(due) and time.days_between(today, due) <= 7 {
      result.has(entry)
    }
  }

  claim every entry in list {
    if unfolded.has(entry.id) { result.has(entry) }
  }

  claim every entry in result { list.has(entry) }

  var further = Map<DutyId, Round?>()
  for entry in list {
    if not further.has(entry.id) { further[entry.id] = further_round(list, entry.id, today) }
  }

  list.filter(
    entry => is_pressing(entry, today)
      or unfolded.has(entry.id)
      or further.get(entry.id) == some(some(entry.round))
  )
}

// A duty offers its other rounds under the last entry that it always shows.
pub data Fold { under: Round, hidden: Int }

pub fn folds(list: [Entry], today: Date) -> Map<DutyId, Fold> {
  var found = Map<DutyId, Fold>()
  for entry in shown(list, Set(), today) {
    hidden = found.get(entry.id)?.hidden else entry.rounds else 1
    found[entry.id] = Fold { under: entry.round, hidden: hidden - 1 }
  }

  found.filter((_, fold) => fold.hidden > 0)
}
