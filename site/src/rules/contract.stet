// A contract, with all that its reader has marked in it and learned since.
import json { Json }
import time { Date }
import unicode
import uuid { Uuid }
import ./calendar { Holidays }
import ./clauses { Clause }
import ./duties { Duties, Duty, DutyId, EventId, Record, Refusal, Trigger }
import ./rounds { Repeat, Round, RoundChange, max_rounds }
import ./splitting
import ./words { words_of }

part contract/events, contract/event_changes, contract/duty_changes, contract/records
part contract/names, contract/identity, contract/lemmas

pub type Contract {
  pub title: Text,
  pub holidays: Holidays = Map(),
  // The time limits that the reader says aren't duties, each by its clause and its first word.
  pub dismissed: List<(Size, Size)> = [],
  pub readonly clauses: List<Clause>,
  pub readonly events: Map<EventId, Event> = Map(),
  pub readonly duties: Duties,
  // It gets this when it's put on the shelf.
  pub readonly identity: Identity? = none,
  next_id: Int = 1,
}
  // Every duty has a clause to quote, and no duty waits for an event that has been removed.
  claim every _, duty in @duties.all {
    duty.clause < @clauses.size and (if duty.trigger is :event(id) { @events.has(id) })
  }
  claim every id, _ in @duties.all { Int(id) < @next_id }
  claim every id, _ in @events { Int(id) < @next_id }

  // Every record is in a round that its duty has, so none is out of sight.
  claim every _, duty in @duties.all {
    every round, _ in duty.records { round <= (rounds_of(duty.trigger, @duties, @events) else 1) }
  }

  // No other change, such as one to a repeat or a trigger, loses a record or moves it.
  claim every method except [
    set_record,
    set_done,
    set_needed,
    reopen_after,
    remove_duty,
    revert_to,
  ] { has_same_records(old @duties, @duties) }

pub Contract is Json

pub fn Contract.new(title: Str, text: Str) -> Contract {
  Contract { title, clauses: splitting.split(text), duties: Duties() }
}

// Text is only ever added at the end, so no duty's clause or highlights can change under it.
pub fn Contract.append_text(edit self, text: Str) {
  claim @clauses == (old @clauses) + splitting.split(text, earlier: (old @clauses).size)
  claim identical(self, Contract { ..old self, clauses: @clauses })

  @clauses.append(splitting.split(text, earlier: @clauses.size))
}

// Takes on another version of this contract, for Undo or Redo. No id is given out again, since an
// open form or an exported calendar may still have it.
pub fn Contract.revert_to(edit self, version: Contract) {
  claim identical(self, Contract { ..version, next_id: @next_id })
  claim @next_id >= old @next_id

  self = Contract { ..version, next_id: max(@next_id, version.next_id) }
}

pub fn Contract.duty(self, id: DutyId) -> read Duty? { @duties.all.get(id) }

// How many rounds the event at the top of a trigger's chain has. It's none if that doesn't repeat.
pub fn Contract.rounds(self, trigger: Trigger) -> Round? { rounds_of(trigger, @duties, @events) }

fn rounds_of(trigger: Trigger, duties: Duties, events: Map<EventId, Event>) -> Round? {
  events.get(try duties.origin(trigger))?.repeat?.rounds()
}

// A duty has an entry in each round of its chain's event.
pub fn Contract.has_entry(self, id: DutyId, round: Round) -> Bool {
  @duties.all.has(id) and round <= (@rounds(:due(id)) else 1)
}

spec fn is_each_once(keys: [(DutyId, Round)]) -> Bool {
  every later in 0..keys.size {
    every earlier in 0..later { keys[earlier] != keys[later] }
  }
}

// Every entry, by its duty and its round.
pub fn Contract.entry_keys(self) -> List<(DutyId, Round)> {
  claim every id: DutyId {
    every round: Round { result.has((id, round)) == @has_entry(id, round) }
  }

  claim is_each_once(result)

  var keys = List<(DutyId, Round)>()
  for id, _ in @duties.all {
    invariant is_each_once(keys)
    invariant every other: DutyId {
      every at: Round {
        keys.has((other, at)) == (@has_entry(other, at) and not _rest.has(other))
      }
    }

    spec earlier = keys
    for round in 1..=(@rounds(:due(id)) else 1) {
      invariant is_each_once(keys)
      invariant every other: DutyId {
        every at: Round {
          keys.has((other, at)) == (earlier.has((other, at)) or other == id and at < round)
        }
      }

      keys.push((id, round))
    }
  }

  keys
}

// The identity, the title, the text, the holidays and the dismissed limits are as they were.
pub spec fn has_same_details(earlier: Contract, later: Contract) -> Bool {
  later.identity == earlier.identity
    and later.title == earlier.title
    and later.clauses == earlier.clauses
    and identical(later.holidays, earlier.holidays)
    and later.dismissed == earlier.dismissed
}
