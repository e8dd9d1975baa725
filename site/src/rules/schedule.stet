// Turns chains of relative deadlines into dates, and lists them for each party.
import time { Date }
import ./allowance { Allowance }
import ./clauses { Clause }
import ./contract { Contract, only_record_differs }
import ./duties { Duty, DutyId, Record, Trigger }
import ./moving { Move, OnDayOff }
import ./rounds { Round }

pub type Timing =
  | dated(start: Date, due: Date, move: Move)
  // The trigger whose date has to be entered, which may be further up the chain.
  | waiting(cause: Trigger)
  // The count, or the move off a day off, leaves the years 0 to 9999.
  | off_calendar

pub fn Timing.due(self) -> Date? {
  claim match self {
    :dated(_, due, _) => result == due
    :waiting(_) | :off_calendar => result is none
  }

  if self is :dated(_, due, _) { due } else { none }
}

pub fn Timing.move(self) -> Move {
  if self is :dated(_, _, move) { move } else { :unmoved }
}

// Whether a trigger leads back, in this round, to a date that the reader entered or scheduled.
spec fn is_known(contract: Contract, trigger: Trigger, round: Round) -> Bool {
  decreases if trigger is :due(id) { contract.duties.depth(id) + 1 } else { 0 }

  match trigger {
    :event(id) => contract.events.get(id) is some(event) and event.date_in(round) is not none
    :done(id) => contract.duty(id) is some(duty) and duty.done_on(round) is not none
    :due(id) => contract.duty(id) is some(duty) and is_known(contract, duty.trigger, round)
  }
}

// The date of a trigger in one round, as the specification would work it out.
spec fn date_of(contract: Contract, trigger: Trigger, round: Round) -> Date? {
  decreases if trigger is :due(id) { contract.duties.depth(id) + 1 } else { 0 }

  match trigger {
    :event(id) => (try contract.events.get(id)).date_in(round)
    :done(id) => (try contract.duty(id)).done_on(round)
    :due(id) => {
      duty = try contract.duty(id)
      start = try date_of(contract, duty.trigger, round)
      moving.deadline(duty.allowance, duty.on_day_off, start, contract.holidays)?.due
    }
  }
}

// Where a trigger's date comes from: the nearest event, or day that a duty is done, up its chain.
spec fn source_of(contract: Contract, trigger: Trigger) -> Trigger {
  decreases if trigger is :due(id) { contract.duties.depth(id) + 1 } else { 0 }

  if trigger is :due(id) and contract.duty(id) is some(duty) {
    source_of(contract, duty.trigger)
  } else {
    trigger
  }
}

pub fn timing_of(
  contract: Contract,
  trigger: Trigger,
  allowance: Allowance,
  on_day_off: OnDayOff,
  round: Round,
) -> Timing {
  require if trigger.duty() is some(id) { contract.duties.all.has(id) } else { true }
  claim terminates

  // A duty waits just when its trigger has no date, and what it waits for is a date to be entered.
  claim (result is :waiting(_)) == not is_known(contract, trigger, round)
  claim if result is :waiting(cause) {
    not is_known(contract, cause, round) and cause is not :due(_)
  }

  claim if result is :waiting(cause) { cause == source_of(contract, trigger) }

  // A date is never a guess. It's counted from the trigger's own date, with the listed holidays,
  // and then moved by this duty's choice alone.
  claim match date_of(contract, trigger, round) {
    none => result is not :dated(_, _, _)
    some(start) => if moving.deadline(allowance, on_day_off, start, contract.holidays)
        is some(found) {
      result == :dated(start, found.due, found.move)
    } else {
      result == :off_calendar
    }
  }

  decreases if trigger is :due(id) { contract.duties.depth(id) + 1 } else { 0 }

  known = match trigger {
    :event(id) => contract.events.get(id)?.date_in(round)
    :done(id) => duty_in(contract, id).done_on(round)
    :due(id) => {
      duty = duty_in(contract, id)
      above = timing_of(contract, duty.trigger, duty.allowance, duty.on_day_off, round)
      some(above.due() else return above)
    }
  }

  start = known else return :waiting(trigger)
  found = moving.deadline(allowance, on_day_off, start, contract.holidays) else return :off_calendar
  :dated(start, found.due, found.move)
}

fn duty_in(contract: Contract, id: DutyId) -> read Duty {
  contract.duty(id) else panic("only a contract's own duties are scheduled")
}

// One line of a party's list, which is one duty in one round.
pub data Entry {
  id: DutyId,
  round: Round,
  // How many rounds there are, if its event repeats.
  rounds: Round?,
  duty: Duty,
  timing: Timing,
  clause: Clause,
}

pub fn Entry.key(self) -> (DutyId, Round) { (@id, @round) }
pub fn Entry.record(self) -> Record? { @duty.records.get(@round) }
pub fn Entry.is_needed(self) -> Bool { @record() != Record.not_needed }

pub fn Entry.is_open(self) -> Bool {
  // The claims on lists and calendars rest on this. Only its own round's record closes an entry.
  claim result == not @duty.records.has(@round)

  @record() is none
}

pub fn Entry.done_on(self) -> Date? {
  claim every day: Date {
    (result == day) == (@duty.records.get(@round) == Record.done(day))
  }

  @duty.done_on(@round)
}

// Whether it has one of this contract's duties, with that duty's own clause, and its deadline in
// this round.
pub spec fn Entry.belongs_to(self, contract: Contract) -> Bool {
  contract.duty(@id) == @duty
    and contract.clauses.get(@duty.clause) == @clause
    and @timing.due() == due_date(contract, @id, @round)
}

pub spec fn due_date(contract: Contract, id: DutyId, round: Round) -> Date? {
  date_of(contract, :due(id), round)
}

// A record in one round never dates, moves or closes an entry in another.
pub proof fn rounds_are_apart(
  earlier: Contract,
  later: Contract,
  marked: DutyId,
  marked_round: Round,
  id: DutyId,
  round: Round,
) {
  require only_record_differs(earlier, later, marked, marked_round) and round != marked_round
  claim due_date(later, id, round) == due_date(earlier, id, round)
  claim is_known(later, :due(id), round) == is_known(earlier, :due(id), round)
  claim later.record(id, round) == earlier.record(id, round)
  decreases earlier.duties.depth(id)

  if earlier.duties.parent(id) is some(parent) {
    rounds_are_apart(earlier, later, marked, marked_round, parent, round)
  }
}

pub fn entry_for(contract: Contract, id: DutyId, round: Round) -> Entry {
  claim result.id == id and contract.duty(id) == result.duty
  claim result.round == round and result.rounds == contract.rounds(:due(id))
  claim contract.clauses.get(result.duty.clause) == result.clause
  claim result.timing == timing_of(
    contract, result.duty.trigger, result.duty.allowance, result.duty.on_day_off, round,
  )
  claim result.belongs_to(contract)

  duty = duty_in(contract, id)
  timing = timing_of(contract, duty.trigger, duty.allowance, duty.on_day_off, round)
  rounds = contract.rounds(:due(id))
  Entry { id, round, rounds, duty, timing, clause: contract.clauses[duty.clause] }
}

pub fn all_entries(contract: Contract) -> List<Entry> {
  claim result.map(entry => entry.key()) == contract.entry_keys()
  claim every entry in result { entry.belongs_to(contract) }
  claim every later in 0..result.size {
    every earlier in 0..later { result[earlier].key() != result[later].key() }
  }

  contract.entry_keys().map(((id, round)) => entry_for(contract, id, round))
}

// A list has what's due, soonest first, then what has no date, then what's done, and last what
// isn't needed.
fn Entry.place(self) -> (Int, Int) {
  match (@record(), @timing.due()) {
    (none, some(due)) => (0, due.day_number())
    (none, none) => (1, 0)
    (some(:done(day)), _) => (2, day.day_number())
    (some(:not_needed), _) => (3, 0)
  }
}

pub fn entries_for(contract: Contract, party: Str) -> List<Entry> {
  // Each of the party's duties is listed once in each of its rounds, and nobody else's is.
  spec theirs = contract.entry_keys().filter(((id, _)) => contract.duty(id)?.party == party)
  claim is_permutation(result, theirs.map(((id, round)) => entry_for(contract, id, round)))

  // Nothing that's closed, undated or due later is listed above a deadline that's still to be met.
  claim every later in 0..result.size {
    if result[later].is_open() and result[later].timing.due() is some(due) {
      every entry in result[..later] {
        entry.is_open() and entry.timing.due() is some(sooner) and sooner <= due
      }
    }
  }

  // What isn't needed comes last.
  claim every later in 0..result.size {
    if result[later].is_needed() {
      every entry in result[..later] { entry.is_needed() }
    }
  }

  keys = contract.entry_keys().filter(((id, _)) => contract.duty(id)?.party == party)
  keys.map(((id, round)) => entry_for(contract, id, round)).sorted_by(entry => entry.place())
}

pub const soon_days = 7

pub type Standing = overdue | soon | later | undated | done | not_needed

pub fn Entry.standing(self, today: Date) -> Standing {
  // A missed deadline always shows, and nothing else is called overdue.
  claim (result == :overdue) == (@is_open() and @timing is :dated(_, due, _) and due < today)
  claim (result == :undated) == (@is_open() and @timing is not :dated(_, _, _))
  claim (result == :done) == (@done_on() is not none)
  claim (result == :not_needed) == (@record() == Record.not_needed)

  if not @is_needed() { return :not_needed }
  if @done_on() is not none { return :done }
  due = @timing.due() else return :undated
  if due < today { return :overdue }
  if time.days_between(today, due) <= soon_days { :soon } else { :later }
}

// The earliest deadline that's still to be met, which may have passed already.
pub fn next_deadline(entries: [Entry]) -> (Date, Entry)? {
  claim every entry in entries {
    if entry.is_open() and entry.timing.due() is some(due) {
      result is some((next, _)) and next <= due
    }
  }

  // It's the deadline of one of these entries, which is open.
  claim if result is some((next, entry)) {
    entries.has(entry) and entry.is_open() and entry.timing.due() == next
  }

  entry = try entries.min_by(it => it.place())
  if entry.is_open() { (try entry.timing.due(), entry) } else { none }
}
