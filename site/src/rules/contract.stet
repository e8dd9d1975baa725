// A contract, with all that its reader has marked in it and learned since.
import json { Json }
import time { Date }
import unicode
import uuid { Uuid }
import ./calendar { Holidays }
import ./clauses { Clause }
import ./duties { Duties, Duty, DutyId, EventId, Record, Refusal, Trigger }
import ./rounds { Repeat, Round, RoundChange, max_rounds }
import ./splitting
import ./words { words_of }

// Something that happens in the world, such as a delivery. It has no date until one is entered.
// If it repeats, `date` is round 1's. If not, it has just that one round.
pub data Event { name: Text, date: Date? = none, repeat: Repeat? = none }
  where if repeat is some(:scheduled(schedule)) { schedule.suits(date) } else { true }

pub fn Event.rounds(self) -> Round { @repeat?.rounds() else 1 }

pub fn Event.repeats_as_it_happens(self) -> Bool { @repeat is some(:as_it_happens(_)) }

pub fn Event.date_in(self, round: Round) -> Date? {
  // A round's date is the one that was entered for it, or else the one that its schedule gives.
  claim if round == 1 { result == @date }
  claim if round > @rounds() { result is none }
  claim if @repeat is some(:as_it_happens(later)) {
    every at, day in later { round != at + 2 or result == day }
  }

  claim if @repeat is some(:scheduled(schedule)) and round <= schedule.rounds {
    (result is none) == (@date is none)
      and (if @date is some(first) { result == schedule.date_in(round, first) })
  }

  if round == 1 { return @date }
  if round > @rounds() { return none }
  match try @repeat {
    :scheduled(schedule) => schedule.date_in(round, try @date)
    :as_it_happens(later) => later[round - 2]
  }
}

spec fn only_date_differs(earlier: Event, later: Event, round: Round, day: Date?) -> Bool {
  later.date_in(round) == day and every other: Round {
    other == round or later.date_in(other) == earlier.date_in(other)
  }
}

// It's none if the change can't be made.
fn Event.after(self, change: RoundChange) -> Event? {
  claim (result is not none)
    == (@repeats_as_it_happens() and match change {
      :add(_) => @rounds() < max_rounds
      :redate(round, _) => round <= @rounds()
      :remove(round) => round == @rounds() and round > 1
    })

  // It changes the one round, and every other keeps its number and its date.
  claim if result is some(changed) {
    changed.name == @name and changed.repeats_as_it_happens() and match change {
      :add(day) => changed.rounds() == @rounds() + 1
        and only_date_differs(self, changed, changed.rounds(), day)
      :redate(round, day) =>
        changed.rounds() == @rounds() and only_date_differs(self, changed, round, day)
      :remove(round) =>
        changed.rounds() == @rounds() - 1 and only_date_differs(self, changed, round, none)
    }
  }

  some(:as_it_happens(later)) = @repeat else return none
  var dates: List<Date?> = [@date] + later
  match change {
    :add(day) if dates.size < max_rounds => dates.push(day)
    :redate(round, day) if round <= dates.size => dates[round - 1] = day
    :remove(round) if round == dates.size and round > 1 => dates.truncate(round - 1)
    else => return none
  }

  Event { ..self, date: dates[0], repeat: :as_it_happens(dates[1..]) }
}

// Tells a contract from every other, in any browser.
pub type Identity =
  | random(Uuid)
  // One that an earlier version saved is known to calendars by its number in that browser. Another
  // browser has the same numbers, so the checksum is of the contract as it was first found.
  | numbered(number: Int, checksum: u32)

pub type Contract {
  pub title: Text,
  pub holidays: Holidays = Map(),
  // The time limits that the reader says aren't duties, each by its clause and its first word.
  pub dismissed: List<(Size, Size)> = [],
  pub readonly clauses: List<Clause>,
  pub readonly events: Map<EventId, Event> = Map(),
  pub readonly duties: Duties,
  // It gets this when it's put on the shelf.
  pub readonly identity: Identity? = none,
  next_id: Int = 1,
}
  // Every duty has a clause to quote, and no duty waits for an event that has been removed.
  claim every _, duty in @duties.all {
    duty.clause < @clauses.size and (if duty.trigger is :event(id) { @events.has(id) })
  }
  claim every id, _ in @duties.all { Int(id) < @next_id }
  claim every id, _ in @events { Int(id) < @next_id }

  // Every record is in a round that its duty has, so none is out of sight.
  claim every _, duty in @duties.all {
    every round, _ in duty.records { round <= (rounds_of(duty.trigger, @duties, @events) else 1) }
  }

  // No other change, such as one to a repeat or a trigger, loses a record or moves it.
  claim every method except [
    set_record,
    set_done,
    set_needed,
    reopen_after,
    remove_duty,
    revert_to,
  ] { has_same_records(old @duties, @duties) }

pub Contract is Json

pub fn Contract.new(title: Str, text: Str) -> Contract {
  Contract { title, clauses: splitting.split(text), duties: Duties() }
}

// Ids are given out one at a time from 1, so only damage can put a counter past half of its range.
pub fn is_spent(counter: Int) -> Bool { counter > Int.max_value() / 2 }

pub fn Contract.has_spent_counter(self) -> Bool { is_spent(@next_id) }

// An earlier version let in backups with a spent counter, and those contracts still have to open.
pub fn Contract.mend_counter(edit self) {
  claim identical(self, Contract { ..old self, next_id: @next_id })

  if not @has_spent_counter() { return }
  var next_id = 1
  for id, _ in @events { next_id = max(next_id, Int(id) + 1) }
  for id, _ in @duties.all { next_id = max(next_id, Int(id) + 1) }
  @next_id = next_id
}

pub fn Contract.identify(edit self, identity: Identity) {
  claim identical(self, Contract { ..old self, identity })

  @identity = identity
}

// Text is only ever added at the end, so no duty's clause or highlights can change under it.
pub fn Contract.append_text(edit self, text: Str) {
  claim @clauses == (old @clauses) + splitting.split(text, earlier: (old @clauses).size)
  claim identical(self, Contract { ..old self, clauses: @clauses })

  @clauses.append(splitting.split(text, earlier: @clauses.size))
}

// Takes on another version of this contract, for Undo or Redo. No id is given out again, since an
// open form or an exported calendar may still have it.
pub fn Contract.revert_to(edit self, version: Contract) {
  claim identical(self, Contract { ..version, next_id: @next_id })
  claim @next_id >= old @next_id

  self = Contract { ..version, next_id: max(@next_id, version.next_id) }
}

pub fn Contract.duty(self, id: DutyId) -> read Duty? { @duties.all.get(id) }

// How many rounds the event at the top of a trigger's chain has. It's none if that doesn't repeat.
pub fn Contract.rounds(self, trigger: Trigger) -> Round? { rounds_of(trigger, @duties, @events) }

fn rounds_of(trigger: Trigger, duties: Duties, events: Map<EventId, Event>) -> Round? {
  events.get(try duties.origin(trigger))?.repeat?.rounds()
}

// A duty has an entry in each round of its chain's event.
pub fn Contract.has_entry(self, id: DutyId, round: Round) -> Bool {
  @duties.all.has(id) and round <= (@rounds(:due(id)) else 1)
}

spec fn is_each_once(keys: [(DutyId, Round)]) -> Bool {
  every later in 0..keys.size {
    every earlier in 0..later { keys[earlier] != keys[later] }
  }
}

// Every entry, by its duty and its round.
pub fn Contract.entry_keys(self) -> List<(DutyId, Round)> {
  claim every id: DutyId {
    every round: Round { result.has((id, round)) == @has_entry(id, round) }
  }

  claim is_each_once(result)

  var keys = List<(DutyId, Round)>()
  for id, _ in @duties.all {
    invariant is_each_once(keys)
    invariant every other: DutyId {
      every at: Round {
        keys.has((other, at)) == (@has_entry(other, at) and not _rest.has(other))
      }
    }

    spec earlier = keys
    for round in 1..=(@rounds(:due(id)) else 1) {
      invariant is_each_once(keys)
      invariant every other: DutyId {
        every at: Round {
          keys.has((other, at)) == (earlier.has((other, at)) or other == id and at < round)
        }
      }

      keys.push((id, round))
    }
  }

  keys
}

pub fn Contract.record(self, id: DutyId, round: Round) -> Record? { @duties.record(id, round) }

// The entries that have a record.
fn Contract.recorded(self) -> List<(DutyId, Round)> {
  claim every id: DutyId {
    every round: Round { result.has((id, round)) == (@record(id, round) is not none) }
  }

  @entry_keys().filter(((id, round)) => @record(id, round) is not none)
}

// Everyone who has a duty, in the order that they were first named.
pub fn Contract.parties(self) -> List<Text> {
  claim every _, duty in @duties.all { result.has(duty.party) }
  claim every party in result {
    any _, duty in @duties.all { duty.party == party }
  }

  claim every at, party in result { not result[..at].has(party) }

  var parties = List<Text>()
  for duty in @duties.all.values() {
    if not parties.has(duty.party) { parties.push(duty.party) }
  }

  parties
}

// Spells a party's name as it was spelled before, so that "client" doesn't get a list of its own.
// The duty that's being edited doesn't count, or its spelling could never be put right.
pub fn Contract.party_named(self, name: Str, editing: DutyId? = none) -> Text {
  claim if any id, duty in @duties.all { id != editing and is_same_name(duty.party, name) } {
    is_same_name(result, name) and any _, duty in @duties.all { duty.party == result }
  } else {
    result == unicode.trim(name)
  }

  for id, duty in @duties.all {
    if id != editing and is_same_name(duty.party, name) { return duty.party }
  }

  unicode.trim(name)
}

pub fn Contract.event_named(self, name: Str) -> EventId? {
  claim match result {
    some(id) => @events.get(id) is some(event) and is_same_name(event.name, name)
    none => every _, event in @events { not is_same_name(event.name, name) }
  }

  for id, event in @events {
    if is_same_name(event.name, name) { return id }
  }

  none
}

fn is_same_name(one: Str, other: Str) -> Bool { name_key(one) == name_key(other) }

fn name_key(name: Str) -> Text {
  key = unicode.lower(words_of(name).join(" "))
  key.strip_prefix("the ") else key
}

// The identity, the title, the text, the holidays and the dismissed limits are as they were.
pub spec fn has_same_details(earlier: Contract, later: Contract) -> Bool {
  later.identity == earlier.identity
    and later.title == earlier.title
    and later.clauses == earlier.clauses
    and identical(later.holidays, earlier.holidays)
    and later.dismissed == earlier.dismissed
}

spec fn has_same_records(earlier: Duties, later: Duties) -> Bool {
  every id: DutyId {
    every round: Round { later.record(id, round) == earlier.record(id, round) }
  }
}

pub spec fn only_event_differs(earlier: Contract, later: Contract, id: EventId) -> Bool {
  has_same_details(earlier, later)
    and identical(later.duties, earlier.duties)
    and every other: EventId {
      other == id or later.events.get(other) == earlier.events.get(other)
    }
}

pub spec fn only_duty_differs(earlier: Contract, later: Contract, id: DutyId) -> Bool {
  has_same_details(earlier, later)
    and identical(later.events, earlier.events)
    and every other: DutyId {
      other == id or identical(later.duty(other), earlier.duty(other))
    }
}

pub fn Contract.add_event(edit self, event: Event) -> EventId {
  claim not (old @events).has(result) and @events.get(result) == event
  claim only_event_differs(old self, self, result)

  id = EventId(@next_id)
  @events[id] = event
  @next_id += 1
  id
}

// The records that an event's duties have in rounds after this one.
pub fn Contract.records_after(self, event: EventId, last: Round) -> List<(DutyId, Round)> {
  claim every id: DutyId {
    every round: Round {
      result.has((id, round))
        == (@record(id, round) is not none and round > last and @duties.top_of(:due(id)) == event)
    }
  }

  @recorded().filter(((id, round)) => round > last and @duties.origin(:due(id)) == event)
}

pub fn Contract.change_event(edit self, id: EventId, event: Event) {
  // It's refused just when it would drop a round that has a record, and then each one is named.
  spec in_the_way = (old self).records_after(id, event.rounds())
  claim if not (old @events).has(id) {
    fails :missing
  } else if in_the_way.is_empty() {
    succeeds
  } else {
    fails :drops_records(named) and named == in_the_way
  }

  claim if fails { identical(self, old self) } else { @events.get(id) == event }
  claim only_event_differs(old self, self, id)

  if not @events.has(id) { fail Refusal.missing }
  dropped = @records_after(id, event.rounds())
  if not dropped.is_empty() { fail Refusal.drops_records(dropped) }
  prove every other, duty in @duties.all {
    every round, _ in duty.records {
      not dropped.has((other, round))
        and @duties.top_of(:due(other)) == @duties.top_of(duty.trigger)
    }
  }

  @events[id] = event
}

pub fn Contract.change_round(edit self, id: EventId, change: RoundChange) {
  claim if fails {
    identical(self, old self)
  } else {
    @events.get(id) == (old @events).get(id)?.after(change)
  }

  claim succeeds
    == ((old @events).get(id)?.after(change) is some(changed)
      and (old self).records_after(id, changed.rounds()).is_empty())
  claim only_event_differs(old self, self, id)

  event = @events.get(id) else fail Refusal.missing
  @change_event(id, event.after(change) else fail Refusal.rounds_changed)
}

pub fn Contract.triggered_by(self, trigger: Trigger) -> List<DutyId> {
  claim every id: DutyId {
    result.has(id) == (@duty(id) is some(duty) and duty.trigger == trigger)
  }

  @duties.all.keys().filter(id => @duty(id)?.trigger == trigger)
}

pub fn Contract.remove_event(edit self, id: EventId) {
  // It's refused just when it triggers some duties, and then those are named.
  claim fails == any _, duty in old @duties.all { duty.trigger == :event(id) }
  claim if fails refusal { refusal == :needed_by(@triggered_by(:event(id))) }
  claim if fails { identical(self, old self) } else { not @events.has(id) }
  claim only_event_differs(old self, self, id)

  followers = @triggered_by(:event(id))
  if not followers.is_empty() { fail Refusal.needed_by(followers) }
  prove every _, duty in @duties.all { @duties.top_of(duty.trigger) != id }
  @events.retain((other, _) => other != id)
}

// Whether the duty's clause and its trigger are both there.
pub spec fn Contract.has_all_named_by(self, duty: Duty) -> Bool {
  duty.clause < @clauses.size and @has_trigger(duty.trigger)
}

pub spec fn Contract.has_trigger(self, trigger: Trigger) -> Bool {
  match trigger {
    :event(id) => @events.has(id)
    :done(id) | :due(id) => @duties.all.has(id)
  }
}

pub fn Contract.add_duty(edit self, duty: Duty) -> DutyId {
  require duty.records.is_empty()
  claim if (old self).has_all_named_by(duty) { succeeds } else { fails :missing }
  claim if succeeds { (old self).duty(result) is none and @duty(result) == duty }
  claim if fails { identical(self, old self) } else { only_duty_differs(old self, self, result) }

  id = DutyId(@next_id)
  if not @has_parts_of(duty) { fail Refusal.missing }
  prove every other: DutyId { other == id or not @duties.hangs_from(other, id) } by {
    duties.shares_chain(@duties, other, id)
  }

  @duties.put(id, duty)
  @next_id += 1
  id
}

// The records that keep a duty from moving to an event's chain. With none, it's a new event.
pub fn Contract.records_holding(self, moved: DutyId, to: EventId?) -> List<(DutyId, Round)> {
  spec from = @duties.top_of(:due(moved))
  claim every id: DutyId {
    every round: Round {
      result.has((id, round))
        == (from != to
          and (@repeats(from) or @repeats(to))
          and @duties.hangs_from(id, moved)
          and @record(id, round) is not none)
    }
  }

  origin = @duties.origin(:due(moved))
  if origin == to or not (@repeats(origin) or @repeats(to)) { return [] }
  @recorded().filter(((id, _)) => @duties.chain(id).has(moved))
}

fn Contract.repeats(self, event: EventId?) -> Bool {
  event is some(id) and @events.get(id)?.repeat is not none
}

// Says why a duty can't be given this trigger, or none if it can. With no trigger, it would count
// from a new event.
pub fn Contract.objection(self, id: DutyId, trigger: Trigger?) -> Refusal? {
  // A circle comes first, and otherwise only records stand in the way.
  spec to = if trigger is some(chosen) { @duties.top_of(chosen) } else { none }
  claim if trigger is some(chosen) and @duties.objection(id, chosen) is some(refusal) {
    result == refusal
  } else if @records_holding(id, to).is_empty() {
    result is none
  } else {
    result == Refusal.moves_records(@records_holding(id, to))
  }

  if trigger is some(chosen) and @duties.objection(id, chosen) is some(refusal) { return refusal }
  holding =
    @records_holding(id, if trigger is some(chosen) { @duties.origin(chosen) } else { none })
  if holding.is_empty() { none } else { :moves_records(holding) }
}

// A duty that may move to a new event still may, once that has been added.
pub proof fn new_event_is_as_foreseen(
  earlier: Contract,
  later: Contract,
  made: EventId,
  moved: DutyId,
) {
  require only_event_differs(earlier, later, made) and not later.repeats(made)
  require earlier.objection(moved, none) is none
  claim later.objection(moved, :event(made)) is none

  if later.records_holding(moved, made).first() is some((id, round)) {
    prove later.records_holding(moved, made).has((id, round))
    prove earlier.records_holding(moved, none).has((id, round))
  }
}

// The duty keeps the records that it has, whatever `duty` says of them.
pub fn Contract.change_duty(edit self, id: DutyId, duty: Duty) {
  claim if fails {
    identical(self, old self)
  } else {
    (old self).duty(id) is some(was) and @duty(id) == Duty { ..duty, records: was.records }
  }

  claim succeeds
    == old (@duties.all.has(id) and @has_parts_of(duty) and @objection(id, duty.trigger) is none)
  claim only_duty_differs(old self, self, id)

  // If nothing is missing, only a circle or a record is refused, with what the objection names.
  claim if not old (@duties.all.has(id) and @has_all_named_by(duty)) {
    fails :missing
  } else if duty.trigger.duty() is some(parent) and (old @duties).hangs_from(parent, id) {
    fails :circular(circle)
      and (old @duties).objection(id, duty.trigger) == Refusal.circular(circle)
  } else if (old self).objection(id, duty.trigger) is some(objection) {
    fails :moves_records(named) and objection == :moves_records(named)
  } else {
    succeeds
  }

  records = copy (@duty(id) else fail Refusal.missing).records
  if not @has_parts_of(duty) { fail Refusal.missing }
  if @objection(id, duty.trigger) is some(refusal) { fail refusal }
  prove every other: DutyId {
    every round: Round {
      if @duties.hangs_from(other, id) and @record(other, round) is not none {
        round <= (rounds_of(duty.trigger, @duties, @events) else 1)
      }
    }
  } by {
    record_fits_new_chain(self, id, duty.trigger, other, round)
  }

  @duties.put(id, Duty { ..duty, records })
  prove every other: DutyId {
    rounds_of(:due(other), @duties, @events)
      == if (old @duties).hangs_from(other, id) {
        rounds_of(duty.trigger, old @duties, @events)
      } else {
        rounds_of(:due(other), old @duties, @events)
      }
  }

  prove every other: DutyId {
    every round: Round {
      if (old @duties).record(other, round) is not none {
        round <= (rounds_of(:due(other), @duties, @events) else 1)
      }
    }
  } by {
    record_has_entry(old self, other, round)
  }

  prove every other, under in @duties.all {
    every round, _ in under.records {
      (old @duties).record(other, round) is not none
        and @duties.top_of(under.trigger) == @duties.top_of(:due(other))
        and round <= (rounds_of(:due(other), @duties, @events) else 1)
    }
  }
}

proof fn record_has_entry(contract: Contract, id: DutyId, round: Round) {
  claim if contract.record(id, round) is not none { contract.has_entry(id, round) }
}

// If no record holds a duty back, each record under it is in a round that its new chain has.
proof fn record_fits_new_chain(
  contract: Contract,
  moved: DutyId,
  trigger: Trigger,
  id: DutyId,
  round: Round,
) {
  require contract.records_holding(moved, contract.duties.top_of(trigger)).is_empty()
  claim if contract.duties.hangs_from(id, moved) and contract.record(id, round) is not none {
    round <= (rounds_of(trigger, contract.duties, contract.events) else 1)
  }

  duties.shares_chain(contract.duties, id, moved)
  prove not contract.records_holding(moved, contract.duties.top_of(trigger)).has((id, round))
  record_has_entry(contract, id, round)
}

fn Contract.has_parts_of(self, duty: Duty) -> Bool {
  if duty.trigger is :event(id) and not @events.has(id) { return false }
  duty.clause < @clauses.size
}

pub fn Contract.remove_duty(edit self, id: DutyId) {
  claim fails == any _, duty in old @duties.all { duty.trigger.duty() == id }
  claim if fails refusal {
    refusal is :needed_by(named)
      and every other: DutyId { named.has(other) == (@duties.parent(other) == id) }
  }

  claim if fails { identical(self, old self) } else { @duty(id) is none }
  claim only_duty_differs(old self, self, id)

  @duties.remove(id)
}

pub spec fn only_record_differs(
  earlier: Contract,
  later: Contract,
  id: DutyId,
  round: Round,
) -> Bool {
  only_records_differ(earlier, later) and every other: DutyId {
    every at: Round {
      (other, at) == (id, round) or later.record(other, at) == earlier.record(other, at)
    }
  }
}

pub spec fn only_records_differ(earlier: Contract, later: Contract) -> Bool {
  has_same_details(earlier, later)
    and identical(later.events, earlier.events)
    and every id: DutyId {
      match earlier.duty(id) {
        some(was) => later.duty(id) is some(duty) and duty == Duty { ..was, records: duty.records }
        none => later.duty(id) is none
      }
    }
}

fn Contract.set_record(edit self, id: DutyId, round: Round, record: Record?) {
  claim if (old self).has_entry(id, round) { succeeds } else { fails :missing }
  claim if fails { identical(self, old self) } else { @record(id, round) == record }
  claim only_record_differs(old self, self, id, round)

  if not @has_entry(id, round) { fail Refusal.missing }
  var duty = copy (@duty(id) else fail Refusal.missing)
  if record is some(made) {
    duty.records[round] = made
  } else {
    duty.records.retain((other, _) => other != round)
  }

  prove every other: DutyId {
    if @duties.hangs_from(other, id) { @duties.top_of(:due(other)) == @duties.top_of(:due(id)) }
  } by {
    duties.shares_chain(@duties, other, id)
  }

  @duties.put(id, duty)
  prove every other: DutyId {
    @duties.top_of(:due(other)) == (old @duties).top_of(:due(other))
  }

  prove every other, kept in @duties.all {
    @duties.top_of(kept.trigger) == @duties.top_of(:due(other))
      and (old @duties).top_of(kept.trigger) == (old @duties).top_of(:due(other))
      and rounds_of(kept.trigger, @duties, @events) == rounds_of(kept.trigger, old @duties, @events)
  }
}

pub fn Contract.set_done(edit self, id: DutyId, round: Round, day: Date?) {
  claim if (old self).has_entry(id, round) { succeeds } else { fails :missing }
  claim if fails { identical(self, old self) } else { @duty(id)?.done_on(round) == day }
  claim only_record_differs(old self, self, id, round)

  // Taking back a done date never takes back "not needed".
  claim if day is none and (old self).record(id, round) == Record.not_needed {
    @record(id, round) == Record.not_needed
  }

  if day is none and @record(id, round) == Record.not_needed { return }
  @set_record(id, round, day.map(it => Record.done(it)))
}

// An entry that's done stays done, since another tab may have only just marked it.
pub fn Contract.set_needed(edit self, id: DutyId, round: Round, is_needed: Bool) {
  claim if (old self).has_entry(id, round) { succeeds } else { fails :missing }
  claim if fails or (old self).record(id, round) is some(:done(_)) {
    identical(self, old self)
  } else {
    @record(id, round) == if is_needed { none } else { some(Record.not_needed) }
  }

  claim only_record_differs(old self, self, id, round)

  if @record(id, round) is some(:done(_)) { return }
  @set_record(id, round, if is_needed { none } else { :not_needed })
}

// Takes back each done date that's later than this day, and says which entries had one.
pub fn Contract.reopen_after(edit self, last_day: Date) -> List<(DutyId, Round)> {
  claim every id: DutyId {
    every round: Round {
      was = (old self).record(id, round)
      result.has((id, round)) == (was is some(:done(day)) and day > last_day)
        and @record(id, round) == if result.has((id, round)) { none } else { was }
    }
  }

  claim only_records_differ(old self, self)

  ahead =
    @recorded().filter(((id, round)) => @record(id, round) is some(:done(day)) and day > last_day)
  for at, (id, round) in ahead {
    invariant every other: DutyId {
      every its: Round {
        @record(other, its)
          == if ahead[..at].has((other, its)) { none } else { (old self).record(other, its) }
      }
    }

    _ = @set_record(id, round, none) catch _ { panic("an entry can always be reopened") }
  }

  ahead
}
