// A contract, with all that its reader has marked in it and learned since.
import json { Json }
import time { Date }
import unicode
import ./calendar { Holidays }
import ./clauses { Clause }
import ./duties { Duties, Duty, DutyId, EventId, Refusal, Trigger }

// Something that happens in the world, such as a delivery. It has no date until one is entered.
pub data Event { name: Text, date: Date? = none }

pub type Contract {
  pub title: Text,
  pub holidays: Holidays = Map(),
  // The time limits that the reader says aren't duties, each by its clause and its first word.
  pub dismissed: List<(Size, Size)> = [],
  pub readonly clauses: List<Clause>,
  pub readonly events: Map<EventId, Event> = Map(),
  pub readonly duties: Duties,
  next_id: Int = 1,
}
  // Every duty has a clause to quote, and no duty waits for an event that has been removed.
  claim every _, duty in @duties.all {
    duty.clause < @clauses.size and (if duty.trigger is :event(id) { @events.has(id) })
  }
  claim every id, _ in @duties.all { Int(id) < @next_id }
  claim every id, _ in @events { Int(id) < @next_id }

pub Contract is Json

pub fn Contract.new(title: Str, text: Str) -> Contract {
  Contract { title, clauses: clauses.split(text), duties: Duties() }
}

// Text is only ever added at the end, so no duty's clause or highlights can change under it.
pub fn Contract.append_text(edit self, text: Str) {
  @clauses.append(clauses.split(text, earlier: @clauses.size))
}

pub fn Contract.duty(self, id: DutyId) -> read Duty? { @duties.all.get(id) }

// Everyone who has a duty, in the order that they were first named.
pub fn Contract.parties(self) -> List<Text> {
  claim every _, duty in @duties.all { result.has(duty.party) }

  var parties = List<Text>()
  for duty in @duties.all.values() {
    if not parties.has(duty.party) { parties.push(duty.party) }
  }

  parties
}

// Spells a party's name as it was spelled before, so that "client" doesn't get a list of its own.
// The duty that's being edited doesn't count, or its spelling could never be put right.
pub fn Contract.party_named(self, name: Str, editing: DutyId? = none) -> Text {
  for id, duty in @duties.all {
    if id != editing and is_same_name(duty.party, name) { return duty.party }
  }

  unicode.trim(name)
}

pub fn Contract.event_named(self, name: Str) -> EventId? {
  for id, event in @events {
    if is_same_name(event.name, name) { return id }
  }

  none
}

fn is_same_name(one: Str, other: Str) -> Bool { name_key(one) == name_key(other) }

fn name_key(name: Str) -> Text {
  key = unicode.lower(clauses.words_of(name).join(" "))
  key.strip_prefix("the ") else key
}

pub fn Contract.add_event(edit self, event: Event) -> EventId {
  claim not (old @events).has(result) and @events.get(result) == event

  id = EventId(@next_id)
  @events[id] = event
  @next_id += 1
  id
}

pub fn Contract.change_event(edit self, id: EventId, event: Event) {
  if not @events.has(id) { fail Refusal.missing }
  @events[id] = event
}

pub fn Contract.triggered_by(self, trigger: Trigger) -> List<DutyId> {
  @duties.all.keys().filter(id => @duty(id)?.trigger == trigger)
}

pub fn Contract.remove_event(edit self, id: EventId) {
  followers = @triggered_by(:event(id))
  if not followers.is_empty() { fail Refusal.needed_by(followers) }
  @events.retain((other, _) => other != id)
}

pub fn Contract.add_duty(edit self, duty: Duty) -> DutyId {
  claim if succeeds { (old self).duty(result) is none and @duty(result) == duty }

  id = DutyId(@next_id)
  if not @has_parts_of(duty) { fail Refusal.missing }
  @duties.put(id, duty)
  @next_id += 1
  id
}

pub fn Contract.change_duty(edit self, id: DutyId, duty: Duty) {
  claim if fails { identical(self, old self) } else { @duty(id) == duty }
  claim succeeds
    == old (@duties.all.has(id)
      and @has_parts_of(duty)
      and @duties.objection(id, duty.trigger) is none)

  if not @duties.all.has(id) or not @has_parts_of(duty) { fail Refusal.missing }
  @duties.put(id, duty)
}

fn Contract.has_parts_of(self, duty: Duty) -> Bool {
  if duty.trigger is :event(id) and not @events.has(id) { return false }
  duty.clause < @clauses.size
}

pub fn Contract.remove_duty(edit self, id: DutyId) { @duties.remove(id) }

pub fn Contract.set_done(edit self, id: DutyId, day: Date?) {
  duty = @duty(id) else fail Refusal.missing
  @change_duty(id, Duty { ..duty, done_on: day })
}
