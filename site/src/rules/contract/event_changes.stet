// Adds, changes and removes a contract's events.
part of contract

pub spec fn only_event_differs(earlier: Contract, later: Contract, id: EventId) -> Bool {
  has_same_details(earlier, later)
    and identical(later.duties, earlier.duties)
    and every other: EventId {
      other == id or later.events.get(other) == earlier.events.get(other)
    }
}

pub fn Contract.add_event(edit self, event: Event) -> EventId {
  claim not (old @events).has(result) and @events.get(result) == event
  claim only_event_differs(old self, self, result)

  id = EventId(@next_id)
  @events[id] = event
  @next_id += 1
  id
}

// The records that an event's duties have in rounds after this one.
pub fn Contract.records_after(self, event: EventId, last: Round) -> List<(DutyId, Round)> {
  claim every id: DutyId {
    every round: Round {
      result.has((id, round))
        == (@record(id, round) is not none and round > last and @duties.top_of(:due(id)) == event)
    }
  }

  @recorded().filter(((id, round)) => round > last and @duties.origin(:due(id)) == event)
}

pub fn Contract.change_event(edit self, id: EventId, event: Event) {
  // It's refused just when it would drop a round that has a record, and then each one is named.
  spec in_the_way = (old self).records_after(id, event.rounds())
  claim if not (old @events).has(id) {
    fails :missing
  } else if in_the_way.is_empty() {
    succeeds
  } else {
    fails :drops_records(named) and named == in_the_way
  }

  claim if fails { identical(self, old self) } else { @events.get(id) == event }
  claim only_event_differs(old self, self, id)

  if not @events.has(id) { fail Refusal.missing }
  dropped = @records_after(id, event.rounds())
  if not dropped.is_empty() { fail Refusal.drops_records(dropped) }
  prove every other, duty in @duties.all {
    every round, _ in duty.records {
      not dropped.has((other, round))
        and @duties.top_of(:due(other)) == @duties.top_of(duty.trigger)
    }
  }

  @events[id] = event
}

pub fn Contract.change_round(edit self, id: EventId, change: RoundChange) {
  claim if fails {
    identical(self, old self)
  } else {
    @events.get(id) == (old @events).get(id)?.after(change)
  }

  claim succeeds
    == ((old @events).get(id)?.after(change) is some(changed)
      and (old self).records_after(id, changed.rounds()).is_empty())
  claim only_event_differs(old self, self, id)

  event = @events.get(id) else fail Refusal.missing
  @change_event(id, event.after(change) else fail Refusal.rounds_changed)
}

pub fn Contract.triggered_by(self, trigger: Trigger) -> List<DutyId> {
  claim every id: DutyId {
    result.has(id) == (@duty(id) is some(duty) and duty.trigger == trigger)
  }

  @duties.all.keys().filter(id => @duty(id)?.trigger == trigger)
}

pub fn Contract.remove_event(edit self, id: EventId) {
  // It's refused just when it triggers some duties, and then those are named.
  claim fails == any _, duty in old @duties.all { duty.trigger == :event(id) }
  claim if fails refusal { refusal == :needed_by(@triggered_by(:event(id))) }
  claim if fails { identical(self, old self) } else { not @events.has(id) }
  claim only_event_differs(old self, self, id)

  followers = @triggered_by(:event(id))
  if not followers.is_empty() { fail Refusal.needed_by(followers) }
  prove every _, duty in @duties.all { @duties.top_of(duty.trigger) != id }
  @events.retain((other, _) => other != id)
}
