// Adds, changes and removes a contract's duties.
part of contract

pub spec fn only_duty_differs(earlier: Contract, later: Contract, id: DutyId) -> Bool {
  has_same_details(earlier, later)
    and identical(later.events, earlier.events)
    and every other: DutyId {
      other == id or identical(later.duty(other), earlier.duty(other))
    }
}

// Whether the duty's clause and its trigger are both there.
pub spec fn Contract.has_all_named_by(self, duty: Duty) -> Bool {
  duty.clause < @clauses.size and @has_trigger(duty.trigger)
}

pub spec fn Contract.has_trigger(self, trigger: Trigger) -> Bool {
  match trigger {
    :event(id) => @events.has(id)
    :done(id) | :due(id) => @duties.all.has(id)
  }
}

fn Contract.has_parts_of(self, duty: Duty) -> Bool {
  if duty.trigger is :event(id) and not @events.has(id) { return false }
  duty.clause < @clauses.size
}

pub fn Contract.add_duty(edit self, duty: Duty) -> DutyId {
  require duty.records.is_empty()
  claim if (old self).has_all_named_by(duty) { succeeds } else { fails :missing }
  claim if succeeds { (old self).duty(result) is none and @duty(result) == duty }
  claim if fails { identical(self, old self) } else { only_duty_differs(old self, self, result) }

  id = DutyId(@next_id)
  if not @has_parts_of(duty) { fail Refusal.missing }
  prove every other: DutyId { other == id or not @duties.hangs_from(other, id) } by {
    duties.shares_chain(@duties, other, id)
  }

  @duties.put(id, duty)
  @next_id += 1
  id
}

// The records that keep a duty from moving to an event's chain. With none, it's a new event.
pub fn Contract.records_holding(self, moved: DutyId, to: EventId?) -> List<(DutyId, Round)> {
  spec from = @duties.top_of(:due(moved))
  claim every id: DutyId {
    every round: Round {
      result.has((id, round))
        == (from != to
          and (@repeats(from) or @repeats(to))
          and @duties.hangs_from(id, moved)
          and @record(id, round) is not none)
    }
  }

  origin = @duties.origin(:due(moved))
  if origin == to or not (@repeats(origin) or @repeats(to)) { return [] }
  @recorded().filter(((id, _)) => @duties.chain(id).has(moved))
}

fn Contract.repeats(self, event: EventId?) -> Bool {
  event is some(id) and @events.get(id)?.repeat is not none
}

// Says why a duty can't be given this trigger, or none if it can. With no trigger, it would count
// from a new event.
pub fn Contract.objection(self, id: DutyId, trigger: Trigger?) -> Refusal? {
  // A circle comes first, and otherwise only records stand in the way.
  spec to = if trigger is some(chosen) { @duties.top_of(chosen) } else { none }
  claim if trigger is some(chosen) and @duties.objection(id, chosen) is some(refusal) {
    result == refusal
  } else if @records_holding(id, to).is_empty() {
    result is none
  } else {
    result == Refusal.moves_records(@records_holding(id, to))
  }

  if trigger is some(chosen) and @duties.objection(id, chosen) is some(refusal) { return refusal }
  holding =
    @records_holding(id, if trigger is some(chosen) { @duties.origin(chosen) } else { none })
  if holding.is_empty() { none } else { :moves_records(holding) }
}

// The duty keeps the records that it has, whatever `duty` says of them.
pub fn Contract.change_duty(edit self, id: DutyId, duty: Duty) {
  claim if fails {
    identical(self, old self)
  } else {
    (old self).duty(id) is some(was) and @duty(id) == Duty { ..duty, records: was.records }
  }

  claim succeeds
    == old (@duties.all.has(id) and @has_parts_of(duty) and @objection(id, duty.trigger) is none)
  claim only_duty_differs(old self, self, id)

  // If nothing is missing, only a circle or a record is refused, with what the objection names.
  claim if not old (@duties.all.has(id) and @has_all_named_by(duty)) {
    fails :missing
  } else if duty.trigger.duty() is some(parent) and (old @duties).hangs_from(parent, id) {
    fails :circular(circle)
      and (old @duties).objection(id, duty.trigger) == Refusal.circular(circle)
  } else if (old self).objection(id, duty.trigger) is some(objection) {
    fails :moves_records(named) and objection == :moves_records(named)
  } else {
    succeeds
  }

  records = copy (@duty(id) else fail Refusal.missing).records
  if not @has_parts_of(duty) { fail Refusal.missing }
  if @objection(id, duty.trigger) is some(refusal) { fail refusal }
  @duties.put(id, Duty { ..duty, records })
  proof records_fit_after_move(old self, @duties, id, duty.trigger)
}

pub fn Contract.remove_duty(edit self, id: DutyId) {
  claim fails == any _, duty in old @duties.all { duty.trigger.duty() == id }
  claim if fails refusal {
    refusal is :needed_by(named)
      and every other: DutyId { named.has(other) == (@duties.parent(other) == id) }
  }

  claim if fails { identical(self, old self) } else { @duty(id) is none }
  claim only_duty_differs(old self, self, id)

  @duties.remove(id)
}
