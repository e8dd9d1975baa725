// Steps in the proofs that a duty's records stay in its rounds. None of this runs.
part of contract

// A duty that may move to a new event still may, once that has been added.
pub proof fn new_event_is_as_foreseen(
  earlier: Contract,
  later: Contract,
  made: EventId,
  moved: DutyId,
) {
  require only_event_differs(earlier, later, made) and not later.repeats(made)
  require earlier.objection(moved, none) is none
  claim later.objection(moved, :event(made)) is none

  if later.records_holding(moved, made).first() is some((id, round)) {
    prove later.records_holding(moved, made).has((id, round))
    prove earlier.records_holding(moved, none).has((id, round))
  }
}

// Whether a duty, and those under it, have gone to this trigger's chain, and no others have moved.
spec fn has_moved(earlier: Duties, later: Duties, moved: DutyId, trigger: Trigger) -> Bool {
  every id: DutyId {
    later.top_of(:due(id))
      == earlier.top_of(if earlier.hangs_from(id, moved) { trigger } else { :due(id) })
  }
}

// If no record held a duty back, every record is still in a round that its duty has.
proof fn records_fit_after_move(earlier: Contract, later: Duties, moved: DutyId, trigger: Trigger) {
  require earlier.records_holding(moved, earlier.duties.top_of(trigger)).is_empty()
  require has_moved(earlier.duties, later, moved, trigger)
  require has_same_records(earlier.duties, later)
  claim every _, duty in later.all {
    every round, _ in duty.records {
      round <= (rounds_of(duty.trigger, later, earlier.events) else 1)
    }
  }

  prove every id: DutyId {
    every round: Round {
      if earlier.record(id, round) is not none {
        round <= (rounds_of(:due(id), later, earlier.events) else 1)
      }
    }
  } by {
    record_has_entry(earlier, id, round)
    record_fits_new_chain(earlier, moved, trigger, id, round)
  }

  prove every id, duty in later.all {
    every round, _ in duty.records {
      earlier.record(id, round) is not none
        and later.top_of(duty.trigger) == later.top_of(:due(id))
        and round <= (rounds_of(:due(id), later, earlier.events) else 1)
    }
  }
}

// A duty that's changed but keeps its trigger leaves every duty with the rounds that it had.
proof fn rounds_stay_in_place(
  earlier: Duties,
  later: Duties,
  events: Map<EventId, Event>,
  changed: DutyId,
) {
  require earlier.all.get(changed) is some(was) and has_moved(earlier, later, changed, was.trigger)
  require every id: DutyId { later.all.get(id)?.trigger == earlier.all.get(id)?.trigger }
  claim every _, duty in later.all {
    rounds_of(duty.trigger, later, events) == rounds_of(duty.trigger, earlier, events)
  }

  prove every id: DutyId { later.top_of(:due(id)) == earlier.top_of(:due(id)) } by {
    duties.shares_chain(earlier, id, changed)
  }

  prove every id, duty in later.all {
    later.top_of(duty.trigger) == later.top_of(:due(id))
      and earlier.top_of(duty.trigger) == earlier.top_of(:due(id))
  }
}

proof fn record_has_entry(contract: Contract, id: DutyId, round: Round) {
  claim if contract.record(id, round) is not none { contract.has_entry(id, round) }
}

// If no record holds a duty back, each record under it is in a round that its new chain has.
proof fn record_fits_new_chain(
  contract: Contract,
  moved: DutyId,
  trigger: Trigger,
  id: DutyId,
  round: Round,
) {
  require contract.records_holding(moved, contract.duties.top_of(trigger)).is_empty()
  claim if contract.duties.hangs_from(id, moved) and contract.record(id, round) is not none {
    round <= (rounds_of(trigger, contract.duties, contract.events) else 1)
  }

  duties.shares_chain(contract.duties, id, moved)
  prove not contract.records_holding(moved, contract.duties.top_of(trigger)).has((id, round))
  record_has_entry(contract, id, round)
}
