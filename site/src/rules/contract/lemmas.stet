// Steps in the proofs that a duty's records stay in its rounds. None of this runs.
part of contract

// A duty that may move to a new event still may, once that has been added.
pub proof fn new_event_is_as_foreseen(
  earlier: Contract,
  later: Contract,
  made: EventId,
  moved: DutyId,
) {
  require only_event_differs(earlier, later, made) and not later.repeats(made)
  require earlier.objection(moved, none) is none
  claim later.objection(moved, :event(made)) is none

  if later.records_holding(moved, made).first() is some((id, round)) {
    prove later.records_holding(moved, made).has((id, round))
    prove earlier.records_holding(moved, none).has((id, round))
  }
}

proof fn record_has_entry(contract: Contract, id: DutyId, round: Round) {
  claim if contract.record(id, round) is not none { contract.has_entry(id, round) }
}

// If no record holds a duty back, each record under it is in a round that its new chain has.
proof fn record_fits_new_chain(
  contract: Contract,
  moved: DutyId,
  trigger: Trigger,
  id: DutyId,
  round: Round,
) {
  require contract.records_holding(moved, contract.duties.top_of(trigger)).is_empty()
  claim if contract.duties.hangs_from(id, moved) and contract.record(id, round) is not none {
    round <= (rounds_of(trigger, contract.duties, contract.events) else 1)
  }

  duties.shares_chain(contract.duties, id, moved)
  prove not contract.records_holding(moved, contract.duties.top_of(trigger)).has((id, round))
  record_has_entry(contract, id, round)
}
