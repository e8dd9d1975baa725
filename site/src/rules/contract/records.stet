// Makes and takes back records, which say that an entry is done or not needed.
part of contract

pub fn Contract.record(self, id: DutyId, round: Round) -> Record? { @duties.record(id, round) }

// The entries that have a record.
fn Contract.recorded(self) -> List<(DutyId, Round)> {
  claim every id: DutyId {
    every round: Round { result.has((id, round)) == (@record(id, round) is not none) }
  }

  @entry_keys().filter(((id, round)) => @record(id, round) is not none)
}

spec fn has_same_records(earlier: Duties, later: Duties) -> Bool {
  every id: DutyId {
    every round: Round { later.record(id, round) == earlier.record(id, round) }
  }
}

pub spec fn only_record_differs(
  earlier: Contract,
  later: Contract,
  id: DutyId,
  round: Round,
) -> Bool {
  only_records_differ(earlier, later) and every other: DutyId {
    every at: Round {
      (other, at) == (id, round) or later.record(other, at) == earlier.record(other, at)
    }
  }
}

pub spec fn only_records_differ(earlier: Contract, later: Contract) -> Bool {
  has_same_details(earlier, later)
    and identical(later.events, earlier.events)
    and every id: DutyId {
      match earlier.duty(id) {
        some(was) => later.duty(id) is some(duty) and duty == Duty { ..was, records: duty.records }
        none => later.duty(id) is none
      }
    }
}

fn Contract.set_record(edit self, id: DutyId, round: Round, record: Record?) {
  claim if (old self).has_entry(id, round) { succeeds } else { fails :missing }
  claim if fails { identical(self, old self) } else { @record(id, round) == record }
  claim only_record_differs(old self, self, id, round)

  if not @has_entry(id, round) { fail Refusal.missing }
  var duty = copy (@duty(id) else fail Refusal.missing)
  if record is some(made) {
    duty.records[round] = made
  } else {
    duty.records.retain((other, _) => other != round)
  }

  @duties.put(id, duty)
  proof rounds_stay_in_place(old @duties, @duties, @events, id)
}

pub fn Contract.set_done(edit self, id: DutyId, round: Round, day: Date?) {
  claim if (old self).has_entry(id, round) { succeeds } else { fails :missing }
  claim if fails { identical(self, old self) } else { @duty(id)?.done_on(round) == day }
  claim only_record_differs(old self, self, id, round)

  // Taking back a done date never takes back "not needed".
  claim if day is none and (old self).record(id, round) == Record.not_needed {
    @record(id, round) == Record.not_needed
  }

  if day is none and @record(id, round) == Record.not_needed { return }
  @set_record(id, round, day.map(it => Record.done(it)))
}

// An entry that's done stays done, since another tab may have only just marked it.
pub fn Contract.set_needed(edit self, id: DutyId, round: Round, is_needed: Bool) {
  claim if (old self).has_entry(id, round) { succeeds } else { fails :missing }
  claim if fails or (old self).record(id, round) is some(:done(_)) {
    identical(self, old self)
  } else {
    @record(id, round) == if is_needed { none } else { some(Record.not_needed) }
  }

  claim only_record_differs(old self, self, id, round)

  if @record(id, round) is some(:done(_)) { return }
  @set_record(id, round, if is_needed { none } else { :not_needed })
}

// Takes back each done date that's later than this day, and says which entries had one.
pub fn Contract.reopen_after(edit self, last_day: Date) -> List<(DutyId, Round)> {
  claim every id: DutyId {
    every round: Round {
      was = (old self).record(id, round)
      result.has((id, round)) == (was is some(:done(day)) and day > last_day)
        and @record(id, round) == if result.has((id, round)) { none } else { was }
    }
  }

  claim only_records_differ(old self, self)

  ahead =
    @recorded().filter(((id, round)) => @record(id, round) is some(:done(day)) and day > last_day)
  for at, (id, round) in ahead {
    invariant every other: DutyId {
      every its: Round {
        @record(other, its)
          == if ahead[..at].has((other, its)) { none } else { (old self).record(other, its) }
      }
    }

    _ = @set_record(id, round, none) catch _ { panic("an entry can always be reopened") }
  }

  ahead
}
