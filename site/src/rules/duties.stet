// Duties, and the chains in which they trigger each other.
import json { Json }
import time { Date }
import ./allowance { Allowance }
import ./marks { Mark }
import ./moving { OnDayOff }
import ./rounds { Round }

pub type DutyId = distinct Int
pub type EventId = distinct Int

// What starts a duty's clock: an event, the day that another duty is done, or the day it's due.
pub type Trigger = event(EventId) | done(DutyId) | due(DutyId)

pub fn Trigger.duty(self) -> DutyId? {
  // The claims about circles rest on this, and would overlook a kind of trigger that it left out.
  claim every id: DutyId { (result == id) == (self == :done(id) or self == :due(id)) }

  match self {
    :event(_) => none
    :done(id) | :due(id) => id
  }
}

// What the reader has said of a duty in one round. With no record, it's open in that round.
pub type Record = done(Date) | not_needed

pub data Duty {
  party: Text,
  action: Text,
  trigger: Trigger,
  allowance: Allowance,
  on_day_off: OnDayOff = :leave,
  // The position of its clause in the contract.
  clause: Size,
  marks: List<Mark> = [],
  records: Map<Round, Record> = Map(),
}

pub fn Duty.done_on(self, round: Round) -> Date? {
  if @records.get(round) is some(:done(day)) { day } else { none }
}

// Earlier versions knew only one done date, which is now round 1's. It's still saved as they saved
// it, since their backups have no version, and some contracts are told apart by their saved text.
pub data SavedDuty {
  party: Text,
  action: Text,
  trigger: Trigger,
  allowance: Allowance,
  clause: Size,
  marks: List<Mark> = [],
  done_on: Date? = none,
  other_records: Map<Round, Record>? = none,
  // This is left out unless a move was chosen, for the same reason.
  on_day_off: OnDayOff? = none,
}

pub SavedDuty is Json

pub Duty is StandIn {
  fn stand_in(self) -> SavedDuty {
    Duty { party, action, trigger, allowance, clause, marks, .. } = self
    done_on = @done_on(1)
    others = @records.filter((round, _) => round > 1 or done_on is none)
    other_records = if others.is_empty() { none } else { others }
    on_day_off = if @on_day_off == :leave { none } else { some(@on_day_off) }
    SavedDuty {
      party,
      action,
      trigger,
      allowance,
      clause,
      marks,
      done_on,
      other_records,
      on_day_off,
    }
  }

  fn from_stand_in(take saved: SavedDuty) -> Duty? {
    SavedDuty { party, action, trigger, allowance, clause, marks, done_on, other_records, .. } =
      saved
    var records = other_records else Map()
    if done_on is some(day) {
      if records.has(1) { return none }
      records[1] = :done(day)
    }

    on_day_off = saved.on_day_off else OnDayOff.leave
    Duty { party, action, trigger, allowance, on_day_off, clause, marks, records }
  }
}

pub type Refusal =
  // Each of these would be triggered by the next, and the last of them by the first.
  | circular(List<DutyId>)
  // These duties are triggered by the thing that was to be removed.
  | needed_by(List<DutyId>)
  // A new event would have the name of this one.
  | name_taken(EventId)
  // The round that was to be dropped has these records.
  | drops_records(List<(DutyId, Round)>)
  // These records would be taken along to another event's rounds.
  | moves_records(List<(DutyId, Round)>)
  // The event's rounds don't allow this, though the screen offered it.
  | rounds_changed
  | missing

// A duty's depth is how many duties lie between it and the event at the top of its chain.
pub type Duties { pub readonly all: Map<DutyId, Duty>, depths: Map<DutyId, Size> }
  // Every duty is one deeper than the duty that triggers it, which a circle could never be.
  claim every id, duty in @all {
    match duty.trigger.duty() {
      none => @depths.get(id) == 0
      some(parent) =>
        @all.has(parent) and @depths.get(parent) is some(above) and @depths.get(id) == above + 1
    }
  }

pub Duties is Json

pub fn Duties.new() -> Duties { Duties { all: Map(), depths: Map() } }

pub fn Duties.depth(self, id: DutyId) -> Size { @depths.get(id) else 0 }

pub fn Duties.record(self, id: DutyId, round: Round) -> Record? {
  (try @all.get(id)).records.get(round)
}

// The duty that triggers this one, if it's a duty that does.
pub fn Duties.parent(self, id: DutyId) -> DutyId? { (try @all.get(id)).trigger.duty() }

// Whether `other` is this duty, or triggers it by way of any number of others.
pub spec fn Duties.hangs_from(self, id: DutyId, other: DutyId) -> Bool {
  claim if result { @depth(id) >= @depth(other) }
  decreases @depth(id)

  id == other or @parent(id) is some(parent) and @hangs_from(parent, other)
}

// This duty, then the one that triggers it, and so on to the top.
pub fn Duties.chain(self, id: DutyId) -> List<DutyId> {
  claim terminates
  claim every other: DutyId { result.has(other) == @hangs_from(id, other) }
  claim result.first() == id
  claim every at in 1..result.size { @parent(result[at - 1]) == result[at] }
  decreases @depth(id)

  parent = @parent(id) else return [id]
  [id] + @chain(parent)
}

// The event at the top of a trigger's chain. It's none if the trigger is a duty that isn't here.
pub spec fn Duties.top_of(self, trigger: Trigger) -> EventId? {
  claim if result is some(event) and trigger != :event(event) {
    any _, duty in @all { duty.trigger == :event(event) }
  }

  decreases if trigger.duty() is some(id) { @depth(id) + 1 } else { 0 }

  match trigger {
    :event(id) => id
    :done(id) | :due(id) => @top_of((try @all.get(id)).trigger)
  }
}

pub fn Duties.origin(self, trigger: Trigger) -> EventId? {
  claim terminates
  claim result == @top_of(trigger)

  var above = trigger
  loop {
    invariant @top_of(above) == @top_of(trigger)
    decreases if above.duty() is some(id) { @depth(id) + 1 } else { 0 }

    match above {
      :event(id) => return id
      :done(id) | :due(id) => above = (try @all.get(id)).trigger
    }
  }
}

// A duty is in the same chain as any that it hangs from.
pub proof fn shares_chain(duties: Duties, id: DutyId, above: DutyId) {
  claim if duties.hangs_from(id, above) and id != above {
    duties.top_of(:due(id)) == duties.top_of(:due(above))
      and any _, duty in duties.all { duty.trigger.duty() == above }
  }

  decreases duties.depth(id)

  if duties.parent(id) is some(parent) { shares_chain(duties, parent, above) }
}

// A change to one duty can take only that duty, and those under it, to another chain.
proof fn chain_after_change(earlier: Duties, later: Duties, changed: DutyId, id: DutyId) {
  require every other: DutyId {
    other == changed or identical(later.all.get(other), earlier.all.get(other))
  }

  claim later.top_of(:due(id))
    == if earlier.hangs_from(id, changed) {
      later.top_of(:due(changed))
    } else {
      earlier.top_of(:due(id))
    }

  decreases earlier.depth(id)

  if earlier.parent(id) is some(parent) { chain_after_change(earlier, later, changed, parent) }
}

// However the duties were added, changed or loaded, none of them ends up waiting for itself.
pub proof fn no_duty_triggers_itself(duties: Duties, id: DutyId) {
  claim if duties.parent(id) is some(parent) { not duties.hangs_from(parent, id) }
}

// Says why the duty with this id can't have this trigger, or none if it can.
pub fn Duties.objection(self, id: DutyId, trigger: Trigger) -> Refusal? {
  claim (result is none)
    == (if trigger.duty() is some(parent) { @all.has(parent) and not @hangs_from(parent, id) })

  // A circle is always refused as a circle, and nothing else is.
  claim (result is some(:circular(_)))
    == (trigger.duty() is some(parent) and @all.has(parent) and @hangs_from(parent, id))
  claim (result is some(:missing)) == (trigger.duty() is some(parent) and not @all.has(parent))

  // The duties that are named really would form a circle, which is gone round only once.
  claim if result is some(:circular(circle)) {
    circle.first() == trigger.duty()
      and circle.last() == id
      and not circle[..circle.size - 1].has(id)
      and every at in 1..circle.size { @parent(circle[at - 1]) == circle[at] }
  }

  parent = try trigger.duty()
  if not @all.has(parent) { return :missing }
  above = @chain(parent)
  :circular(above[..=try above.find(id)])
}

// Adds a duty, or replaces the one that has this id.
pub fn Duties.put(edit self, id: DutyId, duty: Duty) {
  claim fails == ((old self).objection(id, duty.trigger) is not none)
  claim if fails refusal { (old self).objection(id, duty.trigger) == refusal }
  claim if fails { identical(self, old self) } else { identical(@all.get(id), some(duty)) }
  claim every other: DutyId {
    other == id or identical(@all.get(other), (old @all).get(other))
  }

  // It takes those under it along to its trigger's chain, and no others.
  claim if succeeds {
    every other: DutyId {
      @top_of(:due(other)) == (old self).top_of(
        if (old self).hangs_from(other, id) { duty.trigger } else { :due(other) }
      )
    }
  }

  if @objection(id, duty.trigger) is some(refusal) { fail refusal }
  depth = if duty.trigger.duty() is some(parent) { @depth(parent) + 1 } else { 0 }
  @depths = @shifted_depths(id, depth - @depth(id))
  @depths[id] = depth
  @all[id] = duty
  prove every other: DutyId {
    @top_of(:due(other))
      == if (old self).hangs_from(other, id) {
        @top_of(:due(id))
      } else {
        (old self).top_of(:due(other))
      }
  } by {
    chain_after_change(old self, self, id, other)
  }
}

// Whatever hangs from a duty moves up or down with it.
fn Duties.shifted_depths(self, moved: DutyId, shift: Int) -> Map<DutyId, Size> {
  claim every id, _ in @all {
    result.get(id) == @depth(id) + (if @hangs_from(id, moved) { shift } else { 0 })
  }

  var depths = Map<DutyId, Size>()
  for id, _ in @all {
    depths[id] = @depth(id) + (if @chain(id).has(moved) { shift } else { 0 })
  }

  depths
}

pub fn Duties.remove(edit self, id: DutyId) {
  // It's refused just when it triggers other duties, and then those are named.
  claim fails == any _, duty in old @all { duty.trigger.duty() == id }
  claim if fails refusal {
    refusal is :needed_by(named)
      and every other: DutyId { named.has(other) == (@parent(other) == id) }
  }

  claim if fails { identical(self, old self) } else { not @all.has(id) }
  claim every other: DutyId {
    other == id or identical(@all.get(other), (old @all).get(other))
  }

  claim every other: DutyId {
    other == id or @top_of(:due(other)) == (old self).top_of(:due(other))
  }

  followers = @all.keys().filter(other => @parent(other) == id)
  if not followers.is_empty() { fail Refusal.needed_by(followers) }
  @all.retain((other, _) => other != id)
  @depths.retain((other, _) => other != id)
  prove every other: DutyId {
    other == id or @top_of(:due(other)) == (old self).top_of(:due(other))
  } by {
    shares_chain(old self, other, id)
    chain_after_change(old self, self, id, other)
  }
}
