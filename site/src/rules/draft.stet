// A duty that's being marked, and may be only half filled in.
import unicode
import ./allowance { Allowance, Count, Unit }
import ./calendar { Direction }
import ./contract { Contract, Event, has_same_details, new_event_is_as_foreseen }
import ./duties { Duty, DutyId, EventId, Refusal, Trigger }
import ./limits { Limit }
import ./marks { Mark, Pen, Span }
import ./moving { OnDayOff }
import ./rounds { Round }
import ./schedule { Timing }
import ./tokens

pub data Draft {
  // This is none for a new duty.
  id: DutyId? = none,
  clause: Size,
  party: Text = "",
  action: Text = "",
  count: Count? = none,
  unit: Unit = :working_days,
  direction: Direction? = none,
  // A direction that was read from a limit's words goes with them, but one that was chosen stays.
  is_direction_read: Bool = false,
  on_day_off: OnDayOff = :leave,
  // With no trigger, the duty counts from a new event called `event_name`.
  trigger: Trigger? = none,
  event_name: Text = "",
  marks: List<Mark> = [],
}

// Whether the duty has this draft's time allowance, choice for a day off, clause and highlights.
spec fn Draft.gives_terms_of(self, duty: Duty) -> Bool {
  @count == duty.allowance.count
    and @unit == duty.allowance.unit
    and @direction == duty.allowance.direction
    and @on_day_off == duty.on_day_off
    and @clause == duty.clause
    and @marks == duty.marks
}

pub fn Draft.of(id: DutyId, duty: Duty, words: [Text]) -> Draft {
  claim result.id == id and result.gives_terms_of(duty) and result.trigger == duty.trigger
  claim result.party == duty.party and result.action == duty.action

  Duty { party, action, trigger, on_day_off, clause, marks, .. } = duty
  Allowance { count, unit, direction } = duty.allowance
  is_direction_read = highlighted_limit(marks, words)?.direction == direction
  Draft {
    id,
    clause,
    party,
    action,
    count,
    unit,
    direction,
    is_direction_read,
    on_day_off,
    trigger,
    marks,
  }
}

fn highlighted_limit(highlights: [Mark], words: [Text]) -> Limit? {
  // In a backup that was edited by hand, a highlight may run past the end of its clause.
  mark = try highlights.first_where(it => it.pen == :allowance and it.span.last < words.size)
  limits.find_in(words, mark.span)
}

pub fn Draft.may_be_earliest(self, words: [Text]) -> Bool {
  highlighted_limit(@marks, words)?.may_be_earliest == true
}

pub fn Draft.erase(edit self, pen: Pen) { @marks.retain(mark => mark.pen != pen) }

// Highlights some of the clause's words, and fills in the part of the duty that they give.
pub fn Draft.mark(edit self, pen: Pen, span: Span, words: [Text]) {
  // A pen never chooses a trigger.
  claim @trigger is none or @trigger == old @trigger

  // Nor does it choose a move, or take one back.
  claim @on_day_off == old @on_day_off

  @erase(pen)
  @marks.push(Mark { pen, span })
  marked = words[span.first..=span.last]
  match pen {
    :party => @party = name_from(marked)
    :action => @action = name_from(marked)
    :allowance => @read_allowance(limits.find_in(words, span))
    // Words can't say which duty they mean, so one that has been chosen stays.
    :trigger => if @trigger?.duty() is none { (@trigger, @event_name) = (none, name_from(marked)) }
  }
}

// Highlights more of the action, which may stand apart from the rest of it. Words from earlier in
// the sentence go at the end, so that the action still begins with what's done.
pub fn Draft.extend_action(edit self, span: Span, words: [Text]) {
  is_earlier = @marks.any(mark => mark.pen == :action and span.last < mark.span.first)
  @marks.push(Mark { pen: :action, span })
  if is_earlier {
    @action.add(" ({without_end_mark(words[span.first..=span.last].join(" "))})")
    return
  }

  var marked = List<Text>()
  for position, word in words {
    if marks.pen_at(@marks, position) == :action { marked.push(word) }
  }

  @action = name_from(marked)
}

fn Draft.read_allowance(edit self, limit: Limit?) {
  // The direction is this limit's or else the reader's. It's never left over from another limit.
  claim @direction == (limit?.direction else (old self).chosen_direction())
  claim @chosen_direction() is none or @chosen_direction() == (old self).chosen_direction()
  claim if limit?.may_be_earliest == true { @count is none }

  (@count, @unit) = (limit?.deadline_count(), limit?.unit else @unit)
  if limit?.direction is not none or @is_direction_read {
    (@direction, @is_direction_read) = (limit?.direction, true)
  }
}

spec fn Draft.chosen_direction(self) -> Direction? {
  if @is_direction_read { none } else { @direction }
}

pub fn Draft.choose_direction(edit self, direction: Direction?) {
  (@direction, @is_direction_read) = (direction, false)
}

// Turns words such as "the final report," into "Final report".
fn name_from(words: [Text]) -> Text {
  has_article = words.size > 1 and tokens.plain(words[0]) == "the"
  var name = ""
  for char in words[if has_article { 1 } else { 0 }..].join(" ").chars {
    name.push_char(if name.is_empty() { unicode.upper_char(char) } else { char })
  }

  without_end_mark(name)
}

// A highlight takes whole words, so it has the mark that ended its last one. Only that one mark
// goes.
fn without_end_mark(text: Str) -> Str {
  if text.bytes.last() is some('.' | ',' | ';' | ':') { text[..text.size - 1] } else { text }
}

fn Draft.allowance(self) -> Allowance? {
  Allowance { count: try @count, unit: @unit, direction: try @direction }
}

// The parts that still have to be filled in.
pub fn Draft.gaps(self, contract: Contract) -> List<Text> {
  claim result.is_empty()
    == (@count is not none
      and @direction is not none
      and unicode.trim(@party).size > 0
      and unicode.trim(@action).size > 0
      and (@trigger is not none or unicode.trim(@event_name).size > 0)
      and @namesake(contract) is none)

  var gaps = List<Text>()
  if unicode.trim(@party).is_empty() { gaps.push("who") }
  if unicode.trim(@action).is_empty() { gaps.push("what") }
  if @count is none { gaps.push("how long") }
  if @direction is none { gaps.push("before or after") }
  if @trigger is none and unicode.trim(@event_name).is_empty() { gaps.push("from when") }
  if @namesake(contract) is not none { gaps.push("which event") }
  gaps
}

// The event that already has the new event's name. Only the reader knows if they're the same.
pub fn Draft.namesake(self, contract: Contract) -> EventId? {
  if @trigger is none { contract.event_named(@event_name) } else { none }
}

// A draft's timing in one round. If its event repeats, `rounds` is how many there are.
pub data Preview { timing: Timing, round: Round, rounds: Round? }

// The timing that the duty would have if it were saved now, in its next open round, or in round 1
// if none is open. It's none while there's no allowance or no trigger has been chosen, and
// otherwise fails as saving would.
pub fn Draft.preview(self, contract: Contract) -> Preview? {
  claim if succeeds and (@direction is none or @trigger is none) { result is none }

  if @id is some(id)
      and @namesake(contract) is none
      and contract.objection(id, @trigger) is some(refusal) {
    fail refusal
  }

  trigger = try @trigger
  if trigger.duty() is some(parent) and contract.duty(parent) is none { fail Refusal.missing }
  allowance = try @allowance()
  rounds = contract.rounds(trigger)
  previews = @rounds_to_preview(contract, rounds else 1).map(round => Preview {
    timing: schedule.timing_of(contract, trigger, allowance, @on_day_off, round),
    round,
    rounds,
  })

  previews.min_by(it => (it.timing.due() is none, it.timing.due()?.day_number() else 0))
}

// The rounds in which the duty is open, or else just round 1.
fn Draft.rounds_to_preview(self, contract: Contract, last: Round) -> List<Round> {
  var open = List<Round>()
  for round in 1..=last {
    if @id is some(id) and contract.record(id, round) is not none { continue }
    open.push(round)
  }

  if open.is_empty() { [1] } else { open }
}

pub fn Draft.save(self, edit contract: Contract) -> DutyId {
  // The duty is saved as it was drafted, and keeps its records. A new one has none.
  claim if succeeds {
    contract.duty(result) is some(saved)
      and @gives_terms_of(saved)
      and saved.party == (old contract).party_named(@party, editing: @id)
      and saved.action == unicode.trim(@action)
      and every round: Round {
        saved.records.get(round) == (old contract).record(result, round)
      }
  }

  // It counts from an event that was already there only if that event was chosen.
  claim if succeeds and contract.duty(result)?.trigger is some(:event(event)) {
    if (old contract.events).has(event) { @trigger == Trigger.event(event) }
  }

  // Its trigger is the one that was chosen, or else a new event, which has no date.
  claim if succeeds and contract.duty(result) is some(saved) {
    if @trigger is some(chosen) {
      saved.trigger == chosen
    } else {
      saved.trigger is :event(made)
        and not (old contract.events).has(made)
        and contract.events.get(made) is some(event)
        and event.name == unicode.trim(@event_name)
        and event.date is none
    }
  }

  // It replaces only the duty that was being edited, and leaves the rest of the contract alone.
  claim if succeeds {
    if @id is some(id) { result == id } else { (old contract).duty(result) is none }
  }

  claim if fails {
    identical(contract, old contract)
  } else {
    has_same_details(old contract, contract)
      and (every id, event in old contract.events { contract.events.get(id) == event })
      and every id: DutyId { id == result or contract.duty(id) == (old contract).duty(id) }
  }

  // It's refused only for something that has gone, for a new event with an old one's name, for a
  // circle, whose duties are named, or for records that would move, which are named too.
  claim if not @fits(old contract) {
    fails :missing
  } else if @trigger is none and (old contract).event_named(@event_name) is some(named) {
    fails :name_taken(taken) and taken == named
  } else if @id is some(id)
      and @trigger is some(chosen)
      and (old contract.duties).objection(id, chosen) is some(objection) {
    fails :circular(circle) and objection == :circular(circle)
  } else if @id is some(id) and (old contract).objection(id, @trigger) is some(objection) {
    fails :moves_records(held) and objection == :moves_records(held)
  } else {
    succeeds
  }

  allowance = @allowance() else panic("a draft is saved only once it has no gaps")

  // This comes first, so that a duty that's refused doesn't leave its new event behind.
  is_removed = @id is some(id) and contract.duty(id) is none
  if is_removed or @clause >= contract.clauses.size { fail Refusal.missing }

  // The form asks about this, but another tab may have added the event since.
  if @namesake(contract) is some(taken) { fail Refusal.name_taken(taken) }

  // Records may hold a duty back from a new event, which mustn't be left behind either.
  if @trigger is none and @id is some(id) and contract.objection(id, none) is some(refusal) {
    fail refusal
  }

  trigger =
    @trigger else Trigger.event(contract.add_event(Event { name: unicode.trim(@event_name) }))
  duty = Duty {
    party: contract.party_named(@party, editing: @id),
    action: unicode.trim(@action),
    trigger,
    allowance,
    on_day_off: @on_day_off,
    clause: @clause,
    marks: @marks,
  }

  id = @id else return contract.add_duty(duty)
  prove every made: EventId {
    if @trigger is none and trigger == :event(made) { contract.objection(id, trigger) is none }
  } by {
    new_event_is_as_foreseen(old contract, contract, made, id)
  }

  contract.change_duty(id, duty)
  id
}

// Whether the contract still has the draft's clause, its trigger and the duty that it's an edit of.
spec fn Draft.fits(self, contract: Contract) -> Bool {
  @clause < contract.clauses.size
    and (if @trigger is some(chosen) { contract.has_trigger(chosen) })
    and (if @id is some(id) { contract.duties.all.has(id) })
}
