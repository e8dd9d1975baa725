// A duty that's being marked, and may be only half filled in.
import unicode
import ./allowance { Allowance, Count, Unit }
import ./calendar { Direction }
import ./contract { Contract, Event }
import ./duties { Duty, DutyId, Refusal, Trigger }
import ./limits { Limit }
import ./marks { Mark, Pen, Span }
import ./schedule { Timing }

pub data Draft {
  // This is none for a new duty.
  id: DutyId? = none,
  clause: Size,
  party: Text = "",
  action: Text = "",
  count: Count? = none,
  unit: Unit = :working_days,
  direction: Direction? = none,
  // A direction that was read from a limit's words goes with them, but one that was chosen stays.
  is_direction_read: Bool = false,
  // With no trigger, the duty counts from the event called `event_name`, which is made if need be.
  trigger: Trigger? = none,
  event_name: Text = "",
  marks: List<Mark> = [],
}

pub fn Draft.of(id: DutyId, duty: Duty, words: [Text]) -> Draft {
  claim result.direction == duty.allowance.direction

  Duty { party, action, trigger, clause, marks, .. } = duty
  Allowance { count, unit, direction } = duty.allowance

  // In a backup that was edited by hand, a highlight may run past the end of its clause.
  limit = marks.first_where(mark => mark.pen == :allowance and mark.span.last < words.size)
  is_direction_read =
    limit is some(mark) and limits.find_in(words, mark.span)?.direction == direction
  Draft { id, clause, party, action, count, unit, direction, is_direction_read, trigger, marks }
}

pub fn Draft.erase(edit self, pen: Pen) { @marks.retain(mark => mark.pen != pen) }

// Highlights some of the clause's words, and fills in the part of the duty that they give.
pub fn Draft.mark(edit self, pen: Pen, span: Span, words: [Text]) {
  @erase(pen)
  @marks.push(Mark { pen, span })
  marked = words[span.first..=span.last]
  match pen {
    :party => @party = name_from(marked)
    :action => @action = name_from(marked)
    :allowance => @read_allowance(limits.find_in(words, span))
    // Words can't say which duty they mean, so one that has been chosen stays.
    :trigger => if @trigger?.duty() is none { (@trigger, @event_name) = (none, name_from(marked)) }
  }
}

// Highlights more of the action, which may stand apart from the rest of it.
pub fn Draft.extend_action(edit self, span: Span, words: [Text]) {
  @marks.push(Mark { pen: :action, span })
  var marked = List<Text>()
  for position, word in words {
    if marks.pen_at(@marks, position) == :action { marked.push(word) }
  }

  @action = name_from(marked)
}

fn Draft.read_allowance(edit self, limit: Limit?) {
  // The direction is this limit's or else the reader's. It's never left over from another limit.
  claim @direction == (limit?.direction else (old self).chosen_direction())
  claim @chosen_direction() is none or @chosen_direction() == (old self).chosen_direction()

  (@count, @unit) = (limit?.count, limit?.unit else @unit)
  if limit?.direction is not none or @is_direction_read {
    (@direction, @is_direction_read) = (limit?.direction, true)
  }
}

spec fn Draft.chosen_direction(self) -> Direction? {
  if @is_direction_read { none } else { @direction }
}

pub fn Draft.choose_direction(edit self, direction: Direction?) {
  (@direction, @is_direction_read) = (direction, false)
}

// Turns words such as "the final report," into "Final report".
fn name_from(words: [Text]) -> Text {
  has_article = words.size > 1 and limits.plain(words[0]) == "the"
  var name = ""
  for char in words[if has_article { 1 } else { 0 }..].join(" ").chars {
    name.push_char(if name.is_empty() { unicode.upper_char(char) } else { char })
  }

  if name.bytes.last() is some('.' | ',' | ';' | ':') { name.truncate(name.size - 1) }
  name
}

fn Draft.allowance(self) -> Allowance? {
  Allowance { count: try @count, unit: @unit, direction: try @direction }
}

// The parts that still have to be filled in.
pub fn Draft.gaps(self) -> List<Text> {
  claim if @direction is none { not result.is_empty() }

  var gaps = List<Text>()
  if unicode.trim(@party).is_empty() { gaps.push("who") }
  if unicode.trim(@action).is_empty() { gaps.push("what") }
  if @count is none { gaps.push("how long") }
  if @direction is none { gaps.push("before or after") }
  if @trigger is none and unicode.trim(@event_name).is_empty() { gaps.push("from when") }
  gaps
}

// The trigger, unless it's an event that has yet to be made.
pub fn Draft.known_trigger(self, contract: Contract) -> Trigger? {
  @trigger else Trigger.event(try contract.event_named(@event_name))
}

// The timing that the duty would have if it were saved now. It fails as saving would, and is none
// while there's no allowance or the event is a new one.
pub fn Draft.preview(self, contract: Contract) -> Timing? {
  claim if succeeds and @direction is none { result is none }

  trigger = try @known_trigger(contract)
  if @id is some(id) and contract.duties.objection(id, trigger) is some(refusal) { fail refusal }
  if trigger.duty() is some(parent) and contract.duty(parent) is none { fail Refusal.missing }
  schedule.timing_of(contract, trigger, try @allowance())
}

pub fn Draft.save(self, edit contract: Contract) {
  claim before Contract.add_duty(_, saved) { saved.allowance.direction == @direction }
  claim before Contract.change_duty(_, _, saved) { saved.allowance.direction == @direction }

  allowance = @allowance() else panic("a draft is saved only once it has no gaps")
  trigger = @known_trigger(contract)
    else Trigger.event(contract.add_event(Event { name: unicode.trim(@event_name) }))
  duty = Duty {
    party: contract.party_named(@party, editing: @id),
    action: unicode.trim(@action),
    trigger,
    allowance,
    clause: @clause,
    marks: @marks,
  }

  if @id is some(id) {
    contract.change_duty(id, Duty { ..duty, done_on: contract.duty(id)?.done_on })
  } else {
    _ = contract.add_duty(duty)
  }
}
