// Puts a contract through generated changes, and compares all that comes out of it with a plain
// model. That covers what lies past the proofs: the timeline, the exports' text and backups.
import json
import time { Date }
import ./calendar { Direction }
import ./chains
import ./contract { Contract, Event }
import ./draft { Draft }
import ./duties { DutyId, EventId, Trigger }
import ./helpers { day }
import ./icalendar
import ./report
import ./wording

// With so few values, steps often name the same duty or the same day.
type Pick = Int where 0 <= it <= 3
type Offset = Int where 0 <= it <= 9
type Link = event | done | due

data Terms { clause: Pick, link: Link, target: Pick, count: Pick, direction: Direction }

type Step =
  | mark(Terms)
  | change(Pick, Terms)
  | remove(Pick)
  | finish(Pick, Offset?)
  | date(Pick, Offset?)
  | holiday(Offset)

type Steps = List<Step> where it.size <= 16

data Row { name: Text, terms: Terms, trigger: Trigger, done_on: Date? }

data Model {
  dates: Map<EventId, Date> = Map(),
  rows: Map<DutyId, Row> = Map(),
  holidays: List<Date> = [],
}

fn march(offset: Offset) -> Date { day("2027-03-01").with_day(offset + 1) }
fn event_at(pick: Pick) -> EventId { EventId(1 + pick % 2) }

fn Terms.party(self) -> Text {
  if @clause < 2 { "Ann" } else { "Bo" }
}

fn Model.duty_at(self, pick: Pick) -> DutyId? {
  if @rows.size == 0 { none } else { @rows.keys()[pick % @rows.size] }
}

fn Model.due(self, id: DutyId) -> Date? {
  row = try @rows.get(id)
  var date = try match row.trigger {
    :event(event) => @dates.get(event)
    :done(parent) => @rows.get(parent)?.done_on
    :due(parent) => @due(parent)
  }

  for _ in 0..row.terms.count {
    loop {
      date = try date.plus_days(if row.terms.direction == :after { 1 } else { -1 })
      if date.weekday() <= 5 and not @holidays.has(date) { break }
    }
  }

  date
}

// This trigger, and all those above it. The last is an event.
fn Model.way_up(self, trigger: Trigger) -> List<Trigger> {
  if trigger is :done(id) | :due(id) and @rows.get(id) is some(row) {
    [trigger] + @way_up(row.trigger)
  } else {
    [trigger]
  }
}

fn names(trigger: Trigger, id: DutyId?) -> Bool { trigger is :done(it) | :due(it) and it == id }

fn Model.save(edit self, edit contract: Contract, id: DutyId?, terms: Terms, name: Str) {
  trigger: Trigger = match (terms.link, @duty_at(terms.target)) {
    (:done, some(parent)) => :done(parent)
    (:due, some(parent)) => :due(parent)
    else => :event(event_at(terms.target))
  }

  Terms { clause, count, direction, .. } = terms
  draft = Draft { id, clause, party: terms.party(), action: name, count, direction, trigger }
  if @way_up(trigger).any(above => names(above, id)) {
    expect draft.preview(contract) fails :circular(_)
    expect draft.save(edit contract) fails :circular(_)
    return
  }

  promised = draft.preview(contract)
  saved = draft.save(edit contract)
  @rows[saved] = Row { name, terms, trigger, done_on: @rows.get(saved)?.done_on }
  expect promised is some(preview) and preview.timing.due() == @due(saved)
}

fn Model.apply(edit self, edit contract: Contract, step: Step, name: Str) {
  match step {
    :mark(terms) => @save(edit contract, none, terms, name)
    :change(pick, terms) => @save(edit contract, @duty_at(pick), terms, name)
    :remove(pick) => {
      id = @duty_at(pick) else return
      if @rows.any((_, row) => names(row.trigger, id)) {
        expect contract.remove_duty(id) fails :needed_by(_)
      } else {
        contract.remove_duty(id)
        @rows.retain((other, _) => other != id)
      }
    }
    :finish(pick, offset) => {
      id = @duty_at(pick) else return
      contract.set_done(id, 1, offset.map(march))
      if edit @rows.get(id) is some(row) { row.done_on = offset.map(march) }
    }
    :date(pick, offset) => {
      id = event_at(pick)
      contract.change_event(id, Event { name: "Event {Int(id)}", date: offset.map(march) })
      if offset is some(known) { @dates[id] = march(known) } else { _ = @dates.swap_remove(id) }
    }
    :holiday(offset) => {
      contract.holidays[march(offset)] = "Fair"
      @holidays.push(march(offset))
    }
  }
}

// Each duty is drawn once, under its own event, and below the duty that triggers it.
fn Model.check_timeline(self, contract: Contract) {
  var drawn = List<DutyId>()
  for chain in chains.all(contract) {
    for entry in chain.entries {
      expect not drawn.has(entry.id) and entry.timing.due() == @due(entry.id)
      way = @way_up(:due(entry.id))
      expect way.last() == Trigger.event(chain.id)
      expect way.size == 2 or drawn.any(id => names(way[1], id))
      drawn.push(entry.id)
    }
  }

  expect drawn.size == @rows.size
}

fn Model.check_copied_lists(self, contract: Contract) {
  text = report.write(contract)
  lines = text.lines()
  expect lines.count(line => line.starts_with("- ")) == @rows.size
  for id, row in @rows {
    at = lines.find("- {row.name}") else panic("a duty isn't listed")
    expect lines[..at].last_where(it => it.ends_with(" must:")) == "{row.terms.party()} must:"
    expect lines[at + 3] == "  “Do w{row.terms.clause}.” (clause {row.terms.clause + 1})"
    expect match (row.done_on, @due(id)) {
      (some(done), _) => lines[at + 1].starts_with("  Done {wording.date(done)}")
      (none, some(due)) => lines[at + 1] == "  Due {wording.date(due)}"
      (none, none) => lines[at + 1].starts_with("  Waiting ")
    }
  }
}

fn Model.check_calendar(self, contract: Contract) {
  var expected = List<Text>()
  for id, row in @rows {
    if row.done_on is none and @due(id) is some(due) {
      expected.push("DTSTART;VALUE=DATE:{due.year * 10_000 + due.month * 100 + due.day}")
      expected.push("SUMMARY:{row.terms.party()}: {row.name} (Test)")
    }
  }

  file = icalendar.write(contract, Clock.now())
  found = file.lines().filter(line => line.starts_with("DTSTART") or line.starts_with("SUMMARY"))
  expect found.join("\n") == expected.join("\n")
}

test "the preview, the timeline, the exports and a backup agree with a plain model" (
  first: [Terms; 3],
  steps: Steps,
) {
  var contract = Contract("Test", "1. Do w0.\n2. Do w1.\n3. Do w2.\n4. Do w3."), model = Model {}
  contract.identify(:numbered(1, 0))
  for number in 1..=2 { _ = contract.add_event(Event { name: "Event {number}" }) }
  model.apply(edit contract, :date(0, 4), "")
  for at, terms in first { model.apply(edit contract, :mark(terms), "First {at}") }
  for at, step in steps { model.apply(edit contract, step, "Later {at}") }

  restored = json.decode<Contract>(json.encode(contract))
  expect restored == contract
  model.check_timeline(restored)
  model.check_copied_lists(restored)
  model.check_calendar(restored)
}
