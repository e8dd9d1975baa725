// Puts a contract through generated changes, and compares all that comes out of it with a plain
// model. That covers what lies past the proofs: the timeline, the exports' text and backups.
import json
import time { Date }
import ./allowance { Unit }
import ./calendar { Direction }
import ./chains
import ./contract { Contract, Event }
import ./draft { Draft }
import ./duties { DutyId, EventId, Record, Refusal, Trigger }
import ./event_draft { EventDraft }
import ./folding
import ./helpers { day }
import ./icalendar
import ./moving { OnDayOff }
import ./report
import ./rounds { Round, RoundChange }
import ./schedule
import ./wording

// With so few values, steps often name the same duty or the same day.
type Pick = Int where 0 <= it <= 3
type Offset = Int where 0 <= it <= 9
type Link = event | done | due

data Terms {
  clause: Pick,
  link: Link,
  target: Pick,
  count: Pick,
  skips_days_off: Bool,
  direction: Direction,
  on_day_off: OnDayOff,
}

type Pace = once | weekly(later_rounds: Pick) | as_it_happens

type Step =
  | mark(Terms)
  | change(Pick, Terms)
  | remove(Pick)
  | finish(Pick, round: Pick, Offset?)
  | need(Pick, round: Pick, Bool)
  | date(Pick, Offset?)
  | repeat(Pick, Pace)
  | add_round(Pick, Offset?)
  | date_round(Pick, round: Pick, Offset?)
  | remove_round(Pick)
  | holiday(Offset)
  | no_holiday(Offset)

type Steps = List<Step> where it.size <= 24

data Row { name: Text, terms: Terms, trigger: Trigger, records: Map<Round, Record> }

// An event, with the date of each of its rounds.
data Happening { pace: Pace = :once, dates: List<Date?> = [none] }

data Model {
  events: Map<EventId, Happening> = Map(),
  rows: Map<DutyId, Row> = Map(),
  holidays: List<Date> = [],
  calendar_ids: Map<Text, (DutyId, Round, Pick?)> = Map(),
}

fn march(offset: Offset) -> Date { day("2027-03-01").with_day(offset + 1) }
fn event_at(pick: Pick) -> EventId { EventId(1 + pick % 2) }

fn Terms.party(self) -> Text {
  if @clause < 2 { "Ann" } else { "Bo" }
}

fn Model.duty_at(self, pick: Pick) -> DutyId? {
  if @rows.size == 0 { none } else { @rows.keys()[pick % @rows.size] }
}

fn Model.event(self, id: EventId) -> Happening { @events.get(id) else Happening {} }

fn Model.record(self, id: DutyId, round: Round) -> Record? {
  (try @rows.get(id)).records.get(round)
}

fn Model.is_off(self, date: Date) -> Bool { date.weekday() > 5 or @holidays.has(date) }

fn Model.due(self, id: DutyId, round: Round) -> Date? { (try @deadline(id, round)).0 }

// A deadline, and the words that follow it.
fn Model.deadline(self, id: DutyId, round: Round) -> (Date, Text)? {
  row = try @rows.get(id)
  start = try match row.trigger {
    :event(event) => @event(event).dates[round - 1]
    :done(parent) => if @record(parent, round) is some(:done(on)) { on } else { none }
    :due(parent) => @due(parent, round)
  }

  var date = start
  for _ in 0..row.terms.count {
    loop {
      date = try date.plus_days(if row.terms.direction == :after { 1 } else { -1 })
      if not row.terms.skips_days_off or not @is_off(date) { break }
    }
  }

  if row.terms.on_day_off == :leave or not @is_off(date) { return (date, "") }
  var moved = date
  while @is_off(moved) {
    if moved == start and row.terms.count > 0 {
      return (date, ", not moved, as that would take it past its trigger")
    }

    moved = try moved.plus_days(if row.terms.on_day_off == :next { 1 } else { -1 })
  }

  (moved, ", moved from {wording.date(date)}")
}

fn Model.when(self, id: DutyId, round: Round) -> Text? {
  (due, words) = try @deadline(id, round)
  "{wording.date(due)}{words}"
}

// This trigger, and all those above it. The last is an event.
fn Model.way_up(self, trigger: Trigger) -> List<Trigger> {
  if trigger is :done(id) | :due(id) and @rows.get(id) is some(row) {
    [trigger] + @way_up(row.trigger)
  } else {
    [trigger]
  }
}

fn Model.top(self, trigger: Trigger) -> EventId {
  some(:event(id)) = @way_up(trigger).last() else panic("a chain has no event")
  id
}

fn Model.repeats(self, id: EventId) -> Bool { @event(id).pace != :once }
fn Model.rounds(self, id: DutyId) -> Round { @event(@top(:due(id))).dates.size }

fn Model.entries(self) -> List<(DutyId, Round)> {
  var entries = List<(DutyId, Round)>()
  for id, _ in @rows {
    for round in 1..=@rounds(id) { entries.push((id, round)) }
  }

  entries
}

fn Model.recorded(self) -> List<(DutyId, Round)> {
  @entries().filter(((id, round)) => @record(id, round) is not none)
}

// The rounds and deadlines of a duty's open entries, soonest first.
fn Model.deadlines(self, id: DutyId) -> List<(Date, Round)> {
  open = @entries().filter(((it, round)) => it == id and @record(id, round) is none)
  open.filter_map(((_, round)) => (try @due(id, round), round)).sorted()
}

fn Model.title(self, id: DutyId, round: Round) -> Text {
  name = @rows.get(id)?.name else panic("there's no such duty")
  if @repeats(@top(:due(id))) { "{name}, round {round} of {@rounds(id)}" } else { name }
}

fn names(trigger: Trigger, id: DutyId?) -> Bool { trigger is :done(it) | :due(it) and it == id }

fn Model.save(edit self, edit contract: Contract, id: DutyId?, terms: Terms, name: Str) {
  trigger: Trigger = match (terms.link, @duty_at(terms.target)) {
    (:done, some(parent)) => :done(parent)
    (:due, some(parent)) => :due(parent)
    else => :event(event_at(terms.target))
  }

  Terms { clause, count, direction, on_day_off, .. } = terms
  unit: Unit = if terms.skips_days_off { :working_days } else { :days }
  party = terms.party()
  draft = Draft { id, clause, party, action: name, count, unit, direction, on_day_off, trigger }
  if @way_up(trigger).any(above => names(above, id)) {
    expect draft.preview(contract) fails :circular(_)
    expect draft.save(edit contract) fails :circular(_)
    return
  }

  if id is some(moved) {
    (from, to) = (@top(:due(moved)), @top(trigger))
    held = @recorded().filter(((it, _)) => @way_up(:due(it)).any(above => names(above, moved)))
    if from != to and (@repeats(from) or @repeats(to)) and not held.is_empty() {
      expect draft.preview(contract) fails Refusal.moves_records(held)
      expect draft.save(edit contract) fails Refusal.moves_records(held)
      return
    }
  }

  promised = draft.preview(contract)
  saved = draft.save(edit contract)
  @rows[saved] = Row { name, terms, trigger, records: @rows.get(saved)?.records else Map() }
  expect promised is some(preview) and preview.timing.due() == @due(saved, preview.round)
  if promised is some(preview) and @when(saved, preview.round) is some(when) {
    expect wording.timing(contract, preview.timing) == "Due {when}"
  }

  if @deadlines(saved).first() is some((_, next)) { expect promised?.round == next }
}

// Saves an event's form with this first date and pace.
fn Model.plan(edit self, edit contract: Contract, id: EventId, date: Date?, pace: Pace) {
  var draft = EventDraft { name: "Event {Int(id)}", date }, dates: List<Date?> = [date]
  match pace {
    :once => {}
    :weekly(later) => {
      draft = EventDraft { ..draft, recurrence: :scheduled, period: :weeks, rounds: later + 1 }
      for week in 1..=later { dates.push(date?.plus_days(week * 7)) }
    }
    :as_it_happens => {
      draft.recurrence = :as_it_happens
      dates.extend(@event(id).dates[1..])
    }
  }

  event = draft.event(saved: contract.events.get(id))
  lost = @lost(id, dates.size)
  if lost.is_empty() {
    contract.change_event(id, event)
    @events[id] = Happening { pace, dates }
  } else {
    expect contract.change_event(id, event) fails Refusal.drops_records(lost)
  }
}

fn Model.lost(self, event: EventId, rounds: Int) -> List<(DutyId, Round)> {
  @recorded().filter(((id, round)) => @top(:due(id)) == event and round > rounds)
}

fn Model.change_round(edit self, edit contract: Contract, id: EventId, change: RoundChange) {
  var event = @event(id)
  match change {
    :add(date) => event.dates.push(date)
    :redate(round, date) => event.dates[round - 1] = date
    :remove(_) => _ = event.dates.pop()
  }

  lost = @lost(id, event.dates.size)
  if event.pace != :as_it_happens or event.dates.is_empty() {
    expect contract.change_round(id, change) fails :rounds_changed
  } else if lost.is_empty() {
    contract.change_round(id, change)
    @events[id] = event
  } else {
    expect contract.change_round(id, change) fails Refusal.drops_records(lost)
  }
}

fn Model.write(edit self, id: DutyId, round: Round, record: Record?) {
  if edit @rows.get(id) is some(row) {
    if record is some(made) {
      row.records[round] = made
    } else {
      _ = row.records.swap_remove(round)
    }
  }
}

fn Model.apply(edit self, edit contract: Contract, step: Step, name: Str) {
  match step {
    :mark(terms) => @save(edit contract, none, terms, name)
    :change(pick, terms) => @save(edit contract, @duty_at(pick), terms, name)
    :remove(pick) => {
      id = @duty_at(pick) else return
      if @rows.any((_, row) => names(row.trigger, id)) {
        expect contract.remove_duty(id) fails :needed_by(_)
      } else {
        contract.remove_duty(id)
        @rows.retain((other, _) => other != id)
      }
    }
    :finish(pick, which, offset) => {
      id = @duty_at(pick) else return
      round = 1 + which % @rounds(id)
      contract.set_done(id, round, offset.map(march))
      if offset is not none or @record(id, round) != Record.not_needed {
        @write(id, round, offset.map(it => Record.done(march(it))))
      }
    }
    :need(pick, which, is_needed) => {
      id = @duty_at(pick) else return
      round = 1 + which % @rounds(id)
      contract.set_needed(id, round, is_needed)
      if @record(id, round) is not some(:done(_)) {
        @write(id, round, if is_needed { none } else { :not_needed })
      }
    }
    :date(pick, offset) =>
      @plan(edit contract, event_at(pick), offset.map(march), @event(event_at(pick)).pace)
    :repeat(pick, pace) =>
      @plan(edit contract, event_at(pick), @event(event_at(pick)).dates[0], pace)
    :add_round(pick, offset) =>
      @change_round(edit contract, event_at(pick), :add(offset.map(march)))
    :date_round(pick, which, offset) => {
      round = 1 + which % @event(event_at(pick)).dates.size
      @change_round(edit contract, event_at(pick), :redate(round, offset.map(march)))
    }
    :remove_round(pick) =>
      @change_round(edit contract, event_at(pick), :remove(@event(event_at(pick)).dates.size))
    :holiday(offset) => {
      contract.holidays[march(offset)] = "Fair"
      @holidays.push(march(offset))
    }
    :no_holiday(offset) => {
      contract.holidays.retain((other, _) => other != march(offset))
      @holidays.retain(other => other != march(offset))
    }
  }
}

// Each duty is drawn once, under its own event, and below the duty that triggers it.
fn Model.check_timeline(self, contract: Contract) {
  var drawn = List<DutyId>()
  for chain in chains.all(contract) {
    open = chain.entries.flat_map(entry => @deadlines(entry.id))
    expect chain.round == (open.min().map(soonest => soonest.1) else 1)
    expect chain.start() == @event(chain.id).dates[chain.round - 1]
    for entry in chain.entries {
      expect not drawn.has(entry.id) and entry.timing.due() == @due(entry.id, chain.round)
      way = @way_up(:due(entry.id))
      expect way.last() == Trigger.event(chain.id)
      expect way.size == 2 or drawn.any(id => names(way[1], id))
      drawn.push(entry.id)
    }
  }

  expect drawn.size == @rows.size
}

fn Model.check_copied_lists(self, contract: Contract) {
  text = report.write(contract)
  lines = text.lines()
  expect lines.count(line => line.starts_with("- ")) == @entries().size
  for (id, round) in @entries() {
    row = @rows.get(id) else panic("there's no such duty")
    at = lines.find("- {@title(id, round)}") else panic("a duty isn't listed")
    expect lines[..at].last_where(it => it.ends_with(" must:")) == "{row.terms.party()} must:"
    expect lines[at + 3] == "  “Do w{row.terms.clause}.” (clause {row.terms.clause + 1})"
    was_due = @when(id, round).map(when => ", was due {when}") else ""
    expect match (@record(id, round), @when(id, round)) {
      (some(:not_needed), _) => lines[at + 1] == "  Not needed{was_due}"
      (some(:done(done)), _) => lines[at + 1] == "  Done {wording.date(done)}{was_due}"
      (none, some(when)) => lines[at + 1] == "  Due {when}"
      (none, none) => lines[at + 1].starts_with("  Waiting ")
    }
  }
}

fn Model.check_calendar(self, contract: Contract) {
  var expected = List<Text>()
  for (id, round) in @entries() {
    if @rows.get(id) is some(row)
        and @record(id, round) is none
        and @deadline(id, round) is some((due, words)) {
      expected.push("DTSTART;VALUE=DATE:{due.year * 10_000 + due.month * 100 + due.day}")
      expected.push("SUMMARY:{row.terms.party()}: {@title(id, round)} (Test)".replace(",", `\,`))
      if not words.is_empty() {
        expected.push("DESCRIPTION:Due {wording.date(due)}{words}".replace(",", `\,`))
      }
    }
  }

  file = icalendar.write(contract, Clock.now()).replace("\r\n ", "")
  found = file.lines()
    .filter(line => ["DTSTART", "SUMMARY", "DESCRIPTION:Due"].any(it => line.starts_with(it)))
    .map(line => line.cut_text(`\n`).0)
  expect found.join("\n") == expected.join("\n")
}

// An entry keeps its calendar id through every change, and no other entry ever has it.
fn Model.check_calendar_ids(edit self, contract: Contract) {
  ids = icalendar.write(contract, Clock.now())
    .lines()
    .filter(line => line.starts_with("UID:"))
    .map(line => Text(line))
  open =
    @entries().filter(((id, round)) => @record(id, round) is none and @due(id, round) is not none)
  expect ids.size == open.size
  for at, (id, round) in open {
    // An id has always gone with the clause too, which these steps can change but the page can't.
    key = (id, round, @rows.get(id)?.terms.clause)
    expect @calendar_ids.get_or_insert(ids[at], key) == key
    expect @calendar_ids.count((_, other) => other == key) == 1
  }
}

fn Model.check_folding(self, contract: Contract, today: Date) {
  for id, row in @rows {
    dated = @deadlines(id)
    var wanted = dated.filter(((due, _)) => time.days_between(today, due) <= 7).map(it => it.1)
    open =
      @entries().filter(((it, round)) => it == id and @record(id, round) is none).map(it => it.1)
    if dated.get(wanted.size) is some((_, next)) {
      wanted.push(next)
    } else if open.first_where(round => @due(id, round) is none) is some(waiting) {
      wanted.push(waiting)
    } else if open.is_empty() {
      wanted.push(@rounds(id))
    }

    list = schedule.entries_for(contract, row.terms.party())
    expect folding.shown(list, Set(), today).filter(it => it.id == id).map(it => it.round) == wanted
    expect (folding.folds(list, today).get(id)?.hidden else 0) == @rounds(id) - wanted.size
  }
}

test "the preview, the screen, the timeline, the exports and a backup agree with a plain model" (
  paces: [Pace; 2],
  first: [Terms; 3],
  steps: Steps,
  today: Offset,
) {
  var contract = Contract("Test", "1. Do w0.\n2. Do w1.\n3. Do w2.\n4. Do w3."), model = Model {}
  contract.identify(:numbered(1, 0))
  for number in 1..=2 { _ = contract.add_event(Event { name: "Event {number}" }) }
  model.apply(edit contract, :date(0, 4), "")
  for at, pace in paces { model.apply(edit contract, :repeat(at, pace), "") }
  for at, terms in first { model.apply(edit contract, :mark(terms), "First {at}") }
  for at, step in steps {
    model.check_calendar_ids(contract)
    model.apply(edit contract, step, "Later {at}")
  }

  restored = json.decode<Contract>(json.encode(contract))
  expect restored == contract
  model.check_timeline(restored)
  model.check_copied_lists(restored)
  model.check_calendar(restored)
  model.check_calendar_ids(restored)
  model.check_folding(restored, march(today))
}
