// Dates, triggers and refusals in plain English.
import time { Date }
import ./allowance { Allowance }
import ./calendar { Holidays }
import ./citing
import ./contract { Contract }
import ./duties { Duty, DutyId, Refusal, Trigger }
import ./moving { Move }
import ./quoting { Outline }
import ./rounds { Repeat, Round, Schedule }
import ./schedule { Entry, Standing, Timing }
import ./marks

pub const weekday_names: [Str; 7] = ["Mon", "Tue", "Wed", "Thu", "Fri", "Sat", "Sun"]

pub fn weekday(day: Date) -> Str { weekday_names[day.weekday() - 1] }
pub fn month(day: Date) -> Str { time.month_names[day.month - 1].first_bytes(3) }

// The month is always a word, so that nobody can take it for the day.
pub fn date(day: Date) -> Text { "{weekday(day)} {day.day} {month(day)} {day.year}" }

pub fn countdown(due: Date, today: Date) -> Text {
  match time.days_between(today, due) {
    0 => "Due today"
    1 => "Due tomorrow"
    days if days > 0 => "In {days.with_noun("day", "days")}"
    days => "{(-days).with_noun("day", "days")} overdue"
  }
}

// This names a duty by its clause and its action, since one clause may have several.
pub fn citation(contract: Contract, id: DutyId) -> Text {
  claim if contract.duty(id) is some(cited) {
    result.contains(cited.action)
      and result.contains(citing.name_of(contract.clauses, cited.clause))
  }

  duty = contract.duty(id) else return "a duty that has been removed"
  "“{duty.action}” ({citing.name_of(contract.clauses, duty.clause)})"
}

// Such as "round 2 of 12", for the middle of a sentence.
pub fn round_name(round: Round, rounds: Round) -> Text { "round {round} of {rounds}" }

// The same with a capital, to stand by itself.
pub fn round_title(round: Round, rounds: Round) -> Text {
  name = round_name(round, rounds)
  "{name[..1].upper_ascii()}{name[1..]}"
}

// The words that follow a name to say which round is meant. There are none if it doesn't repeat.
pub fn round_suffix(round: Round, rounds: Round?) -> Text {
  if rounds is some(total) { ", {round_name(round, total)}" } else { "" }
}

pub fn action(entry: Entry) -> Text {
  "{entry.duty.action}{round_suffix(entry.round, entry.rounds)}"
}

pub fn quotation(outline: Outline, entry: Entry) -> Text {
  // An export has all that the screen quotes, and says which clause it's from.
  claim result.starts_with("“{marks.plain_text(outline.quote(entry.duty.clause))}”")
  claim result.contains(citing.name_of(outline.clauses, entry.duty.clause))

  words = marks.plain_text(outline.quote(entry.duty.clause))
  "“{words}” ({citing.name_of(outline.clauses, entry.duty.clause)})"
}

pub fn trigger(contract: Contract, cause: Trigger) -> Text {
  match cause {
    :event(id) => contract.events.get(id)?.name else "an event that has been removed"
    :done(id) => "{citation(contract, id)} is done"
    :due(id) => "{citation(contract, id)} is due"
  }
}

pub fn rule(contract: Contract, duty: Duty) -> Text {
  "{duty.allowance.phrase()} {trigger(contract, duty.trigger)}"
}

pub fn repeat(how: Repeat) -> Text {
  pace = match how {
    :as_it_happens(_) => "As it happens"
    :scheduled(Schedule { interval, period, at_month_ends, .. }) => {
      length = if interval == 1 { Text(period.singular) } else { "{interval} {period.name}" }
      "Every {length}{if at_month_ends { ", at month end" } else { "" }}"
    }
  }

  "{pace}, {how.rounds().with_noun("round", "rounds")}"
}

// What's said beside a deadline that was moved off a day off, or that couldn't be.
pub fn move_note(move: Move) -> Text? {
  match move {
    :unmoved => none
    :moved_from(landed) => "moved from {date(landed)}"
    :held => "not moved, as that would take it past its trigger"
  }
}

pub fn deadline(due: Date, move: Move) -> Text {
  if move_note(move) is some(note) { "{date(due)}, {note}" } else { date(due) }
}

// Whether these words say which day the deadline was moved from, if it was.
pub spec fn tells_of_move(words: Str, found: Timing) -> Bool {
  if found is :dated(_, _, :moved_from(landed)) { words.contains("moved from {date(landed)}") }
}

pub fn waiting_for(event_name: Str) -> Text { "Waiting for the date of {event_name}" }

pub fn timing(contract: Contract, found: Timing) -> Text {
  claim tells_of_move(result, found)

  match found {
    :dated(_, due, move) => "Due {deadline(due, move)}"
    :waiting(:event(id)) => waiting_for(trigger(contract, :event(id)))
    :waiting(cause) => "Waiting until {trigger(contract, cause)}"
    :off_calendar => "No date, because the count runs off the calendar"
  }
}

pub fn standing(contract: Contract, entry: Entry, today: Date) -> Text {
  if not entry.is_needed() { return "Not needed" }
  match (entry.done_on(), entry.timing.due()) {
    (some(done), some(due)) if done > due =>
      "Done {date(done)}, {time.days_between(due, done).with_noun("day", "days")} late"
    (some(done), _) => "Done {date(done)}"
    (none, some(due)) => countdown(due, today)
    (none, none) => timing(contract, entry.timing)
  }
}

table tally_word(counted: Standing) -> Str {
  :overdue        => "overdue"
  :soon or :later => "to come"
  :undated        => "waiting"
  :done           => "done"
  :not_needed     => "not needed"
}

pub fn tally(entries: [Entry], today: Date) -> Text {
  var counts = Map<Text, Int>()
  for entry in entries {
    counts.get_or_insert(tally_word(entry.standing(today)), 0) += 1
  }

  counts.map((word, count) => "{count} {word}").join(" · ")
}

// The warning for a deadline that has been left on a weekend or a holiday.
pub fn day_off(due: Date, holidays: Holidays) -> Text {
  day_before = Allowance { count: 1, unit: :working_days, direction: :before }
  safe = day_before.deadline(due, holidays) else return "Not a working day."
  "Not a working day. The last one before it is {date(safe)}."
}

const how_to_clear = "A record is a done date or “not needed”, and has to be taken back first."

pub fn refusal(contract: Contract, reason: Refusal) -> Text {
  // Every duty on a circle is cited, and so has its clause named.
  claim if reason is :circular(named) | :needed_by(named) {
    every id in named { result.contains(citation(contract, id)) }
  }

  match reason {
    :circular(circle) => circle_of(circle.map(id => citation(contract, id)))
    :needed_by(followers) => {
      names = followers.map(id => citation(contract, id)).join(" and ")
      "This can't be removed, because it's the trigger of {names}."
    }
    :name_taken(id) => "Say whether you mean the event “{trigger(contract, :event(id))}”."
    :drops_records(keys) =>
      "This would drop a round that has a record: {entries(contract, keys)}. {how_to_clear}"
    :moves_records(keys) =>
      "This would move records to another event's rounds: {entries(contract, keys)}. {how_to_clear}"
    :rounds_changed => "This event's rounds have changed, perhaps in another tab."
    :missing => "Something that this needs has been removed, perhaps in another tab."
  }
}

// Cites each of these duties once, with its rounds.
pub fn entries(contract: Contract, keys: [(DutyId, Round)]) -> Text {
  var rounds = Map<DutyId, List<Text>>()
  for (id, round) in keys { rounds.get_or_insert(id, []).push("{round}") }
  rounds
    .map((id, numbers) => {
      if contract.rounds(:due(id)) is none { return citation(contract, id) }
      [.., last] = numbers else panic("a duty is here only for one of its rounds")
      others = numbers[..numbers.size - 1].join(", ")
      "{citation(contract, id)} in {if others.is_empty() { "round" } else { "rounds {others} and" }} {last}"
    })
    .join(", and ")
}

// The last of the names is the duty that was being changed.
fn circle_of(names: [Text]) -> Text {
  changed = names.last() else panic("a circle has at least one duty")
  path = if names.size == 1 { "itself" } else { names.join(", which waits for ") }
  "Circular triggers are refused: {changed} would wait for {path}."
}

test "a countdown reads naturally on each side of today" {
  today = Date { year: 2027, month: 3, day: 10 }
  expect date(today) == "Wed 10 Mar 2027"
  expect [8, 9, 10, 11, 12].map(day => countdown(today.with_day(day), today))
    == ["2 days overdue", "1 day overdue", "Due today", "Due tomorrow", "In 2 days"]
}
