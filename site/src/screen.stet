// What this tab is showing of the open contract. None of it is saved.
import locale
import time { Date }
import ./rules/clauses { Clause }
import ./rules/contract { Contract }
import ./rules/draft { Draft }
import ./rules/duties { Duty, DutyId, EventId, Refusal }
import ./rules/rounds { Round }

pub type Form =
  | duty(Draft)
  | event(EventId?)
  | round(EventId, Round?)
  | done(DutyId, Round)
  | details

pub var form: Form? = none

// Why the form's latest change wasn't made.
pub var refusal: Refusal? = none

pub fn open_form(wanted: Form) { (@form, @refusal) = (wanted, none) }
pub fn close_form() { @form = none }
pub fn show_refusal(reason: Refusal) { @refusal = reason }
pub fn clear_refusal() { @refusal = none }

pub fn edit_duty(id: DutyId, duty: Duty, clause: Clause) {
  open_form(:duty(Draft.of(id, duty, clause.words())))
}

// A round has a form of its own only if its date isn't worked out from the event's.
pub fn enter_date(contract: Contract, id: EventId, round: Round) {
  has_own_date = contract.events.get(id)?.repeats_as_it_happens() == true
  open_form(if has_own_date { :round(id, round) } else { :event(id) })
}

pub fn reset() { (@form, @chosen) = (none, :contract) }

pub table Section | label: Str {
  contract        | "Contract"
  duties          | "Duties"
  timeline        | "Timeline"
  events          | "Events"
  holidays        | "Holidays"
}

const narrow_window = "(width < 56rem)"

pub var is_narrow = Window.matches_media(narrow_window)
var chosen = Section.contract

// A wide window always shows the contract, and so has no tab for it.
pub live sections = Section.all.filter(it => @is_narrow or it != :contract)
pub live section = if @sections.has(@chosen) { @chosen } else { :duties }

pub fn show(wanted: Section) { @chosen = wanted }

task follow_the_width {
  loop {
    await Window.wait_for(["resize"])
    @is_narrow = Window.matches_media(narrow_window)
  }
}

pub fn show_clause(position: Size) {
  if @is_narrow { show(:contract) }
  Window.scroll_to("clause-{position}")
  Window.focus("clause-{position}")
}

pub var today = local_today()

fn local_today() -> Date {
  now = Clock.now()
  locale.local_date(now) else time.date(now)
}

// The page may be left open overnight.
task follow_the_date {
  loop {
    await sleep(1m)
    @today = local_today()
  }
}
