// What this tab is showing of the open contract. None of it is saved.
import locale
import time { Date }
import ./rules/draft { Draft }
import ./rules/duties { Duty, DutyId, EventId, Refusal }

pub type Form = duty(Draft) | event(EventId?) | done(DutyId)

pub var form: Form? = none

// Why the form's latest change wasn't made.
pub var refusal: Refusal? = none

pub fn open_form(wanted: Form) { (@form, @refusal) = (wanted, none) }
pub fn edit_duty(id: DutyId, duty: Duty) { open_form(:duty(Draft.of(id, duty))) }
pub fn close_form() { @form = none }
pub fn show_refusal(reason: Refusal) { @refusal = reason }
pub fn clear_refusal() { @refusal = none }

pub fn reset() { @form = none }

pub fn show_clause(position: Size) {
  Window.scroll_to("clause-{position}")
  Window.focus("clause-{position}")
}

pub var today = local_today()

fn local_today() -> Date {
  now = Clock.now()
  locale.local_date(now) else time.date(now)
}

// The page may be left open overnight.
task follow_the_date {
  loop {
    await sleep(1m)
    @today = local_today()
  }
}
