// What this tab is showing of the open contract. None of it is saved.
import ./rules/draft { Draft }
import ./rules/duties { Refusal }

pub type Form = duty(Draft)

pub var form: Form? = none

// Why the form's latest change wasn't made.
pub var refusal: Refusal? = none

pub fn open_form(wanted: Form) { (@form, @refusal) = (wanted, none) }
pub fn close_form() { @form = none }
pub fn show_refusal(reason: Refusal) { @refusal = reason }
pub fn clear_refusal() { @refusal = none }

pub fn reset() { @form = none }
