// The lists as plain text, to paste into an email. They don't count down from today, since they may
// be read on any day.
import ./contract { Contract }
import ./quoting { Outline }
import ./schedule { Entry }
import ./wording

pub fn status(contract: Contract, entry: Entry) -> Text {
  // Open or closed, a moved entry says so.
  claim wording.tells_of_move(result, entry.timing)

  was_due = if entry.timing is :dated(_, due, move) {
    ", was due {wording.deadline(due, move)}"
  } else {
    ""
  }

  match entry.record() {
    none => wording.timing(contract, entry.timing)
    some(:done(day)) => "Done {wording.date(day)}{was_due}"
    some(:not_needed) => "Not needed{was_due}"
  }
}

pub fn write(contract: Contract) -> Text {
  outline = Outline(contract.clauses)
  var text = "{contract.title}\n"
  for party in contract.parties() {
    text.add("\n{party} must:\n")
    for entry in schedule.entries_for(contract, party) {
      text.add("\n- {wording.action(entry)}\n  {status(contract, entry)}\n")
      text.add("  {wording.rule(contract, entry.duty)}\n  {wording.quotation(outline, entry)}\n")
    }
  }

  text
}
