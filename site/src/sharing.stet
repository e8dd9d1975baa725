// The ways in which a contract leaves the page, and comes back from a backup.
import browser
import json
import time
import widgets/toasts
import ./desk
import ./rules/contract { Contract }
import ./rules/icalendar
import ./rules/report
import ./rules/wording

// A backup may have been made in any time zone, and none is further ahead of UTC than this.
const furthest_ahead = 14h

pub fn download_calendar(contract: Contract) {
  dated = icalendar.deadlines(contract).size
  if dated == 0 {
    return toasts.show("No open duty has a date yet, so there's nothing for a calendar.")
  }

  Files.download(File([icalendar.write(contract, Clock.now())], "{contract.title}.ics"))
  undated = contract.entry_keys().count(((id, round)) => contract.record(id, round) is none) - dated
  rest = if undated == 0 { "" } else { ", and leaves out {undated} with no date yet" }
  toasts.show("The file has {dated.with_noun("deadline", "deadlines")}{rest}.")
}

pub action copy_lists(contract: Contract) {
  skip if running

  if await Clipboard.write(report.write(contract)) {
    toasts.show("The lists are copied.", kind: :success)
  } else {
    toasts.show("This browser wouldn't copy the lists.", kind: :error)
  }
}

pub fn download_backup(contract: Contract) {
  Files.download(File([json.encode(contract)], "{contract.title}.json"))
}

pub fn download_unreadable() {
  Files.download(File([desk.unreadable.join("\n")], "Unreadable contracts.txt"))
}

// A backup is always added as another contract, so it can't overwrite newer work. Reading it checks
// the claims on Contract and Duties, and so turns away a file that has a circle in it.
pub action open_backup(file: File) {
  queue if running

  text = (await Files.read_text(file)) else ""
  match json.try_decode<Contract>(text) {
    some(contract) if not contract.has_spent_counter() => add_backup(contract)
    else => toasts.show("That file isn't a backup from this page, or it's damaged.", kind: :error)
  }
}

fn add_backup(take contract: Contract) {
  reopened = contract.reopen_after(time.date(Clock.now() + furthest_ahead))
  desk.add(contract)
  if reopened.is_empty() { return }
  names = wording.entries(contract, reopened)
  message = "This backup has done dates that haven't come yet. They're left out for {names}."
  toasts.show(message, kind: :warning, duration: 0s)
}
