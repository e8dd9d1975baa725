// Says what a change did to the deadlines, since one date can move a whole chain out of sight.
import ./contract { Contract }
import ./schedule
import ./wording

const most_named = 2

pub fn between(before: Contract, after: Contract) -> Text? {
  var sentences = List<Text>()
  for entry in schedule.all_entries(after) {
    if not before.has_entry(entry.id, entry.round) { continue }
    due = entry.timing.due()
    if due == schedule.entry_for(before, entry.id, entry.round).timing.due() { continue }
    which = entry.rounds.map(total => " ({wording.round_name(entry.round, total)})") else ""
    name = "“{entry.duty.action}”{which}"
    sentences.push(match due {
      some(day) => "{name} is now due {wording.deadline(day, entry.timing.move())}."
      none => "{name} no longer has a date."
    })
  }

  if sentences.is_empty() { return none }
  if sentences.size > most_named {
    "{sentences.size} deadlines have changed."
  } else {
    sentences.join(" ")
  }
}
