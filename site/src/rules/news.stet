// Says what a change did to the deadlines, since one date can move a whole chain out of sight.
import ./contract { Contract }
import ./schedule
import ./wording

const most_named = 2

pub fn between(before: Contract, after: Contract) -> Text? {
  var sentences = List<Text>()
  for id, duty in after.duties.all {
    if before.duty(id) is none { continue }
    due = schedule.entry_for(after, id).timing.due()
    if due == schedule.entry_for(before, id).timing.due() { continue }
    sentences.push(match due {
      some(day) => "“{duty.action}” is now due {wording.date(day)}."
      none => "“{duty.action}” no longer has a date."
    })
  }

  if sentences.is_empty() { return none }
  if sentences.size > most_named {
    "{sentences.size} deadlines have changed."
  } else {
    sentences.join(" ")
  }
}
