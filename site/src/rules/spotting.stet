// Points out the time limits that haven't been marked, and drafts a duty for each. A draft is only
// a suggestion, and nothing comes of it until the reader has checked and saved it.
import ./contract { Contract }
import ./draft { Draft }
import ./limits { Limit }
import ./marks { Pen, Span }
import ./tokens { plain }
import ./words { ends_phrase, is_modal, starts_upper }

pub fn unmarked(contract: Contract, clause: Size) -> List<Limit> {
  var left = limits.find_all(contract.clauses[clause].words())

  // An earlier version began some limits at a later word, as it did "twen- ty-eight days".
  dismissed = contract.dismissed
    .filter(it => it.0 == clause)
    .filter_map(it => left.last_where(limit => limit.span.has(it.1))?.span.first)
  left.retain(limit => not dismissed.has(limit.span.first))
  for _, duty in contract.duties.all {
    if duty.clause != clause { continue }

    // A duty accounts for one limit at most. If it was typed in, that's one with the same terms.
    mark = duty.marks.first_where(it => it.pen == :allowance)
    found = left.find_where(limit => match mark {
      some(it) => it.span.overlaps(limit.span)
      none => limit.count == duty.allowance.count
        and limit.unit == duty.allowance.unit
        and (limit.direction is none or limit.direction == duty.allowance.direction)
    })

    if found is some(position) { _ = left.remove(position) }
  }

  left
}

pub fn suggest(contract: Contract, clause: Size, limit: Limit) -> Draft {
  // Only the reader chooses a trigger, or a move off a day off.
  claim result.trigger is none
  claim result.on_day_off == :leave
  claim if limit.may_be_earliest { result.count is none }

  words = contract.clauses[clause].words()
  var draft = Draft { clause }
  for (pen, span) in parts_around(words, limit) {
    if span is some(found) { draft.mark(pen, found, words) }
  }

  // The words around a limit may cast doubt on a number that its own words give.
  draft.count = limit.deadline_count()
  if limit.notice is some(notice) { draft.extend_action(notice, words) }
  draft
}

fn parts_around(words: [Text], limit: Limit) -> List<(Pen, Span?)> {
  sentence = sentence_around(words, limit.span)
  trigger = trigger_after(words[..=sentence.last], limit.span)
  timing = Span.between(start_of_timing(words, limit), trigger?.last else limit.span.last)
  verb = verb_for(words, sentence, limit.span)
  [
    (:party, if verb is some(at) { party_before(words, sentence, at) } else { none }),
    (:action, action_in(words, sentence, verb, timing)),
    (:allowance, limit.span),
    (:trigger, trigger),
  ]
}

fn span_until(first: Size, end: Int) -> Span? {
  if first < end { Span { first, last: end - 1 } } else { none }
}

fn sentence_around(words: [Text], span: Span) -> Span {
  first = (words[..span.first].find_last_where(word => ends_phrase(word)) else -1) + 1
  to_end = words[span.last..].find_where(word => ends_phrase(word))
  Span.between(first, to_end.map(distance => span.last + distance) else (words.size - 1))
}

// A comma may follow it, as in "shall, within 5 days, pay".
fn is_duty_verb(word: Str) -> Bool { is_modal(word) or word is "shall," | "must," }

// The "shall" that a limit belongs to is the nearest before it, or else the first after it.
fn verb_for(words: [Text], sentence: Span, limit: Span) -> Size? {
  before = words[sentence.first..limit.first].find_last_where(word => is_duty_verb(word))
  anywhere = words[sentence.first..=sentence.last].find_where(word => is_duty_verb(word))
  sentence.first + try (before else anywhere)
}

fn party_before(words: [Text], sentence: Span, verb: Size) -> Span? {
  // "Invoices shall be paid" doesn't say who pays them.
  if words.get(verb + 1) == "be" { return none }
  var first = verb
  while first > sentence.first {
    word = words[first - 1]
    if word == "The" or word.ends_with(",") or not (starts_upper(word) or word == "party") { break }
    first -= 1
  }

  span_until(first, verb)
}

// Where the words that lead up to a limit begin, such as "no later than".
fn start_of_timing(words: [Text], limit: Limit) -> Size {
  // "More" may be the action's own word, and an earliest day keeps it, as it isn't a deadline.
  first = limit.span.first
  phrase = words[max(first - 3, 0)..first].map(word => plain(word)).join(" ")
  has_more = phrase is "no more than" | "not more than" and not limit.may_be_earliest
  last_other = words[..if has_more { first - 3 } else { first }].find_last_where(word => {
    plain(word) is not "within" | "at" | "least" | "no" | "not" | "later" | "less" | "than"
  })

  (last_other else -1) + 1
}

fn trigger_after(words: [Text], limit: Span) -> Span? {
  link = plain(words[limit.last])
  if link is not "after" | "following" | "from" | "of" | "before" | "preceding" | "to" {
    return none
  }

  first = limit.last + 1
  for at in first..words.size {
    if is_duty_verb(words[at]) or words[at] is "and" | "unless" | "if" {
      return span_until(first, at)
    }

    if words[at].ends_with(",") { return span_until(first, at + 1) }
  }

  span_until(first, words.size)
}

// The action lies between the verb and the timing, or else after them both.
fn action_in(words: [Text], sentence: Span, verb: Size?, timing: Span) -> Span? {
  // A right isn't an obligation, so its action keeps the "may".
  first = verb.map(at => if words[at] == "may" { at } else { at + 1 }) else sentence.first
  span_until(first, timing.first) else span_until(max(first, timing.last + 1), sentence.last + 1)
}
