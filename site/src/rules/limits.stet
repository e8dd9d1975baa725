// Reads time limits, such as "ten (10) Business Days prior to", out of a clause's words.
import ./allowance { Count, Unit }
import ./calendar { Direction }
import ./marks { Span }
import ./numbers { is_figure, is_numeric }
import ./tokens { Tokens }

// A part that can't be read with confidence is none, and is left for the reader to fill in.
pub data Limit {
  span: Span,
  count: Count?,
  unit: Unit,
  direction: Direction?,
  // If it's given as so much notice, the words that name that, such as "prior written notice".
  notice: Span?,
  // As in "no earlier than 90 days before", where the count doesn't give a deadline.
  may_be_earliest: Bool,
}

pub fn Limit.deadline_count(self) -> Count? {
  if @may_be_earliest { none } else { @count }
}

pub fn find_all(words: [Text]) -> List<Limit> {
  tokens = Tokens.of(words)
  var found = List<Limit>()
  for position in 0..tokens.all.size {
    if limit_at(tokens, position) is some(limit) { found.push(limit) }
  }

  found
}

// Whether a limit begins in some words and ends in those that come next.
pub fn has_one_across(above: [Text], below: [Text]) -> Bool {
  find_all(above + below).any(it => it.span.has(above.size - 1) and it.span.has(above.size))
}

// The first limit in some highlighted words, with its spans counted from the first of them. The
// words are read with more and more around them, since that changes how they're cut into tokens.
pub fn find_in(words: [Text], stroke: Span) -> Limit? {
  // By themselves, they have to hold a number and its unit.
  if find_all(words[stroke.first..=stroke.last]).is_empty() { return none }

  // The words after them may give its direction. Those before them are left out, so that a pen can
  // pick the 12 from "ten (12) days".
  onward = Tokens.of(words[stroke.first..])
  for noun in 0..onward.all.size {
    limit = limit_at(onward, noun) else continue
    return in_whole_clause(limit, words, stroke, onward.all.size - noun)
  }

  none
}

// The words before a stroke may begin its limit's number, or make that an earliest day. They may
// also join its first token to theirs, as "twen-" does "ty", so its unit is found by counting
// tokens back from the end of the clause.
fn in_whole_clause(limit: Limit, words: [Text], stroke: Span, noun_from_end: Size) -> Limit {
  tokens = Tokens.of(words)
  whole = limit_at(tokens, tokens.all.size - noun_from_end)

  // A stroke cuts a number if it starts at the "six" of "fifty- six" or of "one hundred and six".
  first = tokens.all.partition_point(it => it.word < stroke.first)
  cuts_number = tokens.is_tied(first)
    or tokens.in_phrase(first) != "" and is_spelled(tokens, first) and is_spelled(tokens, first - 1)
  count = if cuts_number { whole?.count } else { limit.count }
  Limit { ..limit, count, may_be_earliest: whole?.may_be_earliest == true }
}

// The limit whose unit ends in this token, such as "days".
fn limit_at(tokens: Tokens, noun: Size) -> Limit? {
  unit = try unit_of(tokens.at(noun - 1), tokens.at(noun))
  var end = noun
  while tokens.at(end - 1) is "working" | "business" | "calendar" | "consecutive"
      or has_own_rules(tokens.at(end - 1)) {
    end -= 1
  }

  Number { start, is_whole } = try number_before(tokens, end)
  is_exact = is_whole
    and not tokens.all[end..=noun].any(it => has_own_rules(it.text))
    and not tokens.has_punctuation_between(start, noun)
    and not follows_a_time(tokens, start)
  count = if is_exact { numbers.read(tokens.all[start..end].map(it => it.text)) } else { none }
  (direction, last) = direction_after(tokens, noun)
  span = tokens.span(start, last)
  may_be_earliest = is_led_as_earliest(tokens, start, direction)
  Limit { span, count, unit, direction, notice: notice_after(tokens, noun), may_be_earliest }
}

// There's no unit for hours, but such a limit is still worth pointing out.
table unit_of(qualifier: Str, noun: Str) -> Unit? {
  "working" or "business" | "day" or "days"                      => :working_days
  _                       | "weekday" or "weekdays"              => :working_days
  _                       | "day" or "days" or "hour" or "hours" => :days
  _                       | "week" or "weeks"                    => :weeks
  _                       | "month" or "months"                  => :months
  _                       | "year" or "years"                    => :years
  _                       | _                                    => none
}

// These aren't counted as this page counts. Clear days, for one, leave out both ends, and
// weekdays may include holidays.
fn has_own_rules(token: Str) -> Bool {
  token is "clear" | "full" | "banking" | "hour" | "hours" | "weekday" | "weekdays"
}

fn is_unit(tokens: Tokens, position: Int) -> Bool { unit_of("", tokens.at(position)) is not none }

// The token that a number begins at. It's whole if it has no other word tied to it, and no figure
// that's cut in two.
data Number { start: Size, is_whole: Bool }

// The number that ends just before this token. Going back, it has any numerals, then any words that
// hyphens tie to it, as in "fourty-five" or "sixty-odd", and then any numerals before those.
fn number_before(tokens: Tokens, end: Size) -> Number? {
  // A unit belongs to another limit, as "day" does in "a five-day week".
  if end == 0 or is_unit(tokens, end - 1) { return none }
  readable = start_of_numerals(tokens, end)
  var tied = min(readable, end - 1)
  while tokens.is_tied(tied) and not is_unit(tokens, tied - 1) { tied -= 1 }
  if not tokens.all[tied..end].any(it => is_numeric(it.text)) { return none }
  start = start_of_numerals(tokens, tied)

  var is_whole = start == readable and not tokens.is_tied(start)
  for at in start + 1..end {
    if tokens.is_tied(at) and is_figure(tokens.at(at - 1)) and is_figure(tokens.at(at)) {
      is_whole = false
    }
  }

  Number { start, is_whole }
}

fn start_of_numerals(tokens: Tokens, end: Size) -> Size {
  var start = end
  while is_figure(tokens.at(start - 1)) or is_spelled(tokens, start - 1) { start -= 1 }
  start
}

// Whether a token is part of a number in words, as "and" is only after "hundred".
fn is_spelled(tokens: Tokens, position: Int) -> Bool {
  token = tokens.at(position)
  numbers.is_number_word(token) or token == "and" and tokens.at(position - 1) == "hundred"
}

// Whether a number ends a range or a sum, as in "5 to 10 days" or "one year and six months".
fn follows_a_time(tokens: Tokens, start: Size) -> Bool {
  if start == 0 or tokens.in_phrase(start - 1) is not "to" | "or" | "and" { return false }
  is_numeric(tokens.at(start - 2)) or is_unit(tokens, start - 2)
}

// "Not more than 30 days after" a thing is a deadline, but "not more than 30 days before" it isn't.
fn is_led_as_earliest(tokens: Tokens, start: Size, direction: Direction?) -> Bool {
  if tokens.at(start - 1) != "than" or not tokens.all[start - 1].is_negated { return false }
  tokens.at(start - 2) is "earlier" | "sooner"
    or tokens.at(start - 2) == "more" and direction != :after
}

// Reads the words after a unit, and says where they end. "Ten days of" a thing come after it, but
// "ten days' notice of" a thing comes before it.
fn direction_after(tokens: Tokens, unit: Size) -> (Direction?, Size) {
  var next = unit + 1
  while tokens.in_phrase(next) is "prior" | "written" | "notice" | "in" | "advance" | "writing"
      | "ahead" | "immediately" {
    next += 1
  }

  is_notice = tokens.all[unit..next].any(it => it.text is "prior" | "notice" | "advance" | "ahead")
  match tokens.in_phrase(next) {
    "before" | "preceding" => (:before, next)
    "of" if is_notice => (:before, next)
    "to" if tokens.at(next - 1) == "prior" => (:before, next)
    "after" | "following" | "from" | "of" if not is_notice => (:after, next)
    else => (if is_notice { :before } else { none }, unit)
  }
}

fn notice_after(tokens: Tokens, unit: Size) -> Span? {
  var last = unit + 1
  while tokens.in_phrase(last) is "prior" | "advance" | "written" { last += 1 }
  if tokens.in_phrase(last) != "notice" { return none }
  if tokens.in_phrase(last + 1) == "in" and tokens.in_phrase(last + 2) == "writing" { last += 2 }
  tokens.span(unit + 1, last)
}
