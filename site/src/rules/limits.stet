// Reads time limits, such as "ten (10) Business Days prior to", out of a clause's words.
import ./allowance { Count, Unit }
import ./calendar { Direction }
import ./marks { Span }
import ./numbers { is_figure, is_numeric }
import ./tokens { Tokens }

// A part that can't be read with confidence is none, and is left for the reader to fill in.
pub data Limit {
  span: Span,
  count: Count?,
  unit: Unit,
  direction: Direction?,
  // If it's given as so much notice, the words that name that, such as "prior written notice".
  notice: Span?,
  // As in "no earlier than 90 days before", where the count doesn't give a deadline.
  may_be_earliest: Bool,
}

pub fn Limit.deadline_count(self) -> Count? {
  if @may_be_earliest { none } else { @count }
}

fn start_of_number(tokens: Tokens, end: Size) -> Size {
  var start = end
  while is_numeric(tokens.at(start - 1))
      or tokens.at(start - 1) == "and" and tokens.at(start - 2) == "hundred" {
    start -= 1
  }

  start
}

// Where a number begins, with any words that are tied to it and can't be read, as in "fourty-five"
// or "sixty-odd". A unit belongs to another limit, as "day" does in "a five-day week".
fn start_of_tied_number(tokens: Tokens, end: Size) -> Size {
  if end == 0 or is_unit(tokens, end - 1) { return end }
  var first = min(start_of_number(tokens, end), end - 1)
  while tokens.is_tied(first) and not is_unit(tokens, first - 1) { first -= 1 }
  if tokens.all[first..end].any(it => is_numeric(it.text)) {
    start_of_number(tokens, first)
  } else {
    end
  }
}

fn is_unit(tokens: Tokens, position: Int) -> Bool { unit_of("", tokens.at(position)) is not none }

// Whether these tokens are a number with no other word tied to it, and no figure cut in two.
fn is_whole_number(tokens: Tokens, start: Size, end: Size) -> Bool {
  for at in start + 1..end {
    if tokens.is_tied(at) and is_figure(tokens.at(at - 1)) and is_figure(tokens.at(at)) {
      return false
    }
  }

  start == start_of_number(tokens, end) and not tokens.is_tied(start)
}

// Whether this token goes on with a number, as "six" does in "fifty- six" and "a hundred and six".
fn is_inside_number(tokens: Tokens, position: Size) -> Bool {
  if tokens.is_tied(position) { return true }
  if tokens.in_phrase(position) == ""
      or is_figure(tokens.at(position))
      or is_figure(tokens.at(position - 1)) {
    return false
  }

  start_of_number(tokens, position + 1) < position
}

// Whether a number ends a range or a sum, as in "5 to 10 days" or "one year and six months".
fn follows_a_time(tokens: Tokens, start: Size) -> Bool {
  if start == 0 or tokens.in_phrase(start - 1) is not "to" | "or" | "and" { return false }
  is_numeric(tokens.at(start - 2)) or is_unit(tokens, start - 2)
}

// "Not more than 30 days after" a thing is a deadline, but "not more than 30 days before" it isn't.
fn is_led_as_earliest(tokens: Tokens, start: Size, direction: Direction?) -> Bool {
  if tokens.at(start - 1) != "than" or not tokens.all[start - 1].is_negated { return false }
  tokens.at(start - 2) is "earlier" | "sooner"
    or tokens.at(start - 2) == "more" and direction != :after
}

// Reads the words after a unit, and says where they end. "Ten days of" a thing come after it, but
// "ten days' notice of" a thing comes before it.
fn direction_after(tokens: Tokens, unit: Size) -> (Direction?, Size) {
  var next = unit + 1
  while tokens.in_phrase(next) is "prior" | "written" | "notice" | "in" | "advance" | "writing"
      | "ahead" | "immediately" {
    next += 1
  }

  is_notice = tokens.all[unit..next].any(it => it.text is "prior" | "notice" | "advance" | "ahead")
  match tokens.in_phrase(next) {
    "before" | "preceding" => (:before, next)
    "of" if is_notice => (:before, next)
    "to" if tokens.at(next - 1) == "prior" => (:before, next)
    "after" | "following" | "from" | "of" if not is_notice => (:after, next)
    else => (if is_notice { :before } else { none }, unit)
  }
}

fn notice_after(tokens: Tokens, unit: Size) -> Span? {
  var last = unit + 1
  while tokens.in_phrase(last) is "prior" | "advance" | "written" { last += 1 }
  if tokens.in_phrase(last) != "notice" { return none }
  if tokens.in_phrase(last + 1) == "in" and tokens.in_phrase(last + 2) == "writing" { last += 2 }
  tokens.span(unit + 1, last)
}

// There's no unit for hours, but such a limit is still worth pointing out.
table unit_of(qualifier: Str, noun: Str) -> Unit? {
  "working" or "business" | "day" or "days"                      => :working_days
  _                       | "weekday" or "weekdays"              => :working_days
  _                       | "day" or "days" or "hour" or "hours" => :days
  _                       | "week" or "weeks"                    => :weeks
  _                       | "month" or "months"                  => :months
  _                       | "year" or "years"                    => :years
  _                       | _                                    => none
}

// These aren't counted as this page counts. Clear days, for one, leave out both ends, and
// weekdays may include holidays.
fn has_own_rules(token: Str) -> Bool {
  token is "clear" | "full" | "banking" | "hour" | "hours" | "weekday" | "weekdays"
}

fn limit_at(tokens: Tokens, noun: Size) -> Limit? {
  unit = try unit_of(tokens.at(noun - 1), tokens.at(noun))
  var end = noun
  while tokens.at(end - 1) is "working" | "business" | "calendar" | "consecutive"
      or has_own_rules(tokens.at(end - 1)) {
    end -= 1
  }

  start = start_of_tied_number(tokens, end)
  if start == end { return none }

  is_exact = is_whole_number(tokens, start, end)
    and not tokens.all[end..=noun].any(it => has_own_rules(it.text))
    and not tokens.has_punctuation_between(start, noun)
    and not follows_a_time(tokens, start)
  count = if is_exact { numbers.read(tokens.all[start..end].map(it => it.text)) } else { none }
  (direction, last) = direction_after(tokens, noun)
  span = tokens.span(start, last)
  may_be_earliest = is_led_as_earliest(tokens, start, direction)
  Limit { span, count, unit, direction, notice: notice_after(tokens, noun), may_be_earliest }
}

pub fn find_all(words: [Text]) -> List<Limit> {
  tokens = Tokens.of(words)
  var found = List<Limit>()
  for position in 0..tokens.all.size {
    if limit_at(tokens, position) is some(limit) { found.push(limit) }
  }

  found
}

// Whether a limit begins in some words and ends in those that come next.
pub fn has_one_across(above: [Text], below: [Text]) -> Bool {
  find_all(above + below).any(it => it.span.has(above.size - 1) and it.span.has(above.size))
}

// The first limit in some highlighted words. Its direction may be given by the words after them,
// and the words before them may begin its number, or make it an earliest day.
pub fn find_in(words: [Text], span: Span) -> Limit? {
  if find_all(words[span.first..=span.last]).is_empty() { return none }
  tokens = Tokens.of(words[span.first..])
  for position in 0..tokens.all.size {
    limit = limit_at(tokens, position) else continue
    clause = Tokens.of(words)
    in_clause = limit_at(clause, clause.all.size - tokens.all.size + position)
    is_cut = is_inside_number(clause, clause.all.partition_point(it => it.word < span.first))
    count = if is_cut { in_clause?.count } else { limit.count }
    return Limit { ..limit, count, may_be_earliest: in_clause?.may_be_earliest == true }
  }

  none
}
