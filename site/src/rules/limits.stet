// Reads time limits, such as "ten (10) Business Days prior to", out of a clause's words.
import unicode
import ./allowance { Count, Unit }
import ./calendar { Direction }
import ./marks { Span }
import ./words { ends_phrase }

// A part that can't be read with confidence is none, and is left for the reader to fill in.
pub data Limit {
  span: Span,
  count: Count?,
  unit: Unit,
  direction: Direction?,
  // If it's given as so much notice, the words that name that, such as "prior written notice".
  notice: Span?,
  // As in "no earlier than 90 days before", where the count doesn't give a deadline.
  may_be_earliest: Bool,
}

pub fn Limit.deadline_count(self) -> Count? {
  if @may_be_earliest { none } else { @count }
}

// This turns a PDF's joined letters, such as "ﬁ", into plain ones. NFKC would also make "30²" 302.
fn folded(word: Str) -> Text { unicode.fold_full(word).replace("’", "'").replace("'s", "") }

// A word in lower case, without the punctuation around it.
pub fn plain(word: Str) -> Text {
  var letters = ""
  for char in folded(word).chars {
    if char is not '(' | ')' | '"' | '“' | '”' | '\'' | ',' | ';' | ':' { letters.push_char(char) }
  }

  letters.strip_suffix(".") else letters
}

const small_numbers: List<Text> = [
  "zero", "one", "two", "three", "four", "five", "six", "seven", "eight", "nine", "ten", "eleven",
  "twelve", "thirteen", "fourteen", "fifteen", "sixteen", "seventeen", "eighteen", "nineteen",
]

const tens: List<Text> = [
  "twenty", "thirty", "forty", "fifty", "sixty", "seventy", "eighty", "ninety",
]

const other_numbers: List<Text> = ["hundred", "thousand", "half"]
const number_words = small_numbers + tens + other_numbers + [Text("and")]

fn value_of(token: Str) -> Int? {
  small_numbers.find(token) else (20 + 10 * try tens.find(token))
}

fn is_figure(token: Str) -> Bool { token.bytes.first() is some('0'..='9') }

fn is_numeric(token: Str) -> Bool {
  is_figure(token) or value_of(token) is not none or other_numbers.has(token)
}

fn spelled_number(tokens: [Text]) -> Int? {
  if tokens.get(1) == "hundred" {
    rest = if tokens.size == 2 { 0 } else { try spelled_number(tokens[2..]) }
    return 100 * (try value_of(tokens[0])) + rest
  }

  match tokens {
    [only] => value_of(only)
    [first, second] if tens.has(first) and value_of(second) is some(1..=9) =>
      (try value_of(first)) + (try value_of(second))
    else => none
  }
}

// Contracts often give a number twice, as in "ten (10)". If the two differ, neither is believed.
fn number_from(tokens: [Text]) -> Count? {
  var readings = tokens.filter(token => is_figure(token)).map(token => token.to_int())
  spelled = tokens.filter(token => not is_figure(token) and token != "and")
  if not spelled.is_empty() { readings.push(spelled_number(spelled)) }
  number = try (try readings.first())
  if readings.all(other => other == number) { Count.of(number) } else { none }
}

// A word such as "forty-five", "30-day" or "ten(10)" makes a token for each of its parts. The
// pieces of a broken word such as "twen- ty" make just one.
type Tokens {
  texts: List<Text> = [],
  words: List<Size> = [],
  after_punctuation: Set<Size> = Set(),
  after_bracket: Set<Size> = Set(),
  after_hyphen: Set<Size> = Set(),
  // The tokens that have a "no", "not" or "nor" earlier in their sentence.
  negated: Set<Size> = Set(),
}

fn Tokens.of(words: [Text]) -> Tokens {
  var tokens = Tokens {}, is_negated = false
  for position, word in words {
    first = tokens.texts.size
    tokens.add_word(word, position)
    for at in first..tokens.texts.size {
      if is_negated { tokens.negated.add(at) }
      if tokens.at(at) is "no" | "not" | "nor" { is_negated = true }
    }

    if ends_phrase(word) { is_negated = false }
  }

  tokens
}

fn Tokens.add_word(edit self, word: Str, position: Size) {
  var part = ""
  for char in folded(word).replace("(s)", "s").chars {
    if char is '"' | '“' | '”' | '‘' | '\'' { continue }
    if not is_dash(char) and char is not '(' | ')' | '[' | ']' {
      part.push_char(char)
      continue
    }

    @add_part(replace(edit part, ""), position)
    if char is '(' | '[' { @after_bracket.add(@texts.size) }
    if is_hyphen(char) and word != "{char}" and not @after_punctuation.has(@texts.size) {
      @after_hyphen.add(@texts.size)
    }

    if char == '—' or is_dash(char) and word.starts_with("{char}") {
      @after_punctuation.add(@texts.size)
    }
  }

  @add_part(part, position)
}

// The last is the soft hyphen, which a PDF may have at the end of a line.
fn is_hyphen(char: Char) -> Bool { char is '-' | '‐' | '‑' | '–' | '\u{ad}' }

fn is_dash(char: Char) -> Bool { is_hyphen(char) or char == '—' }

pub fn ends_in_hyphen(word: Str) -> Bool {
  (rest, hyphens) = unicode.split_suffix_where(word, is_hyphen)
  not rest.is_empty() and not hyphens.is_empty()
}

fn Tokens.add_part(edit self, part: Str, position: Size) {
  var text = part
  while text.bytes.last() is some('.' | ',' | ';' | ':' | '?' | '!') {
    text = text[..text.size - 1]
  }

  if text is "day" | "days"
      and @texts.last() == "week"
      and not @after_punctuation.has(@texts.size) {
    // "Week days" are one thing, which isn't weeks.
    (@texts[@texts.size - 1], @words[@words.size - 1]) = ("weekdays", position)
  } else if @mends_number(text) {
    @texts[@texts.size - 1].add(text)
    _ = @after_hyphen.swap_remove(@texts.size)
  } else if not text.is_empty() {
    @texts.push(text)
    @words.push(position)
  }

  if text != part { @after_punctuation.add(@texts.size) }
}

// Whether this is the next piece of a number's word, as "ty" is after "twen-".
fn Tokens.mends_number(self, piece: Str) -> Bool {
  if piece.is_empty() or not @is_tied(@texts.size) { return false }
  joined = "{@at(@texts.size - 1)}{piece}"
  number_words.any(word => word.starts_with(joined))
}

// Whether a hyphen ties this token to the one before it.
fn Tokens.is_tied(self, position: Size) -> Bool {
  position > 0 and @after_hyphen.has(position) and not @after_bracket.has(position)
}

fn Tokens.at(self, position: Int) -> Str { @texts.get(position) else "" }

// A limit's own words stop at punctuation, so "5 days. After that" gives no direction.
fn Tokens.in_phrase(self, position: Size) -> Str {
  if @after_punctuation.has(position) or @after_bracket.has(position) { "" } else { @at(position) }
}

fn Tokens.has_punctuation_between(self, first: Size, last: Size) -> Bool {
  for position in first + 1..=last {
    if @after_punctuation.has(position) { return true }
  }

  false
}

fn Tokens.start_of_number(self, end: Size) -> Size {
  var start = end
  while is_numeric(@at(start - 1)) or @at(start - 1) == "and" and @at(start - 2) == "hundred" {
    start -= 1
  }

  start
}

// Where a number begins, with any words that are tied to it and can't be read, as in "fourty-five"
// or "sixty-odd". A unit belongs to another limit, as "day" does in "a five-day week".
fn Tokens.start_of_tied_number(self, end: Size) -> Size {
  if end == 0 or @is_unit(end - 1) { return end }
  var first = min(@start_of_number(end), end - 1)
  while @is_tied(first) and not @is_unit(first - 1) { first -= 1 }
  if @texts[first..end].any(token => is_numeric(token)) { @start_of_number(first) } else { end }
}

fn Tokens.is_unit(self, position: Int) -> Bool { unit_of("", @at(position)) is not none }

// Whether these tokens are a number with no other word tied to it, and no figure cut in two.
fn Tokens.is_whole_number(self, start: Size, end: Size) -> Bool {
  for at in start + 1..end {
    if @is_tied(at) and is_figure(@at(at - 1)) and is_figure(@at(at)) { return false }
  }

  start == @start_of_number(end) and not @is_tied(start)
}

// Whether this token goes on with a number, as "six" does in "fifty- six" and "a hundred and six".
fn Tokens.is_inside_number(self, position: Size) -> Bool {
  if @is_tied(position) { return true }
  if @in_phrase(position) == "" or is_figure(@at(position)) or is_figure(@at(position - 1)) {
    return false
  }

  @start_of_number(position + 1) < position
}

// Whether a number ends a range or a sum, as in "5 to 10 days" or "one year and six months".
fn Tokens.follows_a_time(self, start: Size) -> Bool {
  if start == 0 or @in_phrase(start - 1) is not "to" | "or" | "and" { return false }
  is_numeric(@at(start - 2)) or @is_unit(start - 2)
}

// "Not more than 30 days after" a thing is a deadline, but "not more than 30 days before" it isn't.
fn Tokens.may_be_earliest(self, start: Size, direction: Direction?) -> Bool {
  if @at(start - 1) != "than" or not @negated.has(start - 1) { return false }
  @at(start - 2) is "earlier" | "sooner" or @at(start - 2) == "more" and direction != :after
}

// Reads the words after a unit, and says where they end. "Ten days of" a thing come after it, but
// "ten days' notice of" a thing comes before it.
fn Tokens.direction_after(self, unit: Size) -> (Direction?, Size) {
  var next = unit + 1
  while @in_phrase(next) is "prior" | "written" | "notice" | "in" | "advance" | "writing" | "ahead"
      | "immediately" {
    next += 1
  }

  is_notice = @texts[unit..next].any(token => token is "prior" | "notice" | "advance" | "ahead")
  match @in_phrase(next) {
    "before" | "preceding" => (:before, next)
    "of" if is_notice => (:before, next)
    "to" if @at(next - 1) == "prior" => (:before, next)
    "after" | "following" | "from" | "of" if not is_notice => (:after, next)
    else => (if is_notice { :before } else { none }, unit)
  }
}

fn Tokens.notice_after(self, unit: Size) -> Span? {
  var last = unit + 1
  while @in_phrase(last) is "prior" | "advance" | "written" { last += 1 }
  if @in_phrase(last) != "notice" { return none }
  if @in_phrase(last + 1) == "in" and @in_phrase(last + 2) == "writing" { last += 2 }
  Span.between(@words[unit + 1], @words[last])
}

// There's no unit for hours, but such a limit is still worth pointing out.
table unit_of(qualifier: Str, noun: Str) -> Unit? {
  "working" or "business" | "day" or "days"                      => :working_days
  _                       | "weekday" or "weekdays"              => :working_days
  _                       | "day" or "days" or "hour" or "hours" => :days
  _                       | "week" or "weeks"                    => :weeks
  _                       | "month" or "months"                  => :months
  _                       | "year" or "years"                    => :years
  _                       | _                                    => none
}

// These aren't counted as this page counts. Clear days, for one, leave out both ends, and
// weekdays may include holidays.
fn has_own_rules(token: Str) -> Bool {
  token is "clear" | "full" | "banking" | "hour" | "hours" | "weekday" | "weekdays"
}

fn Tokens.limit_at(self, noun: Size) -> Limit? {
  unit = try unit_of(@at(noun - 1), @at(noun))
  var end = noun
  while @at(end - 1) is "working" | "business" | "calendar" | "consecutive"
      or has_own_rules(@at(end - 1)) {
    end -= 1
  }

  start = @start_of_tied_number(end)
  if start == end { return none }

  is_exact = @is_whole_number(start, end)
    and not @texts[end..=noun].any(token => has_own_rules(token))
    and not @has_punctuation_between(start, noun)
    and not @follows_a_time(start)
  count = if is_exact { number_from(@texts[start..end]) } else { none }
  (direction, last) = @direction_after(noun)
  span = Span.between(@words[start], @words[last])
  may_be_earliest = @may_be_earliest(start, direction)
  Limit { span, count, unit, direction, notice: @notice_after(noun), may_be_earliest }
}

pub fn find_all(words: [Text]) -> List<Limit> {
  tokens = Tokens.of(words)
  var found = List<Limit>()
  for position in 0..tokens.texts.size {
    if tokens.limit_at(position) is some(limit) { found.push(limit) }
  }

  found
}

// Whether a limit begins in some words and ends in those that come next.
pub fn has_one_across(above: [Text], below: [Text]) -> Bool {
  find_all(above + below).any(it => it.span.has(above.size - 1) and it.span.has(above.size))
}

// The first limit in some highlighted words. Its direction may be given by the words after them,
// and the words before them may begin its number, or make it an earliest day.
pub fn find_in(words: [Text], span: Span) -> Limit? {
  if find_all(words[span.first..=span.last]).is_empty() { return none }
  tokens = Tokens.of(words[span.first..])
  for position in 0..tokens.texts.size {
    limit = tokens.limit_at(position) else continue
    clause = Tokens.of(words)
    in_clause = clause.limit_at(clause.texts.size - tokens.texts.size + position)
    is_cut = clause.is_inside_number(clause.words.partition_point(word => word < span.first))
    count = if is_cut { in_clause?.count } else { limit.count }
    return Limit { ..limit, count, may_be_earliest: in_clause?.may_be_earliest == true }
  }

  none
}
