// Cuts a clause's words into the tokens that time limits are read from. A word such as
// "forty-five", "30-day" or "ten(10)" makes a token for each of its parts, and the pieces of a
// broken word such as "twen- ty" make just one.
import unicode
import ./marks { Span }
import ./numbers
import ./words { ends_phrase }

// What stands between a token and the one before it, besides any space.
pub data Joint {
  has_punctuation: Bool = false,
  has_opening_bracket: Bool = false,
  has_hyphen: Bool = false,
}

fn Joint.ties(self) -> Bool { @has_hyphen and not @has_opening_bracket }

pub data Token {
  // It's in lower case, and has no punctuation.
  text: Text,
  // The position of the word that it's from.
  word: Size,
  joint: Joint,
  // Whether a "no", "not" or "nor" comes earlier in its sentence.
  is_negated: Bool,
}

pub type Tokens { pub readonly all: List<Token> }

pub fn Tokens.of(words: [Text]) -> Tokens {
  var cutter = Cutter {}
  for position, word in words { cutter.add_word(word, position) }
  Tokens { all: take cutter.done }
}

// A token's text. It's empty past either end.
pub fn Tokens.at(self, position: Int) -> Str { @all.get(position)?.text else "" }

// A limit's own words stop at punctuation, so "5 days. After that" gives no direction.
pub fn Tokens.in_phrase(self, position: Size) -> Str {
  token = @all.get(position) else return ""
  if token.joint.has_punctuation or token.joint.has_opening_bracket { "" } else { token.text }
}

// Whether a hyphen ties this token to the one before it.
pub fn Tokens.is_tied(self, position: Size) -> Bool {
  position > 0 and @all.get(position) is some(token) and token.joint.ties()
}

pub fn Tokens.has_punctuation_between(self, first: Size, last: Size) -> Bool {
  @all[first + 1..=last].any(token => token.joint.has_punctuation)
}

// The words that these tokens, and those between them, are from.
pub fn Tokens.span(self, first: Size, last: Size) -> Span {
  Span.between(@all[first].word, @all[last].word)
}

// The tokens so far, and what's already known of the next one.
data Cutter { done: List<Token> = [], joint: Joint = Joint {}, is_negated: Bool = false }

fn Cutter.add_word(edit self, word: Str, position: Size) {
  var part = ""
  for char in folded(word).replace("(s)", "s").chars {
    if char is '"' | '“' | '”' | '‘' | '\'' { continue }
    if is_dash(char) or char is '(' | ')' | '[' | ']' {
      @add_part(replace(edit part, ""), position)
      @add_divider(char, word)
    } else {
      part.push_char(char)
    }
  }

  @add_part(part, position)
  if ends_phrase(word) { @is_negated = false }
}

// A hyphen ties nothing if it stands alone or follows punctuation. A dash that's long, or that
// begins its word, is punctuation itself.
fn Cutter.add_divider(edit self, char: Char, word: Str) {
  edit joint = @joint
  if char is '(' | '[' { joint.has_opening_bracket = true }
  if is_hyphen(char) and word != "{char}" and not joint.has_punctuation { joint.has_hyphen = true }
  if char == '—' or is_dash(char) and word.starts_with("{char}") { joint.has_punctuation = true }
}

fn Cutter.add_part(edit self, part: Str, position: Size) {
  text = without_punctuation(part)
  if not text.is_empty() and not @join_week_days(text, position) and not @mend_number(text) {
    joint = replace(edit @joint, Joint {})
    @done.push(Token { text, word: position, joint, is_negated: @is_negated })
    if text is "no" | "not" | "nor" { @is_negated = true }
  }

  if text != part { @joint.has_punctuation = true }
}

// "Week days" are one thing, which isn't weeks. Returns false if this isn't their second word.
fn Cutter.join_week_days(edit self, text: Str, position: Size) -> Bool {
  if text is not "day" | "days" or @joint.has_punctuation { return false }
  edit last = @done.last() else return false
  if last.text != "week" { return false }
  (last.text, last.word) = ("weekdays", position)
  true
}

// Adds the next piece to a number's word, as "ty" is after "twen-". Returns false if it isn't one.
fn Cutter.mend_number(edit self, piece: Str) -> Bool {
  if not @joint.ties() { return false }
  edit last = @done.last() else return false
  if not numbers.begins_number_word("{last.text}{piece}") { return false }
  last.text.add(piece)
  @joint.has_hyphen = false
  true
}

// A token loses all the punctuation that ends it, since it's only compared and never shown.
fn without_punctuation(part: Str) -> Str {
  var text = part
  while text.bytes.last() is some('.' | ',' | ';' | ':' | '?' | '!') {
    text = text[..text.size - 1]
  }

  text
}

// The last is the soft hyphen, which a PDF may have at the end of a line.
fn is_hyphen(char: Char) -> Bool { char is '-' | '‐' | '‑' | '–' | '\u{ad}' }

fn is_dash(char: Char) -> Bool { is_hyphen(char) or char == '—' }

pub fn ends_in_hyphen(word: Str) -> Bool {
  (rest, hyphens) = unicode.split_suffix_where(word, is_hyphen)
  not rest.is_empty() and not hyphens.is_empty()
}

// This turns a PDF's joined letters, such as "ﬁ", into plain ones. NFKC would also make "30²" 302.
fn folded(word: Str) -> Text { unicode.fold_full(word).replace("’", "'").replace("'s", "") }

// A word in lower case, without the punctuation around it. Unlike a token, it's never cut in parts.
pub fn plain(word: Str) -> Text {
  var letters = ""
  for char in folded(word).chars {
    if char is not '(' | ')' | '"' | '“' | '”' | '\'' | ',' | ';' | ':' { letters.push_char(char) }
  }

  letters.strip_suffix(".") else letters
}
