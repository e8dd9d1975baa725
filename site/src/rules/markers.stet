// Reads markers, which are the numbers that begin clauses and the letters that begin items.
import ./words { ends_phrase, is_digits, starts_upper }

// A number without the stop or the colon that follows it in "4." and "Section 4:".
pub fn bare_number(word: Str) -> Str {
  word.strip_suffix(".") else word.strip_suffix(":") else word
}

// Whether a word is like "4", "4." or "4.2.1". A year or a date has too many digits to be one.
pub fn is_number(word: Str) -> Bool {
  parts = bare_number(word).split('.').list()
  parts.all(part => part.size <= 2 and part.parse_digits(10) is not none)
}

pub fn is_subclause_number(word: Str) -> Bool { is_number(word) and parts_of(word).size > 1 }

fn parts_of(number: Str) -> List<Int> { number.split('.').list().filter_map(it => it.to_int()) }

// How many of the first words make up a marker. A capital has to follow a number, or a line that
// begins "30 days after" or "4.2 above" would be taken for a new clause.
pub fn size_in(words: [Text]) -> Size {
  [first, second, ..] = words else return 0
  if is_item_marker(first) { return 1 }
  if is_number(first) and first.has('.') and starts_upper(second) { return 1 }
  is_titled = starts_upper(first) and first.lower_ascii() is "section" | "clause" | "article"
  if is_titled and is_number(second) and starts_upper(words.get(2) else "") { 2 } else { 0 }
}

// Whether a line is like "4 Payment", or is a marker that has its wording on the next line.
pub fn is_number_line(words: [Text]) -> Bool {
  match words {
    [only] => is_number(only) and only.has('.') or is_item_marker(only)
    [first, second, ..] => words.size <= 5
      and is_number(first)
      and starts_upper(second)
      and not words.any(word => ends_phrase(word) or word.lower_ascii().starts_with("day"))
    else => false
  }
}

// Whether a number comes straight after another, as 4.2, 4.1.1 and 5.1 each do after 4.1.
pub fn comes_next(number: Str, previous: Str) -> Bool {
  (parts, earlier) = (parts_of(number), parts_of(previous))
  for at, part in parts {
    was = earlier.get(at) else 0
    if part != was {
      return part == was + 1 and parts[at + 1..].all(it => it == 1)
    }
  }

  false
}

// Whether a marker is out of sequence, and may be a house number or a sum. A line that begins with
// one like "12.1" or "Clause 12" is likelier to be the next clause of an extract.
pub fn may_be_figure(marker: [Text], latest: Str, is_at_line_start: Bool) -> Bool {
  number = marker.last() else return false
  if not is_number(number) or comes_next(bare_number(number), latest) { return false }
  (_, cents) = number.cut('.')
  is_plain = is_digits(number) or cents is some(digits) and digits.size == 2 and is_digits(digits)
  not is_at_line_start or marker.size == 1 and is_plain
}

// What's inside an item's brackets, as "b" is in both "(b)" and "b)".
fn inside_of(word: Str) -> Str? { (word.strip_prefix("(") else word).strip_suffix(")") }

fn is_roman(inside: Str) -> Bool { inside.bytes.all(letter => letter is 'i' | 'v' | 'x') }

// Whether a word is like "(b)", "(iv)", "(12)" or "c)".
pub fn is_item_marker(word: Str) -> Bool {
  inside = inside_of(word) else return false
  if inside.size == 2 and is_digits(inside) { return not inside.starts_with("0") }
  inside.size == 1 or inside.size > 1 and is_roman(inside)
}

pub fn is_first_item(marker: Str) -> Bool { inside_of(marker) is some("a" | "A" | "i" | "1") }

pub type Numbering = letters | capitals | figures | roman

// How an item's list is numbered, going by its marker alone.
pub fn numbering_of(marker: Str) -> Numbering {
  inside = inside_of(marker) else panic("only an item has a numbering")
  match inside[0] {
    '0'..='9' => :figures
    'A'..='Z' => :capitals
    // A stray bracket, as in "))", passes for a marker, and is nested as a numeral is.
    '(' | ')' => :roman
    else => if is_roman(inside) { :roman } else { :letters }
  }
}

// Three letters of the alphabet are roman numerals too, and each comes after one of these.
table numeral_after(letter: Str) -> u8? {
  "h" => 'i'
  "u" => 'v'
  "w" => 'x'
  _   => none
}

// Whether what looks like a numeral may be only the next letter, as "(i)" may after "(h)". Any
// marker that's as short as that counts, so "ii)" does, though "(ii)" doesn't.
pub fn may_be_next_letter(marker: Str, previous: Str) -> Bool {
  numeral = numeral_after(inside_of(previous) else "") else return false
  marker.size <= "(i)".size and marker.has(numeral)
}

// Whether an item shows that an "(i)" just above it was a numeral.
pub fn is_second_numeral(marker: Str) -> Bool { inside_of(marker) == "ii" }
