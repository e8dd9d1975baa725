// Cuts text into words, and answers the questions about them that several modules ask.
import unicode

const longest_heading = 8

// U+F0B7 is the bullet in text that's copied from Word.
const bullets = ["•", "●", "▪", "◦", "·", "\u{f0b7}", "* ", "- ", "– "]

// The letters, digits and punctuation of ASCII that are in some text.
spec fn inked(text: [u8]) -> [u8] { text.filter(byte => byte is '!'..='~') }

pub fn words_of(text: Str) -> List<Text> {
  claim inked(result.flat_map(word => word.bytes)) == inked(text.bytes)

  var words = List<Text>(), word = ""
  for char in "{text} ".chars {
    invariant inked(words.flat_map(it => it.bytes)) + inked(word.bytes) + inked(_rest.bytes)
      == inked(text.bytes)
    invariant if _rest.size == 0 { word.size == 0 } else { _rest.bytes.last() == ' ' }

    if char is '!'..='~' or not unicode.trim("{char}").is_empty() {
      word.push_char(char)
    } else if not word.is_empty() {
      words.push(replace(edit word, ""))
    }
  }

  words
}

pub fn starts_upper(word: Str) -> Bool {
  for char in word.chars {
    if char is not '"' | '“' | '‘' { return unicode.is_upper(char) }
  }

  false
}

pub fn starts_lower(word: Str) -> Bool {
  for char in word.chars { return unicode.is_lower(char) }
  false
}

pub fn is_digits(word: Str) -> Bool { word.bytes.all(byte => byte.is_digit()) }

// A duty's words go no further than this, so a semicolon or a colon counts.
pub fn ends_phrase(word: Str) -> Bool { word.bytes.last() is some('.' | ';' | ':') }

// A sentence goes on past a semicolon or a colon, into a list or an address.
pub fn ends_sentence(word: Str) -> Bool {
  [".", "?", "!", ".)", ".\"", ".'", ".”", ".’"].any(end => word.ends_with(end))
}

// Only the bare word counts, since "shall," goes on with an aside and doesn't open a list.
pub fn is_modal(word: Str) -> Bool { word is "shall" | "must" | "will" | "may" }

pub fn starts_with_bullet(text: Str) -> Bool { bullets.any(bullet => text.starts_with(bullet)) }

// Whether some words read like a heading.
pub fn is_title(words: [Text]) -> Bool {
  words.size <= longest_heading
    and not starts_with_bullet(words.join(" "))
    and not words.any(word => ends_phrase(word) or is_modal(word))
}

// Whether a line is only "Page 2" or "Page 2 of 3".
pub fn is_page_line(words: [Text]) -> Bool {
  match words {
    [page, number] => page.lower_ascii() == "page" and is_digits(number)
    [_, _, of, total] => is_page_line(words[..2]) and of.lower_ascii() == "of" and is_digits(total)
    else => false
  }
}

// These three ask whether some words lead into a list. Each takes in more than the one before it,
// because a wrong yes costs less where it's used.

// This decides what comes under what, so a wrong yes would change a citation.
pub fn surely_opens_list(text: Str) -> Bool { [":", "-", "–", "—"].any(end => text.ends_with(end)) }

// This decides that "(1)" is an item after "Ann shall not". After "to" it may be a reference.
pub fn likely_opens_list(last_word: Str) -> Bool {
  surely_opens_list(last_word) or is_modal(last_word) or last_word == "not"
}

// This decides that an item is quoted with the ones after it, so a wrong yes only quotes more.
pub fn maybe_opens_list(last_word: Str) -> Bool {
  likely_opens_list(last_word) or last_word == "to"
}

expect words_of(" Société\u{a0}pays\t€5—“net” ") == ["Société", "pays", "€5—“net”"]
