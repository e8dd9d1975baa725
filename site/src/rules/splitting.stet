// Splits a pasted contract into clauses. Text from a PDF has a break at the end of every line, and
// text from elsewhere may have none at all, so this goes by numbering and punctuation too.
import ./citing
import ./clauses { Clause, long_paragraph }
import ./limits
import ./markers { bare_number, is_item_marker, is_number }
import ./quoting { Outline }
import ./words {
  ends_phrase, ends_sentence, is_digits, is_page_line, is_title, likely_opens_list, starts_lower,
  starts_upper, words_of,
}

// These are common in a sentence, where they only have a capital if they begin it.
fn is_little(word: Str) -> Bool {
  word.lower_ascii() is "the" | "a" | "an" | "this" | "each" | "either" | "any" | "all" | "if"
    | "on" | "in" | "within" | "after" | "before" | "of" | "to"
}

data Paragraph { words: List<Text> = [], marker_size: Size = 0 }

fn Paragraph.has_wording(self) -> Bool { @words.size > @marker_size }

// Whether the wording so far ends in a full stop or the like.
fn Paragraph.has_paused(self) -> Bool { ends_phrase(@words[@marker_size..].last() else "") }

// Whether a number at the start of the next line is part of this sentence, as it is after "under
// clause", or in "five (5) days". `latest` is the number of the last clause.
fn Paragraph.runs_on_into(self, line: [Text], latest: Str) -> Bool {
  number = line[0]
  last = (@words.last() else return false).lower_ascii()
  if number.starts_with("(") and number.bytes.any(byte => byte.is_digit()) {
    if likely_opens_list(last) { return @has_limit_into(line) }
    return not @has_paused() and last is not "and" | "or"
  }

  if number.ends_with(")") and is_digits(number[..number.size - 1]) and @is_in_brackets() {
    return true
  }

  if @is_heading_of(number, latest) { return false }
  match last {
    "clause" | "clauses" | "section" | "sections" | "schedule" | "under" | "in" | "within" => true
    "paragraph" | "article" | "appendix" | "annex" | "exhibit" | "to" | "by" | "with" | "of" | "at"
      | "least" | "than" => not is_item_marker(number) and bare_number(number) != "{latest}.1"
    else => false
  }
}

fn Paragraph.is_in_brackets(self) -> Bool {
  @words.last_where(word => word.has('(') or word.has(')')) is some(word) and not word.has(')')
}

// Whether a line begins in the middle of a time limit, as "(10) days" does after "within ten", and
// "eight days" after "twenty-".
fn Paragraph.has_limit_into(self, line: [Text]) -> Bool {
  if not @has_wording() or @has_paused() { return false }
  if not is_item_marker(line[0]) and not limits.ends_in_hyphen(@words[@words.size - 1]) {
    return false
  }

  above = @words[max(@marker_size, @words.size - 2)..]
  limits.find_all(above + line).any(it => it.span.has(above.size - 1) and it.span.has(above.size))
}

// Whether it's a few words that this number is the first under.
fn Paragraph.is_heading_of(self, number: Str, latest: Str) -> Bool {
  is_first =
    bare_number(number) == "{latest}.1" or @marker_size == 0 and bare_number(number) is "1" | "1.1"
  is_first and is_title(@words[@marker_size..])
}

// With no capital after it, a number only begins a clause if it's the one that's due.
fn Paragraph.is_followed_by(self, number: Str, latest: Str) -> Bool {
  if not markers.comes_next(number, latest) { return false }
  if @words.is_empty() or @is_heading_of(number, latest) { return true }

  // A subclause that runs on from its opening words stays with them.
  @has_paused() and not number.starts_with("{latest}.")
}

// Whether a capital letter that comes next begins a new paragraph.
fn Paragraph.is_complete(self, is_at_line_end: Bool) -> Bool {
  if @has_paused() {
    return @words.size > long_paragraph or is_at_line_end and @marker_size == 0
  }

  // A short line is a heading, unless it breaks off at a little word such as "the".
  wording = @words[@marker_size..]
  is_at_line_end and wording.size <= 4 and is_title(wording) and (wording.last() else "").size > 3
}

// Whether the line after a page number goes on with a sentence, as it doesn't after a heading.
fn Paragraph.is_resumed_by(self, line: [Text]) -> Bool {
  wording = @words[@marker_size..]
  last = wording.last() else return true
  if starts_lower(line[0]) { return true }
  if ends_sentence(last) { return false }
  if not is_title(wording) or starts_lower(wording[0]) { return true }

  // A few words may be a heading, or else a sentence that has only just begun.
  wording.any(word => is_little(word)) and not is_little(line[0]) and markers.size_in(line) == 0
}

// Whether it's a few words by themselves, as a heading is, or a name in an address.
fn Paragraph.is_short_line(self) -> Bool { @marker_size == 0 and is_title(@words) }

// Whether the words since the last full stop are more than a heading.
fn Paragraph.is_mid_sentence(self) -> Bool {
  wording = @words[@marker_size..]
  rest = wording[(wording.find_last_where(word => ends_sentence(word)) else -1) + 1..]
  not is_title(rest) or starts_lower(rest.first() else "")
}

// Goes on with the last sentence, or returns false if that has ended. If only short lines have come
// since a colon, they're the top of an address, and are joined to the words that lead into them.
fn resume_sentence(edit done: List<Paragraph>, edit open: Paragraph) -> Bool {
  if not open.is_short_line() { return open.is_mid_sentence() }
  first = done.find_last_where(it => not it.is_short_line()) else return false
  if not (done[first].words.last() else "").ends_with(":") { return false }
  words = done[first..].flat_map(it => it.words) + open.words
  open = Paragraph { words, marker_size: done[first].marker_size }
  done.truncate(first)
  true
}

fn paragraphs_of(text: Str) -> List<Paragraph> {
  var done = List<Paragraph>(), open = Paragraph {}
  var follows_blank = false, follows_page = false, latest = ""
  for line in text.lines() {
    words = words_of(line)
    if words.is_empty() or is_page_line(words) {
      if words.is_empty() { follows_blank = true } else { follows_page = true }
      continue
    }

    resumes = follows_page and open.is_resumed_by(words) or open.has_limit_into(words)
    if follows_blank and not resumes and open.has_wording() {
      done.push(replace(edit open, Paragraph {}))
    }

    (follows_blank, follows_page) = (false, false)
    is_dotted = markers.is_subclause_number(words[0])
    is_first_line = done.is_empty() and open.words.is_empty()
    has_marker = markers.is_number_line(words)
      or is_dotted and (is_first_line or open.is_followed_by(words[0], latest))
    var at: Size = 0
    while words.get(at) is some(word) {
      size = if at == 0 and has_marker { 1 } else { markers.size_in(words[at..]) }
      may_begin = if at == 0 {
        not open.runs_on_into(words, latest)
      } else if is_item_marker(word) {
        not open.has_wording() and not is_item_marker(words[0])
      } else {
        open.has_paused()
      }

      marker = words[at..at + size]
      is_figure = may_begin
        and markers.may_be_figure(marker, latest, at == 0)
        and resume_sentence(edit done, edit open)
      if size > 0 and may_begin and not is_figure {
        done.push(replace(edit open, Paragraph { words: marker, marker_size: size }))
        at += size
        if is_number(words[at - 1]) { latest = bare_number(words[at - 1]) }
        continue
      }

      if starts_upper(word) and open.is_complete(at == 0 and not resumes) {
        done.push(replace(edit open, Paragraph {}))
      }

      open.words.push(word)
      at += 1
    }
  }

  done.push(open)
  done.filter(paragraph => not paragraph.words.is_empty())
}

// `earlier` is how many clauses the contract already has, so that no two paragraphs share a number.
pub fn split(text: Str, earlier: Size = 0) -> List<Clause> {
  var found = List<Clause>(), number = ""
  for at, paragraph in paragraphs_of(text) {
    marker = paragraph.words[..paragraph.marker_size]
    wording = paragraph.words[marker.size..]
    last = marker.last() else ""
    if is_number(last) { number = bare_number(last) }

    // A heading such as "Schedule 1" ends the last numbered clause.
    if marker.is_empty() and is_title(wording) { number = "" }
    label = citing.label_for(number, earlier + at + 1)
    found.push(Clause { label, marker: marker.join(" "), text: wording.join(" ") })
  }

  // Items are nested by their clauses' numbers, so they can only now be added to the labels.
  nesting = Outline(found)
  for at, edit clause in found {
    clause.label = citing.label_with_items(clause, nesting.item_markers(at))
  }

  found
}
