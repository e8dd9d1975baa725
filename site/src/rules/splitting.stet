// Splits a pasted contract into clauses. Text from a PDF has a break at the end of every line, and
// text from elsewhere may have none at all, so this goes by numbering and punctuation too.
import ./citing
import ./clauses { Clause, long_paragraph }
import ./limits
import ./markers { bare_number, is_item_marker, is_number }
import ./quoting { Outline }
import ./tokens
import ./words {
  ends_phrase, ends_sentence, is_page_line, is_title, likely_opens_list, starts_lower, starts_upper,
  words_of,
}

// `earlier` is how many clauses the contract already has, so that no two paragraphs share a number.
pub fn split(text: Str, earlier: Size = 0) -> List<Clause> {
  var found = List<Clause>(), number = ""
  for at, paragraph in paragraphs_of(text) {
    (marker, wording) = (paragraph.marker(), paragraph.wording())
    last = marker.last() else ""
    if is_number(last) { number = bare_number(last) }

    // A heading such as "Schedule 1" ends the last numbered clause.
    if marker.is_empty() and is_title(wording) { number = "" }
    label = citing.label_for(number, earlier + at + 1)
    found.push(Clause { label, marker: marker.join(" "), text: wording.join(" ") })
  }

  // Items are nested by their clauses' numbers, so they can only now be added to the labels.
  nesting = Outline(found)
  for at, edit clause in found {
    clause.label = citing.label_with_items(clause, nesting.item_markers(at))
  }

  found
}

// What was left out between two lines that have wording.
data Gap { has_blank_line: Bool = false, has_page_number: Bool = false }

fn paragraphs_of(text: Str) -> List<Paragraph> {
  var splitter = Splitter {}, gap = Gap {}
  for line in text.lines() {
    words = words_of(line)
    if words.is_empty() {
      gap.has_blank_line = true
    } else if is_page_line(words) {
      gap.has_page_number = true
    } else {
      splitter.add_line(words, replace(edit gap, Gap {}))
    }
  }

  splitter.begin(Paragraph {})
  splitter.done.filter(paragraph => not paragraph.words.is_empty())
}

// The paragraphs so far. `latest` is the number of the last clause.
data Splitter { done: List<Paragraph> = [], open: Paragraph = Paragraph {}, latest: Text = "" }

fn Splitter.begin(edit self, take next: Paragraph) { @done.push(replace(edit @open, next)) }

fn Splitter.add_line(edit self, line: [Text], gap: Gap) {
  resumes = gap.has_page_number and @open.is_resumed_by(line) or @open.has_limit_into(line)
  if gap.has_blank_line and not resumes and @open.has_wording() { @begin(Paragraph {}) }

  var at: Size = 0
  while line.get(at) is some(word) {
    marker = line[at..at + @marker_size_at(line, at)]
    if marker.is_empty() or @keeps_in_sentence(marker, at == 0) {
      @add_word(word, at == 0 and not resumes)
      at += 1
    } else {
      @begin(Paragraph { words: marker, marker_size: marker.size })
      at += marker.size
      if is_number(line[at - 1]) { @latest = bare_number(line[at - 1]) }
    }
  }
}

fn Splitter.add_word(edit self, word: Str, follows_line_end: Bool) {
  if starts_upper(word) and @open.is_complete(follows_line_end) { @begin(Paragraph {}) }
  @open.words.push(word)
}

// How many words from this one on make a marker that may begin a paragraph here.
fn Splitter.marker_size_at(self, line: [Text], at: Size) -> Size {
  size = if at == 0 and @is_marked_by_layout(line) { 1 } else { markers.size_in(line[at..]) }
  if size > 0 and @has_room_for_marker(line, at) { size } else { 0 }
}

// Whether a line's first word is a marker because of where it stands, whatever word follows it.
fn Splitter.is_marked_by_layout(self, line: [Text]) -> Bool {
  if markers.is_number_line(line) { return true }
  is_first_line = @done.is_empty() and @open.words.is_empty()
  markers.is_subclause_number(line[0]) and (is_first_line or @open.is_followed_by(line[0], @latest))
}

fn Splitter.has_room_for_marker(self, line: [Text], at: Size) -> Bool {
  match (at, is_item_marker(line[at])) {
    (0, true) => not @open.runs_on_into_item(line)
    (0, false) => not @open.runs_on_into_number(line[0], @latest)
    // Inside a line, an item begins only straight after its clause's number, as in "4.2 (a)".
    (_, true) => not @open.has_wording() and not is_item_marker(line[0])
    (_, false) => @open.has_paused()
  }
}

// Whether a marker is only a house number or a sum, in a sentence that hasn't ended.
fn Splitter.keeps_in_sentence(edit self, marker: [Text], is_at_line_start: Bool) -> Bool {
  if not markers.may_be_figure(marker, @latest, is_at_line_start) { return false }
  if @open.is_short_line() { @rejoin_address() } else { @open.is_mid_sentence() }
}

// If only short lines have come since a colon, they're the top of an address, and are joined to the
// words that lead into them. Returns false if they aren't.
fn Splitter.rejoin_address(edit self) -> Bool {
  first = @done.find_last_where(it => not it.is_short_line()) else return false
  if not (@done[first].words.last() else "").ends_with(":") { return false }
  words = @done[first..].flat_map(it => it.words) + @open.words
  @open = Paragraph { words, marker_size: @done[first].marker_size }
  @done.truncate(first)
  true
}

// Its first few words may be a marker, and the rest are its wording.
data Paragraph { words: List<Text> = [], marker_size: Size = 0 }

fn Paragraph.marker(self) -> [Text] { @words[..@marker_size] }
fn Paragraph.wording(self) -> [Text] { @words[@marker_size..] }
fn Paragraph.has_wording(self) -> Bool { @words.size > @marker_size }

// Whether the wording so far ends in a full stop or the like.
fn Paragraph.has_paused(self) -> Bool { ends_phrase(@wording().last() else "") }

// Whether what looks like an item, at the start of the next line, is part of this sentence.
fn Paragraph.runs_on_into_item(self, line: [Text]) -> Bool {
  last = (@words.last() else return false).lower_ascii()
  match (markers.numbering_of(line[0]), line[0].starts_with("(")) {
    // It may give a number again, as in "five (5) days".
    (:figures, true) if likely_opens_list(last) => @has_limit_into(line)
    (:figures, true) => not @has_paused() and last is not "and" | "or"
    // It may close a bracket, as in "(see Part 12)".
    (:figures, false) if @is_in_brackets() => true
    else => refers_to_any_marker(last)
  }
}

// Whether what looks like a clause's number, at the start of the next line, is part of this
// sentence, as it is after "under clause".
fn Paragraph.runs_on_into_number(self, number: Str, latest: Str) -> Bool {
  last = (@words.last() else return false).lower_ascii()
  if @is_heading_of(number, latest) { return false }
  refers_to_any_marker(last) or refers_to_number(last) and not is_first_under(number, latest)
}

fn refers_to_any_marker(word: Str) -> Bool {
  word is "clause" | "clauses" | "section" | "sections" | "schedule" | "under" | "in" | "within"
}

// An item or a first subclause still begins after these, as it does after "Ann shall agree to".
fn refers_to_number(word: Str) -> Bool {
  word is "paragraph" | "article" | "appendix" | "annex" | "exhibit" | "to" | "by" | "with" | "of"
    | "at" | "least" | "than"
}

fn is_first_under(number: Str, latest: Str) -> Bool { bare_number(number) == "{latest}.1" }

fn Paragraph.is_in_brackets(self) -> Bool {
  @words.last_where(word => word.has('(') or word.has(')')) is some(word) and not word.has(')')
}

// Whether the next line goes on with a time limit that was cut at a bracket or a hyphen, as "(10)
// days" does after "within ten", and "eight days" after "twenty-".
fn Paragraph.has_limit_into(self, line: [Text]) -> Bool {
  wording = @wording()
  last = wording.last() else return false
  (is_item_marker(line[0]) or tokens.ends_in_hyphen(last))
    and not ends_phrase(last)
    and limits.has_one_across(wording[max(wording.size - 2, 0)..], line)
}

// Whether it's a few words that this number is the first under.
fn Paragraph.is_heading_of(self, number: Str, latest: Str) -> Bool {
  is_first =
    is_first_under(number, latest) or @marker_size == 0 and bare_number(number) is "1" | "1.1"
  is_first and is_title(@wording())
}

// With no capital after it, a number only begins a clause if it's the one that's due.
fn Paragraph.is_followed_by(self, number: Str, latest: Str) -> Bool {
  if not markers.comes_next(number, latest) { return false }
  if @words.is_empty() or @is_heading_of(number, latest) { return true }

  // A subclause that runs on from its opening words stays with them.
  @has_paused() and not number.starts_with("{latest}.")
}

// Whether a capital letter that comes next begins a new paragraph.
fn Paragraph.is_complete(self, is_at_line_end: Bool) -> Bool {
  if @has_paused() {
    return @words.size > long_paragraph or is_at_line_end and @marker_size == 0
  }

  // A short line is a heading, unless it breaks off at a little word such as "the".
  wording = @wording()
  is_at_line_end and wording.size <= 4 and is_title(wording) and (wording.last() else "").size > 3
}

// Whether the line after a page number goes on with a sentence, as it doesn't after a heading.
fn Paragraph.is_resumed_by(self, line: [Text]) -> Bool {
  wording = @wording()
  last = wording.last() else return true
  if starts_lower(line[0]) { return true }
  if ends_sentence(last) { return false }
  if not is_title(wording) or starts_lower(wording[0]) { return true }

  // A few words may be a heading, or else a sentence that has only just begun.
  wording.any(word => is_little(word)) and not is_little(line[0]) and markers.size_in(line) == 0
}

// These are common in a sentence, where they only have a capital if they begin it.
fn is_little(word: Str) -> Bool {
  word.lower_ascii() is "the" | "a" | "an" | "this" | "each" | "either" | "any" | "all" | "if"
    | "on" | "in" | "within" | "after" | "before" | "of" | "to"
}

// Whether it's a few words by themselves, as a heading is, or a name in an address.
fn Paragraph.is_short_line(self) -> Bool { @marker_size == 0 and is_title(@words) }

// Whether the words since the last full stop are more than a heading.
fn Paragraph.is_mid_sentence(self) -> Bool {
  wording = @wording()
  rest = wording[(wording.find_last_where(word => ends_sentence(word)) else -1) + 1..]
  not is_title(rest) or starts_lower(rest.first() else "")
}
