// The highlights on a clause. Positions count words, so a highlight never cuts one in two.

// There's one pen for each part of a duty.
pub table Pen | label: Str     | hint: Str {
  party       | "Who"          | "who has to act"
  action      | "Must do what" | "what they have to do"
  allowance   | "How long"     | "the time that's allowed"
  trigger     | "From when"    | "what starts the clock"
}

// The words from `first` to `last`, with both included.
pub data Span { first: Size, last: Size } where first <= last

pub fn Span.between(one: Size, other: Size) -> Span {
  Span { first: min(one, other), last: max(one, other) }
}

pub fn Span.has(self, word: Int) -> Bool { @first <= word <= @last }
pub fn Span.overlaps(self, other: Span) -> Bool { @first <= other.last and other.first <= @last }

pub data Mark { pen: Pen, span: Span }

// Where marks overlap, the later one is on top.
pub fn pen_at(marks: [Mark], word: Int) -> Pen? {
  marks.last_where(mark => mark.span.has(word))?.pen
}

// Neighboring words that look alike. A flag points out words that may need marking.
pub data Run { text: Text, pen: Pen?, is_flagged: Bool }

// How some words read, with a space before each.
pub spec fn spaced(words: [Text]) -> [u8] { words.flat_map(word => " {word}".bytes) }

pub spec fn reading(shown: [Run]) -> [u8] { shown.flat_map(run => " {run.text}".bytes) }

pub fn runs(words: [Text], marks: [Mark], flagged: [Span] = []) -> List<Run> {
  claim reading(result) == spaced(words)

  var found = List<Run>()
  for position, word in words {
    invariant reading(found) == spaced(words[..position])

    pen = pen_at(marks, position)
    is_flagged = flagged.any(span => span.has(position))
    if edit found.last() is some(run) and run.pen == pen and run.is_flagged == is_flagged {
      run.text.add(" {word}")
    } else {
      found.push(Run { text: word, pen, is_flagged })
    }
  }

  found
}

pub fn plain_text(shown: [Run]) -> Text {
  claim if shown.is_empty() { result == "" } else { " {result}".bytes == reading(shown) }

  var text = ""
  for at, run in shown {
    if at > 0 { text.add(" ") }
    text.add(run.text)
  }

  text
}

test "highlighting never changes the wording" (words: List<Text>, marks: List<Mark>) {
  expect runs(words, marks).map(run => run.text).join(" ") == words.join(" ")
}
