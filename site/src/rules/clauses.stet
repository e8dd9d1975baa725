// A clause, an item or a paragraph, as it's saved. splitting.stet finds them in a contract's text.
import ./markers { is_item_marker }
import ./words { is_page_line, is_title, starts_with_bullet, words_of }

// A paragraph of more words than this is cut at the end of a sentence, to keep it easy to mark.
pub const long_paragraph = 120

// This begins the label of a paragraph that's under no numbered clause.
pub const paragraph_sign = "¶"

pub data Clause {
  // Its number, such as "4.2", "4.2(b)" or "¶3". Cite it by `citing.name_of`.
  label: Text,
  // The number as the contract prints it, such as "(b)". It may be empty.
  marker: Text,
  // The wording, with one space between each two words.
  text: Text,
}

pub fn Clause.words(self) -> List<Text> { words_of(@text) }
pub fn Clause.last_word(self) -> Str { @text.cut_last(' ').1 else @text }

pub fn Clause.has_number(self) -> Bool { not @label.starts_with(paragraph_sign) }
pub fn Clause.is_item(self) -> Bool { is_item_marker(@marker) }
pub fn Clause.is_bullet(self) -> Bool { starts_with_bullet(@text) }
pub fn Clause.is_heading(self) -> Bool { not @is_item() and is_title(@words()) }
pub fn Clause.is_page_number(self) -> Bool { @marker.is_empty() and is_page_line(@words()) }

// Whether it may have been cut for its length, so that the next paragraph is the rest of it.
pub fn Clause.is_long(self) -> Bool { words_of("{@marker} {@text}").size > long_paragraph }
