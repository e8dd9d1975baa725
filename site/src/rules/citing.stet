// Makes a clause's label when it's pasted, and cites it by that label from then on.
import ./clauses { Clause, paragraph_sign }

// The label for a clause's number. With an empty one, it's for the paragraph's place in the text.
pub fn label_for(number: Str, place: Int) -> Text {
  if number.is_empty() { "{paragraph_sign}{place}" } else { number }
}

// Adds an item's markers to its clause's label, so "4.1" and "2)(b)" make "4.1(2)(b)".
pub fn label_with_items(clause: Clause, markers: Str) -> Text {
  items = in_brackets(markers)

  // A list in figures that's under no numbered clause numbers its own paragraphs.
  numbers_itself = not clause.has_number() and items.bytes.get(1) is some('0'..='9')
  if numbers_itself { "{paragraph_sign}{items}" } else { "{clause.label}{items}" }
}

// Turns markers such as "2)(b)ii)" into "(2)(b)(ii)".
fn in_brackets(markers: Str) -> Text {
  insides = markers.replace("(", "").split(')').list().filter(it => not it.is_empty())
  insides.map(it => "({it})").join("")
}

// How a clause or an item is cited, such as "clause 4.2(b)".
pub fn name_of(all: [Clause], position: Size) -> Text {
  label = label_in_current_form(all, position)
  number = label.strip_prefix(paragraph_sign) else return "clause {label}"
  "paragraph {number}"
}

// An earlier version saved item "2)" of clause 4.1 as "4.12)", and saved labels are never
// rewritten. Only the marker of the outermost item says where the clause's number ends.
fn label_in_current_form(all: [Clause], position: Size) -> Text {
  label = all[position].label
  (start, some(_)) = label.cut(')') else return label
  outermost = all[..=position].last_where(it => it.label.bytes.count(byte => byte == ')') == 1)
    else return label
  number = label[..=start.size].strip_suffix(outermost.marker) else return label
  "{number.strip_suffix("(") else number}{in_brackets(label[number.size..])}"
}
