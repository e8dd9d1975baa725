// Quotes a clause or an item with what it comes under, and with what comes under it. That's worked
// out from the markers in order, since labels can repeat, and unnumbered text has none to share.
import ./clauses { Clause }
import ./markers { Numbering, is_first_item, may_be_next_letter }
import ./marks { Mark, Run }
import ./words { maybe_opens_list, starts_lower, surely_opens_list }

// A path has the positions of all that a clause comes under, outermost first, and then its own. A
// paragraph that only carries on a clause or an item has the same path as that.
pub type Outline { pub readonly clauses: List<Clause>, paths: List<List<Size>> }
  claim @paths.size == @clauses.size
  claim every position, path in @paths {
    path.size > 0 and is_one_stretch(@clauses, path[0], position)
  }
  claim every item, path in @paths {
    every clause in 0..item {
      if is_item_of(@clauses, item, clause) { path.starts_with(@paths[clause]) }
    }
  }

spec fn is_numbered(clause: Clause) -> Bool {
  not clause.is_item() and not clause.marker.is_empty()
}

// Whether it's in the unbroken list of items that follows this numbered clause.
spec fn is_item_of(all: [Clause], item: Int, clause: Int) -> Bool {
  0 <= clause < item < all.size
    and is_numbered(all[clause])
    and every at in clause + 1..=item { all[at].is_item() and not begins_added_text(all, at) }
}

// Whether it's a numbered clause that no earlier one leads into, as "3.2 ... shall:" does 3.2.1.
spec fn starts_afresh(all: [Clause], position: Int) -> Bool {
  0 <= position < all.size
    and is_numbered(all[position])
    and every at in 0..position { not may_come_under(all[position], all[at]) }
}

// Whether no clause starts afresh on the way from the first of these to the last.
spec fn is_one_stretch(all: [Clause], first: Int, last: Int) -> Bool {
  first <= last and every at in first + 1..=last { not starts_afresh(all, at) }
}

pub fn Outline.new(all: [Clause]) -> Outline {
  claim result.clauses == all

  var paths = List<List<Size>>(), open = List<Opener>()
  for position, clause in all {
    invariant paths.size == position
    invariant open.first()?.numbering is none
    invariant every it in open { it.position < position }
    invariant every it in open { is_one_stretch(all, it.position, position - 1) }
    invariant every it in open { it.numbering is none or all[it.position].is_item() }
    invariant every at in 0..position {
      paths[at].size > 0 and is_one_stretch(all, paths[at][0], at)
    }

    invariant every item in 0..position {
      every above in 0..item {
        if is_item_of(all, item, above) { paths[item].starts_with(paths[above]) }
      }
    }

    // A numbered clause stays open for as long as its list goes on.
    invariant every above in 0..position {
      if is_item_of(all, position, above) { holds_open(open, paths[above]) }
    }

    if begins_added_text(all, position) { open.clear() }
    if clause.is_item() {
      open_item(edit open, all, position)
    } else if not clause.marker.is_empty() {
      open_clause(edit open, all, position)
    } else {
      place_paragraph(edit open, all, position)
    }

    prove open.size > 0
    prove every it in open { is_one_stretch(all, it.position, position) }
    path = open.map(it => it.position)
    prove path.size == open.size
    prove path[0] == open[0].position
    prove is_one_stretch(all, path[0], position)
    paths.push(path)
  }

  Outline { clauses: all, paths }
}

spec fn holds_open(open: [Opener], path: [Size]) -> Bool {
  path.size <= open.size
    and every at, position in path { open[at].position == position and open[at].numbering is none }
}

// An item's marker after those of the items that it comes under, such as "(a)(ii)". It's empty for
// anything but an item.
pub fn Outline.item_markers(self, position: Size) -> Text {
  if not @clauses[position].is_item() { return "" }

  // A path starts with what opens the list, which is its first item if it has no opening words.
  @paths[position][1..].filter(at => @clauses[at].is_item()).map(at => @clauses[at].marker).join("")
}

// The positions of the clauses and items that make up a quote.
fn Outline.quoted(self, marked: Size) -> List<Size> {
  require marked < @paths.size
  claim result.has(marked)
  claim every at in 1..result.size { result[at - 1] < result[at] }
  claim every position in result { position < @clauses.size }

  // A numbered clause is never quoted without its items, nor one of those without the clause.
  claim every other in 0..@clauses.size {
    if is_item_of(@clauses, other, marked) or is_item_of(@clauses, marked, other) {
      result.has(other)
    }
  }

  // A quote never reaches into another numbered clause, unless the one leads into the other.
  claim every other in result {
    is_one_stretch(@clauses, min(marked, other), max(marked, other))
  }

  own = @paths[marked]
  openings = @later_openings(marked)
  var found = List<Size>()
  for position, path in @paths {
    invariant position <= marked or found.has(marked)

    is_above = own.starts_with(path) or own[0] <= position and openings.has(path)
    is_related = path.starts_with(own) or position < marked and is_above

    // A contract that was saved with its page numbers still has them.
    if position == marked or is_related and not @clauses[position].is_page_number() {
      found.push(position)
    }
  }

  found
}

// New opening words such as "and the Customer shall:" may have no paragraph of their own, and end
// the item above. These are the paths of such items, in each list that this one is in.
fn Outline.later_openings(self, marked: Size) -> List<List<Size>> {
  own = @paths[marked]
  var found = List<List<Size>>()
  for position in own[0] + 1..=marked {
    (path, above) = (@paths[position], @paths[position - 1])
    list = path[..path.size - 1]
    if @clauses[position].marker.is_empty() or not own.starts_with(list) { continue }
    beside = above.get(list.size) else continue
    is_opened = maybe_opens_list(@clauses[position - 1].last_word())
    if is_opened or starts_again(@clauses[position], @clauses[beside]) { found.push(above) }
  }

  found
}

// The words of these clauses, with "…" for each gap. Every marker is kept but an opening number.
spec fn Outline.wording(self, positions: [Size]) -> [u8] {
  last = positions.last() else return []
  clause = @clauses.get(last) else return []
  earlier = positions[..positions.size - 1]
  opening = @wording(earlier)
  has_gap = opening.size > 0 and earlier.last() is some(previous) and previous + 1 < last
  has_marker = clause.is_item() or opening.size > 0 and clause.marker.size > 0
  opening
    + (if has_gap { " …".bytes } else { [] })
    + (if has_marker { " {clause.marker}".bytes } else { [] })
    + marks.spaced(clause.words())
}

// The highlights count words in the clause or item that was marked, and show only there.
pub fn Outline.quote(self, marked: Size, highlights: [Mark] = []) -> List<Run> {
  require marked < @clauses.size

  // It reads as the picked clauses do, word for word and in order, whatever is highlighted.
  claim marks.reading(result) == @wording(@quoted(marked))

  // None of the words that were marked is ever left out.
  claim marks.reading(result).contains(marks.spaced(@clauses[marked].words()))

  positions = @quoted(marked)
  var runs = List<Run>()
  for at, position in positions {
    invariant marks.reading(runs) == @wording(positions[..at])
    invariant if positions[..at].has(marked) {
      marks.reading(runs).contains(marks.spaced(@clauses[marked].words()))
    }

    clause = @clauses[position]
    is_inside = not runs.is_empty()
    if is_inside and positions[at - 1] + 1 < position { runs.push(unmarked("…")) }
    if clause.is_item() or is_inside and not clause.marker.is_empty() {
      runs.push(unmarked(clause.marker))
    }

    runs.append(marks.runs(clause.words(), if position == marked { highlights } else { [] }))
  }

  runs
}

fn unmarked(text: Str) -> Run { Run { text, pen: none, is_flagged: false } }

// A clause or an item that what follows may come under. Only an item has a numbering.
data Opener { position: Size, numbering: Numbering? }

// Within one paste, only a heading ends a numbered clause without starting another. In text that
// was saved by an earlier version, a short bullet does too.
fn begins_added_text(all: [Clause], position: Size) -> Bool {
  previous = all.get(position - 1) else return false
  previous.has_number()
    and not all[position].has_number()
    and not all[position].is_heading()
    and not all[position].is_bullet()
}

// Clause 3.2.1 comes under "3.2 The Customer shall:", but 3.2 doesn't need the heading "3. Tests".
fn open_clause(edit open: List<Opener>, all: [Clause], position: Size) {
  open.retain(it => may_come_under(all[position], all[it.position]))
  open.push(Opener { position, numbering: none })
}

fn may_come_under(clause: Clause, above: Clause) -> Bool {
  claim if result {
    not above.is_item() and clause.label.starts_with("{above.label}.")
  }

  surely_opens_list(above.text)
    and not above.is_item()
    and clause.label.starts_with("{above.label}.")
}

// An item stands beside the last that's numbered like it, or else under whatever came before it.
fn open_item(edit open: List<Opener>, all: [Clause], position: Size) {
  numbering = numbering_at(open, all, position)
  begins_list = is_first_item(all[position].marker) and awaits_items(open, all)
  if not begins_list and open.find_last_where(it => it.numbering == numbering) is some(beside) {
    open.truncate(beside)
  }

  // A list with no opening words opens itself, so that the words that close it have a place. With
  // an empty path, they would quote the whole contract, and be in every later quote.
  if open.is_empty() { open.push(Opener { position, numbering: none }) }
  open.push(Opener { position, numbering })
}

// After "(h)", an "(i)" is the next letter, unless "(ii)" follows it.
fn numbering_at(open: [Opener], all: [Clause], position: Size) -> Numbering {
  marker = all[position].marker
  numbering = markers.numbering_of(marker)
  if numbering != :roman or markers.is_second_numeral(all.get(position + 1)?.marker else "") {
    return numbering
  }

  letter = open.last_where(it => it.numbering == :letters) else return :roman
  if may_be_next_letter(marker, all[letter.position].marker) { :letters } else { :roman }
}

// A paragraph with no marker stands alone, unless it's in the middle of a list or of a clause.
fn place_paragraph(edit open: List<Opener>, all: [Clause], position: Size) {
  proved require if open.is_empty() {
    position == 0 or begins_added_text(all, position)
  } else {
    open[0].numbering is none
  }

  proved require every it in open {
    it.numbering is none or all.get(it.position) is some(item) and item.is_item()
  }

  claim open.size > 0 and open[0].numbering is none

  previous = all.get(position - 1) else return open_clause(edit open, all, position)
  if interrupts_list(open, all, position) { return }
  if all[position].is_bullet() and awaits_items(open, all) { return }
  is_inside = all[position].has_number() or is_in_item(open)
  if is_inside and starts_lower(all[position].text) {
    // Words such as "in each case within 5 days" close the whole list.
    if previous.text.bytes.last() is some(',' | ';' | '.') {
      open.retain(it => it.numbering is none)
    }
  } else if not (is_inside and previous.is_long()) {
    open_clause(edit open, all, position)
  }
}

fn interrupts_list(open: [Opener], all: [Clause], position: Size) -> Bool {
  if not is_in_item(open) and not awaits_items(open, all) { return false }
  next = all[position..].first_where(it => not it.marker.is_empty() or surely_opens_list(it.text))
    else return false
  next.is_item() and (awaits_items(open, all) or not is_first_item(next.marker))
}

fn is_in_item(open: [Opener]) -> Bool { open.last()?.numbering is not none }

fn awaits_items(open: [Opener], all: [Clause]) -> Bool {
  open.last() is some(last) and surely_opens_list(all[last.position].text)
}

fn starts_again(item: Clause, beside: Clause) -> Bool {
  is_first_item(item.marker) and not may_be_next_letter(item.marker, beside.marker)
}
