import ./citing
import ./contract { Contract, Event }
import ./duties { Duty }
import ./helpers { duty }
import ./marks { Span }
import ./report
import ./splitting { split }
import ./words { words_of }

// What the copied list quotes for a duty in each of the text's clauses and items.
fn quotes(take contract: Contract) -> List<Text> {
  tea = contract.add_event(Event { name: "Tea" })
  for clause in 0..contract.clauses.size {
    _ = contract.add_duty(Duty { ..duty(:event(tea)), clause })
  }

  lines = report.write(contract).lines()
  lines.filter_map(line => Text((try line.strip_prefix("  “")).cut_text("” (").0))
}

const numberings: List<List<Text>> = [
  ["(a)", "(b)", "(c)", "(d)", "(e)", "(f)"],
  ["(i)", "(ii)", "(iii)", "(iv)", "(v)", "(vi)"],
  ["(A)", "(B)", "(C)", "(D)", "(E)", "(F)"],
  ["1)", "2)", "3)", "4)", "5)", "6)"],
]

type Depth = Int where 0 <= it <= 4

// Each line's place in an outline. [2, 0, 1] is the third clause's first item's second item.
fn outline_of(depths: [Depth]) -> List<List<Int>> {
  var places = List<List<Int>>(), place = List<Int>()
  for depth in depths {
    if depth >= place.size {
      place.push(0)
    } else {
      if place[depth] == 5 { continue }
      place.truncate(depth + 1)
      place[depth] += 1
    }

    places.push(place)
  }

  places
}

test "in any outline, an item is named and quoted with what's above it, and has what's under it" (
  depths: List<Depth>,
  first_numbering: Depth,
  is_numbered: Bool,
  has_colons: Bool,
) {
  places = outline_of(depths)
  var text = "", lines = List<Text>(), names = List<Text>()
  for at, place in places {
    has_items = places.get(at + 1) is some(next) and next.size > place.size
    line = "Ann shall do w{at}{if has_items and has_colons { ":" } else { "." }}"
    if place.size == 1 {
      // Numbers repeat, as they do in a schedule.
      text.add(if is_numbered { "3.{place[0] % 2} {line}\n" } else { "\n{line}\n" })
      lines.push(line)
      names.push("3.{place[0] % 2}")
    } else {
      marker = numberings[(first_numbering + place.size) % 4][place[place.size - 1]]
      text.add("{marker} {line}\n")
      lines.push("{marker} {line}")
      above = places.find(place[..place.size - 1]) else panic("an item comes under something")
      names.push("{names[above]}({marker.strip_prefix("(") else marker}")
    }
  }

  if is_numbered { expect split(text).map(it => it.label) == names }
  found = quotes(Contract("Test", text))
  expect found.size == places.size
  for marked, quote in found {
    var expected = List<Text>(), last = -1
    for at, place in places {
      if not place.starts_with(places[marked]) and not places[marked].starts_with(place) {
        continue
      }

      if last >= 0 and last < at - 1 { expected.push("…") }
      expected.push(lines[at])
      last = at
    }

    expect quote == expected.join(" ")
  }
}

fn quotes_of(text: Str) -> List<Text> { quotes(Contract("Test", text)) }

const pieces: List<Text> = [
  "\n", "\n\n", "\n3. ", "\n3.1 ", "\n(a) ", "\n(b) ", "\n(h) ", "\n(i) ", "\n(ii) ", "Ann shall ",
  "pay ", "this: ", "it; ", "Fees ", "now. ",
]

test "any quote has all the marked words, and only the contract's words in order" (
  choices: List<u8>,
) {
  // A drawn list may start again thousands of times, and then each item quotes all those above it.
  set_time_limit(5m)
  text = choices.map(choice => pieces[choice % pieces.size]).join("")
  contract = Contract("Test", text)
  for position, quote in quotes(contract) {
    expect quote.contains(contract.clauses[position].text)
    expect not quote.starts_with("…") and not quote.ends_with("…")
    var unmatched = words_of(quote).filter(word => word != "…")
    for word in words_of(text) {
      if unmatched.first() == word { _ = unmatched.remove(0) }
    }

    expect unmatched.is_empty()
  }
}

test "highlights stay on the words that were marked" {
  outline = Outline(split("1. Ann shall:\n(a) wash the cups:\n(i) in hot water."))
  runs = outline.quote(1, highlights: [Mark { pen: :action, span: Span.between(0, 1) }])
  expect runs.filter(run => run.pen is not none).map(run => run.text) == ["wash the"]
}

test "an (i) after an (h) may be the next letter or the first numeral" {
  expect quotes_of("1. Ann shall:\n(h) dry;\n(i) rest.")[2] == "Ann shall: … (i) rest."
  found = quotes_of("1. Ann shall:\n(h) dry:\n(i) cups;\n(ii) pans;\n(i) rest.")
  expect found[1] == "Ann shall: (h) dry: (i) cups; (ii) pans;"
  expect found[4] == "Ann shall: … (i) rest."
}

test "each list in a clause has its own opening words" {
  expect quotes_of("1. Ann shall:\n(a) wash.\n\nBo shall:\n(b) dry.\n\nCy may rest.") == [
    "Ann shall: (a) wash.",
    "Ann shall: (a) wash.",
    "Bo shall: (b) dry.",
    "Bo shall: (b) dry.",
    "Cy may rest.",
  ]
}

test "a list goes on past a footer or an item's second paragraph" {
  between = each("Acme Ltd", "Soap is free.")
  found = quotes_of("1. Ann shall:\n(a) wash.\n\n{between}\n\n(b) dry.")
  expect found[0] == "Ann shall: (a) wash. {between} (b) dry."
  expect found[3] == "Ann shall: … (b) dry."
}

test "the words that close a list are the clause's own" {
  found = quotes_of("1. Ann shall:\n(a) wash; and\n(b) dry,\n\nin each case within 5 days.")
  whole = "Ann shall: (a) wash; and (b) dry, in each case within 5 days."
  expect found == [whole, "Ann shall: (a) wash; and", "Ann shall: … (b) dry,", whole]
}

test "an item that was cut for its length is quoted whole" {
  item = "(a){" Wash all of the cups.".repeat(30)}"
  expect quotes_of("1. Ann shall:\n{item}") == List.filled(3, Text("Ann shall: {item}"))
}

test "a numbered subclause comes under words that lead into it, but not under a heading" {
  expect quotes_of("3. Chores\n3.1 Ann shall:\n3.1.1 Wash;\n3.1.2 Dry.\n3.10 Bo shall rest.") == [
    "Chores", "Ann shall: 3.1.1 Wash; 3.1.2 Dry.", "Ann shall: 3.1.1 Wash;",
    "Ann shall: … 3.1.2 Dry.", "Bo shall rest.",
  ]
}

test "an item that's added later doesn't come under the last numbered clause" {
  var contract = Contract("Test", "9. Ann shall sign.")
  contract.append_text("(a) Bo shall pay.")
  expect quotes(contract) == ["Ann shall sign.", "(a) Bo shall pay."]
}

test "the words that close a list with no opening words are quoted with that list alone" {
  list = "(a) wash; and\n(b) dry,\n\nin each case within 5 days."
  is_added = each(false, true)
  var contract = Contract("Test", if is_added { "1. Cy shall sign." } else { "" })
  contract.append_text("{list}\n2. Bo shall pay.")
  expect quotes(contract)[if is_added { 1 } else { 0 }..] == [
    "(a) wash; and",
    "(b) dry,",
    "(a) wash; and (b) dry, in each case within 5 days.",
    "Bo shall pay.",
  ]
}

test "a bullet after a blank line is quoted with its opening words" {
  expect quotes_of("4.1 Within 5 days Ann shall:\n\n• wash;\n\n• dry.")[1]
    == "Within 5 days Ann shall: • wash; • dry."
}

test "a bulleted list is quoted and cited as its clause, however it's spaced" {
  bullet = each("•", "●", "▪", "◦", "·", "\u{f0b7}", "*", "-", "–")
  items = each(["wash;", "dry."], ["Wash it.", "Dry it."], ["Cups", "Pans"])
  lines = [Text("Ann shall:")] + items.map(item => "{bullet} {item}")
  text = "4.1 {lines.join(each("\n", "\n\n"))}\n\nShe may rest.\n\n4.2 Bo sings."
  found = quotes_of(text)
  expect found[found.size - 2..] == ["She may rest.", "Bo sings."]
  expect found[..found.size - 2].all(quote => quote == lines.join(" "))
  expect split(text)[..found.size - 1].all(it => it.label == "4.1")
}

test "a saved list goes on past a page number in dashes, which took its clause's number away" {
  outline = Outline([
    Clause { label: "1", marker: "1.", text: "Ann shall:" },
    Clause { label: "¶2", marker: "", text: "- 2 -" },
    Clause { label: "¶3(a)", marker: "(a)", text: "wash." },
  ])
  expect marks.plain_text(outline.quote(2)) == "Ann shall: - 2 - (a) wash."
}

test "new opening words between two items are quoted with the items that they lead into" {
  (above, opening, third, fourth) = each(
    ("data,", "and the Customer shall:", "(c)", "(d)"),
    ("data.", "The Customer shall:", "(c)", "(d)"),
    ("data.", "The Customer shall", "(a)", "(b)"),
  )
  payment = "{third} pay all fees within 30 days after termination; and"
  contract = Contract(
    "Test",
    """
      4.1 On termination the Supplier shall:
      (a) return the keys; and
      (b) delete the {above}
      {opening}
      {payment}
      {fourth} return the equipment.
      """,
  )
  expect contract.clauses[3..].map(it => it.label) == ["4.1{third}", "4.1{fourth}"]
  first = "On termination the Supplier shall: … (b) delete the {above} {opening}"
  expect quotes(contract)[1..] == [
    "On termination the Supplier shall: (a) return the keys; and",
    first,
    "{first} {payment}",
    "{first} … {fourth} return the equipment.",
  ]
}

table Opening | words: Str {
  colon       | "shall:"
  dash        | "shall —"
  long        | "shall, at its own cost:"
  bare        | "must"
  negative    | "shall not"
}

table Ending  | text: Str {
  semicolon   | ";"
  stop        | "."
  conjunction | "; and"
  comma       | ","
  nothing     | ""
}

// Words that hand the rest of a list to another party, and how the item above them ends.
data Handover { above: Ending, opening: Opening, is_capital: Bool, restarts: Bool }

const list_styles = numberings + [
  ["(1)", "(2)", "(3)", "(4)", "(5)", "(6)"],
  ["4.1.1", "4.1.2", "4.1.3", "4.1.4", "4.1.5", "4.1.6"],
]

test "in any list and layout, the last party named before each quoted item is the one that it binds" (
  handovers: [Handover?; 5],
  style: u8,
  has_blank_lines: Bool,
) {
  markers = list_styles[style % list_styles.size]
  var lines: List<Text> = ["4.1 The P0 shall:", "{markers[0]} Do w0"]
  var parties: List<Int> = [0]
  var next = 1
  for at, handover in handovers {
    lines[lines.size - 1].add(handover?.above.text else ";")
    if handover is some(change) {
      lines.push(
        "{if change.is_capital { "The" } else { "and the" }} P{at + 1} {change.opening.words}"
      )
      if change.restarts and markers[0].ends_with(")") { next = 0 }
    }

    parties.push(if handover is none { parties[at] } else { at + 1 })
    lines.push("{markers[next]} Do w{at + 1}")
    next += 1
  }

  contract = Contract("Test", lines.join(if has_blank_lines { "\n\n" } else { "\n" }))
  for quote in quotes(contract) {
    var party = -1
    for word in words_of(quote) {
      if word.strip_prefix("P") is some(number) { party = number.to_int() else -1 }
      item = word.strip_prefix("w").map(rest => Int(rest[0] - '0')) else continue
      expect (quote, item, party) == (quote, item, parties[item])
    }
  }
}

test "new opening words reach every item under theirs, and none outside their own list" {
  found =
    quotes_of("1. Ann shall:\n(a) wash:\n(i) cups;\n(ii) pans, and Bo shall:\n(b) dry:\n(i) cups.")
  expect found[5] == "Ann shall: … (ii) pans, and Bo shall: (b) dry: (i) cups."
  inner = quotes_of("1. Ann shall:\n(a) wash:\n(i) cups, then soak:\n(ii) pans;\n(b) dry.")
  expect inner[3..]
    == ["Ann shall: (a) wash: (i) cups, then soak: (ii) pans;", "Ann shall: … (b) dry."]
}

test "opening words with no colon or \"shall\" are known by \"to\", or by the letters starting again" {
  (opening, marker) = each(("Bo agrees to", "(c)"), ("Bo undertakes, at once,", "(a)"))
  expect quotes_of("1. Ann shall:\n(a) wash;\n(b) dry.\n{opening}\n{marker} pay.")[3]
    == "Ann shall: … (b) dry. {opening} {marker} pay."
}

test "however its markers are printed, a citation has each item in brackets of its own" (
  depths: List<Depth>,
  first_numbering: Depth,
  has_both_brackets: [Bool; 5],
  is_numbered: Bool,
) {
  places = outline_of(depths)
  var text = "", numbers = List<Text>(), printed = List<Text>(), items = List<Text>()
  for at, place in places {
    if place.size == 1 {
      text.add(if is_numbered { "{at % 12 + 1}.1 Ann shall:\n" } else { "\nAnn shall:\n" })
      (numbers, printed, items) = (numbers + ["{at % 12 + 1}.1"], printed + [""], items + [""])
      continue
    }

    marker = numberings[(first_numbering + place.size) % 4][place[place.size - 1]]
    bare = marker.strip_prefix("(") else marker
    written = "{if has_both_brackets[place.size - 1] { "(" } else { "" }}{bare}"
    text.add("{written} do this.\n")
    above = places.find(place[..place.size - 1]) else panic("an item comes under something")
    numbers.push(numbers[above])
    printed.push("{printed[above]}{written}")
    items.push("{items[above]}({bare}")
  }

  found = split(text)
  expect found.size == places.size
  for at in 0..found.size {
    paragraph = if items[at].bytes.get(1) is some('1'..='9') { "" } else { "{at + 1}" }
    number = if is_numbered { "clause {numbers[at]}" } else { "paragraph {paragraph}" }
    expect citing.name_of(found, at) == "{number}{items[at]}"
  }

  // An earlier version saved the markers as they were printed. Its numbers stay as they were.
  var saved = List<Clause>()
  for at, clause in found {
    number = if is_numbered { numbers[at] } else { "¶{at + 1}" }
    saved.push(Clause { ..clause, label: "{number}{printed[at]}" })
  }

  for at in 0..saved.size {
    number = if is_numbered { "clause {numbers[at]}" } else { "paragraph {at + 1}" }
    expect citing.name_of(saved, at) == "{number}{items[at]}"
  }
}

test "a (v) after (u) and an (x) after (w) are letters, though numerals come between them" {
  last = "(x) lock up within 2 days after the visit."
  text = "4.1 The Supplier shall:\n(t) clean;\n(u) polish;\n(v) dust:\n(i) the desks;\n(ii) the shelves;\n(w) sweep;\n{last}"
  found = split(text)
  expect List.filled_by(found.size, at => citing.name_of(found, at))[1..] == [
    "clause 4.1(t)", "clause 4.1(u)", "clause 4.1(v)", "clause 4.1(v)(i)", "clause 4.1(v)(ii)",
    "clause 4.1(w)", "clause 4.1(x)",
  ]
  expect quotes_of(text).last() == "The Supplier shall: … {last}"
}
