fn outline(text: Str) -> List<Text> { split(text).map(it => "{it.label}|{it.text}") }

test "numbered clauses are found, and their wrapped lines are joined" {
  text =
    "4. Payment\r\n4.1 The Client shall pay within\r\n30 Working Days.\r\n4.2\u{a0}Fees are net."
  expect outline(text)
    == ["4|Payment", "4.1|The Client shall pay within 30 Working Days.", "4.2|Fees are net."]
  expect split(text).map(it => it.is_heading()) == [true, false, false]
}

test "a reference at the start of a line isn't a new clause" {
  expect outline("5.1 Pay as in\n4.2 above.") == ["5.1|Pay as in 4.2 above."]
  expect outline("5.1 See clause\n4.2. Then pay.") == ["5.1|See clause 4.2. Then pay."]
  expect outline("5.1 Pay within\n10 Business Days of\ndelivery.").size == 1
}

test "lettered items and later paragraphs belong to the clause above them" {
  expect outline("Section 7. Ann shall:\n(a) wash;\n(b) dry.\n\nShe may rest.")
    == ["7|Ann shall:", "7(a)|wash;", "7(b)|dry.", "7|She may rest."]
}

test "a number may have no dot, or a line of its own" {
  expect outline("4 Payment\n4.1\nAnn pays.\n5.\nBo sings.")
    == ["4|Payment", "4.1|Ann pays.", "5|Bo sings."]
}

test "a schedule doesn't take the number of the last clause" {
  expect outline("9. Ann signs.\n\nSchedule 1\n\nBo pays.")
    == ["9|Ann signs.", "¶2|Schedule 1", "¶3|Bo pays."]
}

test "text with no numbers is split into paragraphs" {
  expect outline("Ann shall\npay.\nBo shall sing.") == ["¶1|Ann shall pay.", "¶2|Bo shall sing."]
  expect citing.name_of(split("Cy shall hum.", earlier: 2), 0) == "paragraph 3"
}

test "text with no line breaks is still split" {
  expect outline("1.1 Ann pays. 1.2 Bo sings.") == ["1.1|Ann pays.", "1.2|Bo sings."]
  expect split("Ann shall pay the fee. ".repeat(60)).map(it => it.words().size) == [125, 125, 50]
}

expect split(" \n\t\u{a0}").is_empty()

const pieces: List<Text> = [
  " ", " ", "\n", "\n\n", "4.2 ", "7", "(a) ", "Section ", "Pay ", "é", ".", "\nPage 7", " of 9",
]

fn without_page_numbers(text: Str) -> Text {
  kept = text.lines().filter(line => {
    shape = words_of(line).map(word => {
      if word.bytes.all(byte => byte is '0'..='9') { Text("N") } else { word.lower_ascii() }
    })

    shape.join(" ") is not "page N" | "page N of N"
  })

  kept.join("\n")
}

test "no word but a page number's is lost, changed or moved" (choices: List<u8>, ending: Text) {
  text = choices.map(choice => pieces[choice % pieces.size]).join("") + ending
  expect split(text).flat_map(it => words_of("{it.marker} {it.text}"))
    == words_of(without_page_numbers(text))
}

test "a line break in the middle of a time limit doesn't split its clause" {
  expect outline("5.1 Ann shall pay within five\n(5) Business Days.")
    == ["5.1|Ann shall pay within five (5) Business Days."]
  expect split("5. Ann shall:\n(1) wash; and\n(2) dry.").map(it => it.label)
    == ["5", "5(1)", "5(2)"]
}

test "a heading isn't run into the line below it" {
  expect outline("4. Late payment\nClient shall pay.") == ["4|Late payment", "4|Client shall pay."]
  expect outline("4. On receiving the\nGoods, Ann shall pay.").size == 1
}

test "roman numerals are cited under their letter" {
  text =
    "7. Ann shall:\n(g) clean:\n(i) cups;\n(ii) pans;\n(h) dry;\n(i) rest.\n8. Bo shall:\n(i) sing."
  expect split(text).map(it => it.label)
    == ["7", "7(g)", "7(g)(i)", "7(g)(ii)", "7(h)", "7(i)", "8", "8(i)"]
}

const page_numbers = ["Page 2", "PAGE 10 OF 12", " page\u{a0}3 of 3\r", "Page 1\n\n\u{c}Page 2"]

// Each way to put a page number between two lines.
fn page_breaks() -> List<Text> {
  gaps = ["\n", "\n\n", "\n \n\n"]
  page_numbers.flat_map(line => gaps.flat_map(above => gaps.map(below => "{above}{line}{below}")))
}

test "a page number between any two words of a sentence changes no clause" {
  (above, sentence) = each(
    ("5.7 ", "The Customer shall return the Supplier's Equipment within ten (10) Business Days."),
    ("5.7 ", "On termination of this Agreement, Acme Ltd. shall act under clause 4.2 at once."),
    ("5.7 Ann shall:\n(a) ", "deliver Equipment to Bo; and"),
    ("Terms\n\n", "Within ten Business Days Ann shall pay; Bo shall send these: Cups and Pans."),
  )

  below = "\n5.8 Bo shall sing."
  words = words_of(sentence)
  for at in 1..words.size {
    for page_break in page_breaks() {
      text = "{above}{words[..at].join(" ")}{page_break}{words[at..].join(" ")}{below}"
      expect outline(text) == outline("{above}{sentence}{below}")
    }
  }
}

test "a page number between any two paragraphs changes no clause" {
  paragraphs: List<Text> = [
    "Service Agreement", "Ann is “the Customer.”", "Bo is the Supplier.", "4. Late payment",
    "Client shall pay.", "5. The Payment Schedule", "5.1 Ann shall:", "(a) wash; and", "(b) dry.",
    "She may rest.", "6. Return of the Equipment", "The Customer shall return it.", "Schedule 1",
    "Bo shall sing.",
  ]

  for at in 0..=paragraphs.size {
    for line in page_numbers {
      paged = paragraphs[..at] + [Text(line)] + paragraphs[at..]
      expect outline(paged.join("\n\n")) == outline(paragraphs.join("\n\n"))
    }
  }
}

test "a line that isn't just a page number is kept" {
  line =
    each("page 2 of the Order", "Page 2.", "Page two", "Page 2 of", "Acme Page 2", "2", "- 2 -")
  expect outline("1. Ann shall see\n{line}\nand pay.") == ["1|Ann shall see {line} and pay."]
}

test "a clause that opens with an item isn't taken for part of the one above" {
  expect outline("4.1 Ann pays.\n4.2 (a) Bo sings.\n(b) Cy hums.")
    == ["4.1|Ann pays.", "4.2|", "4.2(a)|Bo sings.", "4.2(b)|Cy hums."]
}

test "a reference or an address at the start of a line doesn't renumber the rest of its clause" {
  (first, rest) = each(
    ("Ann shall pay the fees in Appendix", "2. They are due in 5 days."),
    ("Ann shall send notice to", "12 High Street\nLondon in 5 days."),
  )
  expect outline("5.1 {first}\n{rest}") == ["5.1|{first} {rest.replace("\n", " ")}"]
}

// The number of the clause that has this word in it.
fn number_at(text: Str, word: Str) -> Text? {
  Text((try split(text).first_where(it => it.words().has(word))).label.cut('(').0)
}

test "each clause has its own number, however its wording opens" {
  opening = each("Ann", "30 days later Ann", "(a) Ann", "[Ann]", "'Fees'", "eBay", "\n\nAnn")
  gap = each("\n", "\n\n")
  heading = each("Late payment", "The Payment Schedule", "Appendix")
  numbers = ["3.9", "3.10", "4", "4.1", "4.2", "5.1"]
  lines =
    numbers.map(it => if it == "4" { "4. {heading}" } else { "{it} {opening} shall do w{it} now." })
  for number in numbers.filter(it => it != "4") {
    expect number_at(lines.join(gap), "w{number}") == number
  }
}

test "wherever a line wraps, a clause stays whole" {
  sentence = each(
    "Ann shall pay the fees in Appendix 2. They are due as in Annex 1. Bo collects them.",
    "Ann shall act under paragraph 5.2. She shall keep to Article 6. Fees are in Exhibit 3. Bo knows.",
    "Ann shall pay as required by Section 4.2. She shall comply with Clause 5.2. Bo may not.",
    "Ann shall write to 12 High Street",
    "Ann shall pay a fee of 12.50 Euros at least 1.5 Months before tea.",
    "Ann shall obey clauses 4.1 and 5.2 below, and pay interest at 5.2 per cent.",
  )

  words = words_of(sentence)
  for at in 1..words.size {
    text = "5.1 {words[..at].join(" ")}\n{words[at..].join(" ")}\n5.2 Bo sings."
    expect outline(text) == ["5.1|{sentence}", "5.2|Bo sings."]
  }
}

test "a marker on a line of its own stays with its wording" {
  gap = each("\n", "\n\n")
  expect outline(["4.1", "Ann shall:", "(a)", "wash;", "(b)", "dry."].join(gap))
    == ["4.1|Ann shall:", "4.1(a)|wash;", "4.1(b)|dry."]
}

test "an item is cited with each item that it comes under, and with no other" {
  text = "7. Ann shall:\n(a) wash:\n(i) cups:\n(A) red;\n(ii) pans;\n(b) dry:\n(1) cups."
  expect split(text).map(it => it.label)
    == ["7", "7(a)", "7(a)(i)", "7(a)(i)(A)", "7(a)(ii)", "7(b)", "7(b)(1)"]
}

test "opening words that end in \"to\" don't swallow their first subclause" {
  expect split("3.2 Ann shall agree to\n3.2.1 Wash; and\n3.2.2 Dry.").map(it => it.label)
    == ["3.2", "3.2.1", "3.2.2"]
}

test "an address or a sum stays in its sentence, however that's laid out" {
  (above, label) = each(
    ("8.1 ", "8.1"),
    ("8.1 Notices\n", "8.1"),
    ("8.1 Bo sings.\n\n", "8.1"),
    ("8.1 Bo shall:\n(a) ", "8.1(a)"),
    ("", "¶1"),
  )
  rest = each(
    ":\n12 High Street\nLeeds",
    ":\nNorthgate Ltd\n3 High Street\nLeeds LS1 4AB",
    ":\nThe Secretary\nNorthgate Ltd,\n12 High Street,\nLeeds",
    ":\n\nNorthgate Ltd\n12 High Street\nLeeds",
    " Northgate Ltd\n12 High Street",
    " Bo this fee: 25.00 GBP",
    " Bo this fee:\n25.00 GBP",
    " Bo these fees: 2.5 Percent for cups; 7.50 Euros for pans;\n30.00 GBP",
  )
  sentence = "Ann must send to{rest}\nwithin 5 days."
  found = outline("{above}{sentence}\n8.2 Cy hums.")
  expect found[found.size - 2..] == ["{label}|{words_of(sentence).join(" ")}", "8.2|Cy hums."]
}

test "an extract keeps its numbers, whatever it skips" {
  gap = each("\n", "\n\n")
  for above in [
    "Service Agreement", "8. Notices", "8.1 Ann pays.", "8.1 Ann shall pay “the Fee.”",
    "8.1 Ann shall pay (in cash.)", "8.1 Ann shall:\n(a) pay.", "8.1 Ann shall pay.\nTermination",
  ] {
    for number in ["12", "12.", "12.1", "12.10", "8.4", "2.03", "Clause 12"] {
      found = split("{above}{gap}{number} Bo Sings")
      expect (above, found.last()?.marker) == (above, Text(number))
    }
  }

  // It may also skip the end of a sentence.
  for above in ["It is agreed that:", "8.1 Ann shall:\n(a) pay; and", "8.1 Ann shall pay"] {
    for number in ["12.", "12.1", "8.1.4", "Clause 12"] {
      found = split("{above}{gap}{number} Bo Sings")
      expect (above, found.last()?.marker) == (above, Text(number))
    }
  }
}

test "the number that's due begins a clause even in mid-sentence" {
  expect split("8.9 Ann shall pay\n8.10 Bo shall: 8.10.1 Sing\n9 Fees").map(it => it.label)
    == ["8.9", "8.10", "8.10.1", "9"]
}

test "each item up to the 99th is its own" {
  bracket = each("(", "")
  markers = List.filled_by(99, at => "{bracket}{at + 1})")
  text = "9.2 Ann shall:\n{markers.map(it => "{it} wash;").join(each("\n", "\n\n"))}"
  expect outline(text)[1..] == List.filled_by(99, at => "9.2({at + 1})|wash;")
}

test "a figure in brackets that a line break cuts from its sentence isn't an item" {
  gap = each("\n", "\n\n", "\n\nPage 2\n\n")
  for (spelled, figure) in [("ten", 10), ("forty-five", 45), ("ninety nine", 99)] {
    expect outline("5.1 Ann shall pay within {spelled}{gap}({figure}) days after delivery.")
      == ["5.1|Ann shall pay within {spelled} ({figure}) days after delivery."]
  }

  expect outline("5.1 Ann shall give a thirty-{gap}(30) day notice.").size == 1
  expect outline("5.1 Ann shall pay (see Part\n12) at once.").size == 1
}

fn names(text: Str) -> List<Text> {
  found = split(text)
  List.filled_by(found.size, at => citing.name_of(found, at))
}

test "an item under another is cited with both brackets too" {
  text = "4.1 The Customer shall:\na) pay the deposit;\nb) before renewal:\ni) give notice;\nii) return the keys."
  expect names(text).last() == "clause 4.1(b)(ii)"
}

test "a list in figures that's under no numbered clause is cited by its own numbers" {
  (title, bracket) = (each("Cleaning Agreement\n\n", ""), each("", "("))
  found = names(
    "{title}{bracket}1) The Customer shall pay the deposit within 5 days after signing.\n{bracket}2) The Customer shall give notice at least 60 days before the Renewal Date."
  )
  expect found[found.size - 2..] == ["paragraph (1)", "paragraph (2)"]
}
