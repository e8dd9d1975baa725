import ./allowance { Count }
import ./duties { Trigger }
import ./words { words_of }

// The draft for the first limit in one of the text's clauses.
fn draft_in(text: Str, clause: Size) -> Draft {
  contract = Contract("Test", text)
  suggest(contract, clause, unmarked(contract, clause)[0])
}

fn drafted(text: Str, clause: Size = 0) -> Text {
  draft = draft_in(text, clause)
  "{draft.party}|{draft.action}|{draft.count else -1} {draft.direction?.name else "?"}|{draft.event_name}"
}

test "a duty is drafted wherever in the sentence its limit stands" {
  text = each(
    "Fees are net. The Service Provider shall pay the fee within 5 days of the Start Date. Bo sings.",
    "Within 5 days of the Start Date, the Service Provider shall pay the fee.",
    "The Service Provider shall, no later than 5 days after the Start Date, pay the fee.",
  )

  expect drafted(text) == "Service Provider|Pay the fee|5 after|Start Date"
}

test "what the sentence doesn't say is left blank" {
  expect drafted("Invoices shall be paid within 30 days.") == "|Be paid|30 ?|"
  expect drafted("(a) wash up within 2 days of dinner; and") == "|Wash up|2 after|Dinner"
}

expect drafted("Either party may cancel at least 9 days before renewal.")
  == "Either party|May cancel|9 before|Renewal"

expect drafted("Ann shall pay 5 to 10 days before tea.") == "Ann|Pay 5 to|-1 before|Tea"
expect drafted("Ann shall pay within 5 days (notice is by post).") == "Ann|Pay|5 ?|"

test "the words that name a notice join the action, once" {
  expect drafted("Ann must give 3 months’ written notice of the renewal.")
    == "Ann|Give written notice|3 before|Renewal"
  expect drafted("Ann must give 9 days' notice prior to renewal.")
    == "Ann|Give notice|9 before|Renewal"
  expect drafted("Ann may cancel on 9 days' advance notice in writing.")
    == "Ann|May cancel on advance notice in writing|9 before|"
  expect drafted("(a) 9 days' written notice;") == "|Written notice|9 before|"
}

test "a limit isn't notice just because its sentence mentions one" {
  expect drafted("1.4 The Customer shall give notice 30 days or more before the Renewal Date.")
    == "Customer|Give notice|30 ?|"
  expect drafted("1.5 The Customer shall cure the breach within 30 days of written notice.")
    == "Customer|Cure the breach|30 after|Written notice"
}

test "one duty doesn't hide two limits that are alike" {
  var contract = Contract("Test", "Ann shall pay in 5 days. Bo shall sing in 5 days.")
  typed = Draft {
    clause: 0,
    party: "Ann",
    action: "Pay",
    count: 5,
    unit: :days,
    direction: :after,
    event_name: "Tea",
  }

  _ = typed.save(edit contract)
  expect unmarked(contract, 0).map(limit => limit.span.first) == [10]
}

const vocabulary: List<Text> = [
  "The", "Ann", "shall", "may", "within", "5", "5.", "days", "days.", "of", "notice", "and", "it,",
  "é;", "-", "(", "week", "5-",
]

test "any jumble of words can be drafted from" (choices: List<u8>) {
  words = choices.map(choice => vocabulary[choice % vocabulary.size]).join(" ")
  contract = Contract("Test", "{words} 5 days {words}")
  for position, clause in contract.clauses {
    for limit in unmarked(contract, position) {
      expect suggest(contract, position, limit).marks
        .all(mark => mark.span.last < clause.words().size)
    }
  }
}

test "whoever a notice goes to isn't its trigger" {
  expect drafted("Ann shall give 30 days' notice to the Supplier.") == "Ann|Give notice|30 before|"
}

test "a notice's trigger is only what it's given of, or given before" {
  notice = each("notice", "prior notice", "prior written notice", "advance notice in writing")
  for (rest, trigger) in [
    ("of renewal", "Renewal"),
    ("before renewal", "Renewal"),
    ("prior to renewal", "Renewal"),
    ("in advance of renewal", "Renewal"),
    ("to Bo", ""),
    ("to end the lease", ""),
    ("in advance to Bo", ""),
    ("to Bo before renewal", ""),
    ("from Bo", ""),
  ] {
    expect drafted("Ann shall give 9 days' {notice} {rest}.").ends_with("|9 before|{trigger}")
  }
}

// Saves a duty for this limit, as it would be with or without the pens.
fn save_for(edit contract: Contract, limit: Limit, is_typed: Bool) {
  var draft = suggest(contract, 0, limit)
  if is_typed { draft.marks.clear() }
  draft.trigger = draft.namesake(contract).map(id => Trigger.event(id))
  _ = draft.save(edit contract)
}

test "a duty that's typed in doesn't hide a limit that runs the other way" {
  var contract =
    Contract("Test", "Ann shall pay 5 days before tea. Bo shall sing 5 days after tea.")
  found = unmarked(contract, 0)
  save_for(edit contract, found[1], true)
  expect unmarked(contract, 0) == [found[0]]
}

test "of limits that differ in any way, those with no duty are left" (picks: List<(u8, Bool)>) {
  times = ["5 days after", "5 days before", "6 days after", "5 weeks after", "5 weeks before"]
  var contract = Contract("Test", times.map(time => "Ann shall pay {time} tea.").join(" "))
  var left = unmarked(contract, 0)
  for (pick, is_typed) in picks {
    if left.is_empty() { break }
    save_for(edit contract, left.remove(pick % left.size), is_typed)
    expect unmarked(contract, 0) == left
  }
}

test "a notice that opens the sentence doesn't open the action" {
  expect drafted("On 30 days' written notice, the Customer may terminate this Agreement.")
    == "Customer|May terminate this Agreement (written notice)|30 before|"
}

test "wherever a notice stands, the action begins with what's done, and names the notice once" {
  notice = each("notice", "prior written notice", "advance notice in writing")
  limit = "{each("on", "by giving at least")} 9 days' {notice}{each("", " of renewal", " to Bo")}"
  (verb, action) = each(("may cancel it", "May cancel it"), ("shall return it", "Return it"))
  for text in ["{limit}, Ann {verb}.", "Bo sings; {limit} Ann {verb};", "Ann {verb} {limit}."] {
    found = drafted(text).split('|').list()[1]
    expect (text, found.starts_with(action), found.split_text(notice).list().size)
      == (text, true, 2)
  }
}

// The number and unit that are drafted for the one limit in some text, and then those from a pen.
fn read_both_ways(time: Str) -> List<Text> {
  contract =
    Contract("Test", "1. The Customer shall give notice at least {time} before the Renewal Date.")
  [limit] = unmarked(contract, 0) else return []
  words = contract.clauses[0].words()
  var highlighted = Draft { clause: 0 }
  highlighted.mark(:allowance, Span.between(7, words.size - 4), words)
  [suggest(contract, 0, limit), highlighted].map(
    it => "{it.count.map(count => "{count}") else "?"} {it.unit.name}"
  )
}

test "a number with joined letters or a break in it is read whole, or left blank" {
  (time, expected) = each(
    ("\u{fb01}fty-six days", "56 days"),
    ("forty-\u{fb01}ve days", "45 days"),
    ("\u{fb01}fteen days", "15 days"),
    ("\u{fb01}ve working days", "5 working_days"),
    ("twen-\nty-eight days", "28 days"),
    ("twen\u{ad}ty-one days", "21 days"),
    ("fourty-five days", "? days"),
    ("twenty-\neight days", "28 days"),
    ("a further thirty-day notice", "30 days"),
  )
  expect read_both_ways(time) == [expected, expected]
}

type Days = Int where 1 <= it <= 999

fn spelled(number: Int) -> List<Text> {
  small = words_of(
    "one two three four five six seven eight nine ten eleven twelve thirteen fourteen fifteen sixteen seventeen eighteen nineteen"
  )
  tens = words_of("twenty thirty forty fifty sixty seventy eighty ninety")
  match number {
    0 => []
    1..=19 => [small[number - 1]]
    20..=99 => [tens[number / 10 - 2]] + spelled(number % 10)
    else => spelled(number / 100)
      + words_of(if number % 100 == 0 { "hundred" } else { "hundred and" })
      + spelled(number % 100)
  }
}

table Hyphen        | text: Str {
  plain             | "-"
  unbreakable       | "‑"
  soft              | "\u{ad}"
  at_line_end       | "-\n"
  soft_at_line_end  | "\u{ad}\n"
  above_blank_line  | "‐\n\n"
  above_page_number | "-\nPage 2\n"
}

// The number that's drafted for the one limit, and then that from each stroke that has its unit.
fn counts_for(number: Str) -> List<Count?> {
  contract = Contract("Test", "1. Ann shall pay {number} days after tea.")
  words = contract.clauses[0].words()
  [limit] = unmarked(contract, 0) else return []
  var counts: List<Count?> = [suggest(contract, 0, limit).count]
  for first in 0..words.size - 3 {
    var highlighted = Draft { clause: 0 }
    highlighted.mark(:allowance, Span.between(first, words.size - 3), words)
    counts.push(highlighted.count)
  }

  counts
}

test "however a number is set and broken, no draft or pen has only a piece of it" (
  number: Days,
  cut: u8,
  hyphen: Hyphen,
  soft_cuts: List<u8>,
  has_joined_letters: Bool,
) {
  text = spelled(number).join(" ").replace("ty ", "ty-")
  var broken = ""
  for at, letter in text.bytes {
    if at > 0 and letter is 'a'..='z' and text[at - 1] is 'a'..='z' {
      if cut % text.size == at {
        broken.add(hyphen.text)
      } else if soft_cuts.any(it => it % text.size == at) {
        broken.add(Hyphen.soft.text)
      }
    }

    broken.push(letter)
  }

  counts = counts_for(if has_joined_letters { broken.replace("fi", "\u{fb01}") } else { broken })
  expect counts.first() == some(some(number))
  expect counts.all(count => count is none or count == number)
}

test "a hyphenated number with any word misspelled is pointed out, and left blank" (
  number: Days,
  wrong: u8,
  cut: u8,
  hyphen: Hyphen,
) {
  var parts = spelled(number)
  if parts.size == 1 { parts.push("odd") } else { parts[wrong % parts.size].add("e") }
  at = 1 + cut % (parts.size - 1)
  counts = counts_for("{parts[..at].join("-")}{hyphen.text}{parts[at..].join("-")}")
  expect not counts.is_empty() and counts.all(count => count is none)
}

test "a number in figures that's broken in two is left blank" (hyphen: Hyphen) {
  for number in 10..=99 {
    counts = counts_for("{number / 10}{hyphen.text}{number % 10}")
    expect not counts.is_empty() and counts.all(count => count is none)
  }
}

test "a limit that an earlier version dismissed by the end of its number stays dismissed" {
  var contract = Contract("Test", "Pay in twen-\nty-eight days, or 5 days.")
  contract.dismissed.push((0, 3))
  expect unmarked(contract, 0).map(limit => limit.count) == [some(5)]
}

test "\"not more than\" before a deadline isn't part of the action" {
  (wording, expected) = each(
    ("pay not more than 30 days after the invoice", "Pay|30 after|Invoice"),
    ("pay no more than 30 days after the invoice", "Pay|30 after|Invoice"),
    (
      "pay not more than £500 within 30 days after the invoice",
      "Pay not more than £500|30 after|Invoice",
    ),
    // A possible earliest day keeps the words that show it.
    (
      "give notice not more than 180 days before the Expiry Date",
      "Give notice not more|-1 before|Expiry Date",
    ),
  )
  expect drafted("1. The Customer shall {wording}.") == "Customer|{expected}"
}

test "however a deadline is led into, and wherever it stands, the action is just what's done" {
  lead = each("", "within ")
    + each("", "at least", "no later than", "not less than", "no more than", "Not More Than")
  limit = "{lead} {each("30 days", "thirty (30) Business Days")} {each("after", "of")} tea"
  for action in ["Pay", "Pay no more", "Pay more than £5", "Pay not more than £5", "Order more"] {
    act = action.lower_ascii()
    for text in [
      "Ann shall {act} {limit}.",
      "Ann shall, {limit}, {act}.",
      "{limit}, Ann shall {act}.",
    ] {
      expect (text, drafted(text)) == (text, "Ann|{action}|30 after|Tea")
    }
  }
}

test "a Section and an Article are clauses, each with its own draft" {
  text = """
    Section 7: The Customer shall pay within 30 consecutive days after the invoice.
    Article 8 The Supplier must, within 5 days after payment, send a receipt.
    """
  expect Contract("Test", text).clauses.map(it => it.label) == ["7", "8"]
  expect drafted(text, clause: 0) == "Customer|Pay|30 after|Invoice"
  expect drafted(text, clause: 1) == "Supplier|Send a receipt|5 after|Payment"
  expect draft_in(text, 0).unit == :days and draft_in(text, 1).unit == :days
}

test "an item's draft doesn't take its party from the next item's opening words" {
  text = """
    4.1 The Supplier shall:
    (a) return the keys; and
    (b) delete the data within 5 days after termination,
    and the Customer shall:
    (c) pay all fees.
    """
  expect drafted(text, clause: 2) == "|Delete the data|5 after|Termination"
  expect draft_in(text, 2).unit == :days
}

// What the "How long" pen gives over just these words of a clause.
fn highlighted_in(text: Str, stroke: Str) -> Draft {
  (words, marked) = (Contract("Test", text).clauses[0].words(), words_of(stroke))
  first = words.find(marked[0]) else panic("a test has a mistyped stroke")
  var draft = Draft { clause: 0 }
  draft.mark(:allowance, Span.between(first, first + marked.size - 1), words)
  draft
}

test "a pen reads all of a number in words, but can pick the figure from two that disagree" {
  long = "1. Ann shall pay within one hundred and twenty days after delivery."
  partway = highlighted_in(long, "twenty days")
  expect partway.count == 120 and partway.direction == :after

  doubtful = "1. Ann shall pay within ten (12) days after delivery."
  expect draft_in(doubtful, 0).count is none
  expect highlighted_in(doubtful, "ten (12) days").count is none
  expect highlighted_in(doubtful, "(12) days").count == 12
}
