import ./numbers { small_numbers, tens }
import ./words { words_of }

fn read(text: Str) -> Text {
  words = words_of(text)
  readings = find_all(words).map(limit => {
    count = limit.count.map(it => "{it}") else "?"
    marked = words[limit.span.first..=limit.span.last].join(" ")
    "{count} {limit.unit.name} {limit.direction?.name else "?"} [{marked}]"
  })

  readings.join(" and ")
}

test "numbers are read in figures, in words and in both" {
  expect read("within ten working days after delivery")
    == "10 working_days after [ten working days after]"
  expect read("in Forty-Five (45) days of it") == "45 days after [Forty-Five (45) days of]"
  expect read("one hundred and twenty days") == "120 days ? [one hundred and twenty days]"
  expect read("a 30-day period") == "30 days ? [30-day]"
  expect read("2 weeks from A, or 1 year.")
    == "2 weeks after [2 weeks from] and 1 years ? [1 year.]"
}

test "notice counts backward" {
  expect read("5 Business Days prior to it") == "5 working_days before [5 Business Days prior to]"
  expect read("3 months’ written notice of it") == "3 months before [3 months’ written notice of]"
  expect read("one month's notice.") == "1 months before [one month's]"
  expect read("7 days in advance of it") == "7 days before [7 days in advance of]"
}

test "a doubtful number is left blank" {
  text = each(
    "ten (12) days",
    "1,000 days",
    "1.5 days",
    "5-10 days",
    "48 hours",
    "7 clear days",
    "7 clear calendar days",
    "3 banking days",
    "two thousand days",
    "two three days",
  )
  expect read(text) == "? days ? [{text}]"
}

expect read("Days pass, and each working day costs £10 a month.") == ""

test "a number that's broken at the end of a line is read whole" {
  expect read("forty-\nfive days before") == "45 days before [forty- five days before]"
}

test "week days aren't weeks" {
  expect read("10 week days of it") == "? working_days after [10 week days of]"
}

test "the next sentence gives no direction, even past a quotation mark" {
  expect read("“in 5 days.” Before that") == "5 days ? [5 days.”]"
}

// What's read, without the words that it's read from.
fn terms(text: Str) -> List<Text> {
  read(text).split_text("] and ").list().map(reading => Text(reading.cut_text(" [").0))
}

test "a limit reads the same whatever hyphens and brackets it's set with" {
  hyphen = each("-", "‐", "‑", "–", "\u{ad}") + each("", "\n")
  for at, ten in tens {
    for ones in 1..=9 {
      (count, spelled) = (20 + at * 10 + ones, "{ten}{hyphen}{small_numbers[ones]}")
      for limit in [
        "{spelled} days",
        "{spelled} ({count}) days",
        "{spelled}({count}) day(s)",
        "{spelled} [{count}] days",
        "[{count}] (calendar) days",
        "{count}{hyphen}day",
      ] {
        expect (limit, terms("in {limit} of it")) == (limit, ["{count} days after"])
      }
    }
  }
}

test "a limit takes no number or direction from across punctuation" {
  mark = each(".", ",", ";", ":", "?", "!", " -", " –", " —") + each("", ")", "]", "\"", "”", "’")
  expect terms("5 days{mark} {each("before", "after", "notice")} it") == ["5 days ?"]
  for text in ["twenty{mark} five days", "stage 2{mark} Days", "3 calendar{mark} Days"] {
    expect (text, terms(text)) == (text, ["? days ?"])
  }
}

test "no part of a longer time is taken for the whole of it" {
  start = each("5 to", "five or", "between 5 and", "one year and", "30 days to")
  for unit in ["days", "weeks", "months"] {
    expect terms("{start} six {unit} after it").last() == "? {unit} after"
  }

  for days in ["week days", "week-days", "weekdays", "week day"] {
    expect terms("10 {days} after it") == ["? working_days after"]
  }
}

test "a hyphen that isn't part of a limit's number doesn't spoil it" {
  (text, expected) = each(
    ("a five-day week", "5 days ?"),
    ("a 12-month calendar year", "12 months ?"),
    ("a one-time thirty (30) day extension", "30 days ?"),
    ("the sub-contractor 5 days after it", "5 days after"),
    ("as follows:- 30 days after it", "30 days after"),
    ("notice - 30 days before it", "30 days before"),
    ("notice—30 days before it", "30 days before"),
  )
  expect terms(text) == [expected]
}

expect terms("fourty\n-five days") == ["? days ?"]
expect terms("30² days") == ["? days ?"]
