import ./clauses

fn read(text: Str) -> Text {
  words = clauses.words_of(text)
  readings = find_all(words).map(limit => {
    count = limit.count.map(it => "{it}") else "?"
    marked = words[limit.span.first..=limit.span.last].join(" ")
    "{count} {limit.unit.name} {limit.direction?.name else "?"} [{marked}]"
  })

  readings.join(" and ")
}

test "numbers are read in figures, in words and in both" {
  expect read("within ten working days after delivery")
    == "10 working_days after [ten working days after]"
  expect read("in Forty-Five (45) days of it") == "45 days after [Forty-Five (45) days of]"
  expect read("one hundred and twenty days") == "120 days ? [one hundred and twenty days]"
  expect read("a 30-day period") == "30 days ? [30-day]"
  expect read("2 weeks from A, or 1 year.")
    == "2 weeks after [2 weeks from] and 1 years ? [1 year.]"
}

test "notice counts backward" {
  expect read("5 Business Days prior to it") == "5 working_days before [5 Business Days prior to]"
  expect read("3 months’ written notice of it") == "3 months before [3 months’ written notice of]"
  expect read("one month's notice.") == "1 months before [one month's]"
  expect read("7 days in advance of it") == "7 days before [7 days in advance of]"
}

test "a doubtful number is left blank" {
  text = each(
    "ten (12) days",
    "1,000 days",
    "1.5 days",
    "5-10 days",
    "48 hours",
    "7 clear days",
    "7 clear calendar days",
    "3 banking days",
    "two thousand days",
    "two three days",
  )
  expect read(text) == "? days ? [{text}]"
}

expect read("Days pass, and each working day costs £10 a month.") == ""

test "a number that's broken at the end of a line is read whole" {
  expect read("forty-\nfive days before") == "45 days before [forty- five days before]"
}

test "week days aren't weeks" {
  expect read("10 week days of it") == "? working_days after [10 week days of]"
}

test "the next sentence gives no direction, even past a quotation mark" {
  expect read("“in 5 days.” Before that") == "5 days ? [5 days.”]"
}
