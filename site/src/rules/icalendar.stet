// Writes the deadlines as a file that calendars can import (RFC 5545).
import crc
import time { Date }
import ./contract { Contract }
import ./quoting { Outline }
import ./schedule { Entry }
import ./wording

const longest_line = 75

// An all-day event starts at midnight, so these come at 9:00, a week before and the day before.
const reminders = ["-P6DT15H", "-PT15H"]

// A duty that's waiting has no date, and so stays out of the calendar.
pub fn deadlines(contract: Contract) -> List<(Date, Entry)> {
  // No open deadline is dropped.
  claim every (id, round) in contract.entry_keys() {
    if contract.record(id, round) is none and schedule.due_date(contract, id, round) is not none {
      any (_, entry) in result { entry.key() == (id, round) }
    }
  }

  // None is made up, moved or repeated.
  claim every (due, entry) in result {
    entry.belongs_to(contract)
      and entry.is_open()
      and schedule.due_date(contract, entry.id, entry.round) == due
  }

  claim every later in 0..result.size {
    every earlier in 0..later { result[earlier].1.key() != result[later].1.key() }
  }

  entries = schedule.all_entries(contract)
  var found = List<(Date, Entry)>()
  for entry in entries {
    if entry.is_open() and entry.timing.due() is some(due) { found.push((due, entry)) }
  }

  found
}

pub fn write(contract: Contract, now: Moment) -> Text {
  var lines: List<Text> = [
    "BEGIN:VCALENDAR",
    "VERSION:2.0",
    "PRODID:-//Contract Duty Highlighter//EN",
  ]
  for event in events(contract, now) { lines.extend(event) }

  lines.push("END:VCALENDAR")
  lines.map(line => "{folded(line)}\r\n").join("")
}

// The lines of each of the file's events.
fn events(contract: Contract, now: Moment) -> List<List<Text>> {
  // There's one for each deadline, which gives its day and says who must do what.
  claim result.size == deadlines(contract).size and every at, (due, entry) in deadlines(contract) {
    result[at].has(start_line(due)) and result[at].has(summary_line(entry, contract.title))
  }

  outline = Outline(contract.clauses)
  var found = List<List<Text>>()
  for (due, entry) in deadlines(contract) {
    fields: List<Text> = [
      "BEGIN:VEVENT",
      id_line(contract, entry),
      "DTSTAMP:{compact(time.format(now).first_bytes(19))}Z",
      start_line(due),
      summary_line(entry, contract.title),
      "DESCRIPTION:{escaped(details(contract, outline, entry))}",
    ]

    found.push(fields + alarms(entry) + ["END:VEVENT"])
  }

  found
}

fn details(contract: Contract, outline: Outline, entry: Entry) -> Text {
  claim wording.tells_of_move(result, entry.timing)

  moved = if entry.timing.move() == :unmoved {
    ""
  } else {
    "{wording.timing(contract, entry.timing)}\n"
  }

  "{moved}{wording.rule(contract, entry.duty)}\n\n{wording.quotation(outline, entry)}"
}

// The id stays the same when a date moves, so that a calendar can update its copy. Round 1 has the
// id that its duty had before it repeated.
fn id_line(contract: Contract, entry: Entry) -> Text {
  round = if entry.round == 1 { "" } else { "-{entry.round}" }
  "UID:duty-{id_of(contract)}-{Int(entry.id)}-{crc.crc32(0, entry.clause.text)}{round}"
}

fn id_of(contract: Contract) -> Text {
  match contract.identity else panic("a contract is saved before it's exported") {
    :random(id) => "{id}"
    :numbered(number, _) => "{number}"
  }
}

fn start_line(due: Date) -> Text { "DTSTART;VALUE=DATE:{compact("{due}")}" }

fn summary_line(entry: Entry, title: Str) -> Text {
  "SUMMARY:{escaped("{entry.duty.party}: {wording.action(entry)} ({title})")}"
}

fn alarms(entry: Entry) -> List<Text> {
  var lines = List<Text>()
  for offset in reminders {
    lines.extend([
      "BEGIN:VALARM",
      "ACTION:DISPLAY",
      "DESCRIPTION:{escaped(wording.action(entry))}",
      "TRIGGER:{offset}",
      "END:VALARM",
    ])
  }

  lines
}

fn compact(moment: Str) -> Text { moment.replace("-", "").replace(":", "") }

// Text from a PDF may have control characters in it, which a calendar file can't.
fn escaped(text: Str) -> Text {
  var written = ""
  for char in text.chars {
    match char {
      '\\' | ';' | ',' => written.add("\\{char}")
      '\n' => written.add(`\n`)
      '\u{0}'..='\u{8}' | '\u{b}'..='\u{1f}' | '\u{7f}' => {}
      else => written.push_char(char)
    }
  }

  written
}

// A long line goes on in further lines, each of which begins with a space.
fn folded(line: Str) -> Text {
  var pieces = List<Str>(), rest = line
  while not rest.is_empty() {
    piece = rest.first_bytes(longest_line - 1)
    pieces.push(piece)
    rest = rest[piece.size..]
  }

  pieces.join("\r\n ")
}

expect escaped("a,b;c\\d\ne") == `a\,b\;c\\d\ne`

test "a folded line is short enough, and unfolds to what it was" (times: u8) {
  line = "a“€".repeat(times)
  expect folded(line).replace("\r\n ", "") == line
  expect folded(line).lines().all(piece => piece.size <= 75)
}
