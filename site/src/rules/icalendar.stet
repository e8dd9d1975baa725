// Writes the deadlines as a file that calendars can import (RFC 5545).
import crc
import time { Date }
import ./contract { Contract }
import ./quoting { Outline }
import ./schedule { Entry }
import ./wording

const longest_line = 75

// An all-day event starts at midnight, so these come at 9:00, a week before and the day before.
const reminders = ["-P6DT15H", "-PT15H"]

// A duty that's waiting has no date, and so stays out of the calendar.
pub fn deadlines(contract: Contract) -> List<(Date, Entry)> {
  schedule.all_entries(contract).filter_map(entry => {
    if entry.duty.done_on is none { some((try entry.timing.due(), entry)) } else { none }
  })
}

pub fn write(contract: Contract, contract_id: Int, now: Moment) -> Text {
  outline = Outline(contract.clauses)
  var lines: List<Text> = [
    "BEGIN:VCALENDAR",
    "VERSION:2.0",
    "PRODID:-//Contract Duty Highlighter//EN",
  ]
  for (due, entry) in deadlines(contract) {
    details = "{wording.rule(contract, entry.duty)}\n\n{wording.quotation(outline, entry)}"
    lines.extend([
      "BEGIN:VEVENT",
      // The id stays the same when a date moves, so that a calendar can update its copy.
      "UID:duty-{contract_id}-{Int(entry.id)}-{crc.crc32(0, entry.clause.text)}",
      "DTSTAMP:{compact(time.format(now).first_bytes(19))}Z",
      "DTSTART;VALUE=DATE:{compact("{due}")}",
      "SUMMARY:{escaped("{entry.duty.party}: {entry.duty.action} ({contract.title})")}",
      "DESCRIPTION:{escaped(details)}",
    ])

    for offset in reminders {
      lines.extend([
        "BEGIN:VALARM",
        "ACTION:DISPLAY",
        "DESCRIPTION:{escaped(entry.duty.action)}",
        "TRIGGER:{offset}",
        "END:VALARM",
      ])
    }

    lines.push("END:VEVENT")
  }

  lines.push("END:VCALENDAR")
  lines.map(line => "{folded(line)}\r\n").join("")
}

fn compact(moment: Str) -> Text { moment.replace("-", "").replace(":", "") }

fn escaped(text: Str) -> Text {
  text
    .replace(`\`, `\\`)
    .replace(";", `\;`)
    .replace(",", `\,`)
    .replace("\r", "")
    .replace("\n", `\n`)
}

// A long line goes on in further lines, each of which begins with a space.
fn folded(line: Str) -> Text {
  var pieces = List<Str>(), rest = line
  while not rest.is_empty() {
    piece = rest.first_bytes(longest_line - 1)
    pieces.push(piece)
    rest = rest[piece.size..]
  }

  pieces.join("\r\n ")
}

expect escaped("a,b;c\\d\ne") == `a\,b\;c\\d\ne`

test "a folded line is short enough, and unfolds to what it was" (times: u8) {
  line = "a“€".repeat(times)
  expect folded(line).replace("\r\n ", "") == line
  expect folded(line).lines().all(piece => piece.size <= 75)
}
