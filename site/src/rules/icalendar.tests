import uuid
import ./contract { Event }
import ./duties { Duty, DutyId, EventId }
import ./helpers { day, duty }

const noon: Moment = time.parse("2027-03-01T12:00:00Z") else panic("a test has a mistyped time")
const delivery = EventId(1)

// Ann has two duties in the same clause, which are due on the same day.
fn sale(action: Str = "Pay") -> Contract {
  var contract = Contract("Sale", "1. Ann pays, twice.")
  contract.identify(:random(uuid.nil))
  _ = contract.add_event(Event { name: "Delivery", date: day("2027-03-05") })
  for _ in 0..2 {
    _ = contract.add_duty(Duty { ..duty(:event(delivery)), action })
  }

  contract
}

fn lines_of(contract: Contract) -> List<Text> {
  write(contract, noon).replace("\r\n ", "").lines().map(line => Text(line))
}

fn ids_in(lines: [Text]) -> List<Text> { lines.filter(line => line.starts_with("UID:")) }

test "the file has a whole event for each deadline, with both of its reminders" {
  event = """
    BEGIN:VEVENT
    DTSTAMP:20270301T120000Z
    DTSTART;VALUE=DATE:20270308
    SUMMARY:Ann: Pay (Sale)
    DESCRIPTION:1 working day after Delivery\\n\\n“Ann pays\\, twice.” (clause 1)
    BEGIN:VALARM
    ACTION:DISPLAY
    DESCRIPTION:Pay
    TRIGGER:-P6DT15H
    END:VALARM
    BEGIN:VALARM
    ACTION:DISPLAY
    DESCRIPTION:Pay
    TRIGGER:-PT15H
    END:VALARM
    END:VEVENT
    """
  expect lines_of(sale()).filter(line => not line.starts_with("UID:")).join("\n") == """
    BEGIN:VCALENDAR
    VERSION:2.0
    PRODID:-//Contract Duty Highlighter//EN
    {event}
    {event}
    END:VCALENDAR
    """
}

// A calendar keeps only one of the events that share an id.
test "each deadline has an id of its own, which it keeps when its date moves" {
  var contract = sale()
  ids = ids_in(lines_of(contract))
  var other = sale()
  other.identify(:random(uuid.max_value))
  expect Set.of(ids + ids_in(lines_of(other))).size == 4
  contract.change_event(delivery, Event { name: "Delivery", date: day("2027-04-01") })
  contract.set_done(DutyId(2), 1, day("2027-03-01"))
  expect ids_in(lines_of(contract)) == ids[1..]
}

test "nothing that's typed can end an event early, or make a line too long" {
  contract = sale(action: "Pay{each("\n", "\r\n", "\r")}END:VEVENT\n{"€".repeat(60)}")
  expect lines_of(contract).size == lines_of(sale()).size
  for line in write(contract, noon).split_text("\r\n") {
    expect line.size <= 75 and not line.has('\r') and not line.has('\n')
  }
}

test "a control character from a PDF stays out of the file" {
  expect lines_of(sale(action: "Pay the in\u{2}voice")).has("SUMMARY:Ann: Pay the invoice (Sale)")
}

test "whatever is typed, the file has only the lines and characters that RFC 5545 allows" {
  contract = sale(action: "Pay{Char(u8(each(0..128)))}now")
  expect lines_of(contract).size == lines_of(sale()).size
  for line in write(contract, noon).split_text("\r\n") {
    expect line.bytes.all(byte => byte is '\t' | ' '..='~' | 128..=255)
  }
}
