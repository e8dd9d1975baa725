import ./contract { Contract, Event }
import ./duties { Duty }
import ./helpers { duty }
import ./report

// What the copied list quotes for a duty in each of the text's clauses and items.
fn quotes(take contract: Contract) -> List<Text> {
  tea = contract.add_event(Event { name: "Tea" })
  for clause in 0..contract.clauses.size {
    _ = contract.add_duty(Duty { ..duty(:event(tea)), clause })
  }

  lines = report.write(contract).lines()
  lines.filter_map(line => Text((try line.strip_prefix("  “")).cut_text("” (").0))
}

const numberings: List<List<Text>> = [
  ["(a)", "(b)", "(c)", "(d)", "(e)", "(f)"],
  ["(i)", "(ii)", "(iii)", "(iv)", "(v)", "(vi)"],
  ["(A)", "(B)", "(C)", "(D)", "(E)", "(F)"],
  ["1)", "2)", "3)", "4)", "5)", "6)"],
]

type Depth = Int where 0 <= it <= 4

// Each line's place in an outline. [2, 0, 1] is the third clause's first item's second item.
fn outline_of(depths: [Depth]) -> List<List<Int>> {
  var places = List<List<Int>>(), place = List<Int>()
  for depth in depths {
    if depth >= place.size {
      place.push(0)
    } else {
      if place[depth] == 5 { continue }
      place.truncate(depth + 1)
      place[depth] += 1
    }

    places.push(place)
  }

  places
}

test "in any outline, a quote has what's above it, its own words and what's under it" (
  depths: List<Depth>,
  first_numbering: Depth,
  is_numbered: Bool,
  has_colons: Bool,
) {
  places = outline_of(depths)
  var text = "", lines = List<Text>()
  for at, place in places {
    has_items = places.get(at + 1) is some(next) and next.size > place.size
    line = "Ann shall do w{at}{if has_items and has_colons { ":" } else { "." }}"
    if place.size == 1 {
      // Numbers repeat, as they do in a schedule.
      text.add(if is_numbered { "3.{place[0] % 2} {line}\n" } else { "\n{line}\n" })
      lines.push(line)
    } else {
      marker = numberings[(first_numbering + place.size) % 4][place[place.size - 1]]
      text.add("{marker} {line}\n")
      lines.push("{marker} {line}")
    }
  }

  found = quotes(Contract("Test", text))
  expect found.size == places.size
  for marked, quote in found {
    var expected = List<Text>(), last = -1
    for at, place in places {
      if not place.starts_with(places[marked]) and not places[marked].starts_with(place) {
        continue
      }

      if last >= 0 and last < at - 1 { expected.push("…") }
      expected.push(lines[at])
      last = at
    }

    expect quote == expected.join(" ")
  }
}
