import ./helpers
import ./spotting

// The direction that a draft is saved with once its other blanks are filled in, if it can be saved.
fn saved_direction(take contract: Contract, draft: Draft) -> Direction? {
  filled = Draft { ..draft, party: "Ann", action: "Act", count: 1, event_name: "Tea" }
  if not filled.gaps(contract).is_empty() { return none }
  _ = filled.save(edit contract)
  (try contract.duties.all.values().last()).allowance.direction
}

// Words that may follow a limit, and the direction that they give it.
const endings: List<(Text, Direction?)> = [
  (" after renewal.", :after),
  (" following renewal.", :after),
  (" from renewal.", :after),
  (" of written notice.", :after),
  (" before renewal.", :before),
  (" immediately preceding renewal.", :before),
  (" prior to renewal.", :before),
  (" in advance.", :before),
  (" in advance of renewal.", :before),
  (" in advance from Bo.", :before),
  ("' notice.", :before),
  ("’ prior written notice.", :before),
  ("' advance notice in writing.", :before),
  ("' notice of renewal.", :before),
  ("' written notice from Bo.", :before),
  (".", none),
  (" in writing.", none),
  (" or more before renewal.", none),
  (". After that, Bo sings.", none),
  ("; notice is by post.", none),
  (", before which Bo sings.", none),
]

test "drafted or highlighted, a duty is saved only with the direction that its words give" {
  for (ending, direction) in endings {
    for figure in ["30 days", "ten (10) Business Days", "three months"] {
      contract = Contract("Test", "1. After tea Ann must give {figure}{ending}")
      drafted = spotting.suggest(contract, 0, spotting.unmarked(contract, 0)[0])
      expect (ending, saved_direction(contract, drafted)) == (ending, direction)

      // The stroke may stop at the unit, or at any later word.
      words = contract.clauses[0].words()
      for last in 4 + figure.words().list().size..words.size {
        var highlighted = Draft { clause: 0 }
        highlighted.mark(:allowance, Span.between(5, last), words)
        expect (ending, saved_direction(contract, highlighted)) == (ending, direction)
      }
    }
  }
}

test "a duty that's only typed in has no direction" {
  contract = Contract("Test", "Ann shall pay 5 days after tea.")
  expect saved_direction(contract, Draft { clause: 0 }) is none
}

const three_limits = "Pay 5 days after tea, 6 days before supper or in 7 days."

table Stroke | first: Size | last: Size | gives: Direction? {
  forward    | 1           | 3          | :after
  backward   | 5           | 7          | :before
  neither    | 11          | 12         | none
  no_limit   | 0           | 0          | none
}

type Step = highlight(Stroke) | erase | choose(Direction?)

test "a chosen direction stays, and one that was read goes with its limit" (steps: List<Step>) {
  contract = Contract("Test", three_limits)
  var draft = Draft { clause: 0 }, given: Direction? = none, chosen: Direction? = none
  for step in steps {
    match step {
      :highlight(stroke) => {
        draft.mark(:allowance, Span.between(stroke.first, stroke.last), contract.clauses[0].words())
        given = stroke.gives
        if given is not none { chosen = none }
      }
      :erase => draft.erase(:allowance)
      :choose(direction) => {
        draft.choose_direction(direction)
        (given, chosen) = (none, direction)
      }
    }

    expect saved_direction(contract, draft) == (given else chosen)
  }
}

test "a saved duty starts from its own direction, but doesn't pass a limit's on to another" {
  (direction, kept) = each<(Direction, Direction?)>((:after, none), (:before, :before))
  var contract = Contract("Test", three_limits)
  words = contract.clauses[0].words()
  var draft = spotting.suggest(contract, 0, spotting.unmarked(contract, 0)[0])
  if direction == :before { draft.choose_direction(direction) }
  _ = draft.save(edit contract)

  draft = Draft.of(contract.duties.all.keys()[0], contract.duties.all.values()[0], words)
  expect draft.direction == direction
  draft.mark(:allowance, Span.between(Stroke.neither.first, Stroke.neither.last), words)
  expect draft.direction == kept
}

test "a duty whose highlight runs past its clause can still be edited" {
  stray = Mark { pen: :allowance, span: Span.between(0, 9) }
  duty = Duty { ..helpers.duty(:done(DutyId(1)), direction: :before), marks: [stray] }
  expect Draft.of(DutyId(2), duty, ["Pay."]).direction == :before
}

test "an edit of a duty that has been removed leaves no new event behind" {
  var contract = Contract("Test", "Ann shall pay.")
  draft = Draft { id: DutyId(7), clause: 0, count: 1, direction: :after, event_name: "Tea" }
  expect draft.save(edit contract) fails :missing
  expect contract.events.is_empty()
}

// Words that may lead up to a limit, and whether they can make it an earliest day: if it counts
// after, and if it counts before or its words don't say.
const openings: List<(Text, Bool, Bool)> = [
  ("Ann shall act no earlier than", true, true),
  ("Ann shall act not sooner than", true, true),
  ("Ann shall act neither late nor earlier than", true, true),
  ("Ann shall act (NO SOONER THAN", true, true),
  ("Ann shall not, in any case, act earlier than", true, true),
  ("Not more than", false, true),
  ("Ann shall act no more than", false, true),
  ("Ann shall act neither late nor more than", false, true),
  ("Ann shall act no later than", false, false),
  ("Ann shall act not less than", false, false),
  ("Ann shall act earlier than", false, false),
  ("Ann shall act more than", false, false),
  ("Bo shall not. Ann shall act sooner than", false, false),
  ("Ann shall act no earlier than Bo, within", false, false),
]

test "drafted or highlighted, a limit loses its number just if it may be an earliest day" {
  set_time_limit(120s)
  (opening, if_after, otherwise) = openings[each(0..openings.size)]
  for (ending, direction) in endings {
    for figure in ["14 days", "fourteen (14) Business Days"] {
      contract = Contract("Test", "1. {opening} {figure}{ending}")
      words = contract.clauses[0].words()
      expected: Count? = if (if direction == :after { if_after } else { otherwise }) {
        none
      } else {
        14
      }

      drafted = spotting.suggest(contract, 0, spotting.unmarked(contract, 0)[0])
      expect (ending, drafted.count) == (ending, expected)
      expect drafted.may_be_earliest(words) == (expected is none)

      // The stroke may start at any word up to the figure.
      unit = opening.words().list().size + figure.words().list().size - 1
      for first in 0..=(words.find_where(word => word.contains("14")) else panic("no figure")) {
        var highlighted = Draft { clause: 0 }
        highlighted.mark(:allowance, Span.between(first, unit), words)
        expect (ending, first, highlighted.count) == (ending, first, expected)
        expect highlighted.may_be_earliest(words) == (expected is none)
      }
    }
  }
}
