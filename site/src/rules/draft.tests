import ./spotting

// The direction that a draft is saved with once its other blanks are filled in, if it can be saved.
fn saved_direction(take contract: Contract, draft: Draft) -> Direction? {
  filled = Draft { ..draft, party: "Ann", action: "Act", count: 1, event_name: "Tea" }
  if not filled.gaps().is_empty() { return none }
  filled.save(edit contract)
  (try contract.duties.all.values().last()).allowance.direction
}

// Words that may follow a limit, and the direction that they give it.
const endings: List<(Text, Direction?)> = [
  (" after renewal.", :after),
  (" following renewal.", :after),
  (" from renewal.", :after),
  (" of written notice.", :after),
  (" before renewal.", :before),
  (" immediately preceding renewal.", :before),
  (" prior to renewal.", :before),
  (" in advance.", :before),
  (" in advance of renewal.", :before),
  (" in advance from Bo.", :before),
  ("' notice.", :before),
  ("’ prior written notice.", :before),
  ("' advance notice in writing.", :before),
  ("' notice of renewal.", :before),
  ("' written notice from Bo.", :before),
  (".", none),
  (" in writing.", none),
  (" or more before renewal.", none),
  (". After that, Bo sings.", none),
  ("; notice is by post.", none),
  (", before which Bo sings.", none),
]

test "drafted or highlighted, a duty is saved only with the direction that its words give" {
  for (ending, direction) in endings {
    for figure in ["30 days", "ten (10) Business Days", "three months"] {
      contract = Contract("Test", "1. After tea Ann must give {figure}{ending}")
      drafted = spotting.suggest(contract, 0, spotting.unmarked(contract, 0)[0])
      expect (ending, saved_direction(contract, drafted)) == (ending, direction)

      // The stroke may stop at the unit, or at any later word.
      words = contract.clauses[0].words()
      for last in 4 + figure.words().list().size..words.size {
        var highlighted = Draft { clause: 0 }
        highlighted.mark(:allowance, Span.between(5, last), words)
        expect (ending, saved_direction(contract, highlighted)) == (ending, direction)
      }
    }
  }
}

test "a duty that's only typed in has no direction" {
  contract = Contract("Test", "Ann shall pay 5 days after tea.")
  expect saved_direction(contract, Draft { clause: 0 }) is none
}
