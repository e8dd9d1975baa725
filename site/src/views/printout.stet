// What's printed in place of the screen: every party's list, whichever tab is open.
import ../rules/contract { Contract }
import ../rules/quoting { Outline }
import ../rules/report
import ../rules/schedule
import ../rules/wording
import ../screen

pub view Printout(contract: Contract) {
  live outline = Outline(contract.clauses)

  // A printout keeps up with every change, so each duty is quoted just once for all its rounds.
  live quotes = Map.of(
    contract.duties.all.keys(),
    id => (id, wording.quotation(@outline, schedule.entry_for(contract, id, 1))),
  )

  <div class="printout">
    <h2>{contract.title}</h2>
    <p>"Duties as they stood on {wording.date(screen.today)}"</p>
    for party in contract.parties() {
      <h3>"{party} must"</h3>
      for entry in schedule.entries_for(contract, party) key entry.key() {
        <div class="printed">
          <strong>{report.status(contract, entry)}</strong>
          <div>
            <b>{wording.action(entry)}</b>
            <p>{wording.rule(contract, entry.duty)}</p>
            <p class="excerpt">{@quotes.get(entry.id) else ""}</p>
          </div>
        </div>
      }
    }
  </div>
}
