// What's printed in place of the screen: every party's list, whichever tab is open.
import ../rules/contract { Contract }
import ../rules/quoting { Outline }
import ../rules/report
import ../rules/schedule
import ../rules/wording
import ../screen

pub view Printout(contract: Contract) {
  live outline = Outline(contract.clauses)

  <div class="printout">
    <h2>{contract.title}</h2>
    <p>"Duties as they stood on {wording.date(screen.today)}"</p>
    for party in contract.parties() {
      <h3>"{party} must"</h3>
      for entry in schedule.entries_for(contract, party) key entry.key() {
        <div class="printed">
          <strong>{report.status(contract, entry)}</strong>
          <div>
            <b>{wording.action(entry)}</b>
            <p>{wording.rule(contract, entry.duty)}</p>
            <p class="excerpt">{wording.quotation(@outline, entry)}</p>
          </div>
        </div>
      }
    }
  </div>
}
