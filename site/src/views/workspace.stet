// The screen for one contract.
import ../rules/contract { Contract }
import ../screen
import ./duty_form { DutyForm }
import ./paper { Paper }
import ./toolbar { Toolbar }

pub view Workspace(contract: Contract) {
  <div class="workspace">
    <Toolbar contract={contract}/>
    <main>
      <div class="reading"><Paper contract={contract}/></div>
    </main>
    if screen.form is some(:duty(draft)) { <DutyForm contract={contract} initial={draft}/> }
  </div>
}
