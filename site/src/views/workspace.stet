// The screen for one contract.
import ../rules/contract { Contract }
import ./paper { Paper }
import ./toolbar { Toolbar }

pub view Workspace(contract: Contract) {
  <div class="workspace">
    <Toolbar contract={contract}/>
    <main>
      <div class="reading"><Paper contract={contract}/></div>
    </main>
  </div>
}
