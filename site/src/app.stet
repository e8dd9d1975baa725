// A page for marking the duties in a contract, which works out when each of them is due.
import widgets/dialog
import widgets/tooltips
import ./desk
import ./views/start { Start }
import ./views/workspace { Workspace }

view Page() {
  if desk.open_id is some(id) and desk.contracts.get(id) is some(contract) {
    <Workspace key={id} contract={contract}/>
  } else {
    <Start/>
  }
  <dialog.ConfirmDialog/>
  <tooltips.Tooltips/>
}
