// A page for marking the duties in a contract, which works out when each of them is due.
import widgets/dialog
import widgets/toasts
import widgets/tooltips
import ./desk
import ./views/start { Start }
import ./views/workspace { Workspace }

view Page() {
  if desk.current is some(contract) {
    <Workspace key={desk.open_id} contract={contract}/>
  } else {
    <Start/>
  }
  <dialog.ConfirmDialog/>
  <toasts.ToastList/>
  <tooltips.Tooltips/>
}
