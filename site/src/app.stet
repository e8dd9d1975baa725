// A page for marking the duties in a contract, which works out when each of them is due.
import widgets/dialog
import widgets/toasts
import widgets/tooltips
import ./desk
import ./views/start { Start }
import ./views/workspace { Workspace }

// Deleting can't be undone, so it takes a yes.
claim before desk.remove(_) { dialog.confirm returned true }
claim before desk.discard(_) { dialog.confirm returned true }

view Page() {
  if desk.current is some(contract) {
    <Workspace key={desk.open_id} contract={contract}/>
  } else {
    <Start/>
  }
  <dialog.ConfirmDialog/>
  <toasts.ToastList/>
  <tooltips.Tooltips/>
}
