// The bar above a contract.
import icons { Icon }
import widgets/menus
import ../desk
import ../rules/contract { Contract }
import ../sharing
import ../screen

pub view Toolbar(contract: Contract) {
  <header>
    <button class="ghost" aria-label="All contracts" on.click={desk.open(none)}>
      <Icon name={icons.chevron_left}/>
      <img src="/icon.svg" alt=""/>
    </button>
    <h1>{contract.title}</h1>
    <button
      class="ghost icon rename"
      aria-label="Rename or add text"
      data-tip="Rename or add text"
      on.click={screen.open_form(:details)}
    >
      <Icon name={icons.pencil}/>
    </button>
    <button
      class="ghost icon"
      aria-label="Undo"
      data-tip="Undo"
      disabled={not desk.can_undo}
      on.click={desk.undo_change()}
    >
      <Icon name={icons.undo_2}/>
    </button>
    <button
      class="ghost icon"
      aria-label="Redo"
      data-tip="Redo"
      disabled={not desk.can_redo}
      on.click={desk.redo_change()}
    >
      <Icon name={icons.redo_2}/>
    </button>
    <menus.Menu aria-label="Export">
      view label() {
        <Icon name={icons.download}/><span class="wide-only">"Export"</span>
      }
      <menus.MenuItem on.click={sharing.download_calendar(contract)}>
        <Icon name={icons.calendar_plus}/>"Add to a calendar"
      </menus.MenuItem>
      <menus.MenuItem on.click={sharing.copy_lists(contract)}>
        <Icon name={icons.clipboard_list}/>"Copy the lists"
      </menus.MenuItem>
      <menus.MenuItem on.click={Window.print()}>
        <Icon name={icons.printer}/>"Print the lists"
      </menus.MenuItem>
      <menus.MenuItem on.click={sharing.download_backup(contract)}>
        <Icon name={icons.save}/>"Save a backup"
      </menus.MenuItem>
    </menus.Menu>
  </header>
}
