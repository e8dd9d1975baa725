// The bar above a contract.
import icons { Icon }
import ../desk
import ../rules/contract { Contract }

pub view Toolbar(contract: Contract) {
  <header>
    <button class="ghost" aria-label="All contracts" on.click={desk.open(none)}>
      <Icon name={icons.chevron_left}/>
      <img src="/icon.svg" alt=""/>
    </button>
    <h1>{contract.title}</h1>
  </header>
}
