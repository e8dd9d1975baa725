// The first screen, where a contract is pasted or a saved one is opened.
import icons { Icon }
import unicode
import uploads
import widgets/dialog
import ../desk
import ../rules/contract { Contract }
import ../rules/example
import ../rules/schedule
import ../rules/wording
import ../screen
import ../sharing
import ./unreadable { UnreadableNotice }
import ./unsaved { UnsavedWarning }

pub view Start() {
  <UnsavedWarning/>
  <main class="start">
    <section class="pitch">
      <p class="name"><img src="/icon.svg" alt=""/>"Contract Duty Highlighter"</p>
      <h1>"Who must do what, and by when?"</h1>
      <p class="lead">
        "Highlight the duties in a contract. Add events and holidays as you learn them, and each "
        "party gets a list of dates that quotes its clauses."
      </p>
      <Specimen/>
    </section>
    <div class="stack">
      <UnreadableNotice/>
      if not desk.contracts.is_empty() { <SavedContracts/> }
      <PasteForm/>
    </div>
  </main>
}

view Specimen() {
  <figure>
    <blockquote>
      "The " <mark data-pen="party">"Client"</mark> " shall "
      <mark data-pen="action">"report any fault"</mark> " within "
      <mark data-pen="allowance">"ten working days after"</mark> " "
      <mark data-pen="trigger">"delivery"</mark> "."
    </blockquote>
    <figcaption>
      <span>"Delivered Mon 22 March, closed two days for Easter"</span>
      <strong><Icon name={icons.arrow_right}/>"Due Wed 7 April"</strong>
    </figcaption>
  </figure>
}

view PasteForm() {
  var title = ""
  var text = ""
  var refused_text: Text? = none
  live is_empty = unicode.trim(@text).is_empty()

  fn start() {
    if @is_empty { return }
    name = if @title.is_blank() { "Untitled contract" } else { @title.trim() }
    contract = Contract(name, @text)
    if contract.clauses.is_empty() { @refused_text = @text } else { desk.add(contract) }
  }

  <form class="sheet" on.submit={start()}>
    <h2>"Paste a contract"</h2>
    <label>"Name" <input placeholder="Cleaning agreement" value={edit @title}/></label>
    <label>
      "Contract text"
      <textarea
        placeholder="Copy all of it from your PDF or document, and paste it here."
        value={edit @text}
      ></textarea>
    </label>
    if @refused_text == @text {
      <p class="danger" role="alert">
        "That text has only page numbers, so there's nothing to mark."
      </p>
    }
    <div class="row">
      <button class="primary" disabled={@is_empty}>"Start marking"</button>
      <button type="button" on.click={open_example()}>"Try an example"</button>
      <uploads.FileButton
        class="ghost end"
        accept=".json"
        multiple={false}
        on.files={for file in value { sharing.open_backup(file) }}
      >
        "Open a backup"
      </uploads.FileButton>
    </div>
    <small class="muted">"It stays in this browser. Nothing is sent anywhere."</small>
  </form>
}

fn open_example() {
  fresh = example.under_way(screen.today)
  kept = desk.contracts.filter((_, contract) => contract.title == fresh.title).keys().first()
  if kept is none { desk.add(fresh) } else { desk.open(kept) }
}

view SavedContracts() {
  <section class="sheet">
    <h2>"Your contracts"</h2>
    <ul class="list">
      for id, contract in desk.contracts key id {
        <li>
          <div>
            <button class="link" on.click={desk.open(id)}>{contract.title}</button>
            <small>{outlook(contract)}</small>
          </div>
          <button
            class="ghost icon"
            aria-label="Delete {contract.title}"
            on.click={delete(id, contract.title)}
          >
            <Icon name={icons.trash_2}/>
          </button>
        </li>
      }
    </ul>
  </section>
}

fn outlook(contract: Contract) -> Text {
  entries = schedule.all_entries(contract)
  size = contract.duties.all.size.with_noun("duty", "duties")
  (due, _) = schedule.next_deadline(entries) else return size
  "{size}, {if due < screen.today { "overdue since" } else { "next due" }} {wording.date(due)}"
}

action delete(id: Int, title: Text) {
  skip if running

  detail = "Its duties and dates go with it. This can't be undone."
  if await dialog.confirm(
    "Delete “{title}”?",
    detail: detail,
    accept: "Delete",
    is_destructive: true,
  ) {
    desk.remove(id)
  }
}
