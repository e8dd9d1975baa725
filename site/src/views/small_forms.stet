// The dialogs that have only a field or two.
import time { Date }
import widgets/dialog
import ../desk
import ../rules/contract { Contract }
import ../rules/duties { DutyId }
import ../rules/rounds { Round }
import ../rules/wording
import ../screen
import ./following { Follow }

pub view SmallForm(
  contract: Contract,
  title: Str,
  can_save: Bool,
  children: view(),
  extra: view(),
  on.save,
) {
  <dialog.AlertDialog aria-label={title} on.close={screen.close_form()}>
    <form on.submit={if can_save { on.save() }} on.input={screen.clear_refusal()}>
      <h2>{title}</h2>
      children()
      if screen.refusal is some(reason) {
        <p class="alert danger" role="alert">{wording.refusal(contract, reason)}</p>
      }
      <footer>
        extra()
        <button type="button" on.click={screen.close_form()}>"Cancel"</button>
        <button class="primary" disabled={not can_save}>"Save"</button>
      </footer>
    </form>
  </dialog.AlertDialog>
}

// The limit catches a year that's typed as "27", which a browser takes for the year 0027.
pub view DateField(label: Str, edit day: Date?) {
  <label>{label} <input type="date" min="1900-01-01" max="9999-12-31" value={edit @day}/></label>
}

fn save_done(id: DutyId, round: Round, day: Date?) {
  desk.submit(it => it.set_done(id, round, day))
}

pub view DoneForm(contract: Contract, id: DutyId, round: Round) {
  live saved = contract.duty(id)?.done_on(round)
  live offered: Date? = @saved else screen.today
  var day = @offered

  // A day that hasn't come would be a guess, and other duties would be dated from it.
  live is_ahead = @day is some(entered) and entered > screen.today

  <SmallForm
    contract={contract}
    title="When was it done?"
    can_save={@day is not none and not @is_ahead}
    on.save={save_done(id, round, @day)}
  >
    <p>{wording.citation(contract, id)}{wording.round_suffix(round, contract.rounds(:due(id)))}</p>
    <Follow saved={@offered} field={edit @day}/>
    <DateField label="Done on" day={edit @day}/>
    if @is_ahead {
      <p class="danger" role="alert">"That day hasn't come yet."</p>
    }
    view extra() {
      if @saved is not none {
        <button type="button" class="ghost remove" on.click={save_done(id, round, none)}>
          "It isn't done"
        </button>
      }
    }
  </SmallForm>
}

fn save_details(title: Str, more_text: Str) {
  desk.submit(it => {
    it.title = title
    it.append_text(more_text)
  })
}

pub view DetailsForm(contract: Contract) {
  var title = contract.title
  var more_text = ""

  <SmallForm
    contract={contract}
    title="This contract"
    can_save={not @title.is_blank()}
    on.save={save_details(@title.trim(), @more_text)}
  >
    <Follow saved={contract.title} field={edit @title}/>
    <label>"Name" <input value={edit @title}/></label>
    <label>
      "Text to add at the end"
      <textarea
        placeholder="An amendment, or a page that you missed"
        value={edit @more_text}
      ></textarea>
    </label>
  </SmallForm>
}
