// The screen for one contract, with its text beside what comes of it.
import extra/panes { Pane, Panes }
import ../rules/contract { Contract }
import ../screen
import ./duty_form { DutyForm }
import ./lists { PartyLists }
import ./paper { Paper }
import ./small_forms { DoneForm, EventForm }
import ./toolbar { Toolbar }

const halves = [Pane { label: "Contract", least: 360 }, Pane { label: "Deadlines", least: 440 }]

pub view Workspace(contract: Contract) {
  <div class="workspace">
    <Toolbar contract={contract}/>
    <main>
      <Panes panes={halves}>
        view pane(index) {
          <div class="half">
            if index == 0 {
              <Paper contract={contract}/>
            } else {
              <PartyLists contract={contract}/>
            }
          </div>
        }
      </Panes>
    </main>
    if screen.form is some(form) {
      match form {
        :duty(draft) => <DutyForm contract={contract} initial={draft}/>
        :event(id) => <EventForm contract={contract} id={id}/>
        :done(id) => <DoneForm contract={contract} id={id}/>
      }
    }
  </div>
}
