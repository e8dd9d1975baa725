// The screen for one contract, with its text beside what comes of it.
import extra/panes { Pane, Panes }
import widgets/tabs
import ../rules/contract { Contract }
import ../screen { Form, Section }
import ./duty_form { DutyForm }
import ./event_form { EventForm, RoundForm }
import ./events { Events }
import ./holidays { HolidayList }
import ./lists { PartyLists }
import ./paper { Paper }
import ./printout { Printout }
import ./small_forms { DetailsForm, DoneForm }
import ./timeline { Timeline }
import ./toolbar { Toolbar }
import ./unreadable { UnreadableNotice }
import ./unsaved { UnsavedWarning }

const halves = [Pane { label: "Contract", least: 360 }, Pane { label: "Deadlines", least: 440 }]

pub view Workspace(contract: Contract) {
  <div class="workspace">
    <div>
      <Toolbar contract={contract}/>
      <UnsavedWarning/>
      <UnreadableNotice/>
    </div>
    <main>
      if screen.is_narrow {
        <Sections contract={contract}/>
      } else {
        <Panes panes={halves}>
          view pane(index) {
            if index == 0 {
              <div class="scroller"><Paper contract={contract}/></div>
            } else {
              <Sections contract={contract}/>
            }
          }
        </Panes>
      }
    </main>
    if screen.form is some(form) { <OpenForm contract={contract} form={form}/> }
  </div>
  <Printout contract={contract}/>
}

view Sections(contract: Contract) {
  <div class="sections">
    <tabs.Tabs
      id="sections"
      class="tabs"
      aria-label="Sections"
      items={screen.sections}
      selected={screen.section}
      on.select={screen.show(value)}
    >
      view label(section) { {section.label} }
    </tabs.Tabs>
    <tabs.Panel id="sections" class="scroller" key={screen.section}>
      match screen.section {
        :contract => <Paper contract={contract}/>
        :duties => <PartyLists contract={contract}/>
        :timeline => <Timeline contract={contract}/>
        :events => <Events contract={contract}/>
        :holidays => <HolidayList holidays={contract.holidays}/>
      }
    </tabs.Panel>
  </div>
}

view OpenForm(contract: Contract, form: Form) {
  // Another tab may undo adding the text that's being marked here.
  live has_lost_clause = form is :duty(draft) and draft.clause >= contract.clauses.size

  task close_without_clause {
    run while @has_lost_clause

    screen.close_form()
  }

  match form {
    :duty(draft) => if not @has_lost_clause { <DutyForm contract={contract} initial={draft}/> }
    :event(id) => <EventForm contract={contract} id={id}/>
    :round(id, round) => <RoundForm contract={contract} id={id} round={round}/>
    :details => <DetailsForm contract={contract}/>
    :done(id, round) => <DoneForm contract={contract} id={id} round={round}/>
  }
}
