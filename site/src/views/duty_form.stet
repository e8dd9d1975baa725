// The dialog in which a duty is marked or changed.
import text_search
import widgets/combobox
import widgets/dialog
import ../desk
import ../rules/allowance { Unit }
import ../rules/calendar { Direction }
import ../rules/citing
import ../rules/contract { Contract }
import ../rules/draft { Draft }
import ../rules/duties { DutyId, EventId, Trigger }
import ../rules/moving { OnDayOff }
import ../rules/wording
import ../screen
import ./following { Follow }
import ./pens { Highlighter }

pub view DutyForm(contract: Contract, initial: Draft) {
  var draft = initial
  live words = contract.clauses[initial.clause].words()
  live clause_name = citing.name_of(contract.clauses, initial.clause)
  live title = "{if initial.id is none { "Mark a" } else { "Edit the" }} duty in {@clause_name}"

  fn save() {
    finished = copy @draft
    if finished.gaps(contract).is_empty() { desk.submit(it => _ = finished.save(edit it)) }
  }

  <dialog.AlertDialog class="duty-dialog" aria-label={@title} on.close={screen.close_form()}>
    <form on.submit={save()} on.input={screen.clear_refusal()}>
      <h2>{@title}</h2>
      <Highlighter words={@words} draft={edit @draft}/>
      <div class="fields">
        <PartyField parties={contract.parties()} party={edit @draft.party}/>
        <label><mark data-pen="action">"Action"</mark> <input value={edit @draft.action}/></label>
        <AllowanceFields draft={edit @draft}/>
        <TriggerFields contract={contract} draft={edit @draft}/>
        <DayOffField choice={edit @draft.on_day_off}/>
      </div>
      if initial.id is some(id) and contract.duty(id) is some(duty) {
        saved = Draft.of(id, duty, contract.clauses[duty.clause].words())
        <FollowDuty saved={saved} draft={edit @draft}/>
      }
      if @draft.may_be_earliest(@words) {
        <p class="alert warning" role="status">
          "These words may give the first day allowed, not the last. "
          "This page lists only deadlines."
        </p>
      }
      <TakenName contract={contract} draft={edit @draft}/>
      <Outcome contract={contract} draft={@draft}/>
      <footer>
        if initial.id is some(id) {
          <button
            type="button"
            class="ghost danger remove"
            on.click={desk.submit(it => it.remove_duty(id))}
          >
            "Remove duty"
          </button>
        }
        <button type="button" on.click={screen.close_form()}>"Cancel"</button>
        <button class="primary" disabled={not @draft.gaps(contract).is_empty()}>"Save duty"</button>
      </footer>
    </form>
  </dialog.AlertDialog>
}

view FollowDuty(saved: Draft, edit draft: Draft) {
  <Follow saved={saved.party} field={edit @draft.party}/>
  <Follow saved={saved.action} field={edit @draft.action}/>
  <Follow saved={saved.count} field={edit @draft.count}/>
  <Follow saved={saved.unit} field={edit @draft.unit}/>
  <Follow saved={saved.direction} field={edit @draft.direction}/>
  <Follow saved={saved.is_direction_read} field={edit @draft.is_direction_read}/>
  <Follow saved={saved.on_day_off} field={edit @draft.on_day_off}/>
  <Follow saved={saved.trigger} field={edit @draft.trigger}/>
  <Follow saved={saved.marks} field={edit @draft.marks}/>
}

view PartyField(parties: List<Text>, edit party: Text) {
  <label>
    <mark data-pen="party">"Party"</mark>
    <combobox.Combobox
      aria-label="Party"
      text={@party}
      options={parties.filter(name => text_search.contains(name, @party))}
      on.input={@party = value}
      on.pick={@party = value}
    >
      view row(name) { {name} }
    </combobox.Combobox>
  </label>
}

view AllowanceFields(edit draft: Draft) {
  <div class="allowance">
    <label>
      <mark data-pen="allowance">"Time allowed"</mark>
      <input inputmode="numeric" value={edit @draft.count}/>
    </label>
    <select aria-label="Unit" value={edit @draft.unit}>
      for unit in Unit.all { <option value={unit.name}>{unit.plural}</option> }
    </select>
    <select
      aria-label="Direction"
      value={@draft.direction}
      on.change={@draft.choose_direction(value)}
    >
      <option value="">"Pick…"</option>
      for direction in Direction.all { <option value={direction.name}>{direction.name}</option> }
    </select>
  </div>
}

view DayOffField(edit choice: OnDayOff) {
  <label>
    "If it lands on a day off"
    <select value={edit @choice}>
      for offered in OnDayOff.all { <option value={offered.name}>{offered.label}</option> }
    </select>
  </label>
}

fn option_value(trigger: Trigger?) -> Text {
  match trigger {
    none => "new"
    some(:event(id)) => "event-{Int(id)}"
    some(:done(id)) => "done-{Int(id)}"
    some(:due(id)) => "due-{Int(id)}"
  }
}

view TriggerFields(contract: Contract, edit draft: Draft) {
  live groups: List<(Text, List<Trigger>)> = [
    ("An event", contract.events.keys().map(id => Trigger.event(id))),
    ("The day that a duty is done", contract.duties.all.keys().map(id => Trigger.done(id))),
    ("The day that a duty is due", contract.duties.all.keys().map(id => Trigger.due(id))),
  ]

  fn choose(chosen: Str) {
    @draft.trigger =
      @groups.flat_map(group => group.1).first_where(it => option_value(it) == chosen)
  }

  <div class="trigger">
    <label>
      <mark data-pen="trigger">"Trigger"</mark>
      <select id="trigger" value={option_value(@draft.trigger)} on.change={choose(value)}>
        <option value={option_value(none)}>"A new event"</option>
        for (heading, triggers) in @groups if not triggers.is_empty() key heading {
          <optgroup label={heading}>
            for trigger in triggers key option_value(trigger) {
              <option value={option_value(trigger)}>{wording.trigger(contract, trigger)}</option>
            }
          </optgroup>
        }
      </select>
    </label>
    if @draft.trigger is none {
      <input
        aria-label="Name of the new event"
        placeholder="Its name"
        value={edit @draft.event_name}
      />
    }
  </div>
}

view TakenName(contract: Contract, edit draft: Draft) {
  fn choose(taken: EventId) {
    @draft.trigger = :event(taken)
    screen.clear_refusal()
    Window.focus("trigger")
  }

  if @draft.namesake(contract) is some(taken) {
    <div class="alert warning taken">
      <p role="status">
        "“{wording.trigger(contract, :event(taken))}” is already an event. Do you mean that one? "
        "If not, give this one a name of its own."
      </p>
      <button type="button" on.click={choose(taken)}>"Yes, that event"</button>
    </div>
  }
}

type Forecast = fine(Text) | refused(Text)

fn forecast(contract: Contract, draft: Draft) -> Forecast {
  preview = draft.preview(contract) catch reason {
    return :refused(wording.refusal(contract, reason))
  }

  gaps = draft.gaps(contract)
  if not gaps.is_empty() { return :fine("Still to fill in: {gaps.join(", ")}") }
  found = preview else return :fine(wording.waiting_for(draft.event_name))
  which = found.rounds.map(total => "{wording.round_title(found.round, total)}: ") else ""
  :fine("{which}{wording.timing(contract, found.timing)}")
}

// Says what saving would do, before it's done.
view Outcome(contract: Contract, draft: Draft) {
  match screen.refusal.map(it => Forecast.refused(wording.refusal(contract, it)))
      else forecast(contract, draft) {
    :fine(message) => <p class="outcome" role="status">{message}</p>
    :refused(message) => <p class="alert danger" role="alert">{message}</p>
  }
}
