// The dialogs in which an event is named, dated and made to repeat, and given its rounds.
import time { Date }
import unicode
import ../desk
import ../rules/contract { Contract }
import ../rules/duties { EventId }
import ../rules/event_draft { EventDraft, Recurrence }
import ../rules/rounds { Period, Round, RoundChange, can_keep_to_month_ends }
import ../rules/wording
import ./following { Follow }
import ./small_forms { DateField, SmallForm }

fn save_event(id: EventId?, draft: EventDraft) {
  desk.submit(it => if id is some(known) {
    it.change_event(known, draft.event(saved: it.events.get(known)))
  } else {
    _ = it.add_event(draft.event())
  })
}

table date_label(recurrence: Recurrence) -> Str {
  :once          => "Date"
  :scheduled     => "First date"
  :as_it_happens => "Date of round 1"
}

pub view EventForm(contract: Contract, id: EventId?) {
  live saved: EventDraft? = if id is some(known) {
    contract.events.get(known).map(it => EventDraft.of(it))
  } else {
    none
  }

  var draft = @saved else EventDraft {}
  live is_taken = contract.event_named(@draft.name) is some(other) and other != id
  live can_save =
    not unicode.trim(@draft.name).is_empty() and not @is_taken and @draft.fault() is none

  <SmallForm
    contract={contract}
    title={if id is none { "Add an event" } else { "When is this event?" }}
    can_save={@can_save}
    on.save={save_event(id, @draft)}
  >
    if @saved is some(saved) { <FollowEvent saved={saved} draft={edit @draft}/> }
    <DateField label={date_label(@draft.recurrence)} day={edit @draft.date}/>
    <label>"Event" <input value={edit @draft.name}/></label>
    if @is_taken {
      <p class="danger" role="alert">"Another event has that name."</p>
    }
    <label>
      "Repeats"
      <select value={edit @draft.recurrence}>
        for choice in Recurrence.all { <option value={choice.name}>{choice.label}</option> }
      </select>
    </label>
    if @draft.recurrence == :scheduled { <ScheduleFields draft={edit @draft}/> }
    if @draft.recurrence == :as_it_happens {
      <p>"Once this is saved, add each round on the Events tab."</p>
    }
    <small class="muted">
      "If you don't know the date yet, leave it blank. Its duties will wait."
    </small>
    view extra() {
      if id is some(known) {
        <button
          type="button"
          class="ghost danger remove"
          on.click={desk.submit(it => it.remove_event(known))}
        >
          "Remove event"
        </button>
      }
    }
  </SmallForm>
}

view FollowEvent(saved: EventDraft, edit draft: EventDraft) {
  <Follow saved={saved.date} field={edit @draft.date}/>
  <Follow saved={saved.name} field={edit @draft.name}/>
  <Follow saved={saved.recurrence} field={edit @draft.recurrence}/>
  <Follow saved={saved.interval} field={edit @draft.interval}/>
  <Follow saved={saved.period} field={edit @draft.period}/>
  <Follow saved={saved.rounds} field={edit @draft.rounds}/>
  <Follow saved={saved.at_month_ends} field={edit @draft.at_month_ends}/>
}

view ScheduleFields(edit draft: EventDraft) {
  <div class="schedule">
    <label>"Every" <input inputmode="numeric" value={edit @draft.interval}/></label>
    <select aria-label="Period" value={edit @draft.period}>
      for period in Period.all { <option value={period.name}>{period.name}</option> }
    </select>
    <label>"Rounds" <input inputmode="numeric" value={edit @draft.rounds}/></label>
  </div>
  if can_keep_to_month_ends(@draft.period, @draft.date) {
    <label><input type="checkbox" checked={edit @draft.at_month_ends}/>"Keep to month ends"</label>
  }
  if @draft.fault() is some(fault) {
    <p class="danger" role="alert">{fault.message}</p>
  } else {
    planned = @draft.event()
    if planned.date_in(planned.rounds()) is some(day) {
      <p role="status">"The last round is on {wording.date(day)}."</p>
    }
  }
}

fn change_round(id: EventId, change: RoundChange) { desk.submit(it => it.change_round(id, change)) }

// Dates one round of an event that repeats as it happens. With no round, it adds the next.
pub view RoundForm(contract: Contract, id: EventId, round: Round?) {
  live rounds = contract.events.get(id)?.rounds() else 1
  live saved: Date? = if round is some(number) {
    contract.events.get(id)?.date_in(number)
  } else {
    none
  }

  var day = @saved

  <SmallForm
    contract={contract}
    title={if round is none { "Add a round" } else { "When is this round?" }}
    can_save={true}
    on.save={change_round(
      id,
      if round is some(number) { :redate(number, @day) } else { :add(@day) },
    )}
  >
    <p>
      {wording.trigger(contract, :event(id))}
      if round is some(number) { {wording.round_suffix(number, @rounds)} }
    </p>
    <Follow saved={@saved} field={edit @day}/>
    <DateField label="Date" day={edit @day}/>
    <small class="muted">
      "If you don't know the date yet, leave it blank. This round's duties will wait."
    </small>
    view extra() {
      if round is some(number) and number == @rounds and number > 1 {
        <button
          type="button"
          class="ghost danger remove"
          on.click={change_round(id, :remove(number))}
        >
          "Remove round"
        </button>
      }
    }
  </SmallForm>
}
