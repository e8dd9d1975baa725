// The events that duties count from.
import icons { Icon }
import ../rules/contract { Contract, Event }
import ../rules/duties { EventId }
import ../rules/rounds { Round, max_rounds }
import ../rules/wording
import ../screen

pub view Events(contract: Contract) {
  <section class="panel">
    <header>
      <h2>"Events"</h2>
      <button on.click={screen.open_form(:event(none))}>
        <Icon name={icons.plus}/>"Add an event"
      </button>
    </header>
    <p class="muted">"Date each one when you learn of it. Until then, its duties wait."</p>
    if contract.events.is_empty() {
      <p class="empty">"There are no events yet. Marking a duty adds its trigger here."</p>
    }
    <ul class="list events">
      for id, happening in contract.events key id {
        followers = contract.triggered_by(:event(id)).map(it => wording.citation(contract, it))
        <li>
          <div>
            <strong>{happening.name}</strong>
            <small>
              "Triggers {if followers.is_empty() { "nothing yet" } else { followers.join(", ") }}"
            </small>
          </div>
          <button on.click={screen.open_form(:event(id))}>
            if happening.repeat is some(repeat) {
              <Icon name={icons.repeat}/>{wording.repeat(repeat)}
            } else if happening.date is some(day) {
              <Icon name={icons.calendar_check}/>{wording.date(day)}
            } else {
              <Icon name={icons.hourglass}/>"Enter the date"
            }
          </button>
          if happening.repeat is not none { <Rounds id={id} happening={happening}/> }
        </li>
      }
    </ul>
  </section>
}

view Rounds(id: EventId, happening: Event) {
  <ol class="rounds" aria-label="Rounds of {happening.name}">
    for round in 1..=happening.rounds() {
      <li>
        if happening.repeats_as_it_happens() {
          <button class="small day" on.click={screen.open_form(:round(id, round))}>
            <RoundDate happening={happening} round={round}/>
          </button>
        } else {
          <span class="day"><RoundDate happening={happening} round={round}/></span>
        }
      </li>
    }
    if happening.repeats_as_it_happens() and happening.rounds() < max_rounds {
      <li>
        <button class="small ghost" on.click={screen.open_form(:round(id, none))}>
          <Icon name={icons.plus}/>"Add a round"
        </button>
      </li>
    }
  </ol>
}

view RoundDate(happening: Event, round: Round) {
  <b>"{round} "</b>
  {happening.date_in(round).map(day => wording.date(day)) else "No date yet"}
}
