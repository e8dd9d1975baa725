// One duty in a party's list.
import icons { Icon }
import ../desk
import ../rules/calendar
import ../rules/citing
import ../rules/contract { Contract }
import ../rules/counting
import ../rules/duties { DutyId }
import ../rules/quoting { Outline }
import ../rules/rounds { Round }
import ../rules/schedule { Entry }
import ../rules/wording
import ../screen
import ./count { Count }
import ./pens { Highlighted }

fn set_needed(id: DutyId, round: Round, is_needed: Bool) {
  desk.submit(it => it.set_needed(id, round, is_needed))
}

pub view EntryCard(contract: Contract, outline: Outline, entry: Entry, children: view()) {
  var shows_count = false
  live unit = entry.duty.allowance.unit
  live has_count =
    entry.timing is :dated(start, due, move) and counting.can_show(start, move.landed(due), @unit)

  <li class="entry" data-round={entry.round} data-standing={entry.standing(screen.today)}>
    <DateTile entry={entry}/>
    <div class="body">
      <header>
        <h3>{entry.duty.action}</h3>
        if entry.rounds is some(total) {
          <span class="badge round">{wording.round_title(entry.round, total)}</span>
        }
        <span class="standing">{wording.standing(contract, entry, screen.today)}</span>
      </header>
      <p class="rule">
        {wording.rule(contract, entry.duty)}
        if entry.timing is :dated(start, _, _) { " on {wording.date(start)}" }
      </p>
      if wording.move_note(entry.timing.move()) is some(note) {
        <p class="move">"Deadline {note}"</p>
      }
      if entry.is_open()
          and entry.timing.due() is some(due)
          and not calendar.is_working_day(due, contract.holidays) {
        <p class="caution">
          <Icon name={icons.triangle_alert}/>{wording.day_off(due, contract.holidays)}
        </p>
      }
      <blockquote>
        <button class="link cite" on.click={screen.show_clause(entry.duty.clause)}>
          {citing.name_of(contract.clauses, entry.duty.clause)}
        </button>
        <span class="quote">
          <Highlighted runs={outline.quote(entry.duty.clause, entry.duty.marks)}/>
        </span>
      </blockquote>
      <div class="row buttons">
        if entry.is_needed() and entry.timing is :waiting(:event(id)) {
          <button class="small" on.click={screen.enter_date(contract, id, entry.round)}>
            <Icon name={icons.calendar_plus}/>"Enter the date"
          </button>
        }
        if entry.is_needed() {
          <button class="small ghost" on.click={screen.open_form(:done(entry.id, entry.round))}>
            <Icon name={icons.check}/>
            if entry.is_open() { "Mark done" } else { "Change done date" }
          </button>
        }
        if entry.done_on() is none {
          <button
            class="small ghost"
            on.click={set_needed(entry.id, entry.round, not entry.is_needed())}
          >
            if entry.is_needed() {
              <Icon name={icons.circle_slash}/>"Not needed"
            } else {
              <Icon name={icons.undo_2}/>"It's needed"
            }
          </button>
        }
        <button class="small ghost" on.click={screen.edit_duty(entry.id, entry.duty, entry.clause)}>
          <Icon name={icons.pencil}/>"Edit"
        </button>
        if @has_count {
          <button
            class="small ghost"
            aria-expanded={@shows_count}
            on.click={@shows_count = not @shows_count}
          >
            <Icon name={icons.calendar_days}/>
            if @shows_count { "Hide the count" } else { "Show the count" }
          </button>
        }
      </div>
      if @has_count and @shows_count and entry.timing is :dated(start, due, move) {
        squares = counting.squares(start, move.landed(due), due, @unit, contract.holidays)
        <Count squares={squares} due={due} is_moved={move is :moved_from(_)}/>
      }
      children()
    </div>
  </li>
}

view DateTile(entry: Entry) {
  if entry.timing.due() is some(due) {
    <time class="tile" datetime="{due}">
      <span>"{wording.weekday(due)} "</span>
      <strong>"{due.day} "</strong>
      <span>"{wording.month(due)} {due.year}"</span>
    </time>
  } else {
    <div class="tile blank">
      <Icon name={icons.hourglass}/>
      if entry.is_needed() and entry.timing is :waiting(_) { "Waiting" } else { "No date" }
    </div>
  }
}
