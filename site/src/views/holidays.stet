// The holidays that working days skip.
import icons { Icon }
import time { Date }
import ../desk
import ../rules/calendar { Holidays }
import ../rules/wording
import ./small_forms { DateField }

// A longer break is taken for a mistyped year.
const longest_break = 62

pub view HolidayList(holidays: Holidays) {
  <section class="panel">
    <h2>"Holidays"</h2>
    <p class="muted">
      "Working days skip Saturdays, Sundays and these days. List only those that your contract doesn't count."
    </p>
    <HolidayForm/>
    if holidays.is_empty() {
      <p class="empty">"No holidays are listed, so only weekends are skipped."</p>
    }
    <ul class="list holidays" tabindex="-1">
      for day in holidays.keys().sorted() key day.day_number() {
        <li>
          <div>
            <strong>{wording.date(day)}</strong>
            <small>{holidays.get(day) else ""}</small>
          </div>
          if calendar.is_weekend(day) { <span class="badge">"Already a weekend"</span> }
          <button class="ghost icon" aria-label="Remove {wording.date(day)}" on.click={remove(day)}>
            <Icon name={icons.x}/>
          </button>
        </li>
      }
    </ul>
  </section>
}

fn remove(day: Date) {
  desk.submit(it => it.holidays.retain((other, _) => other != day))
}

fn problem_with(first: Date, last: Date) -> Text? {
  if last < first { return "The last day comes before the first." }
  if time.days_between(first, last) < longest_break { return none }
  "Add at most {longest_break} days at a time."
}

view HolidayForm() {
  var first: Date? = none
  var last: Date? = none
  var name = ""
  live problem = if @first is some(from) and @last is some(to) {
    problem_with(from, to)
  } else {
    none
  }

  fn add() {
    if @problem is not none { return }
    from = @first else return
    days = from.through(@last else from)
    label = Text(@name.trim())
    desk.submit(it => {
      for day in days {
        edit occasion = it.holidays.get_or_insert(day, "Holiday")
        if not label.is_empty() { occasion = label }
      }
    })

    (@first, @last, @name) = (none, none, "")
  }

  <form on.submit={add()}>
    <DateField label="First day" day={edit @first}/>
    <DateField label="Last day, if longer" day={edit @last}/>
    <label>"Occasion" <input placeholder="Holiday" value={edit @name}/></label>
    <button class="primary" disabled={@first is none or @problem is not none}>"Add holiday"</button>
  </form>
  if @problem is some(message) { <p class="danger" role="alert">{message}</p> }
}
