// A small calendar that shows how a deadline was reached.
import time { Date }
import ../rules/counting { Role, Square }
import ../rules/wording

table look(role: Role) -> Literal {
  :outside    => "outside"
  :start      => "origin"
  :counted(_) => "counted"
  :weekend    => "skipped"
  :holiday(_) => "skipped holiday"
}

pub view Count(squares: List<Square>, due: Date, is_moved: Bool) {
  <div class="count">
    for name in wording.weekday_names { <span class="weekday">{name}</span> }
    for position, square in squares key position {
      <div class="square {look(square.role)}" class.due={square.day == due}>
        <time datetime="{square.day}">
          "{square.day.day}"
          if position == 0 or square.day.day == 1 { " {wording.month(square.day)}" }
        </time>
        match square.role {
          :outside => {}
          :start => <small>"Trigger"</small>
          :counted(number) => <strong>"{number}"</strong>
          :weekend => <small class="sr-only">"Weekend"</small>
          :holiday(name) => <small data-tip={name}>{name}</small>
        }
        // The last number is no longer the deadline, so this has to be said.
        if is_moved and square.day == due { <small>"Due"</small> }
      </div>
    }
  </div>
}
