// The contract's own text, with its duties highlighted and its other time limits pointed out.
import icons { Icon }
import ../desk
import ../rules/citing
import ../rules/contract { Contract }
import ../rules/draft { Draft }
import ../rules/limits { Limit }
import ../rules/marks { Pen }
import ../rules/spotting
import ../screen
import ./pens { Highlighted }

pub view Paper(contract: Contract) {
  live unmarked =
    List.filled_by(contract.clauses.size, position => spotting.unmarked(contract, position))

  <article class="paper" aria-label="Contract text">
    <header>
      <div class="legend">
        for pen in Pen.all { <span data-pen={pen}>{pen.label}</span> }
      </div>
      if @unmarked.find_where(left => not left.is_empty()) is some(position) {
        <button
          class="small primary review"
          on.click={suggest(contract, position, @unmarked[position][0])}
        >
          "{@unmarked.sum(left => left.size).with_noun("time limit", "time limits")} to review"
        </button>
      }
    </header>
    for position, left in @unmarked key position {
      <Passage contract={contract} position={position} unmarked={left}/>
    }
  </article>
}

fn suggest(contract: Contract, clause: Size, limit: Limit) {
  screen.open_form(:duty(spotting.suggest(contract, clause, limit)))
}

fn dismiss(clause: Size, limit: Limit) {
  desk.submit(it => it.dismissed.push((clause, limit.span.first)))
}

view Passage(contract: Contract, position: Size, unmarked: List<Limit>) {
  live clause = contract.clauses[position]
  live words = @clause.words()
  live duties = contract.duties.all.filter((_, duty) => duty.clause == position)
  live runs = marks.runs(
    @words,
    @duties.values().flat_map(duty => duty.marks),
    flagged: unmarked.map(limit => limit.span),
  )

  <div class="clause" class.heading={@clause.is_heading()} id="clause-{position}" tabindex="-1">
    <span class="marker">{@clause.marker}</span>
    <p class="wording"><Highlighted runs={@runs}/></p>
    <button
      class="ghost icon small add"
      aria-label="Mark a duty in {citing.name_of(contract.clauses, position)}"
      data-tip="Mark a duty"
      on.click={screen.open_form(:duty(Draft { clause: position }))}
    >
      <Icon name={icons.highlighter}/>
    </button>
    <div class="notes">
      for id, duty in @duties key id {
        <button class="small note" on.click={screen.edit_duty(id, duty, @clause)}>
          <Icon name={icons.pencil}/>
          <span>"{duty.party}: {duty.action}"</span>
        </button>
      }
      // A limit mustn't inherit another's buttons, or they'd take the rest of a double click. Its
      // word alone won't do as a key, since "eight-hour day" has two limits.
      for number, limit in unmarked key (number, limit.span.first) {
        phrase = @words[limit.span.first..=limit.span.last].join(" ")
        <span class="spotted">
          <button class="small ghost offer" on.click={suggest(contract, position, limit)}>
            "Mark “{phrase}”"
          </button>
          <button
            class="small ghost icon"
            aria-label="Dismiss “{phrase}”"
            data-tip="This isn't a duty"
            on.click={dismiss(position, limit)}
          >
            <Icon name={icons.x}/>
          </button>
        </span>
      }
    </div>
  </div>
}
