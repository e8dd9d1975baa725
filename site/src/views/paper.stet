// The contract's own text.
import icons { Icon }
import ../rules/clauses { Clause }
import ../rules/contract { Contract }
import ../rules/draft { Draft }
import ../rules/duties { Duty, DutyId }
import ../rules/marks
import ../screen
import ./pens { Highlighted }

pub view Paper(contract: Contract) {
  <article class="paper" aria-label="Contract text">
    for position, clause in contract.clauses key position {
      duties = contract.duties.all.filter((_, duty) => duty.clause == position)
      <Passage position={position} clause={clause} duties={duties}/>
    }
  </article>
}

view Passage(position: Size, clause: Clause, duties: Map<DutyId, Duty>) {
  <div class="clause" class.heading={clause.is_heading()} id="clause-{position}" tabindex="-1">
    <span class="marker">{clause.marker}</span>
    <p class="wording">
      <Highlighted runs={marks.runs(clause.words(), duties.values().flat_map(duty => duty.marks))}/>
    </p>
    <button
      class="ghost icon small add"
      aria-label="Mark a duty in {clause.name()}"
      data-tip="Mark a duty"
      on.click={screen.open_form(:duty(Draft { clause: position }))}
    >
      <Icon name={icons.highlighter}/>
    </button>
    <div class="notes">
      for id, duty in duties key id {
        <button class="small note" on.click={screen.edit_duty(id, duty)}>
          <Icon name={icons.pencil}/>
          <span>"{duty.party}: {duty.action}"</span>
        </button>
      }
    </div>
  </div>
}
