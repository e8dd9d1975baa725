// The contract's own text.
import ../rules/clauses { Clause }
import ../rules/contract { Contract }

pub view Paper(contract: Contract) {
  <article class="paper" aria-label="Contract text">
    for position, clause in contract.clauses key position {
      <Passage position={position} clause={clause}/>
    }
  </article>
}

view Passage(position: Size, clause: Clause) {
  <div class="clause" class.heading={clause.is_heading()} id="clause-{position}" tabindex="-1">
    <span class="marker">{clause.marker}</span>
    <p class="wording">{clause.text}</p>
  </div>
}
