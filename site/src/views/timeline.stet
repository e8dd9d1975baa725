// The chains of duties, each drawn as a bar from its trigger to its deadline.
import icons { Icon }
import ../rules/chains { Axis, Chain }
import ../rules/contract { Contract }
import ../rules/duties { EventId }
import ../rules/rounds { Round }
import ../rules/schedule { Entry }
import ../rules/wording
import ../screen

const deepest_indent = 6

pub view Timeline(contract: Contract) {
  var chosen = Map<EventId, Round>()
  live all = chains.all(contract, chosen: @chosen)
  live axis = Axis.covering(@all, screen.today)

  <section class="panel">
    <h2>"Timeline"</h2>
    if @all.is_empty() {
      <p class="empty">"Mark a duty, and its chain is drawn here."</p>
    } else {
      <p class="muted">
        "Each bar runs from a trigger to the dot of its deadline. A tick is the day it was done, and the upright line is today."
      </p>
      <div class="axis" aria-hidden="true">
        for day in @axis.ticks() key day.day_number() {
          <span style.left="{@axis.percent(day)}%">"{wording.month(day)} {day.year}"</span>
        }
      </div>
      for chain in @all {
        <ChainRows
          contract={contract}
          chain={chain}
          axis={@axis}
          on.choose={@chosen[chain.id] = value}
        />
      }
    }
  </section>
}

view ChainRows(contract: Contract, chain: Chain, axis: Axis, on.choose: Round) {
  <ol class="chain">
    <li data-standing={if chain.start() is none { "undated" }}>
      <button class="plain caption" on.click={screen.enter_date(contract, chain.id, chain.round)}>
        <Icon name={icons.flag}/>
        <strong class="title">{chain.origin.name}</strong>
        <span class="when">{chain.start().map(day => wording.date(day)) else "No date yet"}</span>
      </button>
      if chain.origin.repeat is not none {
        <select
          aria-label="Round of {chain.origin.name}"
          value={chain.round}
          on.change={on.choose(value)}
        >
          for round in 1..=chain.origin.rounds() {
            <option value="{round}">{wording.round_title(round, chain.origin.rounds())}</option>
          }
        </select>
      }
      if chain.start() is some(day) {
        <Track axis={axis}><span class="diamond" style.left="{axis.percent(day)}%"></span></Track>
      }
    </li>
    for entry in chain.entries key entry.id {
      <DutyRow entry={entry} depth={contract.duties.depth(entry.id)} axis={axis}/>
    }
  </ol>
}

view DutyRow(entry: Entry, depth: Size, axis: Axis) {
  <li data-standing={entry.standing(screen.today)}>
    <button
      class="plain caption"
      style.padding-left="{min(depth, deepest_indent) + 1}rem"
      on.click={screen.edit_duty(entry.id, entry.duty, entry.clause)}
    >
      <Icon name={icons.corner_down_right}/>
      <span class="title">"{entry.duty.party}: {entry.duty.action}"</span>
      <span class="when">
        match entry.timing {
          _ if not entry.is_needed() => "Not needed"
          :dated(_, due, _) => "{wording.date(due)}"
          :waiting(_) => "Waiting"
          :off_calendar => "No date"
        }
      </span>
    </button>
    if wording.move_note(entry.timing.move()) is some(note) { <small class="move">{note}</small> }
    if entry.timing is :dated(start, due, _) {
      (from, to) = (axis.percent(start), axis.percent(due))
      <Track axis={axis}>
        <span class="bar" style.left="{min(from, to)}%" style.width="{(to - from).abs()}%"></span>
        <span class="dot" style.left="{to}%"></span>
        if entry.done_on() is some(day) {
          <span class="tick" style.left="{axis.percent(day)}%"><Icon name={icons.check}/></span>
        }
      </Track>
    }
  </li>
}

view Track(axis: Axis, children: view()) {
  <div class="track" aria-hidden="true">
    children()
    <span class="today" style.left="{axis.percent(screen.today)}%"></span>
  </div>
}
