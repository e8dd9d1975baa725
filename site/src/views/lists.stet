// The dated list for each party.
import icons { Icon }
import ../rules/contract { Contract }
import ../rules/duties { DutyId }
import ../rules/folding
import ../rules/quoting { Outline }
import ../rules/schedule { Entry }
import ../rules/wording
import ../screen
import ./entry { EntryCard }

pub view PartyLists(contract: Contract) {
  var chosen: Text? = none
  live parties = contract.parties()
  live lists = Map.of(@parties, party => (party, schedule.entries_for(contract, party)))
  live outline = Outline(contract.clauses)

  // The party that was chosen may have lost its last duty since.
  live only = @parties.first_where(party => party == @chosen)

  if @parties.is_empty() {
    <div class="empty">
      <Icon name={icons.highlighter}/>
      <h2>"No duties yet"</h2>
      <p>"Press the highlighter beside a clause to mark who must do what, and by when."</p>
    </div>
  }
  <div class="parties">
    for party in @parties {
      <button
        class="plain summary"
        aria-pressed={party == @only}
        data-tip="Show only this party"
        on.click={@chosen = if party == @only { none } else { party }}
      >
        <Summary party={party} entries={@lists.get(party) else []}/>
      </button>
    }
  </div>
  if contract.holidays.is_empty()
      and contract.duties.all.any(
        (_, duty) => duty.allowance.unit == :working_days or duty.on_day_off != :leave
      ) {
    <p class="reminder">
      "Working days skip only weekends until you "
      <button class="link" on.click={screen.show(:holidays)}>"list the holidays"</button>"."
    </p>
  }
  for party in @parties if @only is none or party == @only {
    <PartyList
      contract={contract}
      outline={@outline}
      party={party}
      entries={@lists.get(party) else []}
    />
  }
}

view PartyList(contract: Contract, outline: Outline, party: Str, entries: List<Entry>) {
  var unfolded = Set<DutyId>()
  live folds = folding.folds(entries, screen.today)

  fn toggle(id: DutyId) {
    if @unfolded.has(id) { _ = @unfolded.swap_remove(id) } else { @unfolded.add(id) }
  }

  <section class="party" aria-label="Duties of {party}">
    <h2>"{party} must"</h2>
    <ol tabindex="-1">
      for entry in folding.shown(entries, @unfolded, screen.today) key entry.key() {
        <EntryCard contract={contract} outline={outline} entry={entry}>
          if @folds.get(entry.id) is some(fold) and fold.under == entry.round {
            is_unfolded = @unfolded.has(entry.id)
            <button class="link fold" aria-expanded={is_unfolded} on.click={toggle(entry.id)}>
              if is_unfolded {
                "Show fewer rounds"
              } else {
                "Show {fold.hidden.with_noun("more round", "more rounds")}"
              }
            </button>
          }
        </EntryCard>
      }
    </ol>
  </section>
}

view Summary(party: Str, entries: List<Entry>) {
  <span class="who">"Next for {party}"</span>
  if schedule.next_deadline(entries) is some((due, entry)) {
    <strong class="next" data-standing={entry.standing(screen.today)}>{wording.date(due)}</strong>
    if wording.move_note(entry.timing.move()) is some(note) { <small class="move">{note}</small> }
    <span class="what">{entry.duty.action}</span>
    if entry.rounds is some(total) {
      <small class="which">{wording.round_title(entry.round, total)}</small>
    }
  } else {
    <strong class="next">"Nothing dated"</strong>
  }
  <small class="tally">{wording.tally(entries, screen.today)}</small>
}
