// Arranges duties under the events that they go back to, along one axis of time.
import time { Date }
import ./contract { Contract, Event }
import ./duties { DutyId, EventId }
import ./rounds { Round }
import ./schedule { Entry }

// One round of a chain. In `entries`, each duty is followed by those that it triggers.
pub data Chain { key id: EventId, origin: Event, round: Round, entries: List<Entry> }

pub fn Chain.start(self) -> Date? { @origin.date_in(@round) }

// Each chain in the round that's chosen for it, so long as its event still has that round.
pub fn all(contract: Contract, chosen: Map<EventId, Round> = Map()) -> List<Chain> {
  contract.events.map((id, origin) => {
    ids = contract.triggered_by(:event(id)).flat_map(top => with_followers(contract, top))
    round = if chosen.get(id) is some(wanted) and wanted <= origin.rounds() {
      wanted
    } else {
      opening_round(contract, ids, origin.rounds())
    }

    Chain { id, origin, round, entries: entries_in(contract, ids, round) }
  })
}

fn with_followers(contract: Contract, id: DutyId) -> List<DutyId> {
  followers = contract.triggered_by(:due(id)) + contract.triggered_by(:done(id))
  [id] + followers.flat_map(next => with_followers(contract, next))
}

fn entries_in(contract: Contract, ids: [DutyId], round: Round) -> List<Entry> {
  ids.map(id => schedule.entry_for(contract, id, round))
}

// The round with the earliest open deadline, or else round 1.
fn opening_round(contract: Contract, ids: [DutyId], rounds: Round) -> Round {
  if rounds == 1 { return 1 }
  var entries = List<Entry>()
  for round in 1..=rounds { entries.append(entries_in(contract, ids, round)) }
  (_, entry) = schedule.next_deadline(entries) else return 1
  entry.round
}

pub data Axis { first: Date, last: Date }

// The shortest axis that has today and every date in the chains on it.
pub fn Axis.covering(chains: [Chain], today: Date) -> Axis {
  var axis = Axis { first: today, last: today }
  for chain in chains {
    axis.include(chain.start())
    for entry in chain.entries {
      axis.include(entry.timing.due())
      axis.include(entry.done_on())
    }
  }

  axis
}

fn Axis.include(edit self, day: Date?) {
  if day is some(known) { (@first, @last) = (min(@first, known), max(@last, known)) }
}

pub fn Axis.percent(self, day: Date) -> F64 {
  if @first == @last { return 50.0 }
  100.0 * F64(time.days_between(@first, day)) / F64(time.days_between(@first, @last))
}

const most_ticks = 5

// The first days of some evenly spaced months.
pub fn Axis.ticks(self) -> List<Date> {
  months = @first.year_month().through(@last.year_month())
  starts = months.map(month => month.first_day()).filter(day => day >= @first)
  stride = max(1, starts.size.ceil_div(most_ticks))
  List.filled_by(starts.size.ceil_div(stride), number => starts[number * stride])
}

test "a long axis has only a few ticks" {
  axis = Axis {
    first: Date { year: 2027, month: 1, day: 2 },
    last: Date { year: 2029, month: 1, day: 2 },
  }

  expect axis.ticks().map(day => "{day.year_month()}")
    == ["2027-02", "2027-07", "2027-12", "2028-05", "2028-10"]
}
