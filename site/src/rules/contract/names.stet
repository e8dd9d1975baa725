// Finds the party or the event that a name means, however it's spelled.
part of contract

// Everyone who has a duty, in the order that they were first named.
pub fn Contract.parties(self) -> List<Text> {
  claim every _, duty in @duties.all { result.has(duty.party) }
  claim every party in result {
    any _, duty in @duties.all { duty.party == party }
  }

  claim every at, party in result { not result[..at].has(party) }

  var parties = List<Text>()
  for duty in @duties.all.values() {
    if not parties.has(duty.party) { parties.push(duty.party) }
  }

  parties
}

// Spells a party's name as it was spelled before, so that "client" doesn't get a list of its own.
// The duty that's being edited doesn't count, or its spelling could never be put right.
pub fn Contract.party_named(self, name: Str, editing: DutyId? = none) -> Text {
  claim if any id, duty in @duties.all { id != editing and is_same_name(duty.party, name) } {
    is_same_name(result, name) and any _, duty in @duties.all { duty.party == result }
  } else {
    result == unicode.trim(name)
  }

  for id, duty in @duties.all {
    if id != editing and is_same_name(duty.party, name) { return duty.party }
  }

  unicode.trim(name)
}

pub fn Contract.event_named(self, name: Str) -> EventId? {
  claim match result {
    some(id) => @events.get(id) is some(event) and is_same_name(event.name, name)
    none => every _, event in @events { not is_same_name(event.name, name) }
  }

  for id, event in @events {
    if is_same_name(event.name, name) { return id }
  }

  none
}

fn is_same_name(one: Str, other: Str) -> Bool { name_key(one) == name_key(other) }

fn name_key(name: Str) -> Text {
  key = unicode.lower(words_of(name).join(" "))
  key.strip_prefix("the ") else key
}
