// Finds a rule set's relays by their names.
import ./frames { Frame }
import ./network { Relay, RelayId, id_of }

pub type Roster { pub readonly relays: ProofOnly<List<Relay>>, ids: Map<Text, RelayId> }
  claim every name: Text { @ids.get(name) == id_of(@relays, name) }

pub fn Roster.new(relays: [Relay]) -> Roster {
  claim result.relays == relays

  var ids = Map<Text, RelayId>()
  for id, relay in relays { ids[relay.name] = RelayId(id) }
  Roster { relays: proof_only(relays), ids }
}

pub fn Roster.find(self, name: Str) -> RelayId? {
  claim result == id_of(@relays, name)

  @ids.get(name)
}

pub fn Roster.find_first_hearers(self, frame: Frame) -> List<RelayId> {
  claim result == first_hearers(@relays, frame)

  frame.heard_by.words().filter_map(name => @ids.get(name))
}

// The relays of the rule set that heard the source itself.
pub spec fn first_hearers(relays: [Relay], frame: Frame) -> [RelayId] {
  frame.heard_by.word_list().filter_map(name => id_of(relays, name))
}
