// Which relays heard a replayed frame. Its result only has how many, so this works them out again.
import ./flood
import ./network { Relay, RelayId }
import ./replayer { Replayed }

// Follows some relays, given by name, through one replay's results.
pub type Hearing {
  ids: Map<Text, RelayId>,
  followed: List<RelayId?>,  // None for a name that the rule set lacks.

  // By sender, and then by listener. Merging whole rows is many times faster than following each
  // link, and a frame may cross 39,800 links.
  audiences: List<List<Bool>>,
}

pub fn Hearing.new(relays: [Relay], names: [Text]) -> Hearing {
  ids = network.ids_by_name(relays)
  Hearing {
    followed: names.map(name => ids.get(name)),
    audiences: relays.map(relay => flood.marked(relays.size, relay.heard_by)),
    ids,
  }
}

// Says, for each of the names, whether that relay heard the frame.
pub fn Hearing.hearers(self, replayed: Replayed) -> List<Bool> {
  first = replayed.frame.heard_by.words().filter_map(name => @ids.get(name))
  var heard = flood.marked(@audiences.size, first)
  for sent in replayed.outcome.repeats { merge(edit heard, @audiences[sent.relay]) }
  @followed.map(found => found is some(id) and heard[id])
}

fn merge(edit marks: [Bool], more: [Bool]) {
  require marks.size == more.size

  for id, is_marked in more { marks[id] = is_marked or marks[id] }
}
