// Which relays heard a replayed frame. Its result only has how many, so this works them out again.
import ./flood
import ./network { Relay, RelayId, id_of }
import ./replayer { Replayed, hears }
import ./roster { Roster }

// Says, for each possible `RelayId`, whether that relay hears. Keep its size fixed, so that two
// merge in a few instructions.
type Audience = [Bool; 256]

// Follows some relays, given by name, through one replay's results.
pub type Hearing {
  pub readonly relays: ProofOnly<List<Relay>>,
  pub readonly names: ProofOnly<List<Text>>,
  roster: Roster,
  pub readonly followed: List<RelayId?>,  // None for a name that the rule set lacks.

  // By sender. Merging whole audiences is many times faster than following each link, and a
  // frame may cross 39,800 links.
  audiences: List<Audience>,
}
  claim @roster.relays == @relays
  claim @followed.size == @names.size
    and every at, name in @names { @followed[at] == id_of(@relays, name) }
  claim @audiences.size == @relays.size and every sender, audience in @audiences {
    every id, is_listener in audience {
      is_listener == @relays[sender].heard_by.any(it => it == id)
    }
  }

// A relay that the rule set lacks hears nothing.
pub spec fn name_hears(relays: [Relay], it: Replayed, name: Str) -> Bool {
  id_of(relays, name) is some(id) and hears(relays, it, id)
}

pub fn Hearing.new(relays: [Relay], names: [Text]) -> Hearing {
  claim result.relays == relays and result.names == names

  roster = Roster(relays)
  Hearing {
    relays: proof_only(relays),
    names: proof_only(names),
    followed: names.map(name => roster.find(name)),
    audiences: relays.map(relay => audience_of(relay.heard_by)),
    roster,
  }
}

// Says, for each of the names, whether that relay heard the frame.
pub fn Hearing.hearers(self, replayed: Replayed) -> List<Bool> {
  claim result.size == @names.size
  claim every at, name in @names { result[at] == name_hears(@relays, replayed, name) }

  first = @roster.find_first_hearers(replayed.frame)
  var heard = audience_of(first)
  for done, sent in replayed.outcome.repeats {
    invariant every id in 0..256 {
      heard[id] == flood.has_heard(@relays, first, replayed.outcome.repeats[..done], id)
    }

    merge(edit heard, @audiences[sent.relay])
  }

  @followed.map(found => found is some(id) and heard[id])
}

fn audience_of(ids: [RelayId]) -> Audience {
  claim every id, is_listener in result { is_listener == ids.any(it => it == id) }

  var audience = [false; 256]
  network.mark(edit audience, ids)
  audience
}

fn merge(edit heard: Audience, more: Audience) {
  claim every id, is_listener in more { heard[id] == (is_listener or (old heard)[id]) }

  for id, is_listener in more { heard[id] = is_listener or heard[id] }
}
