// Which relays heard a replayed frame. Its result only has how many, so this works them out again.
import ./flood
import ./network { Relay, RelayId, id_of }
import ./replayer { Replayed, first_hearers, hears }

// A mark for each possible `RelayId`. With a fixed size, two merge in a few instructions.
type Marked = [Bool; 256]

// Follows some relays, given by name, through one replay's results.
pub type Hearing {
  pub readonly relays: ProofOnly<List<Relay>>,
  pub readonly names: ProofOnly<List<Text>>,
  ids: Map<Text, RelayId>,
  pub readonly followed: List<RelayId?>,  // None for a name that the rule set lacks.

  // By sender, and then by listener. Merging whole rows is many times faster than following each
  // link, and a frame may cross 39,800 links.
  audiences: List<Marked>,
}
  claim every name: Text { @ids.get(name) == id_of(@relays, name) }
  claim @followed.size == @names.size
    and every at, name in @names { @followed[at] == id_of(@relays, name) }
  claim @audiences.size == @relays.size and every sender, audience in @audiences {
    every id, is_listener in audience {
      is_listener == @relays[sender].heard_by.any(it => it == id)
    }
  }

// A relay that the rule set lacks hears nothing.
pub spec fn name_hears(relays: [Relay], it: Replayed, name: Str) -> Bool {
  id_of(relays, name) is some(id) and hears(relays, it, id)
}

pub fn Hearing.new(relays: [Relay], names: [Text]) -> Hearing {
  claim result.relays == relays and result.names == names

  ids = network.ids_by_name(relays)
  Hearing {
    relays: proof_only(relays),
    names: proof_only(names),
    followed: names.map(name => ids.get(name)),
    audiences: relays.map(relay => marked(relay.heard_by)),
    ids,
  }
}

// Says, for each of the names, whether that relay heard the frame.
pub fn Hearing.hearers(self, replayed: Replayed) -> List<Bool> {
  claim result.size == @names.size
  claim every at, name in @names { result[at] == name_hears(@relays, replayed, name) }

  first = replayed.frame.heard_by.words().filter_map(name => @ids.get(name))
  prove first == first_hearers(@relays, replayed.frame)
  var heard = marked(first)
  for done, sent in replayed.outcome.repeats {
    invariant every id in 0..256 {
      heard[id] == flood.has_heard(@relays, first, replayed.outcome.repeats[..done], id)
    }

    merge(edit heard, @audiences[sent.relay])
  }

  @followed.map(found => found is some(id) and heard[id])
}

fn marked(ids: [RelayId]) -> Marked {
  claim every id, is_marked in result { is_marked == ids.any(it => it == id) }

  var marks = [false; 256]
  for id in ids { marks[id] = true }
  marks
}

fn merge(edit marks: Marked, more: Marked) {
  claim every id, is_marked in more { marks[id] == (is_marked or (old marks)[id]) }

  for id, is_marked in more { marks[id] = is_marked or marks[id] }
}

// Adds to `lost` and `gained`, by name, what changed between two replays' results for one batch.
pub fn count_changes(
  edit lost: [Int],
  edit gained: [Int],
  before: Hearing,
  olds: [Replayed],
  after: Hearing,
  news: [Replayed],
) {
  proved require before.names == after.names and lost.size == gained.size == before.names.size
  claim every at, name in before.names {
    lost[at]
        == (old lost)[at] + only_in_first(before.relays, olds, after.relays, news, name, olds.size)
      and gained[at]
        == (old gained)[at]
          + only_in_first(after.relays, news, before.relays, olds, name, olds.size)
  }

  for frame in 0..olds.size {
    invariant every at, name in before.names {
      lost[at]
          == (old lost)[at] + only_in_first(before.relays, olds, after.relays, news, name, frame)
        and gained[at]
          == (old gained)[at] + only_in_first(after.relays, news, before.relays, olds, name, frame)
    }

    count_frame(edit lost, edit gained, before.hearers(olds[frame]), after.hearers(news[frame]))
  }
}

fn count_frame(edit lost: [Int], edit gained: [Int], before: [Bool], after: [Bool]) {
  require lost.size == gained.size == before.size == after.size
  claim every at in 0..lost.size {
    lost[at] == (old lost)[at] + Int(before[at] and not after[at])
      and gained[at] == (old gained)[at] + Int(after[at] and not before[at])
  }

  for at in 0..lost.size {
    lost[at] += Int(before[at] and not after[at])
    gained[at] += Int(after[at] and not before[at])
  }
}

// How many of the first `frames` this relay heard in `firsts`, and not in `seconds`.
pub spec fn only_in_first(
  first_relays: [Relay],
  firsts: [Replayed],
  second_relays: [Relay],
  seconds: [Replayed],
  name: Str,
  frames: Int,
) -> Int {
  range_list(0, frames).count(at => {
    firsts.get(at) is some(first)
      and seconds.get(at) is some(second)
      and name_hears(first_relays, first, name)
      and not name_hears(second_relays, second, name)
  })
}
