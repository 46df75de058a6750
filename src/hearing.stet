// Which relays heard a replayed frame. Its result only has how many, so this works them out again.
import ./flood
import ./network { Relay, RelayId, id_of }
import ./replayer { Replayed, hears }
import ./roster { Roster }

// Says, for each possible `RelayId`, whether that relay hears. Keep its size fixed, so that two
// merge in a few instructions.
type Audience = [Bool; 256]

const nobody: Audience = [false; 256]

// Follows some relays, given by name, through one replay's results.
pub type Hearing {
  pub readonly relays: ProofOnly<List<Relay>>,
  pub readonly names: ProofOnly<List<Text>>,
  roster: Roster,
  pub readonly followed: List<RelayId?>,  // None for a name that the rule set lacks.

  // By sender. Merging whole audiences is many times faster than following each link, and a
  // frame may cross 39,800 links.
  audiences: List<Audience>,
}
  claim @roster.relays == @relays
  claim @followed.size == @names.size
    and every at, name in @names { @followed[at] == id_of(@relays, name) }
  claim @audiences.size == @relays.size and every sender, audience in @audiences {
    every id, is_listener in audience {
      is_listener == @relays[sender].heard_by.any(it => it == id)
    }
  }

// A relay that the rule set lacks hears nothing.
pub spec fn name_hears(relays: [Relay], it: Replayed, name: Str) -> Bool {
  id_of(relays, name) is some(id) and hears(relays, it, id)
}

pub fn Hearing.new(relays: [Relay], names: [Text]) -> Hearing {
  claim result.relays == relays and result.names == names

  roster = Roster(relays)
  var audiences = List.filled(relays.size, nobody)
  for sender, relay in relays { network.mark(edit audiences[sender], relay.heard_by) }

  Hearing {
    relays: proof_only(relays),
    names: proof_only(names),
    followed: names.map(name => roster.find(name)),
    audiences,
    roster,
  }
}

// Says, for each of the names, whether that relay heard the frame.
pub fn Hearing.hearers(self, replayed: Replayed) -> List<Bool> {
  claim result.size == @names.size
  claim every at, name in @names { result[at] == name_hears(@relays, replayed, name) }

  first = @roster.find_first_hearers(replayed.frame)
  var heard = nobody
  network.mark(edit heard, first)
  for done, sent in replayed.outcome.repeats {
    invariant every id in 0..256 {
      heard[id] == flood.has_heard(@relays, first, replayed.outcome.repeats[..done], id)
    }

    merge(edit heard, @audiences[sent.relay])
  }

  @followed.map(found => found is some(id) and heard[id])
}

fn merge(edit heard: Audience, more: Audience) {
  claim every id, is_listener in more { heard[id] == (is_listener or (old heard)[id]) }

  for id, is_listener in more { heard[id] = is_listener or heard[id] }
}

// Adds to `lost` and `gained`, by name, what changed between two replays' results for one batch.
pub fn count_changes(
  edit lost: [Int],
  edit gained: [Int],
  before: Hearing,
  olds: [Replayed],
  after: Hearing,
  news: [Replayed],
) {
  proved require before.names == after.names and lost.size == gained.size == before.names.size
  claim every at, name in before.names {
    lost[at]
        == (old lost)[at] + only_in_first(before.relays, olds, after.relays, news, name, olds.size)
      and gained[at]
        == (old gained)[at]
          + only_in_first(after.relays, news, before.relays, olds, name, olds.size)
  }

  for frame in 0..olds.size {
    invariant every at, name in before.names {
      lost[at]
          == (old lost)[at] + only_in_first(before.relays, olds, after.relays, news, name, frame)
        and gained[at]
          == (old gained)[at] + only_in_first(after.relays, news, before.relays, olds, name, frame)
    }

    count_frame(edit lost, edit gained, before.hearers(olds[frame]), after.hearers(news[frame]))
  }
}

fn count_frame(edit lost: [Int], edit gained: [Int], before: [Bool], after: [Bool]) {
  require lost.size == gained.size == before.size == after.size
  claim every at in 0..lost.size {
    lost[at] == (old lost)[at] + Int(before[at] and not after[at])
      and gained[at] == (old gained)[at] + Int(after[at] and not before[at])
  }

  for at in 0..lost.size {
    lost[at] += Int(before[at] and not after[at])
    gained[at] += Int(after[at] and not before[at])
  }
}

// How many of the first `frames` this relay heard in `firsts`, and not in `seconds`.
pub spec fn only_in_first(
  first_relays: [Relay],
  firsts: [Replayed],
  second_relays: [Relay],
  seconds: [Replayed],
  name: Str,
  frames: Int,
) -> Int {
  range_list(0, frames).count(at => {
    firsts.get(at) is some(first)
      and seconds.get(at) is some(second)
      and name_hears(first_relays, first, name)
      and not name_hears(second_relays, second, name)
  })
}
