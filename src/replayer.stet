// Replays frames one after another, keeping what each relay remembers of its own repeats.
import ./aliases { hops_left }
import ./flood { Marks, Outcome, is_each_relay_once }
import ./frames { Frame, Message }
import ./network { Relay, RelayId }
import ./roster { Roster, first_hearers }

pub data Replayed { frame: Frame, outcome: Outcome }

// `history` is every frame that it has replayed or recalled.
pub type Replayer {
  pub readonly relays: List<Relay>,
  roster: Roster,
  last_repeats: Map<Message, Map<RelayId, Moment>> = Map(),
  pub readonly history: ProofOnly<List<Replayed>> = proof_only([]),
}
  // No repeat is forgotten.
  claim every earlier in @history {
    every repeat in earlier.outcome.repeats {
      @last_repeats.get(earlier.frame.message) is some(times)
        and is_no_earlier(times, repeat.relay, earlier.frame.at)
    }
  }
  // And none is made up.
  claim every message, times in @last_repeats {
    every id, last in times {
      @history.any(
        it => it.frame.message == message
          and it.frame.at == last
          and it.outcome.repeats.any(sent => sent.relay == id)
      )
    }
  }

  claim @roster.relays == @relays

// Whether `replayed` is what the relays do with its frame, after the `earlier` ones.
pub spec fn is_next(relays: [Relay], earlier: [Replayed], replayed: Replayed) -> Bool {
  Replayed { frame, outcome } = replayed
  flood.is_spread(
    relays,
    frame,
    first_hearers(relays, frame),
    recent(relays, earlier, frame),
    outcome,
  )
}

// Whether each relay is marked for just what it did with this frame, after the `earlier` ones.
pub spec fn are_marks_of(marks: Marks, relays: [Relay], earlier: [Replayed], it: Replayed) -> Bool {
  marks.heard.size == marks.duplicated.size == marks.suppressed.size == relays.size
    and every id in 0..relays.size {
      marks.heard[id] == hears(relays, it, id)
        and marks.duplicated[id] == duplicates(relays, earlier, it, id)
        and marks.suppressed[id] == suppresses(relays, earlier, it, id)
    }
}

pub spec fn hears(relays: [Relay], it: Replayed, id: Int) -> Bool {
  flood.has_heard(relays, first_hearers(relays, it.frame), it.outcome.repeats, id)
}

pub spec fn duplicates(relays: [Relay], earlier: [Replayed], it: Replayed, id: Int) -> Bool {
  (first, is_recent) = (first_hearers(relays, it.frame), recent(relays, earlier, it.frame))
  flood.has_duplicated(relays, first, is_recent, it.outcome.repeats, id)
}

pub spec fn suppresses(relays: [Relay], earlier: [Replayed], it: Replayed, id: Int) -> Bool {
  (first, is_recent) = (first_hearers(relays, it.frame), recent(relays, earlier, it.frame))
  flood.is_held_back(relays, it.frame, first, is_recent, it.outcome.repeats, id)
}

// For each relay, whether it has repeated this frame's source and content within its dupe window.
pub spec fn recent(relays: [Relay], earlier: [Replayed], frame: Frame) -> [Bool] {
  range_list(0, relays.size).map(id => earlier.any(it => holds_back(relays, it, frame, id)))
}

// Whether `earlier` is why this relay can't repeat `frame`.
pub spec fn holds_back(relays: [Relay], earlier: Replayed, frame: Frame, id: Int) -> Bool {
  relays.get(id) is some(relay)
    and earlier.frame.message.source == frame.message.source
    and earlier.frame.message.content == frame.message.content
    and earlier.outcome.repeats.any(sent => sent.relay == id)
    and frame.at - earlier.frame.at <= Duration.from_seconds(relay.dupe_window_seconds)
}

spec fn is_no_earlier(times: Map<RelayId, Moment>, id: RelayId, at: Moment) -> Bool {
  times.get(id) is some(last) and at <= last
}

pub fn Replayer.new(take relays: List<Relay>) -> Replayer {
  claim result.relays == old relays and result.history == []

  Replayer { roster: Roster(relays), relays }
}

// Decides which relays repeat this frame. Those that aren't in the rule set don't hear it.
pub fn Replayer.replay(edit self, take frame: Frame) -> (Replayed, Marks) uses nothing {
  claim result.0.frame == old frame and @relays == old @relays
  claim @history == old @history + [result.0]
  claim is_next(@relays, old @history, result.0)
  claim are_marks_of(result.1, @relays, old @history, result.0)
  claim result.0.outcome.reach() <= @relays.size
  claim if hops_left(result.0.frame.path) == 0 { result.0.outcome.reach() == 0 }

  // No relay repeats the same source and content twice within its dupe window.
  claim is_each_relay_once(result.0.outcome.repeats)
  claim every earlier in old @history {
    every before in earlier.outcome.repeats {
      every again in result.0.outcome.repeats {
        if again.relay == before.relay
            and result.0.frame.message.source == earlier.frame.message.source
            and result.0.frame.message.content == earlier.frame.message.content {
          result.0.frame.at - earlier.frame.at
            > Duration.from_seconds(@relays[again.relay].dupe_window_seconds)
        }
      }
    }
  }

  first = @roster.find_first_hearers(frame)
  (outcome, marks) = flood.spread(@relays, frame, first, @recent_repeaters(frame))
  replayed = Replayed { frame, outcome }
  @recall(replayed)
  (replayed, marks)
}

// Says, for each relay, whether it has repeated this frame's message within its dupe window.
fn Replayer.recent_repeaters(self, frame: Frame) -> List<Bool> {
  claim result == recent(@relays, @history, frame)

  var is_recent = List.filled(@relays.size, false)
  times = @last_repeats.get(frame.message) else return is_recent
  for id, last in times { is_recent[id] = frame.at - last <= @relays[id].dupe_window() }
  prove every id: RelayId {
    if id < @relays.size {
      is_recent[id]
        == (times.get(id) is some(last) and frame.at - last <= @relays[id].dupe_window())
    }
  }

  prove every id in 0..@relays.size {
    if id > 255 { not is_recent[id] }
  }

  prove every id in 0..@relays.size {
    is_recent[id] == @history.any(it => holds_back(@relays, it, frame, id))
  }

  is_recent
}

// Takes in a frame that was replayed before, so that a replay can go on from where it stopped.
pub fn Replayer.recall(edit self, replayed: Replayed) {
  claim @history == old @history + [replayed] and @relays == old @relays

  edit times = @last_repeats.get_or_insert(replayed.frame.message, Map())
  note_repeats(edit times, replayed.outcome.repeats, replayed.frame.at)
  @history = proof_only(@history + [replayed])
}

fn note_repeats(edit times: Map<RelayId, Moment>, repeats: [flood.Repeat], at: Moment) {
  claim every repeat in repeats { is_no_earlier(times, repeat.relay, at) }
  claim every id, was in old times { is_no_earlier(times, id, was) }
  claim every id, last in times {
    (old times).get(id) == last or (last == at and repeats.any(sent => sent.relay == id))
  }

  for repeat in repeats {
    times[repeat.relay] = max(at, times.get(repeat.relay) else at)
  }
}

// Whether these are the results of replaying their frames, one after another, from the start.
pub spec fn is_replay(relays: [Relay], results: [Replayed]) -> Bool {
  every at, replayed in results { is_next(relays, results[..at], replayed) }
}

// However long a replay is, it keeps SPEC.md's rules about repeats.
pub proof fn keeps_the_rules(relays: [Relay], results: [Replayed]) {
  require is_replay(relays, results)
  claim every it in results { it.outcome.repeats.size <= relays.size }
  claim every it in results {
    if it.frame.path.all(leg => leg.hops == 0) { it.outcome.repeats.size == 0 }
  }

  // No relay repeats the same source and content twice within its dupe window.
  claim every it in results { is_each_relay_once(it.outcome.repeats) }
  claim every j, later in results {
    every earlier in results[..j] {
      every again in later.outcome.repeats {
        if earlier.outcome.repeats.any(before => before.relay == again.relay)
            and later.frame.message.source == earlier.frame.message.source
            and later.frame.message.content == earlier.frame.message.content {
          later.frame.at - earlier.frame.at
            > Duration.from_seconds(relays[again.relay].dupe_window_seconds)
        }
      }
    }
  }

  prove every at, it in results {
    it.outcome.repeats.size <= relays.size
      and if it.frame.path.all(leg => leg.hops == 0) { it.outcome.repeats.size == 0 }
  } by {
    flood.reach_is_bounded(
      relays,
      it.frame,
      first_hearers(relays, it.frame),
      recent(relays, results[..at], it.frame),
      it.outcome,
    )
  }
}

// However long a replay is, a station's rule fires on no other station's frame.
pub proof fn carries_only_its_station(relays: [Relay], results: [Replayed]) {
  require is_replay(relays, results)
  claim every it in results {
    every sent in it.outcome.repeats {
      if relays[sent.relay].rules[sent.rule] is :source(station) {
        it.frame.message.source == station
      }
    }
  }
}

// The same frames and rules give the same results.
pub proof fn has_one_result(relays: [Relay], a: [Replayed], b: [Replayed]) {
  require is_replay(relays, a), is_replay(relays, b)
  require a.size == b.size, every at in 0..a.size { a[at].frame == b[at].frame }
  decreases a.size
  claim a == b

  if a.last() is some(last) {
    at = a.size - 1
    has_one_result(relays, a[..at], b[..at])
    flood.has_one_outcome(
      relays,
      last.frame,
      first_hearers(relays, last.frame),
      recent(relays, a[..at], last.frame),
      last.outcome,
      b[at].outcome,
    )
  }
}
