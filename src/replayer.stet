// Replays frames one after another, keeping what each relay remembers of its own repeats.
import ./aliases { hops_left }
import ./flood { Outcome, is_each_relay_once }
import ./frames { Frame, Message }
import ./network { Relay, RelayId }

pub data Replayed { frame: Frame, outcome: Outcome }

// `history` is every frame that it has replayed or recalled.
pub type Replayer {
  pub readonly relays: List<Relay>,
  ids: Map<Text, RelayId>,
  last_repeats: Map<Message, Map<RelayId, Moment>> = Map(),
  pub readonly history: ProofOnly<List<Replayed>> = proof_only([]),
}
  // No repeat is forgotten.
  claim every earlier in @history {
    every repeat in earlier.outcome.repeats {
      @last_repeats.get(earlier.frame.message) is some(times)
        and is_no_earlier(times, repeat.relay, earlier.frame.at)
    }
  }

spec fn is_no_earlier(times: Map<RelayId, Moment>, id: RelayId, at: Moment) -> Bool {
  times.get(id) is some(last) and at <= last
}

pub fn Replayer.new(take relays: List<Relay>) -> Replayer {
  Replayer { ids: network.ids_by_name(relays), relays }
}

// Decides which relays repeat this frame. Those that aren't in the rule set don't hear it.
pub fn Replayer.replay(edit self, take frame: Frame) -> Replayed uses nothing {
  claim result.frame == old frame and @relays == old @relays
  claim @history == old @history + [result]
  claim result.outcome.reach() <= @relays.size
  claim if hops_left(result.frame.path) == 0 { result.outcome.reach() == 0 }

  // No relay repeats the same source and content twice within its dupe window.
  claim is_each_relay_once(result.outcome.repeats)
  claim every earlier in old @history {
    every before in earlier.outcome.repeats {
      every again in result.outcome.repeats {
        if again.relay == before.relay
            and result.frame.message.source == earlier.frame.message.source
            and result.frame.message.content == earlier.frame.message.content {
          result.frame.at - earlier.frame.at
            > Duration.from_seconds(@relays[again.relay].dupe_window_seconds)
        }
      }
    }
  }

  first = frame.heard_by.words().filter_map(name => @ids.get(name))
  outcome = flood.spread(@relays, frame, first, @recent_repeaters(frame))
  replayed = Replayed { frame, outcome }
  @recall(replayed)
  replayed
}

// Says, for each relay, whether it has repeated this frame's message within its dupe window.
fn Replayer.recent_repeaters(self, frame: Frame) -> List<Bool> {
  claim result.size == @relays.size
  claim every id: RelayId {
    if id < @relays.size
        and @last_repeats.get(frame.message) is some(times)
        and times.get(id) is some(last) {
      result[id] == (frame.at - last <= @relays[id].dupe_window())
    }
  }

  var is_recent = List.filled(@relays.size, false)
  times = @last_repeats.get(frame.message) else return is_recent
  for id, last in times { is_recent[id] = frame.at - last <= @relays[id].dupe_window() }
  is_recent
}

// Takes in a frame that was replayed before, so that a replay can go on from where it stopped.
pub fn Replayer.recall(edit self, replayed: Replayed) {
  claim @history == old @history + [replayed] and @relays == old @relays

  edit times = @last_repeats.get_or_insert(replayed.frame.message, Map())
  note_repeats(edit times, replayed.outcome.repeats, replayed.frame.at)
  @history = proof_only(@history + [replayed])
}

fn note_repeats(edit times: Map<RelayId, Moment>, repeats: [flood.Repeat], at: Moment) {
  claim every repeat in repeats { is_no_earlier(times, repeat.relay, at) }
  claim every id, was in old times { is_no_earlier(times, id, was) }

  for repeat in repeats {
    times[repeat.relay] = max(at, times.get(repeat.relay) else at)
  }
}
