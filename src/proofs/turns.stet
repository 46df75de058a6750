// Why a turn's search of earlier results misses nothing.
part of turns

// Whether the results before `batch` are in order of time, and no frame comes before the first.
spec fn is_before(state: State, club: Str, id: Str, batch: Int, frames: [Frame]) -> Bool {
  (every frame in frames { frames[0].at <= frame.at }) and every later in 0..batch {
    every earlier in 0..later {
      every it in state.results_at(club, id, earlier) {
        if state.results_at(club, id, later).first() is some(first) {
          it.frame.at <= first.frame.at
        }
      }
    }
  }
}

spec fn is_harmless(relays: [Relay], earlier: Replayed, frames: [Frame]) -> Bool {
  every frame in frames {
    every id in 0..relays.size { not holds_back(relays, earlier, frame, id) }
  }
}

proof fn saved_in_order(state: State, club: Str, id: Str, replay: Replay) {
  require state.is_valid(), state.replay_at(club, id) == replay
  require replay.report.totals.frames != replay.frames

  spec batch = batches_of(replay.report.totals.frames)
  claim is_before(state, club, id, batch, state.frames_at(club, replay.log, batch))

  prove state.is_valid_replay(club, id, replay)
  prove state.has_whole_log(club, replay.log, replay.frames)
  prove batch < batches_of(replay.frames)
}

proof fn found_enough(
  state: State,
  club: Str,
  id: Str,
  batch: Int,
  relays: [Relay],
  recalled: [Replayed],
  frames: [Frame],
) {
  require every it in recalled {
    any b in 0..batch { state.results_at(club, id, b).has(it) }
  }

  claim if every b in 0..batch {
    every it in state.results_at(club, id, b) {
      recalled.has(it) or is_harmless(relays, it, frames)
    }
  } {
    stands_for(relays, recalled, state.results_before(club, id, batch), frames)
  }

  is_in_a_batch(state, club, id, batch)
}

proof fn is_in_a_batch(state: State, club: Str, id: Str, batch: Int) {
  decreases max(batch, 0)
  claim every it in state.results_before(club, id, batch) {
    any b in 0..batch { state.results_at(club, id, b).has(it) }
  }

  claim every b in 0..batch {
    every it in state.results_at(club, id, b) { state.results_before(club, id, batch).has(it) }
  }

  if batch > 0 { is_in_a_batch(state, club, id, batch - 1) }
}
