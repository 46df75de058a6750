// Why a turn's search of earlier results misses nothing.
part of turns

// Whether the results before `batch` are in order of time, and no frame comes before the first.
spec fn is_before(state: State, club: Str, id: Str, batch: Int, frames: [Frame]) -> Bool {
  (every frame in frames { frames[0].at <= frame.at }) and every later in 0..batch {
    every earlier in 0..later {
      every it in state.results_at(club, id, earlier) {
        if state.results_at(club, id, later).first() is some(first) {
          it.frame.at <= first.frame.at
        }
      }
    }
  }
}

spec fn is_harmless(relays: [Relay], earlier: Replayed, frames: [Frame]) -> Bool {
  every frame in frames {
    every id in 0..relays.size { not holds_back(relays, earlier, frame, id) }
  }
}

proof fn saved_in_order(state: State, club: Str, id: Str, replay: Replay) {
  require state.is_valid(), state.replay_at(club, id) == replay
  require replay.report.totals.frames != replay.frames

  spec batch = batches_of(replay.report.totals.frames)
  claim is_before(state, club, id, batch, state.frames_at(club, replay.log, batch))
}

proof fn found_enough(
  state: State,
  club: Str,
  id: Str,
  batch: Int,
  relays: [Relay],
  recalled: [Replayed],
  frames: [Frame],
) {
  require every it in recalled {
    any b in 0..batch { state.results_at(club, id, b).has(it) }
  }

  claim if every b in 0..batch {
    every it in state.results_at(club, id, b) {
      recalled.has(it) or is_harmless(relays, it, frames)
    }
  } {
    stands_for(relays, recalled, state.results_before(club, id, batch), frames)
  }

  is_in_a_batch(state, club, id, batch)
}

proof fn is_in_a_batch(state: State, club: Str, id: Str, batch: Int) {
  decreases max(batch, 0)
  claim every it in state.results_before(club, id, batch) {
    any b in 0..batch { state.results_at(club, id, b).has(it) }
  }

  claim every b in 0..batch {
    every it in state.results_at(club, id, b) { state.results_before(club, id, batch).has(it) }
  }

  if batch > 0 { is_in_a_batch(state, club, id, batch - 1) }
}

proof fn turn_is_right(
  snapshot: State,
  before: State,
  after: State,
  club: Text,
  id: Text,
  turn: Turn,
  played: Played,
) {
  require snapshot.is_valid(),
    before.is_valid(),
    carries_on(before, snapshot, club, id),
    is_right(before, club, id)
  require is_due(snapshot, club, id, turn),
    is_play_of(turn, played),
    is_saved(before, after, club, played)
  claim is_right(after, club, id)
  claim if has_right_shares(before, club, id) { has_right_shares(after, club, id) }

  if before.replay_at(club, id) is some(was)
      and snapshot.replay_at(club, id) is some(seen)
      and after.replay_at(club, id) is some(now)
      and now != was {
    batch = turn.batch
    earlier = before.results_before(club, id, batch)
    prove before.is_valid_replay(club, id, was) and snapshot.is_valid_replay(club, id, seen)
    prove after.replay_follows(before, club, id)
    prove batches_of(was.report.totals.frames) == batch
    same_results_before(snapshot, before, club, id, batch)
    same_results_before(before, after, club, id, batch)
    prove snapshot.has_whole_log(club, seen.log, seen.frames) and batch < batches_of(seen.frames)
    prove 1 <= played.results.size <= batch_size and was.report.totals.frames == batch * batch_size
    prove batches_of(now.report.totals.frames) == batch + 1
    prove after.results_of(club, id, now) == earlier + played.results
    replay_goes_on(
      turn.replayer.relays, turn.replayer.history, earlier, turn.frames, played.results,
    )

    if has_right_shares(before, club, id)
        and before.shares_at(club, id) is some(counted)
        and after.shares_at(club, id) is some(total) {
      shares.one_more_turn(
        counted, played.shares, total, turn.replayer.relays, turn.replayer.history, earlier,
        played.results,
      )
    }
  }
}

proof fn replay_goes_on(
  relays: [Relay],
  recalled: [Replayed],
  earlier: [Replayed],
  frames: [Frame],
  results: [Replayed],
) {
  require is_replay(relays, earlier),
    stands_for(relays, recalled, earlier, frames),
    results.size == frames.size
  require every at, it in results {
    it.frame == frames[at] and is_next(relays, recalled + results[..at], it)
  }

  claim is_replay(relays, earlier + results)
  claim shares.recalls_enough(relays, recalled, earlier, results)

  prove every at, it in results {
    recent(relays, recalled + results[..at], it.frame)
        == recent(relays, earlier + results[..at], it.frame)
      and is_next(relays, earlier + results[..at], it)
  } by {
    prove every id in 0..relays.size {
      (recalled + results[..at]).any(other => holds_back(relays, other, it.frame, id))
        == (earlier + results[..at]).any(other => holds_back(relays, other, it.frame, id))
    }
  }
}

proof fn same_frames(state: State, club: Str, a: Str, b: Str, batches: Int) {
  require every batch in 0..batches {
    have_same_frames(state.results_at(club, a, batch), state.results_at(club, b, batch))
  }

  decreases max(batches, 0)
  claim have_same_frames(
    state.results_before(club, a, batches),
    state.results_before(club, b, batches),
  )

  if batches > 0 { same_frames(state, club, a, b, batches - 1) }
}

spec fn have_same_frames(a: [Replayed], b: [Replayed]) -> Bool {
  a.size == b.size and every at in 0..a.size { a[at].frame == b[at].frame }
}

proof fn turn_follows(
  before: State,
  after: State,
  club: Str,
  id: Str,
  batch: Int,
  was: Replay,
  now: Replay,
) {
  require identical(after, State {
    ..before,
    replays: after.replays,
    results: after.results,
    shares: after.shares,
  })

  require has_same_other_shares(before, after, club, id)
  require (after.shares_at(club, id) is none) == (before.shares_at(club, id) is none)
  require now != was
  require batch == batches_of(was.report.totals.frames)
  require after.replays.differs_only_at(before.replays, (club, id))
  require every key: BatchKey {
    (key.0 == club and key.1 == id and key.2 == batch)
      or after.results.row(key) == before.results.row(key)
  }

  require before.replay_at(club, id) == was, after.replay_at(club, id) == now
  require before.relays_at(club, was.rule_set) is some(relays)
    and is_turn(
      was,
      now,
      relays,
      before.frames_at(club, was.log, batch),
      after.results_at(club, id, batch),
    )
  claim after.follows(before)
}
