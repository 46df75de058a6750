// One turn of a replay, which does the next batch of its log.
//
// A turn starts from what's saved and nothing else: the relays' memory is rebuilt from the results
// of earlier turns. So a replay that's cut off by a crash goes on exactly as it would have.
part whole_replay, proofs/turns

import server/private_rows { Private }
import ./access { Viewer }
import ./flood { is_each_relay_once }
import ./frames { Frame, Message }
import ./network { Relay }
import ./replayer { Replayed, Replayer, has_one_result, holds_back, is_next, is_replay, recent }
import ./shares { Share, are_shares_of }
import ./state {
  BatchKey, Key, Replay, State, batch_size, batches_of, is_turn, same_results_before,
}
import ./unknowns

// All that a turn needs, so that it can be played away from the store.
pub type Turn { id: Text, batch: Int, frames: List<Frame>, replayer: Replayer }

// A turn's results and each relay's share of them, which only `Turn.play` can make.
pub type Played { id: Text, batch: Int, results: List<Replayed>, shares: List<Share> }
  claim every it in @results { is_each_relay_once(it.outcome.repeats) }

// Returns none if the replay has finished or been removed.
pub fn next(state: State, viewer: Viewer, id: Str) -> Turn? {
  claim if succeeds and state.is_valid() {
    match result {
      some(turn) => is_due(state, viewer.club(), id, turn)
      none => if state.replay_at(viewer.club(), id) is some(replay) { replay.is_finished() }
    }
  }

  replay = viewer.open(try state.replays.get(viewer.key(id)))
  if replay.is_finished() { return none }

  batch = replay.batches_done()
  frames = viewer.frames(state, replay.log, batch)
  var replayer = Replayer(viewer.rule_set(state, replay.rule_set).relays)
  proof if state.is_valid() { saved_in_order(state, viewer.club(), id, replay) }
  recall_earlier(edit replayer, state, viewer, id, batch, frames)
  Turn { id, batch, frames, replayer }
}

// Whether this turn has the replay's next batch, and its relays know all that they need to of the
// results so far.
spec fn is_due(state: State, club: Str, id: Str, turn: Turn) -> Bool {
  replay = state.replay_at(club, id) else return false
  relays = turn.replayer.relays
  not replay.is_finished()
    and turn.id == id
    and turn.batch == batches_of(replay.report.totals.frames)
    and turn.frames == state.frames_at(club, replay.log, turn.batch)
    and state.relays_at(club, replay.rule_set) == relays
    and stands_for(relays, turn.replayer.history, state.results_of(club, id, replay), turn.frames)
}

// Reminds the relays of each result before `batch` that could hold one of `frames` back.
fn recall_earlier(
  edit replayer: Replayer,
  state: State,
  viewer: Viewer,
  id: Str,
  batch: Int,
  frames: [Frame],
) {
  proved require replayer.history == []
  claim replayer.relays == old replayer.relays
  claim if is_before(state, viewer.club(), id, batch, frames) {
    stands_for(
      replayer.relays,
      replayer.history,
      state.results_before(viewer.club(), id, batch),
      frames,
    )
  }

  longest_window = longest_window_of(replayer.relays)
  messages = Set.of(frames.map(frame => frame.message))
  prove every frame in frames { messages.has(frame.message) }

  // Frames are in order of time, so the search back ends at the first that's outside every window.
  spec club = viewer.club()
  for earlier_batch in reverse 0..batch {
    invariant every b in earlier_batch..batch {
      every it in state.results_at(club, id, b) {
        if messages.has(it.frame.message) { replayer.history.has(it) }
      }
    }

    results = viewer.results(state, id, earlier_batch)
    recall_matches(edit replayer, results, messages)
    if frames[0].at - results[0].frame.at > longest_window { break }
  }

  proof found_enough(state, club, id, batch, replayer.relays, replayer.history, frames)
}

fn longest_window_of(relays: [Relay]) -> Duration {
  claim every relay in relays { Duration.from_seconds(relay.dupe_window_seconds) <= result }

  relays.map(relay => relay.dupe_window()).max() else panic("a rule set has a relay")
}

fn recall_matches(edit replayer: Replayer, results: [Replayed], messages: Set<Message>) {
  claim replayer.relays == old replayer.relays
  claim replayer.history
    == old replayer.history + results.filter(it => messages.has(it.frame.message))

  for earlier in results {
    if messages.has(earlier.frame.message) { replayer.recall(earlier) }
  }
}

// Whether `recalled` holds back just the same relays as `earlier` does, for each of these frames.
spec fn stands_for(
  relays: [Relay],
  recalled: [Replayed],
  earlier: [Replayed],
  frames: [Frame],
) -> Bool {
  every frame in frames {
    every id in 0..relays.size {
      recalled.any(it => holds_back(relays, it, frame, id))
        == earlier.any(it => holds_back(relays, it, frame, id))
    }
  }
}

pub fn Turn.play(self) -> Played {
  claim is_play_of(self, result)

  var replayer = copy @replayer, results = List<Replayed>()
  var counted = shares.blank(replayer.relays)
  for done, frame in @frames {
    invariant replayer.relays == @replayer.relays
      and replayer.history == @replayer.history + results
    invariant results.size == done

    // The frames that were only recalled decide what's recent, but aren't counted again.
    invariant are_shares_of(counted, @replayer.relays, @replayer.history, results)

    spec was = counted
    (replayed, marks) = replayer.replay(frame)
    shares.add_frame(edit counted, replayed.outcome.repeats, marks)
    proof shares.one_more_frame(
      was, counted, @replayer.relays, @replayer.history, results, replayed, marks,
    )
    results.push(replayed)
  }

  Played { id: @id, batch: @batch, results, shares: counted }
}

// Whether each of the turn's frames has its right result, given those recalled and those before it,
// and each relay its share of them.
spec fn is_play_of(turn: Turn, played: Played) -> Bool {
  played.id == turn.id
    and played.batch == turn.batch
    and played.results.size == turn.frames.size
    and are_shares_of(played.shares, turn.replayer.relays, turn.replayer.history, played.results)
    and every at, it in played.results {
      it.frame == turn.frames[at]
        and is_next(turn.replayer.relays, turn.replayer.history + played.results[..at], it)
    }
}

// Saves nothing if the replay has been removed, or already has this batch. That happens when a
// turn is tried again after a save whose outcome was unknown.
pub fn save(edit state: State, viewer: Viewer, played: Played) {
  claim is_saved(old state, state, viewer.club(), played)

  // `State.rules` finds out from this index that the replay was unfinished.
  claim identical(state, old state)
    or (old state).replays.count_by(it => it.unfinished, played.id) > 0

  Played { id, batch, results, .. } = played
  was = viewer.open(state.replays.get(viewer.key(id)) else return)
  if was.is_finished() or was.batches_done() != batch { return }

  // Said here, before any table has changed, this takes no long search.
  prove state.replays.count_by(it => it.unfinished, id) > 0

  rule_set = state.rule_sets.get(viewer.key(was.rule_set)) else panic("a replay keeps its rule set")
  now = advanced(was, viewer.open(rule_set).relays, viewer.frames(state, was.log, batch), results)
  spec before = state
  spec saved = now
  state.results.insert(viewer.batch_key(id, batch), Private<List<Replayed>>(viewer.club(), results))
  state.replays.put(viewer.key(id), Private(viewer.club(), now))
  add_shares(edit state, viewer, id, played.shares)
  proof turn_follows(before, state, viewer.club(), id, batch, was, saved)
}

// A replay that began without shares stays so, since they would leave out its earlier turns.
fn add_shares(edit state: State, viewer: Viewer, id: Str, more: [Share]) {
  claim identical(state, State { ..old state, shares: state.shares })
  claim has_same_other_shares(old state, state, viewer.club(), id)
  claim has_shares_added(old state, state, viewer.club(), id, more)

  var total = viewer.shares(state, id) else return
  shares.add_all(edit total, more)
  state.shares.put(viewer.key(id), Private(viewer.club(), total))
}

// Returns the replay with a turn's results added. `frames` is the log's batch for that turn.
fn advanced(replay: Replay, relays: [Relay], frames: [Frame], results: [Replayed]) -> Replay {
  proved require every it in results { is_each_relay_once(it.outcome.repeats) }
  proved require not replay.is_finished()
  claim is_turn(replay, result, relays, frames, results) and result != replay

  // The turn was read from an earlier state, and a proof can't tell that its log is this one.
  if frames.size != results.size or not (every at, it in results { it.frame == frames[at] }) {
    panic("a log never changes")
  }

  if frames.is_empty() { panic("a batch has a frame") }

  var report = copy replay.report
  report.add_all(results)
  prove every it in results { it.outcome.repeats.size <= report.has_fired.size } by {
    pigeonhole_in_range(it.outcome.repeats, sent => Int(sent.relay), 0, report.has_fired.size)
  }

  // A replay that began without this list stays so, since it would leave out the earlier turns.
  var unknown_relays = copy replay.unknown_relays
  if edit unknown_relays is some(listed) { unknowns.add_all(edit listed, relays, results) }
  Replay { ..replay, report, unknown_relays }
}

// Whether a turn was saved if it was the replay's next, and otherwise nothing was.
spec fn is_saved(before: State, after: State, club: Str, played: Played) -> Bool {
  was = before.replay_at(club, played.id) else return identical(after, before)
  if was.is_finished() or batches_of(was.report.totals.frames) != played.batch {
    return identical(after, before)
  }

  after.follows(before)
    and after.results_at(club, played.id, played.batch) == played.results
    and after.replay_at(club, played.id) is some(now)
    and now.report.is_sum(was.report, played.results)
    and has_shares_added(before, after, club, played.id, played.shares)
}

spec fn has_shares_added(before: State, after: State, club: Str, id: Str, more: [Share]) -> Bool {
  was = before.shares_at(club, id) else return after.shares_at(club, id) is none
  after.shares_at(club, id) is some(now) and shares.are_sums(now, was, more)
}

spec fn has_same_other_shares(before: State, after: State, club: Str, id: Str) -> Bool {
  every key: Key {
    (key.0 == club and key.1 == id) or after.shares.row(key) == before.shares.row(key)
  }
}
