// One turn of a replay, which does the next batch of its log.
//
// A turn starts from what's saved and nothing else: the relays' memory is rebuilt from the results
// of earlier turns. So a replay that's cut off by a crash goes on exactly as it would have.
import server/private_rows { Private }
import ./access { Viewer }
import ./frames { Frame }
import ./replayer { Replayed, Replayer }
import ./state { State, batch_size }

// All that a turn needs, so that it can be played away from the store.
pub data Turn { batch: Int, frames: List<Frame>, replayer: Replayer }

// Returns none if the replay has finished or been removed.
pub fn next(state: State, viewer: Viewer, id: Str) -> Turn? {
  replay = viewer.open(try state.replays.get(viewer.key(id)))
  if replay.is_finished() { return none }

  batch = replay.batches_done()
  frames = viewer.frames(state, replay.log, batch)
  relays = viewer.rule_set(state, replay.rule_set).relays
  longest_window =
    relays.map(relay => relay.dupe_window()).max() else panic("a rule set has a relay")
  messages = Set.of(frames.map(frame => frame.message))

  // Frames are in order of time, so the search back ends at the first that's outside every window.
  var replayer = Replayer(relays)
  for earlier_batch in reverse 0..batch {
    results = viewer.results(state, id, earlier_batch)
    for earlier in results {
      if messages.has(earlier.frame.message) { replayer.recall(earlier) }
    }

    if frames[0].at - results[0].frame.at > longest_window { break }
  }

  Turn { batch, frames, replayer }
}

pub fn Turn.play(self) -> List<Replayed> {
  var replayer = copy @replayer
  @frames.map(frame => replayer.replay(frame))
}

// Saves nothing if the replay has been removed, or already has this batch. That happens when a
// turn is tried again after a save whose outcome was unknown.
pub fn save(edit state: State, viewer: Viewer, id: Str, batch: Int, results: [Replayed]) {
  var replay = copy viewer.open(state.replays.get(viewer.key(id)) else return)
  if replay.is_finished() or replay.batches_done() != batch { return }

  replay.report.add_all(results)
  state.results.insert(viewer.batch_key(id, batch), Private<List<Replayed>>(viewer.club(), results))
  state.replays.put(viewer.key(id), Private(viewer.club(), replay))
}
