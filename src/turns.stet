// One turn of a replay, which does the next batch of its log.
//
// A turn starts from what's saved and nothing else: the relays' memory is rebuilt from the results
// of earlier turns. So a replay that's cut off by a crash goes on exactly as it would have.
import server/private_rows { Private }
import ./access { Viewer }
import ./flood
import ./frames { Frame }
import ./replayer { Replayed, Replayer }
import ./state { State, is_turn }

// All that a turn needs, so that it can be played away from the store.
pub data Turn { batch: Int, frames: List<Frame>, replayer: Replayer }

// Returns none if the replay has finished or been removed.
pub fn next(state: State, viewer: Viewer, id: Str) -> Turn? {
  replay = viewer.open(try state.replays.get(viewer.key(id)))
  if replay.is_finished() { return none }

  batch = replay.batches_done()
  frames = viewer.frames(state, replay.log, batch)
  relays = viewer.rule_set(state, replay.rule_set).relays
  longest_window =
    relays.map(relay => relay.dupe_window()).max() else panic("a rule set has a relay")
  messages = Set.of(frames.map(frame => frame.message))

  // Frames are in order of time, so the search back ends at the first that's outside every window.
  var replayer = Replayer(relays)
  for earlier_batch in reverse 0..batch {
    results = viewer.results(state, id, earlier_batch)
    for earlier in results {
      if messages.has(earlier.frame.message) { replayer.recall(earlier) }
    }

    if frames[0].at - results[0].frame.at > longest_window { break }
  }

  Turn { batch, frames, replayer }
}

// A turn's results, which only `Turn.play` can make.
pub type Played { batch: Int, results: List<Replayed> }
  claim every it in @results { flood.is_each_relay_once(it.outcome.repeats) }

pub fn Turn.play(self) -> Played {
  var replayer = copy @replayer, results = List<Replayed>()
  for frame in @frames { results.push(replayer.replay(frame)) }
  Played { batch: @batch, results }
}

// Saves nothing if the replay has been removed, or already has this batch. That happens when a
// turn is tried again after a save whose outcome was unknown.
pub fn save(edit state: State, viewer: Viewer, id: Str, played: Played) {
  Played { batch, results } = played
  var replay = copy viewer.open(state.replays.get(viewer.key(id)) else return)
  if replay.is_finished() or replay.batches_done() != batch { return }

  // The turn was read from an earlier state, and a proof can't tell that its log is this one.
  frames = viewer.frames(state, replay.log, batch)
  if frames.size != results.size or not (every at, it in results { it.frame == frames[at] }) {
    panic("a log never changes")
  }

  spec was = replay
  replay.report.add_all(results)
  prove every it in results { it.outcome.repeats.size <= replay.report.has_fired.size } by {
    pigeonhole_in_range(
      it.outcome.repeats,
      sent => Int(sent.relay),
      0,
      replay.report.has_fired.size,
    )
  }

  prove is_turn(was, replay, frames, results)

  state.results.insert(viewer.batch_key(id, batch), Private<List<Replayed>>(viewer.club(), results))
  state.replays.put(viewer.key(id), Private(viewer.club(), replay))
}
